// These tests compare all that the program prints with what its plain version does.
import server/scenarios { CommandResult, run_command }
import ./blocks
import ./main { Excerpt, excerpt, heron, refused, with_map }
import ./map_file { large_map_bytes }
import ./model { Shape }
import ./plain
import ./samples { Mix, Sample, Scale }

fn expect_plain_answers(map: [u8], trips: [u8], pace: Str? = none) {
  with_map(map, () => {
    chart = plain.parse(map) catch e {
      expect run_command("trips map", input: trips) == refused("map: {e.message}")
      return
    }

    expected = chart.trips(trips, pace)
    options = pace.map(speeds => "--pace '{speeds}'") else ""
    result = run_command("trips map {options}", input: trips)
    expect result.stdout.lines() == expected.stdout.lines() and result.stdout == expected.stdout
    expect result.stderr == expected.stderr and result.exit_code == expected.exit_code
    expect run_command("paths map") == CommandResult { stdout: chart.paths() }
  })
}

test "it prints what the plain version does, on the sample map" with scenarios {
  names = ["Loon Lake", "Harbor", "Salt Marsh", "Otter Pond", "High Tarn", "The Forks", "Old Mill"]
  var trips = ""
  for from in names {
    for to in names {
      trips.add("{from}, {to}\n{from}, {to}, 13 km\n{from}, {to}, 44.5km\n")
    }
  }

  expect_plain_answers(heron, trips)
}

test "it prints what the plain version does, on generated maps" (
  shape: Shape,
  size: u8,
  scale: Scale,
  seed: Int,
) with scenarios {
  for index, mix in Mix.all {
    var sample = Sample.new(shape, Int(size) + 1, scale, seed +% index)
    trips = sample.trips(150, mix)
    pace = sample.pace()
    expect_plain_answers(sample.map, trips)
    expect_plain_answers(sample.map, trips, pace)
  }
}

test "lines are answered whole, even if they're longer than a read or cut by one" with scenarios {
  name = "n".repeat(70_000)
  map = "{name} > Mill, 4 km, rapid 1\nMill > Sea, 3 km\nMill, camp"
  trips =
    "\u{feff}{"Sea, Mill\n".repeat(500)}{name}, Sea, 3 km\n\u{feff}Sea, Mill\nSea, {name}, 4 km"
  expect_plain_answers(map.bytes, trips.bytes)
}

test "a name is short up to 27 bytes, and is found however its line is spaced" with scenarios {
  (upper, lower) = ("Upper Falls of the Heron 27", "Lower Falls of the Heron: 28")
  map = "{upper} > {lower}, 1234.567 km, rapid 2, portage 1234.567 km\r\n"
    + "{lower}>Sainte-Thérèse,900m,portage 5 m,rapid 3\r\n\r\n{lower}, camp\r\n  {lower} ,camp"
  trips = "{upper}, Sainte-Thérèse, 1234.567 km\r\n Sainte-Thérèse,{upper} ,1234566m\r\n"
    + "{lower}, {upper}"
  expect_plain_answers(map, trips)
  expect excerpt(:plan, map, "trips map", trips) == Excerpt {
    exit_code: 1,
    lines: """
      day 1       1234.567 km to {lower}
      day 2       0.9 km to Sainte-Thérèse
      no plan     the campsites are too far apart for 1234.566 km a day
      too far     1234.567 km from {lower} to {upper}
      """,
  }
}

test "a line is answered on either side of the most that the quick reader looks at" with scenarios {
  (upper, lower) = ("a".repeat(27), "b".repeat(27))
  var trips = ""
  for extra in 0..blocks.padding {
    trips.add("{upper}, {lower}, {"0".repeat(extra)}5 km\r\n{upper}, {lower}{" ".repeat(extra)}\n")
  }

  expect_plain_answers("{upper} > {lower}, 5 km\n", trips)
}

test "a blank line is counted, and a bad one outweighs a refusal" with scenarios {
  trips = "Loon Lake, Beaver Dam, 7 km\n\nold mill, Harbor\nOld Mill, Harbor\n"
  expect_plain_answers(heron, trips)
  expect excerpt(:plan, heron, "trips map", trips) == Excerpt {
    exit_code: 2,
    lines: """
      no plan     the campsites are too far apart for 7 km a day
      too far     7.5 km from Loon Lake to Beaver Dam
      """,
    errors: ["river: line 3: the map has no landing named \"old mill\""],
  }
}

// A batch has 64 lines, so the last four of these take the places of the first four.
test "a line gets nothing from the one that had its place in the batch before" with scenarios {
  trip = "Loon Lake, Otter Pond"
  trips =
    "{trip}, 25 km, first 10 km\n{trip}, 8h, pace 6/2.5/1\n{trip}, 25 km\n{trip}, pace 6/2.5/1\n"
      + "\n".repeat(60)
      + "{trip}, 25 km\n{trip}, 45 km\n{trip}\n\n"
  expect_plain_answers(heron, trips)
  expect excerpt(:plan, heron, "trips map", trips) == Excerpt {
    lines: """
      day 1       7.5 km to Beaver Dam
      day 2       20.2 km to The Forks
      day 3       19.8 km to Otter Pond
      time        12 h 49 min
      day 1       27.7 km to The Forks, 4 h 43 min
      day 2       13.5 km to Cedar Bend, 5 h 35 min
      day 3       6.3 km to Otter Pond, 2 h 32 min
      day 1       18.5 km to Three Pines
      day 2       22.7 km to Cedar Bend
      day 3       6.3 km to Otter Pond
      time        12 h 49 min
      day 1       18.5 km to Three Pines
      day 2       22.7 km to Cedar Bend
      day 3       6.3 km to Otter Pond
      day 1       41.2 km to Cedar Bend
      day 2       6.3 km to Otter Pond
      """,
  }
}

// `trips` lists the stops of up to 1,000 campsites, and searches when there are more.
test "plans are the same on either side of the most campsites that are listed" with scenarios {
  var map = "", trips = ""
  for n in 1..=1003 { map.add("L{n} > L{n - 1}, {1 + n % 3} m\nL{n}, camp\n") }
  for far in 1000..=1003 {
    for limit in [2, 3, 7] { trips.add("L0, L{far}, {limit} m\nL{far}, L0, {limit} m\n") }
  }

  expect_plain_answers(map.bytes, trips.bytes)
}

// It also lists only trips whose distances fit in 32 bits. From Fork, the depths do or don't too.
test "plans are the same on either side of 2^32 meters" with scenarios {
  stem = each(1, 4_294_966_900)
  last = each(195, 196, 197)
  map = """
    Fork > Sea, {stem} m
    A > Fork, 100 m
    B > Fork, 4294967000 m
    C > B, {last} m
    Fork, camp
    B, camp
    """

  var trips = ""
  for from in ["A", "B", "C", "Sea"] {
    for to in ["A", "B", "C", "Sea"] {
      for limit in [150, 4_294_966_999, 4_294_967_000] { trips.add("{from}, {to}, {limit} m\n") }
    }
  }

  expect_plain_answers(map.bytes, trips.bytes)
}

test "a day may be the greatest length, on either side of 2^32 meters" with scenarios {
  map = "A > B, 4294967 km\nB > C, 295 m\nC > D, 1 m\nB, camp\nC, camp\n"
  trips = "A, C, 4294967 km\nA, D, 4294967 km\nD, A, 4294966.999 km\n"
  expect_plain_answers(map, trips)
  expect excerpt(:plan, map, "trips map", trips) == Excerpt {
    exit_code: 1,
    lines: """
      day 1       4294967 km to B
      day 2       0.295 km to C
      day 1       4294967 km to B
      day 2       0.296 km to D
      no plan     the campsites are too far apart for 4294966.999 km a day
      too far     4294967 km from B to A
      """,
  }
}

test "a large map, which is read in another way, gives the plain version's answers" (
  shape: Shape,
  scale: Scale,
  seed: Int,
  is_damaged: Bool,
) with scenarios {
  var sample = Sample.new(shape, 40, scale, seed)
  trips = sample.trips(20)
  map = if is_damaged { sample.damaged_map() } else { sample.map }
  expect_plain_answers(map.replace("\n", "\n#{"-".repeat(large_map_bytes / 32)}\n"), trips)
}
