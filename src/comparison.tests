// These tests compare all that the program prints with what its plain version does.
import server/scenarios { CommandResult, run_command }
import ./main { heron, refused, with_map }
import ./map_file { large_map_bytes }
import ./model { Shape }
import ./plain
import ./samples { Mix, Sample, Scale }

fn expect_plain_answers(map: [u8], trips: [u8], pace: Str? = none) {
  with_map(map, () => {
    chart = plain.parse(map) catch e {
      expect run_command("trips map", input: trips) == refused("map: {e.message}")
      return
    }

    expected = chart.trips(trips, pace)
    options = pace.map(speeds => "--pace '{speeds}'") else ""
    result = run_command("trips map {options}", input: trips)
    expect result.stdout.lines() == expected.stdout.lines() and result.stdout == expected.stdout
    expect result.stderr == expected.stderr and result.exit_code == expected.exit_code
    expect run_command("paths map") == CommandResult { stdout: chart.paths() }
  })
}

test "it prints what the plain version does, on the sample map" with scenarios {
  names = ["Loon Lake", "Harbor", "Salt Marsh", "Otter Pond", "High Tarn", "The Forks", "Old Mill"]
  var trips = ""
  for from in names {
    for to in names {
      trips.add("{from}, {to}\n{from}, {to}, 13 km\n{from}, {to}, 44.5km\n")
    }
  }

  expect_plain_answers(heron, trips)
}

test "it prints what the plain version does, on generated maps" (
  shape: Shape,
  size: u8,
  scale: Scale,
  seed: Int,
) with scenarios {
  for index, mix in Mix.all {
    var sample = Sample.new(shape, Int(size) + 1, scale, seed +% index)
    trips = sample.trips(150, mix)
    pace = sample.pace()
    expect_plain_answers(sample.map, trips)
    expect_plain_answers(sample.map, trips, pace)
  }
}

test "lines are answered whole, even if they're longer than a read or cut by one" with scenarios {
  name = "n".repeat(70_000)
  map = "{name} > Mill, 4 km, rapid 1\nMill > Sea, 3 km\nMill, camp"
  trips =
    "\u{feff}{"Sea, Mill\n".repeat(500)}{name}, Sea, 3 km\n\u{feff}Sea, Mill\nSea, {name}, 4 km"
  expect_plain_answers(map.bytes, trips.bytes)
}

// `trips` lists the stops of up to 1,000 campsites, and searches when there are more.
test "plans are the same on either side of the most campsites that are listed" with scenarios {
  var map = "", trips = ""
  for n in 1..=1003 { map.add("L{n} > L{n - 1}, {1 + n % 3} m\nL{n}, camp\n") }
  for far in 1000..=1003 {
    for limit in [2, 3, 7] { trips.add("L0, L{far}, {limit} m\nL{far}, L0, {limit} m\n") }
  }

  expect_plain_answers(map.bytes, trips.bytes)
}

// It also lists only trips whose distances fit in 32 bits. From Fork, the depths do or don't too.
test "plans are the same on either side of 2^32 meters" with scenarios {
  stem = each(1, 4_294_966_900)
  last = each(195, 196, 197)
  map = """
    Fork > Sea, {stem} m
    A > Fork, 100 m
    B > Fork, 4294967000 m
    C > B, {last} m
    Fork, camp
    B, camp
    """

  var trips = ""
  for from in ["A", "B", "C", "Sea"] {
    for to in ["A", "B", "C", "Sea"] {
      for limit in [150, 4_294_966_999, 4_294_967_000] { trips.add("{from}, {to}, {limit} m\n") }
    }
  }

  expect_plain_answers(map.bytes, trips.bytes)
}

test "a large map, which is read in another way, gives the plain version's answers" (
  shape: Shape,
  scale: Scale,
  seed: Int,
  is_damaged: Bool,
) with scenarios {
  var sample = Sample.new(shape, 40, scale, seed)
  trips = sample.trips(20)
  map = if is_damaged { sample.damaged_map() } else { sample.map }
  expect_plain_answers(map.replace("\n", "\n#{"-".repeat(large_map_bytes / 32)}\n"), trips)
}
