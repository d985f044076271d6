// These tests run the program with a pace, which gives times and even days.
import server/scenarios { run_command }
import ./distance
import ./main { Excerpt, excerpt, heron, printed, refused, with_map }
import ./paces

test "with a pace, the summary and each day have a time" with scenarios {
  with_map(heron, () => {
    expect run_command("trip map 'Loon Lake' 'Otter Pond' --day 8h --pace 6/2.5/1") == printed("""
      Loon Lake to Otter Pond
        distance    47.5 km
        downstream  27.7 km
        upstream    19.8 km
        reaches     6
        campsites   4
        rapids      4
        portages    2
        carried     0.42 km
        time        12 h 49 min
        hardest     class III rapid between Cedar Bend and Slate Ledge
        day 1       27.7 km to The Forks, 4 h 43 min
        day 2       13.5 km to Cedar Bend, 5 h 35 min
        day 3       6.3 km to Otter Pond, 2 h 32 min
      """)
  })
}

test "with a pace, a refusal gives the time of each stretch" with scenarios {
  expect excerpt(:plan, heron, "trip map 'Loon Lake' 'Otter Pond' --day 150min --pace 6/2.5/1")
    == Excerpt {
      exit_code: 1,
      lines: """
        time        12 h 49 min
        no plan     the campsites are too far apart for 2 h 30 min a day
        too far     13.5 km from The Forks to Cedar Bend, 5 h 35 min
        too far     6.3 km from Cedar Bend to Otter Pond, 2 h 32 min
        """,
    }
}

test "a bad pace, a bad time or a time with no pace is refused" with scenarios {
  with_map(heron, () => {
    expect run_command("trip map Harbor Harbor --pace 6/2.5")
      == refused("the pace: {paces.pace_hint}")
    expect run_command("trip map Harbor Harbor --day 24h1min --pace 6/2.5/1")
      == refused("the day's limit: {distance.length_hint}, or {paces.time_hint}")
    expect run_command("trip map Harbor Harbor --day 6h")
      == refused("a limit in time needs a pace: {paces.pace_hint}")
  })
}

test "a line's own pace wins, for that line alone" with scenarios {
  input = "Otter Pond, Loon Lake, pace 2.5/6/1\nOtter Pond, Loon Lake\nHarbor, Harbor, 6.5h\n"
  expect excerpt(:plan, heron, "trips map --pace 6/2.5/1", input)
    == Excerpt { lines: "time        12 h 49 min\ntime        14 h 43 min\ntime        0 min" }
}

test "a limit in km gets even days only with a pace" with scenarios {
  input = "Loon Lake, Otter Pond, 45 km, pace 6/2.5/1\nLoon Lake, Otter Pond, 45 km\n"
  expected = """
    time        12 h 49 min
    day 1       27.7 km to The Forks, 4 h 43 min
    day 2       19.8 km to Otter Pond, 8 h 6 min
    day 1       41.2 km to Cedar Bend
    day 2       6.3 km to Otter Pond
    """

  expect excerpt(:plan, heron, "trips map", input) == Excerpt { lines: expected }
}

test "a refusal names the limit as a time or a length, whichever it is" with scenarios {
  input = "Loon Lake, Otter Pond, 2 h 30 min\nLoon Lake, Otter Pond, 12 km\n"
  expected = """
    time        12 h 49 min
    no plan     the campsites are too far apart for 2 h 30 min a day
    too far     13.5 km from The Forks to Cedar Bend, 5 h 35 min
    too far     6.3 km from Cedar Bend to Otter Pond, 2 h 32 min
    time        12 h 49 min
    no plan     the campsites are too far apart for 12 km a day
    too far     13.5 km from The Forks to Cedar Bend, 5 h 35 min
    """

  expect excerpt(:plan, heron, "trips map --pace 6/2.5/1", input)
    == Excerpt { exit_code: 1, lines: expected }
}

test "sevenths of an hour add up to exactly one, and a meter more is too far" with scenarios {
  map = "A > B, 1 km\nB > C, 2 km\nC > D, 4 km\nD > E, 1 m\n"
  expected = """
    time        1 h
    day 1       7 km to D, 1 h
    time        1 h 1 min
    no plan     the campsites are too far apart for 1 h a day
    too far     7.001 km from A to E, 1 h 1 min
    """

  expect excerpt(:plan, map, "trips map --pace 7/3/1", "A, D, 60min\nA, E, 1h\n")
    == Excerpt { exit_code: 1, lines: expected }
}

test "of equally even plans, the one with the farthest nights is chosen" with scenarios {
  var map = "A > B, 25 km\nB > C, 10 km\n"
  for (upper, lower) in [("C", "D"), ("D", "E"), ("E", "F"), ("F", "G"), ("G", "H")] {
    map.add("{upper} > {lower}, 5 km\n{upper}, camp\n")
  }

  expected = """
    time        12 h
    day 1       25 km to B, 5 h
    day 2       25 km to F, 5 h
    day 3       10 km to H, 2 h
    time        7 h
    day 1       20 km to E, 4 h
    day 2       15 km to H, 3 h
    """

  expect excerpt(:plan, "{map}B, camp\n", "trips map --pace 5/5/1", "A, H, 5.5 h\nB, H, 6 h\n")
    == Excerpt { lines: expected }
}

test "a bad pace or time is a bad line, but a bad --pace stops every answer" with scenarios {
  map = "A > B, 4294967 km, portage 1 m\nC > B, 4294967 km\n"
  input = """
    A, C, pace 6/0/1
    A, C, pace 6/2.55/1
    A, C, pace 6/2.5
    A, C, 24h1min, pace 6/2.5/1
    A, C, 6.01h, pace 6/2.5/1
    A, C, pace 29.9/0.1/29.3
    A, C, 6h
    A, C, pace 6/2.5/1, 6h
    A, C, 6h, 6/2.5/1
    A, C, , pace 6/2.5/1
    """

  bad_pace = "the pace: {paces.pace_hint}"
  bad_limit = "the day's limit: {distance.length_hint}, or {paces.time_hint}"
  bad_order = "expected the line to end with its pace, as in FROM, TO, 6h, pace 6/2.5/1"
  expect excerpt(:plan, map, "trips map", input) == Excerpt {
    exit_code: 2,
    lines: "time        43093314 h 23 min",
    errors: [
      "river: line 1: {bad_pace}",
      "river: line 2: {bad_pace}",
      "river: line 3: {bad_pace}",
      "river: line 4: {bad_limit}",
      "river: line 5: {bad_limit}",
      "river: line 7: a limit in time needs a pace: {paces.pace_hint}",
      "river: line 8: {bad_order}",
      "river: line 9: {bad_order}",
      "river: line 10: {bad_limit}",
    ],
  }

  with_map(map, () => {
    expect run_command("trips map --pace 6/2.5", input: input) == refused(bad_pace)
  })
}
