// These tests run the real main on a simulated machine.
import file_details
import io
import random
import sim
import tasks
import server/scenarios {
  CommandResult, HostProcess, main_host, remove_file, run_command, start_command, write_file,
}
import ./model { Shape }
import ./map_file { large_map_bytes }
import ./plain
import ./samples { Mix, Sample, Scale }
import ./distance
import ./paces

const heron: [u8] = embed "../maps/heron.txt"

// Runs `scene` on a machine that has the program, and a file named map.
fn with_map(map: [u8], scene: fn()) {
  scenarios.run(main, autostart: false, files: [("map", map)], scene)
}

fn printed(lines: Str) -> CommandResult { CommandResult { stdout: "{lines}\n" } }

fn refused(message: Str) -> CommandResult {
  CommandResult { exit_code: 2, stderr: "river: {message}\n" }
}

// Which of an answer's lines a test is about. A plan's include the trip's time, if it has one.
type Subject = hardest | plan

fn Subject.has(self, line: Str) -> Bool {
  match self {
    :hardest => line.starts_with("  hardest ")
    :plan => ["  time ", "  day ", "  no plan ", "  too far "].any(label => line.starts_with(label))
  }
}

// `lines` has the output's lines on one subject, unindented, and `errors` all of standard error.
data Excerpt { exit_code: Int = 0, lines: Text = "", errors: List<Text> = [] }

fn excerpt(subject: Subject, map: [u8], arguments: Str, input: Str = "") -> Excerpt {
  var found = Excerpt {}
  with_map(map, () => {
    result = run_command(arguments, input: input)
    lines = result.stdout.lines().filter(line => subject.has(line))
    found = Excerpt {
      exit_code: result.exit_code,
      lines: lines.map(line => line.strip_prefix("  ") else line).join("\n"),
      errors: result.stderr.lines().map(line => "{line}"),
    }
  })

  found
}

test "a trip down one branch and up another" with scenarios {
  with_map(heron, () => {
    expect run_command("trip map 'Loon Lake' 'Otter Pond'") == printed("""
      Loon Lake to Otter Pond
        distance    47.5 km
        downstream  27.7 km
        upstream    19.8 km
        reaches     6
        campsites   4
        rapids      4
        portages    2
        carried     0.42 km
        hardest     class III rapid between Cedar Bend and Slate Ledge
      """)
  })
}

test "a dangerous rapid outranks a portage, and calm water has no obstacle" with scenarios {
  with_map(heron, () => {
    expect run_command("trip map 'Loon Lake' 'High Tarn'").stdout
      .ends_with("  hardest     class IV rapid between High Tarn and Gorge Foot\n")
    expect run_command("trip map Harbor 'Salt Marsh'").stdout.ends_with("  hardest     none\n")
  })
}

test "a portage doesn't hide a class III rapid" with scenarios {
  input = "Otter Pond, Harbor\nHarbor, Otter Pond\nOtter Pond, High Tarn\nSlate Ledge, Harbor\n"
  expected = """
    hardest     class III rapid between Cedar Bend and Slate Ledge
    hardest     class III rapid between Cedar Bend and Slate Ledge
    hardest     class IV rapid between High Tarn and Gorge Foot
    hardest     0.65 km portage between The Forks and Old Mill
    """

  expect excerpt(:hardest, heron, "trips map", input) == Excerpt { lines: expected }
}

test "any portage is between classes II and III, and a tie goes to the first" with scenarios {
  map = """
    C > D, 5 km, rapid 3
    A > B, 5 km, rapid 3
    B > C, 9 km, portage 9 km
    D > E, 2 km, rapid 2
    E > F, 1 km, portage 1 m
    """

  expected = """
    hardest     class III rapid between C and D
    hardest     class III rapid between A and B
    hardest     0.001 km portage between E and F
    """

  expect excerpt(:hardest, map, "trips map", "A, F\nC, A\nD, F\n") == Excerpt { lines: expected }
}

test "a day may be exactly the limit, but not a meter more" with scenarios {
  expect excerpt(:plan, heron, "trip map 'Loon Lake' Harbor --day 20.4km") == Excerpt {
    lines: """
      day 1       18.5 km to Three Pines
      day 2       9.2 km to The Forks
      day 3       20.4 km to Miller's Ferry
      day 4       20 km to Harbor
      """,
  }

  expect excerpt(:plan, heron, "trip map 'Loon Lake' Harbor --day 20399m") == Excerpt {
    exit_code: 1,
    lines: """
      no plan     the campsites are too far apart for 20.399 km a day
      too far     20.4 km from The Forks to Miller's Ferry
      """,
  }
}

test "every stretch that's too long is named, even the first and the last" with scenarios {
  expect excerpt(:plan, heron, "trip map 'High Tarn' 'Otter Pond' --day 6km") == Excerpt {
    exit_code: 1,
    lines: """
      no plan     the campsites are too far apart for 6 km a day
      too far     44 km from High Tarn to The Forks
      too far     13.5 km from The Forks to Cedar Bend
      too far     6.3 km from Cedar Bend to Otter Pond
      """,
  }
}

test "a trip that goes nowhere takes no days" with scenarios {
  expect excerpt(:plan, heron, "trip map Harbor Harbor --day 1m") == Excerpt {}
}

test "a limit needs a unit, and has to be more than nothing" with scenarios {
  with_map(heron, () => {
    for limit in ["25", "0km"] {
      expect run_command("trip map Harbor 'Old Mill' --day {limit}")
        == refused("the day's limit: {distance.length_hint}, or {paces.time_hint}")
    }
  })
}

test "with a pace, the summary and each day have a time" with scenarios {
  with_map(heron, () => {
    expect run_command("trip map 'Loon Lake' 'Otter Pond' --day 8h --pace 6/2.5/1") == printed("""
      Loon Lake to Otter Pond
        distance    47.5 km
        downstream  27.7 km
        upstream    19.8 km
        reaches     6
        campsites   4
        rapids      4
        portages    2
        carried     0.42 km
        time        12 h 49 min
        hardest     class III rapid between Cedar Bend and Slate Ledge
        day 1       27.7 km to The Forks, 4 h 43 min
        day 2       13.5 km to Cedar Bend, 5 h 35 min
        day 3       6.3 km to Otter Pond, 2 h 32 min
      """)
  })
}

test "with a pace, a refusal gives the time of each stretch" with scenarios {
  expect excerpt(:plan, heron, "trip map 'Loon Lake' 'Otter Pond' --day 150min --pace 6/2.5/1")
    == Excerpt {
      exit_code: 1,
      lines: """
        time        12 h 49 min
        no plan     the campsites are too far apart for 2 h 30 min a day
        too far     13.5 km from The Forks to Cedar Bend, 5 h 35 min
        too far     6.3 km from Cedar Bend to Otter Pond, 2 h 32 min
        """,
    }
}

test "a bad pace, a bad time or a time with no pace is refused" with scenarios {
  with_map(heron, () => {
    expect run_command("trip map Harbor Harbor --pace 6/2.5")
      == refused("the pace: {paces.pace_hint}")
    expect run_command("trip map Harbor Harbor --day 24h1min --pace 6/2.5/1")
      == refused("the day's limit: {distance.length_hint}, or {paces.time_hint}")
    expect run_command("trip map Harbor Harbor --day 6h")
      == refused("a limit in time needs a pace: {paces.pace_hint}")
  })
}

test "a first limit shortens day 1, and the rest are evened out" with scenarios {
  expect excerpt(:plan, heron, "trip map 'Loon Lake' Harbor --day 6h --first 3.5h --pace 6/2.5/1")
    == Excerpt {
      lines: """
        time        12 h
        day 1       18.5 km to Three Pines, 3 h 11 min
        day 2       29.6 km to Miller's Ferry, 5 h 29 min
        day 3       20 km to Harbor, 3 h 20 min
        """,
    }
}

test "a refusal gives both limits, whichever was in the way" with scenarios {
  trip = "trip map 'Loon Lake' 'Otter Pond'"
  expect excerpt(:plan, heron, "{trip} --day 8h --first 1h --pace 6/2.5/1") == Excerpt {
    exit_code: 1,
    lines: """
      time        12 h 49 min
      no plan     the campsites are too far apart for 8 h a day and 1 h on the first
      too far     7.5 km from Loon Lake to Beaver Dam, 1 h 21 min
      """,
  }

  expect excerpt(:plan, heron, "{trip} --first 10km --day 12km") == Excerpt {
    exit_code: 1,
    lines: """
      no plan     the campsites are too far apart for 12 km a day and 10 km on the first
      too far     13.5 km from The Forks to Cedar Bend
      """,
  }
}

// The first stretch is 7.5 km, and the first limit would allow the whole trip.
test "a first limit may be the looser one, but gets day 1 no farther" with scenarios {
  trip = "trip map 'Loon Lake' 'Otter Pond' --first 50km"
  later_gaps = """
    too far     11 km from Beaver Dam to Three Pines
    too far     9.2 km from Three Pines to The Forks
    too far     13.5 km from The Forks to Cedar Bend
    """

  expect excerpt(:plan, heron, "{trip} --day 7.499km") == Excerpt {
    exit_code: 1,
    lines: """
      no plan     the campsites are too far apart for 7.499 km a day and 50 km on the first
      too far     7.5 km from Loon Lake to Beaver Dam
      {later_gaps}
      """,
  }

  expect excerpt(:plan, heron, "{trip} --day 7.5km") == Excerpt {
    exit_code: 1,
    lines: """
      no plan     the campsites are too far apart for 7.5 km a day and 50 km on the first
      {later_gaps}
      """,
  }
}

const needs_day = "a first limit needs a day's limit: expected both, "
  + "as in --day 25km --first 10km or FROM, TO, 25 km, first 10 km"

test "a first limit that's bad, alone, or a time with no pace is refused" with scenarios {
  with_map(heron, () => {
    expect run_command("trip map Harbor Harbor --day 25km --first 10")
      == refused("the first limit: {distance.length_hint}, or {paces.time_hint}")
    expect run_command("trip map 'Loon Lake' 'Otter Pond' --first 10km") == refused(needs_day)
    expect run_command("trip map Harbor Harbor --first 3h --pace 6/2.5/1") == refused(needs_day)
    expect run_command("trip map Harbor Harbor --day 25km --first 3h")
      == refused("a limit in time needs a pace: {paces.pace_hint}")
  })
}

test "a landing that isn't on the map is refused" with scenarios {
  with_map(heron, () => {
    expect run_command("trip map Harbor Harbour")
      == refused("the map has no landing named \"Harbour\"")
  })
}

test "trips answers each line as trip would, and carries on past a bad one" with scenarios {
  with_map(heron, () => {
    first = run_command("trip map Harbor 'Old Mill'").stdout
    second = run_command("trip map Harbor 'High Tarn' --day 30km").stdout
    expect run_command("trips map") == CommandResult {}
    expect run_command("trips map", input: "Harbor, Old Mill") == printed(first)
    expect run_command("trips map", input: "Harbor,High Tarn, 30 km\r\n\nHarbor, Old Mill\n")
      == CommandResult { exit_code: 1, stdout: "{second}\n{first}\n" }

    input = concat(["Harbor\nHarbor, Sea\n", [0xff], "\nHarbor, High Tarn, 30 km\n"])
    expect run_command("trips map", input: input) == CommandResult {
      exit_code: 2,
      stdout: "{second}\n",
      stderr: """
        river: line 1: expected FROM, TO[, LIMIT[, first LIMIT]][, pace 6/2.5/1]
        river: line 2: the map has no landing named "Sea"
        river: line 3: the line isn't UTF-8

        """,
    }
  })
}

test "a line's own pace wins, for that line alone" with scenarios {
  input = "Otter Pond, Loon Lake, pace 2.5/6/1\nOtter Pond, Loon Lake\nHarbor, Harbor, 6.5h\n"
  expect excerpt(:plan, heron, "trips map --pace 6/2.5/1", input)
    == Excerpt { lines: "time        12 h 49 min\ntime        14 h 43 min\ntime        0 min" }
}

test "a limit in km gets even days only with a pace" with scenarios {
  input = "Loon Lake, Otter Pond, 45 km, pace 6/2.5/1\nLoon Lake, Otter Pond, 45 km\n"
  expected = """
    time        12 h 49 min
    day 1       27.7 km to The Forks, 4 h 43 min
    day 2       19.8 km to Otter Pond, 8 h 6 min
    day 1       41.2 km to Cedar Bend
    day 2       6.3 km to Otter Pond
    """

  expect excerpt(:plan, heron, "trips map", input) == Excerpt { lines: expected }
}

test "a refusal names the limit as a time or a length, whichever it is" with scenarios {
  input = "Loon Lake, Otter Pond, 2 h 30 min\nLoon Lake, Otter Pond, 12 km\n"
  expected = """
    time        12 h 49 min
    no plan     the campsites are too far apart for 2 h 30 min a day
    too far     13.5 km from The Forks to Cedar Bend, 5 h 35 min
    too far     6.3 km from Cedar Bend to Otter Pond, 2 h 32 min
    time        12 h 49 min
    no plan     the campsites are too far apart for 12 km a day
    too far     13.5 km from The Forks to Cedar Bend, 5 h 35 min
    """

  expect excerpt(:plan, heron, "trips map --pace 6/2.5/1", input)
    == Excerpt { exit_code: 1, lines: expected }
}

test "sevenths of an hour add up to exactly one, and a meter more is too far" with scenarios {
  map = "A > B, 1 km\nB > C, 2 km\nC > D, 4 km\nD > E, 1 m\n"
  expected = """
    time        1 h
    day 1       7 km to D, 1 h
    time        1 h 1 min
    no plan     the campsites are too far apart for 1 h a day
    too far     7.001 km from A to E, 1 h 1 min
    """

  expect excerpt(:plan, map, "trips map --pace 7/3/1", "A, D, 60min\nA, E, 1h\n")
    == Excerpt { exit_code: 1, lines: expected }
}

test "of equally even plans, the one with the farthest nights is chosen" with scenarios {
  var map = "A > B, 25 km\nB > C, 10 km\n"
  for (upper, lower) in [("C", "D"), ("D", "E"), ("E", "F"), ("F", "G"), ("G", "H")] {
    map.add("{upper} > {lower}, 5 km\n{upper}, camp\n")
  }

  expected = """
    time        12 h
    day 1       25 km to B, 5 h
    day 2       25 km to F, 5 h
    day 3       10 km to H, 2 h
    time        7 h
    day 1       20 km to E, 4 h
    day 2       15 km to H, 3 h
    """

  expect excerpt(:plan, "{map}B, camp\n", "trips map --pace 5/5/1", "A, H, 5.5 h\nB, H, 6 h\n")
    == Excerpt { lines: expected }
}

test "a bad pace or time is a bad line, but a bad --pace stops every answer" with scenarios {
  map = "A > B, 4294967 km, portage 1 m\nC > B, 4294967 km\n"
  input = """
    A, C, pace 6/0/1
    A, C, pace 6/2.55/1
    A, C, pace 6/2.5
    A, C, 24h1min, pace 6/2.5/1
    A, C, 6.01h, pace 6/2.5/1
    A, C, pace 29.9/0.1/29.3
    A, C, 6h
    A, C, pace 6/2.5/1, 6h
    A, C, 6h, 6/2.5/1
    A, C, , pace 6/2.5/1
    """

  bad_pace = "the pace: {paces.pace_hint}"
  bad_limit = "the day's limit: {distance.length_hint}, or {paces.time_hint}"
  bad_order = "expected the line to end with its pace, as in FROM, TO, 6h, pace 6/2.5/1"
  expect excerpt(:plan, map, "trips map", input) == Excerpt {
    exit_code: 2,
    lines: "time        43093314 h 23 min",
    errors: [
      "river: line 1: {bad_pace}",
      "river: line 2: {bad_pace}",
      "river: line 3: {bad_pace}",
      "river: line 4: {bad_limit}",
      "river: line 5: {bad_limit}",
      "river: line 7: a limit in time needs a pace: {paces.pace_hint}",
      "river: line 8: {bad_order}",
      "river: line 9: {bad_order}",
      "river: line 10: {bad_limit}",
    ],
  }

  with_map(map, () => {
    expect run_command("trips map --pace 6/2.5", input: input) == refused(bad_pace)
  })
}

test "a line's first limit is for that line alone, and day 1 may be exactly that" with scenarios {
  input = """
    Loon Lake, Otter Pond, 25 km, first 7.5 km
    Loon Lake, Otter Pond, 25 km
    Loon Lake, Three Pines, 25km, first 18500m
    """

  expected = """
    day 1       7.5 km to Beaver Dam
    day 2       20.2 km to The Forks
    day 3       19.8 km to Otter Pond
    day 1       18.5 km to Three Pines
    day 2       22.7 km to Cedar Bend
    day 3       6.3 km to Otter Pond
    day 1       18.5 km to Three Pines
    """

  expect excerpt(:plan, heron, "trips map", input) == Excerpt { lines: expected }
}

test "a first limit needn't be of the same kind as the day's" with scenarios {
  input = """
    Loon Lake, Harbor, 8h, first 10 km
    Loon Lake, Harbor, 45 km, first 2h
    Harbor, Harbor, 8h, first 1h
    """

  days = """
    time        12 h
    day 1       7.5 km to Beaver Dam, 1 h 21 min
    day 2       20.2 km to The Forks, 3 h 22 min
    day 3       40.4 km to Harbor, 7 h 17 min
    """

  expect excerpt(:plan, heron, "trips map --pace 6/2.5/1", input)
    == Excerpt { lines: "{days}\n{days}\ntime        0 min" }
}

test "day 1 may take exactly its limit in time, but not a minute more" with scenarios {
  input = """
    Beaver Dam, Harbor, 5h, first 110 min, pace 6/2.5/1
    Beaver Dam, Harbor, 5h, first 1 h 49 min, pace 6/2.5/1
    """

  expected = """
    time        10 h 39 min
    day 1       11 km to Three Pines, 1 h 50 min
    day 2       9.2 km to The Forks, 1 h 32 min
    day 3       20.4 km to Miller's Ferry, 3 h 57 min
    day 4       20 km to Harbor, 3 h 20 min
    time        10 h 39 min
    no plan     the campsites are too far apart for 5 h a day and 1 h 49 min on the first
    too far     11 km from Beaver Dam to Three Pines, 1 h 50 min
    """

  expect excerpt(:plan, heron, "trips map", input) == Excerpt { exit_code: 1, lines: expected }
}

test "day 1 keeps to the day's limit, even if the first limit is of the other kind" with scenarios {
  expect excerpt(:plan, heron, "trip map Harbor 'Old Mill' --day 6h --first 20km --pace 6/2.5/1")
    == Excerpt {
      lines: """
        time        11 h 22 min
        day 1       6 km to Delta Head, 2 h 24 min
        day 2       14 km to Miller's Ferry, 5 h 36 min
        day 3       8.4 km to Old Mill, 3 h 22 min
        """,
    }

  input = "Gorge Foot, High Tarn, 6h, first 20km\nLoon Lake, Harbor, 25km, first 5h\n"
  expected = """
    time        7 h 36 min
    no plan     the campsites are too far apart for 6 h a day and 20 km on the first
    too far     19 km from Gorge Foot to High Tarn, 7 h 36 min
    time        12 h
    day 1       18.5 km to Three Pines, 3 h 11 min
    day 2       9.2 km to The Forks, 1 h 32 min
    day 3       20.4 km to Miller's Ferry, 3 h 57 min
    day 4       20 km to Harbor, 3 h 20 min
    """

  expect excerpt(:plan, heron, "trips map --pace 6/2.5/1", input)
    == Excerpt { exit_code: 1, lines: expected }
}

test "a looser first limit changes no day, and each stretch is named once" with scenarios {
  input = """
    Loon Lake, The Forks, 20 km, first 30 km
    Loon Lake, The Forks, 10 km, first 30 km
    Loon Lake, The Forks, 7 km, first 5 km
    """

  expected = """
    day 1       18.5 km to Three Pines
    day 2       9.2 km to The Forks
    no plan     the campsites are too far apart for 10 km a day and 30 km on the first
    too far     11 km from Beaver Dam to Three Pines
    no plan     the campsites are too far apart for 7 km a day and 5 km on the first
    too far     7.5 km from Loon Lake to Beaver Dam
    too far     11 km from Beaver Dam to Three Pines
    too far     9.2 km from Three Pines to The Forks
    """

  expect excerpt(:plan, heron, "trips map", input) == Excerpt { exit_code: 1, lines: expected }
}

test "a first limit that's bad, alone or out of place is a bad line" with scenarios {
  input = """
    Loon Lake, Otter Pond, first 10 km
    Loon Lake, Otter Pond, 25 km, first 0 km
    Loon Lake, Otter Pond, 8h, pace 6/2.5/1, first 3h
    Loon Lake, Beaver Dam, 25 km, first 10 km
    Loon Lake, Otter Pond, 25 km, first 3h
    Loon Lake, Otter Pond, first 10 km, 25 km
    Loon Lake, Otter Pond, first 3h, pace 6/2.5/1
    """

  expect excerpt(:plan, heron, "trips map", input) == Excerpt {
    exit_code: 2,
    lines: "day 1       7.5 km to Beaver Dam",
    errors: [
      "river: line 1: {needs_day}",
      "river: line 2: the first limit: {distance.length_hint}, or {paces.time_hint}",
      "river: line 3: expected the line to end with its pace, as in FROM, TO, 6h, pace 6/2.5/1",
      "river: line 5: a limit in time needs a pace: {paces.pace_hint}",
      "river: line 6: expected the first limit after the day's, as in FROM, TO, 25 km, first 10 km",
      "river: line 7: {needs_day}",
    ],
  }
}

test "paths lists every reach once, with the way that it flows" with scenarios {
  with_map(heron, () => {
    expect run_command("paths map") == printed("""
      Loon Lake > Beaver Dam > Three Pines > The Forks > Old Mill > Miller's Ferry > Delta Head > Harbor
      High Tarn > Gorge Foot > Old Mill
      Otter Pond > Cedar Bend > Slate Ledge > The Forks
      Salt Marsh < Delta Head
      """)
  })
}

test "a map that's missing or wrong is refused" with scenarios {
  with_map(heron, () => {
    write_file("loop", "A > B, 1 km\nB > A, 1 km\n")
    write_file("apart", "A > B, 1 km\nC > D, 1 km\n")
    write_file("empty", "")
    expect run_command("paths x") == refused("x: no such file or folder")
    expect run_command("paths loop") == refused("loop: line 2: this reach closes a loop")
    expect run_command("trip apart A B") == refused("apart: no water joins \"A\" to \"C\"")
    expect run_command("trips empty") == refused("empty: the map has no reaches")
  })
}

test "a byte-order mark may begin any line of a map or of trips" with scenarios {
  map = "\u{feff}# Main\u{a0}river\nLake > Mill, 6 km\n\u{feff}Moose Pond\t> Mill, 9 km, rapid 2\n"
    + "\u{feff}# Campsites\n\u{feff}Mill, camp\n"
  input = "Lake, Mill\n\u{feff}Moose Pond, Lake, 10 km\n\u{feff}\n"
  expected = """
    hardest     none
    hardest     class II rapid between Moose Pond and Mill
    """

  expect excerpt(:hardest, map, "trips map", input) == Excerpt { lines: expected }
  expect excerpt(:plan, map, "trips map", input)
    == Excerpt { lines: "day 1       9 km to Mill\nday 2       6 km to Lake" }
}

test "an invisible character doesn't let a loop through" with scenarios {
  with_map(heron, () => {
    write_file("map", concat([heron, "\u{feff}The Forks > Old Mill, 9 km, rapid 5\n"]))
    expect run_command("trip map 'The Forks' 'Old Mill'")
      == refused("map: line 27: this reach closes a loop")

    write_file("map", concat([heron, "The Forks\u{a0}> Old Mill, 9 km, rapid 5\n"]))
    expect run_command("trip map 'The Forks' 'Old Mill'") == refused(
      "map: line 27: a name can't hold an invisible character, or any space but the plain one"
    )
  })
}

test "a trip needs both of its landings" with scenarios {
  with_map(heron, () => {
    result = run_command("trip map Harbor")
    expect result.exit_code == 2 and result.stdout == ""
  })
}

test "a reader that goes away ends the tool with 141" with scenarios {
  with_map(heron, () => {
    process = start_command("paths map")
    process.close_output()
    expect process.wait_for_exit(1m) == 141
  })
}

fn expect_plain_answers(map: [u8], trips: [u8], pace: Str? = none) {
  with_map(map, () => {
    chart = plain.parse(map) catch e {
      expect run_command("trips map", input: trips) == refused("map: {e.message}")
      return
    }

    expected = chart.trips(trips, pace)
    options = pace.map(speeds => "--pace '{speeds}'") else ""
    result = run_command("trips map {options}", input: trips)
    expect result.stdout.lines() == expected.stdout.lines() and result.stdout == expected.stdout
    expect result.stderr == expected.stderr and result.exit_code == expected.exit_code
    expect run_command("paths map") == CommandResult { stdout: chart.paths() }
  })
}

test "it prints what the plain version does, on the sample map" with scenarios {
  names = ["Loon Lake", "Harbor", "Salt Marsh", "Otter Pond", "High Tarn", "The Forks", "Old Mill"]
  var trips = ""
  for from in names {
    for to in names {
      trips.add("{from}, {to}\n{from}, {to}, 13 km\n{from}, {to}, 44.5km\n")
    }
  }

  expect_plain_answers(heron, trips)
}

test "it prints what the plain version does, on generated maps" (
  shape: Shape,
  size: u8,
  scale: Scale,
  seed: Int,
) with scenarios {
  for index, mix in Mix.all {
    var sample = Sample.new(shape, Int(size) + 1, scale, seed +% index)
    trips = sample.trips(150, mix)
    pace = sample.pace()
    expect_plain_answers(sample.map, trips)
    expect_plain_answers(sample.map, trips, pace)
  }
}

test "lines are answered whole, even if they're longer than a read or cut by one" with scenarios {
  name = "n".repeat(70_000)
  map = "{name} > Mill, 4 km, rapid 1\nMill > Sea, 3 km\nMill, camp"
  trips =
    "\u{feff}{"Sea, Mill\n".repeat(500)}{name}, Sea, 3 km\n\u{feff}Sea, Mill\nSea, {name}, 4 km"
  expect_plain_answers(map.bytes, trips.bytes)
}

// `trips` lists the stops of up to 1,000 campsites, and searches when there are more.
test "plans are the same on either side of the most campsites that are listed" with scenarios {
  var map = "", trips = ""
  for n in 1..=1003 { map.add("L{n} > L{n - 1}, {1 + n % 3} m\nL{n}, camp\n") }
  for far in 1000..=1003 {
    for limit in [2, 3, 7] { trips.add("L0, L{far}, {limit} m\nL{far}, L0, {limit} m\n") }
  }

  expect_plain_answers(map.bytes, trips.bytes)
}

// It also lists only trips whose distances fit in 32 bits. From Fork, the depths do or don't too.
test "plans are the same on either side of 2^32 meters" with scenarios {
  stem = each(1, 4_294_966_900)
  last = each(195, 196, 197)
  map = """
    Fork > Sea, {stem} m
    A > Fork, 100 m
    B > Fork, 4294967000 m
    C > B, {last} m
    Fork, camp
    B, camp
    """

  var trips = ""
  for from in ["A", "B", "C", "Sea"] {
    for to in ["A", "B", "C", "Sea"] {
      for limit in [150, 4_294_966_999, 4_294_967_000] { trips.add("{from}, {to}, {limit} m\n") }
    }
  }

  expect_plain_answers(map.bytes, trips.bytes)
}

test "a large map, which is read in another way, gives the plain version's answers" (
  shape: Shape,
  scale: Scale,
  seed: Int,
  is_damaged: Bool,
) with scenarios {
  var sample = Sample.new(shape, 40, scale, seed)
  trips = sample.trips(20)
  map = if is_damaged { sample.damaged_map() } else { sample.map }
  expect_plain_answers(map.replace("\n", "\n#{"-".repeat(large_map_bytes / 32)}\n"), trips)
}

// Its two reaches are at its two ends, so the start of one version and the end of another would
// make a third map, with nothing wrong in it.
fn large_map(meters: Int, size: Size = large_map_bytes) -> Text {
  filler = "#{"-".repeat(98)}\n".repeat(size / 100 + 1)
  "A > B, {meters} m\n{filler}B > C, {meters} m\n"
}

type Change = same_size | longer | shorter | small | damaged | emptied

fn Change.map(self) -> Text {
  match self {
    :same_size => large_map(200)
    :longer => large_map(200, large_map_bytes + 70_000)
    :shorter => large_map(20)
    :small => large_map(200, 0)
    :damaged => large_map(200).replace("A > B", "A < B")
    :emptied => ""
  }
}

// `cp -p` and `rsync --inplace --times` keep the time, if both maps have the same.
fn rewrite(map: Str, keeps_time: Bool) {
  before = file_details.metadata("map", true) else panic("there's a map")
  write_file("map", map)
  if keeps_time {
    file_details.set_times("map", before.modified, before.accessed)
  }
}

// Calls `attempt` with the number of each of a command's file operations in turn. It has to return
// whether the command got that far.
fn at_each_file_operation(from: Int = 1, attempt: fn(Int) -> Bool) {
  for operation in from..1000 {
    if attempt(operation) { continue }
    expect operation > from
    return
  }

  panic("a command takes fewer file operations than that")
}

// Calls `change` just before a file operation of the commands that are running during `work`.
// Returns the work's result, and whether that operation came.
fn change_before<T>(
  operation: Int,
  work: concurrent fn() -> T,
  change: concurrent fn(),
) -> (T, Bool) {
  (result, changed) = sim.pause_at_file_operation(operation, 1m, work, _ => change())
  (result, changed is not none)
}

test "a map that changes while it's read is read again, and never mixed" with scenarios {
  first = large_map(100, each(large_map_bytes, 1000))
  change = each(Change.all)
  keeps_time = each(false, true)
  scenarios.run(main, autostart: false, () => {
    write_file("map", change.map())
    after = run_command("trip map A C")
    write_file("map", first)
    before = run_command("trip map A C")
    expect before.stdout.contains("  distance    0.2 km\n") and before != after

    at_each_file_operation(operation => {
      write_file("map", first)
      (result, was_reached) = change_before(
        operation,
        () => run_command("trip map A C"),
        () => rewrite(change.map(), keeps_time),
      )

      expect result == if was_reached { after } else { before }
      was_reached
    })
  })
}

// A write through a memory mapping changes neither the file's size nor its times.
fn write_mapped(map: [u8]) {
  main_host().edit_disk(disk => { disk.files["map"] = copy map })
}

test "a map that's rewritten through a memory mapping is never mixed" with scenarios {
  scenarios.run(main, autostart: false, () => {
    at_each_file_operation(operation => {
      write_mapped(large_map(100))
      (result, was_reached) = change_before(
        operation,
        () => run_command("trip map A C"),
        () => write_mapped(large_map(200)),
      )

      expect result.stdout.lines()[1] is "  distance    0.2 km" | "  distance    0.4 km"
      was_reached
    })
  })
}

test "a map that's added to while it's read is read again" with scenarios {
  start = large_map(100, each(large_map_bytes, 1000))
  scenarios.run(main, autostart: false, () => {
    at_each_file_operation(operation => {
      write_file("map", start)
      (result, was_reached) = change_before(
        operation,
        () => run_command("trip map A C --day 100m"),
        () => write_file("map", "{start}B, camp\n"),
      )

      if was_reached {
        expect result.stdout.ends_with("  day 2       0.1 km to C\n") and result.exit_code == 0
      }

      was_reached
    })
  })
}

// Saves the first of these just before a file operation, and each of the others soon after. Returns
// false if that operation never comes.
fn save_in_turn(maps: [List<u8>], operation: Int) -> Bool {
  (_, was_reached) =
    change_before(operation, () => tasks.sleep(50ms), () => write_file("map", maps[0]))
  if not was_reached { return false }

  for map in maps[1..] {
    write_file("map", map)
    _ = tasks.sleep(50ms)
  }

  true
}

type Pieces = Int where 2 <= it <= 12

test "a map whose writer is at work while it's read is only used once it's whole" (
  shape: Shape,
  seed: Int,
  pieces: Pieces,
  is_large: Bool,
) with scenarios {
  set_time_limit(120s)
  var sample = Sample.new(shape, 12, :usual, seed)

  // A last line with no line break would arrive by itself, and `trips` would look at the map again
  // for it. That file operation comes after the reading, and after the other lines' answers.
  trips = concat([sample.trips(10), "\n"])
  lines = sample.map
  expected = plain.parse(lines).trips(trips)
  filler = if is_large { "#{"-".repeat(large_map_bytes)}\n" } else { "" }
  stages = List.filled_by(pieces, k => concat([filler, lines[..lines.size * (k + 1) / pieces]]))
  scenarios.run(main, autostart: false, () => {
    // The first two operations open the map and measure it. Its reading begins after those.
    at_each_file_operation(from: 3, operation => {
      write_file("map", stages[0])
      (was_reached, result) = tasks.all(
        () => save_in_turn(stages[1..], operation),
        () => run_command("trips map", input: trips),
      )

      if was_reached {
        expect result.stdout == expected.stdout and result.stderr == expected.stderr
        expect result.exit_code == expected.exit_code
      }

      was_reached
    })
  })
}

// Writes the first stage just before a file operation, and another before every `stride` more. If
// the command waits or ends, it goes on to the last. Returns false if that operation never comes.
fn write_mapped_in_turn(stages: [Text], operation: Int, stride: Int) -> Bool {
  for index, stage in stages {
    written = tasks.Notify.new()
    (_, was_reached) = change_before(
      if index == 0 { operation } else { stride },
      () => written.wait(50ms),
      () => {
        write_mapped(stage)
        written.wake_all()
      },
    )

    if not was_reached {
      write_mapped(stages[stages.size - 1])
      return index > 0
    }
  }

  true
}

// Begins the writing before each of the command's file operations in turn.
fn expect_one_version(first: Str, second: Str, stages: [Text], stride: Int) {
  scenarios.run(main, autostart: false, () => {
    whole = [first, second].map(map => {
      write_mapped(map)
      run_command("trip map L0 L{piece_count}")
    })

    expect whole[0] != whole[1]
    at_each_file_operation(operation => {
      write_mapped(first)
      (was_reached, result) = tasks.all(
        () => write_mapped_in_turn(stages, operation, stride),
        () => run_command("trip map L0 L{piece_count}"),
      )

      expect whole.has(result)
      was_reached
    })
  })
}

const piece_count = 8

// Two versions of a map, which differ in each piece. If the second lists its reaches in the other
// order, a mixture is a bad map. Otherwise it's a good one with the wrong answers.
fn pieces_of_versions(is_large: Bool, is_reordered: Bool) -> (List<Text>, List<Text>) {
  filler = "#{"-".repeat(if is_large { large_map_bytes / piece_count } else { 0 })}\n"
  first = List.filled_by(piece_count, n => "L{n} > L{n + 1}, 1 km\n{filler}")
  second = List.filled_by(piece_count, n => "L{n} > L{n + 1}, 2 km\n{filler}")
  (first, if is_reordered { second.reversed() } else { second })
}

test "an answer or a refusal is from one version, if a mapped writer never stalls" (
  is_large: Bool,
  is_reordered: Bool,
  seed: Int,
) with scenarios {
  set_time_limit(120s)
  (first, second) = pieces_of_versions(is_large, is_reordered)
  var order = List.filled_by(piece_count, n => n), rng = random.new(seed), pieces = copy first
  rng.shuffle(edit order)
  var stages = List<Text>()
  for n in order {
    pieces[n] = second[n]
    stages.push(pieces.join(""))
  }

  expect_one_version(first.join(""), second.join(""), stages, 1)
}

test "a mapped map that's saved and put back during one reading isn't mixed" with scenarios {
  set_time_limit(120s)
  (first, second) = pieces_of_versions(true, each(false, true))
  stages = [second.join(""), first.join("")]
  expect_one_version(stages[1], stages[0], stages, each(1, 3, 9))
}

test "a map that never stops changing is refused" with scenarios {
  maps = List.filled_by(100, n => "A > B, {n + 1} m\n".into_bytes())
  with_map(maps[99], () => {
    (_, result) = tasks.all(() => save_in_turn(maps, 3), () => run_command("trip map A B"))
    expect result == refused("map: the map keeps changing, so try again once it's saved")
  })
}

// Sends some input to a running `trips`, and returns what it then prints.
fn ask(process: HostProcess, input: Str) -> Text {
  before = process.stdout().size
  process.type_text(input)
  _ = tasks.sleep(1s)
  process.stdout()[before..]
}

test "an open trips answers from the map that was saved" with scenarios {
  scenarios.run(main, autostart: false, () => {
    write_file("map", "Lake > Mill, 6 km, rapid 1\n")
    process = start_command("trips map")
    expect ask(process, "Lake, Mill\n").contains("class I rapid between Lake and Mill")

    write_file("map", "Lake > Mill, 6 km, rapid 5\n")
    expect ask(process, "Lake, Mill\n").contains("class V rapid between Lake and Mill")
  })
}

// All but the last two are of one size.
table Edition | map: Str {
  calm        | "A > B, 6 km, rapid 1\nB > C, 4 km\nB, camp\n"
  wild        | "A > B, 6 km, rapid 5\nB > C, 4 km\nB, camp\n"
  stretched   | "B > A, 9 km, rapid 2\nB > C, 4 km\nB, camp\n"
  looped      | "A > B, 6 km, rapid 1\nB > A, 4 km\nB, camp\n"
  extended    | "D > C, 1 km\nA > B, 2 km\nB > C, 4 km, portage 5 m\n"
  emptied     | ""
}

table Lines | text: Str {
  summary   | "A, C\n"
  planned   | "A, C, 7 km\n"
  several   | "C, A, 3h, pace 6/2.5/1\n\nB, C\n"
  doubtful  | "A, D\n"
}

type Saving = in_place | keeping_time | by_rename
type Step = send(Lines) | save(Edition, Saving) | remove
type Steps = List<Step> where it.size <= 12

fn save_map(map: Str, saving: Saving) {
  match saving {
    :by_rename => io.save("map", map)
    :keeping_time if io.exists("map") => rewrite(map, true)
    else => write_file("map", map)
  }
}

test "each line is answered from the map that was last saved, or else trips stops" (steps: Steps)
    with scenarios {
  scenarios.run(main, autostart: false, () => {
    var saved: Edition? = :calm, expected = plain.Output {}, line_count = 0
    write_file("map", Edition.calm.map)
    process = start_command("trips map")
    for step in steps {
      _ = tasks.sleep(1s)
      match step {
        :save(edition, saving) => {
          save_map(edition.map, saving)
          saved = edition
        }
        :remove => {
          if saved is not none { remove_file("map") }
          saved = none
        }
        :send(lines) => {
          process.type_text(lines.text)
          edition = saved else {
            expected.stderr.add("river: map: no such file or folder\n")
            return expect_ending(process, plain.Output { ..expected, exit_code: 2 })
          }

          chart = plain.parse(edition.map) catch e {
            expected.stderr.add("river: map: {e.message}\n")
            return expect_ending(process, plain.Output { ..expected, exit_code: 2 })
          }

          // The blank lines give these their numbers.
          answered = chart.trips("\n".repeat(line_count) + lines.text)
          line_count += lines.text.count("\n")
          expected.stdout.add(answered.stdout)
          expected.stderr.add(answered.stderr)
          expected.exit_code = max(expected.exit_code, answered.exit_code)
        }
      }
    }

    process.close_input()
    expect_ending(process, expected)
  })
}

fn expect_ending(process: HostProcess, expected: plain.Output) {
  expect process.wait_for_exit(1m) == expected.exit_code
  expect process.stdout() == expected.stdout and process.stderr() == expected.stderr
}

test "a line that arrives during a save waits for the whole map" with scenarios {
  unfinished = each(none, some(""), some("A > B, 6 km"))
  with_map(Edition.calm.map, () => {
    process = start_command("trips map")
    expect ask(process, "A, B\n").contains("class I rapid")

    if unfinished is some(text) { write_file("map", text) } else { remove_file("map") }
    process.type_text("A, B\n")
    _ = tasks.sleep(50ms)
    write_file("map", Edition.wild.map)
    expect ask(process, "A, B\n").count("class V rapid") == 2
  })
}

test "a save that comes while the one before is being read isn't missed" with scenarios {
  saving = each(Saving.all)
  scenarios.run(main, autostart: false, () => {
    at_each_file_operation(operation => {
      write_file("map", Edition.extended.map)
      process = start_command("trips map")
      expect ask(process, "A, B\n").contains("hardest     none")

      write_file("map", Edition.calm.map)
      (during, was_reached) = change_before(
        operation,
        () => ask(process, "A, B\n"),
        () => save_map(Edition.wild.map, saving),
      )

      expect during.contains("class I rapid") or during.contains("class V rapid")
      if not was_reached { return false }
      expect ask(process, "A, B\n").contains("class V rapid")
      process.close_input()
      expect process.wait_for_exit(1m) == 0
      true
    })
  })
}

test "a last line with no line break sees a save that comes before the input ends" with scenarios {
  with_map(Edition.calm.map, () => {
    process = start_command("trips map")
    earlier = ask(process, "A, B\nA, C")
    expect earlier == plain.parse(Edition.calm.map).trips("A, B").stdout

    write_file("map", Edition.wild.map)
    process.close_input()
    last = plain.parse(Edition.wild.map).trips("A, C").stdout
    expect_ending(process, plain.Output { stdout: earlier + last })
  })
}
