// These tests run the real main on a simulated machine.
import sim
import tasks
import server/scenarios {
  CommandResult, HostProcess, main_host, remove_file, run_command, start_command, write_file,
}
import ./model { Shape }
import ./map_file { large_map_bytes }
import ./plain
import ./samples { Mix, Sample, Scale }
import ./distance
import ./paces

pub const heron: [u8] = embed "../maps/heron.txt"

// Runs `scene` on a machine that has the program, and a file named map.
pub fn with_map(map: [u8], scene: fn()) {
  scenarios.run(main, autostart: false, files: [("map", map)], scene)
}

pub fn printed(lines: Str) -> CommandResult { CommandResult { stdout: "{lines}\n" } }

pub fn refused(message: Str) -> CommandResult {
  CommandResult { exit_code: 2, stderr: "river: {message}\n" }
}

// Which of an answer's lines a test is about. A plan's include the trip's time, if it has one.
pub type Subject = hardest | plan

fn Subject.has(self, line: Str) -> Bool {
  match self {
    :hardest => line.starts_with("  hardest ")
    :plan => ["  time ", "  day ", "  no plan ", "  too far "].any(label => line.starts_with(label))
  }
}

// `lines` has the output's lines on one subject, unindented, and `errors` all of standard error.
pub data Excerpt { exit_code: Int = 0, lines: Text = "", errors: List<Text> = [] }

pub fn excerpt(subject: Subject, map: [u8], arguments: Str, input: Str = "") -> Excerpt {
  var found = Excerpt {}
  with_map(map, () => {
    result = run_command(arguments, input: input)
    lines = result.stdout.lines().filter(line => subject.has(line))
    found = Excerpt {
      exit_code: result.exit_code,
      lines: lines.map(line => line.strip_prefix("  ") else line).join("\n"),
      errors: result.stderr.lines().map(line => "{line}"),
    }
  })

  found
}

test "a trip down one branch and up another" with scenarios {
  with_map(heron, () => {
    expect run_command("trip map 'Loon Lake' 'Otter Pond'") == printed("""
      Loon Lake to Otter Pond
        distance    47.5 km
        downstream  27.7 km
        upstream    19.8 km
        reaches     6
        campsites   4
        rapids      4
        portages    2
        carried     0.42 km
        hardest     class III rapid between Cedar Bend and Slate Ledge
      """)
  })
}

test "a dangerous rapid outranks a portage, and calm water has no obstacle" with scenarios {
  with_map(heron, () => {
    expect run_command("trip map 'Loon Lake' 'High Tarn'").stdout
      .ends_with("  hardest     class IV rapid between High Tarn and Gorge Foot\n")
    expect run_command("trip map Harbor 'Salt Marsh'").stdout.ends_with("  hardest     none\n")
  })
}

test "a portage doesn't hide a class III rapid" with scenarios {
  input = "Otter Pond, Harbor\nHarbor, Otter Pond\nOtter Pond, High Tarn\nSlate Ledge, Harbor\n"
  expected = """
    hardest     class III rapid between Cedar Bend and Slate Ledge
    hardest     class III rapid between Cedar Bend and Slate Ledge
    hardest     class IV rapid between High Tarn and Gorge Foot
    hardest     0.65 km portage between The Forks and Old Mill
    """

  expect excerpt(:hardest, heron, "trips map", input) == Excerpt { lines: expected }
}

test "any portage is between classes II and III, and a tie goes to the first" with scenarios {
  map = """
    C > D, 5 km, rapid 3
    A > B, 5 km, rapid 3
    B > C, 9 km, portage 9 km
    D > E, 2 km, rapid 2
    E > F, 1 km, portage 1 m
    """

  expected = """
    hardest     class III rapid between C and D
    hardest     class III rapid between A and B
    hardest     0.001 km portage between E and F
    """

  expect excerpt(:hardest, map, "trips map", "A, F\nC, A\nD, F\n") == Excerpt { lines: expected }
}

test "a day may be exactly the limit, but not a meter more" with scenarios {
  expect excerpt(:plan, heron, "trip map 'Loon Lake' Harbor --day 20.4km") == Excerpt {
    lines: """
      day 1       18.5 km to Three Pines
      day 2       9.2 km to The Forks
      day 3       20.4 km to Miller's Ferry
      day 4       20 km to Harbor
      """,
  }

  expect excerpt(:plan, heron, "trip map 'Loon Lake' Harbor --day 20399m") == Excerpt {
    exit_code: 1,
    lines: """
      no plan     the campsites are too far apart for 20.399 km a day
      too far     20.4 km from The Forks to Miller's Ferry
      """,
  }
}

test "every stretch that's too long is named, even the first and the last" with scenarios {
  expect excerpt(:plan, heron, "trip map 'High Tarn' 'Otter Pond' --day 6km") == Excerpt {
    exit_code: 1,
    lines: """
      no plan     the campsites are too far apart for 6 km a day
      too far     44 km from High Tarn to The Forks
      too far     13.5 km from The Forks to Cedar Bend
      too far     6.3 km from Cedar Bend to Otter Pond
      """,
  }
}

test "a trip that goes nowhere takes no days" with scenarios {
  expect excerpt(:plan, heron, "trip map Harbor Harbor --day 1m") == Excerpt {}
}

test "a limit needs a unit, and has to be more than nothing" with scenarios {
  with_map(heron, () => {
    for limit in ["25", "0km"] {
      expect run_command("trip map Harbor 'Old Mill' --day {limit}")
        == refused("the day's limit: {distance.length_hint}, or {paces.time_hint}")
    }
  })
}

test "with a pace, the summary and each day have a time" with scenarios {
  with_map(heron, () => {
    expect run_command("trip map 'Loon Lake' 'Otter Pond' --day 8h --pace 6/2.5/1") == printed("""
      Loon Lake to Otter Pond
        distance    47.5 km
        downstream  27.7 km
        upstream    19.8 km
        reaches     6
        campsites   4
        rapids      4
        portages    2
        carried     0.42 km
        time        12 h 49 min
        hardest     class III rapid between Cedar Bend and Slate Ledge
        day 1       27.7 km to The Forks, 4 h 43 min
        day 2       13.5 km to Cedar Bend, 5 h 35 min
        day 3       6.3 km to Otter Pond, 2 h 32 min
      """)
  })
}

test "with a pace, a refusal gives the time of each stretch" with scenarios {
  expect excerpt(:plan, heron, "trip map 'Loon Lake' 'Otter Pond' --day 150min --pace 6/2.5/1")
    == Excerpt {
      exit_code: 1,
      lines: """
        time        12 h 49 min
        no plan     the campsites are too far apart for 2 h 30 min a day
        too far     13.5 km from The Forks to Cedar Bend, 5 h 35 min
        too far     6.3 km from Cedar Bend to Otter Pond, 2 h 32 min
        """,
    }
}

test "a bad pace, a bad time or a time with no pace is refused" with scenarios {
  with_map(heron, () => {
    expect run_command("trip map Harbor Harbor --pace 6/2.5")
      == refused("the pace: {paces.pace_hint}")
    expect run_command("trip map Harbor Harbor --day 24h1min --pace 6/2.5/1")
      == refused("the day's limit: {distance.length_hint}, or {paces.time_hint}")
    expect run_command("trip map Harbor Harbor --day 6h")
      == refused("a limit in time needs a pace: {paces.pace_hint}")
  })
}

test "a first limit shortens day 1, and the rest are evened out" with scenarios {
  expect excerpt(:plan, heron, "trip map 'Loon Lake' Harbor --day 6h --first 3.5h --pace 6/2.5/1")
    == Excerpt {
      lines: """
        time        12 h
        day 1       18.5 km to Three Pines, 3 h 11 min
        day 2       29.6 km to Miller's Ferry, 5 h 29 min
        day 3       20 km to Harbor, 3 h 20 min
        """,
    }
}

test "a refusal gives both limits, whichever was in the way" with scenarios {
  trip = "trip map 'Loon Lake' 'Otter Pond'"
  expect excerpt(:plan, heron, "{trip} --day 8h --first 1h --pace 6/2.5/1") == Excerpt {
    exit_code: 1,
    lines: """
      time        12 h 49 min
      no plan     the campsites are too far apart for 8 h a day and 1 h on the first
      too far     7.5 km from Loon Lake to Beaver Dam, 1 h 21 min
      """,
  }

  expect excerpt(:plan, heron, "{trip} --first 10km --day 12km") == Excerpt {
    exit_code: 1,
    lines: """
      no plan     the campsites are too far apart for 12 km a day and 10 km on the first
      too far     13.5 km from The Forks to Cedar Bend
      """,
  }
}

// The first stretch is 7.5 km, and the first limit would allow the whole trip.
test "a first limit may be the looser one, but gets day 1 no farther" with scenarios {
  trip = "trip map 'Loon Lake' 'Otter Pond' --first 50km"
  later_gaps = """
    too far     11 km from Beaver Dam to Three Pines
    too far     9.2 km from Three Pines to The Forks
    too far     13.5 km from The Forks to Cedar Bend
    """

  expect excerpt(:plan, heron, "{trip} --day 7.499km") == Excerpt {
    exit_code: 1,
    lines: """
      no plan     the campsites are too far apart for 7.499 km a day and 50 km on the first
      too far     7.5 km from Loon Lake to Beaver Dam
      {later_gaps}
      """,
  }

  expect excerpt(:plan, heron, "{trip} --day 7.5km") == Excerpt {
    exit_code: 1,
    lines: """
      no plan     the campsites are too far apart for 7.5 km a day and 50 km on the first
      {later_gaps}
      """,
  }
}

const needs_day = "a first limit needs a day's limit: expected both, "
  + "as in --day 25km --first 10km or FROM, TO, 25 km, first 10 km"

test "a first limit that's bad, alone, or a time with no pace is refused" with scenarios {
  with_map(heron, () => {
    expect run_command("trip map Harbor Harbor --day 25km --first 10")
      == refused("the first limit: {distance.length_hint}, or {paces.time_hint}")
    expect run_command("trip map 'Loon Lake' 'Otter Pond' --first 10km") == refused(needs_day)
    expect run_command("trip map Harbor Harbor --first 3h --pace 6/2.5/1") == refused(needs_day)
    expect run_command("trip map Harbor Harbor --day 25km --first 3h")
      == refused("a limit in time needs a pace: {paces.pace_hint}")
  })
}

test "a landing that isn't on the map is refused" with scenarios {
  with_map(heron, () => {
    expect run_command("trip map Harbor Harbour")
      == refused("the map has no landing named \"Harbour\"")
  })
}

test "trips answers each line as trip would, and carries on past a bad one" with scenarios {
  with_map(heron, () => {
    first = run_command("trip map Harbor 'Old Mill'").stdout
    second = run_command("trip map Harbor 'High Tarn' --day 30km").stdout
    expect run_command("trips map") == CommandResult {}
    expect run_command("trips map", input: "Harbor, Old Mill") == printed(first)
    expect run_command("trips map", input: "Harbor,High Tarn, 30 km\r\n\nHarbor, Old Mill\n")
      == CommandResult { exit_code: 1, stdout: "{second}\n{first}\n" }

    input = concat(["Harbor\nHarbor, Sea\n", [0xff], "\nHarbor, High Tarn, 30 km\n"])
    expect run_command("trips map", input: input) == CommandResult {
      exit_code: 2,
      stdout: "{second}\n",
      stderr: """
        river: line 1: expected FROM, TO[, LIMIT[, first LIMIT]][, pace 6/2.5/1]
        river: line 2: the map has no landing named "Sea"
        river: line 3: the line isn't UTF-8

        """,
    }
  })
}

test "a line's own pace wins, for that line alone" with scenarios {
  input = "Otter Pond, Loon Lake, pace 2.5/6/1\nOtter Pond, Loon Lake\nHarbor, Harbor, 6.5h\n"
  expect excerpt(:plan, heron, "trips map --pace 6/2.5/1", input)
    == Excerpt { lines: "time        12 h 49 min\ntime        14 h 43 min\ntime        0 min" }
}

test "a limit in km gets even days only with a pace" with scenarios {
  input = "Loon Lake, Otter Pond, 45 km, pace 6/2.5/1\nLoon Lake, Otter Pond, 45 km\n"
  expected = """
    time        12 h 49 min
    day 1       27.7 km to The Forks, 4 h 43 min
    day 2       19.8 km to Otter Pond, 8 h 6 min
    day 1       41.2 km to Cedar Bend
    day 2       6.3 km to Otter Pond
    """

  expect excerpt(:plan, heron, "trips map", input) == Excerpt { lines: expected }
}

test "a refusal names the limit as a time or a length, whichever it is" with scenarios {
  input = "Loon Lake, Otter Pond, 2 h 30 min\nLoon Lake, Otter Pond, 12 km\n"
  expected = """
    time        12 h 49 min
    no plan     the campsites are too far apart for 2 h 30 min a day
    too far     13.5 km from The Forks to Cedar Bend, 5 h 35 min
    too far     6.3 km from Cedar Bend to Otter Pond, 2 h 32 min
    time        12 h 49 min
    no plan     the campsites are too far apart for 12 km a day
    too far     13.5 km from The Forks to Cedar Bend, 5 h 35 min
    """

  expect excerpt(:plan, heron, "trips map --pace 6/2.5/1", input)
    == Excerpt { exit_code: 1, lines: expected }
}

test "sevenths of an hour add up to exactly one, and a meter more is too far" with scenarios {
  map = "A > B, 1 km\nB > C, 2 km\nC > D, 4 km\nD > E, 1 m\n"
  expected = """
    time        1 h
    day 1       7 km to D, 1 h
    time        1 h 1 min
    no plan     the campsites are too far apart for 1 h a day
    too far     7.001 km from A to E, 1 h 1 min
    """

  expect excerpt(:plan, map, "trips map --pace 7/3/1", "A, D, 60min\nA, E, 1h\n")
    == Excerpt { exit_code: 1, lines: expected }
}

test "of equally even plans, the one with the farthest nights is chosen" with scenarios {
  var map = "A > B, 25 km\nB > C, 10 km\n"
  for (upper, lower) in [("C", "D"), ("D", "E"), ("E", "F"), ("F", "G"), ("G", "H")] {
    map.add("{upper} > {lower}, 5 km\n{upper}, camp\n")
  }

  expected = """
    time        12 h
    day 1       25 km to B, 5 h
    day 2       25 km to F, 5 h
    day 3       10 km to H, 2 h
    time        7 h
    day 1       20 km to E, 4 h
    day 2       15 km to H, 3 h
    """

  expect excerpt(:plan, "{map}B, camp\n", "trips map --pace 5/5/1", "A, H, 5.5 h\nB, H, 6 h\n")
    == Excerpt { lines: expected }
}

test "a bad pace or time is a bad line, but a bad --pace stops every answer" with scenarios {
  map = "A > B, 4294967 km, portage 1 m\nC > B, 4294967 km\n"
  input = """
    A, C, pace 6/0/1
    A, C, pace 6/2.55/1
    A, C, pace 6/2.5
    A, C, 24h1min, pace 6/2.5/1
    A, C, 6.01h, pace 6/2.5/1
    A, C, pace 29.9/0.1/29.3
    A, C, 6h
    A, C, pace 6/2.5/1, 6h
    A, C, 6h, 6/2.5/1
    A, C, , pace 6/2.5/1
    """

  bad_pace = "the pace: {paces.pace_hint}"
  bad_limit = "the day's limit: {distance.length_hint}, or {paces.time_hint}"
  bad_order = "expected the line to end with its pace, as in FROM, TO, 6h, pace 6/2.5/1"
  expect excerpt(:plan, map, "trips map", input) == Excerpt {
    exit_code: 2,
    lines: "time        43093314 h 23 min",
    errors: [
      "river: line 1: {bad_pace}",
      "river: line 2: {bad_pace}",
      "river: line 3: {bad_pace}",
      "river: line 4: {bad_limit}",
      "river: line 5: {bad_limit}",
      "river: line 7: a limit in time needs a pace: {paces.pace_hint}",
      "river: line 8: {bad_order}",
      "river: line 9: {bad_order}",
      "river: line 10: {bad_limit}",
    ],
  }

  with_map(map, () => {
    expect run_command("trips map --pace 6/2.5", input: input) == refused(bad_pace)
  })
}

test "a line's first limit is for that line alone, and day 1 may be exactly that" with scenarios {
  input = """
    Loon Lake, Otter Pond, 25 km, first 7.5 km
    Loon Lake, Otter Pond, 25 km
    Loon Lake, Three Pines, 25km, first 18500m
    """

  expected = """
    day 1       7.5 km to Beaver Dam
    day 2       20.2 km to The Forks
    day 3       19.8 km to Otter Pond
    day 1       18.5 km to Three Pines
    day 2       22.7 km to Cedar Bend
    day 3       6.3 km to Otter Pond
    day 1       18.5 km to Three Pines
    """

  expect excerpt(:plan, heron, "trips map", input) == Excerpt { lines: expected }
}

test "a first limit needn't be of the same kind as the day's" with scenarios {
  input = """
    Loon Lake, Harbor, 8h, first 10 km
    Loon Lake, Harbor, 45 km, first 2h
    Harbor, Harbor, 8h, first 1h
    """

  days = """
    time        12 h
    day 1       7.5 km to Beaver Dam, 1 h 21 min
    day 2       20.2 km to The Forks, 3 h 22 min
    day 3       40.4 km to Harbor, 7 h 17 min
    """

  expect excerpt(:plan, heron, "trips map --pace 6/2.5/1", input)
    == Excerpt { lines: "{days}\n{days}\ntime        0 min" }
}

test "day 1 may take exactly its limit in time, but not a minute more" with scenarios {
  input = """
    Beaver Dam, Harbor, 5h, first 110 min, pace 6/2.5/1
    Beaver Dam, Harbor, 5h, first 1 h 49 min, pace 6/2.5/1
    """

  expected = """
    time        10 h 39 min
    day 1       11 km to Three Pines, 1 h 50 min
    day 2       9.2 km to The Forks, 1 h 32 min
    day 3       20.4 km to Miller's Ferry, 3 h 57 min
    day 4       20 km to Harbor, 3 h 20 min
    time        10 h 39 min
    no plan     the campsites are too far apart for 5 h a day and 1 h 49 min on the first
    too far     11 km from Beaver Dam to Three Pines, 1 h 50 min
    """

  expect excerpt(:plan, heron, "trips map", input) == Excerpt { exit_code: 1, lines: expected }
}

test "day 1 keeps to the day's limit, even if the first limit is of the other kind" with scenarios {
  expect excerpt(:plan, heron, "trip map Harbor 'Old Mill' --day 6h --first 20km --pace 6/2.5/1")
    == Excerpt {
      lines: """
        time        11 h 22 min
        day 1       6 km to Delta Head, 2 h 24 min
        day 2       14 km to Miller's Ferry, 5 h 36 min
        day 3       8.4 km to Old Mill, 3 h 22 min
        """,
    }

  input = "Gorge Foot, High Tarn, 6h, first 20km\nLoon Lake, Harbor, 25km, first 5h\n"
  expected = """
    time        7 h 36 min
    no plan     the campsites are too far apart for 6 h a day and 20 km on the first
    too far     19 km from Gorge Foot to High Tarn, 7 h 36 min
    time        12 h
    day 1       18.5 km to Three Pines, 3 h 11 min
    day 2       9.2 km to The Forks, 1 h 32 min
    day 3       20.4 km to Miller's Ferry, 3 h 57 min
    day 4       20 km to Harbor, 3 h 20 min
    """

  expect excerpt(:plan, heron, "trips map --pace 6/2.5/1", input)
    == Excerpt { exit_code: 1, lines: expected }
}

test "a looser first limit changes no day, and each stretch is named once" with scenarios {
  input = """
    Loon Lake, The Forks, 20 km, first 30 km
    Loon Lake, The Forks, 10 km, first 30 km
    Loon Lake, The Forks, 7 km, first 5 km
    """

  expected = """
    day 1       18.5 km to Three Pines
    day 2       9.2 km to The Forks
    no plan     the campsites are too far apart for 10 km a day and 30 km on the first
    too far     11 km from Beaver Dam to Three Pines
    no plan     the campsites are too far apart for 7 km a day and 5 km on the first
    too far     7.5 km from Loon Lake to Beaver Dam
    too far     11 km from Beaver Dam to Three Pines
    too far     9.2 km from Three Pines to The Forks
    """

  expect excerpt(:plan, heron, "trips map", input) == Excerpt { exit_code: 1, lines: expected }
}

test "a first limit that's bad, alone or out of place is a bad line" with scenarios {
  input = """
    Loon Lake, Otter Pond, first 10 km
    Loon Lake, Otter Pond, 25 km, first 0 km
    Loon Lake, Otter Pond, 8h, pace 6/2.5/1, first 3h
    Loon Lake, Beaver Dam, 25 km, first 10 km
    Loon Lake, Otter Pond, 25 km, first 3h
    Loon Lake, Otter Pond, first 10 km, 25 km
    Loon Lake, Otter Pond, first 3h, pace 6/2.5/1
    """

  expect excerpt(:plan, heron, "trips map", input) == Excerpt {
    exit_code: 2,
    lines: "day 1       7.5 km to Beaver Dam",
    errors: [
      "river: line 1: {needs_day}",
      "river: line 2: the first limit: {distance.length_hint}, or {paces.time_hint}",
      "river: line 3: expected the line to end with its pace, as in FROM, TO, 6h, pace 6/2.5/1",
      "river: line 5: a limit in time needs a pace: {paces.pace_hint}",
      "river: line 6: expected the first limit after the day's, as in FROM, TO, 25 km, first 10 km",
      "river: line 7: {needs_day}",
    ],
  }
}

test "paths lists every reach once, with the way that it flows" with scenarios {
  with_map(heron, () => {
    expect run_command("paths map") == printed("""
      Loon Lake > Beaver Dam > Three Pines > The Forks > Old Mill > Miller's Ferry > Delta Head > Harbor
      High Tarn > Gorge Foot > Old Mill
      Otter Pond > Cedar Bend > Slate Ledge > The Forks
      Salt Marsh < Delta Head
      """)
  })
}

test "a map that's missing or wrong is refused" with scenarios {
  with_map(heron, () => {
    write_file("loop", "A > B, 1 km\nB > A, 1 km\n")
    write_file("apart", "A > B, 1 km\nC > D, 1 km\n")
    write_file("empty", "")
    expect run_command("paths x") == refused("x: no such file or folder")
    expect run_command("paths loop") == refused("loop: line 2: this reach closes a loop")
    expect run_command("trip apart A B") == refused("apart: no water joins \"A\" to \"C\"")
    expect run_command("trips empty") == refused("empty: the map has no reaches")
  })
}

test "a byte-order mark may begin any line of a map or of trips" with scenarios {
  map = "\u{feff}# Main\u{a0}river\nLake > Mill, 6 km\n\u{feff}Moose Pond\t> Mill, 9 km, rapid 2\n"
    + "\u{feff}# Campsites\n\u{feff}Mill, camp\n"
  input = "Lake, Mill\n\u{feff}Moose Pond, Lake, 10 km\n\u{feff}\n"
  expected = """
    hardest     none
    hardest     class II rapid between Moose Pond and Mill
    """

  expect excerpt(:hardest, map, "trips map", input) == Excerpt { lines: expected }
  expect excerpt(:plan, map, "trips map", input)
    == Excerpt { lines: "day 1       9 km to Mill\nday 2       6 km to Lake" }
}

test "an invisible character doesn't let a loop through" with scenarios {
  with_map(heron, () => {
    write_file("map", concat([heron, "\u{feff}The Forks > Old Mill, 9 km, rapid 5\n"]))
    expect run_command("trip map 'The Forks' 'Old Mill'")
      == refused("map: line 27: this reach closes a loop")

    write_file("map", concat([heron, "The Forks\u{a0}> Old Mill, 9 km, rapid 5\n"]))
    expect run_command("trip map 'The Forks' 'Old Mill'") == refused(
      "map: line 27: a name can't hold an invisible character, or any space but the plain one"
    )
  })
}

test "a trip needs both of its landings" with scenarios {
  with_map(heron, () => {
    result = run_command("trip map Harbor")
    expect result.exit_code == 2 and result.stdout == ""
  })
}

test "a reader that goes away ends the tool with 141" with scenarios {
  with_map(heron, () => {
    process = start_command("paths map")
    process.close_output()
    expect process.wait_for_exit(1m) == 141
  })
}

fn expect_plain_answers(map: [u8], trips: [u8], pace: Str? = none) {
  with_map(map, () => {
    chart = plain.parse(map) catch e {
      expect run_command("trips map", input: trips) == refused("map: {e.message}")
      return
    }

    expected = chart.trips(trips, pace)
    options = pace.map(speeds => "--pace '{speeds}'") else ""
    result = run_command("trips map {options}", input: trips)
    expect result.stdout.lines() == expected.stdout.lines() and result.stdout == expected.stdout
    expect result.stderr == expected.stderr and result.exit_code == expected.exit_code
    expect run_command("paths map") == CommandResult { stdout: chart.paths() }
  })
}

test "it prints what the plain version does, on the sample map" with scenarios {
  names = ["Loon Lake", "Harbor", "Salt Marsh", "Otter Pond", "High Tarn", "The Forks", "Old Mill"]
  var trips = ""
  for from in names {
    for to in names {
      trips.add("{from}, {to}\n{from}, {to}, 13 km\n{from}, {to}, 44.5km\n")
    }
  }

  expect_plain_answers(heron, trips)
}

test "it prints what the plain version does, on generated maps" (
  shape: Shape,
  size: u8,
  scale: Scale,
  seed: Int,
) with scenarios {
  for index, mix in Mix.all {
    var sample = Sample.new(shape, Int(size) + 1, scale, seed +% index)
    trips = sample.trips(150, mix)
    pace = sample.pace()
    expect_plain_answers(sample.map, trips)
    expect_plain_answers(sample.map, trips, pace)
  }
}

test "lines are answered whole, even if they're longer than a read or cut by one" with scenarios {
  name = "n".repeat(70_000)
  map = "{name} > Mill, 4 km, rapid 1\nMill > Sea, 3 km\nMill, camp"
  trips =
    "\u{feff}{"Sea, Mill\n".repeat(500)}{name}, Sea, 3 km\n\u{feff}Sea, Mill\nSea, {name}, 4 km"
  expect_plain_answers(map.bytes, trips.bytes)
}

// `trips` lists the stops of up to 1,000 campsites, and searches when there are more.
test "plans are the same on either side of the most campsites that are listed" with scenarios {
  var map = "", trips = ""
  for n in 1..=1003 { map.add("L{n} > L{n - 1}, {1 + n % 3} m\nL{n}, camp\n") }
  for far in 1000..=1003 {
    for limit in [2, 3, 7] { trips.add("L0, L{far}, {limit} m\nL{far}, L0, {limit} m\n") }
  }

  expect_plain_answers(map.bytes, trips.bytes)
}

// It also lists only trips whose distances fit in 32 bits. From Fork, the depths do or don't too.
test "plans are the same on either side of 2^32 meters" with scenarios {
  stem = each(1, 4_294_966_900)
  last = each(195, 196, 197)
  map = """
    Fork > Sea, {stem} m
    A > Fork, 100 m
    B > Fork, 4294967000 m
    C > B, {last} m
    Fork, camp
    B, camp
    """

  var trips = ""
  for from in ["A", "B", "C", "Sea"] {
    for to in ["A", "B", "C", "Sea"] {
      for limit in [150, 4_294_966_999, 4_294_967_000] { trips.add("{from}, {to}, {limit} m\n") }
    }
  }

  expect_plain_answers(map.bytes, trips.bytes)
}

test "a large map, which is read in another way, gives the plain version's answers" (
  shape: Shape,
  scale: Scale,
  seed: Int,
  is_damaged: Bool,
) with scenarios {
  var sample = Sample.new(shape, 40, scale, seed)
  trips = sample.trips(20)
  map = if is_damaged { sample.damaged_map() } else { sample.map }
  expect_plain_answers(map.replace("\n", "\n#{"-".repeat(large_map_bytes / 32)}\n"), trips)
}
