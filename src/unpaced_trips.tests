// These tests run the program with no pace, for summaries and for days of a given length.
import server/scenarios { run_command }
import ./distance
import ./main { Excerpt, excerpt, heron, printed, refused, with_map }
import ./paces

test "a trip down one branch and up another" with scenarios {
  with_map(heron, () => {
    expect run_command("trip map 'Loon Lake' 'Otter Pond'") == printed("""
      Loon Lake to Otter Pond
        distance    47.5 km
        downstream  27.7 km
        upstream    19.8 km
        reaches     6
        campsites   4
        rapids      4
        portages    2
        carried     0.42 km
        hardest     class III rapid between Cedar Bend and Slate Ledge
      """)
  })
}

test "a dangerous rapid outranks a portage, and calm water has no obstacle" with scenarios {
  with_map(heron, () => {
    expect run_command("trip map 'Loon Lake' 'High Tarn'").stdout
      .ends_with("  hardest     class IV rapid between High Tarn and Gorge Foot\n")
    expect run_command("trip map Harbor 'Salt Marsh'").stdout.ends_with("  hardest     none\n")
  })
}

test "a portage doesn't hide a class III rapid" with scenarios {
  input = "Otter Pond, Harbor\nHarbor, Otter Pond\nOtter Pond, High Tarn\nSlate Ledge, Harbor\n"
  expected = """
    hardest     class III rapid between Cedar Bend and Slate Ledge
    hardest     class III rapid between Cedar Bend and Slate Ledge
    hardest     class IV rapid between High Tarn and Gorge Foot
    hardest     0.65 km portage between The Forks and Old Mill
    """

  expect excerpt(:hardest, heron, "trips map", input) == Excerpt { lines: expected }
}

test "any portage is between classes II and III, and a tie goes to the first" with scenarios {
  map = """
    C > D, 5 km, rapid 3
    A > B, 5 km, rapid 3
    B > C, 9 km, portage 9 km
    D > E, 2 km, rapid 2
    E > F, 1 km, portage 1 m
    """

  expected = """
    hardest     class III rapid between C and D
    hardest     class III rapid between A and B
    hardest     0.001 km portage between E and F
    """

  expect excerpt(:hardest, map, "trips map", "A, F\nC, A\nD, F\n") == Excerpt { lines: expected }
}

test "the days follow the summary, and -d is short for --day" with scenarios {
  with_map(heron, () => {
    expect run_command("trip map Harbor 'Salt Marsh' -d 6km") == printed("""
      Harbor to Salt Marsh
        distance    10.5 km
        downstream  4.5 km
        upstream    6 km
        reaches     2
        campsites   1
        rapids      0
        portages    0
        carried     0 km
        hardest     none
        day 1       6 km to Delta Head
        day 2       4.5 km to Salt Marsh
      """)
  })
}

test "a day may be exactly the limit, but not a meter more" with scenarios {
  expect excerpt(:plan, heron, "trip map 'Loon Lake' Harbor --day 20.4km") == Excerpt {
    lines: """
      day 1       18.5 km to Three Pines
      day 2       9.2 km to The Forks
      day 3       20.4 km to Miller's Ferry
      day 4       20 km to Harbor
      """,
  }

  expect excerpt(:plan, heron, "trip map 'Loon Lake' Harbor --day 20399m") == Excerpt {
    exit_code: 1,
    lines: """
      no plan     the campsites are too far apart for 20.399 km a day
      too far     20.4 km from The Forks to Miller's Ferry
      """,
  }
}

test "every stretch that's too long is named, even the first and the last" with scenarios {
  expect excerpt(:plan, heron, "trip map 'High Tarn' 'Otter Pond' --day 6km") == Excerpt {
    exit_code: 1,
    lines: """
      no plan     the campsites are too far apart for 6 km a day
      too far     44 km from High Tarn to The Forks
      too far     13.5 km from The Forks to Cedar Bend
      too far     6.3 km from Cedar Bend to Otter Pond
      """,
  }
}

test "a trip that goes nowhere takes no days" with scenarios {
  expect excerpt(:plan, heron, "trip map Harbor Harbor --day 1m") == Excerpt {}
}

test "a limit needs a unit, and has to be more than nothing" with scenarios {
  with_map(heron, () => {
    for limit in ["25", "0km"] {
      expect run_command("trip map Harbor 'Old Mill' --day {limit}")
        == refused("the day's limit: {distance.length_hint}, or {paces.time_hint}")
    }
  })
}
