// These tests run the program with a limit for the first day.
import server/scenarios { run_command }
import ./distance
import ./main { Excerpt, excerpt, heron, refused, with_map }
import ./paces

test "a first limit shortens day 1, and the rest are evened out" with scenarios {
  expect excerpt(:plan, heron, "trip map 'Loon Lake' Harbor --day 6h --first 3.5h --pace 6/2.5/1")
    == Excerpt {
      lines: """
        time        12 h
        day 1       18.5 km to Three Pines, 3 h 11 min
        day 2       29.6 km to Miller's Ferry, 5 h 29 min
        day 3       20 km to Harbor, 3 h 20 min
        """,
    }
}

test "a refusal gives both limits, whichever was in the way" with scenarios {
  trip = "trip map 'Loon Lake' 'Otter Pond'"
  expect excerpt(:plan, heron, "{trip} --day 8h --first 1h --pace 6/2.5/1") == Excerpt {
    exit_code: 1,
    lines: """
      time        12 h 49 min
      no plan     the campsites are too far apart for 8 h a day and 1 h on the first
      too far     7.5 km from Loon Lake to Beaver Dam, 1 h 21 min
      """,
  }

  expect excerpt(:plan, heron, "{trip} --first 10km --day 12km") == Excerpt {
    exit_code: 1,
    lines: """
      no plan     the campsites are too far apart for 12 km a day and 10 km on the first
      too far     13.5 km from The Forks to Cedar Bend
      """,
  }
}

// The first stretch is 7.5 km, and the first limit would allow the whole trip.
test "a first limit may be the looser one, but gets day 1 no farther" with scenarios {
  trip = "trip map 'Loon Lake' 'Otter Pond' --first 50km"
  later_gaps = """
    too far     11 km from Beaver Dam to Three Pines
    too far     9.2 km from Three Pines to The Forks
    too far     13.5 km from The Forks to Cedar Bend
    """

  expect excerpt(:plan, heron, "{trip} --day 7.499km") == Excerpt {
    exit_code: 1,
    lines: """
      no plan     the campsites are too far apart for 7.499 km a day and 50 km on the first
      too far     7.5 km from Loon Lake to Beaver Dam
      {later_gaps}
      """,
  }

  expect excerpt(:plan, heron, "{trip} --day 7.5km") == Excerpt {
    exit_code: 1,
    lines: """
      no plan     the campsites are too far apart for 7.5 km a day and 50 km on the first
      {later_gaps}
      """,
  }
}

const needs_day = "a first limit needs a day's limit: expected both, "
  + "as in --day 25km --first 10km or FROM, TO, 25 km, first 10 km"

test "a first limit that's bad, alone, or a time with no pace is refused" with scenarios {
  with_map(heron, () => {
    expect run_command("trip map Harbor Harbor --day 25km --first 10")
      == refused("the first limit: {distance.length_hint}, or {paces.time_hint}")
    expect run_command("trip map 'Loon Lake' 'Otter Pond' --first 10km") == refused(needs_day)
    expect run_command("trip map Harbor Harbor --first 3h --pace 6/2.5/1") == refused(needs_day)
    expect run_command("trip map Harbor Harbor --day 25km --first 3h")
      == refused("a limit in time needs a pace: {paces.pace_hint}")
  })
}

test "a line's first limit is for that line alone, and day 1 may be exactly that" with scenarios {
  input = """
    Loon Lake, Otter Pond, 25 km, first 7.5 km
    Loon Lake, Otter Pond, 25 km
    Loon Lake, Three Pines, 25km, first 18500m
    """

  expected = """
    day 1       7.5 km to Beaver Dam
    day 2       20.2 km to The Forks
    day 3       19.8 km to Otter Pond
    day 1       18.5 km to Three Pines
    day 2       22.7 km to Cedar Bend
    day 3       6.3 km to Otter Pond
    day 1       18.5 km to Three Pines
    """

  expect excerpt(:plan, heron, "trips map", input) == Excerpt { lines: expected }
}

test "a first limit needn't be of the same kind as the day's" with scenarios {
  input = """
    Loon Lake, Harbor, 8h, first 10 km
    Loon Lake, Harbor, 45 km, first 2h
    Harbor, Harbor, 8h, first 1h
    """

  days = """
    time        12 h
    day 1       7.5 km to Beaver Dam, 1 h 21 min
    day 2       20.2 km to The Forks, 3 h 22 min
    day 3       40.4 km to Harbor, 7 h 17 min
    """

  expect excerpt(:plan, heron, "trips map --pace 6/2.5/1", input)
    == Excerpt { lines: "{days}\n{days}\ntime        0 min" }
}

test "day 1 may take exactly its limit in time, but not a minute more" with scenarios {
  input = """
    Beaver Dam, Harbor, 5h, first 110 min, pace 6/2.5/1
    Beaver Dam, Harbor, 5h, first 1 h 49 min, pace 6/2.5/1
    """

  expected = """
    time        10 h 39 min
    day 1       11 km to Three Pines, 1 h 50 min
    day 2       9.2 km to The Forks, 1 h 32 min
    day 3       20.4 km to Miller's Ferry, 3 h 57 min
    day 4       20 km to Harbor, 3 h 20 min
    time        10 h 39 min
    no plan     the campsites are too far apart for 5 h a day and 1 h 49 min on the first
    too far     11 km from Beaver Dam to Three Pines, 1 h 50 min
    """

  expect excerpt(:plan, heron, "trips map", input) == Excerpt { exit_code: 1, lines: expected }
}

test "day 1 keeps to the day's limit, even if the first limit is of the other kind" with scenarios {
  expect excerpt(:plan, heron, "trip map Harbor 'Old Mill' --day 6h --first 20km --pace 6/2.5/1")
    == Excerpt {
      lines: """
        time        11 h 22 min
        day 1       6 km to Delta Head, 2 h 24 min
        day 2       14 km to Miller's Ferry, 5 h 36 min
        day 3       8.4 km to Old Mill, 3 h 22 min
        """,
    }

  input = "Gorge Foot, High Tarn, 6h, first 20km\nLoon Lake, Harbor, 25km, first 5h\n"
  expected = """
    time        7 h 36 min
    no plan     the campsites are too far apart for 6 h a day and 20 km on the first
    too far     19 km from Gorge Foot to High Tarn, 7 h 36 min
    time        12 h
    day 1       18.5 km to Three Pines, 3 h 11 min
    day 2       9.2 km to The Forks, 1 h 32 min
    day 3       20.4 km to Miller's Ferry, 3 h 57 min
    day 4       20 km to Harbor, 3 h 20 min
    """

  expect excerpt(:plan, heron, "trips map --pace 6/2.5/1", input)
    == Excerpt { exit_code: 1, lines: expected }
}

test "a looser first limit changes no day, and each stretch is named once" with scenarios {
  input = """
    Loon Lake, The Forks, 20 km, first 30 km
    Loon Lake, The Forks, 10 km, first 30 km
    Loon Lake, The Forks, 7 km, first 5 km
    """

  expected = """
    day 1       18.5 km to Three Pines
    day 2       9.2 km to The Forks
    no plan     the campsites are too far apart for 10 km a day and 30 km on the first
    too far     11 km from Beaver Dam to Three Pines
    no plan     the campsites are too far apart for 7 km a day and 5 km on the first
    too far     7.5 km from Loon Lake to Beaver Dam
    too far     11 km from Beaver Dam to Three Pines
    too far     9.2 km from Three Pines to The Forks
    """

  expect excerpt(:plan, heron, "trips map", input) == Excerpt { exit_code: 1, lines: expected }
}

test "a first limit that's bad, alone or out of place is a bad line" with scenarios {
  input = """
    Loon Lake, Otter Pond, first 10 km
    Loon Lake, Otter Pond, 25 km, first 0 km
    Loon Lake, Otter Pond, 8h, pace 6/2.5/1, first 3h
    Loon Lake, Beaver Dam, 25 km, first 10 km
    Loon Lake, Otter Pond, 25 km, first 3h
    Loon Lake, Otter Pond, first 10 km, 25 km
    Loon Lake, Otter Pond, first 3h, pace 6/2.5/1
    """

  expect excerpt(:plan, heron, "trips map", input) == Excerpt {
    exit_code: 2,
    lines: "day 1       7.5 km to Beaver Dam",
    errors: [
      "river: line 1: {needs_day}",
      "river: line 2: the first limit: {distance.length_hint}, or {paces.time_hint}",
      "river: line 3: expected the line to end with its pace, as in FROM, TO, 6h, pace 6/2.5/1",
      "river: line 5: a limit in time needs a pace: {paces.pace_hint}",
      "river: line 6: expected the first limit after the day's, as in FROM, TO, 25 km, first 10 km",
      "river: line 7: {needs_day}",
    ],
  }
}
