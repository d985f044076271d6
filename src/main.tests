// The helpers that run the real main on a simulated machine, which other tests import, and the
// tests of its commands, bad input and exit codes.
import server/scenarios { CommandResult, run_command, start_command, write_file }

pub const heron: [u8] = embed "../maps/heron.txt"

// Runs `scene` on a machine that has the program, and a file named map.
pub fn with_map(map: [u8], scene: fn()) {
  scenarios.run(main, autostart: false, files: [("map", map)], scene)
}

pub fn printed(lines: Str) -> CommandResult { CommandResult { stdout: "{lines}\n" } }

pub fn refused(message: Str) -> CommandResult {
  CommandResult { exit_code: 2, stderr: "river: {message}\n" }
}

// Which of an answer's lines a test is about. A plan's include the trip's time, if it has one.
pub type Subject = hardest | plan

fn Subject.has(self, line: Str) -> Bool {
  match self {
    :hardest => line.starts_with("  hardest ")
    :plan => ["  time ", "  day ", "  no plan ", "  too far "].any(label => line.starts_with(label))
  }
}

// `lines` has the output's lines on one subject, unindented, and `errors` all of standard error.
pub data Excerpt { exit_code: Int = 0, lines: Text = "", errors: List<Text> = [] }

pub fn excerpt(subject: Subject, map: [u8], arguments: Str, input: Str = "") -> Excerpt {
  var found = Excerpt {}
  with_map(map, () => {
    result = run_command(arguments, input: input)
    lines = result.stdout.lines().filter(line => subject.has(line))
    found = Excerpt {
      exit_code: result.exit_code,
      lines: lines.map(line => line.strip_prefix("  ") else line).join("\n"),
      errors: result.stderr.lines().map(line => "{line}"),
    }
  })

  found
}

test "a landing that isn't on the map is refused" with scenarios {
  with_map(heron, () => {
    expect run_command("trip map Harbor Harbour")
      == refused("the map has no landing named \"Harbour\"")
  })
}

test "trips answers each line as trip would, and carries on past a bad one" with scenarios {
  with_map(heron, () => {
    first = run_command("trip map Harbor 'Old Mill'").stdout
    second = run_command("trip map Harbor 'High Tarn' --day 30km").stdout
    expect run_command("trips map") == CommandResult {}
    expect run_command("trips map", input: "Harbor, Old Mill") == printed(first)
    expect run_command("trips map", input: "Harbor,High Tarn, 30 km\r\n\nHarbor, Old Mill\n")
      == CommandResult { exit_code: 1, stdout: "{second}\n{first}\n" }

    input = concat(["Harbor\nHarbor, Sea\n", [0xff], "\nHarbor, High Tarn, 30 km\n"])
    expect run_command("trips map", input: input) == CommandResult {
      exit_code: 2,
      stdout: "{second}\n",
      stderr: """
        river: line 1: expected FROM, TO[, LIMIT[, first LIMIT]][, pace 6/2.5/1]
        river: line 2: the map has no landing named "Sea"
        river: line 3: the line isn't UTF-8

        """,
    }
  })
}

test "paths lists every reach once, with the way that it flows" with scenarios {
  with_map(heron, () => {
    expect run_command("paths map") == printed("""
      Loon Lake > Beaver Dam > Three Pines > The Forks > Old Mill > Miller's Ferry > Delta Head > Harbor
      High Tarn > Gorge Foot > Old Mill
      Otter Pond > Cedar Bend > Slate Ledge > The Forks
      Salt Marsh < Delta Head
      """)
  })
}

test "at a fork, a path takes the branch with the most landings" with scenarios {
  map = """
    Spring > Fork, 2 km
    Tarn > Brook, 1 km
    Brook > Fork, 1 km
    Fork > Delta, 5 km
    Delta > Sea, 3 km
    """

  with_map(map, () => {
    expect run_command("paths map") == printed("Tarn > Brook > Fork > Delta > Sea\nSpring > Fork")
  })
}

test "a missing link, or a portage that's longer than its reach, is refused" with scenarios {
  with_map("Lake > Mill, 6 km\nPond > Sea, 4 km\n", () => {
    expect run_command("trip map Lake Mill") == refused("map: no water joins \"Lake\" to \"Pond\"")
  })

  map = "# One river\nLake > Mill, 6 km, portage 6 km\nMill > Sea, 400 m, portage 401 m\n"
  with_map(map, () => {
    expect run_command("trip map Lake Mill")
      == refused("map: line 3: the portage is longer than its reach")
  })
}

test "a map that's missing or wrong is refused" with scenarios {
  with_map(heron, () => {
    write_file("loop", "A > B, 1 km\nB > A, 1 km\n")
    write_file("apart", "A > B, 1 km\nC > D, 1 km\n")
    write_file("empty", "")
    expect run_command("paths x") == refused("x: no such file or folder")
    expect run_command("paths loop") == refused("loop: line 2: this reach closes a loop")
    expect run_command("trip apart A B") == refused("apart: no water joins \"A\" to \"C\"")
    expect run_command("trips empty") == refused("empty: the map has no reaches")
  })
}

test "a byte-order mark may begin any line of a map or of trips" with scenarios {
  map = "\u{feff}# Main\u{a0}river\nLake > Mill, 6 km\n\u{feff}Moose Pond\t> Mill, 9 km, rapid 2\n"
    + "\u{feff}# Campsites\n\u{feff}Mill, camp\n"
  input = "Lake, Mill\n\u{feff}Moose Pond, Lake, 10 km\n\u{feff}\n"
  expected = """
    hardest     none
    hardest     class II rapid between Moose Pond and Mill
    """

  expect excerpt(:hardest, map, "trips map", input) == Excerpt { lines: expected }
  expect excerpt(:plan, map, "trips map", input)
    == Excerpt { lines: "day 1       9 km to Mill\nday 2       6 km to Lake" }
}

test "an invisible character doesn't let a loop through" with scenarios {
  with_map(heron, () => {
    write_file("map", concat([heron, "\u{feff}The Forks > Old Mill, 9 km, rapid 5\n"]))
    expect run_command("trip map 'The Forks' 'Old Mill'")
      == refused("map: line 27: this reach closes a loop")

    write_file("map", concat([heron, "The Forks\u{a0}> Old Mill, 9 km, rapid 5\n"]))
    expect run_command("trip map 'The Forks' 'Old Mill'") == refused(
      "map: line 27: a name can't hold an invisible character, or any space but the plain one"
    )
  })
}

test "a trip needs both of its landings" with scenarios {
  with_map(heron, () => {
    result = run_command("trip map Harbor")
    expect result.exit_code == 2 and result.stdout == ""
  })
}

test "a reader that goes away ends the tool with 141" with scenarios {
  with_map(heron, () => {
    process = start_command("paths map")
    process.close_output()
    expect process.wait_for_exit(1m) == 141
  })
}
