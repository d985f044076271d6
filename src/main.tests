// These tests run the real main on a simulated machine.
import server/scenarios { CommandResult, run_command, start_command }

const heron: [u8] = embed "../maps/heron.txt"

fn with_tool(scene: fn()) {
  files = [("heron", heron), ("loop", "A > B, 1 km\nB > A, 1 km\n".bytes)]
  scenarios.run(main, autostart: false, files: files, scene)
}

fn printed(lines: Str) -> CommandResult { CommandResult { stdout: "{lines}\n" } }

fn refused(message: Str) -> CommandResult {
  CommandResult { exit_code: 2, stderr: "river: {message}\n" }
}

test "a trip down one branch and up another" with scenarios {
  with_tool(() => {
    expect run_command("trip heron 'Loon Lake' 'Otter Pond'") == printed("""
      Loon Lake to Otter Pond
        distance    47.5 km
        downstream  27.7 km
        upstream    19.8 km
        reaches     6
        campsites   4
        rapids      4
        portages    2
        carried     0.42 km
        hardest     0.3 km portage between Cedar Bend and Slate Ledge
      """)
  })
}

test "a dangerous rapid outranks a portage, and calm water has no obstacle" with scenarios {
  with_tool(() => {
    expect run_command("trip heron 'Loon Lake' 'High Tarn'").stdout
      .ends_with("  hardest     class IV rapid between High Tarn and Gorge Foot\n")
    expect run_command("trip heron Harbor 'Salt Marsh'").stdout.ends_with("  hardest     none\n")
  })
}

test "a landing that isn't on the map is refused" with scenarios {
  with_tool(() => {
    expect run_command("trip heron Harbor Harbour")
      == refused("the map has no landing named \"Harbour\"")
  })
}

test "paths lists every reach once, with the way that it flows" with scenarios {
  with_tool(() => {
    expect run_command("paths heron") == printed("""
      Loon Lake > Beaver Dam > Three Pines > The Forks > Old Mill > Miller's Ferry > Delta Head > Harbor
      High Tarn > Gorge Foot > Old Mill
      Otter Pond > Cedar Bend > Slate Ledge > The Forks
      Salt Marsh < Delta Head
      """)
  })
}

test "a map that's missing or wrong is refused" with scenarios {
  with_tool(() => {
    expect run_command("paths x") == refused("x: no such file or folder")
    expect run_command("paths loop") == refused("loop: line 2: this reach closes a loop")
  })
}

test "a reader that goes away ends the tool with 141" with scenarios {
  with_tool(() => {
    process = start_command("paths heron")
    process.close_output()
    expect process.wait_for_exit(1m) == 141
  })
}
