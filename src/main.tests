// These tests run the real main on a simulated machine.
import server/scenarios { CommandResult, run_command, start_command }

const heron: [u8] = embed "../maps/heron.txt"

fn with_tool(scene: fn()) {
  files = [("heron", heron), ("loop", "A > B, 1 km\nB > A, 1 km\n".bytes)]
  scenarios.run(main, autostart: false, files: files, scene)
}

fn printed(lines: Str) -> CommandResult { CommandResult { stdout: "{lines}\n" } }

fn refused(message: Str) -> CommandResult {
  CommandResult { exit_code: 2, stderr: "river: {message}\n" }
}

test "paths lists every reach once, with the way that it flows" with scenarios {
  with_tool(() => {
    expect run_command("paths heron") == printed("""
      Loon Lake > Beaver Dam > Three Pines > The Forks > Old Mill > Miller's Ferry > Delta Head > Harbor
      High Tarn > Gorge Foot > Old Mill
      Otter Pond > Cedar Bend > Slate Ledge > The Forks
      Salt Marsh < Delta Head
      """)
  })
}

test "a map that's missing or wrong is refused" with scenarios {
  with_tool(() => {
    expect run_command("paths x") == refused("x: no such file or folder")
    expect run_command("paths loop") == refused("loop: line 2: this reach closes a loop")
  })
}

test "a reader that goes away ends the tool with 141" with scenarios {
  with_tool(() => {
    process = start_command("paths heron")
    process.close_output()
    expect process.wait_for_exit(1m) == 141
  })
}
