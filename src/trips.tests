// These tests save the map while `trips` is open.
import io
import tasks
import server/scenarios { HostProcess, remove_file, start_command, write_file }
import ./main { with_map }
import ./map_file { at_each_file_operation, change_before, rewrite }
import ./plain

// Sends some input to a running `trips`, and returns what it then prints.
fn ask(process: HostProcess, input: Str) -> Text {
  before = process.stdout().size
  process.type_text(input)
  _ = tasks.sleep(1s)
  process.stdout()[before..]
}

test "an open trips answers from the map that was saved" with scenarios {
  with_map("", () => {
    write_file("map", "Lake > Mill, 6 km, rapid 1\n")
    process = start_command("trips map")
    expect ask(process, "Lake, Mill\n").contains("class I rapid between Lake and Mill")

    write_file("map", "Lake > Mill, 6 km, rapid 5\n")
    expect ask(process, "Lake, Mill\n").contains("class V rapid between Lake and Mill")
  })
}

// All but the last two are of one size.
table Edition | map: Str {
  calm        | "A > B, 6 km, rapid 1\nB > C, 4 km\nB, camp\n"
  wild        | "A > B, 6 km, rapid 5\nB > C, 4 km\nB, camp\n"
  stretched   | "B > A, 9 km, rapid 2\nB > C, 4 km\nB, camp\n"
  looped      | "A > B, 6 km, rapid 1\nB > A, 4 km\nB, camp\n"
  extended    | "D > C, 1 km\nA > B, 2 km\nB > C, 4 km, portage 5 m\n"
  emptied     | ""
}

table Lines | text: Str {
  summary   | "A, C\n"
  planned   | "A, C, 7 km\n"
  several   | "C, A, 3h, pace 6/2.5/1\n\nB, C\n"
  doubtful  | "A, D\n"
}

type Saving = in_place | keeping_time | by_rename
type Step = send(Lines) | save(Edition, Saving) | remove
type Steps = List<Step> where it.size <= 12

fn save_map(map: Str, saving: Saving) {
  match saving {
    :by_rename => io.save("map", map)
    :keeping_time if io.exists("map") => rewrite(map, true)
    else => write_file("map", map)
  }
}

test "each line is answered from the map that was last saved, or else trips stops" (steps: Steps)
    with scenarios {
  with_map("", () => {
    var saved: Edition? = :calm, expected = plain.Output {}, line_count = 0
    write_file("map", Edition.calm.map)
    process = start_command("trips map")
    for step in steps {
      _ = tasks.sleep(1s)
      match step {
        :save(edition, saving) => {
          save_map(edition.map, saving)
          saved = edition
        }
        :remove => {
          if saved is not none { remove_file("map") }
          saved = none
        }
        :send(lines) => {
          process.type_text(lines.text)
          edition = saved else {
            expected.stderr.add("river: map: no such file or folder\n")
            return expect_ending(process, plain.Output { ..expected, exit_code: 2 })
          }

          chart = plain.parse(edition.map) catch e {
            expected.stderr.add("river: map: {e.message}\n")
            return expect_ending(process, plain.Output { ..expected, exit_code: 2 })
          }

          // The blank lines give these their numbers.
          answered = chart.trips("\n".repeat(line_count) + lines.text)
          line_count += lines.text.count("\n")
          expected.stdout.add(answered.stdout)
          expected.stderr.add(answered.stderr)
          expected.exit_code = max(expected.exit_code, answered.exit_code)
        }
      }
    }

    process.close_input()
    expect_ending(process, expected)
  })
}

fn expect_ending(process: HostProcess, expected: plain.Output) {
  expect process.wait_for_exit(1m) == expected.exit_code
  expect process.stdout() == expected.stdout and process.stderr() == expected.stderr
}

test "a line that arrives during a save waits for the whole map" with scenarios {
  unfinished = each(none, some(""), some("A > B, 6 km"))
  with_map(Edition.calm.map, () => {
    process = start_command("trips map")
    expect ask(process, "A, B\n").contains("class I rapid")

    if unfinished is some(text) { write_file("map", text) } else { remove_file("map") }
    process.type_text("A, B\n")
    _ = tasks.sleep(50ms)
    write_file("map", Edition.wild.map)
    expect ask(process, "A, B\n").count("class V rapid") == 2
  })
}

test "a save that comes while the one before is being read isn't missed" with scenarios {
  saving = each(Saving.all)
  with_map("", () => {
    at_each_file_operation(operation => {
      write_file("map", Edition.extended.map)
      process = start_command("trips map")
      expect ask(process, "A, B\n").contains("hardest     none")

      write_file("map", Edition.calm.map)
      (during, was_reached) = change_before(
        operation,
        () => ask(process, "A, B\n"),
        () => save_map(Edition.wild.map, saving),
      )

      expect during.contains("class I rapid") or during.contains("class V rapid")
      if not was_reached { return false }
      expect ask(process, "A, B\n").contains("class V rapid")
      process.close_input()
      expect process.wait_for_exit(1m) == 0
      true
    })
  })
}

test "a last line with no line break sees a save that comes before the input ends" with scenarios {
  with_map(Edition.calm.map, () => {
    process = start_command("trips map")
    earlier = ask(process, "A, B\nA, C")
    expect earlier == plain.parse(Edition.calm.map).trips("A, B").stdout

    write_file("map", Edition.wild.map)
    process.close_input()
    last = plain.parse(Edition.wild.map).trips("A, C").stdout
    expect_ending(process, plain.Output { stdout: earlier + last })
  })
}
