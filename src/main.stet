import cli
import io
import system
import ./days
import ./distance { Length }
import ./heavy_paths { HeavyPaths, Position }
import ./report
import ./river { River }
import ./survey { Survey }

// Summarizes canoe trips between the landings of a river system.
type Command =
  | trip(map: cli.File, from: Text, to: Text, Party)  // summarize the trip between two landings
  | trips(map: cli.File)  // answer each line of input: FROM, TO or FROM, TO, LENGTH
  | paths(map: cli.File)  // list the system's heavy paths

data Party {
  day: Text?,  // divide the trip into days of at most this length, such as 25km
}

Command is cli.Cli
Party is cli.Cli { day as "-d --day LENGTH" }

const exit_too_far: u8 = 1
const exit_bad_input: u8 = 2

type BadInput { message: Text }

fn read_map(path: Path) -> Survey {
  bytes = io.read(path)
  survey.parse(bytes) catch e { fail BadInput { message: "{path}: {e}" } }
}

fn parse_limit(day: Str?) -> Length? {
  text = day else return none
  distance.parse(text.trim())
    else fail BadInput { message: "the day's limit: {distance.length_hint}" }
}

fn find_landing(river: River, name: Str) -> Position {
  river.find(name) else fail BadInput { message: "the map has no landing named \"{name}\"" }
}

// Adds one trip's answer to `out`, and returns its exit code.
fn answer(edit out: Text, river: River, from: Str, to: Str, day_limit: Length?) -> u8 {
  start = find_landing(river, from)
  finish = find_landing(river, to)
  report.add_summary(edit out, river, start, finish)

  limit = day_limit else return 0
  plan = days.plan(river.stops(start, finish), limit)
  report.add_plan(edit out, river, plan, limit)
  if plan is :too_far(_) { exit_too_far } else { 0 }
}

fn answer_line(edit out: Text, river: River, line: [u8]) -> u8 {
  text = line.utf8() else fail BadInput { message: "the line isn't UTF-8" }
  (from, some(rest)) = text.cut(',')
    else fail BadInput { message: "expected FROM, TO or FROM, TO, LENGTH" }
  (to, day) = rest.cut(',')
  answer(edit out, river, from.trim(), to.trim(), parse_limit(day))
}

// Answers each line as it arrives, and carries on past a bad one. Returns the highest exit code.
fn answer_input(river: River) -> u8 {
  var out = "", exit_code: u8 = 0, line_number = 0
  io.with_stdout(add => io.each_stdin_line(line => {
    line_number += 1
    if line.trim().is_empty() { return }

    out.clear()
    code = answer_line(edit out, river, line) catch e {
      exit_code = report_bad_input("line {line_number}: {e.message}")
      return
    }

    exit_code = max(exit_code, code)
    out.add("\n")
    add(out)
  }))

  exit_code
}

fn run(command: Command) -> u8 {
  var out = "", exit_code: u8 = 0
  match command {
    :trip(file, from, to, party) => {
      limit = parse_limit(party.day)
      exit_code = answer(edit out, River.new(read_map(file.path())), from, to, limit)
    }
    :trips(file) => return answer_input(River.new(read_map(file.path())))
    :paths(file) => {
      map = read_map(file.path())
      report.add_paths(edit out, map, HeavyPaths.new(map))
    }
  }

  io.with_stdout(add => add(out))
  exit_code
}

fn report_bad_input(message: Str) -> u8 {
  io.report(exit_bad_input, "river: {system.unquoted_line(message)}")
}

fn main() -> u8 {
  command = cli.read<Command>("river") catch e { return cli.report(e) }
  run(command) catch e {
    match e {
      BadInput(problem) => report_bad_input(problem.message)
      io.Error(problem) => report_bad_input(problem.unquoted())
    }
  }
}
