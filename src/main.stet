import cli
import io
import system
import ./heavy_paths { HeavyPaths, Position }
import ./report
import ./river { River }
import ./survey { Survey }

// Summarizes canoe trips between the landings of a river system.
type Command =
  | trip(map: cli.File, from: Text, to: Text)  // summarize the trip between two landings
  | paths(map: cli.File)                       // list the heavy paths that the system is cut into

Command is cli.Cli

// The input is wrong, or can't be read.
type BadInput { message: Text }

fn read_map(path: Path) -> Survey {
  bytes = io.read(path) catch e { fail BadInput { message: e.unquoted() } }
  survey.parse(bytes) catch e { fail BadInput { message: "{path}: {e}" } }
}

fn find_landing(river: River, name: Str) -> Position {
  river.find(name) else fail BadInput { message: "the map has no landing named \"{name}\"" }
}

fn run(command: Command) -> u8 {
  var out = ""
  match command {
    :trip(file, from, to) => {
      river = River.new(read_map(file.path()))
      report.add_summary(edit out, river, find_landing(river, from), find_landing(river, to))
    }
    :paths(file) => {
      map = read_map(file.path())
      report.add_paths(edit out, map, HeavyPaths.new(map))
    }
  }

  io.with_stdout(add => add(out))
  0
}

fn main() -> u8 {
  command = cli.read<Command>("river") catch e { return cli.report(e) }
  run(command) catch BadInput(e) { io.report(2, "river: {system.unquoted_line(e.message)}") }
}
