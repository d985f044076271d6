import cli
import io
import ./answers
import ./map_file
import ./output { Progress, report_bad_input }
import ./printing { Sheet }
import ./question { BadInput, Question, Terms }
import ./report
import ./river { River }
import ./trips

// Summarizes canoe trips between the landings of a river system.
type Command =
  // summarize the trip between two landings, with any --day, --first and --pace
  | trip(map: cli.File, from: Text, to: Text, Party)
  // answer each line of input: FROM, TO[, LIMIT[, first LIMIT]][, pace 6/2.5/1].
  // A LIMIT is a length or a time, such as 25km or 6h.
  // A map that's saved meanwhile is read again, unless the input is a file
  | trips(map: cli.File, Defaults)
  // list the system's heavy paths
  | paths(map: cli.File)

data Party {
  // divide the trip into days of at most this length or time: 25km, 6.5h, 390min or 6h30min
  day: Text?,
  // hold day 1 to this length or time, as well as to --day: 10km or 3.5h
  first: Text?,
  // give times and even days, at these km/h downstream, upstream and carrying: 6/2.5/1
  pace: Text?,
}

data Defaults {
  pace: Text?,  // the km/h downstream, upstream and carrying, for lines with no pace: 6/2.5/1
}

Command is cli.Cli
Defaults is cli.Cli { pace as "--pace DOWN/UP/CARRY" }

Party is cli.Cli {
  day as "-d --day LIMIT", first as "--first LIMIT", pace as "--pace DOWN/UP/CARRY"
}

fn run(command: Command) -> u8 {
  match command {
    :trip(file, from, to, party) => {
      terms = Terms(question.parse_limits(party.day, party.first), question.parse_pace(party.pace))
      (map, _) = map_file.read(io.open(file.path()))
      river = River.new(map)
      var progress = Progress {}
      progress.print(answers.to_question(river, Question.new(river.names, from, to, terms)))
      progress.exit_code
    }
    :trips(file, defaults) => {
      pace = question.parse_pace(defaults.pace)
      trips.answer_input(file.path(), pace)
    }
    :paths(file) => {
      (map, _) = map_file.read(io.open(file.path()))
      var sheet = Sheet.new()
      report.add_paths(edit sheet, map.names.list, map.layout)
      io.with_stdout(add => add(sheet.text()))
      0
    }
  }
}

fn main() -> u8 {
  command = cli.read<Command>("river") catch e { return cli.report(e) }
  run(command) catch e {
    match e {
      BadInput(problem) => report_bad_input(problem.message)
      io.Error(problem) => report_bad_input(problem.unquoted())
    }
  }
}
