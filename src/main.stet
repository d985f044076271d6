import cli
import cores
import file_details
import io
import system { FileTime }
import tasks
import ./answers { Answers }
import ./blocks { Block }
import ./map_lines
import ./map_file { Stamp }
import ./paces { Pace }
import ./printing { Sheet }
import ./question { BadInput, Question, Terms }
import ./report
import ./river { River }
import ./survey { Survey, Surveyor }

// Summarizes canoe trips between the landings of a river system.
type Command =
  // summarize the trip between two landings, with any --day, --first and --pace
  | trip(map: cli.File, from: Text, to: Text, Party)
  // answer each line of input: FROM, TO[, LIMIT[, first LIMIT]][, pace 6/2.5/1].
  // A LIMIT is a length or a time, such as 25km or 6h.
  // A map that's saved meanwhile is read again, unless the input is a file
  | trips(map: cli.File, Defaults)
  // list the system's heavy paths
  | paths(map: cli.File)

data Party {
  // divide the trip into days of at most this length or time: 25km, 6.5h, 390min or 6h30min
  day: Text?,
  // hold day 1 to this length or time, as well as to --day: 10km or 3.5h
  first: Text?,
  // give times and even days, at these km/h downstream, upstream and carrying: 6/2.5/1
  pace: Text?,
}

data Defaults {
  pace: Text?,  // the km/h downstream, upstream and carrying, for lines with no pace: 6/2.5/1
}

Command is cli.Cli
Defaults is cli.Cli { pace as "--pace DOWN/UP/CARRY" }

Party is cli.Cli {
  day as "-d --day LIMIT", first as "--first LIMIT", pace as "--pace DOWN/UP/CARRY"
}

const exit_too_far: u8 = 1
const exit_bad_input: u8 = 2

// How far the printing of answers has got.
type Progress { line_count: Size = 0, exit_code: u8 = 0 }

// Prints answers, with the report of each bad line in its place among them.
fn Progress.print(edit self, answered: Answers) {
  io.with_stdout(add => {
    var printed = 0
    for bad in answered.bad_lines {
      add(answered.sheet.text()[printed..bad.at])
      printed = bad.at
      @exit_code = report_bad_input("line {@line_count + bad.line_index + 1}: {bad.message}")
    }

    add(answered.sheet.text()[printed..])
  })

  @line_count += answered.line_count
  if answered.has_too_far { @exit_code = max(@exit_code, exit_too_far) }
}

// This is enough for the answers to most blocks.
const usual_text_bytes = 3 << 18

// Sheets that have been printed. Using one again saves clearing a new one.
locked port Spares = SpareSheets { get, put }

type SpareSheets { sheets: List<Sheet> = [] }

fn SpareSheets.get(edit self) -> Sheet { @sheets.pop() else Sheet.new(usual_text_bytes) }

fn SpareSheets.put(edit self, take sheet: Sheet) {
  sheet.clear()
  @sheets.push(sheet)
}

// The input of `trips`. `stamp` is that of the map in use, or none if the map is only read once.
// `held` has lines that arrived after the map had changed.
type Input { source: blocks.Source, map: Path, stamp: map_file.Stamp?, held: Block? = none }

// Returns none if the input has ended, or if its next lines are held for a new map. The map is
// looked at after they've arrived, so that any save that came before them is seen.
fn Input.next(edit self) -> Block? {
  if @held.take() is some(block) { return block }

  block = try @source.next()
  stamp = @stamp else return block
  if map_file.has_stamp(@map, stamp) { return block }

  @held = block
  none
}

// Answers each line as it arrives, from the map that was last saved. Returns the highest exit code.
fn answer_input(path: Path, pace: Pace?) -> u8 {
  var (map, stamp) = map_file.read(io.open(path))
  reader = io.stdin()
  is_file = reader.size() is not none
  var input = Input {
    source: blocks.Source.new(reader),
    map: path,
    stamp: if is_file { none } else { stamp },
  }

  var progress = Progress {}
  loop {
    (progress, input) = answer_lines(River.new(map), pace, input, progress)
    if input.held is none { return progress.exit_code }
    (map, input.stamp) = map_file.read(map_file.reopen(path), has_changed: true)
  }
}

// Answers from one map for as long as the input gives lines, and carries on past a bad one.
fn answer_lines(
  river: River,
  pace: Pace?,
  take input: Input,
  so_far: Progress,
) -> (Progress, Input) {
  with Spares = SpareSheets {} {
    cores.fold_stream(
      input,
      Input.next,
      :in_order,
      so_far,
      (take block) => (answers.to_lines(river, pace, block, 0, Spares.get()), block),
      (edit progress, take (first, block)) => {
        var answered = first, done = 0
        loop {
          progress.print(answered)
          done += answered.line_count
          has_more = answered.has_more
          Spares.put(take answered.sheet)
          if not has_more { break }
          answered = answers.to_lines(river, pace, block, done, Spares.get())
        }
      },
    )
  }
}

fn run(command: Command) -> u8 {
  match command {
    :trip(file, from, to, party) => {
      terms = Terms(question.parse_limits(party.day, party.first), question.parse_pace(party.pace))
      (map, _) = map_file.read(io.open(file.path()))
      river = River.new(map)
      var progress = Progress {}
      progress.print(answers.to_question(river, Question.new(river.names, from, to, terms)))
      progress.exit_code
    }
    :trips(file, defaults) => {
      pace = question.parse_pace(defaults.pace)
      answer_input(file.path(), pace)
    }
    :paths(file) => {
      (map, _) = map_file.read(io.open(file.path()))
      var sheet = Sheet.new()
      report.add_paths(edit sheet, map.names.list, map.layout)
      io.with_stdout(add => add(sheet.text()))
      0
    }
  }
}

fn report_bad_input(message: Str) -> u8 {
  io.report(exit_bad_input, "river: {system.unquoted_line(message)}")
}

fn main() -> u8 {
  command = cli.read<Command>("river") catch e { return cli.report(e) }
  run(command) catch e {
    match e {
      BadInput(problem) => report_bad_input(problem.message)
      io.Error(problem) => report_bad_input(problem.unquoted())
    }
  }
}
