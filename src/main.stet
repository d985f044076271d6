import cli
import cores
import crc
import file_details
import io
import system { FileTime }
import tasks
import unix { Metadata }
import ./answers { Answers }
import ./blocks { Block }
import ./map_lines
import ./paces { Pace }
import ./printing { Sheet }
import ./question { BadInput, Question, Terms }
import ./report
import ./river { River }
import ./survey { Survey, Surveyor }

// Summarizes canoe trips between the landings of a river system.
type Command =
  // summarize the trip between two landings, with any --day, --first and --pace
  | trip(map: cli.File, from: Text, to: Text, Party)
  // answer each line of input: FROM, TO[, LIMIT[, first LIMIT]][, pace 6/2.5/1].
  // A LIMIT is a length or a time, such as 25km or 6h.
  // A map that's saved meanwhile is read again, unless the input is a file
  | trips(map: cli.File, Defaults)
  // list the system's heavy paths
  | paths(map: cli.File)

data Party {
  // divide the trip into days of at most this length or time: 25km, 6.5h, 390min or 6h30min
  day: Text?,
  // hold day 1 to this length or time, as well as to --day: 10km or 3.5h
  first: Text?,
  // give times and even days, at these km/h downstream, upstream and carrying: 6/2.5/1
  pace: Text?,
}

data Defaults {
  pace: Text?,  // the km/h downstream, upstream and carrying, for lines with no pace: 6/2.5/1
}

Command is cli.Cli
Defaults is cli.Cli { pace as "--pace DOWN/UP/CARRY" }

Party is cli.Cli {
  day as "-d --day LIMIT", first as "--first LIMIT", pace as "--pace DOWN/UP/CARRY"
}

const exit_too_far: u8 = 1
const exit_bad_input: u8 = 2

// A map that's smaller than this is read sooner than other cores can start.
const large_map_bytes = 1 << 19

// A map that has changed has to stay the same for this long, since its writer may only have paused.
const settling_time = 100ms
const max_readings = 30

// What's read from a file that changes meanwhile may be half of a map, or parts of two. So it's
// thrown away, along with anything that seemed to be wrong with it.
fn read_map(file: io.File, has_changed: Bool = false) -> (Survey, Stamp?) {
  for reading in 0..max_readings {
    version = version_of(file) else return (parse_map(file, file.read_all()), none)
    if (has_changed or reading > 0) and tasks.sleep(settling_time) is not :woke { break }

    map: Survey? = read_version(file, version) catch e {
      if still_has(file, version) { fail e }
      none
    }

    if take map is some(whole) and still_has(file, version) { return (whole, version.stamp) }
  }

  fail BadInput { message: "{file.name}: the map keeps changing, so try again once it's saved" }
}

// Some editors move a file aside before they write the new one, so a map may only seem to be gone.
fn reopen_map(path: Path) -> io.File {
  io.open(path) catch io.Error { reason: :missing, .. } {
    _ = tasks.sleep(settling_time)
    io.open(path)
  }
}

// A writer can put `modified` back, but not `changed`, which the system keeps. A rename gives the
// map's name to another inode.
data Stamp { device: Int, inode: Int, size: Int, modified: FileTime, changed: FileTime }

// Returns none for a pipe or a device, which can only be read once.
fn stamp_of(details: Metadata) -> Stamp? {
  if details.kind is not :file { return none }
  Stamp {
    device: details.device,
    inode: details.inode,
    size: details.size,
    modified: details.modified,
    changed: details.changed,
  }
}

// A write through a memory mapping may leave the stamp as it was, so only the bytes show it.
data Version { stamp: Stamp, checksum: u64 }

fn version_of(file: io.File) -> Version? {
  stamp = try stamp_of(file_details.metadata_of(file))
  Version { stamp, checksum: checksum_of(file, stamp.size) }
}

fn still_has(file: io.File, version: Version) -> Bool {
  checksum_of(file, version.stamp.size) == version.checksum
    and stamp_of(file_details.metadata_of(file)) == version.stamp
}

// This has the polynomial of `crc.crc64`.
const checksums = crc.Crc64.of(0xc96c_5795_d787_0f42)

// A large file is read on all cores, a piece at a time.
fn checksum_of(file: io.File, size: Int) -> u64 {
  pieces = cores.map(List.filled_by(size / large_map_bytes + 1, n => n * large_map_bytes), at => {
    var piece = List.filled(large_map_bytes, u8(0))
    count = file.read_at(at, edit piece)
    (crc.crc64(0, piece[..count]), count)
  })

  var whole: u64 = 0
  for (checksum, count) in pieces { whole = checksums.combine(whole, checksum, count) }
  whole
}

// Returns none if what it reads isn't that version. Looking at the file afterward wouldn't always
// show that, since its writer may have put the version back.
fn read_version(file: io.File, version: Version) -> Survey? {
  if (read_large_map(file, version) catch _ { none }) is some(map) { return map }

  bytes = file.read_all()
  if crc.crc64(0, bytes) != version.checksum { return none }
  parse_map(file, bytes)
}

fn parse_map(file: io.File, bytes: [u8]) -> Survey {
  survey.parse(bytes) catch e { fail BadInput { message: "{file.name}: {e}" } }
}

// A map's blocks, and the checksum of those that have been read.
type MapSource { source: blocks.Source, checksum: u64 = 0 }

fn MapSource.next(edit self) -> Block? {
  block = try @source.next()
  @checksum = crc.crc64(@checksum, block.as_given())
  block
}

// Reads a large file on all cores, a block at a time. If it gives no survey, for whatever reason,
// the map is read again in the plain way, which says what's wrong.
fn read_large_map(file: io.File, version: Version) -> Survey? {
  if version.stamp.size < large_map_bytes { return none }

  expected =
    survey.guess_landings(version.stamp.size, (at, size) => file.read_exact(at, size) else [])
  (surveyor, finished) = cores.fold_stream(
    MapSource { source: blocks.Source.new(file.reader()) },
    MapSource.next,
    :in_order,
    Surveyor.new(expected),
    (take block) => map_lines.read(block),
    (edit so_far, take part) => so_far.add(part),
  )

  if finished.checksum != version.checksum { return none }

  // The lists that are made from here on are read at random, which is quicker in large pages.
  cores.use_huge_pages()
  surveyor.finish()
}

// How far the printing of answers has got.
type Progress { line_count: Size = 0, exit_code: u8 = 0 }

// Prints answers, with the report of each bad line in its place among them.
fn Progress.print(edit self, answered: Answers) {
  io.with_stdout(add => {
    var printed = 0
    for bad in answered.bad_lines {
      add(answered.sheet.text()[printed..bad.at])
      printed = bad.at
      @exit_code = report_bad_input("line {@line_count + bad.line_index + 1}: {bad.message}")
    }

    add(answered.sheet.text()[printed..])
  })

  @line_count += answered.line_count
  if answered.has_too_far { @exit_code = max(@exit_code, exit_too_far) }
}

// This is enough for the answers to most blocks.
const usual_text_bytes = 3 << 18

// Sheets that have been printed. Using one again saves clearing a new one.
locked port Spares = SpareSheets { get, put }

type SpareSheets { sheets: List<Sheet> = [] }

fn SpareSheets.get(edit self) -> Sheet { @sheets.pop() else Sheet.new(usual_text_bytes) }

fn SpareSheets.put(edit self, take sheet: Sheet) {
  sheet.clear()
  @sheets.push(sheet)
}

// The input of `trips`. `stamp` is that of the map in use, or none if the map is only read once.
// `held` has lines that arrived after the map had changed.
type Input { source: blocks.Source, map: Path, stamp: Stamp?, held: Block? = none }

// Returns none if the input has ended, or if its next lines are held for a new map. The map is
// looked at after they've arrived, so that any save that came before them is seen.
fn Input.next(edit self) -> Block? {
  if @held.take() is some(block) { return block }

  block = try @source.next()
  stamp = @stamp else return block
  if file_details.metadata(@map, true) is some(details) and stamp_of(details) == stamp {
    return block
  }

  @held = block
  none
}

// Answers each line as it arrives, from the map that was last saved. Returns the highest exit code.
fn answer_input(path: Path, pace: Pace?) -> u8 {
  var (map, stamp) = read_map(io.open(path))
  reader = io.stdin()
  is_file = reader.size() is not none
  var input = Input {
    source: blocks.Source.new(reader),
    map: path,
    stamp: if is_file { none } else { stamp },
  }

  var progress = Progress {}
  loop {
    (progress, input) = answer_lines(River.new(map), pace, input, progress)
    if input.held is none { return progress.exit_code }
    (map, input.stamp) = read_map(reopen_map(path), has_changed: true)
  }
}

// Answers from one map for as long as the input gives lines, and carries on past a bad one.
fn answer_lines(
  river: River,
  pace: Pace?,
  take input: Input,
  so_far: Progress,
) -> (Progress, Input) {
  with Spares = SpareSheets {} {
    cores.fold_stream(
      input,
      Input.next,
      :in_order,
      so_far,
      (take block) => (answers.to_lines(river, pace, block, 0, Spares.get()), block),
      (edit progress, take (first, block)) => {
        var answered = first, done = 0
        loop {
          progress.print(answered)
          done += answered.line_count
          has_more = answered.has_more
          Spares.put(take answered.sheet)
          if not has_more { break }
          answered = answers.to_lines(river, pace, block, done, Spares.get())
        }
      },
    )
  }
}

fn run(command: Command) -> u8 {
  match command {
    :trip(file, from, to, party) => {
      terms = Terms(question.parse_limits(party.day, party.first), question.parse_pace(party.pace))
      (map, _) = read_map(io.open(file.path()))
      river = River.new(map)
      var progress = Progress {}
      progress.print(answers.to_question(river, Question.new(river.names, from, to, terms)))
      progress.exit_code
    }
    :trips(file, defaults) => {
      pace = question.parse_pace(defaults.pace)
      answer_input(file.path(), pace)
    }
    :paths(file) => {
      (map, _) = read_map(io.open(file.path()))
      var sheet = Sheet.new()
      report.add_paths(edit sheet, map.names.list, map.layout)
      io.with_stdout(add => add(sheet.text()))
      0
    }
  }
}

fn report_bad_input(message: Str) -> u8 {
  io.report(exit_bad_input, "river: {system.unquoted_line(message)}")
}

fn main() -> u8 {
  command = cli.read<Command>("river") catch e { return cli.report(e) }
  run(command) catch e {
    match e {
      BadInput(problem) => report_bad_input(problem.message)
      io.Error(problem) => report_bad_input(problem.unquoted())
    }
  }
}
