// The loop of the `trips` command. Blocks of input are answered on all cores and printed in order,
// and the map is read again whenever it has been saved.
import cores
import io
import ./answers
import ./blocks { Block }
import ./map_file { Stamp }
import ./output { Progress }
import ./paces { Pace }
import ./printing { Sheet }
import ./river { River }

// Answers each line as it arrives, from the map that was last saved. Returns the highest exit code.
pub fn answer_input(path: Path, pace: Pace?) -> u8 {
  var (map, stamp) = map_file.read(io.open(path))
  reader = io.stdin()
  is_file = reader.size() is not none
  var input = Input {
    source: blocks.Source.new(reader),
    map: path,
    stamp: if is_file { none } else { stamp },
  }

  var progress = Progress {}
  loop {
    (progress, input) = answer_lines(River.new(map), pace, input, progress)
    if input.held is none { return progress.exit_code }
    (map, input.stamp) = map_file.read(map_file.reopen(path), has_changed: true)
  }
}

// Answers from one map for as long as the input gives lines, and carries on past a bad one.
fn answer_lines(
  river: River,
  pace: Pace?,
  take input: Input,
  so_far: Progress,
) -> (Progress, Input) {
  with Spares = SpareSheets {} {
    cores.fold_stream(
      input,
      Input.next,
      :in_order,
      so_far,
      (take block) => (answers.to_lines(river, pace, block, 0, Spares.get()), block),
      (edit progress, take (first, block)) => {
        var answered = first, done = 0
        loop {
          progress.print(answered)
          done += answered.line_count
          has_more = answered.has_more
          Spares.put(take answered.sheet)
          if not has_more { break }
          answered = answers.to_lines(river, pace, block, done, Spares.get())
        }
      },
    )
  }
}

// The input of `trips`. `stamp` is that of the map in use, or none if the map is only read once.
// `held` has lines that arrived after the map had changed.
type Input { source: blocks.Source, map: Path, stamp: map_file.Stamp?, held: Block? = none }

// Returns none if the input has ended, or if its next lines are held for a new map. The map is
// looked at after they've arrived, so that any save that came before them is seen.
fn Input.next(edit self) -> Block? {
  if @held.take() is some(block) { return block }

  block = try @source.next()
  stamp = @stamp else return block
  if map_file.has_stamp(@map, stamp) { return block }

  @held = block
  none
}

// This is enough for the answers to most blocks.
const usual_text_bytes = 3 << 18

// Sheets that have been printed. Using one again saves clearing a new one.
locked port Spares = SpareSheets { get, put }

type SpareSheets { sheets: List<Sheet> = [] }

fn SpareSheets.get(edit self) -> Sheet { @sheets.pop() else Sheet.new(usual_text_bytes) }

fn SpareSheets.put(edit self, take sheet: Sheet) {
  sheet.clear()
  @sheets.push(sheet)
}
