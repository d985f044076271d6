// Answers trips: one that's named by its landings, or a block of lines.
import ./blocks { Block }
import ./days
import ./distance { Length }
import ./report
import ./river { River }
import ./survey { LandingId }

pub type BadInput { pub message: Text }

// A line that was refused. `line_index` counts from the first line of its Answers, and `at` is how
// much of their text comes before it.
pub data BadLine { line_index: Size, at: Size, message: Text }

// The answers to some of a block's lines, which end at offset `end` in it.
pub data Answers {
  text: List<u8> = [],
  bad_lines: List<BadLine> = [],
  has_too_far: Bool = false,
  line_count: Size = 0,
  end: Size = 0,
}

// One short line can ask for millions of days, so a block's answers may not fit in memory together.
const enough_text = 4 << 20

pub fn parse_limit(day: Str?) -> Length? {
  text = day else return none
  distance.parse(text.trim())
    else fail BadInput { message: "the day's limit: {distance.length_hint}" }
}

pub fn to_trip(river: River, from: Str, to: Str, day_limit: Length?) -> Answers {
  var answers = Answers {}
  answers.add_trip(river, from, to, day_limit)
  answers
}

// Answers the lines from offset `start`, until the block ends or there's plenty to print.
pub fn to_lines(river: River, block: Block, start: Size) -> Answers {
  var answers = Answers { end: start }
  while answers.end < block.size() and answers.text.size < enough_text {
    (line, _) = block.bytes[answers.end..].cut('\n')
    if not line.trim().is_empty() {
      answers.add_line(river, line) catch e {
        answers.bad_lines.push(BadLine {
          line_index: answers.line_count,
          at: answers.text.size,
          message: e.message,
        })
      }
    }

    answers.line_count += 1
    answers.end += line.size + 1
  }

  answers
}

fn find_landing(river: River, name: Str) -> LandingId {
  river.names.find(name) else fail BadInput { message: "the map has no landing named \"{name}\"" }
}

fn Answers.add_trip(edit self, river: River, from: Str, to: Str, day_limit: Length?) {
  start = find_landing(river, from)
  finish = find_landing(river, to)
  search = river.search(river.position(start), river.position(finish))
  summary = river.summary(river.position(start), river.position(finish), search)
  report.add_summary(edit @text, river, start, finish, summary)

  limit = day_limit else return
  plan = days.plan(river.stops(start, finish, search.meeting()), limit)
  report.add_plan(edit @text, river, plan, limit)
  if plan is :too_far(_) { @has_too_far = true }
}

fn Answers.add_line(edit self, river: River, line: [u8]) {
  text = line.utf8() else fail BadInput { message: "the line isn't UTF-8" }
  (from, some(rest)) = text.cut(',')
    else fail BadInput { message: "expected FROM, TO or FROM, TO, LENGTH" }
  (to, day) = rest.cut(',')
  @add_trip(river, from.trim(), to.trim(), parse_limit(day))
  @text.push('\n')
}
