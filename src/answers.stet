// Answers trips: one by itself, or a block of lines.
part batch, proofs/batch

import masks
import ./blocks { Block, bytes_where }
import ./chart { Waypoint }
import ./days
import ./distance { Length }
import ./even_days
import ./even_plans
import ./heavy_paths { Position }
import ./names { Name, ShortSize }
import ./paces { Limits, Pace, Pacing }
import ./plans { is_plan }
import ./printing { Sheet }
import ./question { Question, Terms }
import ./report
import ./river as rivers { River, Search, Summary }
import ./stop_list
import ./stops { Leg, PackedStop, landing_of, waypoints_of }
import ./survey { LandingId }

// A line that was refused. `line_index` counts from the first line of its Answers, and `at` is how
// much of their text comes before it.
pub data BadLine { line_index: Size, at: Size, message: Text }

// The answers to some of a block's lines.
pub data Answers {
  sheet: Sheet = Sheet.new(),
  bad_lines: List<BadLine> = [],
  has_too_far: Bool = false,
  line_count: Size = 0,
  has_more: Bool = false,
}

// One short line can ask for millions of days, so a block's answers may not fit in memory together.
const enough_text = 4 << 20

pub fn to_question(river: River, asked: Question) -> Answers {
  // What's printed is for the very trip, limits and pace that were asked about.
  claim before report.add_summary(_, _, from, to, _, _) {
    from == asked.start and to == asked.finish
  }

  claim before Answers.add_plan(_, _, from, to, _, most) {
    from == asked.start and to == asked.finish and asked.terms == :unpaced(most)
  }

  claim before Answers.add_paced(_, _, from, to, _, pacing) {
    from == asked.start and to == asked.finish and asked.terms == :paced(pacing)
  }

  (start, finish) = (river.position(asked.start), river.position(asked.finish))
  search = river.search(start, finish)
  var answers = Answers {}
  summary = river.summary(start, finish, search)
  answers.add_trip(river, asked.start, asked.finish, asked.terms, search, summary)
  answers
}

// Answers a block's lines from `first_line` on, until it ends or there's plenty to print. `pace` is
// for the lines that have none of their own.
pub fn to_lines(
  river: River,
  pace: Pace?,
  block: Block,
  first_line: Size,
  take sheet: Sheet,
) -> Answers {
  starts = block.line_starts()
  var answers = Answers { sheet, has_more: true }, batch = Batch { default_pace: pace }
  while answers.has_more and answers.sheet.size < enough_text {
    lines = starts[first_line + answers.line_count..].first_items(batch_size + 1)
    batch.answer(edit answers, river, block, lines)
    answers.has_more = first_line + answers.line_count < starts.size - 1
  }

  answers
}

// Adds a trip's summary, and the plan that its terms call for. That's made here, unless a batch has
// already `listed` it among its `chosen` stops.
inline fn Answers.add_trip(
  edit self,
  river: River,
  start: LandingId,
  finish: LandingId,
  terms: Terms,
  search: Search,
  summary: Summary,
  listed: ListedPlan = ListedPlan {},
  chosen: [PackedStop] = [],
) {
  spec from = river.chart.position(start)
  spec to = river.chart.position(finish)
  proved require river.is_finished(search, from, to), river.is_summary(from, to, summary)
  proved require keeps_rules(river, [start, finish], terms, listed, chosen)

  match terms {
    :unpaced(most) => {
      report.add_summary(edit @sheet, river, start, finish, summary)
      limits = most else return
      if listed.first_chosen < listed.end_chosen {
        (named, is_possible) = (chosen[listed.first_chosen..listed.end_chosen], listed.is_possible)
        report.add_listed_plan(edit @sheet, river, start, finish, named, is_possible, limits.day)
        @has_too_far |= not is_possible
      } else {
        proof rivers.search_is_right(river, search, from, to)
        @add_plan(river, start, finish, search.meeting(), limits)
      }
    }
    :paced(pacing) => @add_paced(river, start, finish, summary, pacing)
  }
}

fn Answers.add_plan(
  edit self,
  river: River,
  start: LandingId,
  finish: LandingId,
  meeting: Position,
  limits: Limits<Length>,
) {
  proved require meeting
    == river.chart.meeting(river.chart.position(start), river.chart.position(finish))
  claim before report.add_plan(_, _, from, to, _, most) {
    from == start and to == finish and most == limits
  }

  found = river.stops(start, finish, meeting)
  proof chart.stops_are_in_order(river.chart, start, finish)
  plan = days.plan(found, limits)
  report.add_plan(edit @sheet, river, start, finish, plan, limits)
  if plan is :too_far(_) { @has_too_far = true }
}

// Adds a summary with its time, and then even days if there's a limit.
fn Answers.add_paced(
  edit self,
  river: River,
  start: LandingId,
  finish: LandingId,
  summary: Summary,
  pacing: Pacing,
) {
  proved require river.is_summary(
    river.chart.position(start),
    river.chart.position(finish),
    summary,
  )

  claim before report.add_summary(_, _, from, to, _, timing) {
    from == start and to == finish and timing is some((speeds, _)) and speeds == pacing.pace
  }

  claim before report.add_even_plan(_, _, from, to, _, _, speeds, most) {
    from == start and to == finish and speeds == pacing.pace and pacing.limits == most
  }

  pace = pacing.pace
  time = river.time(river.position(start), river.position(finish), pace)
  report.add_summary(edit @sheet, river, start, finish, summary, (pace, time))
  limits = pacing.limits else return
  found = river.timed_stops(start, finish, pace)
  proof even_plans.differences_are_true(river.chart, start, finish, pace, found)
  plan = even_days.plan(found, pace, limits)
  report.add_even_plan(edit @sheet, river, start, finish, found, plan, pace, limits)
  if plan is :too_far(_) { @has_too_far = true }
}
