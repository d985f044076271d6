// The rules for a plan, which both planners are proved to keep.
import ./chart { Waypoint, are_in_order }

// If a plan is possible, `named` has the end of each day. Otherwise it has both ends of every
// stretch that's too long, in order.
pub spec fn is_plan(stops: [Waypoint], limit: Int, is_possible: Bool, named: [Waypoint]) -> Bool {
  opaque
  gaps = gap_ends(stops, limit, stops.size - 1)
  if gaps.size == 0 {
    is_possible and are_days(stops, limit, named)
  } else {
    not is_possible and named == gaps
  }
}

// Each day begins where the one before it ended, and the last ends at the finish.
pub spec fn are_days(stops: [Waypoint], limit: Int, ends: [Waypoint]) -> Bool {
  (ends.last() else stops.first()) == stops.last()
    and every i, end in ends { is_day(stops, limit, morning(ends, i), end) }
}

// Where a day begins, in meters.
pub spec fn morning(ends: [Waypoint], day: Int) -> Int {
  if 0 < day <= ends.size { ends[day - 1].meters } else { 0 }
}

// A day goes forward, keeps to the limit, and ends at the farthest stop that it can.
pub spec fn is_day(stops: [Waypoint], limit: Int, from: Int, end: Waypoint) -> Bool {
  0 < end.meters - from <= limit and any number in 1..stops.size {
    stops[number] == end and (number == stops.size - 1 or stops[number + 1].meters - from > limit)
  }
}

// Whether it's too far from a stop to the next.
pub spec fn is_gap(stops: [Waypoint], limit: Int, number: Int) -> Bool {
  0 <= number < stops.size - 1 and stops[number + 1].meters - stops[number].meters > limit
}

// Both ends of each gap before stop `end`.
pub spec fn gap_ends(stops: [Waypoint], limit: Int, end: Int) -> [Waypoint] {
  if end <= 0 { return [] }
  earlier = gap_ends(stops, limit, end - 1)
  if is_gap(stops, limit, end - 1) { earlier + [stops[end - 1], stops[end]] } else { earlier }
}

pub proof fn passes_no_gap(stops: [Waypoint], limit: Int, from: Int, to: Int) {
  require 0 <= from <= to, every number in from..to { not is_gap(stops, limit, number) }
  claim gap_ends(stops, limit, to) == gap_ends(stops, limit, from)

  if from < to { passes_no_gap(stops, limit, from, to - 1) }
}

pub proof fn gaps_are_named(stops: [Waypoint], limit: Int, end: Int) {
  claim (gap_ends(stops, limit, end).size > 0)
    == any number in 0..end { is_gap(stops, limit, number) }

  if end > 0 { gaps_are_named(stops, limit, end - 1) }
}

// Each day is within the limit, and each stretch that a refusal names is beyond it.
pub proof fn lengths_fit(stops: [Waypoint], limit: Int, is_possible: Bool, named: [Waypoint]) {
  require is_plan(stops, limit, is_possible, named)
  claim if is_possible {
    every i, end in named { 0 < end.meters - morning(named, i) <= limit }
  } else {
    are_too_long(named, limit)
  }

  gaps_are_too_long(stops, limit, stops.size - 1)
}

pub spec fn are_too_long(ends: [Waypoint], limit: Int) -> Bool {
  ends.size % 2 == 0
    and every at in 1..ends.size { at % 2 == 0 or ends[at].meters - ends[at - 1].meters > limit }
}

proof fn gaps_are_too_long(stops: [Waypoint], limit: Int, end: Int) {
  claim are_too_long(gap_ends(stops, limit, end), limit)

  if end > 0 { gaps_are_too_long(stops, limit, end - 1) }
}

// Any other way to go from the start to the finish: these are the numbers of its stops.
spec fn is_rival(stops: [Waypoint], limit: Int, numbers: [Int]) -> Bool {
  numbers.first() == 0
    and numbers.last() == stops.size - 1
    and (every number in numbers { 0 <= number < stops.size })
    and every i in 1..numbers.size {
      stops[numbers[i]].meters - stops[numbers[i - 1]].meters <= limit
    }
}

// If there's any way to keep to the limit, the party isn't refused, and its plan has no more days.
pub proof fn no_plan_is_better(
  stops: [Waypoint],
  limit: Int,
  is_possible: Bool,
  named: [Waypoint],
  rival: [Int],
) {
  require are_in_order(stops),
    is_plan(stops, limit, is_possible, named),
    is_rival(stops, limit, rival)
  claim is_possible and named.size <= rival.size - 1

  crosses_no_gap(stops, limit, rival, rival.size - 1)
  passes_no_gap(stops, limit, 0, stops.size - 1)
  if named.size >= rival.size { stays_ahead(stops, limit, named, rival, rival.size - 1) }
}

proof fn crosses_no_gap(stops: [Waypoint], limit: Int, rival: [Int], day: Int) {
  require are_in_order(stops), is_rival(stops, limit, rival), 0 <= day < rival.size
  claim every number in 0..rival[day] { not is_gap(stops, limit, number) }

  if day > 0 { crosses_no_gap(stops, limit, rival, day - 1) }
}

proof fn stays_ahead(stops: [Waypoint], limit: Int, ends: [Waypoint], rival: [Int], day: Int) {
  require are_in_order(stops), are_days(stops, limit, ends), is_rival(stops, limit, rival)
  require 0 <= day < rival.size, day <= ends.size
  claim stops[rival[day]].meters <= morning(ends, day)

  if day > 0 { stays_ahead(stops, limit, ends, rival, day - 1) }
}
