// The rules for a plan, which both planners are proved to keep.
import ./chart { Waypoint, are_in_order }
import ./distance { Length }
import ./paces { Limits, most_meters }

// If a plan is possible, `named` has the end of each day. Otherwise it has both ends of every
// stretch that's too long, in order.
pub spec fn is_plan(
  stops: [Waypoint],
  limits: Limits<Length>,
  is_possible: Bool,
  named: [Waypoint],
) -> Bool {
  opaque
  gaps = gap_ends(stops, limits, stops.size - 1)
  if gaps.size == 0 {
    is_possible and are_days(stops, limits, named)
  } else {
    not is_possible and named == gaps
  }
}

// Each day begins where the one before it ended, and the last ends at the finish.
pub spec fn are_days(stops: [Waypoint], limits: Limits<Length>, ends: [Waypoint]) -> Bool {
  (ends.last() else stops.first()) == stops.last() and every i, end in ends {
    is_day(stops, most_meters(limits, i == 0), morning(ends, i), end)
  }
}

// Where a day begins, in meters.
pub spec fn morning(ends: [Waypoint], day: Int) -> Int {
  if 0 < day <= ends.size { ends[day - 1].meters } else { 0 }
}

// A day goes forward, keeps to the limit, and ends at the farthest stop that it can.
pub spec fn is_day(stops: [Waypoint], limit: Int, from: Int, end: Waypoint) -> Bool {
  0 < end.meters - from <= limit and any number in 1..stops.size {
    stops[number] == end and (number == stops.size - 1 or stops[number + 1].meters - from > limit)
  }
}

// Whether it's too far from a stop to the next.
pub spec fn is_gap(stops: [Waypoint], limits: Limits<Length>, number: Int) -> Bool {
  0 <= number < stops.size - 1
    and is_too_long(limits, stops[number].meters, stops[number + 1].meters)
}

// Whether a day between these distances from the start would be over its limit.
pub spec fn is_too_long(limits: Limits<Length>, from: Int, to: Int) -> Bool {
  to - from > most_meters(limits, from == 0)
}

// Both ends of each gap before stop `end`.
pub spec fn gap_ends(stops: [Waypoint], limits: Limits<Length>, end: Int) -> [Waypoint] {
  if end <= 0 { return [] }
  earlier = gap_ends(stops, limits, end - 1)
  if is_gap(stops, limits, end - 1) { earlier + [stops[end - 1], stops[end]] } else { earlier }
}

pub proof fn passes_no_gap(stops: [Waypoint], limits: Limits<Length>, from: Int, to: Int) {
  require 0 <= from <= to, every number in from..to { not is_gap(stops, limits, number) }
  claim gap_ends(stops, limits, to) == gap_ends(stops, limits, from)

  if from < to { passes_no_gap(stops, limits, from, to - 1) }
}

pub proof fn gaps_are_named(stops: [Waypoint], limits: Limits<Length>, end: Int) {
  claim (gap_ends(stops, limits, end).size > 0)
    == any number in 0..end { is_gap(stops, limits, number) }

  if end > 0 { gaps_are_named(stops, limits, end - 1) }
}

// Each day is within its limit, and each stretch that a refusal names is beyond it.
pub proof fn lengths_fit(
  stops: [Waypoint],
  limits: Limits<Length>,
  is_possible: Bool,
  named: [Waypoint],
) {
  require is_plan(stops, limits, is_possible, named)
  claim if is_possible {
    every i, end in named {
      0 < end.meters - morning(named, i) <= most_meters(limits, i == 0)
    }
  } else {
    are_too_long(named, limits)
  }

  gaps_are_too_long(stops, limits, stops.size - 1)
}

pub spec fn are_too_long(ends: [Waypoint], limits: Limits<Length>) -> Bool {
  ends.size % 2 == 0 and every at in 1..ends.size {
    at % 2 == 0 or is_too_long(limits, ends[at - 1].meters, ends[at].meters)
  }
}

proof fn gaps_are_too_long(stops: [Waypoint], limits: Limits<Length>, end: Int) {
  claim are_too_long(gap_ends(stops, limits, end), limits)

  if end > 0 { gaps_are_too_long(stops, limits, end - 1) }
}

// Any other way to go from the start to the finish: these are the numbers of its stops. It may
// stand still or turn back, but waiting at the start doesn't get it out of the first limit.
spec fn is_rival(stops: [Waypoint], limits: Limits<Length>, numbers: [Int]) -> Bool {
  numbers.first() == 0
    and numbers.last() == stops.size - 1
    and (every number in numbers { 0 <= number < stops.size })
    and every i in 1..numbers.size {
      stops[numbers[i]].meters - stops[numbers[i - 1]].meters
        <= most_meters(limits, numbers[i - 1] == 0)
    }
}

// If there's any way to keep to the limits, the party isn't refused, and its plan has no more days.
pub proof fn no_plan_is_better(
  stops: [Waypoint],
  limits: Limits<Length>,
  is_possible: Bool,
  named: [Waypoint],
  rival: [Int],
) {
  require are_in_order(stops),
    is_plan(stops, limits, is_possible, named),
    is_rival(stops, limits, rival)
  claim is_possible and named.size <= rival.size - 1

  crosses_no_gap(stops, limits, rival, rival.size - 1)
  passes_no_gap(stops, limits, 0, stops.size - 1)
  if named.size >= rival.size { stays_ahead(stops, limits, named, rival, rival.size - 1) }
}

proof fn crosses_no_gap(stops: [Waypoint], limits: Limits<Length>, rival: [Int], day: Int) {
  require are_in_order(stops), is_rival(stops, limits, rival), 0 <= day < rival.size
  claim every number in 0..rival[day] { not is_gap(stops, limits, number) }

  if day > 0 { crosses_no_gap(stops, limits, rival, day - 1) }
}

proof fn stays_ahead(
  stops: [Waypoint],
  limits: Limits<Length>,
  ends: [Waypoint],
  rival: [Int],
  day: Int,
) {
  require are_in_order(stops), are_days(stops, limits, ends), is_rival(stops, limits, rival)
  require 0 <= day < rival.size, day <= ends.size
  claim stops[rival[day]].meters <= morning(ends, day)

  if day > 0 { stays_ahead(stops, limits, ends, rival, day - 1) }
}
