// The rules for a plan with no pace. Two planners are proved to keep them: days.stet searches for
// each day's end, and stop_list.stet lists the stops. The third planner, even_days.stet, is for
// trips with a pace, and its rules are in even_plans.stet.
//
// The promises are `is_plan`, and `no_plan_is_better`, which follows from it. proofs/plans.stet has
// the steps toward them.
part proofs/plans

import ./chart { Waypoint, are_in_order }
import ./distance { Length }
import ./paces { Limits, most_meters }

// If a plan is possible, `named` has the end of each day. Otherwise it has both ends of every
// stretch that's too long, in order.
pub spec fn is_plan(
  stops: [Waypoint],
  limits: Limits<Length>,
  is_possible: Bool,
  named: [Waypoint],
) -> Bool {
  opaque
  gaps = gap_ends(stops, limits, stops.size - 1)
  if gaps.size == 0 {
    is_possible and are_days(stops, limits, named)
  } else {
    not is_possible and named == gaps
  }
}

// Each day begins where the one before it ended, and the last ends at the finish.
pub spec fn are_days(stops: [Waypoint], limits: Limits<Length>, ends: [Waypoint]) -> Bool {
  (ends.last() else stops.first()) == stops.last() and every i, end in ends {
    is_day(stops, most_meters(limits, i == 0), morning(ends, i), end)
  }
}

// Where a day begins, in meters.
pub spec fn morning(ends: [Waypoint], day: Int) -> Int {
  if 0 < day <= ends.size { ends[day - 1].meters } else { 0 }
}

// A day goes forward, keeps to the limit, and ends at the farthest stop that it can.
pub spec fn is_day(stops: [Waypoint], limit: Int, from: Int, end: Waypoint) -> Bool {
  0 < end.meters - from <= limit and any number in 1..stops.size {
    stops[number] == end and (number == stops.size - 1 or stops[number + 1].meters - from > limit)
  }
}

// Whether it's too far from a stop to the next.
pub spec fn is_gap(stops: [Waypoint], limits: Limits<Length>, number: Int) -> Bool {
  0 <= number < stops.size - 1
    and is_too_long(limits, stops[number].meters, stops[number + 1].meters)
}

// Whether a day between these distances from the start would be over its limit.
pub spec fn is_too_long(limits: Limits<Length>, from: Int, to: Int) -> Bool {
  to - from > most_meters(limits, from == 0)
}

// Both ends of each gap before stop `end`.
pub spec fn gap_ends(stops: [Waypoint], limits: Limits<Length>, end: Int) -> [Waypoint] {
  if end <= 0 { return [] }
  earlier = gap_ends(stops, limits, end - 1)
  if is_gap(stops, limits, end - 1) { earlier + [stops[end - 1], stops[end]] } else { earlier }
}

// Any other way to go from the start to the finish: these are the numbers of its stops. It may
// stand still or turn back, but waiting at the start doesn't get it out of the first limit.
spec fn is_rival(stops: [Waypoint], limits: Limits<Length>, numbers: [Int]) -> Bool {
  numbers.first() == 0
    and numbers.last() == stops.size - 1
    and (every number in numbers { 0 <= number < stops.size })
    and every i in 1..numbers.size {
      stops[numbers[i]].meters - stops[numbers[i - 1]].meters
        <= most_meters(limits, numbers[i - 1] == 0)
    }
}

// If there's any way to keep to the limits, the party isn't refused, and its plan has no more days.
pub proof fn no_plan_is_better(
  stops: [Waypoint],
  limits: Limits<Length>,
  is_possible: Bool,
  named: [Waypoint],
  rival: [Int],
) {
  require are_in_order(stops),
    is_plan(stops, limits, is_possible, named),
    is_rival(stops, limits, rival)
  claim is_possible and named.size <= rival.size - 1

  crosses_no_gap(stops, limits, rival, rival.size - 1)
  passes_no_gap(stops, limits, 0, stops.size - 1)
  if named.size >= rival.size { stays_ahead(stops, limits, named, rival, rival.size - 1) }
}
