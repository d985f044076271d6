// Steps that the planners, the printing of plans and `no_plan_is_better` rely on.
part of plans

pub proof fn passes_no_gap(stops: [Waypoint], limits: Limits<Length>, from: Int, to: Int) {
  require 0 <= from <= to, every number in from..to { not is_gap(stops, limits, number) }
  claim gap_ends(stops, limits, to) == gap_ends(stops, limits, from)

  if from < to { passes_no_gap(stops, limits, from, to - 1) }
}

// Each day is within its limit, and each stretch that a refusal names is beyond it.
pub proof fn lengths_fit(
  stops: [Waypoint],
  limits: Limits<Length>,
  is_possible: Bool,
  named: [Waypoint],
) {
  require is_plan(stops, limits, is_possible, named)
  claim if is_possible {
    every i, end in named {
      0 < end.meters - morning(named, i) <= most_meters(limits, i == 0)
    }
  } else {
    are_too_long(named, limits)
  }

  gaps_are_too_long(stops, limits, stops.size - 1)
}

pub spec fn are_too_long(ends: [Waypoint], limits: Limits<Length>) -> Bool {
  ends.size % 2 == 0 and every at in 1..ends.size {
    at % 2 == 0 or is_too_long(limits, ends[at - 1].meters, ends[at].meters)
  }
}

proof fn gaps_are_too_long(stops: [Waypoint], limits: Limits<Length>, end: Int) {
  claim are_too_long(gap_ends(stops, limits, end), limits)

  if end > 0 { gaps_are_too_long(stops, limits, end - 1) }
}

proof fn crosses_no_gap(stops: [Waypoint], limits: Limits<Length>, rival: [Int], day: Int) {
  require are_in_order(stops), is_rival(stops, limits, rival), 0 <= day < rival.size
  claim every number in 0..rival[day] { not is_gap(stops, limits, number) }

  if day > 0 { crosses_no_gap(stops, limits, rival, day - 1) }
}

proof fn stays_ahead(
  stops: [Waypoint],
  limits: Limits<Length>,
  ends: [Waypoint],
  rival: [Int],
  day: Int,
) {
  require are_in_order(stops), are_days(stops, limits, ends), is_rival(stops, limits, rival)
  require 0 <= day < rival.size, day <= ends.size
  claim stops[rival[day]].meters <= morning(ends, day)

  if day > 0 { stays_ahead(stops, limits, ends, rival, day - 1) }
}
