// Divides a trip with no pace into days that end at campsites. The promises are the claims of
// `plan`.
part proofs/days

import ./chart { Waypoint, are_in_order }
import ./distance { Length }
import ./paces { Limits, most_meters }
import ./plans { gap_ends, is_day, is_plan, is_too_long, morning }
import ./stops { Stop, Stops }

pub data Stretch { from: Stop, to: Stop }

pub fn Stretch.meters(self) -> Int { @to.meters - @from.meters }

pub type Plan =
  | days(List<Stretch>)
  // Each of these is too long for a day that begins there, and has no campsite inside it.
  | too_far(List<Stretch>)

// These are the rules in plans.stet, for a plan whose stretches each begin and end at a stop.
pub spec fn Plan.keeps_rules(self, stops: [Waypoint], limits: Limits<Length>) -> Bool {
  match self {
    :days(planned) => is_plan(stops, limits, true, day_ends(planned))
      and join_stops(stops, planned)
      and every i, day in planned { day.from.meters == morning(day_ends(planned), i) }
    :too_far(named) => is_plan(stops, limits, false, both_ends(named)) and join_stops(stops, named)
  }
}

spec fn join_stops(stops: [Waypoint], stretches: [Stretch]) -> Bool {
  every stretch in stretches { is_stop(stops, stretch.from) and is_stop(stops, stretch.to) }
}

spec fn is_stop(stops: [Waypoint], stop: Stop) -> Bool { stops.get(stop.number) == stop.waypoint() }

spec fn day_ends(days: [Stretch]) -> [Waypoint] { days.map(day => day.to.waypoint()) }

spec fn both_ends(gaps: [Stretch]) -> [Waypoint] {
  gaps.flat_map(gap => [gap.from.waypoint(), gap.to.waypoint()])
}

// Each day goes as far as it can, which takes the fewest days.
pub fn plan(stops: Stops, limits: Limits<Length>) -> Plan {
  proved require are_in_order(stops.all())
  claim result.keeps_rules(stops.all(), limits)

  // Whatever the rules make of a first limit, no day is longer than the day's.
  claim if result is :days(planned) {
    every day in planned { day.to.meters - day.from.meters <= limits.day }
  }

  // Whatever the day's limit is, the first night is never farther than the first limit.
  claim if result is :days(planned)
      and planned.first() is some(day)
      and limits.first is some(first) {
    day.to.meters <= first
  }

  var days = List<Stretch>(), gaps = List<Stretch>(), here = stops.get(0)
  while here.number < stops.last() {
    invariant is_stop(stops.all(), here)
    invariant join_stops(stops.all(), days) and join_stops(stops.all(), gaps)
    invariant both_ends(gaps) == gap_ends(stops.all(), limits, here.number)

    // Until there's a gap, the days lead from the start to here.
    invariant if gaps.size == 0 {
      here.meters == morning(day_ends(days), days.size) and every i, day in days {
        day.from.meters == morning(day_ends(days), i)
          and is_day(stops.all(), most_meters(limits, i == 0), day.from.meters, day.to.waypoint())
      }
    }

    invariant gaps.size > 0 or (here.number == 0) == (days.size == 0)

    farthest = farthest_within(stops, here, most_meters(limits, here.number == 0))
    if farthest.number > here.number {
      proof plans.passes_no_gap(stops.all(), limits, here.number, farthest.number)
      days.push(Stretch { from: here, to: farthest })
      here = farthest
    } else {
      // Carry on past the gap, so that the party hears about all of them at once.
      next = stops.get(here.number + 1)
      gaps.push(Stretch { from: here, to: next })
      here = next
    }
  }

  if gaps.is_empty() { :days(days) } else { :too_far(gaps) }
}

// Returns `here` if even the next stop is too far. It doubles its stride until it overshoots, and
// then bisects, so its cost depends on the size of the day and not on the size of the trip.
fn farthest_within(stops: Stops, here: Stop, limit: Length) -> Stop {
  proved require is_stop(stops.all(), here)
  claim is_stop(stops.all(), result) and result.number >= here.number
  claim result.meters - here.meters <= limit
  claim result.number == stops.all().size - 1
    or stops.all()[result.number + 1].meters - here.meters > limit

  var within = here, beyond = stops.last() + 1
  while within.number + 1 < beyond {
    // `within` is in reach.
    invariant within.meters - here.meters <= limit

    // `beyond` is out of reach, or past the finish.
    invariant beyond == stops.all().size or stops.all()[beyond].meters - here.meters > limit

    stride = min(within.number - here.number + 1, (beyond - within.number) / 2)
    stop = stops.get(within.number + stride)
    if stop.meters - here.meters <= limit { within = stop } else { beyond = stop.number }
  }

  within
}
