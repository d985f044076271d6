// Divides a trip into days that end at campsites.
import ./chart { Waypoint, are_in_order }
import ./distance { Length }
import ./paces { Limits, most_meters }
import ./plans { gap_ends, is_day, is_plan, is_too_long, morning }
import ./stops { Stop, Stops }

pub data Stretch { from: Stop, to: Stop }

pub fn Stretch.meters(self) -> Int { @to.meters - @from.meters }

pub type Plan =
  | days(List<Stretch>)
  // Each of these is too long for a day that begins there, and has no campsite inside it.
  | too_far(List<Stretch>)

pub spec fn Plan.keeps_rules(self, stops: [Waypoint], limits: Limits<Length>) -> Bool {
  match self {
    :days(planned) => is_plan(stops, limits, true, day_ends(planned))
      and every i, day in planned { day.from.meters == morning(day_ends(planned), i) }
    :too_far(named) => is_plan(stops, limits, false, both_ends(named))
  }
}

spec fn day_ends(days: [Stretch]) -> [Waypoint] { days.map(day => day.to.waypoint()) }

spec fn both_ends(gaps: [Stretch]) -> [Waypoint] {
  gaps.flat_map(gap => [gap.from.waypoint(), gap.to.waypoint()])
}

pub proof fn stretches_fit(plan: Plan, stops: [Waypoint], limits: Limits<Length>) {
  require plan.keeps_rules(stops, limits)
  claim match plan {
    :days(planned) => every i, day in planned {
      0 < day.to.meters - day.from.meters <= most_meters(limits, i == 0)
    }
    :too_far(named) => every gap in named { is_too_long(limits, gap.from.meters, gap.to.meters) }
  }

  if plan is :too_far(named) {
    plans.lengths_fit(stops, limits, false, both_ends(named))
    ends_alternate(named)
  }
}

proof fn ends_alternate(gaps: [Stretch]) {
  spec ends = both_ends(gaps)
  claim ends.size == 2 * gaps.size
  claim every i, gap in gaps {
    ends[2 * i] == gap.from.waypoint() and ends[2 * i + 1] == gap.to.waypoint()
  }

  if gaps.size > 0 { ends_alternate(gaps[..gaps.size - 1]) }
}

// Each day goes as far as it can, which takes the fewest days.
pub fn plan(stops: Stops, limits: Limits<Length>) -> Plan {
  claim if are_in_order(stops.all()) { result.keeps_rules(stops.all(), limits) }

  // No day is longer than its limit, and together they go from the start to the finish.
  claim if result is :days(planned) {
    (every i, day in planned {
      joins_stops(stops, day) and day.to.meters - day.from.meters <= most_meters(limits, i == 0)
    }) and leads_to(planned, stops.all().size - 1)
  }

  // Whatever the day's limit is, the first night is never farther than the first limit.
  claim if result is :days(planned)
      and planned.first() is some(day)
      and limits.first is some(first) {
    day.to.meters <= first
  }

  // A refusal names a stretch, and each one is between neighboring stops that are too far apart.
  claim if result is :too_far(named) {
    named.size > 0 and every gap in named { is_gap(stops, gap, limits) }
  }

  var days = List<Stretch>(), gaps = List<Stretch>(), here = stops.get(0)
  while here.number < stops.last() {
    invariant gaps.size > 0 or leads_to(days, here.number)
    invariant is_stop(stops, here)
    invariant every i, day in days {
      joins_stops(stops, day) and (gaps.size > 0 or (day.from.number == 0) == (i == 0))
    }

    invariant if are_in_order(stops.all()) {
      both_ends(gaps) == gap_ends(stops.all(), limits, here.number) and every day in days {
        is_day(
          stops.all(),
          most_meters(limits, day.from.number == 0),
          day.from.meters,
          day.to.waypoint(),
        )
      }
    }

    farthest = farthest_within(stops, here, most_meters(limits, here.number == 0))
    if farthest.number > here.number {
      proof if are_in_order(stops.all()) {
        plans.passes_no_gap(stops.all(), limits, here.number, farthest.number)
      }

      days.push(Stretch { from: here, to: farthest })
      here = farthest
    } else {
      // Carry on past the gap, so that the party hears about all of them at once.
      next = stops.get(here.number + 1)
      gaps.push(Stretch { from: here, to: next })
      here = next
    }
  }

  if gaps.is_empty() { :days(days) } else { :too_far(gaps) }
}

spec fn is_stop(stops: Stops, stop: Stop) -> Bool {
  stops.all().get(stop.number) == stop.waypoint()
}

spec fn joins_stops(stops: Stops, stretch: Stretch) -> Bool {
  is_stop(stops, stretch.from)
    and is_stop(stops, stretch.to)
    and stretch.from.number < stretch.to.number
}

spec fn is_gap(stops: Stops, stretch: Stretch, limits: Limits<Length>) -> Bool {
  joins_stops(stops, stretch)
    and stretch.to.number == stretch.from.number + 1
    and stretch.to.meters - stretch.from.meters > most_meters(limits, stretch.from.number == 0)
}

// Whether the days lead from the start to a stop, each beginning where the one before it ended.
spec fn leads_to(days: [Stretch], number: Int) -> Bool {
  (every i, day in days {
    day.from.number == if i == 0 { 0 } else { days[i - 1].to.number }
  }) and number == if days.size == 0 { 0 } else { days[days.size - 1].to.number }
}

// Returns `here` if even the next stop is too far. It doubles its stride until it overshoots, and
// then bisects, so its cost depends on the size of the day and not on the size of the trip.
fn farthest_within(stops: Stops, here: Stop, limit: Length) -> Stop {
  proved require is_stop(stops, here)
  claim is_stop(stops, result) and result.number >= here.number
  claim result.meters - here.meters <= limit
  claim result.number == stops.all().size - 1
    or stops.all()[result.number + 1].meters - here.meters > limit

  var within = here, beyond = stops.last() + 1
  while within.number + 1 < beyond {
    // `within` is in reach.
    invariant within.meters - here.meters <= limit

    // `beyond` is out of reach, or past the finish.
    invariant beyond == stops.all().size or stops.all()[beyond].meters - here.meters > limit

    stride = min(within.number - here.number + 1, (beyond - within.number) / 2)
    stop = stops.get(within.number + stride)
    if stop.meters - here.meters <= limit { within = stop } else { beyond = stop.number }
  }

  within
}
