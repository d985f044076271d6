// Divides a trip into days that are as even in time as its campsites allow.
import ./even_plans {
  are_farthest, are_in_order, is_best, is_gap, is_in_reach, is_refusal, is_too_little, is_way,
  is_within, longest,
}
import ./paces { Limit, Limits, Pace, Ticks }
import ./stops { TimedStop }

// Both of these hold the numbers of stops.
pub type EvenPlan =
  // The start, and then where each day ends.
  | days(List<Size>)
  // From each of these it's too far to the next.
  | too_far(List<Size>)

pub spec fn EvenPlan.keeps_rules(
  self,
  stops: [TimedStop],
  pace: Pace,
  limits: Limits<Limit>,
) -> Bool {
  match self {
    :days(ends) => is_best(stops, pace, limits, ends)
    :too_far(named) => is_refusal(stops, pace, limits, named)
  }
}

// Days that each go as far as they can are the fewest, and have the farthest nights. So this
// bisects for the least time that they can be held to without there being more of them.
pub fn plan(stops: [TimedStop], pace: Pace, limits: Limits<Limit>) -> EvenPlan {
  proved require are_in_order(stops)
  claim result.keeps_rules(stops, pace, limits)

  // However the days are evened out, the first night is never beyond the first limit.
  claim if result is :days(ends) and ends.get(1) is some(night) and limits.first is some(first) {
    is_within(pace, first, stops[0], stops[night])
  }

  var too_little: Ticks = -1, enough = stops[stops.size - 1].time
  var best =
    go_farthest(stops, pace, limits, enough) else return :too_far(gaps(stops, pace, limits))
  while too_little + 1 < enough {
    invariant -1 <= too_little < enough
    invariant is_way(stops, pace, limits, best) and leads(stops, pace, limits, enough, best)
    invariant is_too_little(stops, pace, limits, too_little, best.size)
    invariant every rival: List<Size> {
      if is_way(stops, pace, limits, rival) { rival.size >= best.size }
    }

    most = too_little + (enough - too_little) / 2
    if go_farthest(stops, pace, limits, most) is some(ends) and ends.size == best.size {
      (best, enough) = (ends, most)
    } else {
      too_little = most
    }
  }

  :days(best)
}

// Of the ways that keep their days to `most`, none has fewer days or a farther night than this one.
spec fn leads(
  stops: [TimedStop],
  pace: Pace,
  limits: Limits<Limit>,
  most: Int,
  ends: [Size],
) -> Bool {
  longest(stops, ends) <= most and every rival: List<Size> {
    if is_way(stops, pace, limits, rival) and longest(stops, rival) <= most {
      rival.size >= ends.size and every night, end in ends { end >= rival[night] }
    }
  }
}

// Each day goes as far as it can within both its limits and `most`. Returns none if one is stuck.
fn go_farthest(stops: [TimedStop], pace: Pace, limits: Limits<Limit>, most: Ticks) -> List<Size>? {
  proved require are_in_order(stops), most >= 0
  claim if result is some(ends) {
    is_way(stops, pace, limits, ends) and leads(stops, pace, limits, most, ends)
  }

  claim if result is none {
    any number in 0..stops.size - 1 {
      not is_in_reach(stops, pace, limits, most, number, number + 1)
    }
  }

  claim if result is none {
    every rival: List<Size> {
      if is_way(stops, pace, limits, rival) { longest(stops, rival) > most }
    }
  }

  var ends: List<Size> = [0], here = 0
  while here < stops.size - 1 {
    invariant are_farthest(stops, pace, limits, most, ends) and ends.last() == here

    morning = stops[here]
    is_first = here == 0
    while here < stops.size - 1
        and stops[here + 1].time - morning.time <= most
        and allows(pace, limits, is_first, morning, stops[here + 1]) {
      here += 1
    }

    if here == ends[ends.size - 1] {
      prove every rival: List<Size> {
        if is_way(stops, pace, limits, rival) { longest(stops, rival) > most }
      } by {
        if longest(stops, rival) <= most {
          even_plans.crosses_no_gap(stops, pace, limits, most, rival, rival.size - 1)
        }
      }

      return none
    }

    ends.push(here)
  }

  // Night after night, no rival gets ahead of days that each go as far as they can.
  prove every rival: List<Size> {
    if is_way(stops, pace, limits, rival) and longest(stops, rival) <= most {
      rival.size >= ends.size and every night, end in ends { end >= rival[night] }
    }
  } by {
    even_plans.stays_ahead(stops, pace, limits, most, ends, rival, min(ends.size, rival.size) - 1)
  }

  ends
}

fn gaps(stops: [TimedStop], pace: Pace, limits: Limits<Limit>) -> List<Size> {
  claim result
    == range_list(0, stops.size - 1).filter(number => is_gap(stops, pace, limits, number))

  var found = List<Size>()
  for number in 0..stops.size - 1 {
    if not allows(pace, limits, number == 0, stops[number], stops[number + 1]) {
      found.push(number)
    }
  }

  found
}

// The two limits may be of different kinds, so either can be the one that ends day 1.
inline fn allows(
  pace: Pace,
  limits: Limits<Limit>,
  is_first: Bool,
  from: TimedStop,
  to: TimedStop,
) -> Bool {
  if is_first and limits.first is some(first) and not keeps_to(pace, first, from, to) {
    return false
  }

  keeps_to(pace, limits.day, from, to)
}

inline fn keeps_to(pace: Pace, limit: Limit, from: TimedStop, to: TimedStop) -> Bool {
  match limit {
    :length(meters) => to.meters - from.meters <= meters
    :time(minutes) => to.time - from.time <= minutes * pace.ticks_per_minute()
  }
}
