// Divides a trip into days that are as even in time as its campsites allow.
import ./paces { Limit, Pace, Ticks }
import ./stops { TimedStop }

// Both of these hold the numbers of stops.
pub type EvenPlan =
  // The start, and then where each day ends.
  | days(List<Size>)
  // From each of these it's too far to the next.
  | too_far(List<Size>)

// Days that each go as far as they can are the fewest, and have the farthest nights. So this
// bisects for the least time that they can be held to without there being more of them.
pub fn plan(stops: [TimedStop], pace: Pace, limit: Limit) -> EvenPlan {
  require stops.size > 0

  var too_little: Ticks = -1, enough = stops[stops.size - 1].time
  var best = go_farthest(stops, pace, limit, enough) else return :too_far(gaps(stops, pace, limit))
  while too_little + 1 < enough {
    most = too_little + (enough - too_little) / 2
    if go_farthest(stops, pace, limit, most) is some(ends) and ends.size == best.size {
      (best, enough) = (ends, most)
    } else {
      too_little = most
    }
  }

  :days(best)
}

// Each day goes as far as it can within both the limit and `most`. Returns none if one is stuck.
fn go_farthest(stops: [TimedStop], pace: Pace, limit: Limit, most: Ticks) -> List<Size>? {
  var ends: List<Size> = [0], here = 0
  while here < stops.size - 1 {
    morning = stops[here]
    while here < stops.size - 1
        and stops[here + 1].time - morning.time <= most
        and allows(pace, limit, morning, stops[here + 1]) {
      here += 1
    }

    if here == ends[ends.size - 1] { return none }
    ends.push(here)
  }

  ends
}

fn gaps(stops: [TimedStop], pace: Pace, limit: Limit) -> List<Size> {
  var found = List<Size>()
  for number in 0..stops.size - 1 {
    if not allows(pace, limit, stops[number], stops[number + 1]) { found.push(number) }
  }

  found
}

inline fn allows(pace: Pace, limit: Limit, from: TimedStop, to: TimedStop) -> Bool {
  match limit {
    :length(meters) => to.meters - from.meters <= meters
    :time(minutes) => to.time - from.time <= minutes * pace.ticks_per_minute()
  }
}
