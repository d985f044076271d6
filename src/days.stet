// Divides a trip into days that end at campsites.
import ./distance { Length }
import ./stops { Stop, Stops }

pub data Stretch { from: Stop, to: Stop }

pub fn Stretch.meters(self) -> Int { @to.meters - @from.meters }

pub type Plan =
  | days(List<Stretch>)
  // Each of these is longer than the limit, and has no campsite inside it.
  | too_far(List<Stretch>)

// Each day goes as far as it can, which takes the fewest days.
pub fn plan(stops: Stops, limit: Length) -> Plan {
  var days = List<Stretch>(), gaps = List<Stretch>(), here = stops.get(0)
  while here.number < stops.last() {
    farthest = farthest_within(stops, here, limit)
    if farthest.number > here.number {
      days.push(Stretch { from: here, to: farthest })
      here = farthest
    } else {
      // Carry on past the gap, so that the party hears about all of them at once.
      next = stops.get(here.number + 1)
      gaps.push(Stretch { from: here, to: next })
      here = next
    }
  }

  if gaps.is_empty() { :days(days) } else { :too_far(gaps) }
}

// Returns `here` if even the next stop is too far. It doubles its stride until it overshoots, and
// then bisects, so its cost depends on the size of the day and not on the size of the trip.
fn farthest_within(stops: Stops, here: Stop, limit: Length) -> Stop {
  var within = here, beyond = stops.last() + 1
  while within.number + 1 < beyond {
    stride = min(within.number - here.number + 1, (beyond - within.number) / 2)
    stop = stops.get(within.number + stride)
    if stop.meters - here.meters <= limit { within = stop } else { beyond = stop.number }
  }

  within
}
