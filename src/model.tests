// A plain model of a river system, for the tests. It walks every reach, and calls none of the
// program's code.
import random

// Reach i joins landing i + 1 to an earlier landing. Landing n is named Ln.
pub data Reach { earlier: Int, flows_to_earlier: Bool, meters: Int, class: Int?, carried: Int? }
pub data System { reaches: List<Reach>, has_campsite: List<Bool> }

// One reach of a trip.
pub data Step { reach: Int, to: Int, is_downstream: Bool }

pub type Shape = line | star | binary | bushy | stringy

// Lengths come from a small range, so that ties and days of exactly the limit are common.
pub fn generate(shape: Shape, reach_count: Size, seed: Int) -> System {
  var rng = random.new(seed)
  campsite_share = rng.float()
  obstacle_share = rng.float()
  reaches = List.filled_by(reach_count, i => {
    meters = 1 + rng.below(9)
    Reach {
      earlier: match shape {
        :line => i
        :star => 0
        :binary => i / 2
        :bushy => rng.below(i + 1)
        :stringy => i - rng.below(min(i + 1, 3))
      },
      flows_to_earlier: rng.chance(0.8),
      meters,
      class: if rng.chance(obstacle_share / 2.0) { 1 + rng.below(1 + rng.below(6)) } else { none },
      carried: if rng.chance(obstacle_share / 4.0) { 1 + rng.below(meters) } else { none },
    }
  })

  System { reaches, has_campsite: List.filled_by(reach_count + 1, _ => rng.chance(campsite_share)) }
}

// Returns a reach's upper landing and then its lower one.
pub fn System.ends(self, index: Int) -> (Int, Int) {
  reach = @reaches[index]
  if reach.flows_to_earlier { (index + 1, reach.earlier) } else { (reach.earlier, index + 1) }
}

// The campsites come first, which numbers the program's landings differently from the model's.
pub fn System.map(self) -> Text {
  var map = ""
  for landing, is_campsite in reverse @has_campsite {
    if is_campsite { map.add("L{landing}, camp\n") }
  }

  for index, reach in @reaches {
    (upper, lower) = @ends(index)
    map.add("L{upper} > L{lower}, {reach.meters} m")
    if reach.class is some(class) { map.add(", rapid {class}") }
    if reach.carried is some(carried) { map.add(", portage {carried} m") }
    map.add("\n")
  }

  map
}

pub fn System.walk(self, start: Int, finish: Int) -> List<Step> {
  var outward = List<Step>(), inward = List<Step>(), a = start, b = finish
  while a != b {
    reach = @reaches[max(a, b) - 1]
    if a > b {
      outward.push(Step { reach: a - 1, to: reach.earlier, is_downstream: reach.flows_to_earlier })
      a = reach.earlier
    } else {
      inward.push(Step { reach: b - 1, to: b, is_downstream: not reach.flows_to_earlier })
      b = reach.earlier
    }
  }

  outward + inward.reversed()
}

pub fn System.meters(self, step: Step) -> Int { @reaches[step.reach].meters }

// Returns the hours that the steps take, as a numerator and a denominator. The speeds are in
// hundreds of meters an hour.
pub fn System.hours(
  self,
  steps: [Step],
  downstream: Int,
  upstream: Int,
  carrying: Int,
) -> (Int, Int) {
  denominator = 100 * downstream * upstream * carrying
  numerator = steps.sum(step => {
    carried = @reaches[step.reach].carried else 0
    speed = if step.is_downstream { downstream } else { upstream }
    carried * denominator / (100 * carrying)
      + (@meters(step) - carried) * denominator / (100 * speed)
  })

  (numerator, denominator)
}

pub type Hardest = rapid(reach: Int, class: Int) | portage(reach: Int, meters: Int)

// The worst rapid if it's class III or more, or else the longest portage, or else the worst rapid.
// Of equals, it's the one that the map lists first.
pub fn System.hardest(self, steps: [Step]) -> Hardest? {
  var worst_rapid: Hardest? = none, worst_class = 0
  var longest_portage: Hardest? = none, longest = 0
  for index in steps.map(step => step.reach).sorted() {
    if @reaches[index].class is some(class) and class > worst_class {
      (worst_rapid, worst_class) = (:rapid(index, class), class)
    }

    if @reaches[index].carried is some(carried) and carried > longest {
      (longest_portage, longest) = (:portage(index, carried), carried)
    }
  }

  if worst_class >= 3 { worst_rapid } else { longest_portage else worst_rapid }
}

// Lists the start, the campsites on the way and the finish, each with its distance from the start.
pub fn System.stops(self, start: Int, finish: Int) -> List<(Int, Int)> {
  var stops: List<(Int, Int)> = [(start, 0)], meters = 0
  for step in @walk(start, finish) {
    meters += @meters(step)
    if step.to == finish or @has_campsite[step.to] { stops.push((step.to, meters)) }
  }

  stops
}
