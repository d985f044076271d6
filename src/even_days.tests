// At this pace a minute is 5 ticks, so that days of exactly the limit are common.
const pace = Pace { downstream: 1, upstream: 1, carrying: 1 }

// Each stretch has its meters and its ticks.
fn stops_of(stretches: [(Int, Int)]) -> List<TimedStop> {
  List.filled_by(stretches.size + 1, number => TimedStop {
    landing: u32(number),
    meters: stretches[..number].sum(stretch => stretch.0),
    time: stretches[..number].sum(stretch => stretch.1),
  })
}

test "the days are evened out in time, even if the limit is a length" {
  stops = stops_of([(1, 9), (1, 1), (1, 1), (1, 1)])
  expect plan(stops, pace, :length(3)) == :days([0, 1, 4])
}

test "a day that isn't the longest still goes as far as it can" {
  stops = stops_of([(1, 25), (1, 10), (1, 5), (1, 5), (1, 5), (1, 5), (1, 5)])
  expect plan(stops, pace, :time(6)) == :days([0, 1, 5, 7])
}

test "a day may take exactly the limit, but not a tick more" {
  expect plan(stops_of([(1, 2), (1, 3)]), pace, :time(1)) == :days([0, 2])
  expect plan(stops_of([(1, 3), (1, 3)]), pace, :time(1)) == :days([0, 1, 2])
  expect plan(stops_of([(1, 6), (1, 5), (1, 6)]), pace, :time(1)) == :too_far([0, 2])
}

test "a trip that goes nowhere has no days" {
  expect plan(stops_of([]), pace, :time(1)) == :days([0])
}

type Small = Int where 1 <= it <= 9
type Stretches = List<(Small, Small)> where 1 <= it.size <= 10

test "a plan is the best of every choice of campsites, or else names every gap" (
  drawn: Stretches,
  size: Small,
  is_time: Bool,
) {
  stretches = drawn.map(((meters, time)) => (Int(meters), Int(time)))
  stops = stops_of(stretches)
  most = if is_time { 5 * size } else { 3 * size }
  amounts = stretches.map(((meters, time)) => if is_time { time } else { meters })

  // The least of these has the fewest days, the quickest longest day and the farthest nights.
  var ranked = List<(Int, Int, List<Int>)>()
  for choice in 0..1 << (stretches.size - 1) {
    ends = List
      .filled_by(stops.size, number => number)
      .filter(
        number => number == 0 or number == stretches.size or (choice >> (number - 1)) & 1 == 1
      )
    days = List.filled_by(ends.size - 1, day => (ends[day], ends[day + 1]))
    if days.any(((from, to)) => amounts[from..to].sum() > most) { continue }
    longest = try days.map(((from, to)) => stretches[from..to].sum(stretch => stretch.1)).max()
    ranked.push((days.size, longest, ends.map(number => -number)))
  }

  match plan(stops, pace, if is_time { :time(size) } else { :length(u32(most)) }) {
    :days(ends) => expect ends.map(number => -number) == (try ranked.sorted().first()).2
    :too_far(named) => {
      expect ranked.is_empty()
      expect named.map(number => Int(number))
        == List.filled_by(amounts.size, number => number).filter(number => amounts[number] > most)
    }
  }
}
