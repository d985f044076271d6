// At this pace a minute is 5 ticks, so that days of exactly the limit are common.
const pace = Pace { downstream: 1, upstream: 1, carrying: 1 }

// Each stretch has its meters and its ticks.
fn stops_of(stretches: [(Int, Int)]) -> List<TimedStop> {
  List.filled_by(stretches.size + 1, number => TimedStop {
    landing: u32(number),
    meters: stretches[..number].sum(stretch => stretch.0),
    time: stretches[..number].sum(stretch => stretch.1),
  })
}

test "the days are evened out in time, even if the limit is a length" {
  stops = stops_of([(1, 9), (1, 1), (1, 1), (1, 1)])
  expect plan(stops, pace, Limits<Limit> { day: :length(3) }) == :days([0, 1, 4])
}

test "a day that isn't the longest still goes as far as it can" {
  stops = stops_of([(1, 25), (1, 10), (1, 5), (1, 5), (1, 5), (1, 5), (1, 5)])
  expect plan(stops, pace, Limits<Limit> { day: :time(6) }) == :days([0, 1, 5, 7])
}

test "a day may take exactly the limit, but not a tick more" {
  expect plan(stops_of([(1, 2), (1, 3)]), pace, Limits<Limit> { day: :time(1) }) == :days([0, 2])
  expect plan(stops_of([(1, 3), (1, 3)]), pace, Limits<Limit> { day: :time(1) }) == :days([0, 1, 2])
  expect plan(stops_of([(1, 6), (1, 5), (1, 6)]), pace, Limits<Limit> { day: :time(1) })
    == :too_far([0, 2])
}

test "the later days are evened out around a short first one" {
  stops = stops_of([(1, 5), (1, 5), (1, 5), (1, 5), (1, 5)])
  expect plan(stops, pace, Limits<Limit> { day: :time(4), first: :length(1) }) == :days([0, 1, 5])
  expect plan(stops, pace, Limits<Limit> { day: :time(3), first: :time(1) }) == :days([0, 1, 3, 5])
}

test "a looser first limit doesn't get day 1 past a stretch that's too long" {
  limits = Limits<Limit> { day: :time(1), first: :time(2) }
  expect plan(stops_of([(1, 4), (1, 6), (1, 5)]), pace, limits) == :too_far([1])
  expect plan(stops_of([(1, 4), (1, 6), (1, 6)]), pace, limits) == :too_far([1, 2])
  expect plan(stops_of([(1, 5), (1, 6), (1, 5)]), pace, limits) == :too_far([1])
}

test "a trip that goes nowhere has no days" {
  expect plan(stops_of([]), pace, Limits<Limit> { day: :time(1) }) == :days([0])
}

type Small = Int where 1 <= it <= 9
type Stretches = List<(Small, Small)> where 1 <= it.size <= 10

fn limit_of(size: Small, is_time: Bool) -> Limit {
  if is_time { :time(size) } else { :length(u32(3 * size)) }
}

fn fits(stretches: [(Int, Int)], limit: Limit) -> Bool {
  match limit {
    :length(meters) => stretches.sum(stretch => stretch.0) <= meters
    :time(minutes) => stretches.sum(stretch => stretch.1) <= 5 * minutes
  }
}

test "a plan is the best of every choice of campsites, or else names every gap" (
  drawn: Stretches,
  size: Small,
  is_time: Bool,
  drawn_first: (Small, Bool)?,
) {
  stretches = drawn.map(((meters, time)) => (Int(meters), Int(time)))
  stops = stops_of(stretches)
  day = limit_of(size, is_time)
  own_first = drawn_first.map(drawn_limit => limit_of(drawn_limit.0, drawn_limit.1))
  first = own_first else day

  // The least of these has the fewest days, the quickest longest day and the farthest nights.
  var ranked = List<(Int, Int, List<Int>)>()
  for choice in 0..1 << (stretches.size - 1) {
    ends = List
      .filled_by(stops.size, number => number)
      .filter(
        number => number == 0 or number == stretches.size or (choice >> (number - 1)) & 1 == 1
      )
    days = List.filled_by(ends.size - 1, k => (ends[k], ends[k + 1]))
    if days.any(((from, to)) => not fits(stretches[from..to], day)) { continue }
    if not fits(stretches[..ends[1]], first) { continue }

    longest = try days.map(((from, to)) => stretches[from..to].sum(stretch => stretch.1)).max()
    ranked.push((days.size, longest, ends.map(number => -number)))
  }

  match plan(stops, pace, Limits { day, first: own_first }) {
    :days(ends) => expect ends.map(number => -number) == (try ranked.sorted().first()).2
    :too_far(named) => {
      expect ranked.is_empty()
      expect named.map(number => Int(number))
        == List.filled_by(stretches.size, number => number).filter(number => {
          not fits([stretches[number]], day) or (number == 0 and not fits([stretches[0]], first))
        })
    }
  }
}
