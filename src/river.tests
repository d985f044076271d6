import ./model { Shape, System }

// Builds a generated system, and tries a trip from each landing to a few others, and to itself.
fn each_trip(system: System, check: fn(River, Int, Int)) {
  river = River.new(survey.parse(system.map()))
  count = system.has_campsite.size
  for start in 0..count {
    for finish in [start, 0, (start * 7 + 3) % count] { check(river, start, finish) }
  }
}

fn River.landing(self, number: Int) -> LandingId {
  @names.find("L{number}") else panic("the model names every landing")
}

fn River.name(self, landing: LandingId) -> Text { @names.list.text(landing).utf8_lossy() }

fn River.trip(self, start: Int, finish: Int) -> Summary {
  (from, to) = (@position(@landing(start)), @position(@landing(finish)))
  @summary(from, to, @search(from, to))
}

fn River.described(self, grade: Grade) -> Text? {
  if grade == 0 { return none }
  located = @obstacles.items[grade]
  label = @obstacles.labels.text(located.kind).utf8_lossy()
  "{label}{@name(located.upper)} and {@name(located.lower)}"
}

test "a summary is what walking every reach gives" (shape: Shape, size: u8, seed: Int) {
  system = model.generate(shape, Int(size) + 1, seed)
  each_trip(system, (river, start, finish) => {
    steps = system.walk(start, finish)
    reaches = steps.map(step => system.reaches[step.reach])
    summary = river.trip(start, finish)
    expect summary == Summary {
      distance: reaches.sum(reach => reach.meters),
      downstream: steps.filter(step => step.is_downstream).sum(step => system.meters(step)),
      upstream: steps.filter(step => not step.is_downstream).sum(step => system.meters(step)),
      reaches: reaches.size,
      rapids: reaches.count(reach => reach.class is not none),
      portages: reaches.count(reach => reach.carried is not none),
      carried: reaches.sum(reach => reach.carried else 0),
      campsites: steps.count(step => step.to != finish and system.has_campsite[step.to]),
      hardest: summary.hardest,
    }

    expect river.described(summary.hardest) == system.hardest(steps).map(hardest => {
      (reach, what) = match hardest {
        :rapid(at, class) => (at, "class {["I", "II", "III", "IV", "V", "VI"][class - 1]} rapid")
        :portage(at, meters) => (at, "0.00{meters} km portage")
      }

      (upper, lower) = system.ends(reach)
      "{what} between L{upper} and L{lower}"
    })
  })
}

test "reversing a trip only swaps upstream and downstream" (shape: Shape, size: u8, seed: Int) {
  each_trip(model.generate(shape, Int(size) + 1, seed), (river, start, finish) => {
    there = river.trip(start, finish)
    back = river.trip(finish, start)
    expect back == Summary { ..there, downstream: there.upstream, upstream: there.downstream }
  })
}

test "totals can be larger than any one reach may be" {
  river = River.new(survey.parse("L0 > L1, 4294967 km\nL1 > L2, 4294967 km\nL3 > L2, 1 m"))
  summary = river.trip(0, 3)
  expect summary.downstream == 8_589_934_000 and summary.upstream == 1
}

test "a trip's stops are the ones that walking it passes" (shape: Shape, size: u8, seed: Int) {
  system = model.generate(shape, Int(size) + 1, seed)
  each_trip(system, (river, start, finish) => {
    (from, to) = (river.landing(start), river.landing(finish))
    stops = river.stops(from, to, river.search(river.position(from), river.position(to)).meeting())
    found = List.filled_by(stops.last() + 1, number => stops.get(number))
    expect found.map(stop => (stop.landing, stop.meters))
      == system.stops(start, finish).map(((landing, meters)) => (river.landing(landing), meters))
  })
}

fn River.trip_time(self, start: Int, finish: Int, pace: Pace) -> Ticks {
  @time(@position(@landing(start)), @position(@landing(finish)), pace)
}

test "a time is exactly what walking every reach gives, and the same back with swapped speeds" (
  shape: Shape,
  size: u8,
  seed: Int,
  pace: Pace,
) {
  system = model.generate(shape, Int(size) + 1, seed)
  swapped = Pace { ..pace, downstream: pace.upstream, upstream: pace.downstream }
  each_trip(system, (river, start, finish) => {
    (numerator, denominator) =
      system.hours(system.walk(start, finish), pace.downstream, pace.upstream, pace.carrying)
    time = river.trip_time(start, finish, pace)
    expect time * denominator == i128(numerator) * 60 * pace.ticks_per_minute()
    expect river.trip_time(finish, start, swapped) == time
  })
}

test "a time can be more ticks than an Int holds" {
  var map = ""
  for n in 0..10_000 { map.add("L{n} > L{n + 1}, 4294967 km\n") }
  pace = Pace { downstream: 1, upstream: 300, carrying: 300 }
  time = River.new(survey.parse(map)).trip_time(0, 10_000, pace)
  expect time > Int.max_value() and pace.minutes(time) == 10_000 * 42_949_670 * 60
}

test "the time between two stops is that of the trip between them" (
  shape: Shape,
  size: u8,
  seed: Int,
  pace: Pace,
) {
  system = model.generate(shape, Int(size) + 1, seed)
  each_trip(system, (river, start, finish) => {
    walked = system.stops(start, finish)
    found = river.timed_stops(river.landing(start), river.landing(finish), pace)
    expect found.map(stop => (stop.landing, stop.meters))
      == walked.map(((landing, meters)) => (river.landing(landing), meters))
    expect found[0].time == 0
    for i in 1..found.size {
      expect found[i].time - found[i - 1].time
        == river.trip_time(walked[i - 1].0, walked[i].0, pace)
    }
  })
}
