// What a trip is: a walk from one landing to another, a reach at a time.
part of chart

pub spec data Step { from: Int, to: Int }

pub spec fn Step.reach(self) -> Int { max(@from, @to) }

// A landing comes after its parent, so the later of two has to be joined through its own.
pub spec fn Chart.walk(self, start: Int, finish: Int) -> [Step] {
  decreases start + finish

  if start == finish or min(start, finish) < 0 { return [] }
  if start > finish {
    [Step { from: start, to: @parent(start) }] + @walk(@parent(start), finish)
  } else {
    @walk(start, @parent(finish)) + [Step { from: @parent(finish), to: finish }]
  }
}

// Where that walk stops going toward the root.
pub spec fn Chart.meeting(self, start: Int, finish: Int) -> Int {
  claim if min(start, finish) >= 0 { 0 <= result <= min(start, finish) }
  decreases start + finish

  if start == finish or min(start, finish) < 0 { return start }
  if start > finish { @meeting(@parent(start), finish) } else { @meeting(start, @parent(finish)) }
}

pub spec fn Chart.total(self, measure: Measure, steps: [Step]) -> Int {
  steps.sum(step => @amount(measure, step.reach()))
}

pub spec fn Chart.goes_downstream(self, step: Step) -> Bool {
  (step.from > step.to) != @is_backward(step.reach())
}

pub spec fn Chart.downstream(self, steps: [Step]) -> Int {
  steps.sum(step => if @goes_downstream(step) { @length(step.reach()) } else { 0 })
}

pub spec fn Chart.upstream(self, steps: [Step]) -> Int {
  steps.sum(step => if @goes_downstream(step) { 0 } else { @length(step.reach()) })
}

// A portage is carried, and the rest of its reach is paddled the way that it's traveled.
pub spec fn Chart.covers(self, way: Way, step: Step) -> Int {
  carried = @carried(step.reach())
  match way {
    :downstream => if @goes_downstream(step) { @length(step.reach()) - carried } else { 0 }
    :upstream => if @goes_downstream(step) { 0 } else { @length(step.reach()) - carried }
    :carrying => carried
  }
}

pub spec fn Chart.covered(self, way: Way, steps: [Step]) -> Int {
  steps.sum(step => @covers(way, step))
}

// How many ticks the walk between two landings takes.
pub spec fn Chart.time(self, pace: Pace, start: Int, finish: Int) -> Int {
  opaque
  steps = @walk(start, finish)
  @covered(:downstream, steps) * pace.ticks_per_meter(:downstream)
    + @covered(:upstream, steps) * pace.ticks_per_meter(:upstream)
    + @covered(:carrying, steps) * pace.ticks_per_meter(:carrying)
}

// Going back, with the downstream and upstream speeds swapped, takes exactly as long.
pub proof fn time_reverses(chart: Chart, pace: Pace, a: Int, b: Int) {
  require a >= 0, b >= 0

  spec swapped = Pace { ..pace, downstream: pace.upstream, upstream: pace.downstream }
  claim chart.time(swapped, b, a) == chart.time(pace, a, b)
  claim swapped.ticks_per_minute() == pace.ticks_per_minute()

  meeting_is_mutual(chart, [], a, b)
  ways_meet(chart, a, b)
  ways_meet(chart, b, a)
}

// The steps that end between a trip's two ends.
pub spec fn inner(steps: [Step]) -> [Step] { steps[..max(steps.size - 1, 0)] }

pub spec fn Chart.campsite_count(self, steps: [Step]) -> Int {
  inner(steps).count(step => @is_campsite(step.to))
}

// `grades` has the grade of each of the map's obstacles. This is 0 for a reach that has none.
pub spec fn Chart.grade_at(self, grades: [Grade], reach: Int) -> Int {
  claim result >= 0

  rapid = grades.get(@obstacle_at(reach, true) else -1) else 0
  portage = grades.get(@obstacle_at(reach, false) else -1) else 0
  max(rapid, portage)
}

// The highest grade on the walk between two landings. See `highest_is_on_walk`.
pub spec fn Chart.highest(self, grades: [Grade], start: Int, finish: Int) -> Int {
  claim result >= 0
  decreases start + finish

  if start == finish or min(start, finish) < 0 { return 0 }
  if start > finish {
    max(@grade_at(grades, start), @highest(grades, @parent(start), finish))
  } else {
    max(@grade_at(grades, finish), @highest(grades, start, @parent(finish)))
  }
}

pub spec fn takes_reach(steps: [Step], reach: Int) -> Bool {
  any step in steps { step.reach() == reach }
}

pub proof fn highest_is_on_walk(chart: Chart, grades: [Grade], start: Int, finish: Int) {
  require chart.is_sound(), grades.size == chart.obstacles.items.size, start >= 0, finish >= 0

  spec (steps, highest) = (chart.walk(start, finish), chart.highest(grades, start, finish))
  claim every index, item in chart.obstacles.items {
    if takes_reach(steps, chart.reach_of(item)) { grades[index] <= highest }
  } by {
    chart.obstacle_is_found(index)
  }

  claim highest == 0 or any index, item in chart.obstacles.items {
    takes_reach(steps, chart.reach_of(item)) and grades[index] == highest
  }

  highest_of_steps(chart, grades, start, finish)
}

// A landing on a trip, and how far it is from the start.
pub spec data Waypoint { landing: Int, meters: Int }

// The campsites that the steps arrive at, in order.
pub spec fn Chart.campsites_along(self, steps: [Step]) -> [Waypoint] {
  last = steps.last() else return []
  here = Waypoint { landing: @landing_at(last.to), meters: @total(:meters, steps) }
  @campsites_along(inner(steps)) + if @is_campsite(last.to) { [here] } else { [] }
}

pub spec fn Chart.campsites_between(self, start: Int, finish: Int) -> [Waypoint] {
  @campsites_along(inner(@walk(start, finish)))
}

pub spec fn Chart.distance(self, start: Int, finish: Int) -> Int {
  @total(:meters, @walk(start, finish))
}

// Where a day can begin or end, on the trip between two landings that are given by their ids.
pub spec fn Chart.stops(self, start: Int, finish: Int) -> [Waypoint] {
  opaque
  (from, to) = (@position(start), @position(finish))
  from_end_to_end(start, @campsites_between(from, to), finish, @distance(from, to))
}

pub spec fn from_end_to_end(
  start: Int,
  campsites: [Waypoint],
  finish: Int,
  meters: Int,
) -> [Waypoint] {
  first = Waypoint { landing: start, meters: 0 }
  if start == finish {
    [first]
  } else {
    [first] + campsites + [Waypoint { landing: finish, meters }]
  }
}

pub spec fn are_in_order(stops: [Waypoint]) -> Bool {
  stops.size > 0 and stops[0].meters == 0 and every later in 0..stops.size {
    every earlier in 0..later { stops[earlier].meters < stops[later].meters }
  }
}

pub proof fn stops_are_in_order(chart: Chart, start: Int, finish: Int) {
  require chart.is_sound(), 0 <= start < chart.size(), 0 <= finish < chart.size()

  spec (from, to) = (chart.position(start), chart.position(finish))
  claim are_in_order(chart.stops(start, finish))
  claim (chart.distance(from, to) == 0) == (start == finish)
  claim every stop in chart.campsites_between(from, to) {
    0 < stop.meters < chart.distance(from, to)
  }

  chart.landings_are_placed()
  walk_is_direct(chart, from, to)
  spec steps = chart.walk(from, to)
  campsites_are_in_order(chart, inner(steps))
  prove start == finish or chart.total(:meters, inner(steps)) < chart.distance(from, to)
}

// The time to a stop is the time to any earlier one, and then that of the walk between the two.
pub proof fn stop_times_add_up(
  chart: Chart,
  pace: Pace,
  start: Int,
  finish: Int,
  earlier: Int,
  later: Int,
) {
  spec stops = chart.stops(start, finish)

  require chart.is_sound(), 0 <= start < chart.size(), 0 <= finish < chart.size()
  require 0 <= earlier < later < stops.size

  spec from = chart.position(start)
  spec (first, second) =
    (chart.position(stops[earlier].landing), chart.position(stops[later].landing))
  claim chart.time(pace, from, second)
    == chart.time(pace, from, first) + chart.time(pace, first, second)
  claim chart.time(pace, first, second) >= 0

  campsites_are_passed(chart, from, chart.position(finish))
  times_add_up(chart, pace, from, first, second)
}

// A walk really goes from its start to its finish along reaches, and takes none of them twice.
pub proof fn walk_is_direct(chart: Chart, start: Int, finish: Int) {
  require start >= 0, finish >= 0

  spec steps = chart.walk(start, finish)
  claim if start == finish {
    steps.size == 0
  } else {
    steps.size > 0 and steps[0].from == start and steps[steps.size - 1].to == finish
  }

  claim every i in 1..steps.size { steps[i].from == steps[i - 1].to }
  claim every step in steps {
    0 < step.reach() <= max(start, finish) and min(step.from, step.to) == chart.parent(step.reach())
  }

  claim steps.all_distinct(step => step.reach())

  decreases start + finish

  if start > finish { walk_is_direct(chart, chart.parent(start), finish) }
  if start < finish { walk_is_direct(chart, start, chart.parent(finish)) }
}
