// A trip's campsites are found by climbing from each of its ends to their meeting.
part of chart

proof fn campsites_are_in_order(chart: Chart, steps: [Step]) {
  require every step in steps { chart.length(step.reach()) > 0 }

  spec found = chart.campsites_along(steps)
  claim chart.total(:meters, steps) >= 0
  claim every stop in found { 0 < stop.meters <= chart.total(:meters, steps) }
  claim every later in 0..found.size {
    every earlier in 0..later { found[earlier].meters < found[later].meters }
  }

  decreases steps.size

  if steps.size > 0 { campsites_are_in_order(chart, inner(steps)) }
}

// A climb ends at `ancestor`. `is_rootward` and `base` are as in a Leg.
pub spec data Climb { ancestor: Int, with_ancestor: Bool, is_rootward: Bool, base: Int }

pub spec fn Chart.climb(self, climb: Climb, from: Int, with_own: Bool) -> [Waypoint] {
  decreases from

  depth = @to_root(:meters, from)
  meters = if climb.is_rootward { climb.base - depth } else { climb.base + depth }
  is_taken = @is_campsite(from) and with_own and (from != climb.ancestor or climb.with_ancestor)
  own = if is_taken { [Waypoint { landing: @landing_at(from), meters }] } else { [] }
  own + if from > max(climb.ancestor, 0) { @climb(climb, @parent(from), true) } else { [] }
}

pub spec fn Chart.climb_from_start(self, start: Int, finish: Int) -> Climb {
  ancestor = @meeting(start, finish)
  base = @to_root(:meters, start)
  Climb { ancestor, with_ancestor: ancestor != finish, is_rootward: true, base }
}

pub spec fn Chart.climb_from_finish(self, start: Int, finish: Int) -> Climb {
  ancestor = @meeting(start, finish)
  base = @to_root(:meters, start) - 2 * @to_root(:meters, ancestor)
  Climb { ancestor, with_ancestor: false, is_rootward: false, base }
}

pub proof fn climbs_meet(chart: Chart, start: Int, finish: Int) {
  require start >= 0, finish >= 0

  spec meeting = chart.meeting(start, finish)
  claim chart.meeting(start, meeting) == meeting and chart.meeting(finish, meeting) == meeting
  claim chart.campsites_between(start, finish)
    == chart.climb(chart.climb_from_start(start, finish), start, false)
      + chart.climb(chart.climb_from_finish(start, finish), finish, false).reversed()

  meeting_is_ancestor(chart, start, finish)
  climbs_up(chart, chart.climb_from_start(start, finish), start, start)
  climbs_down(chart, chart.climb_from_finish(start, finish), start, finish, false)
}

proof fn meeting_is_ancestor(chart: Chart, a: Int, b: Int) {
  require a >= 0, b >= 0

  spec meeting = chart.meeting(a, b)
  claim chart.meeting(a, meeting) == meeting and chart.meeting(b, meeting) == meeting

  decreases a + b

  if a > b { meeting_is_ancestor(chart, chart.parent(a), b) }
  if a < b { meeting_is_ancestor(chart, a, chart.parent(b)) }
}

// The campsite that a walk from `start` would pass on going on from `at`, if there is one.
spec fn Chart.passing(self, start: Int, at: Int) -> [Waypoint] {
  here = Waypoint { landing: @landing_at(at), meters: @distance(start, at) }
  if at != start and @is_campsite(at) { [here] } else { [] }
}

proof fn one_step_more(chart: Chart, start: Int, at: Int, next: Int) {
  require start >= 0, at >= 0
  require chart.walk(start, next) == chart.walk(start, at) + [Step { from: at, to: next }]
  claim chart.campsites_between(start, next)
    == chart.campsites_between(start, at) + chart.passing(start, at)

  walk_is_direct(chart, start, at)
}

proof fn steps_up(chart: Chart, start: Int, at: Int) {
  require start >= 0, at > 0, chart.meeting(start, at) == at

  spec next = chart.parent(at)
  claim chart.meeting(start, next) == next
  claim chart.walk(start, next) == chart.walk(start, at) + [Step { from: at, to: next }]

  decreases start

  if start > at { steps_up(chart, chart.parent(start), at) }
}

proof fn steps_down(chart: Chart, start: Int, at: Int) {
  require start >= 0, at >= 0, chart.meeting(start, at) != at

  spec before = chart.parent(at)
  claim chart.meeting(start, before) == chart.meeting(start, at)
  claim chart.walk(start, at) == chart.walk(start, before) + [Step { from: before, to: at }]

  decreases start

  if start > at { steps_down(chart, chart.parent(start), at) }
}

proof fn climbs_up(chart: Chart, climb: Climb, start: Int, at: Int) {
  spec meeting = climb.ancestor

  require start >= 0, at >= 0, meeting >= 0
  require chart.meeting(start, at) == at, chart.meeting(at, meeting) == meeting
  require climb.is_rootward, climb.base == chart.to_root(:meters, start)

  claim chart.campsites_between(start, at) + chart.climb(climb, at, at != start)
    == chart.campsites_between(start, meeting)
      + if climb.with_ancestor { chart.passing(start, meeting) } else { [] }

  decreases at

  totals_meet(chart, :meters, start, at)
  if at > meeting {
    steps_up(chart, start, at)
    one_step_more(chart, start, at, chart.parent(at))
    climbs_up(chart, climb, start, chart.parent(at))
  }
}

proof fn climbs_down(chart: Chart, climb: Climb, start: Int, at: Int, with_own: Bool) {
  spec meeting = climb.ancestor

  require start >= 0, at >= 0, climb == chart.climb_from_finish(start, at)

  claim chart.campsites_between(start, meeting)
      + chart.passing(start, meeting)
      + chart.climb(climb, at, with_own).reversed()
    == chart.campsites_between(start, at)
      + if with_own or at == meeting { chart.passing(start, at) } else { [] }

  decreases at

  totals_meet(chart, :meters, start, at)
  if at > meeting {
    steps_down(chart, start, at)
    one_step_more(chart, start, chart.parent(at), at)
    climbs_down(chart, climb, start, chart.parent(at), true)
  }
}
