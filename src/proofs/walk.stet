// Lemmas about walks.
part of chart

// What a position has on its way to an ancestor, leaving out the ancestor's own.
pub spec fn Chart.climbed(self, measure: Measure, position: Int, ancestor: Int) -> Int {
  @to_root(measure, position) - @to_root(measure, ancestor)
}

pub proof fn totals_meet(chart: Chart, measure: Measure, start: Int, finish: Int) {
  require start >= 0, finish >= 0

  spec meeting = chart.meeting(start, finish)
  claim chart.total(measure, chart.walk(start, finish))
    == chart.climbed(measure, start, meeting) + chart.climbed(measure, finish, meeting)

  decreases start + finish

  if start > finish { totals_meet(chart, measure, chart.parent(start), finish) }
  if start < finish { totals_meet(chart, measure, start, chart.parent(finish)) }
}

pub proof fn reaches_meet(chart: Chart, start: Int, finish: Int) {
  require start >= 0, finish >= 0

  spec meeting = chart.meeting(start, finish)
  claim chart.walk(start, finish).size
    == chart.climbed(:reaches, start, meeting) + chart.climbed(:reaches, finish, meeting)

  decreases start + finish

  if start > finish { reaches_meet(chart, chart.parent(start), finish) }
  if start < finish { reaches_meet(chart, start, chart.parent(finish)) }
}

pub proof fn directions_meet(chart: Chart, start: Int, finish: Int) {
  require start >= 0, finish >= 0

  spec meeting = chart.meeting(start, finish)
  spec turned = chart.climbed(:backward_meters, finish, meeting)
    - chart.climbed(:backward_meters, start, meeting)
  claim chart.downstream(chart.walk(start, finish))
    == chart.climbed(:meters, start, meeting) + turned
  claim chart.upstream(chart.walk(start, finish))
    == chart.climbed(:meters, finish, meeting) - turned

  decreases start + finish

  if start > finish { directions_meet(chart, chart.parent(start), finish) }
  if start < finish { directions_meet(chart, start, chart.parent(finish)) }
}

// The meters that are covered in one way from a position to the root.
pub spec fn Chart.covered_to_root(self, way: Way, position: Int) -> Int {
  carried = @to_root(:carried, position)
  upstream = @to_root(:backward_meters, position) - @to_root(:backward_carried, position)
  match way {
    :downstream => @to_root(:meters, position) - carried - upstream
    :upstream => upstream
    :carrying => carried
  }
}

pub proof fn ways_meet(chart: Chart, start: Int, finish: Int) {
  require start >= 0, finish >= 0

  spec (steps, meeting) = (chart.walk(start, finish), chart.meeting(start, finish))
  spec shared =
    chart.covered_to_root(:downstream, meeting) + chart.covered_to_root(:upstream, meeting)
  claim chart.covered(:downstream, steps)
    == chart.covered_to_root(:downstream, start) + chart.covered_to_root(:upstream, finish) - shared
  claim chart.covered(:upstream, steps)
    == chart.covered_to_root(:upstream, start) + chart.covered_to_root(:downstream, finish) - shared
  claim chart.covered(:carrying, steps)
    == chart.climbed(:carried, start, meeting) + chart.climbed(:carried, finish, meeting)

  decreases start + finish

  if start > finish { ways_meet(chart, chart.parent(start), finish) }
  if start < finish { ways_meet(chart, start, chart.parent(finish)) }
}

proof fn arrivals_meet(chart: Chart, start: Int, finish: Int) {
  require start >= 0, finish >= 0

  spec meeting = chart.meeting(start, finish)
  claim chart.walk(start, finish).count(step => chart.is_campsite(step.to))
    == chart.climbed(:campsites, start, meeting)
      + chart.climbed(:campsites, finish, meeting)
      + Int(chart.is_campsite(meeting))
      - Int(chart.is_campsite(start))

  decreases start + finish

  if start > finish { arrivals_meet(chart, chart.parent(start), finish) }
  if start < finish { arrivals_meet(chart, start, chart.parent(finish)) }
}

pub proof fn campsites_meet(chart: Chart, start: Int, finish: Int) {
  require start >= 0, finish >= 0

  spec meeting = chart.meeting(start, finish)
  claim chart.campsite_count(chart.walk(start, finish))
    == chart.climbed(:campsites, start, meeting)
      + chart.climbed(:campsites, finish, meeting)
      + Int(chart.is_campsite(meeting))
      - Int(chart.is_campsite(start))
      - Int(chart.is_campsite(finish) and start != finish)

  arrivals_meet(chart, start, finish)
  walk_is_direct(chart, start, finish)
}

pub proof fn meeting_is_mutual(chart: Chart, grades: [Grade], a: Int, b: Int) {
  require a >= 0, b >= 0
  claim chart.meeting(a, b) == chart.meeting(b, a)
  claim chart.highest(grades, a, b) == chart.highest(grades, b, a)
  decreases a + b

  if a > b { meeting_is_mutual(chart, grades, chart.parent(a), b) }
  if a < b { meeting_is_mutual(chart, grades, a, chart.parent(b)) }
}

pub proof fn walk_reverses(chart: Chart, grades: [Grade], a: Int, b: Int) {
  require a >= 0, b >= 0

  spec (out, home) = (chart.walk(a, b), chart.walk(b, a))
  claim every measure: Measure { chart.total(measure, out) == chart.total(measure, home) } by {
    totals_meet(chart, measure, a, b)
    totals_meet(chart, measure, b, a)
  }

  claim out.size == home.size and chart.campsite_count(out) == chart.campsite_count(home)
  claim chart.downstream(out) == chart.upstream(home)
    and chart.upstream(out) == chart.downstream(home)
  claim chart.total(:meters, out) == chart.downstream(out) + chart.upstream(out)
  claim chart.highest(grades, a, b) == chart.highest(grades, b, a)

  meeting_is_mutual(chart, grades, a, b)
  totals_meet(chart, :meters, a, b)
  campsites_meet(chart, a, b)
  campsites_meet(chart, b, a)
  directions_meet(chart, a, b)
  directions_meet(chart, b, a)
}

proof fn highest_of_steps(chart: Chart, grades: [Grade], start: Int, finish: Int) {
  require start >= 0, finish >= 0

  spec (steps, highest) = (chart.walk(start, finish), chart.highest(grades, start, finish))
  claim every step in steps { chart.grade_at(grades, step.reach()) <= highest }
  claim highest == 0 or any step in steps { chart.grade_at(grades, step.reach()) == highest }

  decreases start + finish

  if start > finish { highest_of_steps(chart, grades, chart.parent(start), finish) }
  if start < finish { highest_of_steps(chart, grades, start, chart.parent(finish)) }
}

// A walk from `high` to an earlier landing follows its path as far as `low`.
pub proof fn follows_path(chart: Chart, grades: [Grade], high: Int, low: Int, other: Int) {
  require chart.is_sound(), 0 <= other <= low <= high < chart.size()
  require chart.head(chart.path_at(high)) <= low
  claim chart.meeting(high, other) == chart.meeting(low, other)
  claim chart.highest(grades, high, other)
    == max(chart.highest_after(grades, low, high), chart.highest(grades, low, other))
  decreases high

  chart.is_on_its_path(high)
  if low < high {
    chart.is_on_path(chart.path_at(high), high)
    follows_path(chart, grades, high - 1, low, other)
  }
}

// A walk from a later path to an earlier one leaves that path by its head.
pub proof fn leaves_path(chart: Chart, grades: [Grade], later: Int, other: Int) {
  require chart.is_sound(), 0 <= later < chart.size(), 0 <= other < chart.size()
  require chart.path_at(other) < chart.path_at(later)

  spec junction = chart.junction(chart.path_at(later))
  claim chart.meeting(later, other) == chart.meeting(junction, other)
  claim chart.highest(grades, later, other)
    == max(chart.highest_to_head(grades, later), chart.highest(grades, junction, other))

  chart.is_on_its_path(later)
  spec head = chart.head(chart.path_at(later))
  chart.is_on_path(chart.path_at(later), head)
  follows_path(chart, grades, later, head, other)
  highest_joins(chart, grades, head - 1, head, later)
}

proof fn highest_joins(chart: Chart, grades: [Grade], low: Int, middle: Int, high: Int) {
  require low <= middle <= high
  claim chart.highest_after(grades, low, high)
    == max(chart.highest_after(grades, low, middle), chart.highest_after(grades, middle, high))
  decreases high - middle

  if middle < high { highest_joins(chart, grades, low, middle, high - 1) }
}
