// Lemmas about walks.
part of chart

// What a position has on its way to an ancestor, leaving out the ancestor's own.
pub spec fn Chart.climbed(self, measure: Measure, position: Int, ancestor: Int) -> Int {
  @to_root(measure, position) - @to_root(measure, ancestor)
}

pub proof fn totals_meet(chart: Chart, measure: Measure, start: Int, finish: Int) {
  require start >= 0, finish >= 0

  spec meeting = chart.meeting(start, finish)
  claim chart.total(measure, chart.walk(start, finish))
    == chart.climbed(measure, start, meeting) + chart.climbed(measure, finish, meeting)

  decreases start + finish

  if start > finish { totals_meet(chart, measure, chart.parent(start), finish) }
  if start < finish { totals_meet(chart, measure, start, chart.parent(finish)) }
}

pub proof fn directions_meet(chart: Chart, start: Int, finish: Int) {
  require start >= 0, finish >= 0

  spec meeting = chart.meeting(start, finish)
  spec turned = chart.climbed(:backward_meters, finish, meeting)
    - chart.climbed(:backward_meters, start, meeting)
  claim chart.downstream(chart.walk(start, finish))
    == chart.climbed(:meters, start, meeting) + turned
  claim chart.upstream(chart.walk(start, finish))
    == chart.climbed(:meters, finish, meeting) - turned

  decreases start + finish

  if start > finish { directions_meet(chart, chart.parent(start), finish) }
  if start < finish { directions_meet(chart, start, chart.parent(finish)) }
}

proof fn arrivals_meet(chart: Chart, start: Int, finish: Int) {
  require start >= 0, finish >= 0

  spec meeting = chart.meeting(start, finish)
  claim chart.walk(start, finish).count(step => chart.is_campsite(step.to))
    == chart.climbed(:campsites, start, meeting)
      + chart.climbed(:campsites, finish, meeting)
      + Int(chart.is_campsite(meeting))
      - Int(chart.is_campsite(start))

  decreases start + finish

  if start > finish { arrivals_meet(chart, chart.parent(start), finish) }
  if start < finish { arrivals_meet(chart, start, chart.parent(finish)) }
}

pub proof fn campsites_meet(chart: Chart, start: Int, finish: Int) {
  require start >= 0, finish >= 0

  spec meeting = chart.meeting(start, finish)
  claim chart.campsite_count(chart.walk(start, finish))
    == chart.climbed(:campsites, start, meeting)
      + chart.climbed(:campsites, finish, meeting)
      + Int(chart.is_campsite(meeting))
      - Int(chart.is_campsite(start))
      - Int(chart.is_campsite(finish) and start != finish)

  arrivals_meet(chart, start, finish)
  walk_is_direct(chart, start, finish)
}

pub proof fn meeting_is_mutual(chart: Chart, a: Int, b: Int) {
  require a >= 0, b >= 0
  claim chart.meeting(a, b) == chart.meeting(b, a)
  decreases a + b

  if a > b { meeting_is_mutual(chart, chart.parent(a), b) }
  if a < b { meeting_is_mutual(chart, a, chart.parent(b)) }
}
