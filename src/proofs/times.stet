// Why the time from one of a trip's stops to a later one is the difference of their own times.
part of chart

// The walk from `start` to `finish` goes by way of `middle`.
spec fn Chart.is_between(self, start: Int, middle: Int, finish: Int) -> Bool {
  @walk(start, finish) == @walk(start, middle) + @walk(middle, finish)
}

proof fn walk_splits(chart: Chart, start: Int, finish: Int, step: Int) {
  spec steps = chart.walk(start, finish)

  require start >= 0, finish >= 0, 0 <= step < steps.size

  spec middle = steps[step].to
  claim 0 <= middle <= max(start, finish)
  claim chart.walk(start, middle) == steps[..step + 1]
    and chart.walk(middle, finish) == steps[step + 1..]

  decreases start + finish

  if start > finish and step > 0 { walk_splits(chart, chart.parent(start), finish, step - 1) }
  if start < finish and step < steps.size - 1 {
    walk_splits(chart, start, chart.parent(finish), step)
  }
}

proof fn stays_between(chart: Chart, start: Int, first: Int, second: Int, finish: Int) {
  require start >= 0, first >= 0, finish >= 0
  require chart.is_between(start, first, second), chart.is_between(start, second, finish)
  claim chart.is_between(start, first, finish)

  walk_is_direct(chart, start, first)
  if start != first {
    walk_splits(chart, start, finish, chart.walk(start, first).size - 1)
  }
}

// A walk from `start` to `finish` passes each of these in turn.
spec fn Chart.passes(self, start: Int, stops: [Waypoint], finish: Int) -> Bool {
  every later, stop in stops {
    0 <= stop.landing < @size()
      and @is_between(start, @position(stop.landing), finish)
      and every earlier in 0..later {
        @is_between(start, @position(stops[earlier].landing), @position(stop.landing))
      }
  }
}

proof fn campsites_are_passed(chart: Chart, start: Int, finish: Int) {
  require chart.is_sound(), 0 <= start < chart.size(), 0 <= finish < chart.size()

  spec steps = chart.walk(start, finish)
  claim chart.passes(start, chart.campsites_between(start, finish), finish)

  decreases steps.size

  if steps.size > 1 {
    spec before = steps[steps.size - 2].to
    walk_splits(chart, start, finish, steps.size - 2)
    campsites_are_passed(chart, start, before)
    chart.landings_are_placed()
    spec found = chart.campsites_between(start, finish)
    prove every stop in found {
      chart.is_between(start, chart.position(stop.landing), finish)
    } by {
      stays_between(chart, start, chart.position(stop.landing), before, finish)
    }
  }
}

proof fn times_add_up(chart: Chart, pace: Pace, start: Int, middle: Int, finish: Int) {
  require chart.is_sound(), chart.is_between(start, middle, finish)
  require 0 <= middle < chart.size(), 0 <= finish < chart.size()
  claim chart.time(pace, start, finish)
    == chart.time(pace, start, middle) + chart.time(pace, middle, finish)
  claim chart.time(pace, middle, finish) >= 0

  spec steps = chart.walk(middle, finish)
  prove every step in steps {
    0 <= chart.carried(step.reach()) <= chart.length(step.reach())
  } by {
    portage_fits(chart, step.reach())
  }

  prove chart.covered(:downstream, steps) >= 0
  prove chart.covered(:upstream, steps) >= 0
  prove chart.covered(:carrying, steps) >= 0
}

proof fn portage_fits(chart: Chart, reach: Int) {
  require chart.is_sound(), reach > 0
  claim 0 <= chart.carried(reach) <= chart.length(reach)
}
