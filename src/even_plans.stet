// The rules for a plan at a pace.
import ./chart as charts { Chart }
import ./paces { Limit, Limits, Pace }
import ./stops { TimedStop }

// These are the stops of the trip between two landings, each with the time of the walk to it.
pub spec fn are_timed(
  chart: Chart,
  start: Int,
  finish: Int,
  pace: Pace,
  stops: [TimedStop],
) -> Bool {
  opaque
  walked = chart.stops(start, finish)
  0 <= min(start, finish)
    and max(start, finish) < chart.size()
    and stops.size == walked.size
    and every number, stop in stops {
      stop.landing == walked[number].landing
        and stop.meters == walked[number].meters
        and stop.time == chart.time(pace, chart.position(start), chart.position(stop.landing))
    }
}

// The rules below go by the difference of two stops' times, which is that of the walk between them.
pub proof fn differences_are_true(
  chart: Chart,
  start: Int,
  finish: Int,
  pace: Pace,
  stops: [TimedStop],
) {
  require chart.is_sound(), are_timed(chart, start, finish, pace, stops)
  claim every later, to in stops {
    every earlier in 0..later {
      from = stops[earlier]
      0
        <= to.time - from.time
        == chart.time(pace, chart.position(from.landing), chart.position(to.landing))
    }
  } by {
    charts.stop_times_add_up(chart, pace, start, finish, earlier, later)
  }

  claim are_in_order(stops)

  charts.stops_are_in_order(chart, start, finish)
  unfold chart.time(pace, chart.position(start), chart.position(start))
}

pub spec fn is_within(pace: Pace, limit: Limit, from: TimedStop, to: TimedStop) -> Bool {
  match limit {
    :length(meters) => to.meters - from.meters <= meters
    :time(minutes) => to.time - from.time <= minutes * pace.ticks_per_minute()
  }
}

// Whether a day between two stops keeps to its limits. Only day 1 begins at stop 0.
pub spec fn is_allowed(
  stops: [TimedStop],
  pace: Pace,
  limits: Limits<Limit>,
  from: Int,
  to: Int,
) -> Bool {
  0 <= from <= to < stops.size
    and is_within(pace, limits.day, stops[from], stops[to])
    and if from == 0 and limits.first is some(first) { is_within(pace, first, stops[0], stops[to]) }
}

// `ends` has the numbers of the start, and of the stop where each day ends. Each day goes forward
// and keeps to its limits.
pub spec fn are_days(stops: [TimedStop], pace: Pace, limits: Limits<Limit>, ends: [Size]) -> Bool {
  ends.first() == 0 and (every end in ends { end < stops.size }) and every day in 1..ends.size {
    ends[day - 1] < ends[day] and is_allowed(stops, pace, limits, ends[day - 1], ends[day])
  }
}

pub spec fn is_way(stops: [TimedStop], pace: Pace, limits: Limits<Limit>, ends: [Size]) -> Bool {
  are_days(stops, pace, limits, ends) and ends.last() == stops.size - 1
}

pub spec fn day_time(stops: [TimedStop], ends: [Size], day: Int) -> Int {
  if not 0 < day < ends.size or max(ends[day - 1], ends[day]) >= stops.size { return 0 }
  stops[ends[day]].time - stops[ends[day - 1]].time
}

// The time of the longest day.
pub spec fn longest(stops: [TimedStop], ends: [Size]) -> Int {
  claim result >= 0 and every day in 1..ends.size { day_time(stops, ends, day) <= result }
  claim result == 0 or any day in 1..ends.size { day_time(stops, ends, day) == result }

  if ends.size < 2 { return 0 }
  max(longest(stops, ends[..ends.size - 1]), day_time(stops, ends, ends.size - 1))
}

// A plan has fewer days than its rival, or else a quicker longest day, or else every one of its
// nights is at least as far along.
pub spec fn is_as_good(stops: [TimedStop], ends: [Size], rival: [Size]) -> Bool {
  if ends.size != rival.size { return ends.size < rival.size }
  if longest(stops, ends) != longest(stops, rival) {
    return longest(stops, ends) < longest(stops, rival)
  }

  every night, end in ends { end >= rival[night] }
}

pub spec fn is_best(stops: [TimedStop], pace: Pace, limits: Limits<Limit>, ends: [Size]) -> Bool {
  is_way(stops, pace, limits, ends) and every rival: List<Size> {
    if is_way(stops, pace, limits, rival) { is_as_good(stops, ends, rival) }
  }
}

// Whether it's too far from a stop to the next.
pub spec fn is_gap(stops: [TimedStop], pace: Pace, limits: Limits<Limit>, number: Int) -> Bool {
  0 <= number < stops.size - 1 and not is_allowed(stops, pace, limits, number, number + 1)
}

// There's no way to keep to the limits, and the gaps that are named are all of them, in order.
pub spec fn is_refusal(
  stops: [TimedStop],
  pace: Pace,
  limits: Limits<Limit>,
  named: [Size],
) -> Bool {
  (every rival: List<Size> { not is_way(stops, pace, limits, rival) })
    and named.size > 0
    and named == range_list(0, stops.size - 1).filter(number => is_gap(stops, pace, limits, number))
}

pub spec fn are_in_order(stops: [TimedStop]) -> Bool {
  stops.size > 0 and stops[0].time == 0 and every later in 0..stops.size {
    every earlier in 0..later {
      stops[earlier].meters <= stops[later].meters and stops[earlier].time <= stops[later].time
    }
  }
}

// The rest is why going as far as each day can, within some time `most`, finds the best plan.

pub spec fn is_in_reach(
  stops: [TimedStop],
  pace: Pace,
  limits: Limits<Limit>,
  most: Int,
  from: Int,
  to: Int,
) -> Bool {
  is_allowed(stops, pace, limits, from, to) and stops[to].time - stops[from].time <= most
}

pub spec fn are_farthest(
  stops: [TimedStop],
  pace: Pace,
  limits: Limits<Limit>,
  most: Int,
  ends: [Size],
) -> Bool {
  are_days(stops, pace, limits, ends) and every day in 1..ends.size {
    is_in_reach(stops, pace, limits, most, ends[day - 1], ends[day])
      and not is_in_reach(stops, pace, limits, most, ends[day - 1], ends[day] + 1)
  }
}

// No way that keeps its days to `most` has `size` ends or fewer.
pub spec fn is_too_little(
  stops: [TimedStop],
  pace: Pace,
  limits: Limits<Limit>,
  most: Int,
  size: Int,
) -> Bool {
  every rival: List<Size> {
    if is_way(stops, pace, limits, rival) and longest(stops, rival) <= most { rival.size > size }
  }
}

pub proof fn stays_ahead(
  stops: [TimedStop],
  pace: Pace,
  limits: Limits<Limit>,
  most: Int,
  ends: [Size],
  rival: [Size],
  day: Int,
) {
  require are_in_order(stops), are_farthest(stops, pace, limits, most, ends)
  require are_days(stops, pace, limits, rival), longest(stops, rival) <= most
  require 0 <= day < min(ends.size, rival.size)
  claim every night in 0..day + 1 { rival[night] <= ends[night] }

  if day > 0 { stays_ahead(stops, pace, limits, most, ends, rival, day - 1) }
}

// If a way keeps its days to `most`, it's possible to go from each stop to the next.
pub proof fn crosses_no_gap(
  stops: [TimedStop],
  pace: Pace,
  limits: Limits<Limit>,
  most: Int,
  rival: [Size],
  day: Int,
) {
  require are_in_order(stops), are_days(stops, pace, limits, rival), longest(stops, rival) <= most
  require 0 <= day < rival.size
  claim every number in 0..rival[day] { is_in_reach(stops, pace, limits, most, number, number + 1) }

  if day > 0 { crosses_no_gap(stops, pace, limits, most, rival, day - 1) }
}
