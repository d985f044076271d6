// Words the answers. Each function adds whole lines to a sheet.
import ./days { Plan }
import ./distance { Length }
import ./even_days { EvenPlan }
import ./even_plans { are_timed, is_within }
import ./heavy_paths { HeavyPaths }
import ./names { NameList }
import ./paces { Limit, Limits, Pace, Ticks, most_meters }
import ./plans { is_plan }
import ./printing { Sheet, name_room, number_room }
import ./printing { put, put_distance, put_minutes, put_name, put_number, put_padded_number }
import ./river { River, Summary }
import ./stops { PackedStop, TimedStop, landing_of, meters_of, waypoints_of }
import ./survey { LandingId }

// No line but a refusal has more than this many bytes besides its names and numbers.
const words_room = 64

pub inline fn add_summary(
  edit sheet: Sheet,
  river: River,
  start: LandingId,
  finish: LandingId,
  summary: Summary,
  timing: (Pace, Ticks)? = none,
) {
  proved require river.is_summary(
    river.chart.position(start),
    river.chart.position(finish),
    summary,
  )

  proved require if timing is some((pace, time)) {
    time == river.chart.time(pace, river.chart.position(start), river.chart.position(finish))
  }

  names = river.names.list
  sheet.add(3 * words_room + totals_room + number_room + 4 * name_room(names), (edit out) => {
    var at = 0
    put_name(edit out, edit at, names, start)
    put(edit out, edit at, " to ")
    put_name(edit out, edit at, names, finish)
    at += put_totals(edit out[at..at + totals_room], summary)
    if timing is some((pace, time)) {
      put(edit out, edit at, "\n  time        ")
      put_minutes(edit out, edit at, pace.minutes(time))
    }

    put(edit out, edit at, "\n  hardest     ")
    if summary.hardest == 0 {
      put(edit out, edit at, "none")
    } else {
      hardest = river.obstacles.items[summary.hardest]
      put_name(edit out, edit at, river.obstacles.labels, hardest.kind)
      put_name(edit out, edit at, names, hardest.upper)
      put(edit out, edit at, " and ")
      put_name(edit out, edit at, names, hardest.lower)
    }

    put(edit out, edit at, "\n")
    at
  })
}

// With a size that's fixed, the compiler can see that nothing here runs past it.
const totals_room = 8 * (words_room + number_room)

inline fn put_totals(edit out: [u8], summary: Summary) -> Int {
  require out.size == totals_room

  var at = 0
  put(edit out, edit at, "\n  distance    ")
  put_distance(edit out, edit at, summary.distance)
  put(edit out, edit at, "\n  downstream  ")
  put_distance(edit out, edit at, summary.downstream)
  put(edit out, edit at, "\n  upstream    ")
  put_distance(edit out, edit at, summary.upstream)
  put(edit out, edit at, "\n  reaches     ")
  put_number(edit out, edit at, summary.reaches)
  put(edit out, edit at, "\n  campsites   ")
  put_number(edit out, edit at, summary.campsites)
  put(edit out, edit at, "\n  rapids      ")
  put_number(edit out, edit at, summary.rapids)
  put(edit out, edit at, "\n  portages    ")
  put_number(edit out, edit at, summary.portages)
  put(edit out, edit at, "\n  carried     ")
  put_distance(edit out, edit at, summary.carried)
  at
}

pub fn add_plan(
  edit sheet: Sheet,
  river: River,
  start: LandingId,
  finish: LandingId,
  plan: Plan,
  limits: Limits<Length>,
) {
  proved require plan.keeps_rules(river.chart.stops(start, finish), limits)

  // Whatever the rules make of a first limit, no day is printed that's over the day's.
  proved require if plan is :days(planned) {
    every day in planned { day.to.meters - day.from.meters <= limits.day }
  }

  proof days.stretches_fit(plan, river.chart.stops(start, finish), limits)
  names = river.names.list
  match plan {
    :days(planned) => for index, day in planned {
      add_day(
        edit sheet,
        names,
        index + 1,
        day.meters(),
        day.to.landing,
        most_meters(limits, index == 0),
      )
    }
    :too_far(gaps) => {
      add_refusal(edit sheet, :length(limits.day), limits.first.map(meters => Limit.length(meters)))
      for gap in gaps {
        limit = most_meters(limits, gap.from.meters == 0)
        add_gap(edit sheet, names, gap.meters(), gap.from.landing, gap.to.landing, limit)
      }
    }
  }
}

// `chosen` and `is_possible` are what `stop_list.plan` gave.
pub inline fn add_listed_plan(
  edit sheet: Sheet,
  river: River,
  start: LandingId,
  finish: LandingId,
  chosen: [PackedStop],
  is_possible: Bool,
  limit: Length,
) {
  proved require is_plan(
    river.chart.stops(start, finish),
    Limits { day: limit },
    is_possible,
    waypoints_of(chosen),
  )

  spec named = waypoints_of(chosen)
  proof plans.lengths_fit(
    river.chart.stops(start, finish),
    Limits { day: limit },
    is_possible,
    named,
  )
  names = river.names.list
  if is_possible {
    var here = 0
    for index, end in chosen {
      invariant here == plans.morning(named, index)

      add_day(edit sheet, names, index + 1, meters_of(end) - here, landing_of(end), limit)
      here = meters_of(end)
    }
  } else {
    add_refusal(edit sheet, :length(limit))
    for at in 1..chosen.size by 2 {
      (from, to) = (chosen[at - 1], chosen[at])
      add_gap(
        edit sheet,
        names,
        meters_of(to) - meters_of(from),
        landing_of(from),
        landing_of(to),
        limit,
      )
    }
  }
}

pub fn add_even_plan(
  edit sheet: Sheet,
  river: River,
  start: LandingId,
  finish: LandingId,
  stops: [TimedStop],
  plan: EvenPlan,
  pace: Pace,
  limits: Limits<Limit>,
) {
  proved require are_timed(river.chart, start, finish, pace, stops)
  proved require plan.keeps_rules(stops, pace, limits)

  // Whatever the rules make of a first limit, no day is printed that's over the day's.
  proved require if plan is :days(ends) {
    every day in 1..ends.size {
      is_within(pace, limits.day, stops[ends[day - 1]], stops[ends[day]])
    }
  }

  names = river.names.list
  match plan {
    :days(ends) => for number in 1..ends.size {
      (from, to) = (stops[ends[number - 1]], stops[ends[number]])
      add_timed(edit sheet, names, pace, to.time - from.time, (edit out, edit at) => {
        put_day(edit out, edit at, names, number, to.meters - from.meters, to.landing)
      })
    }
    :too_far(gaps) => {
      add_refusal(edit sheet, limits.day, limits.first)
      for number in gaps {
        (from, to) = (stops[number], stops[number + 1])
        add_timed(edit sheet, names, pace, to.time - from.time, (edit out, edit at) => {
          put_gap(edit out, edit at, names, to.meters - from.meters, from.landing, to.landing)
        })
      }
    }
  }
}

// Adds the line for a day or a gap, and ends it with its time.
inline fn add_timed(
  edit sheet: Sheet,
  names: NameList,
  pace: Pace,
  time: Ticks,
  put_words: fn(edit [u8], edit Int),
) {
  sheet.add(words_room + 3 * number_room + 2 * name_room(names), (edit out) => {
    var at = 0
    put_words(edit out, edit at)
    put(edit out, edit at, ", ")
    put_minutes(edit out, edit at, pace.minutes(time))
    put(edit out, edit at, "\n")
    at
  })
}

inline fn add_day(
  edit sheet: Sheet,
  names: NameList,
  number: Int,
  meters: Int,
  to: LandingId,
  limit: Length,
) {
  proved require 0 < meters <= limit

  sheet.add(words_room + 2 * number_room + name_room(names), (edit out) => {
    var at = 0
    put_day(edit out, edit at, names, number, meters, to)
    put(edit out, edit at, "\n")
    at
  })
}

inline fn put_day(
  edit out: [u8],
  edit at: Int,
  names: NameList,
  number: Int,
  meters: Int,
  to: LandingId,
) {
  put(edit out, edit at, "  day ")
  put_padded_number(edit out, edit at, number)
  put_distance(edit out, edit at, meters)
  put(edit out, edit at, " to ")
  put_name(edit out, edit at, names, to)
}

inline fn add_refusal(edit sheet: Sheet, day: Limit, first: Limit? = none) {
  sheet.add(2 * (words_room + number_room), (edit out) => {
    var at = 0
    put(edit out, edit at, "  no plan     the campsites are too far apart for ")
    put_limit(edit out, edit at, day)
    put(edit out, edit at, " a day")
    if first is some(limit) {
      put(edit out, edit at, " and ")
      put_limit(edit out, edit at, limit)
      put(edit out, edit at, " on the first")
    }

    put(edit out, edit at, "\n")
    at
  })
}

inline fn put_limit(edit out: [u8], edit at: Int, limit: Limit) {
  match limit {
    :length(meters) => put_distance(edit out, edit at, meters)
    :time(minutes) => put_minutes(edit out, edit at, minutes)
  }
}

inline fn add_gap(
  edit sheet: Sheet,
  names: NameList,
  meters: Int,
  from: LandingId,
  to: LandingId,
  limit: Length,
) {
  proved require meters > limit

  sheet.add(words_room + number_room + 2 * name_room(names), (edit out) => {
    var at = 0
    put_gap(edit out, edit at, names, meters, from, to)
    put(edit out, edit at, "\n")
    at
  })
}

inline fn put_gap(
  edit out: [u8],
  edit at: Int,
  names: NameList,
  meters: Int,
  from: LandingId,
  to: LandingId,
) {
  put(edit out, edit at, "  too far     ")
  put_distance(edit out, edit at, meters)
  put(edit out, edit at, " from ")
  put_name(edit out, edit at, names, from)
  put(edit out, edit at, " to ")
  put_name(edit out, edit at, names, to)
}

pub inline fn end_line(edit sheet: Sheet) {
  sheet.add(1, (edit out) => {
    out[0] = '\n'
    1
  })
}

// Each path runs from its far end to the fork where it joins another, or else to the root.
pub fn add_paths(edit sheet: Sheet, names: NameList, layout: HeavyPaths) {
  landings = layout.landings()
  for path in layout.paths {
    add_step(edit sheet, names, "", landings[path.end - 1])
    for position in reverse max(path.head, 1)..path.end {
      node = layout.nodes[landings[position]]
      add_step(edit sheet, names, if node.flows_to_parent() { " > " } else { " < " }, node.parent())
    }

    end_line(edit sheet)
  }
}

fn add_step(edit sheet: Sheet, names: NameList, arrow: Str, landing: LandingId) {
  sheet.add(words_room + name_room(names), (edit out) => {
    var at = 0
    put(edit out, edit at, arrow)
    put_name(edit out, edit at, names, landing)
    at
  })
}
