// Words the answers. Each function adds whole lines to `out`.
import ./days { Plan }
import ./distance { Length }
import ./heavy_paths { HeavyPaths }
import ./names { NameList }
import ./obstacle { Grade }
import ./printing { add_distance, add_name, add_number, add_padded_number }
import ./river { River, Summary }
import ./stop_list { StopList }
import ./survey { LandingId }

pub inline fn add_summary(
  edit out: List<u8>,
  river: River,
  start: LandingId,
  finish: LandingId,
  summary: Summary,
) {
  add_name(edit out, river.names.list, start)
  out.extend(" to ")
  add_name(edit out, river.names.list, finish)
  out.extend("\n  distance    ")
  add_distance(edit out, summary.distance)
  out.extend("\n  downstream  ")
  add_distance(edit out, summary.downstream)
  out.extend("\n  upstream    ")
  add_distance(edit out, summary.upstream)
  out.extend("\n  reaches     ")
  add_number(edit out, summary.reaches)
  out.extend("\n  campsites   ")
  add_number(edit out, summary.campsites)
  out.extend("\n  rapids      ")
  add_number(edit out, summary.rapids)
  out.extend("\n  portages    ")
  add_number(edit out, summary.portages)
  out.extend("\n  carried     ")
  add_distance(edit out, summary.carried)
  out.extend("\n  hardest     ")
  add_hardest(edit out, river, summary.hardest)
  out.push('\n')
}

inline fn add_hardest(edit out: List<u8>, river: River, hardest: Grade) {
  if hardest == 0 { return out.extend("none") }

  located = river.obstacles.items[hardest]
  add_name(edit out, river.obstacles.labels, located.kind)
  add_name(edit out, river.names.list, located.upper)
  out.extend(" and ")
  add_name(edit out, river.names.list, located.lower)
}

pub fn add_plan(edit out: List<u8>, names: NameList, plan: Plan, limit: Length) {
  match plan {
    :days(days) => for index, day in days {
      add_day(edit out, names, index + 1, day.meters(), day.to.landing)
    }
    :too_far(gaps) => {
      add_refusal(edit out, limit)
      for gap in gaps {
        add_gap(edit out, names, gap.meters(), gap.from.landing, gap.to.landing)
      }
    }
  }
}

// `ends` and `is_possible` are what `stop_list.plan` gave.
pub inline fn add_listed_plan(
  edit out: List<u8>,
  names: NameList,
  stops: StopList,
  ends: [u32],
  is_possible: Bool,
  limit: Length,
) {
  if is_possible {
    var here: u32 = 0
    for index, end in ends {
      add_day(edit out, names, index + 1, stops.meters[end] - here, stops.landings[end])
      here = stops.meters[end]
    }
  } else {
    add_refusal(edit out, limit)
    for end in ends {
      meters = stops.meters[end] - stops.meters[end - 1]
      add_gap(edit out, names, meters, stops.landings[end - 1], stops.landings[end])
    }
  }
}

inline fn add_day(edit out: List<u8>, names: NameList, number: Int, meters: Int, to: LandingId) {
  out.extend("  day ")
  add_padded_number(edit out, number)
  add_distance(edit out, meters)
  out.extend(" to ")
  add_name(edit out, names, to)
  out.push('\n')
}

inline fn add_refusal(edit out: List<u8>, limit: Length) {
  out.extend("  no plan     the campsites are too far apart for ")
  add_distance(edit out, limit)
  out.extend(" a day\n")
}

inline fn add_gap(
  edit out: List<u8>,
  names: NameList,
  meters: Int,
  from: LandingId,
  to: LandingId,
) {
  out.extend("  too far     ")
  add_distance(edit out, meters)
  out.extend(" from ")
  add_name(edit out, names, from)
  out.extend(" to ")
  add_name(edit out, names, to)
  out.push('\n')
}

// Each path runs from its far end to the fork where it joins another, or else to the root.
pub fn add_paths(edit out: List<u8>, names: NameList, layout: HeavyPaths) {
  landings = layout.landings()
  for path in layout.paths {
    add_name(edit out, names, landings[path.end - 1])
    for position in reverse max(path.head, 1)..path.end {
      node = layout.nodes[landings[position]]
      out.extend(if node.flows_to_parent() { " > " } else { " < " })
      add_name(edit out, names, node.parent())
    }

    out.push('\n')
  }
}
