// Words the answers. Each function adds whole lines to `out`.
import ./days { Plan }
import ./distance { Length }
import ./heavy_paths { HeavyPaths }
import ./names { NameList }
import ./obstacle { Grade }
import ./printing { add_distance, add_name, add_number, add_padded_number }
import ./river { River, Summary }
import ./survey { LandingId }

pub inline fn add_summary(
  edit out: List<u8>,
  river: River,
  start: LandingId,
  finish: LandingId,
  summary: Summary,
) {
  add_name(edit out, river.names.list, start)
  out.extend(" to ")
  add_name(edit out, river.names.list, finish)
  out.extend("\n  distance    ")
  add_distance(edit out, summary.distance)
  out.extend("\n  downstream  ")
  add_distance(edit out, summary.downstream)
  out.extend("\n  upstream    ")
  add_distance(edit out, summary.upstream)
  out.extend("\n  reaches     ")
  add_number(edit out, summary.reaches)
  out.extend("\n  campsites   ")
  add_number(edit out, summary.campsites)
  out.extend("\n  rapids      ")
  add_number(edit out, summary.rapids)
  out.extend("\n  portages    ")
  add_number(edit out, summary.portages)
  out.extend("\n  carried     ")
  add_distance(edit out, summary.carried)
  out.extend("\n  hardest     ")
  add_hardest(edit out, river, summary.hardest)
  out.push('\n')
}

inline fn add_hardest(edit out: List<u8>, river: River, hardest: Grade) {
  if hardest == 0 { return out.extend("none") }

  located = river.obstacles.items[hardest]
  add_name(edit out, river.obstacles.labels, located.kind)
  add_name(edit out, river.names.list, located.upper)
  out.extend(" and ")
  add_name(edit out, river.names.list, located.lower)
}

pub fn add_plan(edit out: List<u8>, river: River, plan: Plan, limit: Length) {
  match plan {
    :days(days) => for index, day in days {
      out.extend("  day ")
      add_padded_number(edit out, index + 1)
      add_distance(edit out, day.meters())
      out.extend(" to ")
      add_name(edit out, river.names.list, day.to.landing)
      out.push('\n')
    }
    :too_far(gaps) => {
      out.extend("  no plan     the campsites are too far apart for ")
      add_distance(edit out, limit)
      out.extend(" a day\n")
      for gap in gaps {
        out.extend("  too far     ")
        add_distance(edit out, gap.meters())
        out.extend(" from ")
        add_name(edit out, river.names.list, gap.from.landing)
        out.extend(" to ")
        add_name(edit out, river.names.list, gap.to.landing)
        out.push('\n')
      }
    }
  }
}

// Each path runs from its far end to the fork where it joins another, or else to the root.
pub fn add_paths(edit out: List<u8>, names: NameList, layout: HeavyPaths) {
  landings = layout.landings()
  for path in layout.paths {
    add_name(edit out, names, landings[path.end - 1])
    for position in reverse max(path.head, 1)..path.end {
      node = layout.nodes[landings[position]]
      out.extend(if node.flows_to_parent() { " > " } else { " < " })
      add_name(edit out, names, node.parent())
    }

    out.push('\n')
  }
}
