// Words the answers. Each function adds whole lines to `out`.
import ./days { Plan }
import ./distance { Length }
import ./heavy_paths { HeavyPaths, Position }
import ./obstacle { Grade }
import ./printing { add_distance, add_name, add_number, add_padded_number }
import ./river { River }
import ./survey { Survey }

pub fn add_summary(edit out: List<u8>, river: River, start: Position, finish: Position) {
  summary = river.summary(start, finish)
  add_landing(edit out, river, start)
  out.extend(" to ")
  add_landing(edit out, river, finish)
  out.extend("\n  distance    ")
  add_distance(edit out, summary.distance)
  out.extend("\n  downstream  ")
  add_distance(edit out, summary.downstream)
  out.extend("\n  upstream    ")
  add_distance(edit out, summary.upstream)
  out.extend("\n  reaches     ")
  add_number(edit out, summary.reaches)
  out.extend("\n  campsites   ")
  add_number(edit out, summary.campsites)
  out.extend("\n  rapids      ")
  add_number(edit out, summary.rapids)
  out.extend("\n  portages    ")
  add_number(edit out, summary.portages)
  out.extend("\n  carried     ")
  add_distance(edit out, summary.carried)
  out.extend("\n  hardest     ")
  add_hardest(edit out, river, summary.hardest)
  out.push('\n')
}

inline fn add_landing(edit out: List<u8>, river: River, position: Position) {
  add_name(edit out, river.map.names.list, river.paths.landings[position])
}

inline fn add_hardest(edit out: List<u8>, river: River, hardest: Grade) {
  if hardest == 0 { return out.extend("none") }

  located = river.obstacles.items[hardest]
  add_name(edit out, river.obstacles.labels, located.kind)
  add_name(edit out, river.map.names.list, located.upper)
  out.extend(" and ")
  add_name(edit out, river.map.names.list, located.lower)
}

pub fn add_plan(edit out: List<u8>, river: River, plan: Plan, limit: Length) {
  match plan {
    :days(days) => for index, day in days {
      out.extend("  day ")
      add_padded_number(edit out, index + 1)
      add_distance(edit out, day.meters())
      out.extend(" to ")
      add_landing(edit out, river, day.to.position)
      out.push('\n')
    }
    :too_far(gaps) => {
      out.extend("  no plan     the campsites are too far apart for ")
      add_distance(edit out, limit)
      out.extend(" a day\n")
      for gap in gaps {
        out.extend("  too far     ")
        add_distance(edit out, gap.meters())
        out.extend(" from ")
        add_landing(edit out, river, gap.from.position)
        out.extend(" to ")
        add_landing(edit out, river, gap.to.position)
        out.push('\n')
      }
    }
  }
}

// Each path runs from its far end to the fork where it joins another, or else to the root.
pub fn add_paths(edit out: Text, map: Survey, paths: HeavyPaths) {
  for path in paths.all() {
    out.add(map.name(paths.landings[path.end - 1]))
    for position in reverse max(path.first, 1)..path.end {
      reach = map.reaches[paths.reach_index(u32(position))]
      if reach.upper == paths.landings[position] {
        out.add(" > {map.name(reach.lower)}")
      } else {
        out.add(" < {map.name(reach.upper)}")
      }
    }

    out.add("\n")
  }
}
