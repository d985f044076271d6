// Words the answers. Each function adds whole lines to `out`.
import ./days { Plan }
import ./distance { Length }
import ./heavy_paths { HeavyPaths, Position }
import ./obstacle { Located }
import ./river { River }
import ./survey { Survey }

const class_numerals: List<Text> = ["I", "II", "III", "IV", "V", "VI"]

pub fn add_summary(edit out: Text, river: River, start: Position, finish: Position) {
  summary = river.summary(start, finish)
  out.add("{river.name(start)} to {river.name(finish)}\n")
  out.add("  distance    {distance.text(summary.distance)}\n")
  out.add("  downstream  {distance.text(summary.downstream)}\n")
  out.add("  upstream    {distance.text(summary.upstream)}\n")
  out.add("  reaches     {summary.reaches}\n")
  out.add("  campsites   {summary.campsites}\n")
  out.add("  rapids      {summary.rapids}\n")
  out.add("  portages    {summary.portages}\n")
  out.add("  carried     {distance.text(summary.carried)}\n")
  out.add("  hardest     {describe(river.map, summary.hardest())}\n")
}

fn describe(map: Survey, hardest: Located?) -> Text {
  located = hardest else return "none"
  reach = map.reaches[located.reach_index]
  what = match located.obstacle {
    :rapid(class) => "class {class_numerals[class - 1]} rapid"
    :portage(length) => "{distance.text(length)} portage"
  }

  "{what} between {map.name(reach.upper)} and {map.name(reach.lower)}"
}

pub fn add_plan(edit out: Text, river: River, plan: Plan, limit: Length) {
  match plan {
    :days(days) => for index, day in days {
      label = "day {index + 1}".pad_end(11)
      out.add("  {label} {distance.text(day.meters())} to {river.name(day.to.position)}\n")
    }
    :too_far(gaps) => {
      out.add("  no plan     the campsites are too far apart for {distance.text(limit)} a day\n")
      for gap in gaps {
        ends = "from {river.name(gap.from.position)} to {river.name(gap.to.position)}"
        out.add("  too far     {distance.text(gap.meters())} {ends}\n")
      }
    }
  }
}

// Each path runs from its far end to the fork where it joins another, or else to the root.
pub fn add_paths(edit out: Text, map: Survey, paths: HeavyPaths) {
  for path in paths.all() {
    out.add(map.name(paths.landings[path.end - 1]))
    for position in reverse max(path.first, 1)..path.end {
      reach = map.reaches[paths.reach_index(u32(position))]
      if reach.upper == paths.landings[position] {
        out.add(" > {map.name(reach.lower)}")
      } else {
        out.add(" < {map.name(reach.upper)}")
      }
    }

    out.add("\n")
  }
}
