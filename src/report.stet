// Words the answers. Each function adds whole lines to `out`.
import ./heavy_paths { HeavyPaths }
import ./survey { Survey }

// Each path runs from its far end to the fork where it joins another, or else to the root.
pub fn add_paths(edit out: Text, map: Survey, paths: HeavyPaths) {
  for path in paths.all() {
    out.add(map.name(paths.landings[path.end - 1]))
    for position in reverse max(path.first, 1)..path.end {
      reach = map.reaches[paths.reach_index(u32(position))]
      if reach.upper == paths.landings[position] {
        out.add(" > {map.name(reach.lower)}")
      } else {
        out.add(" < {map.name(reach.upper)}")
      }
    }

    out.add("\n")
  }
}
