// Packs a survey into a River's arrays.
part of river

pub fn River.new(take map: Survey) -> River {
  Survey { names, layout, obstacles, campsites } = take map
  (graded, listed_grades) = obstacles.graded()
  var placed_names = names
  placed_names.set_values(layout.positions)
  (depths, backward) = measure(layout)
  obstacle_positions =
    obstacles.items.map(item => max(layout.positions[item.upper], layout.positions[item.lower]))

  var bits = [Bits.zeros(layout.positions.size); bit_vector.vector_count]
  for path in layout.paths { bits[head_bits].set(path.head) }
  for landing in campsites { bits[campsite_bits].set(layout.positions[landing]) }
  for (position, _) in backward { bits[backward_bits].set(position) }
  for index, item in obstacles.items {
    bits[if item.is_rapid() { rapid_bits } else { portage_bits }].set(obstacle_positions[index])
  }

  marks = BitVectors.new(bits)
  last = layout.positions.size - 1
  var backward_lengths = List.filled(backward.size, u32(0))
  for (position, length) in backward {
    backward_lengths[marks.rank(backward_bits, position) - 1] = length
  }

  // On a reach that has both, the rapid comes first.
  var grades = List.filled(obstacles.items.size, u32(0))
  var carries = List.filled(marks.rank(portage_bits, last), u32(0))
  for index, item in obstacles.items {
    position = obstacle_positions[index]
    portages = marks.rank(portage_bits, position - u32(item.is_rapid()))
    grades[marks.rank(rapid_bits, position) + portages - 1] = listed_grades[index]
    if obstacles.of_kind(item.kind) is :portage(length) { carries[portages - 1] = length }
  }

  var river = River {
    names: placed_names,
    obstacles: graded,
    campsites: pack_campsites(campsites, layout.positions, marks, depths),
    hardest_so_far: running_maximums(grades, layout.paths, marks),
    marks,
    depths,
    paths: [],
    carried_meters: RunningSum.of(carries),
    backward_meters: RunningSum.of(backward_lengths),
    grades: BlockMax.new(grades),
  }

  river.add_paths(layout.paths)
  river
}

// Returns each position's depth, and the position and length of each backward reach.
fn measure(layout: HeavyPaths) -> (Depths, List<(Position, u32)>) {
  var lengths = List.filled(layout.positions.size, u32(0)), backward = List<(Position, u32)>()
  for landing, position in layout.positions {
    node = layout.nodes[landing]
    lengths[position] = node.lengths
    if not node.flows_to_parent() and position != 0 { backward.push((position, node.lengths)) }
  }

  // Each length is replaced by its depth.
  var depths = Depths.of(lengths)
  for path in layout.paths {
    var depth = depths.get(path.junction)
    for position in path.head..path.end {
      depth += depths.lows[position]
      depths.set(position, depth)
    }
  }

  (depths, backward)
}

simd fn pack_campsites(
  listed: [LandingId],
  positions: [Position],
  marks: BitVectors,
  depths: Depths,
) -> Campsites {
  count = marks.rank(campsite_bits, positions.size - 1)
  var packed = Campsites {
    marks: List.filled(count, u64(0)),
    highs: List.filled(if depths.is_narrow() { 0 } else { count }, u32(0)),
  }

  for landing in listed {
    position = positions[landing]
    index = marks.rank(campsite_bits, position) - 1
    packed.marks[index] = stops.mark(depths.lows[position], landing)
    if not depths.is_narrow() { packed.highs[index] = u32(depths.get(position) / (1 << 32)) }
  }

  packed
}

simd fn running_maximums(grades: [Grade], paths: [HeavyPath], marks: BitVectors) -> List<Grade> {
  var maximums = List<Grade>(), first = 0
  maximums.reserve_exact(grades.size + paths.size)
  for path in paths {
    end = marks.rank(rapid_bits, path.end - 1) + marks.rank(portage_bits, path.end - 1)
    var hardest: Grade = 0
    maximums.push(hardest)
    for grade in grades[first..end] {
      hardest = max(hardest, grade)
      maximums.push(hardest)
    }

    first = end
  }

  maximums
}

// Each path's entry is worked out from that of the path that it joins, which is earlier.
simd fn River.add_paths(edit self, paths: [HeavyPath]) {
  @paths.reserve_exact(paths.size)
  @paths.push(PathEntry {
    junction: @place(0),
    first_campsite: 0,
    junction_campsite_end: 0,
    skipped: Totals { reaches: 0, rapids: 0, portages: 0, campsites: 0, carried: 0, backward: 0 },
  })

  for path in paths[1..] {
    before = @running_totals(path.head - 1)
    entry = PathEntry {
      junction: @place(path.junction),
      first_campsite: before.campsites,
      junction_campsite_end: @campsite_end(path.junction, true),
      skipped: before.minus(@totals_to_root(path.junction)),
    }

    @paths.push(entry)
  }
}
