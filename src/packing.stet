// Packs a survey into a River's arrays.
part of river

pub fn River.new(take map: Survey) -> River {
  require soundness.is_sound(map)

  Survey { names, layout, obstacles, campsites } = take map
  HeavyPaths { paths, positions, nodes } = take layout
  ((depths, backward), (obstacle_positions, marked)) = parallel.both_complete(
    () => measure(nodes, positions, paths),
    () => mark_positions(paths, obstacles, campsites, positions),
  )

  trim_size = 40 * nodes.size  // This is more than any list has taken.
  _ = take nodes
  memory.trim(trim_size)
  var bits = marked, placed_names = names
  for (position, _) in backward { bits[backward_bits].set(position) }
  marks = BitVectors.new(bits)
  placed_names.set_values(positions)
  ((graded, grades), (packed_campsites, carries)) = parallel.both_complete(
    () => pack_grades(obstacles, obstacle_positions, marks),
    () => (
      pack_campsites(campsites, positions, marks, depths),
      pack_portages(obstacles, obstacle_positions, marks),
    ),
  )

  _ = take positions
  var backward_lengths = List.filled(backward.size, u32(0))
  for (position, length) in backward {
    backward_lengths[marks.rank(backward_bits, position) - 1] = length
  }

  var river = River {
    names: placed_names,
    obstacles: graded,
    campsites: packed_campsites,
    hardest_so_far: running_maximums(grades, paths, marks),
    marks,
    depths,
    paths: [],
    carried_meters: carries,
    backward_meters: RunningSum.of(backward_lengths),
    grades: BlockMax.new(grades),
  }

  river.add_paths(paths)
  memory.trim(trim_size)
  river
}

// Returns each obstacle's position, and all the bits but those of backward reaches.
simd fn mark_positions(
  paths: [HeavyPath],
  obstacles: Obstacles,
  campsites: [LandingId],
  positions: [Position],
) -> (List<Position>, [Bits; bit_vector.vector_count]) {
  var bits = [Bits.zeros(positions.size); bit_vector.vector_count]
  for path in paths { bits[head_bits].set(path.head) }
  for landing in campsites { bits[campsite_bits].set(positions[landing]) }
  found = obstacles.items.map(item => max(positions[item.upper], positions[item.lower]))
  for index, item in obstacles.items {
    bits[if item.is_rapid() { rapid_bits } else { portage_bits }].set(found[index])
  }

  (found, bits)
}

// Returns the grades in the order of their positions. On a reach with both, the rapid comes first.
simd fn pack_grades(
  obstacles: Obstacles,
  found: [Position],
  marks: BitVectors,
) -> (Graded, List<Grade>) {
  (graded, listed) = obstacles.graded()
  var grades = List.filled(listed.size, u32(0))
  for index, item in obstacles.items {
    portages = marks.rank(portage_bits, found[index] - u32(item.is_rapid()))
    grades[marks.rank(rapid_bits, found[index]) + portages - 1] = listed[index]
  }

  (graded, grades)
}

simd fn pack_portages(obstacles: Obstacles, found: [Position], marks: BitVectors) -> RunningSum {
  var lengths = List.filled(obstacles.items.count(item => not item.is_rapid()), u32(0))
  for index, item in obstacles.items {
    if obstacles.of_kind(item.kind) is :portage(length) {
      lengths[marks.rank(portage_bits, found[index]) - 1] = length
    }
  }

  RunningSum.of(lengths)
}

// Returns each position's depth, and the position and length of each backward reach.
fn measure(
  nodes: [Node],
  positions: [Position],
  paths: [HeavyPath],
) -> (Depths, List<(Position, u32)>) {
  var lengths = List.filled(positions.size, u32(0)), backward = List<(Position, u32)>()
  for landing, position in positions {
    node = nodes[landing]
    lengths[position] = node.lengths
    if not node.flows_to_parent() and position != 0 { backward.push((position, node.lengths)) }
  }

  // Each length is replaced by its depth.
  var depths = Depths.of(lengths)
  for path in paths {
    var depth = depths.get(path.junction)
    for position in path.head..path.end {
      depth += depths.lows[position]
      depths.set(position, depth)
    }
  }

  (depths, backward)
}

simd fn pack_campsites(
  listed: [LandingId],
  positions: [Position],
  marks: BitVectors,
  depths: Depths,
) -> Campsites {
  count = marks.rank(campsite_bits, positions.size - 1)
  var packed = Campsites {
    marks: List.filled(count, u64(0)),
    highs: List.filled(if depths.is_narrow() { 0 } else { count }, u32(0)),
  }

  for landing in listed {
    position = positions[landing]
    index = marks.rank(campsite_bits, position) - 1
    packed.marks[index] = stops.mark(depths.lows[position], landing)
    if not depths.is_narrow() { packed.highs[index] = u32(depths.get(position) / (1 << 32)) }
  }

  packed
}

simd fn running_maximums(grades: [Grade], paths: [HeavyPath], marks: BitVectors) -> List<Grade> {
  var maximums = List<Grade>(), first = 0
  maximums.reserve_exact(grades.size + paths.size)
  for path in paths {
    end = marks.rank(rapid_bits, path.end - 1) + marks.rank(portage_bits, path.end - 1)
    var hardest: Grade = 0
    maximums.push(hardest)
    for grade in grades[first..end] {
      hardest = max(hardest, grade)
      maximums.push(hardest)
    }

    first = end
  }

  maximums
}

// Each path's entry is worked out from that of the path that it joins, which is earlier.
simd fn River.add_paths(edit self, paths: [HeavyPath]) {
  @paths.reserve_exact(paths.size)
  @paths.push(PathEntry {
    junction: @place(0),
    first_campsite: 0,
    junction_campsite_end: 0,
    skipped: Totals { reaches: 0, rapids: 0, portages: 0, campsites: 0, carried: 0, backward: 0 },
  })

  for path in paths[1..] {
    before = @running_totals(path.head - 1)
    entry = PathEntry {
      junction: @place(path.junction),
      first_campsite: before.campsites,
      junction_campsite_end: @campsite_end(path.junction, true),
      skipped: before.minus(@totals_to_root(path.junction)),
    }

    @paths.push(entry)
  }
}
