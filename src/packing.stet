// Packs a survey into a River's arrays.
part of river

pub fn River.new(take map: Survey) -> River {
  claim identical(result.chart, (old map).chart())

  chart: ProofOnly<Chart> = proof_only(map.chart())
  ((depths, backward), (is_sound, (obstacle_positions, bits))) = parallel.both_complete(
    () => measure_reaches(chart, map.layout.nodes, map.layout.positions, map.layout.paths),
    () => (
      soundness.is_sound(map),
      set_bits(chart, map.layout.paths, map.obstacles, map.campsites, map.layout.positions),
    ),
  )

  if not is_sound { panic("a survey's layout is always sound") }
  Survey { names, layout, obstacles, campsites } = take map
  HeavyPaths { paths, positions, nodes } = take layout
  trim_size = 40 * nodes.size  // This is more than any list has taken.
  _ = take nodes
  memory.trim(trim_size)
  bit_vectors = pack_bit_vectors(chart, bits, backward)
  var placed_names = names
  placed_names.set_values(positions)
  ((graded, grades, listed_grades), (packed_campsites, (carries, backward_carried))) =
    parallel.both_complete(
      () => pack_grades(chart, obstacles, obstacle_positions, bit_vectors),
      () => (
        pack_campsites(chart, campsites, positions, bit_vectors, depths),
        pack_portages(chart, obstacles, obstacle_positions, bit_vectors),
      ),
    )

  _ = take positions
  backward_meters = pack_backward(chart, backward, bit_vectors)
  var river = River {
    chart,
    names: placed_names,
    obstacles: graded,
    listed_grades,
    campsites: packed_campsites,
    hardest_so_far: running_maximums(chart, listed_grades, grades, paths, bit_vectors),
    bit_vectors,
    depths,
    paths: [],
    carried_meters: carries,
    backward_carried,
    backward_meters,
    grades: BlockMax.new(grades),
  }

  river.add_paths(paths)
  memory.trim(trim_size)
  river
}

// Returns each obstacle's position, and all the bits but those of backward reaches.
simd fn set_bits(
  chart: ProofOnly<Chart>,
  paths: [HeavyPath],
  obstacles: Obstacles,
  campsites: [LandingId],
  positions: [Position],
) -> (List<Position>, [Bits; bit_vector.vector_count]) {
  proved require paths == chart.paths, identical(obstacles, chart.obstacles)
  proved require campsites == chart.campsites, positions == chart.positions
  claim are_found(chart, result.0)
  claim every vector in 0..backward_bits { are_bits(chart, vector, result.1[vector]) }
  claim every position in 0..chart.size() { not result.1[backward_bits].has(position) }

  var bits = [Bits.zeros(positions.size); bit_vector.vector_count]
  for done, path in paths {
    invariant every position in 0..chart.size() {
      bits[head_bits].has(position) == any k in 0..done { paths[k].head == position }
    }

    bits[head_bits].set(path.head)
  }

  for done, landing in campsites {
    invariant every position in 0..chart.size() {
      bits[campsite_bits].has(position)
        == any k in 0..done { chart.position(campsites[k]) == position }
    }

    bits[campsite_bits].set(positions[landing])
  }

  found = obstacles.items.map(item => max(positions[item.upper], positions[item.lower]))
  prove are_found(chart, found)
  spec before = bits
  for index, item in obstacles.items {
    invariant every vector in [head_bits, campsite_bits, backward_bits] {
      bits[vector] == before[vector]
    }

    invariant every position in 0..chart.size() {
      bits[rapid_bits].has(position)
        == any k in 0..index { found[k] == position and obstacles.items[k].is_rapid() }
    }

    invariant every position in 0..chart.size() {
      bits[portage_bits].has(position)
        == any k in 0..index { found[k] == position and not obstacles.items[k].is_rapid() }
    }

    bits[if item.is_rapid() { rapid_bits } else { portage_bits }].set(found[index])
  }

  prove are_bits(chart, head_bits, bits[head_bits])
  prove are_bits(chart, rapid_bits, bits[rapid_bits])
  prove are_bits(chart, portage_bits, bits[portage_bits])
  prove are_bits(chart, campsite_bits, bits[campsite_bits])
  (found, bits)
}

fn pack_bit_vectors(
  chart: ProofOnly<Chart>,
  take bits: [Bits; bit_vector.vector_count],
  backward: [(Position, u32)],
) -> BitVectors {
  proved require are_backward(chart, backward)
  proved require every vector in 0..backward_bits { are_bits(chart, vector, bits[vector]) }
  proved require every position in 0..chart.size() { not bits[backward_bits].has(position) }
  claim are_bit_vectors(chart, result)

  for done, (position, _) in backward {
    // The vectors that are already packed stay as they are.
    invariant every vector in 0..backward_bits { bits[vector] == (old bits)[vector] }
    invariant every each in 0..chart.size() {
      bits[backward_bits].has(each) == any k in 0..done { backward[k].0 == each }
    }

    bits[backward_bits].set(position)
  }

  BitVectors.new(bits)
}

// Returns the grades in the order of their positions. On a reach with both, the rapid comes first.
simd fn pack_grades(
  chart: ProofOnly<Chart>,
  obstacles: Obstacles,
  found: [Position],
  bit_vectors: BitVectors,
) -> (Graded, List<Grade>, ProofOnly<List<Grade>>) {
  proved require chart.is_sound(), identical(obstacles, chart.obstacles)
  proved require are_found(chart, found), are_bit_vectors(chart, bit_vectors)
  claim result.0.is_for(obstacles, result.2) and are_grades(chart, result.2, result.1)
  claim result.0.has_labels(obstacles)

  (graded, listed) = obstacles.graded()
  var grades = List.filled(listed.size, u32(0))
  for index, item in obstacles.items {
    invariant every k in 0..index {
      grades.get(chart.obstacle_slot(found[k], obstacles.items[k].is_rapid())) == listed[k]
    }

    prove every k in 0..index {
      chart.obstacle_slot(found[k], obstacles.items[k].is_rapid())
        != chart.obstacle_slot(found[index], item.is_rapid())
    } by {
      chart.obstacle_slots_differ(k, index)
    }

    portages = rank(chart, bit_vectors, portage_bits, found[index] - u32(item.is_rapid()))
    grades[rank(chart, bit_vectors, rapid_bits, found[index]) + portages - 1] = listed[index]
  }

  (graded, grades, proof_only(listed))
}

// Returns the sums of all portages, and of those on backward reaches.
simd fn pack_portages(
  chart: ProofOnly<Chart>,
  obstacles: Obstacles,
  found: [Position],
  bit_vectors: BitVectors,
) -> (RunningSum, RunningSum) {
  proved require chart.is_sound(), identical(obstacles, chart.obstacles)
  proved require are_found(chart, found), are_bit_vectors(chart, bit_vectors)
  claim are_sums(chart, :portages, :carried, result.0)
  claim are_sums(chart, :portages, :backward_carried, result.1)

  var lengths = List.filled(obstacles.items.count(item => not item.is_rapid()), u32(0))
  var backward = List.filled(lengths.size, u32(0))
  for index, item in obstacles.items {
    invariant every reach in 0..chart.size() {
      if chart.obstacle_at(reach, false) is some(k) and k < index {
        lengths.get(chart.through(:portages, reach) - 1) is some(length)
          and length == chart.carried(reach)
      }
    }

    invariant every reach in 0..chart.size() {
      if chart.obstacle_at(reach, false) is some(k) and k < index {
        backward.get(chart.through(:portages, reach) - 1) is some(length)
          and length == chart.amount(:backward_carried, reach)
      }
    }

    proof chart.obstacle_is_found(index)
    if obstacles.of_kind(item.kind) is :portage(length) {
      proof chart.slot_is_own(:portages, found[index])
      slot = rank(chart, bit_vectors, portage_bits, found[index]) - 1
      lengths[slot] = length
      backward[slot] = if bit_vectors.get(backward_bits, found[index]) { length } else { 0 }
    }
  }

  (RunningSum.of(lengths), RunningSum.of(backward))
}

fn pack_backward(
  chart: ProofOnly<Chart>,
  backward: [(Position, u32)],
  bit_vectors: BitVectors,
) -> RunningSum {
  proved require are_backward(chart, backward), are_bit_vectors(chart, bit_vectors)
  claim are_sums(chart, :backward_reaches, :backward_meters, result)

  var lengths = List.filled(backward.size, u32(0))
  for done, (position, length) in backward {
    invariant every k in 0..done {
      lengths.get(chart.through(:backward_reaches, backward[k].0) - 1) == backward[k].1
    }

    proof chart.slot_is_own(:backward_reaches, position)
    lengths[rank(chart, bit_vectors, backward_bits, position) - 1] = length
  }

  RunningSum.of(lengths)
}

// Returns each position's depth, and the position and length of each backward reach. This runs
// while another core checks that the chart is sound.
fn measure_reaches(
  chart: ProofOnly<Chart>,
  nodes: [Node],
  positions: [Position],
  paths: [HeavyPath],
) -> (Depths, List<(Position, u32)>) {
  proved require nodes == chart.nodes, positions == chart.positions, paths == chart.paths
  claim if chart.is_sound() {
    are_depths(chart, result.0) and are_backward(chart, result.1)
  }

  proof if chart.is_sound() { chart.landings_are_placed() }
  var lengths = List.filled(positions.size, u32(0)), backward = List<(Position, u32)>()
  for landing, position in positions {
    invariant if chart.is_sound() { are_measured_before(chart, lengths, backward, landing) }

    node = nodes[landing]
    lengths[position] = node.lengths
    if not node.flows_to_parent() and position != 0 { backward.push((position, node.lengths)) }
  }

  (add_up_depths(chart, lengths, paths), backward)
}

// Replaces each length by its depth.
fn add_up_depths(chart: ProofOnly<Chart>, take lengths: List<u32>, paths: [HeavyPath]) -> Depths {
  spec is_sound = chart.is_sound()
  proved require paths == chart.paths, lengths.size == chart.size()
  proved require if is_sound {
    every reach, length in lengths { length == chart.length(reach) }
  }

  claim if is_sound { are_depths(chart, result) }

  proof if is_sound { chart.landings_are_placed() }
  var depths = Depths.of(lengths)
  for number, path in paths {
    invariant if is_sound { are_depths_before(chart, depths, chart.head(number)) }

    var depth = depths.get(path.junction)
    for position in path.head..path.end {
      spec parent = if position == path.head { path.junction } else { position - 1 }

      invariant if is_sound {
        are_depths_before(chart, depths, position) and depth == chart.to_root(:meters, parent)
      }

      proof if is_sound { chart.is_on_path(number, position) }
      depth += depths.lows[position]
      depths.set(position, depth)
    }
  }

  depths
}

// Counts a bit vector's set bits, up to and including a position.
inline fn rank(
  chart: ProofOnly<Chart>,
  bit_vectors: BitVectors,
  vector: Vector,
  position: Position,
) -> Size {
  proved require are_bit_vectors(chart, bit_vectors)
  claim if position < chart.size() { result == chart.through(measure_of(vector), position) }

  proof if position < min(chart.size(), bit_vectors.size()) {
    bits_add_up(chart, bit_vectors, vector, position)
  }

  bit_vectors.rank(vector, position)
}

simd fn pack_campsites(
  chart: ProofOnly<Chart>,
  listed: [LandingId],
  positions: [Position],
  bit_vectors: BitVectors,
  depths: Depths,
) -> Campsites {
  proved require chart.is_sound(), listed == chart.campsites, positions == chart.positions
  proved require are_bit_vectors(chart, bit_vectors), are_depths(chart, depths)
  claim are_campsites(chart, result)

  proof chart.landings_are_placed()
  count = bit_vectors.rank(campsite_bits, positions.size - 1)
  var packed = Campsites {
    packed: List.filled(count, u64(0)),
    highs: List.filled(if depths.is_narrow() { 0 } else { count }, u32(0)),
  }

  for done, landing in listed {
    invariant every k in 0..done { has_campsite(chart, packed, chart.position(listed[k])) }

    position = positions[landing]
    prove every k in 0..done + 1 { chart.is_campsite(chart.position(listed[k])) }
    proof chart.slot_is_own(:campsites, position)
    index = rank(chart, bit_vectors, campsite_bits, position) - 1
    packed.packed[index] = stops.pack(depths.lows[position], landing)
    if not depths.is_narrow() { packed.highs[index] = u32(depths.get(position) / (1 << 32)) }
  }

  packed
}

simd fn running_maximums(
  chart: ProofOnly<Chart>,
  listed: ProofOnly<List<Grade>>,
  grades: [Grade],
  paths: [HeavyPath],
  bit_vectors: BitVectors,
) -> List<Grade> {
  proved require chart.is_sound(), paths == chart.paths
  proved require are_bit_vectors(chart, bit_vectors), are_grades(chart, listed, grades)
  claim are_maximums(chart, listed, result)

  var maximums = List<Grade>(), first = 0
  maximums.reserve_exact(grades.size + paths.size)
  for number, path in paths {
    invariant first == chart.obstacles_through(chart.head(number) - 1)
      and maximums.size == first + number
    invariant are_maximums_before(chart, listed, maximums, chart.head(number))

    proof chart.path_is_in_order(number)
    end = rank(chart, bit_vectors, rapid_bits, path.end - 1)
      + rank(chart, bit_vectors, portage_bits, path.end - 1)
    spec earlier = maximums
    var hardest: Grade = 0
    maximums.push(hardest)
    for done, grade in grades[first..end] {
      invariant maximums.size == first + number + done + 1 and maximums.starts_with(earlier)
      invariant hardest == largest(grades, first, first + done)
      invariant every at in first..first + done + 1 {
        maximums[at + number] == largest(grades, first, at)
      }

      hardest = max(hardest, grade)
      maximums.push(hardest)
    }

    prove every position in path.head..path.end {
      maximums.get(chart.obstacles_through(position) + chart.path_at(position)) is some(found)
        and found == chart.highest_to_head(listed, position)
    } by {
      chart.is_on_path(number, position)
      grades_between(chart, listed, grades, path.head - 1, position)
      grades_between(chart, listed, grades, position, path.end - 1)
    }

    first = end
  }

  maximums
}

// Each path's entry is worked out from that of the path that it joins, which is earlier.
simd fn River.add_paths(edit self, paths: [HeavyPath]) {
  proved require paths == @chart.paths, @paths.is_empty()
  claim identical(@chart, old @chart)

  @paths.reserve_exact(paths.size)
  @paths.push(PathEntry {
    junction: @place(0),
    first_campsite: 0,
    junction_campsite_end: 0,
    skipped: Totals { reaches: 0, rapids: 0, portages: 0, campsites: 0, carried: 0, backward: 0 },
    skipped_backward_carried: 0,
  })

  for done, path in paths[1..] {
    proof @chart.path_is_in_order(done + 1)
    before = @running_totals(path.head - 1)
    entry = PathEntry {
      junction: @place(path.junction),
      first_campsite: before.campsites,
      junction_campsite_end: @campsite_end(path.junction, true),
      skipped: before.minus(@totals_to_root(path.junction)),
      skipped_backward_carried: @running_backward_carried(path.head - 1)
        - @backward_carried_to_root(path.junction),
    }

    @paths.push(entry)
  }
}
