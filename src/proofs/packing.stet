// What each of a river's arrays holds, in terms of its chart.
part of river

spec fn are_positions(chart: Chart, names: Names) -> Bool {
  opaque
  names.size() == chart.size()
    and every landing, name in names.list.items { name.value() == chart.position(landing) }
}

spec fn measure_of(vector: Int) -> Measure {
  if vector == head_bits { return :heads }
  if vector == rapid_bits { return :rapids }
  if vector == portage_bits { return :portages }
  if vector == campsite_bits { :campsites } else { :backward_reaches }
}

spec fn are_bits(chart: Chart, vector: Int, bits: Bits) -> Bool {
  every position in 0..chart.size() {
    Int(bits.has(position)) == chart.amount(measure_of(vector), position)
  }
}

spec fn are_bit_vectors(chart: Chart, bit_vectors: BitVectors) -> Bool {
  opaque
  every vector in 0..bit_vector.vector_count {
    every position in 0..min(chart.size(), bit_vectors.size()) {
      Int(bit_vectors.has(vector, position)) == chart.amount(measure_of(vector), position)
    }
  }
}

proof fn bits_add_up(chart: Chart, bit_vectors: BitVectors, vector: Vector, position: Int) {
  require are_bit_vectors(chart, bit_vectors), 0 <= position < min(chart.size(), bit_vectors.size())
  claim Int(bit_vectors.has(vector, position)) == chart.amount(measure_of(vector), position)
  claim bit_vectors.count_through(vector, position) == chart.through(measure_of(vector), position)

  if position > 0 { bits_add_up(chart, bit_vectors, vector, position - 1) }
}

// The reach of each of the map's obstacles.
spec fn are_found(chart: Chart, found: [Position]) -> Bool {
  found.size == chart.obstacles.items.size
    and every index, item in chart.obstacles.items { found[index] == chart.reach_of(item) }
}

// All the backward reaches and their lengths, in any order.
spec fn are_backward(chart: Chart, backward: [(Position, u32)]) -> Bool {
  are_all_backward(chart, backward)
    and every reach in 0..chart.size() { is_listed(chart, backward, reach) }
}

spec fn are_all_backward(chart: Chart, backward: [(Position, u32)]) -> Bool {
  every (reach, length) in backward {
    reach < chart.size() and chart.is_backward(reach) and length == chart.length(reach)
  }
}

spec fn is_listed(chart: Chart, backward: [(Position, u32)], reach: Int) -> Bool {
  not chart.is_backward(reach) or any each in backward { each.0 == reach }
}

// The reaches of the landings before `end` have been measured.
spec fn are_measured_before(
  chart: Chart,
  lengths: [u32],
  backward: [(Position, u32)],
  end: Int,
) -> Bool {
  lengths.size == chart.size()
    and are_all_backward(chart, backward)
    and every reach in 0..chart.size() {
      if chart.landing_at(reach) < end {
        lengths[reach] == chart.length(reach) and is_listed(chart, backward, reach)
      }
    }
}

// The positions from `end` on still have their lengths.
spec fn are_depths_before(chart: Chart, depths: Depths, end: Int) -> Bool {
  depths.lows.size == chart.size() and every position in 0..chart.size() {
    depths.at(position)
      == if position < end { chart.to_root(:meters, position) } else { chart.length(position) }
  }
}

spec fn are_depths(chart: Chart, depths: Depths) -> Bool {
  opaque
  are_depths_before(chart, depths, chart.size())
}

// `sums` has a number for each thing that's `counted`, and those are its amounts of `summed`.
spec fn are_sums(chart: Chart, counted: Measure, summed: Measure, sums: RunningSum) -> Bool {
  opaque
  every position in 0..chart.size() { adds_up(chart, counted, summed, sums.numbers, position) }
}

spec fn adds_up(
  chart: Chart,
  counted: Measure,
  summed: Measure,
  numbers: [u32],
  position: Int,
) -> Bool {
  end = chart.through(counted, position)
  end <= numbers.size and numbers[..end].sum() == chart.through(summed, position)
}

// `packed` has the grades that are `listed`, in the order of their positions.
spec fn are_grades(chart: Chart, listed: [Grade], packed: [Grade]) -> Bool {
  opaque
  listed.size == chart.obstacles.items.size and every index, item in chart.obstacles.items {
    packed.get(chart.obstacle_slot(chart.reach_of(item), item.is_rapid())) == listed[index]
  }
}

proof fn grades_between(chart: Chart, listed: [Grade], packed: [Grade], low: Int, high: Int) {
  require are_grades(chart, listed, packed), -1 <= low <= high

  spec (first, end) = (chart.obstacles_through(low), chart.obstacles_through(high))
  claim first <= end and (first == end or end <= packed.size)
  claim largest(packed, first, end) == chart.highest_after(listed, low, high)

  decreases high - low

  if low < high { grades_between(chart, listed, packed, low, high - 1) }
}

spec fn are_maximums(chart: Chart, listed: [Grade], maximums: [Grade]) -> Bool {
  opaque
  are_maximums_before(chart, listed, maximums, chart.size())
}

spec fn are_maximums_before(chart: Chart, listed: [Grade], maximums: [Grade], end: Int) -> Bool {
  every position in 0..end {
    maximums.get(chart.obstacles_through(position) + chart.path_at(position)) is some(hardest)
      and hardest == chart.highest_to_head(listed, position)
  }
}

spec fn is_place(chart: Chart, listed: [Grade], place: Place) -> Bool {
  place.position < chart.size()
    and place.path == chart.path_at(place.position)
    and place.hardest == chart.highest_to_head(listed, place.position)
}

spec fn Totals.are(self, total: fn(Measure) -> Int) -> Bool {
  @reaches == total(:reaches)
    and @rapids == total(:rapids)
    and @portages == total(:portages)
    and @campsites == total(:campsites)
    and @carried == total(:carried)
    and @backward == total(:backward_meters)
}

spec fn is_entry(chart: Chart, listed: [Grade], number: Int, entry: PathEntry) -> Bool {
  opaque
  is_place(chart, listed, entry.junction)
    and entry.junction.position == chart.junction(number)
    and entry.skipped.are(measure => chart.skipped(measure, number))
    and entry.skipped_backward_carried == chart.skipped(:backward_carried, number)
    and entry.first_campsite == chart.through(:campsites, chart.head(number) - 1)
    and (number == 0
      or entry.junction_campsite_end == chart.through(:campsites, chart.junction(number)))
}

spec fn are_campsites(chart: Chart, campsites: Campsites) -> Bool {
  opaque
  every position in 0..chart.size() {
    if chart.is_campsite(position) { has_campsite(chart, campsites, position) }
  }
}

spec fn has_campsite(chart: Chart, campsites: Campsites, position: Int) -> Bool {
  index = chart.through(:campsites, position) - 1
  index < campsites.packed.size
    and campsites.landing(index) == chart.landing_at(position)
    and campsites.depth(index) == chart.to_root(:meters, position)
}
