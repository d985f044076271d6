// A river system, packed into arrays in the order of its heavy paths. A trip is a few ranges of
// those, so it's summarized without walking its reaches.
import ./bit_vector { BitVectors, Bits }
import ./block_max { BlockMax }
import ./heavy_paths { HeavyPaths, Position, Span }
import ./obstacle { Grade, Graded }
import ./running_sum { RunningSum }
import ./stops { Campsite, Stops }
import ./survey { Survey }

// What each of a river's bit vectors marks.
const rapid_bits = 0
const portage_bits = 1
const campsite_bits = 2

pub type River {
  pub readonly map: Survey,
  pub readonly paths: HeavyPaths,
  pub readonly obstacles: Graded,

  // These have an item for each position.
  meters: RunningSum,
  rootward_meters: RunningSum,  // This counts only the reaches that flow toward the root.
  marks: BitVectors,

  // These have an item for each obstacle, portage or campsite, which the bit vectors' ranks find.
  grades: BlockMax,
  carried_meters: RunningSum,
  campsite_marks: List<Campsite>,
}

// Distances are in meters. `campsites` leaves out the trip's own two ends.
pub data Summary {
  distance: Int = 0,
  downstream: Int = 0,
  upstream: Int = 0,
  reaches: Int = 0,
  rapids: Int = 0,
  portages: Int = 0,
  carried: Int = 0,
  campsites: Int = 0,
  hardest: Grade = 0,
}

pub fn River.new(take map: Survey) -> River {
  paths = HeavyPaths.new(map)
  count = map.landing_count()
  var meters = RunningSum.new(), rootward_meters = RunningSum.new()
  for position, landing in paths.landings {
    if position == 0 {
      // The root has no reach.
      meters.push(0)
      rootward_meters.push(0)
      continue
    }

    reach = map.reaches[paths.reach_index(u32(position))]
    meters.push(reach.length)
    rootward_meters.push(if reach.upper == landing { reach.length } else { 0 })
  }

  var bits = [Bits.zeros(count); bit_vector.vector_count]
  for landing in map.campsites { bits[campsite_bits].set(paths.position(landing)) }
  positions =
    map.obstacles.items.map(item => max(paths.position(item.upper), paths.position(item.lower)))
  for index, item in map.obstacles.items {
    bits[if item.is_rapid() { rapid_bits } else { portage_bits }].set(positions[index])
  }

  marks = BitVectors.new(bits)
  (obstacles, listed_grades) = map.obstacles.graded()
  var grades = List.filled(positions.size, u32(0))
  var carries = List.filled(marks.rank(portage_bits, count - 1), u32(0))
  for index, item in map.obstacles.items {
    position = positions[index]
    portages = marks.rank(portage_bits, position - u32(item.is_rapid()))
    grades[marks.rank(rapid_bits, position) + portages - 1] = listed_grades[index]
    if map.obstacles.of_kind(item.kind) is :portage(length) { carries[portages - 1] = length }
  }

  var carried_meters = RunningSum.new()
  for length in carries { carried_meters.push(length) }

  var campsite_marks = List<Campsite>()
  for position in 0..count {
    if marks.get(campsite_bits, position) {
      campsite_marks.push(Campsite { position: u32(position), mark: meters.before(position + 1) })
    }
  }

  River {
    map,
    paths,
    obstacles,
    meters,
    rootward_meters,
    marks,
    grades: BlockMax.new(grades),
    carried_meters,
    campsite_marks,
  }
}

fn River.ones_before(self, vector: Int, end: Position) -> Size {
  if end == 0 { 0 } else { @marks.rank(vector, end - 1) }
}

pub fn River.find(self, name: Str) -> Position? { @paths.position(try @map.find(name)) }

pub fn River.name(self, position: Position) -> Str { @map.name(@paths.landings[position]) }

pub fn River.summary(self, start: Position, finish: Position) -> Summary {
  claim result.distance == result.downstream + result.upstream

  if start == finish { return Summary {} }

  // The second half of the trip is the finish's way to the meeting, run backward.
  meeting = @paths.meeting(start, finish)
  first = @toward_root(start, meeting)
  second = @toward_root(finish, meeting)
  Summary {
    distance: first.distance + second.distance,
    downstream: first.downstream + second.upstream,
    upstream: first.upstream + second.downstream,
    reaches: first.reaches + second.reaches,
    rapids: first.rapids + second.rapids,
    portages: first.portages + second.portages,
    carried: first.carried + second.carried,
    campsites: first.campsites
      + second.campsites
      + Int(meeting != start and meeting != finish and @marks.get(campsite_bits, meeting)),
    hardest: max(first.hardest, second.hardest),
  }
}

// Going back the other way swaps upstream and downstream, and changes nothing else.
pub proof fn reversing_swaps_directions(river: River, a: Position, b: Position) {
  claim if river.summary(a, b) returns there and river.summary(b, a) returns back {
    back == Summary { ..there, downstream: there.upstream, upstream: there.downstream }
  }
}

// Summarizes a trip to a landing that's on the way to the root.
fn River.toward_root(self, start: Position, ancestor: Position) -> Summary {
  var summary = Summary {}
  @paths.each_span(start, ancestor, span => {
    summary.distance += @meters.between(span.first, span.end)
    summary.downstream += @rootward_meters.between(span.first, span.end)
    summary.reaches += span.end - span.first
    summary.campsites += @campsites_between(span.first, min(span.end, start)).size

    first_rapid = @ones_before(rapid_bits, span.first)
    end_rapid = @ones_before(rapid_bits, span.end)
    summary.rapids += end_rapid - first_rapid

    first_portage = @ones_before(portage_bits, span.first)
    end_portage = @ones_before(portage_bits, span.end)
    summary.portages += end_portage - first_portage
    summary.carried += @carried_meters.between(first_portage, end_portage)
    hardest = @grades.between(first_rapid + first_portage, end_rapid + end_portage)
    summary.hardest = max(summary.hardest, hardest)
  })

  summary.upstream = summary.distance - summary.downstream
  summary
}

pub fn River.stops(self, start: Position, finish: Position) -> Stops {
  meeting = @paths.meeting(start, finish)
  var stops = Stops.new(start, finish)
  @paths.each_span(start, meeting, span => {
    campsites = @campsites_between(span.first, min(span.end, start))
    stops.add(campsites, @meters.before(span.end), @meters.before(span.first))
  })

  if meeting != start and meeting != finish {
    mark = @meters.before(meeting + 1)
    stops.add(@campsites_between(meeting, meeting + 1), mark, mark)
  }

  var from_finish = List<Span>()
  @paths.each_span(finish, meeting, span => from_finish.push(span))
  for span in reverse from_finish {
    campsites = @campsites_between(span.first, min(span.end, finish))
    stops.add(campsites, @meters.before(span.first), @meters.before(span.end))
  }

  stops
}

fn River.campsites_between(self, first: Position, end: Position) -> [Campsite] {
  @campsite_marks[@ones_before(campsite_bits, first)..@ones_before(campsite_bits, end)]
}
