// A river system, packed into arrays in the order of its heavy paths. A trip is a few ranges of
// those, so it's summarized without walking its reaches.
import ./bit_vector { BitVector }
import ./heavy_paths { HeavyPaths, Position, Span }
import ./obstacle { Located }
import ./range_max { RangeMax }
import ./running_sum { RunningSum }
import ./stops { Campsite, Stops }
import ./survey { Survey }

pub type River {
  pub readonly map: Survey,
  pub readonly paths: HeavyPaths,

  // These have an item for each position.
  meters: RunningSum,
  rootward_meters: RunningSum,  // This counts only the reaches that flow toward the root.
  rapids: BitVector,
  portages: BitVector,
  campsites: BitVector,

  // These have an item for each rapid, portage or campsite, which its bit vector's rank finds.
  rapid_keys: RangeMax,
  portage_keys: RangeMax,
  carried_meters: RunningSum,
  campsite_marks: List<Campsite>,
}

// Distances are in meters. `campsites` leaves out the trip's own two ends.
pub data Summary {
  distance: Int = 0,
  downstream: Int = 0,
  upstream: Int = 0,
  reaches: Int = 0,
  rapids: Int = 0,
  portages: Int = 0,
  carried: Int = 0,
  campsites: Int = 0,
  hardest_key: u64 = 0,
}

pub fn Summary.hardest(self) -> Located? { obstacle.from_key(@hardest_key) }

pub fn River.new(take map: Survey) -> River {
  paths = HeavyPaths.new(map)
  var is_campsite = List.filled(map.landing_count(), false)
  for landing in map.campsites { is_campsite[landing] = true }

  var meters = RunningSum.new(), rootward_meters = RunningSum.new()
  var rapids = BitVector.new(), portages = BitVector.new(), campsites = BitVector.new()
  var rapid_keys = List<u64>(), portage_keys = List<u64>(), carried_meters = RunningSum.new()
  for position, landing in paths.landings {
    campsites.push(is_campsite[landing])
    if position == 0 {
      // The root has no reach.
      meters.push(0)
      rootward_meters.push(0)
      rapids.push(false)
      portages.push(false)
      continue
    }

    reach_index = paths.reach_index(u32(position))
    reach = map.reaches[reach_index]
    meters.push(reach.length)
    rootward_meters.push(if reach.upper == landing { reach.length } else { 0 })
    rapids.push(reach.rapid is not none)
    portages.push(reach.portage is not none)
    if reach.rapid is some(class) {
      rapid_keys.push(Located { obstacle: :rapid(class), reach_index }.key())
    }

    if reach.portage is some(carried) {
      portage_keys.push(Located { obstacle: :portage(carried), reach_index }.key())
      carried_meters.push(carried)
    }
  }

  var campsite_marks = List<Campsite>()
  for position in 0..campsites.size {
    if campsites.get(position) {
      campsite_marks.push(Campsite { position: u32(position), mark: meters.before(position + 1) })
    }
  }

  River {
    map,
    paths,
    meters,
    rootward_meters,
    rapids,
    portages,
    campsites,
    rapid_keys: RangeMax.new(rapid_keys),
    portage_keys: RangeMax.new(portage_keys),
    carried_meters,
    campsite_marks,
  }
}

pub fn River.find(self, name: Str) -> Position? { @paths.position(try @map.find(name)) }

pub fn River.name(self, position: Position) -> Str { @map.name(@paths.landings[position]) }

pub fn River.summary(self, start: Position, finish: Position) -> Summary {
  claim result.distance == result.downstream + result.upstream

  if start == finish { return Summary {} }

  // The second half of the trip is the finish's way to the meeting, run backward.
  meeting = @paths.meeting(start, finish)
  first = @toward_root(start, meeting)
  second = @toward_root(finish, meeting)
  Summary {
    distance: first.distance + second.distance,
    downstream: first.downstream + second.upstream,
    upstream: first.upstream + second.downstream,
    reaches: first.reaches + second.reaches,
    rapids: first.rapids + second.rapids,
    portages: first.portages + second.portages,
    carried: first.carried + second.carried,
    campsites: first.campsites
      + second.campsites
      + Int(meeting != start and meeting != finish and @campsites.get(meeting)),
    hardest_key: max(first.hardest_key, second.hardest_key),
  }
}

// Going back the other way swaps upstream and downstream, and changes nothing else.
pub proof fn reversing_swaps_directions(river: River, a: Position, b: Position) {
  claim if river.summary(a, b) returns there and river.summary(b, a) returns back {
    back == Summary { ..there, downstream: there.upstream, upstream: there.downstream }
  }
}

// Summarizes a trip to a landing that's on the way to the root.
fn River.toward_root(self, start: Position, ancestor: Position) -> Summary {
  var summary = Summary {}
  @paths.each_span(start, ancestor, span => {
    summary.distance += @meters.between(span.first, span.end)
    summary.downstream += @rootward_meters.between(span.first, span.end)
    summary.reaches += span.end - span.first
    summary.campsites += @campsites.rank(min(span.end, start)) - @campsites.rank(span.first)

    first_rapid = @rapids.rank(span.first)
    end_rapid = @rapids.rank(span.end)
    summary.rapids += end_rapid - first_rapid
    summary.hardest_key = max(summary.hardest_key, @rapid_keys.between(first_rapid, end_rapid))

    first_portage = @portages.rank(span.first)
    end_portage = @portages.rank(span.end)
    summary.portages += end_portage - first_portage
    summary.carried += @carried_meters.between(first_portage, end_portage)
    summary.hardest_key =
      max(summary.hardest_key, @portage_keys.between(first_portage, end_portage))
  })

  summary.upstream = summary.distance - summary.downstream
  summary
}

pub fn River.stops(self, start: Position, finish: Position) -> Stops {
  meeting = @paths.meeting(start, finish)
  var stops = Stops.new(start, finish)
  @paths.each_span(start, meeting, span => {
    campsites = @campsites_between(span.first, min(span.end, start))
    stops.add(campsites, @meters.before(span.end), @meters.before(span.first))
  })

  if meeting != start and meeting != finish {
    mark = @meters.before(meeting + 1)
    stops.add(@campsites_between(meeting, meeting + 1), mark, mark)
  }

  var from_finish = List<Span>()
  @paths.each_span(finish, meeting, span => from_finish.push(span))
  for span in reverse from_finish {
    campsites = @campsites_between(span.first, min(span.end, finish))
    stops.add(campsites, @meters.before(span.first), @meters.before(span.end))
  }

  stops
}

fn River.campsites_between(self, first: Position, end: Position) -> [Campsite] {
  @campsite_marks[@campsites.rank(first)..@campsites.rank(end)]
}
