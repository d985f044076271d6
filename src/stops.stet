// The places where a day of a trip can begin or end: its start, each campsite on the way, and its
// finish. They're numbered in that order. A Stops doesn't list them, but keeps only a range of the
// river's campsites for each heavy path that the trip is on.
import ./chart { Waypoint, from_end_to_end }
import ./paces { Ticks }
import ./survey { LandingId }

// A landing in the low half, and a distance in meters in the high half. It's a plain number so that
// vectors can hold it.
pub type PackedStop = u64

pub inline fn pack(meters: u32, landing: LandingId) -> PackedStop {
  claim meters_of(result) == meters and landing_of(result) == landing

  (u64(meters) << 32) | landing
}

pub inline fn meters_of(stop: PackedStop) -> Int { Int(stop >> 32) }

pub inline fn landing_of(stop: PackedStop) -> LandingId { u32(stop & 0xffff_ffff) }

pub spec fn waypoint_of(stop: PackedStop) -> Waypoint {
  Waypoint { landing: landing_of(stop), meters: meters_of(stop) }
}

pub spec fn waypoints_of(stops: [PackedStop]) -> [Waypoint] { stops.map(stop => waypoint_of(stop)) }

// A river's campsites, in the order of their positions. In place of a distance, each has the low
// half of its depth, and as in a Depths, the high halves are left out if they're all 0.
pub data Campsites { packed: List<PackedStop>, highs: List<u32> }

pub spec fn Campsites.depth(self, index: Int) -> Int {
  meters_of(@packed.get(index) else 0) + Int(@highs.get(index) else 0) * (1 << 32)
}

pub spec fn Campsites.landing(self, index: Int) -> Int { landing_of(@packed.get(index) else 0) }

// `meters` is how far it is from the trip's start.
pub data Stop { number: Size, landing: LandingId, meters: Int }

pub spec fn Stop.waypoint(self) -> Waypoint { Waypoint { landing: @landing, meters: @meters } }

// A stop with how far it is from the trip's start, and how long it takes to get there.
pub data TimedStop { landing: LandingId, meters: Int, time: Ticks }

// The campsites from `first` up to but not including `end`, which a trip passes on one heavy path.
// On the way to the root, one is `base` less its depth from the start, and otherwise `base` plus
// it.
pub data Leg { first: Size, end: Size, is_rootward: Bool, base: Int }

pub spec fn Campsites.waypoint(self, index: Int, is_rootward: Bool, base: Int) -> Waypoint {
  meters = if is_rootward { base - @depth(index) } else { base + @depth(index) }
  Waypoint { landing: @landing(index), meters }
}

// A leg's campsites, from the farthest from the root to the nearest.
pub spec fn Campsites.climbed(self, leg: Leg) -> [Waypoint] {
  range_list(leg.first, leg.end)
    .reversed()
    .map(index => @waypoint(index, leg.is_rootward, leg.base))
}

// A leg's campsites, in the order that the trip passes them.
pub spec fn Campsites.passed(self, leg: Leg) -> [Waypoint] {
  if leg.is_rootward { @climbed(leg) } else { @climbed(leg).reversed() }
}

pub spec fn Campsites.along(self, legs: [Leg]) -> [Waypoint] {
  last = legs.last() else return []
  @along(legs[..legs.size - 1]) + @passed(last)
}

pub proof fn leg_is_along(campsites: Campsites, legs: [Leg], index: Int) {
  require 0 <= index < legs.size

  spec through = campsites.along(legs[..index]) + campsites.passed(legs[index])
  claim through == campsites.along(legs[..index + 1])
    and through.is_prefix_of(campsites.along(legs))
  claim every stop in campsites.passed(legs[index]) { campsites.along(legs).has(stop) }

  if index + 1 < legs.size { leg_is_along(campsites, legs[..legs.size - 1], index) }
}

// Stops are copied and compared this many at a time.
pub const row_size = 8

// Sends for the memory that a leg's rows are in, or for both ends of it if the leg is long.
pub inline fn Campsites.prefetch(self, leg: Leg) {
  @packed.prefetch(leg.first)
  @packed.prefetch(leg.first + row_size)
  @packed.prefetch(leg.end - row_size)
  @packed.prefetch(leg.end)
}

pub type Stops {
  campsites: read Campsites,
  start: LandingId,
  finish: LandingId,
  meters: Int,
  legs: List<(Size, Leg)>,  // Each has the number of its first stop.
  campsite_count: Size,
  passed: ProofOnly<List<Waypoint>>,
}
  claim @campsite_count == @passed.size and are_numbered(@campsites, @legs, @passed)

spec fn are_numbered(campsites: Campsites, legs: [(Size, Leg)], passed: [Waypoint]) -> Bool {
  every k, (first_stop, leg) in legs {
    next = if k + 1 < legs.size { legs[k + 1].0 } else { passed.size + 1 }
    1 <= first_stop <= next <= passed.size + 1
      and passed[first_stop - 1..next - 1] == campsites.passed(leg)
  }
}

pub spec fn Stops.all(self) -> [Waypoint] { from_end_to_end(@start, @passed, @finish, @meters) }

pub fn Stops.new(
  campsites: Campsites,
  start: LandingId,
  finish: LandingId,
  meters: Int,
  legs: [Leg],
) -> Stops {
  claim result.all() == from_end_to_end(start, campsites.along(legs), finish, meters)

  var numbered = List<(Size, Leg)>(), count: Size = 0
  for leg in legs {
    if leg.first < leg.end {
      numbered.push((count + 1, leg))
      count += leg.end - leg.first
    }
  }

  Stops {
    campsites,
    start,
    finish,
    meters,
    legs: numbered,
    campsite_count: count,
    passed: proof_only(campsites.along(legs)),
  }
}

// Returns the finish's number. A trip that goes nowhere has only one stop.
pub fn Stops.last(self) -> Size {
  claim result == @all().size - 1

  if @start == @finish { 0 } else { @campsite_count + 1 }
}

pub fn Stops.get(self, number: Size) -> Stop {
  require number <= @last()
  claim result.number == number and result.waypoint() == @all()[number]

  if number == 0 { return Stop { number, landing: @start, meters: 0 } }
  if number == @last() { return Stop { number, landing: @finish, meters: @meters } }

  (first_stop, leg) = @legs[@legs.partition_point(each => each.0 <= number) - 1]
  passed = number - first_stop
  index = if leg.is_rootward { leg.end - 1 - passed } else { leg.first + passed }
  high = if @campsites.highs.is_empty() { 0 } else { Int(@campsites.highs[index]) }
  depth = meters_of(@campsites.packed[index]) + high * (1 << 32)
  Stop {
    number,
    landing: landing_of(@campsites.packed[index]),
    meters: if leg.is_rootward { leg.base - depth } else { leg.base + depth },
  }
}
