// Plans trips whose stops are few enough to list. Listing one takes a fraction of a nanosecond, so
// for most trips this is far quicker than the search in days.stet. It gives the same plans, but
// only where every day has the same limit. The promises are the claims of `plan` and `add_leg`.
import masks
import ./chart { Waypoint, are_in_order }
import ./distance { Length }
import ./paces { Limits }
import ./plans { are_days, gap_ends, is_day, is_gap, is_plan, morning }
import ./stops {
  Campsites, Leg, PackedStop, landing_of, pack, meters_of, row_size, waypoint_of, waypoints_of,
}

const max_campsites = 1000

pub inline fn can_list(meters: Int, campsite_count: Int) -> Bool {
  0 < meters <= u32.max_value() and campsite_count <= max_campsites
}

// Adds a leg's campsites, each with its distance from the trip's start. Those fit in 32 bits, so
// arithmetic on the low halves of the depths gives them exactly. Whole rows are copied, and what's
// past the leg is cut off afterward.
pub inline fn add_leg(edit stops: List<PackedStop>, campsites: Campsites, leg: Leg) {
  spec passed = campsites.passed(leg)
  claim if leg.first <= leg.end and every stop in passed { 0 <= stop.meters <= u32.max_value() } {
    waypoints_of(stops) == waypoints_of(old stops) + passed
  }

  spec before = stops.size
  copy_leg(edit stops, campsites.packed, leg)
  prove every k, stop in passed {
    if 0 <= stop.meters <= u32.max_value() { waypoint_of(stops[before + k]) == stop }
  } by {
    wraps_exactly(campsites, leg, k)
  }
}

inline fn copy_leg(edit stops: List<PackedStop>, campsites: [PackedStop], leg: Leg) {
  spec before = (old stops).size
  claim if leg.first <= leg.end {
    stops.size == before + leg.end - leg.first and has_copied(old stops, stops, campsites, leg)
  }

  size = stops.size + leg.end - leg.first
  base = pack(u32.wrap(leg.base), 0)
  var row = [u64(0); row_size]
  if leg.first < row_size or leg.end > campsites.size - row_size {
    for passed in 0..leg.end - leg.first {
      invariant stops.size == before + passed and has_copied(old stops, stops, campsites, leg)

      stops.push(
        if leg.is_rootward {
          rootward_from(base, campsites[leg.end - 1 - passed])
        } else {
          base +% campsites[leg.first + passed]
        }
      )
    }
  } else if leg.is_rootward {
    var end: Int = leg.end
    loop {
      invariant stops.size == before + leg.end - end
        and has_copied(old stops, stops, campsites, leg)

      window = campsites[end - row_size..end]
      for k in 0..row_size { row[k] = rootward_from(base, window[row_size - 1 - k]) }
      stops.extend(row)
      end -= row_size
      if end <= leg.first { break }
    }
  } else {
    var first: Int = leg.first
    loop {
      invariant stops.size == before + first - leg.first
        and has_copied(old stops, stops, campsites, leg)

      window = campsites[first..first + row_size]
      for k in 0..row_size { row[k] = base +% window[k] }
      stops.extend(row)
      first += row_size
      if first >= leg.end { break }
    }
  }

  stops.truncate(size)
}

inline fn rootward_from(base: PackedStop, campsite: PackedStop) -> PackedStop {
  (base -% (campsite & 0xffff_ffff_0000_0000)) | (campsite & 0xffff_ffff)
}

// What's listed for a leg's campsite, once that many have been passed.
spec fn copied(campsites: [PackedStop], leg: Leg, passed: Int) -> PackedStop {
  base = pack(u32.wrap(leg.base), 0)
  if leg.is_rootward {
    rootward_from(base, campsites.get(leg.end - 1 - passed) else 0)
  } else {
    base +% (campsites.get(leg.first + passed) else 0)
  }
}

spec fn has_copied(
  before: [PackedStop],
  after: [PackedStop],
  campsites: [PackedStop],
  leg: Leg,
) -> Bool {
  after.starts_with(before) and every at in before.size..after.size {
    after[at] == copied(campsites, leg, at - before.size)
  }
}

proof fn halves_wrap(base: u32, campsite: PackedStop) {
  spec (up, down) = (rootward_from(pack(base, 0), campsite), pack(base, 0) +% campsite)
  claim landing_of(up) == landing_of(campsite) and landing_of(down) == landing_of(campsite) by bits
  claim meters_of(up) == base -% u32(meters_of(campsite)) by bits
  claim meters_of(down) == base +% u32(meters_of(campsite)) by bits
}

proof fn wraps_exactly(campsites: Campsites, leg: Leg, passed: Int) {
  require 0 <= passed < leg.end - leg.first

  spec stop = campsites.passed(leg)[passed]
  claim if 0 <= stop.meters <= u32.max_value() {
    waypoint_of(copied(campsites.packed, leg, passed)) == stop
  }

  spec index = if leg.is_rootward { leg.end - 1 - passed } else { leg.first + passed }
  halves_wrap(u32.wrap(leg.base), campsites.packed.get(index) else 0)
}

// This has to come after the last stop, so that a whole row can be read from any of them.
pub inline fn add_padding(edit stops: List<PackedStop>) { stops.extend([u64(0); row_size]) }

// Plans the trip from the first stop to stop `last`. It adds the stop where each day ends, and
// returns true, or else adds both ends of each stretch that's too long.
pub inline fn plan(
  stops: [PackedStop],
  last: Int,
  limit: Length,
  edit chosen: List<PackedStop>,
) -> Bool {
  require 0 < last < stops.size - row_size
  spec trip = up_to(stops, last)
  proved require are_in_order(trip)
  spec kept = (old chosen).size
  claim chosen.size > kept and chosen[..kept] == old chosen
  spec limits = Limits { day: limit }
  claim is_plan(trip, limits, result, waypoints_of(chosen[kept..]))

  // Whatever the rules are, no day is longer than the limit.
  claim if result {
    every at in kept..chosen.size {
      meters_of(chosen[at]) - (if at == kept { 0 } else { meters_of(chosen[at - 1]) }) <= limit
    }
  }

  size = chosen.size
  add_gaps(stops, last, limit, edit chosen)
  if chosen.size > size { return false }

  add_days(stops, last, limit, edit chosen)
  true
}

spec fn up_to(stops: [PackedStop], last: Int) -> [Waypoint] {
  waypoints_of(stops.first_items(max(last + 1, 0)))
}

inline fn add_gaps(stops: [PackedStop], last: Int, limit: Length, edit chosen: List<PackedStop>) {
  proved require 0 < last < stops.size - row_size
  spec kept = (old chosen).size
  claim chosen.size >= kept and chosen[..kept] == old chosen
  spec trip = up_to(stops, last)
  spec limits = Limits { day: limit }
  claim waypoints_of(chosen[kept..]) == gap_ends(trip, limits, last)

  var at = 0
  while at < last {
    invariant waypoints_of(chosen[kept..]) == gap_ends(trip, limits, min(at, last))

    window = stops[at..at + row_size + 1]
    count = min(last - at, row_size)
    var gaps = gaps_in(window, count, limit)
    spec var done = 0
    while gaps != 0 {
      invariant 0 <= done <= count
        and waypoints_of(chosen[kept..]) == gap_ends(trip, limits, at + done)
      invariant every k in 0..64 {
        has_bit(gaps, k) == (done <= k < count and is_gap(trip, limits, at + k))
      }

      k = masks.first_set_bit(gaps)

      proof plans.passes_no_gap(trip, limits, at + done, at + k)
      spec named = waypoints_of(chosen[kept..])
      chosen.push(window[k])
      chosen.push(window[k + 1])
      prove waypoints_of(chosen[kept..]) == named + [trip[at + k], trip[at + k + 1]]
      gaps = masks.clear_first_set_bit(gaps)
      spec done = k + 1
    }

    proof plans.passes_no_gap(trip, limits, at + done, at + count)
    at += row_size
  }
}

spec fn is_too_far(window: [PackedStop], k: Int, limit: Int) -> Bool {
  0 <= k < window.size - 1 and meters_of(window[k + 1]) - meters_of(window[k]) > limit
}

// Returns a bit for each of the first `count` stops that's too far from the next.
inline fn gaps_in(window: [PackedStop], count: Int, limit: Length) -> u64 {
  proved require window.size == row_size + 1, 0 <= count <= row_size
  claim every k in 0..64 {
    has_bit(result, k) == (k < count and is_too_far(window, k, limit))
  }

  var gaps: u64 = 0
  for k in 0..row_size {
    invariant every j in 0..64 { has_bit(gaps, j) == (j < k and is_too_far(window, j, limit)) }

    gaps = with_bit(gaps, k, meters_of(window[k + 1]) - meters_of(window[k]) > limit)
  }

  low_bits(gaps, count)
}

inline fn with_bit(word: u64, at: Int, bit: Bool) -> u64 {
  require 0 <= at < 64
  claim every k in 0..64 {
    has_bit(result, k) == (has_bit(word, k) or (bit and k == at))
  } by bits

  word | if bit { u64(1) << at } else { 0 }
}

inline fn low_bits(word: u64, count: Int) -> u64 {
  require 0 <= count < 64
  claim every k in 0..64 { has_bit(result, k) == (has_bit(word, k) and k < count) } by bits

  word & ((u64(1) << count) - 1)
}

spec fn go_farthest(trip: [Waypoint], limit: Int, ends: [Waypoint]) -> Bool {
  every day, end in ends { is_day(trip, limit, morning(ends, day), end) }
}

// Each day goes as far as it can. Every stop is stored, but only kept if the next is too far.
inline fn add_days(stops: [PackedStop], last: Int, limit: Length, edit chosen: List<PackedStop>) {
  spec trip = up_to(stops, last)
  spec limits = Limits { day: limit }
  proved require 0 < last < stops.size, are_in_order(trip)
  proved require every number in 0..last { not is_gap(trip, limits, number) }
  spec kept = (old chosen).size
  claim chosen.size > kept and chosen[..kept] == old chosen
  claim are_days(trip, limits, waypoints_of(chosen[kept..]))

  var farthest = meters_of(stops[0]) + limit
  for number in 1..last {
    invariant farthest == morning(waypoints_of(chosen[kept..]), chosen.size - kept) + limit
    invariant farthest - limit < trip[number].meters <= farthest
    invariant go_farthest(trip, limit, waypoints_of(chosen[kept..]))

    is_end = meters_of(stops[number + 1]) > farthest
    size = chosen.size + Int(is_end)
    chosen.push(stops[number])
    chosen.truncate(size)
    from_here = meters_of(stops[number]) + limit
    farthest = if is_end { from_here } else { farthest }
  }

  chosen.push(stops[last])
}
