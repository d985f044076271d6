// Plans trips whose stops are few enough to list. Listing one takes a fraction of a nanosecond, so
// for most trips this is far quicker than the search in days.stet. It gives the same plans.
import arrays
import hint
import masks
import ./distance { Length }
import ./stops { Campsites, Leg }
import ./survey { LandingId }

// Stops are copied and compared this many at a time.
const row_size = 16

const max_campsites = 1000

pub inline fn can_list(meters: Int, campsite_count: Int) -> Bool {
  0 < meters <= u32.max_value() and campsite_count <= max_campsites
}

// The stops of several trips, one after another. `meters` is how far each is from its trip's start.
pub type StopList {
  pub readonly meters: List<u32> = [],
  pub readonly landings: List<LandingId> = [],
}

pub fn StopList.new() -> StopList { StopList {} }

pub fn StopList.clear(edit self) {
  @meters.clear()
  @landings.clear()
}

pub inline fn StopList.add(edit self, landing: LandingId, meters: u32) {
  @meters.push(meters)
  @landings.push(landing)
}

// The trip's distances fit in 32 bits, so arithmetic on the depths' low halves gives them exactly.
// Whole rows are copied, and what's past the leg is cut off afterward.
pub inline fn StopList.add_leg(edit self, campsites: Campsites, leg: Leg) {
  size = @meters.size + leg.end - leg.first
  base = u32.wrap(leg.base)
  if leg.is_rootward {
    var end: Int = leg.end
    loop {
      depths = row_before(campsites.depths.lows, end)
      @meters.extend(arrays.map(depths, depth => base -% depth))
      @landings.extend(row_before(campsites.landings, end))
      end -= row_size
      if end <= leg.first { break }
    }
  } else {
    var first: Int = leg.first
    loop {
      depths = row_from(campsites.depths.lows, first)
      @meters.extend(arrays.map(depths, depth => base +% depth))
      @landings.extend(row_from(campsites.landings, first))
      first += row_size
      if first >= leg.end { break }
    }
  }

  @meters.truncate(size)
  @landings.truncate(size)
}

// This has to come after the last trip, so that a whole row can be read from any stop.
pub fn StopList.finish(edit self) { @meters.grow_by(row_size, 0) }

// Returns a row of the items before `end`, last first, and then zeros if there are too few.
inline fn row_before(items: [u32], end: Int) -> [u32; row_size] {
  var row = [u32(0); row_size]
  if end >= row_size {
    window = items[end - row_size..end]
    for k in 0..row_size { row[k] = window[row_size - 1 - k] }
  } else {
    hint.cold_path()
    for k in 0..row_size {
      row[k] = if k < end { items[end - 1 - k] } else { 0 }
    }
  }

  row
}

inline fn row_from(items: [u32], first: Int) -> [u32; row_size] {
  var row = [u32(0); row_size]
  if first <= items.size - row_size {
    window = items[first..first + row_size]
    for k in 0..row_size { row[k] = window[k] }
  } else {
    hint.cold_path()
    for k in 0..row_size {
      row[k] = if first + k < items.size { items[first + k] } else { 0 }
    }
  }

  row
}

// Plans the trip from stop `first` to stop `last`. It adds the stop where each day ends, and
// returns true, or else adds each stop that's too far from the one before it.
pub inline fn plan(
  meters: [u32],
  first: Int,
  last: Int,
  limit: Length,
  edit ends: List<u32>,
) -> Bool {
  size = ends.size
  add_gaps(meters, first, last, limit, edit ends)
  if ends.size > size { return false }

  add_days(meters, first, last, limit, edit ends)
  true
}

inline fn add_gaps(meters: [u32], first: Int, last: Int, limit: Length, edit ends: List<u32>) {
  for at in first..last by row_size {
    // A difference only wraps past the trip's end, and those are left out.
    window = meters[at..at + row_size + 1]
    var gaps = u64(masks.bitmask_x16(k => window[k + 1] -% window[k] > limit))
    gaps &= (u64(1) << min(last - at, row_size)) - 1
    while gaps != 0 {
      ends.push(u32(at + 1 + gaps.trailing_zeros()))
      gaps = masks.clear_first_set_bit(gaps)
    }
  }
}

// Each day goes as far as it can. Every stop is stored, but only counted if the next is too far.
inline fn add_days(meters: [u32], first: Int, last: Int, limit: Length, edit ends: List<u32>) {
  var farthest = Int(meters[first]) + limit
  for stop in first + 1..last {
    is_end = meters[stop + 1] > farthest
    size = ends.size + Int(is_end)
    ends.push(u32(stop))
    ends.truncate(size)
    from_here = Int(meters[stop]) + limit
    farthest = if is_end { from_here } else { farthest }
  }

  ends.push(u32(last))
}
