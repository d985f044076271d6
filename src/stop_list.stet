// Plans trips whose stops are few enough to list. Listing one takes a fraction of a nanosecond, so
// for most trips this is far quicker than the search in days.stet. It gives the same plans.
import hint
import masks
import ./distance { Length }
import ./stops { Leg, Mark, mark, meters_of }

// Stops are copied and compared this many at a time.
const row_size = 8

const max_campsites = 1000

pub inline fn can_list(meters: Int, campsite_count: Int) -> Bool {
  0 < meters <= u32.max_value() and campsite_count <= max_campsites
}

// Adds a leg's campsites, each with its distance from the trip's start. Those fit in 32 bits, so
// arithmetic on the low halves of the depths gives them exactly. Whole rows are copied, and what's
// past the leg is cut off afterward.
pub inline fn add_leg(edit stops: List<Mark>, campsites: [Mark], leg: Leg) {
  size = stops.size + leg.end - leg.first
  base = mark(u32.wrap(leg.base), 0)
  var row = [u64(0); row_size]
  if leg.first < row_size or leg.end > campsites.size - row_size {
    hint.cold_path()
    for passed in 0..leg.end - leg.first {
      stops.push(
        if leg.is_rootward {
          rootward_from(base, campsites[leg.end - 1 - passed])
        } else {
          base +% campsites[leg.first + passed]
        }
      )
    }
  } else if leg.is_rootward {
    var end: Int = leg.end
    loop {
      window = campsites[end - row_size..end]
      for k in 0..row_size { row[k] = rootward_from(base, window[row_size - 1 - k]) }
      stops.extend(row)
      end -= row_size
      if end <= leg.first { break }
    }
  } else {
    var first: Int = leg.first
    loop {
      window = campsites[first..first + row_size]
      for k in 0..row_size { row[k] = base +% window[k] }
      stops.extend(row)
      first += row_size
      if first >= leg.end { break }
    }
  }

  stops.truncate(size)
}

inline fn rootward_from(base: Mark, campsite: Mark) -> Mark {
  (base -% (campsite & 0xffff_ffff_0000_0000)) | (campsite & 0xffff_ffff)
}

// Sends for the memory that `add_leg` will read, or for both ends of it if the leg is long.
pub inline fn prefetch_leg(campsites: [Mark], leg: Leg) {
  campsites.prefetch(leg.first)
  campsites.prefetch(leg.first + row_size)
  campsites.prefetch(leg.end - row_size)
  campsites.prefetch(leg.end)
}

// This has to come after the last stop, so that a whole row can be read from any of them.
pub inline fn add_padding(edit stops: List<Mark>) { stops.extend([u64(0); row_size]) }

// Plans the trip from the first stop to stop `last`. It adds the stop where each day ends, and
// returns true, or else adds both ends of each stretch that's too long.
pub inline fn plan(stops: [Mark], last: Int, limit: Length, edit chosen: List<Mark>) -> Bool {
  size = chosen.size
  add_gaps(stops, last, limit, edit chosen)
  if chosen.size > size { return false }

  add_days(stops, last, limit, edit chosen)
  true
}

inline fn add_gaps(stops: [Mark], last: Int, limit: Length, edit chosen: List<Mark>) {
  for at in 0..last by row_size {
    window = stops[at..at + row_size + 1]
    var gaps: u64 = 0
    for k in 0..row_size {
      gaps |= if meters_of(window[k + 1]) - meters_of(window[k]) > limit { u64(1) << k } else { 0 }
    }

    gaps &= (u64(1) << min(last - at, row_size)) - 1
    while gaps != 0 {
      chosen.push(window[gaps.trailing_zeros()])
      chosen.push(window[gaps.trailing_zeros() + 1])
      gaps = masks.clear_first_set_bit(gaps)
    }
  }
}

// Each day goes as far as it can. Every stop is stored, but only kept if the next is too far.
inline fn add_days(stops: [Mark], last: Int, limit: Length, edit chosen: List<Mark>) {
  var farthest = meters_of(stops[0]) + limit
  for number in 1..last {
    is_end = meters_of(stops[number + 1]) > farthest
    size = chosen.size + Int(is_end)
    chosen.push(stops[number])
    chosen.truncate(size)
    from_here = meters_of(stops[number]) + limit
    farthest = if is_end { from_here } else { farthest }
  }

  chosen.push(stops[last])
}
