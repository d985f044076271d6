// The system hands over memory a page at a time, when it's first written, and that can take longer
// than the work that fills it.

// Returns how much room to make for a guessed number of items.
pub fn with_margin(expected: Size) -> Size { expected + expected / 16 }

// Returns an empty list with room for about `expected` items, whose pages all cores have fetched.
// `zero` should be all zeros, since a list of those isn't written when it's made.
pub inline fn prepared<T: Plain>(expected: Size, zero: T) -> List<T> {
  var items = List.filled(with_margin(expected), zero)
  items[..expected].parallel_chunks(1 << 16, (_, edit part) => {
    for at in 0..part.size by 128 { part[at] = zero }
  })

  items.clear()
  items
}

// The allocator keeps large freed lists for reuse, until it has to ask the system for more. This
// has it ask for `size` bytes, which are never written, and so give back what it's keeping.
pub fn trim(size: Size) { List.filled(size, u8(0)).prefetch(0) }
