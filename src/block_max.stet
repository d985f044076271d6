// A fixed list of numbers that finds the largest in a short range with a few vector instructions.
// A tree over its blocks answers for the middle of a long one.
import ./range_max { RangeMax }

const block_size = 16

// `numbers` ends with a block of zeros, so that a whole block can be read from any of them.
pub type BlockMax { numbers: List<u32>, blocks: RangeMax }

pub fn BlockMax.new(take numbers: List<u32>) -> BlockMax {
  numbers.reserve_exact(block_size)
  numbers.grow_by(block_size, 0)
  peaks = List.filled_by(numbers.size / block_size, block => {
    u64(largest_in(numbers[block * block_size..], block_size))
  })

  BlockMax { numbers, blocks: RangeMax.new(peaks) }
}

// Returns 0 for an empty range.
pub inline fn BlockMax.between(self, first: Size, end: Size) -> u32 {
  require first <= end <= @numbers.size - block_size

  largest = largest_in(@numbers[first..], min(end - first, block_size))
  if end - first <= block_size { return largest }

  ends = max(largest, largest_in(@numbers[end - block_size..], block_size))
  if end - first <= 2 * block_size { return ends }
  max(ends, u32(@blocks.between(first / block_size + 1, end / block_size)))
}

pub inline fn BlockMax.prefetch(self, first: Size) {
  @numbers.prefetch(first)
  @numbers.prefetch(first + block_size - 1)
}

inline fn largest_in(numbers: [u32], count: Int) -> u32 {
  require numbers.size >= block_size, 0 <= count <= block_size

  var largest: u32 = 0
  for k in 0..block_size {
    largest = max(largest, if i32(k) < i32(count) { numbers[k] } else { 0 })
  }

  largest
}
