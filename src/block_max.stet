// A fixed list of numbers that finds the largest in a short range with a few vector instructions.
// A tree over its blocks answers for the middle of a long one.
import ./range_max { RangeMax, largest_of }

const block_size = 16

// `numbers` ends with a block of zeros, so that a whole block can be read from any of them.
pub type BlockMax { pub readonly numbers: List<u32>, blocks: RangeMax }
  claim @blocks.numbers().size == @numbers.size / block_size
  claim every block, peak in @blocks.numbers() {
    peak == largest(@numbers, block * block_size, (block + 1) * block_size)
  }

pub fn BlockMax.new(take numbers: List<u32>) -> BlockMax {
  claim result.numbers.size == (old numbers).size + block_size
  claim result.numbers.starts_with(old numbers)

  numbers.reserve_exact(block_size)
  numbers.grow_by(block_size, 0)
  peaks = List.filled_by(numbers.size / block_size, block => {
    u64(largest_in(numbers, block * block_size, block_size))
  })

  BlockMax { numbers, blocks: RangeMax.new(peaks) }
}

// Returns 0 for an empty range.
pub inline fn BlockMax.between(self, first: Size, end: Size) -> u32 {
  require first <= end <= @numbers.size - block_size
  claim result == largest(@numbers, first, end)

  front = largest_in(@numbers, first, min(end - first, block_size))
  if end - first <= block_size { return front }

  ends = max(front, largest_in(@numbers, end - block_size, block_size))
  proof overlapping(@numbers, first, first + block_size, end - block_size, end)
  if end - first <= 2 * block_size { return ends }

  (low, high) = (first / block_size + 1, end / block_size)
  proof over_blocks(@numbers, @blocks.numbers(), low, high)
  proof overlapping(@numbers, first, first + block_size, low * block_size, high * block_size)
  proof overlapping(@numbers, first, high * block_size, end - block_size, end)
  max(ends, u32(@blocks.between(low, high)))
}

pub inline fn BlockMax.prefetch(self, first: Size) {
  @numbers.prefetch(first)
  @numbers.prefetch(first + block_size - 1)
}

inline fn largest_in(numbers: [u32], first: Int, count: Int) -> u32 {
  require 0 <= first <= numbers.size - block_size, 0 <= count <= block_size
  claim result == largest(numbers, first, first + count)

  window = numbers[first..first + block_size]
  var most: u32 = 0
  for k in 0..block_size {
    invariant most == largest(numbers, first, first + min(k, count))

    most = max(most, if i32(k) < i32(count) { window[k] } else { 0 })
  }

  most
}

pub spec fn largest(numbers: [u32], first: Int, end: Int) -> Int {
  claim result >= 0

  if not 0 <= first < end <= numbers.size { return 0 }
  max(largest(numbers, first, end - 1), Int(numbers[end - 1]))
}

proof fn joined(numbers: [u32], first: Int, middle: Int, end: Int) {
  require 0 <= first <= middle <= end <= numbers.size
  claim largest(numbers, first, end)
    == max(largest(numbers, first, middle), largest(numbers, middle, end))

  if middle < end { joined(numbers, first, middle, end - 1) }
}

// Counting a number twice does no harm.
proof fn overlapping(numbers: [u32], first: Int, first_end: Int, second: Int, end: Int) {
  claim if 0 <= first <= second <= first_end <= end <= numbers.size {
    largest(numbers, first, end)
      == max(largest(numbers, first, first_end), largest(numbers, second, end))
  }
}

proof fn over_blocks(numbers: [u32], peaks: [u64], low: Int, high: Int) {
  require 0 <= low <= high <= peaks.size, peaks.size == numbers.size / block_size
  require every block, peak in peaks {
    peak == largest(numbers, block * block_size, (block + 1) * block_size)
  }

  claim largest_of(peaks, low, high) == largest(numbers, low * block_size, high * block_size)

  if low < high {
    over_blocks(numbers, peaks, low + 1, high)
    joined(numbers, low * block_size, (low + 1) * block_size, high * block_size)
  }
}
