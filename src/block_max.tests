test "it agrees with a plain list" (numbers: List<u32>) {
  blocks = BlockMax.new(numbers)
  for end in 0..=numbers.size {
    for first in 0..=end {
      expect blocks.between(first, end) == (numbers[first..end].max() else 0)
    }
  }
}

test "a lone peak is found in just the ranges that hold it, however many blocks they cross" {
  for peak in 0..70 {
    blocks = BlockMax.new(List.filled_by(70, i => u32(i == peak)))
    for end in 0..=70 {
      for first in 0..=end {
        expect blocks.between(first, end) == u32(first <= peak < end)
      }
    }
  }
}
