test "it agrees with a plain list" (numbers: List<u64>) {
  tree = RangeMax.new(numbers)
  for end in 0..=numbers.size {
    for first in 0..=end {
      expect tree.between(first, end) == (numbers[first..end].max() else 0)
    }
  }
}

test "a lone peak is found in just the ranges that hold it, whatever the size" {
  for size in 1..=18 {
    for peak in 0..size {
      tree = RangeMax.new(List.filled_by(size, i => u64(i == peak)))
      for end in 0..=size {
        for first in 0..=end { expect tree.between(first, end) == u64(first <= peak < end) }
      }
    }
  }
}
