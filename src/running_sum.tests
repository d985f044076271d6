test "it agrees with a plain list" (numbers: List<u32>) {
  sums = RunningSum.of(numbers)
  for end in 0..=numbers.size {
    for first in 0..=end {
      expect sums.before(end) - sums.before(first) == numbers[first..end].sum(n => Int(n))
    }
  }
}
