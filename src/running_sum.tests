test "it agrees with a plain list" (numbers: List<u32>) {
  var sums = RunningSum.new()
  for number in numbers { sums.push(number) }

  for end in 0..=numbers.size {
    for first in 0..=end {
      expect sums.between(first, end) == numbers[first..end].sum(n => Int(n))
    }
  }
}
