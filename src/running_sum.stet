// A list of numbers that adds up any range in constant time.

// totals[i] is the sum of the first i numbers.
pub type RunningSum { totals: List<Int>, pub readonly numbers: ProofOnly<List<u32>> }
  where totals.size > 0
  claim @totals.size == @numbers.size + 1
  claim every i, total in @totals { total == @numbers[..i].sum() }

fn RunningSum.new() -> RunningSum {
  claim result.numbers.size == 0

  RunningSum { totals: [0], numbers: proof_only([]) }
}

pub fn RunningSum.of(numbers: [u32]) -> RunningSum {
  claim result.numbers == numbers

  var sums = RunningSum.new()
  sums.totals.reserve_exact(numbers.size)
  for number in numbers { sums.push(number) }
  sums
}

fn RunningSum.push(edit self, number: u32) {
  claim @numbers == old @numbers + [number]

  @totals.push(@totals[@totals.size - 1] + number)
  @numbers = proof_only(@numbers + [number])
}

pub inline fn RunningSum.before(self, end: Size) -> Int {
  claim end <= @numbers.size and result == @numbers[..end].sum()

  @totals[end]
}

pub inline fn RunningSum.prefetch(self, end: Size) { @totals.prefetch(end) }
