// A list of numbers that adds up any range in constant time.

// totals[i] is the sum of the first i numbers.
pub type RunningSum { totals: List<Int> } where totals.size > 0

pub fn RunningSum.new() -> RunningSum { RunningSum { totals: [0] } }

pub fn RunningSum.push(edit self, number: u32) { @totals.push(@totals[@totals.size - 1] + number) }

pub fn RunningSum.before(self, end: Size) -> Int { @totals[end] }

pub fn RunningSum.between(self, first: Size, end: Size) -> Int { @totals[end] - @totals[first] }
