// A fixed list of numbers that finds the largest in any range in logarithmic time.

// A binary tree in an array. The second half is the numbers, and each node before that is the
// larger of nodes 2i and 2i + 1.
pub type RangeMax { nodes: List<u64> }

pub fn RangeMax.new(numbers: [u64]) -> RangeMax {
  var nodes = List.filled(numbers.size, u64(0))
  nodes.extend(numbers)
  for i in reverse 1..numbers.size { nodes[i] = max(nodes[2 * i], nodes[2 * i + 1]) }
  RangeMax { nodes }
}

// Returns 0 for an empty range.
pub fn RangeMax.between(self, first: Size, end: Size) -> u64 {
  require first <= end <= @nodes.size / 2

  var largest = u64(0), low = first + @nodes.size / 2, high = end + @nodes.size / 2
  while low < high {
    // Counting a node twice does no harm, so both ends are taken with no test of whether their
    // parents would cover them.
    largest = max(largest, max(@nodes[low], @nodes[high - 1]))
    low = (low + 1) / 2
    high /= 2
  }

  largest
}
