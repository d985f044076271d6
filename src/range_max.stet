// A fixed list of numbers that finds the largest in any range in logarithmic time.

// A binary tree in an array. The second half is the numbers, and each node before that is the
// larger of nodes 2i and 2i + 1.
pub type RangeMax { nodes: List<u64> }
  claim is_tree(@nodes)

pub fn RangeMax.new(numbers: [u64]) -> RangeMax {
  claim result.numbers() == numbers

  var nodes = List.filled(numbers.size, u64(0))
  nodes.extend(numbers)
  for i in reverse 1..numbers.size { nodes[i] = max(nodes[2 * i], nodes[2 * i + 1]) }

  RangeMax { nodes }
}

// Returns 0 for an empty range.
pub fn RangeMax.between(self, first: Size, end: Size) -> u64 {
  require first <= end <= @nodes.size / 2
  claim result == largest_of(@numbers(), first, end)

  var largest = u64(0), low = first + @nodes.size / 2, high = end + @nodes.size / 2
  proof shifted(@nodes, @nodes.size / 2, first, end)
  spec answer = largest_of(@nodes, low, high)
  while low < high {
    invariant answer == max(Int(largest), largest_of(@nodes, low, high))

    proof one_level_up(@nodes, low, high)

    // Counting a node twice does no harm, so both ends are taken with no test of whether their
    // parents would cover them.
    largest = max(largest, max(@nodes[low], @nodes[high - 1]))
    low = (low + 1) / 2
    high /= 2
  }

  largest
}

pub spec fn RangeMax.numbers(self) -> [u64] { @nodes[@nodes.size / 2..] }

pub spec fn largest_of(numbers: [u64], first: Int, end: Int) -> Int {
  claim result >= 0

  if not 0 <= first < end <= numbers.size { return 0 }
  max(Int(numbers[first]), largest_of(numbers, first + 1, end))
}

spec fn covers_children(nodes: [u64], i: Int) -> Bool {
  0 <= i and 2 * i + 1 < nodes.size and nodes[i] == max(nodes[2 * i], nodes[2 * i + 1])
}

spec fn is_tree(nodes: [u64]) -> Bool {
  nodes.size % 2 == 0 and every i in 1..nodes.size / 2 { covers_children(nodes, i) }
}

proof fn shifted(nodes: [u64], offset: Int, first: Int, end: Int) {
  require 0 <= offset, 0 <= first <= end <= nodes.size - offset
  claim largest_of(nodes[offset..], first, end) == largest_of(nodes, offset + first, offset + end)

  if first < end { shifted(nodes, offset, first + 1, end) }
}

// The parents of a range cover all of it, except perhaps its two ends.
proof fn one_level_up(nodes: [u64], low: Int, high: Int) {
  require is_tree(nodes), 1 <= low < high <= nodes.size
  claim largest_of(nodes, low, high)
    == max(Int(max(nodes[low], nodes[high - 1])), largest_of(nodes, (low + 1) / 2, high / 2))
  claim low % 2 == 1
    or largest_of(nodes, low, high)
      == max(Int(nodes[high - 1]), largest_of(nodes, low / 2, high / 2))

  if low % 2 == 1 {
    if low + 1 < high { one_level_up(nodes, low + 1, high) }
  } else if low + 1 < high {
    if low + 2 < high { one_level_up(nodes, low + 2, high) }
  }
}
