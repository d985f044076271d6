// A list of bits that counts the ones in any range in constant time.

// The count is beside its bits, so that a query takes one read from memory.
data Block { bits: u64, ones_before: Size }

// The last block is never full, so there's a block for every index up to and including `size`.
pub type BitVector {
  blocks: List<Block>,
  pub readonly size: Size,
  pub readonly pushed: ProofOnly<List<Bool>>,
} where blocks.size == size / 64 + 1
  claim @pushed.size == @size
  claim every i in 0..64 * @blocks.size {
    bit_at(@blocks[i / 64].bits, i % 64) == (i < @size and @pushed[i])
  }
  claim every b, block in @blocks { block.ones_before == ones_in(@pushed[..64 * b]) }

pub fn BitVector.new() -> BitVector {
  claim result.size == 0

  BitVector { blocks: [Block { bits: 0, ones_before: 0 }], size: 0, pushed: proof_only([]) }
}

pub fn BitVector.push(edit self, bit: Bool) {
  claim @pushed == old @pushed + [bit]

  @pushed = proof_only(@pushed + [bit])
  edit block = @blocks[@size / 64]
  block.bits = with_bit(block.bits, @size % 64, bit)
  if @size % 64 == 63 {
    proof counts_word(block.bits, @pushed, @size - 63, 64)
    @blocks.push(Block { bits: 0, ones_before: block.ones_before + block.bits.count_ones() })
  }

  @size += 1
}

pub fn BitVector.get(self, index: Size) -> Bool {
  require index < @size
  claim result == @pushed[index]

  (@blocks[index / 64].bits >> (index % 64)) & 1 == 1
}

// Counts the ones before an index. That's also where to find its item in a packed list, which has
// an item for each one and nothing for a zero.
pub fn BitVector.rank(self, index: Size) -> Size {
  require index <= @size
  claim result == ones_in(@pushed[..index])

  block = @blocks[index / 64]
  proof counts_word(block.bits, @pushed, index - index % 64, index % 64)
  block.ones_before + ones_below(block.bits, index % 64)
}

inline fn with_bit(word: u64, at: Int, bit: Bool) -> u64 {
  require 0 <= at < 64
  claim every i in 0..64 { bit_at(result, i) == (bit_at(word, i) or (bit and i == at)) } by bits

  word | (u64(bit) << at)
}

inline fn ones_below(word: u64, end: Int) -> Int {
  require 0 <= end < 64
  claim result == low_ones(word, end)

  (word & ((u64(1) << end) - 1)).count_ones()
}

pub spec fn ones_in(bits: [Bool]) -> Int { bits.count(bit => bit) }

spec fn bit_at(word: u64, at: Int) -> Bool { 0 <= at < 64 and (word >> at) & 1 == 1 }

spec fn low_ones(word: u64, end: Int) -> Int {
  if 0 <= end < 64 { (word & ((u64(1) << end) - 1)).count_ones() } else { word.count_ones() }
}

proof fn one_more_bit(word: u64, at: Int) {
  require 0 <= at < 64
  claim low_ones(word, at + 1) == low_ones(word, at) + Int(bit_at(word, at)) by bits
}

// If a word begins with `count` of the bits, from `first` on, counting its ones counts those.
proof fn counts_word(word: u64, bits: [Bool], first: Int, count: Int) {
  require 0 <= first, 0 <= count <= 64, first + count <= bits.size
  require every i in 0..count { bit_at(word, i) == bits[first + i] }
  claim ones_in(bits[..first + count]) == ones_in(bits[..first]) + low_ones(word, count)

  if count > 0 {
    counts_word(word, bits, first, count - 1)
    one_more_bit(word, count - 1)
  }
}
