// Lists of bits that count the ones in any range in constant time.

// Bits that are still being set.
pub type Bits { words: List<u64> }

pub fn Bits.zeros(size: Size) -> Bits { Bits { words: List.filled(size / 64 + 1, u64(0)) } }

pub inline fn Bits.set(edit self, index: Size) { @words[index / 64] |= u64(1) << (index % 64) }

pub const vector_count = 5

// Which of the vectors is meant.
pub type Vector = Int where 0 <= it < vector_count

// A block fills one line of the cache, so one read from memory answers for all of the vectors.
data Block { bits: [u64; vector_count], ones_before: [u32; vector_count], unused: u32 = 0 }

// Several vectors of the same size, each of which has fewer than 2^32 ones.
pub type BitVectors { blocks: List<Block> }
  claim are_counted(@blocks)

pub fn BitVectors.new(vectors: [Bits; vector_count]) -> BitVectors {
  claim result.blocks.size == vectors[0].words.size
  claim every at, block in result.blocks {
    every vector in 0..vector_count { block.bits[vector] == vectors[vector].words[at] }
  }

  var blocks = List<Block>(), counts = [u32(0); vector_count]
  blocks.reserve_exact(vectors[0].words.size)
  for at in 0..vectors[0].words.size {
    var bits = [u64(0); vector_count]
    for vector in 0..vector_count { bits[vector] = vectors[vector].words[at] }
    blocks.push(Block { bits, ones_before: counts })
    for vector in 0..vector_count { counts[vector] += u32(bits[vector].count_ones()) }
  }

  BitVectors { blocks }
}

pub inline fn BitVectors.get(self, vector: Vector, index: Size) -> Bool {
  claim result == is_set(@blocks, vector, index)

  (@blocks[index / 64].bits[vector] >> (index % 64)) & 1 == 1
}

// Counts the ones up to and including an index. That also finds its item in a packed list, which
// has an item for each one and nothing for a zero.
pub inline fn BitVectors.rank(self, vector: Vector, index: Size) -> Size {
  claim result == ones_up_to(@blocks, vector, index)

  block = @blocks[index / 64]
  proof ranks_count(@blocks, vector, index)
  Int(block.ones_before[vector]) + ones_through(block.bits[vector], index % 64)
}

pub inline fn BitVectors.prefetch(self, index: Size) { @blocks.prefetch(index / 64) }

inline fn ones_through(word: u64, at: Int) -> Int {
  require 0 <= at < 64
  claim result == low_ones(word, at)

  (word <<% (63 - at)).count_ones()
}

spec fn is_set(blocks: [Block], vector: Vector, index: Int) -> Bool {
  0 <= index < 64 * blocks.size and bit_at(blocks[index / 64].bits[vector], index % 64)
}

spec fn ones_up_to(blocks: [Block], vector: Vector, index: Int) -> Int {
  if index < 0 {
    0
  } else {
    ones_up_to(blocks, vector, index - 1) + Int(is_set(blocks, vector, index))
  }
}

// What block `b` should have counted, going by the one before it.
spec fn ones_before(blocks: [Block], vector: Vector, b: Int) -> Int {
  if not 0 < b <= blocks.size { return 0 }
  Int(blocks[b - 1].ones_before[vector]) + blocks[b - 1].bits[vector].count_ones()
}

spec fn are_counted(blocks: [Block]) -> Bool {
  every b in 0..blocks.size {
    every vector in 0..vector_count {
      blocks[b].ones_before[vector] == ones_before(blocks, vector, b)
    }
  }
}

spec fn bit_at(word: u64, at: Int) -> Bool { 0 <= at < 64 and (word >> at) & 1 == 1 }

spec fn low_ones(word: u64, at: Int) -> Int {
  if 0 <= at < 64 { (word <<% (63 - at)).count_ones() } else { 0 }
}

proof fn one_more_bit(word: u64, at: Int) {
  require 0 <= at < 64
  claim low_ones(word, at) == low_ones(word, at - 1) + Int(bit_at(word, at)) by bits
}

proof fn ranks_count(blocks: [Block], vector: Vector, index: Int) {
  require are_counted(blocks), 0 <= index < 64 * blocks.size
  claim ones_up_to(blocks, vector, index)
    == blocks[index / 64].ones_before[vector]
      + low_ones(blocks[index / 64].bits[vector], index % 64)

  one_more_bit(blocks[index / 64].bits[vector], index % 64)
  if index > 0 { ranks_count(blocks, vector, index - 1) }
}
