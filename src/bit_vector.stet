// Lists of bits that count the ones in any range in constant time.

// Bits that are still being set.
pub type Bits { words: List<u64> }

pub spec fn Bits.has(self, index: Int) -> Bool {
  0 <= index < 64 * @words.size and bit_at(@words[index / 64], index % 64)
}

pub fn Bits.zeros(size: Size) -> Bits {
  claim every index: Int { not result.has(index) }

  Bits { words: List.filled(size / 64 + 1, u64(0)) }
}

pub inline fn Bits.set(edit self, index: Size) {
  claim every other: Int { @has(other) == (other == index or (old self).has(other)) }

  @words[index / 64] = with_one(@words[index / 64], index % 64)
}

pub inline fn Bits.get(self, index: Size) -> Bool {
  claim result == @has(index)

  (@words[index / 64] >> (index % 64)) & 1 == 1
}

inline fn with_one(word: u64, at: Int) -> u64 {
  require 0 <= at < 64
  claim every k in 0..64 { bit_at(result, k) == (k == at or bit_at(word, k)) } by bits

  word | (u64(1) << at)
}

pub const vector_count = 5

// Which of the vectors is meant.
pub type Vector = Int where 0 <= it < vector_count

// A block fills one line of the cache, so one read from memory answers for all of the vectors.
data Block { bits: [u64; vector_count], ones_before: [u32; vector_count], unused: u32 = 0 }

// Several vectors of the same size, each of which has fewer than 2^32 ones.
pub type BitVectors { blocks: List<Block> }
  claim are_counted(@blocks)

pub spec fn BitVectors.has(self, vector: Vector, index: Int) -> Bool {
  0 <= index < @size() and bit_at(@blocks[index / 64].bits[vector], index % 64)
}

pub spec fn BitVectors.size(self) -> Int { 64 * @blocks.size }

pub spec fn BitVectors.count_through(self, vector: Vector, index: Int) -> Int {
  if index < 0 { 0 } else { @count_through(vector, index - 1) + Int(@has(vector, index)) }
}

pub fn BitVectors.new(vectors: [Bits; vector_count]) -> BitVectors {
  // A bit that was set is the bit that's read.
  claim every vector in 0..vector_count {
    every index in 0..result.size() { result.has(vector, index) == vectors[vector].has(index) }
  }

  claim result.blocks.size == vectors[0].words.size
  claim every at, block in result.blocks {
    every vector in 0..vector_count { block.bits[vector] == vectors[vector].words[at] }
  }

  var blocks = List<Block>(), counts = [u32(0); vector_count]
  blocks.reserve_exact(vectors[0].words.size)
  for at in 0..vectors[0].words.size {
    var bits = [u64(0); vector_count]
    for vector in 0..vector_count { bits[vector] = vectors[vector].words[at] }
    blocks.push(Block { bits, ones_before: counts })
    for vector in 0..vector_count { counts[vector] += u32(bits[vector].count_ones()) }
  }

  BitVectors { blocks }
}

pub inline fn BitVectors.get(self, vector: Vector, index: Size) -> Bool {
  claim index < @size() and result == @has(vector, index)

  (@blocks[index / 64].bits[vector] >> (index % 64)) & 1 == 1
}

// Counts the ones up to and including an index. That also finds its item in a packed list, which
// has an item for each one and nothing for a zero.
pub inline fn BitVectors.rank(self, vector: Vector, index: Size) -> Size {
  claim index < @size() and result == @count_through(vector, index)

  block = @blocks[index / 64]
  proof ranks_count(self, vector, index)
  Int(block.ones_before[vector]) + ones_through(block.bits[vector], index % 64)
}

pub inline fn BitVectors.prefetch(self, index: Size) { @blocks.prefetch(index / 64) }

inline fn ones_through(word: u64, at: Int) -> Int {
  require 0 <= at < 64
  claim result == low_ones(word, at)

  (word <<% (63 - at)).count_ones()
}

// What block `b` should have counted, going by the one before it.
spec fn ones_before(blocks: [Block], vector: Vector, b: Int) -> Int {
  if not 0 < b <= blocks.size { return 0 }
  Int(blocks[b - 1].ones_before[vector]) + blocks[b - 1].bits[vector].count_ones()
}

spec fn are_counted(blocks: [Block]) -> Bool {
  every b in 0..blocks.size {
    every vector in 0..vector_count {
      blocks[b].ones_before[vector] == ones_before(blocks, vector, b)
    }
  }
}

spec fn bit_at(word: u64, at: Int) -> Bool { 0 <= at < 64 and (word >> at) & 1 == 1 }

spec fn low_ones(word: u64, at: Int) -> Int {
  if 0 <= at < 64 { (word <<% (63 - at)).count_ones() } else { 0 }
}

proof fn one_more_bit(word: u64, at: Int) {
  require 0 <= at < 64
  claim low_ones(word, at) == low_ones(word, at - 1) + Int(bit_at(word, at)) by bits
}

proof fn ranks_count(vectors: BitVectors, vector: Vector, index: Int) {
  require 0 <= index < vectors.size()

  spec block = vectors.blocks[index / 64]
  claim vectors.count_through(vector, index)
    == block.ones_before[vector] + low_ones(block.bits[vector], index % 64)

  one_more_bit(block.bits[vector], index % 64)
  if index > 0 { ranks_count(vectors, vector, index - 1) }
}
