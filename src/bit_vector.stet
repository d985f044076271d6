// Lists of bits that count the ones in any range in constant time.

// Bits that are still being set.
pub type Bits { words: List<u64> }

pub fn Bits.zeros(size: Size) -> Bits { Bits { words: List.filled(size / 64 + 1, u64(0)) } }

pub inline fn Bits.set(edit self, index: Size) { @words[index / 64] |= u64(1) << (index % 64) }

pub const vector_count = 5

// Which of the vectors is meant.
pub type Vector = Int where 0 <= it < vector_count

// A block fills one line of the cache, so one read from memory answers for all of the vectors.
data Block { bits: [u64; vector_count], ones_before: [u32; vector_count], unused: u32 = 0 }

// Several vectors of the same size, each of which has fewer than 2^32 ones.
pub type BitVectors { blocks: List<Block> }
  claim every b in 0..@blocks.size {
    every vector in 0..vector_count {
      @blocks[b].ones_before[vector] == ones_before(@blocks, vector, b)
    }
  }

spec fn ones_before(blocks: [Block], vector: Int, b: Int) -> Int {
  if b <= 0 {
    0
  } else {
    Int(blocks[b - 1].ones_before[vector]) + blocks[b - 1].bits[vector].count_ones()
  }
}

pub fn BitVectors.new(vectors: [Bits; vector_count]) -> BitVectors {
  var blocks = List<Block>(), counts = [u32(0); vector_count]
  blocks.reserve_exact(vectors[0].words.size)
  for at in 0..vectors[0].words.size {
    var bits = [u64(0); vector_count]
    for vector in 0..vector_count { bits[vector] = vectors[vector].words[at] }
    blocks.push(Block { bits, ones_before: counts })
    for vector in 0..vector_count { counts[vector] += u32(bits[vector].count_ones()) }
  }

  BitVectors { blocks }
}

pub inline fn BitVectors.get(self, vector: Vector, index: Size) -> Bool {
  (@blocks[index / 64].bits[vector] >> (index % 64)) & 1 == 1
}

// Counts the ones up to and including an index. That also finds its item in a packed list, which
// has an item for each one and nothing for a zero.
pub inline fn BitVectors.rank(self, vector: Vector, index: Size) -> Size {
  tested claim result == range_list(0, index + 1).count(i => @get(vector, i))

  block = @blocks[index / 64]
  Int(block.ones_before[vector]) + (block.bits[vector] <<% (63 - index % 64)).count_ones()
}

pub inline fn BitVectors.prefetch(self, index: Size) { @blocks.prefetch(index / 64) }
