// A list of bits that counts the ones in any range in constant time.

// The count is beside its bits, so that a query takes one read from memory.
data Block { bits: u64, ones_before: Size }

// The last block is never full, so there's a block for every index up to and including `size`.
pub type BitVector { blocks: List<Block>, pub readonly size: Size }
  where blocks.size == size / 64 + 1

pub fn BitVector.new() -> BitVector {
  BitVector { blocks: [Block { bits: 0, ones_before: 0 }], size: 0 }
}

pub fn BitVector.push(edit self, bit: Bool) {
  edit block = @blocks[@size / 64]
  block.bits |= u64(bit) << (@size % 64)
  if @size % 64 == 63 {
    @blocks.push(Block { bits: 0, ones_before: block.ones_before + block.bits.count_ones() })
  }

  @size += 1
}

pub fn BitVector.get(self, index: Size) -> Bool {
  require index < @size

  (@blocks[index / 64].bits >> (index % 64)) & 1 == 1
}

// Counts the ones before an index. That's also where to find its item in a packed list, which has
// an item for each one and nothing for a zero.
pub fn BitVector.rank(self, index: Size) -> Size {
  require index <= @size

  block = @blocks[index / 64]
  block.ones_before + (block.bits & ((u64(1) << (index % 64)) - 1)).count_ones()
}
