// A list of distances from the root, in meters. On any real river they fit in 32 bits, so their
// high halves aren't stored until one of them needs it.

pub type Depths { pub readonly lows: List<u32>, highs: List<u32> = [] }
  where highs.is_empty() or highs.size == lows.size

pub spec fn Depths.at(self, index: Int) -> Int {
  Int(@highs.get(index) else 0) * (1 << 32) + (@lows.get(index) else 0)
}

pub fn Depths.of(take lows: List<u32>) -> Depths {
  claim result.lows == old lows and result.is_narrow()

  Depths { lows }
}

pub inline fn Depths.is_narrow(self) -> Bool { @highs.is_empty() }

pub inline fn Depths.get(self, index: Int) -> Int {
  claim result == @at(index)

  if @is_narrow() { @lows[index] } else { Int(@highs[index]) * (1 << 32) + @lows[index] }
}

pub inline fn Depths.set(edit self, index: Int, meters: Int) {
  require meters >= 0
  claim @lows.size == old @lows.size and @at(index) == meters
  claim every other in 0..@lows.size { other == index or @at(other) == (old self).at(other) }

  if meters >= 1 << 32 and @is_narrow() { @highs = List.filled(@lows.size, u32(0)) }
  if not @is_narrow() { @highs[index] = u32(meters / (1 << 32)) }
  @lows[index] = u32(meters % (1 << 32))
}
