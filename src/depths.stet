// A list of distances from the root, in meters. On any real river they fit in 32 bits, so their
// high halves aren't stored until one of them needs it.

pub type Depths { pub readonly lows: List<u32>, highs: List<u32> = [] }
  where highs.is_empty() or highs.size == lows.size

pub fn Depths.of(take lows: List<u32>) -> Depths { Depths { lows } }

pub inline fn Depths.is_narrow(self) -> Bool { @highs.is_empty() }

pub inline fn Depths.get(self, index: Int) -> Int {
  if @is_narrow() { @lows[index] } else { Int(@highs[index]) * (1 << 32) + @lows[index] }
}

pub inline fn Depths.set(edit self, index: Int, meters: Int) {
  require meters >= 0

  if meters >= 1 << 32 and @is_narrow() { @highs = List.filled(@lows.size, u32(0)) }
  if not @is_narrow() { @highs[index] = u32(meters / (1 << 32)) }
  @lows[index] = u32(meters % (1 << 32))
}
