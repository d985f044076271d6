test "it agrees with a plain list" (lows: List<u32>, changes: List<(u8, u32, u8)>) {
  var depths = Depths.of(lows), plain = lows.map(low => Int(low))
  for (index, low, high) in changes {
    if index >= plain.size { continue }
    plain[index] = Int(high / 8) * (1 << 32) + low
    depths.set(index, plain[index])
  }

  for index, meters in plain { expect depths.get(index) == meters }
}
