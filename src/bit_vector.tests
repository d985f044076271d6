// The pattern is repeated so that it crosses several blocks, at varying offsets.
test "it agrees with a plain list" (pattern: List<Bool>, size: u8) {
  plain = List.filled_by(size, i => pattern.is_empty() or pattern[i % pattern.size])
  var bits = BitVector.new()
  for bit in plain { bits.push(bit) }

  for i, bit in plain { expect bits.get(i) == bit }
  for i in 0..=plain.size { expect bits.rank(i) == plain[..i].count(bit => bit) }
}

test "the end can be ranked when the last word is full" {
  var bits = BitVector.new()
  for size in 1..=129 {
    bits.push(true)
    expect bits.rank(size) == size
  }
}
