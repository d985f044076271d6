import arrays

fn packed(plain: [List<Bool>]) -> BitVectors {
  BitVectors.new(arrays.filled_by(vector => {
    var bits = Bits.zeros(plain[vector].size)
    for i, bit in plain[vector] {
      if bit { bits.set(i) }
    }

    bits
  }))
}

// The pattern is repeated so that it crosses several blocks, at varying offsets.
test "it agrees with plain lists" (pattern: List<Bool>, size: u8) {
  plain = List.filled_by(vector_count, vector => {
    List.filled_by(size, i => pattern.is_empty() or pattern[(i + vector) % pattern.size])
  })

  vectors = packed(plain)
  for vector, bits in plain {
    for i, bit in bits {
      expect vectors.get(vector, i) == bit
      expect vectors.rank(vector, i) == bits[..i + 1].count(each => each)
    }
  }
}

test "the end can be ranked when the last word is full" {
  for size in 1..=129 {
    expect packed(List.filled(vector_count, List.filled(size, true))).rank(4, size - 1) == size
  }
}
