fn packed(plain: [List<Bool>]) -> BitVectors {
  var vectors = [Bits.zeros(plain[0].size); vector_count]
  for vector, bits in plain {
    for i, bit in bits {
      if bit { vectors[vector].set(i) }
    }
  }

  BitVectors.new(vectors)
}

// The pattern is repeated so that it crosses several blocks, at varying offsets.
test "it agrees with plain lists" (pattern: List<Bool>, size: u8) {
  plain = List.filled_by(vector_count, vector => {
    List.filled_by(size, i => pattern.is_empty() or pattern[(i + vector) % pattern.size])
  })

  vectors = packed(plain)
  for vector, bits in plain {
    for i, bit in bits {
      expect vectors.get(vector, i) == bit
      expect vectors.rank(vector, i) == bits[..i + 1].count(each => each)
    }
  }
}

test "the end can be ranked when the last word is full" {
  for size in 1..=129 {
    expect packed(List.filled(vector_count, List.filled(size, true))).rank(4, size - 1) == size
  }
}
