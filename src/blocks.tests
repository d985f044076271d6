test "blocks hold every line whole, and know where each begins" (sizes: List<u8>, block_size: u8) {
  lines = sizes.map(size => "{"x".repeat(size % 100)}\n")
  var found = List<Text>()
  each(lines.join(""), block_size, block => {
    starts = block.line_starts()
    for i in 1..starts.size {
      found.push(block.bytes[starts[i - 1]..starts[i]].utf8_lossy())
    }
  })

  expect found == lines
}

test "blocks give back just the bytes that they were cut from" (bytes: List<u8>, block_size: u8) {
  var given = List<u8>()
  each(bytes, block_size, block => given.extend(block.as_given()))
  expect given == bytes
}
