fn Names.add_texts(edit self, texts: [List<u8>], most: Size) -> List<u32> {
  var list = NameList.new()
  for text in texts { list.push(text) }
  @add_all(list, list.hashes(), most)
}

test "it agrees with a plain set" (texts: List<List<u8>>, others: List<List<u8>>) {
  var names = Names.new()
  plain = Set.of(texts)
  ids = names.add_texts(texts + texts, 1 << 31)
  expect ids.map(id => Int(id)) == (texts + texts).filter_map(text => plain.position(text))

  for text in texts + others {
    expect names.find(text).map(id => Int(id)) == plain.position(text)
  }

  for id in 0..plain.size { expect names.list.text(id) == plain.key_at(id)[..] }
}

// These are short and long, and many differ only in their size or their last bytes.
fn numbered(n: Int) -> Text { "{"n".repeat(n % 40)}{n / 40}" }

test "names are still found after the table has grown many times" {
  var names = Names.new()
  for n in 0..5000 {
    expect names.add_texts([numbered(n).into_bytes()], 5000) == [u32(n)]
  }

  for n in 0..5000 {
    expect names.find(numbered(n)) == u32(n) and names.list.text(n) == numbered(n).bytes
    expect names.find(numbered(n + 5000)) is none and names.find("{numbered(n)}\0") is none
  }
}

test "names with the same hash overflow their bucket, and are told apart" {
  for hash in [0, u32.max_value()] {
    var names = Names.new()
    names.reserve(60)
    for n in 0..60 {
      names.list.push(numbered(n))
      names.insert(u32(n), hash)
    }

    for n in 0..=60 {
      found = names.search(hash, id => names.list.text(id) == numbered(n).bytes)
      expect found == if n < 60 { u32(n) } else { none }
    }
  }
}

test "it stops at the first new name that there's no room for" {
  var names = Names.new()
  expect names.add_texts([[1], [2], [1], [3], [2]], 2) == [0, 1, 0] and names.size() == 2
}
