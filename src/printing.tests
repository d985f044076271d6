fn expect_plain_text(number: Int) {
  var out = List<u8>()
  add_number(edit out, number)
  add_padded_number(edit out, number)
  add_distance(edit out, number)
  expect out.utf8_lossy() == "{number}{"{number}".pad_end(7)} {distance.text(number)}"
}

test "numbers are printed as the plain way prints them" (number: Size) { expect_plain_text(number) }

test "so are those in the tables, and just past them" {
  for number in 0..=10_000 {
    expect_plain_text(number)
    expect_plain_text(number * 1001)
  }
}

test "a name of any size is printed whole" {
  var list = NameList.new(), out = List<u8>(), expected = ""
  for size in 0..70 {
    list.push("x".repeat(size))
    add_name(edit out, list, u32(size))
    out.push(',')
    expected.add("{"x".repeat(size)},")
  }

  expect out.utf8_lossy() == expected
}
