fn expect_plain_text(number: Int) {
  var sheet = Sheet.new()
  sheet.add(3 * number_room, (edit out) => {
    var at = 0
    put_number(edit out[..number_room], edit at, number)
    put_padded_number(edit out[..at + number_room], edit at, number)
    put_distance(edit out[..at + number_room], edit at, number)
    at
  })

  expect sheet.text().utf8_lossy() == "{number}{"{number}".pad_end(7)} {distance.text(number)}"
}

test "numbers are printed as the plain way prints them" (number: Size) { expect_plain_text(number) }

test "so are those in the tables, and just past them" {
  for number in 0..=10_000 {
    expect_plain_text(number)
    expect_plain_text(number * 1001)
  }
}

test "a name of any size is printed whole" {
  var list = NameList.new(), sheet = Sheet.new(), expected = ""
  for size in 0..70 {
    list.push("x".repeat(size))
    sheet.add(name_room(list) + 1, (edit out) => {
      var at = 0
      put_name(edit out[..name_room(list)], edit at, list, u32(size))
      put(edit out, edit at, ",")
      at
    })

    expected.add("{"x".repeat(size)},")
  }

  expect sheet.text().utf8_lossy() == expected
}

fn minutes_text(minutes: i128) -> Text {
  var out = [u8(0); number_room], at = 0
  put_minutes(edit out, edit at, minutes)
  out[..at].utf8_lossy()
}

test minutes_text {
  0       => "0 min"
  45      => "45 min"
  60      => "1 h"
  283     => "4 h 43 min"
  1860    => "31 h"
  600_001 => "10000 h 1 min"
}

test "the longest time of all fits in its room" {
  expect minutes_text(i128(Int.max_value()) * 6) == "922337203685477580 h 42 min"
}
