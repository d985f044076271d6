test parse {
  "6.5 km"         => 6500
  "20km"           => 20_000
  "0.001 km"       => 1
  "400 m"          => 400
  "4294967 km"     => 4_294_967_000
  "4294967.001 km" => none
  "0.0005 km"      => none
  "1.5 m"          => none
  "0 km"           => none
  "-3 km"          => none
  "12"             => none
  "12 mi"          => none
  "km"             => none
  ""               => none
}

test text {
  0       => "0 km"
  50      => "0.05 km"
  6500    => "6.5 km"
  100_000 => "100 km"
  12_001  => "12.001 km"
}

test "a printed length reads back the same" (length: Length) {
  expect parse(text(length)) == if length <= max_length { length } else { none }
}

fn usual(text: [u8]) -> Length? { parse_usual(concat([text, "5 km, 1234.56 km"]), text.size) }

test usual {
  "6.5 km"      => 6500
  "20km"        => 20_000
  "0.001 km"    => 1
  "1234.567 km" => 1_234_567
  "99999 km"    => 99_999_000
  "12345678 m"  => 12_345_678
  "1.2345 km"   => none
  "123456 km"   => none
  "0.0 km"      => none
}

test "the quick reading of a length never disagrees with the full one" {
  letters = "09.e -:k".bytes
  for size in 0..=5 {
    for choice in 0..1 << (3 * size) {
      number = List.filled_by(size, i => letters[(choice >> (3 * i)) & 7])
      for unit in ["m", " km"] {
        text = concat([number, unit])
        if usual(text) is some(length) { expect parse(try text.utf8()) == length }
      }
    }
  }
}

test "a length with any one byte changed is read quickly only if it's right" (meters: u32) {
  for good in [text(meters % 10_000_000), "{meters % 100_000_000} m"] {
    for at in 0..good.size {
      for byte in 0..256 {
        var changed = copy good.bytes
        changed[at] = u8(byte)
        if usual(changed) is some(length) { expect parse(try changed.utf8()) == length }
      }
    }
  }
}
