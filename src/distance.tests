test parse {
  "6.5 km"         => 6500
  "20km"           => 20_000
  "0.001 km"       => 1
  "400 m"          => 400
  "4294967 km"     => 4_294_967_000
  "4294967.001 km" => none
  "0.0005 km"      => none
  "1.5 m"          => none
  "0 km"           => none
  "-3 km"          => none
  "12"             => none
  "12 mi"          => none
  "km"             => none
  ""               => none
}

test text {
  0       => "0 km"
  50      => "0.05 km"
  6500    => "6.5 km"
  100_000 => "100 km"
  12_001  => "12.001 km"
}

test "a printed length reads back the same" (length: Length) {
  expect parse(text(length)) == if length <= max_length { length } else { none }
}
