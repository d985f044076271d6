// Returns what a part says, with its names spelled out.
fn MapPart.said(self) -> Text {
  reaches =
    @reaches.map(reach => (@names.text(reach.upper), @names.text(reach.lower), reach.length))
  "{reaches} {@obstacles} {@campsites.map(mention => @names.text(mention))} {@name_lines}"
}

test "a line that's read the quick way says the same as when it's read in full" {
  lines = [
    "Ab > Cd, 6.5 km, rapid 2, portage 400 m",
    "A > B, 1 km, portage 0.9 km\r",
    "Old Mill, camp",
    "{"a".repeat(27)} > {"b".repeat(27)}, 1234.567 km, rapid 6, portage 1234.567 km",
  ]

  for line in lines {
    expect is_read_quickly(line)
    for at in 0..line.size {
      _ = is_read_quickly(line.bytes[..at])
      _ = is_read_quickly(concat([line.bytes[..at], line.bytes[at + 1..]]))
      for byte in concat([" ,>#.07k\t\r\u{7f}", [0, 0xff]]) {
        _ = is_read_quickly(concat([line.bytes[..at], [byte], line.bytes[at..]]))
        _ = is_read_quickly(concat([line.bytes[..at], [byte], line.bytes[at + 1..]]))
      }
    }
  }
}

test "the longest usual line is read the quick way, and a longer one is left to the full way" {
  name = "n".repeat(names.max_short_size)
  longest = "{name} > {name}, 1234.567 km, rapid 6, portage 1234.567 km"
  expect is_read_quickly("{longest}\r")
  for extra in 1..blocks.padding {
    expect not is_read_quickly("{longest}{" ".repeat(extra)}")
    expect not is_read_quickly(longest.replace("portage ", "portage {"0".repeat(extra)}"))
  }
}

// Checks the quick way against the full one. The next line is there to be read by mistake.
fn is_read_quickly(line: [u8]) -> Bool {
  block = Block.new(concat([line, "\n1 km, rapid 1, camp"]))
  var quick = MapPart {}, full = MapPart {}
  is_quick = quick.add_usual_line(block.bytes[..blocks.padding], line.size)
  if is_quick { expect full.add_line(line) succeeds }
  expect quick.said() == full.said()
  is_quick
}
