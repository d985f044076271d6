import ./map_lines { Mistake }
import ./model { Shape }
import ./plain
import ./samples { Sample, Scale }

fn Survey.reach_count(self) -> Int { @layout.nodes.count(node => node.lengths > 0) }

const small_map = """
  # A comment, and then a blank line.

  Old Mill, camp
  Loon Lake > Old Mill, 6.5 km, portage 400 m, rapid 2
    Old Mill>Baie-Sainte-Thérèse,900m
  """

test "a map's lines can be in any order" {
  survey = parse(small_map)
  expect survey.names.size() == 3 and survey.campsites == [0] and survey.layout.positions[2] == 0
  expect survey.names.list.text(2) == "Baie-Sainte-Thérèse".bytes
  expect survey.names.find("Loon Lake") == 1 and survey.names.find("loon lake") is none
  reaches =
    survey.layout.nodes[..2].map(node => (node.parent(), node.flows_to_parent(), node.lengths))
  expect reaches == [(2, true, 900), (0, true, 6500)]

  found = survey.obstacles.items.map(
    item => (item.upper, item.lower, survey.obstacles.of_kind(item.kind))
  )
  expect found == [(1, 0, :rapid(2)), (1, 0, :portage(400))]
}

test "a file from Windows reads the same" {
  windows = parse("\u{feff}" + small_map.replace("\n", "\r\n"))
  unix = parse(small_map)
  expect windows.names.list == unix.names.list
  expect Survey { ..windows, names: unix.names } == unix
}

fn mistake_in(line: Str) -> Mistake? {
  _ = parse("A > B, 1 km\n{line}") catch :bad_line(2, mistake) { return mistake }
  none
}

test mistake_in {
  "B > C, 1 km, portage 1 km"             => none
  "B > C"                                 => :unknown_line
  "B, 1 km"                               => :unknown_line
  "B, camp, camp"                         => :unknown_line
  "B > , 1 km"                            => :bad_name
  "B > C > D, 1 km"                       => :bad_name
  "B > #3, 1 km"                          => :bad_name
  "B > \u{1b}[2J, 1 km"                   => :bad_name
  "B > C, 0 km"                           => :bad_length
  "B > C, camp"                           => :bad_length
  "B > C, 1 km, portage"                  => :bad_length
  "B > C, 1 km, rapid 0"                  => :bad_class
  "B > C, 1 km, rapid 7"                  => :bad_class
  "B > C, 1 km, dam"                      => :unknown_obstacle
  "B > C, 1 km,"                          => :unknown_obstacle
  "B > C, 1 km, rapid 1, rapid 2"         => :repeated_obstacle
  "B > C, 1 km, portage 1 m, portage 2 m" => :repeated_obstacle
  "B > C, 1 km, portage 1001 m"           => :long_portage
  "B > B, 1 km"                           => :closes_loop
  "A > B, 2 km"                           => :closes_loop
  "B > A, 1 km"                           => :closes_loop
}

// The name is on each kind of line, and each of those is read the quick way if it can be.
test "no character that can't be seen gives a landing a twin, wherever it is in the name" {
  name = each("Old Mill", "Old Mill by the Lower Falls of the Heron")
  (before, after) = each(("", " > Sea, 1 km"), ("Pond > ", ", 1 km"), ("", ", camp"))
  for char in plain.unseen.chars {
    for at in 0..=name.size {
      map = "Lake > {name}, 1 km\n{before}{name[..at]}{char}{name[at..]}{after}"
      if char == '\u{feff}' and before.size + at == 0 {
        expect parse(map) == parse(map.replace("\u{feff}", ""))
      } else {
        expect parse(map) fails :bad_line(2, _)
      }
    }
  }
}

test "a name may hold any other character, and a comment may hold any at all" {
  for code in 0x80..=0xffff {
    char = Char.of(u32(code)) else continue
    is_refused = code < 0xa0 or plain.unseen.contains("{char}")
    part = map_lines.read(Block.new("# {char}\nA{char} > B, 1 km"))
    expect part.line_count == if is_refused { 1 } else { 2 }
  }
}

test "a line loses only one byte-order mark, wherever the blocks are cut" (block_size: u8) {
  lines: List<Text> = ["A > B, 1 km", "# Joined here", "B, camp", "", "B > C, 1 km"]
  marked = lines.map(line => "\u{feff}{line}")
  expect parse(marked.join("\n"), block_size).names.list == parse(lines.join("\n")).names.list
  for index in 0..lines.size {
    var twice = copy marked
    twice[index] = "\u{feff}{marked[index]}"
    expect parse(twice.join("\n"), block_size) fails :bad_line(_, _)
  }
}

test "a map has to be one river system without loops" {
  expect parse("A > B, 1 km\nA > C, 1 km\nB > D, 1 km\nC > D, 1 km") fails :bad_line(
    4,
    :closes_loop,
  )
  expect parse("A > B, 1 km\nC > D, 1 km") fails :not_joined("A", "C")
  expect parse("A > B, 1 km\nb, camp") fails :not_joined("A", "b")
  expect parse("") fails :no_reaches
  expect parse("A, camp") fails :no_reaches
  expect parse([0xff]) fails :bad_line(1, :not_utf8)
}

test "of all maps with up to four reaches among four landings, just the trees are accepted" {
  for count in 1..=4 {
    for choice in 0..1 << (4 * count) {
      ends = List.filled_by(count, i => ((choice >> (4 * i)) & 3, (choice >> (4 * i + 2)) & 3))
      named = Set.of(ends.flat_map(((upper, lower)) => [upper, lower]))

      // A tree is all joined up, and has one more landing than it has reaches.
      var reached = Set.of([ends[0].0])
      for _ in ends {
        for (upper, lower) in ends {
          if reached.has(upper) or reached.has(lower) { reached.extend([upper, lower]) }
        }
      }

      map = ends.map(((upper, lower)) => "{upper} > {lower}, 1 m").join("\n")
      is_accepted = (parse(map).reach_count() == count) catch _ { false }
      expect is_accepted == (reached == named and named.size == count + 1)
    }
  }
}

test "a damaged map is read or refused, with no panic" (position: u16, new_byte: u8?) {
  var map = copy small_map.bytes
  index = Int(position) % map.size
  if new_byte is some(byte) { map[index] = byte } else { map.truncate(index) }
  survey = parse(map) catch _ { return }
  expect survey.names.size() == survey.reach_count() + 1
}

test "a damaged map is refused just as the plain version refuses it" (
  shape: Shape,
  size: u8,
  scale: Scale,
  seed: Int,
  block_size: u8,
) {
  var sample = Sample.new(shape, Int(size) % 40 + 1, scale, seed)
  for _ in 0..20 {
    map = sample.damaged_map()
    var message = "", expected = ""
    _ = parse(map, block_size) catch e { message = "{e}" }
    _ = plain.parse(map) catch e { expected = e.message }
    expect message == expected
  }
}

test "the line that names one landing too many is refused, unless an earlier one is wrong" {
  map = "A > B, 1 km\nA, camp\nB > C, 1 km\n"
  expect diagnosis.check(map, 99, 3) succeeds
  expect diagnosis.check(map, 99, 2) fails :bad_line(3, :too_many_landings)
  expect diagnosis.check("B > A, 1 m\n{map}", 99, 2) fails :bad_line(2, :closes_loop)
}
