// Reads a block of a map's lines, with no knowledge of the others, so that any core can do it.
//
//   # The water runs the way that the arrow points.
//   Loon Lake > Old Mill, 6.5 km, rapid 2, portage 400 m
//   Old Mill, camp
import ./blocks { Block }
import ./distance { Length }
import ./names { NameList }
import ./obstacle { Obstacle, RapidClass }

pub table Mistake   | message: Str {
  not_utf8          | "the line isn't UTF-8"
  unknown_line      | "expected UPPER > LOWER, LENGTH or LANDING, camp"
  bad_name          | "a name can't be empty, begin with #, or hold > or a control character"
  bad_length        | distance.length_hint
  bad_class         | "a rapid's class is a number from 1 to 6"
  unknown_obstacle  | "expected rapid CLASS or portage LENGTH"
  repeated_obstacle | "a reach can have one rapid and one portage, so put a landing between them"
  long_portage      | "the portage is longer than its reach"
  closes_loop       | "this reach closes a loop"
  too_many_landings | "there are too many landings"
}

// Where a name is in its part's list, which may have that name more than once.
pub type Mention = u32

// The water from one landing down to the next. `lower` is always mentioned on the reach's own line.
pub data Reach { upper: Mention, lower: Mention, length: Length }

// What some of a map's lines say. If there's a mistake, it's on the line after those counted.
pub data MapPart {
  names: NameList = NameList.new(),
  name_lines: List<u32> = [],  // For each name, this counts the part's lines before its own.
  reaches: List<Reach> = [],
  obstacles: List<(u32, Obstacle)> = [],  // Each has the index of its reach.
  campsites: List<Mention> = [],
  line_count: u32 = 0,
  byte_count: Size = 0,
  mistake: Mistake? = none,
}

pub fn read(block: Block) -> MapPart {
  var part = MapPart { byte_count: block.size() }, at = 0
  while at < block.size() {
    (line, _) = block.bytes[at..].cut('\n')
    part.add_line(line) catch mistake {
      part.mistake = mistake
      break
    }

    part.line_count += 1
    at += line.size + 1
  }

  part
}

fn MapPart.add_line(edit self, bytes: [u8]) {
  line = (bytes.utf8() else fail Mistake.not_utf8).trim()
  if line.is_empty() or line.starts_with("#") { return }

  (subject, some(details)) = line.cut(',') else fail Mistake.unknown_line
  (first, second) = subject.cut('>')
  if second is some(lower_name) {
    upper = @mention(first.trim())
    lower = @mention(lower_name.trim())
    (length_text, obstacles_text) = details.cut(',')
    length = distance.parse(length_text.trim()) else fail Mistake.bad_length
    var obstacles = Obstacles {}
    if obstacles_text is some(text) {
      for obstacle in text.split(',') { obstacles.add(obstacle.trim(), length) }
    }

    @add_reach(Reach { upper, lower, length }, obstacles)
  } else if details.trim() == "camp" {
    campsite = @mention(first.trim())
    @campsites.push(campsite)
  } else {
    fail Mistake.unknown_line
  }
}

fn MapPart.mention(edit self, name: Str) -> Mention {
  if name.is_empty() or name.starts_with("#") or name.has('>') or name.has_controls() {
    fail Mistake.bad_name
  }

  @names.push(name)
  @name_lines.push(@line_count)
  u32(@name_lines.size - 1)
}

inline fn MapPart.add_reach(edit self, reach: Reach, obstacles: Obstacles) {
  if obstacles.rapid is some(class) { @obstacles.push((u32(@reaches.size), :rapid(class))) }
  if obstacles.portage is some(length) { @obstacles.push((u32(@reaches.size), :portage(length))) }
  @reaches.push(reach)
}

// A portage is a part of its reach's length.
data Obstacles { rapid: RapidClass? = none, portage: Length? = none }

fn Obstacles.add(edit self, text: Str, reach_length: Length) {
  if text.strip_prefix("rapid") is some(class_text) {
    if @rapid is not none { fail Mistake.repeated_obstacle }
    class = class_text.trim().parse_digits(10) else fail Mistake.bad_class
    @rapid = RapidClass.of(class) else fail Mistake.bad_class
  } else if text.strip_prefix("portage") is some(length_text) {
    if @portage is not none { fail Mistake.repeated_obstacle }
    carried = distance.parse(length_text.trim()) else fail Mistake.bad_length
    if carried > reach_length { fail Mistake.long_portage }
    @portage = carried
  } else {
    fail Mistake.unknown_obstacle
  }
}
