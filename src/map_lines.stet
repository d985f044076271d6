// Reads a block of a map's lines, with no knowledge of the others, so that any core can do it.
//
//   # The water runs the way that the arrow points.
//   Loon Lake > Old Mill, 6.5 km, rapid 2, portage 400 m
//   Old Mill, camp
import masks
import ./blocks { Block, bytes_where }
import ./distance { Length }
import ./names { Name, NameList, ShortSize }
import ./obstacle { Obstacle, RapidClass }

pub table Mistake   | message: Str {
  not_utf8          | "the line isn't UTF-8"
  unknown_line      | "expected UPPER > LOWER, LENGTH or LANDING, camp"
  bad_name          | "a name can't be empty, begin with #, or hold > or a control character"
  invisible_in_name | "a name can't hold an invisible character, or any space but the plain one"
  bad_length        | distance.length_hint
  bad_class         | "a rapid's class is a number from 1 to 6"
  unknown_obstacle  | "expected rapid CLASS or portage LENGTH"
  repeated_obstacle | "a reach can have one rapid and one portage, so put a landing between them"
  long_portage      | "the portage is longer than its reach"
  closes_loop       | "this reach closes a loop"
  too_many_landings | "there are too many landings"
}

// Where a name is in its part's list, which may have that name more than once.
pub type Mention = u32

// The water from one landing down to the next. `lower` is always mentioned on the reach's own line.
pub data Reach { upper: Mention, lower: Mention, length: Length }

// What some of a map's lines say. If there's a mistake, it's on the line after those counted.
pub data MapPart {
  names: NameList = NameList.new(),
  hashes: List<u32> = [],
  name_lines: List<u32> = [],  // For each name, this counts the part's lines before its own.
  reaches: List<Reach> = [],
  obstacles: List<(u32, Obstacle)> = [],  // Each has the index of its reach.
  campsites: List<Mention> = [],
  line_count: u32 = 0,
  mistake: Mistake? = none,
}

pub simd fn read(block: Block) -> MapPart {
  starts = block.line_starts()
  var part = MapPart {}
  part.names.reserve(starts.size + starts.size / 4)
  part.name_lines.reserve(starts.size + starts.size / 4)
  part.reaches.reserve(starts.size)
  for index in 1..starts.size {
    (start, end) = (starts[index - 1], starts[index] - 1)
    if not part.add_usual_line(block.bytes[start..start + blocks.padding], end - start) {
      part.add_line(block.bytes[start..end]) catch mistake {
        part.mistake = mistake
        break
      }
    }

    part.line_count += 1
  }

  part.hashes = part.names.hashes()
  part
}

// A length can begin anywhere in a line, and all that's read for it has to be in the line's window.
// Every usual line is shorter than this.
const max_usual_size = blocks.padding - distance.window_size

// These are spaced as they are in a usual line.
const camp_ending = ", camp"
const rapid_prefix = ", rapid "
const portage_prefix = ", portage "

// Adds the line that's the first `line_size` bytes of `window`, if its names are short and ASCII
// and it's spaced as at the top of this file. Otherwise it changes nothing, and returns false.
inline fn MapPart.add_usual_line(edit self, window: [u8], line_size: Int) -> Bool {
  require window.size == blocks.padding

  comma = bytes_where(window, byte => byte == ',').trailing_zeros()
  if not 0 < comma < bytes_where(window, byte => not ' ' <= byte <= '~').trailing_zeros() {
    return false
  }

  if line_size > max_usual_size { return false }
  end = line_size - Int(window[line_size - 1] == '\r')
  arrows = bytes_where(window, byte => byte == '>') & ((u64(1) << comma) - 1)
  if arrows == 0 {
    if end != comma + camp_ending.size or not window[comma..].starts_with(camp_ending) {
      return false
    }

    name = usual_name(window, comma) else return false
    campsite = @mention_short(name)
    @campsites.push(campsite)
    return true
  }

  arrow = arrows.trailing_zeros()
  if masks.clear_first_set_bit(arrows) != 0 or arrow == 0 { return false }
  if window[arrow - 1] != ' ' or window[arrow + 1] != ' ' { return false }
  upper_name = usual_name(window, arrow - 1) else return false
  lower_name = usual_name(window[arrow + 2..], comma - arrow - 2) else return false
  (length, obstacles) = usual_details(window[comma..], end - comma) else return false

  // A river's reaches are often listed in a row, which saves finding half of the names.
  is_repeat = @names.items.last() is some(last) and last.matches(upper_name)
  upper = if is_repeat { u32(@name_lines.size - 1) } else { @mention_short(upper_name) }
  lower = @mention_short(lower_name)
  @add_reach(Reach { upper, lower, length }, obstacles)
  true
}

inline fn usual_name(window: [u8], size: Int) -> Name? {
  short_size = try ShortSize.of(size)
  if size == 0 or window[0] is ' ' | '#' or window[size - 1] == ' ' { return none }
  Name.short(window, short_size)
}

// Reads the `size` bytes that follow a reach's names, as in ", 6.5 km, rapid 2".
inline fn usual_details(window: [u8], size: Int) -> (Length, ReachObstacles)? {
  if window[1] != ' ' { return none }
  var at = min(2 + masks.bitmask_x16(k => window[2 + k] == ',').trailing_zeros(), size)
  length = try distance.parse_usual(window[2..], at - 2)
  var obstacles = ReachObstacles {}
  if at == size { return (length, obstacles) }

  // A class is one digit.
  class_at = at + rapid_prefix.size
  if class_at < size and window[at..].starts_with(rapid_prefix) {
    obstacles.rapid = try RapidClass.of(Int(window[class_at]) - '0')
    at = class_at + 1
  }

  if at < size {
    if not window[at..].starts_with(portage_prefix) { return none }
    at += portage_prefix.size
    carried = try distance.parse_usual(window[at..], size - at)
    if carried > length { return none }
    obstacles.portage = carried
  }

  (length, obstacles)
}

inline fn MapPart.mention_short(edit self, name: Name) -> Mention {
  @names.push_short(name)
  @name_lines.push(@line_count)
  u32(@name_lines.size - 1)
}

fn MapPart.add_line(edit self, bytes: [u8]) {
  line = (blocks.without_byte_order_mark(bytes).utf8() else fail Mistake.not_utf8).trim()
  if line.is_empty() or line.starts_with("#") { return }

  (subject, some(details)) = line.cut(',') else fail Mistake.unknown_line
  (first, second) = subject.cut('>')
  if second is some(lower_name) {
    upper = @mention(first.trim())
    lower = @mention(lower_name.trim())
    (length_text, obstacles_text) = details.cut(',')
    length = distance.parse(length_text.trim()) else fail Mistake.bad_length
    var obstacles = ReachObstacles {}
    if obstacles_text is some(text) {
      for obstacle in text.split(',') { obstacles.add(obstacle.trim(), length) }
    }

    @add_reach(Reach { upper, lower, length }, obstacles)
  } else if details.trim() == "camp" {
    campsite = @mention(first.trim())
    @campsites.push(campsite)
  } else {
    fail Mistake.unknown_line
  }
}

fn MapPart.mention(edit self, name: Str) -> Mention {
  if name.is_empty() or name.starts_with("#") or name.has('>') or name.has_controls() {
    fail Mistake.bad_name
  }

  if not name.is_ascii() and name.chars.any(is_invisible) { fail Mistake.invisible_in_name }

  @names.push(name)
  @name_lines.push(@line_count)
  u32(@name_lines.size - 1)
}

// A name with one of these would look just like a different landing's. Besides the odd spaces, they
// are the soft hyphen, the zero-width space, two direction marks, the word joiner and the
// byte-order mark.
fn is_invisible(char: Char) -> Bool {
  (char.is_space() and char != ' ')
    or char is '\u{ad}' | '\u{200b}' | '\u{200e}' | '\u{200f}' | '\u{2060}' | '\u{feff}'
}

inline fn MapPart.add_reach(edit self, reach: Reach, obstacles: ReachObstacles) {
  if obstacles.rapid is some(class) { @obstacles.push((u32(@reaches.size), :rapid(class))) }
  if obstacles.portage is some(length) { @obstacles.push((u32(@reaches.size), :portage(length))) }
  @reaches.push(reach)
}

// The obstacles on one reach. A portage is a part of its reach's length.
data ReachObstacles { rapid: RapidClass? = none, portage: Length? = none }

fn ReachObstacles.add(edit self, text: Str, reach_length: Length) {
  if text.strip_prefix("rapid") is some(class_text) {
    if @rapid is not none { fail Mistake.repeated_obstacle }
    class = class_text.trim().parse_digits(10) else fail Mistake.bad_class
    @rapid = RapidClass.of(class) else fail Mistake.bad_class
  } else if text.strip_prefix("portage") is some(length_text) {
    if @portage is not none { fail Mistake.repeated_obstacle }
    carried = distance.parse(length_text.trim()) else fail Mistake.bad_length
    if carried > reach_length { fail Mistake.long_portage }
    @portage = carried
  } else {
    fail Mistake.unknown_obstacle
  }
}
