// Reads a river map, which has a line for each reach and for each campsite, in any order:
//
//   # The water runs the way that the arrow points.
//   Loon Lake > Old Mill, 6.5 km, rapid 2, portage 400 m
//   Old Mill, camp
import ./distance { Length }
import ./names { Names }

// Ids, and the positions that are made from them, fit in 31 bits.
pub const max_landings = 1 << 31

// Landings are numbered in the order that the map first names them.
pub type LandingId = u32

pub type RapidClass = u8 where 1 <= it <= 6

// The water from one landing down to the next. A portage is a part of its length.
pub data Reach {
  upper: LandingId,
  lower: LandingId,
  length: Length,
  rapid: RapidClass? = none,
  portage: Length? = none,
}

// Only `parse` makes a Survey, so its reaches join all of its landings, and have no loop.
pub type Survey {
  names: Names,
  pub readonly reaches: List<Reach>,
  pub readonly campsites: List<LandingId>,
}

pub table Mistake   | message: Str {
  not_utf8          | "the line isn't UTF-8"
  unknown_line      | "expected UPPER > LOWER, LENGTH or LANDING, camp"
  bad_name          | "a name can't be empty, begin with #, or hold > or a control character"
  bad_length        | distance.length_hint
  bad_class         | "a rapid's class is a number from 1 to 6"
  unknown_obstacle  | "expected rapid CLASS or portage LENGTH"
  repeated_obstacle | "a reach can have one rapid and one portage, so put a landing between them"
  long_portage      | "the portage is longer than its reach"
  closes_loop       | "this reach closes a loop"
  too_many_landings | "there are too many landings"
}

pub type MapError = bad_line(number: Int, Mistake) | no_reaches | not_joined(Text, Text)

pub MapError is Shown {
  fn text(self) -> Text {
    match self {
      :bad_line(number, mistake) => "line {number}: {mistake.message}"
      :no_reaches => "the map has no reaches"
      :not_joined(first, second) => "no water joins \"{first}\" to \"{second}\""
    }
  }
}

pub fn Survey.landing_count(self) -> Size { @names.size() }

pub fn Survey.name(self, landing: LandingId) -> Str {
  @names.list.text(landing).utf8() else panic("a name is checked before it's added")
}

pub fn Survey.find(self, name: Str) -> LandingId? { @names.find(name) }

pub fn parse(map: [u8]) -> Survey {
  var survey = Survey { names: Names.new(), reaches: [], campsites: [] }
  var groups = Groups { leaders: [] }, line_number = 0

  // Some editors begin a file with a byte-order mark.
  for line in (map.strip_prefix("\u{feff}") else map).split('\n') {
    line_number += 1
    survey.add_line(line, edit groups) catch mistake {
      fail MapError.bad_line(line_number, mistake)
    }
  }

  if survey.reaches.is_empty() { fail MapError.no_reaches }
  for landing in 1..survey.landing_count() {
    if groups.leader(u32(landing)) != 0 {
      fail MapError.not_joined(survey.name(0), survey.name(u32(landing)))
    }
  }

  survey
}

fn Survey.add_line(edit self, bytes: [u8], edit groups: Groups) {
  line = (bytes.utf8() else fail Mistake.not_utf8).trim()
  if line.is_empty() or line.starts_with("#") { return }

  (subject, some(details)) = line.cut(',') else fail Mistake.unknown_line
  (first, second) = subject.cut('>')
  if second is some(lower_name) {
    upper = @add_landing(first.trim(), edit groups)
    lower = @add_landing(lower_name.trim(), edit groups)
    @reaches.push(parse_reach(upper, lower, details))
    if not groups.join(upper, lower) { fail Mistake.closes_loop }
  } else if details.trim() == "camp" {
    campsite = @add_landing(first.trim(), edit groups)
    @campsites.push(campsite)
  } else {
    fail Mistake.unknown_line
  }
}

fn Survey.add_landing(edit self, name: Str, edit groups: Groups) -> LandingId {
  if @find(name) is some(known) { return known }
  if name.is_empty() or name.starts_with("#") or name.has('>') or name.has_controls() {
    fail Mistake.bad_name
  }

  if @names.size() >= max_landings { fail Mistake.too_many_landings }
  landing = @names.add(name)
  groups.leaders.push(landing)
  landing
}

// Reads what follows the names, as in "6.5 km, rapid 2".
fn parse_reach(upper: LandingId, lower: LandingId, details: Str) -> Reach {
  (length_text, obstacles) = details.cut(',')
  length = distance.parse(length_text.trim()) else fail Mistake.bad_length
  var reach = Reach { upper, lower, length }
  for obstacle in (obstacles else return reach).split(',') { reach.add_obstacle(obstacle.trim()) }
  reach
}

fn Reach.add_obstacle(edit self, text: Str) {
  if text.strip_prefix("rapid") is some(class_text) {
    if @rapid is not none { fail Mistake.repeated_obstacle }
    class = class_text.trim().parse_digits(10) else fail Mistake.bad_class
    @rapid = RapidClass.of(class) else fail Mistake.bad_class
  } else if text.strip_prefix("portage") is some(length_text) {
    if @portage is not none { fail Mistake.repeated_obstacle }
    carried = distance.parse(length_text.trim()) else fail Mistake.bad_length
    if carried > @length { fail Mistake.long_portage }
    @portage = carried
  } else {
    fail Mistake.unknown_obstacle
  }
}

// The groups of landings that the reaches so far have joined (a union-find). Following `leaders`
// from any landing ends at its group's lowest id.
type Groups { leaders: List<LandingId> }

fn Groups.leader(edit self, landing: LandingId) -> LandingId {
  var at = landing
  while @leaders[at] != at {
    @leaders[at] = @leaders[@leaders[at]]  // This halves the way for the next search.
    at = @leaders[at]
  }

  at
}

// Returns false if the two were already joined.
fn Groups.join(edit self, a: LandingId, b: LandingId) -> Bool {
  first = @leader(a)
  second = @leader(b)
  @leaders[max(first, second)] = min(first, second)
  first != second
}
