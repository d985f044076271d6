// Puts the parts of a river map together, and checks that they make one system with no loop.
import ./blocks
import ./distance { Length }
import ./map_lines { MapPart, Mistake }
import ./names { Names }
import ./obstacle { Obstacles }

// Ids, and the positions that are made from them, fit in 31 bits.
pub const max_landings = 1 << 31

// Landings are numbered in the order that the map first names them.
pub type LandingId = u32

// The water from one landing down to the next.
pub data Reach { upper: LandingId, lower: LandingId, length: Length }

// Only a Surveyor makes a Survey, so its reaches join all of its landings, and have no loop.
pub type Survey {
  pub readonly names: Names,
  pub readonly reaches: List<Reach>,
  pub readonly obstacles: Obstacles,
  pub readonly campsites: List<LandingId>,
}

pub type MapError = bad_line(number: Int, Mistake) | no_reaches | not_joined(Text, Text)

pub MapError is Shown {
  fn text(self) -> Text {
    match self {
      :bad_line(number, mistake) => "line {number}: {mistake.message}"
      :no_reaches => "the map has no reaches"
      :not_joined(first, second) => "no water joins \"{first}\" to \"{second}\""
    }
  }
}

pub fn Survey.landing_count(self) -> Size { @names.size() }

pub fn Survey.name(self, landing: LandingId) -> Str {
  @names.list.text(landing).utf8() else panic("a name is checked before it's added")
}

pub fn Survey.find(self, name: Str) -> LandingId? { @names.find(name) }

pub fn parse(map: [u8], block_size: Size = 1 << 16) -> Survey {
  var surveyor = Surveyor.new(map.size)
  blocks.each(map, block_size, block => surveyor.add(map_lines.read(block)))
  surveyor.finish()
}

// A survey that's under way.
pub type Surveyor {
  survey: Survey,
  groups: Groups,
  map_size: Size,
  bytes_read: Size = 0,
  line_count: Size = 0,
}

// The map's size in bytes is only used to guess how many landings it has.
pub fn Surveyor.new(map_size: Size) -> Surveyor {
  Surveyor {
    survey: Survey { names: Names.new(), reaches: [], obstacles: Obstacles.new(), campsites: [] },
    groups: Groups { leaders: [] },
    map_size,
  }
}

// The parts have to come in the map's order, so that the mistake that's reported is its first.
pub fn Surveyor.add(edit self, part: MapPart) {
  @bytes_read += part.byte_count
  @make_room(part.name_lines.size, part.reaches.size)
  ids = @survey.names.add_all(part.names, part.hashes, max_landings)
  for landing in @groups.leaders.size..@survey.landing_count() {
    @groups.leaders.push(u32(landing))
  }

  for reach in part.reaches {
    if reach.lower >= ids.size { break }
    (upper, lower) = (ids[reach.upper], ids[reach.lower])
    if not @groups.join(upper, lower) { fail @error(part.name_lines[reach.lower], :closes_loop) }
    @survey.reaches.push(Reach { upper, lower, length: reach.length })
  }

  if part.name_lines.get(ids.size) is some(line) { fail @error(line, :too_many_landings) }
  if part.mistake is some(mistake) { fail @error(part.line_count, mistake) }
  for (index, found) in part.obstacles {
    reach = part.reaches[index]
    @survey.obstacles.add(ids[reach.upper], ids[reach.lower], found)
  }

  for mention in part.campsites { @survey.campsites.push(ids[mention]) }
  @line_count += part.line_count
}

pub fn Surveyor.finish(take self) -> Survey {
  Surveyor { survey, groups, .. } = take self
  if survey.reaches.is_empty() { fail MapError.no_reaches }

  // With no loop, each reach has joined two groups. So there's one left if the counts are right.
  if survey.landing_count() > survey.reaches.size + 1 {
    fail MapError.not_joined(survey.name(0), survey.name(groups.second_leader()))
  }

  survey
}

fn Surveyor.error(self, line_index: u32, mistake: Mistake) -> MapError {
  :bad_line(@line_count + line_index + 1, mistake)
}

// Moving a large table is slow, so this guesses that the rest of the map is like what's been read.
// A system has about as many landings as reaches.
fn Surveyor.make_room(edit self, name_count: Size, reach_count: Size) {
  needed = @survey.landing_count() + name_count
  if needed <= @survey.names.capacity() { return }

  reaches = i128(@survey.reaches.size + reach_count) * @map_size / @bytes_read
  @survey.names.reserve(max(Int(reaches) + name_count, needed + needed / 2))
}

// The groups of landings that the reaches so far have joined (a union-find). Following `leaders`
// from any landing ends at its group's lowest id.
type Groups { leaders: List<LandingId> }

fn Groups.leader(edit self, landing: LandingId) -> LandingId {
  var at = landing
  while @leaders[at] != at {
    @leaders[at] = @leaders[@leaders[at]]  // This halves the way for the next search.
    at = @leaders[at]
  }

  at
}

// Returns false if the two were already joined.
fn Groups.join(edit self, a: LandingId, b: LandingId) -> Bool {
  first = @leader(a)
  second = @leader(b)
  @leaders[max(first, second)] = min(first, second)
  first != second
}

// Returns the first landing that isn't in the first one's group.
fn Groups.second_leader(self) -> LandingId {
  for landing in 1..@leaders.size {
    if @leaders[landing] == landing { return u32(landing) }
  }

  panic("there's more than one group")
}
