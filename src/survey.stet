// Puts the parts of a river map together, and checks that they make one system with no loop.
import ./blocks
import ./heavy_paths { Node }
import ./map_lines { MapPart, Mistake }
import ./names { Names }
import ./obstacle { Obstacles }

// Ids, and the positions that are made from them, fit in 31 bits.
pub const max_landings = 1 << 31

// Landings are numbered in the order that the map first names them.
pub type LandingId = u32

// The nodes make one tree. Its root is the first landing that no reach flows out of, which in most
// systems is their only mouth.
pub data Survey {
  names: Names,
  nodes: List<Node>,
  root: LandingId,
  obstacles: Obstacles,
  campsites: List<LandingId>,
}

pub type MapError = bad_line(number: Int, Mistake) | no_reaches | not_joined(Text, Text)

pub MapError is Shown {
  fn text(self) -> Text {
    match self {
      :bad_line(number, mistake) => "line {number}: {mistake.message}"
      :no_reaches => "the map has no reaches"
      :not_joined(first, second) => "no water joins \"{first}\" to \"{second}\""
    }
  }
}

pub fn parse(map: [u8], block_size: Size = 1 << 16) -> Survey {
  var surveyor = Surveyor.new(map.size)
  blocks.each(map, block_size, block => surveyor.add(map_lines.read(block)))
  surveyor.finish()
}

// A survey that's under way.
pub type Surveyor {
  names: Names = Names.new(),
  nodes: List<Node> = [],
  flows_on: List<Bool> = [],
  groups: Groups = Groups { leaders: [] },
  obstacles: Obstacles = Obstacles.new(),
  campsites: List<LandingId> = [],
  map_size: Size,
  bytes_read: Size = 0,
  line_count: Size = 0,
  reach_count: Size = 0,
}

// The map's size in bytes is only used to guess how many landings it has.
pub fn Surveyor.new(map_size: Size) -> Surveyor { Surveyor { map_size } }

// The parts have to come in the map's order, so that the mistake that's reported is its first.
pub fn Surveyor.add(edit self, part: MapPart) {
  @bytes_read += part.byte_count
  @reach_count += part.reaches.size
  @make_room(part.name_lines.size)
  ids = @names.add_all(part.names, part.hashes, max_landings)
  for landing in @nodes.size..@names.size() { @groups.leaders.push(u32(landing)) }
  @nodes.grow_to(@names.size(), Node {})
  @flows_on.grow_to(@names.size(), false)

  for reach in part.reaches {
    if reach.lower >= ids.size { break }
    (upper, lower) = (ids[reach.upper], ids[reach.lower])
    if not @groups.join(upper, lower) { fail @error(part.name_lines[reach.lower], :closes_loop) }
    @nodes[upper].add(lower, true, reach.length)
    @nodes[lower].add(upper, false, reach.length)
    @flows_on[upper] = true
  }

  if part.name_lines.get(ids.size) is some(line) { fail @error(line, :too_many_landings) }
  if part.mistake is some(mistake) { fail @error(part.line_count, mistake) }
  for (index, found) in part.obstacles {
    reach = part.reaches[index]
    @obstacles.add(ids[reach.upper], ids[reach.lower], found)
  }

  for mention in part.campsites { @campsites.push(ids[mention]) }
  @line_count += part.line_count
}

pub fn Surveyor.finish(take self) -> Survey {
  if @reach_count == 0 { fail MapError.no_reaches }

  // With no loop, each reach has joined two groups. So there's one left if the counts are right.
  if @nodes.size > @reach_count + 1 {
    apart = @groups.second_leader()
    fail MapError.not_joined(@names.list.text(0).utf8_lossy(), @names.list.text(apart).utf8_lossy())
  }

  Surveyor { names, nodes, flows_on, obstacles, campsites, .. } = take self
  root = flows_on.find(false) else panic("a survey has fewer reaches than landings")
  Survey { names, nodes, root: u32(root), obstacles, campsites }
}

fn Surveyor.error(self, line_index: u32, mistake: Mistake) -> MapError {
  :bad_line(@line_count + line_index + 1, mistake)
}

// Moving a large table is slow, so this guesses that the rest of the map is like what's been read.
// A system has about as many landings as reaches.
fn Surveyor.make_room(edit self, name_count: Size) {
  needed = @names.size() + name_count
  if needed <= @names.capacity() { return }

  expected = Int(i128(@reach_count) * @map_size / @bytes_read) + name_count
  @names.reserve(max(expected, needed + needed / 2))
  more = @names.capacity() - @nodes.size
  @nodes.reserve_exact(more)
  @flows_on.reserve_exact(more)
  @groups.leaders.reserve_exact(more)
}

// The groups of landings that the reaches so far have joined (a union-find). Following `leaders`
// from any landing ends at its group's lowest id.
type Groups { leaders: List<LandingId> }

fn Groups.leader(edit self, landing: LandingId) -> LandingId {
  var at = landing
  while @leaders[at] != at {
    @leaders[at] = @leaders[@leaders[at]]  // This halves the way for the next search.
    at = @leaders[at]
  }

  at
}

// Returns false if the two were already joined.
fn Groups.join(edit self, a: LandingId, b: LandingId) -> Bool {
  first = @leader(a)
  second = @leader(b)
  @leaders[max(first, second)] = min(first, second)
  first != second
}

// Returns the first landing that isn't in the first one's group.
fn Groups.second_leader(self) -> LandingId {
  for landing in 1..@leaders.size {
    if @leaders[landing] == landing { return u32(landing) }
  }

  panic("there's more than one group")
}
