// Puts the parts of a river map together, and checks that they make one system with no loop.
import ./blocks { Block }
import ./chart { Chart }
import ./diagnosis
import ./heavy_paths { HeavyPaths, Node }
import ./map_lines { MapPart }
import ./memory
import ./names { Names }
import ./obstacle { Obstacles }

// Ids, and the positions that are made from them, fit in 31 bits.
pub const max_landings = 1 << 31

// Landings are numbered in the order that the map first names them.
pub type LandingId = u32

pub data Survey {
  names: Names,
  layout: HeavyPaths,
  obstacles: Obstacles,
  campsites: List<LandingId>,
}

pub spec fn Survey.chart(self) -> Chart {
  Chart {
    paths: @layout.paths,
    positions: @layout.positions,
    nodes: @layout.nodes,
    obstacles: @obstacles,
    campsites: @campsites,
  }
}

pub fn parse(map: [u8], block_size: Size = 1 << 16) -> Survey {
  var surveyor = Surveyor.new(guess_landings(map.size, (at, size) => copy map[at..at + size]))
  blocks.each(map, block_size, block => surveyor.add(map_lines.read(block)))
  if surveyor.finish() is some(survey) { return survey }

  diagnosis.check(map, block_size, max_landings)
  panic("a map that can't be surveyed has something wrong with it")
}

const sample_count = 64
const sample_size = 2048

// A system has a landing for each reach, so this counts the reaches in samples from all through the
// map. It returns 0 for a small one.
pub fn guess_landings<E>(map_size: Size, read: fn(Size, Size) -> List<u8> fails E) -> Size {
  if map_size < 4 * sample_count * sample_size { return 0 }

  var reaches = 0, bytes = 1
  for index in 0..sample_count {
    sample = read(map_size / sample_count * index, sample_size)
    lines = (sample.cut('\n').1 else continue).cut_last('\n').0
    reaches += map_lines.read(Block.new(lines)).reaches.size
    bytes += lines.size + 1
  }

  min(map_size / bytes * reaches + map_size % bytes * reaches / bytes, max_landings)
}

// A survey that's under way.
pub type Surveyor {
  names: Names,
  nodes: List<Node>,
  degrees: List<u32>,
  flows_on: List<Bool> = [],
  obstacles: Obstacles = Obstacles.new(),
  campsites: List<LandingId> = [],
  reach_count: Size = 0,
  is_wrong: Bool = false,
}

// Moving a large table is slow, so it helps to know about how many landings there will be.
pub fn Surveyor.new(expected: Size) -> Surveyor {
  var surveyor = Surveyor {
    names: Names.new(expected),
    nodes: memory.prepared(expected, Node {}),
    degrees: memory.prepared(expected, u32(0)),
  }

  surveyor.flows_on.reserve_exact(memory.with_margin(expected))
  surveyor
}

// The parts have to come in the map's order.
pub fn Surveyor.add(edit self, part: MapPart) {
  if @is_wrong { return }

  ids = @names.add_all(part.names, part.hashes, max_landings)
  @reach_count += part.reaches.size
  @is_wrong =
    part.mistake is not none or ids.size < part.hashes.size or @reach_count >= max_landings
  if @is_wrong { return }

  @nodes.grow_to(@names.size(), Node {})
  @degrees.grow_to(@names.size(), 0)
  @flows_on.grow_to(@names.size(), false)
  for reach in part.reaches {
    @nodes.prefetch(ids[reach.lower])
    @degrees.prefetch(ids[reach.lower])
  }

  for reach in part.reaches {
    (upper, lower) = (ids[reach.upper], ids[reach.lower])
    @nodes[upper].toggle(lower, true, reach.length)
    @nodes[lower].toggle(upper, false, reach.length)
    @degrees[upper] += 1
    @degrees[lower] += 1
    @flows_on[upper] = true
  }

  for (index, found) in part.obstacles {
    reach = part.reaches[index]
    @obstacles.add(ids[reach.upper], ids[reach.lower], found)
  }

  for mention in part.campsites { @campsites.push(ids[mention]) }
}

// Returns none if there's anything wrong with the map. The root is the first landing that no reach
// flows out of, which in most systems is their only mouth.
pub fn Surveyor.finish(take self) -> Survey? {
  Surveyor { names, nodes, degrees, flows_on, obstacles, campsites, reach_count, is_wrong } =
    take self
  if is_wrong or reach_count == 0 or nodes.size != reach_count + 1 { return none }

  root = flows_on.find(false) else panic("there are fewer reaches than landings")
  Survey { names, layout: try HeavyPaths.cut(nodes, degrees, u32(root)), obstacles, campsites }
}
