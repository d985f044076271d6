// Cuts a river system into heavy paths.
//
// The system is a tree that hangs from one of its outlets, the root. A heavy path runs away from
// the root, and takes the branch with the most landings at each fork. Any other branch has at most
// half of the fork's landings, so the way to the root changes paths at most log2(n) times.
//
// Each landing gets a position, so that a path's landings are consecutive and a landing comes after
// its parent. A position also stands for the reach between its landing and that parent. So a
// stretch of a path is a range in any array that's ordered by position.
import ./survey { LandingId, Reach, Survey }

// The root's is 0, and it has no reach.
pub type Position = u32

// The positions from `first` up to but not including `end`, all on one heavy path.
pub data Span { first: Position, end: Position }

// Where a position's path begins, and the parent of that, which is 0 for the root's own path. They
// are side by side so that changing paths takes one read from memory.
data Link { head: Position, junction: Position }

pub type HeavyPaths {
  links: List<Link>,
  positions: List<Position>,
  pub readonly landings: List<LandingId>,
  reach_indexes: List<u32>,
}

pub fn HeavyPaths.new(survey: Survey) -> HeavyPaths {
  count = survey.landing_count()
  root = first_outlet(survey)
  var nodes = connect(survey.reaches, count)
  order = hang_from(root, edit nodes)

  var paths = HeavyPaths {
    links: [],
    positions: List.filled(count, u32(0)),
    landings: [],
    reach_indexes: [],
  }

  paths.add_path(nodes, root, 0)
  for landing in reverse order {
    parent = nodes[landing].neighbors
    if nodes[parent].heavy != landing { paths.add_path(nodes, landing, paths.positions[parent]) }
  }

  paths
}

pub fn HeavyPaths.position(self, landing: LandingId) -> Position { @positions[landing] }

// Returns where a position's reach is in the survey's list.
pub fn HeavyPaths.reach_index(self, position: Position) -> u32 {
  require position > 0

  @reach_indexes[position]
}

// Lists the whole paths, beginning with the root's.
pub fn HeavyPaths.all(self) -> List<Span> {
  var paths = List<Span>()
  for position, link in @links {
    if link.head == position { paths.push(Span { first: link.head, end: link.head }) }
    paths[paths.size - 1].end += 1
  }

  paths
}

// Returns where the ways from two positions to the root join (their lowest common ancestor).
pub fn HeavyPaths.meeting(self, a: Position, b: Position) -> Position {
  var low = min(a, b), high = max(a, b)

  // They can't meet after `low`, so a path that begins after it can be skipped whole.
  while @links[high].head > low {
    junction = @links[high].junction
    (low, high) = (min(low, junction), max(low, junction))
  }

  low
}

// Visits the reaches from `start` to `ancestor` in that order, a path at a time. The ancestor has
// to be on the way from `start` to the root, and no span includes it.
pub inline fn HeavyPaths.each_span(self, start: Position, ancestor: Position, visit: fn(Span)) {
  var at = start
  while at > ancestor {
    link = @links[at]
    visit(Span { first: max(link.head, ancestor + 1), end: at + 1 })
    at = link.junction
  }
}

fn HeavyPaths.add_path(edit self, nodes: [Node], top: LandingId, junction: Position) {
  link = Link { head: u32(@links.size), junction }
  var landing = top
  loop {
    @positions[landing] = u32(@links.size)
    @links.push(link)
    @landings.push(landing)
    @reach_indexes.push(nodes[landing].reaches)
    if nodes[landing].size == 1 { return }
    landing = nodes[landing].heavy
  }
}

// A landing, while the tree is being built. It needs no list of its neighbors: it keeps the XOR of
// their ids, and of their reaches' indexes, so once only its parent is left, those are the
// parent's.
data Node {
  degree: u32 = 0,
  neighbors: u32 = 0,
  reaches: u32 = 0,
  size: u32 = 1,  // This counts itself and all the landings beyond it.
  heavy: LandingId = 0,
  heavy_size: u32 = 0,
}

// Links a node to a neighbor, or undoes that if it's done a second time.
fn Node.toggle(edit self, neighbor: LandingId, reach_index: u32) {
  @neighbors ^= neighbor
  @reaches ^= reach_index
}

// Returns the first landing that no reach flows out of. Most systems have just one, their mouth.
fn first_outlet(survey: Survey) -> LandingId {
  var flows_on = List.filled(survey.landing_count(), false)
  for reach in survey.reaches { flows_on[reach.upper] = true }
  u32(flows_on.find(false) else panic("a survey has fewer reaches than landings"))
}

fn connect(reaches: [Reach], landing_count: Size) -> List<Node> {
  var nodes = List.filled(landing_count, Node {})
  for index, reach in reaches {
    nodes[reach.upper].degree += 1
    nodes[reach.upper].toggle(reach.lower, u32(index))
    nodes[reach.lower].degree += 1
    nodes[reach.lower].toggle(reach.upper, u32(index))
  }

  nodes
}

// Removes leaves until only the root is left, which gives each node its parent, size and heavy
// child. Returns them in the order of their removal, so each is before its parent.
fn hang_from(root: LandingId, edit nodes: [Node]) -> List<LandingId> {
  var order = List<LandingId>()
  for first in 0..nodes.size {
    var landing = u32(first)
    while landing != root and nodes[landing].degree == 1 {
      nodes[landing].degree = 0
      order.push(landing)

      leaf = nodes[landing]
      edit parent = nodes[leaf.neighbors]
      parent.degree -= 1
      parent.toggle(landing, leaf.reaches)
      parent.size += leaf.size
      if leaf.size > parent.heavy_size {
        parent.heavy = landing
        parent.heavy_size = leaf.size
      }

      landing = leaf.neighbors
    }
  }

  order
}
