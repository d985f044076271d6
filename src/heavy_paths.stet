// Cuts a river system into heavy paths.
//
// The system is a tree that hangs from one of its outlets, the root. A heavy path runs away from
// the root, and takes the branch with the most landings at each fork. Any other branch has at most
// half of the fork's landings, so the way to the root changes paths at most log2(n) times.
//
// Each landing gets a position, so that a path's landings are consecutive and a landing comes after
// its parent. A position also stands for the reach between its landing and that parent. So a
// stretch of a path is a range in any array that's ordered by position.

import ./memory

// The root's is 0, and it has no reach.
pub type Position = u32

// A landing needs no list of its reaches. It keeps the XOR of their lengths and of their links, so
// once all but its parent's have been removed, those are the parent's. A link is twice the id of
// the landing at the other end, plus 1 if the water flows there.
pub data Node { links: u32 = 0, lengths: u32 = 0 }

// Adds a reach, or undoes that if it's done a second time.
pub inline fn Node.toggle(edit self, neighbor: u32, flows_there: Bool, length: u32) {
  @links ^= 2 * neighbor + u32(flows_there)
  @lengths ^= length
}

// These two only make sense in a HeavyPaths, where `lengths` is that of the reach to the parent.
pub inline fn Node.parent(self) -> u32 { @links / 2 }
pub inline fn Node.flows_to_parent(self) -> Bool { @links % 2 == 1 }

// The positions from `head` up to but not including `end`. The junction is the head's parent, which
// is 0 for the root's own path.
pub data HeavyPath { head: Position, end: Position, junction: Position }

// The paths are in the order of their positions, and the other two lists in that of landings' ids.
pub data HeavyPaths { paths: List<HeavyPath>, positions: List<Position>, nodes: List<Node> }

// A node's degree counts its reaches. There's at least one reach, and one more node than reaches.
// Returns none unless they make a tree, which they do if all but the root can be removed as leaves.
pub fn HeavyPaths.cut(take nodes: List<Node>, take degrees: List<u32>, root: u32) -> HeavyPaths? {
  var trail_of = memory.prepared(nodes.size, u32(0))
  trail_of.grow_to(nodes.size, 0)
  var tree = Tree { nodes, degrees, root, trails: [Trail {}], trail_of }
  for landing in 0..tree.nodes.size {
    if tree.trail_of[landing] == 0 and tree.degrees[landing] == 1 and landing != root {
      tree.remove_from(u32(landing))
    }
  }

  if tree.removed == tree.nodes.size - 1 { tree.laid_out() } else { none }
}

// A heavy path while it grows from its leaf. All but `fork_size` are as of its last fork.
data Trail {
  length: u32 = 0,
  size: u32 = 0,  // This counts the landings on it, and beyond it.
  fork: u32 = 0,
  removed: u32 = 0,    // This counts the landings that had been removed when it got there.
  fork_size: u32 = 0,  // This counts the landings of all the trails that have got to its fork.
}

// The system while its landings are removed, from the leaves in. `trail_of` has the trail that each
// is on, or for a fork the largest to get there so far, or else 0. Once a landing is removed, its
// degree is used for how far along its trail it is.
type Tree {
  nodes: List<Node>,
  degrees: List<u32>,
  root: u32,
  trails: List<Trail>,
  trail_of: List<u32>,
  removed: u32 = 0,
}

// Removes a leaf, and then each landing that this makes a leaf.
fn Tree.remove_from(edit self, leaf: u32) {
  var landing = leaf, node = @nodes[leaf], trail = u32(@trails.size), length: u32 = 0, size: u32 = 0
  @trails.push(Trail {})
  loop {
    @degrees[landing] = length
    @trail_of[landing] = trail
    length += 1
    size += 1
    @removed += 1

    parent = node.parent()
    var above = @nodes[parent]
    @degrees[parent] -= 1
    above.toggle(landing, not node.flows_to_parent(), node.lengths)
    @nodes[parent] = above
    is_kept = @degrees[parent] != 1 or parent == @root
    if is_kept or @trail_of[parent] != 0 {
      @trails[trail] = Trail { length, size, fork: parent, removed: @removed }
      rival = @trail_of[parent]
      fork_size = @trails[rival].fork_size + size
      if size <= @trails[rival].size { trail = rival }
      @trails[trail].fork_size = fork_size
      @trail_of[parent] = trail
      if is_kept { return }
      (length, size) = (@trails[trail].length, fork_size)
    }

    (landing, node) = (parent, above)
  }
}

fn Tree.laid_out(take self) -> HeavyPaths {
  Tree { nodes, degrees, root, trails, trail_of, removed } = take self
  var all_trails = trails, positions = degrees
  edit main = all_trails[trail_of[root]]
  positions[root] = main.length
  main.length += 1
  main.removed = removed + 1

  // A trail ends before the one that it joins does, so this order puts that one first.
  var order = List.filled_by(all_trails.size - 1, i => u32(i + 1))
  order.sort_by_int(trail => -Int(all_trails[trail].removed))
  var ends = List.filled(all_trails.size, u32(0)), end: u32 = 0
  for trail in order {
    end += all_trails[trail].length
    ends[trail] = end
  }

  positions.parallel_chunks(1 << 16, (first, edit part) => {
    for i in 0..part.size { part[i] = ends[trail_of[first + i]] - 1 - part[i] }
  })

  paths = order.map(trail => HeavyPath {
    head: ends[trail] - all_trails[trail].length,
    end: ends[trail],
    junction: positions[all_trails[trail].fork],
  })

  HeavyPaths { paths, positions, nodes }
}

// Returns the landing at each position.
pub fn HeavyPaths.landings(self) -> List<u32> {
  var landings = List.filled(@positions.size, u32(0))
  for landing, position in @positions { landings[position] = u32(landing) }
  landings
}
