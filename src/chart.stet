// What a surveyed map means, for claims to use. It's slow and plain, and is never compiled.
//
// Landings go by their positions here, and as in heavy_paths.stet, a position also stands for the
// reach between its landing and that one's parent.
part walk, proofs/chart, proofs/walk, proofs/climb, proofs/times

import ./heavy_paths { HeavyPath, Node, Position }
import ./obstacle { Grade, Located, Obstacles }
import ./paces { Pace, Way }

pub spec data Chart {
  paths: List<HeavyPath>,
  positions: List<Position>,
  nodes: List<Node>,
  obstacles: Obstacles,
  campsites: List<u32>,
}

pub spec fn Chart.size(self) -> Int { @positions.size }

pub spec fn Chart.position(self, landing: Int) -> Int { @positions.get(landing) else 0 }

pub spec fn Chart.landing_at(self, position: Int) -> Int {
  opaque
  @positions.find_where(each => each == position) else 0
}

pub spec fn Chart.is_head(self, position: Int) -> Bool {
  opaque
  any path in @paths { path.head == position }
}

// The next landing on the way to the root.
pub spec fn Chart.parent(self, position: Int) -> Int {
  opaque

  claim 0 <= result < max(position, 1)

  if @paths.first_where(path => path.head == position) is some(path) and path.junction < position {
    path.junction
  } else {
    max(position - 1, 0)
  }
}

pub spec fn Chart.node_at(self, position: Int) -> Node {
  @nodes.get(@landing_at(position)) else Node {}
}

pub spec fn Chart.length(self, reach: Int) -> Int { @node_at(reach).lengths }

pub spec fn Chart.is_backward(self, reach: Int) -> Bool {
  reach > 0 and not @node_at(reach).flows_to_parent()
}

pub spec fn Chart.is_campsite(self, position: Int) -> Bool {
  opaque
  any landing in @campsites { @position(landing) == position }
}

pub spec fn Chart.reach_of(self, obstacle: Located) -> Int {
  max(@position(obstacle.upper), @position(obstacle.lower))
}

// Which of the map's obstacles is a reach's rapid, or else its portage.
pub spec fn Chart.obstacle_at(self, reach: Int, is_rapid: Bool) -> Int? {
  opaque

  claim if result is some(index) {
    @obstacles.items.get(index) is some(item)
      and @reach_of(item) == reach
      and item.is_rapid() == is_rapid
  } else {
    every item in @obstacles.items { @reach_of(item) != reach or item.is_rapid() != is_rapid }
  }

  @obstacles.items.find_where(item => @reach_of(item) == reach and item.is_rapid() == is_rapid)
}

pub spec fn Chart.carried(self, reach: Int) -> Int {
  index = @obstacle_at(reach, false) else return 0
  if @obstacles.at(index) is :portage(length) { length } else { 0 }
}

// What packing a river relies on. soundness.stet checks it.
pub spec fn Chart.is_sound(self) -> Bool {
  are_consecutive(@paths, @size())
    and are_placed(@positions, @nodes)
    and are_apart(@obstacles.items, @positions)
    and are_inside(@obstacles, @positions, @nodes)
}

// The paths cover all the positions in order, and each but the first joins an earlier one.
pub spec fn are_consecutive(paths: [HeavyPath], size: Int) -> Bool {
  opaque
  paths.size > 0
    and paths[0].head == 0
    and paths[0].junction == 0
    and paths[paths.size - 1].end == size
    and (every path in paths { path.head < path.end })
    and every k in 1..paths.size { paths[k].junction < paths[k].head == paths[k - 1].end }
}

// Each landing has a position of its own, and only the root's reach has no length.
pub spec fn are_placed(positions: [Position], nodes: [Node]) -> Bool {
  opaque
  nodes.size == positions.size
    and positions.all_distinct(position => position)
    and every landing, position in positions {
      position < positions.size and (position == 0) == (nodes[landing].lengths == 0)
    }
}

// No reach has two rapids or two portages.
pub spec fn are_apart(obstacles: [Located], positions: [Position]) -> Bool {
  opaque
  obstacles.all_distinct(item => slot_of(item, positions))
}

// No portage is longer than its reach, which is that of the later of its two landings.
pub spec fn are_inside(obstacles: Obstacles, positions: [Position], nodes: [Node]) -> Bool {
  opaque
  every index, item in obstacles.items {
    is_upper = (positions.get(item.upper) else 0) > (positions.get(item.lower) else 0)
    node = nodes.get(if is_upper { item.upper } else { item.lower }) else Node {}
    if obstacles.at(index) is :portage(length) { length <= node.lengths }
  }
}

pub spec fn slot_of(obstacle: Located, positions: [Position]) -> Int {
  reach = max(positions.get(obstacle.upper) else 0, positions.get(obstacle.lower) else 0)
  2 * reach + Int(obstacle.is_rapid())
}

// The things that can be added up over positions.
pub spec type Measure =
  | heads
  | reaches
  | meters
  | backward_reaches
  | backward_meters
  | rapids
  | portages
  | carried
  | backward_carried
  | campsites

pub spec fn Chart.amount(self, measure: Measure, position: Int) -> Int {
  claim result >= 0

  match measure {
    :heads => Int(@is_head(position))
    :reaches => Int(position > 0)
    :meters => @length(position)
    :backward_reaches => Int(@is_backward(position))
    :backward_meters => if @is_backward(position) { @length(position) } else { 0 }
    :rapids => Int(@obstacle_at(position, true) is not none)
    :portages => Int(@obstacle_at(position, false) is not none)
    :carried => @carried(position)
    :backward_carried => if @is_backward(position) { @carried(position) } else { 0 }
    :campsites => Int(@is_campsite(position))
  }
}

// The total of a position and all that come before it.
pub spec fn Chart.through(self, measure: Measure, position: Int) -> Int {
  claim result >= 0

  if position < 0 { 0 } else { @through(measure, position - 1) + @amount(measure, position) }
}

// The total of a position and all that are on its way to the root.
pub spec fn Chart.to_root(self, measure: Measure, position: Int) -> Int {
  claim result >= 0
  decreases position

  @amount(measure, position) + if position > 0 { @to_root(measure, @parent(position)) } else { 0 }
}
