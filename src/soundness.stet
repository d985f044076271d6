// Cutting a system into heavy paths isn't proved, so this checks what the proofs need of a survey.
// Only a bug can make the check fail.
import parallel
import ./bit_vector { Bits }
import ./chart { are_apart, are_consecutive, are_inside, are_placed, slot_of }
import ./heavy_paths { HeavyPath, Node, Position }
import ./obstacle { Located, Obstacles }
import ./survey { Survey }

pub fn is_sound(map: Survey) -> Bool {
  claim if result { map.chart().is_sound() }

  layout = map.layout
  if not check_paths(layout.paths, layout.positions.size) { return false }
  if not check_positions(layout.positions, layout.nodes) { return false }
  (is_apart, is_inside) = parallel.both_complete(
    () => check_obstacles(map.obstacles.items, layout.positions),
    () => check_portages(map.obstacles, layout.positions, layout.nodes),
  )

  is_apart and is_inside
}

fn check_paths(paths: [HeavyPath], size: Size) -> Bool {
  claim if result { are_consecutive(paths, size) }

  first = paths.first() else return false
  if first.head != 0 or first.junction != 0 or first.end == 0 { return false }
  for k in 1..paths.size {
    path = paths[k]
    if not path.junction < path.head < path.end or path.head != paths[k - 1].end { return false }
  }

  paths[paths.size - 1].end == size
}

fn check_positions(positions: [Position], nodes: [Node]) -> Bool {
  claim if result { are_placed(positions, nodes) }

  if nodes.size != positions.size { return false }
  var taken = Bits.zeros(positions.size)
  for landing, position in positions {
    if position >= positions.size or taken.get(position) { return false }
    if (position == 0) != (nodes[landing].lengths == 0) { return false }
    taken.set(position)
  }

  true
}

fn check_obstacles(obstacles: [Located], positions: [Position]) -> Bool {
  claim if result { are_apart(obstacles, positions) }

  var taken = Bits.zeros(2 * positions.size)
  for item in obstacles {
    slot = 2 * Int(max(positions[item.upper], positions[item.lower])) + Int(item.is_rapid())
    if taken.get(slot) { return false }
    taken.set(slot)
  }

  true
}

fn check_portages(obstacles: Obstacles, positions: [Position], nodes: [Node]) -> Bool {
  claim if result { are_inside(obstacles, positions, nodes) }

  for item in obstacles.items {
    :portage(length) = obstacles.of_kind(item.kind) else continue
    later = if positions[item.upper] > positions[item.lower] { item.upper } else { item.lower }
    if length > nodes[later].lengths { return false }
  }

  true
}
