// Ranks rapids and portages on one scale, as numbers whose largest is the hardest obstacle.
import ./distance { Length }
import ./survey

pub type RapidClass = u8 where 1 <= it <= 6

pub type Obstacle = rapid(RapidClass) | portage(Length)

// An obstacle, and where its reach is in the survey's list.
pub data Located { obstacle: Obstacle, reach_index: ReachIndex }

pub type ReachIndex = u32 where it < survey.max_landings

// A key has 33 bits for how hard the obstacle is, and below those 31 bits for its reach. The
// hardness is 1 to 3 for an easy rapid, 3 more than its length for a portage, and above those for
// the rest.
const max_easy_class = 3
const max_portage_hardness = max_easy_class + (1 << 32) - 1
const reach_slots: u64 = survey.max_landings

// No key is 0, so that stands for a stretch with no obstacle.
pub fn Located.key(self) -> u64 {
  claim result > 0 and from_key(result) == self

  hardness: Int = match @obstacle {
    :rapid(class) if class <= max_easy_class => class
    :portage(length) => max_easy_class + Int(length)
    :rapid(class) => max_portage_hardness + Int(class)
  }

  // A tie goes to the earlier reach, so that it doesn't depend on the trip's direction.
  u64(hardness) * reach_slots + (reach_slots - 1 - @reach_index)
}

// The key has to be 0, or come from `Located.key`.
pub fn from_key(key: u64) -> Located? {
  if key == 0 { return none }

  hardness = Int(key / reach_slots)
  obstacle: Obstacle = if hardness <= max_easy_class {
    :rapid(u8(hardness))
  } else if hardness <= max_portage_hardness {
    :portage(u32(hardness - max_easy_class))
  } else {
    :rapid(u8(hardness - max_portage_hardness))
  }

  Located { obstacle, reach_index: u32(reach_slots - 1 - key % reach_slots) }
}

spec fn is_harder(a: Obstacle, b: Obstacle) -> Bool {
  match (a, b) {
    (:rapid(first), :rapid(second)) => first > second
    (:portage(first), :portage(second)) => first > second
    (:rapid(class), :portage(_)) => class >= 4
    (:portage(_), :rapid(class)) => class <= 3
  }
}

// The harder of two obstacles has the larger key, wherever they are.
pub proof fn keys_rank_obstacles(a: Located, b: Located) {
  claim if is_harder(a.obstacle, b.obstacle) { a.key() > b.key() }
  claim if a.obstacle == b.obstacle and a.reach_index < b.reach_index { a.key() > b.key() }
}
