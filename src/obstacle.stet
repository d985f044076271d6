// Ranks a map's rapids and portages on one scale.
import ./distance { Length }
import ./names { NameList }

pub type RapidClass = u8 where 1 <= it <= 6

pub type Obstacle = rapid(RapidClass) | portage(Length)

const max_easy_class = 3
const max_portage_hardness = max_easy_class + (1 << 32) - 1

// This is 1 to 3 for an easy rapid, 3 more than its length for a portage, and above those for the
// rest.
fn Obstacle.hardness(self) -> Int {
  match self {
    :rapid(class) if class <= max_easy_class => class
    :portage(length) => max_easy_class + Int(length)
    :rapid(class) => max_portage_hardness + Int(class)
  }
}

spec fn is_harder(a: Obstacle, b: Obstacle) -> Bool {
  match (a, b) {
    (:rapid(first), :rapid(second)) => first > second
    (:portage(first), :portage(second)) => first > second
    (:rapid(class), :portage(_)) => class >= 4
    (:portage(_), :rapid(class)) => class <= 3
  }
}

// The harder of two obstacles has the larger number, and only equal ones have the same.
pub proof fn hardness_ranks_obstacles(a: Obstacle, b: Obstacle) {
  claim is_harder(a, b) == (a.hardness() > b.hardness())
  claim (a == b) == (a.hardness() == b.hardness())
}

// An obstacle between two landings. Equal obstacles are of one `kind`.
pub data Located { upper: u32, lower: u32, kind: u32 }

// The first kinds are the classes of rapid, and the rest are the map's lengths of portage.
const rapid_kinds = 6

pub inline fn Located.is_rapid(self) -> Bool { @kind < rapid_kinds }

// A map's obstacles, in its order.
pub type Obstacles { pub readonly items: List<Located> = [], portage_lengths: Set<Length> = Set() }

pub fn Obstacles.new() -> Obstacles { Obstacles {} }

pub inline fn Obstacles.add(edit self, upper: u32, lower: u32, obstacle: Obstacle) {
  kind = match obstacle {
    :rapid(class) => Int(class) - 1
    :portage(length) => {
      known = @portage_lengths.position(length) else @portage_lengths.size
      if known == @portage_lengths.size { @portage_lengths.add(length) }
      rapid_kinds + known
    }
  }

  @items.push(Located { upper, lower, kind: u32(kind) })
}

pub inline fn Obstacles.of_kind(self, kind: Int) -> Obstacle {
  if kind < rapid_kinds {
    :rapid(u8(kind + 1))
  } else {
    :portage(@portage_lengths.key_at(kind - rapid_kinds))
  }
}

// An obstacle's place among all of a map's, from 1 for the easiest. 0 stands for no obstacle. Of
// equals, the first in the map is the highest, so a tie doesn't depend on a trip's direction.
pub type Grade = u32

// A map's obstacles by grade, and the words that introduce each kind.
pub type Graded { pub readonly items: List<Located>, pub readonly labels: NameList }

// Also returns each obstacle's grade, in the map's order. This is a counting sort.
pub fn Obstacles.graded(self) -> (Graded, List<Grade>) {
  kinds = List.filled_by(rapid_kinds + @portage_lengths.size, kind => @of_kind(kind))
  var highest_free = List.filled(kinds.size, u32(0)), total: u32 = 0
  for item in @items { highest_free[item.kind] += 1 }
  for kind in kinds.sorted_indexes((a, b) => a.hardness() < b.hardness()) {
    total += highest_free[kind]
    highest_free[kind] = total
  }

  var items = List.filled(@items.size + 1, Located { upper: 0, lower: 0, kind: 0 })
  var grades = List.filled(@items.size, u32(0))
  for index, item in @items {
    grades[index] = highest_free[item.kind]
    items[grades[index]] = item
    highest_free[item.kind] -= 1
  }

  var labels = NameList.new()
  for kind in kinds { labels.push(kind.label()) }
  (Graded { items, labels }, grades)
}

const class_numerals: List<Text> = ["I", "II", "III", "IV", "V", "VI"]

fn Obstacle.label(self) -> Text {
  match self {
    :rapid(class) => "class {class_numerals[class - 1]} rapid between "
    :portage(length) => "{distance.text(length)} portage between "
  }
}
