// Ranks a map's rapids and portages on one scale.
import ./distance { Length }
import ./names { NameList }

pub type RapidClass = u8 where 1 <= it <= 6

pub type Obstacle = rapid(RapidClass) | portage(Length)

const max_easy_class = 2
const max_portage_hardness = max_easy_class + (1 << 32) - 1

// This is 1 or 2 for an easy rapid, 2 more than its length for a portage, and above those for the
// rest.
fn Obstacle.hardness(self) -> Int {
  match self {
    :rapid(class) if class <= max_easy_class => class
    :portage(length) => max_easy_class + Int(length)
    :rapid(class) => max_portage_hardness + Int(class)
  }
}

pub spec fn is_harder(a: Obstacle, b: Obstacle) -> Bool {
  match (a, b) {
    (:rapid(first), :rapid(second)) => first > second
    (:portage(first), :portage(second)) => first > second
    (:rapid(class), :portage(_)) => class >= 3
    (:portage(_), :rapid(class)) => class <= 2
  }
}

// The harder of two obstacles has the larger number, and only equal ones have the same.
pub proof fn hardness_ranks_obstacles(a: Obstacle, b: Obstacle) {
  claim is_harder(a, b) == (a.hardness() > b.hardness())
  claim (a == b) == (a.hardness() == b.hardness())
}

// An obstacle between two landings. Equal obstacles are of one `kind`.
pub data Located { upper: u32, lower: u32, kind: u32 }

// The first kinds are the classes of rapid, and the rest are the map's lengths of portage.
const rapid_kinds = 6

pub inline fn Located.is_rapid(self) -> Bool { @kind < rapid_kinds }

// A map's obstacles, in its order.
pub type Obstacles { pub readonly items: List<Located> = [], portage_lengths: Set<Length> = Set() }
  claim every item in @items { item.kind < rapid_kinds + @portage_lengths.size }

pub spec fn Obstacles.meaning(self, kind: Int) -> Obstacle {
  if 0 <= kind < rapid_kinds {
    :rapid(u8(kind + 1))
  } else {
    :portage(@portage_lengths.keys().get(kind - rapid_kinds) else 1)
  }
}

// What the map's obstacle at an index is.
pub spec fn Obstacles.at(self, index: Int) -> Obstacle {
  if 0 <= index < @items.size { @meaning(@items[index].kind) } else { :rapid(1) }
}

// Of two obstacles, the harder is named, or else the one that the map lists first.
pub spec fn Obstacles.outranks(self, a: Int, b: Int) -> Bool {
  is_harder(@at(a), @at(b)) or (@at(a) == @at(b) and a < b)
}

pub fn Obstacles.new() -> Obstacles { Obstacles {} }

pub inline fn Obstacles.add(edit self, upper: u32, lower: u32, obstacle: Obstacle) {
  spec last = (old @items).size
  claim @items.size == last + 1 and @items[..last] == old @items
  claim @items[last].upper == upper and @items[last].lower == lower and @at(last) == obstacle
  claim @items[last].is_rapid() == (obstacle is :rapid(_))
  claim every index in 0..last { @at(index) == (old self).at(index) }

  kind = match obstacle {
    :rapid(class) => Int(class) - 1
    :portage(length) => {
      known = @portage_lengths.position(length) else @portage_lengths.size
      if known == @portage_lengths.size { @portage_lengths.add(length) }
      rapid_kinds + known
    }
  }

  @items.push(Located { upper, lower, kind: u32(kind) })
}

pub inline fn Obstacles.of_kind(self, kind: Int) -> Obstacle {
  claim if kind >= 0 { result == @meaning(kind) }

  if kind < rapid_kinds {
    :rapid(u8(kind + 1))
  } else {
    :portage(@portage_lengths.key_at(kind - rapid_kinds))
  }
}

// An obstacle's place among all of a map's, from 1 for the easiest. 0 stands for no obstacle. Of
// equals, the first in the map is the highest, so a tie doesn't depend on a trip's direction.
pub type Grade = u32

// A map's obstacles by grade, and the words that introduce each kind.
pub type Graded { pub readonly items: List<Located>, pub readonly labels: NameList }

// Each obstacle's grade reads back as that obstacle, and the grades are in the order of rank.
pub spec fn Graded.is_for(self, obstacles: Obstacles, grades: [Grade]) -> Bool {
  opaque
  grades.size == obstacles.items.size
    and (every a, item in obstacles.items { grades[a] > 0 and @items.get(grades[a]) == item })
    and every a in 0..grades.size {
      every b in 0..grades.size { (grades[a] > grades[b]) == obstacles.outranks(a, b) }
    }
}

pub spec fn Graded.has_labels(self, obstacles: Obstacles) -> Bool {
  opaque
  every index, item in obstacles.items {
    if obstacles.at(index).label() returns words { @labels.spelling(item.kind) == words.bytes }
  }
}

// Also returns each obstacle's grade, in the map's order. This is a counting sort.
pub fn Obstacles.graded(self) -> (Graded, List<Grade>) {
  claim result.0.is_for(self, result.1)
  claim result.0.has_labels(self)

  kinds = List.filled_by(rapid_kinds + @portage_lengths.size, kind => @of_kind(kind))
  var highest_free = highest_grades(@items, kinds)
  spec highest = highest_free
  var items = List.filled(@items.size + 1, Located { upper: 0, lower: 0, kind: 0 })
  var grades = List.filled(@items.size, u32(0))
  prove every a in 0..kinds.size {
    every b in 0..a { kinds[a] != kinds[b] }
  }

  for index, item in @items {
    invariant every kind in 0..kinds.size {
      highest_free[kind] == highest[kind] - count_before(@items, kind, index)
    }

    invariant every a in 0..index {
      grades[a] == counted_grade(@items, highest, a) and items.get(grades[a]) == @items[a]
    }

    grades[index] = highest_free[item.kind]
    items[grades[index]] = item
    highest_free[item.kind] -= 1
  }

  prove every a in 0..grades.size {
    every b in 0..grades.size { grades[a] > 0 and (grades[a] > grades[b]) == @outranks(a, b) }
  } by {
    counted_in_order(@items, kinds, highest, a, b)
  }

  var labels = NameList.new()
  for done, kind in kinds {
    invariant labels.items.size == done
    invariant every k in 0..done {
      if kinds[k].label() returns words { labels.spelling(k) == words.bytes }
    }

    labels.push(kind.label())
  }

  (Graded { items, labels }, grades)
}

// Returns the highest grade of each kind.
fn highest_grades(items: [Located], kinds: [Obstacle]) -> List<Grade> {
  claim has_room(items, kinds, result)

  var highest = List.filled(kinds.size, u32(0)), total: u32 = 0
  for index, item in items {
    invariant every kind in 0..kinds.size { highest[kind] == count_before(items, kind, index) }

    highest[item.kind] += 1
  }

  order = kinds.sorted_indexes((a, b) => a.hardness() < b.hardness())
  for done, kind in order {
    invariant every a in done..order.size {
      highest[order[a]] == count_before(items, order[a], items.size)
    }

    invariant every a in 0..done {
      count_before(items, order[a], items.size) <= highest[order[a]] <= total
    }

    invariant every b in 0..done {
      every a in 0..b {
        highest[order[a]] + count_before(items, order[b], items.size) <= highest[order[b]]
      }
    }

    total += highest[kind]
    highest[kind] = total
  }

  highest
}

spec fn count_before(items: [Located], kind: Int, end: Int) -> Int {
  claim result >= 0

  if not 0 < end <= items.size { return 0 }
  count_before(items, kind, end - 1) + Int(items[end - 1].kind == kind)
}

// Each kind has a grade for each of its obstacles, above 0 and above those of easier kinds.
spec fn has_room(items: [Located], kinds: [Obstacle], highest: [Grade]) -> Bool {
  highest.size == kinds.size and every b in 0..kinds.size {
    lowest = highest[b] - count_before(items, b, items.size) + 1
    lowest > 0 and every a in 0..kinds.size {
      if is_harder(kinds[b], kinds[a]) { highest[a] < lowest }
    }
  }
}

spec fn counted_grade(items: [Located], highest: [Grade], index: Int) -> Int {
  item = items.get(index) else return 0
  (highest.get(item.kind) else 0) - count_before(items, item.kind, index)
}

proof fn counted_in_order(items: [Located], kinds: [Obstacle], highest: [Grade], a: Int, b: Int) {
  require has_room(items, kinds, highest), 0 <= a < items.size, 0 <= b < items.size
  require items[a].kind < kinds.size, items[b].kind < kinds.size
  require items[a].kind == items[b].kind or kinds[items[a].kind] != kinds[items[b].kind]

  spec (first, second) = (counted_grade(items, highest, a), counted_grade(items, highest, b))
  claim first > 0 and (first == second) == (a == b)
  claim (first > second)
    == (is_harder(kinds[items[a].kind], kinds[items[b].kind])
      or (items[a].kind == items[b].kind and a < b))
}

const class_numerals: List<Text> = ["I", "II", "III", "IV", "V", "VI"]

fn Obstacle.label(self) -> Text {
  match self {
    :rapid(class) => "class {class_numerals[class - 1]} rapid between "
    :portage(length) => "{distance.text(length)} portage between "
  }
}
