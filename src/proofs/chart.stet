// Lemmas about a chart's positions and paths.
part of chart

pub proof fn Chart.landings_are_placed(self) {
  require @is_sound()
  claim @size() > 0 and @nodes.size == @size()
  claim every landing, position in @positions {
    position < @size() and @landing_at(position) == landing
  }

  claim every position in 0..@size() {
    0 <= @landing_at(position) < @size()
      and @position(@landing_at(position)) == position
      and (@length(position) == 0) == (position == 0)
  }

  pigeonhole_in_range(@positions, position => Int(position), 0, @size())
}

// Where a path begins, or else where the last one ends.
pub spec fn Chart.head(self, number: Int) -> Int {
  if 0 <= number < @paths.size { @paths[number].head } else { @size() }
}

pub spec fn Chart.junction(self, number: Int) -> Int {
  if 0 <= number < @paths.size { @paths[number].junction } else { 0 }
}

pub proof fn Chart.path_is_in_order(self, number: Int) {
  require @is_sound(), 0 <= number < @paths.size

  spec path = @paths[number]
  claim path.head < path.end <= @size() and path.end == @head(number + 1)
  claim if number == 0 { path.head == 0 == path.junction } else { path.junction < path.head }
  claim every later in number + 1..@paths.size { path.end <= @paths[later].head }

  decreases @paths.size - number

  if number + 1 < @paths.size { @path_is_in_order(number + 1) }
}

// The number of the path that a position is on.
pub spec fn Chart.path_at(self, position: Int) -> Int { @through(:heads, position) - 1 }

pub proof fn Chart.is_on_path(self, number: Int, position: Int) {
  require @is_sound(), 0 <= number < @paths.size

  spec path = @paths[number]

  require path.head <= position < path.end

  claim @is_head(position) == (position == path.head) and @path_at(position) == number
  claim @parent(position) == if position == path.head { path.junction } else { position - 1 }

  decreases position

  prove every other in 0..@paths.size { other == number or @paths[other].head != position }

  if position > path.head {
    @is_on_path(number, position - 1)
  } else if number > 0 {
    @is_on_path(number - 1, position - 1)
  }
}

pub proof fn Chart.through_grows(self, measure: Measure, earlier: Int, later: Int) {
  require earlier < later, later >= 0
  claim @through(measure, earlier) + @amount(measure, later) <= @through(measure, later)

  if earlier + 1 < later and later > 0 { @through_grows(measure, earlier, later - 1) }
}

// A packed list has a different item for each position that it has one for.
pub proof fn Chart.slot_is_own(self, measure: Measure, position: Int) {
  require position >= 0, @amount(measure, position) > 0
  claim every other in 0..@size() {
    if other != position and @amount(measure, other) > 0 {
      @through(measure, other) != @through(measure, position)
    }
  } by {
    if position < other { @through_grows(measure, position, other) }
  }
}

pub proof fn Chart.obstacle_is_found(self, index: Int) {
  require @is_sound(), 0 <= index < @obstacles.items.size

  spec item = @obstacles.items[index]
  claim @reach_of(item) < @size() and @obstacle_at(@reach_of(item), item.is_rapid()) == index
}

pub proof fn Chart.is_on_its_path(self, position: Int) {
  require @is_sound(), 0 <= position < @size()

  spec number = @path_at(position)
  claim 0 <= number < @paths.size and @paths[number].head <= position < @paths[number].end

  if position > 0 {
    @is_on_its_path(position - 1)
    spec before = @path_at(position - 1)
    if position < @paths[before].end { @is_on_path(before, position) }
  }
}

// What comes before a path's head, but isn't on its way to the root.
pub spec fn Chart.skipped(self, measure: Measure, number: Int) -> Int {
  if number == 0 { return 0 }
  @through(measure, @head(number) - 1) - @to_root(measure, @junction(number))
}

pub proof fn Chart.skips_to_root(self, measure: Measure, position: Int) {
  require @is_sound(), 0 <= position < @size()

  spec number = @path_at(position)
  claim @to_root(measure, position) == @through(measure, position) - @skipped(measure, number)

  decreases position

  @is_on_its_path(position)
  @is_on_path(number, position)
  if position > @head(number) { @skips_to_root(measure, position - 1) }
}

pub proof fn Chart.reaches_are_positions(self, position: Int) {
  require position >= 0
  claim @through(:reaches, position) == position

  if position > 0 { @reaches_are_positions(position - 1) }
}

pub spec fn Chart.obstacles_through(self, position: Int) -> Int {
  @through(:rapids, position) + @through(:portages, position)
}

// Where a reach's rapid or portage is in a list of all obstacles by position.
pub spec fn Chart.obstacle_slot(self, reach: Int, is_rapid: Bool) -> Int {
  if is_rapid { @obstacles_through(reach - 1) } else { @obstacles_through(reach) - 1 }
}

pub proof fn Chart.obstacle_slots_differ(self, a: Int, b: Int) {
  require @is_sound(), 0 <= a < b < @obstacles.items.size

  spec (first, second) = (@obstacles.items[a], @obstacles.items[b])
  claim @obstacle_slot(@reach_of(first), first.is_rapid())
    != @obstacle_slot(@reach_of(second), second.is_rapid())

  spec (low, high) =
    (min(@reach_of(first), @reach_of(second)), max(@reach_of(first), @reach_of(second)))
  if low < high {
    @through_grows(:rapids, low, high)
    @through_grows(:portages, low, high)
  }
}

// The highest grade of the positions after `low`, up to and including `high`.
pub spec fn Chart.highest_after(self, grades: [Grade], low: Int, high: Int) -> Int {
  claim result >= 0
  decreases high - low

  if high <= low {
    0
  } else {
    max(@highest_after(grades, low, high - 1), @grade_at(grades, high))
  }
}

// The highest grade from a position to the head of its path.
pub spec fn Chart.highest_to_head(self, grades: [Grade], position: Int) -> Int {
  @highest_after(grades, @head(@path_at(position)) - 1, position)
}
