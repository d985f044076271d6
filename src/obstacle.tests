// Puts obstacle i below landing i.
fn listed(plain: [Obstacle]) -> Obstacles {
  var obstacles = Obstacles.new()
  for i, obstacle in plain { obstacles.add(u32(i), u32(i + 1), obstacle) }
  obstacles
}

test "a grade reads back as its obstacle, and a tie goes to the first" (some_of: List<Obstacle>) {
  plain = some_of + some_of
  obstacles = listed(plain)
  (graded, grades) = obstacles.graded()
  for i, obstacle in plain {
    located = graded.items[grades[i]]
    expect grades[i] > 0 and located.upper == i and obstacles.of_kind(located.kind) == obstacle
    expect graded.labels.text(located.kind) == obstacle.label().bytes
    for j in 0..i {
      expect (grades[j] > grades[i]) == (plain[j].hardness() >= obstacle.hardness())
    }
  }
}

test "obstacles rank in this order, wherever they are" {
  rising: List<Obstacle> = [
    :rapid(1),
    :rapid(2),
    :portage(1),
    :portage(2),
    :portage(u32.max_value()),
    :rapid(3),
    :rapid(4),
    :rapid(5),
    :rapid(6),
  ]

  expect listed(rising).graded().1 == [1, 2, 3, 4, 5, 6, 7, 8, 9]
  expect listed(rising.reversed()).graded().1 == [9, 8, 7, 6, 5, 4, 3, 2, 1]
}
