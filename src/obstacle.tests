test "a key reads back as its obstacle" (located: Located) {
  expect from_key(located.key()) == located
}

test "obstacles rank in this order, wherever they are" (a: ReachIndex, b: ReachIndex) {
  rising: List<Obstacle> = [
    :rapid(1),
    :rapid(2),
    :rapid(3),
    :portage(1),
    :portage(2),
    :portage(u32.max_value()),
    :rapid(4),
    :rapid(5),
    :rapid(6),
  ]

  for i in 1..rising.size {
    easier = Located { obstacle: rising[i - 1], reach_index: a }
    harder = Located { obstacle: rising[i], reach_index: b }
    expect easier.key() < harder.key()
  }
}
