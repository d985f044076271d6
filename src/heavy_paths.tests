import ./model { Shape }
import ./survey

test "a path takes the branch with the most landings, and not the longest one" {
  map = survey.parse("C > B, 9 km\nB > Sea, 9 km\nX > Fork, 1 m\nY > Fork, 1 m\nFork > Sea, 1 m")

  layout = map.layout
  names = layout.landings().map(id => map.names.list.text(id).utf8_lossy())
  expect layout.paths.map(path => names[path.head..path.end].list())
    == [["Sea", "Fork", "X"], ["Y"], ["B", "C"]]
}

test "the way to the root is a landing's reaches in order, on only a few paths" (
  shape: Shape,
  size: u8,
  seed: Int,
) {
  system = model.generate(shape, Int(size) + 1, seed)
  map = survey.parse(system.map())
  layout = map.layout
  landings = layout.landings()
  numbers = landings.filter_map(id => map.names.list.text(id)[1..].to_int())
  for start, number in numbers {
    var at = start, path_count = 1
    for step in system.walk(number, numbers[0]) {
      node = layout.nodes[landings[at]]
      expect node.lengths == system.meters(step) and node.flows_to_parent() == step.is_downstream

      if layout.paths.first_where(path => path.head == at) is some(path) {
        (at, path_count) = (path.junction, path_count + 1)
      } else {
        at -= 1
      }

      expect numbers[at] == step.to and landings[at] == node.parent()
    }

    expect at == 0 and path_count <= u64(numbers.size).bit_width()
  }
}
