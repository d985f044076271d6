type Damage =
  | no_paths
  | first_path_joins
  | gap_between_paths
  | junction_too_late
  | last_path_short
  | missing_node
  | shared_position
  | position_too_large
  | reach_of_no_length
  | root_with_length
  | second_rapid
  | long_portage

fn Damage.apply(self, edit map: Survey) {
  edit layout = map.layout
  match self {
    :no_paths => layout.paths.clear()
    :first_path_joins => layout.paths[0].junction = 1
    :gap_between_paths => layout.paths[0].end -= 1
    :junction_too_late => layout.paths[1].junction = layout.paths[1].head
    :last_path_short => layout.paths.truncate(1)
    :missing_node => layout.nodes.truncate(3)
    :shared_position => layout.positions[0] = layout.positions[1]
    :position_too_large => layout.positions[0] = 4
    :reach_of_no_length => layout.nodes[0].lengths = 0
    :root_with_length => layout.nodes[3].lengths = 1
    :second_rapid => map.obstacles.add(1, 0, :rapid(1))
    :long_portage => map.obstacles.add(2, 1, :portage(2))
  }
}

test "a survey is sound, unless it's damaged" {
  var map = survey.parse("A > B, 2 m, rapid 2, portage 1 m\nC > B, 1 m, rapid 2\nB > Sea, 1 m")
  expect is_sound(map)
  each(Damage.all).apply(edit map)
  expect not is_sound(map)
}
