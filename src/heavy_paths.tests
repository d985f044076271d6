import ./model { Shape }

test "a path takes the branch with the most landings, and not the longest one" {
  map = survey.parse("C > B, 9 km\nB > Sea, 9 km\nX > Fork, 1 m\nY > Fork, 1 m\nFork > Sea, 1 m")

  paths = HeavyPaths.new(map)
  names = paths.all().map(path => paths.landings[path.first..path.end].map(id => map.name(id)))
  expect names == [["Sea", "Fork", "X"], ["Y"], ["B", "C"]]
}

test "a trip's spans are its reaches in order, on only a few paths" (
  shape: Shape,
  size: u8,
  seed: Int,
) {
  system = model.generate(shape, Int(size) + 1, seed)
  map = survey.parse(system.map())
  paths = HeavyPaths.new(map)
  count = map.landing_count()
  for start in 0..count {
    finish = (start * 7 + 3) % count
    a = paths.position(try map.find("L{start}"))
    b = paths.position(try map.find("L{finish}"))
    meeting = paths.meeting(a, b)
    expect reaches_between(paths, a, meeting) + reaches_between(paths, b, meeting).reversed()
      == system.walk(start, finish).map(step => step.reach)

    var span_count = 0
    paths.each_span(a, 0, _ => { span_count += 1 })
    expect span_count <= u64(count).bit_width()
  }
}

fn reaches_between(paths: HeavyPaths, start: Position, ancestor: Position) -> List<Int> {
  var reaches = List<Int>()
  paths.each_span(start, ancestor, span => {
    for position in reverse span.first..span.end { reaches.push(paths.reach_index(u32(position))) }
  })

  reaches
}
