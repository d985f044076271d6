// Finds the first thing that's wrong with a map. A survey only notices that something is, which is
// quicker, and leaves this to read the map again.
import ./blocks
import ./map_lines { Mistake }
import ./names { Names }

pub type MapError = bad_line(number: Int, Mistake) | no_reaches | not_joined(Text, Text)

pub MapError is Shown {
  fn text(self) -> Text {
    match self {
      :bad_line(number, mistake) => "line {number}: {mistake.message}"
      :no_reaches => "the map has no reaches"
      :not_joined(first, second) => "no water joins \"{first}\" to \"{second}\""
    }
  }
}

// Fails unless the map is one river system, with no loop and at most `most` landings.
pub fn check(map: [u8], block_size: Size, most: Size) {
  var landings = Names.new(), groups = Groups { leaders: [] }, first_line = 1, reach_count = 0
  blocks.each(map, block_size, block => {
    part = map_lines.read(block)
    ids = landings.add_all(part.names, part.hashes, most)
    for landing in groups.leaders.size..landings.size() { groups.leaders.push(u32(landing)) }
    for reach in part.reaches {
      if reach.lower < ids.size and not groups.join(ids[reach.upper], ids[reach.lower]) {
        fail MapError.bad_line(first_line + part.name_lines[reach.lower], :closes_loop)
      }
    }

    if part.name_lines.get(ids.size) is some(line) {
      fail MapError.bad_line(first_line + line, :too_many_landings)
    }

    first_line += part.line_count
    reach_count += part.reaches.size
    if part.mistake is some(mistake) { fail MapError.bad_line(first_line, mistake) }
  })

  if reach_count == 0 { fail MapError.no_reaches }
  for landing in 1..landings.size() {
    if groups.leader(u32(landing)) != 0 {
      (first, apart) = (landings.list.text(0), landings.list.text(landing))
      fail MapError.not_joined(first.utf8_lossy(), apart.utf8_lossy())
    }
  }
}

// The groups of landings that the reaches so far have joined (a union-find). Following `leaders`
// from any landing ends at its group's lowest id.
type Groups { leaders: List<u32> }

fn Groups.leader(edit self, landing: u32) -> u32 {
  var at = landing
  while @leaders[at] != at {
    @leaders[at] = @leaders[@leaders[at]]  // This halves the way for the next search.
    at = @leaders[at]
  }

  at
}

// Returns false if the two were already joined.
fn Groups.join(edit self, a: u32, b: u32) -> Bool {
  first = @leader(a)
  second = @leader(b)
  @leaders[max(first, second)] = min(first, second)
  first != second
}
