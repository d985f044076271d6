// Generates maps and lines of trips, spelled in all the ways that people might, and some wrongly.
import random
import ./model { Shape }
import ./plain

// How long the reaches are. With `vast` ones, a few of them add up to more than 32 bits.
pub table Scale | unit: Int {
  tiny          | 1
  usual         | 700
  vast          | 477_000_000
}

pub type Sample {
  rng: random.Rng,
  scale: Scale,
  oddness: F64,  // This is the chance of each unusual spelling.
  names: List<Text> = [],
  pub readonly map: List<u8> = [],
}

pub fn Sample.new(shape: Shape, reach_count: Size, scale: Scale, seed: Int) -> Sample {
  system = model.generate(shape, reach_count, seed)
  var sample = Sample { rng: random.new(seed), scale, oddness: 0.0 }
  sample.oddness = [0.0, 0.02, 0.3][sample.rng.below(3)]
  var lines = List<Text>()
  for landing, is_campsite in system.has_campsite {
    name = sample.any_name(landing)
    if is_campsite { lines.push("{name}{sample.padded(",", "", " ")}camp") }
    sample.names.push(name)
  }

  for index, reach in system.reaches {
    (upper, lower) = system.ends(index)
    arrow = sample.padded(">", " ", " ")
    var line = "{sample.names[upper]}{arrow}{sample.names[lower]}"
    line.add("{sample.padded(",", "", " ")}{sample.length(reach.meters * scale.unit)}")
    var obstacles = List<Text>()
    if reach.class is some(class) { obstacles.push("{sample.padded("rapid", " ", " ")}{class}") }
    if reach.carried is some(carried) {
      obstacles.push("{sample.padded("portage", " ", " ")}{sample.length(carried * scale.unit)}")
    }

    if sample.is_odd() { obstacles.reverse() }
    for obstacle in obstacles { line.add(",{obstacle}") }
    lines.push(line)
  }

  match sample.rng.below(3) {
    0 => sample.rng.shuffle(edit lines)
    1 => lines.reverse()
    else => {}
  }

  sample.map = sample.joined(lines, "# A\u{a0}> B\u{200b}, 1 km")
  sample
}

// What some trips ask for. The columns give the chance that a line has a day's limit, that a limit
// is a time, that a day's limit comes with a first limit, and that a line has a pace. With
// `lengths`, most lines can be read the quick way.
pub table Mix | limit: F64 | time: F64 | first: F64 | pace: F64 {
  lengths     | 0.6        | 0.0       | 0.0        | 0.0
  paces       | 0.8        | 0.5       | 0.0        | 0.5
  firsts      | 1.0        | 0.25      | 0.7        | 0.4
}

pub fn Sample.trips(edit self, count: Size, mix: Mix = :lengths) -> List<u8> {
  var lines = List<Text>()
  for _ in 0..count {
    (start, finish) = (@rng.below(@names.size), @rng.below(@names.size))
    var line = copy @names[start]
    for field in @fields(finish, mix) { line.add("{@padded(",", "", " ")}{field}") }
    lines.push(line)
  }

  @joined(lines, "# no trip")
}

// Returns a line's finish and then what it asks for, now and then with a mistake.
fn Sample.fields(edit self, finish: Int, mix: Mix) -> List<Text> {
  var fields: List<Text> = [@names[finish]]
  if @rng.chance(mix.limit) {
    fields.push(@limit(mix))
    if @rng.chance(mix.first) { fields.push("{@padded("first", "", " ")}{@limit(mix)}") }
  }

  if @rng.chance(mix.pace) { fields.push("{@padded("pace", "", " ")}{@pace()}") }
  if @is_odd() { @spoil(edit fields) }
  fields
}

const stray_endings: List<Text> = [
  "x", ",", "0", "/1", ".5", " 5 min", ", 6h", ", 0 km", ", 5 km, 6 km",
]

// Adds a stray ending to the line, or spoils one of the fields that follow the finish.
fn Sample.spoil(edit self, edit fields: List<Text>) {
  last = fields.size - 1
  if last == 0 or @rng.chance(0.5) {
    return fields[last].add(stray_endings[@rng.below(stray_endings.size)])
  }

  at = 1 + @rng.below(last)
  match @rng.below(4) {
    0 => _ = fields.remove(at)
    1 => fields.insert(at, "first 1 km")
    2 => fields[at].add("x")
    else => fields[1..].reverse()
  }
}

// Half of the lengths lean toward the short ones, which give more days and more refusals.
fn Sample.limit(edit self, mix: Mix) -> Text {
  if @rng.chance(mix.time) { return @time() }
  most = if @rng.chance(0.5) { 90 } else { 1 + @rng.below(90) }
  @length(min((1 + @rng.below(most)) * @scale.unit, 4_294_967_000))
}

// Round speeds make ties common, and on a tiny map only slow ones take minutes.
pub fn Sample.pace(edit self) -> Text {
  is_round = @rng.chance(0.5)
  speeds = List.filled_by(3, _ => {
    tenths = if is_round { [1, 2, 3][@rng.below(3)] } else { 1 + @rng.below(300) }
    if is_round and @scale is not :tiny { "{tenths * 2}" } else { "{tenths / 10}.{tenths % 10}" }
  })

  speeds.join(@padded("/", "", ""))
}

fn Sample.time(edit self) -> Text {
  minutes = @rng.below(if @scale is :tiny { 30 } else { 1460 })
  match @rng.below(3) {
    0 => "{minutes}{@padded("min", "", "")}"
    1 => "{minutes / 60}.{(minutes % 60 / 3 * 5).zero_pad(2)}{@padded("h", "", "")}"
    else => "{minutes / 60}{@padded("h", "", "")}{minutes % 60}{@padded("min", "", "")}"
  }
}

// Returns the map with one byte changed, or with a line added from another place in it.
pub fn Sample.damaged_map(edit self) -> List<u8> {
  var map = copy @map
  at = @rng.below(map.size)
  if @rng.chance(0.2) { return concat([map, "\n", map[at..].cut('\n').0]) }

  replacements = concat(["\n\n  ,,>>##..\t\r-+e019kmp\u{7f}", [0, 0xc2, 0x85, 0xff]])
  map[at] = replacements[@rng.below(replacements.size)]
  map
}

fn Sample.is_odd(edit self) -> Bool { @rng.chance(@oddness) }

// Long names differ only at their ends.
fn Sample.any_name(edit self, landing: Int) -> Text {
  if not @is_odd() { return "{["Cedar Bend ", "L", ""][@rng.below(3)]}{landing}" }
  if @rng.chance(0.3) { return "Sainte-Thérèse #{landing}" }
  "{"n".repeat([20, 24, 28, 60, 400][@rng.below(5)] + @rng.below(5))}{landing}"
}

fn Sample.padded(edit self, word: Str, before: Str, after: Str) -> Text {
  if not @is_odd() { return "{before}{word}{after}" }
  spaces = ["", " ", "  ", "\t"]
  "{spaces[@rng.below(4)]}{word}{spaces[@rng.below(4)]}"
}

fn Sample.length(edit self, meters: Int) -> Text {
  if @is_odd() {
    return match @rng.below(4) {
      0 => "{meters}m"
      1 => "+{meters}  m"
      2 => "{meters}e-3 km"
      else => "0{meters / 1000}.{(meters % 1000).zero_pad(3)}km"
    }
  }

  if meters < 1000 { "{meters} m" } else { plain.km(meters) }
}

fn Sample.joined(edit self, lines: [Text], extra: Str) -> List<u8> {
  var text = ""
  for index, line in lines {
    if @is_odd() { text.add("\u{feff}") }
    if @is_odd() { text.add(["\n", " \r\n", " ", "{extra}\n"][@rng.below(4)]) }
    text.add(line)
    if index < lines.size - 1 or @rng.chance(0.5) {
      text.add(if @is_odd() { ["\r\n", " \n"][@rng.below(2)] } else { "\n" })
    }
  }

  text.into_bytes()
}
