// Generates maps and lines of trips, spelled in all the ways that people might, and some wrongly.
import random
import ./model { Shape }
import ./plain

// How long the reaches are. With `vast` ones, a few of them add up to more than 32 bits.
pub table Scale | unit: Int {
  tiny          | 1
  usual         | 700
  vast          | 477_000_000
}

pub type Sample {
  rng: random.Rng,
  scale: Scale,
  oddness: F64,  // This is the chance of each unusual spelling.
  names: List<Text> = [],
  pub readonly map: List<u8> = [],
}

pub fn Sample.new(shape: Shape, reach_count: Size, scale: Scale, seed: Int) -> Sample {
  system = model.generate(shape, reach_count, seed)
  var sample = Sample { rng: random.new(seed), scale, oddness: 0.0 }
  sample.oddness = [0.0, 0.02, 0.3][sample.rng.below(3)]
  var lines = List<Text>()
  for landing, is_campsite in system.has_campsite {
    name = sample.any_name(landing)
    if is_campsite { lines.push("{name}{sample.padded(",", "", " ")}camp") }
    sample.names.push(name)
  }

  for index, reach in system.reaches {
    (upper, lower) = system.ends(index)
    arrow = sample.padded(">", " ", " ")
    var line = "{sample.names[upper]}{arrow}{sample.names[lower]}"
    line.add("{sample.padded(",", "", " ")}{sample.length(reach.meters * scale.unit)}")
    var obstacles = List<Text>()
    if reach.class is some(class) { obstacles.push("{sample.padded("rapid", " ", " ")}{class}") }
    if reach.carried is some(carried) {
      obstacles.push("{sample.padded("portage", " ", " ")}{sample.length(carried * scale.unit)}")
    }

    if sample.is_odd() { obstacles.reverse() }
    for obstacle in obstacles { line.add(",{obstacle}") }
    lines.push(line)
  }

  match sample.rng.below(3) {
    0 => sample.rng.shuffle(edit lines)
    1 => lines.reverse()
    else => {}
  }

  sample.map = sample.joined(lines, "# A\u{a0}> B\u{200b}, 1 km")
  sample
}

pub fn Sample.trips(edit self, count: Size) -> List<u8> {
  var lines = List<Text>()
  for _ in 0..count {
    (start, finish) = (@rng.below(@names.size), @rng.below(@names.size))
    var line = "{@names[start]}{@padded(",", "", " ")}{@names[finish]}"
    if @rng.chance(0.6) {
      limit = (1 + @rng.below(1 + @rng.below(90))) * @scale.unit
      line.add("{@padded(",", "", " ")}{@length(min(limit, 4_294_967_000))}")
    }

    if @is_odd() {
      line.add(["x", ",", ", 0 km", ", 5 km, 6 km"][@rng.below(4)])
    }

    lines.push(line)
  }

  @joined(lines, "# no trip")
}

// These lines have a limit in time or in length or none, and about half have a pace.
pub fn Sample.paced_trips(edit self, count: Size) -> List<u8> {
  var lines = List<Text>()
  for _ in 0..count {
    (start, finish) = (@rng.below(@names.size), @rng.below(@names.size))
    var line = "{@names[start]}, {@names[finish]}"
    match @rng.below(5) {
      0 => {}
      1 | 2 => line.add(", {@length(min((1 + @rng.below(90)) * @scale.unit, 4_294_967_000))}")
      else => line.add("{@padded(",", "", " ")}{@time()}")
    }

    if @rng.chance(0.5) { line.add(",{@padded("pace", " ", " ")}{@pace()}") }
    if @is_odd() {
      line.add(["x", ",", "0", "/1", ".5", ", 6h", " 5 min"][@rng.below(7)])
    }

    lines.push(line)
  }

  @joined(lines, "# no trip")
}

// Most of these lines have a first limit, which may be less or more than the day's.
pub fn Sample.trips_with_firsts(edit self, count: Size) -> List<u8> {
  var lines = List<Text>()
  for _ in 0..count {
    var details: List<Text> = [@limit()]
    if @rng.chance(0.7) { details.push("{@padded("first", "", " ")}{@limit()}") }
    if @rng.chance(0.4) { details.push("pace {@pace()}") }
    if @is_odd() {
      at = @rng.below(details.size)
      match @rng.below(4) {
        0 => _ = details.remove(at)
        1 => details.insert(at, "first 1 km")
        2 => details[at].add("x")
        else => details.reverse()
      }
    }

    (start, finish) = (@rng.below(@names.size), @rng.below(@names.size))
    lines.push("{@names[start]}, {@names[finish]}, {details.join(@padded(",", "", " "))}")
  }

  @joined(lines, "# no trip")
}

fn Sample.limit(edit self) -> Text {
  if @rng.chance(0.25) { return @time() }
  @length(min((1 + @rng.below(90)) * @scale.unit, 4_294_967_000))
}

// Round speeds make ties common, and on a tiny map only slow ones take minutes.
pub fn Sample.pace(edit self) -> Text {
  is_round = @rng.chance(0.5)
  speeds = List.filled_by(3, _ => {
    tenths = if is_round { [1, 2, 3][@rng.below(3)] } else { 1 + @rng.below(300) }
    if is_round and @scale is not :tiny { "{tenths * 2}" } else { "{tenths / 10}.{tenths % 10}" }
  })

  speeds.join(@padded("/", "", ""))
}

fn Sample.time(edit self) -> Text {
  minutes = @rng.below(if @scale is :tiny { 30 } else { 1460 })
  match @rng.below(3) {
    0 => "{minutes}{@padded("min", "", "")}"
    1 => "{minutes / 60}.{(minutes % 60 / 3 * 5).zero_pad(2)}{@padded("h", "", "")}"
    else => "{minutes / 60}{@padded("h", "", "")}{minutes % 60}{@padded("min", "", "")}"
  }
}

// Returns the map with one byte changed, or with a line added from another place in it.
pub fn Sample.damaged_map(edit self) -> List<u8> {
  var map = copy @map
  at = @rng.below(map.size)
  if @rng.chance(0.2) { return concat([map, "\n", map[at..].cut('\n').0]) }

  replacements = concat(["\n\n  ,,>>##..\t\r-+e019kmp\u{7f}", [0, 0xc2, 0x85, 0xff]])
  map[at] = replacements[@rng.below(replacements.size)]
  map
}

fn Sample.is_odd(edit self) -> Bool { @rng.chance(@oddness) }

// Long names differ only at their ends.
fn Sample.any_name(edit self, landing: Int) -> Text {
  if not @is_odd() { return "{["Cedar Bend ", "L", ""][@rng.below(3)]}{landing}" }
  if @rng.chance(0.3) { return "Sainte-Thérèse #{landing}" }
  "{"n".repeat([20, 24, 28, 60, 400][@rng.below(5)] + @rng.below(5))}{landing}"
}

fn Sample.padded(edit self, word: Str, before: Str, after: Str) -> Text {
  if not @is_odd() { return "{before}{word}{after}" }
  spaces = ["", " ", "  ", "\t"]
  "{spaces[@rng.below(4)]}{word}{spaces[@rng.below(4)]}"
}

fn Sample.length(edit self, meters: Int) -> Text {
  if @is_odd() {
    return match @rng.below(4) {
      0 => "{meters}m"
      1 => "+{meters}  m"
      2 => "{meters}e-3 km"
      else => "0{meters / 1000}.{(meters % 1000).zero_pad(3)}km"
    }
  }

  if meters < 1000 { "{meters} m" } else { plain.km(meters) }
}

fn Sample.joined(edit self, lines: [Text], extra: Str) -> List<u8> {
  var text = ""
  for index, line in lines {
    if @is_odd() { text.add("\u{feff}") }
    if @is_odd() { text.add(["\n", " \r\n", " ", "{extra}\n"][@rng.below(4)]) }
    text.add(line)
    if index < lines.size - 1 or @rng.chance(0.5) {
      text.add(if @is_odd() { ["\r\n", " \n"][@rng.below(2)] } else { "\n" })
    }
  }

  text.into_bytes()
}
