// A plain version of the whole program, for the tests. It reads a line at a time, walks every reach
// and calls none of the program's code.

type Kilometers = Decimal(3)

pub type Refusal { pub message: Text }

pub data Output { exit_code: Int = 0, stdout: Text = "", stderr: Text = "" }

data Reach { upper: Int, lower: Int, meters: Int, class: Int? = none, carried: Int? = none }

pub type Chart {
  names: Set<Text> = Set(),
  reaches: List<Reach> = [],
  campsites: Set<Int> = Set(),
  groups: List<Int> = [],          // Two landings have the same number here if water joins them.
  touching: List<List<Int>> = [],  // These are each landing's reaches.
}

const length_hint = "expected a length such as 6.5 km or 400 m, from 1 m to 4294967 km"

const time_hint = "a time such as 6h, 6.5h, 390min or 6h30min, in whole minutes from 1 min to 24 h"

const pace_hint = "expected three speeds in km/h, downstream/upstream/carrying, such as 6/2.5/1, "
  + "each from 0.1 to 30 with one decimal at most"

// Unicode's spaces, other than the plain one and the control characters, and then six more.
pub const unseen = "\u{a0}\u{1680}\u{2000}\u{2001}\u{2002}\u{2003}\u{2004}\u{2005}\u{2006}\u{2007}"
  + "\u{2008}\u{2009}\u{200a}\u{2028}\u{2029}\u{202f}\u{205f}\u{3000}"
  + "\u{ad}\u{200b}\u{200e}\u{200f}\u{2060}\u{feff}"

fn refuse(take message: Text) -> Refusal { Refusal { message } }

pub fn parse_length(text: Str) -> Int? {
  meters = if text.strip_suffix("km") is some(number) {
    (try Kilometers.read(number.trim_end())).units
  } else {
    try (try text.strip_suffix("m")).trim_end().to_int()
  }

  if 0 < meters <= 4_294_967_000 { meters } else { none }
}

pub fn km(meters: Int) -> Text {
  "{Kilometers.units(meters).text().without_trailing_zeros()} km"
}

// The speeds are in meters an hour. Times are in parts of an hour, and `hour` is how many it has.
data Pace { downstream: Int, upstream: Int, carrying: Int, hour: i128 }

type Limit = meters(Int) | minutes(Int)

// Returns the number times `scale`, if that's whole.
fn parse_scaled(text: Str, scale: Int) -> Int? {
  (whole, fraction) = text.cut('.')
  decimals = fraction else "0"
  unit = 10.pow(decimals.size)
  scaled = ((try whole.parse_digits(10)) * unit + (try decimals.parse_digits(10))) * scale
  if scaled % unit == 0 { scaled / unit } else { none }
}

fn parse_pace(text: Str) -> Pace {
  var speeds = List<Int>()
  for part in text.split('/') {
    speed = parse_scaled(part.trim(), 1000) else 0
    if not 100 <= speed <= 30_000 or (part.trim().cut('.').1 else "").size > 1 {
      fail refuse("the pace: {pace_hint}")
    }

    speeds.push(speed)
  }

  [downstream, upstream, carrying] = speeds else fail refuse("the pace: {pace_hint}")
  Pace { downstream, upstream, carrying, hour: downstream * upstream * carrying }
}

fn parse_limit(text: Str) -> Limit? {
  if parse_length(text) is some(meters) { return :meters(meters) }
  minutes = match text.replace("h", " h ").replace("min", " min ").words().list() {
    [hours, "h"] => try parse_scaled(hours, 60)
    [count, "min"] => try count.parse_digits(10)
    [hours, "h", count, "min"] if (count.parse_digits(10) else 60) < 60 => {
      60 * (try hours.parse_digits(10)) + (try count.parse_digits(10))
    }
    else => return none
  }

  if 1 <= minutes <= 1440 { :minutes(minutes) } else { none }
}

fn clock(minutes: i128) -> Text {
  if minutes < 60 { return "{minutes} min" }
  if minutes % 60 == 0 { "{minutes / 60} h" } else { "{minutes / 60} h {minutes % 60} min" }
}

fn Limit.shown(self) -> Text {
  match self {
    :meters(length) => km(length)
    :minutes(count) => clock(count)
  }
}

fn no_plan(limit: Limit, first: Limit?) -> Text {
  ending = first.map(own => " and {own.shown()} on the first") else ""
  "  no plan     the campsites are too far apart for {limit.shown()} a day{ending}\n"
}

fn Pace.shown(self, time: i128) -> Text { clock(time * 60 / @hour + Int(time * 60 % @hour > 0)) }

fn lines_of(bytes: [u8]) -> List<[u8]> {
  bytes.split('\n').map(line => line.strip_prefix("\u{feff}") else line)
}

pub fn parse(bytes: [u8]) -> Chart {
  var map = Chart {}
  for index, line in lines_of(bytes) {
    map.add_line(line) catch e { fail refuse("line {index + 1}: {e.message}") }
  }

  if map.reaches.is_empty() { fail refuse("the map has no reaches") }
  if map.groups.find_where(group => group != map.groups[0]) is some(apart) {
    fail refuse("no water joins \"{map.name(0)}\" to \"{map.name(apart)}\"")
  }

  map
}

fn Chart.name(self, landing: Int) -> Str { @names.key_at(landing) }

fn Chart.add_line(edit self, bytes: [u8]) {
  unknown = "expected UPPER > LOWER, LENGTH or LANDING, camp"
  line = (bytes.utf8() else fail refuse("the line isn't UTF-8")).trim()
  if line.is_empty() or line.starts_with("#") { return }

  (subject, some(details)) = line.cut(',') else fail refuse(unknown)
  (first, second) = subject.cut('>')
  if second is some(lower_name) {
    upper = @add_landing(first.trim())
    lower = @add_landing(lower_name.trim())
    reach = parse_reach(upper, lower, details.split(',').map(part => part.trim()))
    (kept, merged) = (@groups[upper], @groups[lower])
    if kept == merged { fail refuse("this reach closes a loop") }
    for edit group in @groups {
      if group == merged { group = kept }
    }

    @touching[upper].push(@reaches.size)
    @touching[lower].push(@reaches.size)
    @reaches.push(reach)
  } else if details.trim() == "camp" {
    campsite = @add_landing(first.trim())
    @campsites.add(campsite)
  } else {
    fail refuse(unknown)
  }
}

fn Chart.add_landing(edit self, name: Str) -> Int {
  if name.is_empty() or name.starts_with("#") or name.has('>') or name.has_controls() {
    fail refuse("a name can't be empty, begin with #, or hold > or a control character")
  }

  if name.chars.any(char => unseen.char_list().has(char)) {
    fail refuse("a name can't hold an invisible character, or any space but the plain one")
  }

  if @names.position(name) is some(known) { return known }
  @groups.push(@names.size)
  @touching.push([])
  @names.add(name)
  @names.size - 1
}

fn parse_reach(upper: Int, lower: Int, parts: [Str]) -> Reach {
  repeated = "a reach can have one rapid and one portage, so put a landing between them"
  var reach = Reach { upper, lower, meters: parse_length(parts[0]) else fail refuse(length_hint) }
  for part in parts[1..] {
    if part.strip_prefix("rapid") is some(text) {
      if reach.class is not none { fail refuse(repeated) }
      class = text.trim().parse_digits(10) else 0
      if not 1 <= class <= 6 { fail refuse("a rapid's class is a number from 1 to 6") }
      reach.class = class
    } else if part.strip_prefix("portage") is some(text) {
      if reach.carried is not none { fail refuse(repeated) }
      carried = parse_length(text.trim()) else fail refuse(length_hint)
      if carried > reach.meters { fail refuse("the portage is longer than its reach") }
      reach.carried = carried
    } else {
      fail refuse("expected rapid CLASS or portage LENGTH")
    }
  }

  reach
}

fn Chart.across(self, reach: Int, landing: Int) -> Int {
  @reaches[reach].upper + @reaches[reach].lower - landing
}

// Returns the reaches from one landing to another, each with the landing that it leads to.
fn Chart.walk(self, start: Int, finish: Int) -> List<(Int, Int)> {
  var toward_finish = List<Int?>.filled(@names.size, none), waiting: List<Int> = [finish]
  while waiting.pop() is some(landing) {
    for reach in @touching[landing] {
      if toward_finish[landing] == reach { continue }
      toward_finish[@across(reach, landing)] = reach
      waiting.push(@across(reach, landing))
    }
  }

  var steps = List<(Int, Int)>(), here = start
  while toward_finish[here] is some(reach) {
    here = @across(reach, here)
    steps.push((reach, here))
  }

  steps
}

fn Chart.hardest(self, reaches: [Reach]) -> Text {
  class = reaches.filter_map(reach => reach.class).max() else 0
  carried = reaches.filter_map(reach => reach.carried).max() else 0
  is_rapid = class >= 3 or carried == 0
  found = reaches.first_where(reach => if is_rapid {
    reach.class == class
  } else {
    reach.carried == carried
  }) else return "none"

  numerals = ["", "I", "II", "III", "IV", "V", "VI"]
  what = if is_rapid { "class {numerals[class]} rapid" } else { "{km(carried)} portage" }
  "{what} between {@name(found.upper)} and {@name(found.lower)}"
}

fn Chart.time(self, pace: Pace, steps: [(Int, Int)]) -> i128 {
  var time: i128 = 0
  for (index, to) in steps {
    reach = @reaches[index]
    carried = reach.carried else 0
    speed = if reach.lower == to { pace.downstream } else { pace.upstream }
    time += carried * pace.hour / pace.carrying + (reach.meters - carried) * pace.hour / speed
  }

  time
}

fn Chart.summary(self, start: Int, finish: Int, steps: [(Int, Int)], pace: Pace?) -> Text {
  time = pace.map(known => "\n  time        {known.shown(@time(known, steps))}") else ""
  reaches = steps.map(step => step.0).sorted().map(reach => @reaches[reach])
  meters = reaches.sum(reach => reach.meters)
  downstream =
    steps.sum(((reach, to)) => if @reaches[reach].lower == to { @reaches[reach].meters } else { 0 })
  """
    {@name(start)} to {@name(finish)}
      distance    {km(meters)}
      downstream  {km(downstream)}
      upstream    {km(meters - downstream)}
      reaches     {reaches.size}
      campsites   {steps.count(((_, to)) => to != finish and @campsites.has(to))}
      rapids      {reaches.count(reach => reach.class is not none)}
      portages    {reaches.count(reach => reach.carried is not none)}
      carried     {km(reaches.sum(reach => reach.carried else 0))}{time}
      hardest     {@hardest(reaches)}

    """
}

fn Chart.add_plan(
  self,
  edit output: Output,
  start: Int,
  steps: [(Int, Int)],
  limit: Int,
  own_first: Int?,
) {
  first = own_first else limit
  var stops: List<(Str, Int)> = [(@name(start), 0)], meters = 0
  for index, (reach, to) in steps {
    meters += @reaches[reach].meters
    if index == steps.size - 1 or @campsites.has(to) { stops.push((@name(to), meters)) }
  }

  var gaps = "", days = "", day = 0, here = 0
  for i in 1..stops.size {
    (name, along) = stops[i]
    gap = along - stops[i - 1].1
    if gap > limit or (i == 1 and gap > first) {
      gaps.add("  too far     {km(gap)} from {stops[i - 1].0} to {name}\n")
    }

    if i == stops.size - 1
        or stops[i + 1].1 - here > limit
        or (day == 0 and stops[i + 1].1 > first) {
      day += 1
      label = "day {day}".pad_end(11)
      days.add("  {label} {km(along - here)} to {name}\n")
      here = along
    }
  }

  if gaps.is_empty() {
    output.stdout.add(days)
  } else {
    output.stdout.add(no_plan(:meters(limit), own_first.map(most => Limit.meters(most))) + gaps)
    output.exit_code = max(output.exit_code, 1)
  }
}

data Stop { name: Text, meters: Int, time: i128 }

// For each stop, this gives the fewest days to the finish and then the quickest longest day, by
// trying every first day that's allowed.
fn best_from_each(stops: [Stop], pace: Pace, limit: Limit, first: Limit) -> List<(Int, i128)?> {
  var best = List<(Int, i128)?>.filled(stops.size, none)
  best[stops.size - 1] = (0, 0)
  for from in reverse 0..stops.size {
    for to in from + 1..stops.size {
      if not is_within(pace, limit, stops[from], stops[to]) { break }
      if from == 0 and not is_within(pace, first, stops[from], stops[to]) { break }

      (days, longest) = best[to] else continue
      found = (days + 1, max(longest, stops[to].time - stops[from].time))
      if best[from] is some(known) and known < found { continue }
      best[from] = found
    }
  }

  best
}

fn is_within(pace: Pace, limit: Limit, from: Stop, to: Stop) -> Bool {
  match limit {
    :meters(most) => to.meters - from.meters <= most
    :minutes(most) => (to.time - from.time) * 60 <= most * pace.hour
  }
}

fn Chart.add_even_plan(
  self,
  edit output: Output,
  start: Int,
  steps: [(Int, Int)],
  pace: Pace,
  limit: Limit,
  own_first: Limit?,
) {
  first = own_first else limit
  var stops: List<Stop> = [Stop { name: @name(start), meters: 0, time: 0 }]
  var meters = 0
  var time: i128 = 0
  for index, (reach, to) in steps {
    meters += @reaches[reach].meters
    time += @time(pace, [(reach, to)])
    if index == steps.size - 1 or @campsites.has(to) {
      stops.push(Stop { name: @name(to), meters, time })
    }
  }

  best = best_from_each(stops, pace, limit, first)
  (days, longest) = best[0] else {
    output.stdout.add(no_plan(limit, own_first))
    output.exit_code = max(output.exit_code, 1)
    for i in 1..stops.size {
      (from, to) = (stops[i - 1], stops[i])
      if is_within(pace, limit, from, to) and (i > 1 or is_within(pace, first, from, to)) {
        continue
      }

      output.stdout.add("  too far     {km(to.meters - from.meters)} from {from.name} to {to.name}")
      output.stdout.add(", {pace.shown(to.time - from.time)}\n")
    }

    return
  }

  // Each night is the farthest from which the days that are left will do.
  var from = stops[0]
  for day in 1..=days {
    var to = from
    for i, stop in stops {
      (left, rest) = best[i] else continue
      is_even = max(stop.time - from.time, rest) <= longest
      fits = is_within(pace, limit, from, stop) and (day > 1 or is_within(pace, first, from, stop))
      if left == days - day and is_even and fits { to = stop }
    }

    output.stdout.add("  {"day {day}".pad_end(11)} {km(to.meters - from.meters)} to {to.name}")
    output.stdout.add(", {pace.shown(to.time - from.time)}\n")
    from = to
  }
}

fn Chart.find(self, name: Str) -> Int {
  @names.position(name) else fail refuse("the map has no landing named \"{name}\"")
}

fn Chart.answer(self, edit output: Output, line: [u8], default_pace: Pace?) {
  text = line.utf8() else fail refuse("the line isn't UTF-8")
  (from, some(rest)) =
    text.cut(',') else fail refuse("expected FROM, TO[, LIMIT[, first LIMIT]][, pace 6/2.5/1]")
  fields = rest.split(',').list()
  to = fields[0]
  var details = copy fields[1..], speeds: Str? = none
  if details.last() is some(last) and last.trim().strip_prefix("pace") is some(own) {
    speeds = own
    _ = details.pop()
  } else if details.any(field => field.contains("pace") or field.has('/')) {
    fail refuse("expected the line to end with its pace, as in FROM, TO, 6h, pace 6/2.5/1")
  }

  var first_text: Str? = none
  if details.last() is some(last) and last.trim().strip_prefix("first") is some(own) {
    first_text = own
    _ = details.pop()
  } else if details.any(field => field.contains("first")) {
    fail refuse("expected the first limit after the day's, as in FROM, TO, 25 km, first 10 km")
  }

  var limit: Limit? = none, first: Limit? = none
  if not details.is_empty() {
    limit = parse_limit(details.join(",").trim())
      else fail refuse("the day's limit: {length_hint}, or {time_hint}")
  }

  if first_text is some(own) {
    if limit is none {
      fail refuse(
        "a first limit needs a day's limit: expected both, as in --day 25km --first 10km "
          + "or FROM, TO, 25 km, first 10 km"
      )
    }

    first =
      parse_limit(own.trim()) else fail refuse("the first limit: {length_hint}, or {time_hint}")
  }

  pace = if speeds is some(own) { some(parse_pace(own)) } else { default_pace }
  if (limit is some(:minutes(_)) or first is some(:minutes(_))) and pace is none {
    fail refuse("a limit in time needs a pace: {pace_hint}")
  }

  start = @find(from.trim())
  finish = @find(to.trim())
  steps = @walk(start, finish)
  output.stdout.add(@summary(start, finish, steps, pace))
  if pace is some(known) and limit is some(most) {
    @add_even_plan(edit output, start, steps, known, most, first)
  } else if limit is some(:meters(meters)) {
    @add_plan(
      edit output,
      start,
      steps,
      meters,
      if first is some(:meters(own)) { own } else { none },
    )
  }

  output.stdout.add("\n")
}

// Returns what `river trips` prints.
pub fn Chart.trips(self, input: [u8], speeds: Str? = none) -> Output {
  pace: Pace? = if speeds is some(text) { parse_pace(text) } else { none }
  var output = Output {}
  for index, line in lines_of(input) {
    if line.trim().is_empty() { continue }
    @answer(edit output, line, pace) catch e {
      output.stderr.add("river: line {index + 1}: {e.message}\n")
      output.exit_code = 2
    }
  }

  output
}

// Returns what `river paths` prints. Landings are removed from the leaves in, and that order
// settles a tie between branches, and the order of the lines.
pub fn Chart.paths(self) -> Text {
  root = List
      .filled_by(@names.size, landing => landing)
      .find_where(landing => @reaches.all(reach => reach.upper != landing))
    else panic("no outlet")
  var left = copy @touching, sizes = List.filled(@names.size, 1)
  var heavy = List<Int?>.filled(@names.size, none), removed = List<Int>()
  for first in 0..@names.size {
    var landing = first
    while landing != root and left[landing].size == 1 and not removed.has(landing) {
      reach = left[landing][0]
      parent = @across(reach, landing)
      left[parent].retain(each => each != reach)
      sizes[parent] += sizes[landing]
      if sizes[landing] > (heavy[parent].map(child => sizes[child]) else 0) {
        heavy[parent] = landing
      }

      removed.push(landing)
      landing = parent
    }
  }

  var text = ""
  for top in reverse removed + [root] {
    if heavy.has(top) { continue }
    var line = "\n", landing = top
    loop {
      if landing != root {
        reach = @reaches[left[landing][0]]
        arrow = if reach.upper == landing { ">" } else { "<" }
        line = " {arrow} {@name(@across(left[landing][0], landing))}{line}"
      }

      landing = heavy[landing] else break
    }

    text.add("{@name(landing)}{line}")
  }

  text
}
