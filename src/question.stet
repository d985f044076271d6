// Reads what's asked about a trip, however it's spelled, and says what's wrong with it.
import ./blocks
import ./distance { Length }
import ./names { Names }
import ./paces { Limit, Limits, Pace, Pacing }
import ./survey { LandingId }

pub type BadInput { pub message: Text }

// Without a pace, a limit can only be a length.
pub type Terms = unpaced(limits: Limits<Length>?) | paced(Pacing)

pub fn Terms.new(limits: Limits<Limit>?, pace: Pace?) -> Terms {
  if pace is some(known) { return :paced(Pacing { pace: known, limits }) }

  given = limits else return :unpaced(none)
  :unpaced(Limits { day: length_of(given.day), first: given.first.map(limit => length_of(limit)) })
}

fn length_of(limit: Limit) -> Length {
  :length(meters) = limit
    else fail BadInput { message: "a limit in time needs a pace: {paces.pace_hint}" }
  meters
}

// These two build the terms of a line that gives at most a day's length, which can't be wrong.
pub inline fn Terms.without_limits(pace: Pace?) -> Terms {
  if pace is some(known) { :paced(Pacing { pace: known, limits: none }) } else { :unpaced(none) }
}

pub inline fn Terms.limit_to(edit self, day: Length) {
  match edit self {
    :unpaced(limits) => limits = Limits { day }
    :paced(pacing) => pacing.limits = Limits<Limit> { day: :length(day) }
  }
}

pub data Question { start: LandingId, finish: LandingId, terms: Terms }

pub fn Question.new(landings: Names, from: Str, to: Str, terms: Terms) -> Question {
  Question { start: find_landing(landings, from), finish: find_landing(landings, to), terms }
}

// Returns none for a blank line. `pace` is for a line that has none of its own.
pub fn parse(landings: Names, bytes: [u8], pace: Pace?) -> Question? {
  line = blocks.without_byte_order_mark(bytes)
  if line.trim().is_empty() { return none }

  text = line.utf8() else fail BadInput { message: "the line isn't UTF-8" }
  (from, some(rest)) = text.cut(',')
    else fail BadInput { message: "expected FROM, TO[, LIMIT[, first LIMIT]][, pace 6/2.5/1]" }
  (to, details) = rest.cut(',')
  (limits, speeds) = split_pace(details)
  (day, first) = split_first(limits)
  terms = Terms(parse_limits(day, first), parse_pace(speeds) else pace)
  Question.new(landings, from.trim(), to.trim(), terms)
}

// Splits what follows a line's names into its limits and its pace.
fn split_pace(details: Str?) -> (Str?, Str?) {
  text = details else return (none, none)
  if cut_ending(text, "pace") is some((limits, speeds)) { return (limits, speeds) }

  // A pace that's misplaced, or lacks its word, would otherwise be called a bad limit.
  if text.contains("pace") or text.has('/') {
    fail BadInput {
      message: "expected the line to end with its pace, as in FROM, TO, 6h, pace 6/2.5/1",
    }
  }

  (text, none)
}

// Splits a line's limits into the day's and the first.
fn split_first(limits: Str?) -> (Str?, Str?) {
  text = limits else return (none, none)
  if cut_ending(text, "first") is some((day, first)) { return (day, first) }

  if text.contains("first") {
    fail BadInput {
      message: "expected the first limit after the day's, as in FROM, TO, 25 km, first 10 km",
    }
  }

  (text, none)
}

// If the last field begins with `word`, this returns any fields before it, and the rest of it.
fn cut_ending(fields: Str, word: Str) -> (Str?, Str)? {
  (before, after) = fields.cut_last(',')
  rest = try (after else before).trim().strip_prefix(word)
  if after is none { (none, rest) } else { (before, rest) }
}

pub fn parse_limits(day: Str?, first: Str?) -> Limits<Limit>? {
  text = day else {
    if first is none { return none }
    fail BadInput {
      message: "a first limit needs a day's limit: expected both, as in --day 25km --first 10km "
        + "or FROM, TO, 25 km, first 10 km",
    }
  }

  Limits {
    day: parse_limit(text, "the day's limit"),
    first: first.map(own => parse_limit(own, "the first limit")),
  }
}

fn parse_limit(text: Str, label: Str) -> Limit {
  paces.parse_limit(text.trim())
    else fail BadInput { message: "{label}: {distance.length_hint}, or {paces.time_hint}" }
}

pub fn parse_pace(speeds: Str?) -> Pace? {
  text = speeds else return none
  paces.parse_pace(text) else fail BadInput { message: "the pace: {paces.pace_hint}" }
}

fn find_landing(landings: Names, name: Str) -> LandingId {
  landings.find(name) else fail BadInput { message: "the map has no landing named \"{name}\"" }
}
