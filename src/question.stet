// Reads what's asked about a trip, however it's spelled, and says what's wrong with it.
import ./distance { Length }
import ./names { Names }
import ./paces { Limit, Limits, Pace, Pacing }
import ./survey { LandingId }

pub type BadInput { pub message: Text }

// Without a pace, a limit can only be a length.
pub type Terms = unpaced(limits: Limits<Length>?) | paced(Pacing)

pub fn Terms.new(limits: Limits<Limit>?, pace: Pace?) -> Terms {
  if pace is some(known) { return :paced(Pacing { pace: known, limits }) }

  given = limits else return :unpaced(none)
  :unpaced(Limits { day: length_of(given.day), first: given.first.map(limit => length_of(limit)) })
}

fn length_of(limit: Limit) -> Length {
  :length(meters) = limit
    else fail BadInput { message: "a limit in time needs a pace: {paces.pace_hint}" }
  meters
}

pub data Question { start: LandingId, finish: LandingId, terms: Terms }

pub fn Question.new(landings: Names, from: Str, to: Str, terms: Terms) -> Question {
  Question { start: find_landing(landings, from), finish: find_landing(landings, to), terms }
}

// Returns none for a blank line. `pace` is for a line that has none of its own.
pub fn parse(landings: Names, line: [u8], pace: Pace?) -> Question? {
  if line.trim().is_empty() { return none }

  text = line.utf8() else fail BadInput { message: "the line isn't UTF-8" }
  (from, some(rest)) = text.cut(',')
    else fail BadInput { message: "expected FROM, TO or FROM, TO, LENGTH" }
  (to, details) = rest.cut(',')
  (day, speeds) = split_details(details)
  terms = Terms(parse_limits(day, none), parse_pace(speeds) else pace)
  Question.new(landings, from.trim(), to.trim(), terms)
}

// Splits what follows a line's names into its limit and its pace.
fn split_details(details: Str?) -> (Str?, Str?) {
  text = details else return (none, none)
  (before, after) = text.cut_last(',')
  if (after else before).trim().strip_prefix("pace") is some(speeds) {
    return if after is none { (none, speeds) } else { (before, speeds) }
  }

  // A pace that's misplaced, or lacks its word, would otherwise be called a bad limit.
  if text.contains("pace") or text.has('/') {
    fail BadInput {
      message: "expected the line to end with its pace, as in FROM, TO, 6h, pace 6/2.5/1",
    }
  }

  (text, none)
}

pub fn parse_limits(day: Str?, first: Str?) -> Limits<Limit>? {
  text = day else {
    if first is none { return none }
    fail BadInput {
      message: "a first limit needs a day's limit: expected both, as in --day 25km --first 10km "
        + "or FROM, TO, 25 km, first 10 km",
    }
  }

  Limits {
    day: parse_limit(text, "the day's limit"),
    first: first.map(own => parse_limit(own, "the first limit")),
  }
}

fn parse_limit(text: Str, label: Str) -> Limit {
  paces.parse_limit(text.trim())
    else fail BadInput { message: "{label}: {distance.length_hint}, or {paces.time_hint}" }
}

pub fn parse_pace(speeds: Str?) -> Pace? {
  text = speeds else return none
  paces.parse_pace(text) else fail BadInput { message: "the pace: {paces.pace_hint}" }
}

fn find_landing(landings: Names, name: Str) -> LandingId {
  landings.find(name) else fail BadInput { message: "the map has no landing named \"{name}\"" }
}
