// Reads what's asked about a trip, however it's spelled, and says what's wrong with it.
import ./distance { Length }
import ./names { Names }
import ./paces { Limit, Pace, Pacing }
import ./survey { LandingId }

pub type BadInput { pub message: Text }

// Without a pace, a limit can only be a length.
pub type Terms = unpaced(limit: Length?) | paced(Pacing)

pub fn Terms.new(limit: Limit?, pace: Pace?) -> Terms {
  match (limit, pace) {
    (_, some(known)) => :paced(Pacing { pace: known, limit })
    (none, none) => :unpaced(none)
    (some(:length(meters)), none) => :unpaced(meters)
    (some(:time(_)), none) => fail BadInput {
      message: "a limit in time needs a pace: {paces.pace_hint}",
    }
  }
}

pub data Question { start: LandingId, finish: LandingId, terms: Terms }

pub fn Question.new(landings: Names, from: Str, to: Str, terms: Terms) -> Question {
  Question { start: find_landing(landings, from), finish: find_landing(landings, to), terms }
}

// Returns none for a blank line.
pub fn parse(landings: Names, line: [u8]) -> Question? {
  if line.trim().is_empty() { return none }

  text = line.utf8() else fail BadInput { message: "the line isn't UTF-8" }
  (from, some(rest)) = text.cut(',')
    else fail BadInput { message: "expected FROM, TO or FROM, TO, LENGTH" }
  (to, day) = rest.cut(',')
  Question.new(landings, from.trim(), to.trim(), Terms.new(parse_limit(day), none))
}

pub fn parse_limit(day: Str?) -> Limit? {
  text = day else return none
  paces.parse_limit(text.trim())
    else fail BadInput { message: "the day's limit: {distance.length_hint}, or {paces.time_hint}" }
}

pub fn parse_pace(speeds: Str?) -> Pace? {
  text = speeds else return none
  paces.parse_pace(text) else fail BadInput { message: "the pace: {paces.pace_hint}" }
}

fn find_landing(landings: Names, name: Str) -> LandingId {
  landings.find(name) else fail BadInput { message: "the map has no landing named \"{name}\"" }
}
