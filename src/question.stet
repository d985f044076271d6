// Reads what's asked about a trip, however it's spelled, and says what's wrong with it.
import ./distance { Length }
import ./names { Names }
import ./survey { LandingId }

pub type BadInput { pub message: Text }

pub data Question { start: LandingId, finish: LandingId, limit: Length? }

pub fn Question.new(landings: Names, from: Str, to: Str, limit: Length?) -> Question {
  Question { start: find_landing(landings, from), finish: find_landing(landings, to), limit }
}

// Returns none for a blank line.
pub fn parse(landings: Names, line: [u8]) -> Question? {
  if line.trim().is_empty() { return none }

  text = line.utf8() else fail BadInput { message: "the line isn't UTF-8" }
  (from, some(rest)) = text.cut(',')
    else fail BadInput { message: "expected FROM, TO or FROM, TO, LENGTH" }
  (to, day) = rest.cut(',')
  Question.new(landings, from.trim(), to.trim(), parse_limit(day))
}

pub fn parse_limit(day: Str?) -> Length? {
  text = day else return none
  distance.parse(text.trim())
    else fail BadInput { message: "the day's limit: {distance.length_hint}" }
}

fn find_landing(landings: Names, name: Str) -> LandingId {
  landings.find(name) else fail BadInput { message: "the map has no landing named \"{name}\"" }
}
