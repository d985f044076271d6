// A party's pace, and the times that it gives. Those are counted in ticks, whose size is chosen for
// each pace so that a meter and a minute are both whole numbers of them. So they add up exactly.
import ./distance { Length }

// This is in tenths of a km/h, or hundreds of meters an hour.
pub type Speed = Int where 1 <= it <= 300

pub data Pace { downstream: Speed, upstream: Speed, carrying: Speed }

// How a meter of a trip is covered.
pub type Way = downstream | upstream | carrying

// A trip can be nearly 2^63 meters, and each can take 270,000 ticks.
pub type Ticks = i128

pub type DayMinutes = Int where 1 <= it <= 24 * 60

// The most that a party will do in a day.
pub type Limit = length(Length) | time(DayMinutes)

// Every day keeps to `day`. Day 1 keeps to any `first` as well.
pub data Limits<T> { day: T, first: T? = none }

// The farthest that a day may go.
pub inline fn most_meters(limits: Limits<Length>, is_first: Bool) -> Length {
  claim if is_first and limits.first is some(first) {
    result == min(first, limits.day)
  } else {
    result == limits.day
  }

  if is_first and limits.first is some(first) { min(first, limits.day) } else { limits.day }
}

pub data Pacing { pace: Pace, limits: Limits<Limit>? }

pub const pace_hint = "expected three speeds in km/h, downstream/upstream/carrying, "
  + "such as 6/2.5/1, each from 0.1 to 30 with one decimal at most"

pub const time_hint =
  "a time such as 6h, 6.5h, 390min or 6h30min, in whole minutes from 1 min to 24 h"

spec fn Pace.meters_per_hour(self, way: Way) -> Int {
  match way {
    :downstream => 100 * @downstream
    :upstream => 100 * @upstream
    :carrying => 100 * @carrying
  }
}

pub fn Pace.ticks_per_minute(self) -> Int {
  claim result > 0

  5 * @downstream * @upstream * @carrying
}

pub fn Pace.ticks_per_meter(self, way: Way) -> Int {
  // What's covered in an hour takes exactly 60 minutes.
  claim result > 0 and result * @meters_per_hour(way) == 60 * @ticks_per_minute()

  match way {
    :downstream => 3 * @upstream * @carrying
    :upstream => 3 * @downstream * @carrying
    :carrying => 3 * @downstream * @upstream
  }
}

pub fn Pace.time(self, way: Way, meters: Int) -> Ticks { i128(meters) * @ticks_per_meter(way) }

// Rounds a time up to whole minutes.
pub fn Pace.minutes(self, time: Ticks) -> i128 {
  require time >= 0
  claim (result - 1) * @ticks_per_minute() < time <= result * @ticks_per_minute()

  (time + @ticks_per_minute() - 1) / @ticks_per_minute()
}

// Reads three speeds, as in "6/2.5/1".
pub fn parse_pace(text: Str) -> Pace? {
  [downstream, upstream, carrying] = text.split('/').list() else return none
  Pace {
    downstream: try parse_speed(downstream.trim()),
    upstream: try parse_speed(upstream.trim()),
    carrying: try parse_speed(carrying.trim()),
  }
}

fn parse_speed(text: Str) -> Speed? {
  (whole, fraction) = text.cut('.')
  tenths = fraction else "0"
  if tenths.size > 1 { return none }
  Speed.of(10 * (try parse_up_to(whole, 30)) + (try parse_up_to(tenths, 9)))
}

// Reads a length, or a time such as "6h", "6.5h", "390min" or "6 h 30 min".
pub fn parse_limit(text: Str) -> Limit? {
  if distance.parse(text) is some(meters) { return :length(meters) }

  minutes = match text.cut('h') {
    (_, none) => try parse_minutes(text, 24 * 60)
    (hours, some("")) => try parse_hours(hours.trim_end())
    (hours, some(rest)) =>
      60 * (try parse_up_to(hours.trim_end(), 24)) + (try parse_minutes(rest, 59))
  }

  :time(try DayMinutes.of(minutes))
}

fn parse_minutes(text: Str, most: Int) -> Int? {
  parse_up_to((try text.strip_suffix("min")).trim(), most)
}

// Returns minutes. No fraction of an hour with a third decimal, other than 0, comes to whole ones.
fn parse_hours(text: Str) -> Int? {
  (whole, fraction) = text.cut('.')
  decimals = fraction else "0"
  significant = decimals.trim_end_chars("0")
  if decimals.is_empty() or significant.size > 2 { return none }

  hundredths = try parse_up_to(significant.pad_end(2, '0'), 99)
  if hundredths * 60 % 100 != 0 { return none }
  60 * (try parse_up_to(whole, 24)) + hundredths * 60 / 100
}

fn parse_up_to(digits: Str, most: Int) -> Int? { digits.parse_digits_max(10, most) }
