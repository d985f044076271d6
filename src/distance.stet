// Distances are whole meters, so that they add up exactly.

type Kilometers = Decimal(3)

// The length of a reach, a portage or a day.
pub type Length = u32 where it > 0

pub const length_hint = "expected a length such as 6.5 km or 400 m, from 1 m to 4294967 km"

const max_length = 4_294_967_000

// Reads a number and its unit, as in "6.5 km" or "400m".
pub fn parse(text: Str) -> Length? {
  meters = if text.strip_suffix("km") is some(number) {
    (try Kilometers.read(number.trim_end())).units
  } else {
    try (try text.strip_suffix("m")).trim_end().to_int()
  }

  if 0 < meters <= max_length { u32(meters) } else { none }
}

// Writes a distance in kilometers, with only as many places as it needs.
pub fn text(meters: Int) -> Text {
  "{Kilometers.units(meters).text().without_trailing_zeros()} km"
}
