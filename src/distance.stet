// Distances are whole meters, so that they add up exactly.

type Kilometers = Decimal(3)

// The length of a reach, a portage or a day.
pub type Length = u32 where it > 0

pub const length_hint = "expected a length such as 6.5 km or 400 m, from 1 m to 4294967 km"

const max_length = 4_294_967_000

// Reads a number and its unit, as in "6.5 km" or "400m".
pub fn parse(text: Str) -> Length? {
  meters = if text.strip_suffix("km") is some(number) {
    (try Kilometers.read(number.trim_end())).units
  } else {
    try (try text.strip_suffix("m")).trim_end().to_int()
  }

  if 0 < meters <= max_length { u32(meters) } else { none }
}

// `parse_usual` needs this many bytes from the start of a length, however short that is.
pub const window_size = 16

// Reads the first `size` bytes of `window` with hardly a branch, if they're a length in its usual
// spelling. For any other it returns none, and `parse` has to decide.
pub inline fn parse_usual(window: [u8], size: Int) -> Length? {
  require window.size >= window_size

  // The number is read as one 8-byte word, and " km" is 3 bytes more.
  if not 3 <= size <= 11 or window[size - 1] != 'm' { return none }
  is_km = window[size - 2] == 'k'
  unit_at = size - 1 - Int(is_km)
  width = unit_at - Int(window[unit_at - 1] == ' ')
  if not 1 <= width <= 8 { return none }

  // Each byte of `digits` is a digit's value, and those after the number are 0.
  digits = (window.load_le64(0) ^ (each_byte * '0')) & (u64.max_value() >> (64 - 8 * width))

  // `aligned` is the meters as eight digits, with zeros in front and the last in the highest byte.
  var aligned = digits <<% (64 - 8 * width)
  if is_km {
    // Of the digits and the point, only the point has this bit.
    whole = min((digits & (each_byte * 0x10)).trailing_zeros() / 8, width)
    if not 1 <= whole <= 5 or width - whole > 4 { return none }
    if (whole < width) & (window[whole] != '.') { return none }

    // Of the eight digits, five are kilometers and three are meters. So the whole kilometers go to
    // the top and then 3 bytes (24 bits) down, and what follows the point begins 5 bytes (40 bits)
    // up.
    aligned = ((digits <<% (64 - 8 * whole)) >> 24) | ((digits >> (8 * whole + 8)) <<% 40)
  }

  // This tests that every byte is a digit's value. 0x76 is 0x80 - 10, so adding it sets the top bit
  // of a byte from 10 to 0x7f, and a larger byte has that bit already. A digit never carries into
  // the next byte.
  if ((aligned +% each_byte * 0x76) | aligned) & (each_byte * 0x80) != 0 { return none }
  Length.of(eight_digits(aligned))
}

const each_byte: u64 = 0x0101_0101_0101_0101

// The first digit is in the lowest byte. Each product joins neighbors, and the rest of it is waste.
inline fn eight_digits(digits: u64) -> u64 {
  pairs = ((digits *% (10 * 0x100 + 1)) >> 8) & 0x00ff_00ff_00ff_00ff
  fours = ((pairs *% (100 * 0x1_0000 + 1)) >> 16) & 0x0000_ffff_0000_ffff
  (fours *% (10_000 * 0x1_0000_0000 + 1)) >> 32
}

// Writes a distance in kilometers, with only as many places as it needs.
pub fn text(meters: Int) -> Text {
  "{Kilometers.units(meters).text().without_trailing_zeros()} km"
}
