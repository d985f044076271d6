// Puts numbers and names in text. Each is copied as a piece of a fixed size, and the next
// overwrites what's left over, since that takes no loop and no branch on its length.
import ./distance
import ./names { NameList }

// The most bytes that a number, a distance or a time takes, with what's left over.
pub const number_room = 32

// Text that's followed by spare bytes, so that it can be written with no test of its capacity.
pub type Sheet { bytes: List<u8> = [], pub readonly size: Size = 0 }

pub fn Sheet.new(expected_size: Size = 0) -> Sheet {
  var sheet = Sheet {}
  sheet.bytes.reserve(expected_size)
  sheet
}

pub fn Sheet.clear(edit self) { @size = 0 }

pub fn Sheet.text(self) -> [u8] { @bytes[..@size] }

// `write` gets at least `room` bytes, and returns how many of them it has used.
pub inline fn Sheet.add(edit self, room: Size, write: fn(edit [u8]) -> Int) {
  if @bytes.size - @size < room { @bytes.grow_by(room + 4096, 0) }

  @size += write(edit @bytes[@size..])
}

const table_size = 10_000

// The digits of each small number, with the first in the lowest byte, and zeros after the last.
const digits: [u32; table_size] = digit_table()

fn digit_table() -> [u32; table_size] {
  var words = [u32(0); table_size]
  for number in 0..table_size { words[number] = u32("{number}".bytes.load_le64_padded()) }
  words
}

// What follows the whole kilometers, such as ".25 km", with its size in the highest byte.
const endings: [u64; 1000] = ending_table()

fn ending_table() -> [u64; 1000] {
  var words = [u64(0); 1000]
  for meters in 0..1000 {
    ending = distance.text(meters)
    words[meters] = ending.bytes[1..].load_le64_padded() | (u64(ending.size - 1) << 56)
  }

  words
}

// Each of these functions puts something at offset `at`, and moves that past it.
pub inline fn put(edit out: [u8], edit at: Int, text: [u8]) {
  out[at..at + text.size].copy_from(text)
  at += text.size
}

pub inline fn put_number(edit out: [u8], edit at: Int, number: Int) {
  if 0 <= number < table_size {
    out.store_le32(at, digits[number])
    at += 4 - (digits[number] | 1).leading_zeros() / 8
  } else {
    at += put_large_number(edit out[at..], number, 0)
  }
}

// Puts a number and then spaces, to fill eight columns, but always at least one space.
pub inline fn put_padded_number(edit out: [u8], edit at: Int, number: Int) {
  if 0 <= number < table_size {
    // Every digit has a space's one bit.
    out.store_le64(at, u64(digits[number]) | 0x2020_2020_2020_2020)
    at += 8
  } else {
    at += put_large_number(edit out[at..], number, 7)
    put(edit out, edit at, " ")
  }
}

type NumberSize = Int where 0 <= it <= 20

// Puts a number that's too large for the table, then spaces up to `width`, and returns their size.
fn put_large_number(edit out: [u8], number: Int, width: NumberSize) -> NumberSize {
  require number > 0

  size = u64(number).ilog10() + 1
  var rest = number
  for at in reverse 0..size {
    out[at] = '0' + u8(rest % 10)
    rest /= 10
  }

  for at in size..width { out[at] = ' ' }
  max(size, width)
}

// Puts what `distance.text` would return.
pub inline fn put_distance(edit out: [u8], edit at: Int, meters: Int) {
  require meters >= 0

  put_number(edit out, edit at, meters / 1000)
  ending = endings[meters % 1000]
  out.store_le64(at, ending)
  at += Int((ending >> 56) % 8)
}

// Puts a time such as "4 h 43 min", "31 h", "45 min" or "0 min".
pub fn put_minutes(edit out: [u8], edit at: Int, minutes: i128) {
  require minutes >= 0

  (hours, rest) = (Int(minutes / 60), Int(minutes % 60))
  if hours > 0 {
    put_number(edit out, edit at, hours)
    put(edit out, edit at, " h")
    if rest == 0 { return }
    put(edit out, edit at, " ")
  }

  put_number(edit out, edit at, rest)
  put(edit out, edit at, " min")
}

pub inline fn put_name(edit out: [u8], edit at: Int, list: NameList, id: u32) {
  size = list.items[id].short_size()
  if size <= names.max_short_size {
    out[at..at + 32].copy_from(list.items[id].bytes)
    at += size
  } else {
    put(edit out, edit at, list.text(id))
  }
}

// The most bytes that one of a list's names takes, with what's left over.
pub inline fn name_room(list: NameList) -> Size { max(list.longest, 32) }
