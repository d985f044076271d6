// Adds numbers and names to text. Each is copied as a piece of a fixed size, which is then cut
// back, since that takes no loop and no branch on its length.
import hint
import ./distance
import ./names { NameList }

const table_size = 10_000

// The digits of each small number, with the first in the lowest byte, and zeros after the last.
const digits: List<u32> = List.filled_by(table_size, n => u32("{n}".bytes.load_le64_padded()))

// What follows the whole kilometers, such as ".25 km", with its size in the highest byte.
const endings: List<u64> = List.filled_by(1000, meters => {
  ending = distance.text(meters)
  ending.bytes[1..].load_le64_padded() | (u64(ending.size - 1) << 56)
})

pub inline fn add_number(edit out: List<u8>, number: Int) {
  if 0 <= number < table_size {
    end = out.size + (digits[number].bit_width() + 7) / 8
    out.put_le32(digits[number])
    out.truncate(end)
  } else {
    hint.cold_path()
    out.extend_number(number, 10)
  }
}

// Adds a number and then spaces, to fill eight columns, but always at least one space.
pub inline fn add_padded_number(edit out: List<u8>, number: Int) {
  if 0 <= number < table_size {
    // Every digit has a space's one bit.
    out.put_le64(u64(digits[number]) | 0x2020_2020_2020_2020)
  } else {
    hint.cold_path()
    out.extend("{"{number}".pad_end(7)} ")
  }
}

// Adds what `distance.text` would return.
pub inline fn add_distance(edit out: List<u8>, meters: Int) {
  require meters >= 0

  add_number(edit out, meters / 1000)
  ending = endings[meters % 1000]
  end = out.size + Int(ending >> 56)
  out.put_le64(ending)
  out.truncate(end)
}

pub inline fn add_name(edit out: List<u8>, list: NameList, id: u32) {
  name = list.items[id]
  if name.short_size() <= names.max_short_size {
    end = out.size + name.short_size()
    out.extend(name.bytes)
    out.truncate(end)
  } else {
    hint.cold_path()
    out.extend(list.text(id))
  }
}
