// Cuts input into blocks of whole lines, which can then be handled on different cores.
import io
import masks

// A block can be read this far past its last line. So the quick readers can take a window of this
// size from the start of any line, and read it a vector at a time. They leave a line that's too
// long for its window to the full readers.
pub const padding = 128

// Each line ends with a line feed, even the last of the input.
pub type Block { pub readonly bytes: List<u8>, given_size: Size }

pub fn Block.new(lines: [u8]) -> Block {
  var bytes = List<u8>()
  bytes.reserve_exact(lines.size + 1 + padding)
  bytes.extend(lines)
  if not bytes.ends_with("\n") { bytes.push('\n') }
  bytes.grow_by(padding, 0)
  Block { bytes, given_size: lines.size }
}

// This leaves out the padding, and a last line feed that the input didn't have.
pub fn Block.as_given(self) -> [u8] { @bytes[..@given_size] }

// This leaves out the padding.
pub fn Block.size(self) -> Size { @bytes.size - padding }

// Returns where each line begins, and then where the last one ends.
pub simd fn Block.line_starts(self) -> List<Int> {
  var starts: List<Int> = [0]
  starts.reserve(@size() / 32)
  for at in 0..@size() by 64 {
    var found = bytes_where(@bytes[at..at + 64], byte => byte == '\n')

    // Most windows have one or two, and a loop over each would often be mispredicted.
    count = starts.size + found.count_ones()
    loop {
      for _ in 0..3 {
        starts.push(at + found.trailing_zeros() + 1)
        found = masks.clear_first_set_bit(found)
      }

      if found == 0 { break }
    }

    starts.truncate(count)
  }

  starts
}

// Some editors begin a file with a byte-order mark. Files get joined, so any line may have one.
pub fn without_byte_order_mark(line: [u8]) -> [u8] { line.strip_prefix("\u{feff}") else line }

// Returns a bit for each of the first 64 bytes, which is set if it passes the test.
pub inline fn bytes_where(window: [u8], test: fn(u8) -> Bool) -> u64 {
  require window.size >= 64

  masks.bitmask_x64(k => test(window[k]))
}

// Cuts bytes into blocks, each of which ends at the first line's end after `size` bytes.
pub inline fn each<E>(bytes: [u8], size: Size, visit: fn(Block) fails E) {
  var start = 0
  while start < bytes.size {
    cut = min(start + size, bytes.size)
    end = min(cut + bytes[cut..].find_or_end('\n') + 1, bytes.size)
    visit(Block.new(bytes[start..end]))
    start = end
  }
}

pub type Source { reader: io.Reader }

pub fn Source.new(take reader: io.Reader) -> Source { Source { reader } }

// Returns the whole lines that have arrived, and only waits if there are none.
pub fn Source.next(edit self) -> Block? {
  var searched = 0, end = 0
  while end == 0 and @reader.fill(searched + 1) > searched {
    if @reader.buffered()[searched..].find_last('\n') is some(at) { end = searched + at + 1 }
    searched = @reader.buffered().size
  }

  if searched == 0 { return none }
  if end == 0 { end = searched }
  block = Block.new(@reader.buffered()[..end])
  @reader.skip(end)
  block
}
