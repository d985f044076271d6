// The names of landings, and a hash table that finds them. Most of the time that goes into finding
// or printing a name is spent waiting for memory, so a name is usually in one piece of 32 bytes.
import masks
import ./memory

pub const max_short_size = 27

pub type ShortSize = Int where 0 <= it <= max_short_size

// A short name is its bytes and then zeros. A long one is where it starts and ends in its list's
// `long_text`, and its hash. After either come its size, or `long_flag`, and a value for its owner.
pub type Name { pub readonly bytes: [u8; 32] }

const long_hash_at = 16
const size_at = 27
const value_at = 28
const long_flag = 255

pub fn Name.empty() -> Name { Name { bytes: [0; 32] } }

// Reads the name that `window` begins with.
pub inline fn Name.short(window: [u8], size: ShortSize) -> Name {
  require window.size >= 32
  claim result.bytes[size_at] == size and every k in 0..size { result.bytes[k] == window[k] }

  var bytes = [u8(0); 32]
  for k in 0..32 {
    bytes[k] = (if lanes[k] < u8(size) { window[k] } else { 0 }) | (u8(size) & size_lane[k])
  }

  Name { bytes }
}

const lanes: [u8; 32] = lane_row(k => u8(k))
const size_lane: [u8; 32] = lane_row(k => if k == size_at { u8(255) } else { 0 })

fn lane_row(lane: fn(Int) -> u8) -> [u8; 32] {
  var row = [u8(0); 32]
  for k in 0..32 { row[k] = lane(k) }
  row
}

pub inline fn Name.hash(self) -> u32 {
  if @bytes[size_at] == long_flag { return @bytes.load_le32(long_hash_at) }

  state = mix(@bytes.load_le64(0) ^ salts[0], @bytes.load_le64(8) ^ salts[1])
  finish_hash(state, @bytes.load_le64(16), @bytes.load_le32(24))
}

// A word that equaled its salt would wipe out the other half of a product. None can, since each
// salt has a byte that's never in UTF-8.
const salts: [u64; 4] = [
  0xa076_1d64_78bd_fe2f, 0xe703_7ed1_a0b4_f8db, 0x8ebc_6af0_9c88_fbe3, 0x5899_65cc_7537_fdc3,
]

inline fn mix(a: u64, b: u64) -> u64 { (a *% b) ^ a.mul_high(b) }

inline fn finish_hash(state: u64, a: u64, b: u64) -> u32 {
  u32.wrap(mix(state ^ a ^ salts[2], b ^ salts[3]))
}

fn long_hash(text: [u8]) -> u32 {
  var state = u64(text.size)
  for word in text.chunks(8) {
    state = mix(word.load_le64_padded() ^ salts[0], state ^ salts[1])
  }

  finish_hash(state, 0, 0)
}

// This is more than `max_short_size` for a long name.
pub inline fn Name.short_size(self) -> u8 { @bytes[size_at] }

pub inline fn Name.value(self) -> u32 { @bytes.load_le32(value_at) }

// `other` has to be short.
pub inline fn Name.matches(self, other: Name) -> Bool {
  masks.bitmask_x32(k => @bytes[k] != other.bytes[k]) & ((1 << value_at) - 1) == 0
}

// No name has more than `longest` bytes.
pub type NameList {
  pub readonly items: List<Name> = [],
  long_text: List<u8> = [],
  pub readonly longest: Size = max_short_size,
}

pub fn NameList.new() -> NameList { NameList {} }

// This is none unless the list has a whole name at that index.
pub spec fn NameList.spelling(self, index: Int) -> [u8]? {
  bytes = (try @items.get(index)).bytes[..]
  if bytes[size_at] <= max_short_size { return bytes[..bytes[size_at]] }
  (start, end) = (bytes.load_le64(0), bytes.load_le64(8))
  if bytes[size_at] == long_flag and start <= end <= @long_text.size {
    @long_text[start..end]
  } else {
    none
  }
}

pub fn NameList.text(self, index: Int) -> [u8] {
  claim if @spelling(index) is some(text) { result == text }

  bytes = @items[index].bytes[..]
  if bytes[size_at] != long_flag { return bytes[..bytes[size_at]] }
  @long_text[Int(bytes.load_le64(0))..Int(bytes.load_le64(8))]
}

pub fn NameList.push(edit self, text: [u8]) {
  spec last = (old @items).size
  claim @items.size == last + 1 and @spelling(last) == text
  claim every index in 0..last {
    if (old self).spelling(index) is some(earlier) { @spelling(index) == earlier }
  }

  @items.push(name_of(text, @long_text.size))
  if text.size > max_short_size { @long_text.extend(text) }
  @longest = max(@longest, text.size)
}

pub inline fn NameList.push_short(edit self, name: Name) { @items.push(name) }

pub fn NameList.reserve(edit self, count: Size) { @items.reserve(count) }

pub inline fn NameList.hashes(self) -> List<u32> { @items.map(name => name.hash()) }

// If the text is long, its name says that it's at `start`.
fn name_of(text: [u8], start: Size) -> Name {
  claim if text.size <= max_short_size {
    result.bytes[size_at] == text.size and result.bytes[..text.size] == text
  } else {
    result.bytes[size_at] == long_flag
      and result.bytes.load_le64(0) == start
      and result.bytes.load_le64(8) == start + text.size
  }

  var bytes = [u8(0); 32]
  if text.size <= max_short_size {
    bytes[..text.size].copy_from(text)
    return Name.short(bytes, text.size)
  }

  bytes.store_le64(0, u64(start))
  bytes.store_le64(8, u64(start + text.size))
  bytes[size_at] = long_flag
  bytes.store_le32(long_hash_at, long_hash(text))
  Name { bytes }
}

// Each slot has an id in its low bits, and above those a tag, which is as much of the name's hash
// as fits. A bucket fills from the front, and then overflows into the next.
type Bucket = [u32; 16]

const empty_slot = u32.max_value()
const names_per_bucket = 13

// Different names, whose ids count up from 0 in the order that they were added.
pub type Names {
  pub readonly list: NameList = NameList {},
  buckets: List<Bucket> = [[empty_slot; 16]],
  id_bits: Int where 0 <= it <= 32 = 4,
}

pub fn Names.new(expected: Size = 0) -> Names {
  var names = Names { list: NameList { items: memory.prepared(expected, Name.empty()) } }
  names.reserve(memory.with_margin(expected))
  names
}

pub inline fn Names.size(self) -> Size { @list.items.size }

pub fn Names.find(self, text: [u8]) -> u32? {
  @search(name_of(text, 0).hash(), id => @list.text(id) == text)
}

// Returns the id of each name, and adds those that are new. It stops at one that would make more
// than `most`. It sends for each name's bucket, and then for its likely match, ahead of time.
pub simd fn Names.add_all(edit self, more: NameList, hashes: [u32], most: Size) -> List<u32> {
  if @size() + more.items.size > @capacity() { @reserve(2 * @size() + more.items.size) }

  var ids = List<u32>(), were_known: u32 = 0  // This has a bit for each recent name.
  ids.reserve_exact(more.items.size)
  for index, name in more.items {
    if hashes.get(index + 32) is some(later) { @prefetch_bucket(later) }

    // Guessing isn't worth its time while nearly every name is new.
    if were_known.count_ones() > 4 and hashes.get(index + 16) is some(later) {
      if @guess(later) is some(id) { @prefetch(id) }
    }

    is_short = name.short_size() != long_flag
    known = @search(hashes[index], id => {
      if is_short { @list.items[id].matches(name) } else { @list.text(id) == more.text(index) }
    })

    were_known = (were_known <<% 1) | u32(known is not none)
    if known is some(id) {
      ids.push(id)
    } else {
      if @size() == most { break }
      ids.push(u32(@size()))
      @insert(u32(@size()), hashes[index])
      if is_short { @list.items.push(name) } else { @list.push(more.text(index)) }
    }
  }

  ids
}

pub fn Names.set_values(edit self, values: [u32]) {
  require values.size == @size()
  claim @size() == values.size
  claim every id, name in @list.items { name.value() == values[id] }

  @list.items.parallel_chunks(1 << 14, (first, edit part) => {
    for index in 0..part.size {
      part[index].bytes.store_le32(value_at, values[first + index])
    }
  })
}

pub inline fn Names.prefetch_bucket(self, hash: u32) { @buckets.prefetch(@home(hash)) }

pub inline fn Names.prefetch(self, id: u32) { @list.items.prefetch(id) }

// Returns an id that is nearly always the name's, if it has one, without reading any other name.
pub inline fn Names.guess(self, hash: u32) -> u32? { @search(hash, _ => true) }

fn Names.capacity(self) -> Size { @buckets.size * names_per_bucket }

// Makes room in the table for `count` names in all.
fn Names.reserve(edit self, count: Size) {
  if count <= @capacity() { return }

  @buckets = []
  @buckets = List.filled(count.ceil_div(names_per_bucket), [u32(0); 16])
  @buckets.parallel_chunks(1 << 13, (_, edit part) => part.fill([empty_slot; 16]))
  @id_bits = min(u64(@capacity()).bit_width(), 32)
  for id in 0..@size() { @insert(u32(id), @list.items[id].hash()) }
}

// The high bits of a hash choose its bucket, and the low bits are its tag.
inline fn Names.home(self, hash: u32) -> Int { Int((u64(hash) << 32).mul_high(u64(@buckets.size))) }

inline fn Names.tag(self, hash: u32) -> u32 { u32.wrap(u64(hash) << @id_bits) }

inline fn Names.after(self, bucket: Int) -> Int {
  if bucket + 1 < @buckets.size { bucket + 1 } else { 0 }
}

// Returns the first id that has the hash's tag, and passes the test.
inline fn Names.search(self, hash: u32, is_wanted: fn(u32) -> Bool) -> u32? {
  tag = @tag(hash)
  size = u32(@size())
  var at = @home(hash)
  loop {
    // Taking off any other tag, or taking one off an empty slot, leaves too much to be an id.
    bucket = @buckets[at][..]
    var found = u64(masks.bitmask_x16(k => bucket[k] ^ tag < size))
    while found != 0 {
      id = bucket[found.trailing_zeros()] ^ tag
      if is_wanted(id) { return id }
      found &= found - 1
    }

    if bucket[15] == empty_slot { return none }
    at = @after(at)
  }
}

inline fn Names.insert(edit self, id: u32, hash: u32) {
  var at = @home(hash)
  while @buckets[at][15] != empty_slot { at = @after(at) }
  slot = @tag(hash) | id
  edit bucket = @buckets[at]
  bucket[masks.bitmask_x16(k => bucket[k] == empty_slot).trailing_zeros()] = slot
}
