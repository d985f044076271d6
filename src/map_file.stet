// Reads a map from a file that someone may be saving, and never mixes two versions of it.
//
// Each reading has three passes over the file:
// 1. `version_of` notes the file's stamp and the checksum of its bytes.
// 2. `read_version` parses it, and takes the checksum of the very bytes that it parsed.
// 3. `still_has` takes the checksum and the stamp once more.
// The map is only used if all three agree. Otherwise `read` lets the file settle, and starts again.
// So a mixture only gets through if all three passes see the same one, as when its writer stalls.
import cores
import crc
import file_details
import io
import system { FileTime }
import tasks
import unix { Metadata }
import ./blocks { Block }
import ./map_lines
import ./question { BadInput }
import ./survey { Survey, Surveyor }

// A map that has changed has to stay the same for this long, since its writer may only have paused.
const settling_time = 100ms
const max_readings = 30

// Also returns the stamp of the version that was read, or none for a pipe or a device. What's read
// from a file that changes meanwhile may be half of a map, or parts of two. So it's thrown away,
// along with anything that seemed to be wrong with it.
pub fn read(file: io.File, has_changed: Bool = false) -> (Survey, Stamp?) {
  for reading in 0..max_readings {
    version = version_of(file) else return (parse_map(file, file.read_all()), none)
    if (has_changed or reading > 0) and tasks.sleep(settling_time) is not :woke { break }

    map: Survey? = read_version(file, version) catch e {
      if still_has(file, version) { fail e }
      none
    }

    if take map is some(whole) and still_has(file, version) { return (whole, version.stamp) }
  }

  fail BadInput { message: "{file.name}: the map keeps changing, so try again once it's saved" }
}

// Some editors move a file aside before they write the new one, so a map may only seem to be gone.
pub fn reopen(path: Path) -> io.File {
  io.open(path) catch io.Error { reason: :missing, .. } {
    _ = tasks.sleep(settling_time)
    io.open(path)
  }
}

// A writer can put `modified` back, but not `changed`, which the system keeps. A rename gives the
// map's name to another inode.
pub type Stamp { device: Int, inode: Int, size: Int, modified: FileTime, changed: FileTime }

// Returns none for a pipe or a device, which can only be read once.
fn stamp_of(details: Metadata) -> Stamp? {
  if details.kind is not :file { return none }
  Stamp {
    device: details.device,
    inode: details.inode,
    size: details.size,
    modified: details.modified,
    changed: details.changed,
  }
}

// Whether the file at `path` is still there, with the stamp that it had when it was read.
pub fn has_stamp(path: Path, stamp: Stamp) -> Bool {
  file_details.metadata(path, true) is some(details) and stamp_of(details) == stamp
}

// A write through a memory mapping may leave the stamp as it was, so only the bytes show it.
data Version { stamp: Stamp, checksum: u64 }

fn version_of(file: io.File) -> Version? {
  stamp = try stamp_of(file_details.metadata_of(file))
  Version { stamp, checksum: checksum_of(file, stamp.size) }
}

fn still_has(file: io.File, version: Version) -> Bool {
  checksum_of(file, version.stamp.size) == version.checksum
    and stamp_of(file_details.metadata_of(file)) == version.stamp
}

// This has the polynomial of `crc.crc64`.
const checksums = crc.Crc64.of(0xc96c_5795_d787_0f42)

// A core takes the checksum of this much at a time. Any size gives the same checksum.
const piece_bytes = 1 << 19

// A large file is read on all cores, a piece at a time.
fn checksum_of(file: io.File, size: Int) -> u64 {
  pieces = cores.map(List.filled_by(size / piece_bytes + 1, n => n * piece_bytes), at => {
    var piece = List.filled(piece_bytes, u8(0))
    count = file.read_at(at, edit piece)
    (crc.crc64(0, piece[..count]), count)
  })

  var whole: u64 = 0
  for (checksum, count) in pieces { whole = checksums.combine(whole, checksum, count) }
  whole
}

// Returns none if what it reads isn't that version. Looking at the file afterward wouldn't always
// show that, since its writer may have put the version back.
fn read_version(file: io.File, version: Version) -> Survey? {
  if (read_large_map(file, version) catch _ { none }) is some(map) { return map }

  bytes = file.read_all()
  if crc.crc64(0, bytes) != version.checksum { return none }
  parse_map(file, bytes)
}

fn parse_map(file: io.File, bytes: [u8]) -> Survey {
  survey.parse(bytes) catch e { fail BadInput { message: "{file.name}: {e}" } }
}

// A map that's smaller than this is read sooner than other cores can start.
pub const large_map_bytes = 1 << 19

// A map's blocks, and the checksum of those that have been read.
type MapSource { source: blocks.Source, checksum: u64 = 0 }

fn MapSource.next(edit self) -> Block? {
  block = try @source.next()
  @checksum = crc.crc64(@checksum, block.as_given())
  block
}

// Reads a large file on all cores, a block at a time. If it gives no survey, for whatever reason,
// the map is read again in the plain way, which says what's wrong.
fn read_large_map(file: io.File, version: Version) -> Survey? {
  if version.stamp.size < large_map_bytes { return none }

  expected =
    survey.guess_landings(version.stamp.size, (at, size) => file.read_exact(at, size) else [])
  (surveyor, finished) = cores.fold_stream(
    MapSource { source: blocks.Source.new(file.reader()) },
    MapSource.next,
    :in_order,
    Surveyor.new(expected),
    (take block) => map_lines.read(block),
    (edit so_far, take part) => so_far.add(part),
  )

  if finished.checksum != version.checksum { return none }

  // The lists that are made from here on are read at random, which is quicker in large pages.
  cores.use_huge_pages()
  surveyor.finish()
}
