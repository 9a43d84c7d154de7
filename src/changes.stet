// Notices a change to the capture while it's being read, by its size, its times and a checksum.
import crc
import file_details
import io
import system { FileTime }
import tasks
import unix { Metadata }

// A disk's clock moves in ticks, which are at most 10 ms on most, and this allows for two. On one
// that keeps only whole seconds, such as FAT, they may be 2 s.
const fine_tick = 20ms
const coarse_tick = 2s + fine_tick

const buffer_size = 1 << 18

// Returns the file's metadata, once any later change is sure to differ from it. Two writes in one
// tick get the same time, so a file that was only just written has to wait for the next tick.
pub fn settled_metadata(file: io.File) -> Metadata {
  metadata = file_details.metadata_of(file)
  wait = time_to_settle(metadata.changed, Clock.now())
  if wait > 0s and tasks.sleep(wait) is not :woke { fail file.error(:canceled) }
  metadata
}

fn time_to_settle(changed: FileTime, now: Moment) -> Duration {
  claim 0s <= result <= coarse_tick  // A time far in the future can't hold up a run.

  tick = if changed.subsecond_nanos == 0 { coarse_tick } else { fine_tick }
  age = now - changed.moment()
  if age <= 0s { tick } else if age < tick { tick - age } else { 0s }
}

// A program can put `modified` back, as `cp -p` does, but not `changed`.
pub fn fail_if_changed(file: io.File, since: Metadata) {
  now = file_details.metadata_of(file)
  if (now.size, now.modified, now.changed) != (since.size, since.modified, since.changed) {
    fail file.error(:changed)
  }
}

// Some changes move neither time: a write through a memory mapping, the rest of a long write that
// had already begun, or one on a network disk. Only the bytes show those.
pub type Checksum { value: u64 }

pub fn Checksum.new() -> Checksum { Checksum { value: 0 } }

pub fn Checksum.add(edit self, bytes: [u8]) { @value = crc.crc64(@value, bytes) }

// Returns the checksum of the file's first `size` bytes, or of all of it if it's shorter.
pub fn checksum_of(file: io.File, size: Size) -> Checksum {
  var checksum = Checksum.new(), buffer = List.filled(buffer_size, u8(0))
  checksum.add_range(file, 0, size, edit buffer)
  checksum
}

// Returns `checksum_of` for each of these sizes, from one reading of the file. Adding the bytes
// between two of them to the first one's checksum gives the second's.
pub fn checksums_before(file: io.File, offsets: [Size]) -> Map<Size, Checksum> {
  var checksum = Checksum.new(), buffer = List.filled(buffer_size, u8(0))
  var checksums = Map<Size, Checksum>(), at: Size = 0
  for offset in offsets.sorted() {
    checksum.add_range(file, at, offset, edit buffer)
    checksums[offset] = checksum
    at = offset
  }

  checksums
}

fn Checksum.add_range(edit self, file: io.File, start: Size, end: Size, edit buffer: [u8]) {
  require buffer.size == buffer_size

  for at in start..end by buffer_size {
    count = file.read_at(at, edit buffer[..min(buffer_size, end - at)])
    @add(buffer[..count])
  }
}
