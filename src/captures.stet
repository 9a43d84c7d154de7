// Reads a capture's file, and refuses one that can't be relied on.
import error
import io
import unix { Metadata }
import ./changes { Checksum }
import ./scanner { Layout, Page, Piece }
import ./unfinished

const scan_window_size = 1 << 16
pub const copy_buffer_size = 1 << 18

// An open capture. `opened` is its metadata from before any of it was read.
pub type Capture { pub readonly file: io.File, opened: Metadata }

// Returns how the capture divides up, just as splitting it would, and writes nothing.
pub fn list(path: Path) -> Layout {
  claim never uses files except [files.read]
  claim every contents: List<u8> {
    if succeeds and io.holds(path.display(), contents) { result.is_right_for(contents) }
  }

  claim if succeeds { was_read_to_its_end(path, result) }

  capture = open(path)
  capture.scan_unchanged((_, size) => changes.checksum_of(capture.file, size))
}

// No byte is left unread: the pieces end where a read finds no more, whatever the file's size says.
pub spec fn was_read_to_its_end(path: Path, layout: Layout) -> Bool {
  any io.File.read_exact(file, end, wanted) returned none {
    file.name == path.display() and wanted == 1 and scanner.covers(layout.pieces, end)
  }
}

pub fn open(path: Path) -> Capture {
  file = io.open(path)
  opened = changes.settled_metadata(file)
  if opened.kind is :folder { fail file.error(:is_folder) }
  if opened.kind is not :file { fail file.error(:not_file) }
  if unfinished.holds(path) {
    fail error.other("the capture is among an unfinished run's files, so move it elsewhere first")
  }

  Capture { file, opened }
}

// Returns how the capture divides up, once it's sure that the capture hasn't changed. A command
// does its own work in `read_again`, which is given the pieces and the capture's size, and returns
// the checksum of all those bytes as it found them. Call this inside a save, so that a change stops
// it.
pub fn Capture.scan_unchanged<E>(
  self,
  read_again: fn([Piece], Size) -> Checksum fails E,
) -> Layout {
  size = @file.size()
  before_scan = changes.checksum_of(@file, size)
  layout = scan_file(@file, size)
  after_scan = read_again(layout.pieces, size)
  @confirm_unchanged(size, before_scan, after_scan)
  layout
}

// Fails if the capture may have changed since it was opened, or holds more than the `size` bytes
// that were scanned.
fn Capture.confirm_unchanged(self, size: Size, before_scan: Checksum, after_scan: Checksum) {
  has_more = @file.read_exact(size, 1) is not none
  if after_scan != before_scan or has_more { fail @file.error(:changed) }
  changes.fail_if_changed(@file, since: @opened)
}

pub fn scan_file(capture: io.File, size: Size, wanted: Set<Page> = Set()) -> Layout {
  claim never uses files except [files.read]
  claim if succeeds { scanner.covers(result.pieces, size) }
  claim if succeeds {
    every i in 0..result.pieces.size - 1 { result.pieces[i].kind is :job }
  }

  claim every contents: List<u8> {
    if io.holds(capture.name, contents) { scanner.windows_came_from(contents) }
  }

  claim every contents: List<u8> {
    if succeeds and io.holds(capture.name, contents) and contents.size == size {
      result.is_right_for(contents)
    }
  }

  scanner.scan(size, scan_window_size, wanted, (at, edit window) => {
    read_exactly(capture, at, edit window)
  })
}

// Passes the bytes from `start` to `end` to `add`, and adds them to `copied`, a buffer at a time.
pub fn copy_range<E>(
  capture: io.File,
  start: Size,
  end: Size,
  edit buffer: [u8],
  add: fn([u8]) fails E,
  edit copied: Checksum,
  edit written: ProofOnly<List<u8>>,
) {
  require buffer.size > 0, start < end
  claim every contents: List<u8> {
    if succeeds and io.holds(capture.name, contents) {
      end <= contents.size and written == old written + contents[start..end]
    }
  }

  var at = start
  while at < end {
    decreases end - at
    invariant every contents: List<u8> {
      if io.holds(capture.name, contents) {
        (at == start and written == old written)
          or (at <= contents.size and written == old written + contents[start..at])
      }
    }

    edit chunk = buffer[..min(buffer.size, end - at)]
    read_exactly(capture, at, edit chunk)
    add_chunk(chunk, add, edit written)
    copied.add(chunk)
    at += chunk.size
  }
}

// A claim can't name the calls of a function parameter, so `add` is only called through this, which
// records in `written` what it was given. The proofs wouldn't see a call that went round it.
pub fn add_chunk<E>(chunk: [u8], add: fn([u8]) fails E, edit written: ProofOnly<List<u8>>) {
  add(chunk)
  written = proof_only(written + chunk)
}

fn read_exactly(capture: io.File, at: Size, edit into: [u8]) {
  claim every contents: List<u8> {
    if succeeds and io.holds(capture.name, contents) and into.size > 0 {
      appears_at(contents, into, at)
    }
  }

  if capture.read_at(at, edit into) < into.size { fail capture.error(:changed) }
}
