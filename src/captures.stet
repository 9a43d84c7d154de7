// Reads a capture's file, and refuses one that can't be relied on.
import error
import io
import unix { Metadata }
import ./changes { Checksum }
import ./scanner { Layout, Page }
import ./unfinished

const scan_window_size = 1 << 16
pub const copy_buffer_size = 1 << 18

// Returns how the capture divides up, just as splitting it would, and writes nothing.
pub fn list(path: Path) -> Layout {
  claim never uses files except [files.read]
  claim every contents: List<u8> {
    if succeeds and io.holds(path.display(), contents) { result.is_right_for(contents) }
  }

  claim if succeeds { was_read_to_its_end(path, result) }

  (capture, metadata) = open(path)
  size = capture.size()
  before_scan = changes.checksum_of(capture, size)
  layout = scan_file(capture, size)
  after_scan = changes.checksum_of(capture, size)
  confirm_unchanged(capture, metadata, size, before_scan, after_scan)
  layout
}

// No byte is left unread: the pieces end where a read finds no more, whatever the file's size says.
pub spec fn was_read_to_its_end(path: Path, layout: Layout) -> Bool {
  any io.File.read_exact(file, end, wanted) returned none {
    file.name == path.display() and wanted == 1 and scanner.covers(layout.pieces, end)
  }
}

// Returns the open capture, and its metadata for `confirm_unchanged`.
pub fn open(path: Path) -> (io.File, Metadata) {
  capture = io.open(path)
  metadata = changes.settled_metadata(capture)
  if metadata.kind is :folder { fail capture.error(:is_folder) }
  if metadata.kind is not :file { fail capture.error(:not_file) }
  if unfinished.holds(path) {
    fail error.other("the capture is among an unfinished run's files, so move it elsewhere first")
  }

  (capture, metadata)
}

// Fails if the capture may have changed since it was opened, or holds more than the `size` bytes
// that were scanned.
pub fn confirm_unchanged(
  capture: io.File,
  opened: Metadata,
  size: Size,
  before_scan: Checksum,
  after_scan: Checksum,
) {
  has_more = capture.read_exact(size, 1) is not none
  if after_scan != before_scan or has_more { fail capture.error(:changed) }
  changes.fail_if_changed(capture, since: opened)
}

pub fn scan_file(capture: io.File, size: Size, wanted: Set<Page> = Set()) -> Layout {
  claim never uses files except [files.read]
  claim if succeeds { scanner.covers(result.pieces, size) }
  claim if succeeds {
    every i in 0..result.pieces.size - 1 { result.pieces[i].kind is :job }
  }

  claim every contents: List<u8> {
    if io.holds(capture.name, contents) { scanner.windows_came_from(contents) }
  }

  claim every contents: List<u8> {
    if succeeds and io.holds(capture.name, contents) and contents.size == size {
      result.is_right_for(contents)
    }
  }

  scanner.scan(size, scan_window_size, wanted, (at, edit window) => {
    read_exactly(capture, at, edit window)
  })
}

// Passes the bytes from `start` to `end` to `add`, and adds them to `copied`, a buffer at a time.
pub fn copy_range<E>(
  capture: io.File,
  start: Size,
  end: Size,
  edit buffer: [u8],
  add: fn([u8]) fails E,
  edit copied: Checksum,
  edit written: ProofOnly<List<u8>>,
) {
  require buffer.size > 0, start < end
  claim every contents: List<u8> {
    if succeeds and io.holds(capture.name, contents) {
      end <= contents.size and written == old written + contents[start..end]
    }
  }

  var at = start
  while at < end {
    decreases end - at
    invariant every contents: List<u8> {
      if io.holds(capture.name, contents) {
        (at == start and written == old written)
          or (at <= contents.size and written == old written + contents[start..at])
      }
    }

    edit chunk = buffer[..min(buffer.size, end - at)]
    read_exactly(capture, at, edit chunk)
    add_chunk(chunk, add, edit written)
    copied.add(chunk)
    at += chunk.size
  }
}

// A claim can't name the calls of a function parameter, so `add` is only called through this, which
// records in `written` what it was given. The proofs wouldn't see a call that went round it.
pub fn add_chunk<E>(chunk: [u8], add: fn([u8]) fails E, edit written: ProofOnly<List<u8>>) {
  add(chunk)
  written = proof_only(written + chunk)
}

fn read_exactly(capture: io.File, at: Size, edit into: [u8]) {
  claim every contents: List<u8> {
    if succeeds and io.holds(capture.name, contents) and into.size > 0 {
      appears_at(contents, into, at)
    }
  }

  if capture.read_at(at, edit into) < into.size { fail capture.error(:changed) }
}
