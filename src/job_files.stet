// Writes each piece of a capture to a file of its own.
import file_details
import file_trees
import io
import system
import ./scanner { Layout, Piece }

const scan_window_size = 1 << 16
const copy_buffer_size = 1 << 18
const min_digits = 4

// Creates `folder` with a file for each piece of the capture, and returns how it was divided. The
// folder appears whole or not at all, and never replaces one that has anything in it.
pub fn split(capture_path: Path, folder: Path) -> Layout {
  claim every contents: List<u8> {
    if succeeds and io.holds(capture_path.display(), contents) { result.is_right_for(contents) }
  }

  capture = io.open(capture_path)
  metadata = file_details.metadata_of(capture)
  if metadata.kind is not :file { fail capture.error(:not_file) }

  options = system.TreeOptions {
    max_total_bytes: Size.largest(),
    max_entries: Size.largest(),
    mode: 0o666,
    allow_empty_target: true,
  }

  var layout: Layout? = none
  file_trees.save_tree_with(folder, options, (edit tree) => {
    // The capture is read twice. This check is inside the save, so that nothing is saved if the
    // bytes that were copied may not be the ones that were scanned.
    layout = capture.fail_if_changed(() => {
      scanned = scan_file(capture)

      copy_pieces(capture, scanned.pieces, metadata.mode, edit tree)
      scanned
    })
  })

  layout else panic("a save that succeeds has called its function")
}

fn scan_file(capture: io.File) -> Layout {
  claim never uses files except [files.read]
  claim every contents: List<u8> {
    if io.holds(capture.name, contents) { scanner.windows_came_from(contents) }
  }

  claim every contents: List<u8> {
    if succeeds and io.holds(capture.name, contents) { result.is_right_for(contents) }
  }

  scanner.scan(capture.size(), scan_window_size, (at, edit window) => {
    read_exactly(capture, at, edit window)
  })
}

// Every number has the same width, and "remainder" comes after "job", so sorting the names puts the
// files in the capture's order.
pub fn file_name(pieces: [Piece], index: Size) -> Text {
  require index < pieces.size

  match pieces[index].kind {
    :job => "job-{(index + 1).zero_pad(max("{pieces.size}".size, min_digits))}.prn"
    :remainder => "remainder.prn"
  }
}

// `mode` is the capture's, so that the files are private if it is.
fn copy_pieces(capture: io.File, pieces: [Piece], mode: Int, edit tree: file_trees.TreeWriter) {
  var buffer = List.filled(copy_buffer_size, u8(0))
  for index, piece in pieces {
    tree.add_file(file_name(pieces, index), mode, add => {
      for at in piece.start..piece.end by copy_buffer_size {
        edit chunk = buffer[..min(copy_buffer_size, piece.end - at)]
        read_exactly(capture, at, edit chunk)
        add(chunk)
      }
    })
  }
}

fn read_exactly(capture: io.File, at: Size, edit into: [u8]) {
  claim every contents: List<u8> {
    if succeeds and io.holds(capture.name, contents) and into.size > 0 {
      appears_at(contents, into, at)
    }
  }

  if capture.read_at(at, edit into) < into.size { fail capture.error(:changed) }
}
