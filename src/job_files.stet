// Writes each piece of a capture to a file of its own.
part proofs/job_files

import file_trees { TreeWriter }
import io
import ./access
import ./captures
import ./changes { Checksum }
import ./whole_folder
import ./scanner { Layout, Piece }

const min_digits = 4

// Creates `folder` with a file for each piece of the capture, and returns how it was divided. The
// folder appears whole or not at all, and never replaces one that has anything in it.
pub fn split(capture_path: Path, folder: Path) -> Layout {
  claim every contents: List<u8> {
    if succeeds and io.holds(capture_path.display(), contents) { result.is_right_for(contents) }
  }

  claim if succeeds { captures.was_read_to_its_end(capture_path, result) }

  // Each file is given its piece's bytes, so that joining them gives back the capture.
  claim never uses TreeWriter.add_file except [copy_pieces]
  claim copy_pieces.calls.size <= 1
  claim every contents: List<u8> {
    if succeeds and io.holds(capture_path.display(), contents) {
      any copy_pieces(_, pieces, _, _, _) returned files {
        pieces == result.pieces
          and are_copies(files, pieces, contents)
          and joined(files) == contents
      }
    }
  }

  capture = captures.open(capture_path)
  mode = access.mode_for_job_files(capture.file)
  var layout: Layout? = none
  whole_folder.save(folder, (edit tree) => {
    layout = capture.scan_unchanged((pieces, _) => {
      var copied = Checksum.new()
      _ = copy_pieces(capture.file, pieces, mode, edit tree, edit copied)
      copied
    })
  })

  layout else panic("a save that succeeds has called its function")
}

// Every number has the same width, and "remainder" comes after "job", so sorting the names puts the
// files in the capture's order.
pub fn file_name(pieces: [Piece], index: Size) -> Text {
  require index < pieces.size
  claim result == match pieces[index].kind {
    :job => job_name(index + 1, max(4, signed_decimal(pieces.size).size))
    :remainder => "remainder.prn".bytes
  }

  match pieces[index].kind {
    :job => "job-{(index + 1).zero_pad(max("{pieces.size}".size, min_digits))}.prn"
    :remainder => "remainder.prn"
  }
}

spec fn job_name(number: Int, width: Int) -> [u8] { "job-" + zero_padded(number, width) + ".prn" }

// However many jobs there are, `cat FOLDER/*` joins the files in the right order. Only the last
// piece can be a remainder.
pub proof fn names_sort_in_order(pieces: [Piece], earlier: Size, later: Size) {
  require earlier < later < pieces.size, pieces[earlier].kind is :job
  claim file_name(pieces, earlier) < file_name(pieces, later)

  spec width = max(4, signed_decimal(pieces.size).size)
  digits_never_shrink(later + 1, pieces.size)
  job_names_sort(earlier + 1, later + 1, width)
}

// Whether there's a file for each piece, with just that piece's bytes.
spec fn are_copies(files: [List<u8>], pieces: [Piece], contents: [u8]) -> Bool {
  files.size == pieces.size and every i, piece in pieces {
    piece.end <= contents.size and files[i] == contents[piece.start..piece.end]
  }
}

spec fn joined(files: [List<u8>]) -> [u8] { files.flat_map(bytes => bytes) }

// Adds a file for each piece, and returns for proofs the bytes that each was given. The files are
// closed to whoever `mode` is.
fn copy_pieces(
  capture: io.File,
  pieces: [Piece],
  mode: Int,
  edit tree: TreeWriter,
  edit copied: Checksum,
) -> ProofOnly<List<List<u8>>> {
  // The files are added in order, under the names that the table gives them.
  claim if succeeds { TreeWriter.add_file.calls.size == pieces.size }
  claim before TreeWriter.add_file(_, name, _, _) {
    TreeWriter.add_file.calls.size < pieces.size
      and name == file_name(pieces, TreeWriter.add_file.calls.size)
  }

  claim every contents: List<u8> {
    if succeeds and io.holds(capture.name, contents) { are_copies(result, pieces, contents) }
  }

  claim every contents: List<u8> {
    if succeeds and io.holds(capture.name, contents) and scanner.covers(pieces, contents.size) {
      joined(result) == contents
    }
  } by {
    copies_join_up(result, pieces, contents, contents.size)
  }

  var buffer = List.filled(captures.copy_buffer_size, u8(0))
  var files: ProofOnly<List<List<u8>>> = proof_only([])
  for index, piece in pieces {
    invariant TreeWriter.add_file.calls.size == index

    // The pieces so far have their files.
    invariant every contents: List<u8> {
      if io.holds(capture.name, contents) { are_copies(files, pieces[..index], contents) }
    }

    var written: ProofOnly<List<u8>> = proof_only([])
    tree.add_file(file_name(pieces, index), mode, add => {
      captures.copy_range(
        capture,
        piece.start,
        piece.end,
        edit buffer,
        add,
        edit copied,
        edit written,
      )
    })

    files = proof_only(files + [written])
  }

  files
}
