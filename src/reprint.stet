// Copies the picked jobs and pages of a capture to one file, ready for the printer.
import io
import ./captures
import ./changes { Checksum }
import ./commands { Command }
import ./new_file
import ./picks { Pick, Selection }
import ./scanner { Layout, Page }

const separator = Command.end_job.sequence

// One job of the file, and where its bytes lie in the capture.
pub data Row { selection: Selection, start: Size, end: Size } where start < end

// Its size in the file, where picked pages are given a separator.
pub fn Row.size(self) -> Int {
  @end - @start + if @selection.pages is none { 0 } else { separator.size }
}

pub fn Row.page_count(self) -> Int {
  if @selection.pages is some(pages) {
    pages.last - pages.first + 1
  } else {
    @selection.piece.pages
  }
}

pub data Reprint { layout: Layout, rows: List<Row> }

// Creates `file` with what was picked. It appears whole or not at all, and replaces nothing.
pub fn write(picked: [Pick], capture_path: Path, file: Path) -> Reprint {
  (capture, metadata) = captures.open(capture_path)
  var reprint: Reprint? = none
  new_file.save(file, metadata.mode, add => {
    size = capture.size()
    before_scan = changes.checksum_of(capture, size)
    layout = captures.scan_file(capture, size)
    rows = locate(capture, size, picks.select(picked, layout.pieces))

    // Only parts of the capture are copied, so all of it is read again to check it, and each part
    // is then checked against that reading.
    offsets = rows.flat_map(row => [row.start, row.end]) + [size]
    checksums = changes.checksums_before(capture, offsets)
    _ = copy_rows(capture, rows, checksums, add)

    // This is inside the save, so that nothing is saved if it fails.
    captures.confirm_unchanged(capture, metadata, size, before_scan, checksum_at(checksums, size))
    reprint = Reprint { layout, rows }
  })

  reprint else panic("a save that succeeds has called its function")
}

// Finds the bytes of each selection. It takes a second scan to find pages, since the first can't
// know which will be wanted, but one is enough for any number of picks.
fn locate(capture: io.File, size: Size, selections: [Selection]) -> List<Row> {
  var wanted = Set<Page>()
  for selection in selections {
    pages = selection.pages else continue
    wanted.add(Page { piece_start: selection.piece.start, number: pages.first - 1 })
    wanted.add(Page { piece_start: selection.piece.start, number: pages.last })
  }

  page_ends = if wanted.is_empty() {
    Map()
  } else {
    captures.scan_file(capture, size, wanted).page_ends
  }

  // The first scan counted these pages, so if one isn't found, the capture has changed.
  selections.map(selection => row_for(selection, page_ends) else fail capture.error(:changed))
}

fn row_for(selection: Selection, page_ends: Map<Page, Size>) -> Row? {
  piece = selection.piece
  pages = selection.pages else return Row { selection, start: piece.start, end: piece.end }
  start = if pages.first == 1 {
    piece.start
  } else {
    try page_ends.get(Page { piece_start: piece.start, number: pages.first - 1 })
  }

  end = try page_ends.get(Page { piece_start: piece.start, number: pages.last })
  if start < end { Row { selection, start, end } } else { none }
}

// Passes each row's job to `add`, and returns for proofs all that it was given.
fn copy_rows<E>(
  capture: io.File,
  rows: [Row],
  checksums: Map<Size, Checksum>,
  add: fn([u8]) fails E,
) -> ProofOnly<List<u8>> {
  var buffer = List.filled(captures.copy_buffer_size, u8(0))
  var written: ProofOnly<List<u8>> = proof_only([])
  for row in rows {
    var copied = checksum_at(checksums, row.start)
    captures.copy_range(capture, row.start, row.end, edit buffer, add, edit copied, edit written)
    if copied != checksum_at(checksums, row.end) { fail capture.error(:changed) }
    if row.selection.pages is not none { captures.add_chunk(separator, add, edit written) }
  }

  written
}

fn checksum_at(checksums: Map<Size, Checksum>, offset: Size) -> Checksum {
  checksums.get(offset) else panic("no checksum was taken at this offset")
}
