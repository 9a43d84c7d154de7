// Copies the picked jobs and pages of a capture to one file, ready for the printer.
part proofs/reprint

import io
import system
import ./captures { Capture }
import ./changes { Checksum }
import ./commands { Command }
import ./whole_file
import ./picks { Pick, Selection }
import ./rules
import ./scanner { Layout, Page, Piece }

const separator = Command.end_job.sequence

// One job of the file, and where its bytes lie in the capture.
pub data Row { selection: Selection, start: Size, end: Size } where start < end

// Its size in the file, where picked pages are given a separator.
pub fn Row.size(self) -> Int {
  @end - @start + if @selection.pages is none { 0 } else { separator.size }
}

pub fn Row.page_count(self) -> Int {
  if @selection.pages is some(pages) {
    pages.last - pages.first + 1
  } else {
    @selection.piece.pages
  }
}

// Whether the row has the bytes of a whole job, or runs from the end of the page before its first
// to the end of its last.
spec fn Row.is_right_for(self, capture: [u8]) -> Bool {
  piece = @selection.piece
  pages = @selection.pages else return @start == piece.start and @end == piece.end
  rules.is_page_end(capture, piece.start, pages.last, @end)
    and if pages.first == 1 {
      @start == piece.start
    } else {
      rules.is_page_end(capture, piece.start, pages.first - 1, @start)
    }
}

// The bytes that the row should have in the file.
spec fn Row.job(self, capture: [u8]) -> [u8] {
  if @end > capture.size { return [] }
  if @selection.pages is none {
    capture[@start..@end]
  } else {
    capture[@start..@end] + rules.separator()
  }
}

spec fn file_of(rows: [Row], capture: [u8]) -> [u8] { rows.flat_map(row => row.job(capture)) }

pub data Reprint { layout: Layout, rows: List<Row> }

spec fn Reprint.is_right_for(self, capture: [u8]) -> Bool {
  @layout.is_right_for(capture) and every row in @rows {
    row.selection.is_among(@layout.pieces) and row.is_right_for(capture)
  }
}

spec fn Row.became(self, piece: Piece) -> Bool {
  piece.kind is :job and piece.size() == @size() and piece.pages == @page_count()
}

// The harm that a right reprint rules out: a file that the printer reads otherwise than the table
// says, with jobs run together, a page too many or an image cut short.
pub proof fn splits_into_its_rows(reprint: Reprint, capture: [u8], split: Layout) {
  require reprint.is_right_for(capture), split.is_right_for(file_of(reprint.rows, capture))
  claim split.pieces.size == reprint.rows.size
    and every i, row in reprint.rows { row.became(split.pieces[i]) }
  claim split.overrun is none

  spec file = file_of(reprint.rows, capture)
  prove every row in reprint.rows {
    row.is_one_job(capture) and row.job(capture).size == row.size()
  } by {
    row_is_one_job(row, reprint.layout, capture)
  }

  rows_read_back(reprint.rows, capture, file, split)

  if split.overrun is some(overrun) {
    rules.block_hides_its_bytes(file, overrun.offset(), file.size)
  }
}

// Creates `file` with what was picked. It appears whole or not at all, and only with `may_replace`
// can it take another file's place.
pub fn write(picked: [Pick], capture_path: Path, file: Path, may_replace: Bool) -> Reprint {
  claim if succeeds {
    picks.are_met_by(picked, result.rows.map(row => row.selection), result.layout.pieces)
  }

  claim if succeeds { captures.was_read_to_its_end(capture_path, result.layout) }
  claim every contents: List<u8> {
    if succeeds and io.holds(capture_path.display(), contents) { result.is_right_for(contents) }
  }

  // The file is given each row's job in turn.
  claim copy_rows.calls.size <= 1
  claim every contents: List<u8> {
    if succeeds and io.holds(capture_path.display(), contents) {
      any copy_rows(_, _, _, _) returned written { written == file_of(result.rows, contents) }
    }
  }

  // A run that's refused, or that stops part of the way, leaves an old file as it was.
  claim before Disk.publish(_, _, _) {
    copy_rows returned _ and Capture.confirm_unchanged returned _
  }

  capture = captures.open(capture_path)
  var reprint: Reprint? = none
  whole_file.save(file, capture.file, may_replace, add => {
    var rows = List<Row>()
    layout = capture.scan_unchanged((pieces, size) => {
      rows = locate(capture.file, size, picks.select(picked, pieces))

      // Only parts of the capture are copied, so all of it is read again to check it, and each part
      // is then checked against that reading.
      offsets = rows.flat_map(row => [row.start, row.end]) + [size]
      checksums = changes.checksums_before(capture.file, offsets)
      _ = copy_rows(capture.file, rows, checksums, add)
      checksum_at(checksums, size)
    })

    reprint = Reprint { layout, rows }
  })

  reprint else panic("a save that succeeds has called its function")
}

// Finds the bytes of each selection. It takes a second scan to find pages, since the first can't
// know which will be wanted, but one is enough for any number of picks.
fn locate(capture: io.File, size: Size, selections: [Selection]) -> List<Row> {
  claim never uses files except [files.read]
  claim if succeeds { result.map(row => row.selection) == selections }
  claim every contents: List<u8> {
    if succeeds and io.holds(capture.name, contents) and contents.size == size {
      every row in result { row.is_right_for(contents) }
    }
  }

  var wanted = Set<Page>()
  for selection in selections {
    pages = selection.pages else continue
    wanted.add(Page { piece_start: selection.piece.start, number: pages.first - 1 })
    wanted.add(Page { piece_start: selection.piece.start, number: pages.last })
  }

  page_ends = if wanted.is_empty() {
    Map()
  } else {
    captures.scan_file(capture, size, wanted).page_ends
  }

  // The first scan counted these pages, so if one isn't found, the capture has changed.
  selections.map(selection => row_for(selection, page_ends) else fail capture.error(:changed))
}

fn row_for(selection: Selection, page_ends: Map<Page, Size>) -> Row? {
  claim if result is some(row) { row.selection == selection }
  claim every capture: List<u8> {
    if result is some(row) and scanner.are_page_ends(page_ends, capture) {
      row.is_right_for(capture)
    }
  }

  piece = selection.piece
  pages = selection.pages else return Row { selection, start: piece.start, end: piece.end }
  start = if pages.first == 1 {
    piece.start
  } else {
    try page_ends.get(Page { piece_start: piece.start, number: pages.first - 1 })
  }

  end = try page_ends.get(Page { piece_start: piece.start, number: pages.last })
  if start < end { Row { selection, start, end } } else { none }
}

// Passes each row's job to `add`, and returns for proofs all that it was given.
fn copy_rows<E>(
  capture: io.File,
  rows: [Row],
  checksums: Map<Size, Checksum>,
  add: fn([u8]) fails E,
) -> ProofOnly<List<u8>> {
  claim every contents: List<u8> {
    if succeeds and io.holds(capture.name, contents) { result == file_of(rows, contents) }
  }

  var buffer = List.filled(captures.copy_buffer_size, u8(0))
  var written: ProofOnly<List<u8>> = proof_only([])
  for row in rows {
    var copied = checksum_at(checksums, row.start)
    captures.copy_range(capture, row.start, row.end, edit buffer, add, edit copied, edit written)
    if copied != checksum_at(checksums, row.end) { fail capture.error(:changed) }
    if row.selection.pages is not none { captures.add_chunk(separator, add, edit written) }
  }

  written
}

fn checksum_at(checksums: Map<Size, Checksum>, offset: Size) -> Checksum {
  checksums.get(offset) else panic("no checksum was taken at this offset")
}
