// Lemmas about what a reprint's file holds.
part of reprint

// Where the row's bytes end in the capture, if a whole job's separator is left off.
spec fn Row.body_end(self) -> Int {
  if @selection.pages is none { @end - 4 } else { @end }
}

// Whether the row's job is its separator, after bytes that can be cut out and have just its pages.
spec fn Row.is_one_job(self, capture: [u8]) -> Bool {
  @start <= @body_end() <= capture.size
    and @job(capture) == capture[@start..@body_end()] + rules.separator()
    and not rules.is_in_block(capture, @start)
    and rules.is_between_commands(capture, @body_end())
    and rules.has_no_separator(capture, @start, @body_end())
    and rules.pages_between(capture, @start, @body_end()) == @page_count()
}

proof fn row_is_one_job(row: Row, layout: Layout, capture: [u8]) {
  require layout.is_right_for(capture),
    row.selection.is_among(layout.pieces),
    row.is_right_for(capture)
  claim row.is_one_job(capture), row.job(capture).size == row.size()

  spec piece = row.selection.piece
  spec index = if row.selection.source is :job(number) {
    number - 1
  } else {
    layout.pieces.size - 1
  }

  prove piece == layout.pieces[index] and piece.is_right_for(capture)
  if index > 0 {
    rules.separator_stands_alone(capture, layout.pieces[index - 1].end - 4)
  }

  prove not rules.is_in_block(capture, piece.start)

  if row.selection.pages is some(pages) {
    rules.eject_stands_alone(capture, row.end - 5)
    if pages.first > 1 { rules.eject_stands_alone(capture, row.start - 5) }
    rules.pages_add_up(capture, piece.start, row.start, row.end)
    page_is_in_its_piece(capture, piece, pages.last, row.end)
  } else {
    rules.separator_stands_alone(capture, row.end - 4)
  }
}

proof fn page_is_in_its_piece(capture: [u8], piece: Piece, number: Int, end: Int) {
  require piece.is_right_for(capture), number <= piece.pages
  require rules.is_page_end(capture, piece.start, number, end)
  claim rules.has_no_separator(capture, piece.start, end)

  rules.eject_stands_alone(capture, end - 5)
}

// A row's job is read as that job, wherever it's put outside a block.
proof fn row_reads_back(row: Row, capture: [u8], file: [u8], at: Int) {
  spec end = at + row.job(capture).size

  require row.is_one_job(capture),
    appears_at(file, row.job(capture), at),
    not rules.is_in_block(file, at)

  claim at <= end - 4
    and rules.is_separator(file, end - 4)
    and rules.has_no_separator(file, at, end - 4)
  claim rules.pages_between(file, at, end) == row.page_count(), not rules.is_in_block(file, end)

  rules.copy_reads_the_same(capture, row.start, file, at, row.body_end() - row.start)
  rules.separator_stands_alone(file, end - 4)
}

// A file that starts with these rows' jobs has them as its first pieces.
proof fn rows_read_back(rows: [Row], capture: [u8], file: [u8], layout: Layout) {
  spec end = file_of(rows, capture).size

  require every row in rows {
    row.is_one_job(capture) and row.job(capture).size == row.size()
  }

  require appears_at(file, file_of(rows, capture), 0), layout.is_right_for(file)
  decreases rows.size

  claim rows.size <= layout.pieces.size and every i, row in rows { row.became(layout.pieces[i]) }
  claim end == if rows.is_empty() { 0 } else { layout.pieces[rows.size - 1].end }
  claim not rules.is_in_block(file, end)

  if rows.last() is some(last) {
    spec earlier = rows[..rows.size - 1]
    spec start = file_of(earlier, capture).size
    rows_read_back(earlier, capture, file, layout)
    row_reads_back(last, capture, file, start)
  }
}
