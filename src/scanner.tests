import ./samples { eject, separator }

fn scan_bytes(capture: [u8], window_size: WindowSize) -> Layout {
  scan(
    capture.size,
    window_size,
    (at, edit window) => window.copy_from(capture[at..at + window.size]),
  )
}

// Scans with every size of window that matters, so that each command is cut at each of its bytes.
fn layout_of(capture: [u8]) -> Layout {
  whole = scan_bytes(capture, capture.size + commands.max_size)
  for window_size in commands.max_size..=capture.size {
    expect scan_bytes(capture, window_size) == whole
  }

  whole
}

fn job(start: Size, end: Size, pages: Size) -> Piece { Piece { kind: :job, start, end, pages } }

fn remainder(start: Size, end: Size, pages: Size) -> Piece {
  Piece { kind: :remainder, start, end, pages }
}

test "a job ends with its separator, and has a page for each eject" {
  capture = concat(["one", eject, "two", eject, separator, "three", eject, separator])
  expect layout_of(capture).pieces == [job(0, 20, pages: 2), job(20, 34, pages: 1)]
}

test "an empty capture has no pieces" { expect layout_of("").pieces.is_empty() }

test "a separator alone is a job with no pages" {
  expect layout_of(concat([separator, separator])).pieces
    == [job(0, 4, pages: 0), job(4, 8, pages: 0)]
}

test "what follows the last separator is the remainder" {
  expect layout_of("x").pieces == [remainder(0, 1, pages: 0)]
  expect layout_of(concat([separator, "a", eject, "b"])).pieces
    == [job(0, 4, pages: 0), remainder(4, 11, pages: 1)]
}

test "part of a sequence is print data, and doesn't hide the command after it" {
  expect layout_of(concat(["\u{1b}", eject, "\u{1b}PAG", separator, "\u{1b}end\u{1b}EN"])).pieces
    == [job(0, 14, pages: 1), remainder(14, 21, pages: 0)]
}
