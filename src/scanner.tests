import ./samples { eject, raster, raster_header, separator }

fn scan_bytes(capture: [u8], window_size: WindowSize) -> Layout {
  scan(
    capture.size,
    window_size,
    (at, edit window) => window.copy_from(capture[at..at + window.size]),
  )
}

// Scans with every size of window that matters, so that each command is cut at each of its bytes.
fn layout_of(capture: [u8]) -> Layout {
  whole = scan_bytes(capture, capture.size + commands.max_size)
  for window_size in commands.max_size..=capture.size {
    expect scan_bytes(capture, window_size) == whole
  }

  whole
}

fn job(start: Size, end: Size, pages: Size) -> Piece { Piece { kind: :job, start, end, pages } }

fn remainder(start: Size, end: Size, pages: Size) -> Piece {
  Piece { kind: :remainder, start, end, pages }
}

test "a job ends with its separator, and has a page for each eject" {
  capture = concat(["one", eject, "two", eject, separator, "three", eject, separator])
  expect layout_of(capture).pieces == [job(0, 20, pages: 2), job(20, 34, pages: 1)]
}

test "an empty capture has no pieces" { expect layout_of("").pieces.is_empty() }

test "a separator alone is a job with no pages" {
  expect layout_of(concat([separator, separator])).pieces
    == [job(0, 4, pages: 0), job(4, 8, pages: 0)]
}

test "what follows the last separator is the remainder" {
  expect layout_of("x").pieces == [remainder(0, 1, pages: 0)]
  expect layout_of(concat([separator, "a", eject, "b"])).pieces
    == [job(0, 4, pages: 0), remainder(4, 11, pages: 1)]
}

test "part of a sequence is print data, and doesn't hide the command after it" {
  expect layout_of(concat(["\u{1b}", eject, "\u{1b}PAG", separator, "\u{1b}end\u{1b}EN"])).pieces
    == [job(0, 14, pages: 1), remainder(14, 21, pages: 0)]
}

test "sequences inside an image are skipped" {
  image = concat([separator, eject, raster_header(1000), separator])
  expect layout_of(concat([raster(image), eject, separator]))
    == Layout { pieces: [job(0, 38, pages: 1)], overrun: none }
}

test "a sequence that starts in an image and ends after it is skipped" {
  expect layout_of(concat([raster("\u{1b}"), "END", raster("\u{1b}PAG"), "E"])).pieces
    == [remainder(0, 25, pages: 0)]
}

test "a length that spells a separator is only a length" {
  expect layout_of(concat(["\u{1b}IMG", separator])) == Layout {
    pieces: [remainder(0, 8, pages: 0)],
    overrun: :in_image(0, declared: 0x1b454e44, available: 0),
  }
}

test "an image may be empty, or end just where the capture does" {
  expect layout_of(concat([raster(""), separator, raster(separator)]))
    == Layout { pieces: [job(0, 12, pages: 0), remainder(12, 24, pages: 0)], overrun: none }
}

test "an image that's one byte short is an overrun, and nothing in it counts" {
  expect layout_of(concat([separator, eject, raster_header(10), eject, separator])) == Layout {
    pieces: [job(0, 4, pages: 0), remainder(4, 26, pages: 1)],
    overrun: :in_image(9, declared: 10, available: 9),
  }
}

test "a header that's cut off in its length is an overrun" {
  size = each(4..8)
  expect layout_of(concat([separator, raster_header(0)[..size]])) == Layout {
    pieces: [job(0, 4, pages: 0), remainder(4, 4 + size, pages: 0)],
    overrun: :in_header(4),
  }
}

test "the largest image is skipped without being read" {
  header = raster_header(0xffff_ffff)
  image_end = header.size + 0xffff_ffff
  layout = scan(image_end + separator.size, header.size, (at, edit window) => {
    expect at == 0 or at == image_end
    window.copy_from(if at == 0 { header[..] } else { separator.bytes })
  })

  expect layout == Layout { pieces: [job(0, image_end + 4, pages: 0)], overrun: none }
}
