import ./samples { eject, raster, raster_header, separator }

fn scan_bytes(capture: [u8], window_size: WindowSize, wanted: Set<Page> = Set()) -> Layout {
  scan(
    capture.size,
    window_size,
    wanted,
    (at, edit window) => window.copy_from(capture[at..at + window.size]),
  )
}

// Scans with every size of window that matters, so that each command is cut at each of its bytes.
fn layout_of(capture: [u8]) -> Layout {
  whole = scan_bytes(capture, capture.size + commands.max_size)
  for window_size in commands.max_size..=capture.size {
    expect scan_bytes(capture, window_size) == whole
  }

  whole
}

fn job(start: Size, end: Size, pages: Size) -> Piece { Piece { kind: :job, start, end, pages } }

fn remainder(start: Size, end: Size, pages: Size) -> Piece {
  Piece { kind: :remainder, start, end, pages }
}

test "a job ends with its separator, and has a page for each eject" {
  capture = concat(["one", eject, "two", eject, separator, "three", eject, separator])
  expect layout_of(capture).pieces == [job(0, 20, pages: 2), job(20, 34, pages: 1)]
}

test "an empty capture has no pieces" { expect layout_of("").pieces.is_empty() }

test "a separator alone is a job with no pages" {
  expect layout_of(concat([separator, separator])).pieces
    == [job(0, 4, pages: 0), job(4, 8, pages: 0)]
}

test "what follows the last separator is the remainder" {
  expect layout_of("x").pieces == [remainder(0, 1, pages: 0)]
  expect layout_of(concat([separator, "a", eject, "b"])).pieces
    == [job(0, 4, pages: 0), remainder(4, 11, pages: 1)]
}

test "part of a sequence is print data, and doesn't hide the command after it" {
  expect layout_of(concat(["\u{1b}", eject, "\u{1b}PAG", separator, "\u{1b}end\u{1b}EN"])).pieces
    == [job(0, 14, pages: 1), remainder(14, 21, pages: 0)]
}

test "sequences inside an image are skipped" {
  image = concat([separator, eject, raster_header(1000), separator])
  expect layout_of(concat([raster(image), eject, separator]))
    == Layout { pieces: [job(0, 38, pages: 1)], overrun: none }
}

test "a sequence that starts in an image and ends after it is skipped" {
  expect layout_of(concat([raster("\u{1b}"), "END", raster("\u{1b}PAG"), "E"])).pieces
    == [remainder(0, 25, pages: 0)]
}

test "a length that spells a separator is only a length" {
  expect layout_of(concat(["\u{1b}IMG", separator])) == Layout {
    pieces: [remainder(0, 8, pages: 0)],
    overrun: :in_image(0, declared: 0x1b454e44, available: 0),
  }
}

test "an image may be empty, or end just where the capture does" {
  expect layout_of(concat([raster(""), separator, raster(separator)]))
    == Layout { pieces: [job(0, 12, pages: 0), remainder(12, 24, pages: 0)], overrun: none }
}

test "an image that's one byte short is an overrun, and nothing in it counts" {
  expect layout_of(concat([separator, eject, raster_header(10), eject, separator])) == Layout {
    pieces: [job(0, 4, pages: 0), remainder(4, 26, pages: 1)],
    overrun: :in_image(9, declared: 10, available: 9),
  }
}

test "a header that's cut off in its length is an overrun" {
  size = each(4..8)
  expect layout_of(concat([separator, raster_header(0)[..size]])) == Layout {
    pieces: [job(0, 4, pages: 0), remainder(4, 4 + size, pages: 0)],
    overrun: :in_header(4),
  }
}

test "the largest image is skipped without being read" {
  header = raster_header(0xffff_ffff)
  image_end = header.size + 0xffff_ffff
  layout = scan(image_end + separator.size, header.size, (at, edit window) => {
    expect at == 0 or at == image_end
    window.copy_from(if at == 0 { header[..] } else { separator.bytes })
  })

  expect layout == Layout { pieces: [job(0, image_end + 4, pages: 0)], overrun: none }
}

test "only the pages that are wanted have their ends noted, and only if they're counted" {
  first = concat(["a", eject, raster(eject), eject, eject, separator])
  capture = concat([first, eject, raster_header(100), eject])
  (second_page, in_remainder) =
    (Page { piece_start: 0, number: 2 }, Page { piece_start: 33, number: 1 })
  uncounted = [Page { piece_start: 0, number: 4 }, Page { piece_start: 33, number: 2 }]
  wanted = Set.of([second_page, in_remainder, uncounted[0], uncounted[1]])
  expect scan_bytes(capture, each(commands.max_size..=capture.size), wanted).page_ends
    == Map.of_pairs([(second_page, 24), (in_remainder, 38)])
}

// The spec, read one byte at a time with the whole capture in hand.
fn plain_layout(capture: [u8]) -> Layout {
  var pieces = List<Piece>(), overrun: Overrun? = none
  var at = 0, start = 0, pages = 0
  while at < capture.size and overrun is none {
    rest = capture[at..]
    if rest.starts_with(separator) {
      at += separator.size
      pieces.push(job(start, at, pages))
      (start, pages) = (at, 0)
    } else if rest.starts_with(eject) {
      at += eject.size
      pages += 1
    } else if not rest.starts_with("\u{1b}IMG") {
      at += 1
    } else if rest.size < 8 {
      overrun = :in_header(at)
    } else {
      var length = 0
      for byte in rest[4..8] { length = length * 256 + byte }
      if 8 + length > rest.size { overrun = :in_image(at, u32(length), rest.size - 8) }
      at += 8 + length
    }
  }

  if start < capture.size { pieces.push(remainder(start, capture.size, pages)) }
  Layout { pieces, overrun }
}

type SmallLength = u32 where it <= 20

// Random bytes seldom spell a command, so captures are made of these. A header swallows whatever
// comes after it, which may be part of another fragment.
type Fragment = separator | eject | header(SmallLength) | raster_sequence | escape | byte(u8)

fn capture_of(fragments: [Fragment]) -> List<u8> {
  var capture = List<u8>()
  for fragment in fragments {
    match fragment {
      :separator => capture.extend(separator)
      :eject => capture.extend(eject)
      :header(length) => capture.extend(raster_header(length))
      :raster_sequence => capture.extend("\u{1b}IMG")
      :escape => capture.push(0x1b)
      :byte(byte) => capture.push(byte)
    }
  }

  capture
}

test "matches the plain version" (fragments: List<Fragment>, slack: u8) {
  capture = capture_of(fragments)
  expect scan_bytes(capture, commands.max_size + slack) == plain_layout(capture)
}

test "matches the plain version on every short capture, cut off anywhere" {
  choices: List<Fragment> = [:separator, :eject, :escape, :header(0), :header(3), :header(5)]
  capture = capture_of([each(choices), each(choices), each(choices)])
  for size in 0..=capture.size {
    expect layout_of(capture[..size]) == plain_layout(capture[..size])
  }
}

// This needs no second parser: the test knows the answer because it wrote the capture. Each job is
// a list of pages, and each page is one image.
test "whatever its images hold, each job gets the pages that were sent" (
  jobs: List<List<List<Fragment>>>,
  slack: u8,
) {
  var capture = List<u8>(), expected = List<Piece>(), page_ends = Map<Page, Size>()
  for pages in jobs {
    start = capture.size
    for index, image in pages {
      capture.extend(concat([raster(capture_of(image)), eject]))
      page_ends[Page { piece_start: start, number: index + 1 }] = capture.size
    }

    capture.extend(separator)
    expected.push(job(start, capture.size, pages.size))
  }

  expect scan_bytes(capture, commands.max_size + slack)
    == Layout { pieces: expected, overrun: none }
  expect scan_bytes(capture, commands.max_size + slack, Set.of(page_ends.keys()))
    == Layout { pieces: expected, overrun: none, page_ends }
}
