// What a capture means, for the claims to measure the code against. It's about the whole capture,
// and knows nothing of windows or of the search. None of it is built into the program.
//
// The sequences and sizes are written out here again, so that a slip in commands.stet fails a
// proof.
part proofs/rules

pub spec fn separator() -> [u8] { [0x1b, 'E', 'N', 'D'] }
pub spec fn eject() -> [u8] { [0x1b, 'P', 'A', 'G', 'E'] }
pub spec fn raster_sequence() -> [u8] { [0x1b, 'I', 'M', 'G'] }

// The length in the eight-byte raster header that starts at `header`, or 0 if that's cut off.
pub spec fn declared_length(capture: [u8], header: Int) -> Int {
  claim result >= 0

  if header < 0 or header + 8 > capture.size { return 0 }
  big_endian(capture[header + 4..header + 8])
}

// Where the raster block that starts at `header` ends, which may be past the end of the capture.
pub spec fn block_end(capture: [u8], header: Int) -> Int {
  header + 8 + declared_length(capture, header)
}

// Where the last raster block that starts before `at` ends, or 0 if there's none.
pub spec fn last_block_end(capture: [u8], at: Int) -> Int {
  if at <= 0 { return 0 }
  previous = at - 1
  earlier_end = last_block_end(capture, previous)
  starts_block = earlier_end <= previous and appears_at(capture, raster_sequence(), previous)
  if starts_block { block_end(capture, previous) } else { earlier_end }
}

// Whether the byte at `at` belongs to a raster block that started before it.
pub spec fn is_in_block(capture: [u8], at: Int) -> Bool { at < last_block_end(capture, at) }

// A sequence is only a command if it starts outside every raster block.
pub spec fn is_separator(capture: [u8], at: Int) -> Bool {
  appears_at(capture, separator(), at) and not is_in_block(capture, at)
}

pub spec fn is_eject(capture: [u8], at: Int) -> Bool {
  appears_at(capture, eject(), at) and not is_in_block(capture, at)
}

pub spec fn is_header(capture: [u8], at: Int) -> Bool {
  appears_at(capture, raster_sequence(), at) and not is_in_block(capture, at)
}

pub spec fn is_overrun(capture: [u8], at: Int) -> Bool {
  is_header(capture, at) and block_end(capture, at) > capture.size
}

pub spec fn pages_between(capture: [u8], from: Int, to: Int) -> Int {
  range_list(from, to).count(at => is_eject(capture, at))
}

// Whether `end` is just after the eject that's the `number`th from `piece_start`.
pub spec fn is_page_end(capture: [u8], piece_start: Int, number: Int, end: Int) -> Bool {
  piece_start <= end - 5
    and is_eject(capture, end - 5)
    and pages_between(capture, piece_start, end) == number
}

pub spec fn has_no_separator(capture: [u8], from: Int, to: Int) -> Bool {
  every at in from..to { not is_separator(capture, at) }
}

pub spec fn has_no_overrun(capture: [u8], from: Int, to: Int) -> Bool {
  every at in from..to { not is_overrun(capture, at) }
}

// Whether no sequence starts in this range.
pub spec fn is_print_data(capture: [u8], from: Int, to: Int) -> Bool {
  every at in from..to {
    not appears_at(capture, separator(), at)
      and not appears_at(capture, eject(), at)
      and not appears_at(capture, raster_sequence(), at)
  }
}

// Nobody is charged for what an image holds, however the pieces fall.
pub proof fn no_block_adds_a_page(capture: [u8], header: Int, from: Int, to: Int) {
  spec block_end = block_end(capture, header)

  require is_header(capture, header), from <= header, block_end <= to

  claim pages_between(capture, from, to)
    == pages_between(capture, from, header) + pages_between(capture, block_end, to)

  block_hides_its_bytes(capture, header, block_end)
  pages_add_up(capture, from, header, to)
  pages_add_up(capture, header, block_end, to)
}

// Whether no raster block or sequence starts before `at` and ends after it.
pub spec fn is_between_commands(capture: [u8], at: Int) -> Bool {
  not is_in_block(capture, at)
    and (every start in at - 4..at { not appears_at(capture, eject(), start) })
    and every start in at - 3..at {
      not appears_at(capture, separator(), start)
        and not appears_at(capture, raster_sequence(), start)
    }
}
