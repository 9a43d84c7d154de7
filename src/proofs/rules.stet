// Lemmas about the rules, for the scanner's proofs.
part of rules

// No block starts in bytes that have no raster sequence.
pub proof fn stays_outside_blocks(capture: [u8], from: Int, to: Int) {
  require from <= to, not is_in_block(capture, from), 0 <= from
  require every at in from..to { not appears_at(capture, raster_sequence(), at) }
  decreases to - from
  claim not is_in_block(capture, to)

  if from < to { stays_outside_blocks(capture, from, to - 1) }
}

// A block hides all that's in it, whatever that is, and nothing after it.
pub proof fn block_hides_its_bytes(capture: [u8], header: Int, to: Int) {
  require is_header(capture, header), header < to <= block_end(capture, header)
  decreases to - header
  claim last_block_end(capture, to) == block_end(capture, header)
  claim every at in header + 1..to { is_in_block(capture, at) }

  if header + 1 < to { block_hides_its_bytes(capture, header, to - 1) }
}

pub proof fn pages_add_up(capture: [u8], from: Int, middle: Int, to: Int) {
  require from <= middle <= to
  claim pages_between(capture, from, to)
    == pages_between(capture, from, middle) + pages_between(capture, middle, to)
}

// Where a window has no sequence, nor has the capture, unless it's cut off by the window's end.
pub proof fn print_data_in_window(capture: [u8], window: [u8], base: Int, from: Int, to: Int) {
  require appears_at(capture, window, base), 0 <= from
  require base + window.size == capture.size or to + 4 <= window.size
  require is_print_data(window, from, to)
  claim is_print_data(capture, base + from, base + to)

  // The window has room for each sequence, since the longest has five bytes.
  prove every at in base + from..base + to {
    not appears_at(capture, separator(), at)
      and not appears_at(capture, eject(), at)
      and not appears_at(capture, raster_sequence(), at)
  } by {
    sequence_in_window(capture, window, base, separator(), at)
    sequence_in_window(capture, window, base, eject(), at)
    sequence_in_window(capture, window, base, raster_sequence(), at)
  }
}

proof fn sequence_in_window(capture: [u8], window: [u8], base: Int, sequence: [u8], at: Int) {
  require appears_at(capture, window, base), base <= at
  require base + window.size == capture.size or at + sequence.size <= base + window.size
  claim appears_at(capture, sequence, at) == appears_at(window, sequence, at - base)
}

// A header has the same length in a window as in the capture, unless it's cut off by the window's
// end.
pub proof fn length_in_window(capture: [u8], window: [u8], base: Int, header: Int) {
  require appears_at(capture, window, base), 0 <= header < window.size
  require base + window.size == capture.size or header + 8 <= window.size
  claim (window.be32(header + 4) else 0) == declared_length(capture, base + header)
}
