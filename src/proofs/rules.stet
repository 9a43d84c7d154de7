// Lemmas about the rules, for the scanner's proofs.
part of rules

// No block starts in bytes that have no raster sequence.
pub proof fn stays_outside_blocks(capture: [u8], from: Int, to: Int) {
  require from <= to, not is_in_block(capture, from), 0 <= from
  require every at in from..to { not appears_at(capture, raster_sequence(), at) }
  decreases to - from
  claim not is_in_block(capture, to)

  if from < to { stays_outside_blocks(capture, from, to - 1) }
}

// A block hides all that's in it, whatever that is, and nothing after it.
pub proof fn block_hides_its_bytes(capture: [u8], header: Int, to: Int) {
  require is_header(capture, header), header < to <= block_end(capture, header)
  decreases to - header
  claim last_block_end(capture, to) == block_end(capture, header)
  claim every at in header + 1..to { is_in_block(capture, at) }

  if header + 1 < to { block_hides_its_bytes(capture, header, to - 1) }
}

pub proof fn pages_add_up(capture: [u8], from: Int, middle: Int, to: Int) {
  require from <= middle <= to
  claim pages_between(capture, from, to)
    == pages_between(capture, from, middle) + pages_between(capture, middle, to)
}

// Where a window has no sequence, nor has the capture, unless it's cut off by the window's end.
pub proof fn print_data_in_window(capture: [u8], window: [u8], base: Int, from: Int, to: Int) {
  require appears_at(capture, window, base), 0 <= from
  require base + window.size == capture.size or to + 4 <= window.size
  require is_print_data(window, from, to)
  claim is_print_data(capture, base + from, base + to)

  // The window has room for each sequence, since the longest has five bytes.
  prove every at in base + from..base + to {
    not appears_at(capture, separator(), at)
      and not appears_at(capture, eject(), at)
      and not appears_at(capture, raster_sequence(), at)
  } by {
    // The same reason holds for all three, though the prover needs it only once.
    sequence_in_window(capture, window, base, separator(), at)
    sequence_in_window(capture, window, base, eject(), at)
    sequence_in_window(capture, window, base, raster_sequence(), at)
  }
}

proof fn sequence_in_window(capture: [u8], window: [u8], base: Int, sequence: [u8], at: Int) {
  require appears_at(capture, window, base), base <= at
  require base + window.size == capture.size or at + sequence.size <= base + window.size
  claim appears_at(capture, sequence, at) == appears_at(window, sequence, at - base)
}

// A header has the same length in a window as in the capture, unless it's cut off by the window's
// end.
pub proof fn length_in_window(capture: [u8], window: [u8], base: Int, header: Int) {
  require appears_at(capture, window, base), 0 <= header < window.size
  require base + window.size == capture.size or header + 8 <= window.size
  claim (window.be32(header + 4) else 0) == declared_length(capture, base + header)
}

// Bytes that are cut out between commands, and put where no block hides them, mean what they did.
pub proof fn copy_reads_the_same(capture: [u8], from: Int, other: [u8], to: Int, size: Int) {
  require 0 <= from, 0 <= size, from + size <= capture.size
  require appears_at(other, capture[from..from + size], to)
  require not is_in_block(capture, from), is_between_commands(capture, from + size)
  require not is_in_block(other, to), appears_at(other, separator(), to + size)
  claim not is_in_block(other, to + size)
  claim if has_no_separator(capture, from, from + size) { has_no_separator(other, to, to + size) }
  claim pages_between(other, to, to + size) == pages_between(capture, from, from + size)

  copy_starts_the_same(capture, from, other, to, size, size)
}

// The same, for the copy's first `count` bytes.
proof fn copy_starts_the_same(
  capture: [u8],
  from: Int,
  other: [u8],
  to: Int,
  size: Int,
  count: Int,
) {
  require 0 <= from, 0 <= count <= size, from + size <= capture.size
  require appears_at(other, capture[from..from + size], to)
  require not is_in_block(capture, from), is_between_commands(capture, from + size)
  require not is_in_block(other, to), appears_at(other, separator(), to + size)
  decreases count
  claim max(last_block_end(other, to + count) - to, count)
    == max(last_block_end(capture, from + count) - from, count)
  claim if has_no_separator(capture, from, from + count) { has_no_separator(other, to, to + count) }
  claim pages_between(other, to, to + count) == pages_between(capture, from, from + count)

  if count > 0 {
    spec at = count - 1
    copy_starts_the_same(capture, from, other, to, size, at)
    copy_has_the_same_sequences(capture, from, other, to, size, at)
    if is_header(capture, from + at) {
      if block_end(capture, from + at) > from + size {
        block_hides_its_bytes(capture, from + at, from + size)
      }
    }

    pages_add_up(capture, from, from + at, from + count)
    pages_add_up(other, to, to + at, to + count)
  }
}

proof fn copy_has_the_same_sequences(
  capture: [u8],
  from: Int,
  other: [u8],
  to: Int,
  size: Int,
  at: Int,
) {
  require 0 <= from, 0 <= at < size, from + size <= capture.size
  require appears_at(other, capture[from..from + size], to)
  require is_between_commands(capture, from + size), appears_at(other, separator(), to + size)
  claim appears_at(other, separator(), to + at) == appears_at(capture, separator(), from + at)
  claim appears_at(other, eject(), to + at) == appears_at(capture, eject(), from + at)
  claim appears_at(other, raster_sequence(), to + at)
    == appears_at(capture, raster_sequence(), from + at)
}

// A separator or an eject is passed over whole.
pub proof fn separator_stands_alone(capture: [u8], at: Int) {
  require is_separator(capture, at)
  claim is_between_commands(capture, at), not is_in_block(capture, at + 4)
  claim pages_between(capture, at, at + 4) == 0
}

pub proof fn eject_stands_alone(capture: [u8], at: Int) {
  require is_eject(capture, at)
  claim is_between_commands(capture, at + 5), has_no_separator(capture, at, at + 5)
  claim pages_between(capture, at, at + 5) == 1
}
