// Lemmas about the files' bytes and names.
part of job_files

proof fn copies_join_up(files: [List<u8>], pieces: [Piece], contents: [u8], end: Int) {
  require are_copies(files, pieces, contents), scanner.covers(pieces, end)
  claim joined(files) == contents[..end]

  if pieces.last() is some(last) {
    copies_join_up(files[..files.size - 1], pieces[..pieces.size - 1], contents, last.start)
  }
}

proof fn digits_never_shrink(small: Int, large: Int) {
  require 0 <= small <= large
  decreases large
  claim signed_decimal(small).size <= signed_decimal(large).size

  if small >= 10 { digits_never_shrink(small / 10, large / 10) }
}

// Rows of digits that are equally long are in the same order as bytes as they are as numbers.
proof fn digits_sort_by_value(a: [u8], b: [u8]) {
  require a.size == b.size,
    every digit in a { '0' <= digit <= '9' },
    every digit in b { '0' <= digit <= '9' }
  decreases a.size
  claim (value_of_digits(a, 10) < value_of_digits(b, 10)) == (big_endian(a) < big_endian(b))
  claim (value_of_digits(a, 10) == value_of_digits(b, 10)) == (big_endian(a) == big_endian(b))

  if a.size > 0 { digits_sort_by_value(a[..a.size - 1], b[..b.size - 1]) }
}

proof fn job_names_sort(small: Int, large: Int, width: Int) {
  require 0 <= small < large <= Size.largest(), signed_decimal(large).size <= width
  claim job_name(small, width).less(job_name(large, width))

  spec a = zero_padded(small, width)
  spec b = zero_padded(large, width)
  digits_never_shrink(small, large)
  number_reads_back(small, width)
  number_reads_back(large, width)
  digits_sort_by_value(a, b)
  big_endian_order(a, b)
}
