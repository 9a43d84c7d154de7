fn empty_jobs(count: Size) -> List<Piece> {
  List.filled_by(count, i => Piece { kind: :job, start: 4 * i, end: 4 * i + 4, pages: 0 })
}

test "the names are distinct, and sort in the capture's order" {
  count = each(1, 9_999, 10_000)
  pieces =
    empty_jobs(count) + [Piece { kind: :remainder, start: 4 * count, end: 4 * count + 1, pages: 0 }]
  for index in 1..pieces.size {
    expect file_name(pieces, index - 1) < file_name(pieces, index)
  }
}
