fn empty_jobs(count: Size) -> List<Piece> {
  List.filled_by(count, i => Piece { kind: :job, start: 4 * i, end: 4 * i + 4, pages: 0 })
}

fn jobs_and_remainder(count: Size) -> List<Piece> {
  empty_jobs(count) + [Piece { kind: :remainder, start: 4 * count, end: 4 * count + 1, pages: 0 }]
}

test "the names are distinct, and sort in the capture's order" {
  pieces = jobs_and_remainder(each(1, 9_999, 10_000))
  for index in 1..pieces.size {
    expect file_name(pieces, index - 1) < file_name(pieces, index)
  }
}

test "job numbers have four digits, or all have more if the table has over 9,999 rows" {
  (count, first, last) = each(
    (1, "job-0001.prn", "job-0001.prn"),
    (999, "job-0001.prn", "job-0999.prn"),
    (9_999, "job-0001.prn", "job-9999.prn"),
    (10_000, "job-00001.prn", "job-10000.prn"),
    (99_999, "job-00001.prn", "job-99999.prn"),
    (100_000, "job-000001.prn", "job-100000.prn"),
  )

  jobs = empty_jobs(count)
  expect file_name(jobs, 0) == first and file_name(jobs, count - 1) == last
}

test "the remainder counts as a row" {
  (count, last_job) = each((9_998, "job-9998.prn"), (9_999, "job-09999.prn"))
  pieces = jobs_and_remainder(count)
  expect file_name(pieces, count - 1) == last_job and file_name(pieces, count) == "remainder.prn"
}
