import system { FakeDisk }

// A whole run can't be paused twice, to make a change and then undo it, so this tests the copy
// alone.
test "bytes that aren't the ones that were checked are refused as they're copied"
    with Fs, Disk, FileInfo, FileControl = FakeDisk.new() {
  Fs.write_file("capture", "one{separator}two{separator}")
  capture = io.open("capture")
  layout = captures.scan_file(capture, 14)
  rows = locate(capture, 14, picks.select(picks.parse("2,1"), layout.pieces))
  checksums = changes.checksums_before(capture, [7, 14, 0, 7])
  _ = copy_rows(capture, rows, checksums, _ => {})

  io.open_to_write("capture").write_at(each(0..14), "x")
  expect copy_rows(capture, rows, checksums, _ => {}) fails io.Error { reason: :changed, .. }
}
