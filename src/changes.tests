const noon = Moment.from_seconds(1_800_014_400)

test "only a capture that was just written is waited for, and for no more than a tick" {
  written = noon + 1ms
  expect time_to_settle(FileTime.of(written), written) == 20ms
  expect time_to_settle(FileTime.of(written), written + 15ms) == 5ms
  expect time_to_settle(FileTime.of(written), written + 20ms) == 0s
  expect time_to_settle(FileTime.of(written + 1000h), written) == 20ms
}

test "a disk that keeps only whole seconds is given longer" {
  expect time_to_settle(FileTime.of(noon), noon + 1s) == 1020ms
  expect time_to_settle(FileTime.of(noon), noon + 3s) == 0s
}

test "a disk may hold any time" {
  expect time_to_settle(FileTime.from_seconds(Int.max_value(), 1), noon) == 20ms
  expect time_to_settle(FileTime.from_seconds(Int.min_value(), 1), noon) == 0s
}
