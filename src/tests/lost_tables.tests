// Runs whose table can't be printed, as after `| head`.
import server/scenarios { read_file, start_command }
import ../main { with_capture }
import ../samples { raster_header, separator }

test "damage is still reported when the table can't be printed" with scenarios {
  with_capture(raster_header(1), () => {
    process = start_command("capture jobs")
    process.close_output()
    expect process.wait_for_exit(1m) == 3
    expect process.stderr().contains("the raster header at offset 0 declares 1 byte,")
    expect scenarios.read_file_bytes("jobs/remainder.prn") == raster_header(1)
  })
}

test "a listing that can't be printed still reports damage" with scenarios {
  with_capture(raster_header(1), () => {
    process = start_command("--list capture")
    process.close_output()
    expect process.wait_for_exit(1m) == 3
    expect process.stderr().contains("the raster header at offset 0 declares 1 byte,")
    expect process.stderr().contains("the capture was read, but the table is incomplete")
  })
}

test "a reprint is kept when only its table is lost" with scenarios {
  with_capture(concat([separator, raster_header(1)]), () => {
    process = start_command("--reprint 1 capture again")
    process.close_output()
    expect process.wait_for_exit(1m) == 3
    expect process.stderr().contains("the raster header at offset 4 declares 1 byte,")
    expect read_file("again") == separator
  })
}
