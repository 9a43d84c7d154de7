// These tests run the real main on a simulated machine.
import server/scenarios { CommandResult, run_command, write_file }
import ./samples { eject, raster_header, separator }

// Runs a test's commands on a machine that has these bytes in the file "capture".
fn with_capture(capture: [u8], scene: fn()) {
  scenarios.run(main, autostart: false, () => {
    write_file("capture", capture)
    scene()
  })
}

test "lists the jobs and the remainder" with scenarios {
  with_capture(concat(["one", eject, separator, "two"]), () => {
    expect run_command("capture") == CommandResult { stdout: "job 0 12 1\nremainder 12 3 0\n" }
  })
}

test "a raster that runs past the end is reported with its offset" with scenarios {
  with_capture(concat([separator, "a", raster_header(100), eject, separator]), () => {
    expect run_command("capture") == CommandResult {
      exit_code: 1,
      stdout: "job 0 4 0\nremainder 4 18 0\n",
      stderr: "splitjobs: the raster header at offset 5 declares 100 bytes, but the capture ends after 9\n",
    }
  })
}

test "a raster header that's cut off is reported with its offset" with scenarios {
  with_capture(concat(["ab", raster_header(100)[..6]]), () => {
    expect run_command("capture") == CommandResult {
      exit_code: 1,
      stdout: "remainder 0 8 0\n",
      stderr: "splitjobs: the capture ends inside the raster header at offset 2\n",
    }
  })
}

test "a missing capture is an error" with scenarios {
  with_capture("", () => {
    expect run_command("x")
      == CommandResult { exit_code: 2, stderr: "splitjobs: \"x\": no such file or folder\n" }
  })
}
