// These tests run the real main on a simulated machine.
import server/scenarios { CommandResult, run_command, write_file }
import ./samples { eject, separator }

// Runs a test's commands on a machine that has these bytes in the file "capture".
fn with_capture(capture: [u8], scene: fn()) {
  scenarios.run(main, autostart: false, () => {
    write_file("capture", capture)
    scene()
  })
}

test "lists the jobs and the remainder" with scenarios {
  with_capture(concat(["one", eject, separator, "two"]), () => {
    expect run_command("capture") == CommandResult { stdout: "job 0 12 1\nremainder 12 3 0\n" }
  })
}

test "a missing capture is an error" with scenarios {
  with_capture("", () => {
    expect run_command("x")
      == CommandResult { exit_code: 2, stderr: "splitjobs: \"x\": no such file or folder\n" }
  })
}
