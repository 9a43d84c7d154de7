// Starts the real main on a simulated machine, which only main's own test module can do. The tests
// are in tests/, a file for each subject. Their captures are in samples.tests, and their other
// helpers in tests/machine.tests and tests/interruptions.tests.
import server/scenarios { write_file }
import ./samples { capture_to_pick_from, old_reprint }

// Runs a test's commands on a machine that has these bytes in the file "capture".
pub fn with_capture(capture: [u8], scene: fn()) {
  scenarios.run(main, autostart: false, () => {
    write_file("capture", capture)
    scene()
  })
}

// Runs a test's commands on a machine that has `capture_to_pick_from` in "capture", and a reprint
// in "again".
pub fn with_old_reprint(scene: fn()) {
  with_capture(capture_to_pick_from, () => {
    write_file("again", old_reprint)
    scene()
  })
}
