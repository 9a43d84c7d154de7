// Two runs that save to the same name at once.
import server/scenarios { run_command, write_file }
import ../main { with_capture, with_old_reprint }
import ../samples { capture_to_pick_from, first_job, separator, simple_capture }
import ./interruptions { interrupt_anywhere }
import ./machine { files_on_disk }

test "two runs into one folder act as if one ran after the other" with scenarios {
  with_capture(simple_capture, () => {
    write_file("other", concat(["other", separator]))
    scenarios.check_concurrent("capture jobs", "other jobs", busy: ["busy"])
  })
}

test "two reprints to one file act as if one ran after the other" with scenarios {
  with_capture(capture_to_pick_from, () => {
    scenarios.check_concurrent("--reprint 1 capture again", "--reprint 2:2 capture again", busy: [
      "busy",
    ])
  })
}

test "two runs that replace one file act as if one ran after the other" with scenarios {
  with_old_reprint(
    () => scenarios.check_concurrent(
      "--reprint 1 --replace capture again",
      "--reprint 2:2 {each("--replace ", "")}capture again",
    )
  )
}

test "of two runs that find no FILE, at least one makes it, and it's whole" with scenarios {
  with_capture(capture_to_pick_from, () => {
    (first, second) = interrupt_anywhere(
      "--reprint 1 --replace capture again",
      () => run_command("--reprint 3 --replace capture again"),
    )

    file = scenarios.read_file_bytes("again")
    expect (first.exit_code == 0 and file == first_job)
      or (second?.exit_code == 0 and file == concat([separator]))
    expect files_on_disk().sorted() == ["again", "capture"]
  })
}
