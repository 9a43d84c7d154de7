// What a run leaves after a kill, a power cut or a failing disk.
import file_details
import io
import server/scenarios { run_command, write_file }
import ../main { with_capture, with_old_reprint }
import ../samples { capture_to_pick_from, first_job, old_reprint, simple_capture }
import ./machine { Saver, on_machine }

test "whatever fails, the folder is whole or isn't there" with scenarios {
  with_capture(simple_capture, () => scenarios.check_all_or_nothing("capture jobs"))
}

test "whatever fails, an empty FOLDER stays empty or is whole, and a second run fills it"
    with scenarios {
  with_capture(simple_capture, () => {
    on_machine(() => io.make_folders("jobs"))
    scenarios.check_all_or_nothing("capture jobs")
  })
}

test "whatever fails, a reprint is whole or isn't there" with scenarios {
  with_capture(
    capture_to_pick_from,
    () => scenarios.check_all_or_nothing("--reprint 2:2-,1 capture again"),
  )
}

test "whatever fails, FILE is the whole old file or the whole new reprint" with scenarios {
  with_old_reprint(() => scenarios.check_all_or_nothing("--reprint 2:2-,1 --replace capture again"))
}

test "whatever fails in a drop folder, FILE is the whole old file or the whole new reprint"
    with scenarios {
  with_capture(capture_to_pick_from, () => {
    options = each("", "--replace ")
    on_machine(() => {
      io.make_folders("outbox")
      if options != "" { io.save("outbox/again", old_reprint) }
      file_details.chmod("outbox", 0o1333)
    })

    expect run_command("--reprint 1 capture outbox/first").exit_code == 0

    // No program can sync a drop folder, so a power cut may undo a save that's finished.
    // whole_file.tests has what holds after one.
    command = "--reprint 2:2-,1 {options}capture outbox/again"
    scenarios.check_all_or_nothing(command, except: [:power_loss], second_run_lasts: false)
  })
}

test "whichever call fails, exit code 2 means that nothing was saved, or says that it may have been"
    with scenarios {
  with_capture(simple_capture, () => {
    saver = each(Saver.all)
    if saver is :with_replace { write_file("out", "old") }
    before = scenarios.read_file_bytes("out{saver.job}")

    // One call fails, or it and those that follow.
    failing_call = each(0..=200)
    failures = [failing_call] + List.filled(each(0, 50), 0)
    scenarios.main_host().edit_disk(disk => { disk.failing_calls = copy failures })
    run = run_command("{saver.command} out")
    unused = scenarios.main_host().edit_disk(disk => replace(edit disk.failing_calls, []))
    if failing_call == 200 { expect unused.size == failures.size }  // So no call was left out.

    after = scenarios.read_file_bytes("out{saver.job}")
    if run.exit_code == 0 {
      expect after == first_job
    } else {
      expect run.exit_code == 2 and run.stdout == ""
      if after != before {
        expect after == first_job
        expect run.stderr.ends_with(
          if before is none {
            "so it may have been saved\n"
          } else {
            "the old file or the new one\n"
          }
        )
      }
    }
  })
}
