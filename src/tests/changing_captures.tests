// A capture that changes while it's being read.
import file_details
import io
import server/scenarios { CommandResult, read_file, run_command, write_file }
import ../main { with_capture, with_old_reprint }
import ../samples { capture_to_pick_from, eject, first_job, old_reprint, separator, simple_capture }
import ./interruptions { Sweep, interrupt_anywhere, interrupt_the_copy }
import ./machine { metadata_at, on_machine }

// Writes over the start of the capture, and may then put its time back, as `cp -p` does.
fn overwrite_capture(bytes: [u8], keeps_time: Bool) {
  on_machine(() => {
    file = io.open_to_write("capture")
    metadata = file_details.metadata_of(file)
    file.write_at(0, bytes)
    if keeps_time { file_details.set_metadata(file, modified: metadata.modified) }
  })
}

// Changes the capture and neither of its times, as a write through a memory mapping may, or the
// rest of a long write that began before the run.
fn change_capture_silently(bytes: [u8]) {
  scenarios.main_host().edit_disk(disk => { disk.files["capture"] = copy bytes })
}

// All that a run gives the operator. The files are the ones that its table names.
data Outcome { run: CommandResult, files: List<List<u8>?> }

fn split_into(folder: Str) -> Outcome {
  run = run_command("capture {folder}")
  expect run.exit_code != 2 or run.stderr.contains("changed")  // Nothing else is wrong with it.
  names = run.stdout.words().filter(word => word.ends_with(".prn"))
  Outcome { run, files: names.map(name => scenarios.read_file_bytes("{folder}/{name}")) }
}

fn reprint_into(text: Str, file: Str) -> Outcome {
  run = run_command("--reprint {text} capture {file}")
  Outcome { run, files: [scenarios.read_file_bytes(file)] }
}

// Calls `run` again and again, and changes the capture before each of its file operations in turn.
// Each call has to give what it would for one version of the capture, or refuse and save nothing.
// `run` is given a new name to save to.
fn expect_one_version(before: [u8], after: [u8], is_silent: Bool, run: fn(Str) -> Outcome) {
  write_file("capture", after)
  outcome_after = run("after")
  write_file("capture", before)
  outcome_before = run("before")

  var sweep = Sweep.new(), refusals = 0
  loop {
    write_file("capture", before)
    target = sweep.target()
    (outcome, change) = sweep.interrupt(
      () => run(target),
      _ => {
        if is_silent { change_capture_silently(after) } else { write_file("capture", after) }
      },
    )

    if outcome.run.stderr.contains("changed") {
      expect change is not none and outcome.run.exit_code == 2 and outcome.run.stdout == ""
      expect metadata_at("./{target}") is none
      refusals += 1
    } else {
      expect outcome == outcome_before or outcome == outcome_after
    }

    if change is none { break }
  }

  expect (refusals > 0) == (before != after or not is_silent)
}

test "a capture that changes during a run is split as it was, as it is, or not at all"
    with scenarios {
  with_capture(concat(["old", separator]), () => {
    changed = each(concat([separator]), concat(["much longer", separator]))
    (run, _) = interrupt_anywhere("capture jobs", () => write_file("capture", changed))
    job = scenarios.read_file_bytes("jobs/job-0001.prn")
    if run.exit_code == 0 {
      expect job == concat(["old", separator]) or job == changed
    } else {
      expect run.exit_code == 2 and run.stdout == "" and job is none
      expect run.stderr.contains("changed")
    }

    expect read_file("jobs/remainder.prn") is none
  })
}

type KeptTimes = neither | modified | both

test "a capture that changes but keeps its size is never cut at the old offsets" with scenarios {
  old_files = [concat(["old", separator]), concat(["more", eject])]
  new_files = [concat([separator]), concat([eject, "changed"])]
  with_capture(old_files[0] + old_files[1], () => {
    // A change to a capture that was only just written may fall in the same tick of the disk's
    // clock.
    (age, kept): (Duration, KeptTimes) =
      each((0s, :neither), (1h, :neither), (1h, :modified), (0s, :both))
    scenarios.wait(age)
    (run, change) = interrupt_anywhere("capture jobs", () => match kept {
      :both => change_capture_silently(new_files[0] + new_files[1])
      else => overwrite_capture(new_files[0] + new_files[1], keeps_time: kept is :modified)
    })

    saved = ["jobs/job-0001.prn", "jobs/remainder.prn"].filter_map(
      name => scenarios.read_file_bytes(name)
    )
    if run.exit_code == 0 {
      expect saved == old_files or saved == new_files
    } else {
      expect change is not none and saved.is_empty()
      expect run.exit_code == 2 and run.stdout == "" and run.stderr.contains("changed")
    }
  })
}

// The checksum can't show a change that has been undone, so this one rests on the times alone.
test "a capture that's written again during the copy is refused, even with the same bytes"
    with scenarios {
  with_capture(simple_capture, () => {
    keeps_time = each(false, true)
    (run, _) = interrupt_the_copy(_ => overwrite_capture(simple_capture, keeps_time))
    expect run.exit_code == 2 and run.stderr.contains("changed")
  })
}

// Each takes nine bytes, so one can replace another without changing the capture's size.
table Segment | bytes: Str {
  text        | "some text"
  other_text  | "same size"
  page        | "text\u{1b}PAGE"
  early_end   | "\u{1b}ENDbegin"
  late_end    | "\u{1b}PAGE\u{1b}END"
  image       | "\u{1b}IMG\0\0\0\u{1}a"
  other_image | "\u{1b}IMG\0\0\0\u{1}b"
  long_image  | "\u{1b}IMG\0\0\0\na"  // It takes in the next segment, or runs past the end.
}

// What each segment of a capture is before a change, and after it.
type Rewrite = List<(Segment, Segment)> where it.size <= 4

test "whatever changes and whenever, a run splits one version of the capture or refuses" (
  rewrite: Rewrite,
) with scenarios {
  before = concat(rewrite.map(pair => pair.0.bytes.bytes))
  after = concat(rewrite.map(pair => pair.1.bytes.bytes))
  with_capture(before, () => expect_one_version(before, after, is_silent: true, split_into))
}

test "--list refuses a capture that changes" with scenarios {
  before = concat(["old", eject, separator])
  (after, is_silent) = each(
    (concat([separator, "new", eject]), true),
    (concat([before, separator]), true),
    (concat([separator]), true),
    (concat([before]), false),
  )

  with_capture(before, () => expect_one_version(before, after, is_silent, _ => {
    Outcome { run: run_command("--list capture"), files: [] }
  }))
}

test "a reprint is of one version of a changing capture, or is refused" with scenarios {
  before = concat(["a", eject, "b", eject, separator, "two", separator])
  (after, is_silent) = each(
    (concat([eject, "ab", eject, separator, "two", separator]), true),      // A page moves.
    (concat(["a", eject, "x", eject, separator, "two", separator]), true),  // Its bytes change.
    (concat(["a", eject, "b", eject, separator, "new", separator]), true),  // Another job's do.
    (concat(["a", eject, "bnopage", separator, "to", separator]), true),    // It's gone.
    (concat([before, separator]), true),
    (concat([separator]), true),
    (concat([before]), false),
  )

  with_capture(before, () => {
    expect_one_version(before, after, is_silent, file => reprint_into("1:2", file))
  })
}

test "a capture that changes during the run leaves the old FILE" with scenarios {
  with_old_reprint(() => {
    (run, _) = interrupt_anywhere(
      "--reprint 1 --replace capture again",
      () => write_file("capture", concat([capture_to_pick_from, separator])),
    )

    if run.exit_code == 0 {
      expect scenarios.read_file_bytes("again") == first_job
    } else {
      expect run.exit_code == 2 and run.stdout == "" and run.stderr.contains("changed")
      expect scenarios.read_file_bytes("again") == old_reprint
    }
  })
}
