// These tests run the real main on a simulated machine.
import file_details
import io
import system
import server/scenarios { CommandResult, read_file, run_command, start_command, write_file }
import ./samples {
  Jobs, capture_to_pick_from, eject, first_job, old_reprint, raster, raster_header, separator,
  simple_capture,
}
import ./tests/interruptions {
  Sweep, interrupt_anywhere, interrupt_the_copy, kill_anywhere, leave_unfinished_split,
}
import ./tests/machine { body_of, files_on_disk, lines, metadata_at, on_machine }

// Runs a test's commands on a machine that has these bytes in the file "capture".
fn with_capture(capture: [u8], scene: fn()) {
  scenarios.run(main, autostart: false, () => {
    write_file("capture", capture)
    scene()
  })
}

test "writes each job and the remainder to a file, and prints the table" with scenarios {
  first = concat(["one", eject, separator])
  second = concat([raster(concat([separator, eject])), eject, eject, separator])
  with_capture(concat([first, second, "thr"]), () => {
    expect run_command("capture jobs") == CommandResult {
      stdout: lines([
        "file           offset  bytes  pages",
        "job-0001.prn        0     12      1",
        "job-0002.prn       12     31      2",
        "remainder.prn      43      3      0",
      ]),
    }

    expect scenarios.read_file_bytes("jobs/job-0001.prn") == first
    expect scenarios.read_file_bytes("jobs/job-0002.prn") == second
    expect read_file("jobs/remainder.prn") == "thr"
  })
}

test "a capture that ends with a separator has no remainder" with scenarios {
  with_capture(separator, () => {
    expect run_command("capture jobs") == CommandResult {
      stdout: lines(["file          offset  bytes  pages", "job-0001.prn       0      4      0"]),
    }

    expect read_file("jobs/remainder.prn") is none
  })
}

test "an empty capture gives an empty table" with scenarios {
  with_capture("", () => {
    expect run_command("capture jobs") == CommandResult { stdout: "file  offset  bytes  pages\n" }
  })
}

test "a raster that runs past the end is reported with its offset" with scenarios {
  damaged = concat(["a", raster_header(100), eject, separator])
  with_capture(concat([separator, damaged]), () => {
    expect run_command("capture jobs") == CommandResult {
      exit_code: 1,
      stdout: lines([
        "file           offset  bytes  pages",
        "job-0001.prn        0      4      0",
        "remainder.prn       4     18      0",
      ]),
      stderr: "splitjobs: the raster header at offset 5 declares 100 bytes, but the capture ends after 9\n",
    }

    expect scenarios.read_file_bytes("jobs/remainder.prn") == damaged
  })
}

test "a raster header that's cut off is reported with its offset" with scenarios {
  with_capture(concat(["ab", raster_header(100)[..6]]), () => {
    expect run_command("capture jobs") == CommandResult {
      exit_code: 1,
      stdout: lines(["file           offset  bytes  pages", "remainder.prn       0      8      0"]),
      stderr: "splitjobs: the capture ends inside the raster header at offset 2\n",
    }
  })
}

test "a missing capture is an error" with scenarios {
  with_capture("", () => {
    expect run_command("x jobs")
      == CommandResult { exit_code: 2, stderr: "splitjobs: \"x\": no such file or folder\n" }
  })
}

test "a folder that's given as the capture is called a folder" with scenarios {
  with_capture("", () => {
    write_file("jobs/job-0001.prn", "earlier")
    expect run_command("jobs capture")
      == CommandResult { exit_code: 2, stderr: "splitjobs: \"jobs\": it's a folder\n" }
  })
}

test "damage is still reported when the table can't be printed" with scenarios {
  with_capture(raster_header(1), () => {
    process = start_command("capture jobs")
    process.close_output()
    expect process.wait_for_exit(1m) == 3
    expect process.stderr().contains("the raster header at offset 0 declares 1 byte,")
    expect scenarios.read_file_bytes("jobs/remainder.prn") == raster_header(1)
  })
}

test "an earlier run's files and the capture are never replaced" with scenarios {
  with_capture(simple_capture, () => {
    write_file("jobs/job-0001.prn", "earlier")
    taken = each("jobs", "capture")
    expect run_command("capture {taken}")
      == CommandResult { exit_code: 2, stderr: "splitjobs: \"{taken}\": it already exists\n" }
    expect read_file("jobs/job-0001.prn") == "earlier"
    expect read_file("jobs/job-0002.prn") is none
    expect scenarios.read_file_bytes("capture") == simple_capture
  })
}

test "a job that a killed run left behind isn't removed by the run that splits it" with scenarios {
  with_capture(simple_capture, () => {
    tree = leave_unfinished_split(last_file: "job-0002.prn")
    job = "{tree}/job-0001.prn"
    expect job.starts_with(".partial-tree-of-jobs/")
    expect run_command("{job} jobs") == CommandResult {
      exit_code: 2,
      stderr: "splitjobs: the capture is among an unfinished run's files, so move it elsewhere first\n",
    }

    expect scenarios.read_file_bytes(job) == first_job
  })
}

test "whichever file is the capture, and however it's named, a run leaves it as it was"
    with scenarios {
  with_capture(simple_capture, () => {
    kill_anywhere("capture jobs")
    file = each(files_on_disk())
    bytes = scenarios.read_file_bytes(file) else panic("it was just listed")
    on_machine(() => file_details.make_symlink(system.any_path(file), "link"))

    _ = run_command("{each(file, "link")} jobs")
    expect scenarios.read_file_bytes(file) == bytes
  })
}

test "whatever fails, the folder is whole or isn't there" with scenarios {
  with_capture(simple_capture, () => scenarios.check_all_or_nothing("capture jobs"))
}

test "two runs into one folder act as if one ran after the other" with scenarios {
  with_capture(simple_capture, () => {
    write_file("other", concat(["other", separator]))
    scenarios.check_concurrent("capture jobs", "other jobs", busy: ["busy"])
  })
}

test "a capture that changes during a run is split as it was, as it is, or not at all"
    with scenarios {
  with_capture(concat(["old", separator]), () => {
    changed = each(concat([separator]), concat(["much longer", separator]))
    (run, _) = interrupt_anywhere("capture jobs", () => write_file("capture", changed))
    job = scenarios.read_file_bytes("jobs/job-0001.prn")
    if run.exit_code == 0 {
      expect job == concat(["old", separator]) or job == changed
    } else {
      expect run.exit_code == 2 and run.stdout == "" and job is none
      expect run.stderr.contains("changed")
    }

    expect read_file("jobs/remainder.prn") is none
  })
}

// Writes over the start of the capture, and may then put its time back, as `cp -p` does.
fn overwrite_capture(bytes: [u8], keeps_time: Bool) {
  on_machine(() => {
    file = io.open_to_write("capture")
    metadata = file_details.metadata_of(file)
    file.write_at(0, bytes)
    if keeps_time { file_details.set_metadata(file, modified: metadata.modified) }
  })
}

// Changes the capture and neither of its times, as a write through a memory mapping may, or the
// rest of a long write that began before the run.
fn change_capture_silently(bytes: [u8]) {
  scenarios.main_host().edit_disk(disk => { disk.files["capture"] = copy bytes })
}

type KeptTimes = neither | modified | both

test "a capture that changes but keeps its size is never cut at the old offsets" with scenarios {
  old_files = [concat(["old", separator]), concat(["more", eject])]
  new_files = [concat([separator]), concat([eject, "changed"])]
  with_capture(old_files[0] + old_files[1], () => {
    // A change to a capture that was only just written may fall in the same tick of the disk's
    // clock.
    (age, kept): (Duration, KeptTimes) =
      each((0s, :neither), (1h, :neither), (1h, :modified), (0s, :both))
    scenarios.wait(age)
    (run, change) = interrupt_anywhere("capture jobs", () => match kept {
      :both => change_capture_silently(new_files[0] + new_files[1])
      else => overwrite_capture(new_files[0] + new_files[1], keeps_time: kept is :modified)
    })

    saved = ["jobs/job-0001.prn", "jobs/remainder.prn"].filter_map(
      name => scenarios.read_file_bytes(name)
    )
    if run.exit_code == 0 {
      expect saved == old_files or saved == new_files
    } else {
      expect change is not none and saved.is_empty()
      expect run.exit_code == 2 and run.stdout == "" and run.stderr.contains("changed")
    }
  })
}

// The checksum can't show a change that has been undone, so this one rests on the times alone.
test "a capture that's written again during the copy is refused, even with the same bytes"
    with scenarios {
  with_capture(simple_capture, () => {
    keeps_time = each(false, true)
    (run, _) = interrupt_the_copy(_ => overwrite_capture(simple_capture, keeps_time))
    expect run.exit_code == 2 and run.stderr.contains("changed")
  })
}

// Each takes nine bytes, so one can replace another without changing the capture's size.
table Segment | bytes: Str {
  text        | "some text"
  other_text  | "same size"
  page        | "text\u{1b}PAGE"
  early_end   | "\u{1b}ENDbegin"
  late_end    | "\u{1b}PAGE\u{1b}END"
  image       | "\u{1b}IMG\0\0\0\u{1}a"
  other_image | "\u{1b}IMG\0\0\0\u{1}b"
  long_image  | "\u{1b}IMG\0\0\0\na"  // It takes in the next segment, or runs past the end.
}

// What each segment of a capture is before a change, and after it.
type Rewrite = List<(Segment, Segment)> where it.size <= 4

// All that a run gives the operator. The files are the ones that its table names.
data Outcome { run: CommandResult, files: List<List<u8>?> }

fn split_into(folder: Str) -> Outcome {
  run = run_command("capture {folder}")
  expect run.exit_code != 2 or run.stderr.contains("changed")  // Nothing else is wrong with it.
  names = run.stdout.words().filter(word => word.ends_with(".prn"))
  Outcome { run, files: names.map(name => scenarios.read_file_bytes("{folder}/{name}")) }
}

test "whatever changes and whenever, a run splits one version of the capture or refuses" (
  rewrite: Rewrite,
) with scenarios {
  before = concat(rewrite.map(pair => pair.0.bytes.bytes))
  after = concat(rewrite.map(pair => pair.1.bytes.bytes))
  with_capture(before, () => expect_one_version(before, after, is_silent: true, split_into))
}

// What follows a capture's last job.
type Ending = nothing | pages(u8) | short_image(pages: u8, missing: u8)

// The proofs stop where the bytes are handed to the library and the numbers to the table, so this
// looks at what comes out of both. The test knows the answer because it wrote the capture.
test "the files, the table and the message are what was sent" (jobs: Jobs, ending: Ending)
    with scenarios {
  var files = List<(Text, List<u8>, Int)>()
  for index, images in jobs {
    pages = images.flat_map(image => concat([raster(concat([separator, image, eject])), eject]))
    files.push(("job-000{index + 1}.prn", concat([pages, separator]), images.size))
  }

  var stderr = ""
  match ending {
    :nothing => {}
    :pages(count) => files.push(("remainder.prn", concat([eject.repeat(count), "x"]), Int(count)))
    :short_image(count, missing) => {
      offset = files.sum(file => file.1.size) + eject.size * count
      declared = u32(missing) + 10
      bytes = concat([eject.repeat(count), raster_header(declared), eject, separator])
      files.push(("remainder.prn", bytes, Int(count)))
      stderr = "splitjobs: the raster header at offset {offset} declares {declared} bytes, but the capture ends after 9\n"
    }
  }

  with_capture(files.flat_map(file => file.1), () => {
    listed = run_command("--list capture")
    expect files_on_disk() == ["capture"]

    run = run_command("capture jobs")
    expect listed == run
    expect run.stderr == stderr and run.exit_code == if stderr == "" { 0 } else { 1 }

    rows = body_of(run.stdout)
    expect rows.size == files.size
    var offset = 0
    for index, (name, bytes, pages) in files {
      expect rows[index] == "{name} {offset} {bytes.size} {pages}"
      expect scenarios.read_file_bytes("jobs/{name}") == bytes
      offset += bytes.size
    }
  })
}

test "--list prints the table and writes no file" with scenarios {
  with_capture(capture_to_pick_from, () => {
    expect run_command("--list capture") == CommandResult {
      stdout: lines([
        "file           offset  bytes  pages",
        "job-0001.prn        0     12      1",
        "job-0002.prn       12     43      3",
        "job-0003.prn       55      4      0",
        "remainder.prn      59      8      1",
      ]),
    }

    expect files_on_disk() == ["capture"]
  })
}

const misplaced_replace = "--replace goes only with --reprint, and not with --list or a FOLDER"

test "each form takes its own arguments" with scenarios {
  (arguments, message) = each(
    ("capture", "too few arguments for CAPTURE FOLDER: expected 2"),
    ("--list capture jobs", "too many arguments for --list CAPTURE: expected 1"),
    ("--reprint 1 capture", "too few arguments for CAPTURE FILE: expected 2"),
    ("--list --reprint 1 capture", "--list and --reprint can't be used together"),
    ("--reprint 1 --list capture again", "--list and --reprint can't be used together"),
    ("--reprint 1 --reprint 2 capture again", "--reprint was given twice"),
    ("--reprint 1 --replace capture", "too few arguments for CAPTURE FILE: expected 2"),
    ("--replace capture", misplaced_replace),
    ("--replace capture jobs", misplaced_replace),
    ("--list --replace capture", misplaced_replace),
    ("--list --reprint 1 --replace capture again", misplaced_replace),
  )

  with_capture(capture_to_pick_from, () => {
    expect run_command(arguments)
      == CommandResult { exit_code: 2, stderr: "splitjobs: {message} (see --help)\n" }
    expect files_on_disk() == ["capture"]
  })
}

test "the options refuse the captures that splitting does, in the same words" with scenarios {
  with_capture(capture_to_pick_from, () => {
    write_file(".partial-tree-of-old/job", capture_to_pick_from)
    write_file("folder/job", capture_to_pick_from)
    capture = each("missing", "folder", ".partial-tree-of-old/job")
    refusal = run_command("{capture} jobs")
    expect refusal.exit_code == 2
    expect run_command("--list {capture}") == refusal
    expect run_command("--reprint 1 {capture} again") == refusal and read_file("again") is none
  })
}

test "a listing that can't be printed still reports damage" with scenarios {
  with_capture(raster_header(1), () => {
    process = start_command("--list capture")
    process.close_output()
    expect process.wait_for_exit(1m) == 3
    expect process.stderr().contains("the raster header at offset 0 declares 1 byte,")
    expect process.stderr().contains("the capture was read, but the table is incomplete")
  })
}

// Calls `run` again and again, and changes the capture before each of its file operations in turn.
// Each call has to give what it would for one version of the capture, or refuse and save nothing.
// `run` is given a new name to save to.
fn expect_one_version(before: [u8], after: [u8], is_silent: Bool, run: fn(Str) -> Outcome) {
  write_file("capture", after)
  outcome_after = run("after")
  write_file("capture", before)
  outcome_before = run("before")

  var sweep = Sweep.new(), refusals = 0
  loop {
    write_file("capture", before)
    target = sweep.target()
    (outcome, change) = sweep.interrupt(
      () => run(target),
      _ => {
        if is_silent { change_capture_silently(after) } else { write_file("capture", after) }
      },
    )

    if outcome.run.stderr.contains("changed") {
      expect change is not none and outcome.run.exit_code == 2 and outcome.run.stdout == ""
      expect metadata_at("./{target}") is none
      refusals += 1
    } else {
      expect outcome == outcome_before or outcome == outcome_after
    }

    if change is none { break }
  }

  expect (refusals > 0) == (before != after or not is_silent)
}

test "--list refuses a capture that changes" with scenarios {
  before = concat(["old", eject, separator])
  (after, is_silent) = each(
    (concat([separator, "new", eject]), true),
    (concat([before, separator]), true),
    (concat([separator]), true),
    (concat([before]), false),
  )

  with_capture(before, () => expect_one_version(before, after, is_silent, _ => {
    Outcome { run: run_command("--list capture"), files: [] }
  }))
}

test "a reprint holds the picks in order, and splits into one job for each" with scenarios {
  second_page = concat(["b", raster(concat([eject, separator])), eject])
  with_capture(capture_to_pick_from, () => {
    expect run_command("--reprint 2:2-,1,2:2 capture again.prn") == CommandResult {
      stdout: lines([
        "pick   offset  bytes  pages",
        "2:2-3      18     33      2",
        "1           0     12      1",
        "2:2-2      18     27      1",
        "total pages: 4",
      ]),
    }

    expected =
      concat([second_page, "c", eject, separator, "one", eject, separator, second_page, separator])
    expect scenarios.read_file_bytes("again.prn") == expected

    taken = each("again.prn", "capture")
    expect run_command("--reprint 1 capture {taken}")
      == CommandResult { exit_code: 2, stderr: "splitjobs: \"{taken}\": it already exists\n" }
    expect scenarios.read_file_bytes("again.prn") == expected
    expect scenarios.read_file_bytes("capture") == capture_to_pick_from

    expect run_command("--list again.prn") == CommandResult {
      stdout: lines([
        "file          offset  bytes  pages",
        "job-0001.prn       0     33      2",
        "job-0002.prn      33     12      1",
        "job-0003.prn      45     27      1",
      ]),
    }
  })
}

test "a reprint takes the remainder's pages, and jobs that have none" with scenarios {
  with_capture(capture_to_pick_from, () => {
    expect run_command("--reprint r:1,0002-,2:1-3 capture again.prn") == CommandResult {
      stdout: lines([
        "pick   offset  bytes  pages",
        "r:1-1      59     10      1",
        "2          12     43      3",
        "3          55      4      0",
        "2:1-3      12     39      3",
        "total pages: 7",
      ]),
    }

    expect scenarios.read_file_bytes("again.prn") == concat([
      "r",
      eject,
      separator,
      capture_to_pick_from[12..59],
      capture_to_pick_from[12..47],
      separator,
    ])
  })
}

test "a damaged capture can be reprinted up to the damage" with scenarios {
  second_page = concat(["q", raster(eject), eject])
  damaged = concat(["s", raster_header(100), eject, separator])
  with_capture(concat(["one", eject, separator, "p", eject, second_page, damaged]), () => {
    expect run_command("--reprint r:3 capture again.prn").exit_code == 2
    expect run_command("--reprint r:2-,1 capture again.prn") == CommandResult {
      exit_code: 1,
      stdout: lines([
        "pick   offset  bytes  pages",
        "r:2-2      18     23      1",
        "1           0     12      1",
        "total pages: 2",
      ]),
      stderr: "splitjobs: the raster header at offset 38 declares 100 bytes, but the capture ends after 9\n",
    }

    expect scenarios.read_file_bytes("again.prn")
      == concat([second_page, separator, "one", eject, separator])
  })
}

test "a bad pick is quoted, and no file is made" with scenarios {
  (text, message) = each(
    ("1,2:3-4", "\"2:3-4\" names a page that isn't there: the table counts 3 pages"),
    ("04-", "\"04-\" names a job that isn't there: the capture has 3 jobs"),
    ("1,,2", "\"\" is empty"),
    ("r", "\"r\" is the remainder, which is unfinished, so pick its pages, as in r:1-"),
    ("-x", "\"-x\" should look like 7, 7-9, 7-, 7:3, 7:3-5, 7:3- or r:3"),
    (
      "99999999999999999999",
      "\"99999999999999999999\" has a number that's too large for any capture",
    ),
  )

  with_capture(capture_to_pick_from, () => {
    expect run_command("--reprint {text} capture again.prn")
      == CommandResult { exit_code: 2, stderr: "splitjobs: the pick {message}\n" }
    expect files_on_disk() == ["capture"]

    expect run_command("--reprint 1-1 capture again.prn") == CommandResult {
      stdout: lines(["pick  offset  bytes  pages", "1          0     12      1", "total pages: 1"]),
    }
  })
}

// A pick, before it's fitted to a capture. Its numbers are taken modulo what there is.
data Draw { piece: u8, first: u8, more: u8, is_open: Bool, wants_pages: Bool }

// The test knows the answer because it wrote the capture, a page at a time. The last piece is the
// remainder, and every image ends in half of an eject.
test "a reprint is just what was picked, and splits into its rows" (
  jobs: Jobs,
  draws: List<Draw>,
  is_damaged: Bool,
) with scenarios {
  pieces = (jobs + [[[1], [2]]]).map(images => images.map(image => {
    concat([raster(concat([separator, eject, image, "\u{1b}PA"])), "GE\u{1b}", eject])
  }))

  var capture = List<u8>(), starts = List<Int>()
  for index, pages in pieces {
    starts.push(capture.size)
    capture.extend(concat([pages.join([]), "tail"]))
    if index < jobs.size { capture.extend(separator) }
  }

  if is_damaged {
    capture.extend(concat([raster_header(100), eject, separator]))
  }

  // Each row is its name, its offset, its job in the file and its page count.
  var texts: List<Text> = ["r:1"]
  var rows: List<(Text, Int, List<u8>, Int)> = [
    ("r:1-1", starts[jobs.size], concat([pieces[jobs.size][0], separator]), 1),
  ]
  for draw in draws {
    index = draw.piece % pieces.size
    pages = pieces[index]
    if index == jobs.size or (draw.wants_pages and pages.size > 0) {
      job = if index == jobs.size { "r" } else { "{index + 1}" }
      first = draw.first % pages.size
      end = if draw.is_open { pages.size } else { first + 1 + draw.more % (pages.size - first) }
      texts.push(if draw.is_open { "{job}:{first + 1}-" } else { "{job}:0{first + 1}-{end}" })
      offset = starts[index] + pages[..first].join([]).size
      bytes = concat([pages[first..end].join([]), separator])
      rows.push(("{job}:{first + 1}-{end}", offset, bytes, end - first))
    } else {
      end = if draw.is_open { jobs.size } else { index + 1 + draw.more % (jobs.size - index) }
      texts.push(if draw.is_open { "{index + 1}-" } else { "{index + 1}-{end}" })
      for i in index..end {
        rows.push(("{i + 1}", starts[i], copy capture[starts[i]..starts[i + 1]], pieces[i].size))
      }
    }
  }

  with_capture(capture, () => {
    run = run_command("--reprint {texts.join(",")} capture again")
    expect run.exit_code == u8(Int(is_damaged))
      and run.stderr == run_command("--list capture").stderr
    expect body_of(run.stdout)
      == rows.map(row => "{row.0} {row.1} {row.2.size} {row.3}")
        + ["total pages: {rows.sum(row => row.3)}"]
    expect scenarios.read_file_bytes("again") == rows.flat_map(row => row.2)

    listed = run_command("--list again")
    expect listed.exit_code == 0 and body_of(listed.stdout).size == rows.size
    var offset = 0
    for index, (_, _, bytes, pages) in rows {
      expect body_of(listed.stdout)[index]
        == "job-{(index + 1).zero_pad(4)}.prn {offset} {bytes.size} {pages}"
      offset += bytes.size
    }
  })
}

fn reprint_into(text: Str, file: Str) -> Outcome {
  run = run_command("--reprint {text} capture {file}")
  Outcome { run, files: [scenarios.read_file_bytes(file)] }
}

test "a reprint is of one version of a changing capture, or is refused" with scenarios {
  before = concat(["a", eject, "b", eject, separator, "two", separator])
  (after, is_silent) = each(
    (concat([eject, "ab", eject, separator, "two", separator]), true),      // A page moves.
    (concat(["a", eject, "x", eject, separator, "two", separator]), true),  // Its bytes change.
    (concat(["a", eject, "b", eject, separator, "new", separator]), true),  // Another job's do.
    (concat(["a", eject, "bnopage", separator, "to", separator]), true),    // It's gone.
    (concat([before, separator]), true),
    (concat([separator]), true),
    (concat([before]), false),
  )

  with_capture(before, () => {
    expect_one_version(before, after, is_silent, file => reprint_into("1:2", file))
  })
}

test "a reprint is kept when only its table is lost" with scenarios {
  with_capture(concat([separator, raster_header(1)]), () => {
    process = start_command("--reprint 1 capture again")
    process.close_output()
    expect process.wait_for_exit(1m) == 3
    expect process.stderr().contains("the raster header at offset 4 declares 1 byte,")
    expect read_file("again") == separator
  })
}

test "whatever fails, a reprint is whole or isn't there" with scenarios {
  with_capture(
    capture_to_pick_from,
    () => scenarios.check_all_or_nothing("--reprint 2:2-,1 capture again"),
  )
}

test "two reprints to one file act as if one ran after the other" with scenarios {
  with_capture(capture_to_pick_from, () => {
    scenarios.check_concurrent("--reprint 1 capture again", "--reprint 2:2 capture again", busy: [
      "busy",
    ])
  })
}

test "a reprint leaves its capture as it was, even if a killed reprint left that behind"
    with scenarios {
  with_capture(capture_to_pick_from, () => {
    kill_anywhere("--reprint 1,2 capture again")
    file = each(files_on_disk())
    bytes = scenarios.read_file_bytes(file) else panic("it was just listed")
    _ = run_command("--reprint 1 {file} again")
    expect scenarios.read_file_bytes(file) == bytes
  })
}

test "--replace puts the reprint in a longer file's place, and a refused run leaves it there"
    with scenarios {
  with_capture(capture_to_pick_from, () => {
    write_file("again.prn", concat(["old page{eject}".repeat(6), separator, "left over"]))
    options = each(
      "--reprint 2:3,1 --replace",
      "--replace --reprint 2:3,1",
      "--replace --reprint 2:3,1 --replace",
    )
    expect run_command("{options} capture again.prn") == CommandResult {
      stdout: lines([
        "pick   offset  bytes  pages",
        "2:3-3      41     10      1",
        "1           0     12      1",
        "total pages: 2",
      ]),
    }

    expected = concat(["c", eject, separator, "one", eject, separator])
    expect scenarios.read_file_bytes("again.prn") == expected

    (arguments, message) = each(
      (
        "--replace --reprint 1,2:4 capture",
        "the pick \"2:4\" names a page that isn't there: the table counts 3 pages",
      ),
      ("--replace --reprint 1, capture", "the pick \"\" is empty"),
      ("--replace --reprint 1 missing", "\"missing\": no such file or folder"),
      ("--reprint 1 capture", "\"again.prn\": it already exists"),
    )

    expect run_command("{arguments} again.prn")
      == CommandResult { exit_code: 2, stderr: "splitjobs: {message}\n" }
    expect scenarios.read_file_bytes("again.prn") == expected
    expect files_on_disk().sorted() == ["again.prn", "capture"]
    expect run_command("--list again.prn") == CommandResult {
      stdout: lines([
        "file          offset  bytes  pages",
        "job-0001.prn       0     10      1",
        "job-0002.prn      10     12      1",
      ]),
    }
  })
}

test "--replace makes a FILE that isn't there" with scenarios {
  with_capture(capture_to_pick_from, () => {
    expect run_command("--replace --reprint r:1 capture new.prn") == CommandResult {
      stdout: lines([
        "pick   offset  bytes  pages",
        "r:1-1      59     10      1",
        "total pages: 1",
      ]),
    }

    expect scenarios.read_file_bytes("new.prn") == concat(["r", eject, separator])
  })
}

test "a damaged capture still replaces FILE, even an empty one" with scenarios {
  damaged = concat(["s", raster_header(100), eject, separator])
  with_capture(concat(["one", eject, separator, "p", eject, "q", eject, damaged]), () => {
    write_file("again.prn", "")
    expect run_command("--reprint r:2 --replace capture again.prn") == CommandResult {
      exit_code: 1,
      stdout: lines([
        "pick   offset  bytes  pages",
        "r:2-2      18     10      1",
        "total pages: 1",
      ]),
      stderr: "splitjobs: the raster header at offset 25 declares 100 bytes, but the capture ends after 9\n",
    }

    expect scenarios.read_file_bytes("again.prn") == concat(["q", eject, separator])
  })
}

test "--replace refuses a folder, a link, a pipe and the capture by any name" with scenarios {
  with_capture(capture_to_pick_from, () => {
    write_file("outbox/note", "keep")
    on_machine(() => {
      file_details.make_symlink("capture", "link")
      file_details.make_hard_link("capture", "twin")
      file_details.make_pipe("pipe", 0o600)
    })

    is_the_capture = "it's the capture, which is never replaced"
    (capture, file, reason) = each(
      ("capture", "outbox", "it's a folder"),
      ("capture", "link", "it's a symbolic link, which isn't followed"),
      ("capture", "pipe", "it's a pipe, a socket or a device that can't be used here"),
      ("capture", "capture", is_the_capture),
      ("capture", "outbox/../capture", is_the_capture),
      ("capture", "twin", is_the_capture),
      ("link", "capture", is_the_capture),
    )

    expect run_command("--reprint 1 --replace {capture} {file}")
      == CommandResult { exit_code: 2, stderr: "splitjobs: \"{file}\": {reason}\n" }
    expect scenarios.read_file_bytes("capture") == capture_to_pick_from
      and read_file("outbox/note") == "keep"
  })
}

// Runs a test's commands on a machine that has `capture_to_pick_from` in "capture", and a reprint
// in "again".
fn with_old_reprint(scene: fn()) {
  with_capture(capture_to_pick_from, () => {
    write_file("again", old_reprint)
    scene()
  })
}

test "whatever fails, FILE is the whole old file or the whole new reprint" with scenarios {
  with_old_reprint(() => scenarios.check_all_or_nothing("--reprint 2:2-,1 --replace capture again"))
}

test "two runs that replace one file act as if one ran after the other" with scenarios {
  with_old_reprint(
    () => scenarios.check_concurrent(
      "--reprint 1 --replace capture again",
      "--reprint 2:2 {each("--replace ", "")}capture again",
    )
  )
}

test "of two runs that find no FILE, at least one makes it, and it's whole" with scenarios {
  with_capture(capture_to_pick_from, () => {
    (first, second) = interrupt_anywhere(
      "--reprint 1 --replace capture again",
      () => run_command("--reprint 3 --replace capture again"),
    )

    file = scenarios.read_file_bytes("again")
    expect (first.exit_code == 0 and file == first_job)
      or (second?.exit_code == 0 and file == concat([separator]))
    expect files_on_disk().sorted() == ["again", "capture"]
  })
}

test "a capture that changes during the run leaves the old FILE" with scenarios {
  with_old_reprint(() => {
    (run, _) = interrupt_anywhere(
      "--reprint 1 --replace capture again",
      () => write_file("capture", concat([capture_to_pick_from, separator])),
    )

    if run.exit_code == 0 {
      expect scenarios.read_file_bytes("again") == first_job
    } else {
      expect run.exit_code == 2 and run.stdout == "" and run.stderr.contains("changed")
      expect scenarios.read_file_bytes("again") == old_reprint
    }
  })
}

const among_unfinished =
  "splitjobs: the folder would be among an unfinished run's files, so put it elsewhere\n"

test "a FOLDER inside a killed run's is refused" with scenarios {
  with_capture(simple_capture, () => {
    write_file(".partial-tree-of-jobs/.partial-tree-7/job-0001.prn", "one")
    write_file("work/note", "keep")
    before = files_on_disk()
    folder = each(
      ".partial-tree-of-jobs/.partial-tree-7/kept",
      "./work/../.partial-tree-of-jobs/.partial-tree-7/./kept/",
    )

    expect run_command("capture {folder}")
      == CommandResult { exit_code: 2, stderr: among_unfinished }
    expect files_on_disk() == before
  })
}

test "a FOLDER that only looks like that, or is reached through one, is used" with scenarios {
  with_capture(simple_capture, () => {
    write_file(".partial-tree-of-jobs/.partial-tree-7/job-0001.prn", "one")
    write_file("partial-tree-of-jobs/note", "keep")
    folder = each("kept", "partial-tree-of-jobs/kept", ".partial-tree-of-jobs/../kept")
    expect run_command("capture {folder}") == CommandResult {
      stdout: lines([
        "file           offset  bytes  pages",
        "job-0001.prn        0     12      1",
        "job-0002.prn       12      7      0",
        "remainder.prn      19      3      0",
      ]),
    }
  })
}

// A way to save the first job of "capture": the command's start, and where under its target that
// is.
table Saver    | command: Str                    | job: Str {
  split        | "capture"                       | "/job-0001.prn"
  reprint      | "--reprint 1 capture"           | ""
  with_replace | "--reprint 1 --replace capture" | ""
}

test "wherever a run saves, and however that's written, no later run clears it away"
    with scenarios {
  with_capture(simple_capture, () => {
    tree = leave_unfinished_split(last_file: "job-0001.prn")
    on_machine(() => {
      io.make_folders("plain")
      io.make_folders(system.any_path("{tree}/empty"))
      file_details.make_symlink(system.any_path("{tree}/empty"), "link")
    })

    // What's typed, and where that leads.
    draft = ".again.af7bfe15af02b5cf.saving~"
    (typed, place): (Text, Text) = each(
      ("plain/kept", "plain/kept"),
      (".partial-tree-of-jobs/kept", ".partial-tree-of-jobs/kept"),
      (".partial-tree-of-other", ".partial-tree-of-other"),
      (draft, draft),
      ("{tree}/kept", "{tree}/kept"),
      ("{tree}/empty", "{tree}/empty"),
      ("/here/plain/..//{tree}/./kept", "{tree}/kept"),
      ("link/kept", "{tree}/empty/kept"),
      ("link/../kept", "{tree}/kept"),
      ("link", "{tree}/empty"),
    )

    saver = each(Saver.all)
    ending = each("", "/", "/.")
    run = run_command("{saver.command} {typed}{ending}")
    if typed == "plain/kept" and ending == "" { expect run.exit_code == 0 }

    for later in ["capture jobs", "capture other", "--reprint 1 capture again"] {
      expect run_command(later).exit_code == 0
    }

    saved = scenarios.read_file_bytes("{place}{saver.job}")
    expect saved == if run.exit_code == 0 { first_job } else { none }
  })
}

const lp = 7

test "an empty FOLDER whose group or owner would change is left as it is" with scenarios {
  with_capture(simple_capture, () => {
    (user, group, lost): (Int?, Int?, Str) = each((none, lp, "group"), (lp, none, "owner"))
    on_machine(() => {
      io.make_folders("jobs")
      file_details.chown("jobs", user, group)
      file_details.chmod("jobs", 0o2770)
    })

    before = metadata_at("jobs")
    expect run_command("capture jobs") == CommandResult {
      exit_code: 2,
      stderr: "splitjobs: \"jobs\": a split replaces the empty folder, and wouldn't keep its {lost}, so name a new folder inside it\n",
    }

    expect metadata_at("jobs") == before and files_on_disk() == ["capture"]
  })
}

test "another user's FOLDER that has files in it already exists, like any other" with scenarios {
  with_capture(simple_capture, () => {
    write_file("jobs/job-0001.prn", "earlier")
    on_machine(() => file_details.chown("jobs", each(none, lp), lp))
    expect run_command("capture jobs")
      == CommandResult { exit_code: 2, stderr: "splitjobs: \"jobs\": it already exists\n" }
  })
}

test "an empty FOLDER that goes to another group during the copy is left as it is" with scenarios {
  with_capture(simple_capture, () => {
    (run, folder) = interrupt_the_copy(
      is_folder_there: each(false, true),
      path => on_machine(() => {
        io.make_folders(path)
        file_details.chown(path, none, lp)
      }),
    )

    expect run.exit_code == 2 and metadata_at(folder)?.group == lp
  })
}

test "whichever call fails, exit code 2 means that nothing was saved, or says that it may have been"
    with scenarios {
  with_capture(simple_capture, () => {
    saver = each(Saver.all)
    if saver is :with_replace { write_file("out", "old") }
    before = scenarios.read_file_bytes("out{saver.job}")

    // One call fails, or it and those that follow.
    failing_call = each(0..=200)
    failures = [failing_call] + List.filled(each(0, 50), 0)
    scenarios.main_host().edit_disk(disk => { disk.failing_calls = copy failures })
    run = run_command("{saver.command} out")
    unused = scenarios.main_host().edit_disk(disk => replace(edit disk.failing_calls, []))
    if failing_call == 200 { expect unused.size == failures.size }  // So no call was left out.

    after = scenarios.read_file_bytes("out{saver.job}")
    if run.exit_code == 0 {
      expect after == first_job
    } else {
      expect run.exit_code == 2 and run.stdout == ""
      if after != before {
        expect after == first_job
        expect run.stderr.ends_with(
          if before is none {
            "so it may have been saved\n"
          } else {
            "the old file or the new one\n"
          }
        )
      }
    }
  })
}

test "whatever fails in a drop folder, FILE is the whole old file or the whole new reprint"
    with scenarios {
  with_capture(capture_to_pick_from, () => {
    options = each("", "--replace ")
    on_machine(() => {
      io.make_folders("outbox")
      if options != "" { io.save("outbox/again", old_reprint) }
      file_details.chmod("outbox", 0o1333)
    })

    expect run_command("--reprint 1 capture outbox/first").exit_code == 0

    // No program can sync a drop folder, so a power cut may undo a save that's finished.
    // new_file.tests has what holds after one.
    command = "--reprint 2:2-,1 {options}capture outbox/again"
    scenarios.check_all_or_nothing(command, except: [:power_loss], second_run_lasts: false)
  })
}

test "a message about the arguments calls a reprint's FILE that, and a split's FOLDER"
    with scenarios {
  dash = "- isn't accepted in place of a file. For a file with that name, write ./-"
  (arguments, message): (Str, Text) = each(
    ("--reprint 1 capture ''", "FILE: the path is empty"),
    ("--replace --reprint 1 capture -", "FILE: {dash}"),
    ("capture '' --reprint=1", "FILE: the path is empty"),
    ("--reprint 1 '' again", "CAPTURE: the path is empty"),
    ("--reprint 1", "too few arguments for CAPTURE [FILE]: expected at least 1"),
    ("--reprint 1 capture a b", "too many arguments for CAPTURE [FILE]: expected at most 2"),
    ("--reprint 1 --FOLDER capture again", "unknown option --FOLDER"),
    ("capture ''", "FOLDER: the path is empty"),
    ("capture -", "FOLDER: {dash}"),
    ("-- --reprint ''", "FOLDER: the path is empty"),
  )

  with_capture(simple_capture, () => {
    expect run_command(arguments)
      == CommandResult { exit_code: 2, stderr: "splitjobs: {message} (see --help)\n" }
  })
}

test "--help shows how a reprint is run" with scenarios {
  with_capture("", () => {
    expect run_command("--help").stdout
      .contains("splitjobs --reprint PICKS [--replace] CAPTURE FILE")
  })
}

test "whatever fails, an empty FOLDER stays empty or is whole, and a second run fills it"
    with scenarios {
  with_capture(simple_capture, () => {
    on_machine(() => io.make_folders("jobs"))
    scenarios.check_all_or_nothing("capture jobs")
  })
}
