// The hidden files that a killed run leaves behind, and that a later run clears away.
import file_details
import io
import system
import server/scenarios { CommandResult, run_command, write_file }
import ../main { with_capture }
import ../samples { capture_to_pick_from, first_job, simple_capture }
import ./interruptions { kill_anywhere, leave_unfinished_split }
import ./machine { Saver, files_on_disk, lines, on_machine }

test "a job that a killed run left behind isn't removed by the run that splits it" with scenarios {
  with_capture(simple_capture, () => {
    tree = leave_unfinished_split(last_file: "job-0002.prn")
    job = "{tree}/job-0001.prn"
    expect job.starts_with(".partial-tree-of-jobs/")
    expect run_command("{job} jobs") == CommandResult {
      exit_code: 2,
      stderr: "splitjobs: the capture is among an unfinished run's files, so move it elsewhere first\n",
    }

    expect scenarios.read_file_bytes(job) == first_job
  })
}

test "whichever file is the capture, and however it's named, a run leaves it as it was"
    with scenarios {
  with_capture(simple_capture, () => {
    kill_anywhere("capture jobs")
    file = each(files_on_disk())
    bytes = scenarios.read_file_bytes(file) else panic("it was just listed")
    on_machine(() => file_details.make_symlink(system.any_path(file), "link"))

    _ = run_command("{each(file, "link")} jobs")
    expect scenarios.read_file_bytes(file) == bytes
  })
}

test "a reprint leaves its capture as it was, even if a killed reprint left that behind"
    with scenarios {
  with_capture(capture_to_pick_from, () => {
    kill_anywhere("--reprint 1,2 capture again")
    file = each(files_on_disk())
    bytes = scenarios.read_file_bytes(file) else panic("it was just listed")
    _ = run_command("--reprint 1 {file} again")
    expect scenarios.read_file_bytes(file) == bytes
  })
}

const among_unfinished =
  "splitjobs: the folder would be among an unfinished run's files, so put it elsewhere\n"

test "a FOLDER inside a killed run's is refused" with scenarios {
  with_capture(simple_capture, () => {
    write_file(".partial-tree-of-jobs/.partial-tree-7/job-0001.prn", "one")
    write_file("work/note", "keep")
    before = files_on_disk()
    folder = each(
      ".partial-tree-of-jobs/.partial-tree-7/kept",
      "./work/../.partial-tree-of-jobs/.partial-tree-7/./kept/",
    )

    expect run_command("capture {folder}")
      == CommandResult { exit_code: 2, stderr: among_unfinished }
    expect files_on_disk() == before
  })
}

test "a FOLDER that only looks like that, or is reached through one, is used" with scenarios {
  with_capture(simple_capture, () => {
    write_file(".partial-tree-of-jobs/.partial-tree-7/job-0001.prn", "one")
    write_file("partial-tree-of-jobs/note", "keep")
    folder = each("kept", "partial-tree-of-jobs/kept", ".partial-tree-of-jobs/../kept")
    expect run_command("capture {folder}") == CommandResult {
      stdout: lines([
        "file           offset  bytes  pages",
        "job-0001.prn        0     12      1",
        "job-0002.prn       12      7      0",
        "remainder.prn      19      3      0",
      ]),
    }
  })
}

test "wherever a run saves, and however that's written, no later run clears it away"
    with scenarios {
  with_capture(simple_capture, () => {
    tree = leave_unfinished_split(last_file: "job-0001.prn")
    on_machine(() => {
      io.make_folders("plain")
      io.make_folders(system.any_path("{tree}/empty"))
      file_details.make_symlink(system.any_path("{tree}/empty"), "link")
    })

    // What's typed, and where that leads.
    draft = ".again.af7bfe15af02b5cf.saving~"
    (typed, place): (Text, Text) = each(
      ("plain/kept", "plain/kept"),
      (".partial-tree-of-jobs/kept", ".partial-tree-of-jobs/kept"),
      (".partial-tree-of-other", ".partial-tree-of-other"),
      (draft, draft),
      ("{tree}/kept", "{tree}/kept"),
      ("{tree}/empty", "{tree}/empty"),
      ("/here/plain/..//{tree}/./kept", "{tree}/kept"),
      ("link/kept", "{tree}/empty/kept"),
      ("link/../kept", "{tree}/kept"),
      ("link", "{tree}/empty"),
    )

    saver = each(Saver.all)
    ending = each("", "/", "/.")
    run = run_command("{saver.command} {typed}{ending}")
    if typed == "plain/kept" and ending == "" { expect run.exit_code == 0 }

    for later in ["capture jobs", "capture other", "--reprint 1 capture again"] {
      expect run_command(later).exit_code == 0
    }

    saved = scenarios.read_file_bytes("{place}{saver.job}")
    expect saved == if run.exit_code == 0 { first_job } else { none }
  })
}
