// A split into a FOLDER whose name is taken already.
import file_details
import io
import server/scenarios { CommandResult, read_file, run_command, write_file }
import ../main { with_capture }
import ../samples { simple_capture }
import ./interruptions { interrupt_the_copy }
import ./machine { files_on_disk, metadata_at, on_machine }

const lp = 7

test "an earlier run's files and the capture are never replaced" with scenarios {
  with_capture(simple_capture, () => {
    write_file("jobs/job-0001.prn", "earlier")
    taken = each("jobs", "capture")
    expect run_command("capture {taken}")
      == CommandResult { exit_code: 2, stderr: "splitjobs: \"{taken}\": it already exists\n" }
    expect read_file("jobs/job-0001.prn") == "earlier"
    expect read_file("jobs/job-0002.prn") is none
    expect scenarios.read_file_bytes("capture") == simple_capture
  })
}

test "another user's FOLDER that has files in it already exists, like any other" with scenarios {
  with_capture(simple_capture, () => {
    write_file("jobs/job-0001.prn", "earlier")
    on_machine(() => file_details.chown("jobs", each(none, lp), lp))
    expect run_command("capture jobs")
      == CommandResult { exit_code: 2, stderr: "splitjobs: \"jobs\": it already exists\n" }
  })
}

test "an empty FOLDER whose group or owner would change is left as it is" with scenarios {
  with_capture(simple_capture, () => {
    (user, group, lost): (Int?, Int?, Str) = each((none, lp, "group"), (lp, none, "owner"))
    on_machine(() => {
      io.make_folders("jobs")
      file_details.chown("jobs", user, group)
      file_details.chmod("jobs", 0o2770)
    })

    before = metadata_at("jobs")
    expect run_command("capture jobs") == CommandResult {
      exit_code: 2,
      stderr: "splitjobs: \"jobs\": a split replaces the empty folder, and wouldn't keep its {lost}, so name a new folder inside it\n",
    }

    expect metadata_at("jobs") == before and files_on_disk() == ["capture"]
  })
}

test "an empty FOLDER that goes to another group during the copy is left as it is" with scenarios {
  with_capture(simple_capture, () => {
    (run, folder) = interrupt_the_copy(
      is_folder_there: each(false, true),
      path => on_machine(() => {
        io.make_folders(path)
        file_details.chown(path, none, lp)
      }),
    )

    expect run.exit_code == 2 and metadata_at(folder)?.group == lp
  })
}
