// Captures that can't be read at all.
import server/scenarios { CommandResult, read_file, run_command, write_file }
import ../main { with_capture }
import ../samples { capture_to_pick_from }

test "a missing capture is an error" with scenarios {
  with_capture("", () => {
    expect run_command("x jobs")
      == CommandResult { exit_code: 2, stderr: "splitjobs: \"x\": no such file or folder\n" }
  })
}

test "a folder that's given as the capture is called a folder" with scenarios {
  with_capture("", () => {
    write_file("jobs/job-0001.prn", "earlier")
    expect run_command("jobs capture")
      == CommandResult { exit_code: 2, stderr: "splitjobs: \"jobs\": it's a folder\n" }
  })
}

test "the options refuse the captures that splitting does, in the same words" with scenarios {
  with_capture(capture_to_pick_from, () => {
    write_file(".partial-tree-of-old/job", capture_to_pick_from)
    write_file("folder/job", capture_to_pick_from)
    capture = each("missing", "folder", ".partial-tree-of-old/job")
    refusal = run_command("{capture} jobs")
    expect refusal.exit_code == 2
    expect run_command("--list {capture}") == refusal
    expect run_command("--reprint 1 {capture} again") == refusal and read_file("again") is none
  })
}
