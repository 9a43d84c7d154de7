// The command line, and its messages.
import server/scenarios { CommandResult, run_command }
import ../main { with_capture }
import ../samples { capture_to_pick_from, simple_capture }
import ./machine { files_on_disk }

const misplaced_replace = "--replace goes only with --reprint, and not with --list or a FOLDER"

test "each form takes its own arguments" with scenarios {
  (arguments, message) = each(
    ("capture", "too few arguments for CAPTURE FOLDER: expected 2"),
    ("--list capture jobs", "too many arguments for --list CAPTURE: expected 1"),
    ("--reprint 1 capture", "too few arguments for CAPTURE FILE: expected 2"),
    ("--list --reprint 1 capture", "--list and --reprint can't be used together"),
    ("--reprint 1 --list capture again", "--list and --reprint can't be used together"),
    ("--reprint 1 --reprint 2 capture again", "--reprint was given twice"),
    ("--reprint 1 --replace capture", "too few arguments for CAPTURE FILE: expected 2"),
    ("--replace capture", misplaced_replace),
    ("--replace capture jobs", misplaced_replace),
    ("--list --replace capture", misplaced_replace),
    ("--list --reprint 1 --replace capture again", misplaced_replace),
  )

  with_capture(capture_to_pick_from, () => {
    expect run_command(arguments)
      == CommandResult { exit_code: 2, stderr: "splitjobs: {message} (see --help)\n" }
    expect files_on_disk() == ["capture"]
  })
}

test "a message about the arguments calls a reprint's FILE that, and a split's FOLDER"
    with scenarios {
  dash = "- isn't accepted in place of a file. For a file with that name, write ./-"
  (arguments, message): (Str, Text) = each(
    ("--reprint 1 capture ''", "FILE: the path is empty"),
    ("--replace --reprint 1 capture -", "FILE: {dash}"),
    ("capture '' --reprint=1", "FILE: the path is empty"),
    ("--reprint 1 '' again", "CAPTURE: the path is empty"),
    ("--reprint 1", "too few arguments for CAPTURE [FILE]: expected at least 1"),
    ("--reprint 1 capture a b", "too many arguments for CAPTURE [FILE]: expected at most 2"),
    ("--reprint 1 --FOLDER capture again", "unknown option --FOLDER"),
    ("capture ''", "FOLDER: the path is empty"),
    ("capture -", "FOLDER: {dash}"),
    ("-- --reprint ''", "FOLDER: the path is empty"),
  )

  with_capture(simple_capture, () => {
    expect run_command(arguments)
      == CommandResult { exit_code: 2, stderr: "splitjobs: {message} (see --help)\n" }
  })
}

test "--help shows how a reprint is run" with scenarios {
  with_capture("", () => {
    expect run_command("--help").stdout
      .contains("splitjobs --reprint PICKS [--replace] CAPTURE FILE")
  })
}
