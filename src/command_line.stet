// Reads the command line, and works out which of the three commands it asks for.
import cli
import system

pub type Command =
  | split(capture: Path, folder: Path)
  | list(capture: Path)
  | reprint(picks: Text, capture: Path, file: Path, may_replace: Bool)

// Cuts a capture of the printer's stream into its jobs, and counts each job's pages.
// To reprint: splitjobs --reprint PICKS [--replace] CAPTURE FILE
data Options {
  list: Bool,             // only print the table, so give no FOLDER
  reprint: cli.AnyText?,  // copy jobs and pages, such as 2,4-6,7:3-5,r:1-, to a new FILE
  replace: Bool,          // with --reprint, replace FILE if it's a regular file
  capture: cli.File,      // the captured stream
  target: cli.File?,      // a new or empty folder for the job files, or with --reprint, the FILE
}

Options is cli.Cli {
  reprint as "--reprint PICKS", capture as "CAPTURE", target as "FOLDER"
}

pub spec fn was_told_to_replace() -> Bool {
  any cli.read<Options>(_, _, _, _, _) returned options { options.replace }
}

// Its failure is for `cli.report`.
pub fn read() -> Command {
  options = cli.read<Options>("splitjobs", reject_repeats: true) catch e { fail reworded(e) }
  if options.replace and (options.list or options.reprint is none) {
    fail invalid("--replace goes only with --reprint, and not with --list or a FOLDER")
  }

  capture = options.capture.path()
  match (options.list, options.reprint, options.target) {
    (false, none, some(folder)) => :split(capture, folder.path())
    (false, none, none) => fail invalid("too few arguments for CAPTURE FOLDER: expected 2")
    (true, none, none) => :list(capture)
    (true, none, some(_)) => fail invalid("too many arguments for --list CAPTURE: expected 1")
    (false, some(picks), some(file)) =>
      :reprint(picks.text(), capture, file.path(), options.replace)
    (false, some(_), none) => fail invalid("too few arguments for CAPTURE FILE: expected 2")
    (true, some(_), _) => fail invalid("--list and --reprint can't be used together")
  }
}

fn invalid(message: LogLine) -> cli.Error { cli.invalid("splitjobs", message) }

// Calls the last operand FILE in a message about a reprint. std/cli gives an operand one name, and
// could tell the forms apart only if they were subcommands, so its finished message has to be
// changed. Only these three reasons name an operand. Others may quote a FOLDER that the user typed.
fn reworded(e: cli.Error) -> cli.Error {
  if e.reason is not :no_path | :too_few | :too_many or not asks_for_reprint() { return e }
  invalid(system.unquoted_line("{e}".replace("FOLDER", "FILE")))
}

// A cli.Error has none of the options that were read before it, so this has to look at the
// arguments again.
fn asks_for_reprint() -> Bool {
  for argument in Env.args() {
    if argument == "--" { break }
    if argument.cut('=').0 == "--reprint" { return true }
  }

  false
}
