// splitjobs CAPTURE FOLDER
// splitjobs --list CAPTURE
//
// Writes each job in a capture of the printer's stream to its own file, and prints a table of them.
must only panic explicitly

import cli
import file_trees
import io
import system
import ./captures
import ./job_files
import ./report
import ./scanner { Layout }

const exit_damaged = 1
const exit_refused = 2
const exit_table_lost = 3

// All that a run ever writes is a new folder. Saving it also removes what a killed run left behind,
// so captures.open refuses a capture from there.
claim never uses files except [
  files.read,
  file_trees.save_tree_with,
  file_trees.TreeWriter.add_file,
]

claim before file_trees.save_tree_with(_, options, _) { not options.replace_target }

// Cuts a capture of the printer's stream into its jobs, and counts each job's pages.
data Options {
  list: Bool,         // only print the table, so give no FOLDER
  capture: cli.File,  // the captured stream
  folder: cli.File?,  // a new or empty folder for the job files
}

Options is cli.Cli { capture as "CAPTURE", folder as "FOLDER" }

fn complain(exit_code: u8, message: Str) -> u8 {
  io.report(exit_code, "splitjobs: {system.unquoted_line(message)}")
}

fn refuse_arguments(message: LogLine) -> u8 { cli.report(cli.invalid("splitjobs", message)) }

// A damaged capture never gets exit code 0, and a sound one never gets 1.
spec fn is_exit_code_for(exit_code: u8, layout: Layout) -> Bool {
  exit_code == 3 or exit_code == if layout.overrun is none { 0 } else { 1 }
}

// The damage is reported, even if the table then can't be printed.
spec fn has_reported_damage(layout: Layout) -> Bool {
  layout.overrun is none or any report.describe_overrun(overrun) returned message {
    layout.overrun == overrun and complain(1, message) called
  }
}

fn main() -> u8 {
  claim every job_files.split(_, _) returned layout { is_exit_code_for(result, layout) }
  claim every job_files.split(_, _) failed _ { result == 2 }
  claim after job_files.split(_, _) returned layout { has_reported_damage(layout) }

  claim every captures.list(_) returned layout { is_exit_code_for(result, layout) }
  claim every captures.list(_) failed _ { result == 2 }
  claim after captures.list(_) returned layout { has_reported_damage(layout) }

  options = cli.read<Options>("splitjobs") catch e { return cli.report(e) }
  capture = options.capture.path()
  match (options.list, options.folder) {
    (false, some(folder)) => split(capture, folder.path())
    (false, none) => refuse_arguments("too few arguments for CAPTURE FOLDER: expected 2")
    (true, none) => list(capture)
    (true, some(_)) => refuse_arguments("too many arguments for --list CAPTURE: expected 1")
  }
}

fn split(capture: Path, folder: Path) -> u8 {
  layout = job_files.split(capture, folder) catch e {
    return io.report(exit_refused, "splitjobs: {e}")
  }

  print_report(layout, report.table_of(layout.pieces), "the files were written")
}

fn list(capture: Path) -> u8 {
  layout = captures.list(capture) catch e { return io.report(exit_refused, "splitjobs: {e}") }
  print_report(layout, report.table_of(layout.pieces), "the capture was read")
}

// Reports any damage, prints the table and returns the exit code. `done` says what the run has
// done, in case the table is lost.
fn print_report(layout: Layout, table_text: Str, done: Str) -> u8 {
  // Damage is reported first, so that it isn't lost with the table, as after `| head`.
  var exit_code: u8 = 0
  if layout.overrun is some(overrun) {
    exit_code = complain(exit_damaged, report.describe_overrun(overrun))
  }

  io.write_stdout(table_text) catch e {
    return complain(exit_table_lost, "{done}, but the table is incomplete: {e}")
  }

  exit_code
}
