// splitjobs CAPTURE FOLDER
//
// Writes each job in a capture of the printer's stream to its own file, and prints a table of them.
must only panic explicitly

import cli
import io
import system
import ./job_files
import ./report

const exit_damaged = 1
const exit_not_split = 2
const exit_table_lost = 3

// Cuts a capture of the printer's stream into its jobs, and counts each job's pages.
data Options {
  capture: cli.File,  // the captured stream
  folder: cli.File,   // a new or empty folder for the job files
}

Options is cli.Cli { capture as "CAPTURE", folder as "FOLDER" }

fn complain(exit_code: u8, message: Str) -> u8 {
  io.report(exit_code, "splitjobs: {system.unquoted_line(message)}")
}

fn main() -> u8 {
  options = cli.read<Options>("splitjobs") catch e { return cli.report(e) }
  layout = job_files.split(options.capture.path(), options.folder.path()) catch e {
    return io.report(exit_not_split, "splitjobs: {e}")
  }

  // Damage is reported first, so that it isn't lost with the table, as after `| head`.
  var exit_code: u8 = 0
  if layout.overrun is some(overrun) {
    exit_code = complain(exit_damaged, report.describe_overrun(overrun))
  }

  io.write_stdout(report.table_of(layout.pieces)) catch e {
    return complain(exit_table_lost, "the files were written, but the table is incomplete: {e}")
  }

  exit_code
}
