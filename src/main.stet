// splitjobs CAPTURE FOLDER
//
// Writes each job in a capture of the printer's stream to its own file, and prints a table of them.
must only panic explicitly

import cli
import file_trees
import io
import system
import ./job_files
import ./report

const exit_damaged = 1
const exit_not_split = 2
const exit_table_lost = 3

// All that a run ever writes is a new folder. Saving it also removes what a killed run left behind,
// so captures.open refuses a capture from there.
claim never uses files except [
  files.read,
  file_trees.save_tree_with,
  file_trees.TreeWriter.add_file,
]

claim before file_trees.save_tree_with(_, options, _) { not options.replace_target }

// Cuts a capture of the printer's stream into its jobs, and counts each job's pages.
data Options {
  capture: cli.File,  // the captured stream
  folder: cli.File,   // a new or empty folder for the job files
}

Options is cli.Cli { capture as "CAPTURE", folder as "FOLDER" }

fn complain(exit_code: u8, message: Str) -> u8 {
  io.report(exit_code, "splitjobs: {system.unquoted_line(message)}")
}

fn main() -> u8 {
  // A damaged capture never gets exit code 0, and a sound one never gets 1.
  claim every job_files.split(_, _) returned layout {
    result == 3 or result == if layout.overrun is none { 0 } else { 1 }
  }

  claim every job_files.split(_, _) failed _ { result == 2 }

  // The damage is reported, even if the table then can't be printed.
  claim after job_files.split(_, _) returned layout {
    layout.overrun is none or any report.describe_overrun(overrun) returned message {
      layout.overrun == overrun and complain(1, message) called
    }
  }

  options = cli.read<Options>("splitjobs") catch e { return cli.report(e) }
  layout = job_files.split(options.capture.path(), options.folder.path()) catch e {
    return io.report(exit_not_split, "splitjobs: {e}")
  }

  // Damage is reported first, so that it isn't lost with the table, as after `| head`.
  var exit_code: u8 = 0
  if layout.overrun is some(overrun) {
    exit_code = complain(exit_damaged, report.describe_overrun(overrun))
  }

  io.write_stdout(report.table_of(layout.pieces)) catch e {
    return complain(exit_table_lost, "the files were written, but the table is incomplete: {e}")
  }

  exit_code
}
