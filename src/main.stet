// splitjobs CAPTURE FOLDER
// splitjobs --list CAPTURE
// splitjobs --reprint PICKS [--replace] CAPTURE FILE
//
// Writes each job in a capture of the printer's stream to its own file, and prints a table of them.
// It can also print just the table, or copy chosen jobs and pages to one file.
must only panic explicitly

import cli
import file_trees
import io
import system
import ./captures
import ./command_line { Command }
import ./drafts { Draft }
import ./job_files
import ./picks
import ./report
import ./reprint
import ./scanner { Layout }
import ./unfinished

const exit_damaged = 1
const exit_refused = 2
const exit_table_lost = 3

fn main() -> u8 {
  claim every job_files.split(_, _) returned layout { is_exit_code_for(result, layout) }
  claim every job_files.split(_, _) failed _ { result == 2 }
  claim after job_files.split(_, _) returned layout { has_reported_damage(layout) }

  claim every captures.list(_) returned layout { is_exit_code_for(result, layout) }
  claim every captures.list(_) failed _ { result == 2 }
  claim after captures.list(_) returned layout { has_reported_damage(layout) }

  claim every reprint.write(_, _, _, _) returned written {
    is_exit_code_for(result, written.layout)
  }

  claim every reprint.write(_, _, _, _) failed _ { result == 2 }
  claim after reprint.write(_, _, _, _) returned written { has_reported_damage(written.layout) }

  command = command_line.read() catch e { return cli.report(e) }
  run(command) catch e { complain(exit_refused, "{e}") }
}

fn run(command: Command) -> u8 {
  match command {
    :split(capture, folder) => {
      layout = job_files.split(capture, folder)
      print_report(layout, report.table_of(layout.pieces), "the files were written")
    }
    :list(capture) => {
      layout = captures.list(capture)
      print_report(layout, report.table_of(layout.pieces), "the capture was read")
    }
    :reprint(text, capture, file, may_replace) => {
      written = reprint.write(picks.parse(text), capture, file, may_replace)
      print_report(written.layout, report.reprint_table(written.rows), "the file was written")
    }
  }
}

// Reports any damage, prints the table and returns the exit code. `done` says what the run has
// done, in case the table is lost.
fn print_report(layout: Layout, table_text: Str, done: LogLine) -> u8 {
  // Damage is reported first, so that it isn't lost with the table, as after `| head`.
  var exit_code: u8 = 0
  if layout.overrun is some(overrun) {
    exit_code = complain(exit_damaged, report.describe_overrun(overrun))
  }

  io.write_stdout(table_text) catch e {
    return complain(exit_table_lost, "{done}, but the table is incomplete: {e}")
  }

  exit_code
}

// As a Text, the message of an error.Error would leave out the file that it's about.
fn complain(exit_code: u8, message: LogLine) -> u8 { io.report(exit_code, "splitjobs: {message}") }

// A damaged capture never gets exit code 0, and a sound one never gets 1.
spec fn is_exit_code_for(exit_code: u8, layout: Layout) -> Bool {
  exit_code == 3 or exit_code == if layout.overrun is none { 0 } else { 1 }
}

// The damage is reported, even if the table then can't be printed.
spec fn has_reported_damage(layout: Layout) -> Bool {
  layout.overrun is none or any report.describe_overrun(overrun) returned message {
    layout.overrun == overrun and complain(1, message) called
  }
}

// The rest is what any run may do to files, which has to be said in main's own file. All that it
// ever writes is a new folder or a new file, though that may take an old file's name. Saving one
// also removes what a killed run left behind, so captures.open refuses a capture from there.
//
// A function that's listed here is let off with all that it does, so each of ours needs a
// `claim never uses files` of its own.
claim never uses files except [
  files.read,

  // A split
  file_trees.save_tree_with,       // builds FOLDER out of sight, and gives it its name
  file_trees.TreeWriter.add_file,  // adds a job's file to it
  unfinished.open_to_read,         // opens it to see its rights, by a call that could also write

  // A reprint
  Disk.open_to_change,       // opens the folder that will hold FILE
  Disk.draft,                // makes the hidden file
  system.OpenFile.write_at,  // fills it
  Disk.sync,                 // gets its bytes, and later its name, onto the disk
  Disk.publish,              // gives it FILE's name
  Disk.close,                // closes it
  Draft.discard,             // removes it, if the save fails
  Draft.withdraw,            // removes a new FILE, if the last step fails
]

// A folder that has anything in it is never replaced.
claim before file_trees.save_tree_with(_, options, _) { not options.replace_target }

// Nothing is replaced without --replace. With it, the new file inherits nothing from the old one.
claim before Disk.draft(_, _, overwrite, _) {
  overwrite is :nothing
    or (overwrite is :any_file and command_line.was_told_to_replace() and found_name_taken())
}

// A run that may have replaced a file withdraws nothing, since that would leave neither.
claim before Draft.withdraw(_) { Draft.commit failed _ and not found_name_taken() }

// Once the draft has its name, it's FILE.
claim before Draft.discard(_) { Disk.publish never returned :done }

spec fn found_name_taken() -> Bool {
  any io.stat_no_follow(_) returned found { found is not none }
}
