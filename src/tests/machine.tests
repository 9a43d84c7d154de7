// Helpers that look at the simulated machine, change it and read what a run printed.
import file_details
import io
import unix { Metadata }
import server/scenarios

// Changes or examines the machine's files, as another program would.
pub fn on_machine(step: fn() fails io.Error) {
  scenarios.main_host().run_function(() => {
    step() catch e { panic("on the machine: {e}") }
  })
}

// The fake disk also lists files that have been removed, under keys that aren't paths.
pub fn files_on_disk() -> List<Text> {
  scenarios.main_host().edit_disk(disk => disk.files.keys().filter(name => not name.has(0)))
}

pub fn metadata_at(path: Path) -> Metadata? {
  var found: Metadata? = none
  on_machine(() => { found = file_details.metadata(path, follow: false) })
  found
}

pub fn lines(texts: [Str]) -> Text { texts.join("\n") + "\n" }

// A table's lines after its heading, with single spaces.
pub fn body_of(printed: Str) -> List<Text> {
  printed.lines()[1..].map(line => line.words().list().join(" "))
}

// A way to save the first job of "capture": the command's start, and where under its target that
// is.
pub table Saver | command: Str                    | job: Str {
  split         | "capture"                       | "/job-0001.prn"
  reprint       | "--reprint 1 capture"           | ""
  with_replace  | "--reprint 1 --replace capture" | ""
}
