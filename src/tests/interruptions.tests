// Helpers that pause a run just before one of its file operations, to kill it or to meddle with its
// files.
import io
import sim
import server/scenarios { CommandResult, run_command, start_command }
import ./machine { files_on_disk, on_machine }

// Pauses one run after another on the same machine, each at the next operation.
pub type Sweep { operation: Int }

pub fn Sweep.new() -> Sweep { Sweep { operation: 1 } }

// A name for the next run to save to, which no earlier one has used.
pub fn Sweep.target(self) -> Text { "out-{@operation}" }

// Returns the results of `run` and `meddle`. The second is none if the run ended before its
// operation, which means that the sweep has tried them all. `meddle` is given what `sim.kill`
// takes.
pub fn Sweep.interrupt<A, B>(
  edit self,
  run: concurrent fn() -> A,
  meddle: concurrent fn(Int) -> B,
) -> (A, B?) {
  operation = @operation
  @operation += 1
  sim.pause_at_file_operation(operation, 1m, run, meddle)
}

// Has the test run again from its start for each of the command's operations, as `each` does, and
// once more with no interruption. Returns the run, and what `meddle` returned if it was called.
pub fn interrupt_anywhere<B>(command: Str, meddle: concurrent fn() -> B) -> (CommandResult, B?) {
  at_each_operation(() => run_command(command), _ => meddle())
}

// The same, but the run is killed there.
pub fn kill_anywhere(command: Str) {
  _ = at_each_operation(() => start_command(command).wait_for_exit(1m), caller => sim.kill(caller))
}

fn at_each_operation<A, B>(run: concurrent fn() -> A, meddle: concurrent fn(Int) -> B) -> (A, B?) {
  count = count_operations(run)
  operation = each(1..=count + 1)
  var sweep = Sweep { operation }
  (result, meddled) = sweep.interrupt(run, meddle)
  expect (meddled is none) == (operation > count)  // So no operation was left out.
  (result, meddled)
}

// This is a rehearsal, which leaves no trace on the machine or its clock.
fn count_operations<A>(run: concurrent fn() -> A) -> Int {
  digits = sim.in_own_run(() => {
    before = sim.file_operations()
    _ = run()
    concat(["{sim.file_operations() - before}"])
  })

  digits.to_int() else panic("it was written as a number")
}

// Splits "capture", and calls `meddle` with FOLDER as soon as the copy has begun. Returns that run
// and its FOLDER.
pub fn interrupt_the_copy(
  is_folder_there: Bool = false,
  meddle: concurrent fn(Path),
) -> (CommandResult, Path) {
  var sweep = Sweep.new()
  loop {
    name = sweep.target()
    folder: Path = "./{name}"
    if is_folder_there { on_machine(() => io.make_folders(folder)) }
    (run, was_copying) = sweep.interrupt(
      () => run_command("capture {name}"),
      _ => {
        is_copying = folder_of_unfinished("job-0001.prn") is not none
        if is_copying { meddle(folder) }
        is_copying
      },
    )

    expect was_copying is not none  // The copy begins before the run ends.
    if was_copying == true { return (run, folder) }
    expect run.exit_code == 0
  }
}

// Kills a split of "capture" into "jobs" as soon as it has begun this file, and returns the folder
// that has it.
pub fn leave_unfinished_split(last_file: Str) -> Text {
  var sweep = Sweep.new()
  loop {
    (_, killed) = sweep.interrupt(
      () => start_command("capture jobs").wait_for_exit(1m),
      caller => sim.kill(caller),
    )

    expect killed is not none
    if folder_of_unfinished(last_file) is some(folder) { return folder }
  }
}

fn folder_of_unfinished(file: Str) -> Text? {
  paths = files_on_disk()
  path = try paths.first_where(path => path.starts_with(".partial") and path.ends_with("/{file}"))
  path.trim_suffix("/{file}")
}
