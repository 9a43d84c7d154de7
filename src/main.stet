// splitjobs CAPTURE
//
// Lists the jobs in a capture of the printer's stream.
import cli
import io
import system
import ./report
import ./scanner { Layout }

const window_size = 1 << 16

// Lists the jobs in a capture of the printer's stream.
data Options { capture: cli.File }

Options is cli.Cli { capture as "CAPTURE" }

fn scan_file(path: Path) -> Layout {
  capture = io.open(path)
  capture.fail_if_changed(() => {
    scanner.scan(capture.size(), window_size, (at, edit window) => {
      if capture.read_at(at, edit window) < window.size { fail capture.error(:changed) }
    })
  })
}

fn main() -> u8 {
  options = cli.read<Options>("splitjobs") catch e { return cli.report(e) }
  layout = scan_file(options.capture.path()) catch e { return io.report(2, "splitjobs: {e}") }
  for piece in layout.pieces {
    Console.print("{piece.kind.name} {piece.start} {piece.size()} {piece.pages}")
  }

  overrun = layout.overrun else return 0
  io.report(1, "splitjobs: {system.unquoted_line(report.describe_overrun(overrun))}")
}
