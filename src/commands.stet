// The printer's command language. Every byte that isn't part of a command is print data.
import extra/multi_search

// A raster block's sequence is followed by the length of its image, as a big-endian u32, and then
// by the image, whose bytes may be anything.
pub const length_size = 4

pub table Command | sequence: Str | operand_size: Size {
  end_job         | "\u{1b}END"   | 0
  eject_page      | "\u{1b}PAGE"  | 0
  raster          | "\u{1b}IMG"   | length_size
}

// The most bytes that have to be read to understand one command.
pub const max_size =
  Command.all.map(command => command.sequence.size + command.operand_size).max() else 0

// A command's sequence, and where it lies in the bytes that were searched.
pub data Found { command: Command, start: Size, end: Size }

const searcher = compile_searcher()

fn compile_searcher() -> multi_search.Searcher {
  sequences = Command.all.map(command => command.sequence.bytes)
  multi_search.compile(sequences, :first, ignore_case: false) else panic("a sequence is empty")
}

// Returns the first whole sequence that starts at or after `from`.
pub fn find(bytes: [u8], from: Size) -> Found? {
  require from <= bytes.size
  claim never panics
  claim if result is some(found) {
    from <= found.start and found.end == found.start + found.command.sequence.size <= bytes.size
  }

  // What's found is really there, and no sequence is passed over on the way to it.
  claim if result is some(found) { appears_at(bytes, found.command.sequence, found.start) }
  claim every at in from..(result?.start else bytes.size) {
    every command: Command { not appears_at(bytes, command.sequence, at) }
  }

  found = try searcher.find(bytes, from)
  Found { command: Command.all[found.index], start: found.start, end: found.end }
}
