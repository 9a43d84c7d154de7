// Works out where a capture's jobs lie, and how many pages each has. It looks at the capture one
// window at a time, so a capture doesn't have to fit in memory.
import ./commands

// A job ends with its separator. The remainder is whatever follows the last job.
pub type PieceKind = job | remainder
pub data Piece { kind: PieceKind, start: Size, end: Size, pages: Size }

pub fn Piece.size(self) -> Int { @end - @start }

// A raster block that runs past the end of the capture. `offset` is where its header starts.
pub type Overrun = in_header(offset: Size) | in_image(offset: Size, declared: u32, available: Size)

// How a capture divides up. The pieces are in order, and only the last can be a remainder.
pub data Layout { pieces: List<Piece>, overrun: Overrun? }

// A window has to hold any one command, or the scan couldn't get past it.
pub type WindowSize = Size where it >= commands.max_size

// Scans a capture of `size` bytes. `read_at` fills its buffer with the bytes from an offset.
pub fn scan<E>(
  size: Size,
  window_size: WindowSize,
  read_at: fn(Size, edit [u8]) fails E,
) -> Layout {
  var scanner = Scanner { size }
  var buffer = List.filled(min(window_size, size), u8(0))
  while scanner.position < size {
    edit window = buffer[..min(window_size, size - scanner.position)]
    read_at(scanner.position, edit window)
    scanner.scan_window(window)
  }

  scanner.finish()
}

type Scanner {
  size: Size,
  position: Size = 0,  // Everything before this offset has been dealt with.
  jobs: List<Piece> = [],
  job_start: Size = 0,  // Where the job that hasn't ended yet begins.
  pages: Size = 0,      // How many pages that job has so far.
  overrun: Overrun? = none,
}

// Deals with the commands in `window`, which holds the capture's bytes from `position` on.
fn Scanner.scan_window(edit self, window: [u8]) {
  base = @position

  // A command that starts in the last few bytes may be cut off, so it's left for the next window.
  is_last = base + window.size == @size
  limit = if is_last { window.size } else { window.size - (commands.max_size - 1) }

  while @position < base + limit {
    found = commands.find(window, @position - base) else break
    if found.start >= limit { break }

    @position = base + found.end
    match found.command {
      :end_job => @end_job()
      :eject_page => @pages += 1
      :raster => @skip_raster(base + found.start, window.be32(found.end))
    }
  }

  @position = max(@position, base + limit)
}

fn Scanner.end_job(edit self) {
  @jobs.push(Piece { kind: :job, start: @job_start, end: @position, pages: @pages })
  @job_start = @position
  @pages = 0
}

// Moves from the end of a raster's sequence to the end of its image, which may be far beyond the
// window. If the capture ends first, all the rest of it is inside the block. `length` is none if
// the capture ends in the header.
fn Scanner.skip_raster(edit self, offset: Size, length: u32?) {
  declared = length else return @stop_at(:in_header(offset))
  image_start = @position + commands.length_size
  available = @size - image_start
  if declared > available { return @stop_at(:in_image(offset, declared, available)) }

  @position = image_start + declared
}

fn Scanner.stop_at(edit self, overrun: Overrun) {
  @overrun = overrun
  @position = @size
}

fn Scanner.finish(take self) -> Layout {
  var pieces = take @jobs
  if @job_start < @size {
    pieces.push(Piece { kind: :remainder, start: @job_start, end: @size, pages: @pages })
  }

  Layout { pieces, overrun: @overrun }
}
