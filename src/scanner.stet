// Works out where a capture's jobs lie, and how many pages each has. It looks at the capture one
// window at a time, so a capture doesn't have to fit in memory.
import ./commands

// A job ends with its separator. The remainder is whatever follows the last job.
pub type PieceKind = job | remainder
pub data Piece { kind: PieceKind, start: Size, end: Size, pages: Size } where start < end

pub fn Piece.size(self) -> Int { @end - @start }

// A raster block that runs past the end of the capture. `offset` is where its header starts.
pub type Overrun = in_header(offset: Size) | in_image(offset: Size, declared: u32, available: Size)

spec fn Overrun.offset(self) -> Int {
  match self {
    :in_header(offset) | :in_image(offset, _, _) => offset
  }
}

// How a capture divides up. The pieces are in order, and only the last can be a remainder.
pub data Layout { pieces: List<Piece>, overrun: Overrun? }

// Whether every byte before `end` is in exactly one of the pieces, and they're in order.
spec fn covers(pieces: [Piece], end: Int) -> Bool {
  if pieces.is_empty() { return end == 0 }
  pieces[0].start == 0
    and pieces[pieces.size - 1].end == end
    and every i in 1..pieces.size { pieces[i - 1].end == pieces[i].start }
}

// Whether the piece is long enough to hold a five-byte eject for each page that's charged to it.
spec fn has_room_for_pages(piece: Piece) -> Bool { 5 * piece.pages <= piece.end - piece.start }

// A window has to hold any one command, or the scan couldn't get past it.
pub type WindowSize = Size where it >= commands.max_size

// Scans a capture of `size` bytes. `read_at` fills its buffer with the bytes from an offset.
pub fn scan<E>(
  size: Size,
  window_size: WindowSize,
  read_at: fn(Size, edit [u8]) fails E,
) -> Layout {
  claim if succeeds { covers(result.pieces, size) }
  claim if succeeds {
    every i in 0..result.pieces.size - 1 { result.pieces[i].kind is :job }
  }

  claim if succeeds {
    every piece in result.pieces { has_room_for_pages(piece) }
  }

  // A job with a damaged raster block is never passed off as finished.
  claim if succeeds and result.overrun is some(overrun) {
    result.pieces.last() is some(last)
      and last.kind is :remainder
      and last.start <= overrun.offset() < size
  }

  var scanner = Scanner { size }
  var buffer = List.filled(min(window_size, size), u8(0))
  while scanner.position < size {
    decreases size - scanner.position

    edit window = buffer[..min(window_size, size - scanner.position)]
    read_at(scanner.position, edit window)
    scanner.scan_window(window)
  }

  scanner.finish()
}

type Scanner {
  size: Size,
  position: Size = 0,  // Everything before this offset has been dealt with.
  jobs: List<Piece> = [],
  job_start: Size = 0,  // Where the job that hasn't ended yet begins.
  pages: Size = 0,      // How many pages that job has so far.
  overrun: Overrun? = none,
}
  claim @job_start <= @position <= @size
  claim covers(@jobs, @job_start)
  claim every job in @jobs { job.kind is :job and has_room_for_pages(job) }
  claim 5 * @pages <= @position - @job_start
  claim if @overrun is some(overrun) {
    @position == @size and @job_start <= overrun.offset() < @size
  }

// Deals with the commands in `window`, which holds the capture's bytes from `position` on.
fn Scanner.scan_window(edit self, window: [u8]) {
  require @position < @size and @position + window.size <= @size
  require @position + window.size == @size or window.size >= commands.max_size
  claim terminates
  claim @size == old @size and @position > old @position

  base = @position

  // A command that starts in the last few bytes may be cut off, so it's left for the next window.
  is_last = base + window.size == @size
  limit = if is_last { window.size } else { window.size - (commands.max_size - 1) }

  while @position < base + limit {
    decreases @size - @position

    found = commands.find(window, @position - base) else break
    if found.start >= limit { break }

    @position = base + found.end
    match found.command {
      :end_job => @end_job()
      :eject_page => @pages += 1
      :raster => @skip_raster(base + found.start, window.be32(found.end))
    }
  }

  @position = max(@position, base + limit)
}

fn Scanner.end_job(edit self) {
  require @overrun is none and @job_start < @position

  @jobs.push(Piece { kind: :job, start: @job_start, end: @position, pages: @pages })
  @job_start = @position
  @pages = 0
}

// Moves from the end of a raster's sequence to the end of its image, which may be far beyond the
// window. If the capture ends first, all the rest of it is inside the block. `length` is none if
// the capture ends in the header.
fn Scanner.skip_raster(edit self, offset: Size, length: u32?) {
  require @overrun is none and @job_start <= offset < @position
  require length is none or @position + commands.length_size <= @size
  claim @jobs == old @jobs and @pages == old @pages
  claim if length is some(image_size) and old @position + 4 + image_size <= @size {
    @position == old @position + 4 + image_size and @overrun is none
  } else {
    @overrun is some(overrun) and overrun.offset() == offset
  }

  declared = length else return @stop_at(:in_header(offset))
  image_start = @position + commands.length_size
  available = @size - image_start
  if declared > available { return @stop_at(:in_image(offset, declared, available)) }

  @position = image_start + declared
}

fn Scanner.stop_at(edit self, overrun: Overrun) {
  proved require @job_start <= overrun.offset() < @size

  @overrun = overrun
  @position = @size
}

fn Scanner.finish(take self) -> Layout {
  require @position == @size

  var pieces = take @jobs
  if @job_start < @size {
    pieces.push(Piece { kind: :remainder, start: @job_start, end: @size, pages: @pages })
  }

  Layout { pieces, overrun: @overrun }
}
