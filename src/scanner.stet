// Works out where a capture's jobs lie, and how many pages each has. It looks at the capture one
// window at a time, so a capture doesn't have to fit in memory.
import ./commands
import ./rules

// A job ends with its separator. The remainder is whatever follows the last job.
pub type PieceKind = job | remainder
pub data Piece { kind: PieceKind, start: Size, end: Size, pages: Size } where start < end

pub fn Piece.size(self) -> Int { @end - @start }

// A raster block that runs past the end of the capture. `offset` is where its header starts.
pub type Overrun = in_header(offset: Size) | in_image(offset: Size, declared: u32, available: Size)

pub spec fn Overrun.offset(self) -> Int {
  match self {
    :in_header(offset) | :in_image(offset, _, _) => offset
  }
}

// A page of the piece that starts at the offset `piece_start`. Pages count from 1.
pub data Page { piece_start: Size, number: Int }

// How a capture divides up. The pieces are in order, and only the last can be a remainder.
// `page_ends` has only the pages that the scan was asked for, since all of them would take memory
// that grows with a job's size.
pub data Layout { pieces: List<Piece>, overrun: Overrun?, page_ends: Map<Page, Size> = Map() }

// Whether every byte before `end` is in exactly one of the pieces, and they're in order.
pub spec fn covers(pieces: [Piece], end: Int) -> Bool {
  if pieces.is_empty() { return end == 0 }
  pieces[0].start == 0
    and pieces[pieces.size - 1].end == end
    and every i in 1..pieces.size { pieces[i - 1].end == pieces[i].start }
}

// Whether the piece is long enough to hold a five-byte eject for each page that's charged to it.
spec fn has_room_for_pages(piece: Piece) -> Bool { 5 * piece.pages <= piece.end - piece.start }

// Whether a job ends with its first separator, or a remainder has none, and the piece is charged a
// page for each of its ejects.
pub spec fn Piece.is_right_for(self, capture: [u8]) -> Bool {
  @pages == rules.pages_between(capture, @start, @end) and match @kind {
    :job => @start <= @end - 4
      and rules.is_separator(capture, @end - 4)
      and rules.has_no_separator(capture, @start, @end - 4)
    :remainder => rules.has_no_separator(capture, @start, @end)
  }
}

// Whether a raster block runs past the end just as this says.
spec fn Overrun.is_right_for(self, capture: [u8]) -> Bool {
  rules.is_overrun(capture, @offset()) and match self {
    :in_header(offset) => capture.size < offset + 8
    :in_image(offset, declared, available) => {
      declared == rules.declared_length(capture, offset) and offset + 8 + available == capture.size
    }
  }
}

// Whether the damage that starts before `end` is reported, and nothing else is.
spec fn reports_damage(overrun: Overrun?, capture: [u8], end: Int) -> Bool {
  match overrun {
    none => rules.has_no_overrun(capture, 0, end)
    some(reported) => reported.is_right_for(capture)
  }
}

pub spec fn are_page_ends(page_ends: Map<Page, Size>, capture: [u8]) -> Bool {
  every page, end in page_ends {
    rules.is_page_end(capture, page.piece_start, page.number, end)
  }
}

pub spec fn Layout.is_right_for(self, capture: [u8]) -> Bool {
  covers(@pieces, capture.size)
    and (every i in 0..@pieces.size - 1 { @pieces[i].kind is :job })
    and (every piece in @pieces { piece.is_right_for(capture) })
    and reports_damage(@overrun, capture, capture.size)
    and are_page_ends(@page_ends, capture)
}

// The harm that a right layout rules out: a file that holds only part of a customer's image, or
// damage that the operator isn't told about.
pub proof fn no_block_is_cut_or_unreported(layout: Layout, capture: [u8], header: Int) {
  require layout.is_right_for(capture), rules.is_header(capture, header)

  spec block_end = rules.block_end(capture, header)
  claim every piece in layout.pieces {
    if piece.kind is :job { piece.end <= header or block_end <= piece.end - 4 }
  }

  claim (block_end > capture.size)
    == (layout.overrun is some(overrun) and overrun.offset() == header)

  rules.block_hides_its_bytes(capture, header, block_end)
  if layout.overrun is some(overrun) {
    rules.block_hides_its_bytes(
      capture,
      overrun.offset(),
      rules.block_end(capture, overrun.offset()),
    )
  }
}

// A window has to hold any one command, or the scan couldn't get past it.
pub type WindowSize = Size where it >= commands.max_size

// Scans a capture of `size` bytes, and notes where each of the `wanted` pages ends. `read_at` fills
// its buffer with the bytes from an offset.
pub fn scan<E>(
  size: Size,
  window_size: WindowSize,
  wanted: Set<Page> = Set(),
  read_at: fn(Size, edit [u8]) fails E,
) -> Layout {
  claim never panics
  claim succeeds or read_window failed _  // No capture is refused for what it holds.
  claim if succeeds { covers(result.pieces, size) }
  claim if succeeds {
    every i in 0..result.pieces.size - 1 { result.pieces[i].kind is :job }
  }

  claim if succeeds {
    every piece in result.pieces { has_room_for_pages(piece) }
  }

  // A job with a damaged raster block is never passed off as finished.
  claim if succeeds and result.overrun is some(overrun) {
    result.pieces.last() is some(last)
      and last.kind is :remainder
      and last.start <= overrun.offset() < size
  }

  // The jobs, their pages and the damage are the ones that the capture's bytes spell.
  claim every capture: List<u8> {
    if succeeds and capture.size == size and windows_came_from(capture) {
      result.is_right_for(capture)
    }
  }

  var scanner = Scanner { size, wanted }
  var buffer = List.filled(min(window_size, size), u8(0))
  while scanner.position < size {
    decreases size - scanner.position
    invariant every capture: List<u8> {
      if capture.size == size and windows_came_from(capture) { scanner.is_right_for(capture) }
    }

    edit window = buffer[..min(window_size, size - scanner.position)]
    read_window(scanner.position, edit window, read_at)
    scanner.scan_window(window)
  }

  scanner.finish()
}

// A claim can't name the calls of a function parameter, so `read_at` is only called through this.
fn read_window<E>(at: Size, edit window: [u8], read_at: fn(Size, edit [u8]) fails E) {
  read_at(at, edit window)
}

// Whether every window so far was filled with this capture's bytes.
pub spec fn windows_came_from(capture: [u8]) -> Bool {
  every read_window(at, window, _) returned _ { appears_at(capture, window, at) }
}

type Scanner {
  size: Size,
  wanted: Set<Page>,
  position: Size = 0,  // Everything before this offset has been dealt with.
  jobs: List<Piece> = [],
  job_start: Size = 0,  // Where the job that hasn't ended yet begins.
  pages: Size = 0,      // How many pages that job has so far.
  overrun: Overrun? = none,
  page_ends: Map<Page, Size> = Map(),
}
  claim @job_start <= @position <= @size
  claim covers(@jobs, @job_start)
  claim every job in @jobs { job.kind is :job and has_room_for_pages(job) }
  claim 5 * @pages <= @position - @job_start
  claim if @overrun is some(overrun) {
    @position == @size and @job_start <= overrun.offset() < @size
  }

// Whether the scanner has understood all of the capture that's before its position.
spec fn Scanner.is_right_for(self, capture: [u8]) -> Bool {
  opaque

  claim if result { capture.size == @size }

  capture.size == @size
    and (every job in @jobs { job.is_right_for(capture) })
    and rules.has_no_separator(capture, @job_start, @position)
    and @pages == rules.pages_between(capture, @job_start, @position)
    and reports_damage(@overrun, capture, @position)
    and are_page_ends(@page_ends, capture)
    and (@overrun is not none or not rules.is_in_block(capture, @position))
}

// Deals with the commands in `window`, which holds the capture's bytes from `position` on.
fn Scanner.scan_window(edit self, window: [u8]) {
  require @position < @size and @position + window.size <= @size
  require @position + window.size == @size or window.size >= commands.max_size
  claim terminates
  claim never panics
  claim @size == old @size and @position > old @position
  claim every capture: List<u8> {
    if (old self).is_right_for(capture) and appears_at(capture, window, old @position) {
      @is_right_for(capture)
    }
  }

  base = @position

  // A command that starts in the last few bytes may be cut off, so it's left for the next window.
  is_last = base + window.size == @size
  limit = if is_last { window.size } else { window.size - (commands.max_size - 1) }

  while @position < base + limit {
    decreases @size - @position
    invariant every capture: List<u8> {
      if (old self).is_right_for(capture) and appears_at(capture, window, base) {
        @is_right_for(capture)
      }
    }

    next = commands.find(window, @position - base)
    data_end = min(next?.start else limit, limit)
    prove every capture: List<u8> {
      if capture.size == @size and appears_at(capture, window, base) {
        rules.is_print_data(capture, @position, base + data_end)
      }
    } by {
      rules.print_data_in_window(capture, window, base, @position - base, data_end)
    }

    @skip_print_data(base + data_end)
    found = next else break
    if found.start >= limit { break }

    // The command is the capture's too, and `limit` has left room for all of a header.
    prove every capture: List<u8> {
      if appears_at(capture, window, base) {
        appears_at(capture, found.command.sequence, @position)
      }
    }

    prove every capture: List<u8> {
      if capture.size == @size and appears_at(capture, window, base) and found.command is :raster {
        (window.be32(found.end) else 0) == rules.declared_length(capture, @position)
      }
    } by {
      rules.length_in_window(capture, window, base, found.start)
    }

    match found.command {
      :end_job => @end_job(base + found.end)
      :eject_page => @eject_page(base + found.end)
      :raster => @skip_raster(base + found.end, window.be32(found.end))
    }
  }
}

// Moves to `end`, over bytes where no sequence starts.
fn Scanner.skip_print_data(edit self, end: Size) {
  proved require @overrun is none and @position <= end <= @size
  claim self == Scanner { ..old self, position: end }
  claim every capture: List<u8> {
    if (old self).is_right_for(capture) and rules.is_print_data(capture, old @position, end) {
      @is_right_for(capture)
    }
  } by {
    rules.stays_outside_blocks(capture, old @position, end)
  }

  @position = end
}

// Moves from the start of a separator to its `end`.
fn Scanner.end_job(edit self, end: Size) {
  proved require @overrun is none and @position + 4 == end <= @size
  claim @size == old @size and @position == end
  claim every capture: List<u8> {
    if (old self).is_right_for(capture) and appears_at(capture, rules.separator(), old @position) {
      @is_right_for(capture)
    }
  } by {
    rules.stays_outside_blocks(capture, old @position, end)
    rules.pages_add_up(capture, old @job_start, old @position, end)
  }

  @jobs.push(Piece { kind: :job, start: @job_start, end, pages: @pages })
  @position = end
  @job_start = end
  @pages = 0
}

// Moves from the start of an eject to its `end`.
fn Scanner.eject_page(edit self, end: Size) {
  proved require @overrun is none and @position + 5 == end <= @size
  claim @size == old @size and @position == end
  claim every capture: List<u8> {
    if (old self).is_right_for(capture) and appears_at(capture, rules.eject(), old @position) {
      @is_right_for(capture)
    }
  } by {
    rules.stays_outside_blocks(capture, old @position, end)
    rules.pages_add_up(capture, @job_start, old @position, end)
    rules.pages_add_up(capture, old @position, old @position + 1, end)
  }

  @position = end
  @pages += 1
  page = Page { piece_start: @job_start, number: @pages }
  if @wanted.has(page) { @page_ends[page] = end }
}

// Moves from the start of a raster's header to the end of its image, which may be far beyond the
// window. If the capture ends first, all the rest of it is inside the block. `length` was read from
// the offset `length_start`, and is none if the capture ends in the header.
fn Scanner.skip_raster(edit self, length_start: Size, length: u32?) {
  proved require @overrun is none and @position + 4 == length_start <= @size
  proved require (length is not none) == (length_start + commands.length_size <= @size)
  claim @size == old @size and @jobs == old @jobs and @pages == old @pages
  claim if length is some(image_size) and length_start + 4 + image_size <= @size {
    @position == length_start + 4 + image_size and @overrun is none
  } else {
    @overrun is some(overrun) and overrun.offset() == old @position
  }

  claim every capture: List<u8> {
    if (old self).is_right_for(capture)
        and appears_at(capture, rules.raster_sequence(), old @position)
        and (length else 0) == rules.declared_length(capture, old @position) {
      @is_right_for(capture)
    }
  } by {
    rules.block_hides_its_bytes(capture, old @position, @position)
    rules.pages_add_up(capture, @job_start, old @position, @position)
  }

  offset = @position
  declared = length else return @stop_at(:in_header(offset))
  image_start = length_start + commands.length_size
  available = @size - image_start
  if declared > available { return @stop_at(:in_image(offset, declared, available)) }

  @position = image_start + declared
}

fn Scanner.stop_at(edit self, overrun: Overrun) {
  proved require @job_start <= overrun.offset() < @size

  @overrun = overrun
  @position = @size
}

fn Scanner.finish(take self) -> Layout {
  require @position == @size

  var pieces = take @jobs
  if @job_start < @size {
    pieces.push(Piece { kind: :remainder, start: @job_start, end: @size, pages: @pages })
  }

  Layout { pieces, overrun: @overrun, page_ends: take @page_ends }
}
