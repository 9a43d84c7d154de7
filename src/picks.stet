// Reads the operator's picks, and works out which jobs and pages they name.
import system
import ./scanner { Piece }

// Jobs and pages count from 1.
pub type Number = Int where it >= 1

// `3`, `3-5` or `3-`. With no `last`, it runs to the last one that there is.
pub data Span { first: Number, last: Number? } where first <= (last else first)

// What pages can be picked from.
pub type Source = job(Number) | remainder

pub type Choice = jobs(Span) | pages(Source, Span)

// `text` is what the operator wrote, for messages.
pub data Pick { text: Text, choice: Choice }

pub type Problem =
  | empty
  | malformed
  | zero
  | too_large
  | backwards
  | whole_remainder
  | no_such_job(jobs: Size)
  | no_remainder
  | no_such_page(pages: Size)

pub data BadPick { text: Text, problem: Problem }

BadPick is Shown {
  fn text(self) -> LogLine {
    system.unquoted_line("the pick \"{@text}\" {describe(@problem)}")
  }
}

fn describe(problem: Problem) -> Text {
  match problem {
    :empty => "is empty"
    :malformed => "should look like 7, 7-9, 7-, 7:3, 7:3-5, 7:3- or r:3"
    :zero => "has a 0, but jobs and pages count from 1"
    :too_large => "has a number that's too large for any capture"
    :backwards => "is backwards"
    :whole_remainder => "is the remainder, which is unfinished, so pick its pages, as in r:1-"
    :no_such_job(jobs) =>
      "names a job that isn't there: the capture has {jobs.with_noun("job", "jobs")}"
    :no_remainder => "names the remainder, but the capture has none"
    :no_such_page(pages) =>
      "names a page that isn't there: the table counts {pages.with_noun("page", "pages")}"
  }
}

// Reads picks that have commas between them, and fails with the first that's bad.
pub fn parse(text: Str) -> List<Pick> {
  var picks = List<Pick>()
  for one in text.split(',') {
    choice = parse_choice(one) catch problem { fail BadPick { text: one, problem } }
    picks.push(Pick { text: one, choice })
  }

  picks
}

fn parse_choice(text: Str) -> Choice {
  match text.cut(':') {
    ("", none) => fail Problem.empty
    ("r", none) => fail Problem.whole_remainder
    (jobs, none) => :jobs(parse_span(jobs))
    ("r", some(pages)) => :pages(:remainder, parse_span(pages))
    (job, some(pages)) => :pages(:job(parse_number(job)), parse_span(pages))
  }
}

fn parse_span(text: Str) -> Span {
  (before, after) = text.cut('-')
  first = parse_number(before)
  digits = after else return Span { first, last: first }
  if digits.is_empty() { return Span { first, last: none } }

  last = parse_number(digits)
  if last < first { fail Problem.backwards }
  Span { first, last }
}

fn parse_number(digits: Str) -> Number {
  if digits.is_empty() or not digits.bytes.all(byte => byte.is_digit()) { fail Problem.malformed }
  number = digits.parse_digits(10) else fail Problem.too_large
  Number.of(number) else fail Problem.zero
}

pub data Pages { first: Number, last: Number } where first <= last

// What goes into one job of a reprint: these pages of the piece, or with none, all of it.
pub data Selection { source: Source, piece: Piece, pages: Pages? }

spec fn has_job(pieces: [Piece], number: Int) -> Bool {
  1 <= number <= pieces.size and pieces[number - 1].kind is :job
}

spec fn Source.is_piece(self, piece: Piece, pieces: [Piece]) -> Bool {
  match self {
    :job(number) => has_job(pieces, number) and piece == pieces[number - 1]
    :remainder => pieces.last() == piece and piece.kind is :remainder
  }
}

// Whether the piece is the one that's named, it has those pages, and it's a job if it's taken
// whole.
pub spec fn Selection.is_among(self, pieces: [Piece]) -> Bool {
  @source.is_piece(@piece, pieces)
    and if @pages is some(pages) { pages.last <= @piece.pages } else { @piece.kind is :job }
}

// Whether the capture has everything that's named.
spec fn Choice.is_there(self, pieces: [Piece]) -> Bool {
  match self {
    :jobs(span) => has_job(pieces, span.last else span.first)
    :pages(:job(number), span) => {
      has_job(pieces, number) and (span.last else span.first) <= pieces[number - 1].pages
    }
    :pages(:remainder, span) => {
      pieces.last() is some(last)
        and last.kind is :remainder
        and (span.last else span.first) <= last.pages
    }
  }
}

// Whether these are all that's named, in order, and nothing else.
spec fn Choice.is_met_by(self, selections: [Selection], pieces: [Piece]) -> Bool {
  match self {
    :jobs(span) => {
      next = span.first + selections.size
      selections.size > 0
        and (if span.last is some(last) { next == last + 1 } else { not has_job(pieces, next) })
        and every i, selection in selections {
          selection.source is :job(number) and number == span.first + i and selection.pages is none
        }
    }
    :pages(source, span) => {
      selections is [selection]
        and selection.source == source
        and selection.pages is some(pages)
        and pages.first == span.first
        and pages.last == (span.last else selection.piece.pages)
    }
  }
}

// Whether these are each pick's selections in turn.
pub spec fn are_met_by(picks: [Pick], selections: [Selection], pieces: [Piece]) -> Bool {
  last = picks.last() else return selections.is_empty()
  any cut in 0..selections.size {
    are_met_by(picks[..picks.size - 1], selections[..cut], pieces)
      and last.choice.is_met_by(selections[cut..], pieces)
  }
}

// Returns what the picks name, in their order. Fails with the first that names anything that isn't
// among the capture's pieces.
pub fn select(picks: [Pick], pieces: [Piece]) -> List<Selection> {
  proved require every i in 0..pieces.size - 1 { pieces[i].kind is :job }
  claim succeeds == every pick in picks { pick.choice.is_there(pieces) }
  claim if succeeds { are_met_by(picks, result, pieces) }
  claim if succeeds {
    every selection in result { selection.is_among(pieces) }
  }

  var selections = List<Selection>()
  for pick in picks {
    selected = select_one(pick.choice, pieces) catch problem {
      fail BadPick { text: pick.text, problem }
    }

    selections.append(selected)
  }

  selections
}

fn select_one(choice: Choice, pieces: [Piece]) -> List<Selection> {
  proved require every i in 0..pieces.size - 1 { pieces[i].kind is :job }
  claim succeeds == choice.is_there(pieces)
  claim if succeeds { choice.is_met_by(result, pieces) }
  claim if succeeds {
    every selection in result { selection.is_among(pieces) }
  }

  jobs = if pieces.last()?.kind == :remainder { pieces.size - 1 } else { pieces.size }
  match choice {
    :jobs(span) => {
      last = span.last_within(jobs) else fail Problem.no_such_job(jobs)
      List.filled_by(last - span.first + 1, i => {
        Selection { source: :job(span.first + i), piece: pieces[span.first + i - 1], pages: none }
      })
    }
    :pages(source, span) => {
      piece = match source {
        :job(number) if number <= jobs => pieces[number - 1]
        :job(_) => fail Problem.no_such_job(jobs)
        :remainder => pieces.get(jobs) else fail Problem.no_remainder
      }

      last = span.last_within(piece.pages) else fail Problem.no_such_page(piece.pages)
      [Selection { source, piece, pages: Pages { first: span.first, last } }]
    }
  }
}

// Returns the span's last number, or none if any of it is beyond `count`.
fn Span.last_within(self, count: Size) -> Number? {
  last = @last else count
  if @first <= last <= count { last } else { none }
}
