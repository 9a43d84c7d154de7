// Reads the operator's picks, and works out which jobs and pages they name.
import system

// Jobs and pages count from 1.
pub type Number = Int where it >= 1

// `3`, `3-5` or `3-`. With no `last`, it runs to the last one that there is.
pub data Span { first: Number, last: Number? } where first <= (last else first)

// What pages can be picked from.
pub type Source = job(Number) | remainder

pub type Choice = jobs(Span) | pages(Source, Span)

// `text` is what the operator wrote, for messages.
pub data Pick { text: Text, choice: Choice }

pub type Problem = empty | malformed | zero | too_large | backwards | whole_remainder

pub data BadPick { text: Text, problem: Problem }

BadPick is Shown {
  fn text(self) -> LogLine {
    system.unquoted_line("the pick \"{@text}\" {describe(@problem)}")
  }
}

fn describe(problem: Problem) -> Text {
  match problem {
    :empty => "is empty"
    :malformed => "should look like 7, 7-9, 7-, 7:3, 7:3-5, 7:3- or r:3"
    :zero => "has a 0, but jobs and pages count from 1"
    :too_large => "has a number that's too large for any capture"
    :backwards => "is backwards"
    :whole_remainder => "is the remainder, which is unfinished, so pick its pages, as in r:1-"
  }
}

// Reads picks that have commas between them, and fails with the first that's bad.
pub fn parse(text: Str) -> List<Pick> {
  var picks = List<Pick>()
  for one in text.split(',') {
    choice = parse_choice(one) catch problem { fail BadPick { text: one, problem } }
    picks.push(Pick { text: one, choice })
  }

  picks
}

fn parse_choice(text: Str) -> Choice {
  match text.cut(':') {
    ("", none) => fail Problem.empty
    ("r", none) => fail Problem.whole_remainder
    (jobs, none) => :jobs(parse_span(jobs))
    ("r", some(pages)) => :pages(:remainder, parse_span(pages))
    (job, some(pages)) => :pages(:job(parse_number(job)), parse_span(pages))
  }
}

fn parse_span(text: Str) -> Span {
  (before, after) = text.cut('-')
  first = parse_number(before)
  digits = after else return Span { first, last: first }
  if digits.is_empty() { return Span { first, last: none } }

  last = parse_number(digits)
  if last < first { fail Problem.backwards }
  Span { first, last }
}

fn parse_number(digits: Str) -> Number {
  if digits.is_empty() or not digits.bytes.all(byte => byte.is_digit()) { fail Problem.malformed }
  number = digits.parse_digits(10) else fail Problem.too_large
  Number.of(number) else fail Problem.zero
}
