fn span(first: Number, last: Number?) -> Span { Span { first, last } }

test "each form of pick is read" {
  (text, choice): (Str, Choice) = each(
    ("7", :jobs(span(7, 7))),
    ("7-7", :jobs(span(7, 7))),
    ("7-9", :jobs(span(7, 9))),
    ("7-", :jobs(span(7, none))),
    ("7:3", :pages(:job(7), span(3, 3))),
    ("7:3-5", :pages(:job(7), span(3, 5))),
    ("7:3-", :pages(:job(7), span(3, none))),
    ("r:3", :pages(:remainder, span(3, 3))),
    ("r:3-5", :pages(:remainder, span(3, 5))),
    ("r:3-", :pages(:remainder, span(3, none))),
    ("007:09-010", :pages(:job(7), span(9, 10))),
  )

  expect parse(text) == [Pick { text, choice }]
}

test "a number may have any amount of leading zeros" {
  expect parse_choice("0".repeat(100) + "7") == :jobs(span(7, 7))
}

test "picks keep their order, and may repeat" {
  expect parse("2,1:1,2").map(pick => pick.text) == ["2", "1:1", "2"]
}

test "a bad pick is refused wherever it stands" {
  (text, problem): (Str, Problem) = each(
    ("", :empty),
    ("r", :whole_remainder),
    ("0", :zero),
    ("0-1", :zero),
    ("00:1", :zero),
    ("1:0", :zero),
    ("9-7", :backwards),
    ("r:10-9", :backwards),
    ("9223372036854775808", :too_large),
    ("1:1-18446744073709551617", :too_large),
  )

  expect parse(each("{text}", "1,{text}", "{text},1", "1,{text},x")) fails BadPick { text, problem }
}

test "anything else is malformed" {
  text = each(
    "-",
    "-1",
    "+1",
    "1--",
    "1-2-3",
    "1-+2",
    ":",
    "1:",
    ":1",
    "r:",
    "1:-2",
    "1:2:3",
    "1-2:1",
    "1-:1",
    "r-",
    "1-r",
    "1:r",
    "R:1",
    " 1",
    "1 ",
    "1_0",
    "0x1",
    "1.0",
    "١",
  )

  expect parse(text) fails BadPick { text, problem: :malformed }
}

test "the message quotes the pick" {
  expect "{BadPick { text: "9-7", problem: :backwards }}" == "the pick \"9-7\" is backwards"
}

const two_pages = Piece { kind: :job, start: 0, end: 20, pages: 2 }
const no_pages = Piece { kind: :job, start: 20, end: 24, pages: 0 }
const unfinished = Piece { kind: :remainder, start: 24, end: 50, pages: 3 }

fn whole(number: Number, piece: Piece) -> Selection {
  Selection { source: :job(number), piece, pages: none }
}

fn pages_of(source: Source, piece: Piece, first: Number, last: Number) -> Selection {
  Selection { source, piece, pages: Pages { first, last } }
}

test "an open range ends at the last job, and never takes the remainder" {
  pieces: List<Piece> = each([two_pages, no_pages], [two_pages, no_pages, unfinished])
  expect select(parse("1-"), pieces) == [whole(1, two_pages), whole(2, no_pages)]
}

test "picks are selected in their order, even if they overlap" {
  expect select(parse("r:2-,2,1:1-,1:2,1"), [two_pages, no_pages, unfinished]) == [
    pages_of(:remainder, unfinished, 2, 3),
    whole(2, no_pages),
    pages_of(:job(1), two_pages, 1, 2),
    pages_of(:job(1), two_pages, 2, 2),
    whole(1, two_pages),
  ]
}

test "nothing is trimmed to fit" {
  (text, problem): (Str, Problem) = each(
    ("3", :no_such_job(2)),
    ("3-", :no_such_job(2)),
    ("3:1", :no_such_job(2)),
    ("1-3", :no_such_job(2)),
    ("1-9223372036854775807", :no_such_job(2)),
    ("1:2-3", :no_such_page(2)),
    ("1:3-", :no_such_page(2)),
    ("2:1-", :no_such_page(0)),
    ("r:4", :no_such_page(3)),
  )

  expect select(parse("1,{text}"), [two_pages, no_pages, unfinished]) fails BadPick {
    text,
    problem,
  }
}

test "a capture may have no jobs, or no remainder" {
  expect select(parse("1-"), []) fails BadPick { problem: :no_such_job(0), .. }
  expect select(parse("1-"), [unfinished]) fails BadPick { problem: :no_such_job(0), .. }
  expect select(parse("r:1"), []) fails BadPick { problem: :no_remainder, .. }
  expect select(parse("r:1"), [two_pages]) fails BadPick { problem: :no_remainder, .. }
}
