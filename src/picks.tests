fn span(first: Number, last: Number?) -> Span { Span { first, last } }

test "each form of pick is read" {
  (text, choice): (Str, Choice) = each(
    ("7", :jobs(span(7, 7))),
    ("7-7", :jobs(span(7, 7))),
    ("7-9", :jobs(span(7, 9))),
    ("7-", :jobs(span(7, none))),
    ("7:3", :pages(:job(7), span(3, 3))),
    ("7:3-5", :pages(:job(7), span(3, 5))),
    ("7:3-", :pages(:job(7), span(3, none))),
    ("r:3", :pages(:remainder, span(3, 3))),
    ("r:3-5", :pages(:remainder, span(3, 5))),
    ("r:3-", :pages(:remainder, span(3, none))),
    ("007:09-010", :pages(:job(7), span(9, 10))),
  )

  expect parse(text) == [Pick { text, choice }]
}

test "a number may have any amount of leading zeros" {
  expect parse_choice("0".repeat(100) + "7") == :jobs(span(7, 7))
}

test "picks keep their order, and may repeat" {
  expect parse("2,1:1,2").map(pick => pick.text) == ["2", "1:1", "2"]
}

test "a bad pick is refused wherever it stands" {
  (text, problem): (Str, Problem) = each(
    ("", :empty),
    ("r", :whole_remainder),
    ("0", :zero),
    ("0-1", :zero),
    ("00:1", :zero),
    ("1:0", :zero),
    ("9-7", :backwards),
    ("r:10-9", :backwards),
    ("9223372036854775808", :too_large),
    ("1:1-18446744073709551617", :too_large),
  )

  expect parse(each("{text}", "1,{text}", "{text},1", "1,{text},x")) fails BadPick { text, problem }
}

test "anything else is malformed" {
  text = each(
    "-",
    "-1",
    "+1",
    "1--",
    "1-2-3",
    "1-+2",
    ":",
    "1:",
    ":1",
    "r:",
    "1:-2",
    "1:2:3",
    "1-2:1",
    "1-:1",
    "r-",
    "1-r",
    "1:r",
    "R:1",
    " 1",
    "1 ",
    "1_0",
    "0x1",
    "1.0",
    "١",
  )

  expect parse(text) fails BadPick { text, problem: :malformed }
}

test "the message quotes the pick" {
  expect "{BadPick { text: "9-7", problem: :backwards }}" == "the pick \"9-7\" is backwards"
}
