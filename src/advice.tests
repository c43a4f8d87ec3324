// What holds for more than one of the searches.
import ./drawn { Example, when }
import ./helpers { example_book, new_book, session, tell, typed }
import ./omens { Luck }
import ./printed { looks_like, unwrapped }

test "she says which conditions are hard when no day will do" {
  var book = example_book()
  reply = tell(edit book, "{each("lucky", "danger")} Mira when in 3, in 4, sun retrograde")
  expect reply.starts_with("No ")
    and reply.contains(" 30  in 4\n")
    and reply.contains(" 0  sun retrograde\n")
  expect book == example_book()
}

test "she doesn't search for the unborn, or past the end of the calendar" {
  var book = example_book()
  command = each("lucky Pip", "danger Pip", "wedding Mira and Pip")
  expect tell(edit book, "today 980-1-1\n{command}").contains("isn't born")
  expect tell(edit book, "today 999999999-1-1\n{command}").contains("The calendar ends")
  expect tell(edit book, "today 999999998-12-30\n{command}").starts_with("The ")
}

test "one condition that no day meets stops a search, wherever it is in a long list" {
  var book = example_book()
  command = each("lucky Mira", "wedding Mira and Tobin", "danger Mira")
  var wordings = List.filled_by(30, index => "after {index}-1-1")
  wordings.insert(each(0, 1, 3, 5, 10, 30), "sun retrograde")
  reply = tell(edit book, "{command} when {wordings.join(", ")}")
  expect reply.starts_with("No ") and book == example_book()
  expect wordings.all(wording => reply.contains("  {wording}\n"))
}

test "a long list of conditions is met and listed whole, and its last one can decide the day" {
  var book = example_book()
  command = each("lucky Mira", "wedding Mira and Tobin", "danger Mira")
  _ = tell(edit book, command)
  usual = book.advice[0].day
  month = usual.floor_mod(360) / 30 + 1
  wordings = (List.filled_by(30, index => "after {index}-1-1") + ["not in {month}"]).join(", ")
  expect unwrapped(tell(edit book, "{command} when {wordings}")).contains(" {wordings}. ")
  expect not typed(book.advice[1].day).contains("-{month}-")
}

test "no day is good, mixed or bad for someone who isn't born yet" {
  var book = example_book()
  _ = tell(edit book, "born Pip 1001-1-2")
  expect book.luck(book.characters[2], book.today + 360) is none
  expect tell(edit book, "lucky Mira when {each(Luck.all)} for Pip").starts_with("Pip isn't born")
}

test "whatever she learns or is told afterward, her advice meets all that was asked" (
  first: Example,
  second: Example,
  outcomes: [Luck; 12],
  birthday: i16,
) {
  var book = example_book()
  (command, length) = each(("wedding Mira and Tobin", 1), ("danger Tobin", 7))
  _ = tell(edit book, "{command} {when([first, second])}")
  advice = book.advice.first() else return
  for outcome in outcomes {
    _ = tell(edit book, "forecast Mira\nhappened Mira {outcome}\nnext")
  }

  _ = tell(edit book, "born Pip {typed(birthday)}")
  for day in advice.day..advice.day + length {
    expect first.looks_met(book, day) and second.looks_met(book, day)
  }
}

test "a guest who is born tomorrow stops a search today, and not tomorrow" {
  var book = example_book()
  _ = tell(edit book, "born Pip tomorrow\nborn Ada 1000-1-3")
  expect tell(edit book, "lucky Mira when good for Pip")
    .starts_with("Pip isn't born until 2 Frostwane 1000.")
  expect tell(edit book, "danger Mira when not good for Ada, not mixed for Pip")
    .starts_with("Ada isn't born until 3 Frostwane 1000.")
  expect tell(edit book, "history") == "I have no such forecasts in my book yet.\n"
  expect tell(edit book, "next\nlucky Mira when good for Pip")
    .starts_with("The best day for Mira is 29 Frostwane 1000.\n")
}

test "whenever a guest was said to be born, no correction afterward can undo her advice" {
  var book = example_book()
  (command, length) = each(("wedding Mira and Tobin", 1), ("lucky Mira", 1), ("danger Tobin", 7))
  (prefix, is_wanted) = each(("", true), ("not ", false))
  luck = each(Luck.all)
  _ = tell(edit book, "born Pip {typed(book.today + each(-3000, 0, 1, 180, 361))}")
  _ = tell(edit book, "{command} when {prefix}{luck} for Pip")
  advice = book.advice.first() else return
  for age in 0..3000 by 100 {
    var later = copy book
    _ = tell(edit later, "born Pip {typed(book.today - age)}")
    for day in advice.day..advice.day + length {
      expect looks_like(later, day, "Pip", luck.name) == is_wanted
    }
  }
}

test "of several who aren't born yet, she names the first on the line, as if asked about them" {
  var book = example_book()
  _ = tell(edit book, "born Pip 1000-1-2\nborn Ada 1000-1-3")
  before = copy book
  (line, first) = each(
    ("lucky Mira when good for Tobin, good for Ada, bad for Pip", "Ada"),
    ("lucky Mira when in 3, not mixed for Pip and good for Ada", "Pip"),
    ("lucky Mira when sun retrograde, not bad for Pip", "Pip"),
    ("wedding Mira and Ada when good for Pip", "Ada"),
    ("danger Ada when good for Pip", "Ada"),
    ("danger Mira when not bad for Ada, not bad for Pip", "Ada"),
  )

  expect tell(edit book, line) == tell(edit book, "lucky {first}")
  expect book == before
}

test "a search that finds nothing counts the days for each condition, and puts nobody in ink" {
  var book = new_book(7)
  expect session(edit book, """
    born Mira 974-3-17
    born Tobin 971-11-2
    wedding Mira and Tobin when Quileth retrograde
    lucky Mira when moon full, moon conjunct sun
    danger Tobin when moon new
    history
    forget Tobin
    people
    """)
    == """
      Entered: Mira, born 17 Seedwake 974 under the Laughing Key.

      Entered: Tobin, born 2 Mistmarch 971 under the Salt Loom.

      No day in the coming year meets every condition, and I won't pretend that one
      does.
      Days that meet each one alone:
        124  good for Mira
        132  good for Tobin
        268  Quileth direct
         92  Quileth retrograde

      No day in the coming year meets every condition, and I won't pretend that one
      does.
      Days that meet each one alone:
        124  good for Mira
         30  moon full
         11  moon conjunct sun

      No week in the coming year has 4 bad days for Tobin and meets every condition
      throughout.
      Days that meet each one alone:
        30  moon new

      I have no such forecasts in my book yet.

      I have struck out Tobin.

        Mira  born 17 Seedwake 974

      """
}
