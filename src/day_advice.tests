import ./drawn { Example, when }
import ./helpers { book_of_six, example_book, tell }
import ./printed { check_citations, looks_like, row_for, unwrapped }

fn suits_wedding(book: Book, examples: [Example], day: Day) -> Bool {
  examples.all(example => example.looks_met(book, day))
    and looks_like(book, day, "Mira", "good")
    and looks_like(book, day, "Tobin", "good")
    and not row_for(book, "Quileth", day).remarks.has("retrograde")
}

test "a wedding day meets all that was asked, and is refused only if there's none" (
  first: Example,
  second: Example,
) {
  var book = example_book()
  reply = tell(edit book, "wedding Mira and Tobin {when([first, second])}")
  if book.advice.first() is some(advice) {
    expect reply.starts_with("The best wedding day for Mira and Tobin is {book.show(advice.day)}.")
    expect 1 <= advice.day - book.today <= 360
    expect suits_wedding(book, [first, second], advice.day)
    expect check_citations(book, advice.text, advice.day) >= 1
  } else {
    expect reply.starts_with("No day")
    for day in 360_001..=360_360 { expect not suits_wedding(book, [first, second], day) }
  }
}

test "a lucky day is good for everyone who was named, and comes with each one's forecast" {
  var book = book_of_six()
  names = book.characters.first_items(each(1..=5)).map(person => person.name)
  parts = tell(edit book, "lucky {names.join(" and ")}").split_text("\n\n").map(part => "{part}")
  date = book.show(book.advice[0].day)
  expect unwrapped(parts[0]).starts_with("The best day for {names.join(" and ")} is {date}.")
  expect parts[1..].map(part => "{part.cut('\n').0}")
    == names.map(name => "{name}, {date}: a good day.")
}

test "no day is recommended if each is less than good for someone" {
  var book = book_of_six()
  expect tell(edit book, "lucky Mira and Tobin and Pip and Ada and Bram and Cleo")
    .starts_with("No day")
  for day in 360_001..=360_360 {
    expect book.characters.any(person => not looks_like(book, day, person.name, "good"))
  }
}

test "a day that she has called bad is never recommended, whatever she has learned since" {
  var book = example_book()
  for _ in 0..30 { _ = tell(edit book, "next\nforecast Mira") }
  for _ in 0..60 {
    _ = tell(edit book, "next\nforecast Mira\nhappened Mira good")
  }

  _ = tell(edit book, "today 1000-1-1")
  changed = book.forecasts.first_where(
    kept => kept.luck == :bad and book.outlook(book.characters[0], kept.day).luck() == :good
  ) else panic("she should have changed her mind about some day")
  only_then = "when after {book.show(changed.day - 1)}, before {book.show(changed.day + 1)}"
  expect tell(edit book, "lucky Mira {only_then}").starts_with("No day")
}

test "each recommendation is kept once, even if others are for the same day" {
  var book = example_book()
  both = tell(edit book, "lucky Mira and Tobin")
  day = book.advice[0].day
  only_then = "when after {book.show(day - 1)}, before {book.show(day + 1)}"
  mira = tell(edit book, "lucky Mira {only_then}")
  tobin = tell(edit book, "lucky Tobin {only_then}")
  expect tell(edit book, "lucky Mira {only_then}") == mira
  expect book.advice.map(advice => advice.day) == [day, day, day]

  // A reply has the recommendation, and then the forecasts.
  [for_both, mira_forecast, tobin_forecast] = both.split_text("\n\n") else panic("not {both}")
  (for_mira, for_tobin) = (mira.cut_text("\n\n").0, tobin.cut_text("\n\n").0)
  expect tell(edit book, "history Mira") == "{for_both}\n\n{for_mira}\n\n{mira_forecast}\n"
  expect tell(edit book, "history Tobin") == "{for_both}\n\n{for_tobin}\n\n{tobin_forecast}"
}

test "advice comes with one forecast for each person that it asks about" {
  var book = example_book()
  _ = tell(edit book, "born Ada today")
  reply =
    tell(edit book, "lucky Mira when not bad for Pip, good for pip, good for Mira, not bad for Ada")
  expect book.forecasts.map(kept => kept.name) == ["Mira", "Pip", "Ada"]
  expect reply == book.advice[0].text + book.forecasts.map(kept => "\n{kept.text}").join("")
}

test "a day that she picked for being good for a guest stays so, whatever she learns" {
  var book = example_book()
  _ = tell(edit book, "{each("lucky Mira", "wedding Mira and Tobin")} when good for Pip")
  _ = tell(edit book, "forecast Tobin\nhappened Tobin bad\nnext\n".repeat(10))
  expect looks_like(book, book.advice[0].day, "Pip", "good")
}

test "she won't pick a day by the luck of a guest whose birthday was mistyped as a future one" {
  var book = example_book()
  _ = tell(edit book, "born Pip 1001-5-5")
  before = copy book
  search = "wedding Mira and Tobin when not bad for Pip"
  expect tell(edit book, search) == """
    Pip isn't born until 5 Bloomwake 1001. To set the date in your story, say
    today and a date.

    """
  expect book == before

  expect tell(edit book, "born Pip 991-5-5") == """
    Corrected: Pip, born 5 Bloomwake 991 under the Iron Mask.
      That replaces Pip, born 5 Bloomwake 1001.

    """
  reply = tell(edit book, search)
  expect reply.starts_with("The best wedding day for Mira and Tobin is 4 Rusttide 1000.\n")
  expect reply.contains("\nPip, 4 Rusttide 1000: a mixed day.\n")
}
