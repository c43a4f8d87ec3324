import ./helpers { new_book, tell }

// Under this sky, she foretells Mira a mixed day.
fn book_with_forecast() -> Book {
  var book = new_book(7)
  _ = tell(edit book, "born Mira 974-3-17\nforecast Mira")
  book
}

test "a miss raises one overlooked influence, and leaves the forecast alone" {
  var book = book_with_forecast()
  forecast = copy book.forecasts[0]
  excuse = tell(edit book, "next\nhappened Mira yesterday bad: she lost it all: every coin")
  expect excuse.contains("a mixed day, and it was bad: \"she lost it all: every coin\"")

  [blamed] = book.weights.misses.keys() else panic("one influence should have been blamed")
  expect not forecast.heeded.has(blamed)
  expect tell(edit book, "lessons").ends_with("\n  2  {name_influence(blamed)}\n")
  expect tell(edit book, "forecast Mira yesterday") == forecast.text
  expect tell(edit book, "history Mira") == forecast.text + excuse
}

test "she looks first in the part of life that was named" {
  var book = book_with_forecast()
  topic = each("travel", "battle")
  expect tell(edit book, "happened Mira bad {topic}")
    .replace("\n ", "")
    .contains("matters of {topic}")
}

test "when she was right, no weight changes" {
  var book = book_with_forecast()
  _ = tell(edit book, "happened Mira mixed")
  expect book.accounts.size == 1 and book.weights == Weights {}
}

test "she admits it when nothing overlooked fits" {
  book = book_with_forecast()
  forecast = book.forecasts[0]
  report = Report {
    person: book.characters[0],
    day: book.today,
    outcome: :bad,
    topic: none,
    story: "",
  }

  fair_omens = book.omens(report.person, report.day).filter(omen => omen.is_fair())
  expect overlooked(fair_omens, forecast, report, book.weights) is none
  expect explain(forecast, report, none, book.weights).contains("I was wrong.")
}

test "she accounts only for a forecast day that has come, and only once" {
  (line, complaint) = each(
    ("happened Mira yesterday bad", "I made no forecast"),
    ("happened Mira tomorrow bad", "hasn't come yet"),
    ("happened Mira good", "already accounted"),
    ("happened Mira dreadful", "good, mixed or bad"),
    ("happened", "good, mixed or bad"),
  )

  var book = book_with_forecast()
  _ = tell(edit book, "forecast Mira tomorrow\nhappened Mira bad")
  before = copy book
  expect tell(edit book, line).contains(complaint)
  expect book == before
}

test "a run of bad days makes her gloomier about later ones" {
  var book = new_book(each(1, 2, 7))
  _ = tell(edit book, "born Mira 974-3-17")
  before = bad_days_in_1001(book)
  for _ in 0..40 {
    _ = tell(edit book, "forecast Mira\nhappened Mira bad\nnext")
  }

  expect bad_days_in_1001(book) > before + 60
}

fn bad_days_in_1001(book: Book) -> Int {
  List
    .filled_by(360, day => book.outlook(book.characters[0], 1001 * 360 + day).luck())
    .count(luck => luck == :bad)
}
