import ./citations { typed }
import ./conditions { Example, example_book, split_conditions }
import ./forecasts { as_printed }
import ./helpers { tell }

// A slow model of the score, which goes by the words of the forecasts that she would give.
fn printed_score(book: Book, party: [Character], topic: Topic, day: Day) -> Int {
  var scratch = copy book, total = 0
  for person in party {
    said = as_printed(tell(edit scratch, "forecast {person.name} {typed(day)}"), topic)
    if said.luck == :good { total += 1 }
    if said.luck == :bad { total -= 1 }
    if said.mark == :fair { total += 2 }
    if said.mark == :ill { total -= 2 }
  }

  total
}

// She made some of this year's forecasts before her lessons, and would make them differently now.
fn seasoned_book() -> Book {
  var book = example_book()
  for day in 360_020..360_060 { _ = tell(edit book, "forecast {typed(day)}") }
  _ = tell(edit book, "forecast Tobin\nhappened Tobin bad\nnext\n".repeat(10))
  book
}

test "she finds the stretch that trying each one by her printed words would" (
  quest: Quest,
  example: Example,
) {
  book = seasoned_book()
  party = book.characters[..2]
  year = List.filled_by(360, later => book.today + 1 + later)
  scores = year.map(day => printed_score(book, party, quest.topic, day))
  is_met = year.map(day => example.looks_met(book, day))
  var fitting = List<Stretch>()
  for at, start in year {
    if at + quest.length <= 360 and is_met[at..at + quest.length].all(met => met) {
      fitting.push(Stretch { start, score: scores[at..at + quest.length].sum() })
    }
  }

  fitting.sort_by(each => (if quest.aim == :best { -each.score } else { each.score }, each.start))
  asked = split_conditions(book, "when {example.wording}".words().list()).1
  expect find_stretch(book, quest, party, asked) == fitting.first()
}

test "a stretch lies wholly in the coming year, and the earliest wins a tie" {
  book = example_book()
  quest = Quest { aim: each(Aim.all), length: each(1, 2, 30), topic: :travel }
  expect find_stretch(book, quest, [], []) == Stretch { start: book.today + 1, score: 0 }

  last = book.today + 361 - quest.length
  late = Condition { fact: :after(last - 1), wording: "" }
  expect find_stretch(book, quest, [], [late])?.start == last
  expect find_stretch(book, quest, [], [Condition { ..late, fact: :after(last) }]) is none
}

test "she shows a stretch as a table, and keeps its forecasts" {
  var book = example_book()
  expect tell(edit book, "best 5 days of travel for Mira and Tobin") == """
    The best time for Mira and Tobin to begin 5 days of travel is 13 Mistmarch
    1000.
      It scores 26.
      Day                Mira     Tobin
      13 Mistmarch 1000  good +   bad +
      14 Mistmarch 1000  mixed +  good +
      15 Mistmarch 1000  good +   good +
      16 Mistmarch 1000  mixed +  good +
      17 Mistmarch 1000  good +   good +
      A + promises well for travel, and a - warns of it.

    """
  expect tell(edit book, "forecast Tobin 1000-11-17") == """
    Tobin, 17 Mistmarch 1000: a good day.
      Love: A small gift will be kept for years.
        (Haliel at 201° is sextile birth Quileth at 261°)
      Travel: A pass that was closed is open.
        (Ishara at 316° is conjunct birth Druara at 315°)
      Secrets: What you have hidden stays hidden.
        (Druara at 311° is trine birth Falion at 69°)

    """
  expect tell(edit book, "forget Tobin").contains("in ink")
}

test "letter case is ignored, and day and days are alike" {
  var book = example_book()
  expect tell(edit book, "BEST 1 Day of Wealth for mira") == """
    The best time for Mira to begin 1 day of wealth is 4 Frostwane 1000.
      It scores 3.
      Day               Mira
      4 Frostwane 1000  good +
      A + promises well for wealth, and a - warns of it.

    """
  expect tell(edit book, "worst 1 days of wealth for Mira") == """
    The worst time for Mira to begin 1 day of wealth is 14 Frostwane 1000.
      It scores -3.
      Day                Mira
      14 Frostwane 1000  bad -
      A + promises well for wealth, and a - warns of it.

    """
  expect tell(edit book, "best 2 days of wealth for Mira when bad for Mira") == """
    The best time for Mira to begin 2 days of wealth is 15 Thawrise 1000.
      It scores 2, and meets every condition: bad for Mira.
      Day               Mira
      15 Thawrise 1000  bad +
      16 Thawrise 1000  bad +
      A + promises well for wealth, and a - warns of it.

    """
}

test "when no stretch fits, she counts the days for each condition and writes nothing down" {
  var book = example_book()
  (length, shown) = each((4, "4 days"), (1, "1 day"))
  expect tell(edit book, "worst {length} days of battle for Tobin when moon full, moon new") == """
    No stretch of {shown} in the coming year meets every condition.
    Days that meet each one alone:
      30  moon full
      30  moon new

    """
  expect book == example_book()
}

test "she says how to ask if the words up to for are missing or wrong" {
  var book = example_book()
  line = each(
    "best",
    "best 0 days of travel for Mira",
    "worst 31 days of travel for Mira",
    "best -1 days of travel for Mira",
    "best 99999999999999999999 days of travel for Mira",
    "best five days of travel for Mira",
    "best 5 weeks of travel for Mira",
    "best 5 days travel for Mira",
    "best 5 days of fishing for Mira",
    "best 5 days of travel with Mira",
    "worst 5 days of travel",
    "worst 5 days of travel when moon purple",
  )

  expect tell(edit book, line)
    == "Give 1 to 30 days and a topic, as in: best 5 days of travel for Mira and Tobin\n"
  expect book == example_book()
}

test "she refuses what lucky does, in its words, and writes nothing down" {
  var book = example_book()
  _ = tell(edit book, "born Pip tomorrow\nborn Ada 1000-1-3")
  (today, rest, complaint) = each(
    ("1000-1-1", "", "I need a name"),
    ("1000-1-1", "Mira and", "I need a name"),
    ("1000-1-1", "Ulf", "I know nobody"),
    ("1000-1-1", "Mira and mira", "the same person twice"),
    ("1000-1-1", "Mira and Pip", "Pip isn't born"),
    ("1000-1-1", "Mira when not bad for Ada, good for Pip", "Ada isn't born"),
    ("1000-1-1", "Ulf when moon purple", "I can't read the condition"),
    ("1000-1-1", "Mira when after 1000-13-1", "no date of mine"),
    ("999999999-1-1", "Mira", "The calendar ends"),
  )

  _ = tell(edit book, "today {today}")
  before = copy book
  reply = tell(edit book, "{each("best", "worst")} 5 days of travel for {rest}")
  expect reply.contains(complaint) and reply == tell(edit book, "lucky {rest}")
  expect book == before
}

test "a stretch can end on the calendar's last day" {
  var book = example_book()
  _ = tell(edit book, "today 999999998-12-30")
  expect tell(edit book, "best 30 days of love for Mira when in 12")
    .contains("\n  30 Nightmarch 999999999  ")
}

test "a stretch is kept once, in the party's history, and a guest only gets its forecasts" {
  var book = example_book()
  line = "best 2 days of love for Mira and Pip when good for Tobin"
  reply = tell(edit book, line)
  expect tell(edit book, line) == reply
  expect book.advice.size == 1 and book.forecasts.size == 6

  start = book.advice[0].day
  for name in ["Mira", "Pip", "Tobin"] {
    history = tell(edit book, "history {name}")
    daily = [start, start + 1].map(day => book.forecast_for(name, day)?.text else "none").join("\n")
    expect history == if name == "Tobin" { daily } else { "{reply}\n{daily}" }
  }
}
