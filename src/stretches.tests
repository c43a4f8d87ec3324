import ./citations { typed }
import ./conditions { Example, example_book, split_conditions }
import ./forecasts { as_printed }
import ./helpers { tell }

// A slow model of the score, which goes by the words of the forecasts that she would give.
fn printed_score(book: Book, party: [Character], topic: Topic, day: Day) -> Int {
  var scratch = copy book, total = 0
  for person in party {
    said = as_printed(tell(edit scratch, "forecast {person.name} {typed(day)}"), topic)
    if said.luck == :good { total += 1 }
    if said.luck == :bad { total -= 1 }
    if said.mark == :fair { total += 2 }
    if said.mark == :ill { total -= 2 }
  }

  total
}

// She made some of this year's forecasts before her lessons, and would make them differently now.
fn seasoned_book() -> Book {
  var book = example_book()
  for day in 360_020..360_060 { _ = tell(edit book, "forecast {typed(day)}") }
  _ = tell(edit book, "forecast Tobin\nhappened Tobin bad\nnext\n".repeat(10))
  book
}

test "she finds the stretch that trying each one by her printed words would" (
  quest: Quest,
  example: Example,
) {
  book = seasoned_book()
  party = book.characters[..2]
  year = List.filled_by(360, later => book.today + 1 + later)
  scores = year.map(day => printed_score(book, party, quest.topic, day))
  is_met = year.map(day => example.looks_met(book, day))
  var fitting = List<Stretch>()
  for at, start in year {
    if at + quest.length <= 360 and is_met[at..at + quest.length].all(met => met) {
      fitting.push(Stretch { start, score: scores[at..at + quest.length].sum() })
    }
  }

  fitting.sort_by(each => (if quest.aim == :best { -each.score } else { each.score }, each.start))
  asked = split_conditions(book, "when {example.wording}".words().list()).1
  expect find_stretch(book, quest, party, asked) == fitting.first()
}

test "a stretch lies wholly in the coming year, and the earliest wins a tie" {
  book = example_book()
  quest = Quest { aim: each(Aim.all), length: each(1, 2, 30), topic: :travel }
  expect find_stretch(book, quest, [], []) == Stretch { start: book.today + 1, score: 0 }

  last = book.today + 361 - quest.length
  late = Condition { fact: :after(last - 1), wording: "" }
  expect find_stretch(book, quest, [], [late])?.start == last
  expect find_stretch(book, quest, [], [Condition { ..late, fact: :after(last) }]) is none
}
