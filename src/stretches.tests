// She made some of this year's forecasts before her lessons, and would make them differently now.
import ./drawn { Example }
import ./helpers { example_book, read_conditions, tell, typed }
import ./printed { printed_score }

fn seasoned_book() -> Book {
  var book = example_book()
  for day in 360_020..360_060 { _ = tell(edit book, "forecast {typed(day)}") }
  _ = tell(edit book, "forecast Tobin\nhappened Tobin bad\nnext\n".repeat(10))
  book
}

test "she finds the stretch that trying each one by her printed words would" (
  quest: Quest,
  lasting: Example,
  starting: Example,
) {
  book = seasoned_book()
  party = book.characters[..2]
  year = List.filled_by(360, later => book.today + 1 + later)
  scores = year.map(day => printed_score(book, party, quest.topic, day))
  is_met = year.map(day => lasting.looks_met(book, day))
  var fitting = List<Stretch>()
  for at, start in year {
    if at + quest.length > 360 or not starting.looks_met(book, start) { continue }
    if is_met[at..at + quest.length].all(met => met) {
      fitting.push(Stretch { start, score: scores[at..at + quest.length].sum() })
    }
  }

  fitting.sort_by(each => (if quest.aim == :best { -each.score } else { each.score }, each.start))
  wordings = "starting {starting.wording}, {lasting.wording}"
  asked = read_conditions(book, wordings, allows_starting: true)
  expect find_stretch(book, quest, party, asked) == fitting.first()
}

test "a stretch lies wholly in the coming year, and the earliest wins a tie" {
  book = example_book()
  quest = Quest { aim: each(Aim.all), length: each(1, 2, 30), topic: :travel }
  expect find_stretch(book, quest, [], []) == Stretch { start: book.today + 1, score: 0 }

  last = book.today + 361 - quest.length
  late = Condition { fact: :after(last - 1), wording: "" }
  expect find_stretch(book, quest, [], [late])?.start == last
  expect find_stretch(book, quest, [], [Condition { ..late, fact: :after(last) }]) is none
}
