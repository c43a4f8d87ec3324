// What day_advice, week_advice and stretch_advice share. She backs each piece of advice with its
// daily forecasts, and keeps it all, so that she can be held to it later.
import ./book { Advice, Book, Character }
import ./calendar { Day }
import ./conditions { Condition }
import ./forecasts { write_down }
import ./lore { Topic }
import ./old_names { read_out }
import ./prose { columns }
import ./prospects { prospect }
import ./search { coming_year }

// Nothing that she's told can change these people's luck on this day, or whether it meets a
// condition.
pub spec fn is_settled(book: Book, people: [Character], asked: [Condition], day: Day) -> Bool {
  every person in people { book.has_forecast(person, day) }
    and every condition in asked { condition.fact.is_settled(book, day) }
}

// Someone who is named, before "when" or in a condition, is born after today.
pub spec fn names_unborn(book: Book, people: [Character], asked: [Condition]) -> Bool {
  any person in people { person.birthday > book.today } or any condition in asked {
    condition.fact is :luck(person, _) and person.birthday > book.today
  }
}

// Keeps the advice, and these people's forecasts for these days. She never changes a forecast, so
// no later lesson can undo the advice.
pub fn stand_by(edit book: Book, advice: Advice, people: [Character], days: [Day]) {
  proved require every person in people {
    every day in days { person.birthday <= day }
  }

  claim book.follows(old book) and book.today == (old book).today
  claim book.advice.has(advice)
  claim succeeds
  claim every person in people {
    every day in days { book.has_forecast(person, day) }
  }

  // What she writes is what she went by. Forecasts are kept by name, so this takes distinct names.
  claim if have_own_names(people) {
    every person in people {
      every day: Day { book.luck(person, day) == (old book).luck(person, day) }
    }
  }

  claim if have_own_names(people) {
    every person in people {
      every day: Day {
        every topic: Topic {
          prospect(book, person, day, topic) == prospect(old book, person, day, topic)
        }
      }
    }
  }

  book.keep_advice(advice)
  for person in people {
    for day in days {
      invariant if have_own_names(people) {
        every each in people {
          every date: Day { book.luck(each, date) == (old book).luck(each, date) }
        }
      }

      invariant if have_own_names(people) {
        every each in people {
          every date: Day {
            every topic: Topic {
              prospect(book, each, date, topic) == prospect(old book, each, date, topic)
            }
          }
        }
      }

      write_down(edit book, person, day)
    }
  }
}

// The advice, and then the forecasts that she kept for it.
pub fn with_forecasts(book: Book, advice: Advice, people: [Character], days: [Day]) -> Text {
  proved require every person in people {
    every day in days { book.has_forecast(person, day) }
  }

  claim result.starts_with(advice.text)

  var text = copy advice.text
  for person in people {
    for day in days {
      kept = book.forecast_for(person.name, day) else panic("`stand_by` has kept it")
      text.add("\n" + read_out(book, person, kept))
    }
  }

  text
}

pub spec fn have_own_names(people: [Character]) -> Bool {
  every one in people {
    every other in people { one == other or one.name != other.name }
  }
}

pub fn wordings(conditions: [Condition]) -> Text { conditions.map(each => each.wording).join(", ") }

// Shows which conditions are the hard ones.
pub fn tally(book: Book, conditions: [Condition]) -> Text {
  if conditions.is_empty() { return "" }
  year = coming_year(book.today)
  "Days that meet each one alone:\n"
    + columns(
      conditions.map(each => ["{year.count(day => each.is_met(book, day))}", each.wording]),
      [:right],
    )
}
