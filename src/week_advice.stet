// Warns of a dangerous week, for `danger`.
import ./advice { is_settled, names_unborn, stand_by, tally, with_forecasts, wordings }
import ./book { Advice, Book, Character }
import ./calendar { Day, max_year }
import ./conditions { Condition, all_hold, everyone_concerned }
import ./forecasts { check_born }
import ./prose { paragraph }
import ./search { bad_days, bad_days_in_dangerous_week, week_from, worst_week }

// The 7 days from `start` have at least 4 bad ones, and each meets all that was asked.
spec fn threatens(book: Book, person: Character, asked: [Condition], start: Day) -> Bool {
  bad_days(book, person, start) >= 4
    and every day in start..start + 7 { all_hold(asked, book, day) }
}

spec fn has_week(book: Book, person: Character, asked: [Condition]) -> Bool {
  any start in book.today + 1..=book.today + 354 { threatens(book, person, asked, start) }
}

pub fn dangerous_week(edit book: Book, person: Character, asked: [Condition]) -> Text {
  claim fails == ((old book).today >= max_year * 360 or names_unborn(old book, [person], asked))
  claim if fails { identical(book, old book) }

  // If there's such a week, she names one that will stay so, and keeps what she said.
  claim if succeeds and has_week(old book, person, asked) {
    any advice in book.advice {
      book.today < advice.day <= book.today + 354
        and threatens(old book, person, asked, advice.day)
        and every day in advice.day..advice.day + 7 { is_settled(book, [person], asked, day) }
        and advice.people_names == [person.name]
        and advice.text.starts_with(announce_week(old book, person, advice.day))
        and result.starts_with(advice.text)
    }
  }

  // Otherwise she says so, and writes nothing down.
  claim if succeeds and not has_week(old book, person, asked) {
    identical(book, old book) and result.starts_with(no_week(person, asked))
  }

  concerned = everyone_concerned([person], asked)
  for each in concerned { check_born(book, each, book.today) }
  start = worst_week(book, person, asked) else return no_week(person, asked) + tally(book, asked)
  var text = announce_week(book, person, start)
  if not asked.is_empty() {
    text.add(paragraph("Each day meets every condition: {wordings(asked)}.", indent: 2))
  }

  advice = Advice { people_names: [person.name], day: start, text }
  week = week_from(start)
  stand_by(edit book, advice, concerned, week)
  with_forecasts(book, advice, concerned, week)
}

fn announce_week(book: Book, person: Character, start: Day) -> Text {
  paragraph("The most dangerous week for {person.name} begins on {book.show(start)}.") + paragraph(
    "{bad_days(book, person, start)} of its 7 days are bad. Settle your affairs.",
    indent: 2,
  )
}

fn no_week(person: Character, asked: [Condition]) -> Text {
  proviso = if asked.is_empty() { "" } else { " and meets every condition throughout" }
  paragraph(
    "No week in the coming year has {bad_days_in_dangerous_week} bad days for "
      + "{person.name}{proviso}."
  )
}
