// Gives a person their forecast for a day, and keeps it in the book.
import ./book { Book, Character }
import ./calendar { Day }
import ./composing { compose }
import ./lore { Topic }
import ./old_names { read_out }
import ./prose { Refusal }
import ./prospects { prospect }

// She forecasts each day once for each person. After that, she reads out what she wrote.
pub fn forecast(edit book: Book, person: Character, day: Day) -> Text {
  claim book.follows(old book)
  claim if person.birthday <= day { succeeds }
  claim if (old book).forecast_for(person.name, day) is some(kept) {
    succeeds and result == read_out(old book, person, kept)
  }

  // A new one is kept as she gives it, and has the present names.
  claim if succeeds and (old book).forecast_for(person.name, day) is none {
    book.forecast_for(person.name, day) is some(kept)
      and kept.text == result
      and kept.body_names == book.body_names
  }

  // Its verdict is the one that a search would have gone by.
  claim if succeeds {
    book.forecast_for(person.name, day)?.luck == (old book).luck(person, day)
  }

  // Writing it down changes nobody's luck or prospects.
  claim every other: Character {
    if other == person or other.name != person.name {
      every date: Day { book.luck(other, date) == (old book).luck(other, date) }
    }
  }

  claim every other: Character {
    if other == person or other.name != person.name {
      every date: Day {
        every topic: Topic {
          prospect(book, other, date, topic) == prospect(old book, other, date, topic)
        }
      }
    }
  }

  if book.forecast_for(person.name, day) is some(kept) { return read_out(book, person, kept) }
  check_born(book, person, day)
  written = compose(book, person, day)
  book.keep_forecast(written)
  written.text
}

// Keeps this day's forecast without giving it, unless she has one already.
pub fn write_down(edit book: Book, person: Character, day: Day) {
  proved require person.birthday <= day

  claim book.follows(old book) and book.has_forecast(person, day)

  // Writing it down changes nobody's luck or prospects, so the advice that led to it stays true.
  claim every other: Character {
    if other == person or other.name != person.name {
      every date: Day { book.luck(other, date) == (old book).luck(other, date) }
    }
  }

  claim every other: Character {
    if other == person or other.name != person.name {
      every date: Day {
        every topic: Topic {
          prospect(book, other, date, topic) == prospect(old book, other, date, topic)
        }
      }
    }
  }

  if book.forecast_for(person.name, day) is none { book.keep_forecast(compose(book, person, day)) }
}

pub fn check_born(book: Book, person: Character, day: Day) {
  if day < person.birthday {
    fail Refusal {
      message: "{person.name} isn't born until {book.show(person.birthday)}. To set the date in your "
        + "story, say today and a date.",
    }
  }
}
