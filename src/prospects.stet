// Reads a forecast back for what a stretch is scored by: its verdict, and its line on one topic.
import ./almanac { cite_omen }
import ./book { Book, Character, Forecast }
import ./calendar { Day }
import ./composing { compose }
import ./lore { Topic }
import ./omens { Luck, Omen }

// What a forecast's line on some topic holds, if it has one.
pub type Mark = fair | ill | no_line

// What a forecast says of the day, and of one topic.
pub data Prospect { luck: Luck, mark: Mark }

// Goes by the forecast that she has kept, or else by the one that she would make now.
pub fn prospect(book: Book, person: Character, day: Day, topic: Topic) -> Prospect {
  claim if person.birthday <= day { result.luck == book.luck(person, day) }

  written = book.forecast_for(person.name, day) else compose(book, person, day)
  read_prospect(written, book.omens(person, day), topic)
}

// Once a forecast is kept, no command can change what's read from it.
pub proof fn prospect_is_settled(
  book: Book,
  later: Book,
  person: Character,
  day: Day,
  topic: Topic,
) {
  require later.follows(book), book.has_forecast(person, day)

  claim later.forecast_for(person.name, day) == book.forecast_for(person.name, day)
  claim prospect(later, person, day, topic) == prospect(book, person, day, topic)

  if book.forecast_for(person.name, day) is some(kept)
      and later.forecast_for(person.name, day) is some(same) {
    prove every body: Text { same.body_names.of(body) == kept.body_names.of(body) }
    prove every omen: Omen {
      cite_omen(omen, same.body_names) == cite_omen(omen, kept.body_names)
    }
  }
}

// Finds the omen behind the line on this topic among the day's. It has to be both heeded and cited:
// one influence may be behind several angles, and a planet that's retrograde and at home has one
// citation for both.
fn read_prospect(written: Forecast, omens: [Omen], topic: Topic) -> Prospect {
  omen = omens.first_where(
    omen => omen.topic() == topic and written.heeded.has(omen.influence()) and written.cites(omen)
  ) else return Prospect { luck: written.luck, mark: :no_line }

  Prospect { luck: written.luck, mark: if omen.is_fair() { :fair } else { :ill } }
}
