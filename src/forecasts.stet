// Composes daily forecasts.
import ./almanac { cite_omen, describe_renaming }
import ./book { Book, Character, Forecast }
import ./calendar { Day }
import ./composing { compose }
import ./lore { Topic }
import ./omens { Luck, Omen }
import ./prose { Refusal, capitalized, citation_line, cited, one_of, paragraph }
import ./sky { Body }

// She forecasts each day once for each person. After that, she reads out what she wrote.
pub fn forecast(edit book: Book, person: Character, day: Day) -> Text {
  claim book.follows(old book)
  claim if person.birthday <= day { succeeds }
  claim if (old book).forecast_for(person.name, day) is some(kept) {
    succeeds and result == read_out(old book, person, kept)
  }

  // A new one is kept as she gives it, and has the present names.
  claim if succeeds and (old book).forecast_for(person.name, day) is none {
    book.forecast_for(person.name, day) is some(kept)
      and kept.text == result
      and kept.names == book.names
  }

  // Its verdict is the one that a search would have gone by.
  claim if succeeds {
    book.forecast_for(person.name, day)?.luck == (old book).luck(person, day)
  }

  // Writing it down changes nobody's luck or prospects, so the advice that led to it stays true.
  claim every other: Character {
    if other == person or other.name != person.name {
      every date: Day { book.luck(other, date) == (old book).luck(other, date) }
    }
  }

  claim every other: Character {
    if other == person or other.name != person.name {
      every date: Day {
        every topic: Topic {
          prospect(book, other, date, topic) == prospect(old book, other, date, topic)
        }
      }
    }
  }

  if book.forecast_for(person.name, day) is some(kept) { return read_out(book, person, kept) }
  check_born(book, person, day)
  written = compose(book, person, day)
  book.keep_forecast(written)
  written.text
}

// This person's forecast, and then a line for each body that it cites by a name that has changed.
pub fn read_out(book: Book, person: Character, kept: Forecast) -> Text {
  claim result.starts_with(kept.text)
  claim if every body in book.sky.bodies { has_same_name(book, kept, body) } { result == kept.text }

  // No citation is left with a name that the user would look up in vain, or take for another body.
  claim every omen in book.omens(person, kept.day) {
    if kept.text.contains(citation_line(cite_omen(omen, kept.names))) {
      match omen {
        :transit(contact) => is_explained(book, kept, contact.from.body, result)
          and is_explained(book, kept, contact.to.body, result)
        :retrograde(position) | :at_home(position) =>
          is_explained(book, kept, position.body, result)
      }
    }
  }

  renamed =
    book.sky.bodies.filter(body => kept.names.of(body.first_name) != book.names.of(body.first_name))
  if renamed.is_empty() { return kept.text }

  prove every position in book.sky.chart(kept.day) { book.sky.bodies.has(position.body) }
  prove every position in book.sky.chart(person.birthday) { book.sky.bodies.has(position.body) }
  cited_omens = book.omens(person, kept.day)
    .filter(omen => kept.text.contains(citation_line(cite_omen(omen, kept.names))))
  prove every omen in book.omens(person, kept.day) {
    if kept.text.contains(citation_line(cite_omen(omen, kept.names))) { cited_omens.has(omen) }
  }

  prove every omen in cited_omens {
    match omen {
      :transit(contact) =>
        book.sky.bodies.has(contact.from.body) and book.sky.bodies.has(contact.to.body)
      :retrograde(position) | :at_home(position) => book.sky.bodies.has(position.body)
    }
  }

  var text = copy kept.text
  for index, body in renamed {
    invariant every done in renamed[..index] {
      if cited_omens.any(omen => omen.involves(done)) {
        text.contains(renaming_line(book, kept, done))
      }
    }

    if cited_omens.any(omen => omen.involves(body)) { text.add(renaming_line(book, kept, body)) }
  }

  prove every omen in cited_omens {
    every body in book.sky.bodies {
      if omen.involves(body) { is_explained(book, kept, body, text) }
    }
  }

  text
}

spec fn has_same_name(book: Book, kept: Forecast, body: Body) -> Bool {
  kept.names.of(body.first_name) == book.names.of(body.first_name)
}

fn renaming_line(book: Book, kept: Forecast, body: Body) -> Text {
  "  {describe_renaming(body, kept.names.of(body.first_name), book.names.of(body.first_name))}\n"
}

// The forecast has the body under its present name, or the reply says what it's called now.
spec fn is_explained(book: Book, kept: Forecast, body: Body, reply: Str) -> Bool {
  has_same_name(book, kept, body) or reply.contains(renaming_line(book, kept, body))
}

// What a forecast's line on some topic holds, if it has one.
pub type Mark = fair | ill | no_line

// What a forecast says of the day, and of one topic.
pub data Prospect { luck: Luck, mark: Mark }

// Goes by the forecast that she has kept, or else by the one that she would make now.
pub fn prospect(book: Book, person: Character, day: Day, topic: Topic) -> Prospect {
  claim if person.birthday <= day { result.luck == book.luck(person, day) }

  written = book.forecast_for(person.name, day) else compose(book, person, day)
  read_prospect(written, book.omens(person, day), topic)
}

// Once a forecast is kept, no command can change what's read from it.
pub proof fn prospect_is_settled(
  book: Book,
  later: Book,
  person: Character,
  day: Day,
  topic: Topic,
) {
  require later.follows(book), book.is_settled(person, day)

  claim later.forecast_for(person.name, day) == book.forecast_for(person.name, day)
  claim prospect(later, person, day, topic) == prospect(book, person, day, topic)

  if book.forecast_for(person.name, day) is some(kept)
      and later.forecast_for(person.name, day) is some(same) {
    prove every body: Text { same.names.of(body) == kept.names.of(body) }
    prove every omen: Omen { cite_omen(omen, same.names) == cite_omen(omen, kept.names) }
  }
}

// A forecast doesn't record its omens, and her weights may have changed since, so this finds them
// again among the day's. It takes both tests: one influence may be behind several angles, and a
// planet that's retrograde and at home has one citation for both.
fn read_prospect(written: Forecast, omens: [Omen], topic: Topic) -> Prospect {
  omen = omens.first_where(
    omen => omen.topic() == topic
      and written.heeded.has(omen.influence())
      and written.text.contains(citation_line(cite_omen(omen, written.names)))
  ) else return Prospect { luck: written.luck, mark: :no_line }

  Prospect { luck: written.luck, mark: if omen.is_fair() { :fair } else { :ill } }
}

pub fn check_born(book: Book, person: Character, day: Day) {
  if day < person.birthday {
    fail Refusal {
      message: "{person.name} isn't born until {book.show(person.birthday)}. To set the date in your "
        + "story, say today and a date.",
    }
  }
}
