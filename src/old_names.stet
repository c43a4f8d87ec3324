// A kept forecast has the names that the bodies had when it was written, so when she reads one out,
// she says what they're called now.
import ./almanac { cite_omen, describe_renaming }
import ./book { Book, Character, Forecast }
import ./prose { citation_line }
import ./sky { Body }

// This person's forecast, and then a line for each body that it cites by a name that has changed.
pub fn read_out(book: Book, person: Character, kept: Forecast) -> Text {
  claim result.starts_with(kept.text)
  claim if every body in book.sky.bodies { has_same_name(book, kept, body) } { result == kept.text }

  // No citation is left with a name that the user would look up in vain, or take for another body.
  claim every omen in book.omens(person, kept.day) {
    if kept.text.contains(citation_line(cite_omen(omen, kept.names))) {
      match omen {
        :transit(contact) => is_explained(book, kept, contact.from.body, result)
          and is_explained(book, kept, contact.to.body, result)
        :retrograde(position) | :at_home(position) =>
          is_explained(book, kept, position.body, result)
      }
    }
  }

  renamed =
    book.sky.bodies.filter(body => kept.names.of(body.first_name) != book.names.of(body.first_name))
  if renamed.is_empty() { return kept.text }

  prove every position in book.sky.chart(kept.day) { book.sky.bodies.has(position.body) }
  prove every position in book.sky.chart(person.birthday) { book.sky.bodies.has(position.body) }
  cited_omens = book.omens(person, kept.day).filter(omen => kept.cites(omen))
  prove every omen in book.omens(person, kept.day) {
    if kept.text.contains(citation_line(cite_omen(omen, kept.names))) { cited_omens.has(omen) }
  }

  prove every omen in cited_omens {
    match omen {
      :transit(contact) =>
        book.sky.bodies.has(contact.from.body) and book.sky.bodies.has(contact.to.body)
      :retrograde(position) | :at_home(position) => book.sky.bodies.has(position.body)
    }
  }

  var text = copy kept.text
  for index, body in renamed {
    invariant every done in renamed[..index] {
      if cited_omens.any(omen => omen.involves(done)) {
        text.contains(renaming_line(book, kept, done))
      }
    }

    if cited_omens.any(omen => omen.involves(body)) { text.add(renaming_line(book, kept, body)) }
  }

  prove every omen in cited_omens {
    every body in book.sky.bodies {
      if omen.involves(body) { is_explained(book, kept, body, text) }
    }
  }

  text
}

spec fn has_same_name(book: Book, kept: Forecast, body: Body) -> Bool {
  kept.names.of(body.first_name) == book.names.of(body.first_name)
}

fn renaming_line(book: Book, kept: Forecast, body: Body) -> Text {
  "  {describe_renaming(body, kept.names.of(body.first_name), book.names.of(body.first_name))}\n"
}

// The forecast has the body under its present name, or the reply says what it's called now.
spec fn is_explained(book: Book, kept: Forecast, body: Body, reply: Str) -> Bool {
  has_same_name(book, kept, body) or reply.contains(renaming_line(book, kept, body))
}
