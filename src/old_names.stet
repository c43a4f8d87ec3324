// A kept forecast has the names that the bodies had when it was written, so when she reads one out,
// she says what they're called now.
import ./almanac { cite_omen, describe_renaming }
import ./book { Book, Character, Forecast }
import ./calendar { Day }
import ./omens { Omen }
import ./prose { citation_line }
import ./sky { Body }

// This person's forecast, and then a line for each body that it cites by a name that has changed.
pub fn read_out(book: Book, person: Character, kept: Forecast) -> Text {
  claim result.starts_with(kept.text)
  claim if every body in book.sky.bodies { has_same_name(book, kept, body) } { result == kept.text }

  // No citation is left with a name that the user would look up in vain, or take for another body.
  claim every omen in book.omens(person, kept.day) {
    if kept.text.contains(citation_line(cite_omen(omen, kept.body_names))) {
      explains_bodies(book, kept, omen, result)
    }
  }

  // This looks only at the sky's bodies, so its proof has to know that no omen involves another.
  proof omens_involve_only_the_sky(book, person, kept.day)

  renamed = book.sky.bodies.filter(
    body => kept.body_names.of(body.first_name) != book.body_names.of(body.first_name)
  )
  if renamed.is_empty() { return kept.text }
  with_renaming_lines(book, kept, renamed, book.omens(person, kept.day))
}

// The forecast, and a line for each of the renamed bodies that it cites in one of its day's omens.
fn with_renaming_lines(book: Book, kept: Forecast, renamed: [Body], omens: [Omen]) -> Text {
  claim result.starts_with(kept.text)
  claim every omen in omens {
    every body in renamed {
      if kept.cites(omen) and omen.involves(body) {
        result.contains(renaming_line(book, kept, body))
      }
    }
  }

  cited = omens.filter(omen => kept.cites(omen))
  var text = copy kept.text
  for body in renamed {
    if cited.any(omen => omen.involves(body)) { text.add(renaming_line(book, kept, body)) }
  }

  text
}

fn renaming_line(book: Book, kept: Forecast, body: Body) -> Text {
  old_name = kept.body_names.of(body.first_name)
  new_name = book.body_names.of(body.first_name)
  "  {describe_renaming(body, old_name, new_name)}\n"
}

spec fn explains_bodies(book: Book, kept: Forecast, omen: Omen, reply: Str) -> Bool {
  match omen {
    :transit(contact) => is_explained(book, kept, contact.from.body, reply)
      and is_explained(book, kept, contact.to.body, reply)
    :retrograde(position) | :at_home(position) => is_explained(book, kept, position.body, reply)
  }
}

// The forecast has the body under its present name, or the reply says what it's called now.
spec fn is_explained(book: Book, kept: Forecast, body: Body, reply: Str) -> Bool {
  has_same_name(book, kept, body) or reply.contains(renaming_line(book, kept, body))
}

spec fn has_same_name(book: Book, kept: Forecast, body: Body) -> Bool {
  kept.body_names.of(body.first_name) == book.body_names.of(body.first_name)
}

proof fn omens_involve_only_the_sky(book: Book, person: Character, day: Day) {
  claim every omen in book.omens(person, day) {
    match omen {
      :transit(contact) =>
        book.sky.bodies.has(contact.from.body) and book.sky.bodies.has(contact.to.body)
      :retrograde(position) | :at_home(position) => book.sky.bodies.has(position.body)
    }
  }

  // Each omen comes from these two charts.
  prove every position in book.sky.chart(day) { book.sky.bodies.has(position.body) }
  prove every position in book.sky.chart(person.birthday) { book.sky.bodies.has(position.body) }
}
