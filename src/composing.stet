// Composes a day's forecast, by her present weights and the bodies' present names.
import ./almanac { cite_omen }
import ./book { Book, Character, Forecast }
import ./calendar { Day }
import ./omens { Luck, Omen }
import ./prose { capitalized, citation_line, cited, one_of, paragraph }
import ./sayings { promises, warnings }

pub fn compose(book: Book, person: Character, day: Day) -> Forecast {
  // What's written down beside the text is what the text says. Searches go by `luck`, and excuses
  // go by `heeded`.
  claim result.luck == book.outlook(person, day).luck()
  claim result.text.starts_with(headline(book, person, day, result.luck))
  claim result.heeded == book.outlook(person, day).heeded.map(omen => omen.influence())

  // Each omen that she went by is cited, so she can't say later that she overlooked it.
  claim result.body_names == book.body_names
  claim every omen in book.outlook(person, day).heeded {
    result.text.contains(citation_line(cite_omen(omen, result.body_names)))
  }

  outlook = book.outlook(person, day)
  luck = outlook.luck()
  var text = headline(book, person, day, luck)
  if outlook.heeded.is_empty() {
    text.add("  The sky has nothing to say. Enjoy the privacy.\n")
  }

  for omen in outlook.heeded {
    text.add(
      cited(
        "{capitalized(omen.topic().name)}: {saying(omen, day + person.birthday)}",
        cite_omen(omen, book.body_names),
      )
    )
  }

  Forecast {
    name: person.name,
    day,
    luck,
    heeded: outlook.heeded.map(omen => omen.influence()),
    text,
    body_names: book.body_names,
  }
}

fn headline(book: Book, person: Character, day: Day, luck: Luck) -> Text {
  paragraph("{person.name}, {book.show(day)}: a {luck} day.")
}

// `turn` goes up by one each day, so a lasting omen is put in new words.
fn saying(omen: Omen, turn: Int) -> Text {
  one_of(if omen.is_fair() { promises(omen.topic()) } else { warnings(omen.topic()) }, turn)
}
