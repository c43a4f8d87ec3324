// Enters, corrects, lists and forgets the characters and their birthdays.
import ./book { Book, Character }
import ./parsing { new_name, split_birthday }
import ./prose { Refusal, columns, paragraph }

pub fn enter_birthday(edit book: Book, words: [Str]) -> Text {
  claim book.follows(old book)
  claim if fails { book.characters == (old book).characters }
  claim if succeeds {
    every person in (old book).characters {
      book.characters.has(person) or result.contains(replacement_line(book, person))
    }
  }

  (name_words, some(birthday)) = split_birthday(book, words) else fail Refusal {
    message: "Give a name and a birthday, as in: born Mira 974-3-17. There are 12 months of 30 days.",
  }

  person = Character { name: new_name(book, name_words), birthday }
  replaced = book.enter(person)
  describe_entry(book, person, replaced)
}

fn describe_entry(book: Book, person: Character, replaced: [Character]) -> Text {
  claim every earlier in replaced { result.contains(replacement_line(book, earlier)) }

  verb = if replaced.is_empty() { "Entered" } else { "Corrected" }
  sun = book.sky.position(book.sky.sun(), person.birthday)
  var reply = paragraph(
    "{verb}: {person.name}, born {book.show(person.birthday)} under the "
      + "{sun.constellation.name}."
  )

  for index, earlier in replaced {
    // Adding a line loses none of those before it.
    invariant every each in replaced[..index] { reply.contains(replacement_line(book, each)) }

    reply.add(replacement_line(book, earlier))
  }

  reply
}

pub fn replacement_line(book: Book, replaced: Character) -> Text {
  paragraph("That replaces {replaced.name}, born {book.show(replaced.birthday)}.", indent: 2)
}

pub fn list_people(book: Book) -> Text {
  if book.characters.is_empty() { return "Nobody yet. Try: born Mira 974-3-17\n" }
  columns(book.characters.map(person => [person.name, "born {book.show(person.birthday)}"]))
}

pub fn forget(edit book: Book, person: Character) -> Text {
  book.forget(person.name)
  paragraph("I have struck out {person.name}.")
}
