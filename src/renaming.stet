// Gives a body the name that the user has chosen.
import ./almanac { describe_renaming }
import ./book { Book, Character }
import ./calendar { Day }
import ./names { find_body, ignores_case, stands_for, without_filler }
import ./prose { Refusal, paragraph }
import ./sky { Body }

const max_letters = 20

// A line is split or understood by these, so a body with such a name couldn't be asked about.
const reserved_words: List<Text> = [
  "after", "and", "before", "for", "in", "is", "not", "starting", "the", "to", "when",
]

// Reads "BODY to NAME".
pub fn rename(edit book: Book, words: [Str]) -> Text {
  claim if fails { identical(book, old book) }
  claim if (old book).is_unambiguous() { book.is_unambiguous() }

  // A name has no bearing on the sky, on what she has learned, or on anyone's luck.
  claim book.sky == (old book).sky and identical(book.weights, (old book).weights)
  claim every person: Character {
    every day: Day { book.luck(person, day) == (old book).luck(person, day) }
  }

  (subject, name) = split_at_to(words) else fail Refusal {
    message: "Give a body and its new name, as in: rename the great moon to Lunara",
  }

  body = find_body(book.sky, book.body_names, without_filler(subject)) else fail Refusal {
    message: "I know no body called \"{subject.join(" ")}\". Say world for those I know.",
  }

  give_name(edit book, body, name.join(" "))
}

fn split_at_to(words: [Str]) -> ([Str], [Str])? {
  at = try words.find_where(word => word.equals_no_case_ascii("to"))
  if at == 0 or at == words.size - 1 { return none }
  (words[..at], words[at + 1..])
}

fn give_name(edit book: Book, body: Body, name: Str) -> Text {
  claim succeeds
    == (1 <= name.size <= 20
      and every byte in name.bytes { byte is 'A'..='Z' | 'a'..='z' }
      and every word in reserved_words { not word.equals_no_case_ascii(name) }
      and every other in (old book).sky.bodies {
        other == body or not stands_for((old book).body_names, name, other)
      })

  claim if (old book).is_unambiguous() and (old book).sky.bodies.has(body) { book.is_unambiguous() }

  // This body gets the name as it was typed, and the others keep theirs.
  claim if succeeds { book.body_names.of(body.first_name) == name }
  claim every other: Text {
    other == body.first_name or book.body_names.of(other) == (old book).body_names.of(other)
  }

  if not (1 <= name.size <= max_letters and name.bytes.all(byte => byte.is_letter())) {
    fail Refusal {
      message: "A body's name is one word of 1 to {max_letters} letters, from A to Z.",
    }
  }

  if is_taken(book, body, name) {
    fail Refusal { message: "\"{name}\" already means something else to me." }
  }

  // No other body answers to the name, so none does to another spelling of it.
  prove every other in book.sky.bodies {
    every phrase: Text {
      if other != body and name.equals_no_case_ascii(phrase) {
        not stands_for(book.body_names, phrase, other)
      }
    }
  } by {
    ignores_case(book.body_names, phrase, name, other)
  }

  reply = paragraph(describe_renaming(body, book.body_names.of(body.first_name), name))
  book.rename(body, name)
  reply
}

fn is_taken(book: Book, body: Body, name: Str) -> Bool {
  reserved_words.any(word => word.equals_no_case_ascii(name))
    or book.sky.bodies.any(other => other != body and stands_for(book.body_names, name, other))
}
