// Gives a body the name that the user has chosen.
import ./book { Book }
import ./conditions { read_body, stands_for }
import ./prose { Refusal, paragraph }
import ./sky { Body }

const max_letters = 20

// A line is split or understood by these, so a body with such a name couldn't be asked about.
const reserved_words: List<Text> = [
  "after", "and", "before", "for", "in", "is", "not", "starting", "the", "to", "when",
]

// Reads "BODY to NAME".
pub fn rename(edit book: Book, words: [Str]) -> Text {
  (subject, name) = split_at_to(words) else fail Refusal {
    message: "Give a body and its new name, as in: rename the great moon to Lunara",
  }

  body = read_body(book, subject) else fail Refusal {
    message: "I know no body called \"{subject.join(" ")}\". Say world for those I know.",
  }

  give_name(edit book, body, name.join(" "))
}

fn split_at_to(words: [Str]) -> ([Str], [Str])? {
  at = try words.find_where(word => word.equals_no_case_ascii("to"))
  if at == 0 or at == words.size - 1 { return none }
  (words[..at], words[at + 1..])
}

fn give_name(edit book: Book, body: Body, name: Str) -> Text {
  if not (1 <= name.size <= max_letters and name.bytes.all(byte => byte.is_letter())) {
    fail Refusal {
      message: "A body's name is one word of 1 to {max_letters} letters, from A to Z.",
    }
  }

  if is_taken(book, body, name) {
    fail Refusal { message: "\"{name}\" already means something else to me." }
  }

  reply = paragraph("{book.names.of(body.first_name)}, {body.figure.title}, is now called {name}.")
  book.rename(body, name)
  reply
}

fn is_taken(book: Book, body: Body, name: Str) -> Bool {
  reserved_words.any(word => word.equals_no_case_ascii(name))
    or book.sky.bodies.any(other => other != body and stands_for(book, name, other))
}
