// Conditions and renamings for tests to draw at random.
import ./book { Book }
import ./calendar { Day }
import ./helpers { tell, typed }
import ./printed { is_angle, looks_like, row_for }
import ./sky { Body }

// Conditions for the sky of seed 7, each with a way to check it against what she prints.
pub table Example | wording: Str {
  month           | "in seedwake"
  not_month       | "not in 3"
  after           | "after 1000-6-1"
  before          | "before 1 Haymere 1000"
  sign            | "Eskai is in the Iron Mask"
  not_sign        | "the moon not in heron"
  home            | "Haliel at home"
  retrograde      | "Orrara retrograde"
  direct          | "Druara direct"
  not_direct      | "not Ulmoth direct"
  phase           | "moon waxing"
  angle           | "Haliel trine sun"
  no_angle        | "moon is not square Eskai"
  luck            | "good for Pip"
  no_luck         | "not bad for pip"
}

pub fn Example.looks_met(self, book: Book, day: Day) -> Bool {
  match self {
    :month => typed(day).contains("-3-")
    :not_month => not typed(day).contains("-3-")
    :after => day > 360_150
    :before => day < 360_180
    :sign => row_for(book, "Eskai", day).constellation == "Iron Mask"
    :not_sign => row_for(book, "Haliel", day).constellation != "Amber Heron"
    :home => row_for(book, "Haliel", day).remarks.has("at home")
    :retrograde => row_for(book, "Orrara", day).remarks.has("retrograde")
    :direct => not row_for(book, "Druara", day).remarks.has("retrograde")
    :not_direct => row_for(book, "Ulmoth", day).remarks.has("retrograde")
    :phase => row_for(book, "Haliel", day).remarks.has("waxing")
    :angle => looks_at_angle(book, day, "Haliel", "trine", "Ishara")
    :no_angle => not looks_at_angle(book, day, "Haliel", "square", "Eskai")
    :luck => looks_like(book, day, "Pip", "good")
    :no_luck => not looks_like(book, day, "Pip", "bad")
  }
}

fn looks_at_angle(book: Book, day: Day, one: Str, aspect: Str, other: Str) -> Bool {
  is_angle(row_for(book, one, day).degree, aspect, row_for(book, other, day).degree)
}

pub fn when(examples: [Example]) -> Text { "when " + examples.map(each => each.wording).join(", ") }

// Asks to give one of the bodies a word that is, was or could be some body's name or title.
pub data Attempt { body: u8, word: u8, is_shouted: Bool }

pub fn words_to_try(book: Book) -> List<Text> {
  others: List<Text> = ["Lunara", "X", "Sun", "Moon", "Bride", "Piper", "Great", "Birth"]
  book.sky.bodies.map(body => body.first_name) + others
}

// Returns the body, and the name that she gave it unless she refused.
pub fn Attempt.make(self, edit book: Book) -> (Body, Text?) {
  body = book.sky.bodies[Int(@body) % book.sky.bodies.size]
  words = words_to_try(book)
  word = words[Int(@word) % words.size]
  name = if @is_shouted { word.upper_ascii() } else { word }
  reply = tell(edit book, "rename {body.figure.title} to {name}")
  (body, if reply.ends_with(" is now called {name}.\n") { name } else { none })
}
