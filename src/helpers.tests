// What tests use to start a book and to talk to her.
import json
import ./book { Book }
import ./calendar { Day }
import ./commands
import ./condition_parsing { split_conditions }
import ./conditions { Condition }
import ./creation

// Says each line in turn, and returns her last reply.
pub fn tell(edit book: Book, lines: Str) -> Text {
  var reply = ""
  for line in lines.lines() { reply = commands.respond(edit book, line) }
  reply
}

// Her replies to the lines, with a blank line between each and the next.
pub fn session(edit book: Book, lines: Str) -> Text {
  var replies = List<Text>()
  for line in lines.lines() { replies.push(tell(edit book, line)) }
  replies.join("\n")
}

pub fn new_book(seed: Int = 7) -> Book { Book.new(creation.create_sky(seed)) }

pub fn example_book() -> Book {
  var book = new_book(7)
  _ = tell(edit book, "born Mira 974-3-17\nborn Tobin 971-11-2\nborn Pip 990-5-5")
  book
}

pub fn book_of_six() -> Book {
  var book = example_book()
  _ = tell(edit book, "born Ada 960-1-9\nborn Bram 981-7-30\nborn Cleo 955-12-1")
  book
}

const learned_book_file: [u8] = embed "golden/learned_book.json"

// An earlier version saved this. She learned a lesson after making its four forecasts.
pub fn learned_book() -> Book { json.decode_saved<Book>(learned_book_file) }

// The date as a user would type it.
pub fn typed(day: Day) -> Text {
  "{day.floor_div(360)}-{day.floor_mod(360) / 30 + 1}-{day.floor_mod(30) + 1}"
}

// The conditions that she reads in this text, when it follows "when".
pub fn read_conditions(book: Book, text: Str, allows_starting: Bool = false) -> List<Condition> {
  line = "when {text}"
  split_conditions(book, line.words().list(), allows_starting).1
}
