import ./book { Book }
import ./commands
import ./creation

// Says each line in turn, and returns her last reply.
pub fn tell(edit book: Book, lines: Str) -> Text {
  var reply = ""
  for line in lines.lines() { reply = commands.respond(edit book, line) }
  reply
}

// Her replies to the lines, with a blank line between each and the next.
pub fn session(edit book: Book, lines: Str) -> Text {
  var replies = List<Text>()
  for line in lines.lines() { replies.push(tell(edit book, line)) }
  replies.join("\n")
}

pub fn new_book(seed: Int = 7) -> Book { Book.new(creation.create_sky(seed)) }

// The text on one line, with single spaces.
pub fn unwrapped(text: Str) -> Text { text.words().list().join(" ") }

// The text without the lines that say what a forecast's bodies are called now.
pub fn as_written(text: Str) -> Text {
  text.split('\n').filter(line => not line.contains(", is now called ")).join("\n")
}
