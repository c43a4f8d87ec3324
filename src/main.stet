// horoscopes [BOOK] [--seed N]
//
// Reads a line, answers it, and saves the book before it prints the answer. Nothing is held between
// lines, so several people can consult one book at once.
import cli
import error
import io
import json
import printf
import ./book { Book }
import ./commands
import ./creation
import ./sky { Seed }

// Consults an astrologer on an invented world. Say help to her for what she can do.
data Options {
  book: cli.File?,  // where she keeps her records, which is horoscopes.json if you name none
  seed: Seed?,      // the sky for a new book, which is random if you give none
}

Options is cli.Cli { book as "BOOK", seed as "--seed N" }

// Only these two write a file. They save what `reopen` and `take_turn` return.
claim never uses files except [files.read, open_book, answer]

fn read_book(saved: [u8]) -> Book {
  json.decode_saved<Book>(saved) catch e { fail error.other("the book can't be read: {e}") }
}

// Starts a new book if there's none at this path, and says so once it's saved. `as_typed` is for
// that, since a Path drops each "/./" when it's printed.
fn open_book(path: Path, as_typed: Str, seed: Seed?) -> Book {
  new_book = Book.new(creation.create_sky(seed else Random.below(1_000_000)))
  var opened = copy new_book, is_new = false
  io.update(path, saved => {
    is_new = saved is none
    reopen(saved, new_book, edit opened)
  })

  if is_new { io.print_error("Starting a new book: {as_typed}") }

  if seed is some(wanted) and wanted != opened.sky.seed {
    fail error.other("that book's sky has seed {opened.sky.seed}, so name a new book for this one")
  }

  opened
}

// Returns the bytes to save in place of these.
fn reopen(saved: [u8]?, new_book: Book, edit opened: Book) -> List<u8> {
  claim if succeeds and saved is some(bytes) {
    json.decode_saved<Book>(result) == json.decode_saved<Book>(bytes)
  }

  opened = if saved is some(bytes) { read_book(bytes) } else { new_book }
  json.encode(opened).into_bytes()
}

fn answer(path: Path, line: [u8]) -> Text {
  // There's no reply to show unless the book was saved.
  claim if succeeds { io.update returned _ }

  var reply = ""
  io.update(path, saved => {
    take_turn(saved else fail io.error(path, :missing), line, edit reply)
  })

  reply
}

// Returns the bytes to save in place of these.
fn take_turn(saved: [u8], line: [u8], edit reply: Text) -> List<u8> {
  claim if succeeds {
    json.decode_saved<Book>(result).follows(json.decode_saved<Book>(saved))
  }

  // The book that's saved is the one that this reply came from.
  claim if succeeds and consult(json.decode_saved<Book>(saved), line) returns after {
    reply == after.reply and json.spells(result, after.book)
  }

  var book = read_book(saved)
  reply = commands.respond(edit book, line)
  json.encode(book).into_bytes()
}

data Consultation { book: Book, reply: Text }

// This is for the claim above, which can't call a function that edits its argument.
fn consult(book: Book, line: [u8]) -> Consultation {
  var after = copy book
  reply = commands.respond(edit after, line)
  Consultation { book: after, reply }
}

// A book may have come from someone else, so what's in it mustn't be able to drive the terminal.
fn say(text: Str) {
  for line in text.lines() { Console.print(printf.replace_control_chars(line)) }
  Console.print("")
}

fn main() -> u8 {
  options = cli.read<Options>("horoscopes") catch e { return cli.report(e) }
  path: Path = if options.book is some(file) { file.path() } else { "horoscopes.json" }
  as_typed = options.book?.text() else "horoscopes.json"
  say(commands.greeting(open_book(path, as_typed, options.seed)))

  var input = io.stdin()
  while input.read_line() is some(line) and not commands.is_farewell(line) {
    if not line.trim().is_empty() { say(answer(path, line)) }
  }

  0
}
