// Turns a line that the user typed into her reply.
import unicode
import ./almanac
import ./book { Book }
import ./calendar { Day }
import ./prose { Refusal, paragraph }

const help = """
  The sky
    world                     its planets, constellations and months
    sky [DATE]                where everything stands
    today [DATE]              tell or set the date in your story
    next [DAYS]               move on a day, or several
  A DATE is year-month-day, as in 974-3-17, or as she writes it, or yesterday,
  today or tomorrow. Say quit to leave. Everything is saved as you go.

  """

pub fn greeting(book: Book) -> Text {
  paragraph(
    "Come in, and mind the brass. You are under the sky of {book.sky.world}, and today is "
      + "{book.show(book.today)}. Say help if you need it."
  )
}

pub fn is_farewell(line: [u8]) -> Bool {
  ["quit", "exit"].any(word => line.trim().equals_no_case_ascii(word))
}

pub fn respond(edit book: Book, line: [u8]) -> Text {
  obey(edit book, words_of(line)) catch refusal { paragraph(refusal.message) }
}

fn words_of(line: [u8]) -> List<Str> {
  text = line.utf8() else fail Refusal { message: "I can only read UTF-8." }
  words = unicode.words(text)
  if words.any(word => word.chars.any(char => char.is_unsafe_to_print())) {
    fail Refusal { message: "I can't read a line with control characters in it." }
  }

  words
}

fn obey(edit book: Book, words: [Str]) -> Text {
  verb = words.first() else return ""
  rest = words[1..]
  match verb.lower_ascii() {
    "help" => help
    "world" => almanac.describe_world(book.sky)
    "sky" => almanac.describe_day(book.sky, date_or_today(book, rest))
    "today" => set_today(edit book, date_or_today(book, rest))
    "next" => set_today(edit book, days_later(book.today, rest))
    else => fail Refusal { message: "I don't know the word \"{verb}\". Say help for those I do." }
  }
}

fn date_or_today(book: Book, words: [Str]) -> Day {
  if words.is_empty() { return book.today }
  book.sky.calendar.parse(words, book.today) else fail Refusal {
    message: "\"{words.join(" ")}\" is no date of mine. Write year-month-day, as in 974-3-17. There "
      + "are 12 months of 30 days.",
  }
}

fn days_later(today: Day, words: [Str]) -> Day {
  count = match words {
    [] => 1
    [word] if word.to_int() is some(number) and number >= 1 => number
    else => fail Refusal { message: "Say next, or next and a number of days." }
  }

  Day.of(i128(today) + count) else fail Refusal { message: "The calendar ends before then." }
}

fn set_today(edit book: Book, day: Day) -> Text {
  book.today = day
  "Today is {book.show(day)}.\n"
}
