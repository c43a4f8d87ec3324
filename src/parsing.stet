// Reads a line's words, and the dates, people, reports and quests among them. Conditions are read
// in condition_parsing.stet, and bodies in names.stet.
import unicode
import ./book { Book, Character }
import ./calendar { Day }
import ./hindsight { Report }
import ./lore { Topic }
import ./omens { Luck }
import ./prose { Refusal }
import ./stretches { Aim, Length, Quest, max_length }

pub fn words_of(line: [u8]) -> List<Str> {
  text = line.utf8() else fail Refusal { message: "I can only read UTF-8." }
  words = unicode.words(text)
  if words.any(word => word.chars.any(char => char.is_unsafe_to_print())) {
    fail Refusal { message: "I can't read a line with control characters in it." }
  }

  words
}

pub fn date_or_today(book: Book, words: [Str]) -> Day {
  if words.is_empty() { return book.today }
  book.sky.calendar.parse(words, book.today) else fail Refusal {
    message: "\"{words.join(" ")}\" is no date of mine. Write year-month-day, as in 974-3-17. There "
      + "are 12 months of 30 days.",
  }
}

// Splits off the date at the end of the words, if there is one.
pub fn split_date(book: Book, words: [Str]) -> ([Str], Day?) {
  for length in [3, 1] {
    at = words.size - length
    if at >= 0 and book.sky.calendar.parse(words[at..], book.today) is some(day) {
      return (words[..at], day)
    }
  }

  (words, none)
}

// Splits off the date, and one "on" just before it.
pub fn split_birthday(book: Book, words: [Str]) -> ([Str], Day?) {
  (name, birthday) = split_date(book, words)
  has_on = birthday is not none and name.last() is some(word) and word.equals_no_case_ascii("on")
  (if has_on { name[..name.size - 1] } else { name }, birthday)
}

// Refuses a name that a later line couldn't tell from the words around it.
pub fn new_name(book: Book, words: [Str]) -> Text {
  if words.is_empty() {
    fail Refusal { message: "Who was born then? I need a name." }
  }

  name = words.join(" ")
  has_separator =
    name.has(',') or name.has(':') or words.any(word => word.lower_ascii() is "and" | "when")
  if has_separator or split_date(book, words).1 is not none {
    fail Refusal {
      message: "A name can't end in a date, or hold a comma, a colon, \"and\" or \"when\".",
    }
  }

  name
}

pub fn character(book: Book, words: [Str]) -> Character {
  claim if succeeds { book.knows(result) }

  if words.is_empty() { fail Refusal { message: "For whom? I need a name." } }
  name = words.join(" ")
  book.character(name) else {
    // A mistyped date ends up here too, since it's taken for part of the name.
    hint = if name.bytes.any(byte => byte.is_digit()) { "Is that date right? " } else { "" }
    fail Refusal { message: "I know nobody called \"{name}\". {hint}Say people for those I know." }
  }
}

// Reads names joined by "and".
pub fn characters(book: Book, words: [Str]) -> List<Character> {
  claim if succeeds {
    every person in result { book.knows(person) }
  }

  people =
    words.split_where(word => word.equals_no_case_ascii("and")).map(name => character(book, name))
  if Set.of(people.map(person => person.name)).size < people.size {
    fail Refusal { message: "You have named the same person twice." }
  }

  people
}

pub fn couple(book: Book, words: [Str]) -> (Character, Character) {
  [one, other] = characters(book, words)
    else fail Refusal { message: "That takes two, as in: Mira and Tobin." }

  (one, other)
}

// Splits off the "best 5 days of travel for" that the words begin with.
pub fn split_quest(words: [Str]) -> (Quest, [Str]) {
  opening = words.first_items(6)
  quest = parse_quest(opening.join(" ").lower_ascii().words().list()) else fail Refusal {
    message: "Give 1 to {max_length} days and a topic, as in: best 5 days of travel for Mira and "
      + "Tobin",
  }

  (quest, words[opening.size..])
}

fn parse_quest(words: [Str]) -> Quest? {
  [aim, length, "day" | "days", "of", topic, "for"] = words else return none
  Quest {
    aim: try Aim.from_name(aim),
    length: try Length.of(try length.to_int()),
    topic: try Topic.from_name(topic),
  }
}

// Reads "NAME [DATE] OUTCOME [TOPIC] [: STORY]". It works from the right, since a name may be long.
pub fn report(book: Book, words: [Str]) -> Report {
  line = words.join(" ")
  (head, story) = line.cut(':')
  var rest = head.words().list()
  topic = Topic.from_name((rest.last() else "").lower_ascii())
  if topic is not none { _ = rest.pop() }

  outcome = Luck.from_name((rest.pop() else "").lower_ascii()) else fail Refusal {
    message: "Tell me whether the day was good, mixed or bad, as in: happened Mira yesterday bad "
      + "travel: the ferry sank",
  }

  (name, date) = split_date(book, rest)
  Report {
    person: character(book, name),
    day: date else book.today,
    outcome,
    topic,
    story: (story else "").trim(),
  }
}
