// Reads her printed words as a doubting user would. Nothing here may use the code that works out
// what she prints, since it's what that code is checked against.
import ./book { Book }
import ./calendar { Day }
import ./helpers { tell, typed }
import ./lore { Topic }
import ./omens { Luck }
import ./prose { capitalized }
import ./prospects { Prospect }
import ./sayings { promises, warnings }

// The text on one line, with single spaces.
pub fn unwrapped(text: Str) -> Text { text.words().list().join(" ") }

// The text without the lines that say what a forecast's bodies are called now.
pub fn as_written(text: Str) -> Text {
  text.split('\n').filter(line => not line.contains(", is now called ")).join("\n")
}

// The table's row for a body, with single spaces.
pub fn row_for(book: Book, body: Str, day: Day) -> Text {
  var scratch = copy book
  rows = tell(edit scratch, "sky {typed(day)}").lines().map(row => row.words().list().join(" "))
  rows.first_where(row => row.starts_with("{body} ")) else panic("there's no body called {body}")
}

pub fn is_angle(from: Int, aspect: Str, to: Int) -> Bool {
  angles: List<(Str, Int)> = [
    ("conjunct", 0),
    ("sextile", 60),
    ("square", 90),
    ("trine", 120),
    ("opposite", 180),
  ]
  (_, exact) = angles.first_where(((name, _)) => name == aspect) else panic("{aspect} is no angle")
  [-5, -4, -3, -2, -1, 0, 1, 2, 3, 4, 5].any(
    off => (from + exact + off).floor_mod(360) == to or (to + exact + off).floor_mod(360) == from
  )
}

// Checks every citation in the text, and returns how many there were. A body is looked up on `day`,
// unless one of the labels comes before it, as in "birth Ulmoth at 12°".
pub fn check_citations(book: Book, text: Str, day: Day, labels: [(Str, Day)] = []) -> Int {
  var count = 0
  for line in text.lines() {
    citation = line.strip_prefix("    (")?.strip_suffix(")") else continue
    count += 1
    if citation.cut_text(" constellations: ") is (element, some(bodies)) {
      for body in bodies.split_text(", ") {
        check_element(book, body, element.trim_prefix("in "), day)
      }

      continue
    }

    (subject, some(predicate)) = citation.cut_text(" is ") else panic("can't read {line}")
    (degree, row) = check_body(book, subject, day, labels)
    if predicate.cut_text("in the ") is (motion, some(place)) {
      expect row.contains("° in the " + place.trim_suffix(", its home"))
      expect row.contains("retrograde") == (motion == "retrograde ")
      expect row.contains("at home") == place.ends_with(", its home")
    } else {
      (aspect, some(object)) = predicate.cut(' ') else panic("can't read {line}")
      expect is_angle(degree, aspect, check_body(book, object, day, labels).0)
    }
  }

  count
}

fn check_body(book: Book, phrase: Str, day: Day, labels: [(Str, Day)]) -> (Int, Text) {
  (label, labeled_day) =
    labels.first_where(((label, _)) => phrase.starts_with(label)) else ("", day)
  [body, "at", degree] = phrase.trim_prefix(label).words().list() else panic("can't read {phrase}")
  row = row_for(book, body, labeled_day)
  expect row.contains(" {degree} ")
  (degree.trim_suffix("°").to_int() else panic("can't read {phrase}"), row)
}

fn check_element(book: Book, body: Str, element: Str, day: Day) {
  row = row_for(book, body, day)
  expect book.sky.constellations.any(
    each => row.contains(each.name) and each.sign.element.name == element
  )
}

pub fn looks_like(book: Book, day: Day, name: Str, luck: Str) -> Bool {
  var scratch = copy book
  tell(edit scratch, "forecast {name} {typed(day)}").contains(": a {luck} day.")
}

// Reads a forecast as a user would, by its headline and its sayings, and not by its citations.
pub fn as_printed(text: Str, topic: Topic) -> Prospect {
  luck =
    Luck.all.first_where(luck => text.contains(": a {luck} day.\n")) else panic("can't read {text}")
  (_, some(rest)) = text.cut_text("\n  {capitalized(topic.name)}: ")
    else return Prospect { luck, mark: :no_line }

  words = rest.cut('\n').0
  is_promise = promises(topic).lines().has(words)
  expect is_promise != warnings(topic).lines().has(words)
  Prospect { luck, mark: if is_promise { :fair } else { :ill } }
}

pub fn degree_in(row: Str) -> Int {
  row.cut_text("°").0.cut_last(' ').1?.to_int() else panic("there's no degree in {row}")
}
