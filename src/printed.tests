// Reads her printed words as a doubting user would. Her code is checked against these readings, so
// keep them apart from it, however alike they look.
import ./book { Book, Character }
import ./calendar { Day }
import ./helpers { tell, typed }
import ./lore { Topic }
import ./omens { Luck }
import ./prose { capitalized }
import ./prospects { Prospect }
import ./sayings { promises, warnings }

// The text on one line, with single spaces.
pub fn unwrapped(text: Str) -> Text { text.words().list().join(" ") }

// The text without the lines that say what a forecast's bodies are called now.
pub fn as_written(text: Str) -> Text {
  text.split('\n').filter(line => not line.contains(", is now called ")).join("\n")
}

// A row of the table that `sky` prints.
pub data SkyRow { name: Text, title: Text, degree: Int, constellation: Text, remarks: List<Text> }

pub fn printed_sky(book: Book, day: Day) -> List<SkyRow> {
  var scratch = copy book
  tell(edit scratch, "sky {typed(day)}").lines()[1..].map(read_row)
}

// Reads "Orrara  the Tax Collector  204°  in the Blind Hive  retrograde, at home".
fn read_row(row: Str) -> SkyRow {
  cells = row.split_text("  ").map(cell => cell.trim()).filter(cell => not cell.is_empty())
  [name, title, degree, place, ..] = cells else panic("can't read {row}")
  expect cells.size <= 5
  SkyRow {
    name,
    title,
    degree: degree.strip_suffix("°")?.to_int() else panic("there's no degree in {row}"),
    constellation: place.strip_prefix("in the ") else panic("there's no constellation in {row}"),
    remarks: cells[4..].flat_map(cell => cell.split_text(", ").map(remark => "{remark}")),
  }
}

pub fn row_for(book: Book, body: Str, day: Day) -> SkyRow {
  printed_sky(book, day).first_where(row => row.name == body)
    else panic("there's no body called {body}")
}

pub fn is_angle(from: Int, aspect: Str, to: Int) -> Bool {
  angles: List<(Str, Int)> = [
    ("conjunct", 0),
    ("sextile", 60),
    ("square", 90),
    ("trine", 120),
    ("opposite", 180),
  ]
  (_, exact) = angles.first_where(((name, _)) => name == aspect) else panic("{aspect} is no angle")
  [-5, -4, -3, -2, -1, 0, 1, 2, 3, 4, 5].any(
    off => (from + exact + off).floor_mod(360) == to or (to + exact + off).floor_mod(360) == from
  )
}

// Checks every citation in the text, and returns how many there were. A body is looked up on `day`,
// unless one of the labels comes before it, as in "birth Ulmoth at 12°".
pub fn check_citations(book: Book, text: Str, day: Day, labels: [(Str, Day)] = []) -> Int {
  var count = 0
  for line in text.lines() {
    citation = line.strip_prefix("    (")?.strip_suffix(")") else continue
    count += 1
    if citation.cut_text(" constellations: ") is (element, some(bodies)) {
      for body in bodies.split_text(", ") {
        check_element(book, body, element.trim_prefix("in "), day)
      }

      continue
    }

    (subject, some(predicate)) = citation.cut_text(" is ") else panic("can't read {line}")
    row = check_body(book, subject, day, labels)
    if predicate.cut_text("in the ") is (motion, some(place)) {
      expect row.constellation == place.trim_suffix(", its home")
      expect row.remarks.has("retrograde") == (motion == "retrograde ")
      expect row.remarks.has("at home") == place.ends_with(", its home")
    } else {
      (aspect, some(object)) = predicate.cut(' ') else panic("can't read {line}")
      expect is_angle(row.degree, aspect, check_body(book, object, day, labels).degree)
    }
  }

  count
}

fn check_body(book: Book, phrase: Str, day: Day, labels: [(Str, Day)]) -> SkyRow {
  (label, labeled_day) =
    labels.first_where(((label, _)) => phrase.starts_with(label)) else ("", day)
  [body, "at", degree] = phrase.trim_prefix(label).words().list() else panic("can't read {phrase}")
  row = row_for(book, body, labeled_day)
  expect degree == "{row.degree}°"
  row
}

fn check_element(book: Book, body: Str, element: Str, day: Day) {
  row = row_for(book, body, day)
  expect book.sky.constellations.any(
    each => each.name == row.constellation and each.sign.element.name == element
  )
}

pub fn looks_like(book: Book, day: Day, name: Str, luck: Str) -> Bool {
  var scratch = copy book
  tell(edit scratch, "forecast {name} {typed(day)}").contains(": a {luck} day.")
}

// Reads a forecast as a user would, by its headline and its sayings, and not by its citations.
pub fn as_printed(text: Str, topic: Topic) -> Prospect {
  luck =
    Luck.all.first_where(luck => text.contains(": a {luck} day.\n")) else panic("can't read {text}")
  (_, some(rest)) = text.cut_text("\n  {capitalized(topic.name)}: ")
    else return Prospect { luck, mark: :no_line }

  words = rest.cut('\n').0
  is_promise = promises(topic).lines().has(words)
  expect is_promise != warnings(topic).lines().has(words)
  Prospect { luck, mark: if is_promise { :fair } else { :ill } }
}

// A slow model of the score, which goes by the words of the forecasts that she would give.
pub fn printed_score(book: Book, party: [Character], topic: Topic, day: Day) -> Int {
  var scratch = copy book, total = 0
  for person in party {
    said = as_printed(tell(edit scratch, "forecast {person.name} {typed(day)}"), topic)
    if said.luck == :good { total += 1 }
    if said.luck == :bad { total -= 1 }
    if said.mark == :fair { total += 2 }
    if said.mark == :ill { total -= 2 }
  }

  total
}
