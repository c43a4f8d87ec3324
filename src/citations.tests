// Checks her printed words as a doubting user would: by looking up each body that she cites in the
// table that the `sky` command prints, and working out each angle again.
import ./book { Book }
import ./calendar { Day }
import ./helpers { new_book, tell }

pub fn typed(day: Day) -> Text {
  "{day.floor_div(360)}-{day.floor_mod(360) / 30 + 1}-{day.floor_mod(30) + 1}"
}

// The table's row for a body, with single spaces.
pub fn row_for(book: Book, body: Str, day: Day) -> Text {
  var scratch = copy book
  rows = tell(edit scratch, "sky {typed(day)}").lines().map(row => row.words().list().join(" "))
  rows.first_where(row => row.starts_with("{body} ")) else panic("there's no body called {body}")
}

pub fn is_angle(from: Int, aspect: Str, to: Int) -> Bool {
  angles: List<(Str, Int)> = [
    ("conjunct", 0),
    ("sextile", 60),
    ("square", 90),
    ("trine", 120),
    ("opposite", 180),
  ]
  (_, exact) = angles.first_where(((name, _)) => name == aspect) else panic("{aspect} is no angle")
  [-5, -4, -3, -2, -1, 0, 1, 2, 3, 4, 5].any(
    off => (from + exact + off).floor_mod(360) == to or (to + exact + off).floor_mod(360) == from
  )
}

// Checks every citation in the text, and returns how many there were. A body is looked up on `day`,
// unless one of the labels comes before it, as in "birth Ulmoth at 12°".
pub fn check_citations(book: Book, text: Str, day: Day, labels: [(Str, Day)] = []) -> Int {
  var count = 0
  for line in text.lines() {
    citation = line.strip_prefix("    (")?.strip_suffix(")") else continue
    count += 1
    if citation.cut_text(" constellations: ") is (element, some(bodies)) {
      for body in bodies.split_text(", ") {
        check_element(book, body, element.trim_prefix("in "), day)
      }

      continue
    }

    (subject, some(predicate)) = citation.cut_text(" is ") else panic("can't read {line}")
    (degree, row) = check_body(book, subject, day, labels)
    if predicate.cut_text("in the ") is (motion, some(place)) {
      expect row.contains("° in the " + place.trim_suffix(", its home"))
      expect row.contains("retrograde") == (motion == "retrograde ")
      expect row.contains("at home") == place.ends_with(", its home")
    } else {
      (aspect, some(object)) = predicate.cut(' ') else panic("can't read {line}")
      expect is_angle(degree, aspect, check_body(book, object, day, labels).0)
    }
  }

  count
}

fn check_body(book: Book, phrase: Str, day: Day, labels: [(Str, Day)]) -> (Int, Text) {
  (label, labeled_day) =
    labels.first_where(((label, _)) => phrase.starts_with(label)) else ("", day)
  [body, "at", degree] = phrase.trim_prefix(label).words().list() else panic("can't read {phrase}")
  row = row_for(book, body, labeled_day)
  expect row.contains(" {degree} ")
  (degree.trim_suffix("°").to_int() else panic("can't read {phrase}"), row)
}

fn check_element(book: Book, body: Str, element: Str, day: Day) {
  row = row_for(book, body, day)
  expect book.sky.constellations.any(
    each => row.contains(each.name) and each.sign.element.name == element
  )
}

test "a birth chart cites only what was there" (seed: Int, birthday: Day) {
  var book = new_book(seed)
  chart = tell(edit book, "born Mira {typed(birthday)}\nchart Mira")
  expect check_citations(book, chart, birthday) >= 3
  expect chart.contains(tell(edit book, "sky {typed(birthday)}").cut('\n').1 else "no table")
}

test "a match cites only what was in each chart" (seed: Int, mira: Day, tobin: Day) {
  var book = new_book(seed)
  reading =
    tell(edit book, "born Mira {typed(mira)}\nborn Tobin {typed(tobin)}\nmatch Mira and Tobin")
  expect check_citations(book, reading, 0, [("Mira's ", mira), ("Tobin's ", tobin)]) >= 2
}

test "a forecast cites only what is there" (seed: Int, one: Day, other: Day) {
  (birthday, day) = (min(one, other), max(one, other))
  var book = new_book(seed)
  forecast = tell(edit book, "born Mira {typed(birthday)}\nforecast Mira {typed(day)}")
  expect check_citations(book, forecast, day, [("birth ", birthday)])
    == book.forecasts[0].heeded.size
}

test "an excuse cites only what was there" (seed: Int, day: i32) {
  var book = new_book(seed)
  birthday = Int(day) - 9000
  _ = tell(edit book, "born Mira {typed(birthday)}\ntoday {typed(day)}\nforecast\nnext 40")
  excuse = tell(edit book, "happened Mira {typed(day)} {each("good", "mixed", "bad")}")
  expect check_citations(book, excuse, day, [("birth ", birthday)]) == book.weights.misses.size
}
