// Looks up each body that she cites in the table that the `sky` command prints, and works out each
// angle again.
import ./calendar { Day }
import ./helpers { new_book, tell, typed }
import ./printed { check_citations }

test "a birth chart cites only what was there" (seed: Int, birthday: Day) {
  var book = new_book(seed)
  chart = tell(edit book, "born Mira {typed(birthday)}\nchart Mira")
  expect check_citations(book, chart, birthday) >= 3
  expect chart.contains(tell(edit book, "sky {typed(birthday)}").cut('\n').1 else "no table")
}

test "a match cites only what was in each chart" (seed: Int, mira: Day, tobin: Day) {
  var book = new_book(seed)
  reading =
    tell(edit book, "born Mira {typed(mira)}\nborn Tobin {typed(tobin)}\nmatch Mira and Tobin")
  expect check_citations(book, reading, 0, [("Mira's ", mira), ("Tobin's ", tobin)]) >= 2
}

test "a forecast cites only what is there" (seed: Int, one: Day, other: Day) {
  (birthday, day) = (min(one, other), max(one, other))
  var book = new_book(seed)
  forecast = tell(edit book, "born Mira {typed(birthday)}\nforecast Mira {typed(day)}")
  expect check_citations(book, forecast, day, [("birth ", birthday)])
    == book.forecasts[0].heeded.size
}

test "an excuse cites only what was there" (seed: Int, day: i32) {
  var book = new_book(seed)
  birthday = Int(day) - 9000
  _ = tell(edit book, "born Mira {typed(birthday)}\ntoday {typed(day)}\nforecast\nnext 40")
  excuse = tell(edit book, "happened Mira {typed(day)} {each("good", "mixed", "bad")}")
  expect check_citations(book, excuse, day, [("birth ", birthday)]) == book.weights.misses.size
}
