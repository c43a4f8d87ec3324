import ./book { Book }
import ./helpers { new_book, tell }
import ./printed { as_written, unwrapped }

// Gives each body its first name and a Q. That leaves them in the same alphabetical order.
fn rename_all(edit book: Book) {
  for body in copy book.sky.bodies { book.rename(body, "{body.first_name}Q") }
}

test "she says just what she would have said, with the new name wherever she names a body" (
  seed: Int,
) {
  var plain = new_book(seed)
  _ = tell(edit plain, "born Mira 974-3-17\nborn Tobin 971-11-2\nforecast\nhappened Mira bad\nnext")
  var renamed = copy plain
  rename_all(edit renamed)
  for line in [
    "world",
    "sky",
    "chart Mira",
    "match Mira and Tobin",
    "forecast",
    "happened Mira good",
    "happened Tobin yesterday bad",
    "lessons",
    "wedding Mira and Tobin when moon waxing",
    "wedding Mira and Tobin when in 1, in 2",
    "danger Mira",
    "best 3 days of love for Tobin",
  ] {
    var expected = unwrapped(tell(edit plain, line))
    for body in plain.sky.bodies {
      expected = expected.replace(body.first_name, "{body.first_name}Q")
    }

    expect unwrapped(tell(edit renamed, line)) == expected
  }
}

test "a forecast that's in the book keeps the names that it was written with" {
  var book = new_book(7)
  forecast = tell(edit book, "born Mira 974-3-17\nforecast Mira")
  history = tell(edit book, "happened Mira bad\nlucky Mira when moon full\nhistory")
  rename_all(edit book)
  expect as_written(tell(edit book, "forecast Mira")) == forecast
  expect as_written(tell(edit book, "history")) == history
}

test "she doesn't blame what her forecast cited by an earlier name" {
  var book = new_book(12)
  forecast = tell(edit book, "born Mira 974-3-17\ntoday 1000-1-14\nforecast")
  expect forecast.contains("(Morune at 13° is square birth Kesai at 103°)")
  rename_all(edit book)
  expect tell(edit book, "happened Mira bad secrets")
    .contains("(MoruneQ at 13° is square birth FalaiQ at 100°)")
}

test "a stretch's marks stay, whatever the bodies were called when each forecast was made" {
  var book = new_book(7)
  _ = tell(edit book, "born Mira 974-3-17\nforecast Mira 1000-1-2")
  rename_all(edit book)
  line = "best 3 days of health for Mira when starting tomorrow"
  reply = tell(edit book, line)
  expect unwrapped(reply).contains("1000 bad - 3 Frostwane 1000 good + 4 Frostwane 1000 good +")
  for index, body in copy book.sky.bodies { book.rename(body, "X".repeat(index + 1)) }
  expect tell(edit book, line) == reply
}
