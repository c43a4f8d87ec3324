import ./helpers { new_book, tell }

test "the date can be set and moved on" {
  var book = new_book()
  expect tell(edit book, "today 412-12-30\nnext")
    == "Today is 1 {book.sky.calendar.months[0]} 413.\n"
  _ = tell(edit book, "NEXT 360")
  expect book.today == 414 * 360
}

test "a line that she refuses changes nothing" {
  (line, complaint) = each(
    ("dance", "I don't know the word"),
    ("today 1-13-1", "no date of mine"),
    ("next 0", "a number of days"),
    ("next 9223372036854775807", "The calendar ends"),
    ("sky \u{1b}[2J", "control characters"),
  )

  var book = new_book()
  expect tell(edit book, line).contains(complaint)
  expect book == new_book()
}

test "any bytes get a reply" (line: List<u8>) {
  var book = new_book()
  expect respond(edit book, line) != "" or unicode.trim(line.utf8_lossy()) == ""
}
