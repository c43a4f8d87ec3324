import ./helpers { book_of_six, example_book }

test "the coming year runs from tomorrow to this date next year" {
  book = example_book()
  expect best_day(book, [], []) == book.today + 1
  last = Condition { fact: :after(book.today + 359), wording: "" }
  expect best_day(book, [], [last]) == book.today + 360
  expect best_day(book, [], [Condition { ..last, fact: :after(book.today + 360) }]) is none
}

test "no day has fairer omens than the one that she picks" {
  book = example_book()
  person = book.characters[each(0, 1, 2)]
  best = book.outlook(person, best_day(book, [person], []) else panic("any day would do"))
  for day in 360_001..=360_360 {
    other = book.outlook(person, day)
    expect other.fair - other.ill <= best.fair - best.ill
  }
}

test "the best day for several people goes by the omens of them all" {
  book = book_of_six()
  best = best_day(book, book.characters, []) else panic("any day would do")
  promise = List.filled_by(
    360,
    later => book.characters
      .map(person => book.outlook(person, 360_001 + later))
      .sum(outlook => outlook.fair - outlook.ill),
  )
  expect promise.find_max_by(each => each) == best - 360_001
}

test "no week has more bad days than the one that she warns of" {
  book = example_book()
  person = book.characters[each(0, 1, 2)]
  worst = worst_week(book, person, []) else panic("there should be a dangerous week")
  for start in 360_001..=360_354 {
    expect bad_days(book, person, start) <= bad_days(book, person, worst)
  }
}
