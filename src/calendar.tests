fn plain() -> Calendar {
  Calendar {
    months: "Jan Feb Mar Apr May Jun Jul Aug Sep Oct Nov Dec".words().map(name => "{name}"),
  }
}

fn parse(text: Str, today: Day = 100) -> Day? { plain().parse(text.words().list(), today) }

test "dates are read in each form" {
  expect parse("0-1-1") == 0
  expect parse("2-3-17") == 2 * 360 + 76
  expect parse("17 mar 2") == 2 * 360 + 76
  expect parse("-1-12-30") == -1
  expect parse("Tomorrow") == 101
  expect parse("yesterday") == 99
}

test "what isn't a date is refused" {
  expect parse(each("", "1-13-1", "1-0-1", "1-1-31", "1-1-0", "1-1", "1 Foo 2", "1--1-1")) is none
  expect parse("1000000000-1-1") is none
  expect parse("tomorrow", today: (max_year + 1) * 360 - 1) is none
}

test "a date can be typed as it's shown" (day: Day) { expect parse(plain().show(day)) == day }
