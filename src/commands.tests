import unicode
import ./helpers { new_book, tell }

test "the date can be set and moved on" {
  var book = new_book()
  expect tell(edit book, "today 412-12-30\nnext")
    == "Today is 1 {book.sky.calendar.months[0]} 413.\n"
  _ = tell(edit book, "NEXT 360")
  expect book.today == 414 * 360
}

test "a line that she refuses changes nothing" {
  (line, complaint) = each(
    ("dance", "I don't know the word"),
    ("today 1-13-1", "no date of mine"),
    ("next 0", "a number of days"),
    ("next 9223372036854775807", "The calendar ends"),
    ("born Mira 974-2-31", "a name and a birthday"),
    ("born 974-2-1", "I need a name"),
    ("born Salt and Pepper 974-2-1", "A name can't"),
    ("born Jam Tomorrow 974-2-1", "A name can't"),
    ("chart Mira", "I know nobody"),
    ("sky \u{1b}[2J", "control characters"),
  )

  var book = new_book()
  expect tell(edit book, line).contains(complaint)
  expect book == new_book()
}

test "help says that a title will do" {
  var book = new_book()
  expect tell(edit book, "help").contains("its name or its title")
}

test "help lists the searches for a stretch" {
  var book = new_book()
  expect tell(edit book, "help").contains("\n  {each("best", "worst")} N days of TOPIC for NAME ")
}

test "help lists rename" {
  var book = new_book()
  expect tell(edit book, "help").contains("\n  rename BODY to NAME ")
}

test "any bytes get a reply" (line: List<u8>) {
  var book = new_book()
  expect respond(edit book, line) != "" or unicode.trim(line.utf8_lossy()) == ""
}

test "a line is a farewell just when the word that she would obey is quit or exit" (
  tail: List<u8>,
) {
  word = each("quit", "EXIT", "qUiT", "quite", "exit,", "born quit")
  space = each("", " ", "\t", "\u{a0}", "\u{3000}")
  ending = each("", "now", "\u{1b}")
  for line in [concat([space, word, space, ending]), concat([word, space, tail])] {
    var book = new_book()
    reply = respond(edit book, line).lower_ascii()
    expect is_farewell(line)
      == ["quit", "exit"].any(verb => reply.starts_with("i don't know the word \"{verb}\". "))
  }
}

test "a character can be entered, corrected and forgotten, in any letter case" {
  var book = new_book()
  _ = tell(edit book, "born Élin  of the Fens 974-3-17\nborn Tobin 2 Frostwane -40")
  expect tell(edit book, "born élin of the fens 975-3-17").starts_with("Corrected")
  expect book.characters.map(person => person.birthday) == [-40 * 360 + 1, 975 * 360 + 76]
  _ = tell(edit book, "forget ÉLIN OF THE FENS")
  expect tell(edit book, "people") == "  Tobin  born 2 Frostwane -40\n"
}

test "a match takes two different people" {
  var book = new_book()
  _ = tell(edit book, "born Mira 974-3-17")
  expect tell(edit book, "match Mira").contains("That takes two")
  expect tell(edit book, "match Mira and mira").contains("the same person twice")
  expect tell(edit book, each("match", "match Mira and")).contains("I need a name")
}

test "a forecast is made once, and read out after that" {
  var book = new_book()
  first = tell(edit book, "born Mira 974-3-17\nforecast Mira tomorrow")
  expect tell(edit book, "next\nforecast mira") == first
  expect book.forecasts.map(forecast => forecast.text) == [first]
}

test "a forecast for everyone leaves out the unborn" {
  var book = new_book()
  all = tell(edit book, "born Mira 974-3-17\nborn Pip tomorrow\nborn Tobin today\nforecast")
  expect all == tell(edit book, "forecast Mira") + "\n" + tell(edit book, "forecast Tobin")
  expect tell(edit book, "forecast Pip").contains("isn't born until")
  expect tell(edit book, "forecast 1-1-1").contains("nobody who is born")
}

test "a birthday stays once she has made a forecast from it" {
  var book = new_book()
  _ = tell(edit book, "born Mira 974-3-17\nforecast")
  before = copy book
  expect tell(edit book, each("forget mira", "born MIRA 975-1-1")).contains("in ink")
  expect book == before
}

test "the second person in a forecast for everyone is in ink too" {
  var book = new_book(7)
  all = tell(edit book, "born Mira 974-3-17\nborn Tobin 971-11-2\nforecast")
  expect tell(edit book, each("born Tobin 972-1-1", "forget Tobin"))
    == "I have made forecasts for Tobin, so that name and birthday are in ink.\n"
  expect tell(edit book, "history Tobin") == all.cut_text("\n\n").1
}

test "just those who have been shown a forecast are in ink, however they came by it" {
  var book = new_book(7)
  _ = tell(edit book, "born Mira 974-3-17\nborn Élin 971-11-2\nborn Pip 990-5-5")
  shown = tell(edit book, "forecast Pip 995-1-1") + tell(
    edit book,
    each(
      "forecast",
      "forecast Élin tomorrow",
      "forecast Mira 980-1-1",
      "wedding Mira and Élin",
      "lucky Mira when not bad for Élin",
      "danger Élin",
    ),
  )

  _ = tell(edit book, each("today", "next 400", "today 900-1-1", "happened Pip 995-1-1 bad"))
  for name in ["Mira", "Élin", "Pip"] {
    has_forecast = shown.lines().any(line => line.starts_with("{name}, "))
    for line in ["forget {name}", "born {name} 950-1-1", "born {unicode.lower(name)} 950-1-1"] {
      var after = copy book
      expect tell(edit after, line).contains("in ink") == has_forecast
      expect (after == book) == has_forecast
    }
  }
}

// A saved book holds its orbits, but not the arithmetic. If this fails, old books' skies have
// moved.
test "the sky of a known date is as it always was" {
  var book = new_book(7)
  expect tell(edit book, "sky 974-3-17") == """
    The sky on 17 Seedwake 974:
      Ishara   the sun             76°  in the Laughing Key
      Haliel   the great moon     201°  in the Drowned Well    waxing
      Druara   the Wrecker         58°  in the Laughing Key
      Eskai    the Butcher         28°  in the Silver Bell
      Orrara   the Tax Collector  162°  in the Sleeping Anvil
      Quileth  the Bride           29°  in the Silver Bell
      Ulmoth   the Gravedigger    123°  in the Iron Mask
      Falion   the Whisperer      102°  in the Crooked Moth

    """
}

table Step | line: Str {
  next     | "next"
  rewind   | "today yesterday"
  forecast | "forecast Mira"
  good     | "happened Mira good"
  bad      | "happened Mira bad love: jilted"
  correct  | "born mira 975-1-1"
  forget   | "forget Mira"
  lucky    | "lucky Mira when before 1000-1-9"
  danger   | "danger Mira when before 1000-1-20"
}

test "after any session, the history has all that she foretold, word for word" (steps: [Step; 12]) {
  var book = new_book(), foretold = List<Text>()
  sky = tell(edit book, "born Mira 974-3-17\nsky 1000-1-2")
  for step in steps {
    reply = tell(edit book, step.line)
    if reply.contains(" day.\n") {
      foretold.extend(reply.split_text("\n\n").map(part => "{part}"))
    }
  }

  history = tell(edit book, "history")
  for text in foretold { expect history.contains(text) }
  expect tell(edit book, "sky 1000-1-2") == sky
}
