import unicode
import ./helpers { new_book, session, tell }

test "the date can be set and moved on" {
  var book = new_book()
  expect tell(edit book, "today 412-12-30\nnext")
    == "Today is 1 {book.sky.calendar.months[0]} 413.\n"
  _ = tell(edit book, "NEXT 360")
  expect book.today == 414 * 360
}

test "a line that she refuses changes nothing" {
  (line, complaint) = each(
    ("dance", "I don't know the word"),
    ("today 1-13-1", "no date of mine"),
    ("next 0", "a number of days"),
    ("next 9223372036854775807", "The calendar ends"),
    ("chart Mira", "I know nobody"),
    ("sky \u{1b}[2J", "control characters"),
  )

  var book = new_book()
  expect tell(edit book, line).contains(complaint)
  expect book == new_book()
}

test "help says that a title will do" {
  var book = new_book()
  expect tell(edit book, "help").contains("its name or its title")
}

test "help lists the searches for a stretch" {
  var book = new_book()
  expect tell(edit book, "help").contains("\n  {each("best", "worst")} N days of TOPIC for NAME ")
}

test "help lists rename" {
  var book = new_book()
  expect tell(edit book, "help").contains("\n  rename BODY to NAME ")
}

test "any bytes get a reply" (line: List<u8>) {
  var book = new_book()
  expect respond(edit book, line) != "" or unicode.trim(line.utf8_lossy()) == ""
}

test "a line is a farewell just when the word that she would obey is quit or exit" (
  tail: List<u8>,
) {
  word = each("quit", "EXIT", "qUiT", "quite", "exit,", "born quit")
  space = each("", " ", "\t", "\u{a0}", "\u{3000}")
  ending = each("", "now", "\u{1b}")
  for line in [concat([space, word, space, ending]), concat([word, space, tail])] {
    var book = new_book()
    reply = respond(edit book, line).lower_ascii()
    expect is_farewell(line)
      == ["quit", "exit"].any(verb => reply.starts_with("i don't know the word \"{verb}\". "))
  }
}

test "a match takes two different people" {
  var book = new_book()
  _ = tell(edit book, "born Mira 974-3-17")
  expect tell(edit book, "match Mira").contains("That takes two")
  expect tell(edit book, "match Mira and mira").contains("the same person twice")
  expect tell(edit book, each("match", "match Mira and")).contains("I need a name")
}

table Step | line: Str {
  next     | "next"
  rewind   | "today yesterday"
  forecast | "forecast Mira"
  good     | "happened Mira good"
  bad      | "happened Mira bad love: jilted"
  correct  | "born mira 975-1-1"
  forget   | "forget Mira"
  lucky    | "lucky Mira when before 1000-1-9"
  danger   | "danger Mira when before 1000-1-20"
}

test "after any session, the history has all that she foretold, word for word" (steps: [Step; 12]) {
  var book = new_book(), foretold = List<Text>()
  sky = tell(edit book, "born Mira 974-3-17\nsky 1000-1-2")
  for step in steps {
    reply = tell(edit book, step.line)
    if reply.contains(" day.\n") {
      foretold.extend(reply.split_text("\n\n").map(part => "{part}"))
    }
  }

  history = tell(edit book, "history")
  for text in foretold { expect history.contains(text) }
  expect tell(edit book, "sky 1000-1-2") == sky
}

test "the calendar runs through year 0, and stops at its last day" {
  var book = new_book(7)
  expect session(edit book, """
    born Oda -40-1-2
    today -1-12-30
    forecast Oda
    next
    forecast Oda -40-1-1
    today 1-13-1
    next 0
    today 999999999-1-1
    lucky Oda
    next 359
    next
    """)
    == """
      Entered: Oda, born 2 Frostwane -40 under the Amber Heron.

      Today is 30 Nightmarch -1.

      Oda, 30 Nightmarch -1: a bad day.
        Love: Do not ask who the flowers were for.
          (Haliel at 234° is opposite birth Quileth at 52°)
        Secrets: A name that you buried will be spoken aloud.
          (Ishara at 359° is square birth Falion at 88°)
        Wealth: Shake hands on it before sunset.
          (Eskai at 37° is sextile birth Orrara at 98°)

      Today is 1 Frostwane 0.

      Oda isn't born until 2 Frostwane -40. To set the date in your story, say today
      and a date.

      "1-13-1" is no date of mine. Write year-month-day, as in 974-3-17. There are
      12 months of 30 days.

      Say next, or next and a number of days.

      Today is 1 Frostwane 999999999.

      The calendar ends before the coming year does.

      Today is 30 Nightmarch 999999999.

      The calendar ends before then.

      """
}

test "help lists every command, and she says what's wrong with a line that she refuses" {
  var book = new_book(7)
  expect session(edit book, """
    help
    born Mira 974-3-17
    match Mira
    born Salt and Pepper 974-2-1
    chart Mira 974-13-1
    dance
    """)
    == """
      The sky
        world                     its planets, constellations and months
        sky [DATE]                where everything stands
        today [DATE]              tell or set the date in your story
        next [DAYS]               move on a day, or several
        rename BODY to NAME       give the sun, a moon or a planet a new name
      Your characters
        born NAME DATE            enter a birthday, or correct one
        people                    list them
        forget NAME               strike one out
        chart NAME                a birth chart and temperament
        match NAME and NAME       how two of them suit each other
      The future
        forecast [NAME] [DATE]    a day's forecast, for one of them or for all
        wedding NAME and NAME [when CONDITIONS]
                                  the best wedding day in the coming year
        lucky NAME [and NAME]... [when CONDITIONS]
                                  the best day that's good for them all
        danger NAME [when CONDITIONS]
                                  the most dangerous week
        best N days of TOPIC for NAME [and NAME]... [when CONDITIONS]
                                  the best 1 to 30 days in a row for a party
        worst N days of TOPIC for NAME [and NAME]... [when CONDITIONS]
                                  the worst such stretch
      The past
        happened NAME [DATE] good|mixed|bad [TOPIC] [: STORY]
                                  tell her how a day that she forecast really went
        history [NAME]            her forecasts, word for word, and her accounts
        lessons                   the influences that she has learned to weigh more
      CONDITIONS are any of these, joined by commas. Put not before one to avoid it.
        in MONTH, after DATE, before DATE, good|mixed|bad for NAME,
        BODY in CONSTELLATION, BODY direct|retrograde|at home,
        MOON new|waxing|full|waning,
        BODY conjunct|sextile|square|trine|opposite BODY
      For best and worst, a condition holds on every day. Put starting before one
      to ask it only of the first day, or say starting DATE to fix that day.
      A BODY or MOON is its name or its title, as in the great moon.
      A TOPIC is love, wealth, travel, battle, health or secrets.
      A DATE is year-month-day, as in 974-3-17, or as she writes it, or yesterday,
      today or tomorrow. Say quit to leave. Everything is saved as you go.

      Entered: Mira, born 17 Seedwake 974 under the Laughing Key.

      That takes two, as in: Mira and Tobin.

      A name can't end in a date, or hold a comma, a colon, "and" or "when".

      I know nobody called "Mira 974-13-1". Is that date right? Say people for those
      I know.

      I don't know the word "dance". Say help for those I do.

      """
}
