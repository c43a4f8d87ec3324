import ./drawn { Example }
import ./helpers { book_of_six, example_book, new_book, session, tell, typed }
import ./omens { Luck }
import ./printed { check_citations, looks_like, row_for, unwrapped }
import ./search { bad_days, best_day, week_from, worst_week }

fn when(examples: [Example]) -> Text { "when " + examples.map(each => each.wording).join(", ") }

fn suits_wedding(book: Book, examples: [Example], day: Day) -> Bool {
  examples.all(example => example.looks_met(book, day))
    and looks_like(book, day, "Mira", "good")
    and looks_like(book, day, "Tobin", "good")
    and not row_for(book, "Quileth", day).remarks.has("retrograde")
}

test "a wedding day meets all that was asked, and is refused only if there's none" (
  first: Example,
  second: Example,
) {
  var book = example_book()
  reply = tell(edit book, "wedding Mira and Tobin {when([first, second])}")
  if book.advice.first() is some(advice) {
    expect reply.starts_with("The best wedding day for Mira and Tobin is {book.show(advice.day)}.")
    expect 1 <= advice.day - book.today <= 360
    expect suits_wedding(book, [first, second], advice.day)
    expect check_citations(book, advice.text, advice.day) >= 1
  } else {
    expect reply.starts_with("No day")
    for day in 360_001..=360_360 { expect not suits_wedding(book, [first, second], day) }
  }
}

test "a dangerous week has four bad days, and meets the conditions throughout" {
  var book = example_book()
  example = each(Example.not_month, :after, :before, :direct, :retrograde, :phase)
  reply = tell(edit book, "danger Mira {when([example])}")
  week = List.filled_by(7, index => book.advice[0].day + index)
  expect reply.contains("begins on {book.show(week[0])}")
  expect week.all(day => example.looks_met(book, day))
  expect week.count(day => looks_like(book, day, "Mira", "bad")) >= 4
  expect tell(edit book, "history") == reply
}

test "she says which conditions are hard when no day will do" {
  var book = example_book()
  reply = tell(edit book, "{each("lucky", "danger")} Mira when in 3, in 4, sun retrograde")
  expect reply.starts_with("No ")
    and reply.contains(" 30  in 4\n")
    and reply.contains(" 0  sun retrograde\n")
  expect book == example_book()
}

test "the coming year runs from tomorrow to this date next year" {
  book = example_book()
  expect best_day(book, [], []) == book.today + 1
  last = Condition { fact: :after(book.today + 359), wording: "" }
  expect best_day(book, [], [last]) == book.today + 360
  expect best_day(book, [], [Condition { ..last, fact: :after(book.today + 360) }]) is none
}

test "a day that she has called bad is never recommended, whatever she has learned since" {
  var book = example_book()
  for _ in 0..30 { _ = tell(edit book, "next\nforecast Mira") }
  for _ in 0..60 {
    _ = tell(edit book, "next\nforecast Mira\nhappened Mira good")
  }

  _ = tell(edit book, "today 1000-1-1")
  changed = book.forecasts.first_where(
    kept => kept.luck == :bad and book.outlook(book.characters[0], kept.day).luck() == :good
  ) else panic("she should have changed her mind about some day")
  only_then = "when after {book.show(changed.day - 1)}, before {book.show(changed.day + 1)}"
  expect tell(edit book, "lucky Mira {only_then}").starts_with("No day")
}

test "she doesn't search for the unborn, or past the end of the calendar" {
  var book = example_book()
  command = each("lucky Pip", "danger Pip", "wedding Mira and Pip")
  expect tell(edit book, "today 980-1-1\n{command}").contains("isn't born")
  expect tell(edit book, "today 999999999-1-1\n{command}").contains("The calendar ends")
  expect tell(edit book, "today 999999998-12-30\n{command}").starts_with("The ")
}

test "no week has more bad days than the one that she warns of" {
  book = example_book()
  person = book.characters[each(0, 1, 2)]
  worst = worst_week(book, person, []) else panic("there should be a dangerous week")
  for start in 360_001..=360_354 {
    expect bad_days(book, person, start) <= bad_days(book, person, worst)
  }
}

test "no day has fairer omens than the one that she picks" {
  book = example_book()
  person = book.characters[each(0, 1, 2)]
  best = book.outlook(person, best_day(book, [person], []) else panic("any day would do"))
  for day in 360_001..=360_360 {
    other = book.outlook(person, day)
    expect other.fair - other.ill <= best.fair - best.ill
  }
}

test "a lucky day is good for everyone who was named, and comes with each one's forecast" {
  var book = book_of_six()
  names = book.characters.first_items(each(1..=5)).map(person => person.name)
  parts = tell(edit book, "lucky {names.join(" and ")}").split_text("\n\n").map(part => "{part}")
  date = book.show(book.advice[0].day)
  expect unwrapped(parts[0]).starts_with("The best day for {names.join(" and ")} is {date}.")
  expect parts[1..].map(part => "{part.cut('\n').0}")
    == names.map(name => "{name}, {date}: a good day.")
}

test "no day is recommended if each is less than good for someone" {
  var book = book_of_six()
  expect tell(edit book, "lucky Mira and Tobin and Pip and Ada and Bram and Cleo")
    .starts_with("No day")
  for day in 360_001..=360_360 {
    expect book.characters.any(person => not looks_like(book, day, person.name, "good"))
  }
}

test "each recommendation is kept once, even if others are for the same day" {
  var book = example_book()
  both = tell(edit book, "lucky Mira and Tobin")
  day = book.advice[0].day
  only_then = "when after {book.show(day - 1)}, before {book.show(day + 1)}"
  mira = tell(edit book, "lucky Mira {only_then}")
  tobin = tell(edit book, "lucky Tobin {only_then}")
  expect tell(edit book, "lucky Mira {only_then}") == mira
  expect book.advice.map(advice => advice.day) == [day, day, day]

  // A reply has the recommendation, and then the forecasts.
  [for_both, mira_forecast, tobin_forecast] = both.split_text("\n\n") else panic("not {both}")
  (for_mira, for_tobin) = (mira.cut_text("\n\n").0, tobin.cut_text("\n\n").0)
  expect tell(edit book, "history Mira") == "{for_both}\n\n{for_mira}\n\n{mira_forecast}\n"
  expect tell(edit book, "history Tobin") == "{for_both}\n\n{for_tobin}\n\n{tobin_forecast}"
}

test "a warning comes with the forecasts of its 7 days, and counts the bad ones among them" {
  var book = example_book()
  name = each("Mira", "Tobin", "Pip")
  parts = tell(edit book, "danger {name}").split_text("\n\n").map(part => "{part}")
  start = book.advice[0].day
  expect parts.size == 8
  for later, part in parts[1..] {
    expect part.starts_with("{name}, {book.show(start + later)}: a ")
  }

  bad = parts.count(part => part.contains(": a bad day.\n"))
  expect unwrapped(parts[0])
    == "The most dangerous week for {name} begins on {book.show(start)}. {bad} of its 7 days are "
      + "bad. Settle your affairs."
}

test "one condition that no day meets stops a search, wherever it is in a long list" {
  var book = example_book()
  command = each("lucky Mira", "wedding Mira and Tobin", "danger Mira")
  var wordings = List.filled_by(30, index => "after {index}-1-1")
  wordings.insert(each(0, 1, 3, 5, 10, 30), "sun retrograde")
  reply = tell(edit book, "{command} when {wordings.join(", ")}")
  expect reply.starts_with("No ") and book == example_book()
  expect wordings.all(wording => reply.contains("  {wording}\n"))
}

test "a long list of conditions is met and listed whole, and its last one can decide the day" {
  var book = example_book()
  command = each("lucky Mira", "wedding Mira and Tobin", "danger Mira")
  _ = tell(edit book, command)
  usual = book.advice[0].day
  month = usual.floor_mod(360) / 30 + 1
  wordings = (List.filled_by(30, index => "after {index}-1-1") + ["not in {month}"]).join(", ")
  expect unwrapped(tell(edit book, "{command} when {wordings}")).contains(" {wordings}. ")
  expect not typed(book.advice[1].day).contains("-{month}-")
}

test "the best day for several people goes by the omens of them all" {
  book = book_of_six()
  best = best_day(book, book.characters, []) else panic("any day would do")
  promise = List.filled_by(
    360,
    later => book.characters
      .map(person => book.outlook(person, 360_001 + later))
      .sum(outlook => outlook.fair - outlook.ill),
  )
  expect promise.find_max_by(each => each) == best - 360_001
}

test "no day is good, mixed or bad for someone who isn't born yet" {
  var book = example_book()
  _ = tell(edit book, "born Pip 1001-1-2")
  expect book.luck(book.characters[2], book.today + 360) is none
  expect tell(edit book, "lucky Mira when {each(Luck.all)} for Pip").starts_with("Pip isn't born")
}

test "a day that she picked for being good for a guest stays so, whatever she learns" {
  var book = example_book()
  _ = tell(edit book, "{each("lucky Mira", "wedding Mira and Tobin")} when good for Pip")
  _ = tell(edit book, "forecast Tobin\nhappened Tobin bad\nnext\n".repeat(10))
  expect looks_like(book, book.advice[0].day, "Pip", "good")
}

test "a week that she picked for sparing a friend still does, whatever she learns" {
  var book = example_book()
  _ = tell(edit book, "danger Tobin when not bad for Pip")
  _ = tell(edit book, "forecast Tobin\nhappened Tobin bad\nnext\n".repeat(10))
  expect not week_from(book.advice[0].day).any(day => looks_like(book, day, "Pip", "bad"))
}

test "whatever she learns or is told afterward, her advice meets all that was asked" (
  first: Example,
  second: Example,
  outcomes: [Luck; 12],
  birthday: i16,
) {
  var book = example_book()
  (command, length) = each(("wedding Mira and Tobin", 1), ("danger Tobin", 7))
  _ = tell(edit book, "{command} {when([first, second])}")
  advice = book.advice.first() else return
  for outcome in outcomes {
    _ = tell(edit book, "forecast Mira\nhappened Mira {outcome}\nnext")
  }

  _ = tell(edit book, "born Pip {typed(birthday)}")
  for day in advice.day..advice.day + length {
    expect first.looks_met(book, day) and second.looks_met(book, day)
  }
}

test "advice comes with one forecast for each person that it asks about" {
  var book = example_book()
  _ = tell(edit book, "born Ada today")
  reply =
    tell(edit book, "lucky Mira when not bad for Pip, good for pip, good for Mira, not bad for Ada")
  expect book.forecasts.map(kept => kept.name) == ["Mira", "Pip", "Ada"]
  expect reply == book.advice[0].text + book.forecasts.map(kept => "\n{kept.text}").join("")
}

test "she won't pick a day by the luck of a guest whose birthday was mistyped as a future one" {
  var book = example_book()
  _ = tell(edit book, "born Pip 1001-5-5")
  before = copy book
  search = "wedding Mira and Tobin when not bad for Pip"
  expect tell(edit book, search) == """
    Pip isn't born until 5 Bloomwake 1001. To set the date in your story, say
    today and a date.

    """
  expect book == before

  expect tell(edit book, "born Pip 991-5-5") == """
    Corrected: Pip, born 5 Bloomwake 991 under the Iron Mask.
      That replaces Pip, born 5 Bloomwake 1001.

    """
  reply = tell(edit book, search)
  expect reply.starts_with("The best wedding day for Mira and Tobin is 4 Rusttide 1000.\n")
  expect reply.contains("\nPip, 4 Rusttide 1000: a mixed day.\n")
}

test "a guest who is born tomorrow stops a search today, and not tomorrow" {
  var book = example_book()
  _ = tell(edit book, "born Pip tomorrow\nborn Ada 1000-1-3")
  expect tell(edit book, "lucky Mira when good for Pip")
    .starts_with("Pip isn't born until 2 Frostwane 1000.")
  expect tell(edit book, "danger Mira when not good for Ada, not mixed for Pip")
    .starts_with("Ada isn't born until 3 Frostwane 1000.")
  expect tell(edit book, "history") == "I have no such forecasts in my book yet.\n"
  expect tell(edit book, "next\nlucky Mira when good for Pip")
    .starts_with("The best day for Mira is 29 Frostwane 1000.\n")
}

test "whenever a guest was said to be born, no correction afterward can undo her advice" {
  var book = example_book()
  (command, length) = each(("wedding Mira and Tobin", 1), ("lucky Mira", 1), ("danger Tobin", 7))
  (prefix, is_wanted) = each(("", true), ("not ", false))
  luck = each(Luck.all)
  _ = tell(edit book, "born Pip {typed(book.today + each(-3000, 0, 1, 180, 361))}")
  _ = tell(edit book, "{command} when {prefix}{luck} for Pip")
  advice = book.advice.first() else return
  for age in 0..3000 by 100 {
    var later = copy book
    _ = tell(edit later, "born Pip {typed(book.today - age)}")
    for day in advice.day..advice.day + length {
      expect looks_like(later, day, "Pip", luck.name) == is_wanted
    }
  }
}

test "of several who aren't born yet, she names the first on the line, as if asked about them" {
  var book = example_book()
  _ = tell(edit book, "born Pip 1000-1-2\nborn Ada 1000-1-3")
  before = copy book
  (line, first) = each(
    ("lucky Mira when good for Tobin, good for Ada, bad for Pip", "Ada"),
    ("lucky Mira when in 3, not mixed for Pip and good for Ada", "Pip"),
    ("lucky Mira when sun retrograde, not bad for Pip", "Pip"),
    ("wedding Mira and Ada when good for Pip", "Ada"),
    ("danger Ada when good for Pip", "Ada"),
    ("danger Mira when not bad for Ada, not bad for Pip", "Ada"),
  )

  expect tell(edit book, line) == tell(edit book, "lucky {first}")
  expect book == before
}

test "a warning lists its conditions, and is followed by each day's forecast" {
  var book = new_book(7)
  expect session(edit book, """
    born Tobin 971-11-2
    danger Tobin when not in Nightmarch and Orrara direct
    """)
    == """
      Entered: Tobin, born 2 Mistmarch 971 under the Salt Loom.

      The most dangerous week for Tobin begins on 13 Bloomwake 1000.
        4 of its 7 days are bad. Settle your affairs.
        Each day meets every condition: not in Nightmarch, Orrara direct.

      Tobin, 13 Bloomwake 1000: a bad day.
        Wealth: Someone is adding up what you owe.
          (Druara at 128° is opposite birth Orrara at 308°)
        Health: Tonight you will sleep like a stone in a pond.
          (Haliel at 291° is trine birth Ulmoth at 47°)
        Secrets: Leave the box shut.
          (Eskai at 161° is square birth Falion at 69°)

      Tobin, 14 Bloomwake 1000: a mixed day.
        Travel: There will be one bed left at the inn.
          (Haliel at 302° is conjunct birth Haliel at 302°)
        Wealth: Wear your purse inside your shirt.
          (Druara at 128° is opposite birth Orrara at 308°)
        Secrets: What everyone knows is wrong.
          (Eskai at 161° is square birth Falion at 69°)

      Tobin, 15 Bloomwake 1000: a mixed day.
        Travel: A pass that was closed is open.
          (Haliel at 313° is conjunct birth Druara at 315°)
        Wealth: A partner's sums deserve a second look.
          (Druara at 128° is opposite birth Orrara at 308°)
        Secrets: A name that you buried will be spoken aloud.
          (Eskai at 161° is square birth Falion at 69°)

      Tobin, 16 Bloomwake 1000: a bad day.
        Travel: Distrust bridges, and those who recommend them.
          (Ishara at 135° is opposite birth Druara at 315°)
        Love: Someone has been rehearsing what to say to you. Let them finish.
          (Haliel at 324° is sextile birth Quileth at 261°)
        Wealth: Bite every coin.
          (Druara at 127° is opposite birth Orrara at 308°)

      Tobin, 17 Bloomwake 1000: a bad day.
        Travel: The shortcut is known to others.
          (Ishara at 136° is opposite birth Druara at 315°)
        Secrets: A seal has been lifted and pressed down again.
          (Haliel at 336° is square birth Falion at 69°)
        Wealth: A bargain has a second page.
          (Druara at 127° is opposite birth Orrara at 308°)

      Tobin, 18 Bloomwake 1000: a mixed day.
        Health: The bitter remedy works.
          (Haliel at 347° is sextile birth Ulmoth at 47°)
        Wealth: Lend nothing that you hope to see again.
          (Druara at 127° is opposite birth Orrara at 308°)
        Travel: Something with hooves has plans of its own.
          (Ishara at 137° is opposite birth Druara at 315°)

      Tobin, 19 Bloomwake 1000: a bad day.
        Health: You are more tired than you are brave.
          (Ishara at 138° is square birth Ulmoth at 47°)
        Wealth: The dice know your name, and dislike it.
          (Druara at 127° is opposite birth Orrara at 308°)
        Secrets: The one who agrees with you is taking notes.
          (Eskai at 160° is square birth Falion at 69°)

      """
}

test "a search that finds nothing counts the days for each condition, and puts nobody in ink" {
  var book = new_book(7)
  expect session(edit book, """
    born Mira 974-3-17
    born Tobin 971-11-2
    wedding Mira and Tobin when Quileth retrograde
    lucky Mira when moon full, moon conjunct sun
    danger Tobin when moon new
    history
    forget Tobin
    people
    """)
    == """
      Entered: Mira, born 17 Seedwake 974 under the Laughing Key.

      Entered: Tobin, born 2 Mistmarch 971 under the Salt Loom.

      No day in the coming year meets every condition, and I won't pretend that one
      does.
      Days that meet each one alone:
        124  good for Mira
        132  good for Tobin
        268  Quileth direct
         92  Quileth retrograde

      No day in the coming year meets every condition, and I won't pretend that one
      does.
      Days that meet each one alone:
        124  good for Mira
         30  moon full
         11  moon conjunct sun

      No week in the coming year has 4 bad days for Tobin and meets every condition
      throughout.
      Days that meet each one alone:
        30  moon new

      I have no such forecasts in my book yet.

      I have struck out Tobin.

        Mira  born 17 Seedwake 974

      """
}
