import ./helpers { example_book, learned_book, new_book, tell, typed }
import ./omens { Luck }
import ./printed { as_printed, looks_like, printed_score, unwrapped }

test "she shows a stretch as a table, and keeps its forecasts" {
  var book = example_book()
  expect tell(edit book, "best 5 days of travel for Mira and Tobin") == """
    The best time for Mira and Tobin to begin 5 days of travel is 13 Mistmarch
    1000.
      It scores 26.
      Day                Mira     Tobin
      13 Mistmarch 1000  good +   bad +
      14 Mistmarch 1000  mixed +  good +
      15 Mistmarch 1000  good +   good +
      16 Mistmarch 1000  mixed +  good +
      17 Mistmarch 1000  good +   good +
      A + promises well for travel, and a - warns of it.

    """
  expect tell(edit book, "forecast Tobin 1000-11-17") == """
    Tobin, 17 Mistmarch 1000: a good day.
      Love: A small gift will be kept for years.
        (Haliel at 201° is sextile birth Quileth at 261°)
      Travel: A pass that was closed is open.
        (Ishara at 316° is conjunct birth Druara at 315°)
      Secrets: What you have hidden stays hidden.
        (Druara at 311° is trine birth Falion at 69°)

    """
  expect tell(edit book, "forget Tobin").contains("in ink")
}

test "letter case is ignored, and day and days are alike" {
  var book = example_book()
  expect tell(edit book, "BEST 1 Day of Wealth for mira") == """
    The best time for Mira to begin 1 day of wealth is 4 Frostwane 1000.
      It scores 3.
      Day               Mira
      4 Frostwane 1000  good +
      A + promises well for wealth, and a - warns of it.

    """
  expect tell(edit book, "worst 1 days of wealth for Mira") == """
    The worst time for Mira to begin 1 day of wealth is 14 Frostwane 1000.
      It scores -3.
      Day                Mira
      14 Frostwane 1000  bad -
      A + promises well for wealth, and a - warns of it.

    """
  expect tell(edit book, "best 2 days of wealth for Mira when bad for Mira") == """
    The best time for Mira to begin 2 days of wealth is 15 Thawrise 1000.
      It scores 2, and meets every condition: bad for Mira.
      Day               Mira
      15 Thawrise 1000  bad +
      16 Thawrise 1000  bad +
      A + promises well for wealth, and a - warns of it.

    """
}

test "when no stretch fits, she counts the days for each condition and writes nothing down" {
  var book = example_book()
  (length, shown) = each((4, "4 days"), (1, "1 day"))
  expect tell(edit book, "worst {length} days of battle for Tobin when moon full, moon new") == """
    No stretch of {shown} in the coming year meets every condition.
    Days that meet each one alone:
      30  moon full
      30  moon new

    """
  expect book == example_book()
}

test "she says how to ask if the words up to for are missing or wrong" {
  var book = example_book()
  line = each(
    "best",
    "best 0 days of travel for Mira",
    "worst 31 days of travel for Mira",
    "best -1 days of travel for Mira",
    "best 99999999999999999999 days of travel for Mira",
    "best five days of travel for Mira",
    "best 5 weeks of travel for Mira",
    "best 5 days travel for Mira",
    "best 5 days of fishing for Mira",
    "best 5 days of travel with Mira",
    "worst 5 days of travel",
    "worst 5 days of travel when moon purple",
  )

  expect tell(edit book, line)
    == "Give 1 to 30 days and a topic, as in: best 5 days of travel for Mira and Tobin\n"
  expect book == example_book()
}

test "she refuses what lucky does, in its words, and writes nothing down" {
  var book = example_book()
  _ = tell(edit book, "born Pip tomorrow\nborn Ada 1000-1-3")
  (today, rest, complaint) = each(
    ("1000-1-1", "", "I need a name"),
    ("1000-1-1", "Mira and", "I need a name"),
    ("1000-1-1", "Ulf", "I know nobody"),
    ("1000-1-1", "Mira and mira", "the same person twice"),
    ("1000-1-1", "Mira and Pip", "Pip isn't born"),
    ("1000-1-1", "Mira when not bad for Ada, good for Pip", "Ada isn't born"),
    ("1000-1-1", "Ulf when moon purple", "I can't read the condition"),
    ("1000-1-1", "Mira when after 1000-13-1", "no date of mine"),
    ("999999999-1-1", "Mira", "The calendar ends"),
  )

  _ = tell(edit book, "today {today}")
  before = copy book
  reply = tell(edit book, "{each("best", "worst")} 5 days of travel for {rest}")
  expect reply.contains(complaint) and reply == tell(edit book, "lucky {rest}")
  expect book == before
}

test "a stretch can end on the calendar's last day" {
  var book = example_book()
  _ = tell(edit book, "today 999999998-12-30")
  expect tell(edit book, "best 30 days of love for Mira when in 12")
    .contains("\n  30 Nightmarch 999999999  ")
}

test "a stretch is kept once, in the party's history, and a guest only gets its forecasts" {
  var book = example_book()
  line = "best 2 days of love for Mira and Pip when good for Tobin"
  reply = tell(edit book, line)
  expect tell(edit book, line) == reply
  expect book.advice.size == 1 and book.forecasts.size == 6

  start = book.advice[0].day
  for name in ["Mira", "Pip", "Tobin"] {
    history = tell(edit book, "history {name}")
    daily = [start, start + 1].map(day => book.forecast_for(name, day)?.text else "none").join("\n")
    expect history == if name == "Tobin" { daily } else { "{reply}\n{daily}" }
  }
}

test "a condition that no stretch meets throughout may still be met at the start" {
  var book = example_book()
  _ = tell(edit book, "born Kes 980-6-9")
  expect tell(
    edit book,
    "worst 4 days of battle for Tobin and Mira and Kes when moon full, not in Frostwane",
  ) == """
    No stretch of 4 days in the coming year meets every condition.
    Days that meet each one alone:
       30  moon full
      330  not in Frostwane

    """
  expect tell(
    edit book,
    "worst 4 days of battle for Tobin and Mira and Kes when starting moon full, not in Frostwane",
  ) == """
    The worst time for Tobin and Mira and Kes to begin 4 days of battle is 21
    Brightfall 1000.
      It scores -8, and meets every condition: starting moon full, not in
      Frostwane.
      Day                 Tobin    Mira  Kes
      21 Brightfall 1000  mixed -  good  good
      22 Brightfall 1000  mixed    bad   mixed
      23 Brightfall 1000  good -   bad   mixed -
      24 Brightfall 1000  bad -    bad   good
      A + promises well for battle, and a - warns of it.

    """
}

test "starting fixes the first day, if the stretch then lies in the coming year" {
  var book = example_book()
  expect tell(edit book, "best 3 days of health for Mira when starting tomorrow") == """
    The best time for Mira to begin 3 days of health is 2 Frostwane 1000.
      It scores 3, and meets every condition: starting tomorrow.
      Day               Mira
      2 Frostwane 1000  bad -
      3 Frostwane 1000  good +
      4 Frostwane 1000  good +
      A + promises well for health, and a - warns of it.

    """
  expect tell(edit book, "best 3 days of health for Mira when starting today") == """
    No stretch of 3 days in the coming year meets every condition.
    Days that meet each one alone:
      0  starting today

    """
  expect tell(edit book, "worst 30 days of secrets for Mira when starting 1000-12-3") == """
    No stretch of 30 days in the coming year meets every condition.
    Days that meet each one alone:
      1  starting 1000-12-3

    """
  expect tell(edit book, "worst 30 days of secrets for Mira when Starting 2 Nightmarch 1000") == """
    The worst time for Mira to begin 30 days of secrets is 2 Nightmarch 1000.
      It scores 0, and meets every condition: Starting 2 Nightmarch 1000.
      Day                 Mira
      2 Nightmarch 1000   mixed -
      3 Nightmarch 1000   mixed
      4 Nightmarch 1000   bad
      5 Nightmarch 1000   good -
      6 Nightmarch 1000   good
      7 Nightmarch 1000   good
      8 Nightmarch 1000   good
      9 Nightmarch 1000   good
      10 Nightmarch 1000  mixed
      11 Nightmarch 1000  bad
      12 Nightmarch 1000  mixed
      13 Nightmarch 1000  bad
      14 Nightmarch 1000  mixed
      15 Nightmarch 1000  mixed
      16 Nightmarch 1000  mixed
      17 Nightmarch 1000  good
      18 Nightmarch 1000  bad -
      19 Nightmarch 1000  good
      20 Nightmarch 1000  mixed
      21 Nightmarch 1000  mixed -
      22 Nightmarch 1000  bad -
      23 Nightmarch 1000  good +
      24 Nightmarch 1000  mixed
      25 Nightmarch 1000  good
      26 Nightmarch 1000  good
      27 Nightmarch 1000  mixed
      28 Nightmarch 1000  mixed
      29 Nightmarch 1000  good
      30 Nightmarch 1000  good
      1 Frostwane 1001    good
      A + promises well for secrets, and a - warns of it.

    """
}

test "lasting and starting conditions are listed as they were typed" {
  var book = example_book()
  expect tell(
    edit book,
    "best 2 days of love for Mira when good for Tobin, starting not in Haymere",
  ) == """
    The best time for Mira to begin 2 days of love is 4 Frostwane 1000.
      It scores 5, and meets every condition: good for Tobin, starting not in
      Haymere.
      Day               Mira
      4 Frostwane 1000  good +
      5 Frostwane 1000  mixed +
      A + promises well for love, and a - warns of it.

    """
}

test "a guest who matters only at the start has to be born, and gets every day's forecast" {
  var book = example_book()
  _ = tell(edit book, "born Pip tomorrow")
  line = "worst 5 days of love for Mira when starting not bad for Pip"
  expect tell(edit book, line).starts_with("Pip isn't born until 2 Frostwane 1000.")
  expect book.forecasts.is_empty() and book.advice.is_empty()

  expect tell(edit book, "next\n{line}").starts_with("The worst time for Mira to begin")
  expect book.forecasts.filter(kept => kept.name == "Pip").map(kept => kept.day)
    == List.filled_by(5, later => book.advice[0].day + later)
}

test "the other searches can't read starting" {
  var book = example_book()
  wording = each("starting moon full", "starting tomorrow")
  expect tell(
    edit book,
    "{each("lucky Mira", "wedding Mira and Pip", "danger Mira")} when {wording}",
  ) == "I can't read the condition \"{wording}\". Say help for those I can.\n"
}

test "after a lesson, the days that she has forecast count as they did" {
  var book = example_book()
  _ = tell(edit book, "next 3")
  expect tell(edit book, "best 4 days of travel for Mira when starting tomorrow") == """
    The best time for Mira to begin 4 days of travel is 5 Frostwane 1000.
      It scores -4, and meets every condition: starting tomorrow.
      Day               Mira
      5 Frostwane 1000  mixed -
      6 Frostwane 1000  bad -
      7 Frostwane 1000  mixed -
      8 Frostwane 1000  good +
      A + promises well for travel, and a - warns of it.

    """
  expect tell(edit book, "next\nhappened Mira bad travel").contains("Quileth's squares")
  expect tell(edit book, "best 5 days of travel for Mira when starting tomorrow") == """
    The best time for Mira to begin 5 days of travel is 6 Frostwane 1000.
      It scores -7, and meets every condition: starting tomorrow.
      Day                Mira
      6 Frostwane 1000   bad -
      7 Frostwane 1000   mixed -
      8 Frostwane 1000   good +
      9 Frostwane 1000   mixed -
      10 Frostwane 1000  bad -
      A + promises well for travel, and a - warns of it.

    """
}

// Checks a reply's table and score against the forecasts that she gives now.
fn check_table(book: Book, reply: Str, quest: Quest, party: [Character], start: Day) {
  var scratch = copy book, rows = List<Text>(), score = 0
  for day in start..start + quest.length {
    rows.push(book.show(day))
    score += printed_score(book, party, quest.topic, day)
    for person in party {
      said = as_printed(tell(edit scratch, "forecast {person.name} {typed(day)}"), quest.topic)
      rows.push(said.luck.name)
      if said.mark != :no_line {
        rows.push(if said.mark == :fair { "+" } else { "-" })
      }
    }
  }

  names = party.map(person => person.name).join(" ")
  expect unwrapped(reply).contains(" Day {names} {rows.join(" ")} A + promises")
  expect reply.replace(",", ".").contains("It scores {score}.")
}

test "whatever she learns or is told, her table matches her forecasts and the conditions hold" (
  seed: Int,
  quest: Quest,
  outcomes: [Luck; 8],
  birthday: i16,
) {
  var book = new_book(seed)
  _ = tell(edit book, "born Mira 974-3-17\nborn Tobin 971-11-2\nborn Pip 990-5-5\nborn Ada 960-1-9")
  party = [book.characters[1], book.characters[0]]
  lessons = outcomes.map(outcome => "forecast Mira\nhappened Mira {outcome}\nnext\n").join("")
  _ = tell(edit book, "{lessons}today 999-12-20")
  reply = tell(
    edit book,
    "{quest.aim} {quest.length} days of {quest.topic} for Tobin and Mira "
      + "when starting not mixed for Ada{each("", ", not bad for Pip")}",
  )

  advice = book.advice.first() else return
  _ = tell(edit book, "today 1001-2-1\n{lessons}")
  for name in ["Mira", "Pip", "Ada"] { _ = tell(edit book, "born {name} {typed(birthday)}") }

  check_table(book, reply, quest, party, advice.day)
  expect not looks_like(book, advice.day, "Ada", "mixed")
  if reply.contains("Pip") {
    expect not quest.days_from(advice.day).any(day => looks_like(book, day, "Pip", "bad"))
  }
}

test "a stretch counts an old book's forecasts as she wrote them" {
  var book = learned_book()
  expect tell(edit book, "worst 4 days of wealth for Mira when starting tomorrow") == """
    The worst time for Mira to begin 4 days of wealth is 10 Frostwake 1000.
      It scores 5, and meets every condition: starting tomorrow.
      Day                Mira
      10 Frostwake 1000  good +
      11 Frostwake 1000  mixed -
      12 Frostwake 1000  good
      13 Frostwake 1000  good +
      A + promises well for wealth, and a - warns of it.

    """
  expect tell(edit book, "forecast Mira 1000-1-11") == """
    Mira, 11 Frostwake 1000: a mixed day.
      Travel: A wrong turning leads to the right door.
        (Morune at 10° is conjunct birth Ishoth at 10°)
      Wealth: Lend nothing that you hope to see again.
        (Thesoth at 27° is square birth Quilira at 119°)
      Secrets: A lock has been left unturned.
        (Quilira at 47° is sextile birth Kesai at 103°)

    """
}
