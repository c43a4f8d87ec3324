// Recommends days, warns of weeks and plans stretches. She backs each with its daily forecasts, and
// keeps it all, so that she can be held to it later.
import ./almanac { cite_place }
import ./book { Advice, Book, Character }
import ./calendar { Day, max_year }
import ./conditions { Condition, all_hold, everyone_concerned }
import ./forecasts { check_born, write_down }
import ./lore { Topic }
import ./old_names { read_out }
import ./prose { columns, paragraph }
import ./prospects { Prospect, prospect }
import ./search {
  bad_days, bad_days_in_dangerous_week, best_day, coming_year, week_from, worst_week,
}
import ./stretches { Quest, Stretch, find_stretch, fits, is_winner }

const no_day = "No day in the coming year meets every condition, and I won't pretend that one does."

pub table Occasion | title: Str {
  wedding          | "wedding day"
  lucky_day        | "day"
}

// All that the user asked of a day. A wedding also needs no planet of love running backward.
spec fn suits(
  book: Book,
  occasion: Occasion,
  people: [Character],
  asked: [Condition],
  day: Day,
) -> Bool {
  opaque
  every person in people { book.luck(person, day) == :good }
    and all_hold(asked, book, day)
    and (occasion != :wedding or every body in book.sky.bodies {
      if body.figure.topic == :love { not body.orbit.is_retrograde(day) }
    })
}

// Nothing that she's told can change these people's luck on this day, or whether it meets a
// condition.
spec fn is_settled(book: Book, people: [Character], asked: [Condition], day: Day) -> Bool {
  every person in people { book.is_settled(person, day) }
    and every condition in asked { condition.fact.is_settled(book, day) }
}

// Someone who is named, before "when" or in a condition, is born after today.
spec fn names_unborn(book: Book, people: [Character], asked: [Condition]) -> Bool {
  any person in people { person.birthday > book.today } or any condition in asked {
    condition.fact is :luck(person, _) and person.birthday > book.today
  }
}

spec fn has_day(book: Book, occasion: Occasion, people: [Character], asked: [Condition]) -> Bool {
  any day in book.today + 1..=book.today + 360 { suits(book, occasion, people, asked, day) }
}

pub fn recommend(
  edit book: Book,
  occasion: Occasion,
  people: [Character],
  asked: [Condition],
) -> Text {
  claim fails == ((old book).today >= max_year * 360 or names_unborn(old book, people, asked))
  claim if fails { identical(book, old book) }

  // If any day will do, she names one that does and always will, and keeps what she said.
  claim if succeeds and has_day(old book, occasion, people, asked) {
    any advice in book.advice {
      book.today < advice.day <= book.today + 360
        and suits(old book, occasion, people, asked, advice.day)
        and is_settled(book, people, asked, advice.day)
        and advice.names == people.map(person => person.name)
        and advice.text.starts_with(announce(old book, occasion, people, advice.day))
        and result.starts_with(advice.text)
    }
  }

  // Otherwise she says so, and writes nothing down.
  claim if succeeds and not has_day(old book, occasion, people, asked) {
    identical(book, old book) and result.starts_with(paragraph(no_day))
  }

  concerned = everyone_concerned(people, asked)
  for person in concerned { check_born(book, person, book.today) }
  conditions = conditions_for(book, occasion, people, asked)
  day = best_day(book, people, conditions) else return paragraph(no_day) + tally(book, conditions)

  advice = Advice {
    names: people.map(person => person.name),
    day,
    text: announce(book, occasion, people, day) + justify(book, conditions, day),
  }

  stand_by(edit book, advice, concerned, [day])
  with_forecasts(book, advice, concerned, [day])
}

fn conditions_for(
  book: Book,
  occasion: Occasion,
  people: [Character],
  asked: [Condition],
) -> List<Condition> {
  claim every day: Day {
    suits(book, occasion, people, asked, day) == all_hold(result, book, day)
  }

  good = people.map(person => Condition {
    fact: :luck(person, :good),
    wording: "good for {person.name}",
  })

  planets = book.sky.bodies.filter(body => occasion == :wedding and body.figure.topic == :love)
  direct = planets.map(planet => Condition {
    fact: :retrograde(planet),
    is_wanted: false,
    wording: "{book.names.of(planet.first_name)} direct",
  })

  prove every day: Day {
    all_hold(good + direct + asked, book, day)
      == (all_hold(good, book, day) and all_hold(direct, book, day) and all_hold(asked, book, day))
  }

  good + direct + asked
}

// The 7 days from `start` have at least 4 bad ones, and each meets all that was asked.
spec fn threatens(book: Book, person: Character, asked: [Condition], start: Day) -> Bool {
  bad_days(book, person, start) >= 4
    and every day in start..start + 7 { all_hold(asked, book, day) }
}

spec fn has_week(book: Book, person: Character, asked: [Condition]) -> Bool {
  any start in book.today + 1..=book.today + 354 { threatens(book, person, asked, start) }
}

pub fn dangerous_week(edit book: Book, person: Character, asked: [Condition]) -> Text {
  claim fails == ((old book).today >= max_year * 360 or names_unborn(old book, [person], asked))
  claim if fails { identical(book, old book) }

  // If there's such a week, she names one that will stay so, and keeps what she said.
  claim if succeeds and has_week(old book, person, asked) {
    any advice in book.advice {
      book.today < advice.day <= book.today + 354
        and threatens(old book, person, asked, advice.day)
        and every day in advice.day..advice.day + 7 { is_settled(book, [person], asked, day) }
        and advice.names == [person.name]
        and advice.text.starts_with(warn(old book, person, advice.day))
        and result.starts_with(advice.text)
    }
  }

  // Otherwise she says so, and writes nothing down.
  claim if succeeds and not has_week(old book, person, asked) {
    identical(book, old book) and result.starts_with(no_week(person, asked))
  }

  concerned = everyone_concerned([person], asked)
  for each in concerned { check_born(book, each, book.today) }
  start = worst_week(book, person, asked) else return no_week(person, asked) + tally(book, asked)
  var text = warn(book, person, start)
  if not asked.is_empty() {
    text.add(paragraph("Each day meets every condition: {wordings(asked)}.", indent: 2))
  }

  advice = Advice { names: [person.name], day: start, text }
  week = week_from(start)
  stand_by(edit book, advice, concerned, week)
  with_forecasts(book, advice, concerned, week)
}

fn warn(book: Book, person: Character, start: Day) -> Text {
  paragraph("The most dangerous week for {person.name} begins on {book.show(start)}.") + paragraph(
    "{bad_days(book, person, start)} of its 7 days are bad. Settle your affairs.",
    indent: 2,
  )
}

fn no_week(person: Character, asked: [Condition]) -> Text {
  proviso = if asked.is_empty() { "" } else { " and meets every condition throughout" }
  paragraph(
    "No week in the coming year has {bad_days_in_dangerous_week} bad days for "
      + "{person.name}{proviso}."
  )
}

fn announce(book: Book, occasion: Occasion, people: [Character], day: Day) -> Text {
  names = people.map(person => person.name).join(" and ")
  paragraph("The best {occasion.title} for {names} is {book.show(day)}.")
}

// Lists the conditions, and where each body that they name stands on this day.
fn justify(book: Book, conditions: [Condition], day: Day) -> Text {
  var text = paragraph("It meets every condition: {wordings(conditions)}.", indent: 2)
  for position in book.sky.chart(day) {
    if conditions.any(condition => condition.fact.bodies().has(position.body)) {
      text.add("    ({cite_place(position, book.names)})\n")
    }
  }

  text
}

spec fn has_stretch(book: Book, quest: Quest, asked: [Condition]) -> Bool {
  any start: Day { fits(book, quest, asked, start) }
}

pub fn plan(edit book: Book, quest: Quest, party: [Character], asked: [Condition]) -> Text {
  proved require every person in party { book.knows(person) }
  proved require every condition in asked { condition.fact.is_about_known(book) }

  claim fails == ((old book).today >= max_year * 360 or names_unborn(old book, party, asked))
  claim if fails { identical(book, old book) }
  claim book.follows(old book)

  // If any stretch fits, she names the winner, and keeps what she said and every forecast behind
  // it.
  claim if succeeds and has_stretch(old book, quest, asked) {
    find_stretch(old book, quest, party, asked) is some(stretch)
      and is_winner(old book, quest, party, asked, stretch)
      and result == present(old book, quest, party, asked, stretch)
      and book.advice.has(Advice {
        names: party.map(person => person.name),
        day: stretch.start,
        text: result,
      })
      and every day in stretch.start..stretch.start + quest.length {
        is_settled(book, party, asked, day)
      }
  }

  // Writing those forecasts down changes no cell of her table, and no condition's answer.
  claim every person in party {
    every day: Day {
      prospect(book, person, day, quest.topic) == prospect(old book, person, day, quest.topic)
    }
  }

  claim every condition in asked {
    every day: Day { condition.holds(book, day) == condition.holds(old book, day) }
  }

  // Otherwise she says so, and writes nothing down.
  claim if succeeds and not has_stretch(old book, quest, asked) {
    identical(book, old book) and result.starts_with(no_stretch(quest))
  }

  concerned = everyone_concerned(party, asked)
  for person in concerned { check_born(book, person, book.today) }
  stretch =
    find_stretch(book, quest, party, asked) else return no_stretch(quest) + tally(book, asked)

  advice = Advice {
    names: party.map(person => person.name),
    day: stretch.start,
    text: present(book, quest, party, asked, stretch),
  }

  // The forecasts are kept, but there are too many to print.
  days = quest.days_from(stretch.start)
  prove every day in stretch.start..stretch.start + quest.length {
    days[day - stretch.start] == day
  }

  prove every person in concerned { book.knows(person) }
  prove have_own_names(concerned)
  stand_by(edit book, advice, concerned, days)
  advice.text
}

fn present(
  book: Book,
  quest: Quest,
  party: [Character],
  asked: [Condition],
  stretch: Stretch,
) -> Text {
  names = party.map(person => person.name)
  heading: List<Text> = ["Day"]
  rows = quest.days_from(stretch.start).map(
    day => [book.show(day)] + party.map(person => cell(prospect(book, person, day, quest.topic)))
  )

  proviso = if asked.is_empty() { "" } else { ", and meets every condition: {wordings(asked)}" }
  paragraph(
    "The {quest.aim} time for {names.join(" and ")} to begin {quest.length.with_noun("day")} of "
      + "{quest.topic} is {book.show(stretch.start)}."
  )
    + paragraph("It scores {stretch.score}{proviso}.", indent: 2)
    + columns([heading + names] + rows)
    + paragraph("A + promises well for {quest.topic}, and a - warns of it.", indent: 2)
}

fn cell(seen: Prospect) -> Text {
  match seen.mark {
    :fair => "{seen.luck} +"
    :ill => "{seen.luck} -"
    :no_line => "{seen.luck}"
  }
}

fn no_stretch(quest: Quest) -> Text {
  paragraph(
    "No stretch of {quest.length.with_noun("day")} in the coming year meets every condition."
  )
}

// Keeps the advice, and these people's forecasts for these days. She never changes a forecast, so
// no later lesson can undo the advice.
fn stand_by(edit book: Book, advice: Advice, people: [Character], days: [Day]) {
  proved require every person in people {
    every day in days { person.birthday <= day }
  }

  claim book.follows(old book) and book.today == (old book).today
  claim book.advice.has(advice)
  claim succeeds
  claim every person in people {
    every day in days { book.is_settled(person, day) }
  }

  // What she writes is what she went by. Forecasts are kept by name, so this takes distinct names.
  claim if have_own_names(people) {
    every person in people {
      every day: Day { book.luck(person, day) == (old book).luck(person, day) }
    }
  }

  claim if have_own_names(people) {
    every person in people {
      every day: Day {
        every topic: Topic {
          prospect(book, person, day, topic) == prospect(old book, person, day, topic)
        }
      }
    }
  }

  book.keep_advice(advice)
  for person in people {
    for day in days {
      invariant if have_own_names(people) {
        every each in people {
          every date: Day { book.luck(each, date) == (old book).luck(each, date) }
        }
      }

      invariant if have_own_names(people) {
        every each in people {
          every date: Day {
            every topic: Topic {
              prospect(book, each, date, topic) == prospect(old book, each, date, topic)
            }
          }
        }
      }

      write_down(edit book, person, day)
    }
  }
}

// The advice, and then the forecasts that she kept for it.
fn with_forecasts(book: Book, advice: Advice, people: [Character], days: [Day]) -> Text {
  proved require every person in people {
    every day in days { book.is_settled(person, day) }
  }

  claim result.starts_with(advice.text)

  var text = copy advice.text
  for person in people {
    for day in days {
      kept = book.forecast_for(person.name, day) else panic("`stand_by` has kept it")
      text.add("\n" + read_out(book, person, kept))
    }
  }

  text
}

spec fn have_own_names(people: [Character]) -> Bool {
  every one in people {
    every other in people { one == other or one.name != other.name }
  }
}

fn wordings(conditions: [Condition]) -> Text { conditions.map(each => each.wording).join(", ") }

// Shows which conditions are the hard ones.
fn tally(book: Book, conditions: [Condition]) -> Text {
  if conditions.is_empty() { return "" }
  year = coming_year(book.today)
  "Days that meet each one alone:\n"
    + columns(
      conditions.map(each => ["{year.count(day => each.is_met(book, day))}", each.wording]),
      [:right],
    )
}
