// Recommends days and warns of weeks. She backs each with its daily forecasts, and keeps it all, so
// that she can be held to it later.
import ./almanac { cite_place }
import ./book { Advice, Book, Character }
import ./calendar { Day }
import ./conditions { Condition }
import ./forecasts { check_born, forecast }
import ./prose { columns, paragraph }
import ./search {
  bad_days, bad_days_in_dangerous_week, best_day, coming_year, week_from, worst_week,
}

// A wedding needs a good day for both, and no planet of love running backward.
pub fn wedding(edit book: Book, one: Character, other: Character, asked: [Condition]) -> Text {
  planets = book.sky.bodies.filter(body => body.figure.topic == :love)
  direct = planets.map(planet => Condition {
    fact: :retrograde(planet),
    is_wanted: false,
    wording: "{planet.name} direct",
  })

  recommend(edit book, "wedding day", [one, other], direct + asked)
}

pub fn lucky_day(edit book: Book, people: [Character], asked: [Condition]) -> Text {
  recommend(edit book, "day", people, asked)
}

fn recommend(edit book: Book, occasion: Str, people: [Character], asked: [Condition]) -> Text {
  for person in people { check_born(book, person, book.today) }
  names = people.map(person => person.name)
  conditions = people.map(person => Condition {
    fact: :luck(person, :good),
    wording: "good for {person.name}",
  }) + asked

  day = best_day(book, people, conditions)
    else return paragraph(
      "No day in the coming year meets every condition, and I won't pretend that one does."
    ) + tally(book, conditions)

  var text = paragraph("The best {occasion} for {names.join(" and ")} is {book.show(day)}.")
    + paragraph("It meets every condition: {wordings(conditions)}.", indent: 2)
  for position in book.sky.chart(day) {
    if conditions.any(condition => condition.fact.bodies().has(position.body)) {
      text.add("    ({cite_place(position)})\n")
    }
  }

  book.keep_advice(Advice { names, day, text })
  for person in people { text.add("\n" + forecast(edit book, person, day)) }
  text
}

pub fn dangerous_week(edit book: Book, person: Character, asked: [Condition]) -> Text {
  check_born(book, person, book.today)
  start = worst_week(book, person, asked) else {
    proviso = if asked.is_empty() { "" } else { " and meets every condition throughout" }
    return paragraph(
      "No week in the coming year has {bad_days_in_dangerous_week} bad days for "
        + "{person.name}{proviso}."
    ) + tally(book, asked)
  }

  week = week_from(start)
  var text = paragraph("The most dangerous week for {person.name} begins on {book.show(start)}.")
    + paragraph(
      "{bad_days(book, person, start)} of its 7 days are bad. Settle your affairs.",
      indent: 2,
    )
  if not asked.is_empty() {
    text.add(paragraph("Each day meets every condition: {wordings(asked)}.", indent: 2))
  }

  book.keep_advice(Advice { names: [person.name], day: start, text })
  for day in week { text.add("\n" + forecast(edit book, person, day)) }
  text
}

fn wordings(conditions: [Condition]) -> Text { conditions.map(each => each.wording).join(", ") }

// Shows which conditions are the hard ones.
fn tally(book: Book, conditions: [Condition]) -> Text {
  if conditions.is_empty() { return "" }
  year = coming_year(book.today)
  "Days that meet each one alone:\n"
    + columns(
      conditions.map(each => ["{year.count(day => each.is_met(book, day))}", each.wording]),
      [:right],
    )
}
