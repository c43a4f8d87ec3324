// Recommends a day, for `wedding` and `lucky`.
import ./advice { is_settled, names_unborn, stand_by, tally, with_forecasts, wordings }
import ./almanac { cite_place }
import ./book { Advice, Book, Character }
import ./calendar { Day, max_year }
import ./conditions { Condition, all_hold, everyone_concerned }
import ./forecasts { check_born }
import ./prose { paragraph }
import ./search { best_day }

const no_day = "No day in the coming year meets every condition, and I won't pretend that one does."

pub table Occasion | title: Str {
  wedding          | "wedding day"
  lucky_day        | "day"
}

// All that the user asked of a day. A wedding also needs no planet of love running backward.
spec fn suits(
  book: Book,
  occasion: Occasion,
  people: [Character],
  asked: [Condition],
  day: Day,
) -> Bool {
  opaque
  every person in people { book.luck(person, day) == :good }
    and all_hold(asked, book, day)
    and (occasion != :wedding or every body in book.sky.bodies {
      if body.figure.topic == :love { not body.orbit.is_retrograde(day) }
    })
}

spec fn has_day(book: Book, occasion: Occasion, people: [Character], asked: [Condition]) -> Bool {
  any day in book.today + 1..=book.today + 360 { suits(book, occasion, people, asked, day) }
}

pub fn recommend(
  edit book: Book,
  occasion: Occasion,
  people: [Character],
  asked: [Condition],
) -> Text {
  claim fails == ((old book).today >= max_year * 360 or names_unborn(old book, people, asked))
  claim if fails { identical(book, old book) }

  // If any day will do, she names one that does and always will, and keeps what she said.
  claim if succeeds and has_day(old book, occasion, people, asked) {
    any advice in book.advice {
      book.today < advice.day <= book.today + 360
        and suits(old book, occasion, people, asked, advice.day)
        and is_settled(book, people, asked, advice.day)
        and advice.people_names == people.map(person => person.name)
        and advice.text.starts_with(announce_day(old book, occasion, people, advice.day))
        and result.starts_with(advice.text)
    }
  }

  // Otherwise she says so, and writes nothing down.
  claim if succeeds and not has_day(old book, occasion, people, asked) {
    identical(book, old book) and result.starts_with(paragraph(no_day))
  }

  concerned = everyone_concerned(people, asked)
  for person in concerned { check_born(book, person, book.today) }
  conditions = conditions_for(book, occasion, people, asked)
  day = best_day(book, people, conditions) else return paragraph(no_day) + tally(book, conditions)

  advice = Advice {
    people_names: people.map(person => person.name),
    day,
    text: announce_day(book, occasion, people, day) + justify_day(book, conditions, day),
  }

  stand_by(edit book, advice, concerned, [day])
  with_forecasts(book, advice, concerned, [day])
}

fn conditions_for(
  book: Book,
  occasion: Occasion,
  people: [Character],
  asked: [Condition],
) -> List<Condition> {
  claim every day: Day {
    suits(book, occasion, people, asked, day) == all_hold(result, book, day)
  }

  good = people.map(person => Condition {
    fact: :luck(person, :good),
    wording: "good for {person.name}",
  })

  planets = book.sky.bodies.filter(body => occasion == :wedding and body.figure.topic == :love)
  direct = planets.map(planet => Condition {
    fact: :retrograde(planet),
    is_wanted: false,
    wording: "{book.body_names.of(planet.first_name)} direct",
  })

  prove every day: Day {
    all_hold(good + direct + asked, book, day)
      == (all_hold(good, book, day) and all_hold(direct, book, day) and all_hold(asked, book, day))
  }

  good + direct + asked
}

fn announce_day(book: Book, occasion: Occasion, people: [Character], day: Day) -> Text {
  who = people.map(person => person.name).join(" and ")
  paragraph("The best {occasion.title} for {who} is {book.show(day)}.")
}

// Lists the conditions, and where each body that they name stands on this day.
fn justify_day(book: Book, conditions: [Condition], day: Day) -> Text {
  var text = paragraph("It meets every condition: {wordings(conditions)}.", indent: 2)
  for position in book.sky.chart(day) {
    if conditions.any(condition => condition.fact.bodies().has(position.body)) {
      text.add("    ({cite_place(position, book.body_names)})\n")
    }
  }

  text
}
