// Plans a stretch of days for a party, for `best` and `worst`.
import ./advice { have_own_names, is_settled, names_unborn, stand_by, tally, wordings }
import ./book { Advice, Book, Character }
import ./calendar { Day, max_year }
import ./conditions { Condition, everyone_concerned }
import ./forecasts { check_born }
import ./prose { columns, paragraph }
import ./prospects { Prospect, prospect }
import ./stretches { Quest, Stretch, find_stretch, fits, is_winner }

spec fn has_stretch(book: Book, quest: Quest, asked: [Condition]) -> Bool {
  any start: Day { fits(book, quest, asked, start) }
}

pub fn plan(edit book: Book, quest: Quest, party: [Character], asked: [Condition]) -> Text {
  proved require every person in party { book.knows(person) }
  proved require every condition in asked { condition.fact.is_about_known(book) }

  claim fails == ((old book).today >= max_year * 360 or names_unborn(old book, party, asked))
  claim if fails { identical(book, old book) }
  claim book.follows(old book)

  // If any stretch fits, she names the winner, and keeps what she said and every forecast behind
  // it.
  claim if succeeds and has_stretch(old book, quest, asked) {
    find_stretch(old book, quest, party, asked) is some(stretch)
      and is_winner(old book, quest, party, asked, stretch)
      and result == announce_stretch(old book, quest, party, asked, stretch)
      and book.advice.has(Advice {
        people_names: party.map(person => person.name),
        day: stretch.start,
        text: result,
      })
      and every day in stretch.start..stretch.start + quest.length {
        is_settled(book, party, asked, day)
      }
  }

  // Writing those forecasts down changes no cell of her table, and no condition's answer.
  claim every person in party {
    every day: Day {
      prospect(book, person, day, quest.topic) == prospect(old book, person, day, quest.topic)
    }
  }

  claim every condition in asked {
    every day: Day { condition.holds(book, day) == condition.holds(old book, day) }
  }

  // Otherwise she says so, and writes nothing down.
  claim if succeeds and not has_stretch(old book, quest, asked) {
    identical(book, old book) and result.starts_with(no_stretch(quest))
  }

  concerned = everyone_concerned(party, asked)
  for person in concerned { check_born(book, person, book.today) }
  stretch =
    find_stretch(book, quest, party, asked) else return no_stretch(quest) + tally(book, asked)

  advice = Advice {
    people_names: party.map(person => person.name),
    day: stretch.start,
    text: announce_stretch(book, quest, party, asked, stretch),
  }

  // The forecasts are kept, but there are too many to print.
  days = quest.days_from(stretch.start)
  prove every day in stretch.start..stretch.start + quest.length {
    days[day - stretch.start] == day
  }

  prove every person in concerned { book.knows(person) }
  prove have_own_names(concerned)
  stand_by(edit book, advice, concerned, days)
  advice.text
}

fn announce_stretch(
  book: Book,
  quest: Quest,
  party: [Character],
  asked: [Condition],
  stretch: Stretch,
) -> Text {
  people_names = party.map(person => person.name)
  heading: List<Text> = ["Day"]
  rows = quest.days_from(stretch.start).map(
    day => [book.show(day)] + party.map(person => cell(prospect(book, person, day, quest.topic)))
  )

  proviso = if asked.is_empty() { "" } else { ", and meets every condition: {wordings(asked)}" }
  paragraph(
    "The {quest.aim} time for {people_names.join(" and ")} to begin {quest.length.with_noun("day")} of "
      + "{quest.topic} is {book.show(stretch.start)}."
  )
    + paragraph("It scores {stretch.score}{proviso}.", indent: 2)
    + columns([heading + people_names] + rows)
    + paragraph("A + promises well for {quest.topic}, and a - warns of it.", indent: 2)
}

fn cell(seen: Prospect) -> Text {
  match seen.mark {
    :fair => "{seen.luck} +"
    :ill => "{seen.luck} -"
    :no_line => "{seen.luck}"
  }
}

fn no_stretch(quest: Quest) -> Text {
  paragraph(
    "No stretch of {quest.length.with_noun("day")} in the coming year meets every condition."
  )
}
