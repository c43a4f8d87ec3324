// Scores stretches of days for a party's undertaking, and finds the best or the worst.
import ./book { Book, Character }
import ./calendar { Day, days_in_year, max_year }
import ./conditions { Condition }
import ./lore { Topic }
import ./prospects { Prospect, prospect }
import ./search { coming_year }

pub const max_length = 30

pub type Length = Int where 1 <= it <= max_length
pub type Aim = best | worst

// What's asked for by "best 5 days of travel".
pub data Quest { aim: Aim, length: Length, topic: Topic }

pub fn Quest.days_from(self, start: Day) -> List<Day> {
  List.filled_by(@length, later => start + later)
}

type Points = Int where -3 <= it <= 3

fn points(seen: Prospect) -> Points {
  for_luck = match seen.luck {
    :good => 1
    :mixed => 0
    :bad => -1
  }

  for_topic = match seen.mark {
    :fair => 2
    :no_line => 0
    :ill => -2
  }

  for_luck + for_topic
}

fn day_score(book: Book, party: [Character], topic: Topic, day: Day) -> Int {
  claim result == party.sum(person => worth(prospect(book, person, day, topic)))

  party.sum(person => points(prospect(book, person, day, topic)))
}

// What one forecast counts for. It's worded apart from `points`, which is checked against it.
spec fn worth(seen: Prospect) -> Int {
  match (seen.luck, seen.mark) {
    (:good, :fair) => 3
    (:mixed, :fair) => 2
    (:bad, :fair) | (:good, :no_line) => 1
    (:mixed, :no_line) => 0
    (:bad, :no_line) | (:good, :ill) => -1
    (:mixed, :ill) => -2
    (:bad, :ill) => -3
  }
}

pub data Stretch { start: Day, score: Int }

// Each condition holds on every day that it binds.
pub spec fn holds_throughout(book: Book, quest: Quest, asked: [Condition], start: Day) -> Bool {
  opaque
  every condition in asked {
    every day: Day {
      if day == start or (start < day < start + quest.length and not condition.is_for_start) {
        condition.holds(book, day)
      }
    }
  }
}

// The stretch lies wholly in the coming year, and meets the conditions.
pub spec fn fits(book: Book, quest: Quest, asked: [Condition], start: Day) -> Bool {
  book.today < start
    and start + quest.length - 1 <= book.today + 360
    and holds_throughout(book, quest, asked, start)
}

pub spec fn total(book: Book, quest: Quest, party: [Character], start: Day) -> Int {
  opaque
  range_list(start, start + quest.length).sum(number => if Day.of(number) is some(day) {
    day_score(book, party, quest.topic, day)
  } else {
    0
  })
}

// It fits, and every other that does scores less well for this aim, or as well but later.
pub spec fn is_winner(
  book: Book,
  quest: Quest,
  party: [Character],
  asked: [Condition],
  stretch: Stretch,
) -> Bool {
  opaque
  fits(book, quest, asked, stretch.start)
    and stretch.score == total(book, quest, party, stretch.start)
    and every other: Day {
      if fits(book, quest, asked, other) {
        lead = stretch.score - total(book, quest, party, other)
        (if quest.aim == :best { lead > 0 } else { lead < 0 })
          or (lead == 0 and stretch.start <= other)
      }
    }
}

// Of the stretches that meet every condition, the one with the highest score, or the lowest. The
// earliest wins a tie.
pub fn find_stretch(book: Book, quest: Quest, party: [Character], asked: [Condition]) -> Stretch? {
  claim fails == (book.today >= max_year * 360)
  claim if succeeds and result is some(stretch) { is_winner(book, quest, party, asked, stretch) }
  claim if succeeds and result is none {
    every start: Day { not fits(book, quest, asked, start) }
  }

  // Stretches overlap, so each day is scored once, here.
  year = coming_year(book.today)
  scores = year.map(day => day_score(book, party, quest.topic, day))
  prove every day in book.today + 1..=book.today + 360 { year[day - book.today - 1] == day }
  starts = year[..days_in_year - quest.length + 1].filter(
    start => meets_conditions(book, quest, asked, start)
  )
  prove every start: Day { starts.has(start) == fits(book, quest, asked, start) }

  // Adding up a run of those scores gives that stretch's total.
  prove every start in starts {
    scores[start - book.today - 1..start - book.today - 1 + quest.length].sum()
      == total(book, quest, party, start)
  }

  stretches = starts.map(start => {
    at = start - book.today - 1
    Stretch { start, score: scores[at..at + quest.length].sum() }
  })

  stretches.min_by(
    stretch => (if quest.aim == :best { -stretch.score } else { stretch.score }, stretch.start)
  )
}

fn meets_conditions(book: Book, quest: Quest, asked: [Condition], start: Day) -> Bool {
  claim result == holds_throughout(book, quest, asked, start)

  days = quest.days_from(start)
  prove every day in start..start + quest.length { days[day - start] == day }
  asked.all(condition => if condition.is_for_start {
    condition.is_met(book, start)
  } else {
    days.all(day => condition.is_met(book, day))
  })
}
