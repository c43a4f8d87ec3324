// Scores stretches of days for a party's undertaking, and finds the best or the worst.
import ./book { Book, Character }
import ./calendar { Day, days_in_year }
import ./conditions { Condition }
import ./forecasts { Prospect, prospect }
import ./lore { Topic }
import ./search { coming_year, meets_all }

pub const max_length = 30

pub type Length = Int where 1 <= it <= max_length
pub type Aim = best | worst

// What's asked for by "best 5 days of travel".
pub data Quest { aim: Aim, length: Length, topic: Topic }

pub fn Quest.days_from(self, start: Day) -> List<Day> {
  List.filled_by(@length, later => start + later)
}

type Points = Int where -3 <= it <= 3

fn points(seen: Prospect) -> Points {
  for_luck = match seen.luck {
    :good => 1
    :mixed => 0
    :bad => -1
  }

  for_topic = match seen.mark {
    :fair => 2
    :no_line => 0
    :ill => -2
  }

  for_luck + for_topic
}

fn day_score(book: Book, party: [Character], topic: Topic, day: Day) -> Int {
  party.sum(person => points(prospect(book, person, day, topic)))
}

pub data Stretch { start: Day, score: Int }

// Of the stretches that meet every condition, the one with the highest score, or the lowest. The
// earliest wins a tie.
pub fn find_stretch(book: Book, quest: Quest, party: [Character], asked: [Condition]) -> Stretch? {
  // Stretches overlap, so each day is scored and held to the lasting conditions once, here.
  year = coming_year(book.today)
  scores = year.map(day => day_score(book, party, quest.topic, day))
  lasting = asked.filter(condition => not condition.is_for_start)
  is_open = year.map(day => meets_all(book, lasting, day))

  var found: Stretch? = none
  for at in 0..days_in_year - quest.length + 1 {
    if is_open[at..at + quest.length].has(false) or not meets_all(book, asked, year[at]) {
      continue
    }

    score = scores[at..at + quest.length].sum()
    if found is some(leader) and not quest.aim.prefers(score, leader.score) { continue }
    found = Stretch { start: year[at], score }
  }

  found
}

fn Aim.prefers(self, score: Int, other: Int) -> Bool {
  match self {
    :best => score > other
    :worst => score < other
  }
}
