// Searches the coming year, which is the 360 days after today.
import ./book { Book, Character }
import ./calendar { Day, days_in_year }
import ./conditions { Condition }
import ./prose { Refusal }

pub const days_in_week = 7
pub const bad_days_in_dangerous_week = 4

pub fn coming_year(today: Day) -> List<Day> {
  if Day.of(today + days_in_year) is none {
    fail Refusal { message: "The calendar ends before the coming year does." }
  }

  List.filled_by(days_in_year, index => today + 1 + index)
}

fn meets_all(book: Book, conditions: [Condition], day: Day) -> Bool {
  conditions.all(condition => condition.is_met(book, day))
}

// Of the days that meet every condition, the one with the fairest omens for these people. The
// earliest wins a tie.
pub fn best_day(book: Book, people: [Character], conditions: [Condition]) -> Day? {
  coming_year(book.today)
    .filter(day => meets_all(book, conditions, day))
    .min_by(day => people.sum(person => menace(book, person, day)))
}

// The first day of the dangerous week with the most bad days, and then the worst omens. Each of its
// days meets every condition.
pub fn worst_week(book: Book, person: Character, conditions: [Condition]) -> Day? {
  coming_year(book.today)[..days_in_year - days_in_week + 1]
    .filter(
      start => is_dangerous(book, person, start)
        and week_from(start).all(day => meets_all(book, conditions, day))
    )
    .min_by(
      start => (
        -bad_days(book, person, start),
        -week_from(start).sum(day => menace(book, person, day)),
      )
    )
}

pub fn week_from(start: Day) -> List<Day> { List.filled_by(days_in_week, index => start + index) }

pub fn bad_days(book: Book, person: Character, start: Day) -> Int {
  week_from(start).count(day => book.luck(person, day) == :bad)
}

fn is_dangerous(book: Book, person: Character, start: Day) -> Bool {
  bad_days(book, person, start) >= bad_days_in_dangerous_week
}

fn menace(book: Book, person: Character, day: Day) -> Int {
  outlook = book.outlook(person, day)
  outlook.ill - outlook.fair
}
