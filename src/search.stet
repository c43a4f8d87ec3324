// Searches the coming year, which is the 360 days after today.
import ./book { Book, Character }
import ./calendar { Day, days_in_year, max_year }
import ./conditions { Condition, all_hold }
import ./prose { Refusal }

pub const days_in_week = 7
pub const bad_days_in_dangerous_week = 4

pub fn coming_year(today: Day) -> List<Day> {
  if Day.of(today + days_in_year) is none {
    fail Refusal { message: "The calendar ends before the coming year does." }
  }

  List.filled_by(days_in_year, index => today + 1 + index)
}

fn meets_all(book: Book, conditions: [Condition], day: Day) -> Bool {
  claim result == all_hold(conditions, book, day)

  conditions.all(condition => condition.is_met(book, day))
}

fn meets_all_week(book: Book, conditions: [Condition], start: Day) -> Bool {
  claim result == every day in start..start + 7 { all_hold(conditions, book, day) }

  week_from(start).all(day => meets_all(book, conditions, day))
}

// Of the days that meet every condition, the one with the fairest omens for these people. The
// earliest wins a tie.
pub fn best_day(book: Book, people: [Character], conditions: [Condition]) -> Day? {
  claim fails == (book.today >= max_year * 360)
  claim if succeeds and result is some(day) {
    book.today < day <= book.today + 360 and all_hold(conditions, book, day)
  }

  claim if succeeds and result is none {
    every day in book.today + 1..=book.today + 360 { not all_hold(conditions, book, day) }
  }

  year = coming_year(book.today)
  prove every day in book.today + 1..=book.today + 360 { year[day - book.today - 1] == day }
  year
    .filter(day => meets_all(book, conditions, day))
    .min_by(day => people.sum(person => menace(book, person, day)))
}

// The first day of the dangerous week with the most bad days, and then the worst omens. Each of its
// days meets every condition.
pub fn worst_week(book: Book, person: Character, conditions: [Condition]) -> Day? {
  claim fails == (book.today >= max_year * 360)
  claim if succeeds and result is some(start) {
    book.today < start
      and start + 6 <= book.today + 360
      and bad_days(book, person, start) >= 4
      and every day in start..start + 7 { all_hold(conditions, book, day) }
  }

  claim if succeeds and result is none {
    every start in book.today + 1..=book.today + 354 {
      bad_days(book, person, start) < 4
        or any day in start..start + 7 { not all_hold(conditions, book, day) }
    }
  }

  starts = coming_year(book.today)[..days_in_year - days_in_week + 1]
  prove every start in book.today + 1..=book.today + 354 { starts[start - book.today - 1] == start }
  starts
    .filter(start => is_dangerous(book, person, start) and meets_all_week(book, conditions, start))
    .min_by(
      start => (
        -bad_days(book, person, start),
        -week_from(start).sum(day => menace(book, person, day)),
      )
    )
}

pub fn week_from(start: Day) -> List<Day> { List.filled_by(days_in_week, index => start + index) }

pub fn bad_days(book: Book, person: Character, start: Day) -> Int {
  claim result == range_list(0, 7).count(later => book.luck(person, start + later) == :bad)

  week_from(start).count(day => book.luck(person, day) == :bad)
}

fn is_dangerous(book: Book, person: Character, start: Day) -> Bool {
  bad_days(book, person, start) >= bad_days_in_dangerous_week
}

fn menace(book: Book, person: Character, day: Day) -> Int {
  outlook = book.outlook(person, day)
  outlook.ill - outlook.fair
}
