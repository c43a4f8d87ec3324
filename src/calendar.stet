// The invented world's calendar: twelve months of thirty days, with a year 0 and years before it.
import json { Json }

pub const days_in_month = 30
pub const months_in_year = 12
pub const days_in_year = 360

// A day needs some range for its arithmetic to be safe. This one is wider than any story.
pub const max_year = 999_999_999

// A count of days from the first day of year 0.
pub type Day = Int where -max_year * days_in_year <= it < (max_year + 1) * days_in_year

pub type Year = Int where -max_year <= it <= max_year
pub type Month = Int where 1 <= it <= months_in_year
pub type DayOfMonth = Int where 1 <= it <= days_in_month

pub data Date { year: Year, month: Month, day: DayOfMonth }

pub fn Date.to_day(self) -> Day {
  @year * days_in_year + (@month - 1) * days_in_month + @day - 1
}

pub fn date_of(day: Day) -> Date {
  claim result.to_day() == day

  in_year = day.floor_mod(days_in_year)
  Date {
    year: day.floor_div(days_in_year),
    month: in_year / days_in_month + 1,
    day: in_year % days_in_month + 1,
  }
}

pub data Calendar { months: List<Text> } where months.size == months_in_year
pub Calendar is Json

pub fn Calendar.month_name(self, month: Month) -> Str { @months[month - 1] }

// Finds a month by its name or its number.
pub fn Calendar.month(self, word: Str) -> Month? {
  if word.parse_digits(10) is some(number) { return Month.of(number) }
  Month.of(1 + (try @months.find_where(name => name.equals_no_case_ascii(word))))
}

pub fn Calendar.show(self, day: Day) -> Text {
  date = date_of(day)
  "{date.day} {@month_name(date.month)} {date.year}"
}

// Reads "412-3-17", "17 Seedtide 412", or a word such as "tomorrow".
pub fn Calendar.parse(self, words: [Str], today: Day) -> Day? {
  match words {
    [day, month, year] => @day_from(year, month, day)
    [word] => {
      if days_from_today(word.lower_ascii()) is some(days) { return Day.of(today + days) }

      // This cuts from the right, since a year may have a minus sign.
      (year_and_month, day) = word.cut_last('-')
      (year, month) = year_and_month.cut_last('-')
      @day_from(year, try month, try day)
    }
    else => none
  }
}

table days_from_today(word: Str) -> i8? {
  "yesterday" => -1
  "today"     => 0
  "tomorrow"  => 1
  else        => none
}

fn Calendar.day_from(self, year: Str, month: Str, day: Str) -> Day? {
  date = Date {
    year: try Year.of(try year.to_int()),
    month: try @month(month),
    day: try DayOfMonth.of(try day.parse_digits(10)),
  }

  date.to_day()
}
