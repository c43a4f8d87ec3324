// Turns a line that the user typed into her reply.
import ./almanac
import ./birthdays
import ./book { Book }
import ./calendar { Day }
import ./compatibility
import ./condition_parsing { split_conditions }
import ./day_advice
import ./forecasts
import ./hindsight
import ./parsing {
  character, characters, couple, date_or_today, report, split_date, split_quest, words_of,
}
import ./prose { Refusal, paragraph }
import ./renaming
import ./stretch_advice
import ./temperament
import ./week_advice

const help = """
  The sky
    world                     its planets, constellations and months
    sky [DATE]                where everything stands
    today [DATE]              tell or set the date in your story
    next [DAYS]               move on a day, or several
    rename BODY to NAME       give the sun, a moon or a planet a new name
  Your characters
    born NAME DATE            enter a birthday, or correct one
    people                    list them
    forget NAME               strike one out
    chart NAME                a birth chart and temperament
    match NAME and NAME       how two of them suit each other
  The future
    forecast [NAME] [DATE]    a day's forecast, for one of them or for all
    wedding NAME and NAME [when CONDITIONS]
                              the best wedding day in the coming year
    lucky NAME [and NAME]... [when CONDITIONS]
                              the best day that's good for them all
    danger NAME [when CONDITIONS]
                              the most dangerous week
    best N days of TOPIC for NAME [and NAME]... [when CONDITIONS]
                              the best 1 to 30 days in a row for a party
    worst N days of TOPIC for NAME [and NAME]... [when CONDITIONS]
                              the worst such stretch
  The past
    happened NAME [DATE] good|mixed|bad [TOPIC] [: STORY]
                              tell her how a day that she forecast really went
    history [NAME]            her forecasts, word for word, and her accounts
    lessons                   the influences that she has learned to weigh more
  CONDITIONS are any of these, joined by commas. Put not before one to avoid it.
    in MONTH, after DATE, before DATE, good|mixed|bad for NAME,
    BODY in CONSTELLATION, BODY direct|retrograde|at home,
    MOON new|waxing|full|waning,
    BODY conjunct|sextile|square|trine|opposite BODY
  For best and worst, a condition holds on every day. Put starting before one
  to ask it only of the first day, or say starting DATE to fix that day.
  A BODY or MOON is its name or its title, as in the great moon.
  A TOPIC is love, wealth, travel, battle, health or secrets.
  A DATE is year-month-day, as in 974-3-17, or as she writes it, or yesterday,
  today or tomorrow. Say quit to leave. Everything is saved as you go.

  """

pub fn greeting(book: Book) -> Text {
  paragraph(
    "Come in, and mind the brass. You are under the sky of {book.sky.world}, and today is "
      + "{book.show(book.today)}. Say help if you need it."
  )
}

// A line that she can't read isn't one, so `respond` gets to say what's wrong with it.
pub fn is_farewell(line: [u8]) -> Bool {
  words = words_of(line) catch _ { return false }
  words.first() is some(verb) and verb.lower_ascii() is "quit" | "exit"
}

pub fn respond(edit book: Book, line: [u8]) -> Text {
  claim book.follows(old book)
  claim if (old book).is_unambiguous() { book.is_unambiguous() }

  // Nobody's name or birthday is lost unless the user said to forget them, or is told what it was.
  claim birthdays.forget called or every person in (old book).characters {
    book.characters.has(person) or result.contains(birthdays.replacement_line(book, person))
  }

  // Only a report of what happened can change a weight.
  claim never uses Book.keep_account except [hindsight.account_for]
  claim hindsight.account_for.calls.size <= 1
  claim hindsight.account_for called or identical(book.weights, (old book).weights)

  obey(edit book, words_of(line)) catch refusal { paragraph(refusal.message) }
}

fn obey(edit book: Book, words: [Str]) -> Text {
  // A search is handed every name and every condition that was read from the line.
  claim before day_advice.recommend(_, _, people, asked) {
    last characters returned named
      and named == people
      and last split_conditions returned parts
      and parts.1 == asked
  }

  claim before week_advice.dangerous_week(_, _, asked) {
    last split_conditions returned parts and parts.1 == asked
  }

  claim before stretch_advice.plan(_, quest, party, asked) {
    last split_quest returned opening
      and opening.0 == quest
      and last characters returned named
      and named == party
      and last split_conditions returned parts
      and parts.1 == asked
  }

  verb = words.first() else return ""
  rest = words[1..]
  match verb.lower_ascii() {
    "help" => help
    "world" => almanac.describe_world(book.sky, book.body_names)
    "sky" => almanac.describe_day(book.sky, book.body_names, date_or_today(book, rest))
    "today" => set_today(edit book, date_or_today(book, rest))
    "next" => set_today(edit book, days_later(book.today, rest))
    "rename" => renaming.rename(edit book, rest)
    "born" => birthdays.enter_birthday(edit book, rest)
    "people" => birthdays.list_people(book)
    "forget" => birthdays.forget(edit book, character(book, rest))
    "chart" => temperament.read_chart(book.sky, book.body_names, character(book, rest))
    "match" => {
      (one, other) = couple(book, rest)
      compatibility.read_match(book.sky, book.body_names, one, other)
    }
    "forecast" => forecast(edit book, rest)
    "wedding" => {
      (who, asked) = split_conditions(book, rest)
      (one, other) = couple(book, who)
      day_advice.recommend(edit book, :wedding, [one, other], asked)
    }
    "lucky" => {
      (who, asked) = split_conditions(book, rest)
      day_advice.recommend(edit book, :lucky_day, characters(book, who), asked)
    }
    "danger" => {
      (who, asked) = split_conditions(book, rest)
      week_advice.dangerous_week(edit book, character(book, who), asked)
    }
    "best" | "worst" => {
      (quest, after_for) = split_quest(words)
      (who, asked) = split_conditions(book, after_for, allows_starting: true)
      stretch_advice.plan(edit book, quest, characters(book, who), asked)
    }
    "happened" => hindsight.account_for(edit book, report(book, rest))
    "history" if rest.is_empty() => hindsight.history(book, book.characters)
    "history" => hindsight.history(book, characters(book, rest))
    "lessons" => hindsight.lessons(book.weights, book.body_names)
    else => fail Refusal { message: "I don't know the word \"{verb}\". Say help for those I do." }
  }
}

fn days_later(today: Day, words: [Str]) -> Day {
  count = match words {
    [] => 1
    [word] if word.to_int() is some(number) and number >= 1 => number
    else => fail Refusal { message: "Say next, or next and a number of days." }
  }

  Day.of(i128(today) + count) else fail Refusal { message: "The calendar ends before then." }
}

fn set_today(edit book: Book, day: Day) -> Text {
  book.today = day
  "Today is {book.show(day)}.\n"
}

fn forecast(edit book: Book, words: [Str]) -> Text {
  (name, date) = split_date(book, words)
  day = date else book.today
  if not name.is_empty() {
    return forecasts.forecast(edit book, character(book, name), day)
  }

  people = book.characters.filter(person => person.birthday <= day)
  if people.is_empty() {
    fail Refusal { message: "I know nobody who is born by {book.show(day)}." }
  }

  var texts = List<Text>()
  for person in people { texts.push(forecasts.forecast(edit book, person, day)) }
  texts.join("\n")
}
