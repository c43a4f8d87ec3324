// The astrologer's book, which is everything that she remembers.
import json { Json }
import unicode
import ./almanac { cite_omen }
import ./calendar { Day, days_in_year }
import ./names { Names, is_unambiguous }
import ./omens { Influence, Luck, Omen, Outlook, Weights }
import ./prose { Refusal, citation_line }
import ./sky { Body, Sky }

pub data Character { name: Text, birthday: Day }

// `key` is a name's `unicode.name_key`, which is the same for all its spellings.
fn Character.answers_to(self, key: Str) -> Bool { unicode.name_key(@name) == key }

// `text` is exactly what she said, and `body_names` is what the bodies were called then.
pub data Forecast {
  name: Text,
  day: Day,
  luck: Luck,
  heeded: List<Influence>,
  text: Text,
  body_names: Names = Names {},
}

pub Forecast is Json { body_names as "names" }

// A forecast doesn't record its omens, and her weights may have changed since she chose them. So
// this searches its text for the omen's citation, with the names that the bodies had then.
pub fn Forecast.cites(self, omen: Omen) -> Bool {
  @text.contains(citation_line(cite_omen(omen, @body_names)))
}

// What she said on hearing how a day went. It's kept apart from the forecast, which it can't touch.
pub data Account { name: Text, day: Day, blamed: Influence?, text: Text }

// A day that she recommended, or the start of a week or a stretch that she named.
pub data Advice { people_names: List<Text>, day: Day, text: Text }
pub Advice is Json { people_names as "names" }

// The whole sky is saved, and not just its seed, so that a change to how skies are made can't move
// the planets of a story that has begun.
pub type Book {
  pub readonly sky: Sky,
  pub today: Day,
  pub readonly characters: List<Character> = [],
  pub readonly forecasts: List<Forecast> = [],
  pub readonly accounts: List<Account> = [],
  pub readonly advice: List<Advice> = [],
  pub readonly weights: Weights = Weights {},
  pub readonly body_names: Names = Names {},
}

// Books were first saved with the key "names" here, in Forecast and in Advice, so it has to stay.
pub Book is Json {
  is_saved = true
  body_names as "names"
}

// The sky is the same, all that she had said is still there, word for word and in its place, and so
// is everyone that she has made a forecast for.
pub spec fn Book.follows(self, earlier: Book) -> Bool {
  @sky == earlier.sky
    and begins_with(@forecasts, earlier.forecasts)
    and begins_with(@accounts, earlier.accounts)
    and begins_with(@advice, earlier.advice)
    and @keeps_ink(earlier)
}

// Everyone who has a forecast is still there, and no newcomer has taken their name.
spec fn Book.keeps_ink(self, earlier: Book) -> Bool {
  every person in earlier.characters {
    if any forecast in @forecasts { forecast.name == person.name } {
      @characters.has(person) and every other in @characters {
        earlier.characters.has(other)
          or unicode.name_key(other.name) != unicode.name_key(person.name)
      }
    }
  }
}

spec fn begins_with<T: Exact + Equal>(items: [T], start: [T]) -> Bool {
  start.size <= items.size and every i in 0..start.size { items[i] == start[i] }
}

pub fn Book.new(take sky: Sky) -> Book { Book { sky, today: 1000 * days_in_year } }

pub fn Book.show(self, day: Day) -> Text { @sky.calendar.show(day) }

pub fn Book.rename(edit self, body: Body, name: Str) { @body_names.given[body.first_name] = name }

pub spec fn Book.is_unambiguous(self) -> Bool { is_unambiguous(@sky, @body_names) }

pub fn Book.character(self, name: Str) -> Character? {
  key = unicode.name_key(name)
  @characters.first_where(character => character.answers_to(key))
}

// This is the person whom she knows by that name, so no two that she knows share one.
pub spec fn Book.knows(self, person: Character) -> Bool { @character(person.name) == person }

// Everyone who has this name, in any spelling. Only a file that was edited can have more than one.
fn Book.namesakes(self, name: Str) -> List<Character> {
  key = unicode.name_key(name)
  @characters.filter(character => character.answers_to(key))
}

// Replaces anyone who has this name, and returns them. It refuses if one of them is in ink.
pub fn Book.enter(edit self, take character: Character) -> List<Character> {
  claim @keeps_ink(old self)
  claim if succeeds {
    every person in old @characters { @characters.has(person) or result.has(person) }
  }

  replaced = @namesakes(character.name)
  @check_not_in_ink(replaced)
  @strike_out(character.name)
  @characters.push(character)
  replaced
}

// Removes anyone who has this name. It refuses if one of them is in ink.
pub fn Book.forget(edit self, name: Str) {
  claim @keeps_ink(old self)

  @check_not_in_ink(@namesakes(name))
  @strike_out(name)
}

// Her forecasts cite a birth chart, so once there is one, that person is in ink: their name and
// birthday have to stay.
fn Book.check_not_in_ink(self, people: [Character]) {
  for person in people {
    if @forecasts.any(forecast => forecast.name == person.name) {
      fail Refusal {
        message: "I have made forecasts for {person.name}, so that name and birthday are in ink.",
      }
    }
  }
}

fn Book.strike_out(edit self, name: Str) {
  key = unicode.name_key(name)
  @characters.retain(character => not character.answers_to(key))
}

pub fn Book.omens(self, person: Character, day: Day) -> List<Omen> {
  claim every omen in result { omen.is_in(@sky.chart(day), @sky.chart(person.birthday)) }
  claim omens.has_every_omen(result, @sky.chart(day), @sky.chart(person.birthday))

  omens.omens(@sky.chart(day), @sky.chart(person.birthday))
}

// How she sees this day, by her present weights.
pub fn Book.outlook(self, person: Character, day: Day) -> Outlook {
  claim every omen in result.heeded { omen.is_in(@sky.chart(day), @sky.chart(person.birthday)) }

  omens.outlook(@omens(person, day), @weights)
}

pub fn Book.forecast_for(self, name: Str, day: Day) -> read Forecast? {
  @forecasts.first_where(forecast => forecast.day == day and forecast.name == name)
}

pub fn Book.keep_forecast(edit self, take forecast: Forecast) {
  proved require @forecast_for(forecast.name, forecast.day) is none

  @forecasts.push(forecast)
}

pub fn Book.account_of(self, forecast: Forecast) -> read Account? {
  @accounts.first_where(account => account.day == forecast.day and account.name == forecast.name)
}

pub fn Book.keep_account(edit self, take account: Account) {
  claim every influence: Influence {
    @weights.of(influence)
      == (old @weights).of(influence) + if (old account).blamed == influence { 1 } else { 0 }
  }

  if account.blamed is some(influence) { @weights.raise(influence) }
  @accounts.push(account)
}

// Once this holds, nothing that she's told can change this person's luck on this day. Until then, a
// lesson or a corrected birthday could.
pub spec fn Book.has_forecast(self, person: Character, day: Day) -> Bool {
  @forecast_for(person.name, day) is not none
}

// She stands by a forecast that she has given, whatever she has learned since. Nobody has any luck
// before they're born.
pub fn Book.luck(self, person: Character, day: Day) -> Luck? {
  // In either case, the weights don't come into it.
  claim if @has_forecast(person, day) or day < person.birthday {
    result == @forecast_for(person.name, day)?.luck
  }

  if @forecast_for(person.name, day) is some(kept) { return kept.luck }
  if day < person.birthday { none } else { @outlook(person, day).luck() }
}

pub fn Book.keep_advice(edit self, take advice: Advice) {
  claim @advice.has(old advice)

  if not @advice.has(advice) { @advice.push(advice) }
}
