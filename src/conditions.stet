// What a user can ask of a day.
import ./angles { Aspect, angle_between, is_at_angle }
import ./book { Book, Character }
import ./calendar { Day, Month, date_of }
import ./lore { Sign }
import ./names { find_body, without_filler }
import ./omens { Luck }
import ./parsing { character, date_or_today }
import ./prose { Refusal }
import ./sky { Body, Phase, Sky, is_in_phase }

pub type Fact =
  | in_month(Month)
  | on(Day)
  | after(Day)
  | before(Day)
  | in_sign(Body, Sign)
  | retrograde(Body)
  | phase(Body, Phase)
  | angle(Body, Aspect, Body)
  | luck(Character, Luck)

// The fact has to be true if it's wanted, and false if it isn't. One that's for the start binds
// only the first day of a stretch.
pub data Condition { fact: Fact, is_wanted: Bool = true, is_for_start: Bool = false, wording: Text }

// What each fact means. It's worded apart from the code below, which is checked against it.
spec fn Fact.holds(self, book: Book, day: Day) -> Bool {
  match self {
    :in_month(month) => (month - 1) * 30 <= day.floor_mod(360) < month * 30
    :on(date) => date == day
    :after(limit) => limit < day
    :before(limit) => day < limit
    :in_sign(body, sign) => book.sky.constellation_at(body.orbit.degree(day)).sign == sign
    :retrograde(body) => body.orbit.is_retrograde(day)
    :phase(moon, phase) =>
      is_in_phase(moon.orbit.degree(day), phase, book.sky.bodies[0].orbit.degree(day))
    :angle(one, aspect, other) =>
      is_at_angle(one.orbit.degree(day), aspect, other.orbit.degree(day))
    :luck(person, luck) => book.luck(person, day) == luck
  }
}

pub spec fn Condition.holds(self, book: Book, day: Day) -> Bool {
  if @is_wanted { @fact.holds(book, day) } else { not @fact.holds(book, day) }
}

pub spec fn all_hold(conditions: [Condition], book: Book, day: Day) -> Bool {
  opaque
  every condition in conditions { condition.holds(book, day) }
}

// Nothing that she's told can change whether this holds. Only someone's luck depends on the weights
// or a birthday.
pub spec fn Fact.is_settled(self, book: Book, day: Day) -> Bool {
  match self {
    :luck(person, _) => book.is_settled(person, day)
    :in_month(_) | :on(_) | :after(_) | :before(_) => true
    :in_sign(_, _) | :retrograde(_) | :phase(_, _) | :angle(_, _, _) => true
  }
}

pub spec fn Fact.is_about_known(self, book: Book) -> Bool {
  if self is :luck(person, _) { book.knows(person) } else { true }
}

// No command can change whether a settled condition holds.
pub proof fn stays_settled(condition: Condition, book: Book, later: Book, day: Day) {
  require later.follows(book), condition.fact.is_settled(book, day)

  claim condition.holds(later, day) == condition.holds(book, day)
}

pub fn Condition.is_met(self, book: Book, day: Day) -> Bool {
  claim result == @holds(book, day)

  @fact.is_true(book, day) == @is_wanted
}

fn Fact.is_true(self, book: Book, day: Day) -> Bool {
  match self {
    :in_month(month) => date_of(day).month == month
    :on(date) => day == date
    :after(limit) => day > limit
    :before(limit) => day < limit
    :in_sign(body, sign) => book.sky.position(body, day).constellation.sign == sign
    :retrograde(body) => body.orbit.is_retrograde(day)
    :phase(moon, phase) => book.sky.phase(moon, day) == phase
    :angle(one, aspect, other) =>
      angle_between(one.orbit.degree(day), other.orbit.degree(day))?.aspect == aspect
    :luck(person, luck) => book.luck(person, day) == luck
  }
}

pub fn Fact.bodies(self) -> List<Body> {
  match self {
    :in_sign(body, _) | :retrograde(body) | :phase(body, _) => [body]
    :angle(one, _, other) => [one, other]
    :in_month(_) | :on(_) | :after(_) | :before(_) | :luck(_, _) => []
  }
}

// These people, and then any others whose luck a condition asks about.
pub fn everyone_concerned(people: [Character], conditions: [Condition]) -> List<Character> {
  claim every person in people { result.has(person) }
  claim every condition in conditions {
    if condition.fact is :luck(person, _) { result.has(person) }
  }

  claim every person in result {
    people.has(person)
      or any condition in conditions { condition.fact is :luck(named, _) and named == person }
  }

  var concerned: List<Character> = copy people
  for condition in conditions {
    if condition.fact is :luck(person, _) { concerned.push_unique(person) }
  }

  concerned
}

// Splits "NAMES [when CONDITIONS]". Only a search for a stretch allows "starting".
pub fn split_conditions(
  book: Book,
  words: [Str],
  allows_starting: Bool = false,
) -> ([Str], List<Condition>) {
  claim if succeeds {
    every condition in result.1 { condition.fact.is_about_known(book) }
  }

  at = words.find_where(word => word.equals_no_case_ascii("when")) else return (words, [])
  (words[..at], parse_all(book, words[at + 1..], allows_starting))
}

// Reads conditions that are joined by commas or "and". One that she can't read refuses them all,
// since skipping it could recommend a day that breaks it.
fn parse_all(book: Book, words: [Str], allows_starting: Bool) -> List<Condition> {
  spaced = words.join(" ").replace(",", " , ")
  spaced.words()
    .list()
    .split_where(word => word.lower_ascii() is "," | "and")
    .filter(clause => not clause.is_empty())
    .map(clause => parse(book, clause.join(" "), allows_starting))
}

fn parse(book: Book, wording: Str, allows_starting: Bool) -> Condition {
  claim if succeeds { result.fact.is_about_known(book) }

  lower = wording.lower_ascii()
  words = lower.words().list()
  is_for_start = allows_starting and words[0] == "starting"
  rest = if is_for_start { words[1..] } else { words }
  if is_for_start and book.sky.calendar.parse(rest, book.today) is some(day) {
    return Condition { fact: :on(day), is_for_start, wording }
  }

  is_negated = rest.first() == "not"
  (fact, is_wanted) = parse_fact(book, if is_negated { rest[1..] } else { rest })
    else fail Refusal {
      message: "I can't read the condition \"{wording}\". Say help for those I can.",
    }

  Condition { fact, is_wanted: is_wanted != is_negated, is_for_start, wording }
}

// Returns a fact, and whether it's wanted.
fn parse_fact(book: Book, words: [Str]) -> (Fact, Bool)? {
  match words {
    ["in", month] => (:in_month(try book.sky.calendar.month(month)), true)
    ["after", _, ..] => (:after(date_or_today(book, words[1..])), true)
    ["before", _, ..] => (:before(date_or_today(book, words[1..])), true)
    [luck, "for", ..] => (:luck(character(book, words[2..]), try Luck.from_name(luck)), true)
    else => parse_sky_fact(book, without_filler(words))
  }
}

fn parse_sky_fact(book: Book, words: [Str]) -> (Fact, Bool)? {
  (body, predicate) = try split_body(book, words)
  is_wanted = predicate.first() != "not"
  rest = if is_wanted { predicate } else { predicate[1..] }
  match rest {
    ["direct"] => (:retrograde(body), not is_wanted)
    ["retrograde"] => (:retrograde(body), is_wanted)
    ["at", "home"] => (:in_sign(body, body.home), is_wanted)
    ["in", ..] => (:in_sign(body, try find_sign(book.sky, rest[1..].join(" "))), is_wanted)
    [phase] if body.is_moon() => (:phase(body, try Phase.from_name(phase)), is_wanted)
    [aspect, ..] => (
      :angle(body, try Aspect.from_name(aspect), try find_body(book.sky, book.names, rest[1..])),
      is_wanted,
    )
    else => none
  }
}

// Splits off the body that the words begin with. A title may take two of them.
fn split_body(book: Book, words: [Str]) -> (Body, [Str])? {
  for length in [2, 1] {
    if length <= words.size and find_body(book.sky, book.names, words[..length]) is some(body) {
      return (body, words[length..])
    }
  }

  none
}

// Either "amber heron" or "heron" will do.
fn find_sign(sky: Sky, name: Str) -> Sign? {
  sky.constellations.first_where(
    each => each.name.equals_no_case_ascii(name) or each.sign.name == name
  )?.sign
}
