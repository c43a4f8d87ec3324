// What a user can ask of a day, and what each such condition means.
import ./angles { Aspect, angle_between, is_at_angle }
import ./book { Book, Character }
import ./calendar { Day, Month, date_of }
import ./lore { Sign }
import ./omens { Luck }
import ./sky { Body, Phase, is_in_phase }

pub type Fact =
  | in_month(Month)
  | on(Day)
  | after(Day)
  | before(Day)
  | in_sign(Body, Sign)
  | retrograde(Body)
  | phase(Body, Phase)
  | angle(Body, Aspect, Body)
  | luck(Character, Luck)

// The fact has to be true if it's wanted, and false if it isn't. One that's for the start binds
// only the first day of a stretch.
pub data Condition { fact: Fact, is_wanted: Bool = true, is_for_start: Bool = false, wording: Text }

// What each fact means. It's worded apart from the code below, which is checked against it.
spec fn Fact.holds(self, book: Book, day: Day) -> Bool {
  match self {
    :in_month(month) => (month - 1) * 30 <= day.floor_mod(360) < month * 30
    :on(date) => date == day
    :after(limit) => limit < day
    :before(limit) => day < limit
    :in_sign(body, sign) => book.sky.constellation_at(body.orbit.degree(day)).sign == sign
    :retrograde(body) => body.orbit.is_retrograde(day)
    :phase(moon, phase) =>
      is_in_phase(moon.orbit.degree(day), phase, book.sky.bodies[0].orbit.degree(day))
    :angle(one, aspect, other) =>
      is_at_angle(one.orbit.degree(day), aspect, other.orbit.degree(day))
    :luck(person, luck) => book.luck(person, day) == luck
  }
}

pub spec fn Condition.holds(self, book: Book, day: Day) -> Bool {
  if @is_wanted { @fact.holds(book, day) } else { not @fact.holds(book, day) }
}

pub spec fn all_hold(conditions: [Condition], book: Book, day: Day) -> Bool {
  opaque
  every condition in conditions { condition.holds(book, day) }
}

// Nothing that she's told can change whether this holds. Only someone's luck depends on the weights
// or a birthday.
pub spec fn Fact.is_settled(self, book: Book, day: Day) -> Bool {
  match self {
    :luck(person, _) => book.has_forecast(person, day)
    :in_month(_) | :on(_) | :after(_) | :before(_) => true
    :in_sign(_, _) | :retrograde(_) | :phase(_, _) | :angle(_, _, _) => true
  }
}

pub spec fn Fact.is_about_known(self, book: Book) -> Bool {
  if self is :luck(person, _) { book.knows(person) } else { true }
}

// No command can change whether a settled condition holds.
pub proof fn stays_settled(condition: Condition, book: Book, later: Book, day: Day) {
  require later.follows(book), condition.fact.is_settled(book, day)

  claim condition.holds(later, day) == condition.holds(book, day)
}

pub fn Condition.is_met(self, book: Book, day: Day) -> Bool {
  claim result == @holds(book, day)

  @fact.is_true(book, day) == @is_wanted
}

fn Fact.is_true(self, book: Book, day: Day) -> Bool {
  match self {
    :in_month(month) => date_of(day).month == month
    :on(date) => day == date
    :after(limit) => day > limit
    :before(limit) => day < limit
    :in_sign(body, sign) => book.sky.position(body, day).constellation.sign == sign
    :retrograde(body) => body.orbit.is_retrograde(day)
    :phase(moon, phase) => book.sky.phase(moon, day) == phase
    :angle(one, aspect, other) =>
      angle_between(one.orbit.degree(day), other.orbit.degree(day))?.aspect == aspect
    :luck(person, luck) => book.luck(person, day) == luck
  }
}

pub fn Fact.bodies(self) -> List<Body> {
  match self {
    :in_sign(body, _) | :retrograde(body) | :phase(body, _) => [body]
    :angle(one, _, other) => [one, other]
    :in_month(_) | :on(_) | :after(_) | :before(_) | :luck(_, _) => []
  }
}

// These people, and then any others whose luck a condition asks about.
pub fn everyone_concerned(people: [Character], conditions: [Condition]) -> List<Character> {
  claim every person in people { result.has(person) }
  claim every condition in conditions {
    if condition.fact is :luck(person, _) { result.has(person) }
  }

  claim every person in result {
    people.has(person)
      or any condition in conditions { condition.fact is :luck(named, _) and named == person }
  }

  var concerned: List<Character> = copy people
  for condition in conditions {
    if condition.fact is :luck(person, _) { concerned.push_unique(person) }
  }

  concerned
}
