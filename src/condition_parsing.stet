// Reads the conditions that follow "when". conditions.stet says what they mean.
import ./angles { Aspect }
import ./book { Book }
import ./conditions { Condition, Fact }
import ./lore { Sign }
import ./names { find_body, without_filler }
import ./omens { Luck }
import ./parsing { character, date_or_today }
import ./prose { Refusal }
import ./sky { Body, Phase, Sky }

// Splits "NAMES [when CONDITIONS]". Only a search for a stretch allows "starting".
pub fn split_conditions(
  book: Book,
  words: [Str],
  allows_starting: Bool = false,
) -> ([Str], List<Condition>) {
  claim if succeeds {
    every condition in result.1 { condition.fact.is_about_known(book) }
  }

  at = words.find_where(word => word.equals_no_case_ascii("when")) else return (words, [])
  (words[..at], parse_all(book, words[at + 1..], allows_starting))
}

// Reads conditions that are joined by commas or "and". One that she can't read refuses them all,
// since skipping it could recommend a day that breaks it.
fn parse_all(book: Book, words: [Str], allows_starting: Bool) -> List<Condition> {
  spaced = words.join(" ").replace(",", " , ")
  spaced.words()
    .list()
    .split_where(word => word.lower_ascii() is "," | "and")
    .filter(clause => not clause.is_empty())
    .map(clause => parse(book, clause.join(" "), allows_starting))
}

fn parse(book: Book, wording: Str, allows_starting: Bool) -> Condition {
  claim if succeeds { result.fact.is_about_known(book) }

  lower = wording.lower_ascii()
  words = lower.words().list()
  is_for_start = allows_starting and words[0] == "starting"
  rest = if is_for_start { words[1..] } else { words }
  if is_for_start and book.sky.calendar.parse(rest, book.today) is some(day) {
    return Condition { fact: :on(day), is_for_start, wording }
  }

  is_negated = rest.first() == "not"
  (fact, is_wanted) = parse_fact(book, if is_negated { rest[1..] } else { rest })
    else fail Refusal {
      message: "I can't read the condition \"{wording}\". Say help for those I can.",
    }

  Condition { fact, is_wanted: is_wanted != is_negated, is_for_start, wording }
}

// Returns a fact, and whether it's wanted.
fn parse_fact(book: Book, words: [Str]) -> (Fact, Bool)? {
  match words {
    ["in", month] => (:in_month(try book.sky.calendar.month(month)), true)
    ["after", _, ..] => (:after(date_or_today(book, words[1..])), true)
    ["before", _, ..] => (:before(date_or_today(book, words[1..])), true)
    [luck, "for", ..] => (:luck(character(book, words[2..]), try Luck.from_name(luck)), true)
    else => parse_sky_fact(book, without_filler(words))
  }
}

fn parse_sky_fact(book: Book, words: [Str]) -> (Fact, Bool)? {
  (body, predicate) = try split_body(book, words)
  is_wanted = predicate.first() != "not"
  rest = if is_wanted { predicate } else { predicate[1..] }
  match rest {
    ["direct"] => (:retrograde(body), not is_wanted)
    ["retrograde"] => (:retrograde(body), is_wanted)
    ["at", "home"] => (:in_sign(body, body.home), is_wanted)
    ["in", ..] => (:in_sign(body, try find_sign(book.sky, rest[1..].join(" "))), is_wanted)
    [phase] if body.is_moon() => (:phase(body, try Phase.from_name(phase)), is_wanted)
    [aspect, ..] => (
      :angle(
        body,
        try Aspect.from_name(aspect),
        try find_body(book.sky, book.body_names, rest[1..]),
      ),
      is_wanted,
    )
    else => none
  }
}

// Splits off the body that the words begin with. A title may take two of them.
fn split_body(book: Book, words: [Str]) -> (Body, [Str])? {
  for length in [2, 1] {
    if length <= words.size
        and find_body(book.sky, book.body_names, words[..length]) is some(body) {
      return (body, words[length..])
    }
  }

  none
}

// Either "amber heron" or "heron" will do.
fn find_sign(sky: Sky, name: Str) -> Sign? {
  sky.constellations.first_where(
    each => each.name.equals_no_case_ascii(name) or each.sign.name == name
  )?.sign
}
