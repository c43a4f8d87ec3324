import ./helpers { new_book, session, tell, typed }
import ./printed { is_angle, printed_sky, unwrapped }

// Under this sky, she foretells Mira a mixed day.
fn book_with_forecast() -> Book {
  var book = new_book(7)
  _ = tell(edit book, "born Mira 974-3-17\nforecast Mira")
  book
}

test "a miss raises one overlooked influence, and leaves the forecast alone" {
  var book = book_with_forecast()
  forecast = copy book.forecasts[0]
  excuse = tell(edit book, "next\nhappened Mira yesterday bad: she lost it all: every coin")
  expect excuse.contains("a mixed day, and it was bad: \"she lost it all: every coin\"")

  [blamed] = book.weights.misses.keys() else panic("one influence should have been blamed")
  expect not forecast.heeded.has(blamed)
  expect tell(edit book, "lessons").ends_with("\n  2  {name_influence(blamed, book.body_names)}\n")
  expect tell(edit book, "forecast Mira yesterday") == forecast.text
  expect tell(edit book, "history Mira") == forecast.text + excuse
}

test "she looks first in the part of life that was named" {
  var book = book_with_forecast()
  topic = each("travel", "battle")
  expect tell(edit book, "happened Mira bad {topic}")
    .replace("\n ", "")
    .contains("matters of {topic}")
}

test "when she was right, no weight changes" {
  var book = book_with_forecast()
  _ = tell(edit book, "happened Mira mixed")
  expect book.accounts.size == 1 and book.weights == Weights {}
}

test "she admits it when nothing overlooked fits" {
  book = book_with_forecast()
  forecast = book.forecasts[0]
  report = Report {
    person: book.characters[0],
    day: book.today,
    outcome: :bad,
    topic: none,
    story: "",
  }

  fair_omens = book.omens(report.person, report.day).filter(omen => omen.is_fair())
  expect overlooked(fair_omens, forecast, report, book.weights) is none
  expect explain(forecast, report, none, book.weights, book.body_names).contains("I was wrong.")
}

test "she accounts only for a forecast day that has come, and only once" {
  (line, complaint) = each(
    ("happened Mira yesterday bad", "I made no forecast"),
    ("happened Mira tomorrow bad", "hasn't come yet"),
    ("happened Mira good", "already accounted"),
    ("happened Mira dreadful", "good, mixed or bad"),
    ("happened", "good, mixed or bad"),
  )

  var book = book_with_forecast()
  _ = tell(edit book, "forecast Mira tomorrow\nhappened Mira bad")
  before = copy book
  expect tell(edit book, line).contains(complaint)
  expect book == before
}

test "a run of bad days makes her gloomier about later ones" {
  var book = new_book(each(1, 2, 7))
  _ = tell(edit book, "born Mira 974-3-17")
  before = bad_days_in_1001(book)
  for _ in 0..40 {
    _ = tell(edit book, "forecast Mira\nhappened Mira bad\nnext")
  }

  expect bad_days_in_1001(book) > before + 60
}

fn bad_days_in_1001(book: Book) -> Int {
  List
    .filled_by(360, day => book.outlook(book.characters[0], 1001 * 360 + day).luck())
    .count(luck => luck == :bad)
}

// The ways that a printed citation can be read: a name for the influence, and whether it's fair. A
// planet can be both retrograde and at home, and a conjunction can go either way.
fn readings(line: Str) -> List<(Text, Bool)> {
  citation = line.strip_prefix("    (") else return []
  [body, "at", _, "is", manner, ..] = citation.words().list() else panic("can't read {line}")
  var found: List<(Text, Bool)> = match manner {
    "conjunct" => [("{body}'s conjunctions", true), ("{body}'s conjunctions", false)]
    "sextile" => [("{body}'s sextiles", true)]
    "square" => [("{body}'s squares", false)]
    "trine" => [("{body}'s trines", true)]
    "opposite" => [("{body}'s oppositions", false)]
    "retrograde" => [("{body} in retrograde", false)]
    else => []
  }

  if citation.ends_with(", its home)") { found.push(("{body} at home", true)) }
  found
}

test "what she blames is named as she cites it, and the lessons add up what she has blamed" {
  var book = new_book(each(1, 7)), weights = Map<Text, Int>()
  _ = tell(edit book, "born Mira 974-3-17")
  for turn in 0..300 {
    forecast = tell(edit book, "next 7\nforecast Mira")
    went_better =
      forecast.contains(": a bad day.") or (forecast.contains(": a mixed day.") and turn % 2 == 0)
    outcome = if went_better { "good" } else { "bad" }
    excuse = tell(edit book, "happened Mira {outcome} {Topic.all[turn / 2 % 6]}")
    if unwrapped(excuse).ends_with("I was wrong.") { continue }

    [(name, _)] = excuse.lines().flat_map(readings).filter(((_, is_fair)) => is_fair == went_better)
      else panic("one citation should point the way that the day went: {excuse}")
    weight = weights.get(name) else 1
    weights[name] = weight + 1
    expect unwrapped(excuse)
      .contains(if went_better { "which favored" } else { "which threatened" })
    expect unwrapped(excuse)
      .contains(" {name}. I am raising the weight from {weight} to {weight + 1}.")

    expect forecast.lines().flat_map(readings).all(((cited_name, _)) => cited_name != name)
  }

  rows = tell(edit book, "lessons").lines()[1..].map(unwrapped)
  expect rows.sorted() == weights.map((name, weight) => "{weight} {name}").sorted()
  expect rows
    .map(row => row.cut(' ').0.to_int() else panic("can't read {row}"))
    .reversed()
    .is_sorted()
  for kind in [
    "conjunctions", "sextiles", "squares", "trines", "oppositions", "retrograde", "home",
  ] {
    expect rows.any(row => row.ends_with(kind))
  }
}

test "she doesn't say that she overlooked a retrograde planet's home, if her forecast gave it" {
  var book = new_book(7)
  line = "(Ulmoth at 338° is retrograde in the Glass Crown, its home)"
  expect tell(edit book, "born Mira 974-3-17\ntoday 1003-6-26\nforecast").contains(line)
  excuse = tell(edit book, "happened Mira good health")
  expect excuse.contains("I overlooked") and not excuse.contains(line)
}

test "whichever omen she goes by, what she blames can't be read in her forecast" (
  seed: Int,
  day: i32,
) {
  var fresh = new_book(seed)
  _ = tell(edit fresh, "today {typed(day)}\nborn Mira {typed(Int(day) - 9000)}")
  for omen in fresh.omens(fresh.characters[0], day) {
    // With this much weight, it's the first that she heeds.
    var book = copy fresh
    for _ in 0..9 {
      book.keep_account(Account { name: "", day, blamed: omen.influence(), text: "" })
    }

    forecast = tell(edit book, "forecast Mira")
    outcome = if omen.is_fair() { "bad" } else { "good" }
    excuse = tell(edit book, "happened Mira {outcome} {omen.topic()}")
    expect not excuse.lines().any(line => line.starts_with("    (") and forecast.contains(line))
  }
}

test "she blames a square that she left out, though she went by another from the same planet" {
  var book = new_book(12)
  forecast = tell(edit book, "born Mira 974-3-17\ntoday 1000-1-14\nforecast")
  expect forecast.contains("(Morune at 13° is square birth Kesai at 103°)")
  expect tell(edit book, "happened Mira bad") == """
    I foretold Mira a mixed day, and it was bad.
      In a sense, this confirms the method. I overlooked this, which threatened
      matters of love:
        (Morune at 13° is square birth Falai at 100°)
      I had never thought much of Morune's squares. I am raising the weight from 1
      to 2. The forecast stays as I wrote it.

    """
  expect tell(edit book, "lessons").lines()[1..] == ["  2  Morune's squares"]
  expect tell(edit book, "forecast") == forecast
}

test "an omen isn't cited just because someone is named after it" {
  var book = new_book(12)
  square = "Morune at 13° is square birth Falai at 100°"
  _ = tell(edit book, "born ({square}) 974-3-17\ntoday 1000-1-14\nforecast")
  expect tell(edit book, "happened ({square}) bad").contains("matters of love:\n    ({square})\n")
}

test "a kind that she didn't go by comes first, even if it's off the topic that was named" {
  var book = new_book(7)
  _ = tell(edit book, "born Mira 974-3-17\ntoday 1000-4-30\nforecast")
  expect tell(edit book, "happened Mira bad battle")
    .contains("matters of travel:\n    (Haliel at 144° is square birth Druara at 58°)\n")
}

// How the citation of each fair or each ill omen begins, going by the tables that she prints.
fn printed_omens(book: Book, birthday: Day, are_fair: Bool) -> List<Text> {
  birth_chart = printed_sky(book, birthday)
  var found = List<Text>()
  for index, row in printed_sky(book, book.today) {
    opening = "({row.name} at {row.degree}° is"
    if row.remarks.has(if are_fair { "at home" } else { "retrograde" }) {
      found.push("{opening} {if row.remarks.has("retrograde") { "retrograde " } else { "" }}in ")
    }

    var aspects: List<Str> = if are_fair { ["sextile", "trine"] } else { ["square", "opposite"] }
    if book.sky.bodies[index].figure.is_harsh != are_fair { aspects.push("conjunct") }
    for birth in birth_chart {
      for aspect in aspects.filter(aspect => is_angle(row.degree, aspect, birth.degree)) {
        found.push("{opening} {aspect} birth {birth.name} at {birth.degree}°)")
      }
    }
  }

  found
}

test "she admits a miss just when her forecast cites all in the printed sky that would explain it" {
  var fresh = new_book(each(2, 7, 12, 20))
  _ = tell(edit fresh, "born Mira 974-3-17")
  (outcome, went_better) = each(("good", true), ("bad", false))
  for _ in 0..360 {
    _ = tell(edit fresh, "next")
    var book = copy fresh
    forecast = tell(edit book, "forecast")
    if forecast.contains(": a {outcome} day.") { continue }

    left_out = printed_omens(book, book.characters[0].birthday, went_better)
      .filter(omen => not forecast.contains(omen))
    excuse = tell(edit book, "happened Mira {outcome}")
    expect unwrapped(excuse).ends_with("I was wrong.") == left_out.is_empty()
    expect left_out.is_empty() or left_out.any(omen => excuse.contains(omen))
  }
}

test "among last resorts, she goes by the topic that was named and then by force" (
  seed: Int,
  day: i32,
  topic: Topic?,
) {
  var book = new_book(seed)
  _ = tell(edit book, "born Mira {typed(Int(day) - 9000)}")
  report = Report { person: book.characters[0], day, outcome: each(:good, :bad), topic, story: "" }
  omens = book.omens(report.person, day)
  every_kind = omens.map(omen => omen.influence())
  forecast = Forecast { name: "Mira", day, luck: :mixed, heeded: every_kind, text: "" }

  var fitting = omens.filter(omen => omen.is_fair() == (report.outcome == :good))
  if fitting.any(omen => topic == omen.topic()) { fitting.retain(omen => topic == omen.topic()) }
  expect overlooked(omens, forecast, report, book.weights)
    == fitting.max_by(omen => book.weights.force(omen))
}

test "she takes the credit for a hit, and raises a weight again for a second miss" {
  var book = new_book(7)
  expect session(edit book, """
    born Mira 974-3-17
    lessons
    forecast
    happened Mira bad travel
    next
    forecast
    happened Mira bad
    next
    forecast
    happened Mira bad travel: a wheel came off: twice
    lessons
    """)
    == """
      Entered: Mira, born 17 Seedwake 974 under the Laughing Key.

      Every influence still has a weight of 1.

      Mira, 1 Frostwane 1000: a mixed day.
        Health: Cold water and an early start will make you new.
          (Haliel at 246° is trine birth Ulmoth at 123°)
        Travel: The guide has never been there either.
          (Quileth at 328° is square birth Druara at 58°)
        Love: A small gift will be kept for years.
          (Falion at 89° is sextile birth Quileth at 29°)

      I foretold Mira a mixed day, and it was bad.
        I did wonder at the time, and was too modest to say. I overlooked this,
        which threatened matters of travel:
          (Orrara at 204° is conjunct birth Haliel at 201°)
        I had never thought much of Orrara's conjunctions. I am raising the weight
        from 1 to 2. The forecast stays as I wrote it.

      Today is 2 Frostwane 1000.

      Mira, 2 Frostwane 1000: a bad day.
        Health: Leave the shellfish to your enemies.
          (Haliel at 257° is opposite birth Ishara at 76°)
        Secrets: The wall is thinner than it looks.
          (Druara at 11° is square birth Falion at 102°)
        Travel: The long way round is the quick way today.
          (Eskai at 320° is trine birth Haliel at 201°)

      I foretold Mira a bad day, and it was bad.
        Naturally. You might mention it to your friends.

      Today is 3 Frostwane 1000.

      Mira, 3 Frostwane 1000: a good day.
        Battle: Stand your ground, which is better ground than it looks.
          (Haliel at 268° is trine birth Eskai at 28°)
        Health: You have one more mile in you than you think.
          (Ishara at 2° is trine birth Ulmoth at 123°)
        Secrets: A seal has been lifted and pressed down again.
          (Druara at 13° is square birth Falion at 102°)

      I foretold Mira a good day, and it was bad: "a wheel came off: twice"
        The forecast was sound, as far as it went. I overlooked this, which
        threatened matters of travel:
          (Orrara at 204° is conjunct birth Haliel at 201°)
        Once again I have underrated Orrara's conjunctions. I am raising the weight
        from 2 to 3. The forecast stays as I wrote it.

      The weights that I have learned, where everything else has 1:
        3  Orrara's conjunctions

      """
}

test "she refuses a report that's early, unclear or repeated, and learns nothing from being wrong" {
  var book = new_book(12)
  expect session(edit book, """
    born Mira 974-3-17
    happened Mira bad
    forecast Mira
    forecast Mira tomorrow
    happened Mira tomorrow bad
    happened Mira dreadful
    happened Mira bad
    happened Mira good
    lessons
    """)
    == """
      Entered: Mira, born 17 Seedmere 974 under the Sleeping Lantern.

      I made no forecast for Mira on 1 Frostwake 1000, so I can hardly have been
      wrong.

      Mira, 1 Frostwake 1000: a good day.
        Wealth: Shake hands on it before sunset.
          (Ishoth at 60° is sextile birth Quilira at 119°)
        Travel: A pass that was closed is open.
          (Thesoth at 309° is sextile birth Ishoth at 10°)
        Secrets: What you have hidden stays hidden.
          (Quilira at 43° is sextile birth Kesai at 103°)

      Mira, 2 Frostwake 1000: a good day.
        Secrets: Listen to whoever is clearing the table.
          (Ishoth at 72° is sextile birth Thesoth at 11°)
        Health: An old ache packs its things and leaves.
          (Thesoth at 317° is trine birth Morune at 76°)
        Wealth: A debt that you had given up on comes walking up the path.
          (Morune at 1° is trine birth Quilira at 119°)

      That day hasn't come yet. Say next, or today and a date, to move on.

      Tell me whether the day was good, mixed or bad, as in: happened Mira yesterday
      bad travel: the ferry sank

      I foretold Mira a good day, and it was bad.
        I have been over the whole sky, and nothing that I left out accounts for it.
        I will not invent a planet. I was wrong.

      I have already accounted for Mira on 1 Frostwake 1000. Say history to read it.

      Every influence still has a weight of 1.

      """
}
