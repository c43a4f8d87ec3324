// Accounts for a forecast once she's told how the day really went.
import ./almanac { cite_omen, name_influence }
import ./book { Account, Book, Character, Forecast }
import ./calendar { Day }
import ./lore { Topic }
import ./names { Names }
import ./old_names { read_out }
import ./omens { Influence, Luck, Omen, Weights }
import ./prose { Refusal, citation_line, cited, columns, one_of, paragraph }

// What the user says happened. `story` may be empty.
pub data Report { person: Character, day: Day, outcome: Luck, topic: Topic?, story: Text }

pub fn account_for(edit book: Book, report: Report) -> Text {
  // A weight changes only by going up, and only for an omen of that day that excuses the miss.
  claim every influence: Influence {
    book.weights.of(influence) == (old book).weights.of(influence)
      or (book.weights.of(influence) == (old book).weights.of(influence) + 1
        and (old book).forecast_for(report.person.name, report.day) is some(missed)
        and any omen in (old book).omens(report.person, report.day) {
          omen.influence() == influence and excuses_miss(omen, missed, report.outcome)
        })
  }

  // And if there is such an omen, she does learn from it.
  claim if succeeds and (old book).forecast_for(report.person.name, report.day) is some(missed) {
    (old book).omens(report.person, report.day)
        .all(omen => not excuses_miss(omen, missed, report.outcome))
      or (book.accounts.last()?.blamed is some(blamed)
        and book.weights.of(blamed) > (old book).weights.of(blamed))
  }

  // A kind of omen that she went by is a last resort.
  claim if (old book).forecast_for(report.person.name, report.day) is some(missed) {
    every influence in missed.heeded {
      book.weights.of(influence) == (old book).weights.of(influence)
        or only_heeded_kinds_fit(
          (old book).omens(report.person, report.day),
          missed,
          report.outcome,
        )
    }
  }

  // What she says is kept, and a report that she refuses changes nothing.
  claim if succeeds {
    book.accounts.last() is some(kept)
      and kept.text == result
      and kept.name == report.person.name
      and kept.day == report.day
  }

  claim if fails { identical(book, old book) }
  claim succeeds
    == ((old book).forecast_for(report.person.name, report.day) is not none
      and report.day <= (old book).today
      and not (old book).accounts.any(
        account => account.name == report.person.name and account.day == report.day
      ))

  forecast = open_forecast(book, report)
  culprit = overlooked(book.omens(report.person, report.day), forecast, report, book.weights)
  text = explain(forecast, report, culprit, book.weights, book.body_names)
  book.keep_account(Account {
    name: forecast.name,
    day: forecast.day,
    blamed: culprit.map(omen => omen.influence()),
    text,
  })

  text
}

// The forecast that the report is about, if she has yet to account for it.
fn open_forecast(book: Book, report: Report) -> Forecast {
  whose_day = "{report.person.name} on {book.show(report.day)}"
  forecast = book.forecast_for(report.person.name, report.day) else fail Refusal {
    message: "I made no forecast for {whose_day}, so I can hardly have been wrong.",
  }

  if report.day > book.today {
    fail Refusal { message: "That day hasn't come yet. Say next, or today and a date, to move on." }
  }

  if book.account_of(forecast) is not none {
    fail Refusal { message: "I have already accounted for {whose_day}. Say history to read it." }
  }

  forecast
}

// Her forecast doesn't cite it, and it points the way things went.
spec fn excuses_miss(omen: Omen, forecast: Forecast, outcome: Luck) -> Bool {
  not forecast.text.contains(citation_line(cite_omen(omen, forecast.body_names)))
    and match (forecast.luck, outcome) {
      (:bad, :mixed) | (:bad, :good) | (:mixed, :good) => omen.is_fair()
      (:good, :mixed) | (:good, :bad) | (:mixed, :bad) => not omen.is_fair()
      else => false
    }
}

spec fn only_heeded_kinds_fit(omens: [Omen], forecast: Forecast, outcome: Luck) -> Bool {
  every omen in omens {
    if excuses_miss(omen, forecast, outcome) { forecast.heeded.has(omen.influence()) }
  }
}

// Finds an omen that the forecast left out, and that points the way that the day turned out. She
// prefers a kind that she didn't go by, then one on the report's topic, and then the most forceful.
fn overlooked(omens: [Omen], forecast: Forecast, report: Report, weights: Weights) -> Omen? {
  claim if result is some(omen) {
    omens.has(omen) and excuses_miss(omen, forecast, report.outcome)
  }

  claim if result is none {
    every omen in omens { not excuses_miss(omen, forecast, report.outcome) }
  }

  claim if result is some(omen) and forecast.heeded.has(omen.influence()) {
    only_heeded_kinds_fit(omens, forecast, report.outcome)
  }

  if report.outcome == forecast.luck { return none }

  went_better = Int(report.outcome) > Int(forecast.luck)

  // A planet that's retrograde and at home is cited for both, though she heeds only one.
  fitting = omens.filter(omen => omen.is_fair() == went_better and not forecast.cites(omen))
  unheeded = fitting.filter(omen => not forecast.heeded.has(omen.influence()))
  suspects = if unheeded.is_empty() { fitting } else { unheeded }
  suspects.max_by(omen => (report.topic == omen.topic(), weights.force(omen)))
}

const boasts = """
  Just as I said. I take no pleasure in it, beyond the usual.
  Naturally. You might mention it to your friends.
  You sound surprised. The planets are not.
  I shall change nothing, since nothing needs changing.
  """

const excuses = """
  Ah. There was a thumbprint on the lens.
  The forecast was sound, as far as it went.
  My old teacher would have missed it too.
  The cat was lying on that part of the chart.
  I was not wrong so much as incomplete.
  In a sense, this confirms the method.
  I did wonder at the time, and was too modest to say.
  """

fn explain(
  forecast: Forecast,
  report: Report,
  culprit: Omen?,
  weights: Weights,
  names: Names,
) -> Text {
  story = if report.story.is_empty() { "." } else { ": \"{report.story}\"" }
  opening = paragraph(
    "I foretold {forecast.name} a {forecast.luck} day, and it was " + "{report.outcome}{story}"
  )

  if report.outcome == forecast.luck {
    return opening + paragraph(one_of(boasts, report.day), indent: 2)
  }

  omen = culprit else return opening + paragraph(
    "I have been over the whole sky, and nothing that I left out accounts for it. I "
      + "will not invent a planet. I was wrong.",
    indent: 2,
  )

  influence = omen.influence()
  weight = weights.of(influence)
  lesson = if weight == 1 { "I had never thought much of" } else { "Once again I have underrated" }
  opening
    + cited(
      "{one_of(excuses, report.day + report.person.birthday)} I overlooked this, which "
        + "{if omen.is_fair() { "favored" } else { "threatened" }} matters of {omen.topic()}:",
      cite_omen(omen, names),
    )
    + paragraph(
      "{lesson} {name_influence(influence, names)}. I am raising the weight from {weight} to "
        + "{weight + 1}. The forecast stays as I wrote it.",
      indent: 2,
    )
}

// All that she has foretold for these people, in order of date. Her account follows each forecast.
pub fn history(book: Book, people: [Character]) -> Text {
  by_name = Map.of(people, person => (person.name, person))
  accounts = Map.of(book.accounts, account => ((account.name, account.day), account.text))
  var entries = book.advice
    .filter(advice => advice.people_names.any(name => by_name.has(name)))
    .map(advice => (advice.day, advice.text))
  for forecast in book.forecasts {
    person = by_name.get(forecast.name) else continue
    account = accounts.get((forecast.name, forecast.day)) else ""
    entries.push((forecast.day, read_out(book, person, forecast) + account))
  }

  if entries.is_empty() { return "I have no such forecasts in my book yet.\n" }
  entries.sort_by_int(((day, _)) => day)
  entries.map(((_, text)) => text).join("\n")
}

pub fn lessons(weights: Weights, names: Names) -> Text {
  influences = weights.misses.keys().sorted_by(influence => -weights.of(influence))
  if influences.is_empty() { return "Every influence still has a weight of 1.\n" }
  "The weights that I have learned, where everything else has 1:\n"
    + columns(influences.map(each => ["{weights.of(each)}", name_influence(each, names)]), [:right])
}
