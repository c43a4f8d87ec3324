import ./drawn { Example }
import ./helpers { example_book, new_book, read_conditions, tell }
import ./lore { Figure }
import ./printed { row_for }

test "conditions are joined by commas or and" {
  conditions = read_conditions(example_book(), "moon full,in 3, and sun direct AND not in 4")
  expect conditions.map(each => each.wording) == ["moon full", "in 3", "sun direct", "not in 4"]
}

test "each of many conditions is read as it would be alone" (examples: List<Example>) {
  book = example_book()
  wordings = (examples + Example.all).map(example => example.wording)
  expect read_conditions(book, wordings.join(each(", ", ",", " and ", ", and ")))
    == wordings.flat_map(wording => read_conditions(book, wording))
}

test "each body, constellation, angle, month and person is read as the one that was named" {
  var book = new_book(each(1, 2, 7))
  _ = tell(edit book, "born Mira 974-3-17\nborn Mira the Younger 999-1-1")
  var cases = List<(Text, Fact)>()
  for body in book.sky.bodies {
    cases.push(("{body.first_name} retrograde", :retrograde(body)))
    cases.push(("{body.first_name} at home", :in_sign(body, body.home)))
    for place in book.sky.constellations {
      cases.push(("{body.first_name} in the {place.name}", :in_sign(body, place.sign)))
    }

    for other in book.sky.bodies {
      for aspect in Aspect.all {
        cases.push(("{body.first_name} {aspect} {other.first_name}", :angle(body, aspect, other)))
      }
    }
  }

  for index, name in book.sky.calendar.months { cases.push(("in {name}", :in_month(index + 1))) }
  for person in book.characters {
    for luck in Luck.all {
      cases.push(("{luck} for {person.name}", :luck(person, luck)))
    }
  }

  for (wording, fact) in cases {
    expect read_conditions(book, wording) == [Condition { fact, wording }]
    expect read_conditions(book, "not {wording}")
      == [Condition { fact, is_wanted: false, wording: "not {wording}" }]
  }
}

// Each shape of condition that takes a body, with BODY in its place.
fn shapes_for(book: Book, body: Body) -> List<Text> {
  var shapes: List<Text> = [
    "BODY direct",
    "not BODY retrograde",
    "BODY is not at home",
    "BODY in the {book.sky.constellations[0].name}",
    "BODY trine sun",
    "moon is not square BODY",
    "BODY conjunct BODY",
  ]

  if body.is_moon() { shapes.extend(Phase.all.map(phase => "BODY {phase}")) }
  shapes
}

test "each title that she prints means what that body's name does, in any condition" {
  var figures = Set<Figure>()
  for seed in 0..20 {
    book = new_book(seed)
    for body in book.sky.bodies {
      figures.add(body.figure)
      title = row_for(book, body.first_name, 0).title
      bare = title.trim_prefix("the ")
      for shape in shapes_for(book, body) {
        by_name = read_conditions(book, shape.replace("BODY", body.first_name))[0]
        for spelling in [title, bare, title.upper_ascii(), bare.lower_ascii()] {
          wording = shape.replace("BODY", spelling)
          expect read_conditions(book, wording) == [Condition { ..by_name, wording }]
        }
      }
    }
  }

  expect figures.size == Figure.all.size
}

test "a title that no body in this sky has is never taken for another's" (seed: Int) {
  book = new_book(seed)
  for figure in Figure.all {
    if book.sky.bodies.any(body => body.figure == figure) { continue }
    for shape in shapes_for(book, book.sky.bodies[1]) {
      expect read_conditions(book, shape.replace("BODY", figure.title)) fails Refusal { .. }
    }
  }
}

test "a renamed body is read by its new name and its title, and no longer by its old name" {
  var book = new_book(each(1, 7))
  body = copy book.sky.bodies[each(0..7)]

  // Most of these are also words of a condition, a title or a date.
  name = each("Lunara", "Great", "dark", "Tax", "Hand", "Full", "at", "trine", "Good", "Tomorrow")
  shapes = shapes_for(book, body)
  meanings = shapes.map(shape => read_conditions(book, shape.replace("BODY", body.first_name))[0])
  book.rename(body, name)
  for index, shape in shapes {
    expect read_conditions(book, shape.replace("BODY", body.first_name)) fails Refusal { .. }
    for spelling in [name.upper_ascii(), name.lower_ascii(), "{body.figure.title}"] {
      wording = shape.replace("BODY", spelling)
      expect read_conditions(book, wording) == [Condition { ..meanings[index], wording }]
      expect read_conditions(book, "starting {wording}", allows_starting: true)[0].fact
        == meanings[index].fact
    }
  }
}

test "the moon is the great one, even under a sky that has two" {
  book = new_book(1)
  expect read_conditions(book, "the moon full, Moon opposite sun")
      .map(each => each.fact.bodies()[0].figure)
    == [:moon, :moon]
}

test "a condition that she can't read is never skipped" {
  bad = each(
    "not",
    "in 13",
    "after",
    "after 1-1",
    "sun full",
    "moon",
    "moon in the Ox",
    "Mars direct",
    "moon full tonight",
    "good for Nobody",
    "fine for Pip",
    "good for Pip and Mira",
    "moon near sun",
    "great moon",
    "great full",
    "tax direct",
    "collector direct",
    "miser direct",
    "sun trine",
    "sun trine great",
    "sun trine great moon tonight",
  )
  expect read_conditions(example_book(), "in 3, {bad}") fails Refusal { .. }
}

test "starting marks just its own condition, and leaves its meaning alone" {
  book = example_book()
  example = each(Example.all)
  plain = read_conditions(book, example.wording)[0]
  wording = "{each("starting", "STARTING")} {example.wording}"
  expect read_conditions(book, "{wording}, {example.wording}", allows_starting: true)
    == [Condition { ..plain, is_for_start: true, wording }, plain]
  expect read_conditions(book, wording) fails Refusal { .. }
}

test "starting takes a date in any of its forms" {
  wording = "starting {each("tomorrow", "Tomorrow", "1000-1-2", "2 Frostwane 1000")}"
  expect read_conditions(example_book(), wording, allows_starting: true)
    == [Condition { fact: :on(360_001), is_for_start: true, wording }]
  expect read_conditions(example_book(), wording) fails Refusal { .. }
}

test "starting has to come first, and be followed by a condition or a date" {
  bad = each(
    "starting",
    "starting not",
    "starting 1000-13-1",
    "starting starting moon full",
    "starting not tomorrow",
    "not starting moon full",
    "tomorrow",
  )
  expect read_conditions(example_book(), bad, allows_starting: true) fails Refusal {
    message: "I can't read the condition \"{bad}\". Say help for those I can.",
  }
}

test "a condition can name a body by its title, and is listed as it was typed" {
  var book = example_book()
  expect tell(edit book, "lucky Mira when the great moon full, the Tax Collector retrograde")
    .starts_with("""
      The best day for Mira is 29 Frostwane 1000.
        It meets every condition: good for Mira, the great moon full, the Tax
        Collector retrograde.
          (Haliel at 201° is in the Drowned Well)
          (Orrara at 201° is retrograde in the Drowned Well)
      """)
  expect tell(
    edit book,
    "lucky Mira when bride trine the Great Moon, tax collector is not retrograde",
  )
    .starts_with("""
      The best day for Mira is 2 Goldfall 1000.
        It meets every condition: good for Mira, bride trine the Great Moon, tax
        collector is not retrograde.
      """)
}

test "a title works only under a sky that has it" {
  var book = example_book()
  wording = each("dark moon new", "the Piper direct")
  expect tell(edit book, "lucky Mira when {wording}")
    == "I can't read the condition \"{wording}\". Say help for those I can.\n"

  book = new_book(12)
  expect tell(edit book, "born Mira 974-3-17\nlucky Mira when the dark moon new")
    .starts_with("The best day for Mira is 29 Thawwake 1000.\n")
}
