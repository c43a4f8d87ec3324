// What `rename` takes and refuses, and what a new name changes and leaves alone. The lines that
// follow a kept forecast are tested with their code, in old_names.tests.
import json
import ./drawn { Attempt, words_to_try }
import ./helpers { learned_book, new_book, read_conditions, session, tell, typed }
import ./lore { Topic }
import ./omens { Luck }
import ./printed { as_written, unwrapped }

test "she uses and takes the new name, and no longer takes the old one" {
  var book = new_book(7)
  expect session(edit book, """
    born Mira 974-3-17
    rename the great moon to Lunara
    sky
    forecast Mira
    """)
    == """
      Entered: Mira, born 17 Seedwake 974 under the Laughing Key.

      Haliel, the great moon, is now called Lunara.

      The sky on 1 Frostwane 1000:
        Ishara   the sun              0°  in the Amber Heron
        Lunara   the great moon     246°  in the Lost Eel      waning
        Druara   the Wrecker          9°  in the Amber Heron
        Eskai    the Butcher        318°  in the Winter Fox
        Orrara   the Tax Collector  204°  in the Blind Hive    retrograde, at home
        Quileth  the Bride          328°  in the Winter Fox
        Ulmoth   the Gravedigger    234°  in the Blind Hive
        Falion   the Whisperer       89°  in the Laughing Key

      Mira, 1 Frostwane 1000: a mixed day.
        Health: Cold water and an early start will make you new.
          (Lunara at 246° is trine birth Ulmoth at 123°)
        Travel: The guide has never been there either.
          (Quileth at 328° is square birth Druara at 58°)
        Love: A small gift will be kept for years.
          (Falion at 89° is sextile birth Quileth at 29°)

      """
  expect session(edit book, """
    lucky Mira when LUNARA full
    lucky Mira when Haliel full
    best 2 days of travel for Mira when starting the great moon new, lunara not in the Iron Mask
    rename Haliel to Pale
    """)
    == """
      The best day for Mira is 29 Frostwane 1000.
        It meets every condition: good for Mira, LUNARA full.
          (Lunara at 201° is in the Drowned Well)

      Mira, 29 Frostwane 1000: a good day.
        Travel: A pass that was closed is open.
          (Lunara at 201° is conjunct birth Lunara at 201°)
        Battle: A rival is ready to be offered terms.
          (Ishara at 28° is conjunct birth Eskai at 28°)
        Health: Cold water and an early start will make you new.
          (Eskai at 15° is sextile birth Ishara at 76°)

      I can't read the condition "Haliel full". Say help for those I can.

      The best time for Mira to begin 2 days of travel is 21 Seedwake 1000.
        It scores 6, and meets every condition: starting the great moon new, lunara
        not in the Iron Mask.
        Day               Mira
        21 Seedwake 1000  good +
        22 Seedwake 1000  good +
        A + promises well for travel, and a - warns of it.

      I know no body called "Haliel". Say world for those I know.

      """
}

test "a body may take its present name, an earlier one or its own title" {
  var book = new_book(7)
  expect session(edit book, """
    rename moon to lunara
    rename LUNARA to Lunara
    rename Lunara to Lunara
    rename Lunara to X
    rename x to Haliel
    rename Bride to Bride
    rename the Wrecker to Piper
    sky
    """)
    == """
      Haliel, the great moon, is now called lunara.

      lunara, the great moon, is now called Lunara.

      Lunara, the great moon, is now called Lunara.

      Lunara, the great moon, is now called X.

      X, the great moon, is now called Haliel.

      Quileth, the Bride, is now called Bride.

      Druara, the Wrecker, is now called Piper.

      The sky on 1 Frostwane 1000:
        Ishara  the sun              0°  in the Amber Heron
        Haliel  the great moon     246°  in the Lost Eel      waning
        Piper   the Wrecker          9°  in the Amber Heron
        Eskai   the Butcher        318°  in the Winter Fox
        Orrara  the Tax Collector  204°  in the Blind Hive    retrograde, at home
        Bride   the Bride          328°  in the Winter Fox
        Ulmoth  the Gravedigger    234°  in the Blind Hive
        Falion  the Whisperer       89°  in the Laughing Key

      """
}

test "she gives the first refusal that applies, and changes nothing" {
  how = "Give a body and its new name, as in: rename the great moon to Lunara"
  form = "A body's name is one word of 1 to 20 letters, from A to Z."
  (line, refusal) = each(
    ("rename", how),
    ("rename Haliel Lunara", how),
    ("rename to Lunara", how),
    ("rename to to Lunara", how),
    ("rename Nobody to", how),
    (
      "rename the Piper to two words",
      `I know no body called "the Piper". Say world for those I know.`,
    ),
    ("rename The to Lunara", `I know no body called "The". Say world for those I know.`),
    ("rename great to Lunara", `I know no body called "great". Say world for those I know.`),
    ("rename Haliel to Pale Lady", form),
    ("rename Haliel to R2", form),
    ("rename Haliel to Séléné", form),
    ("rename Haliel to Abcdefghijklmnopqrstu", form),
    ("rename Haliel to the Bride", form),
    ("rename Haliel to Pale to Lunara", form),
    ("rename Haliel to Bride", `"Bride" already means something else to me.`),
    ("rename Haliel to eskai", `"eskai" already means something else to me.`),
    ("rename Haliel to SUN", `"SUN" already means something else to me.`),
    ("rename Eskai to Moon", `"Moon" already means something else to me.`),
  )

  var book = new_book(7)
  expect tell(edit book, line) == "{refusal}\n"
  expect book == new_book(7)
}

test "a word that a line is read by can't be a name, in any letter case" {
  word = each("after", "and", "before", "for", "in", "is", "Not", "starting", "the", "to", "when")
  var book = new_book(7)
  for name in ["{word}", word.upper_ascii()] {
    expect tell(edit book, "rename Haliel to {name}")
      == "\"{name}\" already means something else to me.\n"
  }

  expect book == new_book(7)
}

test "a body is taken as a condition takes it" {
  var book = new_book(7)
  body = each("HALIEL", "moon", "The Moon", "Great Moon", "THE great moon", "the Haliel")
  expect tell(edit book, "Rename {body} To Lunara")
    == "Haliel, the great moon, is now called Lunara.\n"
}

test "the world, a chart, a match and a wedding all have the new names" {
  var book = new_book(7)
  expect session(edit book, """
    born Mira 974-3-17
    born Tobin 971-11-2
    RENAME quileth TO Evenstar
    rename sun to Sun
    rename Tax Collector to Abcdefghijklmnopqrst
    world
    chart Mira
    match Mira and Tobin
    wedding Mira and Tobin
    """)
    == """
      Entered: Mira, born 17 Seedwake 974 under the Laughing Key.

      Entered: Tobin, born 2 Mistmarch 971 under the Salt Loom.

      Quileth, the Bride, is now called Evenstar.

      Ishara, the sun, is now called Sun.

      Orrara, the Tax Collector, is now called Abcdefghijklmnopqrst.

      The lights above Peloth (seed 7):
        Sun                   the sun            rules health   goes round in 360 days
        Haliel                the great moon     rules travel   goes round in 32 days
        Druara                the Wrecker        rules travel   stays near the sun
        Eskai                 the Butcher        rules battle   stays near the sun
        Abcdefghijklmnopqrst  the Tax Collector  rules wealth   goes round in 1,322 days
        Evenstar              the Bride          rules love     goes round in 2,420 days
        Ulmoth                the Gravedigger    rules health   goes round in 4,078 days
        Falion                the Whisperer      rules secrets  goes round in 9,599 days
      Its constellations:
        the Amber Heron     0° to 23°     tide   home of Haliel
        the Silver Bell     24° to 51°    gale
        the Laughing Key    52° to 91°    gale
        the Crooked Moth    92° to 113°   ember
        the Iron Mask       114° to 149°  gale
        the Sleeping Anvil  150° to 172°  ember
        the Drowned Well    173° to 203°  tide
        the Blind Hive      204° to 244°  stone  home of Abcdefghijklmnopqrst
        the Lost Eel        245° to 277°  tide   home of Evenstar
        the Salt Loom       278° to 306°  stone  home of Eskai
        the Winter Fox      307° to 328°  ember  home of Druara, Falion
        the Glass Crown     329° to 359°  ember  home of Sun, Ulmoth
      Its months, of 30 days each:
        Frostwane (1)  Thawrise (2)    Seedwake (3)    Rainwake (4)
        Bloomwake (5)  Brightfall (6)  Haymere (7)     Goldfall (8)
        Reaprise (9)   Rusttide (10)   Mistmarch (11)  Nightmarch (12)

      The birth chart of Mira, 17 Seedwake 974:
        Sun                   the sun             76°  in the Laughing Key
        Haliel                the great moon     201°  in the Drowned Well    waxing
        Druara                the Wrecker         58°  in the Laughing Key
        Eskai                 the Butcher         28°  in the Silver Bell
        Abcdefghijklmnopqrst  the Tax Collector  162°  in the Sleeping Anvil
        Evenstar              the Bride           29°  in the Silver Bell
        Ulmoth                the Gravedigger    123°  in the Iron Mask
        Falion                the Whisperer      102°  in the Crooked Moth
      Temperament:
        Mira is ingenious, but no respecter of locks.
          (Sun at 76° is in the Laughing Key)
        In private, Mira longs to be asked the right question.
          (Haliel at 201° is in the Drowned Well)
        This is someone who lives on talk, news and open doors.
          (in gale constellations: Sun, Druara, Eskai, Evenstar, Ulmoth)
        Suspicion finds a quiet ally in a fear of want.
          (Falion at 102° is sextile Abcdefghijklmnopqrst at 162°)
        A hot temper and tenderness are one and the same feeling.
          (Eskai at 28° is conjunct Evenstar at 29°)
        Pride is forever tripping over a fear of want.
          (Sun at 76° is square Abcdefghijklmnopqrst at 162°)

      Mira and Tobin: a workable match, if both will work.
        Gale howls and stone waits, and each thinks it is winning.
          (Mira's Sun at 76° is in the Laughing Key)
          (Tobin's Sun at 301° is in the Salt Loom)
      What binds them:
        Homesickness in Mira makes room for tenderness in Tobin.
          (Mira's Haliel at 201° is sextile Tobin's Evenstar at 261°)
        Pride in Mira is just what recklessness in Tobin needs.
          (Mira's Sun at 76° is trine Tobin's Druara at 315°)
      What divides them:
        Melancholy in Mira and homesickness in Tobin pull opposite ways.
          (Mira's Ulmoth at 123° is opposite Tobin's Haliel at 302°)
        Tenderness in Mira grates on pride in Tobin.
          (Mira's Evenstar at 29° is square Tobin's Sun at 301°)

      The best wedding day for Mira and Tobin is 17 Mistmarch 1000.
        It meets every condition: good for Mira, good for Tobin, Evenstar direct.
          (Evenstar at 356° is in the Glass Crown)

      Mira, 17 Mistmarch 1000: a good day.
        Travel: The long way round is the quick way today.
          (Haliel at 201° is conjunct birth Haliel at 201°)
        Health: An old ache packs its things and leaves.
          (Sun at 316° is trine birth Sun at 76°)
        Wealth: A debt that you had given up on comes walking up the path.
          (Falion at 102° is sextile birth Abcdefghijklmnopqrst at 162°)

      Tobin, 17 Mistmarch 1000: a good day.
        Love: A small gift will be kept for years.
          (Haliel at 201° is sextile birth Evenstar at 261°)
        Travel: A pass that was closed is open.
          (Sun at 316° is conjunct birth Druara at 315°)
        Secrets: What you have hidden stays hidden.
          (Druara at 311° is trine birth Falion at 69°)

      """
}

test "a lesson follows a body to its new name" {
  var book = new_book(7)
  expect session(edit book, """
    born Mira 974-3-17
    forecast Mira
    happened Mira bad travel: the ferry sank
    rename Orrara to Mammon
    lessons
    forecast Mira 1000-1-4
    """)
    == """
      Entered: Mira, born 17 Seedwake 974 under the Laughing Key.

      Mira, 1 Frostwane 1000: a mixed day.
        Health: Cold water and an early start will make you new.
          (Haliel at 246° is trine birth Ulmoth at 123°)
        Travel: The guide has never been there either.
          (Quileth at 328° is square birth Druara at 58°)
        Love: A small gift will be kept for years.
          (Falion at 89° is sextile birth Quileth at 29°)

      I foretold Mira a mixed day, and it was bad: "the ferry sank"
        I did wonder at the time, and was too modest to say. I overlooked this,
        which threatened matters of travel:
          (Orrara at 204° is conjunct birth Haliel at 201°)
        I had never thought much of Orrara's conjunctions. I am raising the weight
        from 1 to 2. The forecast stays as I wrote it.

      Orrara, the Tax Collector, is now called Mammon.

      The weights that I have learned, where everything else has 1:
        2  Mammon's conjunctions

      Mira, 4 Frostwane 1000: a mixed day.
        Travel: Something with hooves has plans of its own.
          (Mammon at 203° is conjunct birth Haliel at 201°)
        Health: The bitter remedy works.
          (Ishara at 3° is trine birth Ulmoth at 123°)
        Wealth: The dullest thing on the stall is the one to buy.
          (Haliel at 279° is trine birth Mammon at 162°)

      """
}

test "a lesson is learned under a new name" {
  var book = new_book(12)
  expect session(edit book, """
    born Mira 974-3-17
    rename the dark moon to Umbra
    rename Umbra to moon
    today 1000-1-9
    forecast Mira
    happened Mira bad
    lessons
    """)
    == """
      Entered: Mira, born 17 Seedmere 974 under the Sleeping Lantern.

      Thesoth, the dark moon, is now called Umbra.

      "moon" already means something else to me.

      Today is 9 Frostwake 1000.

      Mira, 9 Frostwake 1000: a mixed day.
        Secrets: The wall is thinner than it looks.
          (Umbra at 11° is conjunct birth Umbra at 11°)
        Love: Someone has been rehearsing what to say to you. Let them finish.
          (Ishoth at 159° is sextile birth Falai at 100°)
        Battle: Your enemy has slept badly.
          (Orrira at 19° is sextile birth Orrira at 78°)

      I foretold Mira a mixed day, and it was bad.
        Ah. There was a thumbprint on the lens. I overlooked this, which threatened
        matters of love:
          (Umbra at 11° is square birth Falai at 100°)
        I had never thought much of Umbra's squares. I am raising the weight from 1
        to 2. The forecast stays as I wrote it.

      The weights that I have learned, where everything else has 1:
        2  Umbra's squares

      """
}

fn body_meant(book: Book, phrase: Str) -> Body? {
  conditions = read_conditions(book, "{phrase} direct") catch _ { return none }
  conditions[0].fact.bodies()[0]
}

test "after any renamings, each word means the one body that a plain list says it does" (
  seed: Int,
  attempts: [Attempt; 24],
) {
  var book = new_book(seed)
  var titles =
    Map.of(book.sky.bodies, body => (body.figure.title.trim_prefix("the ").lower_ascii(), body))
  titles["moon"] = book.sky.bodies[1]
  var named = Map.of(book.sky.bodies, body => (body.first_name.lower_ascii(), body))
  words = words_to_try(book).map(word => word.lower_ascii())
  for attempt in attempts {
    (body, given) = attempt.make(edit book)
    wanted = words[Int(attempt.word) % words.size]
    expect (given is not none) == ((named.get(wanted) else titles.get(wanted) else body) == body)
    if given is not none {
      named.retain((_, holder) => holder != body)
      named[wanted] = body
    }

    for word in words {
      expect body_meant(book, word) == (named.get(word) else titles.get(word))
    }

    for title, holder in titles { expect body_meant(book, title) == holder }
  }
}

test "renaming at any point changes no verdict, mark, lesson or recommendation" (
  seed: Int,
  days: [(Attempt, Attempt, Luck, Topic); 8],
) {
  var plain = new_book(seed)
  _ = tell(edit plain, "born Mira 974-3-17")
  var renamed = copy plain
  for (before_forecast, before_report, outcome, topic) in days {
    _ = before_forecast.make(edit renamed)
    forecast = tell(edit renamed, "forecast Mira")
    _ = before_report.make(edit renamed)
    expect as_written(tell(edit renamed, "forecast Mira")) == forecast
    _ = tell(edit renamed, "happened Mira {outcome} {topic}\nnext")
    _ = tell(edit plain, "forecast Mira\nhappened Mira {outcome} {topic}\nnext")
    expect renamed.weights == plain.weights
  }

  stretch = "today 999-12-30\nbest 12 days of {days[0].3} for Mira when starting tomorrow"
  expect tell(edit renamed, stretch) == tell(edit plain, stretch)
  lucky = "lucky Mira when moon at home"
  expect tell(edit renamed, lucky).lines()[0] == tell(edit plain, lucky).lines()[0]
}

// Gives each body its first name and a Q.
fn rename_all(edit book: Book) {
  for body in copy book.sky.bodies { book.rename(body, "{body.first_name}Q") }
}

test "she says just what she would have said, with the new name wherever she names a body" (
  seed: Int,
) {
  var plain = new_book(seed)
  _ = tell(edit plain, "born Mira 974-3-17\nborn Tobin 971-11-2\nforecast\nhappened Mira bad\nnext")
  var renamed = copy plain
  rename_all(edit renamed)
  for line in [
    "world",
    "sky",
    "chart Mira",
    "match Mira and Tobin",
    "forecast",
    "happened Mira good",
    "happened Tobin yesterday bad",
    "lessons",
    "wedding Mira and Tobin when moon waxing",
    "wedding Mira and Tobin when in 1, in 2",
    "danger Mira",
    "best 3 days of love for Tobin",
  ] {
    var expected = unwrapped(tell(edit plain, line))
    for body in plain.sky.bodies {
      expected = expected.replace(body.first_name, "{body.first_name}Q")
    }

    expect unwrapped(tell(edit renamed, line)) == expected
  }
}

test "a forecast that's in the book keeps the names that it was written with" {
  var book = new_book(7)
  forecast = tell(edit book, "born Mira 974-3-17\nforecast Mira")
  history = tell(edit book, "happened Mira bad\nlucky Mira when moon full\nhistory")
  rename_all(edit book)
  expect as_written(tell(edit book, "forecast Mira")) == forecast
  expect as_written(tell(edit book, "history")) == history
}

test "she doesn't blame what her forecast cited by an earlier name" {
  var book = new_book(12)
  forecast = tell(edit book, "born Mira 974-3-17\ntoday 1000-1-14\nforecast")
  expect forecast.contains("(Morune at 13° is square birth Kesai at 103°)")
  rename_all(edit book)
  expect tell(edit book, "happened Mira bad secrets")
    .contains("(MoruneQ at 13° is square birth FalaiQ at 100°)")
}

test "a stretch's marks stay, whatever the bodies were called when each forecast was made" {
  var book = new_book(7)
  _ = tell(edit book, "born Mira 974-3-17\nforecast Mira 1000-1-2")
  rename_all(edit book)
  line = "best 3 days of health for Mira when starting tomorrow"
  reply = tell(edit book, line)
  expect unwrapped(reply).contains("1000 bad - 3 Frostwane 1000 good + 4 Frostwane 1000 good +")
  for index, body in copy book.sky.bodies { book.rename(body, "X".repeat(index + 1)) }
  expect tell(edit book, line) == reply
}

test "a new name neither turns an angle around nor makes her read another" {
  var book = new_book(7)
  expect session(edit book, """
    born Mira 974-3-17
    born Kes 975-3-8
    rename moon to Lunara
    rename Orrara to Aster
    chart Mira
    chart Kes
    """)
    == """
      Entered: Mira, born 17 Seedwake 974 under the Laughing Key.

      Entered: Kes, born 8 Seedwake 975 under the Laughing Key.

      Haliel, the great moon, is now called Lunara.

      Orrara, the Tax Collector, is now called Aster.

      The birth chart of Mira, 17 Seedwake 974:
        Ishara   the sun             76°  in the Laughing Key
        Lunara   the great moon     201°  in the Drowned Well    waxing
        Druara   the Wrecker         58°  in the Laughing Key
        Eskai    the Butcher         28°  in the Silver Bell
        Aster    the Tax Collector  162°  in the Sleeping Anvil
        Quileth  the Bride           29°  in the Silver Bell
        Ulmoth   the Gravedigger    123°  in the Iron Mask
        Falion   the Whisperer      102°  in the Crooked Moth
      Temperament:
        Mira is ingenious, but no respecter of locks.
          (Ishara at 76° is in the Laughing Key)
        In private, Mira longs to be asked the right question.
          (Lunara at 201° is in the Drowned Well)
        This is someone who lives on talk, news and open doors.
          (in gale constellations: Ishara, Druara, Eskai, Quileth, Ulmoth)
        Suspicion finds a quiet ally in a fear of want.
          (Falion at 102° is sextile Aster at 162°)
        A hot temper and tenderness are one and the same feeling.
          (Eskai at 28° is conjunct Quileth at 29°)
        Pride is forever tripping over a fear of want.
          (Ishara at 76° is square Aster at 162°)

      The birth chart of Kes, 8 Seedwake 975:
        Ishara   the sun             67°  in the Laughing Key
        Lunara   the great moon     189°  in the Drowned Well    waxing
        Druara   the Wrecker         63°  in the Laughing Key    retrograde
        Eskai    the Butcher        112°  in the Crooked Moth
        Aster    the Tax Collector  300°  in the Salt Loom       retrograde
        Quileth  the Bride           69°  in the Laughing Key
        Ulmoth   the Gravedigger    153°  in the Sleeping Anvil
        Falion   the Whisperer      115°  in the Iron Mask
      Temperament:
        Kes is ingenious, but no respecter of locks.
          (Ishara at 67° is in the Laughing Key)
        In private, Kes longs to be asked the right question.
          (Lunara at 189° is in the Drowned Well)
        This is someone who lives on talk, news and open doors.
          (in gale constellations: Ishara, Druara, Quileth, Falion)
        Homesickness comes easily, and brings tenderness with it.
          (Lunara at 189° is trine Quileth at 69°)
        Recklessness is forever tripping over melancholy.
          (Druara at 63° is square Ulmoth at 153°)
        Pride and tenderness are one and the same feeling.
          (Ishara at 67° is conjunct Quileth at 69°)
        What Kes hides best is recklessness.
          (Druara at 63° is retrograde in the Laughing Key)

      """
}

test "after any renamings, charts and matches read as they did, but for the bodies' names" (
  seed: Int,
  mira: Day,
  tobin: Day,
  attempts: [Attempt; 12],
) {
  var book = new_book(seed)
  _ = tell(edit book, "born Mira {typed(mira)}\nborn Tobin {typed(tobin)}")
  lines = "chart Mira\nchart Tobin\nmatch Mira and Tobin"
  var template = unwrapped(session(edit book, lines))
  for index, body in book.sky.bodies { template = template.replace(body.first_name, "<{index}>") }

  for attempt in attempts {
    _ = attempt.make(edit book)
    var expected = copy template
    for index, body in book.sky.bodies {
      expected = expected.replace("<{index}>", book.body_names.of(body.first_name))
    }

    expect unwrapped(session(edit book, lines)) == expected
  }
}

test "an old book's bodies can be renamed, and keep their lessons and their marks" {
  var book = learned_book()
  line = "worst 4 days of wealth for Mira when starting tomorrow"
  stretch = tell(edit book, line)
  history = tell(edit book, "history")

  // Two of them trade names.
  _ = tell(edit book, "rename Falai to Spare\nrename Thesoth to Falai\nrename Spare to Thesoth")
  book = json.decode_saved<Book>(json.encode(book))
  expect tell(edit book, "lessons").lines()[1..] == ["  2  Thesoth's trines"]
  expect tell(edit book, line) == stretch
  expect as_written(tell(edit book, "history")) == history
  expect tell(edit book, "history").contains("""
        (Orrira at 19° is sextile birth Orrira at 78°)
      Thesoth, the dark moon, is now called Falai.
      Falai, the Bride, is now called Thesoth.
    I foretold Mira a mixed day, and it was good.
    """)
}
