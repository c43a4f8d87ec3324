import json
import ./drawn { Attempt }
import ./helpers { new_book, session, tell }

test "a forecast is followed by the new names of the bodies that it cites, while they differ" {
  var book = new_book(7)
  expect session(edit book, """
    born Mira 974-3-17
    best 2 days of travel for Mira when starting tomorrow
    rename moon to Lunara
    rename sun to Haliel
    next
    forecast Mira
    happened Mira good
    history
    """)
    == """
      Entered: Mira, born 17 Seedwake 974 under the Laughing Key.

      The best time for Mira to begin 2 days of travel is 2 Frostwane 1000.
        It scores 2, and meets every condition: starting tomorrow.
        Day               Mira
        2 Frostwane 1000  bad +
        3 Frostwane 1000  good
        A + promises well for travel, and a - warns of it.

      Haliel, the great moon, is now called Lunara.

      Ishara, the sun, is now called Haliel.

      Today is 2 Frostwane 1000.

      Mira, 2 Frostwane 1000: a bad day.
        Health: Leave the shellfish to your enemies.
          (Haliel at 257° is opposite birth Ishara at 76°)
        Secrets: The wall is thinner than it looks.
          (Druara at 11° is square birth Falion at 102°)
        Travel: The long way round is the quick way today.
          (Eskai at 320° is trine birth Haliel at 201°)
        Ishara, the sun, is now called Haliel.
        Haliel, the great moon, is now called Lunara.

      I foretold Mira a bad day, and it was good.
        Ah. There was a thumbprint on the lens. I overlooked this, which favored
        matters of battle:
          (Quileth at 328° is sextile birth Eskai at 28°)
        I had never thought much of Quileth's sextiles. I am raising the weight from
        1 to 2. The forecast stays as I wrote it.

      The best time for Mira to begin 2 days of travel is 2 Frostwane 1000.
        It scores 2, and meets every condition: starting tomorrow.
        Day               Mira
        2 Frostwane 1000  bad +
        3 Frostwane 1000  good
        A + promises well for travel, and a - warns of it.

      Mira, 2 Frostwane 1000: a bad day.
        Health: Leave the shellfish to your enemies.
          (Haliel at 257° is opposite birth Ishara at 76°)
        Secrets: The wall is thinner than it looks.
          (Druara at 11° is square birth Falion at 102°)
        Travel: The long way round is the quick way today.
          (Eskai at 320° is trine birth Haliel at 201°)
        Ishara, the sun, is now called Haliel.
        Haliel, the great moon, is now called Lunara.
      I foretold Mira a bad day, and it was good.
        Ah. There was a thumbprint on the lens. I overlooked this, which favored
        matters of battle:
          (Quileth at 328° is sextile birth Eskai at 28°)
        I had never thought much of Quileth's sextiles. I am raising the weight from
        1 to 2. The forecast stays as I wrote it.

      Mira, 3 Frostwane 1000: a good day.
        Battle: Stand your ground, which is better ground than it looks.
          (Haliel at 268° is trine birth Eskai at 28°)
        Health: You have one more mile in you than you think.
          (Ishara at 2° is trine birth Ulmoth at 123°)
        Secrets: A seal has been lifted and pressed down again.
          (Druara at 13° is square birth Falion at 102°)
        Ishara, the sun, is now called Haliel.
        Haliel, the great moon, is now called Lunara.

      """
  expect session(edit book, """
    rename sun to Ishara
    rename Bride to Evenstar
    forecast Mira
    rename moon to haliel
    forecast
    rename moon to Haliel
    forecast Mira
    forecast Mira 1000-1-4
    rename sun to Sol
    rename moon to Lunara
    lucky Mira when after 1000-1-2, before 1000-1-4
    """)
    == """
      Haliel, the sun, is now called Ishara.

      Quileth, the Bride, is now called Evenstar.

      Mira, 2 Frostwane 1000: a bad day.
        Health: Leave the shellfish to your enemies.
          (Haliel at 257° is opposite birth Ishara at 76°)
        Secrets: The wall is thinner than it looks.
          (Druara at 11° is square birth Falion at 102°)
        Travel: The long way round is the quick way today.
          (Eskai at 320° is trine birth Haliel at 201°)
        Haliel, the great moon, is now called Lunara.

      Lunara, the great moon, is now called haliel.

      Mira, 2 Frostwane 1000: a bad day.
        Health: Leave the shellfish to your enemies.
          (Haliel at 257° is opposite birth Ishara at 76°)
        Secrets: The wall is thinner than it looks.
          (Druara at 11° is square birth Falion at 102°)
        Travel: The long way round is the quick way today.
          (Eskai at 320° is trine birth Haliel at 201°)
        Haliel, the great moon, is now called haliel.

      haliel, the great moon, is now called Haliel.

      Mira, 2 Frostwane 1000: a bad day.
        Health: Leave the shellfish to your enemies.
          (Haliel at 257° is opposite birth Ishara at 76°)
        Secrets: The wall is thinner than it looks.
          (Druara at 11° is square birth Falion at 102°)
        Travel: The long way round is the quick way today.
          (Eskai at 320° is trine birth Haliel at 201°)

      Mira, 4 Frostwane 1000: a good day.
        Love: Take the seat beside the stranger.
          (Evenstar at 329° is sextile birth Evenstar at 29°)
        Health: The bitter remedy works.
          (Ishara at 3° is trine birth Ulmoth at 123°)
        Wealth: The dullest thing on the stall is the one to buy.
          (Haliel at 279° is trine birth Orrara at 162°)

      Ishara, the sun, is now called Sol.

      Haliel, the great moon, is now called Lunara.

      The best day for Mira is 3 Frostwane 1000.
        It meets every condition: good for Mira, after 1000-1-2, before 1000-1-4.

      Mira, 3 Frostwane 1000: a good day.
        Battle: Stand your ground, which is better ground than it looks.
          (Haliel at 268° is trine birth Eskai at 28°)
        Health: You have one more mile in you than you think.
          (Ishara at 2° is trine birth Ulmoth at 123°)
        Secrets: A seal has been lifted and pressed down again.
          (Druara at 13° is square birth Falion at 102°)
        Ishara, the sun, is now called Sol.
        Haliel, the great moon, is now called Lunara.

      """
}

test "only a cited body gets a line, which goes from its name there to its name now" {
  var book = new_book(7)
  expect session(edit book, """
    born Oda 969-6-11
    rename Gravedigger to birth
    rename Tax Collector to Mammon
    forecast Oda
    rename birth to Mort
    rename Mammon to Tithe
    rename Tithe to Levy
    forecast Oda
    """)
    == """
      Entered: Oda, born 11 Brightfall 969 under the Sleeping Anvil.

      Ulmoth, the Gravedigger, is now called birth.

      Orrara, the Tax Collector, is now called Mammon.

      Oda, 1 Frostwane 1000: a bad day.
        Travel: Be indoors before the fog is.
          (Haliel at 246° is square birth Haliel at 336°)
        Love: Ask. The answer has been yes for some time.
          (Druara at 9° is trine birth Quileth at 131°)
        Wealth: Wear your purse inside your shirt.
          (Mammon at 204° is retrograde in the Blind Hive, its home)

      birth, the Gravedigger, is now called Mort.

      Mammon, the Tax Collector, is now called Tithe.

      Tithe, the Tax Collector, is now called Levy.

      Oda, 1 Frostwane 1000: a bad day.
        Travel: Be indoors before the fog is.
          (Haliel at 246° is square birth Haliel at 336°)
        Love: Ask. The answer has been yes for some time.
          (Druara at 9° is trine birth Quileth at 131°)
        Wealth: Wear your purse inside your shirt.
          (Mammon at 204° is retrograde in the Blind Hive, its home)
        Mammon, the Tax Collector, is now called Levy.

      """
}

// Each body's name and title, as `world` lists them.
fn listed_bodies(book: Book) -> List<(Text, Text)> {
  var scratch = copy book, bodies = List<(Text, Text)>()
  for row in tell(edit scratch, "world").lines() {
    (start, some(_)) = row.cut_text(" rules ") else continue
    (name, some(title)) = start.trim().cut(' ') else panic("can't read {row}")
    bodies.push((name, title.trim()))
  }

  bodies
}

// The word before each "at 12°" in the text.
fn cited_names(text: Str) -> List<Text> {
  words = text.words().list()
  var names = List<Text>()
  for index, word in words {
    if word.contains("°") { names.push(words[index - 2].trim_prefix("(")) }
  }

  names
}

// What should follow a forecast, going by its words and by what `world` said then and says now.
fn owed_lines(text: Str, then: [(Text, Text)], now: [(Text, Text)]) -> Text {
  var lines = ""
  for index, (name, title) in then {
    if cited_names(text).has(name) and now[index].0 != name {
      lines.add("  {name}, {title}, is now called {now[index].0}.\n")
    }
  }

  lines
}

table Step | line: Str {
  next     | "next"
  forecast | "forecast Mira"
  everyone | "forecast tomorrow"
  report   | "happened Mira bad"
  lucky    | "lucky Mira when before 1000-1-20, not bad for Tobin"
  wedding  | "wedding Mira and Tobin when before 1000-2-20"
  danger   | "danger Tobin when before 1000-2-20"
  best     | "best 3 days of love for Mira when starting tomorrow"
  history  | "history Tobin"
}

test "wherever a forecast is printed, its words are followed by just the lines that it's owed" (
  seed: Int,
  steps: [(Attempt, Step); 12],
) {
  var book = new_book(seed), listed_then = List<List<(Text, Text)>>()
  _ = tell(edit book, "born Mira 974-3-17\nborn Tobin 971-11-2")
  for (attempt, step) in steps {
    _ = attempt.make(edit book)
    now = listed_bodies(book)
    replies = session(edit book, "{step.line}\nhistory")
    listed_then.grow_to(book.forecasts.size, now)

    var owed_count = 0
    for index, kept in book.forecasts {
      owed = owed_lines(kept.text, listed_then[index], now)
      printings = replies.count(kept.text.lines()[0])
      expect printings >= 1 and replies.count(kept.text + owed) == printings
      owed_count += printings * owed.lines().size
    }

    expect replies.count("is now called") == owed_count
  }

  expect not json.encode(book).contains("is now called")
}
