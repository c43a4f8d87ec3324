import ./helpers { new_book, tell }

// Her replies to the lines, with a blank line between each and the next.
fn session(edit book: Book, lines: Str) -> Text {
  var replies = List<Text>()
  for line in lines.lines() { replies.push(tell(edit book, line)) }
  replies.join("\n")
}

test "she uses and takes the new name, and no longer takes the old one" {
  var book = new_book(7)
  expect session(edit book, """
    born Mira 974-3-17
    rename the great moon to Lunara
    sky
    forecast Mira
    """)
    == """
      Entered: Mira, born 17 Seedwake 974 under the Laughing Key.

      Haliel, the great moon, is now called Lunara.

      The sky on 1 Frostwane 1000:
        Ishara   the sun              0°  in the Amber Heron
        Lunara   the great moon     246°  in the Lost Eel      waning
        Druara   the Wrecker          9°  in the Amber Heron
        Eskai    the Butcher        318°  in the Winter Fox
        Orrara   the Tax Collector  204°  in the Blind Hive    retrograde, at home
        Quileth  the Bride          328°  in the Winter Fox
        Ulmoth   the Gravedigger    234°  in the Blind Hive
        Falion   the Whisperer       89°  in the Laughing Key

      Mira, 1 Frostwane 1000: a mixed day.
        Health: Cold water and an early start will make you new.
          (Lunara at 246° is trine birth Ulmoth at 123°)
        Travel: The guide has never been there either.
          (Quileth at 328° is square birth Druara at 58°)
        Love: A small gift will be kept for years.
          (Falion at 89° is sextile birth Quileth at 29°)

      """
  expect session(edit book, """
    lucky Mira when LUNARA full
    lucky Mira when Haliel full
    best 2 days of travel for Mira when starting the great moon new, lunara not in the Iron Mask
    rename Haliel to Pale
    """)
    == """
      The best day for Mira is 29 Frostwane 1000.
        It meets every condition: good for Mira, LUNARA full.
          (Lunara at 201° is in the Drowned Well)

      Mira, 29 Frostwane 1000: a good day.
        Travel: A pass that was closed is open.
          (Lunara at 201° is conjunct birth Lunara at 201°)
        Battle: A rival is ready to be offered terms.
          (Ishara at 28° is conjunct birth Eskai at 28°)
        Health: Cold water and an early start will make you new.
          (Eskai at 15° is sextile birth Ishara at 76°)

      I can't read the condition "Haliel full". Say help for those I can.

      The best time for Mira to begin 2 days of travel is 21 Seedwake 1000.
        It scores 6, and meets every condition: starting the great moon new, lunara
        not in the Iron Mask.
        Day               Mira
        21 Seedwake 1000  good +
        22 Seedwake 1000  good +
        A + promises well for travel, and a - warns of it.

      I know no body called "Haliel". Say world for those I know.

      """
}

test "a body may take its present name, an earlier one or its own title" {
  var book = new_book(7)
  expect session(edit book, """
    rename moon to lunara
    rename LUNARA to Lunara
    rename Lunara to Lunara
    rename Lunara to X
    rename x to Haliel
    rename Bride to Bride
    rename the Wrecker to Piper
    sky
    """)
    == """
      Haliel, the great moon, is now called lunara.

      lunara, the great moon, is now called Lunara.

      Lunara, the great moon, is now called Lunara.

      Lunara, the great moon, is now called X.

      X, the great moon, is now called Haliel.

      Quileth, the Bride, is now called Bride.

      Druara, the Wrecker, is now called Piper.

      The sky on 1 Frostwane 1000:
        Ishara  the sun              0°  in the Amber Heron
        Haliel  the great moon     246°  in the Lost Eel      waning
        Piper   the Wrecker          9°  in the Amber Heron
        Eskai   the Butcher        318°  in the Winter Fox
        Orrara  the Tax Collector  204°  in the Blind Hive    retrograde, at home
        Bride   the Bride          328°  in the Winter Fox
        Ulmoth  the Gravedigger    234°  in the Blind Hive
        Falion  the Whisperer       89°  in the Laughing Key

      """
}

test "she gives the first refusal that applies, and changes nothing" {
  how = "Give a body and its new name, as in: rename the great moon to Lunara"
  form = "A body's name is one word of 1 to 20 letters, from A to Z."
  (line, refusal) = each(
    ("rename", how),
    ("rename Haliel Lunara", how),
    ("rename to Lunara", how),
    ("rename to to Lunara", how),
    ("rename Nobody to", how),
    (
      "rename the Piper to two words",
      `I know no body called "the Piper". Say world for those I know.`,
    ),
    ("rename The to Lunara", `I know no body called "The". Say world for those I know.`),
    ("rename great to Lunara", `I know no body called "great". Say world for those I know.`),
    ("rename Haliel to Pale Lady", form),
    ("rename Haliel to R2", form),
    ("rename Haliel to Séléné", form),
    ("rename Haliel to Abcdefghijklmnopqrstu", form),
    ("rename Haliel to the Bride", form),
    ("rename Haliel to Pale to Lunara", form),
    ("rename Haliel to Bride", `"Bride" already means something else to me.`),
    ("rename Haliel to eskai", `"eskai" already means something else to me.`),
    ("rename Haliel to SUN", `"SUN" already means something else to me.`),
    ("rename Eskai to Moon", `"Moon" already means something else to me.`),
  )

  var book = new_book(7)
  expect tell(edit book, line) == "{refusal}\n"
  expect book == new_book(7)
}

test "a word that a line is read by can't be a name, in any letter case" {
  word = each("after", "and", "before", "for", "in", "is", "Not", "starting", "the", "to", "when")
  var book = new_book(7)
  for name in ["{word}", word.upper_ascii()] {
    expect tell(edit book, "rename Haliel to {name}")
      == "\"{name}\" already means something else to me.\n"
  }

  expect book == new_book(7)
}

test "a body is taken as a condition takes it" {
  var book = new_book(7)
  body = each("HALIEL", "moon", "The Moon", "Great Moon", "THE great moon", "the Haliel")
  expect tell(edit book, "Rename {body} To Lunara")
    == "Haliel, the great moon, is now called Lunara.\n"
}
