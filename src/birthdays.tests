import json
import unicode
import ./helpers { new_book, session, tell }

test "a character can be entered, corrected and forgotten, in any letter case" {
  var book = new_book()
  _ = tell(edit book, "born Élin  of the Fens 974-3-17\nborn Tobin 2 Frostwane -40")
  expect tell(edit book, "born élin of the fens 975-3-17").starts_with("Corrected")
  expect book.characters.map(person => person.birthday) == [-40 * 360 + 1, 975 * 360 + 76]
  _ = tell(edit book, "forget ÉLIN OF THE FENS")
  expect tell(edit book, "people") == "  Tobin  born 2 Frostwane -40\n"
}

test "a birthday that she refuses changes nothing" {
  (line, complaint) = each(
    ("born Mira 974-2-31", "a name and a birthday"),
    ("born 974-2-1", "I need a name"),
    ("born Salt and Pepper 974-2-1", "A name can't"),
    ("born Jam Tomorrow 974-2-1", "A name can't"),
  )

  var book = new_book()
  expect tell(edit book, line).contains(complaint)
  expect book == new_book()
}

test "an on before the date isn't part of the name" {
  var book = new_book(7)
  expect session(edit book, """
    born Mira on 17 Seedwake 974
    born Old Tobin ON 971-11-2
    born Pip on yesterday
    born on 974-3-17
    born Lady On on 980-6-9
    born Simon 980-6-9
    born Mira on 18 Seedwake 974
    people
    forecast Lady On tomorrow
    """)
    == """
      Entered: Mira, born 17 Seedwake 974 under the Laughing Key.

      Entered: Old Tobin, born 2 Mistmarch 971 under the Salt Loom.

      Entered: Pip, born 30 Nightmarch 999 under the Glass Crown.

      Who was born then? I need a name.

      Entered: Lady On, born 9 Brightfall 980 under the Sleeping Anvil.

      Entered: Simon, born 9 Brightfall 980 under the Sleeping Anvil.

      Corrected: Mira, born 18 Seedwake 974 under the Laughing Key.
        That replaces Mira, born 17 Seedwake 974.

        Old Tobin  born 2 Mistmarch 971
        Pip        born 30 Nightmarch 999
        Lady On    born 9 Brightfall 980
        Simon      born 9 Brightfall 980
        Mira       born 18 Seedwake 974

      Lady On, 2 Frostwane 1000: a good day.
        Battle: Help comes from the flank that you forgot.
          (Haliel at 257° is sextile birth Eskai at 198°)
        Travel: A wrong turning leads to the right door.
          (Ulmoth at 234° is sextile birth Druara at 175°)
        Health: The bitter remedy works.
          (Orrara at 204° is trine birth Ulmoth at 326°)

      """
}

table Word | text: Str {
  on       | "on"
  shouted  | "ON"
  titled   | "On"
  simon    | "Simon"
  onyx     | "Onyx"
  upon     | "upon"
  at       | "at"
  lady     | "Lady"
}

type Name = List<Word> where 1 <= it.size <= 4

test "born enters just the name that was meant, and other commands find it whole" (words: Name) {
  name = words.map(word => word.text).join(" ")
  date = each("999-12-30", "30 Nightmarch 999", "30 12 999", "yesterday")

  // A name that ends in "on" needs another after it.
  for link in ["on", "ON", "oN", ""] {
    if link == "" and words.last() is some(:on | :shouted | :titled) { continue }
    var book = new_book(7)
    _ = tell(edit book, "born {name} on 974-3-17")
    expect tell(edit book, "born {name} {link} {date}").starts_with("Corrected: {name}, born 30 ")
    expect tell(edit book, "people") == "  {name}  born 30 Nightmarch 999\n"
    expect tell(edit book, "forecast {name} {date}").starts_with("{name}, 30 Nightmarch 999: ")
    expect tell(edit book, "forecast {name} on {date}").starts_with("I know nobody called ")
  }
}

test "someone who was entered with an on stays, and can be corrected or forgotten" {
  var book = new_book(7)
  _ = book.enter(Character { name: "Mira on", birthday: 0 })
  expect tell(edit book, "born Mira on 974-3-17").starts_with("Entered: Mira, ")
  expect tell(edit book, "born Mira on on 975-1-1").starts_with("Corrected: Mira on, ")
  expect tell(edit book, "forget Mira on\npeople") == "  Mira  born 17 Seedwake 974\n"
}

test "a correction says what it replaced, as it was spelled, even if nothing changed" {
  var book = new_book(7)
  expect session(edit book, """
    born Guard 974-3-17
    born Guard 2 3 981
    born Weiß 970-1-1
    born Weiss 972-1-1
    born weiss 972-1-1
    forecast Guard
    born Guard on 974-3-17
    people
    """)
    == """
      Entered: Guard, born 17 Seedwake 974 under the Laughing Key.

      Corrected: Guard, born 2 Seedwake 981 under the Laughing Key.
        That replaces Guard, born 17 Seedwake 974.

      Entered: Weiß, born 1 Frostwane 970 under the Amber Heron.

      Corrected: Weiss, born 1 Frostwane 972 under the Amber Heron.
        That replaces Weiß, born 1 Frostwane 970.

      Corrected: weiss, born 1 Frostwane 972 under the Amber Heron.
        That replaces Weiss, born 1 Frostwane 972.

      Guard, 1 Frostwane 1000: a mixed day.
        Travel: Be indoors before the fog is.
          (Haliel at 246° is opposite birth Druara at 67°)
        Health: A fever in the house will break.
          (Ishara at 0° is sextile birth Ishara at 61°)
        Secrets: A liar will tell one story too many.
          (Eskai at 318° is trine birth Falion at 196°)

      I have made forecasts for Guard, so that name and birthday are in ink.

        Guard  born 2 Seedwake 981
        weiss  born 1 Frostwane 972

      """
}

test "what was replaced is wrapped like her other indented sentences" {
  var book = new_book(7)
  line = "born Bartholomew the Unready Warden of the Northern Marches 974-3-17"
  expect tell(edit book, "{line}\n{line}") == """
    Corrected: Bartholomew the Unready Warden of the Northern Marches, born 17
    Seedwake 974 under the Laughing Key.
      That replaces Bartholomew the Unready Warden of the Northern Marches, born
      17 Seedwake 974.

    """
}

test "a correction names everyone it replaced, even if the file was edited to hold namesakes" {
  var book = new_book(7)
  _ = tell(edit book, "born Myra 970-1-1\nborn Mira 974-3-17")
  book = json.decode_saved<Book>(json.encode(book).replace("Myra", "MIRA"))
  expect tell(edit book, "born mira 974-3-18") == """
    Corrected: mira, born 18 Seedwake 974 under the Laughing Key.
      That replaces MIRA, born 1 Frostwane 970.
      That replaces Mira, born 17 Seedwake 974.

    """
}

test "a birthday stays once she has made a forecast from it" {
  var book = new_book()
  _ = tell(edit book, "born Mira 974-3-17\nforecast")
  before = copy book
  expect tell(edit book, each("forget mira", "born MIRA 975-1-1")).contains("in ink")
  expect book == before
}

test "the second person in a forecast for everyone is in ink too" {
  var book = new_book(7)
  all = tell(edit book, "born Mira 974-3-17\nborn Tobin 971-11-2\nforecast")
  expect tell(edit book, each("born Tobin 972-1-1", "forget Tobin"))
    == "I have made forecasts for Tobin, so that name and birthday are in ink.\n"
  expect tell(edit book, "history Tobin") == all.cut_text("\n\n").1
}

test "just those who have been shown a forecast are in ink, however they came by it" {
  var book = new_book(7)
  _ = tell(edit book, "born Mira 974-3-17\nborn Élin 971-11-2\nborn Pip 990-5-5")
  shown = tell(edit book, "forecast Pip 995-1-1") + tell(
    edit book,
    each(
      "forecast",
      "forecast Élin tomorrow",
      "forecast Mira 980-1-1",
      "wedding Mira and Élin",
      "lucky Mira when not bad for Élin",
      "danger Élin",
    ),
  )

  _ = tell(edit book, each("today", "next 400", "today 900-1-1", "happened Pip 995-1-1 bad"))
  for name in ["Mira", "Élin", "Pip"] {
    has_forecast = shown.lines().any(line => line.starts_with("{name}, "))
    for line in ["forget {name}", "born {name} 950-1-1", "born {unicode.lower(name)} 950-1-1"] {
      var after = copy book
      expect tell(edit after, line).contains("in ink") == has_forecast
      expect (after == book) == has_forecast
    }
  }
}

test "someone with a forecast stays, even if the file was edited to give them a namesake" {
  var book = new_book()
  _ = tell(edit book, "born Myra 970-1-1\nborn Mira 974-3-17\nforecast Mira")
  book = json.decode_saved<Book>(json.encode(book).replace("Myra", "MIRA"))
  before = copy book
  expect tell(edit book, each("forget Mira", "born Mira 975-1-1")).contains("in ink")
  expect book == before
}
