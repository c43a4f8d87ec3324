import ./helpers { learned_book, new_book, tell }
import ./printed { as_written }

// A book that an earlier version saved, and what that version replied to each line after a "> ". On
// those dates, each body is at home, each planet is retrograde and both moons show every phase.
// Don't make these files again to get the test to pass: if it fails, old books have changed.
const old_book: [u8] = embed "golden/old_book.json"
const old_replies: [u8] = embed "golden/old_replies.txt"

test "an old book has the skies, the history and the lessons that it always had" {
  var book = json.decode_saved<Book>(old_book)
  exchanges = old_replies.utf8_lossy().split_text("> ").filter(each => not each.is_empty())
  expect exchanges.size == 12
  for exchange in exchanges {
    (line, reply) = exchange.cut('\n')
    expect tell(edit book, line) == reply
  }
}

test "someone with a forecast stays, even if the file was edited to give them a namesake" {
  var book = new_book()
  _ = tell(edit book, "born Myra 970-1-1\nborn Mira 974-3-17\nforecast Mira")
  book = json.decode_saved<Book>(json.encode(book).replace("Myra", "MIRA"))
  before = copy book
  expect tell(edit book, each("forget Mira", "born Mira 975-1-1")).contains("in ink")
  expect book == before
}

test "a stretch counts an old book's forecasts as she wrote them" {
  var book = learned_book()
  expect tell(edit book, "worst 4 days of wealth for Mira when starting tomorrow") == """
    The worst time for Mira to begin 4 days of wealth is 10 Frostwake 1000.
      It scores 5, and meets every condition: starting tomorrow.
      Day                Mira
      10 Frostwake 1000  good +
      11 Frostwake 1000  mixed -
      12 Frostwake 1000  good
      13 Frostwake 1000  good +
      A + promises well for wealth, and a - warns of it.

    """
  expect tell(edit book, "forecast Mira 1000-1-11") == """
    Mira, 11 Frostwake 1000: a mixed day.
      Travel: A wrong turning leads to the right door.
        (Morune at 10° is conjunct birth Ishoth at 10°)
      Wealth: Lend nothing that you hope to see again.
        (Thesoth at 27° is square birth Quilira at 119°)
      Secrets: A lock has been left unturned.
        (Quilira at 47° is sextile birth Kesai at 103°)

    """
}

test "an old book's bodies can be renamed, and keep their lessons and their marks" {
  var book = learned_book()
  line = "worst 4 days of wealth for Mira when starting tomorrow"
  stretch = tell(edit book, line)
  history = tell(edit book, "history")

  // Two of them trade names.
  _ = tell(edit book, "rename Falai to Spare\nrename Thesoth to Falai\nrename Spare to Thesoth")
  book = json.decode_saved<Book>(json.encode(book))
  expect tell(edit book, "lessons").lines()[1..] == ["  2  Thesoth's trines"]
  expect tell(edit book, line) == stretch
  expect as_written(tell(edit book, "history")) == history
  expect tell(edit book, "history").contains("""
        (Orrira at 19° is sextile birth Orrira at 78°)
      Thesoth, the dark moon, is now called Falai.
      Falai, the Bride, is now called Thesoth.
    I foretold Mira a mixed day, and it was good.
    """)
}
