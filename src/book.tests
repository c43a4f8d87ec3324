import ./helpers { new_book, tell }

// A book that an earlier version saved, and what that version replied to each line after a "> ". On
// those dates, each body is at home, each planet is retrograde and both moons show every phase.
// Don't make these files again to get the test to pass: if it fails, old books have changed.
const old_book: [u8] = embed "golden/old_book.json"
const old_replies: [u8] = embed "golden/old_replies.txt"

test "an old book has the skies, the history and the lessons that it always had" {
  var book = json.decode_saved<Book>(old_book)
  exchanges = old_replies.utf8_lossy().split_text("> ").filter(each => not each.is_empty())
  expect exchanges.size == 12
  for exchange in exchanges {
    (line, reply) = exchange.cut('\n')
    expect tell(edit book, line) == reply
  }
}

// A saved book holds its orbits, but not the arithmetic. If this fails, old books' skies have
// moved.
test "the sky of a known date is as it always was" {
  var book = new_book(7)
  expect tell(edit book, "sky 974-3-17") == """
    The sky on 17 Seedwake 974:
      Ishara   the sun             76°  in the Laughing Key
      Haliel   the great moon     201°  in the Drowned Well    waxing
      Druara   the Wrecker         58°  in the Laughing Key
      Eskai    the Butcher         28°  in the Silver Bell
      Orrara   the Tax Collector  162°  in the Sleeping Anvil
      Quileth  the Bride           29°  in the Silver Bell
      Ulmoth   the Gravedigger    123°  in the Iron Mask
      Falion   the Whisperer      102°  in the Crooked Moth

    """
}
