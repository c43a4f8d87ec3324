import ./calendar { Day }
import ./drawn { Attempt }
import ./helpers { new_book, session, tell, typed }
import ./printed { unwrapped }

test "a new name neither turns an angle around nor makes her read another" {
  var book = new_book(7)
  expect session(edit book, """
    born Mira 974-3-17
    born Kes 975-3-8
    rename moon to Lunara
    rename Orrara to Aster
    chart Mira
    chart Kes
    """)
    == """
      Entered: Mira, born 17 Seedwake 974 under the Laughing Key.

      Entered: Kes, born 8 Seedwake 975 under the Laughing Key.

      Haliel, the great moon, is now called Lunara.

      Orrara, the Tax Collector, is now called Aster.

      The birth chart of Mira, 17 Seedwake 974:
        Ishara   the sun             76°  in the Laughing Key
        Lunara   the great moon     201°  in the Drowned Well    waxing
        Druara   the Wrecker         58°  in the Laughing Key
        Eskai    the Butcher         28°  in the Silver Bell
        Aster    the Tax Collector  162°  in the Sleeping Anvil
        Quileth  the Bride           29°  in the Silver Bell
        Ulmoth   the Gravedigger    123°  in the Iron Mask
        Falion   the Whisperer      102°  in the Crooked Moth
      Temperament:
        Mira is ingenious, but no respecter of locks.
          (Ishara at 76° is in the Laughing Key)
        In private, Mira longs to be asked the right question.
          (Lunara at 201° is in the Drowned Well)
        This is someone who lives on talk, news and open doors.
          (in gale constellations: Ishara, Druara, Eskai, Quileth, Ulmoth)
        Suspicion finds a quiet ally in a fear of want.
          (Falion at 102° is sextile Aster at 162°)
        A hot temper and tenderness are one and the same feeling.
          (Eskai at 28° is conjunct Quileth at 29°)
        Pride is forever tripping over a fear of want.
          (Ishara at 76° is square Aster at 162°)

      The birth chart of Kes, 8 Seedwake 975:
        Ishara   the sun             67°  in the Laughing Key
        Lunara   the great moon     189°  in the Drowned Well    waxing
        Druara   the Wrecker         63°  in the Laughing Key    retrograde
        Eskai    the Butcher        112°  in the Crooked Moth
        Aster    the Tax Collector  300°  in the Salt Loom       retrograde
        Quileth  the Bride           69°  in the Laughing Key
        Ulmoth   the Gravedigger    153°  in the Sleeping Anvil
        Falion   the Whisperer      115°  in the Iron Mask
      Temperament:
        Kes is ingenious, but no respecter of locks.
          (Ishara at 67° is in the Laughing Key)
        In private, Kes longs to be asked the right question.
          (Lunara at 189° is in the Drowned Well)
        This is someone who lives on talk, news and open doors.
          (in gale constellations: Ishara, Druara, Quileth, Falion)
        Homesickness comes easily, and brings tenderness with it.
          (Lunara at 189° is trine Quileth at 69°)
        Recklessness is forever tripping over melancholy.
          (Druara at 63° is square Ulmoth at 153°)
        Pride and tenderness are one and the same feeling.
          (Ishara at 67° is conjunct Quileth at 69°)
        What Kes hides best is recklessness.
          (Druara at 63° is retrograde in the Laughing Key)

      """
}

test "after any renamings, charts and matches read as they did, but for the bodies' names" (
  seed: Int,
  mira: Day,
  tobin: Day,
  attempts: [Attempt; 12],
) {
  var book = new_book(seed)
  _ = tell(edit book, "born Mira {typed(mira)}\nborn Tobin {typed(tobin)}")
  lines = "chart Mira\nchart Tobin\nmatch Mira and Tobin"
  var template = unwrapped(session(edit book, lines))
  for index, body in book.sky.bodies { template = template.replace(body.first_name, "<{index}>") }

  for attempt in attempts {
    _ = attempt.make(edit book)
    var expected = copy template
    for index, body in book.sky.bodies {
      expected = expected.replace("<{index}>", book.body_names.of(body.first_name))
    }

    expect unwrapped(session(edit book, lines)) == expected
  }
}
