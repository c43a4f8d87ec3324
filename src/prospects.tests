import ./book { Account }
import ./helpers { new_book, tell, typed }
import ./omens { Influence, Manner }
import ./printed { as_printed }

test "a prospect is what the forecast says, before it's made and whatever she learns after" (
  seed: Int,
  birthday: i16,
  outcomes: [Luck; 12],
) {
  var book = new_book(seed), texts = List<Text>()
  _ = tell(edit book, "born Mira {typed(birthday)}")
  (mira, start) = (book.characters[0], book.today)
  for outcome in outcomes {
    foreseen = Topic.all.map(topic => prospect(book, mira, book.today, topic))
    text = tell(edit book, "forecast Mira")
    expect foreseen == Topic.all.map(topic => as_printed(text, topic))
    texts.push(text)
    _ = tell(edit book, "happened Mira {outcome}\nnext")
  }

  for later, text in texts {
    for topic in Topic.all {
      expect prospect(book, mira, start + later, topic) == as_printed(text, topic)
    }
  }
}

test "a planet that's retrograde and at home is marked for the one that she went by" {
  var book = new_book(7)
  _ = tell(edit book, "born Mira 974-3-17")
  planet =
    book.sky.bodies.first_where(body => body.first_name == "Druara") else panic("it's in this sky")
  day = List.filled_by(3600, later => book.today + later).first_where(day => {
    position = book.sky.position(planet, day)
    position.is_retrograde and position.is_at_home()
  }) else panic("it should be both on some day")

  (manner, mark) = each((Manner.retrograde, Mark.ill), (Manner.at_home, Mark.fair))
  blamed = Influence { body: planet.first_name, manner }
  for _ in 0..5 {
    book.keep_account(Account { name: "Mira", day: 0, blamed, text: "" })
  }

  text = tell(edit book, "forecast Mira {typed(day)}")
  expect text.contains("is retrograde in the") and as_printed(text, :travel).mark == mark
  expect prospect(book, book.characters[0], day, :travel).mark == mark
}
