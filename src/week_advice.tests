import ./drawn { Example, when }
import ./helpers { example_book, new_book, session, tell }
import ./printed { looks_like, unwrapped }

test "a dangerous week has four bad days, and meets the conditions throughout" {
  var book = example_book()
  example = each(Example.not_month, :after, :before, :direct, :retrograde, :phase)
  reply = tell(edit book, "danger Mira {when([example])}")
  week = List.filled_by(7, index => book.advice[0].day + index)
  expect reply.contains("begins on {book.show(week[0])}")
  expect week.all(day => example.looks_met(book, day))
  expect week.count(day => looks_like(book, day, "Mira", "bad")) >= 4
  expect tell(edit book, "history") == reply
}

test "a warning comes with the forecasts of its 7 days, and counts the bad ones among them" {
  var book = example_book()
  name = each("Mira", "Tobin", "Pip")
  parts = tell(edit book, "danger {name}").split_text("\n\n").map(part => "{part}")
  start = book.advice[0].day
  expect parts.size == 8
  for later, part in parts[1..] {
    expect part.starts_with("{name}, {book.show(start + later)}: a ")
  }

  bad = parts.count(part => part.contains(": a bad day.\n"))
  expect unwrapped(parts[0])
    == "The most dangerous week for {name} begins on {book.show(start)}. {bad} of its 7 days are "
      + "bad. Settle your affairs."
}

test "a warning lists its conditions, and is followed by each day's forecast" {
  var book = new_book(7)
  expect session(edit book, """
    born Tobin 971-11-2
    danger Tobin when not in Nightmarch and Orrara direct
    """)
    == """
      Entered: Tobin, born 2 Mistmarch 971 under the Salt Loom.

      The most dangerous week for Tobin begins on 13 Bloomwake 1000.
        4 of its 7 days are bad. Settle your affairs.
        Each day meets every condition: not in Nightmarch, Orrara direct.

      Tobin, 13 Bloomwake 1000: a bad day.
        Wealth: Someone is adding up what you owe.
          (Druara at 128° is opposite birth Orrara at 308°)
        Health: Tonight you will sleep like a stone in a pond.
          (Haliel at 291° is trine birth Ulmoth at 47°)
        Secrets: Leave the box shut.
          (Eskai at 161° is square birth Falion at 69°)

      Tobin, 14 Bloomwake 1000: a mixed day.
        Travel: There will be one bed left at the inn.
          (Haliel at 302° is conjunct birth Haliel at 302°)
        Wealth: Wear your purse inside your shirt.
          (Druara at 128° is opposite birth Orrara at 308°)
        Secrets: What everyone knows is wrong.
          (Eskai at 161° is square birth Falion at 69°)

      Tobin, 15 Bloomwake 1000: a mixed day.
        Travel: A pass that was closed is open.
          (Haliel at 313° is conjunct birth Druara at 315°)
        Wealth: A partner's sums deserve a second look.
          (Druara at 128° is opposite birth Orrara at 308°)
        Secrets: A name that you buried will be spoken aloud.
          (Eskai at 161° is square birth Falion at 69°)

      Tobin, 16 Bloomwake 1000: a bad day.
        Travel: Distrust bridges, and those who recommend them.
          (Ishara at 135° is opposite birth Druara at 315°)
        Love: Someone has been rehearsing what to say to you. Let them finish.
          (Haliel at 324° is sextile birth Quileth at 261°)
        Wealth: Bite every coin.
          (Druara at 127° is opposite birth Orrara at 308°)

      Tobin, 17 Bloomwake 1000: a bad day.
        Travel: The shortcut is known to others.
          (Ishara at 136° is opposite birth Druara at 315°)
        Secrets: A seal has been lifted and pressed down again.
          (Haliel at 336° is square birth Falion at 69°)
        Wealth: A bargain has a second page.
          (Druara at 127° is opposite birth Orrara at 308°)

      Tobin, 18 Bloomwake 1000: a mixed day.
        Health: The bitter remedy works.
          (Haliel at 347° is sextile birth Ulmoth at 47°)
        Wealth: Lend nothing that you hope to see again.
          (Druara at 127° is opposite birth Orrara at 308°)
        Travel: Something with hooves has plans of its own.
          (Ishara at 137° is opposite birth Druara at 315°)

      Tobin, 19 Bloomwake 1000: a bad day.
        Health: You are more tired than you are brave.
          (Ishara at 138° is square birth Ulmoth at 47°)
        Wealth: The dice know your name, and dislike it.
          (Druara at 127° is opposite birth Orrara at 308°)
        Secrets: The one who agrees with you is taking notes.
          (Eskai at 160° is square birth Falion at 69°)

      """
}

test "a week that she picked for sparing a friend still does, whatever she learns" {
  var book = example_book()
  _ = tell(edit book, "danger Tobin when not bad for Pip")
  _ = tell(edit book, "forecast Tobin\nhappened Tobin bad\nnext\n".repeat(10))
  expect not week_from(book.advice[0].day).any(day => looks_like(book, day, "Pip", "bad"))
}
