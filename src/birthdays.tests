import ./helpers { new_book, session }

test "an on before the date isn't part of the name" {
  var book = new_book(7)
  expect session(edit book, """
    born Mira on 17 Seedwake 974
    born Old Tobin ON 971-11-2
    born Pip on yesterday
    born on 974-3-17
    born Lady On on 980-6-9
    born Simon 980-6-9
    born Mira on 18 Seedwake 974
    people
    forecast Lady On tomorrow
    """)
    == """
      Entered: Mira, born 17 Seedwake 974 under the Laughing Key.

      Entered: Old Tobin, born 2 Mistmarch 971 under the Salt Loom.

      Entered: Pip, born 30 Nightmarch 999 under the Glass Crown.

      Who was born then? I need a name.

      Entered: Lady On, born 9 Brightfall 980 under the Sleeping Anvil.

      Entered: Simon, born 9 Brightfall 980 under the Sleeping Anvil.

      Corrected: Mira, born 18 Seedwake 974 under the Laughing Key.

        Old Tobin  born 2 Mistmarch 971
        Pip        born 30 Nightmarch 999
        Lady On    born 9 Brightfall 980
        Simon      born 9 Brightfall 980
        Mira       born 18 Seedwake 974

      Lady On, 2 Frostwane 1000: a good day.
        Battle: Help comes from the flank that you forgot.
          (Haliel at 257° is sextile birth Eskai at 198°)
        Travel: A wrong turning leads to the right door.
          (Ulmoth at 234° is sextile birth Druara at 175°)
        Health: The bitter remedy works.
          (Orrara at 204° is trine birth Ulmoth at 326°)

      """
}
