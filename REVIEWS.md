# Reviews

## 2027-01-09, at 7bfc4ec
**No bug found.**

### What I tried
- The 16 examples and the 7 ticket cases, which all match exactly.
- 14,400 random steps under 120 skies, against a separate model of the rules: forecasts, misses,
  renamings and every kind of search and condition. The dates ran from near the calendar's start to
  near its end. Bodies traded names or took names such as "good", "dark" and "today", and people had
  names such as "Tit for Tat" and "The Moon". Every verdict, citation, blame and table agreed, and
  every day that she named met its conditions.
- The calendar's first and last days, half-written conditions, each refusal of `rename`, accented
  names, emoji, CR LF, bad UTF-8, a name of a million letters and a line of 5,000 conditions.
- A book that's empty, cut short, linked, or replaced or deleted during a session. Six sessions on
  one book at once, which lost nothing. Her output piped back in, which changed nothing.
- A book of 1,000 people and 60,000 forecasts, where a line about up to six people took 1 s at most.

### For the owner to decide
These follow NOTES.md or aren't ruled out, but could catch a user out. Each starts from a new book
with `--seed 7` and `born Mira 974-3-17`.

1. **A forecast that you've never seen can use a name that you've replaced.** Say `best 2 days of
   travel for Mira when starting tomorrow`, `rename moon to Lunara`, `next` and `forecast Mira`. She
   cites "Haliel at 257°", since the search wrote that forecast down without showing it. So after
   planning a 30-day voyage, you're translating "Haliel" for all of it. If you also say `rename sun
   to Haliel`, the citation looks false, since `sky` has Haliel at 1°. Should she use the present
   names when she first shows a forecast, or say what the old ones mean?
2. **A search fixes birthdays for good, without warning.** Say `born Pip 919-5-5` by mistake, and
   `best 3 days of love for Mira when not bad for Pip`. Now `born Pip 991-5-5` and `forget Pip` are
   both refused, though you've seen no forecast for Pip. A mistyped `happened` can't be taken back
   either, and nor can the weight that it raised.
3. **Renaming a body can change a temperament.** `chart Mira` says "Pride is forever tripping over a
   fear of want." After `rename Ishara to Zenith`, it says "A fear of want is forever tripping over
   pride." The ticket's third case requires this, but its text doesn't ask for it.
4. **A name that ends in a number can lose it to a mistyped date.** With `born Guard 974-3-17`
   entered, `born Guard 2 3 981` (meant for Guard 2, with the day left out) replaces Guard's
   birthday with 2 Seedwake 981. She does say "Corrected: Guard".
5. **`--seed` is checked only at the start.** Copy another world's book over the open one, and the
   session carries on under that sky without a word.
6. **Searches for a crowd slow down as the book grows.** For 1,000 people, a 30-day `best` took 7 s.
   A `worst` after it took 49 s, and a `lucky` after that 75 s. For 100 of them, `best` then took
   8 s. I don't count it as a bug, since no real party is that large.

## 2027-01-09, at 1227b09
**No bug found.** The code is the same as at the review above, so I looked where that one didn't.

### What I tried
- 20 books that were written by up to five earlier versions in turn. Each reads the same now, and
  has the same history after its bodies trade names. All 10,800 cells of their `best` tables agree
  with the words of her forecasts.
- Charts and matches under 500 skies, with twins and years up to the calendar's ends. All 76,000
  citations agree with `sky` and `world`, and no match's verdict depends on who is named first.
  Under 40 skies, a planet's degree went back only when she called it retrograde, over two years.
- 900 searches by `lucky`, `wedding` and `danger`, against a separate model, with lessons and kept
  forecasts between them. Each named the very day or week that ranks first.
- Ten campaigns of 720 reports each. Lessons left everyone at least 49 good days in the coming year.
- 150 sessions ended by a signal at a random moment, which lost no forecast that had been shown. A
  save that fails for lack of room leaves the book as it was, and a private book stays private.
- A real terminal, a program that waits for each reply, the largest and smallest seeds, odd paths,
  a file that isn't a book, and names in other alphabets.
- A year of daily forecasts for 100 people, which took 15 s. A search of that book took 0.2 s.

### For the owner to decide
These are in addition to the six above. Each starts from a new book with `--seed 7` and `born Mira
974-3-17`.

1. **A lesson can move a wedding, and she doesn't say so.** Say `born Tobin 971-11-2` and `wedding
   Mira and Tobin`, which gives 17 Mistmarch. After `forecast Mira` and `happened Mira good`, the
   same search gives 23 Mistmarch. Both days still meet every condition, but `history` calls each
   "the best wedding day", in order of those dates, and doesn't say which she named last.
2. **A mistyped book's name starts a new book, without a word.** Open campain.json for campaign.json
   with the same `--seed`, and the greeting names the same world, but she knows nobody. What you
   enter then goes in the wrong book. Should the greeting say that a book is new?
3. **A name that looks the same to you may not be the same to her.** Letter case follows Unicode's
   default rules, which don't fit Turkish: she doesn't know Işık as IŞIK, and `born İpek` and `born
   ipek` enter two people. D'Arcy and D’Arcy, with a curly apostrophe, differ too. But Weiß and Weiss
   are one person, so entering the second "corrects" the first.
4. **A small word before a date becomes part of the name.** `born Mira on 18 Seedwake 974` enters a
   second person, "Mira on", and leaves Mira's birthday as it was. Her reply is easy to misread:
   "Entered: Mira on, born 18 Seedwake 974".
