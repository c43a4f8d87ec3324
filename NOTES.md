# Notes

## Open questions about the spec
None.

## Rules that must always hold
1. A given date always has the same sky.
2. Every planet or angle that she cites is really there.
3. A day or a stretch that she names is in the coming year, and meets every condition that I asked
   for. If there is one, she finds one. When she names a stretch, none that meets them scores
   higher, or for `worst`, lower. A day, a week or a stretch that she has named goes on meeting
   every condition, whatever I tell her afterward.
4. A forecast or a recommendation that I've been shown is kept word for word, however she later
   explains it, and whatever I rename.
5. What she blames for a miss was in that day's sky, wasn't in her forecast, and points the way
   that things went. From then on it weighs more, and nothing else has changed weight.
6. She admits that nothing she left out accounts for a miss just when that's true: her forecast
   cites every omen that points the way that things went. Then she changes no weight.
7. A birthday can be corrected, or a character forgotten, until her first forecast for them. After
   that, no command changes their name or birthday, or removes them. No birthday is replaced without
   her telling me what it was, with the name as it was spelled before, even if nothing changed.
8. Every verdict and mark in the table of a `best` or `worst` stretch agrees with the forecast that
   she gives for that person and day, whenever I ask for it and whatever she has learned.
9. Under any name, a body has the same orbit, title and home, and the weights that she has learned
   for it.
10. A word in a condition never stands for two bodies.
11. Every body that a forecast cites is under its present name, or she says what it's called now.
12. Renaming never changes a temperament. A chart reads as it would if nothing had ever been
    renamed, but for the bodies' names.

## Other rules that a user would notice
- Each world has its own names for the months.
- An angle's 5° are counted between the whole degrees that she prints.
- A moon is new within 15° of the sun, and full from 165° to 195° ahead of it. It's waxing from 16°
  to 164° ahead, and waning from 196° to 344°. These too are the whole degrees that she prints.
- A forecast goes by the three most forceful omens that differ in body and topic. The day is good or
  bad if one side has more than twice the force of the other, and otherwise mixed.
- Weights are shared by all of a book's characters. They affect forecasts and searches, and not
  temperaments or matches.
- A day is forecast once for each person, and may be in the past. Later searches go by that
  forecast's verdict and marks, whatever she has learned since.
- A week is any 7 days in a row. A week or a stretch lies wholly in the coming year.
- She can't read "not starting ..." or "starting not DATE".
- When no stretch fits, she counts the days of the coming year that meet each condition, whether or
  not it begins with "starting".
- `best` and `worst` refuse a line whose words up to "for" are wrong, before anything else in it.
  Otherwise they refuse what `lucky` does, in its words.
- A recommendation or a warning prints its daily forecasts, including those of someone who is named
  only in a condition. A stretch scores and shows only the party.
- A stretch is in each party member's history, at its first day.
- The same recommendation, given twice word for word, is kept once.
- When a day went as she forecast, she takes the credit and changes no weight.
- Among the omens that she may blame for a miss, she takes a kind that she didn't go by first. Then
  she picks by the topic named, and then by force.
- A planet's being retrograde and its being at home are two influences with one citation. If a
  forecast has that citation, she blames neither for its miss.
- A condition can name a body by the title that `sky` prints, with or without "the", in any letter
  case. "moon" alone is the great moon. She lists each condition as it was typed.
- `rename BODY to NAME` splits at the first "to", and takes a body as a condition does. From then on
  she spells the name as it was typed. Conditions and `rename` take it in any letter case, and
  `rename` no longer takes the old one.
- A body's new name is one word of 1 to 20 letters, from A to Z. It can't be a word that a condition
  would read as another body of this sky, or after, and, before, for, in, is, not, starting, the, to
  or when. A name that another body has given up is free.
- `rename` refuses a missing part first, then an unknown body, then a name's form, and then a name
  that's taken.
- A kept forecast's citations go on meaning the bodies that had those names when it was written.
- Wherever she prints a forecast, each body that it cites gets one line after it if its name now
  differs from the name there, even just in letter case. The lines are indented two spaces, in the
  order of `world`, and come before any account of that day. They aren't saved.
- A birth chart reads each angle from the body whose name sorted first when the sky was made.
- A condition that she can't read, such as one with a title that this sky lacks, refuses the whole
  search.
- She makes no forecast for a day before a birthday.
- She refuses a search for someone born after today even if they're only in a condition with "not".
  She names the first such person on the line.
- A person's name can't end in a date, or hold a comma, a colon, "and" or "when".
- Years run from -999,999,999 to 999,999,999, with a year 0.
- Any line that she can read whose first word is quit or exit, in any letter case, ends the session.
- A line that she refuses gets a reply, and the session goes on. A book that can't be read or saved,
  or a `--seed` that isn't the book's, ends the program with exit code 1.
