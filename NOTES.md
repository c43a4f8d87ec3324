# Notes

## Open questions about the spec
- **What if she was right?** The spec has her account for her *misses*. So when a day went as she
  forecast, she takes the credit and changes no weight.
- **What if nothing that she overlooked fits?** She may cite only what is really there. So on the
  rare day with no such influence, she admits it and changes no weight.
- **Whose calendar?** The spec gives none. Every world has 12 months of 30 days, with its own names
  for them.

## Rules that must always hold
1. A given date always has the same sky.
2. Every planet or angle that she cites is really there.
3. A day that she recommends is in the coming year, and meets every condition that I asked for. If
   there is such a day, she finds one.
4. A forecast that I've been shown is kept word for word, however she later explains it.
5. What she blames for a miss was in that day's sky, wasn't in her forecast, and points the way
   that things went. From then on it weighs more, and nothing else has changed weight.
