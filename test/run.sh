#!/bin/sh
# Plays a story through the built program, $PROGRAM, over several sessions.
set -eu

"$PROGRAM" --seed 7 > first 2>&1 <<'END'
born Mira 974-3-17
born Tobin 971-11-2
forecast Mira
END
test "$(head -n 1 first)" = 'Starting a new book: horoscopes.json'
grep -A6 '^Mira, 1 Frostwane 1000: a mixed day' first > forecast

"$PROGRAM" > second <<'END'
happened Mira bad travel: the ferry sank
wedding Mira and Tobin when moon waxing, not in Frostwane
END
grep -q 'Orrara at 204° is conjunct birth Haliel at 201°' second
grep -q '^The best wedding day for Mira and Tobin' second

echo 'history Mira' | "$PROGRAM" | grep -A6 '^Mira, 1 Frostwane 1000' | diff forecast -
