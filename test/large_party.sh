#!/bin/sh
# A hundred characters plan the longest stretch twice, and every forecast of it is kept.
set -eu

party=$(seq -f 'Guard%g' -s ' and ' 100)
{
  for n in $(seq 100); do echo "born Guard$n $((880 + n))-$((n % 12 + 1))-$((n % 30 + 1))"; done
  echo "best 30 days of travel for $party when starting moon full"
} | "$PROGRAM" --seed 3 > session
test "$(grep -cE '^  [0-9]+ [A-Za-z]+ 100[01]( +(good|mixed|bad)( [+-])?){100}$' session)" = 30

# Her forecasts are kept now, and she reads the same answer from them.
echo "best 30 days of travel for $party when starting moon full" | "$PROGRAM" > again
sed -n '/^The best time/,$p' session > first
sed -n '/^The best time/,$p' again | diff first -

echo history | "$PROGRAM" > history
test "$(grep -c '^Guard.* day\.$' history)" = 3000
test "$(grep -c '^The best time' history)" = 1

# Every body gets the longest name, and she still reads the same answer from what she kept.
echo world | "$PROGRAM" | awk '/ rules /{ print "rename", $1, "to", substr($1 "xxxxxxxxxxxxxxxxxxxx", 1, 20) }' > renamings
test "$("$PROGRAM" < renamings | grep -c 'is now called')" = "$(grep -c . renamings)"
echo "best 30 days of travel for $party when starting moon full" | "$PROGRAM" > renamed
sed -n '/^The best time/,$p' renamed | diff first -

# The history is the same but for the new names, which follow every forecast that cites a body.
echo history | "$PROGRAM" > reread
grep -v ', is now called ' reread | diff history -
test "$(grep -A1 '^    (' reread | grep -c ', is now called ')" = "$(grep -A1 '^Guard.* day\.$' history | grep -c '^  [A-Za-z]*: ')"
