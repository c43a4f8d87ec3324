#!/bin/sh
# A hundred characters get a forecast each day for two months, and every one is still there.
set -eu

{
  for n in $(seq 100); do echo "born Guard$n $((880 + n))-$((n % 12 + 1))-$((n % 30 + 1))"; done
  for n in $(seq 60); do printf 'forecast\nhappened Guard%s bad\nnext\n' "$n"; done
} | "$PROGRAM" --seed 3 > session

echo history | "$PROGRAM" > history
test "$(grep -c '^Guard.* day\.$' history)" = 6000
test "$(grep -c '^I foretold' history)" = 60

echo 'danger Guard1' | "$PROGRAM" > week
grep -q '^The most dangerous week' week
