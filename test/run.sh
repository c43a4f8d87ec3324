#!/bin/sh
# Runs the built program, $PROGRAM, in an empty folder.
set -eu

echo 'today 412-3-17' | "$PROGRAM" --seed 7 > out
echo 'sky' | "$PROGRAM" > out
grep -q 'The sky on 17 .* 412' out
