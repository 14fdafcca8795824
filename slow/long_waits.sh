#!/bin/sh
# Runs the built program, $PROGRAM, on long real waits. It takes 100 s:
#
#     stet build && PROGRAM=tmp/main slow/long_waits.sh
set -eu

folder=$(mktemp -d)
trap 'rm -r "$folder"' EXIT

# Ann's fifth change is due at 100 s, and her bar goes up 200 ms later. Under nice, Linux lets a wait
# run over five times as much, so waits of 20 s show what otherwise takes waits of 100 s.
echo "A change that ends a series of long calls still comes before the bar (R13)."
printf '%s\n' 'set short 600000' 'set long 600000' 'set attempts 1' 'lifter ann 100' \
  'coach ann 20000 change 100' 'coach ann 20000 change 100' 'coach ann 20000 change 100' \
  'coach ann 20000 change 100' 'coach ann 20000 change 105' \
  'bar ann 100200 up' 'verdict ann 300 good' > "$folder/s.txt"
nice "$PROGRAM" "$folder/s.txt" > "$folder/out"
printf '%s\n' 'call ann 1 100 short' 'change ann 100 same' 'change ann 100 same' \
  'change ann 100 same' 'change ann 100 same' 'change ann 105 ok' 'good ann 1 105' \
  'result ann 105' | diff - "$folder/out"
