#!/bin/sh
# Runs the built program, $PROGRAM, on large scenarios. It runs in an empty folder.
set -eu

echo "50 lifters take 6 attempts each."
awk 'BEGIN {
  print "set attempts 6"
  for (n = 0; n < 50; n++) {
    name = sprintf("abcdefghijklmn%c%c", 97 + int(n / 26), 97 + n % 26)
    print "lifter", name, 500
    for (i = 0; i < 6; i++) print "bar", name, 0, "up\nverdict", name, 0, "good"
  }
}' > s.txt
"$PROGRAM" s.txt > out
[ "$(grep -c '^good ' out)" = 300 ]
[ "$(grep -c '^call [a-z]* 6 505 short$' out)" = 50 ]
[ "$(grep -c '^good [a-z]* 6 505$' out)" = 50 ]
[ "$(grep -c '^result [a-z]* 505$' out)" = 50 ]

# Bob's coach asks a million times, which fills the pipe long before anything reads it. If that held
# up the session, Ann's change would be late, or her verdict call would be made after Cat's change.
echo "Neither a flood from one coach nor a slow reader holds up the session."
awk 'BEGIN {
  print "set short 2500\nset final 1000\nset attempts 1"
  print "lifter ann 100\nlifter bob 110\nlifter cat 120"
  print "coach ann 500 change 101\nbar ann 1000 up\nverdict ann 500 good"
  print "coach cat 2500 change 105\nbar bob 2000 up\nverdict bob 0 bad"
  print "bar cat 0 up\nverdict cat 0 good"
  for (i = 0; i < 1000000; i++) print "coach bob 0 change 110"
}' > s.txt
"$PROGRAM" s.txt | { sleep 4; cat; } > out
[ "$(grep -c '^change bob 110 ' out)" -gt 5000 ]
grep -v '^change bob 110 ' out > rest
printf '%s\n' 'call ann 1 100 short' 'change ann 101 ok' 'good ann 1 101' 'call bob 1 110 short' \
  'change cat 105 low' 'bad bob 1 110' 'call cat 1 120 short' 'good cat 1 120' \
  'result ann 101' 'result bob -' 'result cat 120' | diff - rest

# The clock stands and goes on up to half a million times. Bob's change at 1.5 s still has to be heard
# before Ann's clock has run its 2 s, and the session still has to end.
echo "A flood from the jury holds up neither a coach nor the clock."
awk 'BEGIN {
  print "set short 2000\nset final 1000\nset attempts 1\nset loading 5000"
  print "lifter ann 100\nlifter bob 110\ncoach bob 1500 change 111"
  print "load ann 0 ready\nload bob 0 fail\nload bob 0 fail\nload bob 0 fail"
  for (i = 0; i < 500000; i++) print "jury 0 halt\njury 0 resume"
}' > s.txt
code=0
"$PROGRAM" s.txt > out 2> err || code=$?
[ "$code" = 4 ]
[ "$(grep -c '^clock ann runs ' out)" -gt 5000 ]
grep -Ev '^(halted|resumed|clock )' out > rest
printf '%s\n' 'call ann 1 100 short' 'loading 100' 'loaded 100' 'change bob 111 ok' \
  'timeout ann 1 100' 'call bob 1 111 short' 'loading 111' 'retry bob load' 'retry bob load' \
  'lost platform' 'result ann -' 'result bob -' | diff - rest

# The jury says overturn a million times. Only the first after Ann's lift may do anything, and Bob's
# clock still has to run out between Cat's two changes.
echo "A flood of overturns strikes out one lift, and leaves the clock alone."
awk 'BEGIN {
  print "set short 2000\nset final 100\nset attempts 1"
  print "lifter ann 100\nlifter bob 110\nlifter cat 120\nbar ann 0 up\nverdict ann 0 good"
  print "coach cat 1000 change 121\ncoach cat 2000 change 122"
  for (i = 0; i < 1000000; i++) print "jury 0 overturn"
}' > s.txt
"$PROGRAM" s.txt > out
printf '%s\n' 'call ann 1 100 short' 'good ann 1 100' 'call bob 1 110 short' \
  'overturned ann 1 100' 'change cat 121 ok' 'timeout bob 1 110' 'call cat 1 121 short' \
  'change cat 122 ok' 'timeout cat 1 122' 'result ann -' 'result bob -' 'result cat -' | diff - out

# The jury halts over the last lift, and then says a million things that should do nothing. Its halt
# still has to end between Ann's two changes, so that only the first is heard.
echo "A flood from the jury neither strikes out a lift that it doesn't name nor delays the results."
awk 'BEGIN {
  print "set halt 2500\nset attempts 1\nlifter ann 100\nlifter bob 110"
  print "bar ann 0 up\nverdict ann 0 good\nbar bob 0 up\nverdict bob 1000 good"
  print "coach ann 2000 change 120\ncoach ann 2000 change 121\njury 500 halt\njury 1000 halt"
  for (i = 0; i < 500000; i++) print "jury 0 halt\njury 0 overturn ann 1"
}' > s.txt
"$PROGRAM" s.txt > out
printf '%s\n' 'call ann 1 100 short' 'good ann 1 100' 'call bob 1 110 short' halted \
  'good bob 1 110' 'change ann 120 done' resumed 'result ann 100' 'result bob 110' | diff - out
