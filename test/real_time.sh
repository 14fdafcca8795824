#!/bin/sh
# Runs the built program, $PROGRAM, on real timers and signals. It runs in an empty folder.
set -eu

# Starts the program on the scenario in s.txt, and waits for it to print the given line.
start_until() {
  : > out
  "$PROGRAM" s.txt > out 2> err &
  pid=$!
  tries=0
  until grep -qxF "$1" out; do
    tries=$((tries + 1))
    [ "$tries" -lt 500 ] || { kill -KILL "$pid"; echo "'$1' was never printed"; exit 1; }
    sleep 0.02
  done
}

# Waits for the program to end, and checks its exit code and then each line of its output.
expect_end() {
  code=0
  wait "$pid" || code=$?
  [ "$code" = "$1" ] || { echo "expected exit code $1, but got $code: $(cat err)"; exit 1; }
  shift
  printf '%s\n' "$@" | diff - out
}

echo "Lines are printed as they happen, and either signal stops the session."
printf '%s\n' 'lifter ann 100' 'bar ann 0 up' 'verdict ann 0 good' > s.txt
for signal in INT TERM; do
  start_until 'call ann 2 101 long'
  kill -"$signal" "$pid"
  expect_end 5 'call ann 1 100 short' 'good ann 1 100' 'call ann 2 101 long' stopped 'result ann 100'
  echo stopped | diff - err
done

echo "A signal stops the wait for a scenario that's still coming down a pipe."
mkfifo pipe
for signal in TERM INT; do
  "$PROGRAM" pipe > out 2> err &
  pid=$!
  exec 3> pipe  # This waits until the program has opened it.
  echo 'lifter ann 100' >&3
  kill -"$signal" "$pid"
  expect_end 5 stopped
  echo stopped | diff - err
  exec 3>&-
done

echo "A scenario that has all come down a pipe is run."
printf '%s\n' 'set attempts 1' 'lifter ann 100' 'bar ann 0 up' 'verdict ann 0 good' \
  | "$PROGRAM" /dev/stdin > out &
pid=$!
expect_end 0 'call ann 1 100 short' 'good ann 1 100' 'result ann 100'

echo "A bar call that's canceled at once has still used its entry."
printf '%s\n' 'set attempts 1' 'lifter ann 100' 'lifter bob 101' 'coach ann 0 change 102' \
  'bar ann 5000 fail' 'bar ann 0 up' 'verdict ann 0 good' 'bar bob 0 up' 'verdict bob 0 bad' > s.txt
start_until 'call ann 1 100 short'
expect_end 0 'call ann 1 100 short' 'change ann 102 ok' 'displaced ann' 'call bob 1 101 short' \
  'bad bob 1 101' 'call ann 1 102 short' 'good ann 1 102' 'result ann 102' 'result bob -'

echo "The clock stands for loading and for a halt, which ends by itself."
printf '%s\n' 'set short 1000' 'set final 400' 'set attempts 1' 'set loading 5000' 'set halt 1500' \
  'lifter ann 100' 'load ann 1200 ready' 'jury 600 halt' 'bar ann 300 up' 'verdict ann 0 good' > s.txt
start_until 'call ann 1 100 short'
expect_end 0 'call ann 1 100 short' 'loading 100' 'clock ann stands 1' halted 'loaded 100' resumed \
  'clock ann runs 1' 'good ann 1 100' 'result ann 100'

echo "If a line can't be written, the session ends at once and says so."
if [ -w /dev/full ]; then
  echo 'lifter ann 100' > s.txt
  code=0
  timeout 10 "$PROGRAM" s.txt > /dev/full 2> err || code=$?
  [ "$code" = 101 ]
  grep -q '^output was lost' err
fi

# Runs Ann's one attempt with the given scenario lines. It suspends the program just after her call,
# and returns 2.5 s later.
start_suspended() {
  printf '%s\n' 'set final 400' 'set attempts 1' 'lifter ann 100' "$@" > s.txt
  start_until 'call ann 1 100 short'
  kill -STOP "$pid"
  sleep 2.5
}

hold_up() {
  start_suspended "$@"
  kill -CONT "$pid"
}

echo "After a hold-up, whichever of the bar and the clock was due first still wins."
hold_up 'set short 2000' 'bar ann 1700 up' 'verdict ann 0 good'
expect_end 0 'call ann 1 100 short' 'good ann 1 100' 'result ann 100'
hold_up 'set short 2000' 'bar ann 2300 up' 'verdict ann 0 good'
expect_end 0 'call ann 1 100 short' 'timeout ann 1 100' 'result ann -'

echo "After a hold-up, a coach's answer keeps its place before the bar, and before the clock."
hold_up 'set short 5000' 'coach ann 500 change 105' 'bar ann 1500 up' 'verdict ann 200 good'
expect_end 0 'call ann 1 100 short' 'change ann 105 ok' 'good ann 1 105' 'result ann 105'
hold_up 'set short 2000' 'coach ann 500 change 105'
expect_end 0 'call ann 1 100 short' 'change ann 105 late' 'timeout ann 1 100' 'result ann -'

echo "After a hold-up, a halt neither lets the bar go up nor stands a clock that has run out."
hold_up 'set short 2000' 'jury 500 halt' 'bar ann 1000 up' 'coach ann 1500 change 105'
expect_end 0 'call ann 1 100 short' halted 'change ann 105 late' 'timeout ann 1 100' 'result ann -'

echo "A signal during a hold-up doesn't drop what had already come."
start_suspended 'lifter bob 110' 'bar ann 0 up' 'coach bob 500 change 111' 'verdict ann 1500 good'
kill -TERM "$pid"
kill -CONT "$pid"
expect_end 5 'call ann 1 100 short' 'change bob 111 ok' 'good ann 1 100' 'call bob 1 111 short' \
  stopped 'result ann 100' 'result bob -'
