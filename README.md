# Attempt clock controller

Runs one lift of a weightlifting session for its timekeeper: it calls the lifters in order, runs the
attempt clock, and judges coaches' weight changes as they arrive. The clock stands while the bar is
being loaded, if `set loading` turns that on, and while the jury halts the session. The jury can also
overturn a good lift, until the next attempt or the session ends. A scenario file plays the platform,
the loaders, the jury and the coaches. SPEC.md has the format, the rules and the exit codes, and
NOTES.md has what we decided where it's silent.

    stet build
    cat > tmp/session.txt <<END
    set attempts 1
    lifter ann 100
    lifter bob 102
    coach ann 300 change 105
    bar ann 1000 up
    bar ann 300 up
    verdict ann 200 bad
    bar bob 300 up
    verdict bob 200 good
    END
    tmp/main tmp/session.txt

That prints each of these lines as it happens.

    call ann 1 100 short
    change ann 105 ok
    displaced ann
    call bob 1 102 short
    good bob 1 102
    call ann 1 105 short
    bad ann 1 105
    result ann -
    result bob 102

A plain `overturn` strikes out whichever attempt ended last, and a verdict can come during a halt. So
it's safer to name the lift, as in `jury 600 overturn ann 1`, which does nothing unless that attempt
is the latest. Neither form reaches an earlier attempt. If the session's last lift is judged good
during a halt, the results wait until that halt ends.

Ctrl-C, a termination or a hang-up, as from closing the terminal, stops a session and prints the
results so far. Under `nohup`, a hang-up is ignored.

Take care with these during a session:
- Suspending the program, as with Ctrl-Z, doesn't stand the clock. A lifter can lose an attempt or a
  change by it.
- Nor does stalled output, as with Ctrl-S or a slow reader. Lifters are called, and can time out,
  unseen.
- Ctrl-C also ends a pipeline's reader, which loses the results. So keep a log with
  `tmp/main tmp/session.txt | tee -i log`. Only output that goes straight to a file outlives a
  closed terminal.

To use real devices, provide the port in src/outside.stet in place of src/playback.stet. After a
hold-up, answers are heard in the order that their calls return. Playback's calls are timers, which
return in the order that they fell due, and a provider for devices would have to see to that itself.

## What's proved
Numbers such as R1 and P1 are SPEC.md's rules and promises. A calling is one lifter's turn, from their
`call` line until the attempt ends or they're displaced.

The rules for judging a change, picking the next lifter, choosing the clock's length and applying a
change are proved for every input (P1 to P4).

The next four lists are proved of the record that a session keeps, whatever the order and times of the
events that it's told of. Making the calls, timing them and printing the lines are only tested.

Callings and attempts:
- Each calling is of the lifter who is first by R1, with the whole short or long clock that R2 gives
  them. The called weight never falls.
- A verdict or a timeout uses one of the called lifter's attempts, as R6 says, and changes nobody
  else's record. The session isn't finished until everybody has had exactly their attempts.
- A failed load, bar or verdict call uses no attempt. A load or verdict call that runs out of time
  counts as failed. The third failure in a calling loses the platform, and nothing else does.
- A retry leaves the lifter's clock as it was. Each load or verdict call gets its whole time.

Loading and halts:
- Until the bar is up, the clock stands exactly when the bar isn't loaded or a halt is in force. But
  a halt doesn't stand a clock that has already run out.
- A clock neither gains nor loses time by standing, and no attempt is used while it stands (part of
  P8).
- The session only waits for the bar to go up when it's loaded and no halt is in force (P9). That no
  `up` is taken at any other time is checked on every call.
- With loading on, a calling waits for a load exactly when the bar doesn't hold the called weight.
- A halt's time limit is set as it begins, and nothing extends it. Nothing that a coach, a loader or
  the platform says begins or ends a halt.
- The jury can't interrupt a load or a verdict, or change a lifter's record except by an overturn.

Weight changes:
- A change takes effect exactly when R8 allows it, and sets only that lifter's weight and count of
  changes. A refused change, or a coach's failure, leaves the session as it was.
- The called lifter is displaced exactly when their own accepted change leaves somebody else first.
- No change uses an attempt, or alters the time left to a lifter who stays called. The only change
  that can stand the clock is an accepted one of the called lifter's.

Good lifts and overturns:
- A good lift makes the called weight that lifter's best. Each lifter's best is always the heaviest
  of their good lifts that weren't overturned, or none (P11).
- Until the session ends, an overturn takes effect exactly when the attempt that ended last still
  counts as good, and the overturn names no other. One that names an attempt leaves every other good
  lift standing (P13).
- A last attempt that's judged good during a halt leaves the session open, and the end of that halt
  finishes it (part of P14). Any other last attempt finishes it at once. A lost platform doesn't wait
  for a halt.
- An overturn puts the lifter's best back to what it was, and takes back the automatic 1 kg from
  their floor (R6). Their weight goes back too, unless a change of theirs was accepted since or the
  current calling is heavier than the lift.
- An overturn neither uses nor gives back an attempt or a change, and alters nobody else's record
  (P12). It leaves the calling, its weight, its clock and any halt as they were.

Three things are proved about the start and the end:
- No scenario file makes the parser panic. One that's accepted has 1 to 50 lifters, and time settings
  of 1 ms to 10 minutes, with `final` < `short` ≤ `long`.
- The program begins catching signals before it reads the file, and never lets go of them (part of
  P15). It checks for one before the session, and doesn't start if it finds one.
- When a session finishes, is stopped or loses its platform, one result line is queued for printing
  for each lifter, with their name and best, in order of start number. No results are promised if a
  write fails, or a signal other than an interrupt, a termination or a hang-up kills the program.

## What's only tested
- That the right calls are made, such as asking the loaders for the called weight, and that the
  session is told of the right events, in the right order and at the right times. That's all of the
  waiting:
  - deadlines, cancels and signals, including which signals are caught, and that a late one leaves
    the exit code alone (the rest of P15);
  - that a clock times out as soon as it has run its length, and no sooner (the rest of P8);
  - that a halt ends at its limit, and a session does end (P10 and the rest of P14);
  - that no silent or failing coach delays the clock or another coach (P7).
- The text of every line but the results, including which refusal a change gets, and that the lines
  reach standard output.
- For both of those, the whole program is compared with a plain model of the spec on random
  scenarios, in simulated time, also with a hold-up and a signal at random moments. P5 and P6 are
  tested on the printed lines, and P8 to P10 with a stopwatch, with simultaneous events taken in
  many orders.
- That every call and deadline takes just its time, on a simulated timer that's late as Linux's is.
- Which scenarios are accepted and what's read from them, that the lifters reach the session in file
  order, and the messages and exit codes.
- What's printed after a signal that comes before the first call, including the results.
- On the built program, by the scripts in test/: real signals, a closed terminal, `nohup`, a
  suspended process, a failed write, a scenario in a pipe, 50 lifters with 6 attempts each, a million
  changes with a slow reader, and a million halts and resumes, or overturns, from the jury.
  slow/long_waits.sh tries long real waits, and is run by hand. test/signals.py needs Python 3.

## What's checked at run time
The program panics if a session is told of anything after it has ended, or of an answer to a load,
bar or verdict call that it isn't awaiting. It also checks any indexes and arithmetic that the
compiler can't prove safe.
