# Attempt clock controller

Runs one lift of a weightlifting session for its timekeeper: it calls the lifters in order, runs the
attempt clock, and judges coaches' weight changes as they arrive. The clock stands while the bar is
being loaded, if `set loading` turns that on, and while the jury halts the session. The jury can also
overturn a good lift, until the next attempt or the session ends. A scenario file plays the platform,
the loaders, the jury and the coaches. SPEC.md has the format, the rules and the exit codes, and
NOTES.md has what we decided where it's silent.

    stet build
    cat > tmp/session.txt <<END
    set attempts 1
    lifter ann 100
    lifter bob 102
    coach ann 300 change 105
    bar ann 1000 up
    bar ann 300 up
    verdict ann 200 bad
    bar bob 300 up
    verdict bob 200 good
    END
    tmp/main tmp/session.txt

That prints each of these lines as it happens. Ctrl-C stops a session and prints the results so far.

    call ann 1 100 short
    change ann 105 ok
    displaced ann
    call bob 1 102 short
    good bob 1 102
    call ann 1 105 short
    bad ann 1 105
    result ann -
    result bob 102

To use real devices, provide the port in src/outside.stet in place of src/playback.stet. After a
hold-up, answers are heard in the order that their calls return. Playback's calls are timers, which
return in the order that they fell due, and a provider for devices would have to see to that itself.

## What's proved
- The spec's P1 to P4: the functions that judge a change, pick the next lifter, choose the clock's
  length and apply a change do what it says, for every input.
- Whatever events a session hears, in whatever order and at whatever times:
  - Each new calling is of R1's first lifter, and starts with exactly the short or long clock that
    R2 gives them, standing or running. The called weight never falls.
  - Until the bar is up, the clock stands exactly when the bar lacks the called weight or a halt is
    in force, unless it had already run out when the halt was heard. Standing and going on neither
    add time nor take any, and no attempt is used while it stands (P8).
  - The session only awaits a bar, or takes one as up, when it holds the called weight and no halt
    is in force (P9).
  - With loading on, a load is awaited exactly when a calling or a change needs a weight that the
    bar doesn't hold, and each load call gets its whole time.
  - A halt gets its limit as it begins, and nothing puts that off. The jury changes no load or
    verdict call, and no record except by an overturn. Nothing that a coach or the platform says
    begins or ends a halt.
  - A change takes effect exactly when R8 allows it, and sets only that lifter's weight and count. A
    refused change, or a coach's failure, leaves the session as it was.
  - A lifter is displaced exactly when their own accepted change leaves somebody else first. No
    change uses an attempt or alters the time left to a lifter who stays called, and only the called
    lifter's accepted change can stand the clock.
  - A failed load, bar or verdict call uses no attempt, and nor does a load or verdict call that
    runs out of time. The third such failure in a calling loses the platform, and nothing else does.
    Before that, a failed call keeps the clock, and each verdict call gets its whole time.
  - A verdict or a timeout uses one of the called lifter's attempts, as R6 says, and changes nobody
    else's record. The session isn't finished until everybody has had exactly their attempts.
  - A good lift makes the called weight that lifter's best. Each lifter's best is always the heaviest
    of their good lifts that weren't overturned, or none (P11).
  - An overturn takes effect exactly when the latest attempt stands as good. It puts that lifter's
    best back, and their floor at the lift's weight. Their weight returns too, unless a change of
    theirs was accepted since or the current calling is heavier than the lift.
  - An overturn neither uses nor gives back an attempt or a change, and alters nobody else's record
    (P12). It leaves the calling, its weight, its clock and any halt as they were.
- However a session ends, its results are shown once, with each lifter's name and best, in the order
  that the session was given them.
- The file is only read while signals are being caught, and a session only starts if the last look
  for one found none. Which signals are caught is only tested.
- No scenario file makes the parser panic. One that's accepted has 1 to 50 lifters, and time
  settings that are within their limits and in relation.

The session's proofs start where it's told of an event and its time, and stop at its state, or at
the result lines that it hands over for writing.

## What's only tested
- That the session is told of the right events, in the right order and at the right times. That's
  all of the waiting: deadlines, cancels and signals, that a clock times out as soon as it has run
  its length (P8), that a halt ends at its limit and a session does end (P10), and that no silent or
  failing coach delays the clock or another coach (P7).
- The text of every line but the results, including which refusal a change gets, and that the lines
  reach standard output.
- For both of those, the whole program is compared with a plain model of the spec on random
  scenarios, in simulated time, also with a hold-up and a signal at random moments. P5 and P6 are
  tested on the printed lines, and P8 to P10 with a stopwatch, with simultaneous events taken in
  many orders.
- That every call and deadline takes just its time, on a simulated timer that's late as Linux's is.
- Which scenarios are accepted and what's read from them, that the lifters reach the session in file
  order, and the messages and exit codes.
- What's printed after a signal that comes before the first call, including the results.
- On the built program, by the scripts in test/: real signals, a suspended process, a failed write,
  a scenario in a pipe, 50 lifters with 6 attempts each, a million changes with a slow reader, and
  a million halts and resumes, or overturns, from the jury.
  slow/long_waits.sh tries long real waits, and is run by hand.

## What's checked at run time
The program panics if a session is told of anything after it has ended, or of an answer to a load,
bar or verdict call that it isn't awaiting. It also checks any indexes and arithmetic that the
compiler can't prove safe.
