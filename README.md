# Attempt clock controller

Runs one lift of a weightlifting session for its timekeeper: it calls the lifters in order, runs the
attempt clock, and judges coaches' weight changes as they arrive. A scenario file plays the platform
and the coaches. SPEC.md has the format, the rules and the exit codes, and NOTES.md has what we
decided where it's silent.

    stet build
    cat > tmp/session.txt <<END
    set attempts 1
    lifter ann 100
    lifter bob 102
    coach ann 300 change 105
    bar ann 1000 up
    bar ann 300 up
    verdict ann 200 bad
    bar bob 300 up
    verdict bob 200 good
    END
    tmp/main tmp/session.txt

That prints each of these lines as it happens. Ctrl-C stops a session and prints the results so far.

    call ann 1 100 short
    change ann 105 ok
    displaced ann
    call bob 1 102 short
    good bob 1 102
    call ann 1 105 short
    bad ann 1 105
    result ann -
    result bob 102

To use real devices, provide the port in src/outside.stet in place of src/playback.stet.

## What's proved
- The spec's P1 to P4: the functions that judge a change, pick the next lifter, choose the clock's
  length and apply a change do what it says, for every input.
- Whatever events a session hears, in whatever order:
  - The called weight never falls, and nobody is called without an attempt left.
  - It doesn't count as finished until everybody has had exactly their attempts.
  - No change takes the platform from another lifter, restarts a running clock or uses an attempt.
  - A failed call to the platform uses no attempt, and a failed bar call doesn't move the clock.
  - Only a good lift changes a lifter's best weight.

## What's only tested
- That the session gives those four functions the right facts, and prints the right lines. The whole
  program is compared with a plain model of the spec on random scenarios, in simulated time.
- All of the waiting: deadlines, cancels and signals, that a session does end, and that no coach
  delays the clock or another coach (P7). P5 and P6 are tested on the printed lines, with
  simultaneous events taken in many orders.
- Reading the scenario, and the messages and exit codes.
- On the built program, by the scripts in test/: real signals, a suspended process, 50 lifters with 6
  attempts each, and a million changes with a slow reader.

Indexes and arithmetic that the compiler can't prove safe are checked at run time.
