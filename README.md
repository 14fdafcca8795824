# Attempt clock controller

This program keeps time for one lift of a weightlifting session, either the snatch or the clean and
jerk. It calls the lifters in order, runs each one's attempt clock, and judges their coaches' weight
changes as they arrive. At the end it prints each lifter's best lift.

It isn't connected to real devices. Instead, a scenario file says what the platform, the loaders,
the jury and the coaches will do, and the session plays out in real time.

## Running a session
From the top of the project, build the program, write a scenario and run it.

    stet build
    cat > tmp/session.txt <<END
    set attempts 1
    lifter ann 100
    lifter bob 102
    coach ann 300 change 105
    bar ann 1000 up
    bar ann 300 up
    verdict ann 200 bad
    bar bob 300 up
    verdict bob 200 good
    END
    tmp/main tmp/session.txt

The first three lines give each lifter one attempt instead of the usual three, and say that Ann opens
at 100 kg and Bob at 102 kg. Each of the others is an answer that the program gets when it asks a
coach for a change, waits for the bar to go up, or asks the referees for a verdict. The number after
the name is how many milliseconds that answer takes, counted from when the program asks. So Ann's
coach asks for 105 kg after 300 ms, and Bob's lift is judged good 200 ms after his bar goes up.

A lifter's answers of each kind are used in order. Ann has two `bar` lines because she's called
twice, and the first is used up even though she never lifts that bar.

The session takes just over a second, and prints each of these lines as it happens.

    call ann 1 100 short
    change ann 105 ok
    displaced ann
    call bob 1 102 short
    good bob 1 102
    call ann 1 105 short
    bad ann 1 105
    result ann -
    result bob 102

- The `call` line says that Ann is called for attempt 1 at 100 kg, with the short clock of 60
  seconds. A lifter who is called twice in a row gets the long clock of 120 seconds.
- The `change` line says that her coach's request for 105 kg is accepted. A refused change has a
  reason, such as `late`, in place of `ok`.
- The lightest weight goes first, and that's now Bob's. So Ann is `displaced`, which means that she
  gives up her turn but keeps her attempt.
- The `good` and `bad` lines give the verdict on an attempt, with its number and its weight. If the
  clock runs out before the bar is up, the word is `timeout`.
- Each `result` line gives a lifter's heaviest good lift in kilograms, or `-` if they have none.

The program exits with 0 when a session runs to its end. SPEC.md has the other exit codes, the whole
scenario format and the rules, and NOTES.md has what we decided where SPEC.md is silent.

## Loading, halts and overturns
The clock stands, keeping the time that it has left, while the jury halts the session. A line such as
`jury 400 halt` begins a halt, which lasts until the jury resumes or the halt reaches its limit. That
limit is ten minutes, unless `set halt` gives another. If `set loading` turns loading on, the clock
also stands while the bar is being loaded.

The jury can overturn a good lift until the next attempt or the session ends. A plain `overturn`
strikes out whichever attempt ended last, and a verdict can come during a halt. So it's safer to name
the lift, as in `jury 600 overturn ann 1`, which does nothing unless Ann's first attempt is the
latest. Neither form reaches an earlier attempt.

If the session's last lift is judged good during a halt, the results wait until that halt ends. But
three failures of the loaders, the bar or the referees in one lifter's turn end the session at once,
even during a halt. The program then prints `lost platform` and the results so far.

## Stopping early, and what to take care with
Ctrl-C, a termination or a hang-up, as from closing the terminal, stops a session and prints the
results so far. Under `nohup`, a hang-up is ignored. Any other signal that kills the program loses
the results, and so does a failure to write them.

Take care with these during a session:
- Suspending the program, as with Ctrl-Z, doesn't stand the clock. A lifter can lose an attempt or a
  change by it.
- Stalled output, as with Ctrl-S or a slow reader, doesn't stand the clock either. Lifters are
  called, and can time out, unseen.
- Ctrl-C also ends a pipeline's reader, which loses the results. So keep a log with
  `tmp/main tmp/session.txt | tee -i log`. Only output that goes straight to a file outlives a
  closed terminal.

## Using real devices
To use real devices, provide the port in src/outside.stet in place of src/playback.stet. After the
program has been suspended, it hears answers in the order that their calls return. Playback's calls
are timers, which return in the order that they fell due. A provider for devices would have to see
to that itself.

## What's proved
The program keeps a record of the session, and updates it for each event, such as a verdict or a
change. `stet prove` shows that this record follows the rules, whatever events it's told of and
whenever they come. Noticing those events on time, and printing what happened, are only tested.

**The order is fair.** Whoever is called has the lightest weight of those with attempts left, with
ties broken as the rules say, and the called weight never falls. A session only finishes once
everybody has had exactly their attempts. A failure on the platform uses no attempt, and it takes
three in one turn to lose the platform.

**Nobody gains or loses time.** Each lifter starts with the whole short or long clock that's due to
them, and no halt, load, retry or change alters what's left while they stay called. Until the bar is
up or the time has run out, the clock stands exactly while the bar is being loaded or the jury has
halted. The session doesn't wait for a lift or use up an attempt while it stands. Nothing extends a
halt's time limit.

**Changes follow the rules.** A change takes effect exactly when the rules allow it, and a refused
one alters nothing. No change uses an attempt or touches another lifter's record. The called lifter
is displaced exactly when their own accepted change leaves somebody else first.

**Results are right.** A lifter's result is the heaviest of their good lifts that weren't overturned.
An overturn strikes out the latest attempt if that was good, unless it names another, and it never
reaches any other. It neither uses nor gives back an attempt, and leaves the other lifters and the
clock alone. A last lift that's judged good during a halt keeps the session open until that halt
ends. When a session that has begun finishes, is stopped or loses its platform, every lifter's result
is queued for printing.

**The start is safe.** No scenario file makes the parser panic, and one that's accepted has 1 to 50
lifters and time settings within the limits. The program catches signals from before it reads the
file until it exits, and doesn't start a session if it finds that one has come.

## What's only tested
`stet test --scripts` checks the rest, which is mostly waiting, reading and printing.

- The tests check that the program asks the right device at the right time, and hears the answers in
  the order that they came. That includes timing out a clock and ending a halt on time, letting no
  coach hold up the clock or another coach, and always reaching the end of a session.
- They check which signals stop a session, what's printed after one that comes before the first call,
  and that one after the end leaves the exit code alone.
- They check which scenarios are accepted, what's read from them, and that the lifters keep their
  order in the file.
- They check the text of the lines, including the reason for refusing a change, and that every
  line reaches standard output. They also check the error messages and the exit codes.

Most tests run the whole program in simulated time. Some compare it with a separate, plain model of
the rules on random scenarios, and suspend or stop it at random moments. Others take simultaneous
events in many orders, and follow the clocks with a stopwatch.

The scripts in test/ run the built program with real signals, terminals and pipes, with 50 lifters,
and with a million answers from a coach or the jury. One of them needs Python 3. The script
slow/long_waits.sh tries long real waits, and is run by hand.

## What's checked at run time
The program panics if a session is told of anything after it has ended, or of an answer that it isn't
waiting for, such as a bar going up during a halt or a load. That's checked on every call, and so are
any indexes and arithmetic that the compiler can't prove safe.
