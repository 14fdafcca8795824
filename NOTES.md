# Notes

## Rules that must always hold
The numbers in brackets are SPEC.md's rules and promises.

1. Nobody is called out of turn, and the weight on the bar never goes down (R1, P2, P5).
2. A lifter gets the whole clock that's due to them, and no more, however often it stands. It times
   out as soon as it has run its whole length (R2, R3, R16, P3, P8).
3. A bar only goes up when it holds the called weight and no halt is in force (P9).
4. A change is accepted exactly when the rules allow it, and a refused one costs nothing. Nobody
   loses the platform to another lifter's change, or an attempt to being displaced (R8 to R10, P1,
   P4).
5. No coach can hold up another coach, or stop the clock except by the called lifter's accepted
   change (P7).
6. Events that are well apart are heard in the order that they came, even after long waits or a
   hold-up (R13).
7. A result counts every good lift that wasn't overturned, and nothing else. An overturn neither uses
   nor gives back an attempt, changes no other lifter's record, and if it names an attempt, never
   strikes out any other (P11 to P13).
8. Unless the session is stopped or fails, a good lift judged during a halt can be overturned until
   that halt or the next attempt ends (P14).
9. Every session ends, with nothing left waiting, and unless it's stopped or fails, every lifter has
   had all of their attempts. No silent or failing loader or jury leaves it waiting forever, and no
   jury delays the results past the halt's limit (P6, P10, P14).
10. However a session ends, even by an interrupt, a termination or a hang-up, its results are printed
    if they can be written. None of those signals changes the exit status once it has ended (P15).

## Other rules that a user would notice
- Only a line feed ends a scenario's line. A carriage return, a byte-order mark or a stray space
  makes a bad line.
- `set loading` may come anywhere in the file, even after the `load` lines.
- The argument is always a path, even if it begins with a dash.
- After a signal that comes before the first call, nobody is called. A regular file is still read and
  checked whole, so it gets its results, or exit 3 if it's malformed. A pipe or a terminal that
  hasn't ended is given up on, and `stopped` then has no results after it.
- No call is made while the process is suspended. So a bar call that failed meanwhile is retried only
  afterward, and if the clock has run out by then, the attempt times out.
- A signal that's sent to a suspended process counts from when it goes on, so the answers that came
  before then are still heard.
- However a session ends, the program waits for a slow reader to take the last line before exiting.
