# Notes

## Open questions about the spec
- Should a lost platform wait for a halt over a good lift? The ticket words rule 13 as "unless the
  session is stopped". But loading goes on during a halt, so three failed load calls can end the
  session (R5) before the jury has spoken, and the lift then counts. We take "stopped" to cover that
  too, and still exit 4 at once, since the ticket only describes a wait after the last attempt. To
  wait here, R5 would have to say what a change or a signal gets meanwhile.

## Rules that must always hold
1. Nobody is called out of turn, and the weight on the bar never goes down (R1, P2, P5).
2. A lifter gets the whole clock that's due to them, and no more, however often it stands. It times
   out as soon as it has run its whole length (R2, R3, R16, P3, P8).
3. A change is accepted exactly when the rules allow it, and a refused one costs nothing (R8, P1, P4).
4. Nobody loses the platform to another lifter's change, or an attempt to being displaced (R9, R10).
5. Every lifter gets all of their attempts, and then the program ends with nothing waiting (P6).
6. No coach can hold up another coach, or stop the clock except by the called lifter's accepted
   change (P7).
7. However the session ends, the results are printed, and count only lifts that were judged good. An
   overturned lift never counts, and every other good lift does (P11).
8. Events that are well apart are heard in the order that they came, even after long waits or a
   hold-up (R13).
9. A bar only goes up when it holds the called weight and no halt is in force (P9).
10. No silent or failing loader or jury leaves the session waiting forever (P10).
11. An overturn neither uses nor gives back an attempt, and changes no other lifter's record (P12).
12. An overturn that names an attempt never strikes out any other (P13).
13. Unless the session is cut short, a good lift judged during a halt can be overturned until that
    halt or the next attempt ends, and no jury delays the results past the halt's limit (P14).
14. An interrupt, a termination or a hang-up never costs a session its results while they can be
    written, nor changes the exit status of one that has ended (P15).

## Other rules that a user would notice
- Only a line feed ends a scenario's line. A carriage return, a byte-order mark or a stray space
  makes a bad line.
- `set loading` may come anywhere in the file, even after the `load` lines.
- The argument is always a path, even if it begins with a dash.
- After a signal that comes before the first call, nobody is called. A regular file is still read and
  checked whole, so it gets its results, or exit 3 if it's malformed. A pipe or a terminal that
  hasn't ended is given up on, and `stopped` then has no results after it.
- No call is made while the process is suspended. So a bar call that failed meanwhile is retried only
  afterward, and if the clock has run out by then, the attempt times out.
- A signal that's sent to a suspended process counts from when it goes on, so the answers that came
  before then are still heard.
- However a session ends, the program waits for a slow reader to take the last line before exiting.
