# Notes

## Open questions about the spec
- R7 reads each coach "from the first calling on". We take that as the session's first calling, and
  not each lifter's own, since R10 has waiting lifters change their weights.
- The scenario is "ASCII text", and comments "are skipped". We skip a comment whatever bytes it
  holds. Anywhere else, a byte outside ASCII makes a bad line.

## Rules that must always hold
1. Nobody is called out of turn, and the weight on the bar never goes down (R1, P2, P5).
2. A lifter gets the whole clock that's due to them, and no more (R2, R3, P3).
3. A change is accepted exactly when the rules allow it, and a refused one costs nothing (R8, P1, P4).
4. Nobody loses the platform to another lifter's change, or an attempt to being displaced (R9, R10).
5. Every lifter gets all of their attempts, and then the program ends with nothing waiting (P6).
6. No coach can hold up the clock or another coach (P7).
7. However the session ends, the results are printed, and count only lifts that were judged good.

## Other rules that a user would notice
- Only a line feed ends a scenario's line, and the last line needs none. A carriage return, a
  byte-order mark or a stray space makes a bad line.
- The argument is always a path, even if it begins with a dash.
- A signal that comes before the file has been read ends the program as it would any other. One that
  comes while the file is being checked stops the session just after its first call. One that comes
  after the session has ended is ignored.
- A slow reader of standard output doesn't hold up the session. The program waits for it to take the
  last line before exiting, even after a signal.
- If a line can't be written, the session ends: quietly with exit 141 if the pipe was closed, and
  otherwise with `output was lost` and exit 101.
