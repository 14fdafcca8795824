# Notes

## Open questions about the spec
- R8 judges a change "when its answer is taken". If the process is suspended, we hear what came
  meanwhile in its order (R13), but judge it at the time that the process goes on, and the clock
  doesn't pause. So a change that came in time is `late` if the hold-up used up that time. To judge
  it as of its arrival, the outside would have to say when each answer came.
- R12 has the results printed on a signal, but standard output may be stalled. We wait for its
  reader however long that takes, and further signals don't end the wait, so no result is lost. The
  alternative is to exit without them at a second signal, or after some time.
- MS counts "from when it is made", and each real call takes about 0.1 ms more. So after some
  thousands of calls in a row, an event is 200 ms later than their MS add up to. We take R13 to be
  about when events really come. To follow the sums, the outside would have to shorten later calls.
- R7 reads each coach "from the first calling on". We take that as the session's first calling, and
  not each lifter's own, since R10 has waiting lifters change their weights.
- The scenario is "ASCII text", and comments "are skipped". We skip a comment whatever bytes it
  holds. Anywhere else, a byte outside ASCII makes a bad line.
- The spec has no exit code for a line that can't be written, unless it's "otherwise exit 0". We end
  the session: quietly with exit 141 if the pipe was closed, and otherwise with `output was lost` and
  exit 101.

## Rules that must always hold
1. Nobody is called out of turn, and the weight on the bar never goes down (R1, P2, P5).
2. A lifter gets the whole clock that's due to them, and no more (R2, R3, P3).
3. A change is accepted exactly when the rules allow it, and a refused one costs nothing (R8, P1, P4).
4. Nobody loses the platform to another lifter's change, or an attempt to being displaced (R9, R10).
5. Every lifter gets all of their attempts, and then the program ends with nothing waiting (P6).
6. No coach can hold up the clock or another coach (P7).
7. However the session ends, the results are printed, and count only lifts that were judged good.
8. Events that are well apart are heard in the order that they came, even after long waits or a
   hold-up (R13).

## Other rules that a user would notice
- Only a line feed ends a scenario's line, and the last line needs none. A carriage return, a
  byte-order mark or a stray space makes a bad line.
- The argument is always a path, even if it begins with a dash.
- After a signal that comes before the first call, nobody is called. A regular file is still read and
  checked whole, so it gets its results, or exit 3 if it's malformed. A pipe or a terminal that
  hasn't ended is given up on, and `stopped` then has no results after it.
- A signal that comes after the session has ended is ignored.
- No call is made while the process is suspended. So a bar call that failed meanwhile is retried only
  afterward, and if the clock has run out by then, the attempt times out.
- A signal that's sent to a suspended process counts from when it goes on, so the answers that came
  before then are still heard.
- A slow reader of standard output doesn't hold up the session. The program waits for it to take the
  last line before exiting.
