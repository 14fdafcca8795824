# Notes

## Open questions about the spec
- R7 reads each coach "from the first calling on". We take that as the session's first calling, and
  not each lifter's own, since R10 has waiting lifters change their weights.
- The scenario is "ASCII text", and comments "are skipped". We skip a comment whatever bytes it
  holds. Anywhere else, a byte outside ASCII makes a bad line.

## Rules that must always hold
1. Nobody is called out of turn, and the weight on the bar never goes down (R1, P2, P5).
2. A lifter gets the whole clock that's due to them, and no more (R2, R3, P3).
3. A change is accepted exactly when the rules allow it, and a refused one costs nothing (R8, P1, P4).
4. Nobody loses the platform to another lifter's change, or an attempt to being displaced (R9, R10).
5. Every lifter gets all of their attempts, and then the program ends with nothing waiting (P6).
6. No coach can hold up the clock or another coach (P7).
7. However the session ends, the results are printed, and count only lifts that were judged good.
