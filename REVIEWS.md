# Reviews

## 2027-01-06, at 73e68d7
No bug found.

### What was tried, on the built program
- 1,500 random sessions in real time, against a model written afresh from SPEC.md. They mixed
  changes, displacements, loading, halts, overturns, failures and silence, with competing events at
  least 30 ms apart. Every line and exit code matched.
- Numbers and names at and past their limits, lifters named as keywords, the same content twice, and
  the program piped into itself. Odd file names, links, a pipe or a terminal as the file, and a file
  emptied during its session.
- 4.9 million queued changes from 49 coaches. The first call came within a second, and the called
  lifter's change and timeout were on time.
- Output to a stalled pipe, socket or terminal, which lost no line and held nothing up, and to a
  closed or full output.
- Signals while the file is read, during a flood, with output stalled, and thousands in a row.
- Suspending the process across a change, a load, a halt, a halt's limit, an overturn, a failed bar
  call and a late verdict.

### For the owner to decide
SPEC.md allows each of these, but each could hurt a lifter or the timekeeper. All were seen. A `;`
stands for a line break.

1. **After an overturn, a lifter often can't try the weight again,** as the ticket wanted. This is
   the open question in NOTES.md. `set attempts 2; lifter ann 100; bar ann 300 up;
   verdict ann 300 good; jury 1000 overturn; coach ann 1400 change 100; bar ann 1200 up;
   verdict ann 300 bad` gives `change ann 100 low` and `bad ann 2 101`. Should P5 have an exception?
2. **The session's last lift can't be overturned,** even if the jury has halted to look at it (R11,
   R15). `set attempts 1; lifter ann 100; bar ann 300 up; verdict ann 600 good; jury 600 halt;
   jury 600 overturn` gives `halted`, `good ann 1 100` and `result ann 100`. No lift in a session is
   heavier than its last. Should the results wait for the jury?
3. **Suspending the process, as with Ctrl-Z, can cost a lifter an attempt or a change** (R8, R16 and
   NOTES.md), and nothing printed says why. Should a suspension stand the clock? Take
   `set attempts 1; set short 2000; set final 400; lifter ann 100`, suspended from 0.2 s to 2.5 s:
   - With `jury 500 halt; bar ann 1000 up`, Ann times out, though the jury halted with 1.5 s left.
   - With `bar ann 500 fail; bar ann 300 up; verdict ann 0 good`, she times out after the `retry`.
   - With `coach ann 500 change 105; bar ann 1000 up; verdict ann 0 good`, the change is `late`, yet
     the bar that went up after it is in time, so she gets `good ann 1 100`.
4. **A hang-up, as from a closed terminal, ends the program with no results.** R12 covers only an
   interrupt and a termination, but rule 7 in NOTES.md says "however the session ends". With
   `lifter ann 100; bar ann 0 up; verdict ann 0 good`, SIGHUP or SIGQUIT after 0.3 s leaves the `good`
   line, but no `stopped` or `result`. Should a hang-up stop the session as R12 does?
5. **A file that's cut short can run without warning,** since its last line needs no line feed
   (NOTES.md) and nothing marks its end. If `lifter bob 102` is cut to `lifter bob 10`, Bob is called
   at 10 kg. Should a last line with no line feed be malformed?
