# Reviews

## 2027-01-06, at 73e68d7
No bug found.

### What was tried, on the built program
- 1,500 random sessions in real time, against a model written afresh from SPEC.md. They mixed
  changes, displacements, loading, halts, overturns, failures and silence, with competing events at
  least 30 ms apart. Every line and exit code matched.
- Numbers and names at and past their limits, lifters named as keywords, the same content twice, and
  the program piped into itself. Odd file names, links, a pipe or a terminal as the file, and a file
  emptied during its session.
- 4.9 million queued changes from 49 coaches. The first call came within a second, and the called
  lifter's change and timeout were on time.
- Output to a stalled pipe, socket or terminal, which lost no line and held nothing up, and to a
  closed or full output.
- Signals while the file is read, during a flood, with output stalled, and thousands in a row.
- Suspending the process across a change, a load, a halt, a halt's limit, an overturn, a failed bar
  call and a late verdict.

### For the owner to decide
SPEC.md allows each of these, but each could hurt a lifter or the timekeeper. All were seen. A `;`
stands for a line break.

1. **After an overturn, a lifter often can't try the weight again,** as the ticket wanted. This is
   the open question in NOTES.md. `set attempts 2; lifter ann 100; bar ann 300 up;
   verdict ann 300 good; jury 1000 overturn; coach ann 1400 change 100; bar ann 1200 up;
   verdict ann 300 bad` gives `change ann 100 low` and `bad ann 2 101`. Should P5 have an exception?
2. **The session's last lift can't be overturned,** even if the jury has halted to look at it (R11,
   R15). `set attempts 1; lifter ann 100; bar ann 300 up; verdict ann 600 good; jury 600 halt;
   jury 600 overturn` gives `halted`, `good ann 1 100` and `result ann 100`. No lift in a session is
   heavier than its last. Should the results wait for the jury?
3. **Suspending the process, as with Ctrl-Z, can cost a lifter an attempt or a change** (R8, R16 and
   NOTES.md), and nothing printed says why. Should a suspension stand the clock? Take
   `set attempts 1; set short 2000; set final 400; lifter ann 100`, suspended from 0.2 s to 2.5 s:
   - With `jury 500 halt; bar ann 1000 up`, Ann times out, though the jury halted with 1.5 s left.
   - With `bar ann 500 fail; bar ann 300 up; verdict ann 0 good`, she times out after the `retry`.
   - With `coach ann 500 change 105; bar ann 1000 up; verdict ann 0 good`, the change is `late`, yet
     the bar that went up after it is in time, so she gets `good ann 1 100`.
4. **A hang-up, as from a closed terminal, ends the program with no results.** R12 covers only an
   interrupt and a termination, but rule 7 in NOTES.md says "however the session ends". With
   `lifter ann 100; bar ann 0 up; verdict ann 0 good`, SIGHUP or SIGQUIT after 0.3 s leaves the `good`
   line, but no `stopped` or `result`. Should a hang-up stop the session as R12 does?
5. **A file that's cut short can run without warning,** since its last line needs no line feed
   (NOTES.md) and nothing marks its end. If `lifter bob 102` is cut to `lifter bob 10`, Bob is called
   at 10 kg. Should a last line with no line feed be malformed?

## 2027-01-06, second review, at 72fdd42
One minor bug found, in the exit status. No session printed a wrong line or result.

### Bug: a signal just after the session ends can kill the program
- **Input:** `lifter ann 100; bar ann 0 fail; bar ann 0 fail; bar ann 0 fail` in tmp/s.txt, and one
  SIGTERM or SIGINT as soon as the `result` line is read, as a caller that tidies up might send. It's
  a race, so repeat it:

      import collections, os, signal, subprocess
      codes = collections.Counter()
      for _ in range(3000):
          child = subprocess.Popen(
              ["tmp/main", "tmp/s.txt"], stdout=subprocess.PIPE, stderr=subprocess.DEVNULL)
          for line in child.stdout:
              if line.startswith(b"result"): os.kill(child.pid, signal.SIGTERM)
          codes[child.wait()] += 1
      print(codes)

- **Right answer:** exit 4 every time. NOTES.md says "A signal that comes after the session has ended
  is ignored", and none of SPEC.md's endings is death by one of these two signals.
- **What it did:** SIGTERM killed it in 493 of 3,000 runs, and SIGINT in 561. A session that finishes
  (`set attempts 1; lifter ann 100; bar ann 0 up; verdict ann 0 good`) should exit 0, and was killed
  in 89 and 92. The rate varies, and a signal sent 0.1 ms or more later was always ignored. The
  results were already printed, but the exit status no longer says how the session ended.

### What was tried, on the built program
- Ties, which the first review kept apart: 12,000 random sessions with calls of 0 to 4 ms and
  deadlines of 1 to 22 ms. A third were suspended at random moments, and a quarter got a signal. A
  checker written from SPEC.md searched for an order of whole events that gives each output, using
  each queue's entries in turn. It didn't check times. All had one, but two ended in the bug above.
- The longest waits, in real time: the default clocks and halt limit, changes 200 ms either side of
  `final`, and bar, load and verdict answers 200 ms from a 10-minute deadline. All were right, and
  within 15 ms. Output stalled for 10 minutes, and a scenario that took that long to come, lost nothing.
- 30 million operations (3 s, 730 MB), a 4.5 GB scenario as a file and down a pipe, and a bad line of
  100 MB. One of spaces is refused rightly, but takes 1.6 GB.
- Both outputs sent to one file or pipe, appending, a non-blocking pipe, a closed, full or stalled
  standard error, a limit on file size, and arguments that look like options.
- Ctrl-C, Ctrl-S and typing at a terminal, and Ctrl-C in a pipeline.

### For the owner to decide
These follow the first review's five. All were seen.

6. **An overturn can strike out a different lift from the one that the jury halted for** (R15, R17),
   since a verdict still comes during a halt. Take `set attempts 1; lifter ann 100; lifter bob 101;
   lifter cat 102; bar ann 0 up; verdict ann 0 good; bar bob 300 up; verdict bob 600 good;
   jury 600 halt; jury 600 overturn; jury 300 resume; bar cat 300 up; verdict cat 0 bad`. Only Ann's
   lift has been judged at `halted`, but it gives `overturned bob 1 101`, `result ann 100` and
   `result bob -`, and nothing can undo that. Should an overturn name its lifter?
7. **Ctrl-C in a pipeline loses the results.** With `lifter ann 100; bar ann 0 up;
   verdict ann 0 good` and `tmp/main tmp/s.txt | tee log`, Ctrl-C ends `tee` too. Neither the screen
   nor the log gets a `result` line, though the program says `stopped` and exits 5. `tee -i` keeps
   them. Should README.md warn of that?
8. **Lifters time out unseen while the output is stalled** (NOTES.md). With `set attempts 1;
   set short 1000; set final 400; lifter ann 100; lifter bob 101`, press Ctrl-S after Ann's call, and
   Ctrl-Q at 3 s. Bob's `call` only appears along with his `timeout`. Should a clock stand until its
   `call` line is written?
9. **The message for a failed write is longer than SPEC.md's.** To a full disk it's
   `output was lost: "standard output": the disk is full`, so a caller that matches the whole line
   would miss it. The spec was meant to record what the program does. Should it mention the reason?
