#!/usr/bin/env python3
# Runs the built program, $PROGRAM, where a shell script can't: on a terminal of its own, and with
# no signal ignored at the start. It runs in an empty folder.
import fcntl
import os
import signal
import subprocess
import termios
import time
from pathlib import Path

COMMAND = [os.environ["PROGRAM"], "s.txt"]
STOP_SIGNALS = [signal.SIGINT, signal.SIGTERM, signal.SIGHUP]
ONE_LIFT = "lifter ann 100\nbar ann 0 up\nverdict ann 0 good\n"
FIRST_LINES = "call ann 1 100 short\ngood ann 1 100\ncall ann 2 101 long\n"

# The program would inherit any that this script's caller ignores.
for number in STOP_SIGNALS:
    signal.signal(number, signal.SIG_DFL)


def expect_equal(actual, expected):
    assert actual == expected, f"expected {expected!r}, but got {actual!r}"


def close_terminal_during(command, scenario):
    """Closes the terminal after Ann's first lift, and returns the exit code and the output."""
    Path("s.txt").write_text(scenario)
    window, terminal = os.openpty()
    with open("out", "w") as out:
        child = subprocess.Popen(
            command, stdin=terminal, stdout=out, stderr=terminal, start_new_session=True,
            preexec_fn=lambda: fcntl.ioctl(0, termios.TIOCSCTTY, 0))
    os.close(terminal)
    try:
        deadline = time.monotonic() + 10
        while not Path("out").read_text().startswith(FIRST_LINES):
            assert time.monotonic() < deadline, "the first lift was never printed"
            time.sleep(0.02)
        os.close(window)
        return child.wait(20), Path("out").read_text()
    finally:
        child.kill()


print("Closing the terminal stops the session, and the results still reach the file.")
expect_equal(
    close_terminal_during(COMMAND, ONE_LIFT),
    (5, FIRST_LINES + "stopped\nresult ann 100\n"))

print("Under nohup, the session goes on.")
SECOND_LIFT = "set attempts 2\nbar ann 2000 up\nverdict ann 0 good\n"
expect_equal(
    close_terminal_during(["nohup", *COMMAND], ONE_LIFT + SECOND_LIFT),
    (0, FIRST_LINES + "good ann 2 101\nresult ann 101\n"))


def signal_after(last_word, number):
    """Sends one signal as soon as a line begins with the word, and returns the exit code."""
    with subprocess.Popen(COMMAND, stdout=subprocess.PIPE, stderr=subprocess.STDOUT) as child:
        assert any(line.startswith(last_word) for line in child.stdout)
        os.kill(child.pid, number)
        return child.wait()


# This is a race, so each case is tried many times.
print("A signal after the end doesn't change the exit code.")
for scenario, last_word, exit_code in [
    ("lifter ann 100\n" + "bar ann 0 fail\n" * 3, b"result", 4),
    (ONE_LIFT + "set attempts 1\n", b"result", 0),
    ("lifter ann heavy\n", b"malformed", 3),
]:
    Path("s.txt").write_text(scenario)
    for number in STOP_SIGNALS:
        expect_equal({signal_after(last_word, number) for _ in range(300)}, {exit_code})
