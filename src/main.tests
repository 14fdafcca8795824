// The command line and the spec's failures, and the helpers for the tests in end_to_end/, which has
// a file for each group of rules. All run the real main on a simulated machine, in simulated time.
import sim
import server/scenarios { CommandResult, run_command, start_command, wait }

// Runs `scene` on a machine that has the scenario in s.txt, and whose timers are exact.
pub fn with_scenario(file: Str, scene: fn()) {
  sim.set_max_delay(0ms)
  scenarios.run(main, autostart: false, files: [("s.txt", file)], scene)
}

// Runs the scenario to its end, and expects exactly these lines.
pub fn expect_session(file: Str, lines: Str, exit_code: Int = 0, stderr: Str = "") {
  with_scenario(file, () => {
    expect run_command("s.txt") == CommandResult { exit_code, stdout: "{lines}\n", stderr }
  })
}

test "there has to be exactly one argument" with scenarios {
  with_scenario("lifter ann 100\n", () => {
    expect run_command(each("", "s.txt s.txt"))
      == CommandResult { exit_code: 1, stderr: "usage: one scenario file\n" }
  })
}

test "a file that can't be read is missing" with scenarios {
  with_scenario("lifter ann 100\n", () => {
    expect run_command(each("none.txt", ".", "''", "--help"))
      == CommandResult { exit_code: 2, stderr: "missing scenario\n" }
  })
}

test "a malformed scenario calls nobody" with scenarios {
  (file, stderr) = each(
    ("# opening weights\nlifter ann heavy\n", "malformed line 2\n"),
    ("lifter ann 100\njury 300 overturn\njury 300 overturn ann\n", "malformed line 3\n"),
    (
      "lifter ann 100\njury 300 overturn ann 6\njury 300 overturn bob 1\nlifter bob 101\n",
      "malformed line 3\n",
    ),
    ("set attempts 1\n", "malformed: no lifters\n"),
    ("# nobody has weighed in\nset short 1000\njury 300 halt\n", "malformed: no lifters\n"),
    ("lifter ann 100\nset short 1000\n", "malformed: settings\n"),
    ("lifter ann 100\njury 300 halt\nload ann 300 ready\n", "malformed: settings\n"),
  )
  with_scenario(file, () => {
    expect run_command("s.txt") == CommandResult { exit_code: 3, stderr }
  })
}

test "the session ends at the first line after its reader has gone" with scenarios {
  with_scenario("lifter ann 100\n", () => {
    process = start_command("s.txt")
    wait(1s)
    process.close_output()
    expect process.wait_for_exit(1m) == 141
    expect process.stderr() == ""
  })
}
