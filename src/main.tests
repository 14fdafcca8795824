// These tests run the real main on a simulated machine, in simulated time.
import sim
import server/scenarios { CommandResult, run_command }

// Runs `scene` on a machine that has the scenario in s.txt, and whose timers are exact.
fn with_scenario(file: Str, scene: fn()) {
  sim.set_max_delay(0ms)
  scenarios.run(main, autostart: false, files: [("s.txt", file)], scene)
}

fn expect_session(file: Str, lines: Str, exit_code: Int = 0, stderr: Str = "") {
  with_scenario(file, () => {
    expect run_command("s.txt") == CommandResult { exit_code, stdout: "{lines}\n", stderr }
  })
}

test "there has to be exactly one argument" with scenarios {
  with_scenario("lifter ann 100\n", () => {
    expect run_command(each("", "s.txt s.txt"))
      == CommandResult { exit_code: 1, stderr: "usage: one scenario file\n" }
  })
}

test "a file that can't be read is missing" with scenarios {
  with_scenario("lifter ann 100\n", () => {
    expect run_command(each("none.txt", ".", "''", "--help"))
      == CommandResult { exit_code: 2, stderr: "missing scenario\n" }
  })
}

test "a malformed scenario calls nobody" with scenarios {
  (file, stderr) = each(
    ("# opening weights\nlifter ann heavy\n", "malformed line 2\n"),
    ("set attempts 1\n", "malformed: no lifters\n"),
    ("lifter ann 100\nset short 1000\n", "malformed: settings\n"),
  )
  with_scenario(file, () => {
    expect run_command("s.txt") == CommandResult { exit_code: 3, stderr }
  })
}

test "one good lift" with scenarios {
  expect_session(
    """
      set short 1000
      set final 400
      set verdict 600
      set attempts 1
      lifter ann 100
      bar ann 300 up
      verdict ann 200 good
      """,
    """
      call ann 1 100 short
      good ann 1 100
      result ann 100
      """,
  )
}

test "a lifter who follows themselves has the long clock to lift in" with scenarios {
  expect_session(
    """
      set short 1000
      set long 2000
      set final 400
      set verdict 600
      set attempts 2
      lifter ann 100
      bar ann 200 up
      verdict ann 200 good
      bar ann 1400 up
      verdict ann 200 bad
      """,
    """
      call ann 1 100 short
      good ann 1 100
      call ann 2 101 long
      bad ann 2 101
      result ann 100
      """,
  )
}

test "the lower attempt goes first, and a silent bar times out" with scenarios {
  expect_session(
    """
      set short 1000
      set long 2000
      set final 400
      set verdict 600
      set attempts 2
      lifter ann 100
      lifter bob 101
      bar ann 200 up
      verdict ann 200 good
      bar bob 200 up
      verdict bob 200 good
      bar ann 200 up
      verdict ann 200 good
      bar bob 0 silence
      """,
    """
      call ann 1 100 short
      good ann 1 100
      call bob 1 101 short
      good bob 1 101
      call ann 2 101 short
      good ann 2 101
      call bob 2 102 short
      timeout bob 2 102
      result ann 101
      result bob 101
      """,
  )
}

test "three failed bar calls lose the platform" with scenarios {
  expect_session(
    """
      set short 1200
      set final 600
      set attempts 1
      lifter ann 100
      bar ann 200 fail
      bar ann 200 fail
      bar ann 200 fail
      """,
    """
      call ann 1 100 short
      retry ann bar
      retry ann bar
      lost platform
      result ann -
      """,
    exit_code: 4,
    stderr: "platform lost\n",
  )
}
