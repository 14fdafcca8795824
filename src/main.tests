// These tests run the real main on a simulated machine, in simulated time.
import sim
import unix
import server/scenarios { CommandResult, run_command, start_command, wait }
import ./model
import ./stories { Kind, random_story }

pub const stop_signals: List<unix.SignalKind> = [:int, :term, :hup]  // R12

// Runs `scene` on a machine that has the scenario in s.txt, and whose timers are exact.
pub fn with_scenario(file: Str, scene: fn()) {
  sim.set_max_delay(0ms)
  scenarios.run(main, autostart: false, files: [("s.txt", file)], scene)
}

pub fn expect_session(file: Str, lines: Str, exit_code: Int = 0, stderr: Str = "") {
  with_scenario(file, () => {
    expect run_command("s.txt") == CommandResult { exit_code, stdout: "{lines}\n", stderr }
  })
}

test "there has to be exactly one argument" with scenarios {
  with_scenario("lifter ann 100\n", () => {
    expect run_command(each("", "s.txt s.txt"))
      == CommandResult { exit_code: 1, stderr: "usage: one scenario file\n" }
  })
}

test "a file that can't be read is missing" with scenarios {
  with_scenario("lifter ann 100\n", () => {
    expect run_command(each("none.txt", ".", "''", "--help"))
      == CommandResult { exit_code: 2, stderr: "missing scenario\n" }
  })
}

test "a malformed scenario calls nobody" with scenarios {
  (file, stderr) = each(
    ("# opening weights\nlifter ann heavy\n", "malformed line 2\n"),
    ("lifter ann 100\njury 300 overturn\njury 300 overturn ann\n", "malformed line 3\n"),
    (
      "lifter ann 100\njury 300 overturn ann 6\njury 300 overturn bob 1\nlifter bob 101\n",
      "malformed line 3\n",
    ),
    ("set attempts 1\n", "malformed: no lifters\n"),
    ("# nobody has weighed in\nset short 1000\njury 300 halt\n", "malformed: no lifters\n"),
    ("lifter ann 100\nset short 1000\n", "malformed: settings\n"),
    ("lifter ann 100\njury 300 halt\nload ann 300 ready\n", "malformed: settings\n"),
  )
  with_scenario(file, () => {
    expect run_command("s.txt") == CommandResult { exit_code: 3, stderr }
  })
}

// Runs a session of one attempt, in which the process is suspended from 100 ms to 2600 ms.
fn expect_after_hold_up(items: [Str], lines: [Str]) {
  with_scenario("set final 400\nset attempts 1\n{items.join("\n")}", () => {
    process = start_command("s.txt")
    wait(100ms)
    process.signal(:stop)
    wait(2500ms)
    process.signal(:cont)
    expect process.wait_for_exit(1m) == 0
    expect process.stdout().lines() == lines
  })
}

test "after a hold-up, a change still comes before a bar that went up later" with scenarios {
  expect_after_hold_up(
    [
      "set short 5000",
      "lifter ann 100",
      "coach ann 500 change 105",
      "bar ann 1500 up",
      "verdict ann 200 good",
    ],
    ["call ann 1 100 short", "change ann 105 ok", "good ann 1 105", "result ann 105"],
  )
}

test "after a hold-up, a change still comes after a bar that went up earlier" with scenarios {
  expect_after_hold_up(
    [
      "set short 5000",
      "lifter ann 100",
      "coach ann 1500 change 105",
      "bar ann 500 up",
      "verdict ann 200 good",
    ],
    ["call ann 1 100 short", "change ann 105 late", "good ann 1 100", "result ann 100"],
  )
}

// It's late because R8 judges it when it's taken, and by then no time remains.
test "after a hold-up, a change that came before the clock ran out is answered" with scenarios {
  expect_after_hold_up(
    ["set short 2000", "lifter ann 100", "coach ann 500 change 105"],
    ["call ann 1 100 short", "change ann 105 late", "timeout ann 1 100", "result ann -"],
  )
}

test "after a hold-up, the clock keeps its place when a bar call is retried" with scenarios {
  later = each("coach ann 2000 change 105", "bar ann 0 up")
  expect_after_hold_up(
    ["set short 1000", "lifter ann 100", "bar ann 500 fail", later, "verdict ann 0 good"],
    ["call ann 1 100 short", "retry ann bar", "timeout ann 1 100", "result ann -"],
  )
}

test "after a hold-up, a displaced lifter's bar isn't taken for the next one's" with scenarios {
  expect_after_hold_up(
    [
      "set short 5000",
      "lifter ann 100",
      "lifter bob 102",
      "coach ann 500 change 105",
      "bar ann 1500 up",
      "verdict bob 0 good",
    ],
    [
      "call ann 1 100 short",
      "change ann 105 ok",
      "displaced ann",
      "call bob 1 102 short",
      "timeout bob 1 102",
      "call ann 1 105 short",
      "timeout ann 1 105",
      "result ann -",
      "result bob -",
    ],
  )
}

test "after a hold-up, a bar that went up during a halt isn't taken" with scenarios {
  expect_after_hold_up(
    [
      "set short 5000", "lifter ann 100", "jury 500 halt", "jury 300 resume", "bar ann 1000 up",
      "verdict ann 0 good",
    ],
    [
      "call ann 1 100 short",
      "halted",
      "clock ann stands 3",
      "resumed",
      "clock ann runs 3",
      "timeout ann 1 100",
      "result ann -",
    ],
  )
}

test "after a hold-up, a halt can't stand a clock that has run out, which keeps its place"
    with scenarios {
  expect_after_hold_up(
    [
      "set short 2000",
      "lifter ann 100",
      "jury 500 halt",
      "bar ann 1000 {each("up", "fail")}",
      "coach ann 1500 change 105",
      "jury 1800 fail",
      "verdict ann 0 good",
    ],
    ["call ann 1 100 short", "halted", "change ann 105 late", "timeout ann 1 100", "result ann -"],
  )
}

test "after a hold-up, a halt's limit keeps its place among the answers" with scenarios {
  expect_after_hold_up(
    [
      "set short 5000",
      "set halt 1000",
      "lifter ann 100",
      "jury 50 halt",
      "coach ann 500 change 105",
      "jury 1500 fail",
    ],
    [
      "call ann 1 100 short",
      "halted",
      "clock ann stands 5",
      "change ann 105 ok",
      "resumed",
      "clock ann runs 5",
      "lost jury",
      "timeout ann 1 105",
      "result ann -",
    ],
  )
}

test "after a hold-up, a bar that was loaded for the old weight isn't taken for the new"
    with scenarios {
  expect_after_hold_up(
    [
      "set short 5000",
      "set loading 5000",
      "lifter ann 100",
      "coach ann 500 change 105",
      "load ann 1000 ready",
      "load ann 0 fail",
      "load ann 0 ready",
    ],
    [
      "call ann 1 100 short",
      "loading 100",
      "clock ann stands 5",
      "change ann 105 ok",
      "loading 105",
      "retry ann load",
      "loaded 105",
      "clock ann runs 5",
      "timeout ann 1 105",
      "result ann -",
    ],
  )
}

test "after a hold-up, an overturn only reaches a lift whose verdict came before it"
    with scenarios {
  (ms, is_overturned) = each((500, false), (1500, true))
  var lines: List<Str> = ["call ann 1 100 short", "good ann 1 100", "call bob 1 100 short"]
  if is_overturned { lines.push("overturned ann 1 100") }
  lines.extend([
    "timeout bob 1 100",
    if is_overturned { "result ann -" } else { "result ann 100" },
    "result bob -",
  ])
  expect_after_hold_up(
    [
      "set short 5000",
      "lifter ann 100",
      "lifter bob 100",
      "bar ann 0 up",
      "verdict ann 1000 good",
      "jury {ms} overturn",
    ],
    lines,
  )
}

test "after a hold-up, an overturn only reaches the last lift if it came before the halt's limit"
    with scenarios {
  (ms, is_overturned) = each((800, true), (1500, false))
  var lines: List<Str> = ["call ann 1 100 short", "halted", "good ann 1 100"]
  if is_overturned { lines.push("overturned ann 1 100") }
  lines.extend(["resumed", if is_overturned { "result ann -" } else { "result ann 100" }])
  expect_after_hold_up(
    [
      "set halt 1000",
      "lifter ann 100",
      "bar ann 0 up",
      "verdict ann 500 good",
      "jury 50 halt",
      "jury {ms} overturn",
    ],
    lines,
  )
}

test "a signal during a hold-up doesn't drop what had already come" with scenarios {
  file = """
    lifter ann 100
    lifter bob 120
    bar ann 0 up
    coach bob 500 change 121
    verdict ann 1000 good
    coach ann 1500 change 105
    """
  with_scenario(file, () => {
    process = start_command("s.txt")
    wait(100ms)
    process.signal(:stop)
    wait(2500ms)
    process.signal(each(stop_signals))
    process.signal(:cont)
    expect process.wait_for_exit(10ms) == 5
    expect process.stdout() == """
      call ann 1 100 short
      change bob 121 ok
      good ann 1 100
      call ann 2 101 long
      change ann 105 ok
      stopped
      result ann 100
      result bob -

      """
  })
}

fn expect_predicted(expected: model.Prediction, stdout: Str, exit_code: Int?) {
  if expected.exit_code is not none {
    expect stdout == expected.stdout
    expect exit_code == expected.exit_code
  } else {
    expect stdout.first_bytes(expected.stdout.size) == expected.stdout
  }
}

test "a session prints what the model does" (seed: Int) with scenarios {
  story = random_story(each(Kind.all), seed)
  with_scenario(story.file(), () => {
    actual = run_command("s.txt")
    expect_predicted(model.predict(story), actual.stdout, actual.exit_code)
  })
}

test "a session that's held up, and perhaps stopped, prints what the model does" (seed: Int)
    with scenarios {
  story = random_story(each(Kind.all), seed)
  interference = stories.random_interference(seed)
  signals: List<(Int, unix.SignalKind)> = [
    (interference.suspend_at, :stop),
    (interference.resume_at, :cont),
    (interference.signal_at, stop_signals[seed.floor_mod(stop_signals.size)]),
  ]

  with_scenario(story.file(), () => {
    process = start_command("s.txt")
    started = Clock.monotonic()
    for (ms, signal) in signals.sorted_by(((ms, _)) => ms) {
      if ms == model.silent { break }
      wait(started + Duration.from_ms(ms) - Clock.monotonic())
      process.signal(signal)
    }

    exit_code = process.wait_for_exit(1m)
    expect_predicted(model.predict(story, interference), process.stdout(), exit_code)
  })
}

// Checks what has to hold of a session's output, whichever way its ties were taken.
fn expect_fair(story: model.Story, actual: CommandResult) {
  lines = actual.stdout.lines()
  var weight = 0, retries = 0, ended = Map<Text, Int>()
  var latest = "", good_lifts = List<(Text, Text)>()
  var is_halted = false, is_halted_over_good_lift = false
  for index, line in lines {
    match line.split(' ').list() {
      ["call", _, _, kg, _] => {
        called_weight = kg.to_int() else panic("a weight is a number")
        expect called_weight >= weight  // P5
        weight = called_weight
        retries = 0
      }
      [word, name, attempt, kg] if word is "good" | "bad" | "timeout" => {
        ended.increment(name)
        expect attempt.to_int() == ended.get(name)
        if word == "good" { good_lifts.push((name, kg)) }
        is_halted_over_good_lift = word == "good" and is_halted
        latest = line
      }
      ["overturned", name, attempt, kg] => {
        expect latest == "good {name} {attempt} {kg}"
        _ = good_lifts.pop()
        latest = line
      }
      ["displaced", name] => {
        expect lines[index - 1].starts_with("change {name} ") and lines[index - 1].ends_with(" ok")
      }
      ["retry", ..] => retries += 1
      ["halted"] => is_halted = true
      ["resumed"] => {
        is_halted = false
        is_halted_over_good_lift = false
      }
      else => {}
    }
  }

  results = story.openings.map(((name, _)) => {
    best = good_lifts.last_where(lift => lift.0 == name)?.1 else "-"
    "result {name} {best}\n"
  })

  expect actual.stdout.ends_with(results.join(""))  // P11
  if lines.has("lost platform") {
    expect actual.exit_code == 4 and retries == 2
  } else {
    expect actual.exit_code == 0
    expect story.openings.all(((name, _)) => ended.get(name) == story.attempts)  // P6
    expect not is_halted_over_good_lift                                          // P14
  }
}

// With the longest step, nearly every call returns at once.
test "in any order of simultaneous events, weights never fall and no attempt is lost" (seed: Int)
    with scenarios {
  story = random_story(each(Kind.all), seed, each(100, 500, 1000))
  with_scenario(story.file(), () => {
    expect_fair(story, simulate(only: [], () => run_command("s.txt")))
  })
}

test "the session ends at the first line after its reader has gone" with scenarios {
  with_scenario("lifter ann 100\n", () => {
    process = start_command("s.txt")
    wait(1s)
    process.close_output()
    expect process.wait_for_exit(1m) == 141
    expect process.stderr() == ""
  })
}
