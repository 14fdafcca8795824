// These tests run the real main on a simulated machine, in simulated time.
import sim
import unix
import server/scenarios { CommandResult, run_command, start_command, wait }
import ./model
import ./stories { Kind, random_story }

pub const stop_signals: List<unix.SignalKind> = [:int, :term, :hup]  // R12

// Runs `scene` on a machine that has the scenario in s.txt, and whose timers are exact.
pub fn with_scenario(file: Str, scene: fn()) {
  sim.set_max_delay(0ms)
  scenarios.run(main, autostart: false, files: [("s.txt", file)], scene)
}

pub fn expect_session(file: Str, lines: Str, exit_code: Int = 0, stderr: Str = "") {
  with_scenario(file, () => {
    expect run_command("s.txt") == CommandResult { exit_code, stdout: "{lines}\n", stderr }
  })
}

test "there has to be exactly one argument" with scenarios {
  with_scenario("lifter ann 100\n", () => {
    expect run_command(each("", "s.txt s.txt"))
      == CommandResult { exit_code: 1, stderr: "usage: one scenario file\n" }
  })
}

test "a file that can't be read is missing" with scenarios {
  with_scenario("lifter ann 100\n", () => {
    expect run_command(each("none.txt", ".", "''", "--help"))
      == CommandResult { exit_code: 2, stderr: "missing scenario\n" }
  })
}

test "a malformed scenario calls nobody" with scenarios {
  (file, stderr) = each(
    ("# opening weights\nlifter ann heavy\n", "malformed line 2\n"),
    ("lifter ann 100\njury 300 overturn\njury 300 overturn ann\n", "malformed line 3\n"),
    (
      "lifter ann 100\njury 300 overturn ann 6\njury 300 overturn bob 1\nlifter bob 101\n",
      "malformed line 3\n",
    ),
    ("set attempts 1\n", "malformed: no lifters\n"),
    ("# nobody has weighed in\nset short 1000\njury 300 halt\n", "malformed: no lifters\n"),
    ("lifter ann 100\nset short 1000\n", "malformed: settings\n"),
    ("lifter ann 100\njury 300 halt\nload ann 300 ready\n", "malformed: settings\n"),
  )
  with_scenario(file, () => {
    expect run_command("s.txt") == CommandResult { exit_code: 3, stderr }
  })
}

fn expect_predicted(expected: model.Prediction, stdout: Str, exit_code: Int?) {
  if expected.exit_code is not none {
    expect stdout == expected.stdout
    expect exit_code == expected.exit_code
  } else {
    expect stdout.first_bytes(expected.stdout.size) == expected.stdout
  }
}

test "a session prints what the model does" (seed: Int) with scenarios {
  story = random_story(each(Kind.all), seed)
  with_scenario(story.file(), () => {
    actual = run_command("s.txt")
    expect_predicted(model.predict(story), actual.stdout, actual.exit_code)
  })
}

test "a session that's held up, and perhaps stopped, prints what the model does" (seed: Int)
    with scenarios {
  story = random_story(each(Kind.all), seed)
  interference = stories.random_interference(seed)
  signals: List<(Int, unix.SignalKind)> = [
    (interference.suspend_at, :stop),
    (interference.resume_at, :cont),
    (interference.signal_at, stop_signals[seed.floor_mod(stop_signals.size)]),
  ]

  with_scenario(story.file(), () => {
    process = start_command("s.txt")
    started = Clock.monotonic()
    for (ms, signal) in signals.sorted_by(((ms, _)) => ms) {
      if ms == model.silent { break }
      wait(started + Duration.from_ms(ms) - Clock.monotonic())
      process.signal(signal)
    }

    exit_code = process.wait_for_exit(1m)
    expect_predicted(model.predict(story, interference), process.stdout(), exit_code)
  })
}

// Checks what has to hold of a session's output, whichever way its ties were taken.
fn expect_fair(story: model.Story, actual: CommandResult) {
  lines = actual.stdout.lines()
  var weight = 0, retries = 0, ended = Map<Text, Int>()
  var latest = "", good_lifts = List<(Text, Text)>()
  var is_halted = false, is_halted_over_good_lift = false
  for index, line in lines {
    match line.split(' ').list() {
      ["call", _, _, kg, _] => {
        called_weight = kg.to_int() else panic("a weight is a number")
        expect called_weight >= weight  // P5
        weight = called_weight
        retries = 0
      }
      [word, name, attempt, kg] if word is "good" | "bad" | "timeout" => {
        ended.increment(name)
        expect attempt.to_int() == ended.get(name)
        if word == "good" { good_lifts.push((name, kg)) }
        is_halted_over_good_lift = word == "good" and is_halted
        latest = line
      }
      ["overturned", name, attempt, kg] => {
        expect latest == "good {name} {attempt} {kg}"
        _ = good_lifts.pop()
        latest = line
      }
      ["displaced", name] => {
        expect lines[index - 1].starts_with("change {name} ") and lines[index - 1].ends_with(" ok")
      }
      ["retry", ..] => retries += 1
      ["halted"] => is_halted = true
      ["resumed"] => {
        is_halted = false
        is_halted_over_good_lift = false
      }
      else => {}
    }
  }

  results = story.openings.map(((name, _)) => {
    best = good_lifts.last_where(lift => lift.0 == name)?.1 else "-"
    "result {name} {best}\n"
  })

  expect actual.stdout.ends_with(results.join(""))  // P11
  if lines.has("lost platform") {
    expect actual.exit_code == 4 and retries == 2
  } else {
    expect actual.exit_code == 0
    expect story.openings.all(((name, _)) => ended.get(name) == story.attempts)  // P6
    expect not is_halted_over_good_lift                                          // P14
  }
}

// With the longest step, nearly every call returns at once.
test "in any order of simultaneous events, weights never fall and no attempt is lost" (seed: Int)
    with scenarios {
  story = random_story(each(Kind.all), seed, each(100, 500, 1000))
  with_scenario(story.file(), () => {
    expect_fair(story, simulate(only: [], () => run_command("s.txt")))
  })
}

test "the session ends at the first line after its reader has gone" with scenarios {
  with_scenario("lifter ann 100\n", () => {
    process = start_command("s.txt")
    wait(1s)
    process.close_output()
    expect process.wait_for_exit(1m) == 141
    expect process.stderr() == ""
  })
}
