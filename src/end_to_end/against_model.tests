// Every rule at once: random stories, whose output is compared with the model's.
import unix
import server/scenarios { run_command, start_command, wait }
import ../main { with_scenario }
import ../model
import ../stories { Kind, random_story }
import ./signals { stop_signals }

// If the story has a tie, the model only predicts what comes before it.
fn expect_predicted(expected: model.Prediction, stdout: Str, exit_code: Int?) {
  if expected.exit_code is not none {
    expect stdout == expected.stdout
    expect exit_code == expected.exit_code
  } else {
    expect stdout.first_bytes(expected.stdout.size) == expected.stdout
  }
}

test "a session prints what the model does" (seed: Int) with scenarios {
  story = random_story(each(Kind.all), seed)
  with_scenario(story.file(), () => {
    actual = run_command("s.txt")
    expect_predicted(model.predict(story), actual.stdout, actual.exit_code)
  })
}

test "a session that's held up, and perhaps stopped, prints what the model does" (seed: Int)
    with scenarios {
  story = random_story(each(Kind.all), seed)
  interference = stories.random_interference(seed)
  sends: List<(Int, unix.SignalKind)> = [
    (interference.suspend_at, :stop),
    (interference.resume_at, :cont),
    (interference.signal_at, stop_signals[seed.floor_mod(stop_signals.size)]),
  ]

  with_scenario(story.file(), () => {
    process = start_command("s.txt")
    started = Clock.monotonic()
    for (ms, signal) in sends.sorted_by(((ms, _)) => ms) {
      if ms == model.silent { break }
      wait(started + Duration.from_ms(ms) - Clock.monotonic())
      process.signal(signal)
    }

    exit_code = process.wait_for_exit(1m)
    expect_predicted(model.predict(story, interference), process.stdout(), exit_code)
  })
}
