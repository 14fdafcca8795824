// Answers that a scenario can't give, though a real device could, and what the output can't show.
import sim
import tasks
import ./board { Board, FakeBoard }
import ./playback { Player, Script }
import ./scenario
import ./stories { Kind, random_story }

// A call that the test hasn't set an answer for is silent.
data SilentOutside {}

SilentOutside is Outside {
  fn coach(self, _lifter: StartNumber) -> Outside.coach {
    _ = tasks.sleep(forever)
    :canceled
  }

  fn jury(self) -> Outside.jury {
    _ = tasks.sleep(forever)
    :canceled
  }

  fn load(self, _lifter: StartNumber, _kg: Int) -> Outside.load {
    _ = tasks.sleep(forever)
    :canceled
  }

  fn bar(self, _lifter: StartNumber) -> Outside.bar {
    _ = tasks.sleep(forever)
    :canceled
  }

  fn verdict(self, _lifter: StartNumber) -> Outside.verdict {
    _ = tasks.sleep(forever)
    :canceled
  }
}

with Board = FakeBoard {}, Outside = SilentOutside {}

fn run_one_attempt(loading: Duration? = none) -> Ending {
  run(Settings { attempts: 1, loading }, [Entrant { name: "ann", opening_weight: 100 }])
}

test "a coach whose call breaks is lost, and isn't read again" {
  Outside.coach.answer_next(each(:malformed, :timed_out))
  expect run_one_attempt() == :finished
  expect Board.lines[1..] == ["lost coach ann", "timeout ann 1 100", "result ann -"]
  expect Outside.coach.calls.size == 1
}

test "a platform call that breaks is a failure, and never a lift or a verdict" {
  Outside.bar.answer_next(each(:malformed, :timed_out))
  Outside.bar.answer_next(:ok(:up))
  Outside.verdict.answer_next(each(:malformed, :timed_out))
  Outside.verdict.answer_next(:ok(:good))
  expect run_one_attempt() == :finished
  expect Board.lines[1..]
    == ["retry ann bar", "retry ann verdict", "good ann 1 100", "result ann 100"]
}

test "a load call that breaks is a failure, and is made again for the same weight" {
  Outside.load.answer_next(each(:malformed, :timed_out))
  Outside.load.answer_next(:ok(:ready))
  expect run_one_attempt(loading: 1s) == :finished
  expect Board.lines[3..5] == ["retry ann load", "loaded 100"]
  expect Outside.load.calls.map(call => call.args.kg) == [100, 100]
}

test "a jury whose call breaks is lost, and isn't read again" {
  Outside.jury.answer_next(each(:malformed, :timed_out))
  expect run_one_attempt() == :finished
  expect Board.lines[1..] == ["lost jury", "timeout ann 1 100", "result ann -"]
  expect Outside.jury.calls.size == 1
}

// No line says that the bar is up, so this shows one at each verdict call.
data Witness {}

Witness is Outside {
  fn coach(self, lifter: StartNumber) -> Outside.coach { Outside.coach(lifter) }
  fn jury(self) -> Outside.jury { Outside.jury() }
  fn load(self, lifter: StartNumber, kg: Int) -> Outside.load { Outside.load(lifter, kg) }
  fn bar(self, lifter: StartNumber) -> Outside.bar { Outside.bar(lifter) }

  fn verdict(self, lifter: StartNumber) -> Outside.verdict {
    Board.show("up")
    Outside.verdict(lifter)
  }
}

// Follows a session with a stopwatch, without looking at its `clock` lines.
fn expect_fair_clocks(settings: Settings, lines: [Text], times: [MonotonicTime]) {
  var called = "", called_kg = "", bar_kg = "", is_up = false
  var time_left = 0s, halted_at: MonotonicTime? = none
  for index, line in lines {
    now = times[index]
    is_clear = halted_at is none and (settings.loading is none or bar_kg == called_kg)
    if index > 0 and is_clear and not is_up { time_left -= now - times[index - 1] }
    expect time_left >= 0s                                               // P8
    if halted_at is some(start) { expect now - start <= settings.halt }  // P10

    match line.split(' ').list() {
      ["call", name, _, kg, clock] => {
        called = name
        called_kg = kg
        is_up = false
        time_left = if clock == "long" { settings.long } else { settings.short }
      }
      ["change", name, kg, "ok"] if name == called => called_kg = kg
      ["loading", _] => bar_kg = ""
      ["loaded", kg] => bar_kg = kg
      ["halted"] => halted_at = now
      ["resumed"] => halted_at = none
      ["timeout", ..] => expect time_left == 0s  // P8
      ["up"] => if not is_up {
        expect is_clear  // P9
        is_up = true
      }
      else => {}
    }

    // A clock that has run out doesn't wait for anything.
    if time_left == 0s and not is_up and times.get(index + 1) is some(next) { expect next == now }
  }
}

test "in any order of simultaneous events, a clock runs its length and a bar waits its turn" (
  seed: Int,
) {
  story = random_story(each(Kind.all), seed, each(1, 100, 250))
  scenario.Scenario { settings, entrants, cues } = scenario.parse(story.file())
  sim.set_max_delay(0ms)
  with Script = take cues, Outside = Player {} {
    with Outside = Witness {} {
      expect simulate(only: [], () => run(settings, entrants)) is not :stopped
    }
  }

  expect_fair_clocks(settings, Board.lines, Board.times)
}
