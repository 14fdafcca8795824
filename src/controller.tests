// Answers that a scenario can't give, though a real device could.
import tasks
import ./board { Board }

shared type FakeBoard { lines: List<Text> = [] }

FakeBoard is Board {
  fn show(edit self, line: Str) { @lines.push(line) }
}

// A call that the test hasn't set an answer for is silent.
data SilentOutside {}

SilentOutside is Outside {
  fn coach(self, _lifter: StartNumber) -> Outside.coach {
    _ = tasks.sleep(forever)
    :canceled
  }

  fn jury(self) -> Outside.jury {
    _ = tasks.sleep(forever)
    :canceled
  }

  fn load(self, _lifter: StartNumber, _kg: Int) -> Outside.load {
    _ = tasks.sleep(forever)
    :canceled
  }

  fn bar(self, _lifter: StartNumber) -> Outside.bar {
    _ = tasks.sleep(forever)
    :canceled
  }

  fn verdict(self, _lifter: StartNumber) -> Outside.verdict {
    _ = tasks.sleep(forever)
    :canceled
  }
}

with Board = FakeBoard {}, Outside = SilentOutside {}

fn run_one_attempt(loading: Duration? = none) -> Ending {
  run(Settings { attempts: 1, loading }, [Entrant { name: "ann", opening_weight: 100 }])
}

test "a coach whose call breaks is lost, and isn't read again" {
  Outside.coach.answer_next(each(:malformed, :timed_out))
  expect run_one_attempt() == :finished
  expect Board.lines[1..] == ["lost coach ann", "timeout ann 1 100", "result ann -"]
  expect Outside.coach.calls.size == 1
}

test "a platform call that breaks is a failure, and never a lift or a verdict" {
  Outside.bar.answer_next(each(:malformed, :timed_out))
  Outside.bar.answer_next(:ok(:up))
  Outside.verdict.answer_next(each(:malformed, :timed_out))
  Outside.verdict.answer_next(:ok(:good))
  expect run_one_attempt() == :finished
  expect Board.lines[1..]
    == ["retry ann bar", "retry ann verdict", "good ann 1 100", "result ann 100"]
}

test "a load call that breaks is a failure, and is made again for the same weight" {
  Outside.load.answer_next(each(:malformed, :timed_out))
  Outside.load.answer_next(:ok(:ready))
  expect run_one_attempt(loading: 1s) == :finished
  expect Board.lines[3..5] == ["retry ann load", "loaded 100"]
  expect Outside.load.calls.map(call => call.args.kg) == [100, 100]
}

test "a jury whose call breaks is lost, and isn't read again" {
  Outside.jury.answer_next(each(:malformed, :timed_out))
  expect run_one_attempt() == :finished
  expect Board.lines[1..] == ["lost jury", "timeout ann 1 100", "result ann -"]
  expect Outside.jury.calls.size == 1
}
