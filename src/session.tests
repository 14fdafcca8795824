shared type FakeBoard { lines: List<Text> = [] }

FakeBoard is Board {
  fn show(edit self, line: Str) { @lines.push(line) }
}

with Board = FakeBoard {}

const two_attempts = Settings { short: 1s, long: 2s, final: 400ms, verdict: 600ms, attempts: 2 }

fn at(time: Duration) -> MonotonicTime { MonotonicTime.distant_past() + time }

// Opens a session at time 0.
fn open(entrants: [(Str, Int)]) -> Session {
  named = entrants.map(((name, opening_weight)) => Entrant { name, opening_weight })
  Session.open(two_attempts, named, at(0s))
}

fn Session.hear_all(edit self, events: [PlatformEvent]) {
  for event in events { @hear_platform(event, at(0s)) }
}

test "a lifter who follows themselves gets the long clock" {
  var session = open([("ann", 100)])
  expect session.calling == Calling { lifter: 0, deadline: at(1s) }

  session.hear_platform(:overdue, at(1s))
  expect session.calling == Calling { lifter: 0, deadline: at(3s) }
  expect Board.lines == ["call ann 1 100 short", "timeout ann 1 100", "call ann 2 100 long"]
}

test "the session finishes after the last attempt, with each lifter's best good lift" {
  var session = open([("ann", 100), ("bob", 101)])
  session.hear_all([:bar_up, :good_lift, :bar_up, :bad_lift, :bar_up, :good_lift, :overdue])
  session.show_results()
  expect session.ending == :finished
  expect Board.lines.join("\n") == """
    call ann 1 100 short
    good ann 1 100
    call bob 1 101 short
    bad bob 1 101
    call ann 2 101 short
    good ann 2 101
    call bob 2 101 short
    timeout bob 2 101
    result ann 101
    result bob -
    """
}

test "a retried bar call keeps the clock, and a retried verdict call has a new deadline" {
  var session = open([("ann", 100)])
  session.hear_platform(:failed, at(100ms))
  expect session.calling.deadline == at(1s)

  session.hear_platform(:bar_up, at(200ms))
  expect session.calling.deadline == at(800ms)

  session.hear_platform(each(PlatformEvent.failed, :overdue), at(800ms))
  expect session.calling.deadline == at(1400ms)
  expect Board.lines[1..] == ["retry ann bar", "retry ann verdict"]
}

test "the third failure in one calling loses the platform" {
  var session = open([("ann", 100)])
  session.hear_all([:failed, :failed, :overdue, :failed, :bar_up, :overdue])
  expect session.ending is none

  session.hear_all([:failed])
  expect session.ending == :platform_lost
  expect Board.lines.last_items(3) == ["retry ann bar", "retry ann verdict", "lost platform"]
}
