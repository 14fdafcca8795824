import ./board { FakeBoard }

with Board = FakeBoard {}

const two_attempts = Settings { short: 1s, long: 2s, final: 400ms, verdict: 600ms, attempts: 2 }

fn at(time: Duration) -> MonotonicTime { MonotonicTime.distant_past() + time }

// Opens a session at time 0.
fn open(entrants: [(Str, Int)]) -> Session {
  named = entrants.map(((name, opening_weight)) => Entrant { name, opening_weight })
  Session.open(two_attempts, named, at(0s))
}

fn Session.hear_all(edit self, events: [PlatformEvent]) {
  for event in events { @hear_platform(event, at(0s)) }
}

test "a lifter who follows themselves gets the long clock" {
  var session = open([("ann", 100)])
  expect session.calling == Calling { lifter: 0, stage: :running(at(1s)) }

  session.hear_platform(:overdue, at(1s))
  expect session.calling == Calling { lifter: 0, stage: :running(at(3s)) }
  expect Board.lines == ["call ann 1 100 short", "timeout ann 1 100", "call ann 2 100 long"]
}

test "the session finishes after the last attempt, with each lifter's best good lift" {
  var session = open([("ann", 100), ("bob", 101)])
  session.hear_all([:bar_up, :good_lift, :bar_up, :bad_lift, :bar_up, :good_lift, :overdue])
  session.show_results()
  expect session.ending == :finished
  expect Board.lines.join("\n") == """
    call ann 1 100 short
    good ann 1 100
    call bob 1 101 short
    bad bob 1 101
    call ann 2 101 short
    good ann 2 101
    call bob 2 101 short
    timeout bob 2 101
    result ann 101
    result bob -
    """
}

test "a retried bar call keeps the clock, and a retried verdict call has a new deadline" {
  var session = open([("ann", 100)])
  session.hear_platform(:failed, at(100ms))
  expect session.calling.deadline() == at(1s)

  session.hear_platform(:bar_up, at(200ms))
  expect session.calling.deadline() == at(800ms)

  session.hear_platform(each(PlatformEvent.failed, :overdue), at(800ms))
  expect session.calling.deadline() == at(1400ms)
  expect Board.lines[1..] == ["retry ann bar", "retry ann verdict"]
}

test "the third failure in one calling loses the platform" {
  var session = open([("ann", 100)])
  session.hear_all([:failed, :failed, :overdue, :failed, :bar_up, :overdue])
  expect session.ending is none

  session.hear_all([:failed])
  expect session.ending == :platform_lost
  expect Board.lines.last_items(3) == ["retry ann bar", "retry ann verdict", "lost platform"]
}

test "a called lifter who is still first keeps the calling, at the new weight" {
  var session = open([("ann", 100), ("bob", 105)])
  calling = session.calling
  session.hear_coach(0, :change(105), at(599ms))
  session.hear_coach(1, :change(104), at(599ms))
  session.hear_coach(0, :change(106), at(600ms))
  expect session.calling == calling
  expect Board.lines[1..] == ["change ann 105 ok", "change bob 104 low", "change ann 106 late"]
}

test "a displaced lifter keeps their attempt and their count of changes, but not the failures" {
  var session = open([("ann", 100), ("bob", 102)])
  session.hear_all([:failed, :failed])
  session.hear_coach(0, :change(103), at(300ms))
  expect session.calling == Calling { lifter: 1, stage: :running(at(1300ms)) }

  session.hear_coach(1, :change(110), at(400ms))
  session.hear_coach(0, :change(104), at(500ms))
  session.hear_coach(0, :change(105), at(600ms))
  expect Board.lines[3..].join("\n") == """
    change ann 103 ok
    displaced ann
    call bob 1 102 short
    change bob 110 ok
    displaced bob
    call ann 1 103 short
    change ann 104 ok
    change ann 105 spent
    """
}

test "a waiting lifter who becomes first doesn't displace the called one" {
  var session = open([("ann", 105), ("bob", 100)])
  calling = session.calling
  session.hear_coach(0, :change(100), at(100ms))
  session.hear_coach(1, :change(100), at(200ms))  // A refusal doesn't apply R1 again either.
  expect session.calling == calling
  expect Board.lines[1..] == ["change ann 100 ok", "change bob 100 same"]
}

test "a change is late while the verdict is awaited, and done after the last attempt" {
  var session = open([("ann", 100), ("bob", 200)])
  session.hear_all([:bar_up])
  session.hear_coach(0, :change(105), at(0s))
  session.hear_coach(1, :change(199), at(0s))
  expect Board.lines.last_items(2) == ["change ann 105 late", "change bob 199 ok"]

  session.hear_all([:good_lift, :overdue])
  session.hear_coach(0, :change(300), at(0s))
  session.hear_coach(0, :failed, at(0s))
  expect Board.lines.last_items(2) == ["change ann 300 done", "lost coach ann"]
}

test "an automatic rise may pass 500 kg" {
  var session = open([("ann", 500)])
  session.hear_all([:bar_up, :good_lift])
  session.hear_coach(0, :change(500), at(0s))
  expect Board.lines.last_items(2) == ["call ann 2 501 long", "change ann 500 low"]
}

test "an overturn doesn't bring the bar down from another lifter's heavier calling" {
  var session = open([("ann", 100), ("bob", each(100, 101))])
  session.hear_all([:bar_up, :good_lift])
  session.hear_coach(1, :change(101), at(0s))  // Bob is now at 101, if he wasn't called at it.
  session.hear_jury(:overturn(none), at(0s))
  expect session.lifters[0].best is none and session.lifters[0].floor == 100

  session.hear_coach(0, :change(100), at(0s))
  session.hear_all([:overdue])
  expect Board.lines.last_items(4)
    == ["overturned ann 1 100", "change ann 100 low", "timeout bob 1 101", "call ann 2 101 short"]
}

test "a lifter who is already called again keeps that calling and its weight after an overturn" {
  var session = open([("ann", 100)])
  session.hear_all([:bar_up, :good_lift])
  is_bar_up = each(false, true)
  if is_bar_up { session.hear_all([:bar_up]) }
  calling = session.calling
  session.hear_jury(:overturn(none), at(0s))
  expect session.calling == calling

  if not is_bar_up { session.hear_all([:bar_up]) }
  session.hear_all([:bad_lift])
  session.show_results()
  expect Board.lines[2..]
    == ["call ann 2 101 long", "overturned ann 1 100", "bad ann 2 101", "result ann -"]
}

test "an overturn keeps a weight that was changed and then changed back" {
  var session = open([("ann", 100), ("bob", 100)])
  session.hear_all([:bar_up, :good_lift])
  session.hear_coach(0, :change(105), at(0s))
  session.hear_coach(0, :change(101), at(0s))
  session.hear_jury(:overturn(none), at(0s))
  expect session.lifters[0].weight == 101 and session.lifters[0].changes == 2
}

test "neither a refused change nor one from before the lift keeps the weight from returning" {
  var session = open([("ann", 99), ("bob", 100)])
  session.hear_coach(0, :change(100), at(0s))
  session.hear_all([:bar_up, :good_lift])
  session.hear_coach(0, :change(101), at(0s))
  session.hear_jury(:overturn(none), at(0s))
  session.hear_all([:overdue])
  expect Board.lines.last_items(4)
    == ["change ann 101 same", "overturned ann 1 100", "timeout bob 1 100", "call ann 2 100 short"]
}
