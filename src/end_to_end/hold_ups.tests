// R8, R13 and R16: what falls due while the process is suspended is heard afterward, in order.
import server/scenarios { HostProcess, start_command, wait }
import ../main { with_scenario }
import ./signals { stop_signals }

// Starts the program and suspends it at 100 ms. Returns at 2600 ms, with it still suspended.
fn start_and_suspend() -> HostProcess {
  process = start_command("s.txt")
  wait(100ms)
  process.signal(:stop)
  wait(2500ms)
  process
}

// Runs a session of one attempt, with that hold-up in it.
fn expect_after_hold_up(items: [Str], lines: [Str]) {
  with_scenario("set final 400\nset attempts 1\n{items.join("\n")}", () => {
    process = start_and_suspend()
    process.signal(:cont)
    expect process.wait_for_exit(1m) == 0
    expect process.stdout().lines() == lines
  })
}

test "after a hold-up, a change still comes before a bar that went up later" with scenarios {
  expect_after_hold_up(
    [
      "set short 5000",
      "lifter ann 100",
      "coach ann 500 change 105",
      "bar ann 1500 up",
      "verdict ann 200 good",
    ],
    ["call ann 1 100 short", "change ann 105 ok", "good ann 1 105", "result ann 105"],
  )
}

test "after a hold-up, a change still comes after a bar that went up earlier" with scenarios {
  expect_after_hold_up(
    [
      "set short 5000",
      "lifter ann 100",
      "coach ann 1500 change 105",
      "bar ann 500 up",
      "verdict ann 200 good",
    ],
    ["call ann 1 100 short", "change ann 105 late", "good ann 1 100", "result ann 100"],
  )
}

// It's late because R8 judges it when it's taken, and by then no time remains.
test "after a hold-up, a change that came before the clock ran out is answered" with scenarios {
  expect_after_hold_up(
    ["set short 2000", "lifter ann 100", "coach ann 500 change 105"],
    ["call ann 1 100 short", "change ann 105 late", "timeout ann 1 100", "result ann -"],
  )
}

test "after a hold-up, the clock keeps its place when a bar call is retried" with scenarios {
  later = each("coach ann 2000 change 105", "bar ann 0 up")
  expect_after_hold_up(
    ["set short 1000", "lifter ann 100", "bar ann 500 fail", later, "verdict ann 0 good"],
    ["call ann 1 100 short", "retry ann bar", "timeout ann 1 100", "result ann -"],
  )
}

test "after a hold-up, a displaced lifter's bar isn't taken for the next one's" with scenarios {
  expect_after_hold_up(
    [
      "set short 5000",
      "lifter ann 100",
      "lifter bob 102",
      "coach ann 500 change 105",
      "bar ann 1500 up",
      "verdict bob 0 good",
    ],
    [
      "call ann 1 100 short",
      "change ann 105 ok",
      "displaced ann",
      "call bob 1 102 short",
      "timeout bob 1 102",
      "call ann 1 105 short",
      "timeout ann 1 105",
      "result ann -",
      "result bob -",
    ],
  )
}

test "after a hold-up, a bar that went up during a halt isn't taken" with scenarios {
  expect_after_hold_up(
    [
      "set short 5000", "lifter ann 100", "jury 500 halt", "jury 300 resume", "bar ann 1000 up",
      "verdict ann 0 good",
    ],
    [
      "call ann 1 100 short",
      "halted",
      "clock ann stands 3",
      "resumed",
      "clock ann runs 3",
      "timeout ann 1 100",
      "result ann -",
    ],
  )
}

test "after a hold-up, a halt can't stand a clock that has run out, which keeps its place"
    with scenarios {
  expect_after_hold_up(
    [
      "set short 2000",
      "lifter ann 100",
      "jury 500 halt",
      "bar ann 1000 {each("up", "fail")}",
      "coach ann 1500 change 105",
      "jury 1800 fail",
      "verdict ann 0 good",
    ],
    ["call ann 1 100 short", "halted", "change ann 105 late", "timeout ann 1 100", "result ann -"],
  )
}

test "after a hold-up, a halt's limit keeps its place among the answers" with scenarios {
  expect_after_hold_up(
    [
      "set short 5000",
      "set halt 1000",
      "lifter ann 100",
      "jury 50 halt",
      "coach ann 500 change 105",
      "jury 1500 fail",
    ],
    [
      "call ann 1 100 short",
      "halted",
      "clock ann stands 5",
      "change ann 105 ok",
      "resumed",
      "clock ann runs 5",
      "lost jury",
      "timeout ann 1 105",
      "result ann -",
    ],
  )
}

test "after a hold-up, a bar that was loaded for the old weight isn't taken for the new"
    with scenarios {
  expect_after_hold_up(
    [
      "set short 5000",
      "set loading 5000",
      "lifter ann 100",
      "coach ann 500 change 105",
      "load ann 1000 ready",
      "load ann 0 fail",
      "load ann 0 ready",
    ],
    [
      "call ann 1 100 short",
      "loading 100",
      "clock ann stands 5",
      "change ann 105 ok",
      "loading 105",
      "retry ann load",
      "loaded 105",
      "clock ann runs 5",
      "timeout ann 1 105",
      "result ann -",
    ],
  )
}

test "after a hold-up, an overturn only reaches a lift whose verdict came before it"
    with scenarios {
  (ms, is_overturned) = each((500, false), (1500, true))
  var lines: List<Str> = ["call ann 1 100 short", "good ann 1 100", "call bob 1 100 short"]
  if is_overturned { lines.push("overturned ann 1 100") }
  lines.extend([
    "timeout bob 1 100",
    if is_overturned { "result ann -" } else { "result ann 100" },
    "result bob -",
  ])
  expect_after_hold_up(
    [
      "set short 5000",
      "lifter ann 100",
      "lifter bob 100",
      "bar ann 0 up",
      "verdict ann 1000 good",
      "jury {ms} overturn",
    ],
    lines,
  )
}

test "after a hold-up, an overturn only reaches the last lift if it came before the halt's limit"
    with scenarios {
  (ms, is_overturned) = each((800, true), (1500, false))
  var lines: List<Str> = ["call ann 1 100 short", "halted", "good ann 1 100"]
  if is_overturned { lines.push("overturned ann 1 100") }
  lines.extend(["resumed", if is_overturned { "result ann -" } else { "result ann 100" }])
  expect_after_hold_up(
    [
      "set halt 1000",
      "lifter ann 100",
      "bar ann 0 up",
      "verdict ann 500 good",
      "jury 50 halt",
      "jury {ms} overturn",
    ],
    lines,
  )
}

test "a signal during a hold-up doesn't drop what had already come" with scenarios {
  file = """
    lifter ann 100
    lifter bob 120
    bar ann 0 up
    coach bob 500 change 121
    verdict ann 1000 good
    coach ann 1500 change 105
    """
  with_scenario(file, () => {
    process = start_and_suspend()
    process.signal(each(stop_signals))
    process.signal(:cont)
    expect process.wait_for_exit(10ms) == 5
    expect process.stdout() == """
      call ann 1 100 short
      change bob 121 ok
      good ann 1 100
      call ann 2 101 long
      change ann 105 ok
      stopped
      result ann 100
      result bob -

      """
  })
}
