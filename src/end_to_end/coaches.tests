// R7 to R10: reading the coaches, judging their changes, and displacing a lifter.
import server/scenarios { start_command, wait }
import ../main { expect_session, with_scenario }

test "a change in the final stretch is late" with scenarios {
  expect_session(
    """
      set short 1200
      set final 600
      set attempts 1
      lifter ann 100
      coach ann 900 change 105
      """,
    """
      call ann 1 100 short
      change ann 105 late
      timeout ann 1 100
      result ann -
      """,
  )
}

test "refusals aren't counted, and a third change is spent" with scenarios {
  expect_session(
    """
      set short 2400
      set final 400
      set verdict 600
      set attempts 1
      lifter ann 100
      coach ann 200 change 99
      coach ann 200 change 100
      coach ann 200 change 103
      coach ann 200 change 104
      coach ann 200 change 105
      bar ann 1300 up
      verdict ann 200 good
      """,
    """
      call ann 1 100 short
      change ann 99 low
      change ann 100 same
      change ann 103 ok
      change ann 104 ok
      change ann 105 spent
      good ann 1 104
      result ann 104
      """,
  )
}

test "a lifter who asks for more than the next is displaced" with scenarios {
  expect_session(
    """
      set short 1200
      set final 600
      set verdict 600
      set attempts 1
      lifter ann 100
      lifter bob 102
      coach ann 300 change 105
      bar ann 1000 up
      bar ann 300 up
      verdict ann 200 bad
      bar bob 300 up
      verdict bob 200 good
      """,
    """
      call ann 1 100 short
      change ann 105 ok
      displaced ann
      call bob 1 102 short
      good bob 1 102
      call ann 1 105 short
      bad ann 1 105
      result ann -
      result bob 102
      """,
  )
}

test "a bar call that's canceled at once has still used its entry" with scenarios {
  expect_session(
    """
      set attempts 1
      lifter ann 100
      lifter bob 101
      coach ann 0 change 102
      coach bob 1 change 103
      bar ann 300 fail
      bar bob 300 fail
      bar ann 300 up
      bar bob 300 up
      verdict ann 300 good
      verdict bob 300 good
      """,
    """
      call ann 1 100 short
      change ann 102 ok
      displaced ann
      call bob 1 101 short
      change bob 103 ok
      displaced bob
      call ann 1 102 short
      good ann 1 102
      call bob 1 103 short
      good bob 1 103
      result ann 102
      result bob 103
      """,
  )
}

test "a waiting lifter may come down to the called weight, and displaces nobody" with scenarios {
  expect_session(
    """
      set attempts 1
      lifter ann 105
      lifter bob 100
      lifter cat 102
      coach ann 300 change 99
      coach ann 300 change 100
      coach bob 900 change 100
      bar bob 1200 up
      verdict bob 600 good
      coach bob 600 change 104
      bar ann 300 up
      verdict ann 300 good
      bar cat 300 up
      verdict cat 300 bad
      """,
    """
      call bob 1 100 short
      change ann 99 low
      change ann 100 ok
      change bob 100 same
      change bob 104 late
      good bob 1 100
      call ann 1 100 short
      good ann 1 100
      call cat 1 102 short
      bad cat 1 102
      result ann 100
      result bob 100
      result cat -
      """,
  )
}

test "the session outlives a lost coach and a silent verdict" with scenarios {
  expect_session(
    """
      set short 1200
      set final 400
      set verdict 500
      set attempts 1
      lifter ann 100
      coach ann 300 fail
      bar ann 600 up
      verdict ann 0 silence
      verdict ann 200 good
      """,
    """
      call ann 1 100 short
      lost coach ann
      retry ann verdict
      good ann 1 100
      result ann 100
      """,
  )
}

test "silent and failing coaches hold up neither the clock nor another coach" with scenarios {
  file = """
    set attempts 1
    lifter ann 100
    lifter bob 110
    lifter cat 120
    coach ann 0 silence
    coach ann 0 change 130
    coach bob 1000 fail
    coach bob 0 change 130
    coach cat 2000 change 105
    """
  with_scenario(file, () => {
    process = start_command("s.txt")
    started = Clock.monotonic()
    for (time, line) in [
      (1s, "lost coach bob"),
      (2s, "change cat 105 ok"),
      (1m, "timeout ann 1 100"),
      (2m, "timeout cat 1 105"),
      (3m, "timeout bob 1 110"),
    ] {
      wait(started + time - 10ms - Clock.monotonic())
      expect not process.stdout().contains(line)
      wait(20ms)
      expect process.stdout().contains(line)
    }

    expect process.exit_code() == 0
    expect not process.stdout().contains("130")
  })
}

test "the last of 50 coaches is heard on time while all the others are silent" with scenarios {
  names = List.filled_by(50, n => "{"a".repeat(1 + n / 8)}{"b".repeat(n % 8)}")
  lifters = names.map(name => "lifter {name} 100\n").join("")
  with_scenario("{lifters}coach {names[49]} 1000 change 101\n", () => {
    process = start_command("s.txt")
    wait(1010ms)
    expect process.stdout() == "call a 1 100 short\nchange {names[49]} 101 ok\n"
    process.signal(:term)
    expect process.wait_for_exit(10ms) == 5
  })
}
