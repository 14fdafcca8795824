// R15 and R16: the jury's halts, their limits, and standing the clock for them.
import server/scenarios
import ../main { expect_session }

test "a halt keeps the time that's left, and a change is judged by it" with scenarios {
  expect_session(
    """
      set attempts 1
      set short 2500
      set final 1400
      lifter ann 100
      jury 800 halt
      jury 1500 resume
      jury 1000 halt
      jury 800 resume
      coach ann 1900 change 102
      coach ann 1800 change 104
      """,
    """
      call ann 1 100 short
      halted
      clock ann stands 2
      change ann 102 ok
      resumed
      clock ann runs 2
      halted
      clock ann stands 1
      change ann 104 late
      resumed
      clock ann runs 1
      timeout ann 1 102
      result ann -
      """,
  )
}

test "a halt carries over to the next calling, and a bad last lift doesn't wait for it"
    with scenarios {
  expect_session(
    """
      set attempts 2
      set loading 1000
      lifter ann 100
      load ann 300 ready
      bar ann 300 up
      verdict ann 600 good
      load ann 300 ready
      bar ann 300 up
      verdict ann 600 bad
      jury 900 halt
      jury 1000 resume
      jury 600 halt
      """,
    """
      call ann 1 100 short
      loading 100
      clock ann stands 60
      loaded 100
      clock ann runs 60
      halted
      good ann 1 100
      call ann 2 101 long
      loading 101
      clock ann stands 120
      loaded 101
      resumed
      clock ann runs 120
      halted
      bad ann 2 101
      result ann 100
      """,
  )
}

test "loading and displacement go on during a halt" with scenarios {
  expect_session(
    """
      set attempts 1
      set loading 2000
      lifter ann 100
      lifter bob 100
      jury 300 halt
      jury 600 resume
      coach ann 600 change 101
      load ann 1200 ready
      load bob 700 ready
      bar bob 300 up
      verdict bob 300 good
      load ann 300 ready
      bar ann 300 up
      verdict ann 300 bad
      """,
    """
      call ann 1 100 short
      loading 100
      clock ann stands 60
      halted
      change ann 101 ok
      displaced ann
      call bob 1 100 short
      loading 100
      clock bob stands 60
      resumed
      loaded 100
      clock bob runs 60
      good bob 1 100
      call ann 1 101 short
      loading 101
      clock ann stands 60
      loaded 101
      clock ann runs 60
      bad ann 1 101
      result ann -
      result bob 100
      """,
  )
}

test "a halt runs to its limit once the jury is lost, and a second halt doesn't extend it"
    with scenarios {
  expect_session(
    """
      set attempts 1
      set halt 1500
      lifter ann 100
      jury 300 resume
      jury 1200 halt
      jury 600 halt
      jury 300 fail
      jury 300 resume
      bar ann 1800 up
      bar ann 300 up
      verdict ann 300 good
      coach ann 3900 change 101
      """,
    """
      call ann 1 100 short
      halted
      clock ann stands 59
      lost jury
      resumed
      clock ann runs 59
      good ann 1 100
      result ann 100
      """,
  )
}

test "a halt's limit doesn't end a later halt" with scenarios {
  expect_session(
    """
      set attempts 1
      set halt 1000
      lifter ann 100
      jury 300 halt
      jury 300 resume
      jury 300 halt
      coach ann 1600 fail
      """,
    """
      call ann 1 100 short
      halted
      clock ann stands 60
      resumed
      clock ann runs 60
      halted
      clock ann stands 60
      lost coach ann
      resumed
      clock ann runs 60
      timeout ann 1 100
      result ann -
      """,
  )
}

test "a later halt ends at its own limit, and the lift then goes ahead" with scenarios {
  expect_session(
    """
      set attempts 1
      set halt 1200
      lifter ann 100
      jury 400 halt
      jury 300 resume
      jury 300 halt
      coach ann 1900 fail
      bar ann 0 silence
      bar ann 0 silence
      bar ann 300 up
      verdict ann 300 good
      """,
    """
      call ann 1 100 short
      halted
      clock ann stands 60
      resumed
      clock ann runs 60
      halted
      clock ann stands 60
      lost coach ann
      resumed
      clock ann runs 60
      good ann 1 100
      result ann 100
      """,
  )
}
