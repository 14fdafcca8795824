// R14 and R16: loading the bar, and standing the clock for it.
import server/scenarios
import ../main { expect_session }

test "the clock stands while the bar is loaded, unless it already holds the weight" with scenarios {
  expect_session(
    """
      set attempts 1
      set loading 2000
      lifter ann 100
      lifter bob 100
      load ann 400 ready
      bar ann 300 up
      verdict ann 300 good
      coach bob 2500 change 104
      bar bob 2000 up
      load bob 600 ready
      bar bob 300 up
      verdict bob 300 good
      """,
    """
      call ann 1 100 short
      loading 100
      clock ann stands 60
      loaded 100
      clock ann runs 60
      good ann 1 100
      call bob 1 100 short
      change bob 104 ok
      loading 104
      clock bob stands 59
      loaded 104
      clock bob runs 59
      good bob 1 104
      result ann 100
      result bob 104
      """,
  )
}

test "a further new weight, or displacement, cancels the load call" with scenarios {
  expect_session(
    """
      set attempts 1
      set loading 1500
      lifter ann 100
      lifter bob 105
      coach ann 300 change 103
      coach ann 600 change 107
      load ann 600 ready
      load ann 900 ready
      load bob 300 fail
      load bob 400 ready
      bar bob 300 up
      verdict bob 300 bad
      load ann 300 ready
      bar ann 300 up
      verdict ann 300 good
      """,
    """
      call ann 1 100 short
      loading 100
      clock ann stands 60
      change ann 103 ok
      loading 103
      change ann 107 ok
      displaced ann
      call bob 1 105 short
      loading 105
      clock bob stands 60
      retry bob load
      loaded 105
      clock bob runs 60
      bad bob 1 105
      call ann 1 107 short
      loading 107
      clock ann stands 60
      loaded 107
      clock ann runs 60
      good ann 1 107
      result ann 107
      result bob -
      """,
  )
}

test "a new weight at the moment of the call still cancels the load call" with scenarios {
  expect_session(
    """
      set attempts 1
      set loading 1000
      lifter ann 100
      coach ann 0 change 101
      load ann 300 fail
      load ann 600 ready
      """,
    """
      call ann 1 100 short
      loading 100
      clock ann stands 60
      change ann 101 ok
      loading 101
      loaded 101
      clock ann runs 60
      timeout ann 1 101
      result ann -
      """,
  )
}

test "failed and overdue load calls count toward the three failures" with scenarios {
  expect_session(
    """
      set attempts 1
      set loading 500
      lifter ann 100
      load ann 0 silence
      load ann 250 ready
      bar ann 300 fail
      bar ann 0 silence
      coach ann 2250 change 102
      load ann 250 fail
      """,
    """
      call ann 1 100 short
      loading 100
      clock ann stands 60
      retry ann load
      loaded 100
      clock ann runs 60
      retry ann bar
      change ann 102 ok
      loading 102
      clock ann stands 59
      lost platform
      result ann -
      """,
    exit_code: 4,
    stderr: "platform lost\n",
  )
}

test "a silent loader loses the platform, even during a halt" with scenarios {
  expect_session(
    """
      set loading 1000
      lifter ann 100
      jury 300 halt
      """,
    """
      call ann 1 100 short
      loading 100
      clock ann stands 60
      halted
      retry ann load
      retry ann load
      lost platform
      result ann -
      """,
    exit_code: 4,
    stderr: "platform lost\n",
  )
}
