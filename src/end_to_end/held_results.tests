// R11 and P14: when the results wait for a halt over a good lift, and when they don't.
import server/scenarios
import ../main { expect_session }

test "a last lift that's judged good during a halt can be overturned until the resume"
    with scenarios {
  expect_session(
    """
      set attempts 1
      lifter ann 100
      bar ann 300 up
      verdict ann 600 good
      jury 600 halt
      jury 600 overturn
      jury 300 resume
      """,
    """
      call ann 1 100 short
      halted
      good ann 1 100
      overturned ann 1 100
      resumed
      result ann -
      """,
  )
}

test "the wait over the last lift ends at the halt's limit, and every change is done"
    with scenarios {
  expect_session(
    """
      set halt 1800
      set verdict 900
      set attempts 1
      lifter ann 100
      bar ann 300 up
      verdict ann 600 good
      jury 600 halt
      jury 900 halt
      jury 600 fail
      coach ann 1800 change 105
      coach ann 900 change 106
      """,
    """
      call ann 1 100 short
      halted
      good ann 1 100
      change ann 105 done
      lost jury
      resumed
      result ann 100
      """,
  )
}

test "nothing is loaded during the wait over the last lift, which an overturn can name"
    with scenarios {
  expect_session(
    """
      set attempts 2
      set loading 1000
      set halt 1500
      lifter ann 100
      load ann 300 ready
      bar ann 300 up
      verdict ann 300 good
      load ann 300 ready
      bar ann 300 up
      verdict ann 600 good
      jury 1800 halt
      jury 600 overturn ann 1
      jury 600 overturn ann 2
      coach ann 2700 change 105
      """,
    """
      call ann 1 100 short
      loading 100
      clock ann stands 60
      loaded 100
      clock ann runs 60
      good ann 1 100
      call ann 2 101 long
      loading 101
      clock ann stands 120
      loaded 101
      clock ann runs 120
      halted
      good ann 2 101
      change ann 105 done
      overturned ann 2 101
      resumed
      result ann 100
      """,
  )
}

test "a last lift that's judged after the halt has ended ends the session at once" with scenarios {
  expect_session(
    """
      set attempts 1
      lifter ann 100
      bar ann 300 up
      verdict ann 900 good
      jury 600 halt
      jury 300 resume
      jury 600 overturn
      """,
    """
      call ann 1 100 short
      halted
      resumed
      good ann 1 100
      result ann 100
      """,
  )
}

test "a halt that follows the one over the last lift comes too late" with scenarios {
  expect_session(
    """
      set attempts 1
      lifter ann 100
      bar ann 300 up
      verdict ann 600 good
      jury 600 halt
      jury 600 resume
      jury 0 halt
      jury 0 overturn
      """,
    """
      call ann 1 100 short
      halted
      good ann 1 100
      resumed
      result ann 100
      """,
  )
}

test "a lost platform ends the session at once, even during a halt over a good lift"
    with scenarios {
  expect_session(
    """
      set loading 1000
      lifter ann 100
      load ann 0 ready
      bar ann 300 up
      verdict ann 600 good
      jury 600 halt
      load ann 300 fail
      load ann 300 fail
      load ann 300 fail
      jury 2000 overturn
      """,
    """
      call ann 1 100 short
      loading 100
      clock ann stands 60
      loaded 100
      clock ann runs 60
      halted
      good ann 1 100
      call ann 2 101 long
      loading 101
      clock ann stands 120
      retry ann load
      retry ann load
      lost platform
      result ann 100
      """,
    exit_code: 4,
    stderr: "platform lost\n",
  )
}

test "an overturn that names its lift comes too late once the platform is lost" with scenarios {
  expect_session(
    """
      lifter ann 100
      load ann 300 ready
      bar ann 300 up
      verdict ann 600 good
      jury 900 halt
      load ann 300 fail
      load ann 300 fail
      load ann 300 fail
      jury 1800 overturn ann 1
      set loading 1000
      """,
    """
      call ann 1 100 short
      loading 100
      clock ann stands 60
      loaded 100
      clock ann runs 60
      halted
      good ann 1 100
      call ann 2 101 long
      loading 101
      clock ann stands 120
      retry ann load
      retry ann load
      lost platform
      result ann 100
      """,
    exit_code: 4,
    stderr: "platform lost\n",
  )
}
