// R17: overturning a good lift, with or without naming it.
import server/scenarios
import ../main { expect_session }

test "an overturned lift doesn't count, even if it was the lifter's last" with scenarios {
  expect_session(
    """
      set attempts 1
      lifter ann 100
      lifter bob 100
      bar ann 300 up
      verdict ann 300 good
      jury 1000 overturn
      bar bob 900 up
      verdict bob 300 good
      """,
    """
      call ann 1 100 short
      good ann 1 100
      call bob 1 100 short
      overturned ann 1 100
      good bob 1 100
      result ann -
      result bob 100
      """,
  )
}

test "an overturn during a halt lets the lifter try the weight again" with scenarios {
  expect_session(
    """
      set attempts 2
      set loading 2000
      lifter ann 100
      lifter bob 100
      load ann 300 ready
      bar ann 300 up
      verdict ann 600 good
      jury 900 halt
      jury 700 overturn
      jury 400 resume
      bar bob 300 up
      verdict bob 300 good
      bar ann 300 up
      verdict ann 300 good
      load bob 300 ready
      bar bob 300 up
      verdict bob 300 bad
      """,
    """
      call ann 1 100 short
      loading 100
      clock ann stands 60
      loaded 100
      clock ann runs 60
      halted
      good ann 1 100
      call bob 1 100 short
      clock bob stands 60
      overturned ann 1 100
      resumed
      clock bob runs 60
      good bob 1 100
      call ann 2 100 short
      good ann 2 100
      call bob 2 101 short
      loading 101
      clock bob stands 60
      loaded 101
      clock bob runs 60
      bad bob 2 101
      result ann 100
      result bob 100
      """,
  )
}

test "an overturn brings back the earlier best, and a second one does nothing" with scenarios {
  expect_session(
    """
      set attempts 2
      lifter ann 100
      lifter bob 100
      bar ann 300 up
      verdict ann 300 good
      bar bob 300 up
      verdict bob 300 good
      bar ann 300 up
      verdict ann 300 good
      bar bob 300 up
      verdict bob 1200 good
      jury 2500 overturn
      jury 400 overturn
      """,
    """
      call ann 1 100 short
      good ann 1 100
      call bob 1 100 short
      good bob 1 100
      call ann 2 101 short
      good ann 2 101
      call bob 2 101 short
      overturned ann 2 101
      good bob 2 101
      result ann 100
      result bob 101
      """,
  )
}

test "an overturn keeps a weight that was changed since the lift" with scenarios {
  expect_session(
    """
      set attempts 2
      lifter ann 100
      lifter bob 100
      bar ann 300 up
      verdict ann 300 good
      coach ann 1000 change 105
      jury 1400 overturn
      bar bob 1200 up
      verdict bob 300 bad
      bar bob 300 up
      verdict bob 300 good
      bar ann 300 up
      verdict ann 300 bad
      """,
    """
      call ann 1 100 short
      good ann 1 100
      call bob 1 100 short
      change ann 105 ok
      overturned ann 1 100
      bad bob 1 100
      call bob 2 100 long
      good bob 2 100
      call ann 2 105 short
      bad ann 2 105
      result ann -
      result bob 100
      """,
  )
}

test "an overturn lowers the floor, and keeps the count of changes" with scenarios {
  expect_session(
    """
      set attempts 2
      lifter ann 100
      lifter bob 100
      bar ann 300 up
      verdict ann 300 good
      coach ann 1000 change 105
      coach ann 300 change 100
      jury 1700 overturn
      coach ann 800 change 100
      coach ann 300 change 103
      bar bob 2200 up
      verdict bob 300 good
      bar ann 300 up
      verdict ann 300 good
      bar bob 300 up
      verdict bob 300 bad
      """,
    """
      call ann 1 100 short
      good ann 1 100
      call bob 1 100 short
      change ann 105 ok
      change ann 100 low
      overturned ann 1 100
      change ann 100 ok
      change ann 103 spent
      good bob 1 100
      call ann 2 100 short
      good ann 2 100
      call bob 2 101 short
      bad bob 2 101
      result ann 100
      result bob 100
      """,
  )
}

test "there's nothing to overturn at the start, or after a bad lift or a timeout" with scenarios {
  expect_session(
    """
      set attempts 1
      set short 1500
      set final 500
      lifter ann 100
      lifter bob 100
      lifter cy 100
      lifter di 100
      jury 300 overturn
      bar ann 700 up
      verdict ann 300 good
      bar bob 300 up
      verdict bob 300 bad
      jury 1900 overturn
      jury 1300 overturn
      jury 300 fail
      bar di 1100 up
      verdict di 300 good
      """,
    """
      call ann 1 100 short
      good ann 1 100
      call bob 1 100 short
      bad bob 1 100
      call cy 1 100 short
      timeout cy 1 100
      call di 1 100 short
      lost jury
      good di 1 100
      result ann 100
      result bob -
      result cy -
      result di 100
      """,
  )
}

test "an overturn displaces nobody, even if it puts its lifter first" with scenarios {
  expect_session(
    """
      set attempts 3
      lifter ann 100
      lifter bob 98
      bar bob 300 up
      verdict bob 300 good
      bar bob 300 up
      verdict bob 300 good
      bar ann 300 up
      verdict ann 300 good
      jury 2200 overturn
      bar bob 800 up
      verdict bob 300 bad
      bar ann 300 up
      verdict ann 300 good
      bar ann 300 up
      verdict ann 300 bad
      """,
    """
      call bob 1 98 short
      good bob 1 98
      call bob 2 99 long
      good bob 2 99
      call ann 1 100 short
      good ann 1 100
      call bob 3 100 short
      overturned ann 1 100
      bad bob 3 100
      call ann 2 100 short
      good ann 2 100
      call ann 3 101 long
      bad ann 3 101
      result ann 100
      result bob 99
      """,
  )
}

test "an overturn doesn't bring down a calling that has risen past 500 kg" with scenarios {
  expect_session(
    """
      set attempts 2
      lifter ann 500
      bar ann 300 up
      verdict ann 300 good
      jury 900 overturn ann 1
      coach ann 1200 change 500
      bar ann 900 up
      verdict ann 300 bad
      """,
    """
      call ann 1 500 short
      good ann 1 500
      call ann 2 501 long
      overturned ann 1 500
      change ann 500 low
      bad ann 2 501
      result ann -
      """,
  )
}

test "an overturn that names an earlier lift doesn't strike out the one judged since"
    with scenarios {
  expect_session(
    """
      set attempts 1
      lifter ann 100
      lifter bob 101
      lifter cat 102
      bar ann 300 up
      verdict ann 300 good
      bar bob 300 up
      verdict bob 600 good
      jury 1200 halt
      jury 600 overturn ann 1
      jury 300 resume
      bar cat 300 up
      verdict cat 300 bad
      """,
    """
      call ann 1 100 short
      good ann 1 100
      call bob 1 101 short
      halted
      good bob 1 101
      call cat 1 102 short
      clock cat stands 60
      resumed
      clock cat runs 60
      bad cat 1 102
      result ann 100
      result bob 101
      result cat -
      """,
  )
}

test "an overturn that names the latest attempt strikes it out, but not before it has ended"
    with scenarios {
  expect_session(
    """
      set attempts 1
      lifter ann 100
      lifter bob 101
      bar ann 300 up
      verdict ann 300 good
      jury 900 overturn bob 1
      jury 600 overturn ann 1
      coach bob 1200 change 102
      bar bob 1200 up
      verdict bob 300 good
      """,
    """
      call ann 1 100 short
      good ann 1 100
      call bob 1 101 short
      change bob 102 ok
      overturned ann 1 100
      good bob 1 102
      result ann -
      result bob 102
      """,
  )
}
