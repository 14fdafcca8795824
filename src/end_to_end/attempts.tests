// R1 to R6: the order of the lifters, their clocks, and calls that fail.
import server/scenarios
import ../main { expect_session }

test "one good lift" with scenarios {
  expect_session(
    """
      set short 1000
      set final 400
      set verdict 600
      set attempts 1
      lifter ann 100
      bar ann 300 up
      verdict ann 200 good
      """,
    """
      call ann 1 100 short
      good ann 1 100
      result ann 100
      """,
  )
}

test "a lifter who follows themselves has the long clock to lift in" with scenarios {
  expect_session(
    """
      set short 1000
      set long 2000
      set final 400
      set verdict 600
      set attempts 2
      lifter ann 100
      bar ann 200 up
      verdict ann 200 good
      bar ann 1400 up
      verdict ann 200 bad
      """,
    """
      call ann 1 100 short
      good ann 1 100
      call ann 2 101 long
      bad ann 2 101
      result ann 100
      """,
  )
}

test "the lower attempt goes first, and a silent bar times out" with scenarios {
  expect_session(
    """
      set short 1000
      set long 2000
      set final 400
      set verdict 600
      set attempts 2
      lifter ann 100
      lifter bob 101
      bar ann 200 up
      verdict ann 200 good
      bar bob 200 up
      verdict bob 200 good
      bar ann 200 up
      verdict ann 200 good
      bar bob 0 silence
      """,
    """
      call ann 1 100 short
      good ann 1 100
      call bob 1 101 short
      good bob 1 101
      call ann 2 101 short
      good ann 2 101
      call bob 2 102 short
      timeout bob 2 102
      result ann 101
      result bob 101
      """,
  )
}

test "at the same weight and attempt, whoever lifted earlier goes first" with scenarios {
  expect_session(
    """
      set attempts 2
      lifter ann 101
      lifter bob 100
      bar bob 300 up
      verdict bob 300 good
      bar ann 300 up
      verdict ann 300 bad
      bar bob 300 up
      verdict bob 300 bad
      bar ann 300 up
      verdict ann 300 good
      """,
    """
      call bob 1 100 short
      good bob 1 100
      call ann 1 101 short
      bad ann 1 101
      call bob 2 101 short
      bad bob 2 101
      call ann 2 101 short
      good ann 2 101
      result ann 101
      result bob 100
      """,
  )
}

test "three failed bar calls lose the platform" with scenarios {
  expect_session(
    """
      set short 1200
      set final 600
      set attempts 1
      lifter ann 100
      bar ann 200 fail
      bar ann 200 fail
      bar ann 200 fail
      """,
    """
      call ann 1 100 short
      retry ann bar
      retry ann bar
      lost platform
      result ann -
      """,
    exit_code: 4,
    stderr: "platform lost\n",
  )
}

test "retried bar calls don't put off the timeout, and the next calling counts failures afresh"
    with scenarios {
  expect_session(
    """
      set attempts 2
      set short 1200
      set long 2000
      set final 400
      lifter ann 100
      bar ann 300 fail
      bar ann 300 fail
      bar ann 900 up
      bar ann 300 fail
      bar ann 300 up
      verdict ann 300 fail
      verdict ann 300 good
      """,
    """
      call ann 1 100 short
      retry ann bar
      retry ann bar
      timeout ann 1 100
      call ann 2 100 long
      retry ann bar
      retry ann verdict
      good ann 2 100
      result ann 100
      """,
  )
}
