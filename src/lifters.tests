fn ann() -> Lifter {
  Lifter { start_number: 0, name: "ann", weight: 100, attempts_left: 3 }
}

fn bob() -> Lifter { Lifter { ..ann(), start_number: 1, name: "bob" } }

test "each of R1's tie-breaks outranks the later ones" {
  expect next_lifter([bob(), ann()]) == ann()

  earlier = Lifter { ..bob(), attempt: 2, last_ended: 1 }
  expect next_lifter([Lifter { ..ann(), attempt: 2, last_ended: 2 }, earlier]) == earlier

  fresher = Lifter { ..bob(), attempt: 2, last_ended: 3 }
  expect next_lifter([Lifter { ..ann(), attempt: 3, last_ended: 2 }, fresher]) == fresher

  lighter = Lifter { ..bob(), weight: 99, attempt: 3, last_ended: 2 }
  expect next_lifter([ann(), lighter]) == lighter
}

test "a lifter with no attempts left isn't called" {
  finished = Lifter { ..ann(), weight: 50, attempts_left: 0 }
  expect next_lifter([finished, bob()]) == bob()
  expect next_lifter([finished]) is none
  expect next_lifter([]) is none
}

test clock_length {
  none, 0, 1s, 2s => 1s
  1, 0, 1s, 2s    => 1s
  0, 0, 1s, 2s    => 2s
}

test "a good lift adds a kilogram, and a bad one keeps the weight" {
  var lifter = Lifter { ..ann(), changes: 2 }
  lifter.end_attempt(true, 4)
  after_good = Lifter {
    ..ann(),
    weight: 101,
    floor: 101,
    attempt: 2,
    attempts_left: 2,
    last_ended: 4,
    best: 100,
  }

  expect lifter == after_good

  lifter.end_attempt(false, 7)
  expect lifter == Lifter { ..after_good, attempt: 3, attempts_left: 1, last_ended: 7 }
}
