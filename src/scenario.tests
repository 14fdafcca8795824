test "every kind of line is read, into its own queue" {
  scenario = parse("""
    # A comment, and then an empty line.

    jury 12 halt
    lifter ann 500
    set short 2
    set long 600000
    set final 1
    set verdict 3
    set loading 4
    set halt 5
    set attempts 6
    lifter abcdefghijklmnoz 1
    coach ann 0 change 1
    bar ann 600000 up
    verdict ann 1 good
    coach ann 2 fail
    bar ann 3 fail
    verdict ann 4 bad
    coach ann 5 silence
    bar ann 6 silence
    verdict ann 7 fail
    load ann 9 ready
    load ann 10 fail
    load ann 11 silence
    jury 0 resume
    jury 15 overturn
    jury 16 overturn ann 6
    jury 17 overturn abcdefghijklmnoz 1
    jury 13 fail
    jury 14 silence
    verdict abcdefghijklmnoz 8 silence
    """)
  expect scenario.settings == Settings {
    short: 2ms,
    long: 10m,
    final: 1ms,
    verdict: 3ms,
    loading: 4ms,
    halt: 5ms,
    attempts: 6,
  }

  expect scenario.entrants == [
    Entrant { name: "ann", opening_weight: 500 },
    Entrant { name: "abcdefghijklmnoz", opening_weight: 1 },
  ]

  expect scenario.cues.jury.map(cue => cue) == [
    :answer(12ms, :halt),
    :answer(0ms, :resume),
    :answer(15ms, :overturn(none)),
    :answer(16ms, :overturn(NamedAttempt { lifter: 0, attempt: 6 })),
    :answer(17ms, :overturn(NamedAttempt { lifter: 1, attempt: 1 })),
    :answer(13ms, :failed),
    :silence,
  ]

  ann = scenario.cues.by_lifter[0]
  expect ann.coach.map(cue => cue) == [:answer(0ms, :change(1)), :answer(2ms, :failed), :silence]
  expect ann.load.map(cue => cue) == [:answer(9ms, :ready), :answer(10ms, :failed), :silence]
  expect ann.bar.map(cue => cue) == [:answer(10m, :up), :answer(3ms, :failed), :silence]
  expect ann.verdict.map(cue => cue)
    == [:answer(1ms, :good), :answer(4ms, :bad), :answer(7ms, :failed)]
  expect scenario.cues.by_lifter[1].verdict.map(cue => cue) == [:silence]
}

test "settings have the spec's defaults" {
  expect parse("lifter ann 100\n").settings == Settings {
    short: 60000ms,
    long: 120000ms,
    final: 30000ms,
    verdict: 30000ms,
    loading: none,
    halt: 600000ms,
    attempts: 3,
  }
}

const bad_lines: List<Text> = [
  " ",
  "\r",
  " # indented",
  "ann",
  "lift bob 100",
  "Lifter bob 100",
  "lifter bob",
  "lifter bob 100 1",
  "lifter  bob 100",
  "lifter bob 100 ",
  "lifter\tbob\t100",
  "lifter bob 100\r",
  "lifter ann 101",
  "lifter Bob 100",
  "lifter b0b 100",
  "lifter zoë 100",
  "lifter  100",
  "lifter abcdefghijklmnopq 100",
  "lifter bob 0",
  "lifter bob 501",
  "lifter bob 0100",
  "lifter bob +100",
  "lifter bob -1",
  "lifter bob 1_0",
  "lifter bob 1.5",
  "lifter bob ",
  "lifter bob 18446744073709551716",
  "set verdict 5",
  "set pause 5",
  "set short",
  "set short 0",
  "set long 600001",
  "set final 0",
  "set loading 0",
  "set loading 600001",
  "set halt 0",
  "set halt 600001",
  "set attempts 0",
  "set attempts 7",
  "set attempts 1 1",
  "bar bob 0 up",
  "bar ann up",
  "bar ann 0",
  "bar ann 00 up",
  "bar ann 600001 silence",
  "bar ann  up",
  "bar ann 0 good",
  "bar ann 0 up 1",
  "verdict ann 0 up",
  "verdict ann x silence",
  "coach ann 0 change",
  "coach ann 0 change 0",
  "coach ann 0 change 501",
  "coach ann 0 fail 100",
  "coach ann 0 change 100 1",
  "load bob 0 ready",
  "load ann 0 up",
  "load ann 0 ready 100",
  "jury halt",
  "jury ann 0 halt",
  "jury 0 ready",
  "jury 0 halt 1",
  "jury 0 overturn ann",
  "jury 0 overturn 1",
  "jury 0 overturn bob 1",
  "jury 0 overturn ann 0",
  "jury 0 overturn ann 7",
  "jury 0 overturn ann 01",
  "jury 0 overturn ann 1 100",
  "jury 0 halt ann 1",
  "jury 0",
  "verdict ann 0 overturn",
  "jury 600001 silence",
  "judge ann 0 fail",
]

test "the first bad line is reported, counting all lines" {
  for line in bad_lines {
    file = "# one\n\nlifter ann 100\nset verdict 5\n{line}\nlifter bob 100\nalso bad\n"
    expect parse(file) fails :line(5)
  }
}

test "bytes outside ASCII are only allowed in a comment" {
  expect parse(concat(["#", [255], "\nlifter ann 100\n"])) succeeds
  expect parse(concat(["lifter ann 100\nlifter b", [255], " 100\n"])) fails :line(2)
}

test "a 51st lifter is a bad line" {
  lines = List.filled_by(51, n => "lifter {"a".repeat(1 + n / 8)}{"b".repeat(n % 8)} 100")
  expect parse(lines[..50].join("\n")).entrants.size == 50
  expect parse(lines.join("\n")) fails :line(51)
}

test "a bad line comes before no lifters, and that comes before the settings" {
  expect parse("") fails :no_lifters
  expect parse("set short 5\nbad\n") fails :line(2)
  expect parse("set short 5\n") fails :no_lifters
  expect parse("set short 5\nlifter ann 100\n") fails :settings
}

test "final is below short, which may equal long" {
  expect parse("lifter ann 100\nset final 60000") fails :settings
  expect parse("lifter ann 100\nset long 59999") fails :settings
  expect parse("lifter ann 100\nset final 59999\nset long 60000") succeeds
}

test "a load line needs loading to be set, anywhere in the file" {
  file = "lifter ann 100\nlifter bob 100\nload bob 0 {each("ready", "fail", "silence")}\n"
  expect parse(file) fails :settings
  expect parse("{file}bad") fails :line(4)
  expect parse("{file}set loading 600000") succeeds
}
