// R12: an interrupt, a termination or a hang-up stops the session, and its results are printed.
import unix
import server/scenarios { start_command, wait }
import ../main { with_scenario }

pub const stop_signals: List<unix.SignalKind> = [:int, :term, :hup]

// Starts the program, stops it after `time` with each of the signals, and returns what it printed.
fn output_if_stopped_after(time: Duration, exit_within: Duration = 10ms) -> Text {
  process = start_command("s.txt")
  wait(time)
  process.signal(each(stop_signals))
  expect process.wait_for_exit(exit_within) == 5
  expect process.stderr() == "stopped\n"
  process.stdout()
}

test "a signal stops the session, and the unended attempt isn't recorded" with scenarios {
  file = """
    lifter ann 100
    lifter bob 120
    bar ann 1000 up
    verdict ann 1000 good
    bar ann 1000 up
    verdict ann 1000 good
    coach bob 600000 change 121
    """
  time = each(2500ms, 3500ms)  // during the second bar call, or the second verdict call
  with_scenario(file, () => {
    expect output_if_stopped_after(time) == """
      call ann 1 100 short
      good ann 1 100
      call ann 2 101 long
      stopped
      result ann 100
      result bob -

      """
  })
}

test "a signal stops a session whose clock stands, and no halt is resumed" with scenarios {
  (time, last_line) = each((1s, "halted"), (3s, "loaded 100"))
  with_scenario("set loading 5000\nlifter ann 100\njury 300 halt\nload ann 2000 ready", () => {
    output = output_if_stopped_after(time)
    expect output.lines().last_items(3) == [last_line, "stopped", "result ann -"]
  })
}

test "a signal stops the wait over the last lift" with scenarios {
  file = """
    set attempts 1
    lifter ann 100
    bar ann 300 up
    verdict ann 600 good
    jury 600 halt
    jury 1400 overturn
    """
  (time, last_line, best) =
    each((1500ms, "good ann 1 100", "100"), (3s, "overturned ann 1 100", "-"))
  with_scenario(file, () => {
    output = output_if_stopped_after(time)
    expect output.lines().last_items(3) == [last_line, "stopped", "result ann {best}"]
  })
}

test "a signal while the file is being read calls nobody, and gets its results" with scenarios {
  with_scenario("lifter ann 100\nlifter bob 90\nbar bob 0 up\nverdict bob 0 good\n", () => {
    simulate(replay: "slow(Fs.read, 1, 2s)", () => {
      expect output_if_stopped_after(1s, exit_within: 2s) == "stopped\nresult ann -\nresult bob -\n"
    })
  })
}
