// The attempt clock controller: runs the session that a scenario file describes.
import io
import ./board { Board, ConsoleBoard }
import ./controller
import ./outside { Outside }
import ./playback { Player, Remaining, Script }
import ./scenario { Scenario }
import ./session { Ending }

fn main() -> u8 {
  [argument] = Env.args() else return io.report(1, "usage: one scenario file")
  file = io.read("{argument}") catch _ { return io.report(2, "missing scenario") }
  parsed = scenario.parse(file) catch malformed { return io.report(3, "{malformed}") }
  report(play(parsed))
}

fn play(take parsed: Scenario) -> Ending {
  Scenario { settings, entrants, cues } = take parsed
  with Script = Remaining { cues }, Outside = Player {}, Board = ConsoleBoard {} {
    controller.run(settings, entrants)
  }
}

// Says why the session ended early, if it did, and returns the exit code.
fn report(ending: Ending) -> u8 {
  match ending {
    :finished => 0
    :platform_lost => io.report(4, "platform lost")
    :stopped => io.report(5, "stopped")
  }
}
