// The attempt clock controller: runs the session that a scenario file describes.
import io
import sockets
import tasks
import ./board { Board, ConsoleBoard }
import ./controller
import ./outside { Outside }
import ./playback { Player, Remaining, Script }
import ./scenario { Scenario }
import ./session { Ending }

fn main() -> u8 {
  [argument] = Env.args() else return io.report(1, "usage: one scenario file")
  file = io.read("{argument}") catch _ { return io.report(2, "missing scenario") }

  // Signals are caught from here on, so that one that comes while a long file is being checked
  // still gets its results.
  sockets.receive_signals([:int, :term], signals => {
    parsed = scenario.parse(file) catch malformed { return io.report(3, "{malformed}") }
    report(play(parsed, signals))
  })
}

fn play(take parsed: Scenario, signals: sockets.SignalQueue) -> Ending {
  Scenario { settings, entrants, cues } = take parsed
  with Script = Remaining { cues }, Outside = Player {}, Board = ConsoleBoard {} {
    tasks.cancel_when(() => controller.run(settings, entrants), () => { _ = signals.next() })
  }
}

// Says why the session ended early, if it did, and returns the exit code.
fn report(ending: Ending) -> u8 {
  match ending {
    :finished => 0
    :platform_lost => io.report(4, "platform lost")
    :stopped => io.report(5, "stopped")
  }
}
