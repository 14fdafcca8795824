// The attempt clock controller: runs the session that a scenario file describes.
import io
import sockets
import tasks
import ./board { Backlog, Board, QueuedBoard }
import ./controller
import ./outside { Outside }
import ./playback { Player, Script }
import ./scenario { Scenario }
import ./session { Ending }
import ./settings { Entrant }

// R12 holds before the session too. Signals are caught by the time that the file is read, and
// nobody is called if one has come.
claim before io.read inside sockets.receive_signals { true }
claim before play { last sockets.SignalQueue.next returned none }

// P15: signals stay caught until the process is gone, so that none can change its exit code.
claim before Signals.release { false }

fn main() -> u8 {
  [argument] = Env.args() else return io.report(1, "usage: one scenario file")
  sockets.receive_signals([:int, :term, :hup], signals => {
    // Returning would let go of the signals just before the exit.
    tasks.quit(run_file("{argument}", signals))
  })
}

fn run_file(path: Path, signals: sockets.SignalQueue) -> u8 {
  file = match read_file(path, signals) {
    :whole(bytes) => bytes
    :unreadable => return io.report(2, "missing scenario")
    :interrupted => return stop_before_start([])
  }

  parsed = scenario.parse(file) catch malformed { return io.report(3, "{malformed}") }
  if signals.next(wait: 0s) is not none { return stop_before_start(parsed.entrants) }

  ending = play(parsed, signals) catch e { return report_lost_output(e) }
  report(ending)
}

type Reading = whole(List<u8>) | unreadable | interrupted

// A regular file is read to its end even after a signal, since the results need its lifters. A pipe
// or a terminal may never end, so a signal interrupts the wait for it.
fn read_file(path: Path, signals: sockets.SignalQueue) -> Reading {
  stat = io.stat(path) catch _ { none }
  if stat?.kind == :file { return read_to_end(path) }

  (reading, signal) = tasks.race(() => read_to_end(path), () => signals.next())
  if signal is none { reading } else { :interrupted }
}

fn read_to_end(path: Path) -> Reading {
  :whole(io.read(path) catch _ { return :unreadable })
}

// R12, where nobody has been called yet.
fn stop_before_start(entrants: [Entrant]) -> u8 {
  output = session.output_if_stopped_before_start(entrants)
  io.write_stdout(output) catch e { return report_lost_output(e) }
  report(:stopped)
}

fn play(take parsed: Scenario, signals: sockets.SignalQueue) -> Ending {
  Scenario { settings, entrants, cues } = take parsed
  with Script = take cues, Outside = Player {} {
    with Backlog = board.new_backlog(), Board = QueuedBoard {} {
      // A signal cancels only the session, so that its last lines are still written.
      (ending, _) = tasks.all(() => {
        ending = tasks.cancel_when(
          () => controller.run(settings, entrants),
          () => wait_for_signal(signals),
        )
        board.close()
        ending
      }, board.write_lines)

      ending
    }
  }
}

// After a hold-up, a signal can be seen before the calls that returned meanwhile. The sleep puts it
// behind them, so that its cancel doesn't discard their answers.
fn wait_for_signal(signals: sockets.SignalQueue) {
  _ = signals.next()
  _ = tasks.sleep(0s)
}

// Says why the session ended early, if it did, and returns the exit code.
fn report(ending: Ending) -> u8 {
  match ending {
    :finished => 0
    :platform_lost => io.report(4, "platform lost")
    :stopped => io.report(5, "stopped")
  }
}

// Says why a line couldn't be written, unless its reader has gone, and returns the exit code.
fn report_lost_output(error: io.Error) -> u8 {
  if error.reason is :closed { 141 } else { io.report(101, "output was lost: {error}") }
}
