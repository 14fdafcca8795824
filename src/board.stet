// Where the session's lines are shown.
import io
import queue

const max_lines_per_write = 1024

pub port Board {
  show(line: Str)
}

// A print would block every task while nobody reads standard output, and so hold up the coaches and
// the platform against the clock. So lines wait here until `write_lines` takes them.
pub shared port Backlog = queue.Queue<Text> { handle }

fn backlog(take request: queue.Request<Text>) -> queue.Response<Text> { Backlog.handle(request) }

// It needs no limit, since the scenario's size bounds the number of lines.
pub fn new_backlog() -> queue.Queue<Text> { queue.Queue<Text>.new(Size.largest()) }

pub data QueuedBoard {}

pub QueuedBoard is Board {
  fn show(self, line: Str) {
    if not queue.try_put(backlog, "{line}\n") { panic("a line was shown after the board closed") }
  }
}

// Writes lines to standard output as they come, until the board is closed and all are written.
pub fn write_lines() {
  while queue.pop_many(backlog, max_lines_per_write) is :ok(lines) {
    io.write_stdout(lines.join(""))
  }
}

pub fn close() { queue.close(backlog) }
