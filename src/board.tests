// Records each line, and when it was shown.
pub shared type FakeBoard { pub lines: List<Text> = [], pub times: List<MonotonicTime> = [] }

pub FakeBoard is Board {
  fn show(edit self, line: Str) {
    @lines.push(line)
    @times.push(Clock.monotonic())
  }
}
