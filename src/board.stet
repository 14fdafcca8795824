// Where the session's lines are shown.

pub port Board {
  show(line: Str)
}
