// Where the session's lines are shown.

pub port Board {
  show(line: Str)
}

pub data ConsoleBoard {}

pub ConsoleBoard is Board {
  fn show(self, line: Str) { Console.print(line) }
}
