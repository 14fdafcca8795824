// Checks a scenario file, and turns it into a Scenario.
import ./cues { Cue, Cues, LifterCues }
import ./lifters { StartNumber }
import ./outside { AttemptNumber, JuryAnswer, NamedAttempt }
import ./settings { AttemptCount, Entrant, Kg, Settings }

const max_lifters = 50
const max_name_size = 16
const max_ms = 600_000

pub data Scenario {
  settings: Settings = Settings {},
  entrants: List<Entrant> = [],  // indexed by start number
  cues: Cues = Cues {},
}

pub type Malformed = line(Int) | no_lifters | settings

Malformed is Shown {
  fn text(self) -> LogLine {
    match self {
      :line(number) => "malformed line {number}"
      :no_lifters => "malformed: no lifters"
      :settings => "malformed: settings"
    }
  }
}

pub fn parse(file: [u8]) -> Scenario {
  claim never panics

  // What's accepted is within the spec's limits, and each lifter has their queues.
  claim if succeeds {
    1 <= result.entrants.size <= 50
      and result.cues.by_lifter.size == result.entrants.size
      and 1ms <= result.settings.final < result.settings.short <= result.settings.long <= 10m
      and 1ms <= result.settings.verdict <= 10m
      and 1ms <= result.settings.halt <= 10m
      and if result.settings.loading is some(limit) { 1ms <= limit <= 10m }
  }

  var parser = Parser {}, line_number = 0
  for line in file.split('\n') {
    line_number += 1
    if line.is_empty() or line.starts_with("#") { continue }
    parser.read_line(line) catch BadLine(_) { fail Malformed.line(line_number) }
  }

  settings = parser.scenario.settings
  if parser.scenario.entrants.is_empty() { fail Malformed.no_lifters }
  if not (settings.final < settings.short <= settings.long) { fail Malformed.settings }
  has_loads = parser.scenario.cues.by_lifter.any(cues => not cues.load.is_empty())
  if has_loads and settings.loading is none { fail Malformed.settings }
  take parser.scenario
}

type Parser { scenario: Scenario = Scenario {}, keys_set: Set<Text> = Set() }
  claim @scenario.cues.by_lifter.size == @scenario.entrants.size

type BadLine {}

fn Parser.read_line(edit self, line: [u8]) {
  text = line.utf8() else fail BadLine {}
  fields = text.split(' ').list()
  match fields {
    ["set", key, value] => @set(key, value)
    ["lifter", name, kg] => @declare(name, read_kg(kg))
    ["jury", ms, ..] => @add_jury_cue(read_ms(ms, 0), fields[2..])
    [kind, name, ms, _, ..] => @add_cue(kind, name, read_ms(ms, 0), fields[3..])
    else => fail BadLine {}
  }
}

fn Parser.set(edit self, key: Str, value: Str) {
  if not @keys_set.add(key) { fail BadLine {} }
  edit settings = @scenario.settings
  match key {
    "short" => settings.short = read_ms(value, 1)
    "long" => settings.long = read_ms(value, 1)
    "final" => settings.final = read_ms(value, 1)
    "verdict" => settings.verdict = read_ms(value, 1)
    "loading" => settings.loading = read_ms(value, 1)
    "halt" => settings.halt = read_ms(value, 1)
    "attempts" => settings.attempts = read_attempt_count(value)
    else => fail BadLine {}
  }
}

fn Parser.declare(edit self, name: Str, opening_weight: Kg) {
  is_name = 1 <= name.size <= max_name_size and name.bytes.all(byte => byte is 'a'..='z')
  is_new = @scenario.entrants.all(entrant => entrant.name != name)
  if not is_name or not is_new or @scenario.entrants.size >= max_lifters { fail BadLine {} }
  @scenario.entrants.push(Entrant { name, opening_weight })
  @scenario.cues.by_lifter.push(LifterCues {})
}

fn Parser.add_cue(edit self, kind: Str, name: Str, after: Duration, outcome: [Str]) {
  lifter = @read_lifter(name)
  edit cues = @scenario.cues.by_lifter[lifter]
  match (kind, outcome) {
    ("coach", ["change", kg]) => cues.coach.push_back(:answer(after, :change(read_kg(kg))))
    ("coach", ["fail"]) => cues.coach.push_back(:answer(after, :failed))
    ("coach", ["silence"]) => cues.coach.push_back(:silence)
    ("load", ["ready"]) => cues.load.push_back(:answer(after, :ready))
    ("load", ["fail"]) => cues.load.push_back(:answer(after, :failed))
    ("load", ["silence"]) => cues.load.push_back(:silence)
    ("bar", ["up"]) => cues.bar.push_back(:answer(after, :up))
    ("bar", ["fail"]) => cues.bar.push_back(:answer(after, :failed))
    ("bar", ["silence"]) => cues.bar.push_back(:silence)
    ("verdict", ["good"]) => cues.verdict.push_back(:answer(after, :good))
    ("verdict", ["bad"]) => cues.verdict.push_back(:answer(after, :bad))
    ("verdict", ["fail"]) => cues.verdict.push_back(:answer(after, :failed))
    ("verdict", ["silence"]) => cues.verdict.push_back(:silence)
    else => fail BadLine {}
  }
}

fn Parser.add_jury_cue(edit self, after: Duration, outcome: [Str]) {
  cue: Cue<JuryAnswer> = match outcome {
    ["halt"] => :answer(after, :halt)
    ["resume"] => :answer(after, :resume)
    ["overturn"] => :answer(after, :overturn(none))
    ["overturn", name, attempt] => {
      named = NamedAttempt { lifter: @read_lifter(name), attempt: read_attempt_number(attempt) }
      :answer(after, :overturn(named))
    }
    ["fail"] => :answer(after, :failed)
    ["silence"] => :silence
    else => fail BadLine {}
  }

  @scenario.cues.jury.push_back(cue)
}

fn Parser.read_lifter(self, name: Str) -> StartNumber {
  @scenario.entrants.find_where(entrant => entrant.name == name) else fail BadLine {}
}

fn read_attempt_count(field: Str) -> AttemptCount {
  AttemptCount.of(read_number(field)) else fail BadLine {}
}

fn read_attempt_number(field: Str) -> AttemptNumber {
  AttemptNumber.of(read_number(field)) else fail BadLine {}
}

fn read_kg(field: Str) -> Kg { Kg.of(read_number(field)) else fail BadLine {} }

fn read_ms(field: Str, least: Int) -> Duration {
  ms = read_number(field)
  if not (least <= ms <= max_ms) { fail BadLine {} }
  Duration.from_ms(ms)
}

// Accepts only decimal digits, with no leading zero.
fn read_number(field: Str) -> Int {
  if field.starts_with("0") and field != "0" { fail BadLine {} }
  field.parse_digits(10) else fail BadLine {}
}
