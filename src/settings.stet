// What a session is set up with: its clocks, its number of attempts and its lifters.
import ./outside { Kg }

pub type Attempts = Int where 1 <= it <= 6

pub data Settings {
  short: Duration = 60s,
  long: Duration = 120s,
  final: Duration = 30s,
  verdict: Duration = 30s,
  loading: Duration? = none,  // Without it, the bar always counts as loaded.
  halt: Duration = 10m,
  attempts: Attempts = 3,
}

pub data Entrant { name: Text, opening_weight: Kg }
