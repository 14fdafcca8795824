// What a session is set up with: its clocks, its number of attempts and its lifters.

pub const max_attempts = 6

// A weight that's asked for. Automatic rises may pass this range.
pub type Kg = Int where 1 <= it <= 500

// How many attempts each lifter gets.
pub type AttemptCount = Int where 1 <= it <= max_attempts

pub data Settings {
  short: Duration = 60s,
  long: Duration = 120s,
  final: Duration = 30s,
  verdict: Duration = 30s,
  loading: Duration? = none,  // Without it, the bar always counts as loaded.
  halt: Duration = 10m,
  attempts: AttemptCount = 3,
}

pub data Entrant { name: Text, opening_weight: Kg }
