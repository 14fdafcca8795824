// A lifter's record, and the rules for who lifts next and on which clock.

// A lifter's place in the scenario file. It counts from 0, so it's also an index.
pub type StartNumber = Size

pub data Lifter {
  start_number: StartNumber,
  name: Text,
  weight: Int,
  attempts_left: Size,
  attempt: Int = 1,
  floor: Int = 1,
  changes: Int = 0,  // how many were accepted for this attempt
  // The session numbers its attempts from 1 as they end. This is 0 until one of this lifter's has.
  last_ended: Size = 0,
  best: Int? = none,
}

// What it takes to overturn a good lift.
pub data GoodLift { lifter: StartNumber, attempt: Int, kg: Int, best_before: Int? }

// R1, in the spec's words.
pub spec fn goes_before(a: Lifter, b: Lifter) -> Bool {
  if a.weight != b.weight { return a.weight < b.weight }
  if a.attempt != b.attempt { return a.attempt < b.attempt }
  if a.last_ended != b.last_ended { return a.last_ended < b.last_ended }
  a.start_number < b.start_number
}

// P2
pub fn next_lifter(lifters: [Lifter]) -> Lifter? {
  claim (result is none) == lifters.all(lifter => lifter.attempts_left == 0)
  claim if result is some(next) { lifters.has(next) and next.attempts_left > 0 }
  claim if result is some(next) {
    every other in lifters {
      if other.attempts_left > 0 { not goes_before(other, next) }
    }
  }

  lifters
    .filter(lifter => lifter.attempts_left > 0)
    .min_by(lifter => (lifter.weight, lifter.attempt, lifter.last_ended, lifter.start_number))
}

// P3
pub fn clock_length(
  previous: StartNumber?,
  called: StartNumber,
  short: Duration,
  long: Duration,
) -> Duration {
  claim result == if previous is some(lifter) and lifter == called { long } else { short }

  if follows_self(previous, called) { long } else { short }
}

// R2. The two lengths may be equal, so a length can't tell which clock a call has.
pub fn follows_self(previous: StartNumber?, called: StartNumber) -> Bool { previous == called }

// R6. `order` is the attempt's number among all that have ended in the session.
pub fn Lifter.end_attempt(edit self, is_good: Bool, order: Size) {
  require @attempts_left > 0
  claim @attempts_left == old @attempts_left - 1 and @attempt == old @attempt + 1
  claim @weight == old @weight + (if is_good { 1 } else { 0 })
  claim @floor == @weight and @changes == 0 and @last_ended == order
  claim if not is_good { @best == old @best }
  claim if is_good {
    @best == if old @best is some(kg) and kg > old @weight { kg } else { old @weight }
  }

  if is_good {
    @best = max(@best else @weight, @weight)
    @weight += 1
  }

  @attempts_left -= 1
  @attempt += 1
  @floor = @weight
  @changes = 0
  @last_ended = order
}

// R17. `lift` is this lifter's latest attempt, so any changes that are counted came after it.
pub fn Lifter.overturn(edit self, lift: GoodLift, calling_weight: Int) {
  @best = lift.best_before
  @floor = lift.kg

  // The bar never goes down (P5), so a weight that it has passed can't be tried again.
  if @changes == 0 and calling_weight <= lift.kg { @weight = lift.kg }
}
