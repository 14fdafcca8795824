// A calling is one lifter's turn, from their `call` line until the attempt ends or they're
// displaced. This module keeps its clock, and has its bar loaded.
import ./board { Board }
import ./lifters { Lifter, StartNumber, clock_length, follows_self }
import ./settings { Settings }

// What a calling is waiting for.
pub type Awaited =
  | load
  | resume  // The bar is loaded, but a halt is in force.
  | bar
  | timeout  // A halt was heard after the clock had run out.
  | verdict
  | review  // The session's last attempt was judged good during a halt, which has yet to end.

// A calling's weight is always its lifter's, so it isn't kept here.
pub data Calling {
  lifter: StartNumber,
  deadline: MonotonicTime,  // the attempt clock's while that runs, and otherwise the awaited call's
  awaited: Awaited = :bar,
  time_kept: Duration? = none,  // what's left on the attempt clock, while that stands
  loaded_weight: Int? = none,   // what the bar holds, which carries over to the next calling
  failures: Int = 0,
}

// The attempt clock stands or runs, with exactly `time` left at `now`.
pub spec fn Calling.has_left(self, time: Duration, now: MonotonicTime) -> Bool {
  if @time_kept is some(kept) { kept == time } else { @awaited is :bar and @deadline == now + time }
}

// P8: this is still the calling `was`, and at `now` its clock has neither gained nor lost time.
pub spec fn Calling.continues(self, was: Calling, now: MonotonicTime) -> Bool {
  @lifter == was.lifter and @failures == was.failures and match was.time_kept {
    some(kept) => @has_left(kept, now)
    none if @time_kept is some(kept) => kept == was.deadline - now
    none => @deadline == was.deadline
  }
}

// Announces the lifter, and gives them their whole clock, standing or running.
pub fn Calling.begin(
  lifter: Lifter,
  previous: Calling?,
  is_halted: Bool,
  settings: Settings,
  now: MonotonicTime,
) -> Calling {
  clock = if follows_self(previous?.lifter, lifter.start_number) { "long" } else { "short" }
  Board.show("call {lifter.name} {lifter.attempt} {lifter.weight} {clock}")
  length = clock_length(previous?.lifter, lifter.start_number, settings.short, settings.long)
  var calling = Calling {
    lifter: lifter.start_number,
    deadline: now + length,
    loaded_weight: previous?.loaded_weight,
  }

  calling.load_bar(lifter, length, settings, now)
  if is_halted and calling.awaited is :bar {
    calling.stand_clock(lifter.name, length)
    calling.await_resume()
  }

  calling
}

// R14: has the bar loaded, unless it already holds the lifter's weight or loading is off.
pub fn Calling.load_bar(
  edit self,
  lifter: Lifter,
  time_left: Duration,
  settings: Settings,
  now: MonotonicTime,
) {
  if settings.loading is none or @loaded_weight == lifter.weight { return }

  Board.show("loading {lifter.weight}")
  @loaded_weight = none
  @stand_clock(lifter.name, time_left)
  @await_load(settings, now)
}

// What's left on the attempt clock. It means nothing once the bar is up.
pub fn Calling.time_left(self, now: MonotonicTime) -> Duration { @time_kept else (@deadline - now) }

// R16. A clock that's already standing is left as it is.
pub fn Calling.stand_clock(edit self, name: Str, time_left: Duration) {
  if @time_kept is not none { return }

  Board.show("clock {name} stands {whole_seconds(time_left)}")
  @time_kept = time_left
}

// R16
pub fn Calling.run_clock(edit self, name: Str, now: MonotonicTime) {
  time_left = @time_kept.take() else panic("only a standing clock is told to go on")
  Board.show("clock {name} runs {whole_seconds(time_left)}")
  @awaited = :bar
  @deadline = now + time_left
}

// R16: a clock's time is shown in seconds, rounded up.
fn whole_seconds(time: Duration) -> Int {
  claim if 0s <= time <= 10m {
    result * 1_000_000 - 1_000_000 < time.micros() <= result * 1_000_000
  }

  time.round_up(1s).seconds()
}

pub fn Calling.await_load(edit self, settings: Settings, now: MonotonicTime) {
  @awaited = :load
  @deadline = now + (settings.loading else panic("a load is only awaited if loading is on"))
}

// There's no deadline here, since the halt has its own limit.
pub fn Calling.await_resume(edit self) {
  @awaited = :resume
  @deadline = MonotonicTime.distant_future()
}

// Nor is there one here.
pub fn Calling.await_review(edit self) {
  @awaited = :review
  @deadline = MonotonicTime.distant_future()
}

pub fn Calling.await_verdict(edit self, settings: Settings, now: MonotonicTime) {
  @awaited = :verdict
  @deadline = now + settings.verdict
}
