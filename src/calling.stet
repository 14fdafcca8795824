// A calling is one lifter's turn, from their `call` line until the attempt ends or they're
// displaced. This module keeps its clock, and has its bar loaded.
import ./board { Board }
import ./lifters { Lifter, StartNumber, clock_length, follows_self }
import ./settings { Settings }

// How far a calling has got. `time_kept` is what's left on the attempt clock while that stands.
pub type Stage =
  | loading(time_kept: Duration, call_ends: MonotonicTime)
  | halted(time_kept: Duration)  // The bar is loaded, but a halt is in force.
  | running(clock_ends: MonotonicTime)
  | run_out(clock_ended: MonotonicTime)  // A halt was heard too late to stand the clock.
  | judging(call_ends: MonotonicTime)
  | holding_results  // R11: the session's last attempt was judged good during a halt.

// A calling's weight is always its lifter's, so it isn't kept here.
pub data Calling {
  lifter: StartNumber,
  stage: Stage,
  loaded_weight: Int? = none,  // what the bar holds, which carries over to the next calling
  failures: Int = 0,
}

// The attempt clock stands or runs, with exactly `time` left at `now`.
pub spec fn Calling.has_left(self, time: Duration, now: MonotonicTime) -> Bool {
  match @stage {
    :loading(kept, _) | :halted(kept) => kept == time
    :running(end) => end == now + time
    :run_out(_) | :judging(_) | :holding_results => false
  }
}

// P8: this is still the calling `was`, and at `now` its clock has neither gained nor lost time.
pub spec fn Calling.continues(self, was: Calling, now: MonotonicTime) -> Bool {
  @lifter == was.lifter and @failures == was.failures and match was.stage {
    :loading(kept, _) | :halted(kept) => @has_left(kept, now)
    :running(end) | :run_out(end) => match @stage {
      :loading(kept, _) | :halted(kept) => kept == end - now
      :running(new_end) | :run_out(new_end) => new_end == end
      :judging(_) | :holding_results => false
    }
    :judging(_) | :holding_results => @stage == was.stage
  }
}

// Announces the lifter, and gives them their whole clock, standing or running.
pub fn Calling.begin(
  lifter: Lifter,
  previous: Calling?,
  is_halted: Bool,
  settings: Settings,
  now: MonotonicTime,
) -> Calling {
  clock = if follows_self(previous?.lifter, lifter.start_number) { "long" } else { "short" }
  Board.show("call {lifter.name} {lifter.attempt} {lifter.weight} {clock}")
  length = clock_length(previous?.lifter, lifter.start_number, settings.short, settings.long)
  var calling = Calling {
    lifter: lifter.start_number,
    stage: :running(now + length),
    loaded_weight: previous?.loaded_weight,
  }

  calling.load_bar(lifter, length, settings, now)
  if is_halted and calling.stage is :running(_) { calling.stand_for_halt(lifter.name, length) }
  calling
}

// When the running clock or the awaited call is overdue. A halt has its own limit instead.
pub fn Calling.deadline(self) -> MonotonicTime? {
  match @stage {
    :loading(_, end) | :running(end) | :run_out(end) | :judging(end) => end
    :halted(_) | :holding_results => none
  }
}

// What's left on the attempt clock, or none once the bar is up.
pub fn Calling.time_left(self, now: MonotonicTime) -> Duration? {
  match @stage {
    :loading(kept, _) | :halted(kept) => kept
    :running(end) | :run_out(end) => end - now
    :judging(_) | :holding_results => none
  }
}

// R14: has the bar loaded, unless it already holds the lifter's weight or loading is off.
pub fn Calling.load_bar(
  edit self,
  lifter: Lifter,
  time_left: Duration,
  settings: Settings,
  now: MonotonicTime,
) {
  if settings.loading is none or @loaded_weight == lifter.weight { return }

  Board.show("loading {lifter.weight}")
  if @stage is :running(_) { show_clock(lifter.name, "stands", time_left) }
  @loaded_weight = none
  @await_load(time_left, settings, now)
}

pub fn Calling.finish_loading(edit self, lifter: Lifter, is_halted: Bool, now: MonotonicTime) {
  :loading(kept, _) = @stage else panic("only a load that's awaited can finish")
  Board.show("loaded {lifter.weight}")
  @loaded_weight = lifter.weight
  if is_halted { @stage = :halted(kept) } else { @run_clock(lifter.name, kept, now) }
}

// R16: a halt affects only a running clock.
pub fn Calling.halt(edit self, name: Str, now: MonotonicTime) {
  :running(end) = @stage else return

  // After a hold-up there may be no time left to keep. The bar still mustn't go up, but the
  // deadline stays, so that the timeout neither waits for the halt nor overtakes what came before
  // it (R13).
  if end <= now { @stage = :run_out(end) } else { @stand_for_halt(name, end - now) }
}

// R16: a clock that stood only for the halt goes on.
pub fn Calling.resume(edit self, name: Str, now: MonotonicTime) {
  if @stage is :halted(kept) { @run_clock(name, kept, now) }
}

// R5: a bar call keeps the running clock, and a load or verdict call gets a new deadline.
pub fn Calling.retry(edit self, name: Str, settings: Settings, now: MonotonicTime) {
  match @stage {
    :loading(kept, _) => {
      Board.show("retry {name} load")
      @await_load(kept, settings, now)
    }
    :running(_) => Board.show("retry {name} bar")
    :judging(_) => {
      Board.show("retry {name} verdict")
      @await_verdict(settings, now)
    }
    :halted(_) | :run_out(_) | :holding_results => panic("only a call that's awaited can fail")
  }
}

pub fn Calling.await_verdict(edit self, settings: Settings, now: MonotonicTime) {
  @stage = :judging(now + settings.verdict)
}

fn Calling.await_load(edit self, time_kept: Duration, settings: Settings, now: MonotonicTime) {
  limit = settings.loading else panic("a load is only awaited if loading is on")
  @stage = :loading(time_kept, now + limit)
}

fn Calling.stand_for_halt(edit self, name: Str, time_left: Duration) {
  show_clock(name, "stands", time_left)
  @stage = :halted(time_left)
}

fn Calling.run_clock(edit self, name: Str, time_left: Duration, now: MonotonicTime) {
  show_clock(name, "runs", time_left)
  @stage = :running(now + time_left)
}

fn show_clock(name: Str, verb: Str, time_left: Duration) {
  Board.show("clock {name} {verb} {whole_seconds(time_left)}")
}

// R16: a clock's time is shown in seconds, rounded up.
fn whole_seconds(time: Duration) -> Int {
  claim if 0s <= time <= 10m {
    result * 1_000_000 - 1_000_000 < time.micros() <= result * 1_000_000
  }

  time.round_up(1s).seconds()
}
