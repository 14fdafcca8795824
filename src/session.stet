// The state of a session, and what each event does to it. Nothing here waits or reads a clock, so
// each event is judged whole, at the time that it's given.
import ./board { Board }
import ./changes
import ./lifters { Lifter, StartNumber, clock_length, follows_self, goes_before, next_lifter }
import ./outside { CoachAnswer, JuryAnswer }
import ./settings { Entrant, Settings }

const max_failures = 3

pub type Ending = finished | platform_lost | stopped

// What a calling is waiting for.
pub type Awaited =
  | load
  | resume  // The bar is loaded, but a halt is in force.
  | bar
  | timeout  // A halt was heard after the clock had run out.
  | verdict

// The call that's made to the platform for it.
pub type PlatformCall = load(StartNumber, kg: Int) | bar(StartNumber) | verdict(StartNumber)

// How such a call ended.
pub type PlatformEvent = loaded | bar_up | good_lift | bad_lift | failed | overdue

// A calling's weight is always its lifter's, so it isn't kept here.
pub data Calling {
  lifter: StartNumber,
  deadline: MonotonicTime,  // the attempt clock's while that runs, and otherwise the awaited call's
  awaited: Awaited = :bar,
  time_kept: Duration? = none,  // what's left on the attempt clock, while that stands
  failures: Int = 0,
}

// What carries over from one calling to the next.
pub data Platform {
  loaded_weight: Int? = none,
  halt_limit: MonotonicTime? = none,  // when the halt that's in force will end by itself
}

// How an attempt ended. Each case's name is the word that's printed.
type Outcome = good | bad | timeout

pub type Session {
  settings: Settings,
  pub readonly lifters: List<Lifter>,
  pub readonly calling: Calling,  // the last one, once the session has ended
  pub readonly platform: Platform,
  pub readonly ending: Ending? = none,
  ended_attempts: Size = 0,
}
  claim @calling.lifter < @lifters.size
  claim every index, lifter in @lifters { lifter.start_number == index }

  // Nobody is called without an attempt, or left needing a lighter bar than the one that's called.
  claim if @ending is none { @lifters[@calling.lifter].attempts_left > 0 }
  claim every lifter in @lifters {
    if lifter.attempts_left > 0 { lifter.weight >= @lifters[@calling.lifter].weight }
  }

  // A session only finishes once everybody has had all of their attempts.
  claim every lifter in @lifters {
    lifter.attempt - 1 + lifter.attempts_left == @settings.attempts
  }
  claim if @ending == :finished {
    every lifter in @lifters { lifter.attempts_left == 0 }
  }

  // Nobody can go back to a weight that they've already lifted.
  claim every lifter in @lifters {
    lifter.floor <= lifter.weight and (lifter.best else 0) < lifter.floor
  }

  claim every lifter in @lifters { lifter.last_ended <= @ended_attempts }

  // The weight on the bar never falls.
  claim every method {
    @lifters[@calling.lifter].weight >= old @lifters[@calling.lifter].weight
  }
  claim every method { @settings == old @settings }

fn Platform.is_halted(self) -> Bool { @halt_limit is not none }

// R1: this lifter has an attempt left, and nobody else who has one goes before them.
spec fn is_first(lifters: [Lifter], who: StartNumber) -> Bool {
  who < lifters.size and lifters[who].attempts_left > 0 and every other in lifters {
    if other.attempts_left > 0 { not goes_before(other, lifters[who]) }
  }
}

// R1 and R3: the first lifter is called afresh, with all of `clock` left at `now`.
spec fn Session.has_new_calling(self, clock: Duration, now: MonotonicTime) -> Bool {
  is_first(@lifters, @calling.lifter)
    and @calling.deadline == now + clock
    and @calling.awaited is :bar
    and @calling.failures == 0
}

// Starts a session by calling its first lifter.
pub fn Session.open(settings: Settings, entrants: [Entrant], now: MonotonicTime) -> Session {
  require not entrants.is_empty()

  claim result.has_new_calling(settings.short, now)

  // Everybody starts at their opening weight, with all of their attempts and no result.
  claim result.settings == settings and result.ending is none
  claim result.lifters.size == entrants.size
  claim every index, entrant in entrants {
    result.lifters[index] == Lifter {
      start_number: index,
      name: entrant.name,
      weight: entrant.opening_weight,
      attempts_left: settings.attempts,
      attempt: 1,
      floor: 1,
      changes: 0,
      last_ended: 0,
      best: none,
    }
  }

  lifters = List.filled_by(entrants.size, start_number => Lifter {
    start_number,
    name: entrants[start_number].name,
    weight: entrants[start_number].opening_weight,
    attempts_left: settings.attempts,
  })

  first = next_lifter(lifters) else panic("every lifter starts with an attempt")
  var platform = Platform {}
  calling = call(first, none, edit platform, settings, now)
  Session { settings, lifters, calling, platform }
}

pub fn Session.awaited_call(self) -> PlatformCall? {
  match @calling.awaited {
    :load => :load(@calling.lifter, @lifters[@calling.lifter].weight)
    :bar => :bar(@calling.lifter)
    :verdict => :verdict(@calling.lifter)
    :resume | :timeout => none
  }
}

// R3 to R5, and R14
pub fn Session.hear_platform(edit self, event: PlatformEvent, now: MonotonicTime) {
  require @ending is none

  // An answer has to be to the call that's awaited, and not to one that was canceled.
  require @calling.awaited is not :resume
  require @calling.awaited is not :timeout or event is :overdue
  require event is not :loaded or @calling.awaited is :load
  require event is not :bar_up or @calling.awaited is :bar
  require event is not (:good_lift | :bad_lift) or @calling.awaited is :verdict

  spec was = old @calling
  spec is_failure = event is :failed or (event is :overdue and was.awaited is :verdict)
  spec ends_attempt = event is :good_lift | :bad_lift or (event is :overdue and was.awaited is :bar)

  // Nobody's record changes but the called lifter's.
  claim @lifters.size == old @lifters.size
  claim every index, other in old @lifters {
    if index != was.lifter { @lifters[index] == other }
  }

  // A good lift makes the called weight their best, and nothing else changes or worsens a result.
  spec before = old @lifters[was.lifter]
  claim @lifters[was.lifter].best == if event is :good_lift { before.weight } else { before.best }
  claim (@lifters[was.lifter].best else 0) >= (before.best else 0)

  // R6: a verdict or the end of the clock uses exactly one attempt.
  claim if ends_attempt {
    after = @lifters[was.lifter]
    after.name == before.name
      and after.attempt == before.attempt + 1
      and after.attempts_left == before.attempts_left - 1
      and after.weight == before.weight + (if event is :good_lift { 1 } else { 0 })
      and after.floor == after.weight
      and after.changes == 0
      and every other in old @lifters { other.last_ended < after.last_ended }
  }

  // R2: the next lifter is then called at once, on the long clock if it's the same one.
  claim if ends_attempt and @ending != :finished {
    clock = if @calling.lifter == was.lifter { @settings.long } else { @settings.short }
    @ending is none and @has_new_calling(clock, now)
  }

  // Neither a failure nor the bar's going up costs anybody an attempt, or the platform.
  claim if is_failure or event is :bar_up {
    @lifters == old @lifters and @calling.lifter == was.lifter
  }

  // R4 and R5: the third failure loses the platform, and nothing else does. An earlier one is
  // retried, on the running clock for the bar, and with a new deadline for the verdict.
  claim (@ending == :platform_lost) == (is_failure and was.failures >= 2)
  claim if is_failure and was.failures < 2 {
    deadline = if was.awaited is :bar { was.deadline } else { now + @settings.verdict }
    @ending is none and @calling == Calling { ..was, deadline, failures: was.failures + 1 }
  }

  // R3: the bar stops the clock, and the verdict gets its own time. Earlier failures still count.
  claim if event is :bar_up {
    @ending is none
      and @calling == Calling { ..was, awaited: :verdict, deadline: now + @settings.verdict }
  }

  match event {
    :loaded => @finish_loading(now)
    :bar_up => @calling.await_verdict(@settings, now)
    :good_lift => @end_attempt(:good, now)
    :bad_lift => @end_attempt(:bad, now)
    :overdue if @calling.awaited is :bar | :timeout => @end_attempt(:timeout, now)
    :overdue | :failed => @retry_or_give_up(now)
  }
}

// R8, in terms of the session's own state.
spec fn Session.allows(self, asker: StartNumber, kg: Int, now: MonotonicTime) -> Bool {
  lifter = @lifters.get(asker) else return false
  is_in_time = @calling.awaited is :bar and @calling.deadline - now > @settings.final
  lifter.attempts_left > 0
    and (asker != @calling.lifter or is_in_time)
    and lifter.changes < 2
    and kg >= lifter.floor
    and kg >= @lifters[@calling.lifter].weight
    and kg != lifter.weight
}

// R7 to R10
pub fn Session.hear_coach(edit self, lifter: StartNumber, answer: CoachAnswer, now: MonotonicTime) {
  require @ending is none and lifter < @lifters.size

  // No coach can take the platform from another lifter, or restart their own lifter's clock.
  claim if lifter != old @calling.lifter or @calling.lifter == old @calling.lifter {
    @calling == old @calling
  }

  // A change that the rules allow sets that lifter's weight and is counted. Any other, or a coach's
  // failure, leaves the whole session as it was.
  spec is_accepted = answer is :change(kg) and (old self).allows(lifter, kg, now)
  claim if answer is :change(kg) and is_accepted {
    before = old @lifters[lifter]
    @lifters[lifter] == Lifter { ..before, weight: kg, changes: before.changes + 1 }
  } else {
    identical(self, old self)
  }

  // No coach can end the session, or touch another lifter's record.
  claim @ending is none
  claim every index, other in old @lifters {
    if index != lifter { @lifters[index] == other }
  }

  // R9: only an accepted change displaces its lifter, and it does unless they're still first.
  claim if is_accepted and lifter == old @calling.lifter and not is_first(@lifters, lifter) {
    @calling.lifter != lifter and @has_new_calling(@settings.short, now)
  } else {
    @calling == old @calling
  }

  // No change costs anybody an attempt or a result, even if it displaces them.
  claim @lifters.size == old @lifters.size
  claim every index, before in old @lifters {
    @lifters[index].attempts_left == before.attempts_left and @lifters[index].best == before.best
  }

  match answer {
    :change(kg) => @request_change(lifter, kg, now)
    :failed => Board.show("lost coach {@lifters[lifter].name}")
  }
}

// R15. A halt that reaches its limit ends as if the jury had resumed.
pub fn Session.hear_jury(edit self, answer: JuryAnswer, now: MonotonicTime) {
  require @ending is none

  match answer {
    :halt => if not @platform.is_halted() { @halt(now) }
    :resume => if @platform.is_halted() { @resume(now) }
    :failed => Board.show("lost jury")
  }
}

// R12
pub fn Session.stop(edit self) {
  require @ending is none
  claim @lifters == old @lifters and @ending == :stopped

  Board.show("stopped")
  @ending = :stopped
}

pub fn Session.show_results(self) {
  claim Board.show.calls.size == @lifters.size
  claim every index, lifter in @lifters {
    Board.show.calls[index].args.line == match lifter.best {
      some(kg) => "result {lifter.name} {kg}"
      none => "result {lifter.name} -"
    }
  }

  for lifter in @lifters {
    best = if lifter.best is some(kg) { "{kg}" } else { "-" }
    Board.show("result {lifter.name} {best}")
  }
}

fn Session.request_change(edit self, asker: StartNumber, kg: Int, now: MonotonicTime) {
  require @ending is none and asker < @lifters.size

  lifter = @lifters[asker]
  is_called = asker == @calling.lifter
  answer = changes.judge(changes.Request {
    attempts_left: lifter.attempts_left,
    is_called,
    is_bar_up: @calling.awaited is :verdict,
    remaining: @calling.time_left(now),
    final: @settings.final,
    changes: lifter.changes,
    floor: lifter.floor,
    calling_weight: @lifters[@calling.lifter].weight,
    weight: lifter.weight,
    kg,
  })

  Board.show("change {lifter.name} {kg} {answer.name}")
  @lifters[asker] = changes.apply(lifter, kg, answer)

  if is_called and answer is :ok {
    next = next_lifter(@lifters) else panic("the called lifter has an attempt left")
    if next.start_number != asker {
      Board.show("displaced {@lifters[asker].name}")
      @calling = call(next, asker, edit @platform, @settings, now)
    } else {
      @calling.load_bar(next, @calling.time_left(now), edit @platform, @settings, now)
    }
  }
}

fn Session.finish_loading(edit self, now: MonotonicTime) {
  lifter = @lifters[@calling.lifter]
  Board.show("loaded {lifter.weight}")
  @platform.loaded_weight = lifter.weight
  if @platform.is_halted() { @calling.await_resume() } else { @calling.run_clock(lifter.name, now) }
}

fn Session.halt(edit self, now: MonotonicTime) {
  Board.show("halted")
  @platform.halt_limit = now + @settings.halt
  if @calling.awaited is not :bar { return }

  // After a hold-up there may be no time left to keep. The bar still mustn't go up, but the
  // deadline stays, so that the timeout neither waits for the halt nor overtakes what came before
  // it (R13).
  time_left = @calling.time_left(now)
  if time_left <= 0s {
    @calling.awaited = :timeout
    return
  }

  @calling.stand_clock(@lifters[@calling.lifter].name, time_left)
  @calling.await_resume()
}

fn Session.resume(edit self, now: MonotonicTime) {
  Board.show("resumed")
  @platform.halt_limit = none
  if @calling.awaited is :resume { @calling.run_clock(@lifters[@calling.lifter].name, now) }
}

fn Session.end_attempt(edit self, outcome: Outcome, now: MonotonicTime) {
  require @ending is none

  edit lifter = @lifters[@calling.lifter]
  Board.show("{outcome.name} {lifter.name} {lifter.attempt} {lifter.weight}")
  @ended_attempts += 1
  lifter.end_attempt(outcome is :good, @ended_attempts)

  match next_lifter(@lifters) {
    some(next) => @calling = call(next, @calling.lifter, edit @platform, @settings, now)
    none => @ending = :finished
  }
}

fn Session.retry_or_give_up(edit self, now: MonotonicTime) {
  @calling.failures += 1
  if @calling.failures >= max_failures {
    Board.show("lost platform")
    @ending = :platform_lost
    return
  }

  Board.show("retry {@lifters[@calling.lifter].name} {@calling.awaited.name}")
  if @calling.awaited is :load { @calling.await_load(@settings, now) }
  if @calling.awaited is :verdict { @calling.await_verdict(@settings, now) }
}

// Announces the lifter, and gives them their whole clock, which runs at once unless it has to
// stand.
fn call(
  lifter: Lifter,
  previous: StartNumber?,
  edit platform: Platform,
  settings: Settings,
  now: MonotonicTime,
) -> Calling {
  clock = if follows_self(previous, lifter.start_number) { "long" } else { "short" }
  Board.show("call {lifter.name} {lifter.attempt} {lifter.weight} {clock}")
  length = clock_length(previous, lifter.start_number, settings.short, settings.long)
  var calling = Calling { lifter: lifter.start_number, deadline: now + length }
  calling.load_bar(lifter, length, edit platform, settings, now)
  if platform.is_halted() and calling.awaited is :bar {
    calling.stand_clock(lifter.name, length)
    calling.await_resume()
  }

  calling
}

// R14: has the bar loaded, unless it already holds the lifter's weight or loading is off.
fn Calling.load_bar(
  edit self,
  lifter: Lifter,
  time_left: Duration,
  edit platform: Platform,
  settings: Settings,
  now: MonotonicTime,
) {
  if settings.loading is none or platform.loaded_weight == lifter.weight { return }

  Board.show("loading {lifter.weight}")
  platform.loaded_weight = none
  @stand_clock(lifter.name, time_left)
  @await_load(settings, now)
}

// What's left on the attempt clock. It means nothing once the bar is up.
fn Calling.time_left(self, now: MonotonicTime) -> Duration { @time_kept else (@deadline - now) }

// R16. A clock that's already standing is left as it is.
fn Calling.stand_clock(edit self, name: Str, time_left: Duration) {
  if @time_kept is not none { return }

  Board.show("clock {name} stands {whole_seconds(time_left)}")
  @time_kept = time_left
}

// R16
fn Calling.run_clock(edit self, name: Str, now: MonotonicTime) {
  time_left = @time_kept.take() else panic("only a standing clock is told to go on")
  Board.show("clock {name} runs {whole_seconds(time_left)}")
  @awaited = :bar
  @deadline = now + time_left
}

fn whole_seconds(time: Duration) -> Int { time.round_up(1s).seconds() }

fn Calling.await_load(edit self, settings: Settings, now: MonotonicTime) {
  @awaited = :load
  @deadline = now + (settings.loading else panic("a load is only awaited if loading is on"))
}

// There's no deadline here, since the halt has its own limit.
fn Calling.await_resume(edit self) {
  @awaited = :resume
  @deadline = MonotonicTime.distant_future()
}

fn Calling.await_verdict(edit self, settings: Settings, now: MonotonicTime) {
  @awaited = :verdict
  @deadline = now + settings.verdict
}
