// What the loaders, the bar and the referees do to a session: attempts end, and calls fail.
part of session

const max_failures = 3

// A call to one of the platform's devices.
pub type PlatformCall = load(StartNumber, kg: Int) | bar(StartNumber) | verdict(StartNumber)

// How such a call ended.
pub type PlatformEvent = loaded | bar_up | good_lift | bad_lift | failed | overdue

// How an attempt ended. Each case's name is the word that's printed.
type Outcome = good | bad | timeout

pub fn Session.awaited_call(self) -> PlatformCall? {
  match @calling.stage {
    :loading(_, _) => :load(@calling.lifter, @lifters[@calling.lifter].weight)
    :running(_) => :bar(@calling.lifter)
    :judging(_) => :verdict(@calling.lifter)
    :halted(_) | :run_out(_) | :holding_results => none
  }
}

// R3 to R5, and R14
pub fn Session.hear_platform(edit self, event: PlatformEvent, now: MonotonicTime) {
  require @ending is none

  // An answer has to be to the call that's awaited, and not to one that was canceled.
  require @calling.stage is not (:halted(_) | :holding_results)
  require @calling.stage is not :run_out(_) or event is :overdue
  require event is not :loaded or @calling.stage is :loading(_, _)
  require event is not :bar_up or @calling.stage is :running(_)
  require event is not (:good_lift | :bad_lift) or @calling.stage is :judging(_)

  spec was = old @calling
  spec is_failure =
    event is :failed or (event is :overdue and was.stage is :loading(_, _) | :judging(_))
  spec ends_attempt = event is :good_lift | :bad_lift
    or (event is :overdue and was.stage is :running(_) | :run_out(_))

  // P9: a bar only goes up when it holds the called weight and no halt is in force.
  claim if event is :bar_up {
    old @halt_limit is none
      and (@settings.loading is none or was.loaded_weight == old @lifters[was.lifter].weight)
  }

  // P8: no attempt is used while its clock stands.
  claim if was.stage is :loading(_, _) | :halted(_) { @lifters == old @lifters }

  // R15: a halt carries over, whatever happens on the platform.
  claim @halt_limit == old @halt_limit

  // Nobody's record changes but the called lifter's.
  claim @lifters.size == old @lifters.size
  claim every index, other in old @lifters {
    if index != was.lifter { @lifters[index] == other }
  }

  // A good lift makes the called weight their best, and no other event here changes a result.
  spec before = old @lifters[was.lifter]
  claim @lifters[was.lifter].best == if event is :good_lift { before.weight } else { before.best }
  claim (@lifters[was.lifter].best else 0) >= (before.best else 0)

  // R17: a good lift is recorded, and can be overturned until the next attempt ends.
  claim if event is :good_lift {
    lift = GoodLift {
      lifter: was.lifter,
      attempt: before.attempt,
      kg: before.weight,
      best_before: before.best,
    }

    @good_lifts == old @good_lifts + [lift] and @overturnable == lift
  } else {
    @good_lifts == old @good_lifts
      and @overturnable == if ends_attempt { none } else { old @overturnable }
  }

  // R6: a verdict or the end of the clock uses exactly one attempt.
  claim if ends_attempt {
    after = @lifters[was.lifter]
    after.name == before.name
      and after.attempt == before.attempt + 1
      and after.attempts_left == before.attempts_left - 1
      and after.weight == before.weight + (if event is :good_lift { 1 } else { 0 })
      and after.floor == after.weight
      and after.changes == 0
      and every other in old @lifters { other.last_ended < after.last_ended }
  }

  // R11: the last attempt ends the session at once, unless it's judged good during a halt.
  spec is_last = ends_attempt and every index, lifter in old @lifters {
    lifter.attempts_left == if index == was.lifter { 1 } else { 0 }
  }

  claim if is_last and event is :good_lift and @halt_limit is not none {
    @ending is none
      and @calling.stage is :holding_results
      and @calling.loaded_weight == was.loaded_weight
  } else {
    (@ending == :finished) == is_last and @calling.stage is not :holding_results
  }

  // R2: after any other, the next lifter is called at once, on the long clock if it's the same one.
  claim if ends_attempt and not is_last {
    clock = if @calling.lifter == was.lifter { @settings.long } else { @settings.short }
    @ending is none and @has_new_calling(clock, was.loaded_weight, now)
  }

  // No failure, loaded bar or bar going up costs anybody an attempt, or the platform.
  claim if is_failure or event is :loaded | :bar_up {
    @lifters == old @lifters and @calling.lifter == was.lifter
  }

  // R4 and R5: the third failure loses the platform, and nothing else does. An earlier one is
  // retried, on the running clock for the bar, and with a new deadline for a load or the verdict.
  claim (@ending == :platform_lost) == (is_failure and was.failures >= 2)
  claim if is_failure and was.failures < 2 {
    stage: Stage = match (was.stage, @settings.loading) {
      (:loading(kept, _), some(limit)) => :loading(kept, now + limit)
      (:judging(_), _) => :judging(now + @settings.verdict)
      else => was.stage
    }

    @ending is none and @calling == Calling { ..was, stage, failures: was.failures + 1 }
  }

  // R16: a loaded bar lets the clock go on with the time that it kept, unless a halt is in force.
  claim if event is :loaded {
    @ending is none and @calling.stage is not :loading(_, _) and @calling.continues(was, now)
  }

  // R3: the bar stops the clock, and the verdict gets its own time. Earlier failures still count.
  claim if event is :bar_up {
    @ending is none and @calling == Calling { ..was, stage: :judging(now + @settings.verdict) }
  }

  match event {
    :loaded => @calling.finish_loading(@lifters[@calling.lifter], @is_halted(), now)
    :bar_up => @calling.await_verdict(@settings, now)
    :good_lift => @end_attempt(:good, now)
    :bad_lift => @end_attempt(:bad, now)
    :overdue if @calling.stage is :running(_) | :run_out(_) => @end_attempt(:timeout, now)
    :overdue | :failed => @retry_or_give_up(now)
  }
}

fn Session.end_attempt(edit self, outcome: Outcome, now: MonotonicTime) {
  require @ending is none and @calling.stage is not (:loading(_, _) | :halted(_))

  is_halted = @is_halted()
  edit lifter = @lifters[@calling.lifter]
  Board.show("{outcome.name} {lifter.name} {lifter.attempt} {lifter.weight}")
  @overturnable = if outcome is :good {
    GoodLift {
      lifter: lifter.start_number,
      attempt: lifter.attempt,
      kg: lifter.weight,
      best_before: lifter.best,
    }
  } else {
    none
  }

  if @overturnable is some(lift) { @good_lifts = proof_only(@good_lifts + [lift]) }
  @ended_attempts += 1
  lifter.end_attempt(outcome is :good, @ended_attempts)

  match next_lifter(@lifters) {
    some(next) => @calling = Calling.begin(next, @calling, is_halted, @settings, now)
    none if outcome is :good and is_halted => @calling.stage = :holding_results
    none => @ending = :finished
  }
}

fn Session.retry_or_give_up(edit self, now: MonotonicTime) {
  @calling.failures += 1
  if @calling.failures >= max_failures {
    Board.show("lost platform")
    @ending = :platform_lost
    return
  }

  @calling.retry(@lifters[@calling.lifter].name, @settings, now)
}
