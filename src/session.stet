// The state of a session, and what each event does to it. Nothing here waits or reads a clock, so
// each event is judged whole, at the time that it's given.
part session/platform

import ./board { Board }
import ./calling { Calling, Stage }
import ./changes
import ./lifters { GoodLift, Lifter, StartNumber, goes_before, next_lifter }
import ./outside { CoachAnswer, JuryAnswer, NamedAttempt }
import ./settings { Entrant, Settings }

pub type Ending = finished | platform_lost | stopped

pub type Session {
  settings: Settings,
  pub readonly lifters: List<Lifter>,
  pub readonly calling: Calling,                   // the latest one, even if it's over
  pub readonly halt_limit: MonotonicTime? = none,  // when the halt in force will end by itself
  pub readonly ending: Ending? = none,
  ended_attempts: Size = 0,
  overturnable: GoodLift? = none,  // the attempt that ended last, while that stands as good
  good_lifts: ProofOnly<List<GoodLift>> = proof_only([]),  // all that stand as good, in order
}
  claim @calling.lifter < @lifters.size
  claim every index, lifter in @lifters { lifter.start_number == index }

  // Nobody is called without an attempt, or left needing a lighter bar than the one that's called.
  claim if @ending is none and @calling.stage is not :holding_results {
    @lifters[@calling.lifter].attempts_left > 0
  }
  claim every lifter in @lifters {
    if lifter.attempts_left > 0 { lifter.weight >= @lifters[@calling.lifter].weight }
  }

  // A session only finishes once everybody has had all of their attempts.
  claim every lifter in @lifters {
    lifter.attempt - 1 + lifter.attempts_left == @settings.attempts
  }
  claim if @ending == :finished or @calling.stage is :holding_results {
    every lifter in @lifters { lifter.attempts_left == 0 }
  }

  // P14: nor does it finish while the jury has halted over a lift that it could still overturn.
  claim if @ending == :finished { @halt_limit is none or @overturnable is none }

  // The results aren't held past the end of the halt.
  claim if @ending is none and @calling.stage is :holding_results { @halt_limit is not none }

  // P11: each lifter's best is the heaviest of their lifts that stand as good.
  claim every index, lifter in @lifters { lifter.best == heaviest(@good_lifts, index) }

  // R17: only the attempt that ended last can be overturned, and what it replaced is still known.
  claim if @overturnable is some(lift) {
    lift.lifter < @lifters.size
      and @lifters[lift.lifter].last_ended == @ended_attempts
      and @lifters[lift.lifter].floor == lift.kg + 1
      and (lift.best_before else 0) < lift.kg
  }
  claim if @overturnable is some(lift) {
    @good_lifts.last() == lift
      and lift.best_before == heaviest(@good_lifts[..@good_lifts.size - 1], lift.lifter)
  }

  // Nobody can go back to a weight that they've already lifted, unless that lift was overturned.
  claim every lifter in @lifters {
    lifter.floor <= lifter.weight and (lifter.best else 0) < lifter.floor
  }

  claim every lifter in @lifters { lifter.last_ended <= @ended_attempts }

  // R14: a load is awaited for just as long as the bar lacks the called weight.
  claim if @ending is none and @calling.stage is not :holding_results {
    if @settings.loading is none {
      @calling.stage is not :loading(_, _)
    } else if @calling.stage is :loading(_, _) {
      @calling.loaded_weight is none
    } else {
      @calling.loaded_weight == @lifters[@calling.lifter].weight
    }
  }

  // R16: the clock stands only for a load or a halt, and no bar call waits during either.
  claim if @calling.stage is :halted(_) { @halt_limit is not none }
  claim if @calling.stage is :running(_) { @halt_limit is none }

  // The weight on the bar never falls.
  claim every method {
    @lifters[@calling.lifter].weight >= old @lifters[@calling.lifter].weight
  }
  claim every method { @settings == old @settings }

pub fn Session.is_halted(self) -> Bool { @halt_limit is not none }

// R1: this lifter has an attempt left, and nobody else who has one goes before them.
spec fn is_first(lifters: [Lifter], who: StartNumber) -> Bool {
  who < lifters.size and lifters[who].attempts_left > 0 and every other in lifters {
    if other.attempts_left > 0 { not goes_before(other, lifters[who]) }
  }
}

// The weight of this lifter's heaviest lift, or none if they have none.
spec fn heaviest(lifts: [GoodLift], who: Int) -> Int? {
  claim every lift in lifts {
    if lift.lifter == who { result is some(kg) and lift.kg <= kg }
  }

  claim if result is some(kg) {
    any lift in lifts { lift.lifter == who and lift.kg == kg }
  }

  last = lifts.last() else return none
  earlier = heaviest(lifts[..lifts.size - 1], who)
  if last.lifter == who { max(earlier else last.kg, last.kg) } else { earlier }
}

// R14: a load call is made at `now`, with all of its time.
spec fn Session.has_new_load_call(self, now: MonotonicTime) -> Bool {
  @settings.loading is some(limit) and @calling.stage is :loading(_, end) and end == now + limit
}

// R14: the called weight isn't what the bar held, so it has to be loaded.
spec fn Session.needs_load(self, held: Int?) -> Bool {
  @settings.loading is not none and held != @lifters[@calling.lifter].weight
}

// R1 and R3: the first lifter is called afresh, with all of `clock` left at `now`. The bar, which
// held the weight `held`, is loaded if and only if it has to be.
spec fn Session.has_new_calling(self, clock: Duration, held: Int?, now: MonotonicTime) -> Bool {
  is_first(@lifters, @calling.lifter)
    and @calling.has_left(clock, now)
    and @calling.failures == 0
    and if @needs_load(held) {
      @has_new_load_call(now)
    } else {
      @calling.stage is not :loading(_, _)
    }
}

// Starts a session by calling its first lifter.
pub fn Session.open(settings: Settings, entrants: [Entrant], now: MonotonicTime) -> Session {
  require not entrants.is_empty()

  claim result.has_new_calling(settings.short, none, now) and result.halt_limit is none

  // Everybody starts at their opening weight, with all of their attempts and no result.
  claim result.settings == settings and result.ending is none
  claim result.good_lifts.is_empty() and result.overturnable is none
  claim result.lifters.size == entrants.size
  claim every index, entrant in entrants {
    result.lifters[index] == Lifter {
      start_number: index,
      name: entrant.name,
      weight: entrant.opening_weight,
      attempts_left: settings.attempts,
      attempt: 1,
      floor: 1,
      changes: 0,
      last_ended: 0,
      best: none,
    }
  }

  lifters = List.filled_by(entrants.size, start_number => Lifter {
    start_number,
    name: entrants[start_number].name,
    weight: entrants[start_number].opening_weight,
    attempts_left: settings.attempts,
  })

  first = next_lifter(lifters) else panic("every lifter starts with an attempt")
  calling = Calling.begin(first, previous: none, is_halted: false, settings, now)
  Session { settings, lifters, calling }
}

// R8, in terms of the session's own state.
spec fn Session.allows(self, asker: StartNumber, kg: Int, now: MonotonicTime) -> Bool {
  lifter = @lifters.get(asker) else return false
  is_in_time = match @calling.stage {
    :loading(kept, _) | :halted(kept) => kept > @settings.final
    :running(end) | :run_out(end) => end - now > @settings.final
    :judging(_) | :holding_results => false
  }

  lifter.attempts_left > 0
    and (asker != @calling.lifter or is_in_time)
    and lifter.changes < 2
    and kg >= lifter.floor
    and kg >= @lifters[@calling.lifter].weight
    and kg != lifter.weight
}

// R7 to R10
pub fn Session.hear_coach(edit self, lifter: StartNumber, answer: CoachAnswer, now: MonotonicTime) {
  require @ending is none and lifter < @lifters.size

  // No coach can take the platform from another lifter or stop their clock, change the time on
  // their own lifter's clock, or begin or end a halt.
  spec was = old @calling
  claim if lifter != was.lifter { @calling == was }
  claim if @calling.lifter == was.lifter { @calling.continues(was, now) }
  claim @halt_limit == old @halt_limit

  // A change that the rules allow sets that lifter's weight and is counted. Any other, or a coach's
  // failure, leaves the whole session as it was.
  spec is_accepted = answer is :change(kg) and (old self).allows(lifter, kg, now)
  claim if answer is :change(kg) and is_accepted {
    before = old @lifters[lifter]
    @lifters[lifter] == Lifter { ..before, weight: kg, changes: before.changes + 1 }
  } else {
    identical(self, old self)
  }

  // No coach can end the session, or touch another lifter's record.
  claim @ending is none
  claim every index, other in old @lifters {
    if index != lifter { @lifters[index] == other }
  }

  // R9: only an accepted change displaces its lifter, and it does unless they're still first.
  // R14: if they are, and loading is on, the bar is loaded afresh.
  spec is_own_change = is_accepted and lifter == was.lifter
  claim if is_own_change and not is_first(@lifters, lifter) {
    @calling.lifter != lifter and @has_new_calling(@settings.short, was.loaded_weight, now)
  } else if is_own_change and @settings.loading is not none {
    @calling.lifter == lifter and @has_new_load_call(now)
  } else {
    @calling == was
  }

  // No change costs anybody a good lift, or their place in the session.
  claim @good_lifts == old @good_lifts and @overturnable == old @overturnable
  claim @lifters.size == old @lifters.size

  match answer {
    :change(kg) => @request_change(lifter, kg, now)
    :failed => Board.show("lost coach {@lifters[lifter].name}")
  }
}

// R15 and R17. A halt that reaches its limit ends as if the jury had resumed.
pub fn Session.hear_jury(edit self, answer: JuryAnswer, now: MonotonicTime) {
  require @ending is none

  // R11: the end of a halt that holds the results finishes the session. Nothing else here ends it.
  spec was = old @calling
  claim if answer is :resume and was.stage is :holding_results {
    @ending == :finished
  } else {
    @ending is none
  }

  // The jury can't touch the bar, or displace anybody, or give or take any time.
  claim @lifters.size == old @lifters.size
  claim @lifters[was.lifter].weight == old @lifters[was.lifter].weight
  claim @calling.loaded_weight == was.loaded_weight
  claim @calling.continues(was, now)

  // R17 and P11: unless it names another, an overturn strikes out the latest attempt if that stands
  // as good, and takes back what it gave its lifter. Nothing else that the jury says touches a
  // record.
  claim if answer is :overturn(named)
      and old @overturnable is some(lift)
      and (named is none or (named?.lifter == lift.lifter and named?.attempt == lift.attempt)) {
    before = old @lifters[lift.lifter]
    is_weight_kept = before.changes != 0 or old @lifters[was.lifter].weight > lift.kg
    weight = if is_weight_kept { before.weight } else { lift.kg }
    @lifters[lift.lifter] == Lifter { ..before, weight, floor: lift.kg, best: lift.best_before }
      and @good_lifts + [lift] == old @good_lifts
      and @overturnable is none
  } else {
    @lifters == old @lifters
      and @good_lifts == old @good_lifts
      and @overturnable == old @overturnable
  }

  // P13: an overturn that names an attempt never strikes out any other.
  claim if answer is :overturn(some(named)) {
    every index, lift in old @good_lifts {
      if lift.lifter != named.lifter or lift.attempt != named.attempt {
        @good_lifts.get(index) == lift
      }
    }
  }

  // P12: nobody gains or loses an attempt, and only the lifter who went last can be affected at
  // all.
  claim every index, before in old @lifters {
    after = @lifters[index]
    after.attempt == before.attempt
      and after.attempts_left == before.attempts_left
      and (after == before or (old @overturnable)?.lifter == index)
  }

  // Nobody is made to lift more, or given a better result.
  claim every index, before in old @lifters {
    @lifters[index].weight <= before.weight
      and (@lifters[index].best else 0) <= (before.best else 0)
  }

  // A halt gets its limit as it begins, and no further halt or failure puts that off (P10).
  spec limit = old @halt_limit
  claim @halt_limit == match answer {
    :halt if limit is none => now + @settings.halt
    :halt | :overturn(_) | :failed => limit
    :resume => none
  }

  // R16: a halt stands a running clock, and a resume lets it go on. Loads and verdicts aren't
  // touched. A clock that has run out doesn't stand, so its timeout isn't put off (P8).
  claim if answer is :halt and was.stage is :running(end) {
    if end > now { @calling.stage is :halted(_) } else { @calling.stage is :run_out(_) }
  } else if answer is :resume and was.stage is :halted(_) {
    @calling.stage is :running(_)
  } else {
    @calling == was
  }

  match answer {
    :halt => if not @is_halted() { @halt(now) }
    :resume => if @is_halted() { @resume(now) }
    :overturn(named) => @overturn(named)
    :failed => Board.show("lost jury")
  }
}

// R12
pub fn Session.stop(edit self) {
  require @ending is none
  claim @lifters == old @lifters and @ending == :stopped
  claim @good_lifts == old @good_lifts

  Board.show("stopped")
  @ending = :stopped
}

pub fn Session.show_results(self) {
  claim Board.show.calls.size == @lifters.size
  claim every index, lifter in @lifters {
    Board.show.calls[index].args.line == match lifter.best {
      some(kg) => "result {lifter.name} {kg}"
      none => "result {lifter.name} -"
    }
  }

  for lifter in @lifters {
    best = if lifter.best is some(kg) { "{kg}" } else { "-" }
    Board.show("result {lifter.name} {best}")
  }
}

fn Session.request_change(edit self, asker: StartNumber, kg: Int, now: MonotonicTime) {
  require @ending is none and asker < @lifters.size

  lifter = @lifters[asker]
  is_called = asker == @calling.lifter
  is_halted = @is_halted()
  time_left = @calling.time_left(now)
  answer = changes.judge(changes.Request {
    attempts_left: lifter.attempts_left,
    is_called,
    is_bar_up: time_left is none,
    remaining: time_left else 0s,  // R8 doesn't look at this once the bar is up.
    final: @settings.final,
    changes: lifter.changes,
    floor: lifter.floor,
    calling_weight: @lifters[@calling.lifter].weight,
    weight: lifter.weight,
    kg,
  })

  Board.show("change {lifter.name} {kg} {answer.name}")
  @lifters[asker] = changes.apply(lifter, kg, answer)

  if is_called and answer is :ok {
    next = next_lifter(@lifters) else panic("the called lifter has an attempt left")
    if next.start_number != asker {
      Board.show("displaced {@lifters[asker].name}")
      @calling = Calling.begin(next, @calling, is_halted, @settings, now)
    } else {
      kept = time_left else panic("the called lifter's change is late once the bar is up")
      @calling.load_bar(next, kept, @settings, now)
    }
  }
}

fn Session.halt(edit self, now: MonotonicTime) {
  require @ending is none

  Board.show("halted")
  @halt_limit = now + @settings.halt
  @calling.halt(@lifters[@calling.lifter].name, now)
}

fn Session.resume(edit self, now: MonotonicTime) {
  Board.show("resumed")
  @halt_limit = none
  @calling.resume(@lifters[@calling.lifter].name, now)
  if @calling.stage is :holding_results { @ending = :finished }
}

fn Session.overturn(edit self, named: NamedAttempt?) {
  lift = @overturnable else return
  if named is some(meant) and (meant.lifter != lift.lifter or meant.attempt != lift.attempt) {
    return
  }

  @overturnable = none
  @good_lifts = proof_only(@good_lifts[..@good_lifts.size - 1])
  Board.show("overturned {@lifters[lift.lifter].name} {lift.attempt} {lift.kg}")
  calling_weight = @lifters[@calling.lifter].weight
  @lifters[lift.lifter].overturn(lift, calling_weight)
}
