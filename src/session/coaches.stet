// What the coaches do to a session: weights change, and lifters are displaced.
part of session

// R8, in terms of the session's own state.
spec fn Session.allows(self, asker: StartNumber, kg: Int, now: MonotonicTime) -> Bool {
  lifter = @lifters.get(asker) else return false
  is_in_time = match @calling.stage {
    :loading(kept, _) | :halted(kept) => kept > @settings.final
    :running(end) | :run_out(end) => end - now > @settings.final
    :judging(_) | :holding_results => false
  }

  lifter.attempts_left > 0
    and (asker != @calling.lifter or is_in_time)
    and lifter.changes < 2
    and kg >= lifter.floor
    and kg >= @lifters[@calling.lifter].weight
    and kg != lifter.weight
}

// R7 to R10
pub fn Session.hear_coach(edit self, lifter: StartNumber, answer: CoachAnswer, now: MonotonicTime) {
  require @ending is none and lifter < @lifters.size

  // No coach can take the platform from another lifter or stop their clock, change the time on
  // their own lifter's clock, or begin or end a halt.
  spec was = old @calling
  claim if lifter != was.lifter { @calling == was }
  claim if @calling.lifter == was.lifter { @calling.continues(was, now) }
  claim @halt_limit == old @halt_limit

  // A change that the rules allow sets that lifter's weight and is counted. Any other, or a coach's
  // failure, leaves the whole session as it was.
  spec is_accepted = answer is :change(kg) and (old self).allows(lifter, kg, now)
  claim if answer is :change(kg) and is_accepted {
    before = old @lifters[lifter]
    @lifters[lifter] == Lifter { ..before, weight: kg, changes: before.changes + 1 }
  } else {
    identical(self, old self)
  }

  // No coach can end the session, or touch another lifter's record.
  claim @ending is none
  claim every index, other in old @lifters {
    if index != lifter { @lifters[index] == other }
  }

  // R9: only an accepted change displaces its lifter, and it does unless they're still first.
  // R14: if they are, and loading is on, the bar is loaded afresh.
  spec is_own_change = is_accepted and lifter == was.lifter
  claim if is_own_change and not is_first(@lifters, lifter) {
    @calling.lifter != lifter and @has_new_calling(@settings.short, was.loaded_weight, now)
  } else if is_own_change and @settings.loading is not none {
    @calling.lifter == lifter and @has_new_load_call(now)
  } else {
    @calling == was
  }

  // No change costs anybody a good lift, or their place in the session.
  claim @good_lifts == old @good_lifts and @overturnable == old @overturnable
  claim @lifters.size == old @lifters.size

  match answer {
    :change(kg) => @request_change(lifter, kg, now)
    :failed => Board.show("lost coach {@lifters[lifter].name}")
  }
}

fn Session.request_change(edit self, asker: StartNumber, kg: Int, now: MonotonicTime) {
  require @ending is none and asker < @lifters.size

  lifter = @lifters[asker]
  is_called = asker == @calling.lifter
  is_halted = @is_halted()
  time_left = @calling.time_left(now)
  answer = changes.judge(changes.Request {
    attempts_left: lifter.attempts_left,
    is_called,
    is_bar_up: time_left is none,
    remaining: time_left else 0s,  // R8 doesn't look at this once the bar is up.
    final: @settings.final,
    changes: lifter.changes,
    floor: lifter.floor,
    calling_weight: @lifters[@calling.lifter].weight,
    weight: lifter.weight,
    kg,
  })

  Board.show("change {lifter.name} {kg} {answer.name}")
  @lifters[asker] = changes.apply(lifter, kg, answer)

  if is_called and answer is :ok {
    next = next_lifter(@lifters) else panic("the called lifter has an attempt left")
    if next.start_number != asker {
      Board.show("displaced {@lifters[asker].name}")
      @calling = Calling.begin(next, @calling, is_halted, @settings, now)
    } else {
      kept = time_left else panic("the called lifter's change is late once the bar is up")
      @calling.load_bar(next, kept, @settings, now)
    }
  }
}
