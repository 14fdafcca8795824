// What the jury does to a session: halts begin and end, and lifts are overturned.
part of session

// R15 and R17. A halt that reaches its limit ends as if the jury had resumed.
pub fn Session.hear_jury(edit self, answer: JuryAnswer, now: MonotonicTime) {
  require @ending is none

  // R11: the end of a halt that holds the results finishes the session. Nothing else here ends it.
  spec was = old @calling
  claim if answer is :resume and was.stage is :holding_results {
    @ending == :finished
  } else {
    @ending is none
  }

  // The jury can't touch the bar, or displace anybody, or give or take any time.
  claim @lifters.size == old @lifters.size
  claim @lifters[was.lifter].weight == old @lifters[was.lifter].weight
  claim @calling.loaded_weight == was.loaded_weight
  claim @calling.continues(was, now)

  // R17 and P11: unless it names another, an overturn strikes out the latest attempt if that stands
  // as good, and takes back what it gave its lifter. Nothing else that the jury says touches a
  // record.
  claim if answer is :overturn(named)
      and old @overturnable is some(lift)
      and (named is none or (named?.lifter == lift.lifter and named?.attempt == lift.attempt)) {
    before = old @lifters[lift.lifter]
    is_weight_kept = before.changes != 0 or old @lifters[was.lifter].weight > lift.kg
    weight = if is_weight_kept { before.weight } else { lift.kg }
    @lifters[lift.lifter] == Lifter { ..before, weight, floor: lift.kg, best: lift.best_before }
      and @good_lifts + [lift] == old @good_lifts
      and @overturnable is none
  } else {
    @lifters == old @lifters
      and @good_lifts == old @good_lifts
      and @overturnable == old @overturnable
  }

  // P13: an overturn that names an attempt never strikes out any other.
  claim if answer is :overturn(some(named)) {
    every index, lift in old @good_lifts {
      if lift.lifter != named.lifter or lift.attempt != named.attempt {
        @good_lifts.get(index) == lift
      }
    }
  }

  // P12: nobody gains or loses an attempt, and only the lifter who went last can be affected at
  // all.
  claim every index, before in old @lifters {
    after = @lifters[index]
    after.attempt == before.attempt
      and after.attempts_left == before.attempts_left
      and (after == before or (old @overturnable)?.lifter == index)
  }

  // Nobody is made to lift more, or given a better result.
  claim every index, before in old @lifters {
    @lifters[index].weight <= before.weight
      and (@lifters[index].best else 0) <= (before.best else 0)
  }

  // A halt gets its limit as it begins, and no further halt or failure puts that off (P10).
  spec limit = old @halt_limit
  claim @halt_limit == match answer {
    :halt if limit is none => now + @settings.halt
    :halt | :overturn(_) | :failed => limit
    :resume => none
  }

  // R16: a halt stands a running clock, and a resume lets it go on. Loads and verdicts aren't
  // touched. A clock that has run out doesn't stand, so its timeout isn't put off (P8).
  claim if answer is :halt and was.stage is :running(end) {
    if end > now { @calling.stage is :halted(_) } else { @calling.stage is :run_out(_) }
  } else if answer is :resume and was.stage is :halted(_) {
    @calling.stage is :running(_)
  } else {
    @calling == was
  }

  match answer {
    :halt => if not @is_halted() { @halt(now) }
    :resume => if @is_halted() { @resume(now) }
    :overturn(named) => @overturn(named)
    :failed => Board.show("lost jury")
  }
}

fn Session.halt(edit self, now: MonotonicTime) {
  require @ending is none

  Board.show("halted")
  @halt_limit = now + @settings.halt
  @calling.halt(@lifters[@calling.lifter].name, now)
}

fn Session.resume(edit self, now: MonotonicTime) {
  Board.show("resumed")
  @halt_limit = none
  @calling.resume(@lifters[@calling.lifter].name, now)
  if @calling.stage is :holding_results { @ending = :finished }
}

fn Session.overturn(edit self, named: NamedAttempt?) {
  lift = @overturnable else return
  if named is some(meant) and (meant.lifter != lift.lifter or meant.attempt != lift.attempt) {
    return
  }

  @overturnable = none
  @good_lifts = proof_only(@good_lifts[..@good_lifts.size - 1])
  Board.show("overturned {@lifters[lift.lifter].name} {lift.attempt} {lift.kg}")
  calling_weight = @lifters[@calling.lifter].weight
  @lifters[lift.lifter].overturn(lift, calling_weight)
}
