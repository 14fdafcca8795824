// The state of a session, and what each event does to it. Nothing here waits or reads a clock, so
// each event is judged whole, at the time that it's given. This file has what always holds of a
// session, and how one starts and stops. Each part has the events from one source.
part session/coaches, session/jury, session/platform

import ./board { Board }
import ./calling { Calling, Stage }
import ./changes
import ./lifters { GoodLift, Lifter, StartNumber, goes_before, next_lifter }
import ./outside { CoachAnswer, JuryAnswer, NamedAttempt }
import ./settings { Entrant, Settings }

const stopped_line = "stopped"

pub type Ending = finished | platform_lost | stopped

pub type Session {
  settings: Settings,
  pub readonly lifters: List<Lifter>,
  pub readonly calling: Calling,                   // the latest one, even if it's over
  pub readonly halt_limit: MonotonicTime? = none,  // when the halt in force will end by itself
  pub readonly ending: Ending? = none,
  ended_attempts: Size = 0,
  overturnable: GoodLift? = none,  // the attempt that ended last, while that stands as good
  good_lifts: ProofOnly<List<GoodLift>> = proof_only([]),  // all that stand as good, in order
}
  claim @calling.lifter < @lifters.size
  claim every index, lifter in @lifters { lifter.start_number == index }

  // Nobody is called without an attempt, or left needing a lighter bar than the one that's called.
  claim if @ending is none and @calling.stage is not :holding_results {
    @lifters[@calling.lifter].attempts_left > 0
  }
  claim every lifter in @lifters {
    if lifter.attempts_left > 0 { lifter.weight >= @lifters[@calling.lifter].weight }
  }

  // A session only finishes once everybody has had all of their attempts.
  claim every lifter in @lifters {
    lifter.attempt - 1 + lifter.attempts_left == @settings.attempts
  }
  claim if @ending == :finished or @calling.stage is :holding_results {
    every lifter in @lifters { lifter.attempts_left == 0 }
  }

  // P14: nor does it finish while the jury has halted over a lift that it could still overturn.
  claim if @ending == :finished { @halt_limit is none or @overturnable is none }

  // The results aren't held past the end of the halt.
  claim if @ending is none and @calling.stage is :holding_results { @halt_limit is not none }

  // P11: each lifter's best is the heaviest of their lifts that stand as good.
  claim every index, lifter in @lifters { lifter.best == heaviest(@good_lifts, index) }

  // R17: only the attempt that ended last can be overturned, and what it replaced is still known.
  claim if @overturnable is some(lift) {
    lift.lifter < @lifters.size
      and @lifters[lift.lifter].last_ended == @ended_attempts
      and @lifters[lift.lifter].floor == lift.kg + 1
      and (lift.best_before else 0) < lift.kg
  }
  claim if @overturnable is some(lift) {
    @good_lifts.last() == lift
      and lift.best_before == heaviest(@good_lifts[..@good_lifts.size - 1], lift.lifter)
  }

  // Nobody can go back to a weight that they've already lifted, unless that lift was overturned.
  claim every lifter in @lifters {
    lifter.floor <= lifter.weight and (lifter.best else 0) < lifter.floor
  }

  claim every lifter in @lifters { lifter.last_ended <= @ended_attempts }

  // R14: a load is awaited for just as long as the bar lacks the called weight.
  claim if @ending is none and @calling.stage is not :holding_results {
    if @settings.loading is none {
      @calling.stage is not :loading(_, _)
    } else if @calling.stage is :loading(_, _) {
      @calling.loaded_weight is none
    } else {
      @calling.loaded_weight == @lifters[@calling.lifter].weight
    }
  }

  // R16: the clock stands only for a load or a halt, and no bar call waits during either.
  claim if @calling.stage is :halted(_) { @halt_limit is not none }
  claim if @calling.stage is :running(_) { @halt_limit is none }

  // The weight on the bar never falls.
  claim every method {
    @lifters[@calling.lifter].weight >= old @lifters[@calling.lifter].weight
  }
  claim every method { @settings == old @settings }

fn Session.is_halted(self) -> Bool { @halt_limit is not none }

// R1: this lifter has an attempt left, and nobody else who has one goes before them.
spec fn is_first(lifters: [Lifter], who: StartNumber) -> Bool {
  who < lifters.size and lifters[who].attempts_left > 0 and every other in lifters {
    if other.attempts_left > 0 { not goes_before(other, lifters[who]) }
  }
}

// The weight of this lifter's heaviest lift, or none if they have none.
spec fn heaviest(lifts: [GoodLift], who: Int) -> Int? {
  claim every lift in lifts {
    if lift.lifter == who { result is some(kg) and lift.kg <= kg }
  }

  claim if result is some(kg) {
    any lift in lifts { lift.lifter == who and lift.kg == kg }
  }

  last = lifts.last() else return none
  earlier = heaviest(lifts[..lifts.size - 1], who)
  if last.lifter == who { max(earlier else last.kg, last.kg) } else { earlier }
}

// R14: a load call is made at `now`, with all of its time.
spec fn Session.has_new_load_call(self, now: MonotonicTime) -> Bool {
  @settings.loading is some(limit) and @calling.stage is :loading(_, end) and end == now + limit
}

// R14: the called weight isn't what the bar held, so it has to be loaded.
spec fn Session.needs_load(self, held: Int?) -> Bool {
  @settings.loading is not none and held != @lifters[@calling.lifter].weight
}

// R1 and R3: the first lifter is called afresh, with all of `clock` left at `now`. The bar, which
// held the weight `held`, is loaded if and only if it has to be.
spec fn Session.has_new_calling(self, clock: Duration, held: Int?, now: MonotonicTime) -> Bool {
  is_first(@lifters, @calling.lifter)
    and @calling.has_left(clock, now)
    and @calling.failures == 0
    and if @needs_load(held) {
      @has_new_load_call(now)
    } else {
      @calling.stage is not :loading(_, _)
    }
}

// Starts a session by calling its first lifter.
pub fn Session.open(settings: Settings, entrants: [Entrant], now: MonotonicTime) -> Session {
  require not entrants.is_empty()

  claim result.has_new_calling(settings.short, none, now) and result.halt_limit is none

  // Everybody starts at their opening weight, with all of their attempts and no result.
  claim result.settings == settings and result.ending is none
  claim result.good_lifts.is_empty() and result.overturnable is none
  claim result.lifters.size == entrants.size
  claim every index, entrant in entrants {
    result.lifters[index] == Lifter {
      start_number: index,
      name: entrant.name,
      weight: entrant.opening_weight,
      attempts_left: settings.attempts,
      attempt: 1,
      floor: 1,
      changes: 0,
      last_ended: 0,
      best: none,
    }
  }

  lifters = List.filled_by(entrants.size, start_number => Lifter {
    start_number,
    name: entrants[start_number].name,
    weight: entrants[start_number].opening_weight,
    attempts_left: settings.attempts,
  })

  first = next_lifter(lifters) else panic("every lifter starts with an attempt")
  calling = Calling.begin(first, previous: none, is_halted: false, settings, now)
  Session { settings, lifters, calling }
}

// R12
pub fn Session.stop(edit self) {
  require @ending is none
  claim @lifters == old @lifters and @ending == :stopped
  claim @good_lifts == old @good_lifts

  Board.show(stopped_line)
  @ending = :stopped
}

pub fn Session.show_results(self) {
  claim Board.show.calls.size == @lifters.size
  claim every index, lifter in @lifters {
    Board.show.calls[index].args.line == match lifter.best {
      some(kg) => "result {lifter.name} {kg}"
      none => "result {lifter.name} -"
    }
  }

  for lifter in @lifters { Board.show(result_line(lifter.name, lifter.best)) }
}

// R12: all that's printed for a session that's stopped before anybody is called.
pub fn output_if_stopped_before_start(entrants: [Entrant]) -> Text {
  results = entrants.map(entrant => "{result_line(entrant.name, none)}\n").join("")
  "{stopped_line}\n{results}"
}

fn result_line(name: Str, best: Int?) -> Text {
  if best is some(kg) { "result {name} {kg}" } else { "result {name} -" }
}
