// Judging a coach's weight change, and applying it.
import ./lifters { Lifter }

const max_changes = 2

// Each case's name is the word that's printed.
pub type Answer = ok | done | late | spent | low | same

// A change, and all that its answer depends on.
pub data Request {
  attempts_left: Int,
  is_called: Bool,
  is_bar_up: Bool,
  remaining: Duration,
  final: Duration,
  changes: Int,
  floor: Int,
  calling_weight: Int,
  weight: Int,
  kg: Int,
}

// P1 and R8
pub fn judge(request: Request) -> Answer {
  claim (result == :ok)
    == (request.attempts_left > 0
      and request.changes < 2
      and request.kg >= request.floor
      and request.kg >= request.calling_weight
      and request.kg != request.weight
      and (not request.is_called or (not request.is_bar_up and request.remaining > request.final)))

  // Each refusal is given exactly when it matches and none above it does.
  spec done = request.attempts_left <= 0
  spec late = request.is_called and (request.is_bar_up or request.remaining <= request.final)
  spec spent = request.changes >= 2
  spec low = request.kg < request.floor or request.kg < request.calling_weight
  spec same = request.kg == request.weight
  claim (result == :done) == done
  claim (result == :late) == (late and not done)
  claim (result == :spent) == (spent and not (done or late))
  claim (result == :low) == (low and not (done or late or spent))
  claim (result == :same) == (same and not (done or late or spent or low))

  if request.attempts_left <= 0 { return :done }
  if request.is_called and (request.is_bar_up or request.remaining <= request.final) {
    return :late
  }

  if request.changes >= max_changes { return :spent }
  if request.kg < max(request.floor, request.calling_weight) { return :low }
  if request.kg == request.weight { return :same }
  :ok
}

// P4
pub fn apply(lifter: Lifter, kg: Int, answer: Answer) -> Lifter {
  claim if answer is :ok {
    result.weight == kg
      and result.changes == lifter.changes + 1
      and Lifter { ..result, weight: lifter.weight, changes: lifter.changes } == lifter
  } else {
    result == lifter
  }

  if answer is :ok { Lifter { ..lifter, weight: kg, changes: lifter.changes + 1 } } else { lifter }
}
