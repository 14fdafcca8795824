// What the controller can ask of the coaches, the jury, the loaders and the platform.
import ./lifters { StartNumber }
import ./settings { Kg, max_attempts }

// Which of a lifter's attempts is meant. It may be more than this session gives them.
pub type AttemptNumber = Int where 1 <= it <= max_attempts

// The attempt that an overturn is meant for, if the jury says.
pub data NamedAttempt { lifter: StartNumber, attempt: AttemptNumber }

pub type CoachAnswer = change(Kg) | failed
pub type JuryAnswer = halt | resume | overturn(NamedAttempt?) | failed
pub type LoadAnswer = ready | failed
pub type BarAnswer = up | failed
pub type VerdictAnswer = good | bad | failed

// Each call blocks until it has an answer or is canceled. Deadlines are up to the caller.
pub port Outside {
  coach(lifter: StartNumber) within forever -> CoachAnswer
  jury() within forever -> JuryAnswer
  load(lifter: StartNumber, kg: Int) within forever -> LoadAnswer
  bar(lifter: StartNumber) within forever -> BarAnswer
  verdict(lifter: StartNumber) within forever -> VerdictAnswer
}
