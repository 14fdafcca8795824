// A scenario's operations, queued in file order. An empty queue gives silence.
import ./lifters { StartNumber }
import ./outside { BarAnswer, CoachAnswer, JuryAnswer, LoadAnswer, VerdictAnswer }

// How one call will go.
pub type Cue<T> = answer(after: Duration, T) | silence

// One lifter's queues.
pub data LifterCues {
  coach: Deque<Cue<CoachAnswer>> = Deque(),
  load: Deque<Cue<LoadAnswer>> = Deque(),
  bar: Deque<Cue<BarAnswer>> = Deque(),
  verdict: Deque<Cue<VerdictAnswer>> = Deque(),
}

pub data Cues {
  by_lifter: List<LifterCues> = [],  // indexed by start number
  jury: Deque<Cue<JuryAnswer>> = Deque(),
}

pub fn Cues.next_coach(edit self, lifter: StartNumber) -> Cue<CoachAnswer> {
  @by_lifter[lifter].coach.pop_front() else :silence
}

pub fn Cues.next_jury(edit self) -> Cue<JuryAnswer> { @jury.pop_front() else :silence }

pub fn Cues.next_load(edit self, lifter: StartNumber) -> Cue<LoadAnswer> {
  @by_lifter[lifter].load.pop_front() else :silence
}

pub fn Cues.next_bar(edit self, lifter: StartNumber) -> Cue<BarAnswer> {
  @by_lifter[lifter].bar.pop_front() else :silence
}

pub fn Cues.next_verdict(edit self, lifter: StartNumber) -> Cue<VerdictAnswer> {
  @by_lifter[lifter].verdict.pop_front() else :silence
}
