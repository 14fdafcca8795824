// Plays the outside from a scenario's cues. Real devices would replace this module.
import ./cues { Cue, Cues }
import ./lifters { StartNumber }
import ./outside { Outside }

// A shared value's methods can't wait, so the cues are kept here and a Player does the waiting.
pub shared port Script = Cues { next_coach, next_jury, next_load, next_bar, next_verdict }

pub data Player {}

pub Player is Outside {
  fn coach(self, lifter: StartNumber) -> Outside.coach {
    if play(Script.next_coach(lifter)) is some(answer) { :ok(answer) } else { :canceled }
  }

  fn jury(self) -> Outside.jury {
    if play(Script.next_jury()) is some(answer) { :ok(answer) } else { :canceled }
  }

  fn load(self, lifter: StartNumber, _kg: Int) -> Outside.load {
    if play(Script.next_load(lifter)) is some(answer) { :ok(answer) } else { :canceled }
  }

  fn bar(self, lifter: StartNumber) -> Outside.bar {
    if play(Script.next_bar(lifter)) is some(answer) { :ok(answer) } else { :canceled }
  }

  fn verdict(self, lifter: StartNumber) -> Outside.verdict {
    if play(Script.next_verdict(lifter)) is some(answer) { :ok(answer) } else { :canceled }
  }
}

// Waits for as long as the cue says, and returns its answer, or none if the call is canceled.
fn play<T: Copy>(cue: Cue<T>) -> T? {
  (delay, answer): (Duration, T?) = match cue {
    :answer(after, answer) => (after, answer)
    :silence => (forever, none)
  }

  match Timer.sleep(delay) {
    :woke => answer
    :canceled | :timed_out => none
    :malformed => panic("the timer is broken")
  }
}
