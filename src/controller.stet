// Makes the calls to the outside, watches the deadlines, and tells the session what happened.
import tasks
import ./outside { Outside }
import ./session { Calling, Ending, PlatformEvent, Session }
import ./settings { Entrant, Settings }

// Runs a session to its end, and shows the results.
pub fn run(settings: Settings, entrants: [Entrant]) -> Ending {
  var session = Session.open(settings, entrants, Clock.monotonic())
  while session.ending is none { follow_platform_call(edit session) }
  session.show_results()
  session.ending else panic("the loop only stops once the session has ended")
}

// Makes the call that the calling is waiting for, and handles whatever ends it.
fn follow_platform_call(edit session: Session) {
  calling = session.calling

  // The deadline is a side of the race and not a time limit on the call, since a call isn't made
  // at all once its limit has passed, and this one has to be made however little time is left.
  (is_overdue, answer) =
    tasks.race(() => sleep_until(calling.deadline), () => call_platform(calling))
  now = Clock.monotonic()
  if answer is some(event) {
    session.hear_platform(event, now)
  } else if is_overdue {
    session.hear_platform(:overdue, now)
  }
}

// Returns none if the call is canceled.
fn call_platform(calling: Calling) -> PlatformEvent? {
  match calling.awaited {
    :bar => match Outside.bar(calling.lifter) {
      :ok(:up) => :bar_up
      :ok(:failed) | :malformed | :timed_out => :failed
      :canceled => none
    }
    :verdict => match Outside.verdict(calling.lifter) {
      :ok(:good) => :good_lift
      :ok(:bad) => :bad_lift
      :ok(:failed) | :malformed | :timed_out => :failed
      :canceled => none
    }
  }
}

// Returns false if it's canceled first.
fn sleep_until(deadline: MonotonicTime) -> Bool {
  Timer.sleep(deadline - Clock.monotonic()) is :woke
}
