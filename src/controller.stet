// Makes the calls to the outside, watches the deadlines, and tells the session what happened.
// One task owns the session. Each coach has a task of its own, which only passes answers on.
import queue
import tasks
import ./lifters { StartNumber }
import ./outside { CoachAnswer, Outside }
import ./session { Calling, Ending, PlatformEvent, Session }
import ./settings { Entrant, Settings }

data CoachNews { lifter: StartNumber, answer: CoachAnswer }

// The answers that haven't been judged yet, in the order that they came.
shared port Inbox = queue.Queue<CoachNews> { handle }

fn inbox(take request: queue.Request<CoachNews>) -> queue.Response<CoachNews> {
  Inbox.handle(request)
}

// Runs a session to its end, and shows the results. A cancel stops the session.
pub fn run(settings: Settings, entrants: [Entrant]) -> Ending {
  var session = Session.open(settings, entrants, Clock.monotonic())

  // There's no limit on the inbox, so that one coach's answers never keep another's waiting for
  // room. It's emptied each time that the coaches have had a turn.
  with Inbox = queue.Queue<CoachNews>.new(Size.largest()) {
    tasks.all(
      () => {
        while session.ending is none { follow_platform_call(edit session) }
        tasks.cancel_siblings()
      },
      () => tasks.each_index(entrants.size, read_coach),
    )
  }

  session.show_results()
  session.ending else panic("the loop only stops once the session has ended")
}

// R7
fn read_coach(lifter: StartNumber) {
  loop {
    answer: CoachAnswer = match Outside.coach(lifter) {
      :ok(answer) => answer
      :malformed | :timed_out => :failed
      :canceled => return
    }

    is_delivered = queue.put(inbox, CoachNews { lifter, answer })
    if answer is :failed or not is_delivered { return }
  }
}

// Makes the call that the calling is waiting for, hears the coaches for as long as it lasts, and
// handles whatever ends it.
fn follow_platform_call(edit session: Session) {
  calling = session.calling

  // The deadline is a side of the race and not a time limit on the call, since a call isn't made
  // at all once its limit has passed, and this one has to be made however little time is left. The
  // call is the last side because that starts first, so it's also made before any displacement.
  (is_displaced, overdue, answer) = tasks.race(
    () => hear_coaches_until_displaced(edit session),
    () => win_race(wait_for_deadline(calling)),
    () => win_race(call_platform(calling)),
  )

  // Whatever else came at the same moment belongs to a calling that's over.
  if is_displaced { return }

  if (answer else overdue) is some(event) {
    session.hear_platform(event, Clock.monotonic())
  } else if tasks.is_canceled() {
    session.stop()
  }
}

// Returns false if it's canceled first, which leaves any unheard answers in the inbox.
fn hear_coaches_until_displaced(edit session: Session) -> Bool {
  called = session.calling.lifter
  while queue.pop(inbox) is :ok(news) {
    session.hear_coach(news.lifter, news.answer, Clock.monotonic())
    if session.calling.lifter != called { return true }
  }

  false
}

// Returns none if the call is canceled.
fn call_platform(calling: Calling) -> PlatformEvent? {
  match calling.awaited {
    :bar => match Outside.bar(calling.lifter) {
      :ok(:up) => :bar_up
      :ok(:failed) | :malformed | :timed_out => :failed
      :canceled => none
    }
    :verdict => match Outside.verdict(calling.lifter) {
      :ok(:good) => :good_lift
      :ok(:bad) => :bad_lift
      :ok(:failed) | :malformed | :timed_out => :failed
      :canceled => none
    }
  }
}

// Returns none if it's canceled first.
fn wait_for_deadline(calling: Calling) -> PlatformEvent? {
  if Timer.sleep(calling.deadline - Clock.monotonic()) is :woke { :overdue } else { none }
}

// If the process is held up, a call and its deadline can both be due when it goes on. They're woken
// in order, but `race` would let both finish before it canceled anything. So the earlier one
// cancels the other itself.
fn win_race(event: PlatformEvent?) -> PlatformEvent? {
  tasks.cancel_siblings()
  event
}
