// Makes the calls to the outside, watches the deadlines, and tells the session what happened.
//
// One task owns the session. Each call and each deadline is awaited by a task of its own, which
// only posts the news to the inbox. Those tasks are woken in the order that they fell due, even if
// the process was held up until several had, so the session hears everything in order (R13).
import queue
import tasks
import ./lifters { StartNumber }
import ./outside { CoachAnswer, JuryAnswer, Outside }
import ./session { Ending, PlatformCall, PlatformEvent, Session }
import ./settings { Entrant, Settings }

const max_idle_time = 100ms

// A round is all that happens against one deadline: one run of an attempt clock with each of its
// bar calls, or one load or verdict call. Rounds are numbered, since the news of one can still be
// in the inbox when something earlier ends it.
type Round = Int

type News =
  | coach(StartNumber, CoachAnswer)
  | jury(JuryAnswer)
  | halt_limit(MonotonicTime)
  | platform(Round, PlatformEvent)

// What the session hasn't heard yet, in the order that it came.
shared port Inbox = queue.Queue<News> { handle }

fn inbox(take request: queue.Request<News>) -> queue.Response<News> { Inbox.handle(request) }

fn post(news: News) {
  if not queue.try_put(inbox, news) { panic("the inbox has no limit, and is never closed") }
}

// Waits for news. After a cancel it returns what had already come, and then none.
fn next_news() -> News? {
  _ = queue.wait_for_item(inbox)
  if queue.try_pop(inbox) is :ok(news) { news } else { none }
}

// The limit of each halt as it begins. A halt can outlast rounds and calls, so its limit is watched
// by a task that lasts as long as the session.
shared port HaltLimits = queue.Queue<MonotonicTime> { handle }

fn halt_limits(take request: queue.Request<MonotonicTime>) -> queue.Response<MonotonicTime> {
  HaltLimits.handle(request)
}

// Runs a session to its end, and shows the results. A cancel stops the session.
pub fn run(settings: Settings, entrants: [Entrant]) -> Ending {
  require not entrants.is_empty()
  claim Session.show_results.calls.size == 1
  claim before Session.show_results(shown) { shown.ending is not none }

  var session = Session.open(settings, entrants, Clock.monotonic())

  // There's no limit on the inbox, so that one coach's answers never keep other news waiting for
  // room. It's emptied each time that the coaches have had a turn.
  with Inbox = queue.Queue<News>.new(Size.largest()) {
    with HaltLimits = queue.Queue<MonotonicTime>.new(Size.largest()) {
      with_background(() => listen(entrants.size), () => follow_rounds(edit session))
    }
  }

  session.show_results()
  session.ending else panic("the rounds only stop once the session has ended")
}

// Runs the tasks that last for the whole session.
fn listen(coaches: Size) {
  _ = tasks.all(
    keep_waits_exact,
    () => tasks.each_index(coaches, lifter => keep_reading(() => call_coach(lifter))),
    () => keep_reading(call_jury),
    watch_halt_limits,
  )
}

fn follow_rounds(edit session: Session) {
  var round = 0
  while session.ending is none {
    round += 1
    deadline = session.calling.deadline()

    // The deadline is a task and not a time limit on the call. It has to keep its place among the
    // news while a bar call is retried, and a call isn't made at all once its limit has passed.
    with_background(
      () => if deadline is some(time) { post_at(time, :platform(round, :overdue)) },
      () => while follow_platform_call(edit session, round) is :same_round {},
    )
  }
}

type Progress = same_round | round_over

// Makes the call that the calling is waiting for, and hears the news for as long as it lasts.
fn follow_platform_call(edit session: Session, round: Round) -> Progress {
  call = session.awaited_call()
  with_background(
    () => if call_platform(call) is some(event) { post(:platform(round, event)) },
    () => hear_until_call_ends(edit session, round),
  )
}

fn hear_until_call_ends(edit session: Session, round: Round) -> Progress {
  call = session.awaited_call()
  while next_news() is some(news) {
    match news {
      :coach(lifter, answer) => session.hear_coach(lifter, answer, Clock.monotonic())
      :jury(answer) => pass_on_jury(edit session, answer)
      :halt_limit(limit) => if session.halt_limit == limit {
        session.hear_jury(:resume, Clock.monotonic())
      }
      :platform(its_round, event) => if its_round == round {
        // Only the deadline still counts if the round's call has been canceled.
        if call is none and event is not :overdue { continue }

        session.hear_platform(event, Clock.monotonic())
        is_bar_retried = event is :failed and call is :bar(_) and session.ending is none
        return if is_bar_retried { :same_round } else { :round_over }
      }
    }

    if session.ending is not none { return :round_over }
    if session.awaited_call() != call {
      return if session.calling.stage is :run_out(_) { :same_round } else { :round_over }
    }
  }

  session.stop()
  :round_over
}

// Tells the session of the jury's answer, and if that begins a halt, has its limit watched.
fn pass_on_jury(edit session: Session, answer: JuryAnswer) {
  was_halted = session.is_halted()
  session.hear_jury(answer, Clock.monotonic())
  if not was_halted and session.halt_limit is some(limit) {
    if not queue.try_put(halt_limits, limit) {
      panic("the queue has no limit, and is never closed")
    }
  }
}

// R7 and R15: reads a coach or the jury, one call at a time, until a call fails or is canceled.
fn keep_reading(call: fn() -> News?) {
  while call() is some(news) {
    post(news)
    if news is :coach(_, :failed) | :jury(:failed) { return }
  }
}

// Returns none if the call is canceled.
fn call_coach(lifter: StartNumber) -> News? {
  match Outside.coach(lifter) {
    :ok(answer) => :coach(lifter, answer)
    :malformed | :timed_out => :coach(lifter, :failed)
    :canceled => none
  }
}

// Returns none if the call is canceled.
fn call_jury() -> News? {
  match Outside.jury() {
    :ok(answer) => :jury(answer)
    :malformed | :timed_out => :jury(:failed)
    :canceled => none
  }
}

// Returns none if the call is canceled, or there's none to make.
fn call_platform(call: PlatformCall?) -> PlatformEvent? {
  match try call {
    :load(lifter, kg) => match Outside.load(lifter, kg) {
      :ok(:ready) => :loaded
      :ok(:failed) | :malformed | :timed_out => :failed
      :canceled => none
    }
    :bar(lifter) => match Outside.bar(lifter) {
      :ok(:up) => :bar_up
      :ok(:failed) | :malformed | :timed_out => :failed
      :canceled => none
    }
    :verdict(lifter) => match Outside.verdict(lifter) {
      :ok(:good) => :good_lift
      :ok(:bad) => :bad_lift
      :ok(:failed) | :malformed | :timed_out => :failed
      :canceled => none
    }
  }
}

// Watches each limit until a later halt begins, so that the halt in force always has its own timer.
fn watch_halt_limits() {
  while queue.pop(halt_limits) is :ok(limit) {
    tasks.cancel_when(
      () => post_at(limit, :halt_limit(limit)),
      () => { _ = queue.wait_for_item(halt_limits) },
    )
  }
}

fn post_at(time: MonotonicTime, news: News) {
  if Timer.sleep(time - Clock.monotonic()) is :woke { post(news) }
}

// Linux may wake a process late by a thousandth of the time that it was idle, which is 60 ms for
// one short clock, and enough to reorder events after a few (R13). So it's never left idle for
// long. Cutting the waits themselves into pieces would lose their order after a hold-up.
fn keep_waits_exact() {
  while Timer.sleep(max_idle_time) is :woke {}
}

// Starts `background`, and once that's waiting, runs `work`. The end of `work` cancels
// `background`, but not the other way around.
fn with_background<T>(background: concurrent fn(), work: fn() -> T) -> T {
  (outcome, _) = tasks.all(() => {
    outcome = work()
    tasks.cancel_siblings()
    outcome
  }, background)

  outcome
}
