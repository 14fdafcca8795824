// Makes the calls to the outside, watches the deadlines, and tells the session what happened.
//
// One task owns the session. Each call and each deadline is awaited by a task of its own, which
// only posts the news to the inbox. Those tasks are woken in the order that they fell due, even if
// the process was held up until several had, so the session hears everything in order (R13).
part controller/halt_limits

import queue
import tasks
import ./lifters { StartNumber }
import ./outside { CoachAnswer, JuryAnswer, Outside }
import ./session { Ending, PlatformCall, PlatformEvent, Session }
import ./settings { Entrant, Settings }

const max_idle_time = 100ms

// The session's platform calls are numbered, so that each answer can say which one it's to.
type CallNumber = Int

type News =
  | coach(StartNumber, CoachAnswer)
  | jury(JuryAnswer)
  | platform(CallNumber, PlatformEvent)
  | deadline(MonotonicTime)
  | halt_limit(MonotonicTime)
  | stop

// What the session hasn't heard yet, in the order that it came.
shared port Inbox = queue.Queue<News> { handle }

fn inbox(take request: queue.Request<News>) -> queue.Response<News> { Inbox.handle(request) }

fn post(news: News) {
  if not queue.try_put(inbox, news) { panic("the inbox has no limit, and is never closed") }
}

// Waits for news. After a cancel it returns what had already come, and then `:stop`.
fn next_news() -> News {
  _ = queue.wait_for_item(inbox)
  if queue.try_pop(inbox) is :ok(news) { news } else { :stop }
}

// Runs a session to its end, and shows the results. A cancel stops the session.
pub fn run(settings: Settings, entrants: [Entrant]) -> Ending {
  require not entrants.is_empty()
  claim Session.show_results.calls.size == 1
  claim before Session.show_results(shown) { shown.ending is not none }

  var session = Session.open(settings, entrants, Clock.monotonic())

  // There's no limit on the inbox, so that one coach's answers never keep other news waiting for
  // room. It's emptied each time that the coaches have had a turn.
  with Inbox = queue.Queue<News>.new(Size.largest()) {
    with HaltLimits = queue.Queue<MonotonicTime>.new(Size.largest()) {
      with_background(() => listen(entrants.size), () => follow_rounds(edit session))
    }
  }

  session.show_results()
  session.ending else panic("the rounds only stop once the session has ended")
}

// Runs the tasks that last for the whole session.
fn listen(coaches: Size) {
  _ = tasks.all(
    keep_waits_exact,
    () => tasks.each_index(coaches, lifter => keep_reading(() => call_coach(lifter))),
    () => keep_reading(call_jury),
    watch_halt_limits,
  )
}

// A round lasts for as long as the calling has the same deadline, or has none.
//
// The deadline is a task and not a time limit on the call, since it has to keep its place among the
// news while a bar call is retried or canceled. Nor is a call made at all once its limit has
// passed.
fn follow_rounds(edit session: Session) {
  var call_number = 0
  while session.ending is none {
    deadline = session.calling.deadline()
    with_background(
      () => if deadline is some(time) { post_at(time, :deadline(time)) },
      () => while session.ending is none and session.calling.deadline() == deadline {
        call_number += 1
        follow_platform_call(edit session, call_number)
      },
    )
  }
}

// Makes the call that the calling is waiting for, if any, and hears the news for as long as it
// lasts.
fn follow_platform_call(edit session: Session, call_number: CallNumber) {
  call = session.awaited_call()
  with_background(
    () => if call_platform(call) is some(event) { post(:platform(call_number, event)) },
    () => hear_until_call_ends(edit session, call_number),
  )
}

// A call ends when it's answered, overdue or no longer awaited.
fn hear_until_call_ends(edit session: Session, call_number: CallNumber) {
  call = session.awaited_call()
  while session.ending is none and session.awaited_call() == call {
    news = next_news()
    if is_stale(news, session, call_number) { continue }

    pass_on(edit session, news)
    if news is :platform(_, _) | :deadline(_) { return }
  }
}

// A platform call's answer or deadline can already be in the inbox when earlier news cancels it.
fn is_stale(news: News, session: Session, call_number: CallNumber) -> Bool {
  match news {
    :platform(answered, _) => answered != call_number
    :deadline(time) => session.calling.deadline() != time
    :coach(_, _) | :jury(_) | :halt_limit(_) | :stop => false
  }
}

fn pass_on(edit session: Session, news: News) {
  now = Clock.monotonic()
  match news {
    :coach(lifter, answer) => session.hear_coach(lifter, answer, now)
    :jury(answer) => pass_on_jury(edit session, answer, now)
    :platform(_, event) => session.hear_platform(event, now)
    :deadline(_) => session.hear_platform(:overdue, now)
    :halt_limit(limit) => pass_on_halt_limit(edit session, limit, now)
    :stop => session.stop()
  }
}

// R7 and R15: reads a coach or the jury, one call at a time, until a call fails or is canceled.
fn keep_reading(call: fn() -> News?) {
  while call() is some(news) {
    post(news)
    if news is :coach(_, :failed) | :jury(:failed) { return }
  }
}

// Returns none if the call is canceled.
fn call_coach(lifter: StartNumber) -> News? {
  match Outside.coach(lifter) {
    :ok(answer) => :coach(lifter, answer)
    :malformed | :timed_out => :coach(lifter, :failed)
    :canceled => none
  }
}

// Returns none if the call is canceled.
fn call_jury() -> News? {
  match Outside.jury() {
    :ok(answer) => :jury(answer)
    :malformed | :timed_out => :jury(:failed)
    :canceled => none
  }
}

// Returns none if the call is canceled, or there's none to make.
fn call_platform(call: PlatformCall?) -> PlatformEvent? {
  match try call {
    :load(lifter, kg) => match Outside.load(lifter, kg) {
      :ok(:ready) => :loaded
      :ok(:failed) | :malformed | :timed_out => :failed
      :canceled => none
    }
    :bar(lifter) => match Outside.bar(lifter) {
      :ok(:up) => :bar_up
      :ok(:failed) | :malformed | :timed_out => :failed
      :canceled => none
    }
    :verdict(lifter) => match Outside.verdict(lifter) {
      :ok(:good) => :good_lift
      :ok(:bad) => :bad_lift
      :ok(:failed) | :malformed | :timed_out => :failed
      :canceled => none
    }
  }
}

fn post_at(time: MonotonicTime, news: News) {
  if Timer.sleep(time - Clock.monotonic()) is :woke { post(news) }
}

// Linux may wake a process late by a thousandth of the time that it was idle, which is 60 ms for
// one short clock, and enough to reorder events after a few (R13). So it's never left idle for
// long. Cutting the waits themselves into pieces would lose their order after a hold-up.
fn keep_waits_exact() {
  while Timer.sleep(max_idle_time) is :woke {}
}

// Starts `background`, and once that's waiting, runs `work`. The end of `work` cancels
// `background`, but not the other way around.
fn with_background(background: concurrent fn(), work: fn()) {
  _ = tasks.all(() => {
    work()
    tasks.cancel_siblings()
  }, background)
}
