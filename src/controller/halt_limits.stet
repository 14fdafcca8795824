// R15: a halt ends by itself at its limit. It can outlast rounds and calls, so the limit is handed
// to a task that lasts as long as the session, and comes back as news when it's reached.
part of controller

// The limit of each halt as it begins.
shared port HaltLimits = queue.Queue<MonotonicTime> { handle }

fn halt_limits(take request: queue.Request<MonotonicTime>) -> queue.Response<MonotonicTime> {
  HaltLimits.handle(request)
}

// Tells the session of the jury's answer, and if that sets a new limit, has it watched.
fn pass_on_jury(edit session: Session, answer: JuryAnswer, now: MonotonicTime) {
  watched = session.halt_limit
  session.hear_jury(answer, now)
  if session.halt_limit is some(limit) and watched != limit {
    if not queue.try_put(halt_limits, limit) { panic("the queue is never full or closed") }
  }
}

// Watches each limit until a later halt begins, so that the halt in force always has its own timer.
fn watch_halt_limits() {
  while queue.pop(halt_limits) is :ok(limit) {
    tasks.cancel_when(
      () => post_at(limit, :halt_limit(limit)),
      () => { _ = queue.wait_for_item(halt_limits) },
    )
  }
}

// The limit of a halt that has already ended mustn't end a later one.
fn pass_on_halt_limit(edit session: Session, limit: MonotonicTime, now: MonotonicTime) {
  if session.halt_limit == limit { session.hear_jury(:resume, now) }
}
