// A plain model of the spec, which says what a story prints. A story is a scenario as the model
// sees it, with every delay known ahead, so the model needs no tasks. It uses nothing of the
// program's.

pub const short = 1000
pub const long = 1500
pub const final = 300
pub const verdict = 500
pub const loading = 400
pub const halt = 700

// The jury's operations have no name.
pub data Operation {
  kind: Text,
  name: Text,
  ms: Int,
  outcome: Text,
  kg: Int = 0,
  target: Text? = none,  // the attempt that an overturn names, as in "ann 1"
}

pub data Story {
  attempts: Int,
  openings: List<(Text, Int)>,
  operations: List<Operation>,
  has_loading: Bool = false,
}

pub fn Story.file(self) -> Text {
  var file = "set short {short}\nset long {long}\nset final {final}\nset verdict {verdict}\n"
  file += "set attempts {@attempts}\nset halt {halt}\n"
  if @has_loading { file += "set loading {loading}\n" }
  for (name, kg) in @openings { file += "lifter {name} {kg}\n" }
  for operation in @operations {
    file += if operation.kind == "jury" { "jury" } else { "{operation.kind} {operation.name}" }
    file += " {operation.ms} {operation.outcome}"
    if operation.target is some(target) { file += " {target}" }
    file += if operation.outcome == "change" { " {operation.kg}\n" } else { "\n" }
  }

  file
}

// What's done to the process, in ms from its start. By default, nothing is.
pub data Interference { suspend_at: Int = silent, resume_at: Int = silent, signal_at: Int = silent }

// There's no exit code if two events fell at the same moment. R13 leaves their order open, so the
// output is then only what comes before them.
pub data Prediction { stdout: Text, exit_code: Int? }

pub const silent = 1 << 40

// A call that has been made, and when it returns.
data Pending { at: Int = silent, outcome: Text = "silence", kg: Int = 0, target: Text? = none }

data Person {
  name: Text,
  kg: Int,
  attempt: Int = 1,
  floor: Int = 1,
  changes: Int = 0,
  ended_at: Int = -1,
  good_kgs: List<Int> = [],
  coach: Pending = Pending {},
}

// An attempt that has ended.
data Attempt { who: Int, number: Int, kg: Int, is_good: Bool, has_changed_since: Bool = false }

data Model {
  story: Story,
  people: List<Person>,
  now: Int = 0,
  called: Int = -1,
  calling_kg: Int = 0,
  is_new_calling: Bool = false,
  is_running: Bool = false,
  time_left: Int = 0,  // as of `now`, so it's below 0 if the clock ran out during a hold-up
  bar_kg: Int = 0,
  is_bar_up: Bool = false,
  call_ends: Int = silent,  // the deadline of a load or verdict call
  halt_ends: Int = silent,
  jury: Pending = Pending {},
  latest: Attempt? = none,
  failures: Int = 0,
  platform: Pending = Pending {},
  stdout: Text = "",
  exit_code: Int? = none,
}

pub fn predict(story: Story, interference: Interference = Interference {}) -> Prediction {
  var model = Model { story, people: story.openings.map(((name, kg)) => Person { name, kg }) }
  model.call_next()
  for who in 0..model.people.size { model.people[who].coach = model.make_call("coach", who) }
  model.jury = model.next_operation("jury", "")

  // A suspended process only gets its signal when it goes on.
  Interference { suspend_at, resume_at, signal_at } = interference
  stop_at = if suspend_at < signal_at < resume_at { resume_at } else { signal_at }

  while model.exit_code is none {
    model.settle_clock()
    clock_ends = if model.is_running { model.now + model.time_left } else { silent }
    times = model.people.map(person => person.coach.at)
      + [model.platform.at, model.jury.at, clock_ends, model.call_ends, model.halt_ends, stop_at]
    due = times.min() else panic("there's always a deadline")
    if times.count(time => time == due) > 1 or due == suspend_at {
      return Prediction { stdout: model.stdout, exit_code: none }
    }

    // What falls due during a hold-up keeps its order, but is taken when the process goes on.
    now = if suspend_at < due < resume_at { resume_at } else { due }
    if model.is_running { model.time_left -= now - model.now }
    model.now = now
    if due == stop_at {
      model.stdout += "stopped\n"
      model.exit_code = 5
    } else if model.people.find_where(person => person.coach.at == due) is some(who) {
      model.coach_returns(who)
    } else if due == model.jury.at {
      model.jury_returns()
    } else if due == model.halt_ends {
      model.end_halt()
    } else if due == clock_ends {
      model.attempt_ends("timeout")
    } else if due == model.call_ends or model.platform.outcome == "fail" {
      model.call_fails()
    } else if model.platform.outcome == "ready" {
      model.stdout += "loaded {model.calling_kg}\n"
      model.bar_kg = model.calling_kg
      model.cancel_platform()
    } else if model.platform.outcome == "up" {
      model.is_bar_up = true
      model.is_running = false
      model.call_platform()
    } else {
      model.attempt_ends(model.platform.outcome)
    }
  }

  for person in model.people {
    best = if person.good_kgs.max() is some(kg) { "{kg}" } else { "-" }
    model.stdout += "result {person.name} {best}\n"
  }

  Prediction { stdout: model.stdout, exit_code: model.exit_code }
}

fn Model.make_call(edit self, kind: Str, who: Int) -> Pending {
  @next_operation(kind, @people[who].name)
}

fn Model.next_operation(edit self, kind: Str, name: Str) -> Pending {
  at = @story.operations.find_where(each => each.kind == kind and each.name == name)
    else return Pending {}
  operation = @story.operations.remove(at)
  if operation.outcome == "silence" { return Pending {} }
  Pending {
    at: @now + operation.ms,
    outcome: operation.outcome,
    kg: operation.kg,
    target: operation.target,
  }
}

fn Model.is_loaded(self) -> Bool { not @story.has_loading or @bar_kg == @calling_kg }

fn Model.platform_kind(self) -> Text {
  if @is_bar_up { "verdict" } else if @is_loaded() { "bar" } else { "load" }
}

fn Model.call_platform(edit self) {
  kind = @platform_kind()
  @platform = @make_call(kind, @called)
  @call_ends = match kind {
    "verdict" => @now + verdict
    "load" => @now + loading
    else => silent
  }
}

fn Model.cancel_platform(edit self) {
  @platform = Pending {}
  @call_ends = silent
}

fn Model.call_at(edit self, kg: Int) {
  @calling_kg = kg
  if @is_loaded() { return }

  @stdout += "loading {kg}\n"
  @bar_kg = 0
  @call_platform()
}

// R16, after each event's other lines.
fn Model.settle_clock(edit self) {
  is_new = replace(edit @is_new_calling, false)
  should_run = @is_loaded() and @halt_ends == silent
  if @is_bar_up or (should_run == @is_running and not is_new) { return }

  if not should_run and @is_loaded() { @cancel_platform() }
  if @time_left <= 0 { return }  // It has run out, so the timeout is still to come.

  @is_running = should_run
  if should_run { @call_platform() }
  if not (is_new and should_run) {
    word = if should_run { "runs" } else { "stands" }
    @stdout += "clock {@people[@called].name} {word} {(@time_left + 999) / 1000}\n"
  }
}

fn Model.jury_returns(edit self) {
  Pending { outcome, target, .. } = copy @jury
  @jury = if outcome == "fail" { Pending {} } else { @next_operation("jury", "") }
  if outcome == "fail" {
    @stdout += "lost jury\n"
  } else if outcome == "halt" and @halt_ends == silent {
    @stdout += "halted\n"
    @halt_ends = @now + halt
  } else if outcome == "resume" and @halt_ends != silent {
    @end_halt()
  } else if outcome == "overturn" {
    @overturn(target)
  }
}

fn Model.overturn(edit self, target: Text?) {
  attempt = @latest else return
  if not attempt.is_good { return }
  if target is some(named) and named != "{@people[attempt.who].name} {attempt.number}" { return }

  @latest = Attempt { ..attempt, is_good: false }
  edit person = @people[attempt.who]
  @stdout += "overturned {person.name} {attempt.number} {attempt.kg}\n"
  _ = person.good_kgs.pop()
  person.floor = attempt.kg
  would_lower_bar = attempt.kg < @calling_kg  // P5
  if not attempt.has_changed_since and not would_lower_bar { person.kg = attempt.kg }
}

fn Model.end_halt(edit self) {
  @stdout += "resumed\n"
  @halt_ends = silent
  if @first() is none { @exit_code = 0 }
}

// Stable sorts, from R1's last tie-break to its first.
fn Model.first(self) -> Int? {
  List
    .filled_by(@people.size, who => who)
    .filter(who => @people[who].attempt <= @story.attempts)
    .sorted_by(who => @people[who].ended_at)
    .sorted_by(who => @people[who].attempt)
    .sorted_by(who => @people[who].kg)
    .first()
}

fn Model.call_next(edit self) {
  who = @first() else {
    // After a last lift that's judged good during a halt, it's the halt's end that ends the
    // session.
    if @latest?.is_good == true and @halt_ends != silent {
      @cancel_platform()
    } else {
      @exit_code = 0
    }

    return
  }

  person = @people[who]
  (clock, ms) = if who == @called { ("long", long) } else { ("short", short) }
  @stdout += "call {person.name} {person.attempt} {person.kg} {clock}\n"
  @called = who
  @is_new_calling = true
  @time_left = ms
  @is_bar_up = false
  @failures = 0
  @cancel_platform()
  @call_at(person.kg)
}

fn Model.call_fails(edit self) {
  @failures += 1
  if @failures == 3 {
    @stdout += "lost platform\n"
    @exit_code = 4
  } else {
    @stdout += "retry {@people[@called].name} {@platform_kind()}\n"
    @call_platform()
  }
}

fn Model.attempt_ends(edit self, word: Str) {
  edit person = @people[@called]
  @stdout += "{word} {person.name} {person.attempt} {@calling_kg}\n"
  @latest = Attempt {
    who: @called,
    number: person.attempt,
    kg: @calling_kg,
    is_good: word == "good",
  }

  if word == "good" {
    person.good_kgs.push(@calling_kg)
    person.kg += 1
  }

  person.attempt += 1
  person.changes = 0
  person.floor = person.kg
  person.ended_at = @stdout.size  // This grows with time, even within one millisecond.
  @call_next()
}

fn Model.coach_returns(edit self, who: Int) {
  person = @people[who]
  if person.coach.outcome == "fail" {
    @stdout += "lost coach {person.name}\n"
    @people[who].coach = Pending {}
    return
  }

  kg = person.coach.kg
  refusals = [
    ("done", person.attempt > @story.attempts),
    ("late", who == @called and (@is_bar_up or @time_left <= final)),
    ("spent", person.changes == 2),
    ("low", kg < person.floor or kg < @calling_kg),
    ("same", kg == person.kg),
  ]
  answer = refusals.first_where(refusal => refusal.1)?.0 else "ok"
  @stdout += "change {person.name} {kg} {answer}\n"
  @people[who].coach = @make_call("coach", who)
  if answer != "ok" { return }

  @people[who].kg = kg
  @people[who].changes += 1
  if edit @latest is some(attempt) and attempt.who == who { attempt.has_changed_since = true }
  if who != @called { return }

  if @first() == who {
    @call_at(kg)
  } else {
    @stdout += "displaced {person.name}\n"
    @call_next()
  }
}
