// Draws random stories and hold-ups, and checks that they reach the cases that they're meant for.
import random
import ./model { Interference, Operation, Story, long, short, silent }

pub type Kind =
  | plain            // There are no loaders and no jury, so the clock never stands.
  | stands           // There are loaders, a jury that halts, or both.
  | overturns        // It's either of those, with overturns among whatever else the jury says.
  | named_overturns  // The jury keeps halting to overturn a lift, and mostly names an attempt.
  | slow_verdicts    // With that jury, the last lift is often judged during a halt.

// Each delay is a multiple of `step_ms`, so a large step makes many events fall at the same moment.
pub fn random_story(kind: Kind, seed: Int, step_ms: Int = 1) -> Story {
  var dice = Dice { rng: random.new(seed), step_ms }
  (has_loading, has_halts) = dice.loading_and_halts(kind)
  attempts = 1 + dice.rng.below(3)
  names = ["ann", "bob", "cat", "dan"].first_items(1 + dice.rng.below(4))
  var story = Story { attempts, openings: [], operations: [], has_loading }
  for name in names {
    // The weights are close, so that R1's ties, displacements and every refusal are common.
    story.openings.push((name, 100 + dice.rng.below(3)))
    story.operations += dice.unreliable_queue(:coach, name)
    for device in [Source.load, :bar, :verdict] {
      if device is :load and not has_loading { continue }
      story.operations += if kind is :slow_verdicts {
        dice.reliable_queue(device, name)
      } else {
        dice.unreliable_queue(device, name)
      }
    }
  }

  story.operations += match kind {
    :plain | :stands => dice.aimless_jury(has_halts, has_overturns: false)
    :overturns => dice.aimless_jury(has_halts, has_overturns: true)
    :named_overturns | :slow_verdicts => dice.naming_jury(names, attempts)
  }

  story
}

// What answers for a lifter. Each name is the word in a scenario. The last three columns are for an
// unreliable queue.
table Source | usual: Str | longest_ms: Int | fewest_calls: Int | most_calls: Int {
  coach      | "change"   | 900             | 3                 | 10
  load       | "ready"    | 450             | 4                 | 13
  bar        | "up"       | 1300            | 3                 | 10
  verdict    | "good"     | 600             | 3                 | 10
}

type Dice { rng: random.Rng, step_ms: Int }

// Whether the story has loaders, and whether its jury halts.
fn Dice.loading_and_halts(edit self, kind: Kind) -> (Bool, Bool) {
  match kind {
    :plain => (false, false)
    :stands => [(true, false), (false, true), (true, true)][@rng.below(3)]
    :overturns => if @rng.below(2) == 0 { (false, false) } else { @loading_and_halts(:stands) }
    :named_overturns | :slow_verdicts => (@rng.below(3) > 0, true)
  }
}

fn Dice.delay(edit self, longest_ms: Int) -> Int {
  @rng.below(longest_ms / @step_ms + 1) * @step_ms
}

fn Dice.unreliable_queue(edit self, source: Source, name: Str) -> List<Operation> {
  calls = source.fewest_calls + @rng.below(source.most_calls - source.fewest_calls + 1)
  List.filled_by(calls, _ => {
    outcome = match @rng.below(20) {
      0 => "silence"
      1 | 2 => "fail"
      3..=8 if source is :verdict => "bad"
      else => source.usual
    }

    ms = @delay(source.longest_ms)
    kg = if outcome == "change" { 99 + @rng.below(8) } else { 0 }
    Operation { kind: source.name, name, ms, outcome, kg }
  })
}

// No call fails. Loads and lifts are quick, and verdicts are slow and mostly good.
fn Dice.reliable_queue(edit self, device: Source, name: Str) -> List<Operation> {
  least_ms = if device is :verdict { 300 } else { 0 }
  List.filled_by(20, _ => {
    outcome = if device is :verdict and @rng.below(5) == 0 { "bad" } else { device.usual }
    ms = (least_ms + @rng.below(200)) / @step_ms * @step_ms
    Operation { kind: device.name, name, ms, outcome }
  })
}

// Halts, resumes and overturns in any order.
fn Dice.aimless_jury(edit self, has_halts: Bool, has_overturns: Bool) -> List<Operation> {
  var answers = List<Operation>()
  if has_halts {
    for _ in 0..1 + @rng.below(25) {
      outcome = match @rng.below(30) {
        0 => "silence"
        1 => "fail"
        2..=16 => "halt"
        else => "resume"
      }

      answers.push(@jury_answer(outcome, 800))
    }
  }

  if has_overturns {
    for _ in 0..5 + @rng.below(20) {
      at = @rng.below(answers.size + 1)
      answers.insert(at, @jury_answer("overturn", 1200))
    }
  }

  answers
}

// Each halt has three overturns. Most name an attempt, which may be the latest, an earlier one or
// one that's still to come.
fn Dice.naming_jury(edit self, names: [Str], attempts: Int) -> List<Operation> {
  var answers = List<Operation>()
  for _ in 0..5 + @rng.below(20) {
    for usual in ["halt", "overturn", "overturn", "overturn", "resume"] {
      outcome = if @rng.below(100) == 0 { "fail" } else { usual }
      var answer = @jury_answer(outcome, if outcome == "halt" { 1500 } else { 300 })
      if outcome == "overturn" and @rng.below(10) > 0 {
        name = names[@rng.below(names.size)]
        answer.target = "{name} {1 + @rng.below(attempts)}"
      }

      answers.push(answer)
    }
  }

  answers
}

fn Dice.jury_answer(edit self, outcome: Str, longest_ms: Int) -> Operation {
  Operation { kind: "jury", name: "", ms: @delay(longest_ms), outcome }
}

// Suspends the process for long enough that several events fall due. It's then left to finish, or
// gets a signal during the hold-up or after it.
pub fn random_interference(seed: Int) -> Interference {
  // Tests give a story the same seed, so it's flipped to keep these draws apart from the story's.
  var rng = random.new(~seed)
  suspend_at = 1 + rng.below(2 * short)
  resume_at = suspend_at + 2 + rng.below(long)
  signal_at = match rng.below(3) {
    0 => silent
    1 => resume_at - 1
    else => resume_at + 1 + rng.below(2 * short)
  }

  Interference { suspend_at, resume_at, signal_at }
}

// A tie cuts a comparison with the model short, so little would be compared if ties became common.
test "the model predicts most sessions to their end" {
  kind = each(Kind.all)
  var undisturbed = 0, disturbed = 0
  for seed in 0..100 {
    story = random_story(kind, seed)
    if model.predict(story).exit_code is not none { undisturbed += 1 }
    if model.predict(story, random_interference(seed)).exit_code is not none { disturbed += 1 }
  }

  expect undisturbed >= 80
  expect disturbed >= 80
}

test "most stories with overturns have one that takes effect" {
  predictions = List.filled_by(500, seed => model.predict(random_story(:overturns, seed)))
  expect predictions.count(prediction => prediction.stdout.contains("overturned")) > 250
}

test "in many stories with named overturns, a name lets one through, and in many it stops one" {
  var let_through = 0, stopped = 0
  for seed in 0..100 {
    story = random_story(:named_overturns, seed)
    var only_named = copy story, unnamed = copy story
    only_named.operations.retain(
      operation => operation.outcome != "overturn" or operation.target is not none
    )
    for edit operation in unnamed.operations { operation.target = none }
    if model.predict(only_named).stdout.contains("overturned") { let_through += 1 }
    if model.predict(unnamed) != model.predict(story) { stopped += 1 }
  }

  expect let_through > 25
  expect stopped > 25
}

test "many stories with slow verdicts end with a halt over the last lift" {
  predictions = List.filled_by(100, seed => model.predict(random_story(:slow_verdicts, seed)))
  expect predictions.count(prediction => prediction.stdout.contains("resumed\nresult")) > 15
}
