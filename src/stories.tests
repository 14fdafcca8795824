// Draws random stories and hold-ups, and checks that they reach the cases that they're meant for.
import random
import ./model { Interference, Operation, Story, long, short, silent }

// The weights are close, so that R1's ties, displacements and every refusal are common. Each delay
// is a multiple of `step_ms`, so a large step makes many events fall at the same moment.
pub fn random_story(seed: Int, step_ms: Int) -> Story {
  var rng = random.new(seed)
  var story = Story { attempts: 1 + rng.below(3), openings: [], operations: [] }
  for name in ["ann", "bob", "cat", "dan"].first_items(1 + rng.below(4)) {
    story.openings.push((name, 100 + rng.below(3)))
    for (kind, usual, longest_ms) in [
      ("coach", "change", 900),
      ("bar", "up", 1300),
      ("verdict", "good", 600),
    ] {
      for _ in 0..3 + rng.below(8) {
        outcome = match rng.below(20) {
          0 => "silence"
          1 | 2 => "fail"
          3..=8 if kind == "verdict" => "bad"
          else => usual
        }

        ms = rng.below(longest_ms / step_ms + 1) * step_ms
        story.operations.push(Operation { kind, name, ms, outcome, kg: 99 + rng.below(8) })
      }
    }
  }

  story
}

// The same kind of story, with loaders, a jury or both.
pub fn random_story_with_stands(seed: Int, step_ms: Int) -> Story {
  var story = random_story(seed, step_ms), rng = random.new(seed ^ 1)
  (has_loading, has_jury) =
    rng.choice([(true, false), (false, true), (true, true)]) else panic("there's a choice")
  story.has_loading = has_loading
  if has_loading {
    for (name, _) in copy story.openings {
      for _ in 0..4 + rng.below(10) {
        outcome = match rng.below(20) {
          0 => "silence"
          1 | 2 => "fail"
          else => "ready"
        }

        ms = rng.below(450 / step_ms + 1) * step_ms
        story.operations.push(Operation { kind: "load", name, ms, outcome })
      }
    }
  }

  if has_jury {
    for _ in 0..1 + rng.below(25) {
      outcome = match rng.below(30) {
        0 => "silence"
        1 => "fail"
        2..=16 => "halt"
        else => "resume"
      }

      ms = rng.below(800 / step_ms + 1) * step_ms
      story.operations.push(Operation { kind: "jury", name: "", ms, outcome })
    }
  }

  story
}

// Either kind of story, with overturns among whatever else the jury says.
pub fn random_story_with_overturns(seed: Int, step_ms: Int) -> Story {
  var rng = random.new(seed ^ 2)
  var story = if rng.below(2) == 0 {
    random_story(seed, step_ms)
  } else {
    random_story_with_stands(seed, step_ms)
  }

  jury_start = story.operations.count(operation => operation.kind != "jury")
  for _ in 0..5 + rng.below(20) {
    at = jury_start + rng.below(story.operations.size - jury_start + 1)
    ms = rng.below(1200 / step_ms + 1) * step_ms
    story.operations.insert(at, Operation { kind: "jury", name: "", ms, outcome: "overturn" })
  }

  story
}

// A story whose jury keeps halting to review a lift. Most of its overturns name an attempt, which
// may be the latest, an earlier one or one that's still to come.
pub fn random_story_with_reviews(seed: Int, step_ms: Int) -> Story {
  var story = random_story_with_stands(seed, step_ms), rng = random.new(seed ^ 3)
  story.operations.retain(operation => operation.kind != "jury")
  for _ in 0..5 + rng.below(20) {
    for usual in ["halt", "overturn", "overturn", "overturn", "resume"] {
      outcome = if rng.below(100) == 0 { "fail" } else { usual }
      longest_ms = if outcome == "halt" { 1500 } else { 300 }
      ms = rng.below(longest_ms / step_ms + 1) * step_ms
      var operation = Operation { kind: "jury", name: "", ms, outcome }
      if outcome == "overturn" and rng.below(10) > 0 {
        (name, _) = story.openings[rng.below(story.openings.size)]
        operation.target = "{name} {1 + rng.below(story.attempts)}"
      }

      story.operations.push(operation)
    }
  }

  story
}

// The same, on a platform that never fails, with quick lifts and slow verdicts that are mostly
// good. So the last lift is often judged during a halt.
pub fn random_story_with_slow_verdicts(seed: Int, step_ms: Int) -> Story {
  var story = random_story_with_reviews(seed, step_ms), rng = random.new(seed ^ 4)
  story.operations.retain(operation => operation.kind is "coach" | "jury")
  for (name, _) in copy story.openings {
    for (kind, usual, least_ms) in [
      ("load", "ready", 0),
      ("bar", "up", 0),
      ("verdict", "good", 300),
    ] {
      if kind == "load" and not story.has_loading { continue }
      for _ in 0..20 {
        outcome = if kind == "verdict" and rng.below(5) == 0 { "bad" } else { usual }
        ms = (least_ms + rng.below(200)) / step_ms * step_ms
        story.operations.push(Operation { kind, name, ms, outcome })
      }
    }
  }

  story
}

// Suspends the process for long enough that several events fall due. It's then left to finish, or
// gets a signal during the hold-up or after it.
pub fn random_interference(seed: Int) -> Interference {
  var rng = random.new(~seed)
  suspend_at = 1 + rng.below(2 * short)
  resume_at = suspend_at + 2 + rng.below(long)
  signal_at = match rng.below(3) {
    0 => silent
    1 => resume_at - 1
    else => resume_at + 1 + rng.below(2 * short)
  }

  Interference { suspend_at, resume_at, signal_at }
}

// A tie cuts a comparison with the model short, so little would be compared if ties became common.
test "the model predicts most sessions to their end" {
  kind = each("plain", "stands", "overturns", "reviews", "slow verdicts")
  var undisturbed = 0, disturbed = 0
  for seed in 0..100 {
    story = match kind {
      "plain" => random_story(seed, 1)
      "stands" => random_story_with_stands(seed, 1)
      "overturns" => random_story_with_overturns(seed, 1)
      "reviews" => random_story_with_reviews(seed, 1)
      else => random_story_with_slow_verdicts(seed, 1)
    }

    if model.predict(story).exit_code is not none { undisturbed += 1 }
    if model.predict(story, random_interference(seed)).exit_code is not none { disturbed += 1 }
  }

  expect undisturbed >= 80
  expect disturbed >= 80
}

test "most stories with overturns have one that takes effect" {
  predictions = List.filled_by(100, seed => model.predict(random_story_with_overturns(seed, 1)))
  expect predictions.count(prediction => prediction.stdout.contains("overturned")) > 50
}

test "in many stories with reviews, a name lets an overturn through, and in many it stops one" {
  var let_through = 0, stopped = 0
  for seed in 0..100 {
    story = random_story_with_reviews(seed, 1)
    var only_named = copy story, unnamed = copy story
    only_named.operations.retain(
      operation => operation.outcome != "overturn" or operation.target is not none
    )
    for edit operation in unnamed.operations { operation.target = none }
    if model.predict(only_named).stdout.contains("overturned") { let_through += 1 }
    if model.predict(unnamed) != model.predict(story) { stopped += 1 }
  }

  expect let_through > 25
  expect stopped > 25
}

test "many stories with slow verdicts end with a halt over the last lift" {
  predictions = List.filled_by(100, seed => model.predict(random_story_with_slow_verdicts(seed, 1)))
  expect predictions.count(prediction => prediction.stdout.contains("resumed\nresult")) > 15
}
