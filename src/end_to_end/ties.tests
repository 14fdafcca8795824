// P5, P6, P11 and P14: what holds of a random story however its simultaneous events are ordered.
import server/scenarios { CommandResult, run_command }
import ../main { with_scenario }
import ../model
import ../stories { Kind, random_story }

// Checks what has to hold of a session's output, whichever way its ties were taken.
fn expect_fair(story: model.Story, actual: CommandResult) {
  lines = actual.stdout.lines()
  var weight = 0, retries = 0, ended = Map<Text, Int>()
  var latest = "", good_lifts = List<(Text, Text)>()
  var is_halted = false, is_halted_over_good_lift = false
  for index, line in lines {
    match line.split(' ').list() {
      ["call", _, _, kg, _] => {
        called_weight = kg.to_int() else panic("a weight is a number")
        expect called_weight >= weight  // P5
        weight = called_weight
        retries = 0
      }
      [word, name, attempt, kg] if word is "good" | "bad" | "timeout" => {
        ended.increment(name)
        expect attempt.to_int() == ended.get(name)
        if word == "good" { good_lifts.push((name, kg)) }
        is_halted_over_good_lift = word == "good" and is_halted
        latest = line
      }
      ["overturned", name, attempt, kg] => {
        expect latest == "good {name} {attempt} {kg}"
        _ = good_lifts.pop()
        latest = line
      }
      ["displaced", name] => {
        expect lines[index - 1].starts_with("change {name} ") and lines[index - 1].ends_with(" ok")
      }
      ["retry", ..] => retries += 1
      ["halted"] => is_halted = true
      ["resumed"] => {
        is_halted = false
        is_halted_over_good_lift = false
      }
      else => {}
    }
  }

  results = story.openings.map(((name, _)) => {
    best = good_lifts.last_where(lift => lift.0 == name)?.1 else "-"
    "result {name} {best}\n"
  })

  expect actual.stdout.ends_with(results.join(""))  // P11
  if lines.has("lost platform") {
    expect actual.exit_code == 4 and retries == 2
  } else {
    expect actual.exit_code == 0
    expect story.openings.all(((name, _)) => ended.get(name) == story.attempts)  // P6
    expect not is_halted_over_good_lift                                          // P14
  }
}

// With the longest step, nearly every call returns at once.
test "in any order of simultaneous events, weights never fall and no attempt is lost" (seed: Int)
    with scenarios {
  story = random_story(each(Kind.all), seed, each(100, 500, 1000))
  with_scenario(story.file(), () => {
    expect_fair(story, simulate(only: [], () => run_command("s.txt")))
  })
}
