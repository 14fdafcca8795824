// The called lifter asks for 105 kg, with 1 ms to spare.
const in_time = Request {
  attempts_left: 1,
  is_called: true,
  is_bar_up: false,
  remaining: 601ms,
  final: 600ms,
  changes: 1,
  floor: 100,
  calling_weight: 100,
  weight: 100,
  kg: 105,
}

test "only the called lifter can be late" {
  expect judge(in_time) == :ok
  expect judge(Request { ..in_time, remaining: 600ms }) == :late
  expect judge(Request { ..in_time, is_bar_up: true }) == :late
  expect judge(Request { ..in_time, is_called: false, is_bar_up: true, remaining: 0ms }) == :ok
}

test "a waiting lifter may come down as far as the floor and the calling allow" {
  waiting = Request { ..in_time, is_called: false, weight: 110 }
  expect judge(Request { ..waiting, kg: 100 }) == :ok
  expect judge(Request { ..waiting, kg: 100, floor: 101 }) == :low
  expect judge(Request { ..waiting, kg: 100, calling_weight: 101 }) == :low
}

test "the first refusal that matches is given" {
  same = Request { ..in_time, kg: 100 }
  low = Request { ..same, floor: 101 }
  spent = Request { ..low, changes: 2 }
  late = Request { ..spent, is_bar_up: true }
  done = Request { ..late, attempts_left: 0 }
  answers = [same, low, spent, late, done].map(request => judge(request).name)
  expect answers.join(" ") == "same low spent late done"
}

test "only an accepted change alters the lifter" {
  ann = Lifter { start_number: 0, name: "ann", weight: 100, attempts_left: 3 }
  expect apply(ann, 105, :ok) == Lifter { ..ann, weight: 105, changes: 1 }
  expect apply(ann, 105, each(Answer.done, :late, :spent, :low, :same)) == ann
}
