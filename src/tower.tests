import ./stories { morning, records_of }

// Returns the waits, including the provisional ones, and the calls that are still unanswered.
fn replay(story: [Str]) -> (List<Wait>, List<Call>) {
  var tower = Tower(), ended = List<Wait>()
  for record in records_of(story) { tower.apply(record, edit ended) }
  (ended + tower.provisional_waits(), tower.unanswered_calls())
}

fn call_text(call: Call) -> Text {
  "{call.floor} {call.direction.name} from {(call.pressed_at - morning).seconds()}"
}

fn outcome_of(story: [Str]) -> List<Text> {
  (waits, calls) = replay(story)
  waits.map(wait => "{call_text(wait.call)}: {wait.opening.car} in {wait.length()}")
    + calls.map(call => "{call_text(call)}: unanswered")
}

test "a call is answered by the first car that opens at its floor to go its way" {
  expect outcome_of([
    "0 hall PRESS 12 down",
    "5 a PASS 12 down 10",
    "8 a OPEN 11 down",
    "10 b OPEN 12 up",
    "15 b CLOSE 12 10",
    "20 c OPEN 12 idle",
    "25 c CLOSE 12 0",
    "40 b OPEN 12 down",
    "42 c OPEN 12 down",
  ]) == ["12 down from 0: b in 40s"]
}

test "the two buttons on a floor are separate calls" {
  expect outcome_of(["0 hall PRESS 5 up", "3 hall PRESS 5 down", "9 a OPEN 5 down"])
    == ["5 down from 3: a in 6s", "5 up from 0: unanswered"]
}

test "an open car answers once it shows the call's direction" {
  expect outcome_of(["0 hall PRESS 5 down", "9 a OPEN 5 up", "14 a OPEN 5 down"])
    == ["5 down from 0: a in 14s"]
}

test "extra presses are counted, and don't restart the wait" {
  story = ["0 hall PRESS 5 up", "20 hall PRESS 5 up", "29 hall PRESS 5 up", "30 a OPEN 5 up"]
  expect outcome_of(story) == ["5 up from 0: a in 30s"]
  expect replay(story).0[0].call.presses == 3
}

test "a press after the car has gone begins a new wait" {
  expect outcome_of([
    "0 hall PRESS 5 up",
    "10 a OPEN 5 up",
    "15 a CLOSE 5 20",
    "16 hall PRESS 5 up",
    "50 b OPEN 5 up",
  ]) == ["5 up from 0: a in 10s", "5 up from 16: b in 34s"]
}

test "whoever presses while the doors are open for them walks in" {
  expect outcome_of(["0 a OPEN 1 up", "3 hall PRESS 1 up", "9 a CLOSE 1 10"])
    == ["1 up from 3: a in 0s"]

  story = ["0 hall PRESS 1 up", "10 a OPEN 1 up", "13 hall PRESS 1 up", "19 a CLOSE 1 10"]
  expect outcome_of(story) == ["1 up from 0: a in 10s"]
  expect replay(story).0[0].call.presses == 2
}

test "a car whose closing was lost doesn't answer later calls" {
  expect outcome_of([
    "0 hall PRESS 1 up",
    "10 a OPEN 1 up",
    "15 a CLOSE 1 0 LOST",
    "60 hall PRESS 1 up",
    "64 a OPEN 1 up",
  ]) == ["1 up from 0: a in 10s", "1 up from 60: a in 4s"]
}
