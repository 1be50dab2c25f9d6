// Whoever a full car leaves behind is still on their first wait. turns.tests has the full cars that
// open again and then turn.
import ./drawn { bunched_story, quiet_story }
import ./hindsight
import ./stories {
  beside_second_car, full_car, goes_down_from_12, left_behind_in, left_once, longest_after,
  outcome_of, records_of, replay, seconds_of, set_aside,
}

// ## One full car

test "someone who presses again after a full car has left is still on their first wait" {
  story = full_car + ["80 hall PRESS 12 down", "130 b OPEN 12 down"]
  expect outcome_of(story) == ["12 down from 0: b in 130s"]
  call = replay(story).waits[0].call
  expect call.presses == 2 and call.causes.left_behind == 1
}

test "a full car ends the wait if nobody presses within 30 seconds" {
  expect outcome_of(full_car) == ["12 down from 0: a in 40s"]
  expect outcome_of(full_car + ["81 hall PRESS 12 down"])
    == ["12 down from 0: a in 40s", "12 down from 81: unanswered"]
  expect outcome_of(full_car + ["55 hall PRESS 12 up"])
    == ["12 down from 0: a in 40s", "12 up from 55: unanswered"]
}

test "a car with room leaves nobody behind" {
  expect outcome_of([
    "0 hall PRESS 12 down",
    "40 a OPEN 12 down",
    "50 a CLOSE 12 79",
    "51 hall PRESS 12 down",
  ]) == ["12 down from 0: a in 40s", "12 down from 51: unanswered"]
}

test "someone can be left behind twice, even if they press before the doors have shut" {
  story = full_car + [
    "55 hall PRESS 12 down",
    "90 b OPEN 12 down",
    "95 hall PRESS 12 down",
    "99 b CLOSE 12 100",
    "200 a OPEN 12 down",
  ]
  expect outcome_of(story) == ["12 down from 0: a in 200s"]
  call = replay(story).waits[0].call
  expect call.presses == 3 and call.causes.left_behind == 2
}

test "a full car that was already open doesn't answer a call" {
  story: List<Text> = ["0 a OPEN 1 up", "3 hall PRESS 1 up", "9 a CLOSE 1 90", "33 b OPEN 1 up"]
  expect outcome_of(story) == ["1 up from 3: b in 30s"]
  expect replay(story).waits[0].call.causes.left_behind == 1
}

test "a full car that opens once more can still leave someone behind" {
  expect outcome_of(full_car + ["52 a OPEN 12 down", "70 a CLOSE 12 85", "95 hall PRESS 12 down"])
    == ["12 down from 0: unanswered"]
}

// ## Another car follows the full one

test "a press after a full car is a new call if a car with room has come and gone since" {
  expect outcome_of(full_car + ["52 b OPEN 12 down", "60 b CLOSE 12 20", "61 hall PRESS 12 down"])
    == ["12 down from 0: a in 40s", "12 down from 61: unanswered"]
}

test "each full car starts the 30 seconds afresh, even one that opened beside the first" {
  opening = each("5 b OPEN 12 down", "45 b OPEN 12 down", "80 b OPEN 12 down")
  press = each("85 hall PRESS 12 down", "120 hall PRESS 12 down")
  var story = full_car + [opening, "90 b CLOSE 12 90", press]
  story[0] = "10 hall PRESS 12 down"
  story.sort_by(line => seconds_of(line))
  expect left_behind_in(story) == [("12 down from 10: unanswered", 2)]
}

test "a car that opens over 30 seconds after a full one has left is too late to keep its wait" {
  story = full_car + ["81 b OPEN 12 down", "90 b CLOSE 12 90", "91 hall PRESS 12 down"]
  expect outcome_of(story) == ["12 down from 0: a in 40s", "12 down from 91: unanswered"]
}

test "a full car that opens once more leaves someone behind once, and again if it comes back" {
  (car, times) = each(("b", 2), ("a", 3))
  expect left_behind_in(
    full_car + [
      "52 b OPEN 12 down",
      "60 b CLOSE 12 90",
      "85 {car} OPEN 12 down",
      "95 {car} CLOSE 12 90",
      "125 hall PRESS 12 down",
    ]
  ) == [("12 down from 0: unanswered", times)]
}

test "a third car answers a wait after a full one, if the press came while the second stood open" {
  press = each("55 hall PRESS 12 down", "85 hall PRESS 12 down")
  closing = each("95 b CLOSE 12 90", "95 b CLOSE 12 20")
  story = full_car + ["52 b OPEN 12 down", press, "90 c OPEN 12 down", closing, "99 c CLOSE 12 20"]
  expect left_behind_in(story) == [("12 down from 0: c in 90s", 1)]
}

test "a second car that has gone silent doesn't join a later call to the first" {
  expect outcome_of(
    full_car + ["52 b OPEN 12 down", "900 hall PRESS 12 down", "910 a OPEN 12 down"]
  ) == ["12 down from 0: a in 40s", "12 down from 900: a in 10s"]
}

// The full car, and then another that opens two seconds later and closes with this load.
fn longest_after_second_car(load: Int, press_at: Int, closes_at: Int = 60) -> List<Text> {
  (closing, press) = ("{closes_at} b CLOSE 12 {load}", "{press_at} hall PRESS 12 down")
  longest_after(
    full_car + ["52 b OPEN 12 down", closing, press, "200 a OPEN 12 down", "210 a CLOSE 12 20"]
  )
}

const left_twice: List<Text> = [
  "3:20 from 07:00:00, pressed twice, answered by car a",
  "left behind by a full car twice",
]

const ended_by_first_car: List<Text> = ["0:40 from 07:00:00, pressed once, answered by car a"]

test "a second full car gives whoever it leaves behind another 30 seconds to press" {
  expect longest_after_second_car(90, press_at: each(58, 62, 90)) == left_twice
}

test "with no press within 30 seconds of a second full car, the wait ended when the first opened" {
  expect longest_after_second_car(90, press_at: 91)
    == ["1:49 from 07:01:31, pressed once, answered by car a"] + ended_by_first_car
}

test "a press at a car with room that has followed a full one carries on the wait, and ends it" {
  expect longest_after_second_car(30, press_at: 55)
    == ["0:55 from 07:00:00, pressed twice, answered by car b", left_once]
}

test "if a car with room follows a full one and leaves, the wait ended when the full one opened" {
  expect longest_after_second_car(30, press_at: 62)
    == ["2:18 from 07:01:02, pressed once, answered by car a"] + ended_by_first_car
}

test "a late press at a car that followed a full one carries on the wait only if that leaves full" {
  expect longest_after_second_car(90, press_at: 81, closes_at: 120) == left_twice
  expect longest_after_second_car(30, press_at: 81, closes_at: 120)
    == ended_by_first_car + ["0:00 from 07:01:21, pressed once, answered by car b"]
  expect longest_after_second_car(30, press_at: 80, closes_at: 120)
    == ["1:20 from 07:00:00, pressed twice, answered by car b", left_once]
}

// ## Another car stands open beside the answering one

test "someone who's left behind waits until they press for the car that's open beside it" {
  expect outcome_of([
    "0 b OPEN 1 up",
    "2 hall PRESS 1 up",
    "5 a OPEN 1 up",
    "15 a CLOSE 1 90",
    "18 hall PRESS 1 up",
    "25 b CLOSE 1 20",
  ]) == ["1 up from 2: b in 16s"]
}

test "with two cars open at once, someone is left behind only if the last of them is full" {
  load = each(20, 90)
  outcome = outcome_of([
    "0 hall PRESS 1 up",
    "10 a OPEN 1 up",
    "12 b OPEN 1 up",
    "20 a CLOSE 1 90",
    "22 b CLOSE 1 {load}",
    "25 hall PRESS 1 up",
  ])
  if load == 90 {
    expect outcome == ["1 up from 0: unanswered"]
  } else {
    expect outcome == ["1 up from 0: a in 10s", "1 up from 25: unanswered"]
  }
}

test "a full car that opens once more beside the answering one leaves someone behind once" {
  expect left_behind_in([
    "0 hall PRESS 12 down",
    "10 a OPEN 12 down",
    "12 b OPEN 12 down",
    "16 b CLOSE 12 90",
    "18 b OPEN 12 down",
    "22 b CLOSE 12 90",
    "25 a CLOSE 12 90",
    "27 hall PRESS 12 down",
  ]) == [("12 down from 0: unanswered", 2)]
}

test "pressing again at a full car doesn't restart the wait, if another opens before it has left" {
  (first, second) = each(("a", "b"), ("b", "a"))
  story = beside_second_car(["50 {first} CLOSE 12 90", "55 {second} CLOSE 12 90"])
  expect left_behind_in(story) == [("12 down from 0: b in 45s", 1)]
  expect left_behind_in(story + ["85 hall PRESS 12 down", "200 a OPEN 12 down"])
    == [("12 down from 0: a in 200s", 2)]
}

test "a car that opens for an extra press answers the wait just if the first car leaves full" {
  (load, outcome) =
    each((90, ("12 down from 0: b in 45s", 1)), (20, ("12 down from 0: a in 40s", 0)))
  (a_closes, b_closes) = ("a CLOSE 12 {load}", "b CLOSE 12 20")
  (first, second) = each((a_closes[..], b_closes), (b_closes, a_closes[..]))
  story = beside_second_car(["50 {first}", "55 {second}"])
  expect left_behind_in(story) == [outcome]
  expect replay(story).waits[0].call.presses == 2
}

test "a car that stands open for long doesn't swallow the later waits on its floor" {
  expect outcome_of(beside_second_car([
    "55 b CLOSE 12 20",
    "100 hall PRESS 12 down",
    "160 b OPEN 12 down",
  ])) == ["12 down from 0: a in 40s", "12 down from 100: b in 60s"]

  silent: List<Text> = ["0 hall PRESS 12 down", "40 a OPEN 12 down", "900 hall PRESS 12 down"]
  expect outcome_of(silent + ["960 b OPEN 12 down"])
    == ["12 down from 0: a in 40s", "12 down from 900: b in 60s"]
}

test "someone who walks into a second car isn't left waiting, while the first still stands open" {
  story: List<Text> = [
    "0 hall PRESS 12 down",
    "10 a OPEN 12 down",
    "100 b OPEN 12 down",
    "103 hall PRESS 12 down",
    "110 b CLOSE 12 20",
  ]
  (closing, outcome) = each(
    ("130 a CLOSE 12 90", ("12 down from 0: b in 103s", 1)),
    ("130 a CLOSE 12 20", ("12 down from 0: a in 10s", 0)),
    ("130 a OPEN 12 up", ("12 down from 0: a in 10s", 0)),
  )
  expect left_behind_in(story + [closing, "4000 b OPEN 12 down"]) == [outcome]
}

// ## A press of a button that stayed lit

// A car answers a call from second 0, and leaves at 50.
fn after_leaving(load: Int, rest: [Text]) -> List<Text> {
  closing = "50 a CLOSE 12 {load}"
  var events: List<Text> = ["0 hall PRESS 12 down", "40 a OPEN 12 down", closing]
  events.extend(rest)
  events.extend(["200 a OPEN 12 down", "210 a CLOSE 12 10"])
  longest_after(events)
}

const two_waits: List<Text> = [
  "1:40 from 07:01:40, pressed once, answered by car a",
  "0:40 from 07:00:00, pressed once, answered by car a",
]

test "pressing a button that stayed lit after a full car doesn't restart the wait" {
  expect after_leaving(90, ["90 b PASS 12 down 20", "100 hall PRESS 12 down lit"]) == [
    "3:20 from 07:00:00, pressed twice, answered by car a",
    "left behind by a full car once",
    "passed by a car with room once",
  ]
}

test "a press long after a closing is a new call if it lights the button, or the car had room" {
  expect after_leaving(90, ["90 b PASS 12 down 20", "100 hall PRESS 12 down"]) == two_waits
  expect after_leaving(20, ["90 b PASS 12 down 20", "100 hall PRESS 12 down lit"]) == two_waits
}

test "a late press of a lit button is a new call if a car has been open since the full one left" {
  (opens_at, turns_at) = each((45, 55), (60, 65), (60, 105), (85, 95))
  expect after_leaving(90, [
    "{opens_at} b OPEN 12 down",
    "{turns_at} b OPEN 12 idle",
    "100 hall PRESS 12 down lit",
    "110 hall PRESS 12 down lit",
  ]) == ["1:40 from 07:01:40, pressed twice, answered by car a", two_waits[1]]
}

test "a wait that a lit press carries on is watched for gaps throughout, and no other is" {
  gap: List<Text> = ["85 hall BEAT", "90 hall BEAT LOST", "95 hall BEAT"]
  expect after_leaving(90, gap + ["150 hall PRESS 12 down lit"]) == [set_aside]
  expect after_leaving(90, gap + ["150 hall PRESS 12 down"])
    == ["0:50 from 07:02:30, pressed once, answered by car a", two_waits[1]]
}

test "a car that was switched off with its doors open doesn't let a lit press restart a wait" {
  rest: List<Text> = ["900 hall PRESS 12 down lit", "910 a OPEN 12 down"]
  expect outcome_of(["-900 b OPEN 12 down"] + full_car + rest) == ["12 down from 0: a in 910s"]
  expect outcome_of(full_car + ["52 b OPEN 12 down"] + rest)
    == ["12 down from 0: a in 40s", "12 down from 900: a in 10s"]
}

// ## Drawn stories

test "pressing again never restarts a wait, however many full cars leave it behind" (seed: u64) {
  story = each(bunched_story(seed), quiet_story(seed))
  calls = replay(story).outcomes().map(it => it.1).filter(call => goes_down_from_12(call))
  for at in hindsight.presses_after_only_full_cars(records_of(story)) {
    expect calls.all(call => call.pressed_at != at)
  }
}
