// Which car answers a call, and when its wait begins and ends, if nobody is left behind.
import ./causes { Causes }
import ./drawn { bunched_story, quiet_story }
import ./hindsight
import ./stories { goes_down_from_12, longest_after, outcome_of, records_of, replay }

test "a call is answered by the first car that opens at its floor to go its way" {
  expect outcome_of([
    "0 hall PRESS 12 down",
    "5 a PASS 12 down 10",
    "8 a OPEN 11 down",
    "10 b OPEN 12 up",
    "15 b CLOSE 12 10",
    "20 c OPEN 12 idle",
    "25 c CLOSE 12 0",
    "40 b OPEN 12 down",
    "42 c OPEN 12 down",
  ]) == ["12 down from 0: b in 40s"]
}

test "the two buttons on a floor are separate calls" {
  expect outcome_of(["0 hall PRESS 5 up", "3 hall PRESS 5 down", "9 a OPEN 5 down"])
    == ["5 down from 3: a in 6s", "5 up from 0: unanswered"]
}

test "an open car answers once it shows the call's direction" {
  expect outcome_of(["0 hall PRESS 5 down", "9 a OPEN 5 up", "14 a OPEN 5 down"])
    == ["5 down from 0: a in 14s"]
}

test "extra presses are counted, and don't restart the wait" {
  story: List<Text> = [
    "0 hall PRESS 5 up", "20 hall PRESS 5 up", "29 hall PRESS 5 up", "30 a OPEN 5 up",
  ]
  expect outcome_of(story) == ["5 up from 0: a in 30s"]
  expect replay(story).waits[0].call.presses == 3
}

test "a press after the car has gone begins a new wait" {
  expect outcome_of([
    "0 hall PRESS 5 up",
    "10 a OPEN 5 up",
    "15 a CLOSE 5 20",
    "16 hall PRESS 5 up",
    "50 b OPEN 5 up",
  ]) == ["5 up from 0: a in 10s", "5 up from 16: b in 34s"]
}

test "whoever presses while the doors are open for them walks in" {
  expect outcome_of(["0 a OPEN 1 up", "3 hall PRESS 1 up", "9 a CLOSE 1 10"])
    == ["1 up from 3: a in 0s"]

  story: List<Text> = [
    "0 hall PRESS 1 up", "10 a OPEN 1 up", "13 hall PRESS 1 up", "19 a CLOSE 1 10",
  ]
  expect outcome_of(story) == ["1 up from 0: a in 10s"]
  expect replay(story).waits[0].call.presses == 2
}

test "a car whose closing was lost doesn't answer later calls" {
  expect outcome_of([
    "0 hall PRESS 1 up",
    "10 a OPEN 1 up",
    "15 a CLOSE 1 0 LOST",
    "60 hall PRESS 1 up",
    "64 a OPEN 1 up",
  ]) == ["1 up from 0: a in 10s", "1 up from 60: a in 4s"]
}

test "a car that goes by another floor has shut its doors, even if it didn't say so" {
  story: List<Text> = [
    "0 hall PRESS 1 up", "10 a OPEN 1 up", "20 a PASS 2 up 10", "30 hall PRESS 1 up",
  ]
  expect outcome_of(story + ["60 a OPEN 1 up"])
    == ["1 up from 0: a in 10s", "1 up from 30: a in 30s"]
}

// ## A press at an open car, and then a second car

test "someone who leaves in the car that they pressed at doesn't wait for a second that has opened" {
  (press_at, neighbor) = each<(Int, List<Text>)>(
    (40, ["2:40 from 07:00:40, pressed once, answered by car a"]),
    (12, ["3:08 from 07:00:12, pressed once, answered by car a", "left behind by a full car once"]),
  )
  expect longest_after([
    "0 a OPEN 12 down",
    "2 hall PRESS 12 down",
    "8 b OPEN 12 down",
    "10 a CLOSE 12 10",
    "18 b CLOSE 12 90",
    "{press_at} hall PRESS 12 down",
    "200 a OPEN 12 down",
    "210 a CLOSE 12 10",
  ]) == neighbor + ["0:00 from 07:00:02, pressed once, answered by car a"]
}

test "a second car answers a press at an open one if it closes first, or if the first leaves full" {
  (closing, length, car) = each(
    ("105 a CLOSE 12 10", "0:00", "a"),
    ("120 a CLOSE 12 10", "1:30", "b"),
    ("105 a CLOSE 12 90", "1:30", "b"),
  )
  expect longest_after([
    "0 a OPEN 12 down",
    "10 hall PRESS 12 down",
    "100 b OPEN 12 down",
    "110 b CLOSE 12 10",
    closing,
  ]) == ["{length} from 07:00:10, pressed once, answered by car {car}"]
}

test "a car that was switched off with its doors open doesn't keep anyone out of another" {
  expect outcome_of([
    "0 hall PRESS 12 down",
    "10 a OPEN 12 down",
    "1000 b OPEN 12 down",
    "1003 hall PRESS 12 down",
    "1010 b CLOSE 12 20",
    "4000 b OPEN 12 down",
  ]) == ["12 down from 0: a in 10s", "12 down from 1003: b in 0s"]
}

// ## Drawn stories

test "when cars take turns, the waits are the ones that hindsight finds" (seed: u64) {
  story = each(
    bunched_story(seed, takes_turns: true),
    quiet_story(seed, takes_turns: true),
    quiet_story(seed, takes_turns: true, is_troubled: true),
  )
  found = replay(story).waits
    .filter(wait => goes_down_from_12(wait.call))
    .map(wait => hindsight.Account {
      pressed_at: wait.call.pressed_at,
      length: wait.length(),
      car: wait.opening.car,
      presses: wait.call.presses,
      left_behind: wait.call.causes.left_behind,
    })

  dropped = replay(story).canceled.map(canceled => hindsight.Dropped {
    pressed_at: canceled.call.pressed_at,
    watched_until: canceled.watched_until,
    presses: canceled.call.presses,
    is_taken_back: canceled.is_taken_back,
  })

  expect (found, dropped) == hindsight.accounts_in(records_of(story))
}

test "a wait that begins at an open car with room takes no time, and ends as it closes" (
  seed: u64,
) {
  story = each(bunched_story(seed), quiet_story(seed), quiet_story(seed, is_troubled: true))
  (log, waits) =
    (records_of(story), replay(story).waits.filter(wait => goes_down_from_12(wait.call)))
  for hindsight.Boarding { pressed_at, car, closed_at } in hindsight.presses_at_a_car_with_room(
    log
  ) {
    wait = waits.first_where(it => it.call.pressed_at == pressed_at) else continue
    expect (wait.length(), wait.opening.car, wait.call.causes) == (0s, car, Causes {})
    expect wait.call.presses
      == log.count(it => it.event is :press(12, :down, _) and pressed_at <= it.at < closed_at)
  }
}
