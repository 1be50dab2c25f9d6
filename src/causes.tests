// What a wait names as its causes. service.tests has the cars that are out of service.
import ./drawn { bunched_story, quiet_story, turning_story }
import ./hindsight
import ./stories {
  among_beats, ask, full_car, left_once, longest_after, records_of, replay, state_of,
}

// Returns the causes of a call that waits from second 100 to second 200, to go down from floor 12.
fn causes_of(before: [Text], during: [Text]) -> Causes {
  var story = List<Text>()
  story.extend(before)
  story.push("100 hall PRESS 12 down")
  story.extend(during)
  story.push("200 z OPEN 12 down")
  replay(story).waits[0].call.causes
}

test "cars that go by are told apart by their direction and their load" {
  expect causes_of(
    ["90 a PASS 12 down 90"],
    [
      "110 a PASS 12 down 80",
      "111 a PASS 8 down 80",
      "120 b PASS 12 down 79",
      "130 a PASS 12 up 90",
      "140 b OPEN 12 up",
      "145 b CLOSE 12 0",
      "150 a OPEN 15 down",
      "152 a OPEN 15 down",
      "160 a CLOSE 15 0",
    ],
  ) == Causes { passed_full: 1, passed_with_room: 1, went_other_way: 2, stops_elsewhere: 1 }
}

test "doors are held once they've been open for 20 seconds" {
  expect causes_of([], ["110 a OPEN 17 down", "130 a CLOSE 17 10"]).longest_hold is none
  expect causes_of([], ["110 a OPEN 17 down", "175 a CLOSE 17 10"]).longest_hold
    == Hold { car: "a", floor: 17, length: 45s }
}

test "only the part of a hold that overlaps the wait counts, and the longest is kept" {
  expect causes_of(["0 a OPEN 17 up"], ["130 a CLOSE 17 10"]).longest_hold?.length == 30s
  expect causes_of(["0 a OPEN 17 up"], ["110 b OPEN 3 up", "130 a CLOSE 17 10"]).longest_hold
    == Hold { car: "b", floor: 3, length: 70s }
}

test "a car that changes its direction with its doors open has stopped only once" {
  (first, second) = each(("up", "down"), ("idle", "up"), ("down", "idle"))
  expect causes_of([], ["110 a OPEN 17 {first}", "115 a OPEN 17 {second}", "119 a CLOSE 17 10"])
    == Causes { stops_elsewhere: 1 }
  expect causes_of(["99 a OPEN 17 {first}"], ["115 a OPEN 17 {second}", "119 a CLOSE 17 10"])
    == Causes {}
}

test "a hold goes on while its car turns round, but leaves out the time that it was idle" {
  (first, length) = each(("up", 45s), ("idle", 30s))
  expect causes_of(
    [],
    ["110 a OPEN 17 {first}", "125 a OPEN 17 down", "175 a CLOSE 17 10"],
  ).longest_hold == Hold { car: "a", floor: 17, length }
}

test "doors aren't held if their car is idle, or if they may have closed unseen" {
  expect causes_of(["0 a OPEN 1 idle"], []).longest_hold is none
  expect causes_of(["0 a OPEN 1 up", "9 a CLOSE 1 0 LOST", "30 a BEAT"], []).longest_hold is none
}

test "a car that has been silent for five minutes isn't holding its doors" {
  expect causes_of(["-900 a OPEN 1 up"], []).longest_hold is none
  expect causes_of(["-900 a OPEN 1 up", "90 a BEAT"], []).longest_hold?.length == 100s
}

test "a hold ends when its car goes out of service, and its next opening is a new stop" {
  expect causes_of(["90 a OPEN 3 up"], ["140 a OUT", "190 a CLOSE 3 10"]).longest_hold?.length
    == 30s
  expect causes_of(["90 a OPEN 3 up", "95 a OUT"], ["190 a OPEN 3 up"]).stops_elsewhere == 1
}

// ## While someone is being left behind

test "causes from before being left behind are kept" {
  causes = replay([
    "0 hall PRESS 12 down",
    "10 b PASS 12 down 90",
    "40 a OPEN 12 down",
    "50 a CLOSE 12 80",
    "55 hall PRESS 12 down",
    "90 b PASS 12 down 90",
    "130 a OPEN 12 down",
  ]).waits[0].call.causes
  expect causes == Causes { left_behind: 1, passed_full: 2 }
}

// The shares that were left behind, passed full, passed with room and held up by doors.
fn shares_in(story: [Text]) -> Text {
  ask(state_of(among_beats(story)), each("FLOORS", "HOURS"))[2].words().list()[6..10].join(" ")
}

test "a car that goes by between a full closing and the next press is a cause" {
  story = full_car
    + ["55 b PASS 12 down 20", "60 hall PRESS 12 down", "100 a OPEN 12 down", "110 a CLOSE 12 30"]
  expect longest_after(story) == [
    "1:40 from 07:00:00, pressed twice, answered by car a",
    left_once,
    "passed by a car with room once",
  ]
  expect shares_in(story) == "100% 0% 100% 0%"
}

test "a hold that goes on while someone is being left behind is one hold" {
  story = full_car + [
    "10 b OPEN 3 up",
    "70 hall PRESS 12 down",
    "90 b CLOSE 3 10",
    "130 b OPEN 12 down",
    "140 b CLOSE 12 30",
  ]
  expect longest_after(story) == [
    "2:10 from 07:00:00, pressed twice, answered by car b",
    left_once,
    "car b was held open at floor 3 for 1:00",
    "cars stopped at other floors once",
  ]
}

test "what happens while the full car stands open is a cause" {
  story = full_car + [
    "42 hall PRESS 12 down",
    "45 b PASS 12 down 90",
    "48 b OPEN 11 down",
    "56 b CLOSE 11 90",
    "100 a OPEN 12 down",
    "110 a CLOSE 12 30",
  ]
  expect longest_after(story) == [
    "1:40 from 07:00:00, pressed twice, answered by car a",
    left_once,
    "passed by a full car once",
    "cars stopped at other floors once",
  ]
}

test "if nobody presses in time, nothing after the full car opened is a cause" {
  story = full_car
    + ["55 b PASS 12 down 20", "81 hall PRESS 12 down", "100 a OPEN 12 down", "110 a CLOSE 12 30"]
  expect longest_after(story) == [
    "0:40 from 07:00:00, pressed once, answered by car a",
    "0:19 from 07:01:21, pressed once, answered by car a",
  ]
}

test "a wait that takes no time has no cause" {
  story: List<Text> = [
    "40 a OPEN 12 down",
    "42 hall PRESS 12 down",
    "45 b PASS 12 down 90",
    "50 a CLOSE 12 30",
  ]
  expect longest_after(story) == ["0:00 from 07:00:42, pressed once, answered by car a"]
  expect shares_in(story) == "0% 0% 0% 0%"
}

// ## Drawn stories

test "a wait's causes are what the cars did from its first press to its answer" (seed: u64) {
  story = each(bunched_story(seed), quiet_story(seed), quiet_story(seed, is_troubled: true))
  hindsight.expect_true_causes(replay(story).waits, records_of(story))
}

test "a wait's causes are what the cars did, however they change direction at a stop" (seed: u64) {
  story = turning_story(seed)
  hindsight.expect_true_causes(replay(story).waits, records_of(story))
}
