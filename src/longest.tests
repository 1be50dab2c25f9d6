// What the committee reads in LONGEST, where the records leave room for a guess.
import ./stories {
  among_beats, ask, deliver, left_once, longest_after, longest_in, report_on, seconds_of, set_aside,
  state_of, wait_beside, wait_until_100, with_nothing_lost,
}

// ## A press at a car that then turns round or goes idle

// Someone presses at 42, while the car that answered the last call stands open.
fn after_turn(way: Str, rest: [Text]) -> List<Text> {
  turn = "46 a OPEN 12 {way}"
  var events: List<Text> = ["0 hall PRESS 12 down", "40 a OPEN 12 down", "42 hall PRESS 12 down"]
  events.extend([turn, "50 a CLOSE 12 10"])
  events.extend(rest)
  longest_after(events)
}

test "someone who got into a car that then turned isn't kept waiting until a neighbor calls one" {
  neighbor: List<Text> = ["3000 hall PRESS 12 down", "3020 a OPEN 12 down", "3030 a CLOSE 12 10"]
  expect after_turn(each("idle", "up"), neighbor) == [
    "0:40 from 07:00:00, pressed twice, answered by car a",
    "0:20 from 07:50:00, pressed once, answered by car a",
  ]
}

const walking_in: List<Text> = [
  "40 a OPEN 12 down",
  "42 hall PRESS 12 down",
  "46 a OPEN 12 idle",
  "50 a CLOSE 12 10",
]

test "getting into a car that answered no call is a wait of no time, once the 30 seconds are over" {
  expect longest_after(walking_in) == ["0:00 from 07:00:42, pressed once, answered by car a"]
  expect longest_after(walking_in + ["76 b BEAT"], quiet_for: 0)
    == ["no answer yet from 07:00:42, pressed once"]
  expect longest_after(walking_in + ["77 b BEAT"], quiet_for: 0) == [set_aside]
}

test "the wait runs from the press at the open car if the button is pressed within 30 seconds" {
  press = each("76 hall PRESS 12 down", "77 hall PRESS 12 down lit")
  expect after_turn("up", [press, "100 b OPEN 12 down", "110 b CLOSE 12 10"]) == [
    "0:58 from 07:00:42, pressed twice, answered by car b",
    "a car came by going the other way once",
    "0:40 from 07:00:00, pressed once, answered by car a",
  ]
  expect after_turn("up", ["77 hall PRESS 12 down", "100 b OPEN 12 down", "110 b CLOSE 12 10"]) == [
    "0:40 from 07:00:00, pressed twice, answered by car a",
    "0:23 from 07:01:17, pressed once, answered by car b",
  ]
}

test "the wait runs from the press at the open car if another opens within 30 seconds" {
  (opens_at, length) = each((70, "0:28"), (76, "0:34"))
  expect after_turn("up", ["{opens_at} b OPEN 12 down", "80 b CLOSE 12 10"]) == [
    "0:40 from 07:00:00, pressed once, answered by car a",
    "{length} from 07:00:42, pressed once, answered by car b",
    "a car came by going the other way once",
  ]
  expect after_turn("up", ["77 b OPEN 12 down", "80 b CLOSE 12 10"])
    == ["0:40 from 07:00:00, pressed twice, answered by car a"]
}

test "someone who got into a car that turned is watched for gaps for those 30 seconds alone" {
  (gap_at, outcome) =
    each((76, set_aside), (77, "0:40 from 07:00:00, pressed twice, answered by car a"))
  expect after_turn("idle", ["{gap_at} hall BEAT", "{gap_at} hall PRESS 3 up LOST"]) == [outcome]
}

// ## A press at an open car, and then a second car

test "someone who leaves in the car that they pressed at doesn't wait for a second that has opened" {
  (press_at, neighbor) = each<(Int, List<Text>)>(
    (40, ["2:40 from 07:00:40, pressed once, answered by car a"]),
    (12, ["3:08 from 07:00:12, pressed once, answered by car a", "left behind by a full car once"]),
  )
  expect longest_after([
    "0 a OPEN 12 down",
    "2 hall PRESS 12 down",
    "8 b OPEN 12 down",
    "10 a CLOSE 12 10",
    "18 b CLOSE 12 90",
    "{press_at} hall PRESS 12 down",
    "200 a OPEN 12 down",
    "210 a CLOSE 12 10",
  ]) == neighbor + ["0:00 from 07:00:02, pressed once, answered by car a"]
}

test "the second car answers that press if it closes first, or if the first leaves full" {
  (closing, length, car) = each(
    ("105 a CLOSE 12 10", "0:00", "a"),
    ("120 a CLOSE 12 10", "1:30", "b"),
    ("105 a CLOSE 12 90", "1:30", "b"),
  )
  expect longest_after([
    "0 a OPEN 12 down",
    "10 hall PRESS 12 down",
    "100 b OPEN 12 down",
    "110 b CLOSE 12 10",
    closing,
  ]) == ["{length} from 07:00:10, pressed once, answered by car {car}"]
}

// ## A press at a car that's stuck open, and then a second car

// The car that answered a neighbor stays open, and a second opens for a press at 60.
fn beside_stuck_car(rest: [Text]) -> List<Text> {
  var events: List<Text> = [
    "0 hall PRESS 12 down",
    "40 a OPEN 12 down",
    "60 hall PRESS 12 down",
    "300 b OPEN 12 down",
  ]
  events.extend(rest)
  events
}

const neighbors_wait = "0:40 from 07:00:00, pressed once, answered by car a"

test "a press at a stuck car is a wait of its own, if that car turns while the second is open" {
  events =
    beside_stuck_car(["305 a {each("OUT", "OPEN 12 idle", "OPEN 12 up")}", "310 b CLOSE 12 10"])
  expect longest_after(events)
    == ["4:00 from 07:01:00, pressed once, answered by car b", neighbors_wait]
  expect ask(state_of(among_beats(events)), "LONGEST service=short") == ["No calls."]
}

test "it stays an extra press if the second car has already closed" {
  expect longest_after(beside_stuck_car(["310 b CLOSE 12 {each(10, 90)}", "311 a OUT"]))
    == ["0:40 from 07:00:00, pressed twice, answered by car a"]
}

test "that wait goes on if the second car leaves full, and its causes go by the real times" {
  expect longest_after(beside_stuck_car([
    "305 a OUT",
    "310 b CLOSE 12 90",
    "{each(302, 315)} hall PRESS 12 down",
    "500 b OPEN 12 down",
    "510 b CLOSE 12 10",
  ]))
    == [
      "7:20 from 07:01:00, pressed twice, answered by car b",
      "car a was out of service for 3:15",
      "left behind by a full car once",
      neighbors_wait,
    ]
}

test "if the second car leaves full before the turn, the wait runs from the next press" {
  expect longest_after(beside_stuck_car([
    "310 b CLOSE 12 90",
    "311 a OUT",
    "315 hall PRESS 12 down",
    "500 b OPEN 12 down",
    "510 b CLOSE 12 10",
  ]))
    == [
      "3:05 from 07:05:15, pressed once, answered by car b",
      "car a was out of service for 3:05",
      "0:40 from 07:00:00, pressed twice, answered by car a",
    ]
}

// ## A full car that opens again, and then turns

// Car a leaves full at 610 and opens again at 612, and car b comes at 900.
fn after_reopening(rest: [Text]) -> List<Text> {
  var events: List<Text> = ["0 hall PRESS 12 down", "600 a OPEN 12 down", "610 a CLOSE 12 90"]
  events.extend(["612 a OPEN 12 down", "900 b OPEN 12 down", "910 b CLOSE 12 10"])
  events.extend(rest)
  longest_after(events)
}

const until_600 = "10:00 from 07:00:00, pressed once, answered by car a"

test "a press within 30 seconds of a full closing carries on the wait, though that car has turned" {
  press = "{each(613, 620, 640)} hall PRESS 12 down{each("", " lit")}"
  whole = "15:00 from 07:00:00, pressed twice, answered by car b"
  expect after_reopening([press, "615 a OUT"])
    == [whole, "car a was out of service for 4:45", left_once]
  expect after_reopening([press, "615 a OPEN 12 idle", "618 a CLOSE 12 10"]) == [whole, left_once]
  expect after_reopening([press, "800 a OPEN 12 idle", "805 a CLOSE 12 10"]) == [whole, left_once]
}

test "a later press doesn't, and nor does one at a car that then leaves with room" {
  press = "641 hall PRESS 12 down{each("", " lit")}"
  expect after_reopening([press, "615 a OUT"]) == [
    until_600,
    "4:19 from 07:10:41, pressed once, answered by car b",
    "car a was out of service for 4:19",
  ]

  got_in = each<List<Text>>([press, "645 a OUT"], ["613 hall PRESS 12 down", "618 a CLOSE 12 10"])
  expect after_reopening(got_in) == ["10:00 from 07:00:00, pressed twice, answered by car a"]
  expect after_reopening(["615 a OUT"]) == [until_600]
}

test "the wait is carried on too if the full car opened again for a lit button" {
  events: List<Text> = [
    "{each(605, 611)} hall PRESS 12 down",
    "615 a OPEN 12 idle",
    "618 a CLOSE 12 10",
  ]
  expect after_reopening(events + ["{each(613, 640)} hall PRESS 12 down"])
    == ["15:00 from 07:00:00, pressed 3 times, answered by car b", left_once]
  expect after_reopening(events)
    == ["10:12 from 07:00:00, pressed twice, answered by car a", left_once]
}

test "a second car answers that wait, whether or not it has left by the time the first turns" {
  expect after_reopening([
    "613 hall PRESS 12 down",
    "700 b OPEN 12 down",
    "710 b CLOSE 12 10",
    "{each(705, 800)} a OUT",
  ]) == ["11:40 from 07:00:00, pressed twice, answered by car b", left_once]
}

test "a second full car that opens again and turns doesn't count as leaving the caller behind" {
  expect longest_after([
    "0 hall PRESS 12 down",
    "40 a OPEN 12 down",
    "50 a CLOSE 12 90",
    "52 b OPEN 12 down",
    "60 b CLOSE 12 90",
    "62 b OPEN 12 down",
    "65 b OPEN 12 idle",
    "68 b CLOSE 12 10",
    "70 hall PRESS 12 down",
    "200 a OPEN 12 down",
    "210 a CLOSE 12 10",
  ]) == ["3:20 from 07:00:00, pressed twice, answered by car a", left_once]
}

// ## A lost record of a car that may have stood open

// The report, and then the report once the lost records have arrived.
fn before_and_after_arrival(story: [Text]) -> (List<Text>, List<Text>) {
  var state = state_of(story)
  before = longest_in(state)
  deliver(edit state, with_nothing_lost(story))
  (before, longest_in(state))
}

test "a wait is set aside if a lost record hid a held car, though that closes only afterwards" {
  losses = each<List<Text>>(
    ["-200 b OPEN 3 up", "-150 b BEAT LOST"],
    ["-200 b OPEN 3 up LOST"],
    ["-200 b OPEN 3 up LOST", "-100 b CANCEL 3 down"],
    ["-200 b OPEN 3 up", "-150 b BEAT LOST", "-100 b PRESS 3 down LOST"],
  )
  (before, after) = before_and_after_arrival(wait_beside(losses + ["150 b CLOSE 3 10"]))
  expect before == [set_aside]
  expect after[..2] == [wait_until_100, "car b was held open at floor 3 for 1:40"]
}

test "a wait is set aside if a lost record hid the car that the caller walked into" {
  expect before_and_after_arrival(wait_beside([
    "-200 b OPEN 12 down",
    "-150 b BEAT LOST",
    "-40 a OPEN 12 down",
    "-35 a CLOSE 12 10",
    "10 b CLOSE 12 20",
  ])) == ([set_aside], ["0:00 from 07:00:00, pressed once, answered by car b"])
}

test "a call isn't said to have no answer if a lost record hid the car that the caller walked into" {
  expect longest_after([
    "-200 b OPEN 12 down",
    "-150 b BEAT LOST",
    "-40 a OPEN 12 down",
    "-35 a CLOSE 12 10",
    "0 hall PRESS 12 down",
    "10 b CLOSE 12 20",
  ]) == [set_aside]
}

test "a gap lasts no longer if the car's next move isn't a closing, or hasn't arrived" {
  car_b = each<List<Text>>(
    ["-190 b CLOSE 3 10", "-150 b BEAT LOST", "150 b PASS 4 up 10"],
    ["-190 b CLOSE 3 10 LOST", "150 b PASS 4 up 10"],
    ["-150 b BEAT LOST"],
    ["-150 b BEAT LOST", "140 b OUT", "145 b CLOSE 3 10"],
    ["-150 b BEAT LOST", "140 b OPEN 3 idle", "150 b CLOSE 3 10"],
  )
  expect before_and_after_arrival(wait_beside(["-200 b OPEN 3 up"] + car_b)).0 == [wait_until_100]
}

test "a gap that lasts until a closing matters in the 30 seconds before a wait, like any other" {
  (closes_at, outcome) = each((-31, wait_until_100), (-30, set_aside))
  story = wait_beside(["-200 b OPEN 3 up", "-150 b BEAT LOST", "{closes_at} b CLOSE 3 10"])
  expect before_and_after_arrival(story).0 == [outcome]
}

test "GAPS doesn't lengthen a gap that lasts until a closing" {
  state = state_of(wait_beside(["-200 b OPEN 3 up", "-150 b BEAT LOST", "150 b CLOSE 3 10"]))
  expect report_on(state, "GAPS", ["b"]).lines()[1].trim()
    == "1:00 from 2020-01-06 06:57:00, between records 10 and 12"
}

test "an opening that's lost between a turn and a lit press leaves out the press at the open car" {
  story = among_beats([
    "-200 b PASS 3 up 10",
    "0 hall PRESS 12 down",
    "40 a OPEN 12 down",
    "42 hall PRESS 12 down",
    "46 a OPEN 12 idle",
    "50 a CLOSE 12 10",
    "200 b OPEN 12 down LOST",
    "210 b CLOSE 12 10",
    "3000 hall PRESS 12 down lit",
    "3020 a OPEN 12 down",
    "3030 a CLOSE 12 10",
  ])
  expect before_and_after_arrival(story)
    == (
      ["0:40 from 07:00:00, pressed once, answered by car a", set_aside],
      [
        "0:40 from 07:00:00, pressed twice, answered by car a",
        "0:20 from 07:50:00, pressed once, answered by car a",
      ],
    )
}

// ## Records that have the same time

const much_later: List<Text> = [
  "2980 hall PRESS 12 down",
  "3000 a OPEN 12 down",
  "3010 a CLOSE 12 10",
]

test "a press on another floor doesn't move a lit press past a car's opening or closing" {
  (tied, presses) = each<(List<Text>, Str)>(
    (["40 hall PRESS 5 up", "40 hall PRESS 12 down lit", "50 a CLOSE 12 90"], "twice"),
    (
      ["40 hall PRESS 5 up", "40 hall BEAT", "40 hall PRESS 12 down lit", "50 a CLOSE 12 90"],
      "twice",
    ),
    (
      [
        "45 hall PRESS 12 down",
        "50 hall PRESS 5 up",
        "50 hall PRESS 12 down lit",
        "50 a CLOSE 12 10",
      ],
      "3 times",
    ),
  )
  expect longest_after(["0 hall PRESS 12 down", "40 a OPEN 12 down"] + tied + much_later)[..3] == [
    "0:40 from 07:00:00, pressed {presses}, answered by car a",
    "0:20 from 07:49:40, pressed once, answered by car a",
    "no answer yet  floor 5 going up, from 2020-01-06 07:00:{seconds_of(tied[tied.size - 2])}, pressed once",
  ]
}
