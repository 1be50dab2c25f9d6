// What the committee reads in LONGEST, where the records leave room for a guess.
import ./stories {
  among_beats, deliver, longest_after, longest_in, report_on, seconds_of, set_aside, state_of,
  wait_beside, wait_until_100, with_nothing_lost,
}

// ## A lost record of a car that may have stood open

// The report, and then the report once the lost records have arrived.
fn before_and_after_arrival(story: [Text]) -> (List<Text>, List<Text>) {
  var state = state_of(story)
  before = longest_in(state)
  deliver(edit state, with_nothing_lost(story))
  (before, longest_in(state))
}

test "a wait is set aside if a lost record hid a held car, though that closes only afterwards" {
  losses = each<List<Text>>(
    ["-200 b OPEN 3 up", "-150 b BEAT LOST"],
    ["-200 b OPEN 3 up LOST"],
    ["-200 b OPEN 3 up LOST", "-100 b CANCEL 3 down"],
    ["-200 b OPEN 3 up", "-150 b BEAT LOST", "-100 b PRESS 3 down LOST"],
  )
  (before, after) = before_and_after_arrival(wait_beside(losses + ["150 b CLOSE 3 10"]))
  expect before == [set_aside]
  expect after[..2] == [wait_until_100, "car b was held open at floor 3 for 1:40"]
}

test "a wait is set aside if a lost record hid the car that the caller walked into" {
  expect before_and_after_arrival(wait_beside([
    "-200 b OPEN 12 down",
    "-150 b BEAT LOST",
    "-40 a OPEN 12 down",
    "-35 a CLOSE 12 10",
    "10 b CLOSE 12 20",
  ])) == ([set_aside], ["0:00 from 07:00:00, pressed once, answered by car b"])
}

test "a call isn't said to have no answer if a lost record hid the car that the caller walked into" {
  expect longest_after([
    "-200 b OPEN 12 down",
    "-150 b BEAT LOST",
    "-40 a OPEN 12 down",
    "-35 a CLOSE 12 10",
    "0 hall PRESS 12 down",
    "10 b CLOSE 12 20",
  ]) == [set_aside]
}

test "a gap lasts no longer if the car's next move isn't a closing, or hasn't arrived" {
  car_b = each<List<Text>>(
    ["-190 b CLOSE 3 10", "-150 b BEAT LOST", "150 b PASS 4 up 10"],
    ["-190 b CLOSE 3 10 LOST", "150 b PASS 4 up 10"],
    ["-150 b BEAT LOST"],
    ["-150 b BEAT LOST", "140 b OUT", "145 b CLOSE 3 10"],
    ["-150 b BEAT LOST", "140 b OPEN 3 idle", "150 b CLOSE 3 10"],
  )
  expect before_and_after_arrival(wait_beside(["-200 b OPEN 3 up"] + car_b)).0 == [wait_until_100]
}

test "a gap that lasts until a closing matters in the 30 seconds before a wait, like any other" {
  (closes_at, outcome) = each((-31, wait_until_100), (-30, set_aside))
  story = wait_beside(["-200 b OPEN 3 up", "-150 b BEAT LOST", "{closes_at} b CLOSE 3 10"])
  expect before_and_after_arrival(story).0 == [outcome]
}

test "GAPS doesn't lengthen a gap that lasts until a closing" {
  state = state_of(wait_beside(["-200 b OPEN 3 up", "-150 b BEAT LOST", "150 b CLOSE 3 10"]))
  expect report_on(state, "GAPS", ["b"]).lines()[1].trim()
    == "1:00 from 2020-01-06 06:57:00, between records 10 and 12"
}

test "an opening that's lost between a turn and a lit press leaves out the press at the open car" {
  story = among_beats([
    "-200 b PASS 3 up 10",
    "0 hall PRESS 12 down",
    "40 a OPEN 12 down",
    "42 hall PRESS 12 down",
    "46 a OPEN 12 idle",
    "50 a CLOSE 12 10",
    "200 b OPEN 12 down LOST",
    "210 b CLOSE 12 10",
    "3000 hall PRESS 12 down lit",
    "3020 a OPEN 12 down",
    "3030 a CLOSE 12 10",
  ])
  expect before_and_after_arrival(story)
    == (
      ["0:40 from 07:00:00, pressed once, answered by car a", set_aside],
      [
        "0:40 from 07:00:00, pressed twice, answered by car a",
        "0:20 from 07:50:00, pressed once, answered by car a",
      ],
    )
}

// ## Records that have the same time

const much_later: List<Text> = [
  "2980 hall PRESS 12 down",
  "3000 a OPEN 12 down",
  "3010 a CLOSE 12 10",
]

test "a press on another floor doesn't move a lit press past a car's opening or closing" {
  (tied, presses) = each<(List<Text>, Str)>(
    (["40 hall PRESS 5 up", "40 hall PRESS 12 down lit", "50 a CLOSE 12 90"], "twice"),
    (
      ["40 hall PRESS 5 up", "40 hall BEAT", "40 hall PRESS 12 down lit", "50 a CLOSE 12 90"],
      "twice",
    ),
    (
      [
        "45 hall PRESS 12 down",
        "50 hall PRESS 5 up",
        "50 hall PRESS 12 down lit",
        "50 a CLOSE 12 10",
      ],
      "3 times",
    ),
  )
  expect longest_after(["0 hall PRESS 12 down", "40 a OPEN 12 down"] + tied + much_later)[..3] == [
    "0:40 from 07:00:00, pressed {presses}, answered by car a",
    "0:20 from 07:49:40, pressed once, answered by car a",
    "no answer yet  floor 5 going up, from 2020-01-06 07:00:{seconds_of(tied[tied.size - 2])}, pressed once",
  ]
}
