import ./stories { ask, between_far_beats, no_cause, state_of, with_one_car }

fn busy_morning() -> State {
  state_of(between_far_beats([
    "0 hall PRESS 9 down",
    "10 a PASS 9 down 90",
    "30 a OPEN 1 up",
    "75 a CLOSE 1 0",
    "90 a OPEN 9 down",
    "99 a CLOSE 9 85",
    "105 hall PRESS 9 down",
    "180 a OPEN 9 down",
    "190 a CLOSE 9 10",
    "3600 hall PRESS 9 down",
    "3605 a PASS 9 down 10",
    "3620 a OPEN 9 down",
    "3630 a CLOSE 9 10",
    "3700 hall PRESS 15 down",
    "3710 a OPEN 15 down",
    "3720 a CLOSE 15 10",
    "4000 hall PRESS 3 up",
    "4001 a BEAT",
    "4002 a PASS 2 up 10 LOST",
    "4900 a OPEN 3 up",
    "4910 a CLOSE 3 10",
    "5000 hall PRESS B1 up",
  ]))
}

test "the floors are listed from the top, and then the tower's thirds" {
  expect ask(busy_morning(), "FLOORS") == [
    "left passed passed held out of missing no taken",
    "floor waits mean median 90% longest behind full w/room doors service records answer canceled back",
    "15 1 0:10 0:10 0:10 0:10 0% 0% 0% 0% 0% 0 0 0 0 ██",
    "9 2 1:40 0:20 3:00 3:00 50% 50% 50% 50% 0% 0 0 0 0 ████████████████████",
    "3 0 - - - - - - - - - 1 0 0 0",
    "B1 0 - - - - - - - - - 0 1 0 0",
    "",
    "high 15-15 1 0:10 0:10 0:10 0:10 0% 0% 0% 0% 0% 0 0 0 0 ██",
    "middle 9-9 2 1:40 0:20 3:00 3:00 50% 50% 50% 50% 0% 0 0 0 0 ████████████████████",
    "low 3-3 0 - - - - - - - - - 1 0 0 0",
    "all 3 1:10 0:20 3:00 3:00 33% 33% 33% 33% 0% 1 1 0 0 ██████████████",
  ]
}

// Car a answers a press after this many seconds, and closes 10 seconds later.
fn answered_call(at: Int, floor: Str, way: Str, length: Int) -> List<Text> {
  [
    "{at} hall PRESS {floor} {way}",
    "{at + length} a OPEN {floor} {way}",
    "{at + length + 10} a CLOSE {floor} 10",
  ]
}

test "the thirds leave out the lobby and the basements, and the middle takes any floors left over" {
  var story = answered_call(0, "B1", "up", 5) + answered_call(200, "1", "up", 5)
  for floor in 2..=9 {
    story += answered_call(200 * floor, "{floor}", "down", 10 * floor)
  }

  state = state_of(between_far_beats(story))
  totals = ask(state, "FLOORS")[13..].map(line => line.words().list()[..4].join(" "))
  expect totals == ["high 8-9 2 1:25", "middle 4-7 4 0:55", "low 2-3 2 0:25", "all 10 0:45 0:40"]

  [.., "", all] = ask(state, "FLOORS floors=B1-3")[..] else panic("there are no thirds")
  expect all.starts_with("all 4 0:15 ")
}

test "the hours are Korean hours" {
  expect ask(busy_morning(), "HOURS")[2..] == [
    "07h 1 3:00 3:00 3:00 3:00 100% 100% 0% 100% 0% 0 0 0 0 ████████████████████",
    "08h 2 0:15 0:10 0:20 0:20 0% 0% 50% 0% 0% 1 1 0 0 █",
    "",
    "all 3 1:10 0:20 3:00 3:00 33% 33% 33% 33% 0% 1 1 0 0 ███████",
  ]
}

test "the grid has each floor's mean in each hour, and marks what it leaves out" {
  expect ask(busy_morning(), "GRID")[..5]
    == ["floor 07h 08h", "15 - 0:10", "9 3:00 0:20", "3 - *-", "B1 - *-"]
}

test "options narrow a report" {
  for (options, floors) in [
    ("floors=B1-3", "3 B1"),
    ("floors=9-15", "15 9"),
    ("going=up", "3 B1"),
    ("hours=7", "9"),
    ("hours=22-7", "9"),
    ("hours=8-6 going=down floors=10-20", "15"),
    ("from=2020-01-06 to=2020-01-06", "15 9 3 B1"),
    ("from=0000-01-01 to=9999-12-31", "15 9 3 B1"),
    ("to=2020-01-05", ""),
    ("from=2020-01-07", ""),
  ] {
    labels = ask(busy_morning(), "GRID {options}").map(line => line.cut(' ').0.upper_ascii())
    expect labels.filter(label => records.parse_floor(label) is not none).join(" ") == floors
  }
}

test "a wait that crosses midnight belongs to the day and the hour of its first press" {
  state = state_of(between_far_beats(["61199 hall PRESS 9 down", "61230 a OPEN 9 down"]))
  expect ask(state, "GRID to=2020-01-06")[..2] == ["floor 23h", "9 0:31"]
  expect ask(state, "GRID from=2020-01-07") == ["No calls."]
}

test "a report with no calls says so" {
  expect ask(state_of(between_far_beats([])), each("FLOORS", "HOURS", "GRID", "LONGEST"))
    == ["No calls."]
}

test "the longest waits come with their causes, and then what's left out" {
  expect ask(busy_morning(), "LONGEST top=2") == [
    "3:00 floor 9 going down, from 2020-01-06 07:00:00, pressed twice, answered by car a",
    "left behind by a full car once",
    "passed by a full car once",
    "car a was held open at floor 1 for 0:25",
    "cars stopped at other floors once",
    "0:20 floor 9 going down, from 2020-01-06 08:00:00, pressed once, answered by car a",
    "passed by a car with room once",
    "no answer yet floor B1 going up, from 2020-01-06 08:23:20, pressed once",
    "no car went by, and none stopped elsewhere",
    "Waits left out, as they overlap missing records: 1",
  ]
}

test "a longer wait pushes a shorter one off the list, and an equal one doesn't" {
  state = state_of(between_far_beats([
    "0 hall PRESS 2 up",
    "5 a OPEN 2 up",
    "10 hall PRESS 3 up",
    "19 a OPEN 3 up",
    "20 hall PRESS 4 up",
    "29 a OPEN 4 up",
  ]))
  expect ask(state, "LONGEST top=1")[0].starts_with("0:09 floor 3 ")
  expect ask(state, "LONGEST top=1").size == 2
}

test "top doesn't limit the calls that have no answer, which are listed earliest first" {
  state = state_of(between_far_beats([
    "0 hall PRESS 12 down",
    "40 a OPEN 12 down",
    "50 a CLOSE 12 10",
    "100 hall PRESS 12 down",
    "120 a OPEN 12 down",
    "130 a CLOSE 12 10",
    "200 hall PRESS 9 down",
    "210 hall PRESS 5 down",
  ]))
  expect ask(state, "LONGEST top=1") == [
    "0:40 from 07:00:00, pressed once, answered by car a",
    no_cause,
    "no answer yet floor 9 going down, from 2020-01-06 07:03:20, pressed once",
    no_cause,
    "no answer yet floor 5 going down, from 2020-01-06 07:03:30, pressed once",
    no_cause,
  ]
}

test "each controller's gaps are listed, longest first" {
  state = state_of(between_far_beats([
    "0 a BEAT", "1 a BEAT LOST", "9 a BEAT", "20 a BEAT LOST", "70 a BEAT",
  ]))
  expect ask(state, "GAPS", with_one_car) == [
    "hall: heard from 2020-01-05 06:00:00 to 2020-01-07 08:00:00, 0 gaps",
    "a: heard from 2020-01-05 06:00:00 to 2020-01-07 08:00:00, 2 gaps",
    "1:01 from 2020-01-06 07:00:09, between records 4 and 6",
    "0:09 from 2020-01-06 07:00:00, between records 2 and 4",
  ]
  expect ask(state, "GAPS top=1", with_one_car).size == 3
  expect ask(state, "GAPS {each("to=2020-01-05", "from=2020-01-07")}")[1].ends_with("0 gaps")
  expect ask(State.new(), "GAPS", with_one_car) == ["hall: never heard from", "a: never heard from"]
}
