// When a call is set aside for missing records. state.tests has the gaps between the runs
// themselves.
import ./stories {
  before_and_after_arrival, between_far_beats, longest_after, report_on, set_aside,
  settled_state_of, state_of, verdicts_after, verdicts_in, wait_beside, wait_until_100,
  with_one_car, with_three_cars,
}

pub fn has_all_records(state: State, controllers: [Name], from: Moment, until: Moment) -> Bool {
  var gap_ends = GapEnds()
  are_all_covering(stretches_of(state, controllers, from, until, edit gap_ends), from, until)
}

// ## The time for which a wait is watched

// A wait from second 0 to second 40, whose car leaves at 50. The hall's controller loses a record
// in the second after `gap_at`.
fn verdicts_with_gap(gap_at: Int, load: Int = 10) -> List<Text> {
  lines: List<(Int, Text)> = [
    (0, "hall PRESS 9 down"),
    (40, "a OPEN 9 down"),
    (50, "a CLOSE 9 {load}"),
    (gap_at, "hall BEAT"),
    (gap_at, "hall BEAT LOST"),
    (gap_at + 1, "hall BEAT"),
  ]
  story = lines.sorted_by(line => line.0).map(((seconds, line)) => "{seconds} {line}")
  verdicts_after(story)
}

test "a wait is incomplete if a record is missing during it, or before its car has left" {
  expect verdicts_with_gap(each(0, 20, 40, 50)) == ["incomplete"]
  expect verdicts_with_gap(51) == ["40s"]
}

test "a wait is incomplete if a full car's closing may have been lost just before it" {
  expect verdicts_with_gap(each(-31, -2)) == ["incomplete"]
  expect verdicts_with_gap(-32) == ["40s"]
}

// The first press is lost an hour before `clue`, which ends with another press.
fn verdicts_after_lost_press(clue: [Text]) -> List<Text> {
  var story: List<Text> = ["-3600 hall PRESS 9 down LOST", "-3590 hall BEAT"]
  story.extend(clue)
  story.extend(["40 a OPEN 9 down", "50 a CLOSE 9 10"])
  verdicts_after(story)
}

test "a lost first press doesn't turn into a short wait, however long ago it was" {
  clue = each<List<Text>>(
    ["0 hall PRESS 9 down lit"],
    ["-40 a OPEN 9 down", "-30 a CLOSE 9 90", "0 hall PRESS 9 down"],
    ["-9 a OPEN 9 down", "0 hall PRESS 9 down", "1 a CLOSE 9 90"],
    ["-99 a OPEN 9 down LOST", "-90 a BEAT", "-9 a CLOSE 9 90", "0 hall PRESS 9 down"],
  )
  expect verdicts_after_lost_press(clue) == ["incomplete"]
  expect verdicts_after_lost_press(["0 hall PRESS 9 down"]) == ["40s"]
}

test "a wait is incomplete if a press after being left behind may have been lost" {
  expect verdicts_with_gap(80, load: 90) == ["incomplete"]
  expect verdicts_with_gap(81, load: 90) == ["40s"]
}

// A full car answers a wait from second 0, and another opens two seconds after it has left.
fn verdicts_after_second_car(before: [Text], rest: [Text]) -> List<Text> {
  var story: List<Text> = ["-70 a OPEN 9 down", "-60 a CLOSE 9 10"]
  story.extend(before)
  story.extend(["0 hall PRESS 9 down", "40 a OPEN 9 down", "50 a CLOSE 9 90", "52 b OPEN 9 down"])
  story.extend(rest)
  verdicts_after(story)
}

test "a wait is incomplete for a gap until a second car has left, and 30 seconds more if full" {
  (load, gap_at, outcome) =
    each((90, 130, "incomplete"), (90, 131, "40s"), (20, 100, "incomplete"), (20, 101, "40s"))
  expect verdicts_after_second_car(
    [],
    ["100 b CLOSE 9 {load}", "{gap_at} hall BEAT", "{gap_at} hall BEAT LOST", "200 hall BEAT"],
  ) == [outcome]
}

test "a wait is incomplete if the second car's closing is lost, however long that takes to show" {
  lost: List<Text> = ["90 b BEAT", "100 b CLOSE 9 90 LOST"]
  expect verdicts_after_second_car([], lost + ["110 b BEAT"]) == ["incomplete"]
  expect verdicts_after_second_car([], lost + ["105 hall PRESS 9 down", "900 a OPEN 9 down"])
    == ["incomplete", "incomplete"]
}

test "pressing again at a second car doesn't make an earlier gap matter" {
  gap: List<Text> = ["-50 hall BEAT LOST", "-40 hall BEAT"]
  expect verdicts_after_second_car(gap, ["55 hall PRESS 9 down", "60 b CLOSE 9 20"]) == ["55s"]
}

test "a lost first press is noticed if the next is made at an open car" {
  expect verdicts_after_lost_press(["-9 b OPEN 9 down", "0 hall PRESS 9 down"]) == ["incomplete"]
}

test "a lost first press is noticed if a car left with room while the full one still stood open" {
  expect verdicts_after_lost_press([
    "-20 a OPEN 9 down",
    "-18 b OPEN 9 down",
    "-10 b CLOSE 9 10",
    "-5 a CLOSE 9 90",
    "0 hall PRESS 9 down",
  ]) == ["incomplete"]
}

test "a car whose opening was lost is noticed when it closes, even if another has answered" {
  closing = each<List<Text>>(
    ["30 b CLOSE 9 90", "40 a OPEN 9 down"],
    ["40 a OPEN 9 down", "45 b CLOSE 9 90"],
  )
  var story: List<Text> = ["-60 b OPEN 9 down LOST", "-50 b BEAT", "0 hall PRESS 9 down"]
  story.extend(closing)
  story.push("50 a CLOSE 9 10")
  expect verdicts_after(story) == ["incomplete"]
}

test "the closing of a car that went out of service isn't taken for one whose opening was lost" {
  var story: List<Text> = ["-70 b OPEN 9 down", "-60 b OUT"]
  if each(false, true) { story.push("-50 b BEAT") }
  story.extend(["0 hall PRESS 9 down", "30 b CLOSE 9 90"])
  expect verdicts_after_lost_press(story) == ["40s"]
}

test "once a car has left with room, an earlier gap matters only in the 30 seconds before a wait" {
  (gap_ends_at, outcome) = each((-31, "40s"), (-30, "incomplete"), (-20, "incomplete"))
  expect verdicts_after([
    "-35 hall BEAT LOST",
    "{gap_ends_at} hall BEAT",
    "-15 a OPEN 9 down",
    "-5 a CLOSE 9 10",
    "0 hall PRESS 9 down{each("", " lit")}",
    "40 a OPEN 9 down",
  ]) == [outcome]
}

test "a wait isn't cut short by a lost opening, just before another car left with room" {
  (ending, outcomes) =
    each<(Str, List<Text>)>(("", ["153s"]), (" LOST", ["incomplete", "incomplete"]))
  expect verdicts_after([
    "0 hall PRESS 9 down",
    "86 b OPEN 9 down{ending}",
    "90 b BEAT",
    "93 a OPEN 9 down",
    "106 a CLOSE 9 79",
    "110 hall PRESS 9 down",
    "121 b CLOSE 9 90",
    "153 a OPEN 9 down",
  ]) == outcomes
}

test "a lost opening doesn't turn into a long wait" {
  expect verdicts_after([
    "0 hall PRESS 9 down",
    "40 a OPEN 9 down LOST",
    "50 a CLOSE 9 10",
    "600 a OPEN 9 down",
  ]) == ["incomplete"]
}

test "every wait is incomplete while one controller has never been heard from" {
  state =
    state_of(between_far_beats(["0 hall PRESS 9 down", "40 a OPEN 9 down", "45 hall PRESS 3 up"]))
  expect verdicts_in(state) == ["40s", "unanswered"]
  expect verdicts_in(state, with_three_cars) == ["incomplete", "lost"]
}

test "a call isn't said to be unanswered if its answer may be missing" {
  expect verdicts_after(["0 hall PRESS 9 down", "40 a OPEN 9 down LOST"]) == ["lost"]

  story: List<Text> = ["-99 hall BEAT", "-99 a BEAT", "0 hall PRESS 9 down", "10 a BEAT"]
  expect verdicts_in(settled_state_of(story + ["129 hall BEAT"]), with_one_car) == ["unanswered"]
  expect verdicts_in(settled_state_of(story + ["130 hall BEAT"]), with_one_car) == ["lost"]
}

// ## A gap that may hide an open car

test "a wait is set aside if a lost record hid a held car, though that closes only afterwards" {
  losses = each<List<Text>>(
    ["-200 b OPEN 3 up", "-150 b BEAT LOST"],
    ["-200 b OPEN 3 up LOST"],
    ["-200 b OPEN 3 up LOST", "-100 b CANCEL 3 down"],
    ["-200 b OPEN 3 up", "-150 b BEAT LOST", "-100 b PRESS 3 down LOST"],
  )
  (before, after) = before_and_after_arrival(wait_beside(losses + ["150 b CLOSE 3 10"]))
  expect before == [set_aside]
  expect after[..2] == [wait_until_100, "car b was held open at floor 3 for 1:40"]
}

test "a wait is set aside if a lost record hid the car that the caller walked into" {
  expect before_and_after_arrival(wait_beside([
    "-200 b OPEN 12 down",
    "-150 b BEAT LOST",
    "-40 a OPEN 12 down",
    "-35 a CLOSE 12 10",
    "10 b CLOSE 12 20",
  ])) == ([set_aside], ["0:00 from 07:00:00, pressed once, answered by car b"])
}

test "a call isn't said to have no answer if a lost record hid the car that the caller walked into" {
  expect longest_after([
    "-200 b OPEN 12 down",
    "-150 b BEAT LOST",
    "-40 a OPEN 12 down",
    "-35 a CLOSE 12 10",
    "0 hall PRESS 12 down",
    "10 b CLOSE 12 20",
  ]) == [set_aside]
}

test "a gap lasts no longer if the car's next move isn't a closing, or hasn't arrived" {
  car_b = each<List<Text>>(
    ["-190 b CLOSE 3 10", "-150 b BEAT LOST", "150 b PASS 4 up 10"],
    ["-190 b CLOSE 3 10 LOST", "150 b PASS 4 up 10"],
    ["-150 b BEAT LOST"],
    ["-150 b BEAT LOST", "140 b OUT", "145 b CLOSE 3 10"],
    ["-150 b BEAT LOST", "140 b OPEN 3 idle", "150 b CLOSE 3 10"],
  )
  expect before_and_after_arrival(wait_beside(["-200 b OPEN 3 up"] + car_b)).0 == [wait_until_100]
}

test "a gap that lasts until a closing matters in the 30 seconds before a wait, like any other" {
  (closes_at, outcome) = each((-31, wait_until_100), (-30, set_aside))
  story = wait_beside(["-200 b OPEN 3 up", "-150 b BEAT LOST", "{closes_at} b CLOSE 3 10"])
  expect before_and_after_arrival(story).0 == [outcome]
}

test "GAPS doesn't lengthen a gap that lasts until a closing" {
  state = state_of(wait_beside(["-200 b OPEN 3 up", "-150 b BEAT LOST", "150 b CLOSE 3 10"]))
  expect report_on(state, "GAPS", ["b"]).lines()[1].trim()
    == "1:00 from 2020-01-06 06:57:00, between records 10 and 12"
}
