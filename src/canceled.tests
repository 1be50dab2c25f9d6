// What the committee reads about calls that the elevator canceled, or that were taken back.
import random
import ./queries
import ./records { Record }
import ./stories {
  among_beats, ask, full_car, left_once, longest_after, no_cause, records_of, seconds_of, set_aside,
  state_of, with_two_cars,
}

const one_canceled = "Calls canceled: 1"

const dropped: List<Text> = ["0 hall PRESS 12 down", "20 hall CANCEL 12 down"]

const neighbor: List<Text> = [
  "3000 hall PRESS 12 down",
  "3020 a OPEN 12 down",
  "3030 a CLOSE 12 10",
]

const car_at_100: List<Text> = ["100 a OPEN 12 down", "110 a CLOSE 12 10"]

test "a canceled call is counted apart and moves no average, however much has been settled" {
  var state = state_of(among_beats(dropped + neighbor))
  for _ in 0..20 {
    expect ask(state, "FLOORS")[2].starts_with("12 1 0:20 0:20 0:20 0:20 0% 0% 0% 0% 0% 0 0 1 0 ")
    expect ask(state, "HOURS")[4].starts_with("all 1 0:20 0:20 0:20 0:20 0% 0% 0% 0% 0% 0 0 1 0 ")
    expect ask(state, "GRID")[1..] == [
      "12 *0:20",
      "* leaves out waits that overlap missing records, or calls with no answer, or canceled calls",
    ]
    expect ask(state, "LONGEST")
      == ["0:20 from 07:50:00, pressed once, answered by car a", no_cause, one_canceled]
    expect ask(state, "LONGEST floors=11") == ["No calls."]
    expect ask(state, "LONGEST from=2020-01-07") == ["No calls."]
    state.settle(with_two_cars, max_recent: 0, at_once: 20)
  }
}

test "a canceled call counts under missing records for a gap, until its 30 seconds are over" {
  state = state_of(among_beats(dropped + neighbor + ["30 a BEAT LOST"]))
  expect ask(state, "FLOORS")[2].starts_with("12 1 0:20 0:20 0:20 0:20 0% 0% 0% 0% 0% 1 0 0 0 ")
  expect ask(state, "LONGEST").last() == set_aside

  (gap_at, outcome) = each((50, set_aside), (51, one_canceled))
  expect longest_after(dropped + ["{gap_at} b BEAT", "{gap_at} b PASS 3 up 0 LOST"]) == [outcome]
}

test "a press within 30 seconds of a CANCEL carries on the wait, and a later one begins another" {
  lit = each("", " lit")
  expect longest_after(dropped + car_at_100 + ["50 hall PRESS 12 down{lit}"])
    == ["1:40 from 07:00:00, pressed twice, answered by car a"]
  expect longest_after(dropped + car_at_100 + ["51 hall PRESS 12 down{lit}"])
    == ["0:49 from 07:00:51, pressed once, answered by car a", one_canceled]
}

test "a car that opens to go that way within 30 seconds of a CANCEL answers the call" {
  expect longest_after(dropped + ["50 a OPEN 12 down", "60 a CLOSE 12 10"])
    == ["0:50 from 07:00:00, pressed once, answered by car a"]
  other = each("51 a OPEN 12 down", "50 a OPEN 12 up", "50 a OPEN 12 idle")
  expect longest_after(dropped + [other, "60 a CLOSE 12 10"]) == [one_canceled]
}

test "a call has no answer for the 30 seconds after its CANCEL, and a second adds no time" {
  twice = dropped + ["40 b CANCEL 12 down"]
  expect longest_after(twice + ["50 a BEAT"], quiet_for: 0)
    == ["no answer yet from 07:00:00, pressed once"]
  expect longest_after(twice + ["51 a BEAT", "51 b BEAT", "51 hall BEAT"], quiet_for: 0)
    == [one_canceled]
}

test "a call that's pressed again can be canceled again, with 30 seconds of its own" {
  again = dropped + ["30 hall PRESS 12 down", "40 hall CANCEL 12 down"]
  expect longest_after(again) == [one_canceled]
  expect longest_after(again + car_at_100 + ["70 hall PRESS 12 down"])
    == ["1:40 from 07:00:00, pressed 3 times, answered by car a"]
}

test "after a full car, a CANCEL matters only once the caller has pressed again" {
  later: List<Text> = ["70 hall PRESS 12 down", "200 a OPEN 12 down", "210 a CLOSE 12 10"]
  expect longest_after(full_car + ["55 hall CANCEL 12 down"] + later)
    == ["3:20 from 07:00:00, pressed twice, answered by car a", left_once]
  expect longest_after(full_car + ["60 hall PRESS 12 down", "90 hall CANCEL 12 down"])
    == [one_canceled]
}

test "a CANCEL changes nothing with no call, at an open car, or for someone who got in" {
  turn: List<Text> = ["0 a OPEN 12 down", "2 hall PRESS 12 down", "5 a OPEN 12 idle"]
  (cancel, events) = each<(Str, List<Text>)>(
    ("-5 hall CANCEL 12 down", ["0 hall PRESS 12 down"]),
    ("20 hall CANCEL 12 up", ["0 hall PRESS 12 down"]),
    ("20 hall CANCEL 12 down", ["0 b OPEN 12 down", "2 hall PRESS 12 down", "25 b CLOSE 12 90"]),
    ("20 hall CANCEL 12 down", turn),
    ("40 hall CANCEL 12 down", turn),
    ("20 hall CANCEL 12 down", turn + ["70 hall PRESS 12 down lit"]),
  )
  expect longest_after(events + car_at_100 + [cancel]) == longest_after(events + car_at_100)
}

test "a car that's out of service or switched off with its doors open doesn't keep a call alive" {
  expect longest_after(["-100 b OPEN 12 down", "-90 b OUT"] + dropped) == [one_canceled]

  story = among_beats(["-295 b OPEN 12 down"] + dropped)
  silent = story.filter(line => not line.ends_with("b BEAT") or seconds_of(line) < -295)
  expect ask(state_of(silent + ["400 b BEAT"]), "LONGEST") == [one_canceled]
}

test "a car's own CANCEL neither ends its outage nor makes its silence a gap" {
  story = among_beats(["0 hall PRESS 12 down", "10 b OUT"])
  state = state_of(story + ["20 b CANCEL 12 down"])
  expect ask(state, "LONGEST") == [one_canceled]
  expect ask(state, "OUTAGES") == ["4:50 car b, from 2020-01-06 07:00:10, still out"]
}

test "a CANCEL comes after a lit press that has its time, and before one that lights the button" {
  (lit, outcome) = each((" lit", one_canceled), ("", "no answer yet from 07:00:00, pressed twice"))
  (canceler, presser) = each(("a", "hall"), ("hall", "a"))
  expect longest_after([
    "0 hall PRESS 12 down",
    "20 {canceler} CANCEL 12 down",
    "20 {presser} PRESS 12 down{lit}",
  ]) == [outcome]
}

// ## A CANCEL that finds no call

const car_at_150: List<Text> = ["150 a OPEN 12 down", "160 a CLOSE 12 10"]

test "a first press within 30 seconds of a CANCEL that found no call is watched as a lit one is" {
  stray: List<Text> = ["100 hall CANCEL 12 down"] + car_at_150
  after_loss: List<Text> = ["10 hall PRESS 12 down LOST"] + stray
  expect longest_after(after_loss + ["130 hall PRESS 12 down"]) == [set_aside]
  expect longest_after(after_loss + ["131 hall PRESS 12 down"])
    == ["0:19 from 07:02:11, pressed once, answered by car a"]

  // A gap doesn't matter if a car has emptied the landing since.
  earlier = each<List<Text>>([], ["-360 a BEAT LOST"])
  expect longest_after(earlier + stray + ["130 hall PRESS 12 down"])
    == ["0:20 from 07:02:10, pressed once, answered by car a"]
}

test "a CANCEL finds no call once the last is canceled, or its caller got into a car that turned" {
  turn: List<Text> = ["30 a OPEN 12 down", "32 hall PRESS 12 down", "35 a OPEN 12 idle"]
  (before, cancel_at, other) = each<(List<Text>, Int, Text)>(
    (dropped, 70, one_canceled),
    (turn + ["36 a CLOSE 12 0"], 70, set_aside),
    (turn + ["36 a CLOSE 12 0"], 60, set_aside),
  )
  events = before + car_at_150 + ["-120 b BEAT LOST", "90 hall PRESS 12 down"]
  expect longest_after(events) == ["1:00 from 07:01:30, pressed once, answered by car a", other]
  expect longest_after(events + ["{cancel_at} hall CANCEL 12 down"])
    .all(line => not line.contains("answered"))
}

test "a CANCEL that found a call, or was for another button, doesn't make an older gap matter" {
  events = car_at_150 + ["-120 b BEAT LOST", "130 hall PRESS 12 down"]
  cancel = each("110 hall CANCEL 12 up", "110 hall CANCEL 11 down", "140 hall CANCEL 12 down")
  own_wait = "0:20 from 07:02:10, pressed once, answered by car a"
  expect longest_after(events + [cancel]) == [own_wait]

  twice: List<Text> = ["60 hall PRESS 12 down", "80 hall CANCEL 12 down", "105 b CANCEL 12 down"]
  expect longest_after(events + twice) == [own_wait, one_canceled]
}

// ## Calls that are taken back

const slip: List<Text> = ["0 hall PRESS 12 down", "2 hall CANCEL 12 down"]
const pressed_at_30: List<Text> = ["30 hall PRESS 12 down", "50 a OPEN 12 down", "60 a CLOSE 12 10"]
const one_taken_back = "Calls taken back: 1"
const wait_from_30 = "0:20 from 07:00:30, pressed once, answered by car a"

test "a call that's taken back has its own count and no star, however much has been settled" {
  var state = state_of(among_beats(slip))
  for _ in 0..10 {
    expect ask(state, "FLOORS")[2] == "12 0 - - - - - - - - - 0 0 0 1"
    expect ask(state, "HOURS")[2..]
      == ["07h 0 - - - - - - - - - 0 0 0 1", "", "all 0 - - - - - - - - - 0 0 0 1"]
    expect ask(state, "GRID")[1..]
      == ["12 -", "* leaves out waits that overlap missing records, or calls with no answer"]
    expect ask(state, "LONGEST") == [one_taken_back]
    state.settle(with_two_cars, max_recent: 0, at_once: 10)
  }
}

test "a press after a call is taken back begins a new wait, however soon it comes" {
  state = state_of(among_beats(slip + pressed_at_30))
  expect ask(state, "LONGEST") == [wait_from_30, no_cause, one_taken_back]
  expect ask(state, "FLOORS")[2].starts_with("12 1 0:20 0:20 0:20 0:20 0% 0% 0% 0% 0% 0 0 0 1 ")
  expect ask(state, "GRID")[1] == "12 0:20"

  expect longest_after(slip + ["2 hall PRESS 12 down{each("", " lit")}"] + car_at_100)
    == ["1:38 from 07:00:02, pressed once, answered by car a", one_taken_back]
}

test "a CANCEL takes a call back for 3 seconds, and not a millisecond longer" {
  (delay, outcome) = each<(Duration, List<Text>)>(
    (0ms, [wait_from_30, no_cause, one_taken_back]),
    (1ms, ["0:50 from 07:00:00, pressed twice, answered by car a", no_cause]),
  )
  story = among_beats(["0 hall PRESS 12 down", "3 hall CANCEL 12 down"] + pressed_at_30)
  var state = state_of([])
  for record in records_of(story) {
    at = if record.event is :cancel(_, _) { record.at + delay } else { record.at }
    expect state.add(Record { ..record, at }, with_two_cars, at) == :saved
  }

  expect ask(state, "LONGEST") == outcome
}

test "a press just after a CANCEL at the last moment for taking a call back is a new call" {
  expect longest_after([
    "0 hall PRESS 12 down",
    "3 hall CANCEL 12 down",
    "10 hall PRESS 12 down",
    "40 a OPEN 12 down",
    "50 a CLOSE 12 10",
  ]) == ["0:30 from 07:00:10, pressed once, answered by car a", one_taken_back]
}

test "a call is taken back at once, and no car answers it" {
  expect longest_after(slip + ["10 a OPEN 12 down", "20 a CLOSE 12 10"]) == [one_taken_back]
  expect longest_after(slip, quiet_for: 0) == [set_aside]
  expect longest_after(slip + ["3 a BEAT", "3 b BEAT", "3 hall BEAT"], quiet_for: 0)
    == [one_taken_back]
}

test "a call is taken back or canceled, but never both" {
  expect longest_after(slip + ["{each(2, 3, 20)} hall CANCEL 12 down"]) == [one_taken_back]

  state = state_of(among_beats(slip + ["100 hall PRESS 12 down", "120 hall CANCEL 12 down"]))
  expect ask(state, "LONGEST") == [one_canceled, one_taken_back]
  expect ask(state, "GRID")[1] == "12 *-"
}

test "a CANCEL at an open car takes nothing back" {
  leaving = each("50 a CLOSE 12 10", "43 a OPEN 12 idle")
  expect longest_after([
    "40 a OPEN 12 down",
    "42 hall PRESS 12 down",
    leaving,
    "43 hall CANCEL 12 down",
  ]) == ["0:00 from 07:00:42, pressed once, answered by car a"]
}

test "a CANCEL at an open car that leaves full ends no call, though HELP doesn't mention that" {
  expect longest_after([
    "40 a OPEN 12 down",
    "42 hall PRESS 12 down",
    "43 hall CANCEL 12 down",
    "50 a CLOSE 12 90",
    "200 b OPEN 12 down",
    "210 b CLOSE 12 10",
  ]) == ["2:38 from 07:00:42, pressed once, answered by car b", left_once]
}

test "a call that's taken back is watched for gaps as a canceled one is, but only until its CANCEL" {
  (gap, outcome) = each<(List<Text>, Text)>(
    (["0 a BEAT LOST"], set_aside),
    (["60 a BEAT LOST"], one_taken_back),
    (["2 b BEAT", "2 b PASS 3 up 0 LOST"], set_aside),
    (["3 b BEAT", "3 b PASS 3 up 0 LOST"], one_taken_back),
    (["-60 a BEAT LOST"], set_aside),
    (["-90 a BEAT LOST"], one_taken_back),
  )
  expect longest_after(slip + gap) == [outcome]
  expect longest_after(["-90 a BEAT LOST", "0 hall PRESS 12 down lit", slip[1]]) == [set_aside]
}

test "a call that's taken back had short service just if a car was out by its CANCEL" {
  (out_at, service, other) =
    each((-100, "short", "full"), (1, "short", "full"), (3, "full", "short"))
  state = state_of(among_beats(slip + ["{out_at} b OUT"]))
  expect ask(state, "FLOORS service={service}")[2] == "12 0 - - - - - - - - - 0 0 0 1"
  expect ask(state, "FLOORS service={other}") == ["No calls."]
}

// ## A CANCEL just after an extra press

const pressed_again: List<Text> = ["0 hall PRESS 12 down", "60 hall PRESS 12 down lit"]

test "a CANCEL within 3 seconds of an extra press cancels the call, if nothing follows" {
  before = each(pressed_again, full_car + ["60 hall PRESS 12 down"])
  expect longest_after(before + ["63 hall CANCEL 12 down", "70 b CANCEL 12 down"]) == [one_canceled]
  expect longest_after(before + ["64 hall CANCEL 12 down"]) == [one_canceled]
  expect longest_after(before + ["63 hall CANCEL 12 down", "94 hall PRESS 12 down"] + car_at_100)
    == ["0:06 from 07:01:34, pressed once, answered by car a", one_canceled]
}

test "a long wait that's dropped just after an extra press is canceled, and gets its star" {
  events: List<Text> = [
    "0 hall PRESS 12 down",
    "600 hall PRESS 12 down lit",
    "602 hall CANCEL 12 down",
  ]
  state = state_of(among_beats(events))
  expect ask(state, "LONGEST") == [one_canceled]
  expect ask(state, "GRID")[1] == "12 *-"

  noticed: List<Text> = ["605 hall PRESS 12 down", "700 a OPEN 12 down", "710 a CLOSE 12 10"]
  expect longest_after(events + noticed)
    == ["11:40 from 07:00:00, pressed 3 times, answered by car a"]
}

test "a press and a CANCEL just after a full car cancel the wait that it left behind" {
  expect longest_after([
    "0 hall PRESS 12 down",
    "600 a OPEN 12 down",
    "610 a CLOSE 12 90",
    "620 hall PRESS 12 down",
    "621 hall CANCEL 12 down",
  ]) == [one_canceled]
}

test "the 3 seconds for taking a call back run from its first press" {
  (cancel_at, outcome) = each((3, one_taken_back), (4, one_canceled))
  cancel = "{cancel_at} hall CANCEL 12 down"
  expect longest_after(["0 hall PRESS 12 down", "2 hall PRESS 12 down", cancel]) == [outcome]
}

test "pressing again doesn't restart a wait, even if that puts the button out" {
  put_out: List<Text> = ["62 hall CANCEL 12 down"]
  noticed = put_out + ["{each(63, 92)} hall PRESS 12 down"] + car_at_100
  whole = "1:40 from 07:00:00, pressed 3 times, answered by car a"
  expect longest_after(pressed_again + noticed) == [whole]
  expect longest_after(full_car + ["60 hall PRESS 12 down"] + noticed) == [whole, left_once]

  second_full_car: List<Text> = ["70 b OPEN 12 down", "80 b CLOSE 12 90", "95 hall PRESS 12 down"]
  expect longest_after(pressed_again + put_out + second_full_car + car_at_100) == [whole, left_once]
}

test "a CANCEL just after an extra press keeps its 30 seconds, and no more" {
  events = pressed_again + ["62 hall CANCEL 12 down"] + car_at_100
  expect longest_after(events + ["92 hall PRESS 12 down"])
    == ["1:40 from 07:00:00, pressed 3 times, answered by car a"]
  expect longest_after(events + ["93 hall PRESS 12 down"])
    == ["0:07 from 07:01:33, pressed once, answered by car a", one_canceled]
}

test "two presses that are both within 3 seconds of the CANCEL are one slip" {
  expect longest_after(slip + ["1 hall PRESS 12 down lit"] + pressed_at_30)
    == [wait_from_30, one_taken_back]
}

test "a call that's canceled just after an extra press is watched while a press could carry it on" {
  (gap_at, outcome) = each((92, set_aside), (93, one_canceled))
  gap: List<Text> = ["{gap_at} b BEAT", "{gap_at} b PASS 3 up 0 LOST"]
  expect longest_after(pressed_again + ["62 hall CANCEL 12 down"] + gap) == [outcome]
}

test "a press at a car that has gone silent may be an extra one, so a CANCEL doesn't end it at once" {
  story = among_beats([
    "0 hall PRESS 12 down",
    "40 b OPEN 12 down",
    "400 hall PRESS 12 down",
    "402 hall CANCEL 12 down",
    "410 hall PRESS 12 down",
    "415 b CLOSE 12 90",
    "500 a OPEN 12 down",
  ])
  silent = story.filter(line => not (line.ends_with("b BEAT") and 40 < seconds_of(line) < 415))
  expect ask(state_of(silent), "LONGEST")
    == ["8:20 from 07:00:00, pressed 3 times, answered by car a", left_once]
}

test "a slip at a car that has gone silent is taken back, unless that car then leaves full" {
  (closing, outcome) = each<(Str, List<Text>)>(
    ("415 b CLOSE 12 90", [one_canceled]),
    (
      "440 b CLOSE 12 90",
      ["0:40 from 07:00:00, pressed once, answered by car b", no_cause, one_taken_back],
    ),
  )
  story = among_beats([
    "0 hall PRESS 12 down",
    "40 b OPEN 12 down",
    "400 hall PRESS 12 down",
    "402 hall CANCEL 12 down",
    closing,
  ])
  silent = story.filter(line => not (line.ends_with("b BEAT") and 40 < seconds_of(line) < 440))
  expect ask(state_of(silent), "LONGEST") == outcome
}

test "a lost record can't cut a wait short by making an extra press look like a slip" {
  before = each<List<Text>>(
    ["-200 hall PRESS 12 down LOST", "0 hall PRESS 12 down lit"],
    ["-25 hall PRESS 12 down LOST", "-20 hall CANCEL 12 down LOST", "0 hall PRESS 12 down"],
  )
  events = before + ["2 hall CANCEL 12 down"] + car_at_100
  expect longest_after(events + ["32 hall PRESS 12 down"])
    == ["Waits left out, as they overlap missing records: 2"]

  // Any wait would have been over by a later press, or once a car had taken its caller.
  expect longest_after(events + ["33 hall PRESS 12 down"])
    == ["1:07 from 07:00:33, pressed once, answered by car a", set_aside]
  expect longest_after(events + ["10 a OPEN 12 down", "20 a CLOSE 12 10", "32 hall PRESS 12 down"])
    == ["1:08 from 07:00:32, pressed once, answered by car a", set_aside]
}

test "a gap that doesn't set a slip aside doesn't set aside the wait that follows it" {
  expect longest_after(["-90 a BEAT LOST"] + slip + pressed_at_30) == [wait_from_30, one_taken_back]
}

// ## What HELP says

// The rule as the committee reads it, so that neither HELP nor the reports can change alone.
data HelpRule { take_back_seconds: Int, is_from_first_press: Bool, follow_up_seconds: Int }

// The number that follows these words in HELP, and the rest of its line.
fn number_in_help(words: Str) -> (Int, Text) {
  rest = queries.help.lines().filter_map(line => line.strip_prefix(words)).first()
    else panic("HELP has no line that begins with these words")
  (number, remainder) = rest.cut(' ')
  (number.to_int() else panic("a number follows them"), remainder else "")
}

fn rule_in_help() -> HelpRule {
  (take_back_seconds, rest) = number_in_help("A CANCEL within ")
  HelpRule {
    take_back_seconds,
    is_from_first_press: rest.starts_with("seconds of a call's first press"),
    follow_up_seconds: number_in_help(
      "A call is canceled if no press or car follows its CANCEL in "
    ).0,
  }
}

// A press at second 0, and up to two extra ones, each of which may follow a full car.
fn presses_of_one_call(edit rng: random.Rng) -> List<Text> {
  var events: List<Text> = ["0 hall PRESS 12 down"], now = 0
  for _ in 0..rng.below(3) {
    if rng.below(3) == 0 {
      now += 11 + rng.below(100)
      events += ["{now - 10} a OPEN 12 down", "{now} a CLOSE 12 90"]
      now += 1 + rng.below(30)
    } else {
      now += 1 + rng.below([2, 600][rng.below(2)])
    }

    events.push("{now} hall PRESS 12 down{["", " lit"][rng.below(2)]}")
  }

  events
}

test "a waiting call is taken back, is canceled or goes on just as HELP says" (seed: u64) {
  var rng = random.new(seed), events = presses_of_one_call(edit rng)
  last_press_at = seconds_of(events[events.size - 1])
  cancel_at = last_press_at + 1 + rng.below([5, 5, 60][rng.below(3)])
  pause = [1 + rng.below(90), 30, 31][rng.below(3)]
  next_at = cancel_at + pause

  // The next to come is a car, or else a press that a car answers 10 seconds later.
  is_pressed_next = each(false, true)
  opens_at = if is_pressed_next { next_at + 10 } else { next_at }
  events.push("{cancel_at} hall CANCEL 12 down")
  if is_pressed_next { events.push("{next_at} hall PRESS 12 down") }
  events += ["{opens_at} b OPEN 12 down", "{opens_at + 10} b CLOSE 12 10"]

  rule = rule_in_help()
  counted_from = if rule.is_from_first_press { 0 } else { last_press_at }
  is_taken_back = cancel_at - counted_from <= rule.take_back_seconds
  is_canceled = not is_taken_back and pause > rule.follow_up_seconds
  state = state_of(among_beats(events))
  longest = ask(state, "LONGEST")
  expect (longest.has(one_taken_back), longest.has(one_canceled)) == (is_taken_back, is_canceled)

  // Neither is in an average, so that has only the next press's wait, if there is one.
  waits_and_mean: Text = if not is_taken_back and not is_canceled {
    "1 {opens_at / 60}:{(opens_at % 60).zero_pad(2)}"
  } else if is_pressed_next {
    "1 0:10"
  } else {
    "0 -"
  }

  expect ask(state, "FLOORS")[2].starts_with("12 {waits_and_mean} ")
}
