// What the committee reads about cars that are out of service.
import ./drawn { quiet_story }
import ./hindsight
import ./landings { CanceledCall }
import ./state { State }
import ./stories {
  among_beats, ask, deliver, left_once, longest_after, no_cause, records_of, replay_log, report_on,
  set_aside, state_of, wait_beside, wait_until_100, with_two_cars,
}

test "a wait is counted while a car is silent, just if that has said that it's out of service" {
  story = wait_beside(["-100 b OUT"])
  expect ask(state_of(story), "LONGEST")[0] == wait_until_100
  expect ask(state_of(story.filter(line => line != "-100 b OUT")), "LONGEST") == [set_aside]
}

test "a call has no answer, and isn't set aside, while a car is out of service and silent" {
  expect ask(state_of(among_beats(["-100 b OUT", "0 hall PRESS 12 down"])), "LONGEST")
    == ["no answer yet from 07:00:00, pressed once", "car b was out of service for 5:00"]
}

test "a restart after an OUT is a gap only while its first record is missing" {
  whole = state_of(wait_beside(["-100 b OUT", "60 b BEAT FIRST"]))
  expect ask(whole, "LONGEST")[0] == wait_until_100
  expect ask(whole, "GAPS").all(line => line.ends_with(", 0 gaps"))

  var state = state_of(wait_beside(["-100 b OUT", "60 b BEAT FIRST LOST"]))
  expect ask(state, "LONGEST") == [set_aside]
  expect ask(state, "GAPS")[3..] == ["3:10 from 2020-01-06 06:58:20, between records 12 and 2"]

  deliver(edit state, wait_beside(["-100 b OUT", "60 b BEAT FIRST"]))
  command = each("LONGEST", "GAPS", "FLOORS")
  expect ask(state, command) == ask(whole, command)
}

test "a restart after an OUT doesn't last until a closing, but a skipped number does" {
  (back, outcome) = each(("-100 b BEAT FIRST", wait_until_100), ("-100 b BEAT LOST", set_aside))
  story = wait_beside(["-210 b OPEN 3 up", "-200 b OUT", back, "150 b CLOSE 3 10"])
  expect ask(state_of(story), "LONGEST")[0] == outcome
}

// ## An outage as a cause

test "a wait has the part of an outage that it overlaps as a cause" {
  state = state_of(wait_beside(["-100 b OUT"]))
  expect ask(state, "LONGEST") == [wait_until_100, "car b was out of service for 1:40"]
  expect ask(state, "FLOORS")[2].starts_with("12 1 1:40 1:40 1:40 1:40 0% 0% 0% 0% 100% 0 0 ")
  expect ask(state, "HOURS")[2].starts_with("07h 1 1:40 1:40 1:40 1:40 0% 0% 0% 0% 100% 0 0 ")
  expect ask(state_of(wait_beside(["-100 b OUT", "60 b BEAT FIRST"])), "LONGEST")
    == [wait_until_100, "car b was out of service for 1:00"]
}

test "an outage that takes up none of a wait's time isn't its cause" {
  car_b = each<List<Text>>(["-100 b OUT", "0 b BEAT"], ["100 b OUT"], ["50 b OUT", "50 b BEAT"])
  expect ask(state_of(wait_beside(car_b)), "LONGEST") == [wait_until_100, no_cause]
}

fn parked_open() -> State {
  repeats = [40, 70, 100, 130, 160, 190].map(seconds => "{seconds} b OUT")
  state_of(wait_beside(["-10 b OPEN 3 up", "200 b CLOSE 3 10"] + repeats))
}

test "a car that's parked open is a held door only until it goes out of service" {
  expect ask(parked_open(), "LONGEST") == [
    wait_until_100,
    "car b was out of service for 1:00",
    "car b was held open at floor 3 for 0:30",
  ]
}

const out_twice: List<Text> = [
  "0 hall PRESS 12 down",
  "10 b OUT",
  "30 b BEAT",
  "40 a OPEN 12 down",
  "45 b OUT",
  "50 a CLOSE 12 90",
  "70 b BEAT",
  "200 a OPEN 12 down",
  "210 a CLOSE 12 10",
]

test "a car's outages add up until the answer, even while the caller is being left behind" {
  expect longest_after(out_twice + ["60 hall PRESS 12 down"]) == [
    "3:20 from 07:00:00, pressed twice, answered by car a",
    "car b was out of service for 0:45",
    left_once,
  ]
  expect longest_after(out_twice)
    == ["0:40 from 07:00:00, pressed once, answered by car a", "car b was out of service for 0:20"]
}

test "each car that was out of service has a line, in order of name" {
  expect ask(state_of(wait_beside(["-100 b OUT", "20 a OUT"])), "LONGEST")
    == [wait_until_100, "car a was out of service for 1:20", "car b was out of service for 1:40"]
}

// ## A car that goes out of service as it stands open for the caller

const out_while_open: List<Text> = [
  "0 hall PRESS 12 down",
  "40 a OPEN 12 down",
  "42 hall PRESS 12 down",
  "46 a OUT",
]

const pressing_again: List<Text> = [
  "60 hall PRESS 12 down",
  "100 b OPEN 12 down",
  "110 b CLOSE 12 10",
]

const walking_in: List<Text> = ["100 b OPEN 12 down", "102 hall PRESS 12 down", "110 b CLOSE 12 10"]

test "whoever pressed at a car that goes out of service got in, if nothing follows" {
  expect longest_after(out_while_open) == ["0:40 from 07:00:00, pressed twice, answered by car a"]
}

test "whoever pressed at a car that goes out of service waits from then, if they press again" {
  expect longest_after(out_while_open + pressing_again) == [
    "0:58 from 07:00:42, pressed twice, answered by car b",
    "car a was out of service for 0:54",
    "0:40 from 07:00:00, pressed once, answered by car a",
  ]
}

test "someone who walks into another car after one has gone out of service has no cause" {
  expect longest_after(out_while_open + walking_in) == [
    "0:40 from 07:00:00, pressed twice, answered by car a",
    "0:00 from 07:01:42, pressed once, answered by car b",
  ]
}

// ## service=full and service=short

// The first word of each call's entry in LONGEST, with full service and then with short.
fn by_service(events: [Text]) -> List<Text> {
  state = state_of(among_beats(events))
  ["full", "short"].map(service => {
    entries = ask(state, "LONGEST service={service}")
      .filter(line => line.contains(":") and not line.starts_with("car "))
    entries.map(line => line.cut(' ').0).join(" ")
  })
}

test "each report on calls can be narrowed to full or short service" {
  (state, name) =
    (state_of(wait_beside(["-100 b OUT"])), each("FLOORS", "HOURS", "GRID", "LONGEST"))
  expect ask(state, "{name} service=full") == ["No calls."]
  expect ask(state, "{name} service=short") == ask(state, name)
}

test "service is short if a car was out at the first press, or went out before the answer" {
  (car_b, is_short) = each<(List<Text>, Bool)>(
    (["-100 b OUT", "1 b BEAT"], true),
    (["-100 b OUT", "0 b BEAT"], false),
    (["0 b OUT", "1 b BEAT"], true),
    (["50 b OUT", "50 b BEAT"], true),
    (["99 b OUT"], true),
    (["100 b OUT"], false),
  )
  wait: List<Text> = ["0 hall PRESS 12 down", "100 a OPEN 12 down", "110 a CLOSE 12 90"]
  expect by_service(wait + car_b) == if is_short { ["", "1:40"] } else { ["1:40", ""] }
}

test "a car that goes out as it stands open makes service short only for the waits after it" {
  expect by_service(out_while_open) == ["0:40", ""]
  expect by_service(out_while_open[1..]) == ["0:00", ""]
  expect by_service(out_while_open + pressing_again) == ["0:40", "0:58"]
  expect by_service(out_while_open + walking_in) == ["0:40", "0:00"]
}

test "a canceled call had short service just if a car was out by its first CANCEL" {
  (out_at, outcome) = each<(Int, List<Text>)>((19, ["", "Calls"]), (21, ["Calls", ""]))
  out = "{out_at} b OUT"
  events: List<Text> = [
    "0 hall PRESS 12 down",
    "20 hall CANCEL 12 down",
    "25 a CANCEL 12 down",
    out,
  ]
  expect by_service(events) == outcome
  expect by_service(events + ["50 a OPEN 12 down"]) == ["", "0:50"]
}

test "in drawn stories, a canceled call had short service just if a car was out before its CANCEL" (
  seed: u64,
) {
  log = records_of(quiet_story(seed, is_troubled: true))
  outages = hindsight.outages_in(log)
  for CanceledCall { call, watched_until, .. } in replay_log(log).canceled {
    is_over_at_once = watched_until <= call.pressed_at + 3s
    canceled_at = if is_over_at_once { watched_until } else { watched_until - 30s }
    expect (call.service() is :short) == hindsight.is_short(call.pressed_at, canceled_at, outages)
  }
}

test "a call that's set aside or has no answer is in one kind of service too" {
  expect by_service(["0 hall PRESS 12 down", "50 b OUT"]) == ["", "no"]
  expect by_service(["0 hall PRESS 12 down", "30 a BEAT LOST", "50 b OUT"]) == ["", "Waits"]
}

// ## OUTAGES

test "an outage lasts from the first OUT until the car is back, or else to the newest record" {
  back = state_of(wait_beside(["-100 b OUT", "60 b BEAT FIRST"]))
  expect report_on(back, "OUTAGES") == "2:40  car b, from 2020-01-06 06:58:20\n"
  expect ask(parked_open(), "OUTAGES") == ["2:40 car b, from 2020-01-06 07:00:40"]
  expect ask(state_of(wait_beside(["-100 b OUT"])), "OUTAGES")
    == ["8:10 car b, from 2020-01-06 06:58:20, still out"]
  expect ask(each(State.new(), state_of(wait_beside([]))), "OUTAGES") == ["No outages."]
}

test "outages are listed longest first, and the earlier of two equal ones first" {
  expect ask(state_of(among_beats(out_twice)), "OUTAGES")
    == ["0:25 car b, from 2020-01-06 07:00:45", "0:20 car b, from 2020-01-06 07:00:10"]

  equal = state_of(["0 b OUT", "5 a OUT", "9 b BEAT", "14 a BEAT", "20 a OUT", "21 a BEAT"])
  expect ask(equal, "OUTAGES top=2")
    == ["0:09 car b, from 2020-01-06 07:00:00", "0:09 car a, from 2020-01-06 07:00:05"]
}

test "outages that are as long and as early are listed by name, whichever arrived first" {
  state = state_of(["100 b OUT", "160 b BEAT", "100 a OUT", "160 a BEAT"])
  lines: List<Text> = [
    "1:00 car a, from 2020-01-06 07:01:40",
    "1:00 car b, from 2020-01-06 07:01:40",
  ]
  expect ask(state, "OUTAGES") == lines
  expect ask(state, "OUTAGES top=1") == lines[..1]
}

// Midnight is at second 61,200.
test "the days choose whole outages, however much has been settled" {
  var state = state_of([
    "61100 a OUT",
    "61140 b OUT",
    "61200 a BEAT",
    "61260 b BEAT",
    "61300 a OUT",
    "147600 hall BEAT",
  ])
  (first, across, last): (Text, Text, Text) = (
    "1:40 car a, from 2020-01-06 23:58:20",
    "2:00 car b, from 2020-01-06 23:59:00",
    "1438:20 car a, from 2020-01-07 00:01:40, still out",
  )
  for _ in 0..=6 {
    expect ask(state, "OUTAGES") == [last, across, first]
    expect ask(state, "OUTAGES to=2020-01-06") == [across, first]
    expect ask(state, "OUTAGES from=2020-01-07 to=2020-01-07") == [last, across]
    expect ask(state, "OUTAGES from=2020-01-08") == [last]
    expect ask(state, "OUTAGES to=2020-01-05") == ["No outages."]
    expect ask(state, "OUTAGES from=2020-01-09") == ["No outages."]
    state.settle(with_two_cars, max_recent: 0, at_once: 1)
  }
}

test "a wait during an outage reads the same after four more days of the others' beats" {
  story = among_beats(
    ["-100 b OUT", "0 hall PRESS 12 down", "100 a OPEN 12 down", "110 a CLOSE 12 10"],
    quiet_for: 4 * 86_400,
  )
  var state = state_of(story)
  state.settle(with_two_cars)
  expect ask(state, "LONGEST") == [wait_until_100, "car b was out of service for 1:40"]
  expect ask(state, "OUTAGES") == ["5763:10 car b, from 2020-01-06 06:58:20, still out"]
}
