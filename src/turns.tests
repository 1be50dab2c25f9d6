// A car turns if it changes its direction, goes idle or goes out of service with its doors open.
import ./drawn { Teller, bunched_story, quiet_story }
import ./hindsight
import ./stories {
  Replay, among_beats, ask, beside_second_car, full_car, goes_down_from_12, left_behind_in,
  left_once, longest_after, outcome_of, pressed_in, records_of, replay, seconds_of, set_aside,
  state_of,
}

// ## A press at a car that then turns

// Someone presses at 42, while the car that answered the last call stands open.
fn after_turn(way: Str, rest: [Text]) -> List<Text> {
  turn = "46 a OPEN 12 {way}"
  var events: List<Text> = ["0 hall PRESS 12 down", "40 a OPEN 12 down", "42 hall PRESS 12 down"]
  events.extend([turn, "50 a CLOSE 12 10"])
  events.extend(rest)
  longest_after(events)
}

test "someone who got into a car that then turned isn't kept waiting until a neighbor calls one" {
  neighbor: List<Text> = ["3000 hall PRESS 12 down", "3020 a OPEN 12 down", "3030 a CLOSE 12 10"]
  expect after_turn(each("idle", "up"), neighbor) == [
    "0:40 from 07:00:00, pressed twice, answered by car a",
    "0:20 from 07:50:00, pressed once, answered by car a",
  ]
}

const walking_in: List<Text> = [
  "40 a OPEN 12 down",
  "42 hall PRESS 12 down",
  "46 a OPEN 12 idle",
  "50 a CLOSE 12 10",
]

test "getting into a car that answered no call and turned is a wait of no time, 30 seconds later" {
  expect longest_after(walking_in) == ["0:00 from 07:00:42, pressed once, answered by car a"]
  expect longest_after(walking_in + ["76 b BEAT"], quiet_for: 0)
    == ["no answer yet from 07:00:42, pressed once"]
  expect longest_after(walking_in + ["77 b BEAT"], quiet_for: 0) == [set_aside]
}

test "a wait runs from the press at a car that turned, if the button is pressed within 30 seconds" {
  press = each("76 hall PRESS 12 down", "77 hall PRESS 12 down lit")
  expect after_turn("up", [press, "100 b OPEN 12 down", "110 b CLOSE 12 10"]) == [
    "0:58 from 07:00:42, pressed twice, answered by car b",
    "a car came by going the other way once",
    "0:40 from 07:00:00, pressed once, answered by car a",
  ]
  expect after_turn("up", ["77 hall PRESS 12 down", "100 b OPEN 12 down", "110 b CLOSE 12 10"]) == [
    "0:40 from 07:00:00, pressed twice, answered by car a",
    "0:23 from 07:01:17, pressed once, answered by car b",
  ]
}

test "a wait runs from the press at a car that turned, if another opens within 30 seconds" {
  (opens_at, length) = each((70, "0:28"), (76, "0:34"))
  expect after_turn("up", ["{opens_at} b OPEN 12 down", "80 b CLOSE 12 10"]) == [
    "0:40 from 07:00:00, pressed once, answered by car a",
    "{length} from 07:00:42, pressed once, answered by car b",
    "a car came by going the other way once",
  ]
  expect after_turn("up", ["77 b OPEN 12 down", "80 b CLOSE 12 10"])
    == ["0:40 from 07:00:00, pressed twice, answered by car a"]
}

test "someone who got into a car that turned is watched for gaps for just 30 seconds more" {
  (gap_at, outcome) =
    each((76, set_aside), (77, "0:40 from 07:00:00, pressed twice, answered by car a"))
  expect after_turn("idle", ["{gap_at} hall BEAT", "{gap_at} hall PRESS 3 up LOST"]) == [outcome]
}

test "a caller is taken to have got into a car that turns only if it's the last one open" {
  (ending, outcome) = each(("b OPEN 12 up", "b in 0s"), ("b CLOSE 12 90", "a in 257s"))
  expect outcome_of([
    "0 hall PRESS 12 down",
    "40 a OPEN 12 down",
    "41 b OPEN 12 down",
    "43 hall PRESS 12 down",
    "45 a OPEN 12 idle",
    "90 {ending}",
    "300 a OPEN 12 down",
  ]) == ["12 down from 0: a in 40s", "12 down from 43: {outcome}"]
}

test "a car that was switched off with its doors open doesn't keep anyone out of one that turns" {
  expect outcome_of([
    "0 hall PRESS 12 down",
    "10 a OPEN 12 down",
    "1000 b OPEN 12 down",
    "1003 hall PRESS 12 down",
    "1010 b OPEN 12 idle",
    "4000 b OPEN 12 down",
  ]) == ["12 down from 0: a in 10s", "12 down from 1003: b in 0s"]
}

test "whoever pressed at a car that then goes out of service got in, unless they press again" {
  story: List<Text> = [
    "0 hall PRESS 12 down",
    "40 a OPEN 12 down",
    "42 hall PRESS 12 down",
    "46 a OUT",
  ]
  expect outcome_of(story + ["100 b OPEN 12 down"]) == ["12 down from 0: a in 40s"]
  expect outcome_of(story + ["76 hall PRESS 12 down", "100 b OPEN 12 down"])
    == ["12 down from 0: a in 40s", "12 down from 42: b in 58s"]
}

test "nobody walks into a car that's out of service, and it leaves nobody behind" {
  story: List<Text> = ["0 a OPEN 12 down", "5 a OUT", "10 hall PRESS 12 down", "15 a BEAT"]
  closing = "20 a CLOSE 12 {each(10, 90)}"
  expect left_behind_in(story + [closing, "50 b OPEN 12 down"])
    == [("12 down from 10: b in 40s", 0)]
  expect outcome_of(story + ["20 a OPEN 12 down"]) == ["12 down from 10: a in 10s"]
}

// ## The answering car turns, after a second has opened for a press at it

// The car that answered a neighbor stays open, and a second opens for a press at 60.
fn beside_stuck_car(rest: [Text]) -> List<Text> {
  var events: List<Text> = [
    "0 hall PRESS 12 down",
    "40 a OPEN 12 down",
    "60 hall PRESS 12 down",
    "300 b OPEN 12 down",
  ]
  events.extend(rest)
  events
}

const neighbors_wait = "0:40 from 07:00:00, pressed once, answered by car a"

test "a press at a stuck car is a wait of its own, if that car turns while the second is open" {
  events =
    beside_stuck_car(["305 a {each("OUT", "OPEN 12 idle", "OPEN 12 up")}", "310 b CLOSE 12 10"])
  expect longest_after(events)
    == ["4:00 from 07:01:00, pressed once, answered by car b", neighbors_wait]
  expect ask(state_of(among_beats(events)), "LONGEST service=short") == ["No calls."]
}

test "a press at a stuck car stays an extra one, if the second car has closed before the turn" {
  expect longest_after(beside_stuck_car(["310 b CLOSE 12 {each(10, 90)}", "311 a OUT"]))
    == ["0:40 from 07:00:00, pressed twice, answered by car a"]
}

test "a wait beside a stuck car goes on if the second leaves full, with causes by the real times" {
  expect longest_after(beside_stuck_car([
    "305 a OUT",
    "310 b CLOSE 12 90",
    "{each(302, 315)} hall PRESS 12 down",
    "500 b OPEN 12 down",
    "510 b CLOSE 12 10",
  ]))
    == [
      "7:20 from 07:01:00, pressed twice, answered by car b",
      "car a was out of service for 3:15",
      "left behind by a full car once",
      neighbors_wait,
    ]
}

test "a wait beside a stuck car runs from the next press, if the second left full before the turn" {
  expect longest_after(beside_stuck_car([
    "310 b CLOSE 12 90",
    "311 a OUT",
    "315 hall PRESS 12 down",
    "500 b OPEN 12 down",
    "510 b CLOSE 12 10",
  ]))
    == [
      "3:05 from 07:05:15, pressed once, answered by car b",
      "car a was out of service for 3:05",
      "0:40 from 07:00:00, pressed twice, answered by car a",
    ]
}

test "a third car answers the wait at a car that turned, just if the second leaves full" {
  (opening, press) = ("c OPEN 12 down", "hall PRESS 12 down")
  (third, answer) = each<(List<Text>, Str)>(
    (["47 {press}", "48 {opening}"], "c in 6s"),
    (["46 {opening}", "47 {press}", "49 c CLOSE 12 20"], "c in 5s"),
  )
  (load, outcome) =
    each((90, ("12 down from 42: {answer}", 1)), (20, ("12 down from 42: b in 3s", 0)))
  closing = "55 b CLOSE 12 {load}"
  story = beside_second_car(third + ["50 a OPEN 12 idle", closing])
  expect left_behind_in(story) == [("12 down from 0: a in 40s", 0), outcome]
  expect replay(story).waits[1].call.presses == 2
}

test "someone who got into a third car has no wait for the second, though the first turns" {
  expect outcome_of([
    "0 hall PRESS 12 down",
    "40 a OPEN 12 down",
    "41 c OPEN 12 down",
    "42 hall PRESS 12 down",
    "45 b OPEN 12 down",
    "47 c CLOSE 12 20",
    "50 a OPEN 12 idle",
  ]) == ["12 down from 0: a in 40s"]
}

// ## A car turns after a full one has left

test "a press that carries on a wait after a full car isn't ended by a car that turns" {
  expect outcome_of(
    full_car
      + ["52 b OPEN 12 down", "55 hall PRESS 12 down", "58 b OPEN 12 idle", "300 a OPEN 12 down"]
  ) == ["12 down from 0: a in 300s"]
}

test "a press that came too late after a full car is a wait of no time, if its own car turns" {
  expect outcome_of(
    full_car
      + ["52 b OPEN 12 down", "81 hall PRESS 12 down", "85 b OPEN 12 idle", "300 a OPEN 12 down"]
  ) == ["12 down from 0: a in 40s", "12 down from 81: b in 0s"]
}

test "a late press after a full car is an extra one, if the answering car has come back and turns" {
  story = full_car + [
    "52 b OPEN 12 down",
    "90 b CLOSE 12 90",
    "95 a OPEN 12 down",
    "125 hall PRESS 12 down",
    "130 a OPEN 12 idle",
    "300 b OPEN 12 down",
  ]
  expect outcome_of(story) == ["12 down from 0: a in 40s"]
  expect replay(story).waits[0].call.presses == 2
}

test "a full car leaves someone behind again if it comes back after a second has reopened and turned" {
  expect left_behind_in(
    full_car + [
      "52 b OPEN 12 down",
      "70 b CLOSE 12 90",
      "72 b OPEN 12 down",
      "75 b OPEN 12 up",
      "85 a OPEN 12 down",
      "95 a CLOSE 12 90",
      "96 hall PRESS 12 down",
    ]
  ) == [("12 down from 0: unanswered", 2)]
}

test "a full car that reopened for a press counts twice, though it turns before it's full again" {
  story: List<Text> = ["51 hall PRESS 12 down", "52 a OPEN 12 down"]
  turns = each<List<Text>>([], ["55 a OPEN 12 up", "58 a OPEN 12 down"])
  rest: List<Text> = ["70 a CLOSE 12 90", "75 hall PRESS 12 down"]
  expect left_behind_in(full_car + story + turns + rest) == [("12 down from 0: unanswered", 2)]
}

test "a car that follows a full one and turns round takes nobody, and adds no time" {
  turning: List<Text> = ["52 b OPEN 12 down", "55 b OPEN 12 up", "60 b CLOSE 12 90"]
  expect left_behind_in(full_car + turning + ["80 hall PRESS 12 down"])
    == [("12 down from 0: unanswered", 1)]
  expect outcome_of(full_car + turning + ["81 hall PRESS 12 down"])
    == ["12 down from 0: a in 40s", "12 down from 81: unanswered"]
}

// ## A full car opens again, and then turns

// Car a leaves full at 610 and opens again at 612, and car b comes at 900.
fn after_reopening(rest: [Text]) -> List<Text> {
  var events: List<Text> = ["0 hall PRESS 12 down", "600 a OPEN 12 down", "610 a CLOSE 12 90"]
  events.extend(["612 a OPEN 12 down", "900 b OPEN 12 down", "910 b CLOSE 12 10"])
  events.extend(rest)
  longest_after(events)
}

const until_600 = "10:00 from 07:00:00, pressed once, answered by car a"

test "a press within 30 seconds of a full closing carries on the wait, though that car has turned" {
  press = "{each(613, 620, 640)} hall PRESS 12 down{each("", " lit")}"
  whole = "15:00 from 07:00:00, pressed twice, answered by car b"
  expect after_reopening([press, "615 a OUT"])
    == [whole, "car a was out of service for 4:45", left_once]
  expect after_reopening([press, "615 a OPEN 12 idle", "618 a CLOSE 12 10"]) == [whole, left_once]
  expect after_reopening([press, "800 a OPEN 12 idle", "805 a CLOSE 12 10"]) == [whole, left_once]
}

test "a full car that reopens ends the wait if the press is late, or if it then leaves with room" {
  press = "641 hall PRESS 12 down{each("", " lit")}"
  expect after_reopening([press, "615 a OUT"]) == [
    until_600,
    "4:19 from 07:10:41, pressed once, answered by car b",
    "car a was out of service for 4:19",
  ]

  got_in = each<List<Text>>([press, "645 a OUT"], ["613 hall PRESS 12 down", "618 a CLOSE 12 10"])
  expect after_reopening(got_in) == ["10:00 from 07:00:00, pressed twice, answered by car a"]
  expect after_reopening(["615 a OUT"]) == [until_600]
}

test "a press carries on the wait past a full car that reopened for a lit button, and then turned" {
  events: List<Text> = [
    "{each(605, 611)} hall PRESS 12 down",
    "615 a OPEN 12 idle",
    "618 a CLOSE 12 10",
  ]
  expect after_reopening(events + ["{each(613, 640)} hall PRESS 12 down"])
    == ["15:00 from 07:00:00, pressed 3 times, answered by car b", left_once]
  expect after_reopening(events)
    == ["10:12 from 07:00:00, pressed twice, answered by car a", left_once]
}

test "a second car answers a press at a reopened one, whether it leaves before that turns or after" {
  expect after_reopening([
    "613 hall PRESS 12 down",
    "700 b OPEN 12 down",
    "710 b CLOSE 12 10",
    "{each(705, 800)} a OUT",
  ]) == ["11:40 from 07:00:00, pressed twice, answered by car b", left_once]
}

test "a second full car that opens again and turns doesn't count as leaving the caller behind" {
  expect longest_after([
    "0 hall PRESS 12 down",
    "40 a OPEN 12 down",
    "50 a CLOSE 12 90",
    "52 b OPEN 12 down",
    "60 b CLOSE 12 90",
    "62 b OPEN 12 down",
    "65 b OPEN 12 idle",
    "68 b CLOSE 12 10",
    "70 hall PRESS 12 down",
    "200 a OPEN 12 down",
    "210 a CLOSE 12 10",
  ]) == ["3:20 from 07:00:00, pressed twice, answered by car a", left_once]
}

// Car a leaves full, opens again and turns. By then car b has opened for a press at it, and
// someone has pressed again, who'll walk into car c.
const walking_into_third_car: List<Text> = [
  "50 a CLOSE 12 90",
  "52 a OPEN 12 down",
  "53 hall PRESS 12 down",
  "54 b OPEN 12 down",
  "55 c OPEN 12 down",
  "56 hall PRESS 12 down",
  "57 a OUT",
]

test "a car that takes over from a reopened one adds no leaving to a press that was waiting" {
  (before, leaving) = each<(List<Text>, Str)>(
    ([], "58 b CLOSE 12 90"),
    (["41 b OPEN 12 down", "45 b CLOSE 12 90"], "58 b OUT"),  // README.md lists this miscount.
  )
  story: List<Text> = ["0 hall PRESS 12 down", "40 a OPEN 12 down"]
  expect left_behind_in(story + before + walking_into_third_car + [leaving, "60 c CLOSE 12 10"])
    == [("12 down from 0: c in 56s", 1)]
}

// ## Drawn stories

test "someone who got into a car that then turned isn't counted as still waiting" (seed: u64) {
  story = each(bunched_story(seed), quiet_story(seed), quiet_story(seed, is_troubled: true))
  Replay { waits, canceled, unanswered } = replay(story)
  kept_waiting = waits.filter(wait => wait.length() > 0s).map(wait => wait.call)
    + unanswered
    + canceled.map(it => it.call)
  for at in hindsight.presses_before_getting_in(records_of(story)) {
    expect not kept_waiting.any(call => goes_down_from_12(call) and call.pressed_at == at)
  }
}

test "the waits are the same whether the answering car turns just before a second opens or after" (
  seed: u64,
) {
  var teller = Teller(seed)
  teller.press()
  teller.show("a", "down")
  for _ in 0..=teller.rng.below(2) { teller.press() }
  teller.show("b", "down")
  (opened, opened_at) = (teller.lines.size - 1, teller.now)
  for _ in 0..teller.rng.below(3) { teller.press() }
  teller.turn("a")
  turned = teller.lines.size - 1
  story = teller.finish()

  var sooner = copy story
  sooner.insert(
    opened,
    sooner.remove(turned).replace("{seconds_of(story[turned])} a", "{opened_at} a"),
  )
  expect pressed_in(story) == pressed_in(sooner)

  hindsight.expect_true_causes(replay(story).waits, records_of(story))
}

test "if a press follows a full closing in time, it's as if a car that turned hadn't reopened" (
  seed: u64,
) {
  var teller = Teller(seed)
  teller.press()
  teller.show("a", "down")
  if each(false, true) { teller.press() }
  teller.close("a", 90)
  closed = teller.lines.size
  turns_first = each(false, true)
  teller.hurry(it => {
    it.show("a", "down")
    if turns_first { it.turn("a") }
    it.press()
  })

  // A second car may come first, and may have left.
  if not turns_first {
    steps = teller.rng.below(3)
    if steps > 0 { teller.show("b", "down") }
    if teller.rng.below(2) == 0 { teller.press() }
    if steps > 1 { teller.close("b", [10, 90][teller.rng.below(2)]) }
    teller.turn("a")
  }

  if teller.open.has("a") { teller.close("a", 10) }
  gone = teller.lines.size

  // A late lit press does depend on whether a car has been open since the last full one left.
  story = teller.finish().map(line => Text(line.trim_suffix(" lit")))
  without =
    story[..closed] + story[closed..gone].filter(it => not it.contains(" a ")) + story[gone..]
  expect pressed_in(story) == pressed_in(without)

  hindsight.expect_true_causes(replay(story).waits, records_of(story))
}
