// Lost records may leave a wrong call in the reports only where README.md says that they can.
import random
import ./causes { Causes, Hold }
import ./drawn { bunched_story, quiet_story, with_every_lit_mark }
import ./findings { Finding }
import ./hindsight
import ./landings { Call, Service, Wait }
import ./records { Name, Record }
import ./stories {
  among_beats, before_and_after_arrival, between_far_beats, findings_in, goes_down_from_12,
  records_of, replay_log, report_on, set_aside, state_with, wait_in, with_nothing_lost,
  with_three_cars,
}
import ./ties

// Loses one of the story's records in every so many.
fn losing(story: [Text], one_in: Int, seed: u64) -> List<Text> {
  var rng = random.new(seed)
  story.map(line => if rng.below(one_in) == 0 { "{line} LOST" } else { line })
}

fn losses_in(story: [Text]) -> hindsight.Losses {
  log = records_of(with_nothing_lost(story))
  lost = List.filled_by(log.size, i => i).filter(i => story[i].ends_with("LOST")).map(i => log[i])
  hindsight.Losses { log, lost }
}

// The calls that these records end, and that a report would count.
fn counted_in(log: [Record]) -> List<Finding> {
  findings_in(state_with(log, with_three_cars), with_three_cars)
    .filter(finding => finding is :ended(judged) and judged.is_complete)
}

// Just the waits to go down from floor 12.
fn counted_waits_in(log: [Record]) -> List<Wait> {
  counted_in(log).filter_map(wait_in).filter(wait => goes_down_from_12(wait.call))
}

// What a report says of a call, if it counts it. Only a wait has a length and a car.
data Told {
  pressed_at: Moment,
  answer: (Duration, Name)?,
  presses: Int,
  causes: Causes,
  service: Service,
}

fn Told.new(call: Call, wait: Wait?) -> Told {
  // Of two holds that are as long, either will do.
  hold = call.causes.longest_hold.map(it => Hold { car: "any", floor: 1, length: it.length })
  Told {
    pressed_at: call.pressed_at,
    answer: wait.map(it => (it.length(), it.opening.car)),
    presses: call.presses,
    causes: Causes { ..call.causes, longest_hold: hold },
    service: call.service(),
  }
}

// The wait with no cause but being left behind, as a car that's hidden elsewhere may change others.
fn outline_of(wait: Wait) -> Told {
  Told { ..Told(wait.call, wait), causes: Causes { left_behind: wait.call.causes.left_behind } }
}

// Whether it's the true call, or lacks only as many presses as README.md lets it.
fn Told.passes_for(self, truth: Told, missable_presses: Int) -> Bool {
  truth == self or truth == Told { ..self, presses: @presses + missable_presses }
}

// Checks each counted wait's watch, among cars that stand open together. Returns how many of those
// waits never happened.
fn count_wrong_waits(story: [Text]) -> Int {
  hindsight.Losses { log: told, lost } = losses_in(story)
  log = ties.in_order(told.sorted_by(record => (record.at, record.controller[..])))
  losses = hindsight.Losses { log, lost }
  truth = replay_log(log).waits.map(outline_of)
  var wrong = 0
  for wait in counted_waits_in(log.filter(record => not lost.has(record))) {
    from = losses.start_of_watch(wait)
    expect not lost.any(record => from <= record.at <= wait.answered_at())
    if losses.hides_the_end_of(wait) { continue }
    expect not lost.any(record => from <= record.at <= losses.end_of_visit(wait))

    // No later record would have changed it either, but a lit press that was lost after its watch.
    // An opening that was lost after its car's turn may change only its count of presses.
    findable = log.filter(
      record => not (record.at > wait.watched_until
        and record.event is :press(_, _, true)
        and lost.has(record))
    )
    (outline, missable) = (outline_of(wait), losses.missable_presses(wait))
    mended = replay_log(findable.filter(record => record.at >= from or not lost.has(record)))
    expect mended.waits.any(
      other => outline.passes_for(outline_of(other), missable)
        and other.call.causes == wait.call.causes
    )

    if not truth.has(outline) {
      expect losses.can_hide_from(wait)
        or replay_log(findable).waits.any(other => outline.passes_for(outline_of(other), missable))
      wrong += 1
    }
  }

  wrong
}

// Returns how many of the counted calls never happened, among outages and cancellations. Each has
// to be one that README.md allows.
fn count_wrong_calls(story: [Text]) -> Int {
  losses = losses_in(story)
  truth = findings_in(state_with(losses.log, with_three_cars), with_three_cars)
    .map(finding => Told(finding.call(), wait_in(finding)))
  var wrong = 0
  for finding in counted_in(records_of(story)) {
    wait = wait_in(finding)
    told = Told(finding.call(), wait)
    if truth.has(told) { continue }
    missable = wait.map(it => losses.missable_presses(it)) else 0
    expect losses.can_mislead(finding) or truth.any(other => told.passes_for(other, missable))
    wrong += 1
  }

  wrong
}

// ## Drawn stories

test "whichever records are lost among bunched cars, a counted wait is one that happened" (
  seed: u64,
) {
  story = bunched_story(seed, takes_turns: true)
  truth = counted_waits_in(records_of(story)).map(outline_of)
  for wait in counted_waits_in(records_of(losing(story, 60, seed))) {
    expect truth.has(outline_of(wait))
  }
}

test "among cars that are open together, a counted wait is wrong only as README.md allows" (
  seed: u64,
) {
  story = each(bunched_story(seed), with_every_lit_mark(quiet_story(seed)))
  _ = count_wrong_waits(losing(story, 100, seed +% 999))
}

test "among outages and cancellations, a counted call is wrong only as README.md allows" (
  seed: u64,
) {
  story = with_every_lit_mark(quiet_story(seed, is_troubled: true))
  _ = count_wrong_calls(losing(story, 200, seed +% 999))
}

// ## Stories that are written out

// Car a leaves floor 12 with room, and then these things happen. Only the beats that matter are
// told.
fn after_emptying(events: [Text]) -> List<Text> {
  emptying: List<Text> = ["-310 a OPEN 12 down", "-300 a CLOSE 12 10"]
  between_far_beats(emptying + events, with_three_cars)
}

// LONGEST without the causes.
fn calls_in(story: [Text]) -> List<Text> {
  report_on(state_with(records_of(story), with_three_cars), "LONGEST", with_three_cars)
    .replace("  floor 12 going down, from 2020-01-06", " from")
    .lines()
    .filter(line => not line.starts_with(" "))
    .map(line => Text(line))
}

// ## Losses that leave no counted wait wrong

test "a lost first press is noticed, though a car with room has left beside one that stayed open" {
  story = after_emptying([
    "0 hall PRESS 12 down LOST",
    "10 hall BEAT",
    "25 b OPEN 12 down",
    "28 c OPEN 12 down",
    "31 c CLOSE 12 10",
    "100 hall PRESS 12 down lit",
    "110 b CLOSE 12 90",
    "130 a OPEN 12 down",
    "140 a CLOSE 12 10",
  ])
  expect count_wrong_waits(story) == 0
  expect calls_in(story) == [set_aside]
  expect calls_in(with_nothing_lost(story))
    == ["2:10 from 07:00:00, pressed twice, answered by car a"]
}

test "a lost first press is noticed by a lit one, long after the gap" {
  story = after_emptying([
    "0 hall PRESS 12 down LOST",
    "10 hall BEAT",
    "100 hall PRESS 12 down lit",
    "110 c OPEN 12 down",
    "120 c CLOSE 12 10",
  ])
  expect count_wrong_waits(story) == 0
  expect calls_in(story) == [set_aside]
  expect calls_in(with_nothing_lost(story))
    == ["1:50 from 07:00:00, pressed twice, answered by car c"]
}

test "a lost first press is noticed by one that follows a full car, long after the gap" {
  story = after_emptying([
    "0 hall PRESS 12 down LOST",
    "10 hall BEAT",
    "90 a OPEN 12 down",
    "100 a CLOSE 12 90",
    "120 hall PRESS 12 down",
    "170 a OPEN 12 down",
    "180 a CLOSE 12 10",
  ])
  expect count_wrong_waits(story) == 0
  expect calls_in(story) == [set_aside]
  expect calls_in(with_nothing_lost(story))
    == ["2:50 from 07:00:00, pressed twice, answered by car a"]
}

test "a full closing that's lost just before a press doesn't leave a short wait" {
  story = after_emptying([
    "0 c OPEN 12 down",
    "10 c CLOSE 12 90 LOST",
    "18 c BEAT",
    "24 hall PRESS 12 down",
    "26 a OPEN 12 down",
    "36 a CLOSE 12 10",
  ])
  expect count_wrong_waits(story) == 0
  expect calls_in(story) == [set_aside]
  expect calls_in(with_nothing_lost(story))
    == ["0:02 from 07:00:24, pressed once, answered by car a"]
}

test "a wait is set aside for a record that's lost while its car stands open" {
  story = after_emptying([
    "0 hall PRESS 12 down",
    "20 c OPEN 12 down",
    "22 a BEAT",
    "25 a PASS 12 up 10 LOST",
    "30 c CLOSE 12 10",
  ])
  expect count_wrong_waits(story) == 0
  expect calls_in(story) == [set_aside]
  expect calls_in(with_nothing_lost(story))
    == ["0:20 from 07:00:00, pressed once, answered by car c"]
}

test "a wait is still watched after a second car has opened for an extra press" {
  story = after_emptying([
    "0 hall PRESS 12 down",
    "120 a OPEN 12 down",
    "140 hall PRESS 12 down",
    "150 c OPEN 12 down",
    "170 hall BEAT",
    "175 hall PRESS 12 down lit LOST",
    "200 c CLOSE 12 10",
    "275 a CLOSE 12 10",
  ])
  expect count_wrong_waits(story) == 0
  expect calls_in(story) == [set_aside]
  expect calls_in(with_nothing_lost(story))
    == ["2:00 from 07:00:00, pressed 3 times, answered by car a"]
}

test "a car that a gap hid is noticed when it closes, though another has emptied the landing" {
  story = after_emptying([
    "0 a OPEN 12 down",
    "20 a BEAT LOST",
    "45 a BEAT",
    "70 b OPEN 12 down",
    "75 b CLOSE 12 10",
    "95 hall PRESS 12 down",
    "145 a CLOSE 12 90",
    "150 c OPEN 12 down",
    "160 c CLOSE 12 10",
  ])
  expect count_wrong_waits(story) == 0
  expect calls_in(story) == [set_aside]
  expect calls_in(with_nothing_lost(story))
    == ["0:55 from 07:01:35, pressed once, answered by car c"]
}

test "a wait is over once the full car has come back and left with room, though its own is open" {
  story = after_emptying([
    "0 hall PRESS 12 down",
    "10 c OPEN 12 down",
    "20 hall PRESS 12 down",
    "25 b OPEN 12 down",
    "40 c CLOSE 12 90",
    "45 c OPEN 12 down",
    "80 c CLOSE 12 10",
    "110 hall BEAT",
    "120 hall PRESS 12 down LOST",
    "125 b CLOSE 12 90",
  ])
  expect count_wrong_waits(story) == 0
  expect calls_in(story) == ["0:25 from 07:00:00, pressed twice, answered by car b"]
  expect calls_in(with_nothing_lost(story)) == [
    "0:25 from 07:00:00, pressed twice, answered by car b",
    "no answer yet from 07:02:00, pressed once",
  ]
}

test "a wait is over once a third car has left with room after a full one, though its own is open" {
  story = after_emptying([
    "0 hall PRESS 12 down",
    "35 a OPEN 12 down",
    "45 c OPEN 12 down",
    "50 hall PRESS 12 down",
    "90 b OPEN 12 down",
    "110 a CLOSE 12 90",
    "135 c CLOSE 12 10",
    "145 a OPEN 12 down",
    "155 a BEAT LOST",
    "170 b CLOSE 12 90",
    "180 a CLOSE 12 10",
  ])
  expect count_wrong_waits(story) == 0
  expect calls_in(story) == ["1:30 from 07:00:00, pressed twice, answered by car b"]
}

test "a gap that shows at the same time as a press sets only that press's wait aside" {
  story = after_emptying([
    "0 hall PRESS 12 down",
    "40 a OPEN 12 down",
    "40 hall PRESS 12 down lit",
    "50 a CLOSE 12 90",
    "100 b BEAT",
    "110 b BEAT LOST",
    "120 hall PRESS 12 down",
    "120 b BEAT",
    "130 a OPEN 12 down",
    "140 a CLOSE 12 10",
  ])
  expect count_wrong_waits(story) == 0
  expect calls_in(story) == ["0:40 from 07:00:00, pressed twice, answered by car a", set_aside]
  expect calls_in(with_nothing_lost(story)) == [
    "0:40 from 07:00:00, pressed twice, answered by car a",
    "0:10 from 07:02:00, pressed once, answered by car a",
  ]
}

test "a wait whose car is never heard from again is judged by the records up to its answer" {
  story = after_emptying([
    "0 hall PRESS 12 down",
    "40 a OPEN 12 down",
    "42 a BEAT",
    "50 a CLOSE 12 10 LOST",
  ]).filter(line => line != "90000 a BEAT")
  expect count_wrong_waits(story) == 0
  expect calls_in(story) == ["0:40 from 07:00:00, pressed once, answered by car a"]
}

// ## Losses that leave a counted call wrong, as README.md warns

test "a hidden car that turns can make a wait of no time into a long one" {
  story = after_emptying([
    "0 a OPEN 12 down LOST",
    "20 a BEAT",
    "55 hall PRESS 12 down",
    "60 a OPEN 12 up",
    "70 a CLOSE 12 10",
    "300 b OPEN 12 down",
    "310 b CLOSE 12 10",
  ])
  expect count_wrong_waits(story) == 1
  expect calls_in(story) == ["4:05 from 07:00:55, pressed once, answered by car b"]
  expect calls_in(with_nothing_lost(story))
    == ["0:00 from 07:00:55, pressed once, answered by car a"]
}

test "a hidden car that answered a call, and then turns, can make the next press a wait of its own" {
  story = after_emptying([
    "0 hall PRESS 12 down",
    "35 c OPEN 12 down LOST",
    "40 a OPEN 12 down",
    "45 c BEAT",
    "50 a CLOSE 12 90",
    "85 hall PRESS 12 down",
    "100 a OPEN 12 down",
    "110 a CLOSE 12 10",
    "115 c OPEN 12 up",
    "125 c CLOSE 12 10",
  ])
  expect count_wrong_waits(story) == 1
  expect calls_in(story) == ["0:15 from 07:01:25, pressed once, answered by car a", set_aside]
  expect calls_in(with_nothing_lost(story))
    == ["0:35 from 07:00:00, pressed twice, answered by car c"]
}

test "a lit press that's lost over 30 seconds after a turn leaves the caller as having got in" {
  story = after_emptying([
    "0 b OPEN 12 down",
    "15 hall PRESS 12 down",
    "20 b OPEN 12 up",
    "30 b CLOSE 12 10",
    "60 hall BEAT",
    "70 hall PRESS 12 down lit LOST",
  ])
  expect count_wrong_waits(story) == 1
  expect calls_in(story) == ["0:00 from 07:00:15, pressed once, answered by car b"]
  expect calls_in(with_nothing_lost(story)) == ["no answer yet from 07:00:15, pressed twice"]
}

test "a lit press that's lost over 30 seconds after a turn leaves the press before as an extra one" {
  story = after_emptying([
    "0 hall PRESS 12 down",
    "20 a OPEN 12 down",
    "25 hall PRESS 12 down",
    "30 a OPEN 12 up",
    "35 a CLOSE 12 90",
    "65 hall BEAT",
    "70 hall PRESS 12 down lit LOST",
  ])
  expect count_wrong_waits(story) == 1
  expect calls_in(story) == ["0:20 from 07:00:00, pressed twice, answered by car a"]
  expect calls_in(with_nothing_lost(story)) == [
    "0:20 from 07:00:00, pressed once, answered by car a",
    "no answer yet from 07:00:25, pressed twice",
  ]
}

test "a hidden car that repeats its OPEN can make a wait of no time into a long one" {
  story = after_emptying([
    "0 a OPEN 12 down",
    "145 a BEAT LOST",
    "148 a BEAT",
    "150 c OPEN 12 down",
    "170 c CLOSE 12 10",
    "380 hall PRESS 12 down",
    "620 a OPEN 12 down",
    "700 a CLOSE 12 10",
  ])
  expect count_wrong_calls(story) == 1
  expect calls_in(story) == ["4:00 from 07:06:20, pressed once, answered by car a"]
  expect calls_in(with_nothing_lost(story))
    == ["0:00 from 07:06:20, pressed once, answered by car a"]
}

test "a CANCEL beside a hidden car ends a call, though its caller got in" {
  story = after_emptying([
    "0 a OPEN 12 down LOST",
    "20 a BEAT",
    "60 hall PRESS 12 down",
    "70 hall CANCEL 12 down",
    "110 a OUT",
  ])
  expect count_wrong_calls(story) == 1
  expect calls_in(story) == ["Calls canceled: 1"]
  expect calls_in(with_nothing_lost(story))
    == ["0:00 from 07:01:00, pressed once, answered by car a"]
}

test "a CANCEL that's lost between an OUT and a restart leaves the call waiting" {
  story = after_emptying([
    "0 hall PRESS 12 down",
    "35 a OUT",
    "40 a CANCEL 12 down LOST",
    "250 a BEAT FIRST",
    "300 b OPEN 12 down",
    "310 b CLOSE 12 10",
  ])
  expect count_wrong_calls(story) == 1
  expect calls_in(story) == ["5:00 from 07:00:00, pressed once, answered by car b"]
  expect calls_in(with_nothing_lost(story)) == ["Calls canceled: 1"]
}

test "a lost opening before a lit press leaves out the presses at a car that turned round" {
  story = after_emptying([
    "0 hall PRESS 12 down",
    "5 a OPEN 12 down",
    "20 hall PRESS 12 down lit",
    "30 a OPEN 12 up",
    "40 a CLOSE 12 10",
    "80 a BEAT",
    "90 a OPEN 12 down LOST",
    "100 hall PRESS 12 down lit",
    "110 a CLOSE 12 10",
  ])
  expect count_wrong_waits(story) == 1
  expect count_wrong_calls(story) == 1
  expect calls_in(story) == ["0:05 from 07:00:00, pressed once, answered by car a", set_aside]
  expect calls_in(with_nothing_lost(story)) == [
    "0:05 from 07:00:00, pressed twice, answered by car a",
    "0:00 from 07:01:40, pressed once, answered by car a",
  ]
}

test "a lost opening before a lit press leaves out the presses at a car that went out of service" {
  story = after_emptying([
    "0 hall PRESS 12 down",
    "5 a OPEN 12 down",
    "20 hall PRESS 12 down lit",
    "30 a OUT",
    "70 a BEAT",
    "90 a OPEN 12 down LOST",
    "100 hall PRESS 12 down lit",
    "110 a CLOSE 12 10",
  ])
  expect count_wrong_waits(story) == 1
  expect count_wrong_calls(story) == 1
  expect calls_in(story) == ["0:05 from 07:00:00, pressed once, answered by car a", set_aside]
  expect calls_in(with_nothing_lost(story)) == [
    "0:05 from 07:00:00, pressed twice, answered by car a",
    "0:00 from 07:01:40, pressed once, answered by car a",
  ]
}

test "an opening that's lost between a turn and a lit press leaves out the press at the open car" {
  story = among_beats([
    "-200 b PASS 3 up 10",
    "0 hall PRESS 12 down",
    "40 a OPEN 12 down",
    "42 hall PRESS 12 down",
    "46 a OPEN 12 idle",
    "50 a CLOSE 12 10",
    "200 b OPEN 12 down LOST",
    "210 b CLOSE 12 10",
    "3000 hall PRESS 12 down lit",
    "3020 a OPEN 12 down",
    "3030 a CLOSE 12 10",
  ])
  expect before_and_after_arrival(story)
    == (
      ["0:40 from 07:00:00, pressed once, answered by car a", set_aside],
      [
        "0:40 from 07:00:00, pressed twice, answered by car a",
        "0:20 from 07:50:00, pressed once, answered by car a",
      ],
    )
}
