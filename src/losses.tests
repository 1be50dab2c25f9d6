// Lost records may leave a wrong call in the reports only where README.md says that they can.
import random
import ./causes { Causes, Hold }
import ./drawn { bunched_story, quiet_story, with_every_lit_mark }
import ./findings { Finding }
import ./hindsight
import ./landings { Call, Service, Wait }
import ./records { Name, Record }
import ./stories {
  among_beats, before_and_after_arrival, findings_in, goes_down_from_12, records_of, replay_log,
  set_aside, state_with, wait_in, with_nothing_lost, with_three_cars,
}
import ./ties

// Loses one of the story's records in every so many.
fn losing(story: [Text], one_in: Int, seed: u64) -> List<Text> {
  var rng = random.new(seed)
  story.map(line => if rng.below(one_in) == 0 { "{line} LOST" } else { line })
}

fn bunched_with_losses(seed: u64) -> List<Text> { losing(bunched_story(seed), 100, seed +% 999) }

fn quiet_with_losses(seed: u64) -> List<Text> {
  losing(with_every_lit_mark(quiet_story(seed)), 100, seed +% 999)
}

fn troubled_with_losses(seed: u64) -> List<Text> {
  losing(with_every_lit_mark(quiet_story(seed, is_troubled: true)), 200, seed +% 999)
}

fn losses_in(story: [Text]) -> hindsight.Losses {
  log = records_of(with_nothing_lost(story))
  lost = List.filled_by(log.size, i => i).filter(i => story[i].ends_with("LOST")).map(i => log[i])
  hindsight.Losses { log, lost }
}

// The calls that these records end, and that a report would count.
fn counted_in(log: [Record]) -> List<Finding> {
  findings_in(state_with(log, with_three_cars), with_three_cars)
    .filter(finding => finding is :ended(judged) and judged.is_complete)
}

// Just the waits to go down from floor 12.
fn counted_waits_in(log: [Record]) -> List<Wait> {
  counted_in(log).filter_map(wait_in).filter(wait => goes_down_from_12(wait.call))
}

// What a report says of a call, if it counts it. Only a wait has a length and a car.
data Told {
  pressed_at: Moment,
  answer: (Duration, Name)?,
  presses: Int,
  causes: Causes,
  service: Service,
}

fn Told.new(call: Call, wait: Wait?) -> Told {
  // Of two holds that are as long, either will do.
  hold = call.causes.longest_hold.map(it => Hold { car: "any", floor: 1, length: it.length })
  Told {
    pressed_at: call.pressed_at,
    answer: wait.map(it => (it.length(), it.opening.car)),
    presses: call.presses,
    causes: Causes { ..call.causes, longest_hold: hold },
    service: call.service(),
  }
}

// The wait with no cause but being left behind, as a car that's hidden elsewhere may change others.
fn outline_of(wait: Wait) -> Told {
  Told { ..Told(wait.call, wait), causes: Causes { left_behind: wait.call.causes.left_behind } }
}

// Whether it's the true call, or lacks only as many presses as README.md lets it.
fn Told.passes_for(self, truth: Told, missable_presses: Int) -> Bool {
  truth == self or truth == Told { ..self, presses: @presses + missable_presses }
}

// Checks each counted wait's watch, among cars that stand open together. Returns how many of those
// waits never happened.
fn count_wrong_waits(story: [Text]) -> Int {
  hindsight.Losses { log: told, lost } = losses_in(story)
  log = ties.in_order(told.sorted_by(record => (record.at, record.controller[..])))
  losses = hindsight.Losses { log, lost }
  truth = replay_log(log).waits.map(outline_of)
  var wrong = 0
  for wait in counted_waits_in(log.filter(record => not lost.has(record))) {
    from = losses.start_of_watch(wait)
    expect not lost.any(record => from <= record.at <= wait.answered_at())
    if losses.hides_the_end_of(wait) { continue }
    expect not lost.any(record => from <= record.at <= losses.end_of_visit(wait))

    // No later record would have changed it either, but a lit press that was lost after its watch.
    // An opening that was lost after its car's turn may change only its count of presses.
    findable = log.filter(
      record => not (record.at > wait.watched_until
        and record.event is :press(_, _, true)
        and lost.has(record))
    )
    (outline, missable) = (outline_of(wait), losses.missable_presses(wait))
    mended = replay_log(findable.filter(record => record.at >= from or not lost.has(record)))
    expect mended.waits.any(
      other => outline.passes_for(outline_of(other), missable)
        and other.call.causes == wait.call.causes
    )

    if not truth.has(outline) {
      expect losses.can_hide_from(wait)
        or replay_log(findable).waits.any(other => outline.passes_for(outline_of(other), missable))
      wrong += 1
    }
  }

  wrong
}

// Returns how many of the counted calls never happened, among outages and cancellations. Each has
// to be one that README.md allows.
fn count_wrong_calls(story: [Text]) -> Int {
  losses = losses_in(story)
  truth = findings_in(state_with(losses.log, with_three_cars), with_three_cars)
    .map(finding => Told(finding.call(), wait_in(finding)))
  var wrong = 0
  for finding in counted_in(records_of(story)) {
    wait = wait_in(finding)
    told = Told(finding.call(), wait)
    if truth.has(told) { continue }
    missable = wait.map(it => losses.missable_presses(it)) else 0
    expect losses.can_mislead(finding) or truth.any(other => told.passes_for(other, missable))
    wrong += 1
  }

  wrong
}

// ## Drawn stories

test "whichever records are lost among bunched cars, a counted wait is one that happened" (
  seed: u64,
) {
  story = bunched_story(seed, takes_turns: true)
  truth = counted_waits_in(records_of(story)).map(outline_of)
  for wait in counted_waits_in(records_of(losing(story, 60, seed))) {
    expect truth.has(outline_of(wait))
  }
}

test "among cars that are open together, a counted wait is wrong only as README.md allows" (
  seed: u64,
) {
  _ = count_wrong_waits(each(bunched_with_losses(seed), quiet_with_losses(seed)))
}

test "among outages and cancellations, a counted call is wrong only as README.md allows" (
  seed: u64,
) {
  _ = count_wrong_calls(troubled_with_losses(seed))
}

// ## Stories that the drawing found

test "an opening that's lost between a turn and a lit press leaves out the press at the open car" {
  story = among_beats([
    "-200 b PASS 3 up 10",
    "0 hall PRESS 12 down",
    "40 a OPEN 12 down",
    "42 hall PRESS 12 down",
    "46 a OPEN 12 idle",
    "50 a CLOSE 12 10",
    "200 b OPEN 12 down LOST",
    "210 b CLOSE 12 10",
    "3000 hall PRESS 12 down lit",
    "3020 a OPEN 12 down",
    "3030 a CLOSE 12 10",
  ])
  expect before_and_after_arrival(story)
    == (
      ["0:40 from 07:00:00, pressed once, answered by car a", set_aside],
      [
        "0:40 from 07:00:00, pressed twice, answered by car a",
        "0:20 from 07:50:00, pressed once, answered by car a",
      ],
    )
}

// Fewer than one story in a thousand has a wrong wait, so these were picked out of 100,000.
test "the stories in which a gap was overlooked, or can't be noticed, stay as README.md says" {
  expect count_wrong_waits(
    bunched_with_losses(each<u64>(735, 1_811, 2_379, 31_206, 44_035, 74_432, 88_408, 88_482))
  ) == 0
  expect count_wrong_waits(bunched_with_losses(each<u64>(43, 3_586))) == 0
  expect count_wrong_waits(bunched_with_losses(each<u64>(20_067, 37_775, 72_936))) == 1
}

test "a lit press that's lost after the 30 seconds leaves the wait as it was without it" {
  expect count_wrong_waits(bunched_with_losses(each<u64>(3_793, 12_706, 13_219))) == 1
}

test "a wait is over once a car with room has followed a full one, though its own is still open" {
  expect count_wrong_waits(bunched_with_losses(each<u64>(14_601, 14_995, 16_014, 24_027))) == 0
}

test "a gap that shows at the same time as a press, or that hasn't shown yet, is judged likewise" {
  expect count_wrong_waits(bunched_with_losses(each<u64>(45_820, 79_523, 86_650))) == 0
}

test "a car that's hidden at a CANCEL, or a CANCEL that's lost before a restart, makes a wrong wait" {
  expect count_wrong_calls(troubled_with_losses(each<u64>(13_461, 13_550))) > 0
}

test "a lost opening before a lit press leaves the presses at a car that turned out of its wait" {
  expect count_wrong_calls(troubled_with_losses(each<u64>(11_678, 17_158, 35_238))) > 0
  expect count_wrong_waits(quiet_with_losses(5_124)) == 1
}
