import random
import ./drawn { bunched_story, quiet_story }
import ./findings { has_all_records }
import ./hindsight
import ./queries
import ./records { Direction }
import ./stories {
  between_far_beats, findings_in, morning, records_of, settled_state_of, state_of, state_with,
  verdicts_in, wait_beside, with_one_car, with_three_cars, with_two_cars,
}

fn at(seconds: Int) -> Moment { Moment.from_seconds(seconds) }

fn State.beat(edit self, controller: Name, number: Number, seconds: Int) -> Receipt {
  @add(Record { controller, number, at: at(seconds), event: :beat }, with_one_car, at(1_000))
}

fn State.has_hall(self, from: Int, until: Int) -> Bool {
  has_all_records(self, ["hall"], at(from), at(until))
}

test "a skipped number is a gap until its record arrives" {
  var state = State {}
  for number in [1, 2, 4, 5] { expect state.beat("hall", number, 10 * number) == :saved }
  expect state.has_hall(11, 19) and state.has_hall(41, 49)
  expect not state.has_hall(11, 20) and not state.has_hall(40, 49) and not state.has_hall(11, 49)

  expect state.beat("hall", 3, 30) == :saved
  expect state.has_hall(11, 49) and state.runs.size() == 1
}

test "records are missing before a controller's first, after its last and across a restart" {
  var state = State {}
  for (number, seconds) in [(1, 10), (2, 20), (1, 30), (2, 40)] {
    expect state.beat("hall", number, seconds) == :saved
  }

  expect state.has_hall(11, 19) and state.has_hall(31, 39)
  expect not state.has_hall(9, 19) and not state.has_hall(19, 31) and not state.has_hall(31, 41)
}

test "one controller's records don't stand in for another's" {
  var state = State {}
  for number in 1..=2 { _ = state.beat("a", number, 10 * number) }
  expect not has_all_records(state, with_one_car, at(11), at(19))
  for number in 1..=2 { _ = state.beat("hall", number, 10 * number) }
  expect has_all_records(state, with_one_car, at(11), at(19))
}

test "a record is refused if it's from a stranger or the future, or contradicts the others" {
  var state = State {}
  for number in 1..=2 { _ = state.beat("hall", number, 10 * number) }
  expect state.beat("hall", 2, 20) == :duplicate
  expect state.beat("b", 1, 10) == :unknown
  expect state.beat("hall", 3, 1_061) == :future
  expect state.beat("hall", 3, 15) == :conflict  // Its clock was set back.

  changed = Record { controller: "hall", number: 2, at: at(20), event: :press(3, :up, false) }
  expect state.add(changed, with_one_car, at(1_000)) == :conflict
  expect state.recent.size() == 2
  expect state.beat("hall", 3, 1_060) == :saved
}

test "a restart that the numbers hid becomes a gap, once one of the delayed records arrives" {
  var state = State {}
  for (number, seconds) in [(1, 10), (2, 20), (3, 90), (4, 99), (1, 70)] {
    expect state.beat("hall", number, seconds) == :saved
  }

  expect state.has_hall(11, 19) and state.has_hall(91, 98)
  expect not state.has_hall(21, 69) and not state.has_hall(71, 89)

  expect state.beat("hall", 2, 80) == :saved
  expect state.has_hall(71, 98) and not state.has_hall(21, 69)
}

type FewNumbers = Int where 1 <= it <= 8

// Record n is from second 10 n.
test "in any order of arrival, a time is covered just if the records around it are all here" (
  arrivals: List<FewNumbers>,
) {
  var state = State {}
  for number in arrivals { _ = state.beat("hall", number, 10 * number) }
  for first in 0..=9 {
    for last in first..=9 {
      var are_all_here = true
      for number in first..=last + 1 {
        are_all_here = are_all_here and arrivals.any(it => it == number)
      }

      expect state.has_hall(10 * first + 4, 10 * last + 6) == are_all_here
    }
  }
}

// A controller starts once for each of `lengths`, and sends that many records.
test "however often a controller restarts, and in any order of arrival, each start is one run" (
  lengths: [FewNumbers; 4],
  seed: u64,
) {
  var rng = random.new(seed), sent = List<Mark>(), truth = List<(Mark, Mark)>(), now = 0
  for length in lengths {
    for number in 1..=length {
      now += if number == 1 { 1 + rng.below(9) } else { rng.below(3) }
      sent.push(Mark { at: at(now), number })
    }

    truth.push((sent[sent.size - length], sent[sent.size - 1]))
  }

  var state = State {}, refused = List<Mark>()
  rng.shuffle(edit sent)
  for mark in sent {
    receipt = state.beat("hall", mark.number, mark.at.seconds())
    if receipt is :saved { continue }

    // It can't be told from a clock that was set back, if its number is beyond the run that it's
    // in.
    expect receipt == :conflict
    expect state.runs_of("hall")
      .any(run => run.first < mark < run.last and mark.number > run.last.number)
    refused.push(mark)
  }

  // Every restart is a gap, and whatever was refused is in one.
  for run in state.runs_of("hall") {
    expect truth.any(((first, last)) => first <= run.first and run.last <= last)
  }

  for mark in refused {
    expect state.beat("hall", mark.number, mark.at.seconds()) == :saved
  }

  expect state.runs_of("hall").map(run => (run.first, run.last)) == truth
}

// ## Silence after an OUT

// Each of `lines` is a record of car a's, with its number and its second.
fn State.hear(edit self, lines: [(Number, Int, Event)]) {
  for (number, seconds, event) in lines {
    record = Record { controller: "a", number, at: at(seconds), event }
    expect @add(record, with_one_car, at(1_000)) == :saved
  }
}

fn State.has_car(self, from: Int, until: Int) -> Bool {
  has_all_records(self, ["a"], at(from), at(until))
}

test "silence after an OUT isn't missing, unless the next record skips a number" {
  var state = State {}
  state.hear([(1, 10, :beat), (2, 20, :out)])
  expect state.has_car(11, 900) and not state.has_car(10, 900)

  (number, is_whole) = each<(Number, Bool)>((3, true), (1, true), (4, false), (2, false))
  state.hear([(number, 90, :beat), (number + 1, 99, :beat)])
  for (from, until) in [(11, 20), (11, 98), (20, 90), (50, 60), (90, 98)] {
    expect state.has_car(from, until) == is_whole
  }

  expect state.has_car(11, 19) and state.has_car(91, 98) and not state.has_car(11, 99)
}

test "a car's silence is excused after a press of its own, but not once it's back in service" {
  event =
    each<Event>(:press(3, :up, false), :out, :beat, :pass(3, :up, 0), :open(3, none), :close(3, 0))
  var state = State {}
  state.hear([(1, 10, :out), (2, 20, event)])
  expect state.has_car(11, 900) == (event is :press(_, _, _) | :out)
}

test "a restart after an OUT is no gap, even if the numbers hid it or the OUT has been settled" {
  (event, is_whole) = each<(Event, Bool)>((:out, true), (:beat, false))
  var state = State {}
  state.hear([(1, 10, event)])
  if each(false, true) { state.settle(with_one_car, max_recent: 0) }
  state.hear([(2, 20, :press(3, :up, false)), (3, 90, :beat), (1, 70, :beat), (2, 80, :beat)])
  expect state.has_car(11, 89) == is_whole and not state.has_car(11, 90)
}

// ## Settling

const days_later = 4 * 86_400

test "old records are dropped, and their waits stay" {
  state = settled_state_of([
    "-900 hall BEAT",
    "-900 a BEAT",
    "0 hall PRESS 9 down",
    "40 a OPEN 9 down",
    "50 a CLOSE 9 10",
    "60 hall BEAT",
    "60 a BEAT",
    "70 hall PRESS 3 down",
    "75 hall BEAT LOST",
    "80 a OPEN 3 down",
    "90 a CLOSE 3 10",
    "{days_later} hall BEAT",
  ])
  expect state.recent.size() == 1 and state.waits.size() == 2
  expect verdicts_in(state, with_one_car) == ["40s", "incomplete"]
}

test "a press doesn't restart a wait whose first press has been settled" {
  state = settled_state_of([
    "-900 hall BEAT",
    "-900 a BEAT",
    "0 hall PRESS 9 down",
    "{days_later} hall PRESS 9 down",
    "{days_later + 5} a OPEN 9 down",
    "{days_later + 9} hall BEAT",
    "{days_later + 9} a BEAT",
  ])
  expect state.recent.size() == 4
  expect verdicts_in(state, with_one_car) == ["{days_later + 5}s"]
}

test "a record is taken for three days, and is late once a later one has been settled" {
  var state = State {}
  for (seconds, receipt) in [(0, Receipt.saved), (72 * 3_600, :saved), (-1, :saved)] {
    record = Record { controller: "a", number: 5, at: morning + seconds * 1s, event: :beat }
    expect state.add(record, with_one_car, morning + 100h) == receipt
    state.settle(with_one_car)
  }

  late = Record { controller: "hall", number: 1, at: morning - 1s, event: :press(9, :up, false) }
  expect state.add(late, with_one_car, morning + 100h) == :late
  expect state.add(Record { ..late, at: morning }, with_one_car, morning + 100h) == :saved
}

test "records are settled early if there are too many" {
  story: List<Text> = ["0 hall PRESS 9 down", "40 a OPEN 9 down", "50 a CLOSE 9 10"]
  var state = state_of(between_far_beats(story, with_one_car))
  state.settle(with_one_car, max_recent: 7)
  expect state.recent.size() == 7
  state.settle(with_one_car, max_recent: 6)
  expect state.recent.size() == 0 and verdicts_in(state, with_one_car) == ["40s"]
}

test "a gap lasts until its closing, wherever the settled records end" {
  (car_b, outcome) = each<(List<Text>, Str)>(
    (["-200 b OPEN 3 up", "-150 b BEAT LOST", "150 b CLOSE 3 10"], "incomplete"),
    (["-200 b OPEN 3 up LOST", "120 b BEAT LOST", "150 b CLOSE 3 10"], "incomplete"),
    (["-200 b OPEN 3 up LOST", "10 b CLOSE 3 10"], "incomplete"),
    (["-200 b OPEN 3 up", "150 b CLOSE 3 10"], "100s"),
    (["-200 b PASS 2 up 10", "160 b OPEN 3 up LOST", "190 b CLOSE 3 10"], "100s"),
  )
  var state = state_of(wait_beside(car_b))
  while state.recent.size() > 0 {
    expect verdicts_in(state) == [outcome]
    state.settle(with_two_cars, max_recent: 0, at_once: 1)
  }
}

test "a gap is judged rightly after an earlier release, which kept no first moves, has settled some" {
  (car_b, outcome) = each<(List<Text>, Str)>(
    (["-200 b OPEN 3 up", "-150 b BEAT LOST", "150 b CLOSE 3 10"], "incomplete"),
    (["-200 b OPEN 3 up", "150 b CLOSE 3 10"], "100s"),
    (["-200 b OPEN 3 up", "10 b CLOSE 3 10"], "100s"),
    (["-200 b PASS 2 up 10", "160 b OPEN 3 up LOST", "190 b CLOSE 3 10"], "100s"),
  )
  var state = state_of(wait_beside(car_b))
  state.settle(
    with_two_cars,
    max_recent: 0,
    at_once: state.recent.all().before(morning - 60s).count(),
  )
  state.first_moves = store.Table()
  expect state.settled.update(0, settled => { settled.moves_kept_after = none })
  while state.recent.size() > 0 {
    expect verdicts_in(state) == [outcome]
    state.settle(with_two_cars, max_recent: 0, at_once: 1)
  }
}

test "however records are lost, shuffled, repeated and settled, a report has each press once" (
  seed: u64,
) {
  controllers = with_three_cars
  var rng = random.new(seed), shuffled = State {}
  log = records_of(bunched_story(seed)).filter(_ => rng.below(100) > 0)
  var arrivals = log + log.filter(_ => rng.below(4) == 0)
  rng.shuffle(edit arrivals)
  in_order = state_with(log, controllers)
  for record in arrivals {
    expect shuffled.add(record, controllers, morning + 24h) is :saved | :duplicate
  }

  expected = findings_in(in_order, controllers)
  for direction in Direction.all {
    calls = expected.map(finding => finding.call()).filter(call => call.direction == direction)
    expect calls.sum(call => call.presses)
      == log.count(record => record.event is :press(_, way, _) and way == direction)
  }

  while shuffled.recent.size() > 0 {
    shuffled.settle(controllers, max_recent: 0, at_once: 1 + rng.below(400))
    expect shuffled.add(log[0], controllers, morning + 24h) is :late | :duplicate
    expect findings_in(shuffled, controllers) == expected
  }
}

test "in any order of arrival, and however it's settled, a call is set aside just for a gap" (
  seed: u64,
) {
  controllers = with_three_cars
  lines = each(bunched_story(seed), quiet_story(seed))
  var rng = random.new(seed)
  log = records_of(lines).filter(_ => rng.below(50) > 0)
  var arrivals = copy log
  rng.shuffle(edit arrivals)
  var state = state_with(arrivals, controllers)
  expect_gaps_as_in(log, controllers, edit state, edit rng)
}

// Settles the state, which has just these records, a part at a time.
fn expect_gaps_as_in(log: [Record], controllers: [Name], edit state: State, edit rng: random.Rng) {
  by_controller = controllers.map(name => log.filter(record => record.controller == name))
  gaps = by_controller.flat_map(own => hindsight.gaps_before(own))
  in_service = by_controller.filter(own => not hindsight.ends_with_out(own))
  all_heard_at = in_service.map(own => own[own.size - 1].at).min() else panic("the hall is")
  now = log[log.size - 1].at
  while state.recent.size() > 0 {
    state.settle(controllers, max_recent: 0, at_once: 1 + rng.below(1_000))
    for finding in findings_in(state, controllers) {
      (is_counted, until, lag) = match finding {
        :ended(judged) => (judged.is_complete, judged.ending.watched_until(), 0s)
        :unanswered(_) | :lost(_) => (finding is :unanswered(_), now, 2m)
      }

      from = start_of_watch(finding.call())
      has_gap = gaps.any(gap => gap.from <= until and from <= gap.until)
      expect is_counted == (not has_gap and until - lag < all_heard_at)
    }
  }
}

// Sends each record in any order until it's taken, as a controller would, and returns those that
// were. One can be refused for good if lost records hide a restart.
fn State.add_shuffled(
  edit self,
  log: [Record],
  controllers: [Name],
  edit rng: random.Rng,
) -> List<Record> {
  var unsent = copy log
  rng.shuffle(edit unsent)
  loop {
    refused = unsent.filter(record => @add(record, controllers, morning + 24h) is :conflict)
    if refused.size == unsent.size { return log.filter(record => not refused.has(record)) }
    unsent = refused
  }
}

test "however records are lost and settled, an outage sets a call aside only by a skipped number" (
  seed: u64,
) {
  controllers = with_three_cars
  var rng = random.new(seed), state = State {}
  told = records_of(quiet_story(seed, is_troubled: true))
  log = state.add_shuffled(told.filter(_ => rng.below(100) > 0), controllers, edit rng)
  expect_gaps_as_in(log, controllers, edit state, edit rng)
}

test "in any order of arrival, and however it's settled, each call and outage is counted once" (
  seed: u64,
) {
  controllers = with_three_cars
  var rng = random.new(seed), in_order = State {}, shuffled = State {}
  log = records_of(quiet_story(seed, is_troubled: true))
  expect in_order.add_all(log.map(record => some(record)), controllers, morning + 24h)
    .all(it => it is :saved)
  expect shuffled.add_shuffled(log, controllers, edit rng) == log

  expected = findings_in(in_order, controllers)
  calls = expected.map(finding => finding.call())
  expect calls.sum(call => call.presses) == log.count(record => record.event is :press(_, _, _))
  (full, short) = (queries.Filter { service: :full }, queries.Filter { service: :short })
  expect calls.all(call => full.admits(call) != short.admits(call))

  outages = hindsight.outages_in(log)
  while shuffled.recent.size() > 0 {
    shuffled.settle(controllers, max_recent: 0, at_once: 1 + rng.below(600))
    expect findings_in(shuffled, controllers) == expected
    found = shuffled.outages_in(morning, morning + 24h)
    expect found.size == outages.size and outages.all(outage => found.has(outage))
  }
}

// ## Rules about stored data

fn is_allowed(change: fn(edit State)) -> Bool {
  before = settled_state_of([
    "0 hall PRESS 9 down",
    "40 a OPEN 9 down",
    "50 a CLOSE 9 10",
    "{days_later} hall BEAT",
  ])
  var after = copy before, tx = saved_state.fake_tx("", morning)
  change(edit after)
  saved_state.run_rules(before, after, edit tx)
  tx.broken_rule is none
}

test "a change can add a record or settle one, but can't drop, alter or repeat one" {
  kept: RecordKey = (morning + days_later * 1s, "hall", 2)
  expect is_allowed(state => state.recent.put((morning + 51s, "a", 3), :beat))
  expect is_allowed(state => state.settle(with_one_car, max_recent: 0))

  expect not is_allowed(state => state.recent.remove(kept))
  expect not is_allowed(state => state.recent.put(kept, :close(9, 10)))
  expect not is_allowed(state => state.recent.put((morning + 50s, "a", 2), :close(9, 10)))
  expect not is_allowed(state => state.settled.put(0, Settled { tower: Tower(), through: morning }))
  expect not is_allowed(state => state.settled.remove(0))
}

test "a change can't remove a settled wait" {
  expect not is_allowed(state => state.waits.remove((morning, 0)))
}

test "a change can't remove a settled cancellation or outage" {
  var before =
    state_of(between_far_beats(["0 hall PRESS 9 down", "5 a OUT", "20 hall CANCEL 9 down"]))
  before.settle(with_one_car, max_recent: 0)
  var after = copy before, tx = saved_state.fake_tx("", morning)
  if each(false, true) { after.canceled.clear() } else { after.outages.clear() }
  saved_state.run_rules(before, after, edit tx)
  expect tx.broken_rule is not none
}
