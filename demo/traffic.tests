// These tests compare the server's waits with what happened to the made-up residents.
import random
import /src/hindsight
import /src/landings { Wait }
import /src/records { Name, Record }
import /src/state { State }

const seven_in_korea = Moment.from_seconds(1_578_261_600)
const names: List<Name> = ["hall", "a", "b"]

fn rush_hour(seed: Int) -> Traffic {
  var traffic = Traffic(seven_in_korea, u64(seed))
  traffic.run(1h)
  traffic.wind_down()
  traffic
}

fn record_of(line: Str) -> Record {
  records.parse(line) else panic("the simulation's lines are well formed")
}

fn deliver(edit state: State, lines: [Text]) {
  for line in lines {
    expect state.add(record_of(line), names, seven_in_korea + 24h) is :saved | :duplicate
  }
}

fn as_told(wait: Wait) -> TrueWait {
  TrueWait {
    floor: wait.call.floor,
    going: if wait.call.direction is :up { 1 } else { -1 },
    pressed_at: wait.call.pressed_at,
    answered_at: wait.call.pressed_at + wait.length(),
    car: wait.opening.car,
    times_left_behind: wait.call.causes.left_behind,
  }
}

fn in_order(waits: [TrueWait]) -> List<TrueWait> {
  waits.sorted_by(wait => (wait.pressed_at, wait.floor))
}

// Returns the complete waits, and the number of other calls.
fn found_in(state: State) -> (List<TrueWait>, Int) {
  var complete = List<TrueWait>(), others = 0
  state.each_finding(names, seven_in_korea, seven_in_korea + 24h, finding => {
    if finding.counted_wait() is some(wait) { complete.push(as_told(wait)) } else { others += 1 }
  })

  (in_order(complete), others)
}

test "the waits are the residents' own, however the records are shuffled and repeated" {
  seed = each(0..6)
  traffic = rush_hour(seed)
  var lines = traffic.lines + traffic.lines[..500], rng = random.new(u64(seed)), state = State.new()
  rng.shuffle(edit lines)
  deliver(edit state, lines)
  expect found_in(state) == (in_order(traffic.waits), 0)
  expect traffic.waits.any(wait => wait.times_left_behind > 0)
}

test "each wait's causes are what the cars did during it" {
  traffic = rush_hour(each(0..3))
  var state = State.new(), waits = List<Wait>()
  deliver(edit state, traffic.lines)
  state.each_finding(names, seven_in_korea, seven_in_korea + 24h, finding => {
    if finding is :ended(judged) and judged.ending is :answered(wait) { waits.push(wait) }
  })

  log = traffic.lines.map(line => record_of(line))
  expect waits.size == traffic.waits.size
  hindsight.expect_true_causes(waits, log.sorted_by(record => (record.at, record.controller[..])))
}

test "settling the older records changes no wait" {
  traffic = rush_hour(each(0..3))
  var state = State.new()
  deliver(edit state, traffic.lines)
  for _ in 0..12 {
    state.settle(names, max_recent: 0, at_once: 307)
    expect found_in(state) == (in_order(traffic.waits), 0)
  }
}

test "whichever records are lost, a wait that's counted is one that happened" {
  (seed, one_in) = (each(60..72), each(100, 400))  // Seed 68 loses a first press.
  traffic = rush_hour(seed)
  var rng = random.new(u64(seed)), state = State.new()
  deliver(edit state, traffic.lines.filter(_ => rng.below(one_in) > 0))

  (complete, others) = found_in(state)
  expect complete.size > 0 and others > 0
  for wait in complete { expect traffic.waits.has(wait) }
}
