// Helpers that let a test tell a story in a few lines.
import random
import ./findings { Finding }
import ./landings { Call, CanceledCall, Ending, Wait }
import ./queries
import ./records { Name, Record }
import ./reports
import ./state { State }
import ./tower { Tower }

// Monday 6 January 2020, 07:00 in Korea.
pub const morning = Moment.from_seconds(1_578_261_600)

// Turns lines such as "30 a OPEN 12 down", which begin with the seconds since `morning`, into
// numbered records. A line that ends with "LOST" uses up its number, and is left out. One that ends
// with "FIRST", before any "LOST", has number 1.
pub fn records_of(story: [Text]) -> List<Record> {
  var numbers = Map<Text, Int>(), found = List<Record>()
  for line in story {
    words = line.replace(" FIRST", "").words().map(word => Text(word))
    if line.contains(" FIRST") { numbers[words[1]] = 0 }
    numbers.increment(words[1])
    if line.ends_with("LOST") { continue }
    number = numbers.get(words[1]) else panic("it has just been counted")
    text = "{words[1]} {number} {morning + seconds_of(line) * 1s} {words[2..].join(" ")}"
    found.push(records.parse(text) else panic("a story's lines are well formed"))
  }

  found
}

pub fn seconds_of(line: Str) -> Int {
  line.cut(' ').0.to_int() else panic("a line begins with its time")
}

pub const with_one_car: List<Name> = ["hall", "a"]
pub const with_two_cars: List<Name> = ["hall", "a", "b"]
pub const with_three_cars: List<Name> = ["hall", "a", "b", "c"]

// The server's clock, which is ahead of every story.
pub const long_after = morning + 2_400h

// Each controller beats only once long before these things happen, and once long after.
pub fn between_far_beats(events: [Text], controllers: [Name] = with_two_cars) -> List<Text> {
  controllers.map(name => "-90000 {name} BEAT")
    + events
    + controllers.map(name => "90000 {name} BEAT")
}

// Car a leaves floor 12 with room at -300, and then these things happen. The hall and both cars
// beat every 30 seconds, until `quiet_for` after the last, except while they're out of service. A
// line can stand in for a beat.
pub fn among_beats(events: [Text], quiet_for: Int = 300) -> List<Text> {
  var story: List<Text> = ["-310 a OPEN 12 down", "-300 a CLOSE 12 10"]
  story.extend(events)
  last = story.map(line => seconds_of(line)).max() else panic("it isn't empty")
  for seconds in -420..=last + quiet_for by 30 {
    beating = with_two_cars.filter(name => not is_out_after(events, name, seconds))
    beats = beating.map(name => "{seconds} {name} BEAT")
    story += beats.filter(beat => not events.any(line => line.starts_with(beat)))
  }

  story.sorted_by(line => seconds_of(line))
}

fn is_out_after(events: [Text], car: Name, seconds: Int) -> Bool {
  own = events.filter(line => line.words().get(1) == car and seconds_of(line) <= seconds)
  own.sorted_by(line => seconds_of(line)).last()?.words().get(2) == "OUT"
}

// A call from second 0 is answered at 100, while car b does these things.
pub fn wait_beside(car_b: [Text]) -> List<Text> {
  var events: List<Text> = ["0 hall PRESS 12 down", "100 a OPEN 12 down", "110 a CLOSE 12 10"]
  events.extend(car_b)
  among_beats(events)
}

// A call from second 0 is answered at 40, by a car that leaves just full.
pub const full_car: List<Text> = ["0 hall PRESS 12 down", "40 a OPEN 12 down", "50 a CLOSE 12 80"]

// The story as it is once its lost records have arrived.
pub fn with_nothing_lost(story: [Text]) -> List<Text> {
  story.map(line => Text(line.trim_suffix(" LOST")))
}

// ## Giving a story to a tower alone, which knows nothing of gaps

// Returns the calls that these records end.
pub fn apply_all(edit tower: Tower, log: [Record]) -> List<Ending> {
  var ended = List<Ending>()
  for record in log { tower.apply(record, edit ended) }
  ended
}

// `waits` include those that a later record could still change.
pub data Replay { waits: List<Wait>, canceled: List<CanceledCall>, unanswered: List<Call> }

pub fn replay_log(log: [Record]) -> Replay {
  var tower = Tower()
  (ended, now) = (apply_all(edit tower, log), log[log.size - 1].at)
  Replay {
    waits: waits_among(ended) + tower.provisional_waits(now),
    canceled: ended.filter_map(ending => if ending is :canceled(it) { it } else { none }),
    unanswered: tower.unanswered_calls(now),
  }
}

pub fn replay(story: [Text]) -> Replay { replay_log(records_of(story)) }

// Each wait, and then each call with no answer, as in "12 down from 0: a in 40s".
pub fn Replay.outcomes(self) -> List<(Text, Call)> {
  @waits.map(wait => ("{call_text(wait.call)}: {wait.opening.car} in {wait.length()}", wait.call))
    + @unanswered.map(call => ("{call_text(call)}: unanswered", call))
}

pub fn outcome_of(story: [Text]) -> List<Text> { replay(story).outcomes().map(it => it.0) }

// Each outcome, with the times that its caller was left behind.
pub fn left_behind_in(story: [Text]) -> List<(Text, Int)> {
  replay(story).outcomes().map(((outcome, call)) => (outcome, call.causes.left_behind))
}

// Each outcome, with its number of presses.
pub fn pressed_in(story: [Text]) -> List<(Text, Int)> {
  replay(story).outcomes().map(((outcome, call)) => (outcome, call.presses))
}

pub fn call_text(call: Call) -> Text {
  "{call.floor} {call.direction.name} from {(call.pressed_at - morning).seconds()}"
}

pub fn goes_down_from_12(call: Call) -> Bool { call.floor == 12 and call.direction is :down }

pub fn waits_among(ended: [Ending]) -> List<Wait> {
  ended.filter_map(ending => if ending is :answered(wait) { wait } else { none })
}

// The wait, whether or not it's counted.
pub fn wait_in(finding: Finding) -> Wait? {
  if finding is :ended(judged) and judged.ending is :answered(wait) { wait } else { none }
}

// ## Giving a story to the server's state

// It has saved all of these records, and settled none.
pub fn state_with(log: [Record], controllers: [Name] = with_two_cars) -> State {
  var state = State.new()
  for record in log { expect state.add(record, controllers, long_after) == :saved }
  state
}

pub fn state_of(story: [Text]) -> State { state_with(records_of(story)) }

// The same, but whatever is old enough is settled after each record, as the server does.
pub fn settled_state_of(story: [Text]) -> State {
  var state = State.new()
  for record in records_of(story) {
    expect state.add(record, with_one_car, long_after) == :saved
    state.settle(with_one_car)
  }

  state
}

// The state may have some of the story's records already.
pub fn deliver(edit state: State, story: [Text]) {
  for record in records_of(story) {
    expect state.add(record, with_two_cars, long_after) is :saved | :duplicate
  }
}

// ## Reading reports

pub fn report_on(state: State, command: Str, controllers: [Name] = with_two_cars) -> Text {
  (name, options) = command.cut(' ')
  reports.run(state, controllers, queries.parse(name, options else ""))
}

// The report's lines with one space between words, and without the usual place and day.
pub fn ask(state: State, command: Str, controllers: [Name] = with_two_cars) -> List<Text> {
  report_on(state, command, controllers)
    .replace("floor 12 going down, from 2020-01-06", "from")
    .lines()
    .map(line => line.words().list().join(" "))
}

// LONGEST without the usual place and day. It also leaves out the line for no cause, once it has
// checked that a call has that just if it has no other.
pub fn longest_in(state: State) -> List<Text> {
  report = report_on(state, "LONGEST").replace("  floor 12 going down, from 2020-01-06", " from")
  lines = report.lines()
  is_cause = lines.map(line => line.starts_with(" "))
  for i, line in lines {
    if line.contains(", pressed ") { expect is_cause.get(i + 1) == true }
    if line.trim() == no_cause { expect not is_cause[i - 1] and is_cause.get(i + 1) != true }
  }

  lines.map(line => Text(line.trim())).filter(line => line != no_cause)
}

pub fn longest_after(events: [Text], quiet_for: Int = 300) -> List<Text> {
  longest_in(state_of(among_beats(events, quiet_for)))
}

pub const no_cause = "no car went by, and none stopped elsewhere"
pub const left_once = "left behind by a full car once"
pub const set_aside = "Waits left out, as they overlap missing records: 1"

// That's wait_beside's.
pub const wait_until_100 = "1:40 from 07:00:00, pressed once, answered by car a"

// Three cars bunch around floor 12, mostly full and mostly going down, and often stand open there
// together. If they take turns, they open for the down button one at a time, never the same one
// twice running, and don't turn round. Apart from beats, no two records have the same time.
pub fn bunched_story(seed: u64, takes_turns: Bool = false) -> List<Text> {
  cars: List<Text> = ["a", "b", "c"]
  places: List<Text> = ["12 down", "12 down", "12 down", "12 down", "12 up", "12 idle", "3 up"]
  var rng = random.new(seed), story = List<Text>(), open_at = Map<Text, Text>(), now = 0
  var last_car = "", lit = Set<Text>()
  for step in 0..400 {
    if step % 3 == 0 { story += (cars + ["hall"]).map(name => "{now} {name} BEAT") }
    now += 1 + rng.below(if rng.below(4) == 0 { 20 } else { 6 })
    (car, place) = (cars[rng.below(cars.size)], places[rng.below(places.size)])
    (way, load) =
      (if rng.below(5) == 0 { "up" } else { "down" }, [30, 79, 80, 90, 90][rng.below(5)])
    is_out_of_turn = place == "12 down" and (car == last_car or open_at.get(last_car) == place)
    if rng.below(6) == 0 {
      story.push("{now} hall PRESS 12 {way}{if lit.add("12 {way}") { "" } else { " lit" }}")
    } else if open_at.get(car) == "12 down" and rng.below(12) == 0 and not takes_turns {
      story.push("{now} {car} OPEN 12 up")
      open_at[car] = "12 up"
      lit.swap_remove("12 up")
    } else if open_at.swap_remove(car) is some(stop) {
      story.push("{now} {car} CLOSE {stop.cut(' ').0} {load}")
      if load < 80 { lit.swap_remove(stop) }
    } else if rng.below(2) == 0 or (takes_turns and is_out_of_turn) {
      story.push("{now} {car} PASS 12 {way} {load}")
    } else {
      story.push("{now} {car} OPEN {place}")
      open_at[car] = place
      lit.swap_remove(place)
      if place == "12 down" { last_car = car }
    }
  }

  for car, stop in open_at {
    now += 1
    story.push("{now} {car} CLOSE {stop.cut(' ').0} 0")
  }

  story + (cars + ["hall"]).map(name => "{now + 60} {name} BEAT")
}

// Three cars serve floor 12 at a quiet time, so that nothing may happen there for 30 seconds, or
// for just about that long. They often turn round or go idle, and any press may be marked lit. If
// they take turns, they open for the down button one at a time, and a full one doesn't come
// straight back. If it's troubled, calls are canceled, and cars go out of service, where they
// repeat that or fall silent, and may restart.
pub fn quiet_story(seed: u64, takes_turns: Bool = false, is_troubled: Bool = false) -> List<Text> {
  (cars, ways): (List<Text>, List<Text>) = (["a", "b", "c"], ["down", "down", "up", "idle"])
  var rng = random.new(seed), story = List<Text>(), open_at = Map<Text, Text>(), now = 0
  var last_full = "", out = Set<Text>()
  for _ in 0..300 {
    for name in cars + ["hall"] {
      if not out.has(name) {
        story.push("{now} {name} BEAT")
      } else if rng.below(3) == 0 {
        story.push("{now} {name} OUT")
      }
    }

    now += [1 + rng.below(5), 1 + rng.below(5), 29 + rng.below(3), 1 + rng.below(90)][rng.below(4)]
    (car, way, load) = (cars[rng.below(3)], ways[rng.below(4)], [30, 90, 90][rng.below(3)])
    place = if open_at.get(car)?.cut(' ').0 == "3" { "3 {way}" } else { "12 {way}" }
    is_out_of_turn =
      place == "12 down" and (car == last_full or open_at.any((_, it) => it == place))
    if is_troubled and rng.below(7) == 0 {
      story.push("{now} {[car, "hall"][rng.below(2)]} CANCEL 12 down")
    } else if is_troubled and rng.below(12) == 0 {
      story.push("{now} {car} OUT")
      out.add(car)
      open_at.swap_remove(car)
    } else if out.swap_remove(car) {
      event = ["BEAT", "CLOSE 12 {load}", "PASS 12 down {load}"][rng.below(3)]
      story.push("{now} {car} {event}{["", " FIRST"][rng.below(2)]}")
    } else if rng.below(4) == 0 {
      story.push("{now} hall PRESS 12 down{if rng.below(3) == 0 { " lit" } else { "" }}")
    } else if open_at.get(car) is some(stop) and (stop == place or rng.below(2) == 0) {
      story.push("{now} {car} CLOSE {stop.cut(' ').0} {load}")
      if stop == "12 down" {
        last_full = if load >= 80 { car } else { "" }
      }

      open_at.swap_remove(car)
    } else if not open_at.has(car) and way != "down" {
      story.push("{now} {car} {if way == "up" { "PASS 12 down {load}" } else { "OPEN 3 up" }}")
      if way != "up" { open_at[car] = "3 up" }
    } else if not (takes_turns and is_out_of_turn) {
      story.push("{now} {car} OPEN {place}")
      open_at[car] = place
    }
  }

  for car, stop in open_at {
    now += 1
    story.push("{now} {car} CLOSE {stop.cut(' ').0} 0")
  }

  story + (cars + ["hall"]).filter(name => not out.has(name)).map(name => "{now + 60} {name} BEAT")
}

// Also marks each press that follows another with no opening between them, as a controller would.
pub fn with_every_lit_mark(story: [Text]) -> List<Text> {
  var marked = List<Text>(), is_lit = false
  for line in story {
    marked.push(if is_lit and line.ends_with("PRESS 12 down") { "{line} lit" } else { line })
    if line.contains("PRESS 12 down") { is_lit = true }
    if line.ends_with("OPEN 12 down") { is_lit = false }
  }

  marked
}

// Two cars stop at floors 3 and 12, and often change their direction while their doors are open.
pub fn turning_story(seed: u64) -> List<Text> {
  (cars, ways): (List<Text>, List<Text>) = (["a", "b"], ["up", "down", "idle"])
  var rng = random.new(seed), story = List<Text>(), open_at = Map<Text, (Int, Int)>(), now = 0
  for _ in 0..200 {
    story += cars.map(name => "{now} {name} BEAT")
    now += 1 + rng.below(15)
    (car, floor) = (cars[rng.below(2)], [3, 12][rng.below(2)])
    if rng.below(4) == 0 {
      story.push("{now} hall PRESS {floor} {ways[rng.below(2)]}")
    } else if open_at.swap_remove(car) is some((here, way)) {
      if rng.below(2) == 0 {
        story.push("{now} {car} CLOSE {here} {[30, 90][rng.below(2)]}")
      } else {
        other_way = (way + 1 + rng.below(2)) % 3
        story.push("{now} {car} OPEN {here} {ways[other_way]}")
        open_at[car] = (here, other_way)
      }
    } else {
      way = rng.below(3)
      story.push("{now} {car} OPEN {floor} {ways[way]}")
      open_at[car] = (floor, way)
    }
  }

  story + open_at.map((car, stop) => "{now + 1} {car} CLOSE {stop.0} 0")
}

// Tells a story at floor 12 a line at a time, with drawn pauses. `open` has the way that each open
// car shows, and those cars beat before each line.
pub data Teller {
  rng: random.Rng,
  lines: List<Text> = [],
  now: Int = 0,
  open: Map<Text, Text> = Map(),
  longest_pauses: List<Int> = [3, 3, 12, 40],
}

pub fn Teller.new(seed: u64) -> Teller { Teller { rng: random.new(seed) } }

fn Teller.tell(edit self, line: Str) {
  @lines += @open.map((car, _) => "{@now} {car} BEAT")
  @now += 1 + @rng.below(@longest_pauses[@rng.below(@longest_pauses.size)])
  @lines.push("{@now} {line}")
}

pub fn Teller.press(edit self) { @tell("hall PRESS 12 down{["", "", " lit"][@rng.below(3)]}") }

pub fn Teller.show(edit self, car: Str, way: Str) {
  @tell("{car} OPEN 12 {way}")
  @open[car] = way
}

pub fn Teller.close(edit self, car: Str, load: Int) {
  @tell("{car} CLOSE 12 {load}")
  @open.swap_remove(car)
}

// What follows comes within 30 seconds, if it's no more than four lines.
pub fn Teller.hurry(edit self, tell: fn(edit Teller)) {
  pauses = replace(edit @longest_pauses, [2, 7])
  tell(edit self)
  @longest_pauses = pauses
}

// The car turns round, goes idle or goes out of service.
pub fn Teller.turn(edit self, car: Str) {
  if @rng.below(2) == 0 { return @show(car, ["up", "idle"][@rng.below(2)]) }
  @tell("{car} OUT")
  @open.swap_remove(car)
}

// Presses, and moves of these cars.
pub fn Teller.improvise(edit self, cars: [Text], steps: Int) {
  for _ in 0..steps {
    car = cars[@rng.below(cars.size)]
    if @rng.below(3) == 0 {
      @press()
    } else if @open.get(car) == "down" and @rng.below(4) == 0 {
      @turn(car)
    } else if @open.get(car) == "down" or (@open.has(car) and @rng.below(2) == 0) {
      @close(car, [10, 90, 90][@rng.below(3)])
    } else {
      @show(car, "down")
    }
  }
}

// Anything may happen, and then every car leaves.
pub fn Teller.finish(edit self) -> List<Text> {
  @improvise(["a", "b", "c"], 12)
  for car in @open.keys() { @close(car, 10) }
  @lines
}
