// Helpers that let a test tell a story in a few lines, and read what the program makes of it.
import ./findings { Finding }
import ./landings { Call, CanceledCall, Ending, Wait }
import ./queries
import ./records { Name, Record }
import ./reports
import ./state { State }
import ./tower { Tower }

// Monday 6 January 2020, 07:00 in Korea.
pub const morning = Moment.from_seconds(1_578_261_600)

// Turns lines such as "30 a OPEN 12 down", which begin with the seconds since `morning`, into
// numbered records. A line that ends with "LOST" uses up its number, and is left out. One that ends
// with "FIRST", before any "LOST", has number 1.
pub fn records_of(story: [Text]) -> List<Record> {
  var numbers = Map<Text, Int>(), found = List<Record>()
  for line in story {
    words = line.replace(" FIRST", "").words().map(word => Text(word))
    if line.contains(" FIRST") { numbers[words[1]] = 0 }
    numbers.increment(words[1])
    if line.ends_with("LOST") { continue }
    number = numbers.get(words[1]) else panic("it has just been counted")
    text = "{words[1]} {number} {morning + seconds_of(line) * 1s} {words[2..].join(" ")}"
    found.push(records.parse(text) else panic("a story's lines are well formed"))
  }

  found
}

pub fn seconds_of(line: Str) -> Int {
  line.cut(' ').0.to_int() else panic("a line begins with its time")
}

pub const with_one_car: List<Name> = ["hall", "a"]
pub const with_two_cars: List<Name> = ["hall", "a", "b"]
pub const with_three_cars: List<Name> = ["hall", "a", "b", "c"]

// The server's clock, which is ahead of every story.
pub const long_after = morning + 2_400h

// Each controller beats only once long before these things happen, and once long after.
pub fn between_far_beats(events: [Text], controllers: [Name] = with_two_cars) -> List<Text> {
  controllers.map(name => "-90000 {name} BEAT")
    + events
    + controllers.map(name => "90000 {name} BEAT")
}

// Car a leaves floor 12 with room at -300, and then these things happen. The hall and both cars
// beat every 30 seconds, until `quiet_for` after the last, except while they're out of service. A
// line can stand in for a beat.
pub fn among_beats(events: [Text], quiet_for: Int = 300) -> List<Text> {
  var story: List<Text> = ["-310 a OPEN 12 down", "-300 a CLOSE 12 10"]
  story.extend(events)
  last = story.map(line => seconds_of(line)).max() else panic("it isn't empty")
  for seconds in -420..=last + quiet_for by 30 {
    beating = with_two_cars.filter(name => not is_out_after(events, name, seconds))
    beats = beating.map(name => "{seconds} {name} BEAT")
    story += beats.filter(beat => not events.any(line => line.starts_with(beat)))
  }

  story.sorted_by(line => seconds_of(line))
}

fn is_out_after(events: [Text], car: Name, seconds: Int) -> Bool {
  own = events.filter(line => line.words().get(1) == car and seconds_of(line) <= seconds)
  own.sorted_by(line => seconds_of(line)).last()?.words().get(2) == "OUT"
}

// A call from second 0 is answered at 100, while car b does these things.
pub fn wait_beside(car_b: [Text]) -> List<Text> {
  var events: List<Text> = ["0 hall PRESS 12 down", "100 a OPEN 12 down", "110 a CLOSE 12 10"]
  events.extend(car_b)
  among_beats(events)
}

// A call from second 0 is answered at 40, by a car that leaves just full.
pub const full_car: List<Text> = ["0 hall PRESS 12 down", "40 a OPEN 12 down", "50 a CLOSE 12 80"]

// Someone presses again while the first car stands open, and a second car opens for that press.
pub fn beside_second_car(rest: [Text]) -> List<Text> {
  var story: List<Text> = [
    "0 hall PRESS 12 down",
    "40 a OPEN 12 down",
    "42 hall PRESS 12 down",
    "45 b OPEN 12 down",
  ]
  story.extend(rest)
  story
}

// The story as it is once its lost records have arrived.
pub fn with_nothing_lost(story: [Text]) -> List<Text> {
  story.map(line => Text(line.trim_suffix(" LOST")))
}

// ## Giving a story to a tower alone, which knows nothing of gaps

// Returns the calls that these records end.
pub fn apply_all(edit tower: Tower, log: [Record]) -> List<Ending> {
  var ended = List<Ending>()
  for record in log { tower.apply(record, edit ended) }
  ended
}

// `waits` include those that a later record could still change.
pub data Replay { waits: List<Wait>, canceled: List<CanceledCall>, unanswered: List<Call> }

pub fn replay_log(log: [Record]) -> Replay {
  var tower = Tower()
  (ended, now) = (apply_all(edit tower, log), log[log.size - 1].at)
  Replay {
    waits: waits_among(ended) + tower.provisional_waits(now),
    canceled: ended.filter_map(ending => if ending is :canceled(it) { it } else { none }),
    unanswered: tower.unanswered_calls(now),
  }
}

pub fn replay(story: [Text]) -> Replay { replay_log(records_of(story)) }

// Each wait, and then each call with no answer, as in "12 down from 0: a in 40s".
pub fn Replay.outcomes(self) -> List<(Text, Call)> {
  @waits.map(wait => ("{call_text(wait.call)}: {wait.opening.car} in {wait.length()}", wait.call))
    + @unanswered.map(call => ("{call_text(call)}: unanswered", call))
}

pub fn outcome_of(story: [Text]) -> List<Text> { replay(story).outcomes().map(it => it.0) }

// Each outcome, with the times that its caller was left behind.
pub fn left_behind_in(story: [Text]) -> List<(Text, Int)> {
  replay(story).outcomes().map(((outcome, call)) => (outcome, call.causes.left_behind))
}

// Each outcome, with its number of presses.
pub fn pressed_in(story: [Text]) -> List<(Text, Int)> {
  replay(story).outcomes().map(((outcome, call)) => (outcome, call.presses))
}

pub fn call_text(call: Call) -> Text {
  "{call.floor} {call.direction.name} from {(call.pressed_at - morning).seconds()}"
}

pub fn goes_down_from_12(call: Call) -> Bool { call.floor == 12 and call.direction is :down }

pub fn waits_among(ended: [Ending]) -> List<Wait> {
  ended.filter_map(ending => if ending is :answered(wait) { wait } else { none })
}

// The wait, whether or not it's counted.
pub fn wait_in(finding: Finding) -> Wait? {
  if finding is :ended(judged) and judged.ending is :answered(wait) { wait } else { none }
}

// ## Giving a story to the server's state

// It has saved all of these records, and settled none.
pub fn state_with(log: [Record], controllers: [Name] = with_two_cars) -> State {
  var state = State.new()
  for record in log { expect state.add(record, controllers, long_after) == :saved }
  state
}

pub fn state_of(story: [Text]) -> State { state_with(records_of(story)) }

// The same, but whatever is old enough is settled after each record, as the server does.
pub fn settled_state_of(story: [Text]) -> State {
  var state = State.new()
  for record in records_of(story) {
    expect state.add(record, with_one_car, long_after) == :saved
    state.settle(with_one_car)
  }

  state
}

// The state may have some of the story's records already.
pub fn deliver(edit state: State, story: [Text]) {
  for record in records_of(story) {
    expect state.add(record, with_two_cars, long_after) is :saved | :duplicate
  }
}

// The findings of the day after `morning`, in an order that doesn't depend on what's been settled.
pub fn findings_in(state: State, controllers: [Name]) -> List<Finding> {
  var found = List<Finding>()
  state.each_finding(controllers, morning, morning + 24h, finding => found.push(finding))
  found.sorted_by(finding => {
    call = finding.call()
    (call.pressed_at, call.floor, call.direction is :up)
  })
}

// Each call's length, or else why it isn't counted as a wait.
pub fn verdicts_in(state: State, controllers: [Name] = with_two_cars) -> List<Text> {
  var found = List<Text>()
  state.each_finding(controllers, morning - 24h, morning + 365 * 24h, finding => {
    found.push(match finding {
      :ended(judged) if not judged.is_complete => "incomplete"
      :ended(judged) => if judged.ending is :answered(wait) {
        "{wait.length()}"
      } else {
        "canceled"
      }
      :unanswered(_) => "unanswered"
      :lost(_) => "lost"
    })
  })

  found
}

pub fn verdicts_after(events: [Text]) -> List<Text> {
  verdicts_in(state_of(between_far_beats(events)))
}

// ## Reading reports

pub fn report_on(state: State, command: Str, controllers: [Name] = with_two_cars) -> Text {
  (name, options) = command.cut(' ')
  reports.run(state, controllers, queries.parse(name, options else ""))
}

// The report's lines with one space between words, and without the usual place and day.
pub fn ask(state: State, command: Str, controllers: [Name] = with_two_cars) -> List<Text> {
  report_on(state, command, controllers)
    .replace("floor 12 going down, from 2020-01-06", "from")
    .lines()
    .map(line => line.words().list().join(" "))
}

// LONGEST without the usual place and day. It also leaves out the line for no cause, once it has
// checked that a call has that just if it has no other.
pub fn longest_in(state: State) -> List<Text> {
  report = report_on(state, "LONGEST").replace("  floor 12 going down, from 2020-01-06", " from")
  lines = report.lines()
  is_cause = lines.map(line => line.starts_with(" "))
  for i, line in lines {
    if line.contains(", pressed ") { expect is_cause.get(i + 1) == true }
    if line.trim() == no_cause { expect not is_cause[i - 1] and is_cause.get(i + 1) != true }
  }

  lines.map(line => Text(line.trim())).filter(line => line != no_cause)
}

pub fn longest_after(events: [Text], quiet_for: Int = 300) -> List<Text> {
  longest_in(state_of(among_beats(events, quiet_for)))
}

// The report, and then the report once the lost records have arrived.
pub fn before_and_after_arrival(story: [Text]) -> (List<Text>, List<Text>) {
  var state = state_of(story)
  before = longest_in(state)
  deliver(edit state, with_nothing_lost(story))
  (before, longest_in(state))
}

pub const no_cause = "no car went by, and none stopped elsewhere"
pub const left_once = "left behind by a full car once"
pub const set_aside = "Waits left out, as they overlap missing records: 1"

// That's wait_beside's.
pub const wait_until_100 = "1:40 from 07:00:00, pressed once, answered by car a"
