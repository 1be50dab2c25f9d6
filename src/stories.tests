// Helpers that let a test tell a story in a few lines.
import ./records { Name, Record }
import ./state { State }

// Monday 6 January 2020, 07:00 in Korea.
pub const morning = Moment.from_seconds(1_578_261_600)

// Turns lines such as "30 a OPEN 12 down", which begin with the seconds since `morning`, into
// numbered records. A line that ends with "LOST" uses up its number, and is left out.
pub fn records_of(story: [Str]) -> List<Record> {
  var numbers = Map<Text, Int>(), found = List<Record>()
  for line in story {
    words = line.words().list()
    numbers.increment(words[1])
    if line.ends_with("LOST") { continue }
    seconds = words[0].to_int() else panic("a line begins with its time")
    number = numbers.get(words[1]) else panic("it has just been counted")
    text = "{words[1]} {number} {morning + seconds * 1s} {words[2..].join(" ")}"
    found.push(records.parse(text) else panic("a story's lines are well formed"))
  }

  found
}

pub const both: List<Name> = ["hall", "a"]
pub const with_two_cars: List<Name> = ["hall", "a", "b"]

// Each controller is heard from long before the story, and long after it.
pub fn state_after(story: [Str], controllers: [Name] = both) -> State {
  before = controllers.map(name => "-90000 {name} BEAT")
  after = controllers.map(name => "90000 {name} BEAT")
  var whole = before.map(line => line[..]), state = State.new()
  whole.extend(story)
  whole.extend(after.map(line => line[..]))
  for record in records_of(whole) { expect state.add(record, controllers, morning + 48h) == :saved }
  state
}
