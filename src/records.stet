// What a controller reports, and how one line of a datagram spells it.
import time

// These ranges are generous for any apartment tower. Basements are negative, and there's no
// floor 0.
pub type Floor = Int where -20 <= it <= 200 and it != 0
pub type Load = Int where 0 <= it <= 200  // In percent of the car's capacity.

// Each controller numbers its own records 1, 2, 3 and so on, so that a lost one shows.
pub type Number = Int where 1 <= it <= 1_000_000_000_000_000

// A controller's name. A car goes by the name of its controller.
pub type Name = Text where is_name(it)

pub type Direction = up | down

pub type Event =
  | press(floor: Floor, direction: Direction, was_lit: Bool)
  | pass(floor: Floor, direction: Direction, load: Load)
  // The direction is none if the car has nowhere to go.
  | open(floor: Floor, direction: Direction?)
  | close(floor: Floor, load: Load)
  | beat  // Nothing happened. It shows that no record has been lost since the last one.
  | out  // The car is out of service.
  | cancel(floor: Floor, direction: Direction)  // The button was put out, with no car.

// Whether it shows what a car's doors are doing. They count as shut from an OUT.
pub fn Event.is_move(self) -> Bool { self is not :beat | :press(_, _, _) | :cancel(_, _) }

pub type Status = in_service | out_of_service

// A press or a cancellation says nothing of the car whose controller sent it.
pub table status_in(event: Event) -> Status? {
  :out                             => :out_of_service
  :beat or :pass(_, _, _)          => :in_service
  :open(_, _) or :close(_, _)      => :in_service
  :press(_, _, _) or :cancel(_, _) => none
}

pub data Record { controller: Name, number: Number, at: Moment, event: Event }

fn is_name(text: Str) -> Bool {
  1 <= text.size <= 16 and text.bytes.all(c => c is 'a'..='z' | 'A'..='Z' | '0'..='9' | '-')
}

// Reads a line such as "hall 41 2027-01-04T07:41:03+09:00 PRESS 12 down".
pub fn parse(line: [u8]) -> Record? {
  words = (try line.utf8()).words().list()
  [controller, number, timestamp, ..] = words[..] else return none
  at = try time.parse(timestamp)
  if at < Moment.epoch() { return none }

  Record {
    controller: try Name.of(controller),
    number: try Number.of(try number.parse_digits(10)),
    at,
    event: try parse_event(words[3..]),
  }
}

fn parse_event(words: [Str]) -> Event? {
  match words {
    ["PRESS", floor, direction] =>
      :press(try parse_floor(floor), try Direction.from_name(direction), false)
    ["PRESS", floor, direction, "lit"] =>
      :press(try parse_floor(floor), try Direction.from_name(direction), true)
    ["PASS", floor, direction, load] =>
      :pass(try parse_floor(floor), try Direction.from_name(direction), try parse_load(load))
    ["OPEN", floor, "idle"] => :open(try parse_floor(floor), none)
    ["OPEN", floor, direction] => :open(try parse_floor(floor), try Direction.from_name(direction))
    ["CLOSE", floor, load] => :close(try parse_floor(floor), try parse_load(load))
    ["BEAT"] => :beat
    ["OUT"] => :out
    ["CANCEL", floor, direction] =>
      :cancel(try parse_floor(floor), try Direction.from_name(direction))
    else => none
  }
}

fn parse_load(word: Str) -> Load? { Load.of(try word.parse_digits(10)) }

// Reads "12", or "B2" for the second basement.
pub fn parse_floor(word: Str) -> Floor? {
  if word.strip_prefix("B") is some(depth) { return Floor.of(-(try depth.parse_digits(10))) }
  Floor.of(try word.parse_digits(10))
}

pub fn floor_name(floor: Floor) -> Text {
  if floor < 0 { "B{-floor}" } else { "{floor}" }
}
