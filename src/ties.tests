import random
import ./drawn { bunched_story }
import ./records { Name }
import ./stories {
  between_far_beats, findings_in, longest_after, morning, records_of, replay_log, seconds_of,
  state_with, verdicts_in, wait_in,
}

// Where each of these records, which all have one time, was in the story.
fn places_of(story: [Text]) -> List<Int?> {
  told = records_of(story.map(line => "0 {line}"))
  in_order(told).map(
    record => told.find_where(it => it.controller == record.controller and it.event == record.event)
  )
}

test "one controller's presses and cancellations keep their order only if they're of one button" {
  second = each("hall PRESS 12 down lit", "hall CANCEL 12 down")
  expect places_of(["hall PRESS 12 down", "hall BEAT", second]) == [0, 1, 2]

  other = each("hall PRESS 5 down", "hall PRESS 12 up")
  expect places_of([other, "hall BEAT", second]) == [2, 0, 1]
  expect places_of(["hall PRESS 12 down", other, second]) == [0, 1, 2]
}

test "a car's move keeps its place among its own presses" {
  move = each("a OPEN 12 down", "a CLOSE 12 10", "a PASS 12 up 10", "a OUT")
  expect places_of(["a PRESS 5 up", move, "a PRESS 12 down lit", "b OPEN 3 up"]) == [3, 0, 1, 2]
}

test "a controller's numbers keep their order, and a skipped one still shows" {
  told = records_of(["0 a PRESS 5 up", "0 a BEAT LOST", "0 a PRESS 12 down lit", "0 a CLOSE 3 10"])
  expect in_order(told).map(record => record.number) == [1, 3, 4]
}

// ## The waits that tied records make

const much_later: List<Text> = [
  "2980 hall PRESS 12 down",
  "3000 a OPEN 12 down",
  "3010 a CLOSE 12 10",
]

test "a press on another floor doesn't move a lit press past a car's opening or closing" {
  (tied, presses) = each<(List<Text>, Str)>(
    (["40 hall PRESS 5 up", "40 hall PRESS 12 down lit", "50 a CLOSE 12 90"], "twice"),
    (
      ["40 hall PRESS 5 up", "40 hall BEAT", "40 hall PRESS 12 down lit", "50 a CLOSE 12 90"],
      "twice",
    ),
    (
      [
        "45 hall PRESS 12 down",
        "50 hall PRESS 5 up",
        "50 hall PRESS 12 down lit",
        "50 a CLOSE 12 10",
      ],
      "3 times",
    ),
  )
  expect longest_after(["0 hall PRESS 12 down", "40 a OPEN 12 down"] + tied + much_later)[..3] == [
    "0:40 from 07:00:00, pressed {presses}, answered by car a",
    "0:20 from 07:49:40, pressed once, answered by car a",
    "no answer yet  floor 5 going up, from 2020-01-06 07:00:{seconds_of(tied[tied.size - 2])}, pressed once",
  ]
}

// The stored records are in order of name, so the car's come either before the hall's or after.
fn verdicts_for_any_name(story: [Text]) -> List<Text> {
  controllers: List<Name> = ["hall", each<Name>("a", "lift")]
  lines = story.map(line => line.replace("car", controllers[1]))
  verdicts_in(
    state_with(records_of(between_far_beats(lines, controllers)), controllers),
    controllers,
  )
}

test "a press in the second that a full car opens came before it just if the button was lit" {
  (press, outcome) = each(("PRESS 9 down lit", "40s"), ("PRESS 9 down", "3000s"))
  expect verdicts_for_any_name([
    "0 hall PRESS 9 down",
    "40 hall {press}",
    "40 car OPEN 9 down",
    "50 car CLOSE 9 90",
    "3000 car OPEN 9 down",
  ]) == [outcome]
}

test "someone who lights the button in the second that a car closes has missed it" {
  expect verdicts_for_any_name([
    "0 car OPEN 9 down",
    "10 car CLOSE 9 10",
    "10 hall PRESS 9 down",
    "10 hall PRESS 9 down lit",
    "300 car OPEN 9 down",
  ]) == ["290s"]
}

// Bunched cars, where a press of a lit button has the time of the car's record that follows it, and
// a press that lights one has the time of the record before. They're in the order that they
// happened.
fn tied_records(seed: u64, hall: Name) -> List<Record> {
  lines = bunched_story(seed).filter(line => not line.ends_with("BEAT"))
  told = records_of(lines)
  List.filled_by(told.size, i => {
    :press(_, _, was_lit) = told[i].event else return told[i]
    beside = told.get(if was_lit { i + 1 } else { i - 1 }) else told[i]
    at = if beside.controller == "hall" { told[i].at } else { beside.at }
    Record { ..told[i], controller: hall, at }
  })
}

test "records with the same time make the waits that happened, whatever their controllers' names" (
  seed: u64,
) {
  hall = each<Name>("A", "hall")
  (log, controllers): (List<Record>, List<Name>) = (tied_records(seed, hall), [hall, "a", "b", "c"])
  var rng = random.new(seed), state = state_with(log, controllers)
  truth = replay_log(log).waits
  while state.recent.size() > 0 {
    found = findings_in(state, controllers).filter_map(wait_in)
    expect found.size == truth.size and found.all(wait => truth.has(wait))
    state.settle(controllers, max_recent: 0, at_once: 1 + rng.below(100))
  }
}

// Before each of the sender's records come some of the same time that say nothing of floor 12.
fn among_other_floors(log: [Record], sender: Name, edit rng: random.Rng) -> List<Record> {
  others: List<Event> = [:press(5, :up, false), :press(5, :up, true), :cancel(5, :up), :beat]
  var mixed = List<Record>(), number = 0
  for record in log {
    if record.controller != sender {
      mixed.push(record)
      continue
    }

    for event in List.filled_by(rng.below(4), _ => others[rng.below(4)]) + [record.event] {
      number += 1
      mixed.push(Record { ..record, number, event })
    }
  }

  mixed
}

test "presses and cancellations on other floors change no wait, even if an open car sends them" (
  seed: u64,
) {
  sender = each<Name>("A", "hall")
  controllers: List<Name> = [sender, "a", "b", "c"]
  var rng = random.new(seed), told = tied_records(seed, sender)
  if each(false, true) {
    told.insert(0, Record { controller: sender, number: 1, at: morning, event: :open(7, :up) })
  }

  log = among_other_floors(told, sender, edit rng)
  state = state_with(log, controllers)
  truth = replay_log(log).waits.filter(wait => wait.call.floor == 12)
  found = findings_in(state, controllers).filter_map(wait_in)
  expect found.size == truth.size and found.all(wait => truth.has(wait))
}
