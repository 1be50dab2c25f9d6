const both: List<Name> = ["hall", "a"]

fn at(seconds: Int) -> Moment { Moment.from_seconds(seconds) }

fn State.beat(edit self, controller: Name, number: Number, seconds: Int) -> Receipt {
  @add(Record { controller, number, at: at(seconds), event: :beat }, both, at(1_000))
}

fn State.has_hall(self, from: Int, until: Int) -> Bool {
  @has_all_records(["hall"], at(from), at(until))
}

test "a skipped number is a gap until its record arrives" {
  var state = State {}
  for number in [1, 2, 4, 5] { expect state.beat("hall", number, 10 * number) == :saved }
  expect state.has_hall(11, 19) and state.has_hall(41, 49)
  expect not state.has_hall(11, 20) and not state.has_hall(40, 49) and not state.has_hall(11, 49)

  expect state.beat("hall", 3, 30) == :saved
  expect state.has_hall(11, 49) and state.runs.size() == 1
}

test "records are missing before a controller's first, after its last and across a restart" {
  var state = State {}
  for (number, seconds) in [(1, 10), (2, 20), (1, 30), (2, 40)] {
    expect state.beat("hall", number, seconds) == :saved
  }

  expect state.has_hall(11, 19) and state.has_hall(31, 39)
  expect not state.has_hall(9, 19) and not state.has_hall(19, 31) and not state.has_hall(31, 41)
}

test "one controller's records don't stand in for another's" {
  var state = State {}
  for number in 1..=2 { _ = state.beat("a", number, 10 * number) }
  expect not state.has_all_records(both, at(11), at(19))
  for number in 1..=2 { _ = state.beat("hall", number, 10 * number) }
  expect state.has_all_records(both, at(11), at(19))
}

test "a record is refused if it's from a stranger or the future, or contradicts the others" {
  var state = State {}
  for number in 1..=2 { _ = state.beat("hall", number, 10 * number) }
  expect state.beat("hall", 2, 20) == :duplicate
  expect state.beat("b", 1, 10) == :unknown
  expect state.beat("hall", 3, 1_061) == :future
  expect state.beat("hall", 3, 15) == :conflict  // Its clock was set back.

  changed = Record { controller: "hall", number: 2, at: at(20), event: :press(3, :up) }
  expect state.add(changed, both, at(1_000)) == :conflict
  expect state.recent.size() == 2
  expect state.beat("hall", 3, 1_060) == :saved
}

type FewNumbers = Int where 1 <= it <= 8

// Record n is from second 10 n.
test "in any order of arrival, a time is covered just if the records around it are all here" (
  arrivals: List<FewNumbers>,
) {
  var state = State {}
  for number in arrivals { _ = state.beat("hall", number, 10 * number) }
  for first in 0..=9 {
    for last in first..=9 {
      var are_all_here = true
      for number in first..=last + 1 {
        are_all_here = are_all_here and arrivals.any(it => it == number)
      }

      expect state.has_hall(10 * first + 4, 10 * last + 6) == are_all_here
    }
  }
}
