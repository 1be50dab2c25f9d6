import ./stories { records_of }

// Where each of these records, which all have one time, was in the story.
fn places_of(story: [Text]) -> List<Int?> {
  told = records_of(story.map(line => "0 {line}"))
  in_order(told).map(
    record => told.find_where(it => it.controller == record.controller and it.event == record.event)
  )
}

test "one controller's presses and cancellations keep their order only if they're of one button" {
  second = each("hall PRESS 12 down lit", "hall CANCEL 12 down")
  expect places_of(["hall PRESS 12 down", "hall BEAT", second]) == [0, 1, 2]

  other = each("hall PRESS 5 down", "hall PRESS 12 up")
  expect places_of([other, "hall BEAT", second]) == [2, 0, 1]
  expect places_of(["hall PRESS 12 down", other, second]) == [0, 1, 2]
}

test "a car's move keeps its place among its own presses" {
  move = each("a OPEN 12 down", "a CLOSE 12 10", "a PASS 12 up 10", "a OUT")
  expect places_of(["a PRESS 5 up", move, "a PRESS 12 down lit", "b OPEN 3 up"]) == [3, 0, 1, 2]
}

test "a controller's numbers keep their order, and a skipped one still shows" {
  told = records_of(["0 a PRESS 5 up", "0 a BEAT LOST", "0 a PRESS 12 down lit", "0 a CLOSE 3 10"])
  expect in_order(told).map(record => record.number) == [1, 3, 4]
}
