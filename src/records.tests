fn event_of(text: Str) -> Event? { parse("a 1 2027-01-04T07:00:00+09:00 {text}")?.event }

test "a line has a controller, a number, a time in any zone and an event" {
  record = parse("hall 41 1970-01-01T09:00:01.5+09:00 PRESS 12 down")
  expect record == Record {
    controller: "hall",
    number: 41,
    at: Moment.from_ms(1500),
    event: :press(12, :down, false),
  }
}

test "each kind of event is read" {
  expect event_of("PRESS B2 up") == :press(-2, :up, false)
  expect event_of("PRESS 3 down lit") == :press(3, :down, true)
  expect event_of("PASS 7 down 85") == :pass(7, :down, 85)
  expect event_of("OPEN 1 up") == :open(1, :up)
  expect event_of("OPEN 1 idle") == :open(1, none)
  expect event_of("CLOSE 200 0") == :close(200, 0)
  expect event_of("BEAT") == :beat
  expect event_of("OUT") == :out
  expect event_of("CANCEL B2 up") == :cancel(-2, :up)
}

test "a malformed event is refused" {
  floor = each("0", "B0", "-1", "201", "B21", "B", "99999999999999999999")
  expect event_of("PRESS {floor} up") is none
  expect event_of(
    each(
      "",
      "PRESS 3",
      "PRESS 3 idle",
      "CLOSE 3 201",
      "BEAT 1",
      "beat",
      "OUT 3",
      "CANCEL 3",
      "CANCEL 3 idle",
    )
  ) is none
}

test "a malformed name, number or time is refused" {
  expect parse(
    each(
      "",
      "a/b 1 2027-01-04T07:00:00Z BEAT",
      "a 0 2027-01-04T07:00:00Z BEAT",
      "a 1 2027-01-04T07:00:00 BEAT",
      "a 1 1969-12-31T23:59:59Z BEAT",
    )
  ) is none
}

test "a floor's name reads back as that floor" (floor: Floor) {
  expect parse_floor(floor_name(floor)) == floor
}

test "no line makes the parser panic" (line: List<u8>) { _ = parse(line) }
