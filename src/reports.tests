import ./stories { both, state_after }

// One column is enough between words, so that a test doesn't depend on the others' widths.
fn rows_of(report: Str) -> List<Text> { report.lines().map(line => line.words().list().join(" ")) }

fn busy_morning() -> State {
  state_after([
    "0 hall PRESS 9 down",
    "10 a PASS 9 down 90",
    "30 a OPEN 1 up",
    "75 a CLOSE 1 0",
    "90 a OPEN 9 down",
    "99 a CLOSE 9 85",
    "105 hall PRESS 9 down",
    "180 a OPEN 9 down",
    "190 a CLOSE 9 10",
    "3600 hall PRESS 9 down",
    "3605 a PASS 9 down 10",
    "3620 a OPEN 9 down",
    "3630 a CLOSE 9 10",
    "3700 hall PRESS 15 down",
    "3710 a OPEN 15 down",
    "3720 a CLOSE 15 10",
    "4000 hall PRESS 3 up",
    "4001 a BEAT",
    "4002 a PASS 2 up 10 LOST",
    "4900 a OPEN 3 up",
    "4910 a CLOSE 3 10",
    "5000 hall PRESS B1 up",
  ])
}

test "the floors are listed from the top, and then the tower's thirds" {
  expect rows_of(by_floor(busy_morning(), both)) == [
    "left passed passed held missing no",
    "floor waits mean median 90% longest behind full w/room doors records answer",
    "15 1 0:10 0:10 0:10 0:10 0% 0% 0% 0% 0 0 ██",
    "9 2 1:40 0:20 3:00 3:00 50% 50% 50% 50% 0 0 ████████████████████",
    "3 0 - - - - - - - - 1 0",
    "B1 0 - - - - - - - - 0 1",
    "",
    "high 15-15 1 0:10 0:10 0:10 0:10 0% 0% 0% 0% 0 0 ██",
    "middle 9-9 2 1:40 0:20 3:00 3:00 50% 50% 50% 50% 0 0 ████████████████████",
    "low 3-3 0 - - - - - - - - 1 0",
    "all 3 1:10 0:20 3:00 3:00 33% 33% 33% 33% 1 1 ██████████████",
  ]
}

test "a report with no calls says so" { expect by_floor(state_after([]), both) == "No calls.\n" }

test "times and shares are rounded to the nearest" {
  expect [0s, 59.5s, 125.4s, 2h].map(clock_text) == ["0:00", "1:00", "2:05", "120:00"]
  expect [0, 4, 5, 666, 1_000].map(count => percent_text(count, 1_000))
    == ["0%", "<1%", "1%", "67%", "100%"]
}
