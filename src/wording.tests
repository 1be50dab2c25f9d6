test "times and shares are rounded to the nearest" {
  expect [0s, 59.5s, 125.4s, 2h].map(clock_text) == ["0:00", "1:00", "2:05", "120:00"]
  expect [0, 4, 5, 666, 1_000].map(count => percent_text(count, 1_000))
    == ["0%", "<1%", "1%", "67%", "100%"]
}
