fn summary_of(seconds: [Int]) -> Summary? {
  Tally { lengths: seconds.map(it => it * 1s) }.summary()
}

test "a summary has the mean, the median, the ninetieth percentile and the longest" {
  expect summary_of([]) is none
  expect summary_of([7]) == Summary { mean: 7s, median: 7s, ninetieth: 7s, longest: 7s }
  expect summary_of([100, 9, 8, 7, 6, 5, 4, 3, 2, 1])
    == Summary { mean: 14.5s, median: 5s, ninetieth: 9s, longest: 100s }
}
