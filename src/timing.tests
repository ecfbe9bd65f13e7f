test "a move waits, speeds up, cruises and slows down" {
  timing = Timing { wait: 2s, time: 5s }
  expect [0s, 2s, 2.5s, 3s, 4.5s, 6s, 6.5s, 7s, 1h].map(elapsed => timing.progress(elapsed))
    == [0.0, 0.0, 0.03125, 0.125, 0.5, 0.875, 0.96875, 1.0, 1.0]
}
