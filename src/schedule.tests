fn edges(schedule: Schedule) -> List<(Elapsed, Elapsed)> {
  schedule.periods().map(period => (period.from, period.to))
}

test "with nothing set, the test is the whole recording, and has no bins" {
  schedule = Schedule { length: 90 }
  expect edges(schedule) == [(0, 90)] and schedule.shortfall() == 0
  expect schedule.period(1) is none
}

test "bins run from the test's start, and the last may be shorter" {
  schedule = Schedule { length: 90, start: 20.6, duration: 40, bin_length: 16 }
  expect edges(schedule) == [(20.6, 60.6), (20.6, 36.6), (36.6, 52.6), (52.6, 60.6)]
  expect schedule.shortfall() == 0 and schedule.period(4) is none
}

test "a test that's a whole number of bins has no empty one at its end" {
  expect edges(Schedule { length: 90, duration: 29, bin_length: 14.5 })
    == [(0, 29), (0, 14.5), (14.5, 29)]
}

test "a recording that ends too soon has just the bins that it reaches" {
  schedule = Schedule { length: 90, start: 40, duration: 100, bin_length: 20 }
  expect edges(schedule) == [(40, 90), (40, 60), (60, 80), (80, 90)]
  expect schedule.shortfall() == 50
  expect schedule.periods().map(period => period.ends_recording) == [true, false, false, true]
}

test "a recording of no length has one bin" {
  expect edges(Schedule { length: 0, bin_length: 1 }) == [(0, 0), (0, 0)]
}

test "the longest settings don't overflow" {
  most: Elapsed = 1_000_000_000_000
  schedule = Schedule { length: most, start: most - 1, duration: most, bin_length: most }
  expect edges(schedule) == [(most - 1, most), (most - 1, most)]
  expect schedule.shortfall() == most - 1
}
