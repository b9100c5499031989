fn log_of(pairs: [(Time, Distance)]) -> CarLog {
  var log = CarLog.new()
  for (time, distance) in pairs { log.add(Reading { time, distance }, 1) }
  log
}

test "a mark is bracketed by the readings around it" {
  log = log_of([(10, 100), (20, 200), (30, 300)])
  expect log.align([50, 100, 150, 160, 300, 301])
    == Alignment { left: [0, 10, 10, 10, 30, 30], reached: [10, 10, 20, 20, 30, never_reached] }
}

test "a car that stands on a mark leaves it after it reaches it" {
  log = log_of([(10, 100), (20, 200), (30, 200), (40, 200), (50, 300)])
  expect log.align([200]) == Alignment { left: [40], reached: [20] }
}

test "an empty log reaches nothing" {
  expect CarLog.new().align([1]) == Alignment { left: [0], reached: [never_reached] }
}

test "a stage starts between the last reading that isn't past its restart, and the next" {
  log = log_of([(10, 100), (20, 200), (30, 200), (31, 201), (50, 300)])
  starts = [0, 50, 200, 250, 300].map(from => log.start(Stage { from, interval: 1, scheduled: 0 }))
  expect starts.map(start => start.map(known => (known.earliest, known.latest)))
    == [(0, 0), (0, 10), (30, 31), (31, 50), none]
}
