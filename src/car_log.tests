fn log_of(pairs: [(Time, Distance)]) -> CarLog {
  var log = CarLog.new()
  for (time, distance) in pairs { log.add(Reading { time, distance }, 1) }
  log
}

test "a mark is bracketed by the readings around it" {
  log = log_of([(10, 100), (20, 200), (30, 300)])
  expect log.align([50, 100, 150, 160, 300, 301])
    == Alignment { left: [0, 10, 10, 10, 30, 30], reached: [10, 10, 20, 20, 30, never_reached] }
}

test "a car that stands on a mark leaves it after it reaches it" {
  log = log_of([(10, 100), (20, 200), (30, 200), (40, 200), (50, 300)])
  expect log.align([200]) == Alignment { left: [40], reached: [20] }
}

test "an empty log reaches nothing" {
  expect CarLog.new().align([1]) == Alignment { left: [0], reached: [never_reached] }
}

test "a stage starts between the last reading that isn't past its restart, and the next" {
  log = log_of([(10, 100), (20, 200), (30, 200), (31, 201), (50, 300)])
  starts = [0, 50, 200, 250, 300].map(from => log.start(Stage { from, interval: 1, scheduled: 0 }))
  expect starts.map(start => start.map(known => (known.earliest, known.latest)))
    == [(0, 0), (0, 10), (30, 31), (31, 50), none]
}

// The line is at 200, and the overshoot ends at 210.
fn start_with_overshoot(pairs: [(Time, Distance)]) -> (Int, Int)? {
  start = try log_of(pairs).start(Stage { from: 200, interval: 1, scheduled: 0, overshoot: 10 })
  (start.earliest, start.latest)
}

test "a stage starts from the last wait in its overshoot" {
  expect start_with_overshoot([(1, 200), (2, 201), (5002, 201), (5003, 211)]) == (5002, 5003)
  expect start_with_overshoot([(1, 200), (2, 210), (5002, 210), (5003, 211)]) == (5002, 5003)
  expect start_with_overshoot([(0, 202), (5000, 202), (5001, 204), (10_001, 204), (10_002, 300)])
    == (10_001, 10_002)
}

test "a car that stands for less time, creeps or waits further on starts from the line" {
  expect start_with_overshoot([(1, 200), (2, 201), (4999, 201), (5000, 211)]) == (1, 2)
  expect start_with_overshoot([(1, 200), (2, 211), (9000, 211), (9001, 300)]) == (1, 2)
  expect start_with_overshoot([(0, 200), (2000, 201), (4000, 202), (6000, 203), (8000, 300)])
    == (0, 2000)
}

test "a start is in doubt up to the last wait that the log could hide" {
  expect start_with_overshoot([(1, 200), (2, 201), (5001, 211)]) == (1, 5001)
  expect start_with_overshoot([(1, 200), (2, 201), (5001, 201), (5002, 211)]) == (1, 5002)
  expect start_with_overshoot([(0, 202), (5000, 202), (5001, 204), (10_002, 300)]) == (5000, 10_002)
}

test "a log that ends in the overshoot doesn't start the stage" {
  expect start_with_overshoot([(1, 200), (2, 203), (9000, 203)]) is none
  expect start_with_overshoot([(1, 200), (2, 210)]) is none
  expect start_with_overshoot([(1, 200), (2, 211)]) == (1, 2)
}
