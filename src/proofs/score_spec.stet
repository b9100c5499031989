// Which readings a stage's start depends on.
part of score_spec

// A stretch of an overshoot that has no reading changes neither start.
pub proof fn unlogged_places_add_nothing(readings: [Reading], line: Int, at: Int, end: Int) {
  require line <= at <= end, left_time(readings, at) <= reached_time(readings, at + 1)
  require every reading in readings { reading.distance <= at or reading.distance > end }
  decreases end - at

  claim earliest_start(readings, line, end) == earliest_start(readings, line, at)
  claim latest_start(readings, line, end) == latest_start(readings, line, at)

  if at < end { unlogged_places_add_nothing(readings, line, at, end - 1) }
}

// `longer` is `readings`, and then some that come after them all.
pub spec fn goes_on_from(longer: [Reading], readings: [Reading]) -> Bool {
  readings.is_prefix_of(longer) and every i in readings.size..longer.size {
    every reading in readings { longer[i].follows(reading) }
  }
}

pub proof fn reached_places_stand(readings: [Reading], longer: [Reading], place: Int) {
  require goes_on_from(longer, readings), reached_time(readings, place) != never_reached
  claim reached_time(longer, place) == reached_time(readings, place)
  claim left_time(longer, place - 1) == left_time(readings, place - 1)
}

// Later readings say nothing new about the part of an overshoot that a car is past.
pub proof fn passed_waits_stand(readings: [Reading], longer: [Reading], line: Int, end: Int) {
  require goes_on_from(longer, readings), reached_time(readings, end + 1) != never_reached
  decreases end - line

  claim earliest_start(longer, line, end) == earliest_start(readings, line, end)
  claim latest_start(longer, line, end) == latest_start(readings, line, end)

  reached_places_stand(readings, longer, end + 1)
  reached_places_stand(readings, longer, end)
  if line < end { passed_waits_stand(readings, longer, line, end - 1) }
}

// Later readings don't change the start of a stage that has been started.
pub proof fn starts_stand(route: Route, readings: [Reading], longer: [Reading], starts: [Start?]) {
  require goes_on_from(longer, readings), are_starts(route, readings, starts), not starts.has(none)
  claim are_starts(route, longer, starts)

  prove every i in 0..starts.size { starts[i] == start_of(longer, route.stages[i]) } by {
    a_start_stands(readings, longer, route.stages[i])
  }
}

proof fn a_start_stands(readings: [Reading], longer: [Reading], stage: Stage) {
  require goes_on_from(longer, readings), start_of(readings, stage) is not none
  claim start_of(longer, stage) == start_of(readings, stage)

  if stage.from > 0 {
    passed_waits_stand(readings, longer, stage.from, stage.from + stage.overshoot)
  }
}
