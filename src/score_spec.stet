// What a car's score must be, given its route, its delays and its log. Nothing here is built.
part proofs/score_spec

import ./car_log { Reading, is_left, is_reached }
import ./delays { Delays }
import ./penalty { Tally }
import ./route { Route, is_outside }
import ./stage { Stage, Start, StartTime, first_start, nearest_multiple }
import ./tally_spec { Passing, is_tally, points_at }
import ./units { max_time, never_reached }

pub spec fn is_score(route: Route, delays: Delays, readings: [Reading], tally: Tally) -> Bool {
  is_tally(route.rules, passings_of(route, delays, readings), route.due.size, tally)
}

pub spec fn are_stage_points(
  route: Route,
  delays: Delays,
  readings: [Reading],
  points: [Int],
) -> Bool {
  are_stage_sums(route, passings_of(route, delays, readings), route.due.size, points)
}

pub spec fn are_stage_sums(route: Route, passings: [Passing], marks: Int, points: [Int]) -> Bool {
  points.size == route.stages.size
    and every stage in 0..points.size { points[stage] == stage_sum(route, passings, stage, marks) }
}

// The points at those of the first `marks` marks that belong to this stage.
pub spec fn stage_sum(route: Route, passings: [Passing], stage: Int, marks: Int) -> Int {
  if marks <= 0 { return 0 }
  stage_sum(route, passings, stage, marks - 1)
    + if route.stage_of(marks - 1) == stage {
      points_at(route.rules, passings, marks - 1)
    } else {
      0
    }
}

// When a car left a mark, and when it reached it, as far as its log shows.
pub spec data Times { left: Int, reached: Int }

pub spec fn passings_of(route: Route, delays: Delays, readings: [Reading]) -> [Passing] {
  range_list(0, route.due.size).map(mark => {
    start = start_of(readings, route.stages[route.stage_of(mark)])
    passing_at(route, delays, mark, start, times_at(readings, route.place_of(mark)))
  })
}

pub spec fn passing_at(
  route: Route,
  delays: Delays,
  mark: Int,
  start: Start?,
  times: Times,
) -> Passing {
  require 0 <= mark < route.due.size

  Passing {
    start,
    is_scoring: is_outside(route.zones, route.place_of(mark)),
    due: delays.due_at(route, mark),
    left: times.left,
    reached: times.reached,
  }
}

pub spec fn times_at(readings: [Reading], place: Int) -> Times {
  Times { left: left_time(readings, place), reached: reached_time(readings, place) }
}

// This is none if the log never gets past the stage's restart and its overshoot.
pub spec fn start_of(readings: [Reading], stage: Stage) -> Start? {
  if stage.from == 0 { return first_start }
  earliest = earliest_start(readings, stage.from, stage.from + stage.overshoot)
  latest = latest_start(readings, stage.from, stage.from + stage.overshoot)
  if latest == never_reached { return none }
  Start {
    earliest: StartTime(nearest_multiple(earliest, stage.interval)),
    latest: StartTime(nearest_multiple(latest, stage.interval)),
  }
}

// The log shows that the car stood at this place for 5 seconds or more.
pub spec fn waits_at(readings: [Reading], place: Int) -> Bool {
  left_time(readings, place) - reached_time(readings, place) >= 5000
}

// The log leaves time for a wait at this place, whose readings may have been lost.
pub spec fn may_wait_at(readings: [Reading], place: Int) -> Bool {
  reached_time(readings, place + 1) - left_time(readings, place - 1) >= 5000
}

// The last reading of the car's last wait after `line` and up to `end`. If there's no such wait,
// it's the last that isn't past the line.
pub spec fn earliest_start(readings: [Reading], line: Int, end: Int) -> Int {
  decreases end - line
  claim 0 <= result <= max_time

  if end <= line or waits_at(readings, end) { return left_time(readings, end) }
  earliest_start(readings, line, end - 1)
}

// The first reading past that wait, or past a later one that the log could hide. If only logged
// waits counted, a crew could choose an earlier start by deleting one.
pub spec fn latest_start(readings: [Reading], line: Int, end: Int) -> Int {
  decreases end - line
  claim 0 <= result <= max_time or result == never_reached

  if end <= line or may_wait_at(readings, end) { return reached_time(readings, end + 1) }
  latest_start(readings, line, end - 1)
}

// `starts` are those of the route's first few stages.
pub spec fn are_starts(route: Route, readings: [Reading], starts: [Start?]) -> Bool {
  opaque

  starts.size <= route.stages.size
    and every i in 0..starts.size { starts[i] == start_of(readings, route.stages[i]) }
}

pub spec fn left_time(readings: [Reading], place: Int) -> Int {
  claim is_left(readings, place, result)

  last = readings.last() else return 0
  others = left_time(readings[..readings.size - 1], place)
  if last.distance <= place { max(others, last.time) } else { others }
}

pub spec fn reached_time(readings: [Reading], place: Int) -> Int {
  claim is_reached(readings, place, result)

  last = readings.last() else return never_reached
  others = reached_time(readings[..readings.size - 1], place)
  if last.distance >= place { min(others, last.time) } else { others }
}
