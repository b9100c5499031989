// The promises to a crew. They hold of any tally that `is_score`. Nothing here is built.
part proofs/guarantees

import ./car_log { CarLog, Reading }
import ./delays { Delay, Delays }
import ./log_spec { a_cut_adds_no_reading, is_log, readings_in }
import ./penalty { Rules, Tally }
import ./route { Route }
import ./score_spec {
  are_stage_points, are_stage_sums, earliest_start, is_score, latest_start, left_time, may_wait_at,
  passings_of, reached_time, start_of, waits_at,
}
import ./stage { Interval, Stage, Start, nearest_multiple }
import ./tally_spec { Passing, points_at, total_to }
import ./units { max_time, never_reached }

// So two versions of the scoring that both give a score give the same one.
pub proof fn a_log_has_one_score(
  route: Route,
  delays: Delays,
  log: [Reading],
  one: Tally,
  other: Tally,
) {
  require is_score(route, delays, log, one), is_score(route, delays, log, other)
  claim one == other
}

// `gappy` is `full` with any of its readings missing.
pub proof fn a_gap_never_helps(
  route: Route,
  delays: Delays,
  full: [Reading],
  full_tally: Tally,
  gappy: [Reading],
  gappy_tally: Tally,
) {
  require is_score(route, delays, full, full_tally), is_score(route, delays, gappy, gappy_tally)
  require every reading in gappy { full.has(reading) }
  claim gappy_tally.points() >= full_tally.points()

  (narrow, wide) = (passings_of(route, delays, full), passings_of(route, delays, gappy))

  // With fewer readings, the times around each mark and restart can only be further apart.
  prove every i in 0..route.due.size { is_as_wide(wide[i], narrow[i]) } by {
    times_widen(full, gappy, route.place_of(i))
    start_widens(full, gappy, route.stages[route.stage_of(i)])
  }

  wider_costs_more(route.rules, narrow, wide, route.due.size)
}

// Nor does it help in any one stage, even if the readings were those around its restart.
pub proof fn a_gap_never_helps_a_stage(
  route: Route,
  delays: Delays,
  full: [Reading],
  full_points: [Int],
  gappy: [Reading],
  gappy_points: [Int],
  stage: Size,
) {
  require stage < route.stages.size, are_stage_points(route, delays, full, full_points)
  require are_stage_points(route, delays, gappy, gappy_points)
  require every reading in gappy { full.has(reading) }
  claim gappy_points[stage] >= full_points[stage]

  (narrow, wide) = (passings_of(route, delays, full), passings_of(route, delays, gappy))
  prove every i in 0..route.due.size {
    points_at(route.rules, wide, i) >= points_at(route.rules, narrow, i)
  } by {
    times_widen(full, gappy, route.place_of(i))
    start_widens(full, gappy, route.stages[route.stage_of(i)])
    a_wider_mark_costs_more(route.rules, narrow, wide, i)
  }
}

pub proof fn stages_add_up_to_the_total(
  route: Route,
  delays: Delays,
  log: [Reading],
  tally: Tally,
  points: [Int],
) {
  require is_score(route, delays, log, tally), are_stage_points(route, delays, log, points)
  claim points.sum() == tally.points()

  stage_sums_add_up(route, passings_of(route, delays, log), route.due.size, points)
}

// A car's whole day, and its points in each stage.
pub spec data Day { delays: Delays, log: List<Reading>, points: List<Int> }

// Two cars leave a restart and its overshoot and pass that stage's marks alike, with the same
// delays in it, but one does so any number of intervals later. They get the same points there,
// whatever else happened.
pub proof fn nothing_follows_a_car_past_a_restart(
  route: Route,
  index: Size,
  one: Day,
  other: Day,
  intervals: Size,
) {
  require index < route.stages.size, index > 0 or intervals == 0
  require are_stage_points(route, one.delays, one.log, one.points)
  require are_stage_points(route, other.delays, other.log, other.points)

  spec stage = route.stages[index]
  spec end = route.stages.get(index + 1)?.from else route.schedule.finish
  spec later = intervals * stage.interval

  require delays_in(one.delays, stage, end) == delays_in(other.delays, stage, end)
  require every place in stage.from..=stage.from + stage.overshoot {
    leaves_later(one.log, other.log, place, later)
  }

  require every i in 0..route.due.size {
    mark = route.place_of(i)
    if stage.from < mark <= end {
      left_time(other.log, mark) == left_time(one.log, mark) + later
        and reached_time(other.log, mark) == put_back(reached_time(one.log, mark), later)
    }
  }

  claim one.points[index] == other.points[index]

  first = passings_of(route, one.delays, one.log)
  second = passings_of(route, other.delays, other.log)
  a_start_moves_with_its_readings(one.log, other.log, stage, intervals)
  prove every i in 0..route.due.size {
    if route.stage_of(i) == index {
      points_at(route.rules, first, i) == points_at(route.rules, second, i)
    }
  } by {
    credit_is_the_stages_own(one.delays, stage, end, route.place_of(i))
    credit_is_the_stages_own(other.delays, stage, end, route.place_of(i))
    a_later_mark_costs_the_same(route.rules, first, second, i, later)
  }
}

spec fn delays_in(delays: Delays, stage: Stage, end: Int) -> [Delay] {
  delays.filed.filter(delay => (stage.from == 0 or stage.from < delay.at) and delay.at <= end)
}

// The readings on either side of where the cars leave this place are `ms` later for the other.
spec fn leaves_later(one: [Reading], other: [Reading], place: Int, ms: Int) -> Bool {
  left_time(other, place) == left_time(one, place) + ms
    and reached_time(other, place + 1) == put_back(reached_time(one, place + 1), ms)
}

spec fn put_back(arrival: Int, ms: Int) -> Int {
  if arrival == never_reached { arrival } else { arrival + ms }
}

// The start is from the last reading that isn't past this place and from the next, if there's one.
spec fn starts_from(log: [Reading], stage: Stage, place: Int) -> Bool {
  next = reached_time(log, place + 1)
  start = start_of(log, stage) else return next == never_reached
  next != never_reached
    and start.earliest == nearest_multiple(left_time(log, place), stage.interval)
    and start.latest == nearest_multiple(next, stage.interval)
}

// These two readings show a wait in the stage's overshoot.
spec fn is_wait(log: [Reading], stage: Stage, first: Reading, last: Reading) -> Bool {
  log.has(first)
    and log.has(last)
    and first.distance == last.distance
    and 0 < stage.from < last.distance <= stage.from + stage.overshoot
    and last.time - first.time >= 5000
}

// The log leaves no time for a wait in the rest of the overshoot.
spec fn drives_on_from(log: [Reading], stage: Stage, place: Int) -> Bool {
  every further in place + 1..=stage.from + stage.overshoot { not may_wait_at(log, further) }
}

// With no overshoot, that's every car.
pub proof fn a_car_that_drives_through_starts_from_the_line(log: CarLog, stage: Stage) {
  require stage.from > 0, stage.overshoot == 0 or drives_on_from(log.readings, stage, stage.from)
  claim starts_from(log.readings, stage, stage.from)

  driving_on_adds_nothing(log, stage.from, stage.from, stage.from + stage.overshoot)
}

pub proof fn a_car_starts_from_its_last_wait(
  log: CarLog,
  stage: Stage,
  first: Reading,
  last: Reading,
) {
  require is_wait(log.readings, stage, first, last),
    drives_on_from(log.readings, stage, last.distance)
  claim starts_from(log.readings, stage, last.distance)

  driving_on_adds_nothing(log, stage.from, last.distance, stage.from + stage.overshoot)
}

// One car waits past the line and the other on it, and they leave together.
pub proof fn a_wait_past_the_line_is_as_good_as_one_on_it(
  past: CarLog,
  on_line: CarLog,
  stage: Stage,
  first: Reading,
  last: Reading,
) {
  spec place = last.distance

  require is_wait(past.readings, stage, first, last)
  require drives_on_from(past.readings, stage, place),
    drives_on_from(on_line.readings, stage, stage.from)
  require left_time(past.readings, place) == left_time(on_line.readings, stage.from)
  require reached_time(past.readings, place + 1) == reached_time(on_line.readings, stage.from + 1)

  claim start_of(past.readings, stage) == start_of(on_line.readings, stage)

  a_car_starts_from_its_last_wait(past, stage, first, last)
  a_car_that_drives_through_starts_from_the_line(on_line, stage)
}

// Whatever gaps a log has, its stage's clock doesn't run during a wait that it shows.
pub proof fn a_wait_is_never_on_the_clock(
  log: [Reading],
  stage: Stage,
  first: Reading,
  last: Reading,
) {
  require is_wait(log, stage, first, last)
  claim if start_of(log, stage) is some(start) {
    start.earliest >= nearest_multiple(last.time, stage.interval)
  }

  no_start_is_before_a_wait(log, stage.from, last.distance, stage.from + stage.overshoot)
}

pub proof fn a_stage_is_started_once_past_its_overshoot(log: [Reading], stage: Stage) {
  require stage.from > 0
  claim (start_of(log, stage) is not none)
    == any reading in log { reading.distance > stage.from + stage.overshoot }

  waits_widen(log, log, stage.from, stage.from + stage.overshoot)
}

// A log that's cut off after any byte is either refused, or scores no better than the whole.
pub proof fn a_cut_never_helps(
  route: Route,
  delays: Delays,
  full: [u8],
  full_tally: Tally,
  cut: [u8],
  cut_tally: Tally,
) {
  require cut.is_prefix_of(full), is_log(full), is_log(cut)
  require is_score(route, delays, readings_in(full), full_tally)
  require is_score(route, delays, readings_in(cut), cut_tally)
  claim cut_tally.points() >= full_tally.points()

  a_cut_adds_no_reading(full, cut)
  a_gap_never_helps(route, delays, readings_in(full), full_tally, readings_in(cut), cut_tally)
}

// Two cars that differ only at marks inside neutral zones get the same points. A start counts
// even if its restart is in a zone.
pub proof fn neutral_marks_never_score(
  route: Route,
  delays: Delays,
  one: [Reading],
  one_tally: Tally,
  other: [Reading],
  other_tally: Tally,
) {
  require is_score(route, delays, one, one_tally), is_score(route, delays, other, other_tally)
  require every i in 0..route.due.size {
    mark = route.place_of(i)
    (any zone in route.zones { zone.from <= mark <= zone.to })
      or (left_time(one, mark) == left_time(other, mark)
        and reached_time(one, mark) == reached_time(other, mark))
  }

  require every stage in route.stages { start_of(one, stage) == start_of(other, stage) }
  claim one_tally.points() == other_tally.points()

  (first, second) = (passings_of(route, delays, one), passings_of(route, delays, other))
  wider_costs_more(route.rules, first, second, route.due.size)
  wider_costs_more(route.rules, second, first, route.due.size)
}

// A car isn't charged for an approved delay: if that's all that it lost, it pays nothing. Its two
// starts in each stage have to be equal.
pub proof fn a_punctual_car_pays_nothing(
  route: Route,
  delays: Delays,
  log: [Reading],
  tally: Tally,
) {
  require is_score(route, delays, log, tally)
  require every i in 0..route.due.size {
    start_of(log, route.stages[route.stage_of(i)]) is some(start)
      and start.earliest == start.latest
      and any reading in log {
        reading.distance == route.place_of(i)
          and reading.time == start.earliest + delays.due_at(route, i)
      }
  }

  claim tally.points() == 0

  on_time_is_free(route.rules, passings_of(route, delays, log), route.due.size)
}

// Each mark adds from nothing up to the larger cap, and a neutral one adds nothing.
pub proof fn a_mark_is_capped(rules: Rules, passings: [Passing], mark: Size) {
  require mark < passings.size
  claim 0
    <= total_to(rules, passings, mark + 1) - total_to(rules, passings, mark)
    <= if passings[mark].is_scoring { max(rules.early.cap, rules.late.cap) } else { 0 }
}
