import random
import ../schedule { Speed }
import ../stage { any_time, first_stage }
import ../units { Time }

// The set speed is 36 km/h to km 30, and then 72 km/h to km 60.
fn two_speeds() -> Schedule {
  var schedule = Schedule.new()
  expect schedule.extend(36_000, 30_000_000) and schedule.extend(72_000, 60_000_000)
  schedule
}

test "an odometer that reads high makes a crew late" {
  schedule = two_speeds()
  expect Miscalibration { habit: :by_landmark, ppm: percent }.drift_at(
    schedule,
    first_stage,
    40_000_000,
  ) == 35_000
  expect Miscalibration { habit: :by_odometer, ppm: percent }.drift_at(
    schedule,
    first_stage,
    40_000_000,
  ) == 20_000
  expect Miscalibration { habit: :by_odometer, ppm: -percent }.drift_at(
    schedule,
    first_stage,
    10_000_000,
  ) == -10_000
}

fn stage_from(schedule: Schedule, from: Distance) -> Stage {
  Stage { from, interval: any_time, scheduled: Time(schedule.time_at(from)) }
}

test "the drift begins again at a restart" {
  schedule = two_speeds()
  (habit, drift) = each((Habit.by_landmark, 15_000), (Habit.by_odometer, 10_000))
  stage = stage_from(schedule, 20_000_000)
  expect Miscalibration { habit, ppm: percent }.drift_at(schedule, stage, 40_000_000) == drift
}

test "the error is found, even beside a mistake that's never made up" {
  schedule = two_speeds()
  actual = Miscalibration { habit: each(Habit.all), ppm: each(-87_000, -4000, 12_345) }
  lost_ms = each(0, 90_000)
  seen = List.filled_by(60, i => {
    at = (i + 1) * 1_000_000
    Observation {
      stage: first_stage,
      at,
      off: actual.drift_at(schedule, first_stage, at) + if i >= 20 { lost_ms } else { 0 },
    }
  })

  found = best_fit(schedule, seen)
  expect found.habit == actual.habit
  expect (found.ppm - actual.ppm).abs() < percent / 20
}

type Ppm = Int where -210_000 <= it <= 210_000

test "the drift stays within its range" (speeds: [Speed; 3], habit: Habit, ppm: Ppm, a: u8, b: u8) {
  var schedule = Schedule.new()
  for i, speed in speeds { expect schedule.extend(speed, 100 * (i + 1)) }
  error = Miscalibration { habit, ppm }
  (from, to) = (Int(a), Int(a) + b / 4)
  stage = stage_from(schedule, each(0, from / 2))
  bounds = error.drift_range(schedule, stage, from, to) else return
  for at in from..=to {
    expect bounds.least <= error.drift_at(schedule, stage, at) <= bounds.most
  }
}

// The marks may be so close together that many errors fit equally well.
test "the fit is the plain version's" (seed: u64, habit: Habit, ppm: Ppm) {
  var rng = random.new(seed)
  schedule = two_speeds()
  (apart, noise) = ([1, 1000, 400_000][rng.below(3)], [1, 500, 60_000][rng.below(3)])
  stage_size = [1, 3, 20, 99, 99][rng.below(5)]
  seen = List.filled_by(6 + rng.below(40), i => {
    at = 20_000_000 + i * apart
    stage = stage_from(schedule, if i < stage_size { 0 } else { at - (i % stage_size + 1) * apart })
    drift = Miscalibration { habit, ppm }.drift_at(schedule, stage, at)
    Observation { stage, at, off: drift + rng.below(noise) }
  })

  expect best_fit(schedule, seen) == plain_best_fit(schedule, seen)
}

// The plain version, which works out every candidate's misfit in full.
fn Miscalibration.misfit(self, schedule: Schedule, seen: [Observation]) -> F64 {
  var sum = 0.0
  for ms in changes(@residuals(schedule, seen), trend_spans(seen)) {
    sum += (F64(ms) * F64(ms) + 1000.0 * 1000.0).sqrt()
  }

  sum
}

fn plain_best_fit(schedule: Schedule, seen: [Observation]) -> Miscalibration {
  best_of(schedule, seen, Habit.all.map(habit => plain_best_fit_for(schedule, seen, habit)))
}

// Tries each whole percent, and then closes in on the best by halves.
fn plain_best_fit_for(schedule: Schedule, seen: [Observation], habit: Habit) -> Miscalibration {
  grid = List.filled_by(2 * widest_percent + 1, i => Miscalibration {
    habit,
    ppm: (i - widest_percent) * percent,
  })

  var best = best_of(schedule, seen, grid), step = percent / 2
  while step > 0 {
    lower = Miscalibration { habit, ppm: best.ppm - step }
    higher = Miscalibration { habit, ppm: best.ppm + step }
    best = best_of(schedule, seen, [best, lower, higher])
    step /= 2
  }

  best
}

fn best_of(
  schedule: Schedule,
  seen: [Observation],
  candidates: [Miscalibration],
) -> Miscalibration {
  candidates.min_by(candidate => candidate.misfit(schedule, seen))
    else panic("there's always a candidate")
}
