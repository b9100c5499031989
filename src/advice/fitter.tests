import random
import ../stage { Stage, first_stage }
import ../units { Distance, Time }
import ./odometer { Ppm, stage_from, two_speeds }
import ./sample { residuals_of }
import ./span { changes }
import ./timed_mark { TimedMark }

fn observation_at(schedule: Schedule, stage: Stage, at: Distance, off: Int) -> Observation {
  Observation { mark: TimedMark { stage, at, due: Time(schedule.time_at(at)), off } }
}

test "the error is found, even beside a mistake that's never made up" {
  schedule = two_speeds()
  actual = Miscalibration { habit: each(Habit.all), ppm: each(-87_000, -4000, 12_345) }
  lost_ms = each(0, 90_000)
  seen = List.filled_by(60, i => {
    at = (i + 1) * 1_000_000
    drift = actual.drift_at(schedule, first_stage, at)
    observation_at(schedule, first_stage, at, drift + if i >= 20 { lost_ms } else { 0 })
  })

  found = best_fit(schedule, seen)
  expect found.habit == actual.habit
  expect (found.ppm - actual.ppm).abs() < percent / 20
}

// The marks may be so close together that many errors fit equally well.
test "the fit is the plain version's" (seed: u64, habit: Habit, ppm: Ppm) {
  var rng = random.new(seed)
  schedule = two_speeds()
  (apart, noise) = ([1, 1000, 400_000][rng.below(3)], [1, 500, 60_000][rng.below(3)])
  stage_size = [1, 3, 20, 99, 99][rng.below(5)]
  seen = List.filled_by(6 + rng.below(40), i => {
    at = 20_000_000 + i * apart
    stage = stage_from(schedule, if i < stage_size { 0 } else { at - (i % stage_size + 1) * apart })
    drift = Miscalibration { habit, ppm }.drift_at(schedule, stage, at)
    observation_at(schedule, stage, at, drift + rng.below(noise))
  })

  expect best_fit(schedule, seen) == plain_best_fit(schedule, seen)
}

// The plain version, which works out every candidate's misfit in full.
fn Miscalibration.misfit(self, schedule: Schedule, seen: [Observation]) -> F64 {
  var sum = 0.0
  for ms in changes(residuals_of(seen, self, schedule), trend_spans(seen)) {
    sum += (F64(ms) * F64(ms) + 1000.0 * 1000.0).sqrt()
  }

  sum
}

fn plain_best_fit(schedule: Schedule, seen: [Observation]) -> Miscalibration {
  best_of(schedule, seen, Habit.all.map(habit => plain_best_fit_for(schedule, seen, habit)))
}

// Tries each whole percent, and then closes in on the best by halves.
fn plain_best_fit_for(schedule: Schedule, seen: [Observation], habit: Habit) -> Miscalibration {
  grid = List.filled_by(2 * widest_percent + 1, i => Miscalibration {
    habit,
    ppm: (i - widest_percent) * percent,
  })

  var best = best_of(schedule, seen, grid), step = percent / 2
  while step > 0 {
    lower = Miscalibration { habit, ppm: best.ppm - step }
    higher = Miscalibration { habit, ppm: best.ppm + step }
    best = best_of(schedule, seen, [best, lower, higher])
    step /= 2
  }

  best
}

fn best_of(
  schedule: Schedule,
  seen: [Observation],
  candidates: [Miscalibration],
) -> Miscalibration {
  candidates.min_by(candidate => candidate.misfit(schedule, seen))
    else panic("there's always a candidate")
}
