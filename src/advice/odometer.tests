import ../schedule { Speed }
import ../stage { any_time, first_stage }
import ../units { Time }

// The set speed is 36 km/h to km 30, and then 72 km/h to km 60.
pub fn two_speeds() -> Schedule {
  var schedule = Schedule.new()
  expect schedule.extend(36_000, 30_000_000) and schedule.extend(72_000, 60_000_000)
  schedule
}

test "an odometer that reads high makes a crew late" {
  schedule = two_speeds()
  expect Miscalibration { habit: :by_landmark, ppm: percent }.drift_at(
    schedule,
    first_stage,
    40_000_000,
  ) == 35_000
  expect Miscalibration { habit: :by_odometer, ppm: percent }.drift_at(
    schedule,
    first_stage,
    40_000_000,
  ) == 20_000
  expect Miscalibration { habit: :by_odometer, ppm: -percent }.drift_at(
    schedule,
    first_stage,
    10_000_000,
  ) == -10_000
}

pub fn stage_from(schedule: Schedule, from: Distance) -> Stage {
  Stage { from, interval: any_time, scheduled: Time(schedule.time_at(from)) }
}

test "the drift begins again at a restart" {
  schedule = two_speeds()
  (habit, drift) = each((Habit.by_landmark, 15_000), (Habit.by_odometer, 10_000))
  stage = stage_from(schedule, 20_000_000)
  expect Miscalibration { habit, ppm: percent }.drift_at(schedule, stage, 40_000_000) == drift
}

pub type Ppm = Int where -210_000 <= it <= 210_000

test "the drift stays within its range" (speeds: [Speed; 3], habit: Habit, ppm: Ppm, a: u8, b: u8) {
  var schedule = Schedule.new()
  for i, speed in speeds { expect schedule.extend(speed, 100 * (i + 1)) }
  error = Miscalibration { habit, ppm }
  (from, to) = (Int(a), Int(a) + b / 4)
  stage = stage_from(schedule, each(0, from / 2))
  bounds = error.drift_range(schedule, stage, from, to) else return
  for at in from..=to {
    expect bounds.least <= error.drift_at(schedule, stage, at) <= bounds.most
  }
}
