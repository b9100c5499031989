// An odometer error, and the drift from the schedule that it causes.
import ../schedule { Schedule }
import ../stage { Stage }
import ../units { Distance, max_distance }
import ./timed_mark { TimedMark }

// How a crew knows where a new set speed begins. If it goes by landmarks, a bad odometer stretches
// every section's time alike. If it goes by the odometer, it also changes speed in the wrong
// places.
pub type Habit = by_landmark | by_odometer

// The odometer reads `ppm` parts in a million high, or low if that's negative.
pub data Miscalibration { habit: Habit, ppm: Int }

pub const accurate = Miscalibration { habit: :by_landmark, ppm: 0 }

const million = 1_000_000
pub const percent = 10_000

// Errors of up to this size are looked for.
pub const widest_percent = 20
pub const widest_ppm = widest_percent * percent

// How many milliseconds late this error makes a crew that follows its odometer perfectly. The crew
// zeroes it at the start of each stage.
pub fn Miscalibration.drift_at(self, schedule: Schedule, stage: Stage, at: Distance) -> Int {
  match @habit {
    :by_landmark => (schedule.time_at(at) - stage.scheduled) * @ppm / million
    :by_odometer => schedule.time_at(@shown(stage, at)) - schedule.time_at(at)
  }
}

// The same as `drift_at`, but quicker, for a timed mark. `section` is as for `Schedule.time_near`.
pub inline fn Miscalibration.drift_near(
  self,
  schedule: Schedule,
  mark: TimedMark,
  edit section: Size,
) -> Int {
  TimedMark { stage, at, due, .. } = mark
  match @habit {
    :by_landmark => (Int(due) - stage.scheduled) * @ppm / million
    :by_odometer => schedule.time_near(@shown(stage, at), edit section) - due
  }
}

fn Miscalibration.shown(self, stage: Stage, at: Distance) -> Distance {
  min(at + (at - stage.from) * @ppm / million, max_distance)
}

// The least and the most that a drift or a residual can be, in milliseconds.
pub data MsRange { least: Int, most: Int }

pub fn MsRange.smallest_size(self) -> Int { max(max(@least, -@most), 0) }

pub fn MsRange.largest_size(self) -> Int { max(-@least, @most) }

// MsRange the drift at every place from `from` to `to`, by that at the two ends. Returns none if
// the drift may turn between them.
pub fn Miscalibration.drift_range(
  self,
  schedule: Schedule,
  stage: Stage,
  from: Distance,
  to: Distance,
) -> MsRange? {
  if @ppm == 0 { return MsRange { least: 0, most: 0 } }

  var rounding = 0
  if @habit == :by_odometer {
    if @shown(stage, to) == max_distance or schedule.steady_pace(from, to) is none { return none }

    // The drift is a straight line, but for the rounding of two times and of the distance shown.
    rounding = 2 + try schedule.steady_pace(@shown(stage, from), @shown(stage, to))
  }

  (first, last) = (@drift_at(schedule, stage, from), @drift_at(schedule, stage, to))
  MsRange { least: min(first, last) - rounding, most: max(first, last) + rounding }
}
