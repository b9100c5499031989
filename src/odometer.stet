// Finds the odometer error that best explains a car's deviations. This only feeds the advice to a
// crew, and never a score, so it's free to use floats.
import ./schedule { Schedule }
import ./units { Distance, max_distance }

// A car was `off` milliseconds late at a mark, or early if that's negative.
pub data Observation { at: Distance, off: Int }

// How a crew knows where a new set speed begins. If it goes by landmarks, a bad odometer stretches
// every section's time alike. If it goes by the odometer, it also changes speed in the wrong
// places.
pub type Habit = by_landmark | by_odometer

// The odometer reads `ppm` parts in a million high, or low if that's negative.
pub data Miscalibration { habit: Habit, ppm: Int }

const million = 1_000_000
const percent = 10_000
const widest_percent = 20

// How many milliseconds late this error makes a crew that follows its odometer perfectly.
pub fn Miscalibration.drift_at(self, schedule: Schedule, at: Distance) -> Int {
  match @habit {
    :by_landmark => schedule.time_at(at) * @ppm / million
    :by_odometer => schedule.time_at(@shown(at)) - schedule.time_at(at)
  }
}

fn Miscalibration.shown(self, at: Distance) -> Distance {
  min(at + at * @ppm / million, max_distance)
}

// The least and the most that some numbers can be.
pub data Bounds { least: Int, most: Int }

pub fn Bounds.smallest_size(self) -> Int { max(max(@least, -@most), 0) }

pub fn Bounds.largest_size(self) -> Int { max(-@least, @most) }

// Bounds the drift at every place from `from` to `to`, by that at the two ends. Returns none if the
// drift may turn between them.
pub fn Miscalibration.drift_range(
  self,
  schedule: Schedule,
  from: Distance,
  to: Distance,
) -> Bounds? {
  if @ppm == 0 { return Bounds { least: 0, most: 0 } }

  var rounding = 0
  if @habit == :by_odometer {
    if @shown(to) == max_distance or schedule.steady_pace(from, to) is none { return none }

    // The drift is a straight line, but for the rounding of two times and of the distance shown.
    rounding = 2 + try schedule.steady_pace(@shown(from), @shown(to))
  }

  (first, last) = (@drift_at(schedule, from), @drift_at(schedule, to))
  Bounds { least: min(first, last) - rounding, most: max(first, last) + rounding }
}

// The deviations that are left once this error's drift is taken out.
pub fn Miscalibration.residuals(self, schedule: Schedule, seen: [Observation]) -> List<Int> {
  seen.map(observation => observation.off - @drift_at(schedule, observation.at))
}

// How much a deviation changes over each sixteenth of the route. A mistake spoils only the few
// changes that span it, even if its time is never made up, while a bad odometer is in all of them.
pub fn changes(offs: [Int]) -> List<Int> {
  lag = change_lag(offs.size)
  List.filled_by(offs.size - lag, i => (offs[i + lag] - offs[i]).abs())
}

pub fn change_lag(observations: Size) -> Size { observations.ceil_div(16) }

pub fn best_fit(schedule: Schedule, seen: [Observation]) -> Miscalibration {
  var fitter = Fitter {
    schedule,
    points: seen.map(observation => Point { observation, due: schedule.time_at(observation.at) }),
  }

  (landmark, odometer) = (fitter.best_fit_for(:by_landmark), fitter.best_fit_for(:by_odometer))
  if odometer.misfit < landmark.misfit { odometer.error } else { landmark.error }
}

data Fit { error: Miscalibration, misfit: F64 }

// An observation and its scheduled time. The rest is from the last error that was tried on it.
data Point { observation: Observation, due: Int, shown_section: Size = 0, residual: Int = 0 }

type Fitter { schedule: read Schedule, points: List<Point> }

// Tries each whole percent, and then closes in on the best by halves. Of percents that fit equally
// well, it takes the lowest. Small ones are tried first, as they're the likeliest to cut others
// short.
fn Fitter.best_fit_for(edit self, habit: Habit) -> Fit {
  var best = @fit(Miscalibration { habit, ppm: 0 }, F64.infinity())
  for size in 1..=widest_percent {
    lower = @fit(Miscalibration { habit, ppm: -size * percent }, best.misfit)
    if lower.misfit <= best.misfit { best = lower }
    higher = @fit(Miscalibration { habit, ppm: size * percent }, best.misfit)
    if higher.misfit < best.misfit { best = higher }
  }

  var step = percent / 2
  while step > 0 {
    for ppm in [best.error.ppm - step, best.error.ppm + step] {
      tried = @fit(Miscalibration { habit, ppm }, best.misfit)
      if tried.misfit < best.misfit { best = tried }
    }

    step /= 2
  }

  best
}

// Adds up the `changes` in the residuals, but stops once they're over `limit`. Changes under a
// second count by their squares, which averages out the logger's noise. Larger ones count only by
// their size, so that a mistake doesn't drag the fit.
fn Fitter.fit(edit self, error: Miscalibration, limit: F64) -> Fit {
  lag = change_lag(@points.size)
  var misfit = 0.0
  for i in 0..@points.size {
    edit point = @points[i]
    drift = match error.habit {
      :by_landmark => point.due * error.ppm / million
      :by_odometer => {
        @schedule.time_near(error.shown(point.observation.at), edit point.shown_section) - point.due
      }
    }

    residual = point.observation.off - drift
    point.residual = residual
    if i < lag { continue }
    change = F64(residual - @points[i - lag].residual)
    misfit += (change * change + 1000.0 * 1000.0).sqrt()
    if misfit > limit { break }
  }

  Fit { error, misfit }
}
