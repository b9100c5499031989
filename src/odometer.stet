// Finds the odometer error that best explains a car's deviations. This only feeds the advice to a
// crew, and never a score, so it's free to use floats.
import ./schedule { Schedule }
import ./units { Distance, max_distance }

// A car was `off` milliseconds late at a mark, or early if that's negative.
pub data Observation { at: Distance, off: Int }

// How a crew knows where a new set speed begins. If it goes by landmarks, a bad odometer stretches
// every section's time alike. If it goes by the odometer, it also changes speed in the wrong
// places.
pub type Habit = by_landmark | by_odometer

// The odometer reads `ppm` parts in a million high, or low if that's negative.
pub data Miscalibration { habit: Habit, ppm: Int }

const million = 1_000_000
const percent = 10_000
const widest_percent = 20

// How many milliseconds late this error makes a crew that follows its odometer perfectly.
pub fn Miscalibration.drift_at(self, schedule: Schedule, at: Distance) -> Int {
  match @habit {
    :by_landmark => schedule.time_at(at) * @ppm / million
    :by_odometer => schedule.time_at(@shown(at)) - schedule.time_at(at)
  }
}

fn Miscalibration.shown(self, at: Distance) -> Distance {
  min(at + at * @ppm / million, max_distance)
}

// The least and the most that some numbers can be.
pub data Bounds { least: Int, most: Int }

pub fn Bounds.smallest_size(self) -> Int { max(max(@least, -@most), 0) }

pub fn Bounds.largest_size(self) -> Int { max(-@least, @most) }

// Bounds the drift at every place from `from` to `to`, by that at the two ends. Returns none if the
// drift may turn between them.
pub fn Miscalibration.drift_range(
  self,
  schedule: Schedule,
  from: Distance,
  to: Distance,
) -> Bounds? {
  if @ppm == 0 { return Bounds { least: 0, most: 0 } }

  var rounding = 0
  if @habit == :by_odometer {
    if @shown(to) == max_distance or schedule.steady_pace(from, to) is none { return none }

    // The drift is a straight line, but for the rounding of two times and of the distance shown.
    rounding = 2 + try schedule.steady_pace(@shown(from), @shown(to))
  }

  (first, last) = (@drift_at(schedule, from), @drift_at(schedule, to))
  Bounds { least: min(first, last) - rounding, most: max(first, last) + rounding }
}

// The deviations that are left once this error's drift is taken out.
pub fn Miscalibration.residuals(self, schedule: Schedule, seen: [Observation]) -> List<Int> {
  seen.map(observation => observation.off - @drift_at(schedule, observation.at))
}

// How much a deviation changes over each sixteenth of the route. A mistake spoils only the few
// changes that span it, even if its time is never made up, while a bad odometer is in all of them.
pub fn changes(offs: [Int]) -> List<Int> {
  lag = offs.size.ceil_div(16)
  List.filled_by(offs.size - lag, i => (offs[i + lag] - offs[i]).abs())
}

// Changes under a second count by their squares, which averages out the logger's noise. Larger ones
// count only by their size, so that a mistake doesn't drag the fit.
fn Miscalibration.misfit(self, schedule: Schedule, seen: [Observation]) -> F64 {
  var sum = 0.0
  for ms in changes(@residuals(schedule, seen)) {
    sum += (F64(ms) * F64(ms) + 1000.0 * 1000.0).sqrt()
  }

  sum
}

pub fn best_fit(schedule: Schedule, seen: [Observation]) -> Miscalibration {
  best_of(schedule, seen, Habit.all.map(habit => best_fit_for(schedule, seen, habit)))
}

// Tries each whole percent, and then closes in on the best by halves.
fn best_fit_for(schedule: Schedule, seen: [Observation], habit: Habit) -> Miscalibration {
  grid = List.filled_by(2 * widest_percent + 1, i => Miscalibration {
    habit,
    ppm: (i - widest_percent) * percent,
  })

  var best = best_of(schedule, seen, grid), step = percent / 2
  while step > 0 {
    lower = Miscalibration { habit, ppm: best.ppm - step }
    higher = Miscalibration { habit, ppm: best.ppm + step }
    best = best_of(schedule, seen, [best, lower, higher])
    step /= 2
  }

  best
}

fn best_of(
  schedule: Schedule,
  seen: [Observation],
  candidates: [Miscalibration],
) -> Miscalibration {
  candidates.min_by(candidate => candidate.misfit(schedule, seen))
    else panic("there's always a candidate")
}
