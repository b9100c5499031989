// Finds the odometer error that best explains a car's deviations. This only feeds the advice to a
// crew, and never a score, so it's free to use floats.
import ../schedule { Schedule }
import ../stage { Stage }
import ../units { Distance, max_distance }

// A car was `off` milliseconds late at a mark, or early if that's negative.
pub data Observation { stage: Stage, at: Distance, off: Int, may_have_waited: Bool = false }

// What's left of a deviation once a drift is taken out. A car that's early at a restart or the
// finish may wait on its mark, which hides some or all of that.
pub inline fn residual(off: Int, drift: Int, may_have_waited: Bool) -> Int {
  if may_have_waited and drift <= off <= 0 { 0 } else { off - drift }
}

// How a crew knows where a new set speed begins. If it goes by landmarks, a bad odometer stretches
// every section's time alike. If it goes by the odometer, it also changes speed in the wrong
// places.
pub type Habit = by_landmark | by_odometer

// The odometer reads `ppm` parts in a million high, or low if that's negative.
pub data Miscalibration { habit: Habit, ppm: Int }

const million = 1_000_000
const percent = 10_000
const widest_percent = 20
pub const widest_ppm = widest_percent * percent

// How many milliseconds late this error makes a crew that follows its odometer perfectly. The crew
// zeroes it at the start of each stage.
pub fn Miscalibration.drift_at(self, schedule: Schedule, stage: Stage, at: Distance) -> Int {
  match @habit {
    :by_landmark => (schedule.time_at(at) - stage.scheduled) * @ppm / million
    :by_odometer => schedule.time_at(@shown(stage, at)) - schedule.time_at(at)
  }
}

// The same as `drift_at`, but quicker, for a place whose scheduled time is `due`. `section` is as
// for `Schedule.time_near`.
pub inline fn Miscalibration.drift_near(
  self,
  schedule: Schedule,
  stage: Stage,
  at: Distance,
  due: Int,
  edit section: Size,
) -> Int {
  match @habit {
    :by_landmark => (due - stage.scheduled) * @ppm / million
    :by_odometer => schedule.time_near(@shown(stage, at), edit section) - due
  }
}

fn Miscalibration.shown(self, stage: Stage, at: Distance) -> Distance {
  min(at + (at - stage.from) * @ppm / million, max_distance)
}

// The least and the most that a drift or a residual can be, in milliseconds.
pub data MsRange { least: Int, most: Int }

pub fn MsRange.smallest_size(self) -> Int { max(max(@least, -@most), 0) }

pub fn MsRange.largest_size(self) -> Int { max(-@least, @most) }

// MsRange the drift at every place from `from` to `to`, by that at the two ends. Returns none if
// the drift may turn between them.
pub fn Miscalibration.drift_range(
  self,
  schedule: Schedule,
  stage: Stage,
  from: Distance,
  to: Distance,
) -> MsRange? {
  if @ppm == 0 { return MsRange { least: 0, most: 0 } }

  var rounding = 0
  if @habit == :by_odometer {
    if @shown(stage, to) == max_distance or schedule.steady_pace(from, to) is none { return none }

    // The drift is a straight line, but for the rounding of two times and of the distance shown.
    rounding = 2 + try schedule.steady_pace(@shown(stage, from), @shown(stage, to))
  }

  (first, last) = (@drift_at(schedule, stage, from), @drift_at(schedule, stage, to))
  MsRange { least: min(first, last) - rounding, most: max(first, last) + rounding }
}

// The deviations that are left once this error's drift is taken out.
pub fn Miscalibration.residuals(self, schedule: Schedule, seen: [Observation]) -> List<Int> {
  seen.map(observation => {
    Observation { stage, at, off, may_have_waited } = observation
    residual(off, @drift_at(schedule, stage, at), may_have_waited)
  })
}

// The indexes of two observations in one stage. If `from` is none, it's from the stage's start.
pub data Span { from: Size?, to: Size }

// The deviations at the two ends. There's none at a stage's start.
pub fn Span.ends(self, offs: [Int]) -> (Int, Int) {
  (if @from is some(from) { offs[from] } else { 0 }, offs[@to])
}

// Pairs observations that are `lag` apart, or a quarter of a stage if that's less, so that one
// mistake is in few of its spans. A stage's start is only used if it has a single observation,
// since leaving late would look like a drift.
pub fn spans_of(seen: [Observation], lag: Size) -> List<Span> {
  var spans = List<Span>(), first: Size = 0
  for in_stage in seen.chunks_by(observation => observation.stage.from) {
    apart = if in_stage.size == 1 { 0 } else { min(lag, max(in_stage.size / 4, 1)) }
    for to in first + apart..first + in_stage.size {
      spans.push(Span { from: if apart > 0 { to - apart } else { none }, to })
    }

    first += in_stage.size
  }

  spans
}

// A trend is judged over each sixteenth of the route. A mistake spoils only the few spans that it's
// in, even if its time is never made up, while a bad odometer is in all of them.
pub fn trend_spans(seen: [Observation]) -> List<Span> { spans_of(seen, seen.size.ceil_div(16)) }

// How much a deviation changes over each span.
pub fn changes(offs: [Int], spans: [Span]) -> List<Int> {
  spans.map(span => {
    (from, to) = span.ends(offs)
    (to - from).abs()
  })
}

pub fn best_fit(schedule: Schedule, seen: [Observation]) -> Miscalibration {
  var fitter = Fitter {
    schedule,
    spans: trend_spans(seen),
    points: seen.map(observation => Point { observation, due: schedule.time_at(observation.at) }),
  }

  (landmark, odometer) = (fitter.best_fit_for(:by_landmark), fitter.best_fit_for(:by_odometer))
  if odometer.misfit < landmark.misfit { odometer.error } else { landmark.error }
}

data Fit { error: Miscalibration, misfit: F64 }

// An observation and its scheduled time. The rest is from the last error that was tried on it.
data Point { observation: Observation, due: Int, shown_section: Size = 0, residual: Int = 0 }

type Fitter { schedule: read Schedule, spans: List<Span>, points: List<Point> }

// Tries each whole percent, and then closes in on the best by halves. Of percents that fit equally
// well, it takes the lowest. Small ones are tried first, as they're the likeliest to cut others
// short.
fn Fitter.best_fit_for(edit self, habit: Habit) -> Fit {
  var best = @fit(Miscalibration { habit, ppm: 0 }, F64.infinity())
  for size in 1..=widest_percent {
    lower = @fit(Miscalibration { habit, ppm: -size * percent }, best.misfit)
    if lower.misfit <= best.misfit { best = lower }
    higher = @fit(Miscalibration { habit, ppm: size * percent }, best.misfit)
    if higher.misfit < best.misfit { best = higher }
  }

  var step = percent / 2
  while step > 0 {
    for ppm in [best.error.ppm - step, best.error.ppm + step] {
      tried = @fit(Miscalibration { habit, ppm }, best.misfit)
      if tried.misfit < best.misfit { best = tried }
    }

    step /= 2
  }

  best
}

// Adds up the `changes` in the residuals, but stops once they're over `limit`. Changes under a
// second count by their squares, which averages out the logger's noise. Larger ones count only by
// their size, so that a mistake doesn't drag the fit.
fn Fitter.fit(edit self, error: Miscalibration, limit: F64) -> Fit {
  var misfit = 0.0, tried: Size = 0
  for span in @spans {
    while tried <= span.to {
      @points[tried].try_error(error, @schedule)
      tried += 1
    }

    before = if span.from is some(from) { @points[from].residual } else { 0 }
    change = F64(@points[span.to].residual - before)
    misfit += (change * change + 1000.0 * 1000.0).sqrt()
    if misfit > limit { break }
  }

  Fit { error, misfit }
}

inline fn Point.try_error(edit self, error: Miscalibration, schedule: Schedule) {
  Observation { stage, at, off, may_have_waited } = @observation
  drift = error.drift_near(schedule, stage, at, @due, edit @shown_section)
  @residual = residual(off, drift, may_have_waited)
}
