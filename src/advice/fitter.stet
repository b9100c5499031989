// Finds the odometer error that best explains a car's deviations. This only feeds the advice to a
// crew, and never a score, so it's free to use floats.
import ../schedule { Schedule }
import ./odometer { Habit, Miscalibration, percent, widest_percent }
import ./sample { Observation }
import ./span { Span, trend_spans }

pub fn best_fit(schedule: Schedule, seen: [Observation]) -> Miscalibration {
  var fitter = Fitter {
    schedule,
    spans: trend_spans(seen),
    points: seen.map(observation => Point { observation }),
  }

  (landmark, odometer) = (fitter.best_fit_for(:by_landmark), fitter.best_fit_for(:by_odometer))
  if odometer.misfit < landmark.misfit { odometer.error } else { landmark.error }
}

data Fit { error: Miscalibration, misfit: F64 }

// An observation, and what came of the last error that was tried on it.
data Point { observation: Observation, shown_section: Size = 0, residual: Int = 0 }

type Fitter { schedule: read Schedule, spans: List<Span>, points: List<Point> }

// Tries each whole percent, and then closes in on the best by halves. Of percents that fit equally
// well, it takes the lowest. Small ones are tried first, as they're the likeliest to cut others
// short.
fn Fitter.best_fit_for(edit self, habit: Habit) -> Fit {
  var best = @fit(Miscalibration { habit, ppm: 0 }, F64.infinity())
  for size in 1..=widest_percent {
    lower = @fit(Miscalibration { habit, ppm: -size * percent }, best.misfit)
    if lower.misfit <= best.misfit { best = lower }
    higher = @fit(Miscalibration { habit, ppm: size * percent }, best.misfit)
    if higher.misfit < best.misfit { best = higher }
  }

  var step = percent / 2
  while step > 0 {
    for ppm in [best.error.ppm - step, best.error.ppm + step] {
      tried = @fit(Miscalibration { habit, ppm }, best.misfit)
      if tried.misfit < best.misfit { best = tried }
    }

    step /= 2
  }

  best
}

// Adds up the `changes` in the residuals, but stops once they're over `limit`. Changes under a
// second count by their squares, which averages out the logger's noise. Larger ones count only by
// their size, so that a mistake doesn't drag the fit.
fn Fitter.fit(edit self, error: Miscalibration, limit: F64) -> Fit {
  var misfit = 0.0, tried: Size = 0
  for span in @spans {
    while tried <= span.to {
      @points[tried].try_error(error, @schedule)
      tried += 1
    }

    before = if span.from is some(from) { @points[from].residual } else { 0 }
    change = F64(@points[span.to].residual - before)
    misfit += (change * change + 1000.0 * 1000.0).sqrt()
    if misfit > limit { break }
  }

  Fit { error, misfit }
}

inline fn Point.try_error(edit self, error: Miscalibration, schedule: Schedule) {
  drift = error.drift_near(schedule, @observation.mark, edit @shown_section)
  @residual = @observation.residual(drift)
}
