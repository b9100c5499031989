// Judges whether a car's errors look like a miscalibrated odometer or like isolated mistakes.
//
// There are two ways to name an odometer. The *trend* in a sample of the marks shows one even
// beside mistakes, but a slow wobble can hide or skew it. The search for a *steady error* isn't
// misled by a wobble, but needs one error to account for every timed mark. `diagnose` says which
// wins.
import ../route { Route }
import ./driving { Driving, judge_driving }
import ./fitter
import ./lateness { Lateness }
import ./odometer { Miscalibration, accurate }
import ./sample { Observation, residuals_of, take_sample }
import ./steady_error
import ./trend

// If the odometer looks wrong, `driving` describes what's left once its drift is taken out.
pub data Diagnosis { odometer_ppm: Int?, driving: Driving }

// With fewer marks, a trend can't be told from a mistake.
const fewest_marks = 6

// A good crew strays by up to this many milliseconds, which isn't called a mistake.
const wobble = 3000

// Returns none if too few marks were timed.
pub fn diagnose(route: Route, lateness: Lateness) -> Diagnosis? {
  whole = lateness.whole_spread
  if whole.timed < fewest_marks { return none }

  tolerance = Int(route.rules.grace) + wobble
  if -tolerance <= whole.least and whole.most <= tolerance {
    return Diagnosis { odometer_ppm: none, driving: :steady }
  }

  sampled = take_sample(route, lateness)
  estimate = fitter.best_fit(route.schedule, sampled)
  evidence = Evidence { route, lateness, sampled, tolerance, estimate }

  // A conclusive trend wins, then a steady error, and then whatever the trend shows.
  by_trend = evidence.by_trend()
  if evidence.is_conclusive(by_trend) { return by_trend }
  evidence.by_steady_error() else by_trend
}

// What both ways go by.
type Evidence {
  route: read Route,
  lateness: read Lateness,
  sampled: [Observation],
  tolerance: Int,            // How many milliseconds are overlooked at a mark.
  estimate: Miscalibration,  // The error that best fits the sample, however badly.
}

fn Evidence.by_trend(self) -> Diagnosis {
  is_odometer = trend.explains(@estimate, @route.schedule, @sampled, @tolerance)
  fit = if is_odometer { @estimate } else { accurate }
  Diagnosis {
    odometer_ppm: if is_odometer { fit.ppm } else { none },
    driving: judge_driving(@route, @lateness, @sampled, @tolerance, fit),
  }
}

// Whether the trend names the odometer alone, with an error that accounts for the whole sample.
// That saves the search for a steady error, which is slow.
fn Evidence.is_conclusive(self, by_trend: Diagnosis) -> Bool {
  by_trend == odometer_alone(@estimate.ppm)
    and residuals_of(@sampled, @estimate, @route.schedule).all(ms => ms.abs() <= @tolerance)
}

fn Evidence.by_steady_error(self) -> Diagnosis? {
  odometer_alone(try steady_error.find(@route, @lateness, @sampled, @tolerance, @estimate))
}

fn odometer_alone(ppm: Int) -> Diagnosis { Diagnosis { odometer_ppm: ppm, driving: :steady } }
