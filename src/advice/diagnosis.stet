// Judges whether a car's errors look like a miscalibrated odometer or like isolated mistakes.
import ../route { Route }
import ./driving { Driving, judge_driving }
import ./fitter
import ./lateness { Lateness }
import ./odometer { Miscalibration }
import ./sample { residuals_of, take_sample }
import ./steady_error
import ./trend

// If the odometer looks wrong, `driving` describes what's left once its drift is taken out.
pub data Diagnosis { odometer_ppm: Int?, driving: Driving }

// With fewer marks, a trend can't be told from a mistake.
const fewest_marks = 6

// A good crew strays by up to this many milliseconds, which isn't called a mistake.
const wobble = 3000

// Returns none if too few marks were timed.
pub fn diagnose(route: Route, lateness: Lateness) -> Diagnosis? {
  whole = lateness.whole_spread
  if whole.timed < fewest_marks { return none }

  tolerance = Int(route.rules.grace) + wobble
  if -tolerance <= whole.least and whole.most <= tolerance {
    return Diagnosis { odometer_ppm: none, driving: :steady }
  }

  sampled = take_sample(route, lateness)
  best = fitter.best_fit(route.schedule, sampled)
  is_odometer = trend.explains(best, route.schedule, sampled, tolerance)
  fit = if is_odometer { best } else { Miscalibration { habit: :by_landmark, ppm: 0 } }
  driving = judge_driving(route, lateness, sampled, tolerance, fit)

  // A slow wobble can hide the trend or skew it. The search for that is slow, so it's skipped if
  // the odometer is already all that's named, and fits well.
  is_settled = is_odometer
    and driving == :steady
    and residuals_of(sampled, fit, route.schedule).all(ms => ms.abs() <= tolerance)
  if not is_settled and steady_error.find(route, lateness, sampled, tolerance, best) is some(ppm) {
    return Diagnosis { odometer_ppm: ppm, driving: :steady }
  }

  Diagnosis { odometer_ppm: if is_odometer { fit.ppm } else { none }, driving }
}
