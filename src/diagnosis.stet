// Judges whether a car's errors look like a miscalibrated odometer or like isolated mistakes.
import ./odometer { Miscalibration, Observation }
import ./penalty { Passings }
import ./route { Route }
import ./schedule { Schedule }
import ./units { Distance }

// The first and last of a run of marks at which the car was off its schedule.
pub data Stretch { from: Distance, to: Distance }

pub type Driving = steady | mistakes(List<Stretch>) | uneven

// If the odometer looks wrong, `driving` describes what's left once its drift is taken out.
pub data Diagnosis { odometer_ppm: Int?, driving: Driving }

// With fewer marks, a trend can't be told from a mistake.
const fewest_marks = 6

// A good crew strays by up to this many milliseconds, which isn't called a mistake.
const wobble = 3000

// Trends are judged on about this many marks, spread evenly over the route.
const sample_size = 128

// Returns none if too few marks were timed.
pub fn diagnose(route: Route, passings: Passings) -> Diagnosis? {
  seen = observe(route, passings)
  if seen.size < fewest_marks { return none }

  tolerance = Int(route.rules.grace) + wobble
  if seen.all(observation => observation.off.abs() <= tolerance) {
    return Diagnosis { odometer_ppm: none, driving: :steady }
  }

  sampled = sample(seen)
  fit = odometer.best_fit(route.schedule, sampled)
  if explains(fit, route.schedule, sampled, tolerance) {
    Diagnosis {
      odometer_ppm: fit.ppm,
      driving: judge_driving(fit, route.schedule, seen, tolerance),
    }
  } else {
    accurate = Miscalibration { habit: :by_landmark, ppm: 0 }
    Diagnosis {
      odometer_ppm: none,
      driving: judge_driving(accurate, route.schedule, seen, tolerance),
    }
  }
}

// The likeliest deviation at each mark that scores and isn't in a gap.
fn observe(route: Route, passings: Passings) -> List<Observation> {
  var seen = List<Observation>()
  for mark, at in route.marks {
    (left, reached) = (passings.left[mark], passings.reached[mark])
    if not passings.is_scoring[mark] or route.rules.is_gap(left, reached) { continue }

    due = Int(passings.due[mark])
    time = if left <= reached { (Int(left) + reached) / 2 } else { due.clamp(reached, left) }
    seen.push(Observation { at, off: time - due })
  }

  seen
}

fn sample(seen: [Observation]) -> List<Observation> {
  size = min(seen.size, sample_size)
  List.filled_by(size, i => seen[i * (seen.size - 1) / (size - 1)])
}

fn explains(fit: Miscalibration, schedule: Schedule, seen: [Observation], tolerance: Int) -> Bool {
  offs = seen.map(observation => observation.off)
  residuals = fit.residuals(schedule, seen)
  is_large = seen.any(observation => fit.drift_at(schedule, observation.at).abs() > tolerance)

  // A bare majority isn't enough, since a pace that swings both ways has one.
  (before, after) = (odometer.changes(offs), odometer.changes(residuals))
  var halved = 0
  for i, change in before { halved += Int(2 * after[i] < change) }
  removes_trend = 5 * halved > 3 * before.size
  removes_errors = 10 * count_beyond(residuals, tolerance) < count_beyond(offs, tolerance)

  // Many lost minutes also add up to a trend, but the car holds its pace between them.
  is_staircase = median(steps(residuals)) > median(steps(offs)) + tolerance / 2
  is_large and (removes_trend or removes_errors) and not is_staircase
}

fn judge_driving(
  fit: Miscalibration,
  schedule: Schedule,
  seen: [Observation],
  tolerance: Int,
) -> Driving {
  var stretches = List<Stretch>(), is_off = false, off_marks = 0
  for observation in seen {
    drift = if fit.ppm == 0 { 0 } else { fit.drift_at(schedule, observation.at) }

    // The fit is an estimate, so it's allowed a tenth of its drift. A stretch only ends well inside
    // the limit, so that a car that hovers around it isn't charged with many mistakes.
    limit = tolerance + drift.abs() / 10
    was_off = is_off
    is_off = (observation.off - drift).abs() > if was_off { limit / 2 } else { limit }
    if not is_off { continue }

    off_marks += 1
    if not was_off {
      stretches.push(Stretch { from: observation.at, to: observation.at })
    }

    stretches[stretches.size - 1].to = observation.at
  }

  if stretches.is_empty() { return :steady }

  // Mistakes are isolated if they're brief, or if the car holds its pace between them.
  are_brief = 3 * off_marks <= seen.size
  holds_pace = median(odometer.changes(fit.residuals(schedule, sample(seen)))) <= tolerance / 2
  if are_brief or holds_pace { :mistakes(stretches) } else { :uneven }
}

// How much a deviation changes from each mark to the next.
fn steps(offs: [Int]) -> List<Int> {
  List.filled_by(offs.size - 1, i => (offs[i + 1] - offs[i]).abs())
}

fn median(numbers: [Int]) -> Int { numbers.sorted()[(numbers.size - 1) / 2] }

fn count_beyond(offs: [Int], tolerance: Int) -> Int { offs.count(off => off.abs() > tolerance) }
