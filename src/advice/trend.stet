// Judges the trend in a sample of a car's deviations.
import ../schedule { Schedule }
import ./odometer { Miscalibration }
import ./sample { Observation, residuals_of }
import ./span { Span, changes, spans_of, trend_spans }

// Whether the trend is this error's drift. There may be mistakes beside it.
pub fn explains(
  fit: Miscalibration,
  schedule: Schedule,
  seen: [Observation],
  tolerance: Int,
) -> Bool {
  offs = seen.map(observation => observation.mark.off)
  residuals = residuals_of(seen, fit, schedule)

  // An odometer that reads high has to have made the car late, and a low one early.
  is_large = seen.any(observation => {
    mark = observation.mark
    drift = fit.drift_at(schedule, mark.stage, mark.at)
    drift.abs() > tolerance and mark.off * drift.sign() > tolerance
  })

  // The fit must halve most changes, and also most of those in which no time was being made up.
  spans = trend_spans(seen)
  (before, after) = (changes(offs, spans), changes(residuals, spans))
  var halved = List<Bool>(), halved_otherwise = List<Bool>()
  for i, change in before {
    is_halved = 2 * after[i] < change
    halved.push(is_halved)
    if not is_making_up(offs, spans[i], tolerance) { halved_otherwise.push(is_halved) }
  }

  removes_trend = are_most(halved) and are_most(halved_otherwise)
  removes_errors = 10 * count_beyond(residuals, tolerance) < count_beyond(offs, tolerance)

  // Many lost minutes also add up to a trend, but the car holds its pace between them.
  is_staircase = median(steps(residuals, seen)) > median(steps(offs, seen)) + tolerance / 2
  is_large and (removes_trend or removes_errors) and not is_staircase
}

// A bare majority isn't enough, since a pace that swings both ways has one.
fn are_most(votes: [Bool]) -> Bool { 5 * votes.count(vote => vote) > 3 * votes.size }

// Whether the car was on its way back to its schedule over this span. That looks like a drift, but
// it's what a crew does after a mistake.
fn is_making_up(offs: [Int], span: Span, tolerance: Int) -> Bool {
  (from, to) = span.ends(offs)
  from.abs() > tolerance and -tolerance <= to * from.sign() < from.abs()
}

// Whether a car keeps to the set speeds between its mistakes, or leaves them only to make up time.
pub fn holds_pace(offs: [Int], spans: [Span], tolerance: Int) -> Bool {
  moved = changes(offs, spans)
  var slips = 0
  for i, change in moved {
    slips += Int(change > tolerance / 2 and not is_making_up(offs, spans[i], tolerance))
  }

  median(moved) <= tolerance / 2 or 4 * slips <= moved.size
}

// How much a deviation changes from each mark to the next in its stage.
fn steps(offs: [Int], seen: [Observation]) -> List<Int> { changes(offs, spans_of(seen, 1)) }

fn median(numbers: [Int]) -> Int { numbers.sorted()[(numbers.size - 1) / 2] }

fn count_beyond(offs: [Int], tolerance: Int) -> Int { offs.count(off => off.abs() > tolerance) }
