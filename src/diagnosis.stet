// Judges whether a car's errors look like a miscalibrated odometer or like isolated mistakes.
import ./lateness { Lateness, Offs, Spread, block_marks, spread_of, untimed }
import ./odometer { Bounds, Miscalibration, Observation }
import ./route { Route }
import ./schedule { Schedule }
import ./units { Distance }

// The first and last of a run of marks at which the car was off its schedule.
pub data Stretch { from: Distance, to: Distance }

pub type Driving = steady | mistakes(List<Stretch>) | uneven

// If the odometer looks wrong, `driving` describes what's left once its drift is taken out.
pub data Diagnosis { odometer_ppm: Int?, driving: Driving }

// With fewer marks, a trend can't be told from a mistake.
const fewest_marks = 6

// A good crew strays by up to this many milliseconds, which isn't called a mistake.
const wobble = 3000

// Trends are judged on about this many marks, spread evenly over the route.
const sample_size = 128

// A block's marks are halved in the search for mistakes, until there are fewer than this.
const fewest_halved = 8

// Returns none if too few marks were timed.
pub fn diagnose(route: Route, lateness: Lateness) -> Diagnosis? {
  whole = lateness.whole_spread()
  if whole.timed < fewest_marks { return none }

  tolerance = Int(route.rules.grace) + wobble
  if -tolerance <= whole.least and whole.most <= tolerance {
    return Diagnosis { odometer_ppm: none, driving: :steady }
  }

  sampled = sample(route, lateness, whole.timed)
  best = odometer.best_fit(route.schedule, sampled)
  is_odometer = explains(best, route.schedule, sampled, tolerance)
  fit = if is_odometer { best } else { Miscalibration { habit: :by_landmark, ppm: 0 } }
  var judge = Judge { route, lateness, fit, tolerance }
  for block in 0..lateness.block_count() { judge.add_block(block) }
  Diagnosis {
    odometer_ppm: if is_odometer { fit.ppm } else { none },
    driving: judge.verdict(sampled, whole.timed),
  }
}

// Takes marks evenly from the `timed` ones, with the first and the last.
fn sample(route: Route, lateness: Lateness, timed: Size) -> List<Observation> {
  size = min(timed, sample_size)
  var sampled = List<Observation>(), block: Size = 0, passed = 0
  for i in 0..size {
    nth = i * (timed - 1) / (size - 1)
    while passed + lateness.spread(block).timed <= nth {
      passed += lateness.spread(block).timed
      block += 1
    }

    offs = lateness.unpack(block)
    k = if lateness.spread(block).timed == block_marks {
      nth - passed
    } else {
      nth_timed(offs, nth - passed)
    }

    sampled.push(Observation { at: route.mark(block * block_marks + k), off: offs[k] })
  }

  sampled
}

fn nth_timed(offs: Offs, nth: Int) -> Size {
  var passed = 0
  for k, off in offs {
    if off == untimed { continue }
    if passed == nth { return k }
    passed += 1
  }

  panic("the block has that many timed marks")
}

fn explains(fit: Miscalibration, schedule: Schedule, seen: [Observation], tolerance: Int) -> Bool {
  offs = seen.map(observation => observation.off)
  residuals = fit.residuals(schedule, seen)

  // An odometer that reads high has to have made the car late, and a low one early.
  is_large = seen.any(observation => {
    drift = fit.drift_at(schedule, observation.at)
    drift.abs() > tolerance and observation.off * drift.sign() > tolerance
  })

  // The fit must halve most changes, and also most of those in which no time was being made up.
  (before, after) = (odometer.changes(offs), odometer.changes(residuals))
  var halved = List<Bool>(), halved_otherwise = List<Bool>()
  for i, change in before {
    is_halved = 2 * after[i] < change
    halved.push(is_halved)
    if not is_making_up(offs, i, tolerance) { halved_otherwise.push(is_halved) }
  }

  removes_trend = are_most(halved) and are_most(halved_otherwise)
  removes_errors = 10 * count_beyond(residuals, tolerance) < count_beyond(offs, tolerance)

  // Many lost minutes also add up to a trend, but the car holds its pace between them.
  is_staircase = median(steps(residuals)) > median(steps(offs)) + tolerance / 2
  is_large and (removes_trend or removes_errors) and not is_staircase
}

// A bare majority isn't enough, since a pace that swings both ways has one.
fn are_most(votes: [Bool]) -> Bool { 5 * votes.count(vote => vote) > 3 * votes.size }

// Whether the car was on its way back to its schedule over this one of its `odometer.changes`. That
// looks like a drift, but it's what a crew does after a mistake.
fn is_making_up(offs: [Int], change: Size, tolerance: Int) -> Bool {
  (from, to) = (offs[change], offs[change + odometer.change_lag(offs.size)])
  from.abs() > tolerance and -tolerance <= to * from.sign() < from.abs()
}

// Whether a car keeps to the set speeds between its mistakes, or leaves them only to make up time.
fn holds_pace(offs: [Int], tolerance: Int) -> Bool {
  changes = odometer.changes(offs)
  var slips = 0
  for i, change in changes {
    slips += Int(change > tolerance / 2 and not is_making_up(offs, i, tolerance))
  }

  median(changes) <= tolerance / 2 or 4 * slips <= changes.size
}

// Goes along the route, and finds where a car was off its schedule by more than `fit` explains.
type Judge {
  route: read Route,
  lateness: read Lateness,
  fit: Miscalibration,
  tolerance: Int,
  stretches: List<Stretch> = [],
  is_off: Bool = false,
  off_marks: Int = 0,
}

// The fit is an estimate, so it's allowed a tenth of its drift. A stretch only ends well inside the
// limit, so that a car that hovers around it isn't charged with many mistakes.
fn Judge.limit(self, drift: Int) -> Int {
  limit = @tolerance + drift.abs() / 10
  if @is_off { limit / 2 } else { limit }
}

fn Judge.add_block(edit self, block: Size) {
  from = block * block_marks
  size = min(block_marks, @route.mark_count() - from)
  spread = @lateness.spread(block)

  // Most blocks needn't be unpacked.
  if not @is_off and @stays_as_it_is(from, size, spread) { return }
  @add_marks(from, @lateness.unpack(block)[..size], spread)
}

// `offs` are the deviations at the marks from `from` on.
fn Judge.add_marks(edit self, from: Size, offs: [i32], spread: Spread) {
  if offs.size < fewest_halved {
    for k, off in offs {
      if off != untimed { @add_mark(from + k, off) }
    }
  } else if not @stays_as_it_is(from, offs.size, spread) {
    half = offs.size / 2
    @add_marks(from, offs[..half], spread_of(offs[..half]))
    @add_marks(from + half, offs[half..], spread_of(offs[half..]))
  } else if @is_off and offs.find_last_where(off => off != untimed) is some(last) {
    @lengthen_stretch(from + last, spread.timed)
  }
}

// Whether it's plain that no stretch starts or ends among these marks.
fn Judge.stays_as_it_is(self, from: Size, size: Size, spread: Spread) -> Bool {
  if spread.timed == 0 { return true }
  (first, last) = (@route.mark(from), @route.mark(from + size - 1))
  drift = @fit.drift_range(@route.schedule, first, last) else return false
  residuals = Bounds { least: spread.least - drift.most, most: spread.most - drift.least }
  if @is_off {
    residuals.smallest_size() > @limit(drift.largest_size())
  } else {
    residuals.largest_size() <= @limit(drift.smallest_size())
  }
}

fn Judge.add_mark(edit self, mark: Size, off: Int) {
  at = @route.mark(mark)
  drift = if @fit.ppm == 0 { 0 } else { @fit.drift_at(@route.schedule, at) }
  was_off = @is_off
  @is_off = (off - drift).abs() > @limit(drift)
  if not @is_off { return }
  if not was_off { @stretches.push(Stretch { from: at, to: at }) }
  @lengthen_stretch(mark, 1)
}

fn Judge.lengthen_stretch(edit self, last_mark: Size, timed_marks: Int) {
  @stretches[@stretches.size - 1].to = @route.mark(last_mark)
  @off_marks += timed_marks
}

fn Judge.verdict(take self, sampled: [Observation], timed: Int) -> Driving {
  if @stretches.is_empty() { return :steady }

  // Mistakes are isolated if they're brief, or if the car holds its pace between them.
  are_brief = 3 * @off_marks <= timed
  residuals = @fit.residuals(@route.schedule, sampled)
  if are_brief or holds_pace(residuals, @tolerance) { :mistakes(@stretches) } else { :uneven }
}

// How much a deviation changes from each mark to the next.
fn steps(offs: [Int]) -> List<Int> {
  List.filled_by(offs.size - 1, i => (offs[i + 1] - offs[i]).abs())
}

fn median(numbers: [Int]) -> Int { numbers.sorted()[(numbers.size - 1) / 2] }

fn count_beyond(offs: [Int], tolerance: Int) -> Int { offs.count(off => off.abs() > tolerance) }
