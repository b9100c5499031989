// Judges whether a car's errors look like a miscalibrated odometer or like isolated mistakes.
import ../route { Route }
import ../schedule { Schedule }
import ../stage { Stage, first_stage }
import ../units { Distance }
import ./fitter
import ./lateness { Lateness, Offs, Spread, block_marks, spread_of, untimed }
import ./odometer { Miscalibration, MsRange, Observation }
import ./span { Span, changes, spans_of, trend_spans }
import ./steady_error

// The first and last of a run of marks in one stage, at which the car was off its schedule.
pub data Stretch { from: Distance, to: Distance }

pub type Driving = steady | mistakes(List<Stretch>) | uneven

// If the odometer looks wrong, `driving` describes what's left once its drift is taken out.
pub data Diagnosis { odometer_ppm: Int?, driving: Driving }

// With fewer marks, a trend can't be told from a mistake.
const fewest_marks = 6

// A good crew strays by up to this many milliseconds, which isn't called a mistake.
const wobble = 3000

// Trends are judged on about this many marks, spread evenly over the route.
const sample_size = 128

// A day of many stages needs more, since a drift has only one stage to grow in.
const samples_per_stage = 10

// A block's marks are halved in the search for mistakes, until there are fewer than this.
const fewest_halved = 8

// Returns none if too few marks were timed.
pub fn diagnose(route: Route, lateness: Lateness) -> Diagnosis? {
  whole = lateness.whole_spread()
  if whole.timed < fewest_marks { return none }

  tolerance = Int(route.rules.grace) + wobble
  if -tolerance <= whole.least and whole.most <= tolerance {
    return Diagnosis { odometer_ppm: none, driving: :steady }
  }

  sampled = sample(route, lateness, whole.timed)
  best = fitter.best_fit(route.schedule, sampled)
  is_odometer = explains(best, route.schedule, sampled, tolerance)
  fit = if is_odometer { best } else { Miscalibration { habit: :by_landmark, ppm: 0 } }
  var judge = Judge { route, lateness, fit, tolerance }
  for index in 0..route.stages.size { judge.add_stage(index) }
  driving = judge.verdict(sampled, whole.timed)

  // A slow wobble can hide the trend or skew it. The search for that is slow, so it's skipped if
  // the odometer is already all that's named, and fits well.
  is_settled = is_odometer
    and driving == :steady
    and count_beyond(fit.residuals(route.schedule, sampled), tolerance) == 0
  if not is_settled and steady_error.find(route, lateness, sampled, tolerance, best) is some(ppm) {
    return Diagnosis { odometer_ppm: ppm, driving: :steady }
  }

  Diagnosis { odometer_ppm: if is_odometer { fit.ppm } else { none }, driving }
}

// Takes marks evenly from the `timed` ones, with the first and the last.
fn sample(route: Route, lateness: Lateness, timed: Size) -> List<Observation> {
  size = min(timed, max(sample_size, samples_per_stage * route.stages.size))
  var sampled = List<Observation>(), block: Size = 0, passed = 0
  for i in 0..size {
    nth = i * (timed - 1) / (size - 1)
    while passed + lateness.spread(block).timed <= nth {
      passed += lateness.spread(block).timed
      block += 1
    }

    offs = lateness.unpack(block)
    k = if lateness.spread(block).timed == block_marks {
      nth - passed
    } else {
      nth_timed(offs, nth - passed)
    }

    mark = block * block_marks + k
    sampled.push(observation_at(route, lateness, mark, offs[k], sampled))
  }

  sampled
}

fn observation_at(
  route: Route,
  lateness: Lateness,
  mark: Size,
  off: Int,
  earlier: [Observation],
) -> Observation {
  (index, at) = (route.stage_index(mark), route.mark(mark))
  stage = route.stages[index]

  // A car that's only getting earlier shows no sign of a wait.
  was_earlier = earlier.last() is some(previous) and previous.stage == stage and previous.off < off
  may_have_waited = lateness.waiting_place(route, index) == at and (off == 0 or was_earlier)
  Observation { stage, at, off, may_have_waited }
}

fn nth_timed(offs: Offs, nth: Int) -> Size {
  var passed = 0
  for k, off in offs {
    if off == untimed { continue }
    if passed == nth { return k }
    passed += 1
  }

  panic("the block has that many timed marks")
}

fn explains(fit: Miscalibration, schedule: Schedule, seen: [Observation], tolerance: Int) -> Bool {
  offs = seen.map(observation => observation.off)
  residuals = fit.residuals(schedule, seen)

  // An odometer that reads high has to have made the car late, and a low one early.
  is_large = seen.any(observation => {
    drift = fit.drift_at(schedule, observation.stage, observation.at)
    drift.abs() > tolerance and observation.off * drift.sign() > tolerance
  })

  // The fit must halve most changes, and also most of those in which no time was being made up.
  spans = trend_spans(seen)
  (before, after) = (changes(offs, spans), changes(residuals, spans))
  var halved = List<Bool>(), halved_otherwise = List<Bool>()
  for i, change in before {
    is_halved = 2 * after[i] < change
    halved.push(is_halved)
    if not is_making_up(offs, spans[i], tolerance) { halved_otherwise.push(is_halved) }
  }

  removes_trend = are_most(halved) and are_most(halved_otherwise)
  removes_errors = 10 * count_beyond(residuals, tolerance) < count_beyond(offs, tolerance)

  // Many lost minutes also add up to a trend, but the car holds its pace between them.
  is_staircase = median(steps(residuals, seen)) > median(steps(offs, seen)) + tolerance / 2
  is_large and (removes_trend or removes_errors) and not is_staircase
}

// A bare majority isn't enough, since a pace that swings both ways has one.
fn are_most(votes: [Bool]) -> Bool { 5 * votes.count(vote => vote) > 3 * votes.size }

// Whether the car was on its way back to its schedule over this span. That looks like a drift, but
// it's what a crew does after a mistake.
fn is_making_up(offs: [Int], span: Span, tolerance: Int) -> Bool {
  (from, to) = span.ends(offs)
  from.abs() > tolerance and -tolerance <= to * from.sign() < from.abs()
}

// Whether a car keeps to the set speeds between its mistakes, or leaves them only to make up time.
fn holds_pace(offs: [Int], spans: [Span], tolerance: Int) -> Bool {
  moved = changes(offs, spans)
  var slips = 0
  for i, change in moved {
    slips += Int(change > tolerance / 2 and not is_making_up(offs, spans[i], tolerance))
  }

  median(moved) <= tolerance / 2 or 4 * slips <= moved.size
}

// Goes along the route, and finds where a car was off its schedule by more than `fit` explains.
type Judge {
  route: read Route,
  lateness: read Lateness,
  fit: Miscalibration,
  tolerance: Int,
  stage: Stage = first_stage,
  waiting_place: Distance? = none,
  stretches: List<Stretch> = [],
  is_off: Bool = false,
  off_marks: Int = 0,
}

// The fit is an estimate, so it's allowed a tenth of its drift. A stretch only ends well inside the
// limit, so that a car that hovers around it isn't charged with many mistakes.
fn Judge.limit(self, drift: Int) -> Int {
  limit = @tolerance + drift.abs() / 10
  if @is_off { limit / 2 } else { limit }
}

fn Judge.add_stage(edit self, index: Size) {
  (@stage, @is_off) = (@route.stages[index], false)
  @waiting_place = @lateness.waiting_place(@route, index)
  var from = @route.marks_before_stage(index)
  end = @route.marks_before_stage(index + 1)
  while from < end {
    size = min(end - from, block_marks - from % block_marks)
    @add_from_block(from, size)
    from += size
  }
}

// These marks are all in one block.
fn Judge.add_from_block(edit self, from: Size, size: Size) {
  (block, skipped) = (from / block_marks, from % block_marks)
  spread = @lateness.spread(block)

  // Most blocks needn't be unpacked.
  if not @is_off and @stays_as_it_is(from, size, spread) { return }
  unpacked = @lateness.unpack(block)
  offs = unpacked[skipped..skipped + size]
  @add_marks(from, offs, if size == block_marks { spread } else { spread_of(offs) })
}

// `offs` are the deviations at the marks from `from` on.
fn Judge.add_marks(edit self, from: Size, offs: [i32], spread: Spread) {
  if offs.size < fewest_halved {
    for k, off in offs {
      if off != untimed { @add_mark(from + k, off) }
    }
  } else if not @stays_as_it_is(from, offs.size, spread) {
    half = offs.size / 2
    @add_marks(from, offs[..half], spread_of(offs[..half]))
    @add_marks(from + half, offs[half..], spread_of(offs[half..]))
  } else if @is_off and offs.find_last_where(off => off != untimed) is some(last) {
    @lengthen_stretch(from + last, spread.timed)
  }
}

// Whether it's plain that no stretch starts or ends among these marks.
fn Judge.stays_as_it_is(self, from: Size, size: Size, spread: Spread) -> Bool {
  if spread.timed == 0 { return true }
  (first, last) = (@route.mark(from), @route.mark(from + size - 1))
  if @is_off and @waiting_place == last { return false }
  drift = @fit.drift_range(@route.schedule, @stage, first, last) else return false
  residuals = MsRange { least: spread.least - drift.most, most: spread.most - drift.least }
  if @is_off {
    residuals.smallest_size() > @limit(drift.largest_size())
  } else {
    residuals.largest_size() <= @limit(drift.smallest_size())
  }
}

fn Judge.add_mark(edit self, mark: Size, off: Int) {
  at = @route.mark(mark)
  drift = if @fit.ppm == 0 { 0 } else { @fit.drift_at(@route.schedule, @stage, at) }
  was_off = @is_off
  @is_off = odometer.residual(off, drift, @waiting_place == at).abs() > @limit(drift)
  if not @is_off { return }
  if not was_off { @stretches.push(Stretch { from: at, to: at }) }
  @lengthen_stretch(mark, 1)
}

fn Judge.lengthen_stretch(edit self, last_mark: Size, timed_marks: Int) {
  @stretches[@stretches.size - 1].to = @route.mark(last_mark)
  @off_marks += timed_marks
}

fn Judge.verdict(take self, sampled: [Observation], timed: Int) -> Driving {
  if @stretches.is_empty() { return :steady }

  // Mistakes are isolated if they're brief, or if the car holds its pace between them.
  are_brief = 3 * @off_marks <= timed
  residuals = @fit.residuals(@route.schedule, sampled)
  are_isolated = are_brief or holds_pace(residuals, trend_spans(sampled), @tolerance)
  if are_isolated { :mistakes(@stretches) } else { :uneven }
}

// How much a deviation changes from each mark to the next in its stage.
fn steps(offs: [Int], seen: [Observation]) -> List<Int> { changes(offs, spans_of(seen, 1)) }

fn median(numbers: [Int]) -> Int { numbers.sorted()[(numbers.size - 1) / 2] }

fn count_beyond(offs: [Int], tolerance: Int) -> Int { offs.count(off => off.abs() > tolerance) }
