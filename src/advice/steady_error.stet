// Looks for one odometer error that accounts for all of a car's timed marks. A trend in a sample of
// them can be lost in a crew's wobble, so this looks at every one.
import ../route { Route }
import ./lateness { Lateness, Spread }
import ./odometer { Habit, Miscalibration, widest_ppm }
import ./sample { Observation }
import ./timed_mark { StageMarks, TimedMark }

// Such an error is only named if it drifts by this many tolerances within a stage.
const telling_drift = 4

// The odometer errors from `least` to `most` parts in a million, with both ends.
data PpmRange { least: Int, most: Int }

// If there's such an error, returns the ppm nearest to `estimate` that accounts for every mark.
pub fn find(
  route: Route,
  lateness: Lateness,
  sampled: [Observation],
  tolerance: Int,
  estimate: Miscalibration,
) -> Int? {
  Spread { least, most, .. } = lateness.whole_spread
  if max(-least, most) + tolerance < telling_drift * tolerance { return none }

  // An estimate can be a little beyond the widest error, and isn't pulled back for that.
  tried = PpmRange { least: min(-widest_ppm, estimate.ppm), most: max(widest_ppm, estimate.ppm) }
  for habit in Habit.all.sorted_by(other => other != estimate.habit) {
    search = Search { route, lateness, tolerance, habit }
    if search.fitting(tried, sampled) is some(errors) and search.any_drifts_far(errors) {
      return estimate.ppm.clamp(errors.least, errors.most)
    }
  }

  none
}

// A higher error never makes a car earlier at a mark. So the errors that account for a mark are a
// range, and the drifts of a range's two ends bound those of the rest.
type Search { route: read Route, lateness: read Lateness, tolerance: Int, habit: Habit }

// Those of these errors that account for every timed mark. It's quickest to begin with the sample,
// which shows most mistakes, and to go backward, as later marks rule out more.
fn Search.fitting(self, tried: PpmRange, sampled: [Observation]) -> PpmRange? {
  var errors = tried, section: Size = 0
  for observation in reverse sampled {
    if not @narrow(edit errors, observation.mark, edit section) { return none }
  }

  for index in reverse 0..@route.stages.size {
    marks = StageMarks.new(@route, @lateness, index)
    if marks.any_timed(mark => not @narrow(edit errors, mark, edit section)) { return none }
  }

  errors
}

// Leaves the errors that account for this mark, and returns false if there are none.
inline fn Search.narrow(self, edit errors: PpmRange, mark: TimedMark, edit section: Size) -> Bool {
  errors = those_within(errors, @tolerance, ppm => mark.residual(@drift(ppm, mark, edit section)))
  errors.least <= errors.most
}

// Most marks move neither end, so that's tested before searching.
inline fn those_within(errors: PpmRange, tolerance: Int, residual_of: fn(Int) -> Int) -> PpmRange {
  var kept = errors
  count = errors.most - errors.least + 1
  if residual_of(errors.least) > tolerance {
    kept.least += count.partition_point(step => residual_of(errors.least + step) > tolerance)
  }

  if residual_of(errors.most) < -tolerance {
    kept.most -= count.partition_point(step => residual_of(errors.most - step) < -tolerance)
  }

  kept
}

// The largest error needn't drift furthest between two marks, if the set speed changes near them.
fn Search.any_drifts_far(self, errors: PpmRange) -> Bool {
  middle = (errors.least + errors.most).floor_div(2)
  if @may_drift_far(PpmRange { least: middle, most: middle }) { return true }
  if errors.least == errors.most or not @may_drift_far(errors) { return false }
  @any_drifts_far(PpmRange { ..errors, most: middle })
    or @any_drifts_far(PpmRange { ..errors, least: middle + 1 })
}

// This is exact for a single error.
fn Search.may_drift_far(self, errors: PpmRange) -> Bool {
  var section: Size = 0
  for index in 0..@route.stages.size {
    var least = Int.max_value(), most = Int.min_value()
    is_far = StageMarks.new(@route, @lateness, index).any_timed(mark => {
      latest = @drift(errors.most, mark, edit section)

      // Only a wait accounts for this mark, and that could hide any drift.
      if mark.off - latest > @tolerance { return false }
      least = min(least, @drift(errors.least, mark, edit section))
      most = max(most, latest)
      most - least >= telling_drift * @tolerance
    })

    if is_far { return true }
  }

  false
}

inline fn Search.drift(self, ppm: Int, mark: TimedMark, edit section: Size) -> Int {
  Miscalibration { habit: @habit, ppm }.drift_near(@route.schedule, mark, edit section)
}
