// Finds where a car was off its schedule, and judges whether those were isolated mistakes.
import ../route { Route }
import ../units { Distance }
import ./lateness { Lateness, Part, Spread, spread_of, untimed }
import ./odometer { Miscalibration, MsRange }
import ./sample { Observation, residuals_of }
import ./span { trend_spans }
import ./timed_mark { StageMarks }
import ./trend { holds_pace }

// The first and last of a run of marks in one stage, at which the car was off its schedule.
pub data Stretch { from: Distance, to: Distance }

pub type Driving = steady | mistakes(List<Stretch>) | uneven

// A block's marks are halved in the search for mistakes, until there are fewer than this.
const fewest_halved = 8

// Judges what's left of a car's deviations once the drift of `fit` is taken out.
pub fn judge_driving(
  route: Route,
  lateness: Lateness,
  sampled: [Observation],
  tolerance: Int,
  fit: Miscalibration,
) -> Driving {
  var judge = Judge { route, lateness, fit, tolerance }
  for index in 0..route.stages.size { judge.add_stage(StageMarks.new(route, lateness, index)) }
  judge.verdict(sampled)
}

// Goes along the route, and finds where a car was off its schedule by more than `fit` explains.
type Judge {
  route: read Route,
  lateness: read Lateness,
  fit: Miscalibration,
  tolerance: Int,
  stretches: List<Stretch> = [],
  is_off: Bool = false,
  off_marks: Int = 0,
}

// The fit is an estimate, so it's allowed a tenth of its drift. A stretch only ends well inside the
// limit, so that a car that hovers around it isn't charged with many mistakes.
fn Judge.limit(self, drift: Int) -> Int {
  limit = @tolerance + drift.abs() / 10
  if @is_off { limit / 2 } else { limit }
}

fn Judge.add_stage(edit self, marks: StageMarks) {
  @is_off = false
  marks.each_part(part => @add_part(marks, part))
}

fn Judge.add_part(edit self, marks: StageMarks, part: Part) {
  // Most parts needn't be unpacked.
  if not @is_off and @stays_as_it_is(marks, part.from, part.size, @lateness.spread_around(part)) {
    return
  }

  @lateness.unpack_part(part, (offs, spread) => @add_marks(marks, part.from, offs, spread))
}

// `offs` are the deviations at the marks from `from` on.
fn Judge.add_marks(edit self, marks: StageMarks, from: Size, offs: [i32], spread: Spread) {
  if offs.size < fewest_halved {
    for k, off in offs {
      if off != untimed { @add_mark(marks, from + k, off) }
    }
  } else if not @stays_as_it_is(marks, from, offs.size, spread) {
    half = offs.size / 2
    @add_marks(marks, from, offs[..half], spread_of(offs[..half]))
    @add_marks(marks, from + half, offs[half..], spread_of(offs[half..]))
  } else if @is_off and offs.find_last_where(off => off != untimed) is some(last) {
    @lengthen_stretch(from + last, spread.timed)
  }
}

// Whether it's plain that no stretch starts or ends among these marks.
fn Judge.stays_as_it_is(self, marks: StageMarks, from: Size, size: Size, spread: Spread) -> Bool {
  if spread.timed == 0 { return true }
  (first, last) = (@route.mark(from), @route.mark(from + size - 1))

  // A wait that's excused would end the stretch.
  if @is_off and marks.is_waiting_place(last) { return false }
  drift = @fit.drift_range(@route.schedule, marks.stage, first, last) else return false
  residuals = MsRange { least: spread.least - drift.most, most: spread.most - drift.least }
  if @is_off {
    residuals.smallest_size() > @limit(drift.largest_size())
  } else {
    residuals.largest_size() <= @limit(drift.smallest_size())
  }
}

fn Judge.add_mark(edit self, marks: StageMarks, index: Size, off: Int) {
  mark = marks.timed_mark(index, off)
  drift = if @fit.ppm == 0 { 0 } else { @fit.drift_at(@route.schedule, mark.stage, mark.at) }
  was_off = @is_off
  @is_off = mark.residual(drift).abs() > @limit(drift)
  if not @is_off { return }
  if not was_off { @stretches.push(Stretch { from: mark.at, to: mark.at }) }
  @lengthen_stretch(index, 1)
}

fn Judge.lengthen_stretch(edit self, last_mark: Size, timed_marks: Int) {
  @stretches[@stretches.size - 1].to = @route.mark(last_mark)
  @off_marks += timed_marks
}

fn Judge.verdict(take self, sampled: [Observation]) -> Driving {
  if @stretches.is_empty() { return :steady }

  // Mistakes are isolated if they're brief, or if the car holds its pace between them.
  are_brief = 3 * @off_marks <= @lateness.whole_spread.timed
  residuals = residuals_of(sampled, @fit, @route.schedule)
  are_isolated = are_brief or holds_pace(residuals, trend_spans(sampled), @tolerance)
  if are_isolated { :mistakes(@stretches) } else { :uneven }
}
