// What advice knows of a car at a timed mark, which is one that scores and isn't in a gap.
//
// A car that ends a stage early may wait on its last mark, which hides some or all of that. Advice
// excuses this by one of two rules. In judging a mark, it goes by the place alone
// (`TimedMark.residual`). In estimating a trend, it also wants a sign of the wait
// (`Observation.residual`, in sample.stet).
import ../route { Route }
import ../stage { Stage }
import ../units { Distance, Time }
import ./lateness { Lateness, Part }

pub data TimedMark {
  stage: Stage,
  at: Distance,
  due: Time,  // When the set speeds bring a car here, on a day with no stops.
  off: Int,  // How many milliseconds late the car was, or early if it's negative.
  is_waiting_place: Bool = false,  // It's on a restart, or on a finish that the car stood on.
}

// What's left of the deviation once a drift is taken out. A wait is excused wherever one can be.
pub inline fn TimedMark.residual(self, drift: Int) -> Int {
  residual(@off, drift, excuses_wait: @is_waiting_place)
}

pub inline fn residual(off: Int, drift: Int, excuses_wait: Bool) -> Int {
  if excuses_wait and drift <= off <= 0 { 0 } else { off - drift }
}

// A car's marks in one stage.
pub type StageMarks {
  route: read Route,
  lateness: read Lateness,
  index: Size,
  pub readonly stage: Stage,
  waiting_place: Distance?,
}

pub inline fn StageMarks.new(route: Route, lateness: Lateness, index: Size) -> StageMarks {
  finish: Distance? = if lateness.stood_on_last_mark { route.schedule.finish } else { none }
  waiting_place = route.restart_after(index) else finish
  StageMarks { route, lateness, index, stage: route.stages[index], waiting_place }
}

pub inline fn StageMarks.is_waiting_place(self, at: Distance) -> Bool { @waiting_place == at }

// `mark` is an index among all of the route's marks.
pub inline fn StageMarks.timed_mark(self, mark: Size, off: Int) -> TimedMark {
  at = @route.mark(mark)
  TimedMark {
    stage: @stage,
    at,
    due: @route.due[mark],
    off,
    is_waiting_place: @is_waiting_place(at),
  }
}

// Gives `is_found` each timed mark, from the last to the first.
pub inline fn StageMarks.any_timed(self, is_found: fn(TimedMark) -> Bool) -> Bool {
  (from, to) = @range()
  @lateness.any_timed(from, to, (mark, off) => is_found(@timed_mark(mark, off)))
}

pub inline fn StageMarks.each_part(self, visit: fn(Part)) {
  (from, to) = @range()
  lateness.each_part(from, to, visit)
}

inline fn StageMarks.range(self) -> (Size, Size) {
  (@route.marks_before_stage(@index), @route.marks_before_stage(@index + 1))
}
