// Picks the marks that a trend is judged on.
import ../route { Route }
import ../schedule { Schedule }
import ./lateness { Lateness }
import ./odometer { Miscalibration }
import ./timed_mark { StageMarks, TimedMark, residual }

// Trends are judged on about this many marks, spread evenly over the route.
const sample_size = 128

// A day of many stages needs more, since a drift has only one stage to grow in.
const samples_per_stage = 10

// A mark of the sample. Only one that's a waiting place can show a wait.
pub data Observation { mark: TimedMark, shows_wait: Bool = false }

// Unlike `TimedMark.residual`, this only excuses a wait if there's a sign of one.
pub inline fn Observation.residual(self, drift: Int) -> Int {
  residual(@mark.off, drift, excuses_wait: @shows_wait)
}

// The deviations that are left once this error's drift is taken out.
pub fn residuals_of(seen: [Observation], error: Miscalibration, schedule: Schedule) -> List<Int> {
  seen.map(observation => {
    observation.residual(error.drift_at(schedule, observation.mark.stage, observation.mark.at))
  })
}

// Takes marks evenly from the timed ones, with the first and the last.
pub fn take_sample(route: Route, lateness: Lateness) -> List<Observation> {
  timed: Size = lateness.whole_spread.timed
  size = min(timed, max(sample_size, samples_per_stage * route.stages.size))
  var sampled = List<Observation>()
  lateness.pick_evenly(size, (index, off) => {
    mark = StageMarks.new(route, lateness, route.stage_index(index)).timed_mark(index, off)
    sampled.push(Observation { mark, shows_wait: shows_wait(mark, sampled) })
  })

  sampled
}

// The sign of a wait is that the car is exactly on time, or later than at the stage's last
// observation. One that's only getting earlier shows none.
fn shows_wait(mark: TimedMark, before: [Observation]) -> Bool {
  was_earlier = before.last() is some(previous)
    and previous.mark.stage == mark.stage
    and previous.mark.off < mark.off
  mark.is_waiting_place and (mark.off == 0 or was_earlier)
}
