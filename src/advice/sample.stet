// Picks the marks that a trend is judged on.
import ../route { Route }
import ./lateness { Lateness }
import ./odometer { Observation }

// Trends are judged on about this many marks, spread evenly over the route.
const sample_size = 128

// A day of many stages needs more, since a drift has only one stage to grow in.
const samples_per_stage = 10

// Takes marks evenly from the timed ones, with the first and the last.
pub fn take_sample(route: Route, lateness: Lateness) -> List<Observation> {
  timed: Size = lateness.whole_spread.timed
  size = min(timed, max(sample_size, samples_per_stage * route.stages.size))
  var sampled = List<Observation>()
  lateness.pick_evenly(size, (mark, off) => {
    sampled.push(observation_at(route, lateness, mark, off, sampled))
  })

  sampled
}

fn observation_at(
  route: Route,
  lateness: Lateness,
  mark: Size,
  off: Int,
  earlier: [Observation],
) -> Observation {
  (index, at) = (route.stage_index(mark), route.mark(mark))
  stage = route.stages[index]

  // A car that's only getting earlier shows no sign of a wait.
  was_earlier = earlier.last() is some(previous) and previous.stage == stage and previous.off < off
  may_have_waited = lateness.waiting_place(route, index) == at and (off == 0 or was_earlier)
  Observation { stage, at, off, may_have_waited }
}
