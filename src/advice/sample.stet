// Picks the marks that a trend is judged on.
import ../route { Route }
import ./lateness { Lateness, Offs, block_marks, untimed }
import ./odometer { Observation }

// Trends are judged on about this many marks, spread evenly over the route.
const sample_size = 128

// A day of many stages needs more, since a drift has only one stage to grow in.
const samples_per_stage = 10

// Takes marks evenly from the timed ones, with the first and the last.
pub fn take_sample(route: Route, lateness: Lateness) -> List<Observation> {
  timed: Size = lateness.whole_spread.timed
  size = min(timed, max(sample_size, samples_per_stage * route.stages.size))
  var sampled = List<Observation>(), block: Size = 0, passed = 0
  for i in 0..size {
    nth = i * (timed - 1) / (size - 1)
    while passed + lateness.spread(block).timed <= nth {
      passed += lateness.spread(block).timed
      block += 1
    }

    offs = lateness.unpack(block)
    k = if lateness.spread(block).timed == block_marks {
      nth - passed
    } else {
      nth_timed(offs, nth - passed)
    }

    mark = block * block_marks + k
    sampled.push(observation_at(route, lateness, mark, offs[k], sampled))
  }

  sampled
}

fn observation_at(
  route: Route,
  lateness: Lateness,
  mark: Size,
  off: Int,
  earlier: [Observation],
) -> Observation {
  (index, at) = (route.stage_index(mark), route.mark(mark))
  stage = route.stages[index]

  // A car that's only getting earlier shows no sign of a wait.
  was_earlier = earlier.last() is some(previous) and previous.stage == stage and previous.off < off
  may_have_waited = lateness.waiting_place(route, index) == at and (off == 0 or was_earlier)
  Observation { stage, at, off, may_have_waited }
}

fn nth_timed(offs: Offs, nth: Int) -> Size {
  var passed = 0
  for k, off in offs {
    if off == untimed { continue }
    if passed == nth { return k }
    passed += 1
  }

  panic("the block has that many timed marks")
}
