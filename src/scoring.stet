// Scores one car, and places the cars against each other.
import ./advice/diagnosis { Diagnosis, diagnose }
import ./car_log { CarLog, Reading }
import ./delays { Delays }
import ./penalty { Passings, Tally }
import ./route { Route }
import ./score_spec { are_stage_points, are_starts, is_score, passings_of }
import ./stage { Start }
import ./totals { Totals }

pub data Scorecard {
  car: Text,
  tally: Tally,
  starts: List<Start?>,  // One for each stage, which is none if it wasn't started.
  stage_points: List<Int>,
  credited_ms: Int,
  diagnosis: Diagnosis?,
}

// This covers all of a card but its advice.
pub spec fn Scorecard.is_for(
  self,
  route: Route,
  car: Str,
  delays: Delays,
  readings: [Reading],
) -> Bool {
  @car == car
    and is_score(route, delays, readings, @tally)
    and @starts.size == route.stages.size
    and are_starts(route, readings, @starts)
    and are_stage_points(route, delays, readings, @stage_points)
    and @credited_ms == delays.approved_up_to(route.schedule.finish)
}

// The plain version. The program runs `log_reader`'s.
pub fn score(route: Route, car: Str, log: CarLog, delays: Delays) -> Scorecard {
  claim result.is_for(route, car, delays, log.readings)

  due = delays.due_times(route)
  times = log.align(route.marks())
  starts = route.stages.map(stage => log.start(stage))
  spec passings = passings_of(route, delays, log.readings)
  var totals = Totals.new(route)
  for stage, start in starts {
    invariant identical(totals.route, route)
    invariant every i in 0..route.due.size { (i < totals.marks) == (route.stage_of(i) < stage) }
    invariant every i in 0..totals.marks { totals.done[i] == passings[i] }

    (from, to) = (totals.marks, route.marks_before_stage(stage + 1))
    totals.add(stage, Passings {
      start,
      is_scoring: route.is_scoring[from..to],
      due: due[from..to],
      left: times.left[from..to],
      reached: times.reached[from..to],
    })
  }

  prove totals.done == passings
  Scorecard {
    car,
    tally: totals.tally,
    starts,
    stage_points: totals.stage_points,
    credited_ms: delays.credit_at(route.schedule.finish),
    diagnosis: diagnose(route, totals.lateness),
  }
}

// Equal totals share a place. A tie-break on worst deviations would reward hiding one in a gap.
pub fn places(totals: [Int]) -> List<Int> {
  claim result.size == totals.size
  claim every i in 0..totals.size { result[i] == 1 + totals.count(other => other < totals[i]) }
  claim every i in 0..totals.size {
    every j in 0..totals.size { (totals[i] < totals[j]) == (result[i] < result[j]) }
  }

  totals.map(total => 1 + totals.count(other => other < total))
}

expect places([30, 10, 30, 45]) == [2, 1, 2, 4]
