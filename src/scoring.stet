// Scores one car, and places the cars against each other.
import ./car_log { CarLog, Reading }
import ./delays { Delays }
import ./diagnosis { Diagnosis, diagnose }
import ./kernel
import ./lateness { Lateness }
import ./penalty { Passings, Tally }
import ./route { Route }
import ./score_spec { are_starts, is_score, passings_of, times_of }
import ./stage { Start }

pub data Scorecard {
  car: Text,
  tally: Tally,
  starts: List<Start?>,  // One for each stage, which is none if it wasn't started.
  credited_ms: Int,
  diagnosis: Diagnosis?,
}

// This covers all of a card but its advice.
pub spec fn Scorecard.is_for(
  self,
  route: Route,
  car: Str,
  delays: Delays,
  readings: [Reading],
) -> Bool {
  @car == car
    and is_score(route, delays, readings, @tally)
    and @starts.size == route.stages.size
    and are_starts(route, readings, @starts)
    and @credited_ms == delays.approved_up_to(route.schedule.finish)
}

// The plain version. The program runs `log_reader`'s.
pub fn score(route: Route, car: Str, log: CarLog, delays: Delays) -> Scorecard {
  claim result.is_for(route, car, delays, log.readings)

  due = delays.due_times(route)
  times = log.align(route.marks())
  passings = Passings {
    is_scoring: route.is_scoring,
    due,
    left: times.left,
    reached: times.reached,
  }

  prove passings.rows() == passings_of(route, delays, times_of(route, log.readings))
  var lateness = Lateness.new(route.mark_count())
  lateness.add(route.rules, passings)
  Scorecard {
    car,
    tally: kernel.tally(route.rules, passings),
    starts: route.stages.map(stage => log.start(stage)),
    credited_ms: delays.credit_at(route.schedule.finish),
    diagnosis: diagnose(route, lateness),
  }
}

// Equal totals share a place. A tie-break on worst deviations would reward hiding one in a gap.
pub fn places(totals: [Int]) -> List<Int> {
  claim result.size == totals.size
  claim every i in 0..totals.size { result[i] == 1 + totals.count(other => other < totals[i]) }
  claim every i in 0..totals.size {
    every j in 0..totals.size { (totals[i] < totals[j]) == (result[i] < result[j]) }
  }

  totals.map(total => 1 + totals.count(other => other < total))
}

expect places([30, 10, 30, 45]) == [2, 1, 2, 4]
