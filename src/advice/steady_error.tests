import random
import ../route_file
import ../units { Arrival, Time }
import ./made_up_car { lateness_with }
import ./timed_mark { residual }

const tolerance = 3000

// The route is so slow that no error beyond this can account for its second mark.
const largest_ppm = 400

// The set speed often changes a few meters from a mark, where it can turn a drift around.
fn slow_route(edit rng: random.Rng) -> Route {
  var text = "marks every 10\nearly 1 cap 9\nlate 1 cap 9\n"
  for tens in 1..=8 {
    km = units.km_text(1000 * (10_000 * tens + rng.below(5) - 2))
    text.add("speed {if tens <= 2 { "0.3" } else { ["0.4", "1", "90"][rng.below(3)] }} to {km}\n")
  }

  route_file.parse(text + ["", "restart at 40", "restart at 55"][rng.below(3)])
}

// The plain version, which tries every error on every mark.
fn plain_find(route: Route, seen: [TimedMark], estimate: Miscalibration) -> Int? {
  for habit in [estimate.habit, Habit.by_landmark, Habit.by_odometer] {
    fitting = List
      .filled_by(2 * largest_ppm + 1, i => Miscalibration { habit, ppm: i - largest_ppm })
      .filter(error => seen.all(mark => accounts_for(error, route, mark)))
    if fitting.any(error => drifts_far(error, route, seen)) {
      return fitting.min_by(error => (error.ppm - estimate.ppm).abs())?.ppm
    }
  }

  none
}

fn accounts_for(error: Miscalibration, route: Route, mark: TimedMark) -> Bool {
  drift = error.drift_at(route.schedule, mark.stage, mark.at)
  residual(mark.off, drift, excuses_wait: mark.is_waiting_place).abs() <= tolerance
}

fn drifts_far(error: Miscalibration, route: Route, seen: [TimedMark]) -> Bool {
  drifts = seen.filter_map(mark => {
    drift = error.drift_at(route.schedule, mark.stage, mark.at)
    if (mark.off - drift).abs() <= tolerance { some((mark.stage, drift)) } else { none }
  })

  drifts.any(((stage, a)) => drifts.any(((other, b)) => stage == other and a - b >= 4 * tolerance))
}

// Only an error of 2.4% is within 3 s of each of the first, and it drifts by 12 s between them.
test "an error must come within the tolerance, and drift by four times that" {
  (offs, expected) = each(
    ([5400, 7800, 10_200, 6600, 9000, 11_400], true),
    ([5400, 7800, 10_201, 6600, 9000, 11_400], false),
    ([5399, 7798, 10_197, 6596, 8995, 11_394], false),
  )

  route = route_file.parse("speed 36 to 6\nmarks every 1\nearly 1 cap 9\nlate 1 cap 9")
  left = List.filled_by(6, i => Time(route.due[i] + offs[i]))
  lateness = lateness_with(route, left, left.map(ms => Arrival(ms)))
  found = find(route, lateness, [], tolerance, Miscalibration { habit: :by_landmark, ppm: 0 })
  expect found == if expected { some(24_000) } else { none }
}

// The speed rises just past the last mark, so the drift there stops growing at 300 ppm, while that
// at the first goes on. Only errors near 300 ppm, of the many that fit, drift by 12 s between them.
test "the error that drifts furthest may be neither the largest that fits nor the smallest" {
  route = route_file.parse("""
    speed 0.9 to 20.006
    speed 1000 to 21
    marks every 10
    neutral 21 to 21
    early 1 cap 9
    late 1 cap 9
    """)

  left = [route.due[0] + 13_000, route.due[1] + 24_000, route.due[2]].map(ms => Time(ms))
  lateness = lateness_with(route, left, left.map(ms => Arrival(ms)))
  expect find(route, lateness, [], tolerance, Miscalibration { habit: :by_odometer, ppm: 390 })
    == 390
}

// The drift and the wobble are both near their limits, on either side.
test "an error is found just when trying every one finds it" (seed: u64, habit: Habit) {
  var rng = random.new(seed)
  route = slow_route(edit rng)
  actual = Miscalibration { habit, ppm: (30 + rng.below(90)) * (2 * rng.below(2) - 1) }
  wobble = [0, 2000, 3500][rng.below(3)]
  var left = List<Time>(), reached = List<Arrival>(), seen = List<TimedMark>()
  for i, at in route.marks() {
    stage = route.stages[route.stage_index(i)]
    arrival = actual.drift_at(route.schedule, stage, at) + rng.below(2 * wobble + 1) - wobble
    is_restart = route.stages.any(other => other.from == at)
    stands = (is_restart or at == route.schedule.finish) and rng.below(2) == 0
    is_gap = i != 1 and not stands and rng.below(6) == 0
    left.push(Time(route.due[i] + arrival + if stands { 900_000 } else { 0 }))
    reached.push(Arrival(route.due[i] + arrival + if is_gap { 9000 } else { 0 }))
    if is_gap { continue }
    off = if stands { max(arrival, 0) } else { arrival }
    seen.push(TimedMark {
      stage,
      at,
      due: route.due[i],
      off,
      is_waiting_place: is_restart or stands,
    })
  }

  lateness = lateness_with(route, left, reached)
  estimate = Miscalibration { habit: Habit.all[rng.below(2)], ppm: actual.ppm + rng.below(41) - 20 }
  sampled = seen.filter(_ => rng.below(3) == 0).map(mark => Observation { mark })
  expect find(route, lateness, sampled, tolerance, estimate) == plain_find(route, seen, estimate)
}
