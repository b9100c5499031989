import math
import random
import ../penalty { Passings }
import ../route_file
import ../units { Arrival, Time }
import ./driving { Stretch }
import ./made_up_car { lateness_with, passings_with }
import ./odometer { Habit }
import ./sample { plain_sample }
import ./span { trend_spans }
import ./timed_mark { TimedMark, residual }

const hills = """
  speed 48 to 17
  speed 36 to 31
  speed 57 to 62
  speed 42 to 80
  marks every 0.2
  neutral 40 to 44
  early 2 cap 60
  late 1 cap 60
  """

// Diagnoses a crew that's `off(meters, due)` milliseconds late at each mark, give or take half a
// second, and whose logger takes a reading each second.
fn crew(off: fn(Int, Int) -> Int) -> Diagnosis {
  staged_crew(1, (meters, due, _) => off(meters, due))
}

// The same on a day of equal stages. `off` gets the time that's due by the stage's clock, and the
// meters before the stage.
fn staged_crew(stages: Int, off: fn(Int, Int, Int) -> Int) -> Diagnosis {
  var text: Text = hills
  for i in 1..stages {
    text.add("\nrestart at {units.km_text(i * 80_000_000 / stages)}")
  }

  route = route_file.parse(text)
  var rng = random.new(1)
  left = List.filled_by(route.mark_count(), i => {
    stage = route.stages[route.stage_index(i)]
    late = off(route.mark(i) / 1000, route.due[i] - stage.scheduled, stage.from / 1000)
    time = route.due[i] + late + rng.below(1001) - 500
    Time(time / 1000 * 1000)
  })

  reached = left.map(time => Arrival(time + 1000))
  checked_diagnosis(route, left, reached) else panic("every mark was timed")
}

// The diagnosis must be the plain version's.
fn checked_diagnosis(route: Route, left: [Time], reached: [Arrival]) -> Diagnosis? {
  lateness = lateness_with(route, left, reached)
  found = diagnose(route, lateness)
  expect found == plain_diagnose(route, passings_with(route, left, reached), lateness)
  found
}

fn mistakes(kms: [(Int, Int)]) -> Driving {
  :mistakes(kms.map(((from, to)) => Stretch { from: from * 1_000_000, to: to * 1_000_000 }))
}

test "nothing in a neutral zone is a mistake" {
  expect crew((meters, _) => if 40_000 <= meters <= 44_000 { 90_000 } else { 0 })
    == Diagnosis { odometer_ppm: none, driving: :steady }
}

// Diagnoses a car that's this late at each km, with a grace of 2 s.
fn exactly(offs: [Int]) -> Diagnosis? {
  route =
    route_file.parse("speed 36 to {offs.size}\nmarks every 1\nearly 1 cap 9\nlate 1 cap 9\ngrace 2")
  left = List.filled_by(offs.size, i => Time(route.due[i] + offs[i]))
  reached = left.map(time => Arrival(time))
  checked_diagnosis(route, left, reached)
}

test "advice needs six marks, and overlooks 3 s beyond the grace" {
  expect exactly([0, 0, 9000, 0, 0]) is none
  expect exactly([0, 0, 5000, 0, -5000, 0]) == Diagnosis { odometer_ppm: none, driving: :steady }
  expect exactly([0, 0, each(5001, -5001), 0, 0, 0])
    == Diagnosis { odometer_ppm: none, driving: mistakes([(3, 3)]) }
}

test "a steady drift is the odometer" {
  ppm = each(-50_000, -2000, 1500, 10_000)
  found = crew((_, due) => due * ppm / 1_000_000)
  expect found.odometer_ppm is some(estimate) and (estimate - ppm).abs() < 200
  expect found.driving == :steady
}

test "brief errors are mistakes" {
  found = crew((meters, _) => match meters {
    10_000..=12_000 => 45_000
    70_000..=71_000 => -20_000
    else => 0
  })

  expect found == Diagnosis { odometer_ppm: none, driving: mistakes([(10, 12), (70, 71)]) }
}

test "time that's lost once and never made up isn't the odometer" {
  km = each(1, 30, 75)
  expect crew((meters, _) => if meters >= km * 1000 { 120_000 } else { 0 })
    == Diagnosis { odometer_ppm: none, driving: mistakes([(km, 80)]) }
}

test "time that's lost again and again isn't the odometer" {
  km_apart = each(20, 10, 6)
  expect crew((meters, _) => meters / (km_apart * 1000) * 60_000).odometer_ppm is none
}

test "time that's lost once and then made up isn't the odometer" {
  // The crew loses three minutes at km 10, and wins back 3 s in each km.
  found =
    crew((meters, _) => if meters < 10_000 { 0 } else { max(180_000 - 3 * (meters - 10_000), 0) })
  expect found.odometer_ppm is none
  expect found.driving is :mistakes([Stretch { from: 10_000_000, to: 69_000_000..=70_000_000 }])
}

// A crew is put `ms` off its schedule at a place, and then works its way back at any rate.
data Mistake { meters: Int, ms: Int, ms_per_km: Int }

fn any_mistake(edit rng: random.Rng) -> Mistake {
  // A crew can't gain much time before it has gone a few km.
  meters = if rng.below(5) == 0 { 0 } else { rng.below(79_000) }
  is_early = meters > 5000 and rng.below(2) == 0
  ms = 20_000 + rng.below(280_000)
  Mistake { meters, ms: if is_early { -ms } else { ms }, ms_per_km: rng.below(3500) }
}

fn Mistake.off_at(self, meters: Int) -> Int {
  if meters < @meters { return 0 }
  @ms.sign() * max(@ms.abs() - (meters - @meters) * @ms_per_km / 1000, 0)
}

test "any one mistake is called a mistake, however slowly it's made up" (seed: u64) {
  var rng = random.new(seed)
  mistake = any_mistake(edit rng)
  found = crew((meters, _) => mistake.off_at(meters))
  expect found.odometer_ppm is none and found.driving is :mistakes(_)
}

test "making up a little too much of a lost time isn't the odometer" {
  found = crew((meters, _) => if meters < 10_000 {
    0
  } else {
    max(180_000 - 3 * (meters - 10_000), -6000)
  })

  expect found.odometer_ppm is none and found.driving is :mistakes(_)
}

test "any odometer that's well out is found, even beside lost time" (seed: u64) {
  var rng = random.new(seed)
  ppm = (10_000 + rng.below(140_000)) * (2 * rng.below(2) - 1)
  (lost_at, lost_ms) = (20_000 + rng.below(60_000), rng.below(2) * rng.below(300_000))
  found = crew((meters, due) => due * ppm / 1_000_000 + if meters < lost_at { 0 } else { lost_ms })
  expect found.odometer_ppm is some(estimate) and (estimate - ppm).abs() < 2000
}

test "an odometer error and a mistake are both reported" {
  found = crew((meters, due) => due / 100 + if 50_000 <= meters <= 53_000 { 60_000 } else { 0 })
  expect found.odometer_ppm is some(9800..=10_200)
  expect found.driving == mistakes([(50, 53)])
}

test "a pace that swings all day is uneven, and neither the odometer nor mistakes" {
  expect crew((meters, _) => (meters % 7000 - 3500).abs() * 8 - 14_000)
    == Diagnosis { odometer_ppm: none, driving: :uneven }
}

test "a drift that begins again in each stage is the odometer, even beside lost time" (seed: u64) {
  expect_staged_drift_is_found(seed)
}

test "a day of many stages has enough marks sampled in each" {
  expect_staged_drift_is_found(1_572_896)
}

fn expect_staged_drift_is_found(seed: u64) {
  var rng = random.new(seed)
  stages = 2 + rng.below(24)
  ppm = (20_000 + rng.below(130_000)) * (2 * rng.below(2) - 1)
  (lost_at, lost_ms) = (20_000 + rng.below(60_000), rng.below(2) * rng.below(300_000))
  found = staged_crew(stages, (meters, due, from) => {
    due * ppm / 1_000_000 + if from < lost_at <= meters { lost_ms } else { 0 }
  })

  expect found.odometer_ppm is some(estimate) and (estimate - ppm).abs() < 2000
}

// A stage of one mark takes 15 s, so the crew's wobble is a larger part of its drift.
test "a bad odometer is found even if the stages have only a mark or two" {
  (stages, leeway) = each((50, 5000), (80, 5000), (200, 5000), (400, 10_000))
  sign = each(1, -1)
  found = staged_crew(stages, (_, due, _) => sign * due / 5)
  expect found.odometer_ppm is some(estimate) and (estimate - sign * 200_000).abs() <= leeway
  expect found.driving == :steady
}

test "any one mistake is still called a mistake if a restart ends it" (seed: u64) {
  var rng = random.new(seed)
  stages = [2, 4, 5, 8, 10, 16][rng.below(6)]
  mistake = any_mistake(edit rng)
  found = staged_crew(stages, (meters, _, from) => {
    if from <= mistake.meters { mistake.off_at(meters) } else { 0 }
  })

  // The mark at km 40 is neutral, so no timed mark comes between these places and a restart there.
  is_unseen = stages % 2 == 0 and 39_800 < mistake.meters < 40_000
  expect found.odometer_ppm is none
  expect if is_unseen { found.driving is :steady } else { found.driving is :mistakes(_) }
}

test "leaving every restart late isn't the odometer, whether or not the time is made up" {
  (stages, ms_per_meter) = (each(2, 4, 21), each(0, 1, 3))
  found = staged_crew(stages, (meters, _, from) => max(20_000 - (meters - from) * ms_per_meter, 0))
  expect found.odometer_ppm is none and found.driving is :mistakes(_)
}

test "losing time once in every stage isn't the odometer" {
  (stages, percent_in, ms) = (each(2, 4, 8, 21), each(20, 50, 80), each(10_000, 40_000))
  found = staged_crew(stages, (meters, _, from) => {
    if meters - from > 800 * percent_in / stages { ms } else { 0 }
  })

  expect found.odometer_ppm is none and found.driving is :mistakes(_)
}

test "a stretch never runs across a restart" {
  found = staged_crew(4, (meters, _, _) => if 15_000 <= meters <= 50_000 { 40_000 } else { 0 })
  expect found.driving is :mistakes(stretches)
    and stretches.map(stretch => (stretch.from / 1000, stretch.to / 1000))
      == [(15_000, 20_000), (20_200, 39_800), (44_200, 50_000)]
}

// Diagnoses a crew whose odometer reads low. At the end of each stage, it loses `lost_ms` just
// short of the mark, and then stands on it for `stood_ms`.
fn stopping_crew(restarts: Str, ppm: Int, lost_ms: Int, stood_ms: Int) -> Diagnosis? {
  route = route_file.parse("{hills}\n{restarts}")
  var left = List<Time>(), reached = List<Arrival>()
  for i, due in route.due {
    index = route.stage_index(i)
    time = due + (due - route.stages[index].scheduled) * ppm / 1_000_000
    is_last = i + 1 == route.marks_before_stage(index + 1)
    reached.push(Arrival(if is_last { time + lost_ms } else { time }))
    left.push(Time(if is_last { time + lost_ms + stood_ms } else { time }))
  }

  checked_diagnosis(route, left, reached)
}

test "no wait on the mark that ends a stage is a mistake, however long it is" (seed: u64) {
  var rng = random.new(seed)
  restarts = ["", "restart at 30", "restart at 20\nrestart at 75"][rng.below(3)]
  ppm = -5000 - rng.below(150_000)
  found = stopping_crew(restarts, ppm, lost_ms: 0, stood_ms: rng.below(900_000))
  expect found is some(Diagnosis { odometer_ppm: some(estimate), driving: :steady })
    and (estimate - ppm).abs() < 50
}

test "time that's lost just short of the finish is a mistake if the car didn't stand on it" {
  expect stopping_crew("", -20_000, lost_ms: 60_000, stood_ms: 0)?.driving == mistakes([(80, 80)])
}

fn any_route(edit rng: random.Rng) -> Route {
  var text = "marks every 0.05\nearly 1 cap 9\nlate 1 cap 9\n", km = 0
  for _ in 0..1 + rng.below(6) {
    km += 1 + rng.below(15)
    text.add("speed {5 + rng.below(90)}.{rng.below(1000)} to {km}\n")
  }

  text.add("neutral {rng.below(km)} to {km - rng.below(2)}\ngrace {rng.below(3)}")
  for meters in Set.of(
    List.filled_by([0, 0, 2, 40][rng.below(4)], _ => 25 + 25 * rng.below(km * 39))
  ) {
    text.add("\nrestart at {units.km_text(meters * 1000)}")
  }

  route_file.parse(text)
}

// Ways to use all of the tolerance: by swinging, jumping or sliding between its ends, or at random.
type Wobble = wave | jump | slide | noise

// `turns` is how many of the wobble's periods have passed. The result is from -1 to 1.
fn Wobble.share(self, turns: F64, edit rng: random.Rng) -> F64 {
  part = turns - turns.floor()
  match self {
    :wave => (turns * math.tau).sin()
    :jump => if part < 0.5 { -1.0 } else { 1.0 }
    :slide => 2.0 * part - 1.0
    :noise => 2.0 * rng.float() - 1.0
  }
}

// The most that an error drifts between two of these marks in one stage.
fn widest_drift(error: Miscalibration, route: Route, seen: [TimedMark]) -> Int {
  var widest = 0
  for in_stage in seen.chunks_by(mark => mark.stage.from) {
    drifts = in_stage.map(mark => error.drift_at(route.schedule, mark.stage, mark.at)).sorted()
    widest = max(widest, drifts[drifts.size - 1] - drifts[0])
  }

  widest
}

// How long the log is silent around each mark.
fn any_gaps(edit rng: random.Rng, route: Route) -> List<Int> {
  var gap = 0
  List.filled_by(route.mark_count(), _ => {
    if rng.below(if gap == 0 { 200 } else { 50 }) == 0 { gap = 9000 - gap }
    gap
  })
}

fn after_gaps(left: [Time], gaps: [Int]) -> List<Arrival> {
  List.filled_by(left.size, i => Arrival(left[i] + gaps[i]))
}

test "any steady error that drifts far enough is named alone, however the crew wobbles" (
  seed: u64,
  habit: Habit,
  shape: Wobble,
) {
  var rng = random.new(seed)
  route = any_route(edit rng)
  tolerance = 3000 + Int(route.rules.grace)
  gaps = any_gaps(edit rng, route)
  timed = plain_timed_marks(route, passings_with(route, route.due, after_gaps(route.due, gaps)))

  // The error is often the smallest that drifts far enough.
  sign = 2 * rng.below(2) - 1
  smallest = 200_000.partition_point(size => {
    widest_drift(Miscalibration { habit, ppm: sign * size }, route, timed) < 4 * tolerance
  })

  size = [smallest, smallest, smallest + rng.below(200_001 - smallest), 200_000][rng.below(4)]
  actual = Miscalibration { habit, ppm: sign * size }
  if timed.size < 6 or widest_drift(actual, route, timed) < 4 * tolerance { return }

  (period, phase) = (F64(2 + rng.below(route.mark_count())), rng.float())
  left = List.filled_by(route.mark_count(), i => {
    drift = actual.drift_at(route.schedule, route.stages[route.stage_index(i)], route.mark(i))
    strayed = F64(tolerance) * shape.share(phase + F64(i) / period, edit rng)
    Time(max(route.due[i] + drift + (strayed.to_int() else panic("it's a few seconds")), 0))
  })

  reached = after_gaps(left, gaps)
  found = checked_diagnosis(route, left, reached) else panic("enough marks were timed")
  expect found.odometer_ppm is not none and found.driving == :steady

  // The percentage that's given accounts for marks all along the route. Advice takes it that any
  // car may have waited at a restart.
  sampled = plain_sample(route, plain_timed_marks(route, passings_with(route, left, reached)))
  expect found.odometer_ppm is some(ppm) and Habit.all.any(named => sampled.all(observation => {
    TimedMark { stage, at, off, .. } = observation.mark
    drift = Miscalibration { habit: named, ppm }.drift_at(route.schedule, stage, at)
    is_restart = route.stages.any(other => other.from == at)
    residual(off, drift, excuses_wait: is_restart).abs() <= tolerance
  }))
}

// The crew's error wanders across the limits, and it has gaps, and stops on marks.
test "any crew gets the plain version's diagnosis" (seed: u64) {
  var rng = random.new(seed)
  route = any_route(edit rng)
  ppm = [0, 1000, 50_000][rng.below(3)] * (rng.below(201) - 100) / 100
  actual = Miscalibration { habit: Habit.all[rng.below(2)], ppm }
  stride = [1, 30, 300][rng.below(3)]
  var left = List<Time>(), reached = List<Arrival>(), error = 0, width = 100
  for i, due in route.due {
    error += rng.below(2 * stride + 1) - stride
    if rng.below(200) == 0 { error = [0, 1500, 3000, -3000, 40_000][rng.below(5)] }
    if rng.below(60) == 0 { width = [0, 101, 1000, 2001, 9000, -700][rng.below(6)] }
    stage = route.stages[route.stage_index(i)]
    time = max(due + actual.drift_at(route.schedule, stage, route.mark(i)) + error, 700)
    left.push(Time(time))
    reached.push(Arrival(time + width))
  }

  _ = checked_diagnosis(route, left, reached)
}

// The plain version, which lists the timed marks and looks at every one. `lateness` is only for
// steady_error, which has a plain version of its own.
fn plain_diagnose(route: Route, passings: Passings, lateness: Lateness) -> Diagnosis? {
  seen = plain_timed_marks(route, passings)
  if seen.size < fewest_marks { return none }

  tolerance = Int(route.rules.grace) + wobble
  if seen.all(mark => mark.off.abs() <= tolerance) {
    return Diagnosis { odometer_ppm: none, driving: :steady }
  }

  sampled = plain_sample(route, seen)
  fit = fitter.best_fit(route.schedule, sampled)
  found = if trend.explains(fit, route.schedule, sampled, tolerance) {
    Diagnosis { odometer_ppm: fit.ppm, driving: plain_driving(fit, route, seen, tolerance) }
  } else {
    no_error = Miscalibration { habit: :by_landmark, ppm: 0 }
    Diagnosis { odometer_ppm: none, driving: plain_driving(no_error, route, seen, tolerance) }
  }

  fits_well = residuals_of(sampled, fit, route.schedule).all(ms => ms.abs() <= tolerance)
  if found == Diagnosis { odometer_ppm: fit.ppm, driving: :steady } and fits_well { return found }
  ppm = steady_error.find(route, lateness, [], tolerance, fit) else return found
  Diagnosis { odometer_ppm: ppm, driving: :steady }
}

// The likeliest deviation at each mark that scores and isn't in a gap.
fn plain_timed_marks(route: Route, passings: Passings) -> List<TimedMark> {
  var seen = List<TimedMark>()
  for mark, at in route.marks() {
    (left, reached) = (passings.left[mark], passings.reached[mark])
    if not passings.is_scoring[mark] or route.rules.is_gap(left, reached) { continue }

    due = Int(passings.due[mark])
    time = if left <= reached { (Int(left) + reached) / 2 } else { due.clamp(reached, left) }
    stage = route.stages[route.stage_index(mark)]
    is_waiting_place = route.stages.any(other => other.from == at)
      or (at == route.schedule.finish and left > reached)
    seen.push(TimedMark { stage, at, due: route.due[mark], off: time - due, is_waiting_place })
  }

  seen
}

fn plain_driving(fit: Miscalibration, route: Route, seen: [TimedMark], tolerance: Int) -> Driving {
  schedule = route.schedule
  var stretches = List<Stretch>(), is_off = false, off_marks = 0
  for i, mark in seen {
    drift = if fit.ppm == 0 { 0 } else { fit.drift_at(schedule, mark.stage, mark.at) }

    limit = tolerance + drift.abs() / 10
    was_off = is_off and seen[i - 1].stage == mark.stage
    rest = residual(mark.off, drift, excuses_wait: mark.is_waiting_place)
    is_off = rest.abs() > if was_off { limit / 2 } else { limit }
    if not is_off { continue }

    off_marks += 1
    if not was_off { stretches.push(Stretch { from: mark.at, to: mark.at }) }

    stretches[stretches.size - 1].to = mark.at
  }

  if stretches.is_empty() { return :steady }

  are_brief = 3 * off_marks <= seen.size
  residuals = residuals_of(plain_sample(route, seen), fit, schedule)
  spans = trend_spans(plain_sample(route, seen))
  if are_brief or trend.holds_pace(residuals, spans, tolerance) {
    :mistakes(stretches)
  } else {
    :uneven
  }
}
