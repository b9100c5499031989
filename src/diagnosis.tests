import random
import ./route_file
import ./units { Arrival, Time }

const hills = """
  speed 48 to 17
  speed 36 to 31
  speed 57 to 62
  speed 42 to 80
  marks every 0.2
  neutral 40 to 44
  early 2 cap 60
  late 1 cap 60
  """

// Diagnoses a crew that's `off(meters, due)` milliseconds late at each mark, give or take half a
// second, and whose logger takes a reading each second.
fn crew(off: fn(Int, Int) -> Int) -> Diagnosis {
  route = route_file.parse(hills)
  var rng = random.new(1)
  left = List.filled_by(route.marks.size, i => {
    time = route.due[i] + off(route.marks[i] / 1000, route.due[i]) + rng.below(1001) - 500
    Time(time / 1000 * 1000)
  })

  reached = left.map(time => Arrival(time + 1000))
  diagnose(route, Passings { is_scoring: route.is_scoring, due: route.due, left, reached })
    else panic("every mark was timed")
}

fn mistakes(kms: [(Int, Int)]) -> Driving {
  :mistakes(kms.map(((from, to)) => Stretch { from: from * 1_000_000, to: to * 1_000_000 }))
}

test "nothing in a neutral zone is a mistake" {
  expect crew((meters, _) => if 40_000 <= meters <= 44_000 { 90_000 } else { 0 })
    == Diagnosis { odometer_ppm: none, driving: :steady }
}

test "a steady drift is the odometer" {
  ppm = each(-50_000, -2000, 1500, 10_000)
  found = crew((_, due) => due * ppm / 1_000_000)
  expect found.odometer_ppm is some(estimate) and (estimate - ppm).abs() < 200
  expect found.driving == :steady
}

test "brief errors are mistakes" {
  found = crew((meters, _) => match meters {
    10_000..=12_000 => 45_000
    70_000..=71_000 => -20_000
    else => 0
  })

  expect found == Diagnosis { odometer_ppm: none, driving: mistakes([(10, 12), (70, 71)]) }
}

test "time that's lost once and never made up isn't the odometer" {
  km = each(1, 30, 75)
  expect crew((meters, _) => if meters >= km * 1000 { 120_000 } else { 0 })
    == Diagnosis { odometer_ppm: none, driving: mistakes([(km, 80)]) }
}

test "nor is time that's lost again and again" {
  km_apart = each(20, 10, 6)
  expect crew((meters, _) => meters / (km_apart * 1000) * 60_000).odometer_ppm is none
}

test "an odometer error and a mistake are both reported" {
  found = crew((meters, due) => due / 100 + if 50_000 <= meters <= 53_000 { 60_000 } else { 0 })
  expect found.odometer_ppm is some(9800..=10_200)
  expect found.driving == mistakes([(50, 53)])
}

test "a pace that swings all day is neither" {
  expect crew((meters, _) => (meters % 7000 - 3500).abs() * 8 - 14_000)
    == Diagnosis { odometer_ppm: none, driving: :uneven }
}
