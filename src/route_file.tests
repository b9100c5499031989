const sample = """
  # Out to the mill
  speed 36 to 2
  speed 72 to 4.5  # the main road

  marks every 1
  neutral 2 to 3
  early 2 cap 60
  late 1 cap 40
  """

fn problem(text: Str) -> Text {
  _ = parse(text) catch e { return "{e.line else 0}: {e.problem}" }
  "accepted"
}

test "a route has evenly spaced marks, and one at the finish" {
  route = parse(sample)
  expect route.marks() == [1_000_000, 2_000_000, 3_000_000, 4_000_000, 4_500_000]
  expect route.due == [100_000, 200_000, 250_000, 300_000, 325_000]
  expect route.rules
    == Rules { early: Tariff { rate: 2, cap: 60 }, late: Tariff { rate: 1, cap: 40 } }
  expect parse(sample.replace("every 1", "every 1.5")).marks() == [1_500_000, 3_000_000, 4_500_000]
  expect parse(sample.replace("every 1", "every 9")).marks() == [4_500_000]
}

test "the spacing is rounded to nine places, and each multiple to the millimeter, half up" {
  (spacing, marks) = each(
    ("1.0000002495", [1_000_000, 2_000_001, 3_000_001, 4_000_001]),
    ("1.0000002494", [1_000_000, 2_000_000, 3_000_001, 4_000_001]),
    ("1.124750124", [1_124_750, 2_249_500, 3_374_250, 4_499_000]),
    ("1.124750125", [1_124_750, 2_249_500, 3_374_250, 4_500_000]),
  )

  expect parse(sample.replace("every 1", "every {spacing}")).marks()[..4] == marks
}

test "a neutral zone includes its ends, and zones may overlap in any order" {
  expect parse(sample).is_scoring == [true, false, false, true, true]
  expect parse(sample + "\nneutral 4.2 to 9\nneutral 1.000001 to 2.5").is_scoring
    == [true, false, false, true, false]
}

test "restarts may come in any order, and add no mark" {
  route = parse("restart at 4 every 1.5\n{sample}\nrestart at 0.5\nrestart at 2.5 every 60")
  expect route.stages.map(stage => (stage.from, stage.interval, stage.scheduled))
    == [(0, 1, 0), (500_000, 1, 50_000), (2_500_000, 60_000, 225_000), (4_000_000, 1500, 300_000)]
  expect route.marks() == parse(sample).marks()
}

test "a second restart at one place is refused" {
  expect problem("restart at 2\nrestart at 3\nrestart at 2.0000001 every 60\n{sample}")
    == "3: an earlier line has a restart at this place"
}

test "an overshoot is for every restart, and not for the day's start" {
  route = parse("restart at 0.005\novershoot 0.01\n{sample}\nrestart at 3")
  expect route.stages.map(stage => stage.overshoot_end()) == [0, 15_000, 3_010_000]
  expect parse("{sample}\novershoot 0.1").stages == parse(sample).stages
}

test "a second overshoot is refused, even if it's the same" {
  expect problem("overshoot 0\novershoot 0\n{sample}") == "2: an earlier line has already set this"
}

test "a file from Windows is read" {
  expect parse("\u{feff}" + sample.replace("\n", "\r\n") + "\r\ngrace 1.5\r\n").rules.grace == 1500
}

test "a bad line is refused by its number" {
  (line, expected) = each(
    ("sped 50 to 9", "expected speed, marks, neutral, restart, overshoot, early, late or grace"),
    ("speed 50 9", "expected 'speed KMH to KM'"),
    ("speed 0 to 9", "a speed must be from 0.001 to 1000 km/h"),
    ("speed 50 to 4.5", "this section must end after km 4.5"),
    ("speed 0.001 to 9", "the route can't take over 1000000 seconds"),
    ("neutral 3 to 2", "the neutral zone ends before it starts"),
    ("restart 2", "expected 'restart at KM [every SECONDS]'"),
    ("restart at 2 every", "expected 'restart at KM [every SECONDS]'"),
    ("restart at 0", "a restart must be after km 0"),
    ("restart at 4.5", "a restart must be before the finish, at km 4.5"),
    ("restart at 9\nrestart at 5", "a restart must be before the finish, at km 4.5"),
    ("restart at 2 every 0", "cars must leave every 1 to 3600 seconds"),
    ("restart at 2 every minute", "cars must leave every 1 to 3600 seconds"),
    ("overshoot", "expected 'overshoot KM'"),
    ("overshoot 0.101", "the overshoot must be from 0 to 0.1 km"),
    ("overshoot -0.01", "the overshoot must be from 0 to 0.1 km"),
    ("overshoot 10m", "the overshoot must be from 0 to 0.1 km"),
    (
      "overshoot 0.1\nrestart at 4.4",
      "the overshoot reaches from the restart at km 4.4 to the finish",
    ),
    ("marks every 0", "marks must be at least 0.001 km apart"),
    ("late 1 cap 40", "an earlier line has already set this"),
    (
      "late 1.5 cap 4",
      "points must be whole numbers, up to 1000 for a second and 1000000 for the cap",
    ),
    ("grace 3601", "the grace can't be over 3600 seconds"),
  )

  expect problem("{sample}\n{line}") == "9: {expected}"
}

test "a route may go up to each limit, and not past it" {
  (line, form, last, beyond) = each(
    ("speed 36", "speed N", "1000", "1000.001"),
    ("speed 36 to 2", "speed N to 0.1", "0.001", "0.0004"),
    ("every 1", "every N", "0.001", "0.000999"),
    ("every 1", "every N", "0.0009999995", "0.00099999949"),
    ("every 1", "every N", "100000.00000049999", "100000.0000005"),
    ("early 2", "early N", "1000", "1001"),
    ("cap 40", "cap N", "1000000", "1000001"),
    ("neutral 2 to 3", "grace N", "3600", "3600.001"),
    ("neutral 2 to 3", "neutral N to 9", "4.5", "4.500001"),
    ("neutral 2 to 3", "neutral 2 to N", "2", "1.999999"),
    ("neutral 2 to 3", "restart at N", "0.000001", "0.0000004"),
    ("neutral 2 to 3", "restart at N", "4.499999", "4.4999995"),
    ("neutral 2 to 3", "restart at 2 every N", "1", "0.999"),
    ("neutral 2 to 3", "restart at 2 every N", "3600", "3600.001"),
    ("neutral 2 to 3", "overshoot N", "0.1", "0.100001"),
    ("neutral 2 to 3", "overshoot N\nrestart at 2.05\nrestart at 2", "0.049999", "0.05"),
    ("neutral 2 to 3", "restart at 1\nrestart at 4.45\novershoot N", "0.049999", "0.05"),
  )

  expect parse(sample.replace(line, form.replace("N", last))) succeeds
  expect problem(sample.replace(line, form.replace("N", beyond))) != "accepted"
}

test "an incomplete route is refused" {
  expect problem("") == "0: the route needs a line like 'speed KMH to KM'"
  expect problem(sample.replace("marks", "#")) == "0: the route needs a line like 'marks every KM'"
  for side in ["early", "late"] {
    expect problem(sample.replace(side, "#"))
      == "0: the route needs a line like '{side} POINTS cap POINTS'"
  }

  expect problem(sample + "\nneutral 20 to 30")
    == "0: a neutral zone starts after the finish, which is at km 4.5"
}
