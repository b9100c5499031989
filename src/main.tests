// These tests run the real main on a simulated machine.
import sim
import server/scenarios { CommandResult, run_command, write_file }
import ./rally_model { Rally, without_advice }

const delays_header = "ticket,car,km,seconds,decision\n"
const usual_tariffs = "early 2 cap 60\nlate 1 cap 60\n"

// On all of these routes, a mark is due every 100 seconds. The first two have four lines.
const four_km = "speed 36 to 4\nmarks every 1\n{usual_tariffs}"
const twelve_km = "speed 36 to 12\nmarks every 1\n{usual_tariffs}"
const two_stages = "{four_km}restart at 2 every 60\n"

// The marks are due at 100, 200, 300 and 400 seconds, and the second is neutral.
const zoned_route = """
  speed 36 to 4
  marks every 1
  neutral 1.5 to 2.5
  early 2 cap 60
  late 1 cap 40
  """

// These logs score 0, 51 and 100 points on `zoned_route`.
const punctual_log = "seconds,km\n100,1\n250,2\n300,3\n400,4\n"
const erratic_log = "97,1\n200,2\n305.5,3\n490,4\n"
const retired_log = "100,1\n289,2.9\n"

// The scene writes each file that it needs.
fn with_empty_disk(scene: fn()) { scenarios.run(main, autostart: false, scene) }

test "prints the standings and a note to each crew" with scenarios {
  expected = """
    4 km, 4 marks (1 neutral)

    Place  Car    Total  Early  Late  Gaps
        1  alvis      0      0     0     0
        2  riley     51      6    45     0
        3  mg       100      0     0   100

    alvis
      Too few marks were timed to tell an odometer error from mistakes.

    riley
      Too few marks were timed to tell an odometer error from mistakes.
      Most early: 3 s at km 1.
      Most late: 90 s at km 4.

    mg
      Too few marks were timed to tell an odometer error from mistakes.
      Gaps in the log: 2 marks, charged for the worst that could have happened there.

    """

  with_empty_disk(() => {
    write_file("route.txt", zoned_route)
    write_file("alvis.csv", punctual_log)
    write_file("riley.csv", erratic_log)
    write_file("mg.csv", retired_log)
    expect run_command("route.txt mg.csv riley.csv alvis.csv") == CommandResult { stdout: expected }
  })
}

test "cars with equal totals share a place, in order of name" with scenarios {
  with_empty_disk(() => {
    write_file("route.txt", zoned_route)
    write_file("alvis.csv", punctual_log)
    write_file("riley.csv", erratic_log)
    write_file("ac.csv", "100,1\n300,3\n400,4\n")
    expect run_command("route.txt riley.csv alvis.csv ac.csv").stdout.lines()[3..6] == [
      "    1  ac         0      0     0     0",
      "    1  alvis      0      0     0     0",
      "    3  riley     51      6    45     0",
    ]
  })
}

test "an approved delay is credited once" with scenarios {
  with_empty_disk(() => {
    write_file("route.txt", zoned_route)
    write_file("alvis.csv", punctual_log)
    write_file("riley.csv", erratic_log)
    line = "T1,riley,3.5,88,approved\n"
    write_file("delays.csv", "{delays_header}{line}{line}")
    stdout = run_command("route.txt riley.csv alvis.csv --delays delays.csv").stdout
    expect stdout.lines()[3..5]
      == ["    1  alvis      0      0     0     0", "    2  riley     13      6     7     0"]
    expect stdout.contains("  Approved delays: 88 s credited.\n")
  })
}

test "ditto marks are refused, so that the delay between them isn't lost" with scenarios {
  delays = """
    ticket,car,km,seconds,decision,reason
    T1,alvis,1.5,30,approved,level crossing
    T2,mg,1.5,30,approved,"
    T3,riley,1.5,30,approved,"

    """

  with_empty_disk(() => {
    write_file("route.txt", zoned_route)
    write_file("alvis.csv", punctual_log)
    write_file("riley.csv", erratic_log)
    write_file("mg.csv", retired_log)
    write_file("delays.csv", delays)
    problem = "a quote isn't closed on this line, and a cell can't run over a line break"
    expect run_command("route.txt alvis.csv mg.csv riley.csv --delays delays.csv")
      == CommandResult { exit_code: 1, stderr: "rally: delays.csv:3: {problem}\n" }
  })
}

test "a delays file of 0 bytes is refused, so that a failed export loses no credit" with scenarios {
  with_empty_disk(() => {
    write_file("route.txt", four_km)
    write_file("mg.csv", "100,1\n200,2\n360,3\n460,4\n")
    write_file("delays.csv", "")
    problem = "the file is empty: it needs its header, even if there are no delays"
    expect run_command("route.txt mg.csv --delays delays.csv")
      == CommandResult { exit_code: 1, stderr: "rally: delays.csv: {problem}\n" }
  })
}

test "a second list of delays is refused, so that the first isn't lost" with scenarios {
  with_empty_disk(() => {
    write_file("route.txt", zoned_route)
    write_file("riley.csv", erratic_log)
    write_file("marshals.csv", "{delays_header}T1,riley,3.5,88,approved\n")
    write_file("crews.csv", delays_header)
    result = run_command("route.txt riley.csv --delays marshals.csv --delays crews.csv")
    expect result.exit_code == 2 and result.stdout == ""
    expect result.stderr.contains("--delays was given twice")
  })
}

// The report on a car with this log, on a route with these lines.
fn run_one_car(route: Str, log: Str) -> List<Text> {
  write_file("route.txt", "{route}\n{usual_tariffs}")
  write_file("mg.csv", log)
  without_advice(run_command("route.txt mg.csv").stdout)
}

// The car is logged at multiples of 0.160934 km, and is 10 s late at the finish.
const rounded_tenths =
  "16.093,0.160934\n32.187,0.321868\n48.28,0.482802\n64.374,0.643736\n90,0.8\n90.467,0.804672\n"

// The fifth multiple is 2 mm short of the finish.
test "the finish is charged once" with scenarios {
  with_empty_disk(() => {
    lines = run_one_car("speed 36 to 0.804672\nmarks every 0.160934", rounded_tenths)
    expect lines[0] == "0.805 km, 5 marks" and lines[3] == "1 mg 10 0 10 0"
    expect lines[6..] == ["Most late: 10 s at km 0.805."]
  })
}

test "a log at multiples of a rounded spacing falls short of the marks" with scenarios {
  with_empty_disk(() => {
    lines = run_one_car("speed 36 to 0.804672\nmarks every 0.1609344", rounded_tenths)
    expect lines[0] == "0.805 km, 5 marks" and lines[3] == "1 mg 67 0 10 57"
    expect lines[6..] == [
      "Most late: 10 s at km 0.805.",
      "Gaps in the log: 3 marks, charged for the worst that could have happened there.",
    ]
  })
}

test "in miles, a zone and a delay are on the marks that they're written at" with scenarios {
  route = "speed 36 to 0.804672\nmarks every 0.1609344\nneutral 0.3218688 to 0.4\n{usual_tariffs}"
  expected = """
    0.805 km, 5 marks (1 neutral)

    Place  Car    Total  Early  Late  Gaps
        1  mg         0      0     0     0
        2  riley      3      0     3     0

    mg
      Too few marks were timed to tell an odometer error from mistakes.
      Approved delays: 60 s credited.

    riley
      Too few marks were timed to tell an odometer error from mistakes.
      Most late: 3 s at km 0.644.

    """

  with_empty_disk(() => {
    write_file("route.txt", route)
    write_file(
      "mg.csv",
      "16.093,0.1609344\n92.187,0.3218688\n108.28,0.4828032\n124.374,0.6437376\n140.467,0.804672\n",
    )
    write_file(
      "riley.csv",
      "16.093,0.1609344\n32.187,0.3218688\n48.28,0.4828032\n67.374,0.6437376\n80.467,0.804672\n",
    )
    write_file("delays.csv", "{delays_header}T1,mg,0.4828032,60,approved\n")
    expect run_command("route.txt mg.csv riley.csv --delays delays.csv")
      == CommandResult { stdout: expected }
    write_file("route.txt", route.replace("to 0.4", "to 0.804672"))
    expect run_command("route.txt mg.csv").stdout.starts_with("0.805 km, 5 marks (4 neutral)\n")
  })
}

test "in miles, a restart is on the mark that it's written at" with scenarios {
  route = "speed 36 to 1.609344\nmarks every 0.3218688\nrestart at 0.9656064"
  log = "32.187,0.3218688\n64.374,0.6437376\n136.561,0.9656064\n"
    + "137,0.97\n168.748,1.2874752\n200.934,1.609344\n"
  with_empty_disk(() => {
    lines = run_one_car(route, log)
    expect lines[0] == "1.609 km, 5 marks, 2 stages" and lines[3] == "1 mg 40 0 40 0"
    expect lines[6..] == [
      "Most early: 0.439 s at km 1.287.",
      "Most late: 40 s at km 0.966.",
      "Stage 1 from km 0 at 0 s: 40 points.",
      "Stage 2 from km 0.966 at 136.561 to 137 s: 0 points.",
    ]
  })
}

test "a mark that's exactly a meter short of the finish stays" with scenarios {
  with_empty_disk(() => {
    lines = run_one_car("speed 36 to 3.001\nmarks every 1", "100,1\n200,2\n307,3\n307.1,3.001\n")
    expect lines[0] == "3.001 km, 4 marks" and lines[3] == "1 mg 14 0 14 0"
    expect lines[6..] == ["Most late: 7 s at km 3."]
  })
}

test "the finish isn't made neutral by a zone that ends just short of it" with scenarios {
  route = "speed 36 to 3.000999\nmarks every 1\nneutral 2 to 3"
  with_empty_disk(() => {
    lines = run_one_car(route, "100,1\n200,2\n307,3\n307.1,3.000999\n")
    expect lines[0] == "3.001 km, 3 marks (1 neutral)" and lines[3] == "1 mg 7 0 7 0"
    expect lines[6..] == ["Most late: 7 s at km 3.001."]
  })
}

test "lost time ends at a restart, and `every` rounds each start" with scenarios {
  expected = """
    4 km, 4 marks, 2 stages

    Place  Car    Total  Early  Late  Gaps
        1  riley     20     20     0     0
        2  mg        83      0    83     0
        3  alvis    120      0     0   120

    riley
      Too few marks were timed to tell an odometer error from mistakes.
      Most early: 10 s at km 3.
      Stage 1 from km 0 at 0 s: 0 points.
      Stage 2 from km 2 at 300 s: 20 points.

    mg
      Too few marks were timed to tell an odometer error from mistakes.
      Most late: 40 s at km 1.
      Stage 1 from km 0 at 0 s: 80 points.
      Stage 2 from km 2 at 300 s: 3 points.

    alvis
      Too few marks were timed to tell an odometer error from mistakes.
      Gaps in the log: 2 marks, charged for the worst that could have happened there.
      Stage 1 from km 0 at 0 s: 0 points.
      Stage 2 from km 2 at 240 to 300 s: 120 points.

    """

  with_empty_disk(() => {
    write_file("route.txt", two_stages)
    write_file("mg.csv", "140,1\n240,2\n300,2\n301,2.01\n400,3\n503,4\n")
    write_file("riley.csv", "100,1\n200,2\n270,2\n271,2.01\n390,3\n500,4\n")
    write_file("alvis.csv", "100,1\n200,2\n269,2\n270,2.01\n369,3\n469,4\n")
    expect run_command("route.txt mg.csv riley.csv alvis.csv") == CommandResult { stdout: expected }
  })
}

test "a mark is charged from the worse of the two starts" with scenarios {
  route = "speed 36 to 2\nspeed 72 to 4\nmarks every 1\n{usual_tariffs}restart at 1.5"
  expected = """
    4 km, 4 marks, 2 stages

    Place  Car  Total  Early  Late  Gaps
        1  mg      11      6     5     0

    mg
      Too few marks were timed to tell an odometer error from mistakes.
      Most early: 3.5 s at km 3.
      Most late: 4.5 s at km 4.
      Stage 1 from km 0 at 0 s: 1 point.
      Stage 2 from km 1.5 at 180.5 to 181.5 s: 10 points.

    """

  with_empty_disk(() => {
    write_file("route.txt", route)
    write_file("mg.csv", "101,1\n180.5,1.495\n181.5,1.505\n231,2\n278,3\n335,4\n")
    expect run_command("route.txt mg.csv") == CommandResult { stdout: expected }
  })
}

test "losing readings around a restart costs more" with scenarios {
  route = """
    speed 36 to 4
    marks every 1
    early 2 cap 300
    late 1 cap 60
    restart at 2
    """

  expected = """
    4 km, 4 marks, 2 stages

    Place  Car      Total  Early  Late  Gaps
        1  whole       28     28     0     0
        2  cut         50      0     0    50
        3  retired    600      0     0   600

    whole
      Too few marks were timed to tell an odometer error from mistakes.
      Most early: 7 s at km 3.
      Stage 1 from km 0 at 0 s: 0 points.
      Stage 2 from km 2 at 230 to 232 s: 28 points.

    cut
      Too few marks were timed to tell an odometer error from mistakes.
      Gaps in the log: 2 marks, charged for the worst that could have happened there.
      Stage 1 from km 0 at 0 s: 0 points.
      Stage 2 from km 2 at 200 to 232 s: 50 points.

    retired
      Too few marks were timed to tell an odometer error from mistakes.
      Gaps in the log: 2 marks, charged for the worst that could have happened there.
      Stage 1 from km 0 at 0 s: 0 points.
      Stage 2 from km 2, not started: 600 points.

    """

  with_empty_disk(() => {
    write_file("route.txt", route)
    write_file("whole.csv", "100,1\n200,2\n230,2\n232,2.02\n325,3\n425,4\n")
    write_file("cut.csv", "100,1\n200,2\n232,2.02\n325,3\n425,4\n")
    write_file("retired.csv", "100,1\n200,2\n")
    expect run_command("route.txt whole.csv cut.csv retired.csv")
      == CommandResult { stdout: expected }
  })
}

test "a delay's credit ends with its stage" with scenarios {
  delays = """
    A,mg,0.5,30,approved
    B,mg,2,20,approved
    C,mg,2.5,10,approved
    C,mg,2.5,10,approved
    """

  expected = """
    4 km, 4 marks, 2 stages

    Place  Car  Total  Early  Late  Gaps
        1  mg       0      0     0     0

    mg
      Too few marks were timed to tell an odometer error from mistakes.
      Approved delays: 60 s credited.
      Stage 1 from km 0 at 0 s: 0 points.
      Stage 2 from km 2 at 300 s: 0 points.

    """

  with_empty_disk(() => {
    write_file("route.txt", two_stages)
    write_file("mg.csv", "130,1\n250,2\n300,2\n301,2.01\n410,3\n510,4\n")
    write_file("delays.csv", delays_header + delays)
    expect run_command("route.txt mg.csv --delays delays.csv") == CommandResult { stdout: expected }
  })
}

test "a stage may begin in a neutral zone, and have no marks" with scenarios {
  route = """
    restart at 2.6 every 30
    speed 36 to 5
    marks every 1
    early 2 cap 60
    late 1 cap 60
    grace 1
    neutral 1.5 to 3
    restart at 2.2
    """

  expected = """
    5 km, 5 marks (2 neutral), 3 stages

    Place  Car  Total  Early  Late  Gaps
        1  mg      12      4     8     0

    mg
      Too few marks were timed to tell an odometer error from mistakes.
      Most early: 3 s at km 5.
      Most late: 5 s at km 1.
      Stage 1 from km 0 at 0 s: 4 points.
      Stage 2 from km 2.2 at 420 to 421 s: 0 points.
      Stage 3 from km 2.6 at 510 s: 8 points.

    """

  with_empty_disk(() => {
    write_file("route.txt", route)
    write_file(
      "mg.csv",
      "105,1\n400,2\n420,2.2\n421,2.21\n508,2.6\n509,2.61\n600,3\n655,4\n747,5\n",
    )
    expect run_command("route.txt mg.csv") == CommandResult { stdout: expected }
  })
}

test "a bad odometer is named though its drift begins again at a restart" with scenarios {
  expected = """
    12 km, 12 marks, 2 stages

    Place  Car  Total  Early  Late  Gaps
        1  odo     84      0    84     0

    odo
      Looks like a miscalibrated odometer, reading about 2.00% high.
      Most late: 12 s at km 6.
      Stage 1 from km 0 at 0 s: 42 points.
      Stage 2 from km 6 at 720 s: 42 points.

    """

  with_empty_disk(() => {
    write_file("route.txt", "{twelve_km}restart at 6 every 60")
    write_file(
      "odo.csv",
      "102,1\n204,2\n306,3\n408,4\n510,5\n612,6\n"
        + "720,6\n721,6.01\n822,7\n924,8\n1026,9\n1128,10\n1230,11\n1332,12\n",
    )
    expect run_command("route.txt odo.csv") == CommandResult { stdout: expected }
  })
}

// The car gets to the restart 12 s early, and waits on its mark for some of that or for longer.
test "a low odometer's wait at a restart isn't a mistake, and doesn't skew its percentage"
    with scenarios {
  start = each(588, 595, 720)
  first = List.filled_by(6, i => "{98 * (i + 1)},{i + 1}\n").join("")
  second = List.filled_by(6, i => "{start + 98 * (i + 1)},{i + 7}\n").join("")
  with_empty_disk(() => {
    write_file("route.txt", "{twelve_km}restart at 6")
    write_file("odo.csv", "{first}{start},6\n{start},6.001\n{second}")
    expect run_command("route.txt odo.csv").stdout.lines()[6..8] == [
      "  Looks like a miscalibrated odometer, reading about 2.00% low.",
      "  Most early: 12 s at km {if start == 588 { 6 } else { 12 }}.",
    ]
  })
}

test "a stretch that's off schedule ends at a restart" with scenarios {
  expected = """
    12 km, 12 marks, 2 stages

    Place  Car  Total  Early  Late  Gaps
        1  mg     100      0   100     0

    mg
      Looks like isolated mistakes: off schedule at km 5 to 6, km 7.
      Most late: 40 s at km 5.
      Stage 1 from km 0 at 0 s: 80 points.
      Stage 2 from km 6 at 720 s: 20 points.

    """

  with_empty_disk(() => {
    write_file("route.txt", "{twelve_km}restart at 6 every 60")
    write_file(
      "mg.csv",
      "100,1\n200,2\n300,3\n400,4\n540,5\n640,6\n"
        + "720,6\n721,6.01\n840,7\n920,8\n1020,9\n1120,10\n1220,11\n1320,12\n",
    )
    expect run_command("route.txt mg.csv") == CommandResult { stdout: expected }
  })
}

test "a mark that's never reached costs the late cap, however late its stage starts"
    with scenarios {
  with_empty_disk(() => {
    tariffs = "early 0 cap 0\nlate 1 cap 1000000\ngrace 3600"
    write_file(
      "far.txt",
      "speed 36 to 10000\nmarks every 10000\nrestart at 1 every 3600\n{tariffs}",
    )
    write_file("ac.csv", "1000000,1\n1000000,2\n")
    expect run_command("far.txt ac.csv").stdout.lines().last()
      == "  Stage 2 from km 1 at 1000800 s: 1000000 points."
  })
}

test "a restart at the finish is refused by its line" with scenarios {
  with_empty_disk(() => {
    write_file("mg.csv", retired_log)
    write_file("route.txt", "restart at 2\nrestart at 4\n{zoned_route}")
    stderr = "rally: route.txt:2: a restart must be before the finish, at km 4\n"
    expect run_command("route.txt mg.csv") == CommandResult { exit_code: 1, stderr }
  })
}

test "a car that waits just past the line starts like one that waits on it" with scenarios {
  expected = """
    4 km, 4 marks, 2 stages

    Place  Car    Total  Early  Late  Gaps
        1  mg         3      0     3     0
        1  riley      3      0     3     0
        3  alvis     80      0    80     0

    mg
      Too few marks were timed to tell an odometer error from mistakes.
      Most late: 3 s at km 4.
      Stage 1 from km 0 at 0 s: 0 points.
      Stage 2 from km 2 at 300 s: 3 points.

    riley
      Too few marks were timed to tell an odometer error from mistakes.
      Most late: 3 s at km 4.
      Stage 1 from km 0 at 0 s: 0 points.
      Stage 2 from km 2 at 300 s: 3 points.

    alvis
      Too few marks were timed to tell an odometer error from mistakes.
      Most late: 40 s at km 1.
      Stage 1 from km 0 at 0 s: 80 points.
      Stage 2 from km 2 at 240 s: 0 points.

    """

  with_empty_disk(() => {
    write_file("route.txt", "{two_stages}overshoot 0.01\n")
    write_file("mg.csv", "100,1\n200,2\n201,2.003\n300,2.003\n301,2.013\n400,3\n503,4\n")
    write_file("riley.csv", "100,1\n200,2\n300,2\n301,2.011\n400,3\n503,4\n")
    write_file("alvis.csv", "140,1\n240,2\n241,2.01\n242,2.02\n340,3\n440,4\n")
    expect run_command("route.txt mg.csv riley.csv alvis.csv") == CommandResult { stdout: expected }
  })
}

test "an overshoot includes its last millimeter, and no more" with scenarios {
  expected = """
    4 km, 4 marks, 2 stages

    Place  Car    Total  Early  Late  Gaps
        1  mg         0      0     0     0
        2  riley    120      0   120     0

    mg
      Too few marks were timed to tell an odometer error from mistakes.
      Stage 1 from km 0 at 0 s: 0 points.
      Stage 2 from km 2 at 300 s: 0 points.

    riley
      Too few marks were timed to tell an odometer error from mistakes.
      Most late: 120 s at km 3.
      Stage 1 from km 0 at 0 s: 0 points.
      Stage 2 from km 2 at 180 s: 120 points.

    """

  with_empty_disk(() => {
    write_file("route.txt", "overshoot 0.01\n{two_stages}")
    write_file("mg.csv", "100,1\n200,2\n201,2.01\n300,2.01\n301,2.02\n400,3\n500,4\n")
    write_file("riley.csv", "100,1\n200,2\n201,2.010001\n300,2.010001\n301,2.02\n400,3\n500,4\n")
    expect run_command("route.txt mg.csv riley.csv") == CommandResult { stdout: expected }
  })
}

test "a wait takes 5 seconds" with scenarios {
  expected = """
    4 km, 4 marks, 2 stages

    Place  Car    Total  Early  Late  Gaps
        1  mg         0      0     0     0
        2  riley     12      0    12     0

    mg
      Too few marks were timed to tell an odometer error from mistakes.
      Most early: 0.5 s at km 3.
      Stage 1 from km 0 at 0 s: 0 points.
      Stage 2 from km 2 at 206 to 206.5 s: 0 points.

    riley
      Too few marks were timed to tell an odometer error from mistakes.
      Most late: 6 s at km 3.
      Stage 1 from km 0 at 0 s: 0 points.
      Stage 2 from km 2 at 200 to 200.2 s: 12 points.

    """

  with_empty_disk(() => {
    write_file("route.txt", "{four_km}restart at 2\novershoot 0.01\n")
    write_file("mg.csv", "100,1\n200,2\n201,2.005\n206,2.005\n206.5,2.011\n306,3\n406,4\n")
    write_file(
      "riley.csv",
      "100,1\n200,2\n200.2,2.002\n204.2,2.002\n204.5,2.005\n205.1,2.011\n306,3\n406,4\n",
    )
    expect run_command("route.txt mg.csv riley.csv") == CommandResult { stdout: expected }
  })
}

test "the last wait counts, and a log that ends in one doesn't start the stage" with scenarios {
  expected = """
    4 km, 4 marks, 2 stages

    Place  Car    Total  Early  Late  Gaps
        1  mg         4      4     0     0
        2  riley    120      0     0   120

    mg
      Too few marks were timed to tell an odometer error from mistakes.
      Most early: 2 s at km 3.
      Stage 1 from km 0 at 0 s: 0 points.
      Stage 2 from km 2 at 360 s: 4 points.

    riley
      Too few marks were timed to tell an odometer error from mistakes.
      Gaps in the log: 2 marks, charged for the worst that could have happened there.
      Stage 1 from km 0 at 0 s: 0 points.
      Stage 2 from km 2, not started: 120 points.

    """

  with_empty_disk(() => {
    write_file("route.txt", "{two_stages}overshoot 0.025\n")
    write_file(
      "mg.csv",
      "100,1\n200,2\n230,2\n231,2.004\n260,2.004\n290,2.004\n"
        + "291,2.01\n292,2.02\n330,2.02\n360,2.02\n361,2.03\n458,3\n560,4\n",
    )
    write_file("riley.csv", "100,1\n200,2\n201,2.003\n300,2.003\n")
    expect run_command("route.txt mg.csv riley.csv") == CommandResult { stdout: expected }
  })
}

test "marks and delays keep their stages, so a mark before the wait is passed early"
    with scenarios {
  expected = """
    4 km, 4 marks, 3 stages

    Place  Car  Total  Early  Late  Gaps
        1  mg      67     60     7     0

    mg
      Too few marks were timed to tell an odometer error from mistakes.
      Most early: 61 s at km 2.
      Most late: 7 s at km 4.
      Approved delays: 30 s credited.
      Stage 1 from km 0 at 0 s: 0 points.
      Stage 2 from km 1.995 at 260 to 260.5 s: 60 points.
      Stage 3 from km 3 at 420 s: 7 points.

    """

  with_empty_disk(() => {
    write_file("route.txt", "{four_km}restart at 1.995\nrestart at 3 every 60\novershoot 0.01\n")
    write_file(
      "mg.csv",
      "100,1\n199.5,1.995\n200,2\n201,2.003\n260,2.003\n"
        + "260.5,2.008\n390.5,3\n391,3.002\n420,3.002\n421,3.012\n527,4\n",
    )
    write_file("delays.csv", "{delays_header}T1,mg,2.5,30,approved\n")
    expect run_command("route.txt mg.csv --delays delays.csv") == CommandResult { stdout: expected }
  })
}

// The car leaves the restart at km 2 on time, and is held for a minute five meters on.
const held_past_line = "100,1\n200,2\n300,2\n301,2.005\n361,2.005\n362,2.015\n460,3\n560,4\n"

test "an approved delay in an overshoot is refused by its line, whatever the log shows"
    with scenarios {
  (log, delays, line) = each(
    (held_past_line, "T1,mg,2.005,60,approved\n", 2),
    (
      "100,1\n",
      "T1,mg,2,5,approved\nT2,mg,2.005,5,rejected\nT3,mg,2.01,5,approved\nT4,mg,2.000001,5,approved\n",
      4,
    ),
  )

  problem = "an approved delay can't be in the overshoot of the restart at km 2: reject it if "
    + "the car's start already allows for it, or else file it beyond the overshoot"
  with_empty_disk(() => {
    write_file("route.txt", "{two_stages}overshoot 0.01\n")
    write_file("mg.csv", log)
    write_file("delays.csv", delays_header + delays)
    expect run_command("route.txt mg.csv --delays delays.csv")
      == CommandResult { exit_code: 1, stderr: "rally: delays.csv:{line}: {problem}\n" }
  })
}

test "a delay may be rejected in an overshoot, or approved on either side of it" with scenarios {
  expected = """
    4 km, 4 marks, 2 stages

    Place  Car    Total  Early  Late  Gaps
        1  mg         0      0     0     0
        2  riley      3      0     3     0

    mg
      Too few marks were timed to tell an odometer error from mistakes.
      Stage 1 from km 0 at 0 s: 0 points.
      Stage 2 from km 2 at 360 s: 0 points.

    riley
      Too few marks were timed to tell an odometer error from mistakes.
      Most late: 3 s at km 4.
      Approved delays: 80 s credited.
      Stage 1 from km 0 at 0 s: 0 points.
      Stage 2 from km 2 at 300 s: 3 points.

    """

  delays = "T1,mg,2.005,60,rejected\nT2,riley,2,20,approved\nT3,riley,2.010001,60,approved\n"
  with_empty_disk(() => {
    write_file("route.txt", "{two_stages}overshoot 0.01\n")
    write_file("mg.csv", held_past_line)
    write_file(
      "riley.csv",
      "100,1\n220,2\n300,2\n301,2.010001\n361,2.010001\n362,2.02\n460,3\n563,4\n",
    )
    write_file("delays.csv", delays_header + delays)
    expect run_command("route.txt mg.csv riley.csv --delays delays.csv")
      == CommandResult { stdout: expected }
  })
}

test "with an overshoot of 0, a car starts from the line" with scenarios {
  expected = """
    4 km, 4 marks, 2 stages

    Place  Car  Total  Early  Late  Gaps
        1  mg     120      0   120     0

    mg
      Too few marks were timed to tell an odometer error from mistakes.
      Most late: 123 s at km 4.
      Stage 1 from km 0 at 0 s: 0 points.
      Stage 2 from km 2 at 180 s: 120 points.

    """

  with_empty_disk(() => {
    write_file("route.txt", "{two_stages}overshoot 0\n")
    write_file("mg.csv", "100,1\n200,2\n201,2.003\n300,2.003\n301,2.013\n400,3\n503,4\n")
    expect run_command("route.txt mg.csv") == CommandResult { stdout: expected }
  })
}

test "an overshoot that's too long is refused by its line" with scenarios {
  (lines, problem) = each(
    ("restart at 2\novershoot 0.101\n", "6: the overshoot must be from 0 to 0.1 km"),
    (
      "overshoot 0.05\nrestart at 2.05\nrestart at 2\n",
      "5: the overshoot reaches from the restart at km 2 to the next one",
    ),
  )

  with_empty_disk(() => {
    write_file("route.txt", four_km + lines)
    write_file("mg.csv", "100,1\n")
    expect run_command("route.txt mg.csv")
      == CommandResult { exit_code: 1, stderr: "rally: route.txt:{problem}\n" }
  })
}

test "any rally's standings and notes match a slow model" (seed: u64) with scenarios {
  filed = Rally.of_seed(seed)
  rally = filed.with_refused_delays_rejected()
  with_empty_disk(() => {
    write_file("route.txt", rally.route_text())
    for car in rally.cars { write_file("{car.name}.log", car.log_text()) }
    logs = rally.cars.map(car => "{car.name}.log").join(" ")
    if filed.refused_line() is some(line) {
      write_file("delays", filed.delays_text())
      refused = run_command("route.txt {logs} --delays delays")
      expect refused.exit_code == 1 and refused.stdout == ""
      expect refused.stderr.starts_with("rally: delays:{line}: an approved delay can't be in")
    }

    write_file("delays", rally.delays_text())
    result = run_command("route.txt {logs} --delays delays")
    expect result.exit_code == 0 and result.stderr == ""
    expect without_advice(result.stdout) == rally.report()
  })
}

// A log with a reading at each of 12 km, which is `late(km)` seconds behind 36 km/h.
fn log_text(late: fn(Int) -> Int) -> Text {
  List.filled_by(12, i => "{(i + 1) * 100 + late(i + 1)},{i + 1}\n").join("")
}

test "each crew is told what its errors resemble" with scenarios {
  with_empty_disk(() => {
    write_file("long.txt", "speed 36 to 12\nmarks every 1\nearly 1 cap 99\nlate 1 cap 99")
    write_file("a.csv", log_text(_ => 0))
    write_file("b.csv", log_text(km => -2 * km))
    write_file("c.csv", log_text(km => if km is 3 | 8 | 9 { 20 } else { 0 }))
    write_file("d.csv", log_text(km => 3 * km + if km == 5 { 40 } else { 0 }))
    write_file("e.csv", log_text(km => if km % 2 == 0 { 9 } else { -9 }))
    stdout = run_command("long.txt a.csv b.csv c.csv d.csv e.csv").stdout
    expect stdout.contains("\na\n  Close to the schedule at every timed mark.\n")
    expect stdout.contains("\nb\n  Looks like a miscalibrated odometer, reading about 2.00% low.\n")
    expect stdout.contains(
      "\nc\n  Looks like isolated mistakes: off schedule at km 3, km 8 to 9.\n"
    )
    expect stdout.contains("3.00% high.\n  Also isolated mistakes: off schedule at km 5.\n")
    expect stdout.contains("\ne\n  Looks like an uneven pace")
  })
}

test "stopping on the finish isn't a mistake, though getting there late is" with scenarios {
  expected = """
    12 km, 12 marks

    Place  Car  Total  Early  Late  Gaps
        1  mg      40      0    40     0
        2  odo    264    264     0     0

    mg
      Looks like isolated mistakes: off schedule at km 12.
      Most late: 40 s at km 12.

    odo
      Looks like a miscalibrated odometer, reading about 2.00% low.
      Most early: 22 s at km 11.

    """

  with_empty_disk(() => {
    write_file("route.txt", twelve_km)
    write_file("odo.csv", log_text(km => -2 * km) + "1300,12\n")
    write_file("mg.csv", log_text(km => if km == 12 { 40 } else { 0 }) + "1300,12\n")
    write_file("delays.csv", delays_header)
    expect run_command("route.txt odo.csv mg.csv --delays delays.csv")
      == CommandResult { stdout: expected }
  })
}

test "a plain odometer error is named, though the crew wobbles by 2 s" with scenarios {
  lines = List.filled_by(2501, t => {
    km = (F64(t) + 2.0 * (F64(t) / 48.0).sin()) / 60.0 / 0.97
    "{t},{km.to_fixed(4)}\n"
  })

  with_empty_disk(() => {
    write_file("route.txt", "speed 60 to 40\nmarks every 0.1\n{usual_tariffs}")
    write_file("mg.csv", lines.join(""))
    stdout = run_command("route.txt mg.csv").stdout
    note = stdout.lines()
    percent = note[6].trim_prefix("  Looks like a miscalibrated odometer, reading about ")
      .trim_suffix("% low.")
    expect percent.to_float() is some(low) and 2.8 <= low <= 3.2
    expect note[7].starts_with("  Most early")
  })
}

const cut_off = "the last line may be cut off: end it with a line break if it's whole, or delete it"

// The car passes the finish at 380 to 400 s, so it may have been 20 s early.
test "a log that's cut off in its last line is refused" with scenarios {
  with_empty_disk(() => {
    write_file("route.txt", zoned_route)
    write_file("ac.csv", "100,1\n300,3\n380,3.9\n400,4.05\n")
    expect without_advice(run_command("route.txt ac.csv").stdout)[3] == "1 ac 40 0 0 40"
    write_file("ac.csv", "100,1\n300,3\n380,3.9\n400,4.0")
    expect run_command("route.txt ac.csv")
      == CommandResult { exit_code: 1, stderr: "rally: ac.csv:4: {cut_off}\n" }
  })
}

test "one bad file stops the standings" with scenarios {
  with_empty_disk(() => {
    write_file("route.txt", zoned_route)
    write_file("alvis.csv", punctual_log)
    write_file("mg.csv", retired_log)
    write_file("bad.csv", "1,2\n2,1\n")
    expect run_command("route.txt alvis.csv bad.csv")
      == CommandResult { exit_code: 1, stderr: "rally: bad.csv:2: the distance goes backward\n" }
    expect run_command("route.txt mg.csv old/mg.log")
      == CommandResult { exit_code: 1, stderr: "rally: old/mg.log: car mg already has a log\n" }
    expect run_command("route.txt alvis.csv x.csv")
      == CommandResult { exit_code: 2, stderr: "rally: \"x.csv\": no such file or folder\n" }
    expect run_command("route.txt").exit_code == 2
  })
}

type LogKind = good | unended | twice_wrong | missing

// Writes a log of this kind, and returns what a run must say of it.
fn write_log(name: Str, kind: LogKind) -> Text {
  match kind {
    :good => {
      write_file(name, "100,1\n200,2\n300,3\n400,4\n")
      ""
    }
    :unended => {
      write_file(name, "100,1\n200,2\n300,3\n400,4")
      "rally: {name}:4: {cut_off}\n"
    }
    :twice_wrong => {
      write_file(name, "100,1\n150,1.5\n151,1.499\n200,2\noops\n400,4\n")
      "rally: {name}:3: the distance goes backward\n"
    }
    :missing => "rally: \"{name}\": no such file or folder\n"
  }
}

test "every bad log is named, in the order of the command line, and no good one" with scenarios {
  names = ["c.csv", "a.csv", "b.csv"]
  kinds = [each(LogKind.all), each(LogKind.all), each(LogKind.all)]
  with_empty_disk(() => {
    write_file("route.txt", zoned_route)
    stderr = List.filled_by(3, i => write_log(names[i], kinds[i])).join("")
    result = run_command("route.txt {names.join(" ")}")
    if kinds.all(kind => kind == :good) {
      expect result.exit_code == 0 and result.stderr == ""
    } else {
      expect result == CommandResult { exit_code: if kinds.has(:missing) { 2 } else { 1 }, stderr }
    }
  })
}

test "a bad route, name or delay stops the run before the logs are read" with scenarios {
  (arguments, problem) = each(
    (
      "bad.csv",
      "bad.csv:1: expected speed, marks, neutral, restart, overshoot, early, late or grace",
    ),
    ("route.txt old/x.csv", "x.csv: car x already has a log"),
    ("route.txt --delays bad.csv", "bad.csv: the header has no 'ticket' column"),
  )

  with_empty_disk(() => {
    write_file("route.txt", zoned_route)
    write_file("bad.csv", "oops\n")
    expect run_command("{arguments} bad.csv x.csv")
      == CommandResult { exit_code: 1, stderr: "rally: {problem}\n" }
  })
}

// How a file is named after the route.
type Argument = log | delays | joined_delays

test "no file on the command line goes unread" (arguments: [Argument; 4], bad: u8) with scenarios {
  with_empty_disk(() => {
    write_file("route.txt", zoned_route)
    write_file("mg.csv", retired_log)
    var command = "route.txt mg.csv"
    for i, argument in arguments {
      good = if argument == :log { "" } else { delays_header }
      write_file("{i}.csv", if i == bad % arguments.size { "nonsense\n" } else { good })
      command.add(match argument {
        :log => " {i}.csv"
        :delays => " --delays {i}.csv"
        :joined_delays => " --delays={i}.csv"
      })
    }

    result = run_command(command)
    expect result.stdout == ""
    expect result.exit_code == if arguments.count(argument => argument != :log) > 1 { 2 } else { 1 }
  })
}

test "a bad route or list of delays is refused by its name" with scenarios {
  with_empty_disk(() => {
    write_file("route.txt", zoned_route)
    write_file("mg.csv", retired_log)
    write_file("latin.txt", [u8(0xe9)])
    expect run_command("latin.txt mg.csv")
      == CommandResult { exit_code: 1, stderr: "rally: latin.txt: the file isn't UTF-8 text\n" }
    write_file("delays.csv", "{delays_header}T1,riley,3.5,88,approved\n")
    expect run_command("route.txt mg.csv --delays delays.csv") == CommandResult {
      exit_code: 1,
      stderr: "rally: delays.csv:2: there's no log for the car 'riley'\n",
    }
  })
}

// The delay is at the finish, and makes the car due there at the latest time that there is.
test "the longest route is scored under the harshest rules" with scenarios {
  with_empty_disk(() => {
    tariffs = "early 1000 cap 1000000\nlate 1000 cap 1000000\ngrace 3600"
    write_file("far.txt", "speed 1000 to 100000\nmarks every 10000\n{tariffs}")
    write_file("delays.csv", "{delays_header}T1,ac,100000,640000,approved\n")
    write_file("ac.csv", List.filled_by(101, i => "1000000,{(1000 * i).zero_pad(6)}\n").join(""))
    result = run_command("far.txt ac.csv --delays delays.csv")
    expect result.exit_code == 0
    expect without_advice(result.stdout)[3] == "1 ac 9000000 0 9000000 0"
  })
}

// A log whose two halves are read in different pieces.
fn long_log(first: Str, second: Str) -> Text {
  "{first}{"150,1.5\n".repeat(piece_bytes / 8)}{second}"
}

test "a log that changes as it's read is scored as it was or as it is, and never as a mix"
    with scenarios {
  was = long_log("110,1\n", "300,3\n")
  now = each(
    long_log("100,1\n", "320,3\n"),
    was + "400,4\n",
    "100,1\n",
    long_log("100,1\n", "140,3\n"),
  )
  with_empty_disk(() => {
    write_file("route.txt", zoned_route)
    results = [was, now].map(log => {
      write_file("ac.csv", log)
      run_command("route.txt ac.csv")
    })

    // The change comes before each of the program's file operations in turn.
    var seen = List<Size>()
    loop {
      write_file("ac.csv", was)
      (result, change) = sim.pause_at_file_operation(
        seen.size + 1,
        1m,
        () => run_command("route.txt ac.csv"),
        _ => write_file("ac.csv", now),
      )

      seen.push(results.find(result) else panic("the result is that of neither log"))
      if change is none { break }
    }

    expect seen.first() == 1 and seen.last() == 0 and seen.reversed().is_sorted()
  })
}

test "a read or a write that fails is reported, and never gives wrong standings" with scenarios {
  with_empty_disk(() => {
    write_file("route.txt", zoned_route)
    write_file("alvis.csv", punctual_log)
    write_file("riley.csv", erratic_log)
    write_file("mg.csv", retired_log)
    write_file("delays.csv", "{delays_header}T1,riley,3.5,88,approved\n")
    command = "route.txt mg.csv riley.csv alvis.csv --delays delays.csv"
    sound = run_command(command)
    result = simulate(() => run_command(command))
    match result.exit_code {
      2 => expect result.stdout == "" and result.stderr.starts_with("rally: \"")
      3 => expect sound.stdout.starts_with(result.stdout)
        and result.stderr.starts_with("rally: output was lost")
      137 => expect sound.stdout.starts_with(result.stdout)  // The simulation killed it.
      else => expect result == sound
    }
  })
}

test "a car is named after its log" {
  expect car_name("logs.2027/07-riley.csv") == "07-riley"
  expect car_name("mg") == "mg"
  expect car_name("logs/.mg") == ".mg"
  expect car_name("a\nb.csv") == "a\u{fffd}b"
}
