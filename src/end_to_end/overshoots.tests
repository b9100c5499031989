// When a car starts if it waits just past a restart's line.
import server/scenarios { CommandResult, run_command, write_file }
import ../main { with_empty_disk }
import ./sample_files { delays_header, four_km, two_stages }

test "a car that waits just past the line starts like one that waits on it" with scenarios {
  expected = """
    4 km, 4 marks, 2 stages

    Place  Car    Total  Early  Late  Gaps
        1  mg         3      0     3     0
        1  riley      3      0     3     0
        3  alvis     80      0    80     0

    mg
      Too few marks were timed to tell an odometer error from mistakes.
      Most late: 3 s at km 4.
      Stage 1 from km 0 at 0 s: 0 points.
      Stage 2 from km 2 at 300 s: 3 points.

    riley
      Too few marks were timed to tell an odometer error from mistakes.
      Most late: 3 s at km 4.
      Stage 1 from km 0 at 0 s: 0 points.
      Stage 2 from km 2 at 300 s: 3 points.

    alvis
      Too few marks were timed to tell an odometer error from mistakes.
      Most late: 40 s at km 1.
      Stage 1 from km 0 at 0 s: 80 points.
      Stage 2 from km 2 at 240 s: 0 points.

    """

  with_empty_disk(() => {
    write_file("route.txt", "{two_stages}overshoot 0.01\n")
    write_file("mg.csv", "100,1\n200,2\n201,2.003\n300,2.003\n301,2.013\n400,3\n503,4\n")
    write_file("riley.csv", "100,1\n200,2\n300,2\n301,2.011\n400,3\n503,4\n")
    write_file("alvis.csv", "140,1\n240,2\n241,2.01\n242,2.02\n340,3\n440,4\n")
    expect run_command("route.txt mg.csv riley.csv alvis.csv") == CommandResult { stdout: expected }
  })
}

test "an overshoot includes its last millimeter, and no more" with scenarios {
  expected = """
    4 km, 4 marks, 2 stages

    Place  Car    Total  Early  Late  Gaps
        1  mg         0      0     0     0
        2  riley    120      0   120     0

    mg
      Too few marks were timed to tell an odometer error from mistakes.
      Stage 1 from km 0 at 0 s: 0 points.
      Stage 2 from km 2 at 300 s: 0 points.

    riley
      Too few marks were timed to tell an odometer error from mistakes.
      Most late: 120 s at km 3.
      Stage 1 from km 0 at 0 s: 0 points.
      Stage 2 from km 2 at 180 s: 120 points.

    """

  with_empty_disk(() => {
    write_file("route.txt", "overshoot 0.01\n{two_stages}")
    write_file("mg.csv", "100,1\n200,2\n201,2.01\n300,2.01\n301,2.02\n400,3\n500,4\n")
    write_file("riley.csv", "100,1\n200,2\n201,2.010001\n300,2.010001\n301,2.02\n400,3\n500,4\n")
    expect run_command("route.txt mg.csv riley.csv") == CommandResult { stdout: expected }
  })
}

test "a wait takes 5 seconds" with scenarios {
  expected = """
    4 km, 4 marks, 2 stages

    Place  Car    Total  Early  Late  Gaps
        1  mg         0      0     0     0
        2  riley     12      0    12     0

    mg
      Too few marks were timed to tell an odometer error from mistakes.
      Most early: 0.5 s at km 3.
      Stage 1 from km 0 at 0 s: 0 points.
      Stage 2 from km 2 at 206 to 206.5 s: 0 points.

    riley
      Too few marks were timed to tell an odometer error from mistakes.
      Most late: 6 s at km 3.
      Stage 1 from km 0 at 0 s: 0 points.
      Stage 2 from km 2 at 200 to 200.2 s: 12 points.

    """

  with_empty_disk(() => {
    write_file("route.txt", "{four_km}restart at 2\novershoot 0.01\n")
    write_file("mg.csv", "100,1\n200,2\n201,2.005\n206,2.005\n206.5,2.011\n306,3\n406,4\n")
    write_file(
      "riley.csv",
      "100,1\n200,2\n200.2,2.002\n204.2,2.002\n204.5,2.005\n205.1,2.011\n306,3\n406,4\n",
    )
    expect run_command("route.txt mg.csv riley.csv") == CommandResult { stdout: expected }
  })
}

test "the last wait counts, and a log that ends in one doesn't start the stage" with scenarios {
  expected = """
    4 km, 4 marks, 2 stages

    Place  Car    Total  Early  Late  Gaps
        1  mg         4      4     0     0
        2  riley    120      0     0   120

    mg
      Too few marks were timed to tell an odometer error from mistakes.
      Most early: 2 s at km 3.
      Stage 1 from km 0 at 0 s: 0 points.
      Stage 2 from km 2 at 360 s: 4 points.

    riley
      Too few marks were timed to tell an odometer error from mistakes.
      Gaps in the log: 2 marks, charged for the worst that could have happened there.
      Stage 1 from km 0 at 0 s: 0 points.
      Stage 2 from km 2, not started: 120 points.

    """

  with_empty_disk(() => {
    write_file("route.txt", "{two_stages}overshoot 0.025\n")
    write_file(
      "mg.csv",
      "100,1\n200,2\n230,2\n231,2.004\n260,2.004\n290,2.004\n"
        + "291,2.01\n292,2.02\n330,2.02\n360,2.02\n361,2.03\n458,3\n560,4\n",
    )
    write_file("riley.csv", "100,1\n200,2\n201,2.003\n300,2.003\n")
    expect run_command("route.txt mg.csv riley.csv") == CommandResult { stdout: expected }
  })
}

test "marks and delays keep their stages, so a mark before the wait is passed early"
    with scenarios {
  expected = """
    4 km, 4 marks, 3 stages

    Place  Car  Total  Early  Late  Gaps
        1  mg      67     60     7     0

    mg
      Too few marks were timed to tell an odometer error from mistakes.
      Most early: 61 s at km 2.
      Most late: 7 s at km 4.
      Approved delays: 30 s credited.
      Stage 1 from km 0 at 0 s: 0 points.
      Stage 2 from km 1.995 at 260 to 260.5 s: 60 points.
      Stage 3 from km 3 at 420 s: 7 points.

    """

  with_empty_disk(() => {
    write_file("route.txt", "{four_km}restart at 1.995\nrestart at 3 every 60\novershoot 0.01\n")
    write_file(
      "mg.csv",
      "100,1\n199.5,1.995\n200,2\n201,2.003\n260,2.003\n"
        + "260.5,2.008\n390.5,3\n391,3.002\n420,3.002\n421,3.012\n527,4\n",
    )
    write_file("delays.csv", "{delays_header}T1,mg,2.5,30,approved\n")
    expect run_command("route.txt mg.csv --delays delays.csv") == CommandResult { stdout: expected }
  })
}

test "with an overshoot of 0, a car starts from the line" with scenarios {
  expected = """
    4 km, 4 marks, 2 stages

    Place  Car  Total  Early  Late  Gaps
        1  mg     120      0   120     0

    mg
      Too few marks were timed to tell an odometer error from mistakes.
      Most late: 123 s at km 4.
      Stage 1 from km 0 at 0 s: 0 points.
      Stage 2 from km 2 at 180 s: 120 points.

    """

  with_empty_disk(() => {
    write_file("route.txt", "{two_stages}overshoot 0\n")
    write_file("mg.csv", "100,1\n200,2\n201,2.003\n300,2.003\n301,2.013\n400,3\n503,4\n")
    expect run_command("route.txt mg.csv") == CommandResult { stdout: expected }
  })
}
