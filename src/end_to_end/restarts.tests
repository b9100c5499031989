// How a restart gives a stage its own clock.
import server/scenarios { CommandResult, run_command, write_file }
import ../main { with_empty_disk }
import ./sample_files { two_stages, usual_tariffs }

test "lost time ends at a restart, and `every` rounds each start" with scenarios {
  expected = """
    4 km, 4 marks, 2 stages

    Place  Car    Total  Early  Late  Gaps
        1  riley     20     20     0     0
        2  mg        83      0    83     0
        3  alvis    120      0     0   120

    riley
      Too few marks were timed to tell an odometer error from mistakes.
      Most early: 10 s at km 3.
      Stage 1 from km 0 at 0 s: 0 points.
      Stage 2 from km 2 at 300 s: 20 points.

    mg
      Too few marks were timed to tell an odometer error from mistakes.
      Most late: 40 s at km 1.
      Stage 1 from km 0 at 0 s: 80 points.
      Stage 2 from km 2 at 300 s: 3 points.

    alvis
      Too few marks were timed to tell an odometer error from mistakes.
      Gaps in the log: 2 marks, charged for the worst that could have happened there.
      Stage 1 from km 0 at 0 s: 0 points.
      Stage 2 from km 2 at 240 to 300 s: 120 points.

    """

  with_empty_disk(() => {
    write_file("route.txt", two_stages)
    write_file("mg.csv", "140,1\n240,2\n300,2\n301,2.01\n400,3\n503,4\n")
    write_file("riley.csv", "100,1\n200,2\n270,2\n271,2.01\n390,3\n500,4\n")
    write_file("alvis.csv", "100,1\n200,2\n269,2\n270,2.01\n369,3\n469,4\n")
    expect run_command("route.txt mg.csv riley.csv alvis.csv") == CommandResult { stdout: expected }
  })
}

test "a mark is charged from the worse of the two starts" with scenarios {
  route = "speed 36 to 2\nspeed 72 to 4\nmarks every 1\n{usual_tariffs}restart at 1.5"
  expected = """
    4 km, 4 marks, 2 stages

    Place  Car  Total  Early  Late  Gaps
        1  mg      11      6     5     0

    mg
      Too few marks were timed to tell an odometer error from mistakes.
      Most early: 3.5 s at km 3.
      Most late: 4.5 s at km 4.
      Stage 1 from km 0 at 0 s: 1 point.
      Stage 2 from km 1.5 at 180.5 to 181.5 s: 10 points.

    """

  with_empty_disk(() => {
    write_file("route.txt", route)
    write_file("mg.csv", "101,1\n180.5,1.495\n181.5,1.505\n231,2\n278,3\n335,4\n")
    expect run_command("route.txt mg.csv") == CommandResult { stdout: expected }
  })
}

test "losing readings around a restart costs more" with scenarios {
  route = """
    speed 36 to 4
    marks every 1
    early 2 cap 300
    late 1 cap 60
    restart at 2
    """

  expected = """
    4 km, 4 marks, 2 stages

    Place  Car      Total  Early  Late  Gaps
        1  whole       28     28     0     0
        2  cut         50      0     0    50
        3  retired    600      0     0   600

    whole
      Too few marks were timed to tell an odometer error from mistakes.
      Most early: 7 s at km 3.
      Stage 1 from km 0 at 0 s: 0 points.
      Stage 2 from km 2 at 230 to 232 s: 28 points.

    cut
      Too few marks were timed to tell an odometer error from mistakes.
      Gaps in the log: 2 marks, charged for the worst that could have happened there.
      Stage 1 from km 0 at 0 s: 0 points.
      Stage 2 from km 2 at 200 to 232 s: 50 points.

    retired
      Too few marks were timed to tell an odometer error from mistakes.
      Gaps in the log: 2 marks, charged for the worst that could have happened there.
      Stage 1 from km 0 at 0 s: 0 points.
      Stage 2 from km 2, not started: 600 points.

    """

  with_empty_disk(() => {
    write_file("route.txt", route)
    write_file("whole.csv", "100,1\n200,2\n230,2\n232,2.02\n325,3\n425,4\n")
    write_file("cut.csv", "100,1\n200,2\n232,2.02\n325,3\n425,4\n")
    write_file("retired.csv", "100,1\n200,2\n")
    expect run_command("route.txt whole.csv cut.csv retired.csv")
      == CommandResult { stdout: expected }
  })
}

test "a stage may begin in a neutral zone, and have no marks" with scenarios {
  route = """
    restart at 2.6 every 30
    speed 36 to 5
    marks every 1
    early 2 cap 60
    late 1 cap 60
    grace 1
    neutral 1.5 to 3
    restart at 2.2
    """

  expected = """
    5 km, 5 marks (2 neutral), 3 stages

    Place  Car  Total  Early  Late  Gaps
        1  mg      12      4     8     0

    mg
      Too few marks were timed to tell an odometer error from mistakes.
      Most early: 3 s at km 5.
      Most late: 5 s at km 1.
      Stage 1 from km 0 at 0 s: 4 points.
      Stage 2 from km 2.2 at 420 to 421 s: 0 points.
      Stage 3 from km 2.6 at 510 s: 8 points.

    """

  with_empty_disk(() => {
    write_file("route.txt", route)
    write_file(
      "mg.csv",
      "105,1\n400,2\n420,2.2\n421,2.21\n508,2.6\n509,2.61\n600,3\n655,4\n747,5\n",
    )
    expect run_command("route.txt mg.csv") == CommandResult { stdout: expected }
  })
}
