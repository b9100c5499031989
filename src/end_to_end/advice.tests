// What each crew is told that its errors resemble.
import server/scenarios { CommandResult, run_command, write_file }
import ../main { with_empty_disk }
import ./sample_files { delays_header, six_km, twelve_km, usual_tariffs }

// A log with a reading at each km up to `finish`, which is `late(km)` seconds behind 36 km/h.
fn log_text(finish: Size, late: fn(Int) -> Int) -> Text {
  List.filled_by(finish, i => "{(i + 1) * 100 + late(i + 1)},{i + 1}\n").join("")
}

test "each crew is told what its errors resemble" with scenarios {
  with_empty_disk(() => {
    write_file("long.txt", "speed 36 to 12\nmarks every 1\nearly 1 cap 99\nlate 1 cap 99")
    write_file("a.csv", log_text(12, _ => 0))
    write_file("b.csv", log_text(12, km => -2 * km))
    write_file("c.csv", log_text(12, km => if km is 3 | 8 | 9 { 20 } else { 0 }))
    write_file("d.csv", log_text(12, km => 3 * km + if km == 5 { 40 } else { 0 }))
    write_file("e.csv", log_text(12, km => if km % 2 == 0 { 9 } else { -9 }))
    stdout = run_command("long.txt a.csv b.csv c.csv d.csv e.csv").stdout
    expect stdout.contains("\na\n  Close to the schedule at every timed mark.\n")
    expect stdout.contains("\nb\n  Looks like a miscalibrated odometer, reading about 2.00% low.\n")
    expect stdout.contains(
      "\nc\n  Looks like isolated mistakes: off schedule at km 3, km 8 to 9.\n"
    )
    expect stdout.contains("3.00% high.\n  Also isolated mistakes: off schedule at km 5.\n")
    expect stdout.contains("\ne\n  Looks like an uneven pace")
  })
}

test "all advice needs six timed marks" with scenarios {
  expected = """
    6 km, 6 marks

    Place  Car     Total  Early  Late  Gaps
        1  wobbly     48      0    48     0
        2  six       105      0   105     0
        3  five      150      0    90    60

    wobbly
      Looks like a miscalibrated odometer, reading about 2.40% high.
      Most late: 11.4 s at km 6.

    six
      Looks like a miscalibrated odometer, reading about 5.00% high.
      Most late: 30 s at km 6.

    five
      Too few marks were timed to tell an odometer error from mistakes.
      Most late: 30 s at km 6.
      Gaps in the log: 1 mark, charged for the worst that could have happened there.

    """

  with_empty_disk(() => {
    write_file("route.txt", six_km)
    write_file("six.csv", "105,1\n210,2\n315,3\n420,4\n525,5\n630,6\n")
    write_file("five.csv", "105,1\n210,2\n420,4\n525,5\n630,6\n")
    write_file("wobbly.csv", "105.4,1\n207.8,2\n310.2,3\n406.6,4\n509,5\n611.4,6\n")
    expect run_command("route.txt six.csv five.csv wobbly.csv")
      == CommandResult { stdout: expected }
  })
}

test "advice overlooks 3 s beyond the grace, and not a millisecond more" with scenarios {
  expected = """
    6 km, 6 marks

    Place  Car    Total  Early  Late  Gaps
        1  riley      3      0     3     0
        2  mg         9      6     3     0

    riley
      Looks like isolated mistakes: off schedule at km 3.
      Most late: 5.001 s at km 3.

    mg
      Close to the schedule at every timed mark.
      Most early: 5 s at km 5.
      Most late: 5 s at km 3.

    """

  with_empty_disk(() => {
    write_file("route.txt", "{six_km}grace 2\n")
    write_file("mg.csv", "100,1\n200,2\n305,3\n400,4\n495,5\n600,6\n")
    write_file("riley.csv", "100,1\n200,2\n305.001,3\n400,4\n500,5\n600,6\n")
    expect run_command("route.txt mg.csv riley.csv") == CommandResult { stdout: expected }
  })
}

test "on a longer route, many mistakes or one that's slowly made up aren't the odometer"
    with scenarios {
  expected = """
    24 km, 24 marks

    Place  Car      Total  Early  Late  Gaps
        1  mg         120      0   120     0
        2  riley      324    216   108     0
        3  bentley    630      0   630     0
        4  alvis      910      0   910     0

    mg
      Looks like isolated mistakes: off schedule at km 2, km 6, km 10, km 14 and 2 more.
      Most late: 20 s at km 2.

    riley
      Looks like an uneven pace, not an odometer error or isolated mistakes.
      Most early: 9 s at km 3.
      Most late: 9 s at km 1.

    bentley
      Looks like isolated mistakes: off schedule at km 4 to 19.
      Most late: 80 s at km 4.

    alvis
      Looks like a miscalibrated odometer, reading about 3.00% high.
      Also isolated mistakes: off schedule at km 5.
      Most late: 72 s at km 24.

    """

  with_empty_disk(() => {
    write_file("route.txt", "speed 36 to 24\nmarks every 1\n{usual_tariffs}")
    write_file("alvis.csv", log_text(24, km => 3 * km + if km == 5 { 40 } else { 0 }))
    write_file("mg.csv", log_text(24, km => if km % 4 == 2 { 20 } else { 0 }))
    write_file("riley.csv", log_text(24, km => if km % 4 is 1 | 2 { 9 } else { -9 }))
    write_file("bentley.csv", log_text(24, km => if 4 <= km <= 20 { 100 - 5 * km } else { 0 }))
    expect run_command("route.txt alvis.csv mg.csv riley.csv bentley.csv")
      == CommandResult { stdout: expected }
  })
}

test "an odometer is named whether a crew changes speed by it or by landmarks" with scenarios {
  expected = """
    12 km, 12 marks

    Place  Car        Total  Early  Late  Gaps
        1  odometer     231      0   231     0
        2  landmarks    336      0   336     0

    odometer
      Looks like a miscalibrated odometer, reading about 5.00% high.
      Most late: 30 s at km 12.

    landmarks
      Looks like a miscalibrated odometer, reading about 5.00% high.
      Most late: 45 s at km 12.

    """

  with_empty_disk(() => {
    write_file("route.txt", "speed 36 to 6\nspeed 72 to 12\nmarks every 1\n{usual_tariffs}")
    write_file(
      "landmarks.csv",
      "105.0,1\n210.0,2\n315.0,3\n420.0,4\n525.0,5\n630.0,6\n"
        + "682.5,7\n735.0,8\n787.5,9\n840.0,10\n892.5,11\n945.0,12\n",
    )
    write_file(
      "odometer.csv",
      "105.0,1\n210.0,2\n315.0,3\n420.0,4\n525.0,5\n615.0,6\n"
        + "667.5,7\n720.0,8\n772.5,9\n825.0,10\n877.5,11\n930.0,12\n",
    )
    expect run_command("route.txt landmarks.csv odometer.csv") == CommandResult { stdout: expected }
  })
}

test "a plain odometer error is named, though the crew wobbles by 2 s" with scenarios {
  lines = List.filled_by(2501, t => {
    km = (F64(t) + 2.0 * (F64(t) / 48.0).sin()) / 60.0 / 0.97
    "{t},{km.to_fixed(4)}\n"
  })

  with_empty_disk(() => {
    write_file("route.txt", "speed 60 to 40\nmarks every 0.1\n{usual_tariffs}")
    write_file("mg.csv", lines.join(""))
    stdout = run_command("route.txt mg.csv").stdout
    note = stdout.lines()
    percent = note[6].trim_prefix("  Looks like a miscalibrated odometer, reading about ")
      .trim_suffix("% low.")
    expect percent.to_float() is some(low) and 2.8 <= low <= 3.2
    expect note[7].starts_with("  Most early")
  })
}

test "a bad odometer is named though its drift begins again at a restart" with scenarios {
  expected = """
    12 km, 12 marks, 2 stages

    Place  Car  Total  Early  Late  Gaps
        1  odo     84      0    84     0

    odo
      Looks like a miscalibrated odometer, reading about 2.00% high.
      Most late: 12 s at km 6.
      Stage 1 from km 0 at 0 s: 42 points.
      Stage 2 from km 6 at 720 s: 42 points.

    """

  with_empty_disk(() => {
    write_file("route.txt", "{twelve_km}restart at 6 every 60")
    write_file(
      "odo.csv",
      "102,1\n204,2\n306,3\n408,4\n510,5\n612,6\n"
        + "720,6\n721,6.01\n822,7\n924,8\n1026,9\n1128,10\n1230,11\n1332,12\n",
    )
    expect run_command("route.txt odo.csv") == CommandResult { stdout: expected }
  })
}

test "a stretch that's off schedule ends at a restart" with scenarios {
  expected = """
    12 km, 12 marks, 2 stages

    Place  Car  Total  Early  Late  Gaps
        1  mg     100      0   100     0

    mg
      Looks like isolated mistakes: off schedule at km 5 to 6, km 7.
      Most late: 40 s at km 5.
      Stage 1 from km 0 at 0 s: 80 points.
      Stage 2 from km 6 at 720 s: 20 points.

    """

  with_empty_disk(() => {
    write_file("route.txt", "{twelve_km}restart at 6 every 60")
    write_file(
      "mg.csv",
      "100,1\n200,2\n300,3\n400,4\n540,5\n640,6\n"
        + "720,6\n721,6.01\n840,7\n920,8\n1020,9\n1120,10\n1220,11\n1320,12\n",
    )
    expect run_command("route.txt mg.csv") == CommandResult { stdout: expected }
  })
}

// The car gets to the restart 12 s early, and waits on its mark for some of that or for longer.
test "a low odometer's wait at a restart isn't a mistake, and doesn't skew its percentage"
    with scenarios {
  start = each(588, 595, 720)
  first = List.filled_by(6, i => "{98 * (i + 1)},{i + 1}\n").join("")
  second = List.filled_by(6, i => "{start + 98 * (i + 1)},{i + 7}\n").join("")
  with_empty_disk(() => {
    write_file("route.txt", "{twelve_km}restart at 6")
    write_file("odo.csv", "{first}{start},6\n{start},6.001\n{second}")
    expect run_command("route.txt odo.csv").stdout.lines()[6..8] == [
      "  Looks like a miscalibrated odometer, reading about 2.00% low.",
      "  Most early: 12 s at km {if start == 588 { 6 } else { 12 }}.",
    ]
  })
}

test "stopping on the finish isn't a mistake, though getting there late is" with scenarios {
  expected = """
    12 km, 12 marks

    Place  Car  Total  Early  Late  Gaps
        1  mg      40      0    40     0
        2  odo    264    264     0     0

    mg
      Looks like isolated mistakes: off schedule at km 12.
      Most late: 40 s at km 12.

    odo
      Looks like a miscalibrated odometer, reading about 2.00% low.
      Most early: 22 s at km 11.

    """

  with_empty_disk(() => {
    write_file("route.txt", twelve_km)
    write_file("odo.csv", log_text(12, km => -2 * km) + "1300,12\n")
    write_file("mg.csv", log_text(12, km => if km == 12 { 40 } else { 0 }) + "1300,12\n")
    write_file("delays.csv", delays_header)
    expect run_command("route.txt odo.csv mg.csv --delays delays.csv")
      == CommandResult { stdout: expected }
  })
}

test "a low odometer doesn't excuse slowing for the finish and driving through it" with scenarios {
  expected = """
    12 km, 12 marks, 2 stages

    Place  Car    Total  Early  Late  Gaps
        1  slows    120    120     0     0
        2  waits    144    144     0     0

    slows
      Looks like a miscalibrated odometer, reading about 1.97% low.
      Also isolated mistakes: off schedule at km 12.
      Most early: 10 s at km 5.
      Stage 1 from km 0 at 0 s: 60 points.
      Stage 2 from km 6 at 720 s: 60 points.

    waits
      Looks like a miscalibrated odometer, reading about 2.00% low.
      Most early: 12 s at km 12.
      Stage 1 from km 0 at 0 s: 60 points.
      Stage 2 from km 6 at 720 s: 84 points.

    """

  to_km_11 = "98,1\n196,2\n294,3\n392,4\n490,5\n588,6\n"
    + "720,6\n721,6.01\n818,7\n916,8\n1014,9\n1112,10\n1210,11\n"
  with_empty_disk(() => {
    write_file("route.txt", "{twelve_km}restart at 6 every 60\n")
    write_file("waits.csv", "{to_km_11}1308,12\n")
    write_file("slows.csv", "{to_km_11}1320,12\n")
    expect run_command("route.txt waits.csv slows.csv") == CommandResult { stdout: expected }
  })
}
