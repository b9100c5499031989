// Which delays are credited, and which lists of them are refused.
import server/scenarios { CommandResult, run_command, write_file }
import ../main { with_empty_disk }
import ./sample_files {
  delays_header, erratic_log, four_km, punctual_log, retired_log, two_stages, zoned_route,
}

test "an approved delay is credited once" with scenarios {
  with_empty_disk(() => {
    write_file("route.txt", zoned_route)
    write_file("alvis.csv", punctual_log)
    write_file("riley.csv", erratic_log)
    line = "T1,riley,3.5,88,approved\n"
    write_file("delays.csv", "{delays_header}{line}{line}")
    stdout = run_command("route.txt riley.csv alvis.csv --delays delays.csv").stdout
    expect stdout.lines()[3..5]
      == ["    1  alvis      0      0     0     0", "    2  riley     13      6     7     0"]
    expect stdout.contains("  Approved delays: 88 s credited.\n")
  })
}

test "a delay's credit ends with its stage" with scenarios {
  delays = """
    A,mg,0.5,30,approved
    B,mg,2,20,approved
    C,mg,2.5,10,approved
    C,mg,2.5,10,approved
    """

  expected = """
    4 km, 4 marks, 2 stages

    Place  Car  Total  Early  Late  Gaps
        1  mg       0      0     0     0

    mg
      Too few marks were timed to tell an odometer error from mistakes.
      Approved delays: 60 s credited.
      Stage 1 from km 0 at 0 s: 0 points.
      Stage 2 from km 2 at 300 s: 0 points.

    """

  with_empty_disk(() => {
    write_file("route.txt", two_stages)
    write_file("mg.csv", "130,1\n250,2\n300,2\n301,2.01\n410,3\n510,4\n")
    write_file("delays.csv", delays_header + delays)
    expect run_command("route.txt mg.csv --delays delays.csv") == CommandResult { stdout: expected }
  })
}

test "a second approved ticket at one place is refused by its line" with scenarios {
  with_empty_disk(() => {
    write_file("route.txt", four_km)
    write_file("mg.csv", "100,1\n200,2\n300,3\n400,4\n")
    write_file("delays.csv", "{delays_header}T1,mg,1.5,30,approved\nT2,mg,1.5,30,approved\n")
    problem = "this car already has an approved delay at this place, on another ticket"
    expect run_command("route.txt mg.csv --delays delays.csv")
      == CommandResult { exit_code: 1, stderr: "rally: delays.csv:3: {problem}\n" }
  })
}

test "ditto marks are refused, so that the delay between them isn't lost" with scenarios {
  delays = """
    ticket,car,km,seconds,decision,reason
    T1,alvis,1.5,30,approved,level crossing
    T2,mg,1.5,30,approved,"
    T3,riley,1.5,30,approved,"

    """

  with_empty_disk(() => {
    write_file("route.txt", zoned_route)
    write_file("alvis.csv", punctual_log)
    write_file("riley.csv", erratic_log)
    write_file("mg.csv", retired_log)
    write_file("delays.csv", delays)
    problem = "a quote isn't closed on this line, and a cell can't run over a line break"
    expect run_command("route.txt alvis.csv mg.csv riley.csv --delays delays.csv")
      == CommandResult { exit_code: 1, stderr: "rally: delays.csv:3: {problem}\n" }
  })
}

test "a delays file of 0 bytes is refused, so that a failed export loses no credit" with scenarios {
  with_empty_disk(() => {
    write_file("route.txt", four_km)
    write_file("mg.csv", "100,1\n200,2\n360,3\n460,4\n")
    write_file("delays.csv", "")
    problem = "the file is empty: it needs its header, even if there are no delays"
    expect run_command("route.txt mg.csv --delays delays.csv")
      == CommandResult { exit_code: 1, stderr: "rally: delays.csv: {problem}\n" }
  })
}

test "a second list of delays is refused, so that the first isn't lost" with scenarios {
  with_empty_disk(() => {
    write_file("route.txt", zoned_route)
    write_file("riley.csv", erratic_log)
    write_file("marshals.csv", "{delays_header}T1,riley,3.5,88,approved\n")
    write_file("crews.csv", delays_header)
    result = run_command("route.txt riley.csv --delays marshals.csv --delays crews.csv")
    expect result.exit_code == 2 and result.stdout == ""
    expect result.stderr.contains("--delays was given twice")
  })
}

// The car leaves the restart at km 2 on time, and is held for a minute five meters on.
const held_past_line = "100,1\n200,2\n300,2\n301,2.005\n361,2.005\n362,2.015\n460,3\n560,4\n"

test "an approved delay in an overshoot is refused by its line, whatever the log shows"
    with scenarios {
  (log, delays, line) = each(
    (held_past_line, "T1,mg,2.005,60,approved\n", 2),
    (
      "100,1\n",
      "T1,mg,2,5,approved\nT2,mg,2.005,5,rejected\nT3,mg,2.01,5,approved\nT4,mg,2.000001,5,approved\n",
      4,
    ),
  )

  problem = "an approved delay can't be in the overshoot of the restart at km 2: reject it if "
    + "the car's start already allows for it, or else file it beyond the overshoot"
  with_empty_disk(() => {
    write_file("route.txt", "{two_stages}overshoot 0.01\n")
    write_file("mg.csv", log)
    write_file("delays.csv", delays_header + delays)
    expect run_command("route.txt mg.csv --delays delays.csv")
      == CommandResult { exit_code: 1, stderr: "rally: delays.csv:{line}: {problem}\n" }
  })
}

test "a delay may be rejected in an overshoot, or approved on either side of it" with scenarios {
  expected = """
    4 km, 4 marks, 2 stages

    Place  Car    Total  Early  Late  Gaps
        1  mg         0      0     0     0
        2  riley      3      0     3     0

    mg
      Too few marks were timed to tell an odometer error from mistakes.
      Stage 1 from km 0 at 0 s: 0 points.
      Stage 2 from km 2 at 360 s: 0 points.

    riley
      Too few marks were timed to tell an odometer error from mistakes.
      Most late: 3 s at km 4.
      Approved delays: 80 s credited.
      Stage 1 from km 0 at 0 s: 0 points.
      Stage 2 from km 2 at 300 s: 3 points.

    """

  delays = "T1,mg,2.005,60,rejected\nT2,riley,2,20,approved\nT3,riley,2.010001,60,approved\n"
  with_empty_disk(() => {
    write_file("route.txt", "{two_stages}overshoot 0.01\n")
    write_file("mg.csv", held_past_line)
    write_file(
      "riley.csv",
      "100,1\n220,2\n300,2\n301,2.010001\n361,2.010001\n362,2.02\n460,3\n563,4\n",
    )
    write_file("delays.csv", delays_header + delays)
    expect run_command("route.txt mg.csv riley.csv --delays delays.csv")
      == CommandResult { stdout: expected }
  })
}
