// The report as a whole.
import server/scenarios { CommandResult, run_command, write_file }
import ../main { with_empty_disk }
import ../rally_model { Rally, without_advice }
import ./sample_files {
  delays_header, erratic_log, four_km, punctual_log, retired_log, zoned_route,
}

test "prints the standings and a note to each crew" with scenarios {
  expected = """
    4 km, 4 marks (1 neutral)

    Place  Car    Total  Early  Late  Gaps
        1  alvis      0      0     0     0
        2  riley     51      6    45     0
        3  mg       100      0     0   100

    alvis
      Too few marks were timed to tell an odometer error from mistakes.

    riley
      Too few marks were timed to tell an odometer error from mistakes.
      Most early: 3 s at km 1.
      Most late: 90 s at km 4.

    mg
      Too few marks were timed to tell an odometer error from mistakes.
      Gaps in the log: 2 marks, charged for the worst that could have happened there.

    """

  with_empty_disk(() => {
    write_file("route.txt", zoned_route)
    write_file("alvis.csv", punctual_log)
    write_file("riley.csv", erratic_log)
    write_file("mg.csv", retired_log)
    expect run_command("route.txt mg.csv riley.csv alvis.csv") == CommandResult { stdout: expected }
  })
}

test "cars with equal totals share a place, in order of name" with scenarios {
  with_empty_disk(() => {
    write_file("route.txt", zoned_route)
    write_file("alvis.csv", punctual_log)
    write_file("riley.csv", erratic_log)
    write_file("ac.csv", "100,1\n300,3\n400,4\n")
    expect run_command("route.txt riley.csv alvis.csv ac.csv").stdout.lines()[3..6] == [
      "    1  ac         0      0     0     0",
      "    1  alvis      0      0     0     0",
      "    3  riley     51      6    45     0",
    ]
  })
}

test "files from Windows are read, and a car with an empty log is placed" with scenarios {
  expected = """
    4 km, 4 marks

    Place  Car     Total  Early  Late  Gaps
        1  mg          2      0     2     0
        2  absent    240      0     0   240

    mg
      Too few marks were timed to tell an odometer error from mistakes.
      Most late: 2 s at km 4.
      Approved delays: 30 s credited.

    absent
      Too few marks were timed to tell an odometer error from mistakes.
      Gaps in the log: 4 marks, charged for the worst that could have happened there.

    """

  with_empty_disk(() => {
    write_file("route.txt", "\u{feff}# Out to the mill\n{four_km}".replace("\n", "\r\n"))
    write_file("mg.csv", "\u{feff}Seconds, km\r\n100,1\r\n\r\n 230 , 2\r\n330,3\r\n432,4\r\n")
    write_file("absent.csv", "")
    write_file(
      "delays.csv",
      "\u{feff}Car,Decision,Ticket,Seconds,KM\r\nmg,Approved,T1,30,1.5\r\nmg,approved,t1,30.0,1.50\r\n",
    )
    expect run_command("route.txt mg.csv absent.csv --delays delays.csv")
      == CommandResult { stdout: expected }
  })
}

test "any rally's standings and notes match a slow model" (seed: u64) with scenarios {
  filed = Rally.of_seed(seed)
  rally = filed.with_refused_delays_rejected()
  with_empty_disk(() => {
    write_file("route.txt", rally.route_text())
    for car in rally.cars { write_file("{car.name}.log", car.log_text()) }
    logs = rally.cars.map(car => "{car.name}.log").join(" ")
    if filed.refused_line() is some(line) {
      write_file("delays", filed.delays_text())
      refused = run_command("route.txt {logs} --delays delays")
      expect refused.exit_code == 1 and refused.stdout == ""
      expect refused.stderr.starts_with("rally: delays:{line}: an approved delay can't be in")
    }

    write_file("delays", rally.delays_text())
    result = run_command("route.txt {logs} --delays delays")
    expect result.exit_code == 0 and result.stderr == ""
    expect without_advice(result.stdout) == rally.report()
  })
}

// The delay is at the finish, and makes the car due there at the latest time that there is.
test "the longest route is scored under the harshest rules" with scenarios {
  with_empty_disk(() => {
    tariffs = "early 1000 cap 1000000\nlate 1000 cap 1000000\ngrace 3600"
    write_file("far.txt", "speed 1000 to 100000\nmarks every 10000\n{tariffs}")
    write_file("delays.csv", "{delays_header}T1,ac,100000,640000,approved\n")
    write_file("ac.csv", List.filled_by(101, i => "1000000,{(1000 * i).zero_pad(6)}\n").join(""))
    result = run_command("far.txt ac.csv --delays delays.csv")
    expect result.exit_code == 0
    expect without_advice(result.stdout)[3] == "1 ac 9000000 0 9000000 0"
  })
}

test "a mark that's never reached costs the late cap, however late its stage starts"
    with scenarios {
  with_empty_disk(() => {
    tariffs = "early 0 cap 0\nlate 1 cap 1000000\ngrace 3600"
    write_file(
      "far.txt",
      "speed 36 to 10000\nmarks every 10000\nrestart at 1 every 3600\n{tariffs}",
    )
    write_file("ac.csv", "1000000,1\n1000000,2\n")
    expect run_command("far.txt ac.csv").stdout.lines().last()
      == "  Stage 2 from km 1 at 1000800 s: 1000000 points."
  })
}
