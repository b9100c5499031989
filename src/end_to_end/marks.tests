// Where the marks are, near the finish and on a route in miles.
import server/scenarios { CommandResult, run_command, write_file }
import ../main { with_empty_disk }
import ../rally_model { without_advice }
import ./sample_files { delays_header, usual_tariffs }

// The report on a car with this log, on a route with these lines.
fn run_one_car(route: Str, log: Str) -> List<Text> {
  write_file("route.txt", "{route}\n{usual_tariffs}")
  write_file("mg.csv", log)
  without_advice(run_command("route.txt mg.csv").stdout)
}

// The car is logged at multiples of 0.160934 km, and is 10 s late at the finish.
const rounded_tenths =
  "16.093,0.160934\n32.187,0.321868\n48.28,0.482802\n64.374,0.643736\n90,0.8\n90.467,0.804672\n"

// The fifth multiple is 2 mm short of the finish.
test "the finish is charged once" with scenarios {
  with_empty_disk(() => {
    lines = run_one_car("speed 36 to 0.804672\nmarks every 0.160934", rounded_tenths)
    expect lines[0] == "0.805 km, 5 marks" and lines[3] == "1 mg 10 0 10 0"
    expect lines[6..] == ["Most late: 10 s at km 0.805."]
  })
}

test "a mark that's exactly a meter short of the finish stays" with scenarios {
  with_empty_disk(() => {
    lines = run_one_car("speed 36 to 3.001\nmarks every 1", "100,1\n200,2\n307,3\n307.1,3.001\n")
    expect lines[0] == "3.001 km, 4 marks" and lines[3] == "1 mg 14 0 14 0"
    expect lines[6..] == ["Most late: 7 s at km 3."]
  })
}

test "the finish isn't made neutral by a zone that ends just short of it" with scenarios {
  route = "speed 36 to 3.000999\nmarks every 1\nneutral 2 to 3"
  with_empty_disk(() => {
    lines = run_one_car(route, "100,1\n200,2\n307,3\n307.1,3.000999\n")
    expect lines[0] == "3.001 km, 3 marks (1 neutral)" and lines[3] == "1 mg 7 0 7 0"
    expect lines[6..] == ["Most late: 7 s at km 3.001."]
  })
}

test "a log at multiples of a rounded spacing falls short of the marks" with scenarios {
  with_empty_disk(() => {
    lines = run_one_car("speed 36 to 0.804672\nmarks every 0.1609344", rounded_tenths)
    expect lines[0] == "0.805 km, 5 marks" and lines[3] == "1 mg 67 0 10 57"
    expect lines[6..] == [
      "Most late: 10 s at km 0.805.",
      "Gaps in the log: 3 marks, charged for the worst that could have happened there.",
    ]
  })
}

test "in miles, a zone and a delay are on the marks that they're written at" with scenarios {
  route = "speed 36 to 0.804672\nmarks every 0.1609344\nneutral 0.3218688 to 0.4\n{usual_tariffs}"
  expected = """
    0.805 km, 5 marks (1 neutral)

    Place  Car    Total  Early  Late  Gaps
        1  mg         0      0     0     0
        2  riley      3      0     3     0

    mg
      Too few marks were timed to tell an odometer error from mistakes.
      Approved delays: 60 s credited.

    riley
      Too few marks were timed to tell an odometer error from mistakes.
      Most late: 3 s at km 0.644.

    """

  with_empty_disk(() => {
    write_file("route.txt", route)
    write_file(
      "mg.csv",
      "16.093,0.1609344\n92.187,0.3218688\n108.28,0.4828032\n124.374,0.6437376\n140.467,0.804672\n",
    )
    write_file(
      "riley.csv",
      "16.093,0.1609344\n32.187,0.3218688\n48.28,0.4828032\n67.374,0.6437376\n80.467,0.804672\n",
    )
    write_file("delays.csv", "{delays_header}T1,mg,0.4828032,60,approved\n")
    expect run_command("route.txt mg.csv riley.csv --delays delays.csv")
      == CommandResult { stdout: expected }
    write_file("route.txt", route.replace("to 0.4", "to 0.804672"))
    expect run_command("route.txt mg.csv").stdout.starts_with("0.805 km, 5 marks (4 neutral)\n")
  })
}

test "in miles, a restart is on the mark that it's written at" with scenarios {
  route = "speed 36 to 1.609344\nmarks every 0.3218688\nrestart at 0.9656064"
  log = "32.187,0.3218688\n64.374,0.6437376\n136.561,0.9656064\n"
    + "137,0.97\n168.748,1.2874752\n200.934,1.609344\n"
  with_empty_disk(() => {
    lines = run_one_car(route, log)
    expect lines[0] == "1.609 km, 5 marks, 2 stages" and lines[3] == "1 mg 40 0 40 0"
    expect lines[6..] == [
      "Most early: 0.439 s at km 1.287.",
      "Most late: 40 s at km 0.966.",
      "Stage 1 from km 0 at 0 s: 40 points.",
      "Stage 2 from km 0.966 at 136.561 to 137 s: 0 points.",
    ]
  })
}
