// How a bad route, log or command line stops a run. The rules for delays are in delays.tests.
import server/scenarios { CommandResult, run_command, write_file }
import ../main { with_empty_disk }
import ../rally_model { without_advice }
import ./sample_files { delays_header, four_km, punctual_log, retired_log, zoned_route }

test "a restart at the finish is refused by its line" with scenarios {
  with_empty_disk(() => {
    write_file("mg.csv", retired_log)
    write_file("route.txt", "restart at 2\nrestart at 4\n{zoned_route}")
    stderr = "rally: route.txt:2: a restart must be before the finish, at km 4\n"
    expect run_command("route.txt mg.csv") == CommandResult { exit_code: 1, stderr }
  })
}

test "an overshoot that's too long is refused by its line" with scenarios {
  (lines, problem) = each(
    ("restart at 2\novershoot 0.101\n", "6: the overshoot must be from 0 to 0.1 km"),
    (
      "overshoot 0.05\nrestart at 2.05\nrestart at 2\n",
      "5: the overshoot reaches from the restart at km 2 to the next one",
    ),
  )

  with_empty_disk(() => {
    write_file("route.txt", four_km + lines)
    write_file("mg.csv", "100,1\n")
    expect run_command("route.txt mg.csv")
      == CommandResult { exit_code: 1, stderr: "rally: route.txt:{problem}\n" }
  })
}

test "a bad route or list of delays is refused by its name" with scenarios {
  with_empty_disk(() => {
    write_file("route.txt", zoned_route)
    write_file("mg.csv", retired_log)
    write_file("latin.txt", [u8(0xe9)])
    expect run_command("latin.txt mg.csv")
      == CommandResult { exit_code: 1, stderr: "rally: latin.txt: the file isn't UTF-8 text\n" }
    write_file("delays.csv", "{delays_header}T1,riley,3.5,88,approved\n")
    expect run_command("route.txt mg.csv --delays delays.csv") == CommandResult {
      exit_code: 1,
      stderr: "rally: delays.csv:2: there's no log for the car 'riley'\n",
    }
  })
}

test "a bad route, name or delay stops the run before the logs are read" with scenarios {
  (arguments, problem) = each(
    (
      "bad.csv",
      "bad.csv:1: expected speed, marks, neutral, restart, overshoot, early, late or grace",
    ),
    ("route.txt old/x.csv", "x.csv: car x already has a log"),
    ("route.txt --delays bad.csv", "bad.csv: the header has no 'ticket' column"),
  )

  with_empty_disk(() => {
    write_file("route.txt", zoned_route)
    write_file("bad.csv", "oops\n")
    expect run_command("{arguments} bad.csv x.csv")
      == CommandResult { exit_code: 1, stderr: "rally: {problem}\n" }
  })
}

test "a car's second log is refused, though both are good" with scenarios {
  with_empty_disk(() => {
    write_file("route.txt", four_km)
    write_file("mg.csv", "100,1\n200,2\n300,3\n400,4\n")
    write_file("old/mg.log", "101,1\n201,2\n301,3\n401,4\n")
    expect run_command("route.txt mg.csv old/mg.log")
      == CommandResult { exit_code: 1, stderr: "rally: old/mg.log: car mg already has a log\n" }
  })
}

test "one bad file stops the standings" with scenarios {
  with_empty_disk(() => {
    write_file("route.txt", zoned_route)
    write_file("alvis.csv", punctual_log)
    write_file("mg.csv", retired_log)
    write_file("bad.csv", "1,2\n2,1\n")
    expect run_command("route.txt alvis.csv bad.csv")
      == CommandResult { exit_code: 1, stderr: "rally: bad.csv:2: the distance goes backward\n" }
    expect run_command("route.txt mg.csv old/mg.log")
      == CommandResult { exit_code: 1, stderr: "rally: old/mg.log: car mg already has a log\n" }
    expect run_command("route.txt alvis.csv x.csv")
      == CommandResult { exit_code: 2, stderr: "rally: \"x.csv\": no such file or folder\n" }
    expect run_command("route.txt").exit_code == 2
  })
}

const cut_off = "the last line may be cut off: end it with a line break if it's whole, or delete it"

// The car passes the finish at 380 to 400 s, so it may have been 20 s early.
test "a log that's cut off in its last line is refused" with scenarios {
  with_empty_disk(() => {
    write_file("route.txt", zoned_route)
    write_file("ac.csv", "100,1\n300,3\n380,3.9\n400,4.05\n")
    expect without_advice(run_command("route.txt ac.csv").stdout)[3] == "1 ac 40 0 0 40"
    write_file("ac.csv", "100,1\n300,3\n380,3.9\n400,4.0")
    expect run_command("route.txt ac.csv")
      == CommandResult { exit_code: 1, stderr: "rally: ac.csv:4: {cut_off}\n" }
  })
}

type LogKind = good | unended | twice_wrong | missing

// Writes a log of this kind, and returns what a run must say of it.
fn write_log(name: Str, kind: LogKind) -> Text {
  match kind {
    :good => {
      write_file(name, "100,1\n200,2\n300,3\n400,4\n")
      ""
    }
    :unended => {
      write_file(name, "100,1\n200,2\n300,3\n400,4")
      "rally: {name}:4: {cut_off}\n"
    }
    :twice_wrong => {
      write_file(name, "100,1\n150,1.5\n151,1.499\n200,2\noops\n400,4\n")
      "rally: {name}:3: the distance goes backward\n"
    }
    :missing => "rally: \"{name}\": no such file or folder\n"
  }
}

test "every bad log is named, in the order of the command line, and no good one" with scenarios {
  names = ["c.csv", "a.csv", "b.csv"]
  kinds = [each(LogKind.all), each(LogKind.all), each(LogKind.all)]
  with_empty_disk(() => {
    write_file("route.txt", zoned_route)
    stderr = List.filled_by(3, i => write_log(names[i], kinds[i])).join("")
    result = run_command("route.txt {names.join(" ")}")
    if kinds.all(kind => kind == :good) {
      expect result.exit_code == 0 and result.stderr == ""
    } else {
      expect result == CommandResult { exit_code: if kinds.has(:missing) { 2 } else { 1 }, stderr }
    }
  })
}

// How a file is named after the route.
type Argument = log | delays | joined_delays

test "no file on the command line goes unread" (arguments: [Argument; 4], bad: u8) with scenarios {
  with_empty_disk(() => {
    write_file("route.txt", zoned_route)
    write_file("mg.csv", retired_log)
    var command = "route.txt mg.csv"
    for i, argument in arguments {
      good = if argument == :log { "" } else { delays_header }
      write_file("{i}.csv", if i == bad % arguments.size { "nonsense\n" } else { good })
      command.add(match argument {
        :log => " {i}.csv"
        :delays => " --delays {i}.csv"
        :joined_delays => " --delays={i}.csv"
      })
    }

    result = run_command(command)
    expect result.stdout == ""
    expect result.exit_code == if arguments.count(argument => argument != :log) > 1 { 2 } else { 1 }
  })
}
