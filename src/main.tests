// The tests that run the real main on a simulated machine are in end_to_end/, by subject. Those
// here are of main's own work with files.
import sim
import server/scenarios { run_command, write_file }
import ./end_to_end/sample_files {
  delays_header, erratic_log, punctual_log, retired_log, zoned_route,
}

// The scene writes each file that it needs.
pub fn with_empty_disk(scene: fn()) { scenarios.run(main, autostart: false, scene) }

test "a car is named after its log" {
  expect car_name("logs.2027/07-riley.csv") == "07-riley"
  expect car_name("mg") == "mg"
  expect car_name("logs/.mg") == ".mg"
  expect car_name("a\nb.csv") == "a\u{fffd}b"
}

// A log whose two halves are read in different pieces.
fn long_log(first: Str, second: Str) -> Text {
  "{first}{"150,1.5\n".repeat(piece_bytes / 8)}{second}"
}

test "a log that changes as it's read is scored as it was or as it is, and never as a mix"
    with scenarios {
  was = long_log("110,1\n", "300,3\n")
  now = each(
    long_log("100,1\n", "320,3\n"),
    was + "400,4\n",
    "100,1\n",
    long_log("100,1\n", "140,3\n"),
  )
  with_empty_disk(() => {
    write_file("route.txt", zoned_route)
    results = [was, now].map(log => {
      write_file("ac.csv", log)
      run_command("route.txt ac.csv")
    })

    // The change comes before each of the program's file operations in turn.
    var seen = List<Size>()
    loop {
      write_file("ac.csv", was)
      (result, change) = sim.pause_at_file_operation(
        seen.size + 1,
        1m,
        () => run_command("route.txt ac.csv"),
        _ => write_file("ac.csv", now),
      )

      seen.push(results.find(result) else panic("the result is that of neither log"))
      if change is none { break }
    }

    expect seen.first() == 1 and seen.last() == 0 and seen.reversed().is_sorted()
  })
}

test "a read or a write that fails is reported, and never gives wrong standings" with scenarios {
  with_empty_disk(() => {
    write_file("route.txt", zoned_route)
    write_file("alvis.csv", punctual_log)
    write_file("riley.csv", erratic_log)
    write_file("mg.csv", retired_log)
    write_file("delays.csv", "{delays_header}T1,riley,3.5,88,approved\n")
    command = "route.txt mg.csv riley.csv alvis.csv --delays delays.csv"
    sound = run_command(command)
    result = simulate(() => run_command(command))
    match result.exit_code {
      2 => expect result.stdout == "" and result.stderr.starts_with("rally: \"")
      3 => expect sound.stdout.starts_with(result.stdout)
        and result.stderr.starts_with("rally: output was lost")
      137 => expect sound.stdout.starts_with(result.stdout)  // The simulation killed it.
      else => expect result == sound
    }
  })
}
