// The example in README.md.
import server/scenarios { run_command, write_file }
import ../main { with_empty_disk }

const readme: [u8] = embed "../../README.md"
const route: [u8] = embed "../../example/route.txt"
const delays: [u8] = embed "../../example/delays.csv"
const logs = embed "../../example/logs/"

// Whether README.md has an indented block of these lines.
fn is_shown(lines: [Str]) -> Bool {
  block = lines.map(line => if line.is_empty() { "\n" } else { "    {line}\n" }).join("")
  readme.contains(":\n\n{block}\n")
}

test "the README shows the example's files, and what the program prints for them" with scenarios {
  expect is_shown(route.utf8_lossy().lines()) and is_shown(delays.utf8_lossy().lines())
  expect logs.any(
    ((name, log)) => name == "7-riley.csv" and is_shown(log.utf8_lossy().lines()[..10])
  )
  with_empty_disk(() => {
    write_file("route.txt", route)
    write_file("delays.csv", delays)
    for (name, log) in logs { write_file(name, log) }
    result = run_command("route.txt {logs.map(((name, _)) => name).join(" ")} --delays delays.csv")
    expect result.exit_code == 0 and is_shown(result.stdout.lines())
  })
}
