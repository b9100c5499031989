import ./exact_km
import ./route_file

const header = "ticket,car,km,seconds,decision\n"

// Without delays, the marks are due at 100, 200 and 300 seconds.
fn due_seconds(text: Str, car: Str) -> List<Int> {
  route = route_file.parse("speed 36 to 3\nmarks every 1\nearly 1 cap 9\nlate 1 cap 9")
  by_car = parse(text, route, Set.of<Text>(["mg", "ac"]))
  (by_car.get(car) else Delays.new()).due_times(route).map(ms => Int(ms) / 1000)
}

fn problem(text: Str) -> Text {
  _ = due_seconds(text, "mg") catch e { return "{e.line else 0}: {e.problem}" }
  "accepted"
}

test "a delay moves its own car's marks from that place on" {
  text = header + "T2,mg,2.5,7,approved\nT1,mg,2,30,approved\n"
  expect due_seconds(text, "mg") == [100, 230, 337]
  expect due_seconds(text, "ac") == [100, 200, 300]
}

test "a delay's place counts to the millimeter" {
  (km, second_due) = each(("1.999999", 230), ("2", 230), ("2.000001", 200), ("2.0004", 200))
  expect due_seconds("{header}T1,mg,{km},30,approved\n", "mg") == [100, second_due, 330]
}

type Microns = Int where 1_000_000 <= it <= 10_000_000_000
type Multiple = Int where 1 <= it <= 5000

test "a zone, a delay or a restart that's written at any multiple of the spacing is on that mark" (
  spacing: Microns,
  multiple: Multiple,
) {
  km = exact_km.of_microns(multiple * spacing)
  route = route_file.parse("""
    speed 1000 to {exact_km.of_microns((multiple + 1) * spacing)}
    marks every {exact_km.of_microns(spacing)}
    neutral {km} to {km}
    restart at {km}
    early 1 cap 9
    late 1 cap 9
    """)

  mark = multiple - 1
  expect route.mark_count() == multiple + 1
  expect route.is_scoring == List.filled_by(multiple + 1, i => i != mark)
  expect route.restart_after(0) == route.mark(mark)
  by_car = parse("{header}T1,mg,{km},30,approved\n", route, Set.of<Text>(["mg"]))
  expect by_car["mg"].filed[0].at == route.mark(mark)
}

test "a delay that's filed twice is credited once" {
  text = header + "T1,mg,2,30,approved\nT1,ac,2,20,approved\n T1 ,mg,2.0,30.0,Approved\n"
  expect due_seconds(text, "mg") == [100, 230, 330]
  expect due_seconds(text, "ac") == [100, 220, 320]
}

test "a ticket is the same in either case, and with any space around it" {
  ticket = each("t\u{e9}1", "TE\u{301}1", "T\u{c9}1\u{a0}")
  first = header + "T\u{c9}1,mg,2,30,approved\n"
  details = each("2.1,30,approved", "2,30,rejected")
  expect problem("{first}{ticket},mg,{details}\n")
    == "3: an earlier line has this ticket and car, with other details"
  expect due_seconds("{first}{ticket},mg,2,30,approved\n", "mg") == [100, 230, 330]
}

test "a rejected delay isn't credited, and doesn't block an appeal" {
  text = header + "T1,mg,2,30,rejected\n"
  expect due_seconds(text, "mg") == [100, 200, 300]
  expect due_seconds(text + "T2,mg,2,10,approved\n", "mg") == [100, 210, 310]
}

test "columns are found by name, and others are ignored" {
  text = "Car,Why,Ticket,Decision,Seconds,km\r\nmg,\"sheep, many\",T1,approved,30,0\r\n"
  expect due_seconds(text, "mg") == [130, 230, 330]
}

test "a cell may have commas and doubled quotes" {
  lines = [
    "ticket,car,km,seconds,decision,reason\n",
    `T1,ac,1.5,30,approved,"ford, 6"" deep"` + "\r\n",
    `T2,mg,1.5,30,approved,""""` + "\r\n",
    `T3,mg,2.5,7,approved,""""` + "\r\n",
  ]

  expect due_seconds(lines.join(""), "ac") == [100, 230, 330]
  expect due_seconds(lines.join(""), "mg") == [100, 230, 337]
}

test "a cell can't run over a line break, even if that was meant" {
  reason = "\"sheep,{each("\n", "\r\n", "\r")}and then a gate\""
  expect problem("\n{header.trim()},reason\nT1,mg,2,30,approved,{reason}\n")
    == "3: a quote isn't closed on this line, and a cell can't run over a line break"
}

// What a steward may write in a column that isn't read, and whether it leaves a quote open.
table Remark   | written: Str       | is_open: Bool {
  plain        | "gate"             | false
  blank        | ""                 | false
  quoted       | `"ford, 6"" deep"` | false
  quoted_ditto | `""""`             | false
  ditto        | `"`                | true
  unfinished   | `"sheep, and`      | true
  three_quotes | `"""`              | true
}

test "every line is credited, or else the first that leaves a quote open is refused" (
  remarks: [Remark; 4],
  column: u8,
  is_ended: Bool,
) {
  ending = each("\n", "\r\n", "\n\n")
  var lines = List<Text>()
  for i, line in [header.trim(), "A,mg,1,1,approved", "B,mg,2,2,approved", "C,mg,3,4,approved"] {
    var cells = line.split(',').list()
    cells.insert(column % 6, remarks[i].written)
    lines.push(cells.join(","))
  }

  text = lines.join(ending) + if is_ended { ending } else { "" }
  if remarks.find_where(remark => remark.is_open) is some(first) {
    expect problem(text).starts_with("{1 + first * ending.count("\n")}: a quote isn't closed")
  } else {
    expect due_seconds(text, "mg") == [101, 203, 307]
  }
}

test "a doubtful line is refused" {
  (line, expected) = each(
    ("T1,mg,2,31,approved", "an earlier line has this ticket and car, with other details"),
    ("T1,mg,2,30,rejected", "an earlier line has this ticket and car, with other details"),
    (
      "T2,mg,2,30,approved",
      "this car already has an approved delay at this place, on another ticket",
    ),
    ("T2,MG,1,30,approved", "there's no log for the car 'MG'"),
    (",mg,1,30,approved", "a delay needs a ticket"),
    ("T2,mg,3.1,30,approved", "the delay is after the finish"),
    ("T2,mg,3.000001,30,approved", "the delay is after the finish"),
    ("T2,mg,1,30,pending", "the decision must be approved or rejected"),
    ("T2,mg,1,999671,approved", "with its delays, a car can't take over 1000000 seconds"),
  )

  expect problem("{header}T1,mg,2,30,approved\n{line}\n") == "3: {expected}"
}

test "a file with no rows means no delays if it has its header, and only then" (
  are_crlf: List<Bool>,
) {
  start = each("", "\u{feff}")
  empty_lines = are_crlf.map(is_crlf => if is_crlf { "\r\n" } else { "\n" }).join("")
  expect due_seconds("{start}{empty_lines}{header.trim()}{empty_lines}", "mg") == [100, 200, 300]
  expect problem("{start}{empty_lines}").starts_with("0: the file is empty")
  for rest in ["\r", " ", ",,,,", "\u{feff}\u{feff}", "ticket,car,km,seconds,dec"] {
    expect problem("{start}{empty_lines}{rest}") != "accepted"
  }
}

test "a file of the wrong shape is refused" {
  expect problem("car,km\nmg,1\n") == "0: the header has no 'ticket' column"
  expect problem(header + "T1,mg\n").starts_with("2: ")
  expect problem(header + "T1,mg,2,30,approved,gate\n").starts_with("2: ")
  expect problem(header + "T\"1,mg,2,30,approved\n\"\n").starts_with("2: ")
  expect problem("\n KM,{header}").starts_with("2: ")
  expect problem(",,{header}") == "accepted"
  expect problem("T1,mg,2,30,approved\n") == "0: the header has no 'ticket' column"
}
