fn problem(text: Str) -> Text {
  _ = parse(text) catch e { return "{e.line else 0}: {e.problem}" }
  "accepted"
}

test "a log may have a header, blank lines, spaces and Windows line endings" {
  expect parse("\u{feff}Seconds, km\r\n0,0\r\n\r\n 1.5 , 0.02\r\n2,0.02\n ").readings == [
    Reading { time: 0, distance: 0 },
    Reading { time: 1500, distance: 20_000 },
    Reading { time: 2000, distance: 20_000 },
  ]

  expect parse("").readings.is_empty()
}

test "a bad line is refused by its number" {
  bad_time = "a time must be a number of seconds from 0 to 1000000"
  bad_distance = "a distance must be a number of km from 0 to 100000"
  expect problem("km,seconds\n") == "1: {bad_time}"
  expect problem("1,1\n\n2\n") == "3: expected 'seconds,km'"
  expect problem("1,1\n2,2,2\n") == "2: {bad_distance}"
  expect problem("1,1\n2,100001\n") == "2: {bad_distance}"
  expect problem("1,1\n1000001,2\n") == "2: {bad_time}"
  expect problem("1,1\n0.999,2\n") == "2: the time goes backward"
  expect problem("1,1\n2,0.999999\n") == "2: the distance goes backward"
  expect problem("1,1\n2,1").starts_with("2: the last line may be cut off")
}
