import ./units

test "numbers are scaled, and further places round half up" {
  expect parse_fixed("12", 3) == 12_000
  expect parse_fixed("012.5", 3) == 12_500
  expect parse_fixed("0.00049999", 3) == 0
  expect parse_fixed("0.0005", 3) == 1
  expect parse_fixed("0.29999999999999998889776975", 6) == 300_000
}

test "anything else isn't a number" {
  text = each("", ".", "1.", ".5", "-1", "+1", "1e3", "1.2.3", " 1", "1,5", "9223372036854776")
  expect parse_fixed(text, 3) is none
}

test "times and distances have limits" {
  expect read_seconds("1000000", 7) == 1_000_000_000
  expect read_seconds("1000000.001", 7) fails Invalid { line: some(7), .. }
  expect read_km("100000", 7) == 100_000_000_000
  expect read_km("100000.000001", 7) fails Invalid { line: some(7), .. }
}

test "a distance reads back as it's printed" (meters: u16) {
  expect read_km(units.km_text(Int(meters) * 1000), 1) == Int(meters) * 1000
}
