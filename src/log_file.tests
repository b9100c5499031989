import ./input { Invalid }

fn problem(text: Str) -> Text {
  _ = parse(text) catch e { return "{e.line else 0}: {e.problem}" }
  "accepted"
}

test "a log may have a header, blank lines, spaces and Windows line endings" {
  expect parse("\u{feff}Seconds, km\r\n0,0\r\n\r\n 1.5 , 0.02\r\n2,0.02").readings == [
    Reading { time: 0, distance: 0 },
    Reading { time: 1500, distance: 20_000 },
    Reading { time: 2000, distance: 20_000 },
  ]

  expect parse("").readings.is_empty()
}

test "a bad line is refused by its number" {
  bad_time = "a time must be a number of seconds from 0 to 1000000"
  bad_distance = "a distance must be a number of km from 0 to 100000"
  expect problem("km,seconds\n") == "1: {bad_time}"
  expect problem("1,1\n\n2\n") == "3: expected 'seconds,km'"
  expect problem("1,1\n2,2,2\n") == "2: {bad_distance}"
  expect problem("1,1\n2,100001\n") == "2: {bad_distance}"
  expect problem("1,1\n1000001,2\n") == "2: {bad_time}"
  expect problem("1,1\n0.999,2\n") == "2: the time goes backward"
  expect problem("1,1\n2,0.999999\n") == "2: the distance goes backward"
}

// The quick reader only runs while 64 bytes are left.
const padding = "\n".repeat(64)

fn expect_as_plain(bytes: [u8]) {
  plain = plain_parse(bytes) catch e {
    expect parse(bytes) fails Invalid { .. }
    _ = parse(bytes) catch other { expect other == e }
    return
  }

  expect parse(bytes).readings == plain.readings
}

test "the quick reader takes a logger's lines itself" {
  expect quick_line("12.5,0.25\r\n" + padding, 0)
    == (Reading { time: 12_500, distance: 250_000 }, 11)
  expect quick_line("7,0.2999999999999999\n" + padding, 0)
    == (Reading { time: 7000, distance: 300_000 }, 21)
}

test "the quick reader agrees with the plain one on numbers of every length" {
  for whole in ["", "0", "7", "99999", "999999", "1000000", "00000012", "000000012"] {
    for digits in ["4", "5", "9", "123456789", "499999", "0000005"] {
      for size in 0..19 {
        number = "{whole}.{digits.repeat(18)[..size]}"
        expect_as_plain("{number},{whole}\n{padding}")
        expect_as_plain("1,{number}\r\n{padding}")
      }
    }
  }
}

test "the quick reader agrees with the plain one when any byte is changed" {
  line = "1234.5678,12.3456789012\r\n"
  at = each(0..25)
  var bytes = concat([line, padding])
  for byte in 0..256 {
    bytes[at] = u8(byte)
    expect_as_plain(bytes)
  }
}
