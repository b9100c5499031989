import ./log_file

// The quick reader only runs while 64 bytes are left.
const padding = "\n".repeat(64)

fn expect_as_plain(bytes: [u8]) {
  (reading, next) = quick_line(bytes, 0) else return
  expect next == bytes.find_or_end('\n') + 1
  expect log_file.parse(bytes[..next]).readings == [reading]
}

test "the quick reader takes a logger's lines itself" {
  expect quick_line("12.5,0.25\r\n" + padding, 0)
    == (Reading { time: 12_500, distance: 250_000 }, 11)
  expect quick_line("7,0.2999999999999999\n" + padding, 0)
    == (Reading { time: 7000, distance: 300_000 }, 21)
}

test "the quick reader agrees with the plain one on numbers of every length" {
  for whole in ["", "0", "7", "99999", "999999", "1000000", "00000012", "000000012"] {
    for digits in ["4", "5", "9", "123456789", "499999", "0000005"] {
      for size in 0..19 {
        number = "{whole}.{digits.repeat(18)[..size]}"
        expect_as_plain("{number},{whole}\n{padding}")
        expect_as_plain("1,{number}\r\n{padding}")
      }
    }
  }
}

test "the quick reader agrees with the plain one when any byte is changed" {
  line = "1234.5678,12.3456789012\r\n"
  at = each(0..25)
  var bytes = concat([line, padding])
  for byte in 0..256 {
    bytes[at] = u8(byte)
    expect_as_plain(bytes)
  }
}
