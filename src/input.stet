// What the readers of routes, logs and delays share: numbers, and how they refuse a file.
import ./units { Distance, Time }

// `line` is none if the fault is in the file as a whole.
pub data Invalid { line: Int?, problem: Text }

pub fn invalid(line: Int?, take problem: Text) -> Invalid { Invalid { line, problem } }

// Reads a number such as "12" or "12.5" in units of 10^-places. Further places round it, half up,
// since a logger may well print 0.3 as 0.29999999999999999.
pub fn parse_fixed(text: [u8], places: Int) -> Int? {
  require 0 <= places <= 6

  (whole, after_point) = text.cut('.')
  fraction = after_point else "0".bytes
  if fraction.is_empty() or not fraction.all(byte => byte.is_digit()) { return none }

  var units = try whole.parse_digits(10)
  for place in 0..places {
    digit = if place < fraction.size { fraction[place] - '0' } else { 0 }
    units = try (try units.checked_mul(10)).checked_add(digit)
  }

  units.checked_add(Int(fraction.size > places and fraction[places] >= '5'))
}

pub fn read_km(text: [u8], line: Int) -> Distance {
  if parse_fixed(text, 6) is some(mm) and Distance.of(mm) is some(distance) { return distance }
  fail invalid(line, "a distance must be a number of km from 0 to 100000")
}

pub fn read_seconds(text: [u8], line: Int) -> Time {
  if parse_fixed(text, 3) is some(ms) and Time.of(ms) is some(time) { return time }
  fail invalid(line, "a time must be a number of seconds from 0 to 1000000")
}

// Returns a file's text, without the byte-order mark that some editors add.
pub fn read_text(bytes: [u8]) -> Str {
  text = bytes.utf8() else fail invalid(none, "the file isn't UTF-8 text")
  text.trim_prefix("\u{feff}")
}
