// What the readers of routes, logs and delays share: numbers, and how they refuse a file.
import ./units { Distance, Time, max_distance, max_time }

// `line` is none if the fault is in the file as a whole.
pub data Invalid { line: Int?, problem: Text }

pub fn invalid(line: Int?, take problem: Text) -> Invalid { Invalid { line, problem } }

// What a number such as "12.5" is in units of 1 / `scale`, rounded half up.
pub spec fn number_in(text: [u8], scale: Scale) -> Int? {
  claim if result is some(number) { number >= 0 }

  (whole, after_point) = text.cut('.')
  fraction = after_point else ['0']
  if not (is_digits(whole) and is_digits(fraction)) { return none }
  scaled(value_of_digits(whole, 10), eight_places(fraction, 0, 0, fraction.size), scale)
}

pub type Scale = Int where it == 1000 or it == 1_000_000

pub spec fn scaled(whole: Int, hundred_millionths: Int, scale: Scale) -> Int {
  if scale == 1000 {
    whole * 1000 + (hundred_millionths + 50_000) / 100_000
  } else {
    whole * 1_000_000 + (hundred_millionths + 50) / 100
  }
}

spec fn is_digits(text: [u8]) -> Bool {
  text.size > 0 and every byte in text { '0' <= byte <= '9' }
}

// The number that the eight bytes from `first` on spell, with zeros for those outside `from..to`.
pub spec fn eight_places(text: [u8], first: Int, from: Int, to: Int) -> Int {
  10_000_000 * digit_at(text, first, from, to)
    + 1_000_000 * digit_at(text, first + 1, from, to)
    + 100_000 * digit_at(text, first + 2, from, to)
    + 10_000 * digit_at(text, first + 3, from, to)
    + 1000 * digit_at(text, first + 4, from, to)
    + 100 * digit_at(text, first + 5, from, to)
    + 10 * digit_at(text, first + 6, from, to)
    + digit_at(text, first + 7, from, to)
}

pub spec fn digit_at(text: [u8], at: Int, from: Int, to: Int) -> Int {
  claim 0 <= result <= 9

  is_inside = from <= at < to and 0 <= at < text.size
  if is_inside and '0' <= text[at] <= '9' { text[at] - '0' } else { 0 }
}

// Reads a number such as "12" or "12.5" in units of 10^-places. Further places round it, half up,
// since a logger may well print 0.3 as 0.29999999999999999.
pub fn parse_fixed(text: [u8], places: Int) -> Int? {
  require 0 <= places <= 9
  claim if places is 3 | 6 {
    exact = number_in(text, if places == 3 { 1000 } else { 1_000_000 })
    if exact is some(number) and number <= Int.max_value() {
      result is some(read) and read == number
    } else {
      result is none
    }
  }

  (whole, after_point) = text.cut('.')
  fraction = after_point else "0".bytes
  if fraction.is_empty() or not fraction.all(byte => byte.is_digit()) { return none }

  var units = try whole.parse_digits(10)
  spec start = units
  proof digits_make_the_number(start, fraction)
  for place in 0..places {
    invariant units == with_digits(start, fraction, place)

    digit = if place < fraction.size { fraction[place] - '0' } else { 0 }
    units = try (try units.checked_mul(10)).checked_add(digit)
  }

  units.checked_add(Int(fraction.size > places and fraction[places] >= '5'))
}

spec fn with_digits(whole: Int, fraction: [u8], count: Int) -> Int {
  claim if whole >= 0 { result >= 0 }

  if count <= 0 { return whole }
  10 * with_digits(whole, fraction, count - 1) + digit_at(fraction, count - 1, 0, fraction.size)
}

proof fn digits_make_the_number(whole: Int, fraction: [u8]) {
  spec places = eight_places(fraction, 0, 0, fraction.size)
  claim scaled(whole, places, 1000)
    == with_digits(whole, fraction, 3) + digit_at(fraction, 3, 0, fraction.size) / 5
  claim scaled(whole, places, 1_000_000)
    == with_digits(whole, fraction, 6) + digit_at(fraction, 6, 0, fraction.size) / 5
}

pub fn read_km(text: [u8], line: Int) -> Distance {
  claim succeeds == (number_in(text, 1_000_000) is some(mm) and mm <= max_distance)
  claim if succeeds { number_in(text, 1_000_000) == result }

  if parse_fixed(text, 6) is some(mm) and Distance.of(mm) is some(distance) { return distance }
  fail invalid(line, "a distance must be a number of km from 0 to 100000")
}

pub fn read_seconds(text: [u8], line: Int) -> Time {
  claim succeeds == (number_in(text, 1000) is some(ms) and ms <= max_time)
  claim if succeeds { number_in(text, 1000) == Int(result) }

  if parse_fixed(text, 3) is some(ms) and Time.of(ms) is some(time) { return time }
  fail invalid(line, "a time must be a number of seconds from 0 to 1000000")
}

// Returns a file's text, without the byte-order mark that some editors add.
pub fn read_text(bytes: [u8]) -> Str {
  text = bytes.utf8() else fail invalid(none, "the file isn't UTF-8 text")
  text.trim_prefix("\u{feff}")
}
