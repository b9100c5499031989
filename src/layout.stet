// A logger mostly writes line after line with its digits in the same places. Such lines are in
// order if their text is, so they can be checked 64 bytes at a time without reading their numbers.
part run_scan

import masks
import ./car_log { Reading }
import ./quick_line { eight_digits }
import ./units { Distance, Time }

type Offset = Int where 0 <= it < 64
type WholeDigits = Int where 1 <= it <= 8
type Width = Int where 4 <= it <= 64
type BlockLines = Int where 1 <= it <= 4

// Where a number is in its line. If it has no places, `point` is its end.
data Column { start: Offset, whole: WholeDigits, point: Offset, places: Offset, place_bits: u64 }

type TimeOffset = u8 where it < 16
pub type TimeOrder = [TimeOffset; 16]

pub type Layout {
  pub readonly width: Width,
  seconds: Column,
  km: Column,

  // In a compact layout, these are where a line has each of the eight digits of its milliseconds,
  // and for eight such times, the bits to keep of those bytes. None are kept if it lacks the digit.
  pub readonly time_order: TimeOrder,
  pub readonly time_bits: [u16; 32],

  // The marks are at multiples of a *unit*, such as 10 m, and a *step* is a line that's in a later
  // unit than the one above it. The km's digits for less than a unit start here, and these bits of
  // a word hold their values.
  pub readonly below_unit: Offset,
  pub readonly below_unit_bits: u64,

  // The rest describe a block, which is up to four lines that fit in 64 bytes.
  block_lines: BlockLines,
  block_size: Width,
  least: [u8; 64],  // The least that each byte can be,
  range: [u8; 64],  // and how much more.
  in_number: u64,   // A bit for each byte of a number,
  in_units: u64,    // and for each byte of a km down to its unit.
  gatherer: u64,    // See `lines_stepped`.
}

// `line` must be one that `quick_line` accepts, with its line ending. The unit is 10^-unit_places
// km.
pub fn Layout.of_line(line: [u8], unit_places: Int) -> Layout {
  comma = line.find_or_end(',')
  km = Column.of_number(line, comma + 1, line.trim_end().size)
  below_unit = km.point + if km.places == 0 { 0 } else { 1 + min(unit_places, km.places) }
  block_lines = min(64 / line.size, 4)
  var least = [u8(0); 64], range = [u8(255); 64], in_number: u64 = 0, in_units: u64 = 0
  var gatherer: u64 = 0
  for nth in 0..block_lines {
    start = nth * line.size
    gatherer |= u64(1) << (64 - block_lines + nth - (start + below_unit))
    for offset, byte in line {
      at = start + offset
      (least[at], range[at]) = if byte.is_digit() { ('0', 9) } else { (byte, 0) }
      if byte.is_digit() or byte == '.' { in_number |= u64(1) << at }
      if comma < offset < below_unit { in_units |= u64(1) << at }
    }
  }

  seconds = Column.of_number(line, 0, comma)
  var time_order: TimeOrder = [0; 16], time_bits = [u16(0); 32]
  for digit in 0..8 {
    at = seconds.point + digit - if digit < 5 { 5 } else { 4 }
    if not (0 <= at < comma) { continue }
    time_order[digit] = TimeOffset(at)
    for time in 0..8 {
      time_bits[4 * time + digit / 2] |= u16(0x0f) << (8 * (digit % 2))
    }
  }

  Layout {
    width: line.size,
    seconds,
    km,
    time_order,
    time_bits,
    below_unit,
    below_unit_bits: digit_bits((km.places - unit_places).clamp(0, 8)),
    block_lines,
    block_size: block_lines * line.size,
    least,
    range,
    in_number,
    in_units,
    gatherer,
  }
}

// Whether a line's digits are its exact time and distance, and the time's fit in one word.
pub fn Layout.is_compact(self) -> Bool {
  @km.places <= 6 and @seconds.places <= 3 and @seconds.whole <= 5
}

fn Column.of_number(line: [u8], start: Size, end: Size) -> Column {
  point = start + line[start..end].find_or_end('.')
  places = max(end - point - 1, 0)
  Column { start, whole: point - start, point, places, place_bits: digit_bits(min(places, 8)) }
}

// Takes the values of this many digits from the start of a word.
fn digit_bits(digits: Int) -> u64 {
  if digits == 0 { 0 } else { u64(0x0f0f_0f0f_0f0f_0f0f) >> (64 - 8 * digits) }
}

pub fn Layout.fits(self, line: [u8]) -> Bool {
  if line.size != @width { return false }
  for at, byte in line {
    if byte -% @least[at] > @range[at] { return false }
  }

  true
}

// These read the line that starts at `line`. It must fit, and its numbers must be in range.
pub inline fn Layout.distance(self, text: [u8], line: Size) -> Distance {
  @km.number(text, line, 1_000_000)
}

pub inline fn Layout.reading(self, text: [u8], line: Size) -> Reading {
  Reading { time: Time(@seconds.number(text, line, 1000)), distance: @distance(text, line) }
}

inline fn Column.number(self, text: [u8], line: Size, scale: Int) -> Int {
  whole = (text.load_le64(line + @start) & 0x0f0f_0f0f_0f0f_0f0f) <<% (64 - 8 * @whole)
  fraction = text.load_le64(line + @point + 1) & @place_bits
  step = 100_000_000 / scale
  eight_digits(whole) * scale + (eight_digits(fraction) + step / 2) / step
}
