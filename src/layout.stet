// A logger mostly writes line after line with its digits in the same places. Such lines are in
// order if their text is, so they can be checked 64 bytes at a time without reading their numbers.
part run_scan, proofs/layout, proofs/run_scan

import masks
import ./car_log { Reading }
import ./input { Scale }
import ./line_order {
  UnitPlaces, change_at, has_rise, is_in_order, km_splits_at_unit, text_order_is_number_order,
  unit_of,
}
import ./line_shape { Shape, fits_byte_by_byte, is_number, is_quick, number_at }
import ./quick_line { eight_digits, has_digits, whole_number, word_gives_whole }
import ./units { Distance, Time }

type Offset = Int where 0 <= it < 64
type WholeDigits = Int where 1 <= it <= 8
type Width = Int where 4 <= it <= 64
type BlockLines = Int where 1 <= it <= 4

// Where a number is in its line. If it has no places, `point` is its end.
data Column { start: Offset, whole: WholeDigits, point: Offset, places: Offset, place_bits: u64 }

type TimeOffset = u8 where it < 16
pub type TimeOrder = [TimeOffset; 16]

pub type Layout {
  pub readonly width: Width,
  seconds: Column,
  km: Column,

  // In a compact layout, these are where a line has each of the eight digits of its milliseconds,
  // and for eight such times, the bits to keep of those bytes. None are kept if it lacks the digit.
  pub readonly time_order: TimeOrder,
  pub readonly time_bits: [u16; 32],

  // The marks are at multiples of a *unit*, such as 10 m, and a *step* is a line that's in a later
  // unit than the one above it. The km's digits for less than a unit start here, and these bits of
  // a word hold their values.
  pub readonly below_unit: Offset,
  pub readonly below_unit_bits: u64,
  pub readonly unit_places: UnitPlaces,

  // The rest describe a block, which is up to four lines that fit in 64 bytes.
  block_lines: BlockLines,
  block_size: Width,
  least: [u8; 64],  // The least that each byte can be,
  range: [u8; 64],  // and how much more.
  in_number: u64,   // A bit for each byte of a number,
  in_units: u64,    // and for each byte of a km down to its unit.
  gatherer: u64,    // See `lines_stepped`.
}
  claim @has_sound_columns()
  claim @block_lines == min(64 / @width, 4) and @block_size == @block_lines * @width
  claim every nth in 0..@block_lines {
    every at in nth * @width..nth * @width + @width {
      describes(@shape(), @below_unit, at - nth * @width, at, @least, @range, @in_number, @in_units)
    }
  }

  claim every at in @block_size..64 { not has_bit(@in_units, at) }
  claim @gatherer == gatherer_for(@block_lines, @block_lines, @width, @below_unit)
  claim picks_time(@seconds.point, @km.start - 1, @time_order, @time_bits, 8)

// The unit is 10^-unit_places km.
pub fn Layout.of_line(line: [u8], unit_places: UnitPlaces) -> Layout {
  proved require is_quick(line, 0, line.size)
  claim result.shape().fits(line, 0) and result.width == line.size
  claim result.unit_places == unit_places

  spec shape = shape_of(line)
  proof line_has_its_shape(line)
  proof fits_byte_by_byte(shape, line, 0)
  comma = line.find_or_end(',')
  km = Column.of_number(line, comma + 1, line.trim_end().size)
  below_unit = km.point + if km.places == 0 { 0 } else { 1 + min(unit_places, km.places) }
  block_lines = min(64 / line.size, 4)
  var least = [u8(0); 64], range = [u8(255); 64], in_number: u64 = 0, in_units: u64 = 0
  var gatherer: u64 = 0
  for nth in 0..block_lines {
    invariant gatherer == gatherer_for(nth, block_lines, line.size, below_unit)
    invariant every at in nth * line.size..64 {
      not has_bit(in_number, at) and not has_bit(in_units, at)
    }

    invariant every done in 0..nth {
      every at in done * line.size..done * line.size + line.size {
        describes(shape, below_unit, at - done * line.size, at, least, range, in_number, in_units)
      }
    }

    start = nth * line.size
    gatherer |= u64(1) << (64 - block_lines + nth - (start + below_unit))
    for offset, byte in line {
      invariant every i in start + offset..64 {
        not has_bit(in_number, i) and not has_bit(in_units, i)
      }

      invariant every i in start..start + offset {
        describes(shape, below_unit, i - start, i, least, range, in_number, in_units)
      }

      at = start + offset

      (least[at], range[at]) = if byte.is_digit() { ('0', 9) } else { (byte, 0) }
      if byte.is_digit() or byte == '.' { in_number |= u64(1) << at }
      if comma < offset < below_unit { in_units |= u64(1) << at }
    }
  }

  seconds = Column.of_number(line, 0, comma)
  (time_order, time_bits) = time_picker(seconds.point, comma)
  Layout {
    width: line.size,
    seconds,
    km,
    time_order,
    time_bits,
    below_unit,
    below_unit_bits: digit_bits((km.places - unit_places).clamp(0, 8)),
    unit_places,
    block_lines,
    block_size: block_lines * line.size,
    least,
    range,
    in_number,
    in_units,
    gatherer,
  }
}

fn time_picker(point: Offset, comma: Size) -> (TimeOrder, [u16; 32]) {
  claim picks_time(point, comma, result.0, result.1, 8)

  var order: TimeOrder = [0; 16], bits = [u16(0); 32]
  for digit in 0..8 {
    at = point + digit - if digit < 5 { 5 } else { 4 }
    if not (0 <= at < comma) { continue }
    order[digit] = TimeOffset(at)
    for time in 0..8 {
      invariant every k in 0..32 {
        bits[k] == pair_bits(point, comma, k % 4, if k / 4 < time { digit + 1 } else { digit })
      }

      bits[4 * time + digit / 2] |= if digit % 2 == 0 { 0x000f } else { 0x0f00 }
    }
  }

  (order, bits)
}

// Whether a line's digits are its exact time and distance, and the time's fit in one word.
pub fn Layout.is_compact(self) -> Bool {
  @km.places <= 6 and @seconds.places <= 3 and @seconds.whole <= 5
}

fn Column.of_number(line: [u8], start: Size, end: Size) -> Column {
  point = start + line[start..end].find_or_end('.')
  places = max(end - point - 1, 0)
  Column { start, whole: point - start, point, places, place_bits: digit_bits(min(places, 8)) }
}

// Takes the values of this many digits from the start of a word.
fn digit_bits(digits: Int) -> u64 {
  require 0 <= digits <= 8
  claim are_digit_bits(result, digits)

  if digits == 0 { 0 } else { u64(0x0f0f_0f0f_0f0f_0f0f) >> (64 - 8 * digits) }
}

pub fn Layout.fits(self, line: [u8]) -> Bool {
  claim if result { line.size == @width and @shape().fits(line, 0) }

  if line.size != @width { return false }
  for at, byte in line {
    if byte -% @least[at] > @range[at] { return false }
  }

  proof fits_byte_by_byte(@shape(), line, 0)
  true
}

// These read the line that starts at `line`. It must fit, and its numbers must be in range.
pub inline fn Layout.distance(self, text: [u8], line: Size) -> Distance {
  claim if @shape().fits(text, line) { result == @shape().distance(text, line) }

  @km.number(text, line, 1_000_000)
}

pub inline fn Layout.reading(self, text: [u8], line: Size) -> Reading {
  claim if @shape().fits(text, line) {
    result.time == @shape().time(text, line) and result.distance == @shape().distance(text, line)
  }

  Reading { time: Time(@seconds.number(text, line, 1000)), distance: @distance(text, line) }
}

inline fn Column.number(self, text: [u8], line: Size, scale: Scale) -> Int {
  spec is_there = @is_sound() and is_number(text, line + @start, line + @point, line + @end())
  claim if is_there {
    result == number_at(text, line + @start, line + @point, line + @end(), scale)
  }

  whole = text.load_le64(line + @start) & 0x0f0f_0f0f_0f0f_0f0f
  fraction = text.load_le64(line + @point + 1) & @place_bits
  proof if is_there {
    word_gives_whole(whole, text, line + @start, @whole)
    bits_keep_digits(text, line + @point + 1, @place_bits, @places)
    prove has_digits(fraction, text, line + @point + 1, @places)
  }

  step = 100_000_000 / scale
  whole_number(whole, @whole) * scale + (eight_digits(fraction) + step / 2) / step
}
