// A logger mostly writes line after line with its digits in the same places. Such lines are in
// order if their text is, so they can be checked 64 bytes at a time without reading their numbers.
import masks
import ./car_log { Reading }
import ./quick_line { eight_digits }
import ./units { Distance, Time }

type Offset = Int where 0 <= it < 64
type WholeDigits = Int where 1 <= it <= 8
type Width = Int where 4 <= it <= 64

// Where a number is in its line. If it has no places, `point` is its end.
data Column { start: Offset, whole: WholeDigits, point: Offset, places: Offset, place_bits: u64 }

pub type Layout {
  pub readonly width: Width,
  seconds: Column,
  km: Column,

  // The rest describe a block, which is as many lines as fit in 64 bytes.
  block_size: Width,
  least: [u8; 64],  // The least that each byte can be,
  range: [u8; 64],  // and how much more.
  in_number: u64,   // A bit for each byte of a number.
}

// `line` must be one that `quick_line` accepts, with its line ending.
pub fn Layout.of_line(line: [u8]) -> Layout {
  comma = line.find_or_end(',')
  block_size = 64 / line.size * line.size
  var least = [u8(0); 64], range = [u8(255); 64], in_number: u64 = 0
  for at in 0..block_size {
    byte = line[at % line.size]
    (least[at], range[at]) = if byte.is_digit() { ('0', 9) } else { (byte, 0) }
    if byte.is_digit() or byte == '.' { in_number |= u64(1) << at }
  }

  Layout {
    width: line.size,
    seconds: Column.of_number(line, 0, comma),
    km: Column.of_number(line, comma + 1, line.trim_end().size),
    block_size,
    least,
    range,
    in_number,
  }
}

fn Column.of_number(line: [u8], start: Size, end: Size) -> Column {
  point = start + line[start..end].find_or_end('.')
  places = max(end - point - 1, 0)
  Column { start, whole: point - start, point, places, place_bits: digit_bits(min(places, 8)) }
}

// Takes the values of this many digits from the start of a word.
fn digit_bits(digits: Int) -> u64 {
  if digits == 0 { 0 } else { u64(0x0f0f_0f0f_0f0f_0f0f) >> (64 - 8 * digits) }
}

pub fn Layout.fits(self, line: [u8]) -> Bool {
  if line.size != @width { return false }
  for at, byte in line {
    if byte -% @least[at] > @range[at] { return false }
  }

  true
}

// The first line of `text` must fit. Returns the size of the lines after it that fit too, with no
// number less than the one above it. The last few of them may be left out.
pub simd fn Layout.ordered_size(self, text: [u8]) -> Size {
  var at: Size = 0
  while at + @width + 64 <= text.size {
    var above = [u8(0); 64], block = [u8(0); 64]
    for k in 0..64 { above[k] = text[at + k] }
    for k in 0..64 { block[k] = text[at + @width + k] }
    misfits = masks.bitmask_x64(k => block[k] -% @least[k] > @range[k])
    rises = masks.bitmask_x64(k => block[k] > above[k])
    falls = masks.bitmask_x64(k => block[k] < above[k])

    // A digit may only fall after one that rose. This sum carries from a rise to its number's end,
    // which clears the bits of the digits that fell on the way.
    if misfits | (falls & @in_number & (rises +% @in_number)) != 0 { break }
    at += @block_size
  }

  at
}

// These read the line that starts at `line`. It must fit, and its numbers must be in range.
pub inline fn Layout.distance(self, text: [u8], line: Size) -> Distance {
  @km.number(text, line, 1_000_000)
}

pub inline fn Layout.reading(self, text: [u8], line: Size) -> Reading {
  Reading { time: Time(@seconds.number(text, line, 1000)), distance: @distance(text, line) }
}

inline fn Column.number(self, text: [u8], line: Size, scale: Int) -> Int {
  whole = (text.load_le64(line + @start) & 0x0f0f_0f0f_0f0f_0f0f) <<% (64 - 8 * @whole)
  fraction = text.load_le64(line + @point + 1) & @place_bits
  step = 100_000_000 / scale
  eight_digits(whole) * scale + (eight_digits(fraction) + step / 2) / step
}
