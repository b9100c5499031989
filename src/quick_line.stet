// Reads one line of a log, eight digits at a time.
import ./car_log { Reading }
import ./units { Distance, Time }

// A line is only read if this many bytes are left.
const margin = 64

// Reads a line as a logger writes it, and returns where the next one starts. Anything else, valid
// or not, is left to `log_file.read_line`.
pub inline fn quick_line(text: [u8], at: Size) -> (Reading, Size)? {
  // Each number is read from three words at most, with a separator after it.
  if at > text.size - margin { return none }
  (ms, comma) = try quick_number(text, at, 1000)
  if text[comma] != ',' { return none }
  (mm, end) = try quick_number(text, comma + 1, 1_000_000)
  newline = if text[end] == '\r' { end + 1 } else { end }
  if text[newline] != '\n' { return none }
  (Reading { time: try Time.of(ms), distance: try Distance.of(mm) }, newline + 1)
}

// Reads up to 8 digits, and up to 16 after a point, in units of 1 / `scale`. Returns where they
// end.
inline fn quick_number(text: [u8], at: Size, scale: Int) -> (Int, Size)? {
  require at + 26 <= text.size

  (whole, whole_size) = leading_digits(text.load_le64(at))
  if whole_size == 0 { return none }
  units = eight_digits(whole <<% (64 - 8 * whole_size)) * scale
  point = at + whole_size
  if text[point] != '.' { return (units, point) }

  (fraction, fraction_size) = leading_digits(text.load_le64(point + 1))
  if fraction_size == 0 { return none }
  var end = point + 1 + fraction_size
  if fraction_size == 8 { end += leading_digits(text.load_le64(end)).1 }
  step = 100_000_000 / scale
  (units + (eight_digits(fraction) + step / 2) / step, end)
}

// The values of the digits that a word starts with, one in each byte with zeros after, and their
// count.
inline fn leading_digits(word: u64) -> (u64, Size) {
  values = word ^ 0x3030_3030_3030_3030

  // A byte over 9 gets its top bit set. A carry can only spoil the bytes after such a one.
  not_digits = ((values +% 0x7676_7676_7676_7676) | values) & 0x8080_8080_8080_8080
  before_first = ((not_digits & (0 -% not_digits)) >> 7) -% 1
  (values & before_first, not_digits.trailing_zeros() / 8)
}

// The number whose digits are a word's bytes, the lowest byte first. Each step joins pairs of
// groups.
pub inline fn eight_digits(values: u64) -> Int {
  twos = ((values *% (10 * 256 + 1)) >> 8) & 0x00ff_00ff_00ff_00ff
  fours = ((twos *% (100 * 65_536 + 1)) >> 16) & 0x0000_ffff_0000_ffff
  Int((fours *% (10_000 * 4_294_967_296 + 1)) >> 32)
}
