// Reads one line of a log, eight digits at a time.
import ./car_log { Reading }
import ./input { Scale, digit_at, eight_places }
import ./line_shape { Shape, is_number, is_quick, number_at, shape_gives_reading }
import ./log_spec { reading_on }
import ./units { Distance, Time }

// A line is only read if this many bytes are left.
const margin = 64

// Reads a line as a logger writes it, and returns where the next one starts. Anything else, valid
// or not, is left to `log_file.read_line`.
pub inline fn quick_line(text: [u8], at: Size) -> (Reading, Size)? {
  claim if result is some((reading, next)) {
    at + margin <= text.size
      and is_quick(text, at, next)
      and reading_on(text[at..next - 1]) == reading
  }

  // Each number is read from three words at most, with a separator after it.
  if at > text.size - margin { return none }
  (ms, comma, point) = try quick_number(text, at, 1000)
  if text[comma] != ',' { return none }
  (mm, end, km_point) = try quick_number(text, comma + 1, 1_000_000)
  newline = if text[end] == '\r' { end + 1 } else { end }
  if text[newline] != '\n' { return none }
  spec shape = Shape {
    point: point - at,
    comma: comma - at,
    km_point: km_point - at,
    end: end - at,
    width: newline + 1 - at,
  }

  proof shape_gives_reading(shape, text, at)
  (Reading { time: try Time.of(ms), distance: try Distance.of(mm) }, newline + 1)
}

// Reads up to 8 digits, and up to 16 after a point, in units of 1 / `scale`. Returns where they
// end, and where the point is.
inline fn quick_number(text: [u8], at: Size, scale: Scale) -> (Int, Size, ProofOnly<Int>)? {
  require at + 26 <= text.size
  claim if result is some((number, end, point)) {
    is_number(text, at, point, end) and number == number_at(text, at, point, end, scale)
  }

  (whole, whole_size) = leading_digits(text, at)
  if whole_size == 0 { return none }
  units = whole_number(whole, whole_size) * scale
  proof word_gives_whole(whole, text, at, whole_size)
  point = at + whole_size
  if text[point] != '.' { return (units, point, proof_only(point)) }

  (fraction, fraction_size) = leading_digits(text, point + 1)
  if fraction_size == 0 { return none }
  var end = point + 1 + fraction_size
  if fraction_size == 8 { end += leading_digits(text, end).1 }
  step = 100_000_000 / scale
  (units + (eight_digits(fraction) + step / 2) / step, end, proof_only(point))
}

// The values of the digits from `at` on, up to eight, one in each byte with zeros after, and their
// count.
inline fn leading_digits(text: [u8], at: Size) -> (u64, Size) {
  require at + 8 <= text.size
  claim result.1 <= 8 and every i in at..at + result.1 { '0' <= text[i] <= '9' }
  claim has_digits(result.0, text, at, result.1)

  digits_of_word(text.load_le64(at))
}

// The word has the values of `count` digits from `at` on, and then zeros.
pub spec fn has_digits(values: u64, text: [u8], at: Int, count: Int) -> Bool {
  every k in 0..8 { byte_of(values, k) == digit_at(text, at + k, at, at + count) }
}

inline fn digits_of_word(word: u64) -> (u64, Size) {
  claim result.1 <= 8
  claim every k in 0..8 {
    if k < result.1 {
      '0' <= byte_of(word, k) <= '9' and byte_of(result.0, k) == byte_of(word, k) - '0'
    } else {
      byte_of(result.0, k) == 0
    }
  } by bits

  values = word ^ 0x3030_3030_3030_3030

  // A byte over 9 gets its top bit set. A carry can only spoil the bytes after such a one.
  not_digits = ((values +% 0x7676_7676_7676_7676) | values) & 0x8080_8080_8080_8080
  before_first = ((not_digits & (0 -% not_digits)) >> 7) -% 1
  (values & before_first, not_digits.trailing_zeros() / 8)
}

// The number whose digits are a word's bytes, the lowest byte first. Each step joins pairs of
// groups.
pub inline fn eight_digits(values: u64) -> Int {
  claim if are_digits(values) { result == number_of(values) }

  twos = ((values *% (10 * 256 + 1)) >> 8) & 0x00ff_00ff_00ff_00ff
  fours = ((twos *% (100 * 65_536 + 1)) >> 16) & 0x0000_ffff_0000_ffff
  Int((fours *% (10_000 * 4_294_967_296 + 1)) >> 32)
}

// The same for the first `count` bytes.
pub inline fn whole_number(values: u64, count: Int) -> Int {
  require 1 <= count <= 8

  eight_digits(values <<% (64 - 8 * count))
}

pub spec fn are_digits(values: u64) -> Bool {
  every k in 0..8 { byte_of(values, k) <= 9 }
}

pub spec fn number_of(values: u64) -> Int {
  10_000_000 * Int(byte_of(values, 0))
    + 1_000_000 * Int(byte_of(values, 1))
    + 100_000 * Int(byte_of(values, 2))
    + 10_000 * Int(byte_of(values, 3))
    + 1000 * Int(byte_of(values, 4))
    + 100 * Int(byte_of(values, 5))
    + 10 * Int(byte_of(values, 6))
    + Int(byte_of(values, 7))
}

pub proof fn word_gives_whole(values: u64, text: [u8], at: Int, count: Int) {
  require 1 <= count <= 8
  require every k in 0..count { byte_of(values, k) == digit_at(text, at + k, at, at + count) }

  spec moved = values <<% (64 - 8 * count)
  claim are_digits(moved) and number_of(moved) == eight_places(text, at + count - 8, at, at + count)

  prove every k in 0..8 {
    byte_of(moved, k) == if k < 8 - count { 0 } else { byte_of(values, k + count - 8) }
  } by bits

  prove every k in 0..8 {
    byte_of(moved, k) == digit_at(text, at + count - 8 + k, at, at + count)
  }
}
