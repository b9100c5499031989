// Which lines the times at a step are copied from, and why their digits give those times.
part of run

spec fn line_before(steps: [u16], step: Int) -> Int { steps.get(step) else 0 }

spec fn reaching_line(layout: Layout, steps: [u16], step: Int) -> Int {
  line_before(steps, step) + layout.width
}

// The last line that isn't past a step's whole unit,
spec fn leaving_line(layout: Layout, text: [u8], steps: [u16], step: Int) -> Int {
  after = reaching_line(layout, steps, step)
  if not layout.is_at_unit(text, after) { return line_before(steps, step) }
  last_at_unit(layout, text, after, line_before(steps, step + 1))
}

// and the same if the car didn't stay there.
spec fn passing_line(layout: Layout, text: [u8], steps: [u16], step: Int) -> Int {
  after = reaching_line(layout, steps, step)
  if layout.is_at_unit(text, after) { after } else { line_before(steps, step) }
}

spec fn may_stay(layout: Layout, text: [u8], steps: [u16], step: Int) -> Bool {
  after = reaching_line(layout, steps, step)
  layout.is_at_unit(text, after) and layout.is_at_unit(text, after + layout.width)
}

spec fn last_at_unit(layout: Layout, text: [u8], line: Int, next_step: Int) -> Int {
  decreases max(next_step - line, 0)

  if line >= next_step or not layout.is_at_unit(text, line + layout.width) { return line }
  last_at_unit(layout, text, line + layout.width, next_step)
}

spec fn are_step_times(layout: Layout, text: [u8], steps: [u16], step: Int, times: Times) -> Bool {
  is_time_on(layout, text, leaving_line(layout, text, steps, step), times.left)
    and is_time_on(layout, text, reaching_line(layout, steps, step), times.reached)
}

spec fn is_time_on(layout: Layout, text: [u8], line: Int, time: Int) -> Bool {
  opaque

  if layout.is_compact() and layout.shape().fits(text, line) {
    time == layout.shape().time(text, line)
  }
}

spec fn is_gathered(
  layout: Layout,
  text: [u8],
  steps: [u16],
  apart: Int,
  mark: Int,
  left: TimeDigits,
  reached: TimeDigits,
) -> Bool {
  has_time(layout, left, mark, text, passing_line(layout, text, steps, mark * apart))
    and has_time(layout, reached, mark, text, reaching_line(layout, steps, mark * apart))
}

// The digits with this index are copied from this line.
spec fn has_time(layout: Layout, digits: TimeDigits, index: Int, text: [u8], line: Int) -> Bool {
  0 <= index < several
    and 0 <= line <= text.size - 16
    and every k in 0..8 { digits[8 * index + k] == text[line + layout.time_order[k]] }
}

spec fn time_of(layout: Layout, digits: TimeDigits, index: Int) -> Int {
  opaque

  1_000_000 * pair_of(layout, digits, index, 0)
    + 10_000 * pair_of(layout, digits, index, 1)
    + 100 * pair_of(layout, digits, index, 2)
    + pair_of(layout, digits, index, 3)
}

spec fn pair_of(layout: Layout, digits: TimeDigits, index: Int, pair: Int) -> Int {
  opaque

  10 * time_digit(layout, digits, index, 2 * pair) + time_digit(layout, digits, index, 2 * pair + 1)
}

spec fn time_digit(layout: Layout, digits: TimeDigits, index: Int, digit: Int) -> Int {
  if has_time_digit(layout.shape(), digit) {
    (digits.get(8 * index + digit) else 0) % 16
  } else {
    0
  }
}

spec fn has_time_digit(shape: Shape, digit: Int) -> Bool {
  0 <= time_digit_offset(shape.point, digit) < shape.comma
}

proof fn product_joins_pair(layout: Layout, digits: TimeDigits, first: Int, k: Int) {
  require 0 <= first <= several - 8, 0 <= k < 32

  spec pair = digits.load_le16(8 * first + 2 * k) & layout.time_bits[k]
  claim (pair *% (10 * 256 + 1)) >> 8 == pair_of(layout, digits, first + k / 4, k % 4)

  at = 8 * first + 2 * k
  product_joins_nibbles(digits.load_le16(at), layout.time_bits[k])
}

proof fn product_joins_nibbles(word: u16, bits: u16) {
  require bits is 0 | 0x000f | 0x0f00 | 0x0f0f
  claim ((word & bits) *% (10 * 256 + 1)) >> 8
    == (if bits % 256 > 0 { 10 * (word % 16) } else { 0 })
      + if bits >= 256 { word / 256 % 16 } else { 0 }
}

proof fn digits_give_time(layout: Layout, digits: TimeDigits, index: Int, text: [u8], line: Int) {
  about has_time(layout, digits, index, text, line), time_of(layout, digits, index)
  claim if has_time(layout, digits, index, text, line) {
    is_time_on(layout, text, line, time_of(layout, digits, index))
  }
}
