// What a Layout's fields hold, and the lemmas that show it.
part of layout

pub spec fn Layout.shape(self) -> Shape {
  Shape {
    point: @seconds.point,
    comma: @km.start - 1,
    km_point: @km.point,
    end: @km.end(),
    width: @width,
  }
}

spec fn Column.end(self) -> Int {
  if @places == 0 { @point } else { @point + 1 + @places }
}

spec fn Column.is_sound(self) -> Bool {
  @point == @start + @whole and are_digit_bits(@place_bits, @places)
}

spec fn Layout.has_sound_columns(self) -> Bool {
  @shape().is_sound()
    and @seconds.is_sound()
    and @km.is_sound()
    and @seconds.start == 0
    and @seconds.end() == @km.start - 1
    and @below_unit == min(@km.point + 1 + @unit_places, @km.end())
    and are_digit_bits(@below_unit_bits, @km.end() - @below_unit)
}

spec fn are_digit_bits(bits: u64, digits: Int) -> Bool {
  every k in 0..8 {
    byte_of(bits, k) == if k < digits { 0x0f } else { 0 }
  }
}

// The tables are right for the byte of a block at `at`, which is at `offset` in its line.
spec fn describes(
  shape: Shape,
  below_unit: Int,
  offset: Int,
  at: Int,
  least: [u8; 64],
  range: [u8; 64],
  in_number: u64,
  in_units: u64,
) -> Bool {
  0 <= at < 64
    and least[at] == shape.least_at(offset)
    and range[at] == (if shape.has_digit_at(offset) { 9 } else { 0 })
    and has_bit(in_number, at) == (offset < shape.end and offset != shape.comma)
    and has_bit(in_units, at) == (shape.comma < offset < below_unit)
}

// The gatherer's bits for the first `count` of a block's lines.
spec fn gatherer_for(count: Int, lines: Int, width: Int, below_unit: Int) -> u64 {
  bit_if(count > 0, 64 - lines - below_unit)
    | bit_if(count > 1, 65 - lines - below_unit - width)
    | bit_if(count > 2, 66 - lines - below_unit - 2 * width)
    | bit_if(count > 3, 67 - lines - below_unit - 3 * width)
}

spec fn bit_if(is_set: Bool, at: Int) -> u64 {
  if is_set and 0 <= at < 64 { u64(1) <<% at } else { 0 }
}

// Where a line would have one of the eight digits of its milliseconds.
pub spec fn time_digit_offset(point: Int, digit: Int) -> Int {
  if digit < 5 { point + digit - 5 } else { point + digit - 4 }
}

// `order` and `bits` are right for the first `digits` of those.
pub spec fn picks_time(
  point: Int,
  comma: Int,
  order: TimeOrder,
  bits: [u16; 32],
  digits: Int,
) -> Bool {
  (every digit in 0..min(digits, 8) {
    if 0 <= time_digit_offset(point, digit) < comma {
      order[digit] == time_digit_offset(point, digit)
    }
  }) and every k in 0..32 { bits[k] == pair_bits(point, comma, k % 4, digits) }
}

spec fn pair_bits(point: Int, comma: Int, pair: Int, digits: Int) -> Int {
  has_first = 2 * pair < digits and 0 <= time_digit_offset(point, 2 * pair) < comma
  has_second = 2 * pair + 1 < digits and 0 <= time_digit_offset(point, 2 * pair + 1) < comma
  (if has_first { 0x000f } else { 0 }) + if has_second { 0x0f00 } else { 0 }
}

spec fn shape_of(line: [u8]) -> Shape {
  comma = line.find_or_end(',')
  end = line.trim_end().size
  km = if comma < end <= line.size { line[comma + 1..end] } else { [] }
  Shape {
    point: line[..comma].find_or_end('.'),
    comma,
    km_point: comma + 1 + km.find_or_end('.'),
    end,
    width: line.size,
  }
}

proof fn line_has_its_shape(line: [u8]) {
  require is_quick(line, 0, line.size)
  claim shape_of(line).fits(line, 0)
}

pub spec fn Layout.unit(self) -> Int { unit_of(@unit_places) }

// What a scan finds in the text of a line and the next is true of their numbers.
pub proof fn next_line_follows(layout: Layout, text: [u8], line: Int) {
  require layout.goes_on(text, line)

  spec shape = layout.shape()
  spec at = line * layout.width
  spec next = at + layout.width
  claim shape.fits(text, at) and shape.fits(text, next)
  claim shape.time(text, at) <= shape.time(text, next)
  claim shape.distance(text, at) <= shape.distance(text, next)
  claim if layout.is_compact() {
    layout.is_before_step(text, line)
      == (shape.distance(text, at) / layout.unit() < shape.distance(text, next) / layout.unit())
  }

  (width, comma, point, end) = (layout.width, at + shape.comma, at + shape.km_point, at + shape.end)
  text_order_is_number_order(text, at, at + shape.point, comma, comma, width, 1000)
  text_order_is_number_order(text, comma + 1, point, end, end, width, 1_000_000)
  if layout.is_compact() {
    text_order_is_number_order(
      text,
      comma + 1,
      point,
      at + layout.below_unit,
      end,
      width,
      1_000_000,
    )
    digits_give_units(layout, text, at)
    digits_give_units(layout, text, next)
  }
}

proof fn digits_give_units(layout: Layout, text: [u8], at: Int) {
  spec shape = layout.shape()
  spec distance = shape.distance(text, at)
  spec cut = at + layout.below_unit

  require layout.is_compact(), shape.fits(text, at)

  claim distance / layout.unit() * layout.unit()
    == number_at(text, at + shape.comma + 1, at + shape.km_point, cut, 1_000_000)
  claim (distance % layout.unit() == 0) == every i in cut..at + shape.end { text[i] == '0' }

  km_splits_at_unit(
    text,
    at + shape.comma + 1,
    at + shape.km_point,
    at + shape.end,
    layout.unit_places,
  )
}

// The run reader's test of whether the line at `at` is at a whole unit.
pub spec fn Layout.is_at_unit(self, text: [u8], at: Int) -> Bool {
  0 <= at + @below_unit <= text.size - 8
    and text.load_le64(at + @below_unit) & @below_unit_bits == 0
}

pub proof fn word_shows_whole_unit(layout: Layout, text: [u8], at: Int) {
  require layout.is_compact(), layout.shape().fits(text, at), at + 64 <= text.size
  claim layout.is_at_unit(text, at) == (layout.shape().distance(text, at) % layout.unit() == 0)

  (cut, end) = (at + layout.below_unit, at + layout.shape().end)
  word = text.load_le64(cut) & layout.below_unit_bits
  digits_give_units(layout, text, at)
  bits_keep_digits(text, cut, layout.below_unit_bits, end - cut)
  prove (word == 0) == every k in 0..8 { byte_of(word, k) == 0 } by bits
}

proof fn bits_keep_digits(text: [u8], at: Int, bits: u64, digits: Int) {
  require 0 <= at <= text.size - 8, are_digit_bits(bits, digits)
  claim every k in 0..8 {
    byte_of(text.load_le64(at) & bits, k) == if k < digits { text[at + k] % 16 } else { 0 }
  }

  word = text.load_le64(at)
  loaded_word_has_bytes(text, at)
  prove every k in 0..8 {
    byte_of(word & bits, k) == if k < digits { byte_of(word, k) % 16 } else { 0 }
  } by bits
}
