// Ties the places of a line's digits to its reading, for the quick readers. Nothing here is built.
import ./input { Scale, eight_places, number_in, scaled }
import ./log_spec { reading_on }
import ./units { max_distance, max_time }

// Where a line has its two numbers, and its size with its ending. A number with no point has that
// at its end.
pub spec data Shape { point: Int, comma: Int, km_point: Int, end: Int, width: Int }

pub spec fn Shape.is_sound(self) -> Bool {
  are_number_places(0, @point, @comma)
    and are_number_places(@comma + 1, @km_point, @end)
    and @end < @width <= @end + 2
}

pub spec fn are_number_places(start: Int, point: Int, end: Int) -> Bool {
  start < point <= start + 8 and (end == point or point + 1 < end <= point + 17)
}

pub spec fn is_number(text: [u8], start: Int, point: Int, end: Int) -> Bool {
  0 <= start
    and end <= text.size
    and are_number_places(start, point, end)
    and every i in start..end {
      if i == point { text[i] == '.' } else { '0' <= text[i] <= '9' }
    }
}

// The line that starts at `at` has this shape.
pub spec fn Shape.fits(self, text: [u8], at: Int) -> Bool {
  @is_sound()
    and 0 <= at <= text.size - @width
    and is_number(text, at, at + @point, at + @comma)
    and text[at + @comma] == ','
    and is_number(text, at + @comma + 1, at + @km_point, at + @end)
    and (@width == @end + 1 or text[at + @end] == '\r')
    and text[at + @width - 1] == '\n'
}

pub spec fn Shape.has_digit_at(self, offset: Int) -> Bool {
  0 <= offset < @end and offset != @point and offset != @comma and offset != @km_point
}

// The line with this shape whose digits are all 0.
pub spec fn Shape.least_at(self, offset: Int) -> u8 {
  if @has_digit_at(offset) { return '0' }
  if offset == @comma { return ',' }
  if offset < @end { '.' } else if offset < @width - 1 { '\r' } else { '\n' }
}

pub spec fn Shape.allows(self, offset: Int, byte: u8) -> Bool {
  if @has_digit_at(offset) { '0' <= byte <= '9' } else { byte == @least_at(offset) }
}

pub proof fn fits_byte_by_byte(shape: Shape, text: [u8], at: Int) {
  require shape.is_sound(), 0 <= at <= text.size - shape.width
  claim shape.fits(text, at) == every i in at..at + shape.width { shape.allows(i - at, text[i]) }
}

// `at..next` is one whole line, as a logger writes it.
pub spec fn is_quick(text: [u8], at: Int, next: Int) -> Bool {
  claim if result {
    0 <= at < next <= text.size
      and '0' <= text[at] <= '9'
      and text[next - 1] == '\n'
      and not text[at..next - 1].has('\n')
  }

  any shape: Shape { shape.fits(text, at) and next == at + shape.width }
}

pub spec fn number_at(text: [u8], start: Int, point: Int, end: Int, scale: Scale) -> Int {
  opaque

  claim result >= 0

  whole = eight_places(text, point - 8, start, point)
  scaled(whole, eight_places(text, point + 1, point + 1, end), scale)
}

pub spec fn Shape.time(self, text: [u8], at: Int) -> Int {
  number_at(text, at, at + @point, at + @comma, 1000)
}

pub spec fn Shape.distance(self, text: [u8], at: Int) -> Int {
  number_at(text, at + @comma + 1, at + @km_point, at + @end, 1_000_000)
}

// A line that fits a shape has the reading that its digits there give, if that's in range.
pub proof fn shape_gives_reading(shape: Shape, text: [u8], at: Int) {
  require shape.fits(text, at)

  spec line = text[at..at + shape.width - 1]
  claim if reading_on(line) is some(reading) {
    reading.time == shape.time(text, at) and reading.distance == shape.distance(text, at)
  } else {
    shape.time(text, at) > max_time or shape.distance(text, at) > max_distance
  }

  (comma, end) = (at + shape.comma, at + shape.end)
  prove line[..shape.comma].trim() == text[at..comma]
  prove line[shape.comma + 1..].trim() == text[comma + 1..end]
  places_give_number(text, at, at + shape.point, comma, 1000)
}

proof fn places_give_number(text: [u8], start: Int, point: Int, end: Int, scale: Scale) {
  require is_number(text, start, point, end)
  claim number_in(text[start..end], scale) == number_at(text, start, point, end, scale)

  (whole, after_point) = text[start..end].cut('.')
  fraction = after_point else ['0']
  prove whole == text[start..point]
  prove eight_places(fraction, 0, 0, fraction.size) == eight_places(text, point + 1, point + 1, end)
}

pub proof fn quick_in_part(text: [u8], at: Int, next: Int, end: Int) {
  require is_quick(text, at, next), next <= end <= text.size
  claim is_quick(text[at..end], 0, next - at)
}
