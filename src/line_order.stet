// Why two numbers of one shape can be compared as text. Nothing here is built.
import ./input { Scale, digit_at, eight_places }
import ./line_shape { is_number, number_at }

// These compare the bytes in `from..to` with those that are `width` further on, in the next line.
pub spec fn has_rise(text: [u8], from: Int, to: Int, width: Int) -> Bool {
  any i in from..to { change_at(text, i, width) > 0 }
}

pub spec fn is_in_order(text: [u8], from: Int, to: Int, width: Int) -> Bool {
  every i in from..to {
    if change_at(text, i, width) < 0 { has_rise(text, from, i, width) }
  }
}

pub spec fn change_at(text: [u8], at: Int, width: Int) -> Int {
  if 0 <= at <= at + width < text.size { Int(text[at + width]) - text[at] } else { 0 }
}

// This is about a number's digits up to `cut`, which may be its end.
pub proof fn text_order_is_number_order(
  text: [u8],
  start: Int,
  point: Int,
  cut: Int,
  end: Int,
  width: Int,
  scale: Scale,
) {
  require width > 0, point <= cut <= end, is_in_order(text, start, end, width)
  require is_number(text, start, point, end),
    is_number(text, start + width, point + width, end + width)

  spec above = number_at(text, start, point, cut, scale)
  spec below = number_at(text, start + width, point + width, cut + width, scale)
  claim above <= below
  claim if scale == 1_000_000 and cut <= point + 7 {
    (above < below) == has_rise(text, start, cut, width)
  }

  rise = first_change(text, start, cut, width)
  first_rise_decides(text, point - 8, start, point, width, rise)
  if rise > point {
    first_rise_decides(text, point + 1, point + 1, cut, width, rise)
  }
}

spec fn first_change(text: [u8], from: Int, to: Int, width: Int) -> Int {
  require from <= to
  decreases to - from
  claim from <= result <= to and (result == to or change_at(text, result, width) != 0)
  claim every i in from..result { change_at(text, i, width) == 0 }

  if from == to or change_at(text, from, width) != 0 { return from }
  first_change(text, from + 1, to, width)
}

proof fn first_rise_decides(text: [u8], first: Int, from: Int, to: Int, width: Int, rise: Int) {
  require width > 0, first <= from <= rise, 0 <= from, to + width <= text.size
  require every i in from..to { '0' <= text[i] <= '9' and '0' <= text[i + width] <= '9' }
  require every i in from..rise { change_at(text, i, width) == 0 }
  require rise >= to or change_at(text, rise, width) > 0

  spec above = eight_places(text, first, from, to)
  spec below = eight_places(text, first + width, from + width, to + width)
  claim if rise < min(to, first + 8) { above < below } else { above == below }

  prove every i in first..min(rise, first + 8) {
    digit_at(text, i, from, to) == digit_at(text, i + width, from + width, to + width)
  }
}

pub type UnitPlaces = Int where 0 <= it <= 6

// The millimeters in 10^-places km.
pub spec fn unit_of(places: UnitPlaces) -> Int {
  claim result >= 1

  match places {
    0 => 1_000_000
    1 => 100_000
    2 => 10_000
    3 => 1000
    4 => 100
    5 => 10
    else => 1
  }
}

// A km's digits down to its unit give its whole units, and the rest give what's left over.
pub proof fn km_splits_at_unit(text: [u8], start: Int, point: Int, end: Int, places: UnitPlaces) {
  require is_number(text, start, point, end), end <= point + 7

  spec cut = min(point + 1 + places, end)
  spec whole_units = number_at(text, start, point, cut, 1_000_000)
  spec rest = number_at(text, start, point, end, 1_000_000) - whole_units
  claim whole_units % unit_of(places) == 0 and 0 <= rest < unit_of(places)
  claim (rest == 0) == every i in cut..end { text[i] == '0' }

  first = point + 1
  prove every i in first..first + 8 {
    digit_at(text, i, first, cut)
      == if i < first + places { digit_at(text, i, first, end) } else { 0 }
  }
}
