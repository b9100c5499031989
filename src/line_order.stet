// Why two numbers of one shape can be compared as text. Nothing here is built.

// These compare the bytes in `from..to` with those that are `width` further on, in the next line.
pub spec fn has_rise(text: [u8], from: Int, to: Int, width: Int) -> Bool {
  any i in from..to { change_at(text, i, width) > 0 }
}

pub spec fn is_in_order(text: [u8], from: Int, to: Int, width: Int) -> Bool {
  every i in from..to {
    if change_at(text, i, width) < 0 { has_rise(text, from, i, width) }
  }
}

pub spec fn change_at(text: [u8], at: Int, width: Int) -> Int {
  if 0 <= at <= at + width < text.size { Int(text[at + width]) - text[at] } else { 0 }
}
