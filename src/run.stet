// Scores a run of lines that share a layout. Only those on either side of a mark are read.
part proofs/run_times

import ./car_log { Reading }
import ./input { digit_at }
import ./layout { Layout, Steps, TimeOrder, longest_run, time_digit_offset }
import ./line_shape { Shape, is_quick, number_at }
import ./mark_sheet { several }
import ./quick_line { quick_line }
import ./route { Spacing }
import ./score_spec { Times }
import ./tracker { Tracker }
import ./units { Arrival, Distance, Time, mm_per_km }

// A run stops this many bytes short of its text's end, so that words can be read around any line.
const spare = 128

// Eight digits for each of several times: five for the seconds, and three for the milliseconds.
type TimeDigits = [u8; 8 * several]

// How many units lie between two marks.
type Apart = Distance where it >= 1

pub type RunReader {
  // The largest power of ten up to a km that the marks are multiples of.
  unit: Int,
  layout: Layout,
  steps: Steps = [0; longest_run / 4],
  left: TimeDigits = [0; 8 * several],
  reached: TimeDigits = [0; 8 * several],
}

pub fn RunReader.new(spacing: Spacing) -> RunReader {
  var unit = mm_per_km, unit_places = 0
  while spacing % unit != 0 { (unit, unit_places) = (unit / 10, unit_places + 1) }
  prove Shape { point: 1, comma: 1, km_point: 3, end: 3, width: 4 }.fits("0,0\n", 0)
  RunReader { unit, layout: Layout.of_line("0,0\n", unit_places) }
}

// The first `width` bytes of `text` are the line of the tracker's last reading. Adds the lines
// after it, for as long as they're like it and plainly valid, and returns their size.
pub fn RunReader.add(edit self, edit tracker: Tracker, text: [u8], width: Size) -> Size {
  proved require is_quick(text, 0, width)

  proof line_shape.quick_in_part(text, 0, width, width)
  if not @layout.fits(text[..width]) {
    @layout = Layout.of_line(text[..width], @layout.unit_places)
  }

  (size, steps) = @layout.scan(text, min(text.size - spare, longest_run), edit @steps)

  // If the last line's numbers are in range, then so are the others'.
  (last, _) = quick_line(text, size) else return 0

  // If the car took one step for each unit, the steps can be counted off to find the marks. The
  // finish may not be at a whole unit.
  is_regular = steps == last.distance / @unit - tracker.last.distance / @unit
  if is_regular and @layout.is_compact() and last.distance < tracker.sheet.route.schedule.finish {
    @count_off_marks(edit tracker, text, size, steps)
  } else {
    search_for_marks(edit tracker, @layout, text, size, last)
  }

  tracker.add_in_order(last)
  size
}

// The run's last line starts at `last_line`.
fn search_for_marks(
  edit tracker: Tracker,
  layout: Layout,
  text: [u8],
  last_line: Size,
  last: Reading,
) {
  var line: Size = 0, stride = 0
  while tracker.next_change() <= last.distance {
    place = tracker.next_change()

    // The car probably took as many lines to get there as it did last time.
    var found = if tracker.is_on_mark() { line } else { min(line + stride, last_line) }
    while layout.distance(text, found) < place { found += layout.width }
    while layout.distance(text, found - layout.width) >= place { found -= layout.width }
    if not tracker.is_on_mark() { stride = found - line }
    tracker.add_in_order(layout.reading(text, found - layout.width))
    tracker.add_in_order(layout.reading(text, found))
    line = found
  }
}

fn RunReader.count_off_marks(
  edit self,
  edit tracker: Tracker,
  text: [u8],
  last_line: Size,
  steps: Size,
) {
  // This ends the lines of the last unit.
  @steps[steps] = u16(last_line)
  if tracker.is_on_mark() {
    tracker.add_in_order(@layout.reading(text, last_on_unit(@layout, text, 0, @steps[0])))
  }

  apart = tracker.sheet.route.spacing / @unit
  var first = (tracker.next_mark - 1) / @unit - tracker.last.distance / @unit
  while first < steps {
    count = min((steps - first).ceil_div(apart), several)
    @pass_steps(edit tracker, text, first, apart, count)
    first += count * apart
  }
}

// Passes `count` marks, which are at the step `first` and at those `apart` from it.
inline fn RunReader.pass_steps(
  edit self,
  edit tracker: Tracker,
  text: [u8],
  first: Size,
  apart: Apart,
  count: Size,
) {
  claim identical(@layout, old @layout) and @steps == old @steps and @unit == old @unit
  claim tracker.has_more_marks(old tracker, count)
  claim every mark in 0..count {
    are_step_times(
      @layout,
      text,
      @steps,
      first + mark * apart,
      tracker.sheet.times[old tracker.sheet.times.size + mark],
    )
  }

  steps = @steps[first..]
  if gather_times(@layout, text, steps, apart, count, edit @left, edit @reached) {
    gather_stops(@layout, text, steps, apart, count, edit @left)
  }

  prove every mark in 0..count {
    has_time(@layout, @left, mark, text, leaving_line(@layout, text, @steps, first + mark * apart))
      and has_time(
        @layout,
        @reached,
        mark,
        text,
        reaching_line(@layout, @steps, first + mark * apart),
      )
  }

  tracker.pass_several(count, (edit left, edit reached) => {
    convert_times(@layout, @left, @reached, count, edit left, edit reached)
  })
}

// A mark is reached at the line after its step. It's left at the line before, unless the car was
// exactly on it. Returns true if the car may have stayed on a mark for more than a line.
simd fn gather_times(
  layout: Layout,
  text: [u8],
  steps: [u16],
  apart: Apart,
  count: Size,
  edit left: TimeDigits,
  edit reached: TimeDigits,
) -> Bool {
  require count <= several, layout.width <= 32, layout.below_unit <= 32, text.size >= spare
  claim every mark in 0..count { is_gathered(layout, text, steps, apart, mark, left, reached) }
  claim result or every mark in 0..count { not may_stay(layout, text, steps, mark * apart) }

  (width, below_unit, below_bits) = (layout.width, layout.below_unit, layout.below_unit_bits)
  order = layout.time_order
  last_start = text.size - spare
  var least_past = u64.max_value(), step = 0
  for mark in 0..count {
    invariant step == mark * apart
    invariant every done in 0..mark { is_gathered(layout, text, steps, apart, done, left, reached) }
    invariant least_past == 0
      or every done in 0..mark { not may_stay(layout, text, steps, done * apart) }

    before = Int(steps[step])
    if before > last_start { panic("a run stops short of its text's end") }
    after = before + width
    past = text.load_le64(after + below_unit) & below_bits
    least_past = min(least_past, past | (text.load_le64(after + below_unit + width) & below_bits))
    copy_time(text, after, order, edit reached, mark)
    copy_time(text, if past == 0 { after } else { before }, order, edit left, mark)
    step += apart
  }

  least_past == 0
}

// Mends the times at which the marks were left, where the car stayed on them.
simd fn gather_stops(
  layout: Layout,
  text: [u8],
  steps: [u16],
  apart: Apart,
  count: Size,
  edit left: TimeDigits,
) {
  proved require every mark in 0..count {
    has_time(layout, left, mark, text, passing_line(layout, text, steps, mark * apart))
  }

  claim every mark in 0..count {
    has_time(layout, left, mark, text, leaving_line(layout, text, steps, mark * apart))
  }

  for mark in 0..count {
    invariant every done in 0..mark {
      has_time(layout, left, done, text, leaving_line(layout, text, steps, done * apart))
    }

    invariant every later in mark..count {
      has_time(layout, left, later, text, passing_line(layout, text, steps, later * apart))
    }

    step = mark * apart
    after = steps[step] + layout.width
    if text.load_le64(after + layout.below_unit) & layout.below_unit_bits != 0 { continue }
    line = last_on_unit(layout, text, after, steps[step + 1])
    copy_time(text, line, layout.time_order, edit left, mark)
  }
}

inline fn copy_time(
  text: [u8],
  line: Size,
  order: TimeOrder,
  edit digits: TimeDigits,
  index: Size,
) {
  require line + 16 <= text.size, index < several
  claim every k in 0..8 { digits[8 * index + k] == text[line + order[k]] }
  claim every i in 0..digits.size { i / 8 == index or digits[i] == (old digits)[i] }

  var bytes = [u8(0); 16], picked = [u8(0); 16]
  for k in 0..16 { bytes[k] = text[line + k] }
  for k in 0..16 { picked[k] = bytes[order[k]] }
  for k in 0..8 { digits[8 * index + k] = picked[k] }
}

// The line at `first` is at a whole unit. Returns the last that's still there, up to `next_step`.
inline fn last_on_unit(layout: Layout, text: [u8], first: Size, next_step: Size) -> Size {
  claim result == last_at_unit(layout, text, first, next_step)

  var line = first
  while line < next_step
      and text.load_le64(line + layout.width + layout.below_unit) & layout.below_unit_bits == 0 {
    invariant last_at_unit(layout, text, line, next_step)
      == last_at_unit(layout, text, first, next_step)

    line += layout.width
  }

  line
}

// Converts at least `count` times of each kind.
simd fn convert_times(
  layout: Layout,
  left_digits: TimeDigits,
  reached_digits: TimeDigits,
  count: Size,
  edit left: [Time],
  edit reached: [Arrival],
) {
  require count <= several, left.size == several, reached.size == several
  claim every i in 0..count {
    left[i] == time_of(layout, left_digits, i) and reached[i] == time_of(layout, reached_digits, i)
  }

  for group in 0..count.ceil_div(8) {
    invariant every i in 0..8 * group {
      left[i] == time_of(layout, left_digits, i)
        and reached[i] == time_of(layout, reached_digits, i)
    }

    at = 8 * group
    (lefts, reacheds) =
      (eight_times(layout, left_digits, at), eight_times(layout, reached_digits, at))
    for k in 0..8 { left[at + k] = Time(lefts[k]) }
    for k in 0..8 { reached[at + k] = Arrival(reacheds[k]) }
  }
}

// Each step joins pairs of groups of digits.
inline fn eight_times(layout: Layout, digits: TimeDigits, first: Size) -> [i32; 8] {
  require first + 8 <= several
  claim every k in 0..8 { result[k] == time_of(layout, digits, first + k) }

  var twos = [i16(0); 32], fours = [i32(0); 16], times = [i32(0); 8]
  for k in 0..32 {
    invariant every done in 0..k {
      twos[done] == pair_of(layout, digits, first + done / 4, done % 4)
    }

    proof product_joins_pair(layout, digits, first, k)
    pair = digits.load_le16(8 * first + 2 * k) & layout.time_bits[k]
    twos[k] = i16((pair *% (10 * 256 + 1)) >> 8)
  }

  for k in 0..16 { fours[k] = i32(twos[2 * k]) * 100 + i32(twos[2 * k + 1]) }
  for k in 0..8 { times[k] = fours[2 * k] * 10_000 + fours[2 * k + 1] }
  times
}
