// Scores a run of lines that share a layout. Only those on either side of a mark are read.
import hint
import ./car_log { Reading }
import ./layout { Layout, Steps, digit_bits, longest_run }
import ./quick_line { eight_digits, quick_line }
import ./route { Spacing }
import ./tracker { Tracker }
import ./units { Time, mm_per_km }

// A run stops this many bytes short of its text's end, so that words can be read around any line.
const spare = 128

// The most marks whose times are gathered at once.
const gathered_marks = 512

pub type RunReader {
  // The largest power of ten up to a km that the marks are multiples of, and its places in km.
  unit: Int,
  unit_places: Int,
  layout: Layout,
  steps: Steps = [0; longest_run / 4],

  // The digits of the times at some marks.
  left: [u64; gathered_marks] = [0; gathered_marks],
  reached: [u64; gathered_marks] = [0; gathered_marks],
}

pub fn RunReader.new(spacing: Spacing) -> RunReader {
  var unit = mm_per_km, unit_places = 0
  while spacing % unit != 0 { (unit, unit_places) = (unit / 10, unit_places + 1) }
  RunReader { unit, unit_places, layout: Layout.of_line("0,0\n", unit_places) }
}

// The first `width` bytes of `text` are the line of the tracker's last reading. Adds the lines
// after it, for as long as they're like it and plainly valid, and returns their size.
pub fn RunReader.add(edit self, edit tracker: Tracker, text: [u8], width: Size) -> Size {
  if not @layout.fits(text[..width]) { @layout = Layout.of_line(text[..width], @unit_places) }
  (size, steps) = @layout.scan(text[..min(text.size - spare, longest_run)], edit @steps)

  // If the last line's numbers are in range, then so are the others'.
  (last, _) = quick_line(text, size) else return 0

  // If the car took one step for each unit, the steps can be counted off to find the marks. The
  // finish may not be at a whole unit.
  is_regular = steps == last.distance / @unit - tracker.last.distance / @unit
  if is_regular and @layout.is_compact() and last.distance < tracker.route.schedule.finish {
    @count_off_marks(edit tracker, text, size, steps)
  } else {
    search_for_marks(edit tracker, @layout, text, size, last)
  }

  tracker.add_in_order(last)
  size
}

// The run's last line starts at `last_line`.
fn search_for_marks(
  edit tracker: Tracker,
  layout: Layout,
  text: [u8],
  last_line: Size,
  last: Reading,
) {
  var line: Size = 0, stride = 0
  while tracker.next_change() <= last.distance {
    place = tracker.next_change()

    // The car probably took as many lines to get there as it did last time.
    var found = if tracker.is_on_mark() { line } else { min(line + stride, last_line) }
    while layout.distance(text, found) < place { found += layout.width }
    while layout.distance(text, found - layout.width) >= place { found -= layout.width }
    if not tracker.is_on_mark() { stride = found - line }
    tracker.add_in_order(layout.reading(text, found - layout.width))
    tracker.add_in_order(layout.reading(text, found))
    line = found
  }
}

fn RunReader.count_off_marks(
  edit self,
  edit tracker: Tracker,
  text: [u8],
  last_line: Size,
  steps: Size,
) {
  // This ends the lines of the last unit.
  @steps[steps] = u16(last_line + @layout.below_unit)
  if tracker.is_on_mark() {
    tracker.add_in_order(@layout.reading(text, last_on_unit(@layout, text, 0, @steps[0])))
  }

  apart = tracker.route.spacing / @unit
  var first = (tracker.next_mark - 1) / @unit - tracker.last.distance / @unit
  while first < steps {
    count = min((steps - first).ceil_div(apart), gathered_marks)
    gather_times(@layout, text, @steps[first..], apart, edit @left[..count], edit @reached[..count])
    tracker.pass_several((edit left, edit reached) => {
      push_times(@layout, @left[..count], time => left.push(time))
      push_times(@layout, @reached[..count], time => reached.push(time))
    })

    first += count * apart
  }
}

// A mark is reached by the line after its step. It's left at the line before, or if the car was
// exactly on the mark, at the last line that says so.
fn gather_times(
  layout: Layout,
  text: [u8],
  steps: [u16],
  apart: Size,
  edit left: [u64],
  edit reached: [u64],
) {
  require left.size == reached.size, layout.width <= 32, layout.below_unit <= 32

  hint.no_inline()

  whole_bits = digit_bits(layout.seconds.whole)
  place_bits = layout.seconds.place_bits <<% (8 * min(layout.seconds.whole, 7))
  (width, below_unit, below_bits) = (layout.width, layout.below_unit, layout.below_unit_bits)
  var step: Size = 0
  for mark in 0..left.size {
    before = steps[step] - below_unit
    near = text[before..before + spare]
    past = near.load_le64(width + below_unit) & below_bits
    next_past = near.load_le64(2 * width + below_unit) & below_bits
    early = (near.load_le64(0) & whole_bits) | (near.load_le64(1) & place_bits)
    late = (near.load_le64(width) & whole_bits) | (near.load_le64(width + 1) & place_bits)
    reached[mark] = late
    left[mark] = if past == 0 { late } else { early }
    if past | next_past == 0 {
      line = last_on_unit(layout, text, before + width, steps[step + 1])
      left[mark] = (text.load_le64(line) & whole_bits) | (text.load_le64(line + 1) & place_bits)
    }

    step += apart
  }
}

// The line at `first` is at a whole unit. Returns the last that's still there, before `next_step`.
inline fn last_on_unit(layout: Layout, text: [u8], first: Size, next_step: Size) -> Size {
  var at = first + layout.below_unit
  while at < next_step and text.load_le64(at + layout.width) & layout.below_unit_bits == 0 {
    at += layout.width
  }

  at - layout.below_unit
}

// Each word starts with a time's digits, without the point.
simd fn push_times(layout: Layout, words: [u64], push: fn(Time)) {
  shift = 8 * (8 - layout.seconds.whole - layout.seconds.places)
  scale = u32(10.pow(3 - layout.seconds.places))
  for word in words { push(Time(u32.wrap(eight_digits(word <<% shift)) *% scale)) }
}
