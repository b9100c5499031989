// Scores a run of lines that share a layout. Only those on either side of a mark, a restart or a
// move in an overshoot are read.
part proofs/run, proofs/run_times

import ./car_log { Reading, is_left, is_reached }
import ./layout {
  Layout, Steps, TimeOrder, longest_run, next_line_follows, time_digit_offset,
  word_shows_whole_unit,
}
import ./line_order { unit_of }
import ./line_shape { Shape, is_quick, quick_in_part, shape_gives_reading }
import ./log_spec { reading_on }
import ./mark_sheet { several }
import ./quick_line { quick_line }
import ./route { Spacing, spaced_up_to }
import ./score_spec { Times }
import ./tracker { Tracker, ends_with, passed_marks_stand }
import ./units { Arrival, Distance, Time, max_distance, max_time, mm_per_km }

// A run stops this many bytes short of its text's end, so that words can be read around any line.
const spare = 128

// Eight digits for each of several times: five for the seconds, and three for the milliseconds.
type TimeDigits = [u8; 8 * several]

// How many units lie between two marks.
type Apart = Distance where it >= 1

pub type RunReader {
  // The largest power of ten up to a km that divides the spacing's whole millimeters.
  pub readonly unit: Int,
  layout: Layout,
  steps: Steps = [0; longest_run / 4],
  left: TimeDigits = [0; 8 * several],
  reached: TimeDigits = [0; 8 * several],
}
  claim @unit == @layout.unit()

// If the spacing isn't a whole number of millimeters, the marks needn't be at multiples of the
// unit. That's safe, since `add` then never counts them off by units, and searches for each one
// instead.
pub fn RunReader.new(spacing: Spacing) -> RunReader {
  claim spacing.whole_mm() % result.unit == 0

  var unit = mm_per_km, unit_places = 0
  while spacing.whole_mm() % unit != 0 {
    invariant 0 <= unit_places <= 6 and unit == unit_of(unit_places)

    (unit, unit_places) = (unit / 10, unit_places + 1)
  }

  prove Shape { point: 1, comma: 1, km_point: 3, end: 3, width: 4 }.fits("0,0\n", 0)
  RunReader { unit, layout: Layout.of_line("0,0\n", unit_places) }
}

// `text` starts with a line of this width for each of these readings, which are in order.
pub spec fn starts_with_run(text: [u8], width: Int, readings: [Reading]) -> Bool {
  every line in 0..readings.size {
    is_line_for(text, line * width, width, readings[line])
      and (line == 0 or readings[line].follows(readings[line - 1]))
  }
}

pub spec fn is_line_for(text: [u8], at: Int, width: Int, reading: Reading) -> Bool {
  is_quick(text, at, at + width) and reading_on(text[at..at + width - 1]) == reading
}

// The first `width` bytes of `text` are the line of the tracker's last reading. Adds the lines
// after it, for as long as they're like it and plainly valid, and returns their size.
pub fn RunReader.add(edit self, edit tracker: Tracker, text: [u8], width: Size) -> Size {
  proved require tracker.is_up_to_date(), tracker.sheet.route.spacing.whole_mm() % @unit == 0
  proved require tracker.readings.size > 0, is_line_for(text, 0, width, tracker.last)
  claim @unit == old @unit and tracker.is_for(old tracker.sheet.route, old tracker.sheet.delays)
  claim tracker.is_up_to_date() and (old tracker.readings).is_prefix_of(tracker.readings)
  claim result == (tracker.readings.size - old tracker.readings.size) * width
  claim starts_with_run(text, width, tracker.readings[old tracker.readings.size - 1..])

  proof quick_in_part(text, 0, width, width)
  if not @layout.fits(text[..width]) {
    @layout = Layout.of_line(text[..width], @layout.unit_places)
  }

  (size, steps) = @layout.scan(text, min(text.size - spare, longest_run), edit @steps)

  // If the last line's numbers are in range, then so are the others'.
  (last, next) = quick_line(text, size) else return 0
  spec run = Run.of_text(@layout, text, size / width, tracker.readings[..tracker.readings.size - 1])
  proof {
    quick_line_has_numbers(@layout, text, 0, width, tracker.last)
    quick_line_has_numbers(@layout, text, size, next, last)
    scan_gives_run(@layout, text, size / width, run.earlier, tracker.last, last)
    prove tracker.readings == run.up_to(0)
  }

  // If the car took one step for each unit, the steps can be counted off to find the marks. That
  // stops near the finish, where the marks are no longer the multiples of the spacing. Nor would
  // it find a restart, or marks that are unevenly apart because each was rounded.
  is_regular = steps == last.distance / @unit - tracker.last.distance / @unit
  is_evenly_marked = tracker.sheet.route.spacing.is_whole_mm()
    and last.distance <= spaced_up_to(tracker.sheet.route.schedule.finish)
  is_in_one_stage = last.distance <= tracker.start_place
  if is_regular and @layout.is_compact() and is_evenly_marked and is_in_one_stage {
    // This ends the lines of the last unit.
    @steps[steps] = u16(size)
    proof regular_steps_end_units(run, @layout, text, @steps, steps)
    @count_off_marks(edit tracker, text, steps, proof_only(run))
  } else {
    search_for_marks(edit tracker, @layout, text, size, last, proof_only(run))
  }

  proof line_is_in_run(run, @layout, text, run.last_line())
  tracker.skip_to(last, proof_only(run.log()))
  size
}

// The run's last line starts at `last_line`.
fn search_for_marks(
  edit tracker: Tracker,
  layout: Layout,
  text: [u8],
  last_line: Size,
  last: Reading,
  run: ProofOnly<Run>,
) {
  proved require run.is_in(layout, text), run.is_read_to(tracker, 0)
  proved require last_line == run.last_line() * layout.width, last == run.last()
  claim tracker.is_for(old tracker.sheet.route, old tracker.sheet.delays)
  claim tracker.is_behind(run.log()) and tracker.last_mark <= last.distance < tracker.next_change()

  var line: Size = 0, stride = 0
  spec var number = 0
  spec var stride_lines = 0
  proof tracker_is_behind(run, layout, text, tracker, 0)
  while tracker.next_change() <= last.distance {
    invariant run.is_read_to(tracker, number) and line == number * layout.width
    invariant stride_lines >= 0 and stride == stride_lines * layout.width

    proof tracker_is_behind(run, layout, text, tracker, number)

    // The car probably took as many lines to get there as it did last time.
    guess = if tracker.is_on_mark() { line } else { min(line + stride, last_line) }
    spec guessed = if tracker.is_on_mark() {
      number
    } else {
      min(number + stride_lines, run.last_line())
    }

    found = first_line_at(layout, text, tracker.next_change(), guess, run, proof_only(guessed))
    spec found_number = found / layout.width
    prove found_number > number
    if not tracker.is_on_mark() {
      stride = found - line
      spec stride_lines = found_number - number
    }

    proof {
      line_is_in_run(run, layout, text, found_number - 1)
      line_is_in_run(run, layout, text, found_number)
      prove tracker.is_behind(run.up_to(found_number - 1))
    }

    tracker.skip_to(
      layout.reading(text, found - layout.width),
      proof_only(run.up_to(found_number - 1)),
    )
    tracker.add_in_order(layout.reading(text, found))
    line = found
    spec number = found_number
  }
}

// Where the first line that isn't short of `place` starts. The search starts at `guess`.
inline fn first_line_at(
  layout: Layout,
  text: [u8],
  place: Int,
  guess: Size,
  run: ProofOnly<Run>,
  guessed: ProofOnly<Int>,
) -> Size {
  proved require run.is_in(layout, text), run.distance(0) < place <= run.last().distance
  proved require 0 <= guessed <= run.last_line(), guess == guessed * layout.width
  claim result == result / layout.width * layout.width
    and 0 < result / layout.width <= run.last_line()
  claim run.distance(result / layout.width - 1) < place <= run.distance(result / layout.width)

  var found = guess
  spec var number = guessed
  while layout.distance(text, found) < place {
    invariant 0 <= number <= run.last_line() and found == number * layout.width
    invariant run.has_line(layout, text, number, found)

    found += layout.width
    spec number += 1
  }

  while layout.distance(text, found - layout.width) >= place {
    invariant 0 < number <= run.last_line() and found == number * layout.width
    invariant run.has_line(layout, text, number - 1, found - layout.width)
      and place <= run.distance(number)

    found -= layout.width
    spec number -= 1
  }

  found
}

fn RunReader.count_off_marks(
  edit self,
  edit tracker: Tracker,
  text: [u8],
  steps: Size,
  run: ProofOnly<Run>,
) {
  proved require run.has_steps(@layout, text, @steps, steps), run.is_read_to(tracker, 0)
  proved require tracker.sheet.route.spacing.is_whole_mm()
  proved require tracker.sheet.route.spacing.whole_mm() % @unit == 0
  proved require run.last().distance <= spaced_up_to(tracker.sheet.route.schedule.finish)
  claim identical(@layout, old @layout)
    and tracker.is_for(old tracker.sheet.route, old tracker.sheet.delays)
  claim tracker.agrees_with(run.log())
    and tracker.last_mark <= run.last().distance < tracker.next_mark

  proof tracker_is_behind(run, @layout, text, tracker, 0)
  if tracker.is_on_mark() {
    line = last_on_unit(@layout, text, 0, @steps[0])
    spec number = line / @layout.width
    proof stay_on_mark_ends(run, @layout, text, @steps, steps, tracker)
    proof line_is_in_run(run, @layout, text, number)
    tracker.skip_to(@layout.reading(text, line), proof_only(run.up_to(number)))
  }

  proof passed_marks_stand(tracker, run.log())
  apart = tracker.sheet.route.spacing.whole_mm() / @unit
  var first = (tracker.next_mark - 1) / @unit - tracker.last.distance / @unit
  proof first_step_is_found(run, @unit, steps, tracker, first)
  while first < steps {
    // The marks so far have their times, and `first` is the step of the next.
    invariant run.is_counted_to(@unit, steps, tracker, first)

    count = min((steps - first).ceil_div(apart), several)
    spec before = tracker
    @pass_steps(edit tracker, text, first, apart, count)
    proof marks_are_counted(run, @layout, text, @steps, steps, before, tracker, first, apart, count)
    first += count * apart
  }
}

// Passes `count` marks, which are at the step `first` and at those `apart` from it.
inline fn RunReader.pass_steps(
  edit self,
  edit tracker: Tracker,
  text: [u8],
  first: Size,
  apart: Apart,
  count: Size,
) {
  claim identical(@layout, old @layout) and @steps == old @steps and @unit == old @unit
  claim tracker.has_more_marks(old tracker, count)
  claim every mark in 0..count {
    are_step_times(
      @layout,
      text,
      @steps,
      first + mark * apart,
      tracker.sheet.times[old tracker.sheet.times.size + mark],
    )
  }

  steps = @steps[first..]
  if gather_times(@layout, text, steps, apart, count, edit @left, edit @reached) {
    gather_stops(@layout, text, steps, apart, count, edit @left)
  }

  // Each mark now has the digits of the lines at which it was left and reached.
  prove every mark in 0..count {
    has_time(@layout, @left, mark, text, leaving_line(@layout, text, @steps, first + mark * apart))
      and has_time(
        @layout,
        @reached,
        mark,
        text,
        reaching_line(@layout, @steps, first + mark * apart),
      )
  }

  tracker.pass_several(count, (edit left, edit reached) => {
    convert_times(@layout, @left, @reached, count, edit left, edit reached)
  })

  // The sheet has the times that those digits spell.
  prove every mark in 0..count {
    times = tracker.sheet.times[old tracker.sheet.times.size + mark]
    times.left == time_of(@layout, @left, mark)
      and times.reached == time_of(@layout, @reached, mark)
  }
}

// A mark is reached at the line after its step. It's left at the line before, unless the car was
// exactly on it. Returns true if the car may have stayed on a mark for more than a line.
simd fn gather_times(
  layout: Layout,
  text: [u8],
  steps: [u16],
  apart: Apart,
  count: Size,
  edit left: TimeDigits,
  edit reached: TimeDigits,
) -> Bool {
  require count <= several, layout.width <= 32, layout.below_unit <= 32, text.size >= spare
  claim every mark in 0..count { is_gathered(layout, text, steps, apart, mark, left, reached) }
  claim result or every mark in 0..count { not may_stay(layout, text, steps, mark * apart) }

  (width, below_unit, below_bits) = (layout.width, layout.below_unit, layout.below_unit_bits)
  order = layout.time_order
  last_start = text.size - spare
  var least_past = u64.max_value(), step = 0
  for mark in 0..count {
    invariant step == mark * apart
    invariant every done in 0..mark { is_gathered(layout, text, steps, apart, done, left, reached) }
    invariant least_past == 0
      or every done in 0..mark { not may_stay(layout, text, steps, done * apart) }

    before = Int(steps[step])
    if before > last_start { panic("a run stops short of its text's end") }
    after = before + width
    past = text.load_le64(after + below_unit) & below_bits
    least_past = min(least_past, past | (text.load_le64(after + below_unit + width) & below_bits))
    copy_time(text, after, order, edit reached, mark)
    copy_time(text, if past == 0 { after } else { before }, order, edit left, mark)
    step += apart
  }

  least_past == 0
}

// Mends the times at which the marks were left, where the car stayed on them.
simd fn gather_stops(
  layout: Layout,
  text: [u8],
  steps: [u16],
  apart: Apart,
  count: Size,
  edit left: TimeDigits,
) {
  proved require every mark in 0..count {
    has_time(layout, left, mark, text, passing_line(layout, text, steps, mark * apart))
  }

  claim every mark in 0..count {
    has_time(layout, left, mark, text, leaving_line(layout, text, steps, mark * apart))
  }

  for mark in 0..count {
    invariant every done in 0..mark {
      has_time(layout, left, done, text, leaving_line(layout, text, steps, done * apart))
    }

    invariant every later in mark..count {
      has_time(layout, left, later, text, passing_line(layout, text, steps, later * apart))
    }

    step = mark * apart
    after = steps[step] + layout.width
    if text.load_le64(after + layout.below_unit) & layout.below_unit_bits != 0 { continue }
    line = last_on_unit(layout, text, after, steps[step + 1])
    copy_time(text, line, layout.time_order, edit left, mark)
  }
}

inline fn copy_time(
  text: [u8],
  line: Size,
  order: TimeOrder,
  edit digits: TimeDigits,
  index: Size,
) {
  require line + 16 <= text.size, index < several
  claim every k in 0..8 { digits[8 * index + k] == text[line + order[k]] }
  claim every i in 0..digits.size { i / 8 == index or digits[i] == (old digits)[i] }

  var bytes = [u8(0); 16], picked = [u8(0); 16]
  for k in 0..16 { bytes[k] = text[line + k] }
  for k in 0..16 { picked[k] = bytes[order[k]] }
  for k in 0..8 { digits[8 * index + k] = picked[k] }
}

// The line at `first` is at a whole unit. Returns the last that's still there, up to `next_step`.
inline fn last_on_unit(layout: Layout, text: [u8], first: Size, next_step: Size) -> Size {
  claim result == last_at_unit(layout, text, first, next_step)

  var line = first
  while line < next_step
      and text.load_le64(line + layout.width + layout.below_unit) & layout.below_unit_bits == 0 {
    invariant last_at_unit(layout, text, line, next_step)
      == last_at_unit(layout, text, first, next_step)

    line += layout.width
  }

  line
}

// Converts at least `count` times of each kind.
simd fn convert_times(
  layout: Layout,
  left_digits: TimeDigits,
  reached_digits: TimeDigits,
  count: Size,
  edit left: [Time],
  edit reached: [Arrival],
) {
  require count <= several, left.size == several, reached.size == several
  claim every i in 0..count {
    left[i] == time_of(layout, left_digits, i) and reached[i] == time_of(layout, reached_digits, i)
  }

  for group in 0..count.ceil_div(8) {
    at = 8 * group
    (lefts, reacheds) =
      (eight_times(layout, left_digits, at), eight_times(layout, reached_digits, at))
    for k in 0..8 { left[at + k] = Time(lefts[k]) }
    for k in 0..8 { reached[at + k] = Arrival(reacheds[k]) }
  }
}

// Each step joins pairs of groups of digits.
inline fn eight_times(layout: Layout, digits: TimeDigits, first: Size) -> [i32; 8] {
  require first + 8 <= several
  claim every k in 0..8 { result[k] == time_of(layout, digits, first + k) }

  var twos = [i16(0); 32], fours = [i32(0); 16], times = [i32(0); 8]
  for k in 0..32 {
    invariant every done in 0..k {
      twos[done] == pair_of(layout, digits, first + done / 4, done % 4)
    }

    proof product_joins_pair(layout, digits, first, k)
    pair = digits.load_le16(8 * first + 2 * k) & layout.time_bits[k]
    twos[k] = i16((pair *% (10 * 256 + 1)) >> 8)
  }

  for k in 0..16 { fours[k] = i32(twos[2 * k]) * 100 + i32(twos[2 * k + 1]) }
  for k in 0..8 { times[k] = fours[2 * k] * 10_000 + fours[2 * k + 1] }
  times
}
