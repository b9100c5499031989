// Why the few lines of a run that are read give the times that all of them would.
part of run

// The readings on a run's lines, and those of the log before it.
spec data Run { earlier: List<Reading>, readings: List<Reading> } where readings.size > 0

spec fn Run.of_text(layout: Layout, text: [u8], last_line: Int, earlier: [Reading]) -> Run {
  require last_line >= 0

  readings = range_list(0, last_line + 1).map(line => Reading {
    time: i32(min(layout.shape().time(text, line * layout.width), max_time)),
    distance: min(layout.shape().distance(text, line * layout.width), max_distance),
  })

  Run { earlier, readings }
}

spec fn Run.last_line(self) -> Int { @readings.size - 1 }

spec fn Run.last(self) -> Reading { @readings[@last_line()] }

spec fn Run.distance(self, line: Int) -> Int {
  if 0 <= line < @readings.size { @readings[line].distance } else { 0 }
}

spec fn Run.log(self) -> [Reading] { @earlier + @readings }

spec fn Run.up_to(self, line: Int) -> [Reading] {
  require 0 <= line <= @last_line()

  @earlier + @readings[..line + 1]
}

spec fn Run.is_read_to(self, tracker: Tracker, line: Int) -> Bool {
  0 <= line <= @last_line() and tracker.is_up_to_date() and tracker.readings == @up_to(line)
}

spec fn has_reading(layout: Layout, text: [u8], at: Int, reading: Reading) -> Bool {
  shape = layout.shape()
  shape.fits(text, at)
    and reading.time == shape.time(text, at)
    and reading.distance == shape.distance(text, at)
}

spec fn Run.has_line(self, layout: Layout, text: [u8], line: Int, at: Int) -> Bool {
  0 <= line <= @last_line() and has_reading(layout, text, at, @readings[line])
}

spec fn Run.is_in_order(self) -> Bool {
  (every reading in @earlier { @readings[0].follows(reading) }) and every j in 0..@readings.size {
    every i in 0..j { @readings[j].follows(@readings[i]) }
  }
}

spec fn Run.is_in(self, layout: Layout, text: [u8]) -> Bool {
  @is_in_order() and @has_lines(layout, text)
}

spec fn Run.has_lines(self, layout: Layout, text: [u8]) -> Bool {
  opaque

  @last_line() * layout.width + 64 <= text.size
    and every line in 0..@readings.size { @has_line(layout, text, line, line * layout.width) }
}

proof fn quick_line_has_numbers(layout: Layout, text: [u8], at: Int, next: Int, reading: Reading) {
  require layout.shape().fits(text, at), is_line_for(text, at, next - at, reading)
  claim has_reading(layout, text, at, reading)

  shape_gives_reading(layout.shape(), text, at)
}

proof fn later_line_follows(layout: Layout, text: [u8], line: Int, later: Int) {
  require line <= later, every i in line..later { layout.goes_on(text, i) }

  spec shape = layout.shape()
  claim shape.time(text, line * layout.width) <= shape.time(text, later * layout.width)
  claim shape.distance(text, line * layout.width) <= shape.distance(text, later * layout.width)

  // Each step gains at least one unit.
  claim if layout.is_compact() {
    layout.steps_up_to(text, later) - layout.steps_up_to(text, line)
      <= shape.distance(text, later * layout.width) / layout.unit()
        - shape.distance(text, line * layout.width) / layout.unit()
  }

  if line < later {
    later_line_follows(layout, text, line, later - 1)
    next_line_follows(layout, text, later - 1)
  }
}

proof fn scan_gives_run(
  layout: Layout,
  text: [u8],
  end: Int,
  earlier: [Reading],
  first: Reading,
  last: Reading,
) {
  require end >= 0,
    end * layout.width + 64 <= text.size,
    every line in 0..end { layout.goes_on(text, line) }
  require has_reading(layout, text, 0, first), has_reading(layout, text, end * layout.width, last)
  require every reading in earlier { first.follows(reading) }

  spec run = Run.of_text(layout, text, end, earlier)
  claim run.is_in(layout, text) and run.readings[0] == first and run.last() == last
  claim starts_with_run(text, layout.width, run.readings)

  prove every line in 0..end + 1 { run.has_line(layout, text, line, line * layout.width) } by {
    later_line_follows(layout, text, line, end)
    if line < end { next_line_follows(layout, text, line) }
  }

  prove every j in 0..end + 1 {
    every i in 0..j { run.readings[j].follows(run.readings[i]) }
  } by {
    later_line_follows(layout, text, i, j)
  }

  prove every line in 0..end + 1 {
    is_line_for(text, line * layout.width, layout.width, run.readings[line])
  } by {
    prove run.has_line(layout, text, line, line * layout.width)
    shape_gives_reading(layout.shape(), text, line * layout.width)
  }
}

proof fn line_is_in_run(run: Run, layout: Layout, text: [u8], line: Int) {
  require run.is_in(layout, text), 0 <= line <= run.last_line()
  claim run.has_line(layout, text, line, line * layout.width)
    and line * layout.width + 64 <= text.size
  claim ends_with(run.up_to(line), run.readings[line])
}

proof fn tracker_is_behind(run: Run, layout: Layout, text: [u8], tracker: Tracker, line: Int) {
  require run.is_in(layout, text), run.is_read_to(tracker, line)
  claim tracker.last == run.readings[line] and tracker.is_behind(run.log())
}

// Where a unit starts, counting from that of the run's first line.
spec fn Run.unit_start(self, unit: Int, nth: Int) -> Int {
  require unit > 0

  (@distance(0) / unit + nth) * unit
}

spec fn Run.is_in_unit(self, unit: Int, line: Int, nth: Int) -> Bool {
  unit > 0
    and 0 <= line <= @last_line()
    and @unit_start(unit, nth) <= @distance(line) < @unit_start(unit, nth + 1)
}

// The last line in the `nth` unit starts at `at`, and any line after it is in the next unit.
spec fn Run.ends_unit(self, layout: Layout, nth: Int, at: Int, is_last: Bool) -> Bool {
  opaque

  line = at / layout.width
  at == line * layout.width
    and @is_in_unit(layout.unit(), line, nth)
    and if is_last { line == @last_line() } else { @is_in_unit(layout.unit(), line + 1, nth + 1) }
}

// The run has a line in each unit, and `steps` has the last of each.
spec fn Run.has_steps(self, layout: Layout, text: [u8], steps: [u16], count: Int) -> Bool {
  @is_in(layout, text)
    and layout.is_compact()
    and 0 <= count < steps.size
    and @is_in_unit(layout.unit(), @last_line(), count)
    and every nth in 0..count + 1 { @ends_unit(layout, nth, steps[nth], is_last: nth == count) }
}

// With as many steps as units, none can have gained two.
proof fn steps_count_units(run: Run, layout: Layout, text: [u8], line: Int) {
  spec end = run.last_line()

  require run.is_in(layout, text), layout.is_compact(), 0 <= line <= end
  require every i in 0..end { layout.goes_on(text, i) }
  require layout.steps_up_to(text, end)
    == run.distance(end) / layout.unit() - run.distance(0) / layout.unit()

  claim run.is_in_unit(layout.unit(), line, layout.steps_up_to(text, line))

  line_is_in_run(run, layout, text, 0)
  line_is_in_run(run, layout, text, line)
  line_is_in_run(run, layout, text, end)
  later_line_follows(layout, text, 0, line)
  later_line_follows(layout, text, line, end)
}

proof fn regular_steps_end_units(run: Run, layout: Layout, text: [u8], steps: [u16], count: Int) {
  spec end = run.last_line()

  require run.is_in(layout, text),
    layout.is_compact(),
    every i in 0..end { layout.goes_on(text, i) }
  require count == layout.steps_up_to(text, end), count < steps.size
  require count == run.distance(end) / layout.unit() - run.distance(0) / layout.unit()
  require every i in 0..count { layout.is_step(text, i, steps[i], end) }
  require steps[count] == end * layout.width

  claim run.has_steps(layout, text, steps, count)

  prove every nth in 0..count { run.ends_unit(layout, nth, steps[nth], is_last: false) } by {
    steps_count_units(run, layout, text, steps[nth] / layout.width + 1)
  }
}

// The line that starts at `at` is the last that isn't past `place`.
spec fn Run.leaves_at(self, width: Int, place: Int, at: Int) -> Bool {
  require width > 0

  line = at / width
  at == line * width
    and 0 <= line <= @last_line()
    and @distance(line) <= place
    and (line == @last_line() or @distance(line + 1) > place)
}

// `line` is at the start of the `nth` unit, and `end` is the last line in it.
proof fn stay_ends(run: Run, layout: Layout, text: [u8], nth: Int, line: Int, end: Int) {
  spec place = run.unit_start(layout.unit(), nth)
  spec found = last_at_unit(layout, text, line * layout.width, end * layout.width)

  require run.is_in(layout, text),
    layout.is_compact(),
    0 <= line <= end,
    run.distance(line) == place
  require run.is_in_unit(layout.unit(), end, nth),
    end == run.last_line() or run.distance(end + 1) > place
  decreases end - line

  claim run.leaves_at(layout.width, place, found) and run.distance(found / layout.width) == place

  prove line * layout.width / layout.width == line
  if line < end {
    at_unit_is_at_start(run, layout, text, nth, line + 1)
    if run.distance(line + 1) == place { stay_ends(run, layout, text, nth, line + 1, end) }
  }
}

proof fn at_unit_is_at_start(run: Run, layout: Layout, text: [u8], nth: Int, line: Int) {
  require run.is_in(layout, text), layout.is_compact(), run.is_in_unit(layout.unit(), line, nth)
  claim layout.is_at_unit(text, line * layout.width)
    == (run.distance(line) == run.unit_start(layout.unit(), nth))

  line_is_in_run(run, layout, text, line)
  word_shows_whole_unit(layout, text, line * layout.width)
  prove run.distance(line) / layout.unit() == run.distance(0) / layout.unit() + nth
}

proof fn stay_on_mark_ends(
  run: Run,
  layout: Layout,
  text: [u8],
  steps: [u16],
  count: Int,
  tracker: Tracker,
) {
  require run.has_steps(layout, text, steps, count), tracker.is_up_to_date()
  require tracker.sheet.route.spacing.is_whole_mm()
  require tracker.sheet.route.spacing.whole_mm() % layout.unit() == 0
  require tracker.last_mark == run.distance(0) < tracker.sheet.route.schedule.finish

  spec found = last_at_unit(layout, text, 0, steps[0])
  claim run.leaves_at(layout.width, run.distance(0), found)
    and run.distance(found / layout.width) == run.distance(0)

  (unit, marks) = (layout.unit(), tracker.sheet.times.size)
  apart = tracker.sheet.route.spacing.whole_mm() / unit
  prove run.distance(0) == marks * apart * unit
  stay_ends(run, layout, text, 0, 0, steps[0] / layout.width)
}

proof fn step_gives_times(
  run: Run,
  layout: Layout,
  text: [u8],
  steps: [u16],
  count: Int,
  step: Int,
  times: Times,
) {
  require run.has_steps(layout, text, steps, count), 0 <= step < count
  require are_step_times(layout, text, steps, step, times)

  spec place = run.unit_start(layout.unit(), step + 1)
  claim place <= run.last().distance
  claim is_left(run.log(), place, times.left) and is_reached(run.log(), place, times.reached)

  (before, end) = (steps[step] / layout.width, steps[step + 1] / layout.width)
  prove run.ends_unit(layout, step, steps[step], is_last: false)
  prove run.ends_unit(layout, step + 1, steps[step + 1], is_last: step + 1 == count)
  reaching_line_gives_time(run, layout, text, place, before + 1, times.reached)
  at_unit_is_at_start(run, layout, text, step + 1, before + 1)
  if run.distance(before + 1) == place { stay_ends(run, layout, text, step + 1, before + 1, end) }
  leaving_line_gives_time(
    run,
    layout,
    text,
    place,
    leaving_line(layout, text, steps, step),
    times.left,
  )
}

proof fn reaching_line_gives_time(
  run: Run,
  layout: Layout,
  text: [u8],
  place: Int,
  line: Int,
  time: Int,
) {
  require run.is_in(layout, text),
    0 < line <= run.last_line(),
    run.distance(line - 1) < place <= run.distance(line)
  require layout.is_compact(), is_time_on(layout, text, line * layout.width, time)
  claim is_reached(run.log(), place, time)
}

proof fn leaving_line_gives_time(
  run: Run,
  layout: Layout,
  text: [u8],
  place: Int,
  at: Int,
  time: Int,
) {
  require run.is_in(layout, text), run.leaves_at(layout.width, place, at)
  require layout.is_compact(), is_time_on(layout, text, at, time)
  claim is_left(run.log(), place, time)
}

// The tracker's marks are right so far, and its next is at this step, or after the run.
spec fn Run.is_counted_to(self, unit: Int, count: Int, tracker: Tracker, step: Int) -> Bool {
  next_multiple = (tracker.sheet.times.size + 1) * tracker.sheet.route.spacing.whole_mm()
  tracker.sheet.route.spacing.is_whole_mm()
    and unit > 0
    and step >= 0
    and tracker.agrees_with(@log())
    and tracker.last_mark <= @last().distance <= spaced_up_to(tracker.sheet.route.schedule.finish)
    and (@unit_start(unit, step + 1) == next_multiple
      or (step >= count and @last().distance < tracker.next_mark))
}

proof fn first_step_is_found(run: Run, unit: Int, count: Int, tracker: Tracker, step: Int) {
  spec route = tracker.sheet.route

  require run.is_in_unit(unit, run.last_line(), count),
    route.spacing.is_whole_mm(),
    route.spacing.whole_mm() % unit == 0,
    tracker.agrees_with(run.log())
  require tracker.last_mark <= run.last().distance <= spaced_up_to(route.schedule.finish),
    run.distance(0) < tracker.next_mark
  require step == (tracker.next_mark - 1) / unit - run.distance(0) / unit

  claim run.is_counted_to(unit, count, tracker, step)

  if tracker.next_mark == route.schedule.finish {} else {
    units = (tracker.sheet.times.size + 1) * (route.spacing.whole_mm() / unit)
    prove tracker.next_mark == units * unit
  }
}

proof fn marks_are_counted(
  run: Run,
  layout: Layout,
  text: [u8],
  steps: [u16],
  count: Int,
  before: Tracker,
  after: Tracker,
  first: Int,
  apart: Int,
  marks: Int,
) {
  spec passed = before.sheet.times.size

  require run.has_steps(layout, text, steps, count),
    run.is_counted_to(layout.unit(), count, before, first)
  require apart > 0, apart * layout.unit() == before.sheet.route.spacing.whole_mm()
  require marks > 0, first + (marks - 1) * apart < count, after.has_more_marks(before, marks)
  require every mark in 0..marks {
    are_step_times(layout, text, steps, first + mark * apart, after.sheet.times[passed + mark])
  }

  claim run.is_counted_to(layout.unit(), count, after, first + marks * apart)

  (route, unit) = (before.sheet.route, layout.unit())
  prove run.unit_start(unit, first + (marks - 1) * apart + 1)
    == (passed + marks) * route.spacing.whole_mm()
  step_gives_times(
    run,
    layout,
    text,
    steps,
    count,
    first + (marks - 1) * apart,
    after.sheet.times[passed + marks - 1],
  )
  prove passed + marks < route.due.size
  prove every i in passed..passed + marks {
    is_left(run.log(), route.place_of(i), after.sheet.times[i].left)
      and is_reached(run.log(), route.place_of(i), after.sheet.times[i].reached)
  } by {
    step_gives_times(
      run,
      layout,
      text,
      steps,
      count,
      first + (i - passed) * apart,
      after.sheet.times[i],
    )
  }
}
