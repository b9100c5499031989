// How a log's meaning grows, a line at a time.
part of log_reader

// `text` is the whole lines at the start of a log, and has these readings.
spec fn are_lines_of(text: [u8], readings: [Reading]) -> Bool {
  opaque

  has_ended(text) and has_valid_lines(text) and readings_in(text) == readings
}

spec fn has_ended(text: [u8]) -> Bool { text.size == 0 or text[text.size - 1] == '\n' }

// Whether a log could be the one that has been read so far.
spec fn may_be(log: [u8], so_far: [u8], is_all: Bool) -> Bool {
  if is_all { log == so_far } else { so_far.is_prefix_of(log) }
}

spec fn content(before: [u8], line: [u8]) -> [u8] {
  if before.size == 0 { after_byte_order_mark(line) } else { line }
}

spec fn may_come_next(before: [u8], readings: [Reading], line: [u8]) -> Bool {
  may_follow(readings, content(before, line), is_first: before.size == 0)
}

proof fn no_lines_are_a_log() { claim are_lines_of([], []) }

proof fn line_joins(first: [u8], line: [u8]) {
  require not line.has('\n')

  spec whole = first + ['\n'] + line
  claim has_valid_lines(whole)
    == (has_valid_lines(first) and may_follow(readings_in(first), line, is_first: false))
  claim readings_in(whole) == with_line(readings_in(first), line)

  lines_join(first, line)
  parts_one(line, '\n')
}

proof fn ending_changes_nothing(text: [u8]) {
  claim has_valid_lines(text + ['\n']) == has_valid_lines(text)
    and readings_in(text + ['\n']) == readings_in(text)

  line_joins(text, [])
}

proof fn one_more_line(before: [u8], readings: [Reading], line: [u8]) {
  require are_lines_of(before, readings), not line.has('\n')
  claim has_valid_lines(before + line) == may_come_next(before, readings, line)
  claim if may_come_next(before, readings, line) {
    are_lines_of(before + line + ['\n'], with_line(readings, content(before, line)))
  }

  ending_changes_nothing(before + line)
  if before.size == 0 {
    no_lines_are_a_log()
    parts_one(after_byte_order_mark(line), '\n')
  } else {
    first = before[..before.size - 1]
    line_joins(first, line)
  }
}

// `rest` is what follows the last line ending.
proof fn the_log_ends(before: [u8], readings: [Reading], rest: [u8]) {
  require are_lines_of(before, readings), not rest.has('\n')
  claim has_valid_lines(before + rest) == may_come_next(before, readings, rest)
  claim is_cut_off(before + rest) == (reading_on(content(before, rest)) is not none)
  claim if is_log(before + rest) { readings_in(before + rest) == readings }

  one_more_line(before, readings, rest)
  ending_changes_nothing(before + rest)
  if before.size > 0 { lines_join(before[..before.size - 1], rest) }
}

// If the line at `at..end` of a piece is refused, so is any log that has it there.
proof fn a_bad_line_spoils(start: [u8], text: [u8], at: Int, end: Int, readings: [Reading]) {
  require 0 <= at <= end < text.size, text[end] == '\n'

  spec before = start + text[..at]

  require are_lines_of(before, readings), not text[at..end].has('\n')

  claim may_come_next(before, readings, text[at..end]) or every log: List<u8> {
    if (start + text).is_prefix_of(log) { not has_valid_lines(log) }
  }

  one_more_line(before, readings, text[at..end])
  bad = before + text[at..end]
  prove every log: List<u8> {
    if (start + text).is_prefix_of(log) and has_valid_lines(log) { has_valid_lines(bad) }
  } by {
    lines_join(bad, log[bad.size + 1..])
    faults_last(lines_of(log), lines_of(bad).size)
  }
}

// The first of a run's lines is already among those `before`.
proof fn more_lines(
  before: [u8],
  readings: [Reading],
  text: [u8],
  width: Int,
  run: [Reading],
  lines: Int,
) {
  require before.size > 0, are_lines_of(before, readings)
  require starts_with_run(text, width, run), 0 <= lines < run.size, readings.last() == run[0]
  claim 0 < width <= width + lines * width <= text.size
  claim are_lines_of(before + text[width..width + lines * width], readings + run[1..lines + 1])

  at = lines * width
  prove is_line_for(text, at, width, run[lines])
  if lines > 0 {
    more_lines(before, readings, text, width, run, lines - 1)
    one_more_line(before + text[width..at], readings + run[1..lines], text[at..at + width - 1])
  }
}
