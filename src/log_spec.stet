// What a log's text must be, and the readings that it stands for. Nothing here is built.
import ./car_log { Reading }
import ./input { number_in }
import ./units { max_distance, max_time }

pub spec fn is_log(text: [u8]) -> Bool { has_valid_lines(text) and not is_cut_off(text) }

pub spec fn has_valid_lines(text: [u8]) -> Bool { are_valid(lines_of(text)) }

// Its last reading has no line ending, so it may have lost some digits.
pub spec fn is_cut_off(text: [u8]) -> Bool {
  lines_of(text).last() is some(last) and reading_on(last) is not none
}

pub spec fn readings_in(text: [u8]) -> [Reading] { readings_on(lines_of(text)) }

pub spec fn lines_of(text: [u8]) -> [[u8]] { after_byte_order_mark(text).parts('\n') }

// That's the whole text if it doesn't begin with one.
pub spec fn after_byte_order_mark(text: [u8]) -> [u8] {
  has_one = text.size >= 3 and text[0] == 0xef and text[1] == 0xbb and text[2] == 0xbf
  if has_one { text[3..] } else { text }
}

pub spec fn readings_on(lines: [[u8]]) -> [Reading] {
  last = lines.last() else return []
  with_line(readings_on(lines[..lines.size - 1]), last)
}

pub spec fn with_line(earlier: [Reading], line: [u8]) -> [Reading] {
  if reading_on(line) is some(reading) { earlier + [reading] } else { earlier }
}

pub spec fn are_valid(lines: [[u8]]) -> Bool {
  last = lines.last() else return true
  earlier = lines[..lines.size - 1]
  are_valid(earlier) and may_follow(readings_on(earlier), last, is_first: lines.size == 1)
}

pub spec fn may_follow(earlier: [Reading], line: [u8], is_first: Bool) -> Bool {
  reading = reading_on(line) else return is_skipped(line, is_first)
  before = earlier.last() else return true
  reading.follows(before)
}

pub spec fn reading_on(line: [u8]) -> Reading? {
  opaque

  (seconds, some(km)) = line.cut(',') else return none
  time = number_in(seconds.trim(), 1000) else return none
  distance = number_in(km.trim(), 1_000_000) else return none
  if time <= max_time and distance <= max_distance {
    Reading { time: i32(time), distance }
  } else {
    none
  }
}

// A blank line, or the header.
pub spec fn is_skipped(line: [u8], is_first: Bool) -> Bool {
  opaque

  (first, some(second)) = line.cut(',') else return line.trim().size == 0
  is_first and first.trim().lower_ascii() == "seconds" and second.trim().lower_ascii() == "km"
}

// Nothing that comes after a bad line makes up for it.
pub proof fn faults_last(lines: [[u8]], count: Int) {
  require 0 <= count <= lines.size
  claim if are_valid(lines) { are_valid(lines[..count]) }

  if count < lines.size { faults_last(lines[..lines.size - 1], count) }
}

pub proof fn lines_join(first: [u8], rest: [u8]) {
  claim lines_of(first + ['\n'] + rest) == lines_of(first) + rest.parts('\n')

  prove after_byte_order_mark(first + ['\n'] + rest) == after_byte_order_mark(first) + ['\n'] + rest
}

// Unless it ends in the middle of a reading, the start of a log has only that log's readings.
pub proof fn a_cut_adds_no_reading(full: [u8], cut: [u8]) {
  require cut.is_prefix_of(full), not is_cut_off(cut)
  claim readings_in(cut).is_prefix_of(readings_in(full))

  if cut.find_last('\n') is some(end) {
    lines_join(cut[..end], cut[end + 1..])
    lines_join(cut[..end], full[end + 1..])
    readings_last(lines_of(full), lines_of(cut[..end]).size)
  }
}

proof fn readings_last(lines: [[u8]], count: Int) {
  require 0 <= count <= lines.size
  claim readings_on(lines[..count]).is_prefix_of(readings_on(lines))

  if count < lines.size { readings_last(lines[..lines.size - 1], count) }
}
