// Reads a car's log, which has a line of "seconds,km" for each reading.
import ./car_log { CarLog, Reading }
import ./input { invalid, read_km, read_seconds }
import ./log_spec {
  are_valid, faults_last, is_log, is_skipped, lines_of, reading_on, readings_in, readings_on,
}

pub const byte_order_mark = "\u{feff}"

// The plain version, which `log_reader` is tested against.
pub fn parse(bytes: [u8]) -> CarLog {
  claim succeeds == is_log(bytes)
  claim if succeeds { result.readings == readings_in(bytes) }

  spec lines = lines_of(bytes)
  texts = (bytes.strip_prefix(byte_order_mark) else bytes).split('\n').list()
  var log = CarLog.new()
  for index, text in texts[..texts.size - 1] {
    invariant are_valid(lines[..index]) and log.readings == readings_on(lines[..index])

    line = index + 1
    proof faults_last(lines, line)
    if read_line(text, line) is some(reading) { log.add(reading, line) }
  }

  check_unended(texts[texts.size - 1], texts.size)
  log
}

// Returns none for a blank line or the header. Only this one header is skipped, since another may
// mean that the columns are swapped or in other units.
pub fn read_line(text: [u8], line: Int) -> Reading? {
  claim succeeds == (reading_on(text) is not none or is_skipped(text, is_first: line == 1))
  claim if succeeds { result == reading_on(text) }

  if text.trim().is_empty() { return none }
  (first, some(second)) = text.cut(',') else fail invalid(line, "expected 'seconds,km'")
  (seconds, km) = (first.trim(), second.trim())
  if line == 1 and seconds.equals_no_case_ascii("seconds") and km.equals_no_case_ascii("km") {
    return none
  }

  Reading { time: read_seconds(seconds, line), distance: read_km(km, line) }
}

// `text` is what follows a log's last line ending. A reading there is refused, since "9,1.0" may be
// what's left of "9,1.05", and could earn a better score.
pub fn check_unended(text: [u8], line: Int) {
  claim succeeds == (reading_on(text) is none and is_skipped(text, is_first: line == 1))

  if read_line(text, line) is none { return }
  fail invalid(
    line,
    "the last line may be cut off: end it with a line break if it's whole, or delete it",
  )
}
