// Reads a car's log, which has a line of "seconds,km" for each reading.
import ./car_log { CarLog, Reading }
import ./input { invalid, read_km, read_seconds }

pub const byte_order_mark = "\u{feff}"

// The plain version, which `log_reader` is tested against.
pub fn parse(bytes: [u8]) -> CarLog {
  var log = CarLog.new(), line = 0
  for text in (bytes.strip_prefix(byte_order_mark) else bytes).split('\n') {
    line += 1
    if read_line(text, line) is some(reading) { log.add(reading, line) }
  }

  log
}

// Returns none for a blank line or the header. Only this one header is skipped, since another may
// mean that the columns are swapped or in other units.
pub fn read_line(text: [u8], line: Int) -> Reading? {
  if text.trim().is_empty() { return none }
  (first, some(second)) = text.cut(',') else fail invalid(line, "expected 'seconds,km'")
  (seconds, km) = (first.trim(), second.trim())
  if line == 1 and seconds.equals_no_case_ascii("seconds") and km.equals_no_case_ascii("km") {
    return none
  }

  Reading { time: read_seconds(seconds, line), distance: read_km(km, line) }
}
