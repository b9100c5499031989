// Scores a log's text a piece at a time.
part proofs/log_reader

import ./car_log { Reading }
import ./delays { Delays }
import ./line_shape { quick_in_part }
import ./log_file { byte_order_mark, check_unended, read_line }
import ./log_spec {
  faults_last, has_valid_lines, is_cut_off, is_log, lines_join, lines_of, may_follow, reading_on,
  readings_in, after_byte_order_mark, with_line,
}
import ./quick_line { quick_line }
import ./route { Route }
import ./run { RunReader, is_line_for, starts_with_run }
import ./scoring { Scorecard }
import ./tracker { Tracker }

// A run of fewer bytes isn't worth looking for.
const shortest_run = 256
const longest_pause = 1024

pub type PieceSize = Int where 1 <= it <= 1 << 20

pub type LogReader {
  lines: Reader,
  piece: List<u8>,
  at: Int = 0,
  pub readonly is_done: Bool = false,
}

// It's scoring this log for this route and these delays, and is right so far.
pub spec fn LogReader.is_reading(self, route: Route, delays: Delays, log: [u8]) -> Bool {
  @lines.tracker.is_for(route, delays) and @has_read(log)
}

spec fn LogReader.has_read(self, log: [u8]) -> Bool {
  if @is_done {
    return is_log(log) and @lines.tracker.readings == readings_in(log)
  }

  @at == @lines.done.size and @lines.done.is_prefix_of(log)
}

pub fn LogReader.new(route: Route, delays: Delays, piece_size: PieceSize) -> LogReader {
  claim every log: List<u8> { result.is_reading(route, delays, log) }

  LogReader { lines: Reader.new(route, delays), piece: List.filled(piece_size, u8(0)) }
}

// `read_at` fills a piece from an offset in the log. It returns how many bytes it read, which is
// fewer than fit only at the end.
pub inline fn LogReader.read_piece<E>(edit self, read_at: fn(Int, edit [u8]) -> Int fails E) {
  size = read_at(@at, edit @piece)
  @add_piece(size)
}

fn LogReader.add_piece(edit self, size: Int) {
  require not @is_done, 0 <= size <= @piece.size
  claim @lines.tracker.is_for(old @lines.tracker.sheet.route, old @lines.tracker.sheet.delays)
  claim every log: List<u8> {
    if (old self).has_read(log) and is_piece_of(log, old @at, old @piece, size) {
      if succeeds { @has_read(log) } else { not is_log(log) }
    }
  }

  @is_done = size < @piece.size
  used = @lines.add(@piece[..size], is_last: @is_done)
  if @is_done { return }

  // The next piece starts with what was left of this one, and has to hold a whole line.
  @at += used
  if used == 0 { @piece.grow_by(@piece.size, 0) }
}

spec fn is_piece_of(log: [u8], at: Int, piece: [u8], size: Int) -> Bool {
  0 <= at <= log.size
    and size == min(piece.size, log.size - at)
    and piece[..size] == log[at..at + size]
}

pub fn LogReader.finish(take self, car: Str) -> Scorecard {
  require @is_done
  spec sheet = old @lines.tracker.sheet
  claim result.is_for(sheet.route, car, sheet.delays, old @lines.tracker.readings)

  var tracker = take @lines.tracker
  tracker.finish(car)
}

// Scores a log that's already in memory.
pub fn score_bytes(
  route: Route,
  car: Str,
  delays: Delays,
  bytes: [u8],
  piece_size: PieceSize,
) -> Scorecard {
  claim succeeds == is_log(bytes)
  claim if succeeds { result.is_for(route, car, delays, readings_in(bytes)) }

  // This adds the advice, the line and reason of a refusal, and that it doesn't panic.
  tested claim same as plain_score_bytes

  var reader = LogReader.new(route, delays, piece_size)
  while not reader.is_done {
    invariant reader.is_reading(route, delays, bytes)

    reader.read_piece((at, edit piece) => {
      part = bytes[at..].first_items(piece.size)
      piece[..part.size].copy_from(part)
      part.size
    })
  }

  reader.finish(car)
}

fn plain_score_bytes(route: Route, car: Str, delays: Delays, bytes: [u8]) -> Scorecard {
  scoring.score(route, car, log_file.parse(bytes), delays)
}

type Reader {
  tracker: Tracker,
  lines_read: Int = 0,
  runs: RunReader,

  // Where runs keep turning out short, more and more lines are read singly before the next try.
  pause: Int = 0,
  next_try: Int = 0,

  // The lines so far, each with its ending.
  done: ProofOnly<List<u8>> = proof_only([]),
}
  claim @tracker.is_up_to_date() and @tracker.sheet.route.spacing.whole_mm() % @runs.unit == 0
  claim are_lines_of(@done, @tracker.readings)
  claim @lines_read >= 0 and (@lines_read == 0) == (@done.size == 0)
  claim every method {
    @tracker.is_for(old @tracker.sheet.route, old @tracker.sheet.delays)
  }

fn Reader.new(route: Route, delays: Delays) -> Reader {
  proof no_lines_are_a_log()
  Reader { tracker: Tracker.new(route, delays), runs: RunReader.new(route.spacing) }
}

// Reads whole lines from the start of `text`, and returns how many bytes they took. Unless the log
// ends here, it leaves the last few, which the next piece can read more quickly.
fn Reader.add(edit self, text: [u8], is_last: Bool) -> Size {
  spec so_far = old @done + text
  claim if succeeds and not is_last { result <= text.size and @done == old @done + text[..result] }
  claim if succeeds and is_last { is_log(so_far) and @tracker.readings == readings_in(so_far) }
  claim if fails {
    every log: List<u8> {
      if may_be(log, so_far, is_last) { not is_log(log) }
    }
  }

  stop = if is_last { text.size } else { text.size - shortest_run }
  var at: Size = 0
  while at < stop {
    invariant at <= text.size and @done == old @done + text[..at]

    spec before = @done
    if quick_line(text, at) is some((reading, next)) {
      proof a_bad_line_spoils(old @done, text, at, next - 1, @tracker.readings)
      proof one_more_line(before, @tracker.readings, text[at..next - 1])
      @tracker.add(reading, @lines_read + 1)
      @lines_read += 1
      @done = proof_only(before + text[at..next - 1] + ['\n'])
      proof quick_in_part(text, at, next, text.size)
      at = if @lines_read < @next_try { next } else { next + @add_run_after(text[at..], next - at) }
    } else {
      end = at + text[at..].find_or_end('\n')
      if end == text.size { break }
      proof a_bad_line_spoils(old @done, text, at, end, @tracker.readings)
      @add_any_line(text[at..end])
      at = end + 1
    }
  }

  if is_last {
    proof the_log_ends(@done, @tracker.readings, text[at..])
    check_unended(@without_byte_order_mark(text[at..]), @lines_read + 1)
  }

  at
}

// `line` is without its ending.
inline fn Reader.add_any_line(edit self, line: [u8]) {
  proved require not line.has('\n')
  claim succeeds == may_come_next(old @done, old @tracker.readings, line)
  claim if succeeds { @done == old @done + line + ['\n'] }

  proof one_more_line(@done, @tracker.readings, line)
  number = @lines_read + 1
  if read_line(@without_byte_order_mark(line), number) is some(reading) {
    @tracker.add(reading, number)
  }

  @lines_read = number
  @done = proof_only(@done + line + ['\n'])
}

// Only the first line may begin with a byte-order mark.
inline fn Reader.without_byte_order_mark(self, line: [u8]) -> [u8] {
  if @lines_read == 0 { line.strip_prefix(byte_order_mark) else line } else { line }
}

// The first `width` bytes of `text` are the line that was just read. Adds any run of lines like it,
// and returns their size.
fn Reader.add_run_after(edit self, text: [u8], width: Size) -> Size {
  proved require @done.size > 0,
    @tracker.readings.size > 0,
    is_line_for(text, 0, width, @tracker.last)
  claim width + result <= text.size and @done == old @done + text[width..width + result]

  if text.size < shortest_run { return 0 }
  size = @runs.add(edit @tracker, text, width)
  spec run = @tracker.readings[old @tracker.readings.size - 1..]
  proof more_lines(@done, old @tracker.readings, text, width, run, run.size - 1)
  @done = proof_only(@done + text[width..width + size])
  @lines_read += size / width
  @pause = if size < shortest_run { min(2 * @pause + 1, longest_pause) } else { 0 }
  @next_try = @lines_read + @pause
  size
}
