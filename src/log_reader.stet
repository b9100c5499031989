// Scores a log's text a piece at a time.
import ./delays { Delays }
import ./line_shape { is_quick, quick_in_part }
import ./log_file { byte_order_mark, read_line }
import ./quick_line { quick_line }
import ./route { Route }
import ./run { RunReader, is_line_for }
import ./scoring { Scorecard }
import ./tracker { Tracker }

// A run of fewer bytes isn't worth looking for.
const shortest_run = 256
const longest_pause = 1024

pub type PieceSize = Int where 1 <= it <= 1 << 20

// `read_at` fills a piece from an offset in the log. It returns how many bytes it read, which is
// fewer than fit only at the end.
pub fn score<E>(
  route: Route,
  car: Str,
  delays: Delays,
  piece_size: PieceSize,
  read_at: fn(Int, edit [u8]) -> Int fails E,
) -> Scorecard {
  var reader = Reader { tracker: Tracker.new(route, delays), runs: RunReader.new(route.spacing) }
  var piece = List.filled(piece_size, u8(0)), at = 0
  loop {
    size = read_at(at, edit piece)
    is_last = size < piece.size
    used = reader.add(piece[..size], is_last)
    if is_last { return reader.tracker.finish(car) }

    // The next piece starts with what was left of this one, and has to hold a whole line.
    at += used
    if used == 0 { piece.grow_by(piece.size, 0) }
  }
}

// Scores a log that's already in memory.
pub fn score_bytes(
  route: Route,
  car: Str,
  delays: Delays,
  bytes: [u8],
  piece_size: PieceSize,
) -> Scorecard {
  tested claim same as plain_score_bytes

  score(route, car, delays, piece_size, (at, edit piece) => {
    part = bytes[at..].first_items(piece.size)
    piece[..part.size].copy_from(part)
    part.size
  })
}

fn plain_score_bytes(route: Route, car: Str, delays: Delays, bytes: [u8]) -> Scorecard {
  scoring.score(route, car, log_file.parse(bytes), delays)
}

type Reader {
  tracker: Tracker,
  lines_read: Int = 0,
  runs: RunReader,

  // Where runs keep turning out short, more and more lines are read singly before the next try.
  pause: Int = 0,
  next_try: Int = 0,
}
  claim @tracker.is_up_to_date() and @tracker.sheet.route.spacing % @runs.unit == 0

// Reads whole lines from the start of `text`, and returns how many bytes they took. Unless the log
// ends here, it leaves the last few, which the next piece can read more quickly.
fn Reader.add(edit self, text: [u8], is_last: Bool) -> Size {
  stop = if is_last { text.size } else { text.size - shortest_run }
  var at: Size = 0
  while at < stop {
    line = @lines_read + 1
    if quick_line(text, at) is some((reading, next)) {
      @tracker.add(reading, line)
      @lines_read = line
      proof quick_in_part(text, at, next, text.size)
      at = if line < @next_try { next } else { next + @add_run_after(text[at..], next - at) }
    } else {
      end = at + text[at..].find_or_end('\n')
      if end == text.size and not is_last { break }
      start = if line == 1 and text.starts_with(byte_order_mark) {
        byte_order_mark.size
      } else {
        at
      }

      if read_line(text[start..end], line) is some(reading) { @tracker.add(reading, line) }
      @lines_read = line
      at = end + 1
    }
  }

  at
}

// The first `width` bytes of `text` are the line that was just read. Adds any run of lines like it,
// and returns their size.
fn Reader.add_run_after(edit self, text: [u8], width: Size) -> Size {
  proved require @tracker.readings.size > 0, is_line_for(text, 0, width, @tracker.last)

  if text.size < shortest_run { return 0 }
  size = @runs.add(edit @tracker, text, width)
  @lines_read += size / width
  @pause = if size < shortest_run { min(2 * @pause + 1, longest_pause) } else { 0 }
  @next_try = @lines_read + @pause
  size
}
