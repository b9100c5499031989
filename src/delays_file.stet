// Reads the stewards' list of delays, which is CSV with a header. Each row is one line.
import csv
import unicode
import ./delays { Delay, Delays }
import ./input { invalid, number_in, read_km, read_seconds }
import ./route { Route }
import ./units { km_text, max_time, mm_per_km }

const columns: List<Text> = ["ticket", "car", "km", "seconds", "decision"]

// One line of the list.
data Row { car: Text, delay: Delay }

pub spec fn delays_of(by_car: Map<Text, Delays>, car: Str) -> Delays {
  by_car.get(car) else Delays.new()
}

// Returns the delays of each car that has any. A car that's not in `cars` is refused, so that a
// misspelled name can't lose a crew its credit.
pub fn parse(bytes: [u8], route: Route, cars: Set<Text>) -> Map<Text, Delays> {
  // Only a file that has a header can say that a car has no delays.
  claim if succeeds { read_header returned _ }

  // No line is lost,
  claim if succeeds {
    last input.read_text(bytes) returned text and are_read(text.lines(), text.lines().size)
  }

  // and a car's delays are those on the lines that name it, and no others.
  claim if succeeds { has_the_rows(result) }

  claim if succeeds {
    every car: Text { delays_of(result, car).avoid_overshoots(route) }
  }

  lines = input.read_text(bytes).lines()
  var by_car = Map<Text, Delays>()
  header = lines.find_where(text => not text.is_empty())
    else fail invalid(none, "the file is empty: it needs its header, even if there are no delays")
  names = read_header(lines[header], header + 1)
  for index, text in lines {
    // Each line so far was read, and just those rows are on file.
    invariant are_read(lines, index) and has_the_rows(by_car)

    if index <= header or text.is_empty() { continue }
    line = index + 1
    file_row(read_row(text, line, names, route, cars), line, route, edit by_car)
  }

  by_car
}

// Each of the first `count` lines was read as a row of its own, unless it's empty or the header.
spec fn are_read(lines: [Str], count: Int) -> Bool {
  every i, line in lines[..count] {
    line.is_empty()
      or (every earlier in lines[..i] { earlier.is_empty() })
      or any read_row(text) returned _ { text == line }
  }
}

spec fn has_the_rows(by_car: Map<Text, Delays>) -> Bool {
  (every read_row returned row { delays_of(by_car, row.car).filed.has(row.delay) })
    and every filed: Row {
      if delays_of(by_car, filed.car).filed.has(filed.delay) {
        any read_row returned row { row == filed }
      }
    }
}

// The CSV reader is given one line at a time, since an open quote, such as a ditto mark, would make
// it take in the lines after it. A CR on its own is a line break to some editors.
fn read_cells(text: Str, line: Int) -> List<Text> {
  rows = csv.rows(text, ',') catch e { fail malformed(line, e.kind) }
  cells = rows.first() else []
  if cells.any(value => value.has('\r')) { fail malformed(line, :unclosed_quote) }
  cells
}

fn malformed(line: Int, kind: csv.ErrorKind) -> input.Invalid {
  if kind is not :unclosed_quote { return invalid(line, "{kind.message()}") }
  invalid(line, "a quote isn't closed on this line, and a cell can't run over a line break")
}

// Returns the names of the columns.
fn read_header(text: Str, line: Int) -> List<Text> {
  names = read_cells(text, line).map(name => name.trim().lower_ascii())
  given = names.filter(name => not name.is_empty())
  if Set.of(given).size < given.size { fail malformed(line, :duplicate_column) }

  // This can't wait for a row, or a lone delay with no header would be taken for one.
  for column in columns {
    if not names.has(column) { fail invalid(none, "the header has no '{column}' column") }
  }

  names
}

fn read_row(text: Str, line: Int, names: [Text], route: Route, cars: Set<Text>) -> Row {
  // The delay is exactly as its line gives it, to the millimeter and the millisecond.
  claim if succeeds {
    last read_cells(text) returned cells
      and result.car == cell(names, cells, "car")
      and number_in(cell(names, cells, "km"), mm_per_km) == result.delay.at
      and number_in(cell(names, cells, "seconds"), 1000) == Int(result.delay.ms)
      and result.delay.is_approved == (cell(names, cells, "decision").lower_ascii() == "approved")
  }

  claim if succeeds { result.delay.avoids_overshoots(route) }

  cells = read_cells(text, line)
  if cells.size != names.size { fail malformed(line, :wrong_cell_count) }
  car = cell(names, cells, "car")
  if not cars.has(car) { fail invalid(line, "there's no log for the car '{car}'") }
  ticket = unicode.name_key(cell(names, cells, "ticket"))
  if ticket.is_empty() { fail invalid(line, "a delay needs a ticket") }
  at = read_km(cell(names, cells, "km"), line)
  if at > route.schedule.finish { fail invalid(line, "the delay is after the finish") }
  ms = read_seconds(cell(names, cells, "seconds"), line)
  is_approved = match cell(names, cells, "decision").lower_ascii() {
    "approved" => true
    "rejected" => false
    else => fail invalid(line, "the decision must be approved or rejected")
  }

  if is_approved and route.overshot_restart(at) is some(restart) {
    fail invalid(
      line,
      "an approved delay can't be in the overshoot of the restart at km {km_text(restart)}: reject "
        + "it if the car's start already allows for it, or else file it beyond the overshoot",
    )
  }

  Row { car, delay: Delay { ticket, at, ms, is_approved } }
}

fn file_row(row: Row, line: Int, route: Route, edit by_car: Map<Text, Delays>) {
  claim if succeeds {
    every other: Row {
      delays_of(by_car, other.car).filed.has(other.delay)
        == (other == row or delays_of(old by_car, other.car).filed.has(other.delay))
    }
  }

  edit delays = by_car.get_or_insert(row.car, Delays.new())
  delays.file(row.delay, line)
  finish = route.schedule.finish
  if route.schedule.time_at(finish) + delays.credit_at(finish) > max_time {
    fail invalid(line, "with its delays, a car can't take over 1000000 seconds")
  }
}

fn cell(names: [Text], cells: [Text], column: Str) -> Str {
  cells[names.find(column) else panic("the header has every column")].trim()
}
