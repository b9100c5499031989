// Reads the stewards' list of delays, which is CSV with a header.
import csv
import unicode
import ./delays { Delay, Delays }
import ./input { invalid, read_km, read_seconds }
import ./route { Route }
import ./units { max_time }

const columns: List<Text> = ["ticket", "car", "km", "seconds", "decision"]

// One line of the list.
data Row { car: Text, delay: Delay }

pub spec fn delays_of(by_car: Map<Text, Delays>, car: Str) -> Delays {
  by_car.get(car) else Delays.new()
}

// Returns the delays of each car that has any. A car that's not in `cars` is refused, so that a
// misspelled name can't lose a crew its credit.
pub fn parse(bytes: [u8], route: Route, cars: Set<Text>) -> Map<Text, Delays> {
  // A car's delays are those on the lines that name it, and no others.
  claim if succeeds { has_the_rows(result) }

  var by_car = Map<Text, Delays>()
  {
    var reader = csv.named_reader(input.read_text(bytes), ',')
    reader.rename_columns(name => name.trim().lower_ascii())

    // This is checked first, or a lone delay with no header would be taken for one.
    for column in columns {
      if not reader.names.is_empty() and not reader.names.has(column) {
        fail invalid(none, "the header has no '{column}' column")
      }
    }

    while reader.next() {
      invariant has_the_rows(by_car)

      row = read_row(reader, route, cars)
      file_row(row, reader.line, route, edit by_car)
    }
  } catch csv.ParseError(e) {
    fail invalid(e.line, "{e.kind.message()}")
  }

  by_car
}

spec fn has_the_rows(by_car: Map<Text, Delays>) -> Bool {
  (every read_row(_, _, _) returned row { delays_of(by_car, row.car).filed.has(row.delay) })
    and every filed: Row {
      if delays_of(by_car, filed.car).filed.has(filed.delay) {
        any read_row(_, _, _) returned row { row == filed }
      }
    }
}

fn read_row(reader: csv.Reader, route: Route, cars: Set<Text>) -> Row {
  line = reader.line
  car = cell(reader, "car")
  if not cars.has(car) { fail invalid(line, "there's no log for the car '{car}'") }
  ticket = unicode.name_key(cell(reader, "ticket"))
  if ticket.is_empty() { fail invalid(line, "a delay needs a ticket") }
  at = read_km(cell(reader, "km"), line)
  if at > route.schedule.finish { fail invalid(line, "the delay is after the finish") }
  ms = read_seconds(cell(reader, "seconds"), line)
  is_approved = match cell(reader, "decision").lower_ascii() {
    "approved" => true
    "rejected" => false
    else => fail invalid(line, "the decision must be approved or rejected")
  }

  Row { car, delay: Delay { ticket, at, ms, is_approved } }
}

fn file_row(row: Row, line: Int, route: Route, edit by_car: Map<Text, Delays>) {
  claim if succeeds {
    every other: Row {
      delays_of(by_car, other.car).filed.has(other.delay)
        == (other == row or delays_of(old by_car, other.car).filed.has(other.delay))
    }
  }

  edit delays = by_car.get_or_insert(row.car, Delays.new())
  delays.file(row.delay, line)
  finish = route.schedule.finish
  if route.schedule.time_at(finish) + delays.credit_at(finish) > max_time {
    fail invalid(line, "with its delays, a car can't take over 1000000 seconds")
  }
}

fn cell(reader: csv.Reader, column: Str) -> Str {
  (reader.get(column) else panic("the header has every column")).trim()
}
