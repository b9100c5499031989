// Reads the stewards' list of delays, which is CSV with a header.
import csv
import ./delays { Delay, Delays }
import ./input { invalid, read_km, read_seconds }
import ./route { Route }
import ./units { max_time }

const columns: List<Text> = ["ticket", "car", "km", "seconds", "decision"]

// Returns the delays of each car that has any. A car that's not in `cars` is refused, so that a
// misspelled name can't lose a crew its credit.
pub fn parse(bytes: [u8], route: Route, cars: Set<Text>) -> Map<Text, Delays> {
  var by_car = Map<Text, Delays>()
  {
    var reader = csv.named_reader(input.read_text(bytes), ',')
    reader.rename_columns(name => name.trim().lower_ascii())

    // This is checked first, or a lone delay with no header would be taken for one.
    for column in columns {
      if not reader.names.is_empty() and not reader.names.has(column) {
        fail invalid(none, "the header has no '{column}' column")
      }
    }

    while reader.next() {
      car = cell(reader, "car")
      if not cars.has(car) {
        fail invalid(reader.line, "there's no log for the car '{car}'")
      }

      file_row(reader, route, edit by_car.get_or_insert(car, Delays.new()))
    }
  } catch csv.ParseError(e) {
    fail invalid(e.line, "{e.kind.message()}")
  }

  by_car
}

fn file_row(reader: csv.Reader, route: Route, edit delays: Delays) {
  line = reader.line
  ticket = cell(reader, "ticket")
  if ticket.is_empty() { fail invalid(line, "a delay needs a ticket") }
  at = read_km(cell(reader, "km"), line)
  finish = route.schedule.finish
  if at > finish { fail invalid(line, "the delay is after the finish") }
  ms = read_seconds(cell(reader, "seconds"), line)
  is_approved = match cell(reader, "decision").lower_ascii() {
    "approved" => true
    "rejected" => false
    else => fail invalid(line, "the decision must be approved or rejected")
  }

  delays.file(Delay { ticket, at, ms, is_approved }, line)
  if route.schedule.time_at(finish) + delays.credit_at(finish) > max_time {
    fail invalid(line, "with its delays, a car can't take over 1000000 seconds")
  }
}

fn cell(reader: csv.Reader, column: Str) -> Str {
  (reader.get(column) else panic("the header has every column")).trim()
}
