import cli
import cores
import io
import printf
import system
import ./delays { Delays }
import ./delays_file { delays_of }
import ./input { Invalid }
import ./log_reader { LogReader }
import ./log_spec { is_log, readings_in }
import ./report
import ./route { Route }
import ./route_file
import ./scoring { Scorecard }

// A log is read this much at a time, so that it's parsed while it's still in the cache.
const piece_bytes = 64 * 1024

// Scores a regularity rally, and prints the standings and a note to each crew.
data Options {
  route: cli.File,    // the set speeds, marks, neutral zones and penalties
  logs: Logs,         // a file of "seconds,km" lines for each car, named after the car
  delays: cli.File?,  // a CSV file with the columns ticket, car, km, seconds and decision
}

type Logs = List<cli.File> where it.size > 0

Options is cli.Cli { route as "ROUTE", logs as "LOG", delays as "--delays FILE" }

// A file that was read, but can't be used.
data Refused { message: Text }

// What became of one log.
type Outcome = scored(Scorecard) | refused(Refused) | unreadable(io.Error)

// At least one log wasn't scored. There's an outcome for each, in the order of the command line.
data BadLogs { outcomes: List<Outcome> }

fn load<T: Owned>(file: cli.File, parse: fn([u8]) -> T fails Invalid) -> T {
  bytes = io.read(file.path())
  parse(bytes) catch e { fail refusal(file, e) }
}

fn refusal(file: cli.File, fault: Invalid) -> Refused {
  place = if fault.line is some(line) { "{file.text()}:{line}" } else { "{file.text()}" }
  Refused { message: "{place}: {fault.problem}" }
}

fn score_file(log: io.File, route: Route, car: Str, delays: Delays) -> Scorecard {
  claim every text: List<u8> {
    if succeeds and io.holds(log.name, text) {
      is_log(text) and result.is_for(route, car, delays, readings_in(text))
    }
  }

  var reader = LogReader.new(route, delays, piece_bytes)
  while not reader.is_done {
    invariant every text: List<u8> {
      if io.holds(log.name, text) { reader.is_reading(route, delays, text) }
    }

    reader.read_piece((at, edit piece) => log.read_at(at, edit piece))
  }

  reader.finish(car)
}

fn score_log(file: cli.File, route: Route, car: Str, delays: Delays) -> Scorecard {
  claim never uses files except [files.read]
  claim every text: List<u8> {
    if succeeds and io.holds(file.path().display(), text) {
      is_log(text) and result.is_for(route, car, delays, readings_in(text))
    }
  }

  // A good log is never refused.
  claim every text: List<u8> {
    if io.holds(file.path().display(), text) and is_log(text) { never fails Refused }
  }

  log = io.open(file.path())
  log.fail_if_changed(() => score_file(log, route, car, delays)) catch _ {
    // It may be a pipe, or have changed as it was read. Reading it whole copes with both, and meets
    // any real fault again.
    bytes = log.read_all()
    log_reader.score_bytes(route, car, delays, bytes, piece_bytes) catch e { fail refusal(file, e) }
  }
}

// The log "logs/07-riley.csv" is that of the car "07-riley".
fn car_name(path: Str) -> Text {
  (folder, after_slash) = path.cut_last('/')
  name = after_slash else folder
  (stem, _) = name.cut_last('.')
  printf.replace_control_chars(if stem.is_empty() { name } else { stem })
}

fn car_names(logs: [cli.File]) -> Set<Text> {
  var cars = Set<Text>()
  for file in logs {
    car = car_name(file.text())
    if cars.has(car) {
      fail Refused { message: "{file.text()}: car {car} already has a log" }
    }

    cars.add(car)
  }

  cars
}

// This doesn't fail, so that one bad log can't keep the others from being read.
fn try_log(file: cli.File, route: Route, delays: Map<Text, Delays>) -> Outcome {
  car = car_name(file.text())
  card = score_log(file, route, car, delays.get(car) else Delays.new()) catch e {
    return match e {
      Refused(refused) => :refused(refused)
      io.Error(reason) => :unreadable(reason)
    }
  }

  :scored(card)
}

// Each card is the score of its own log, with the delays of the car that the log is named after.
fn score_logs(logs: [cli.File], route: Route, delays: Map<Text, Delays>) -> List<Scorecard> {
  claim if succeeds { result.size == logs.size }
  claim if succeeds {
    every i, file in logs {
      every text: List<u8> {
        car = car_name(file.text())
        if io.holds(file.path().display(), text) {
          is_log(text) and result[i].is_for(route, car, delays_of(delays, car), readings_in(text))
        }
      }
    }
  }

  // If bad logs stop the run, none of them passes for scored, and no good one is refused.
  claim if fails { fails BadLogs(bad) and are_judged(logs, bad.outcomes) }

  outcomes = cores.map(logs, file => try_log(file, route, delays))
  prove every i, file in logs {
    every text: List<u8> {
      car = car_name(file.text())
      if io.holds(file.path().display(), text) and outcomes[i] is :scored(card) {
        card.is_for(route, car, delays_of(delays, car), readings_in(text))
      }
    }
  }

  var cards = List<Scorecard>()
  for at, outcome in outcomes {
    invariant cards.size == at
    invariant every i in 0..at { identical(outcomes[i], :scored(cards[i])) }

    :scored(card) = outcome else fail BadLogs { outcomes }
    cards.push(card)
  }

  cards
}

spec fn are_judged(logs: [cli.File], outcomes: [Outcome]) -> Bool {
  outcomes.size == logs.size
    and (any outcome in outcomes { outcome is not :scored(_) })
    and every i, file in logs {
      every text: List<u8> {
        if io.holds(file.path().display(), text) {
          outcomes[i] is :unreadable(_) or (outcomes[i] is :scored(_)) == is_log(text)
        }
      }
    }
}

fn score_rally(options: Options) -> Text {
  // All the logs are scored, on the route and with the delays that were read,
  claim before score_logs(logs, route, delays) {
    identical(logs, options.logs)
      and (last route_file.parse returned parsed and identical(parsed, route))
      and if options.delays is none {
        delays.is_empty()
      } else {
        last delays_file.parse returned filed and identical(filed, delays)
      }
  }

  // and the report is of those scores.
  claim before report.text(route, cards) {
    last score_logs(_, scored_on, _) returned scored
      and scored == cards
      and identical(scored_on, route)
  }

  claim if succeeds { last report.text returned text and text == result }

  // No car is scored with an approved delay in an overshoot.
  claim before score_logs(_, route, delays) {
    every car: Text { delays_of(delays, car).avoid_overshoots(route) }
  }

  route = load(options.route, bytes => route_file.parse(bytes))
  cars = car_names(options.logs)
  delays = if options.delays is some(file) {
    load(file, bytes => delays_file.parse(bytes, route, cars))
  } else {
    Map<Text, Delays>()
  }

  report.text(route, score_logs(options.logs, route, delays))
}

// Each of these returns the exit code.
fn report_refused(refused: Refused) -> u8 {
  io.report(1, "rally: {system.unquoted_line(refused.message)}")
}

fn report_unreadable(reason: io.Error) -> u8 { io.report(2, "rally: {reason}") }

fn report_bad_logs(bad: BadLogs) -> u8 {
  var code: u8 = 1
  for outcome in bad.outcomes {
    match outcome {
      :scored(_) => {}
      :refused(refused) => code = max(code, report_refused(refused))
      :unreadable(reason) => code = max(code, report_unreadable(reason))
    }
  }

  code
}

fn main() -> u8 {
  claim after score_rally(_) returned text { io.write_stdout(text.bytes) called }

  options = cli.read<Options>("rally", reject_repeats: true) catch e { return cli.report(e) }
  results = score_rally(options) catch e {
    return match e {
      Refused(refused) => report_refused(refused)
      io.Error(reason) => report_unreadable(reason)
      BadLogs(bad) => report_bad_logs(bad)
    }
  }

  io.write_stdout(results) catch e { return io.report(3, "rally: output was lost: {e}") }
  0
}
