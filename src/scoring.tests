// These tests go from the text of the three files to a score.
import ./delays_file
import ./log_file
import ./log_reader
import ./route_file
import ./units

// Everything is in whole meters and half seconds, so that readings, zones and delays often fall
// exactly on a mark.
type Few = Int where 0 <= it <= 6
type Meters = Int where 0 <= it <= 21
type Ticket = Int where 0 <= it <= 2

// The car goes on by `meters` in `half_seconds`, and the reading at the end of that may be lost.
data Move { half_seconds: Few, meters: Few, is_lost: Bool }

data Rally {
  early_rate: Few,
  late_rate: Few,
  early_cap: Meters,
  late_cap: Meters,
  grace: Ticket,
  zones: List<(Meters, Few)>,
  restarts: List<(Meters, Few)>,  // Each one's place, and its `every` in seconds, or 0 for none.
  overshoot: Few,
  delay_places: [Few; 3],
  delay_seconds: [Few; 3],
  filed: List<Ticket>,
  moves: List<Move>,
}

// The set speed is 2 meters a second for 10 meters, and then 1 to the finish at 21.
const model_marks = [2, 4, 6, 8, 10, 12, 14, 16, 18, 20, 21]

fn km(meters: Int) -> Text { "{meters / 1000}.{(meters % 1000).zero_pad(3)}" }

fn Rally.delay_place(self, ticket: Ticket) -> Int { 7 * ticket + @delay_places[ticket] }

// The restarts that a route can have: after the start, before the finish, and one at a place.
fn Rally.intervals(self) -> Map<Int, Int> {
  Map.of(@restarts.filter(((at, _)) => 0 < at < 21), ((at, seconds)) => (Int(at), 1000 * seconds))
}

// The overshoot is shortened if it would reach from a restart to the next or to the finish.
fn Rally.overshoot_meters(self) -> Int {
  ends = @intervals().keys().sorted() + [21]
  var meters: Int = @overshoot
  for i in 1..ends.size { meters = min(meters, ends[i] - ends[i - 1] - 1) }
  meters
}

// The stewards reject ticket 2, and any that's in an overshoot, where they can't approve it.
fn Rally.is_approved(self, ticket: Ticket) -> Bool {
  ticket != 2
    and not @intervals().keys().any(at => 0 < @delay_place(ticket) - at <= @overshoot_meters())
}

// Each reading's milliseconds and meters.
fn Rally.readings(self, with_lost: Bool) -> List<(Int, Int)> {
  var readings = List<(Int, Int)>(), ms = 0, meters = 0
  for move in @moves {
    ms += 500 * move.half_seconds
    meters += move.meters
    if with_lost or not move.is_lost { readings.push((ms, meters)) }
  }

  readings
}

fn Rally.real_total(self, with_lost: Bool) -> Int { @real_card(with_lost).tally.total() }

fn Rally.real_card(self, with_lost: Bool) -> Scorecard {
  var route_text = "speed 7.2 to 0.01\nspeed 3.6 to 0.021\nmarks every 0.002\ngrace {@grace}\n"
  route_text.add("early {@early_rate} cap {@early_cap}\nlate {@late_rate} cap {@late_cap}\n")
  route_text.add("overshoot {km(@overshoot_meters())}\n")
  for (from, length) in @zones {
    route_text.add("neutral {km(from)} to {km(from + length)}\n")
  }

  for at, ms in @intervals() {
    route_text.add("restart at {km(at)}{if ms > 0 { " every {ms / 1000}" } else { "" }}\n")
  }

  var delays_text = "ticket,car,km,seconds,decision\nT0,rival,0,50,approved\n"
  for ticket in @filed {
    decision = if @is_approved(ticket) { "approved" } else { "rejected" }
    delays_text.add("T{ticket},mg,{km(@delay_place(ticket))},{@delay_seconds[ticket]},{decision}\n")
  }

  var log_text = ""
  for (ms, meters) in @readings(with_lost) { log_text.add("{F64(ms) / 1000.0},{km(meters)}\n") }

  route = route_file.parse(route_text)
  by_car = delays_file.parse(delays_text, route, Set.of<Text>(["mg", "rival"]))
  delays = by_car.get("mg") else Delays.new()
  card = log_reader.score_bytes(route, "mg", delays, log_text, 1024)
  expect card == score(route, "mg", log_file.parse(log_text), delays)
  expect card.stage_points.sum() == card.tally.total()
  card
}

fn scheduled(meters: Int) -> Int {
  if meters <= 10 { 500 * meters } else { 5000 + 1000 * (meters - 10) }
}

fn last_not_past(readings: [(Int, Int)], meters: Int) -> Int {
  readings.filter(reading => reading.1 <= meters).map(reading => reading.0).max() else 0
}

fn first_not_short(readings: [(Int, Int)], meters: Int) -> Int {
  readings.filter(reading => reading.1 >= meters).map(reading => reading.0).min() else (1 << 40)
}

// README.md's rules, worked out slowly and with none of the program's code.
fn Rally.model_total(self, with_lost: Bool) -> Int {
  readings = @readings(with_lost)
  var total = 0
  for mark in model_marks {
    if @zones.any(((from, length)) => from <= mark <= from + length) { continue }

    restart = @intervals().keys().filter(at => at < mark).max()
    var due = scheduled(mark) - scheduled(restart else 0)
    for ticket in Set.of(@filed) {
      if @is_approved(ticket) and (restart else -1) < @delay_place(ticket) <= mark {
        due += 1000 * @delay_seconds[ticket]
      }
    }

    var starts = [0, 0]
    if restart is some(at) {
      starts = [last_not_past(readings, at), first_not_short(readings, at + 1)]
      for place in at + 1..=at + @overshoot_meters() {
        (left, past) = (last_not_past(readings, place), first_not_short(readings, place + 1))
        if left - first_not_short(readings, place) >= 5000 { starts[0] = left }
        if past - last_not_past(readings, place - 1) >= 5000 { starts[1] = past }
      }

      // A stage that's not started costs the most on both sides, even at a mark in its overshoot.
      if starts[1] == 1 << 40 { starts[0] = -(1 << 40) }
      ms = @intervals()[at]
      for edit start in starts {
        if ms > 0 { start = (2 * start + ms) / (2 * ms) * ms }
      }
    }

    ahead = starts[1] + due - last_not_past(readings, mark)
    behind = first_not_short(readings, mark) - (starts[0] + due)
    early = min((ahead / 1000 - @grace) * @early_rate, @early_cap)
    late = min((behind / 1000 - @grace) * @late_rate, @late_cap)
    total += max(max(early, late), 0)
  }

  total
}

test "a score matches a slow model, with or without gaps" (rally: Rally) {
  expect rally.real_total(with_lost: true) == rally.model_total(with_lost: true)
  expect rally.real_total(with_lost: false) == rally.model_total(with_lost: false)
}

test "losing lines of a log never lowers its score" (rally: Rally) {
  expect rally.real_total(with_lost: false) >= rally.real_total(with_lost: true)
}

// Ticket 0 is in the first 6 meters. The car that's held up stands at the start for a minute, which
// is a multiple of every interval.
test "no lost time or credit follows a car past a restart" (drawn: Rally, interval: Few) {
  standing = Move { half_seconds: 6, meters: 0, is_lost: false }
  clear = Rally {
    ..drawn,
    restarts: drawn.restarts + [(6, interval)],
    filed: drawn.filed.filter(ticket => ticket != 0),
  }

  held_up = Rally {
    ..clear,
    filed: clear.filed + [0],
    moves: List.filled(20, standing) + clear.moves,
  }

  earlier_stages = clear.intervals().keys().count(at => at <= 6)
  expect held_up.real_card(with_lost: false).stage_points[earlier_stages..]
    == clear.real_card(with_lost: false).stage_points[earlier_stages..]
}

test "a punctual car that logs once a second scores nothing" {
  route = route_file.parse("speed 47 to 3\nmarks every 0.07\nearly 2 cap 60\nlate 1 cap 60")
  text = List.filled_by(232, second => "{second},{F64(second) * 47.0 / 3600.0}\n").join("")
  expect score(route, "mg", log_file.parse(text), Delays.new()).tally.total() == 0
}

// The restart is at km 2, and its overshoot ends at km 2.01.
fn card_with_overshoot(lines: [Text]) -> Scorecard {
  tariffs = "early 2 cap 900\nlate 1 cap 300"
  route = route_file.parse("speed 36 to 4\nmarks every 1\n{tariffs}\nrestart at 2\novershoot 0.01")
  log_reader.score_bytes(route, "mg", Delays.new(), lines.join("\n") + "\n", 1024)
}

// The car waits twice, and then passes km 3 when it would be due from the line or from either wait.
test "a crew can't choose its start by deleting any of the readings in an overshoot" {
  set_off = each(200, 210, 230)
  drive = "200,2 201,2.003 210,2.003 211,2.006 212,2.008 230,2.008 231,2.02 {set_off + 100},3"
  lines = drive.words().map(word => "{word}")
  full = lines.first_items(each(6, 8))
  points = card_with_overshoot(full).stage_points[1]
  for kept in 0..1 << full.size {
    var gappy = List<Text>()
    for i, line in full {
      if (kept >> i) & 1 == 1 { gappy.push(line) }
    }

    expect card_with_overshoot(gappy).stage_points[1] >= points
  }
}

// Each car stands until 300 s, and then pulls away at a meter a second.
test "a car starts alike on the line or anywhere in the overshoot, if it logs often enough" {
  (meters_past, interval) = (each(0..=10), each(100, 1000, 2400))
  lines = List.filled_by(320_000 / interval, i => {
    mm = 2_000_000 + 1000 * meters_past + max(i * interval - 300_000, 0)
    "{units.seconds_text(i * interval)},{units.km_text(mm)}"
  })

  // The log is in whole meters, so the first half meter looks like standing.
  earliest = 300_499 / interval * interval
  expect card_with_overshoot(lines).starts[1] is some(start)
    and start.earliest == earliest
    and start.latest == earliest + interval
}
