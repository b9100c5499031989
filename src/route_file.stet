// Reads a route file, which has one instruction on each line.
import ./input { invalid, parse_fixed, read_km, read_seconds }
import ./penalty { Cap, Grace, Rate, Rules, Tariff }
import ./route { Route, Spacing, SpacingMicrons, Zone }
import ./schedule { Schedule, Speed }
import ./stage { Interval, Overshoot, Restart, RestartPlace, any_time, are_restarts }
import ./units { Distance, km_text }

// What the lines so far have said.
type Draft {
  schedule: Schedule,
  zones: List<Zone> = [],
  restarts: Map<RestartPlace, RestartLine> = Map(),
  overshoot: OvershootLine? = none,
  spacing: Spacing? = none,
  early: Tariff? = none,
  late: Tariff? = none,
  grace: Grace? = none,
}

data RestartLine { interval: Interval, line: Int }
data OvershootLine { length: Overshoot, line: Int }

table Instruction | form: Str {
  speed           | "speed KMH to KM"
  marks           | "marks every KM"
  neutral         | "neutral KM to KM"
  restart         | "restart at KM [every SECONDS]"
  overshoot       | "overshoot KM"
  early           | "early POINTS cap POINTS"
  late            | "late POINTS cap POINTS"
  grace           | "grace SECONDS"
}

pub fn parse(bytes: [u8]) -> Route {
  var draft = Draft { schedule: Schedule.new() }
  for index, text in input.read_text(bytes).lines() {
    (before_comment, _) = text.cut('#')
    words = before_comment.words().list()
    if not words.is_empty() { draft.add(words, index + 1) }
  }

  finish = draft.schedule.finish
  if finish == 0 { fail missing(:speed) }
  spacing = draft.spacing else fail missing(:marks)
  early = draft.early else fail missing(:early)
  late = draft.late else fail missing(:late)
  if draft.zones.any(zone => zone.from > finish) {
    fail invalid(none, "a neutral zone starts after the finish, which is at km {km_text(finish)}")
  }

  restarts = in_order(draft.restarts, finish)
  if draft.overshoot is some(overshoot) { overshoot.check_fits(restarts, finish) }
  rules = Rules { early, late, grace: draft.grace else 0 }
  Route.new(rules, draft.schedule, spacing, draft.zones, restarts, draft.overshoot?.length else 0)
}

fn in_order(lines: Map<RestartPlace, RestartLine>, finish: Distance) -> List<Restart> {
  claim if succeeds {
    are_restarts(result, 0, finish) and result.size == lines.size
  }

  places = lines.keys()
  if places.first_where(at => at >= finish) is some(at) {
    fail invalid(lines[at].line, "a restart must be before the finish, at km {km_text(finish)}")
  }

  places.sorted().map(at => Restart { at, interval: lines[at].interval })
}

fn OvershootLine.check_fits(self, restarts: [Restart], finish: Distance) {
  proved require are_restarts(restarts, 0, finish)
  claim succeeds == are_restarts(restarts, @length, finish)

  for i, restart in restarts {
    next = restarts.get(i + 1)?.at
    if restart.at + @length < (next else finish) { continue }
    reached = if next is none { "the finish" } else { "the next one" }
    fail invalid(
      @line,
      "the overshoot reaches from the restart at km {km_text(restart.at)} to {reached}",
    )
  }
}

fn missing(instruction: Instruction) -> input.Invalid {
  invalid(none, "the route needs a line like '{instruction.form}'")
}

fn unknown_instruction(line: Int) -> input.Invalid {
  names = Instruction.all.map(instruction => instruction.name)
  last = names.size - 1
  invalid(line, "expected {names[..last].join(", ")} or {names[last]}")
}

fn Draft.add(edit self, words: [Str], line: Int) {
  match words {
    ["speed", kmh, "to", km] => @add_section(kmh, km, line)
    ["neutral", from, "to", to] => {
      zone = Zone { from: read_km(from, line), to: read_km(to, line) }
      if zone.to < zone.from { fail invalid(line, "the neutral zone ends before it starts") }
      @zones.push(zone)
    }
    ["restart", "at", km] => @add_restart(km, any_time, line)
    ["restart", "at", km, "every", seconds] => @add_restart(km, read_interval(seconds, line), line)
    ["overshoot", km] => {
      length = parse_overshoot(km) else fail invalid(line, "the overshoot must be from 0 to 0.1 km")
      set_once(edit @overshoot, OvershootLine { length, line }, line)
    }
    ["marks", "every", km] => set_once(edit @spacing, read_spacing(km, line), line)
    ["early", rate, "cap", cap] => set_once(edit @early, read_tariff(rate, cap, line), line)
    ["late", rate, "cap", cap] => set_once(edit @late, read_tariff(rate, cap, line), line)
    ["grace", seconds] => {
      grace = Grace.of(read_seconds(seconds, line))
        else fail invalid(line, "the grace can't be over 3600 seconds")
      set_once(edit @grace, grace, line)
    }
    else => {
      instruction = Instruction.from_name(words[0]) else fail unknown_instruction(line)
      fail invalid(line, "expected '{instruction.form}'")
    }
  }
}

fn Draft.add_section(edit self, kmh: Str, km: Str, line: Int) {
  speed = parse_speed(kmh) else fail invalid(line, "a speed must be from 0.001 to 1000 km/h")
  to = read_km(km, line)
  if to <= @schedule.finish {
    fail invalid(line, "this section must end after km {km_text(@schedule.finish)}")
  }

  if not @schedule.extend(speed, to) {
    fail invalid(line, "the route can't take over 1000000 seconds")
  }
}

fn Draft.add_restart(edit self, km: Str, interval: Interval, line: Int) {
  at = RestartPlace.of(read_km(km, line)) else fail invalid(line, "a restart must be after km 0")
  if @restarts.has(at) {
    fail invalid(line, "an earlier line has a restart at this place")
  }

  @restarts[at] = RestartLine { interval, line }
}

fn read_spacing(km: Str, line: Int) -> Spacing {
  _ = read_km(km, line)  // It has to be a distance like any other.
  parse_spacing(km) else fail invalid(line, "marks must be at least 0.001 km apart")
}

fn parse_spacing(km: Str) -> Spacing? {
  Spacing { microns: try SpacingMicrons.of(try parse_fixed(km, 9)) }
}

fn read_interval(seconds: Str, line: Int) -> Interval {
  if parse_fixed(seconds, 3) is some(ms) and ms >= 1000 and Interval.of(ms) is some(interval) {
    return interval
  }

  fail invalid(line, "cars must leave every 1 to 3600 seconds")
}

fn parse_overshoot(km: Str) -> Overshoot? { Overshoot.of(try parse_fixed(km, 6)) }

fn parse_speed(kmh: Str) -> Speed? { Speed.of(try parse_fixed(kmh, 3)) }

fn read_tariff(rate: Str, cap: Str, line: Int) -> Tariff {
  parse_tariff(rate, cap) else fail invalid(
    line,
    "points must be whole numbers, up to 1000 for a second and 1000000 for the cap",
  )
}

fn parse_tariff(rate: Str, cap: Str) -> Tariff? {
  Tariff { rate: try Rate.of(try rate.parse_digits(10)), cap: try Cap.of(try cap.parse_digits(10)) }
}

fn set_once<T: Plain>(edit setting: T?, value: T, line: Int) {
  if setting is not none { fail invalid(line, "an earlier line has already set this") }
  setting = value
}
