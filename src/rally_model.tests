// Makes up a whole rally, and works out its report from README.md and NOTES.md. It uses none of the
// program's code, so it also covers reading the route and the delays, and the crews' notes.
import random
import ./exact_km

// Distances are in millimeters, speeds in meters an hour and times in milliseconds.
data Leg { from: Int, to: Int, speed: Int }
data Tariff { rate: Int, cap: Int }
data Delay { at: Int, ms: Int, is_approved: Bool, times_filed: Int }
data Restart { at: Int, every_ms: Int? }
data Reading { ms: Int, at: Int }

pub type Car { pub name: Text, delays: List<Delay>, readings: List<Reading> = [] }

pub type Rally {
  legs: List<Leg>,
  finish: Int,
  spacing_microns: Int,
  zones: List<(Int, Int)>,
  early: Tariff,
  late: Tariff,
  grace: Int,
  restarts: List<Restart> = [],
  overshoot: Int? = none,
  pub cars: List<Car> = [],
}

const meter = 1000

// A whole number of meters below `meters`, which is sometimes off by a millimeter.
fn any_distance(edit rng: random.Rng, meters: Int) -> Int {
  meter * rng.below(meters) + [0, 0, 0, 0, 1, meter - 1][rng.below(6)]
}

fn any_place(edit rng: random.Rng, finish: Int) -> Int {
  min(any_distance(edit rng, finish / meter + 1), finish)
}

pub fn Rally.of_seed(seed: u64) -> Rally {
  var rng = random.new(seed), legs = List<Leg>(), finish = 0
  for _ in 0..=rng.below(4) {
    to = finish + meter + any_distance(edit rng, 40)
    legs.push(Leg { from: finish, to, speed: 3000 + rng.below(20_000) })
    finish = to
  }

  var rally = Rally {
    legs,
    finish,
    spacing_microns: 1000 * (meter + any_distance(edit rng, 12))
      + [0, 0, 0, 1, 400, 500][rng.below(6)],
    zones: List.filled_by(rng.below(3), _ => {
      from = any_place(edit rng, finish)
      (from, from + any_distance(edit rng, 15))
    }),
    early: Tariff { rate: rng.below(4), cap: rng.below(30) },
    late: Tariff { rate: rng.below(4), cap: rng.below(30) },
    grace: 750 * rng.below(3),
  }

  for _ in 0..[0, 1, 2, 6][rng.below(4)] {
    at = if rng.below(2) == 0 { any_place(edit rng, finish) } else { rally.any_mark(edit rng) }
    if at == 0 or at == finish or rally.restarts.any(restart => restart.at == at) { continue }
    every_ms = if rng.below(2) == 0 { none } else { some([1000, 1501, 2000, 10_000][rng.below(4)]) }
    rally.restarts.push(Restart { at, every_ms })
  }

  overshoot = any_distance(edit rng, 8)
  ends = rally.restarts.map(restart => restart.at) + [finish]
  fits = rally.restarts.all(restart => not ends.any(end => 0 < end - restart.at <= overshoot))
  if fits and rng.below(4) > 0 { rally.overshoot = overshoot }

  for name in ["mg", "ac", "riley", "bristol"].first_items(1 + rng.below(4)) {
    rally.cars.push(rally.any_car(edit rng, name))
  }

  rally
}

fn Rally.any_mark(self, edit rng: random.Rng) -> Int { @marks()[rng.below(@marks().size)] }

// The car wanders about its schedule, with stops and gaps, and often stands just past a restart.
// It may retire or drive past the finish.
fn Rally.any_car(self, edit rng: random.Rng, name: Str) -> Car {
  var places = Set.of(List.filled_by(rng.below(4), _ => any_place(edit rng, @finish)))
  if @restarts.get(rng.below(3)) is some(restart) { places.add(restart.at) }
  if @restarts.get(rng.below(3)) is some(restart) and @overshoot is some(length) {
    places.add(restart.at + [1, length, length + 1][rng.below(3)])
  }

  delays = places.keys().map(at => Delay {
    at,
    ms: rng.below(9000),
    is_approved: rng.below(3) > 0,
    times_filed: 1 + rng.below(2),
  })

  var car = Car { name, delays }, at = 0, ms = 0, off = 0
  end = if rng.below(4) == 0 { rng.below(@finish) } else { @finish + 5 * meter }
  while at < end {
    off += 500 * (rng.below(5) - 2)
    ms = max(ms, @scheduled(at) + car.credit(at) + off)
    car.readings.push(Reading { ms, at })
    if @restarts.any(restart => 0 <= at - restart.at <= 8 * meter) and rng.below(5) == 0 {
      stood = [3000, 4999, 5000, 20_000][rng.below(4)]
      (ms, off) = (ms + stood, off + stood)
      car.readings.push(Reading { ms, at })
    }

    at += meter * if rng.below(30) == 0 { rng.below(20) } else { rng.below(2) }
  }

  car
}

fn Rally.scheduled(self, at: Int) -> Int {
  nanoseconds =
    @legs.sum(leg => (at.clamp(leg.from, leg.to) - leg.from) * 3_600_000_000 / leg.speed)
  (nanoseconds + 500_000) / 1_000_000
}

fn Car.credit(self, at: Int) -> Int {
  @delays.filter(delay => delay.is_approved and delay.at <= at).sum(delay => delay.ms)
}

fn fixed(thousandths: Int) -> Text { "{thousandths / 1000}.{(thousandths % 1000).zero_pad(3)}" }

fn short(thousandths: Int) -> Text { fixed(thousandths).trim_end_chars("0").trim_suffix(".") }

fn shown_km(mm: Int) -> Text { short((mm + meter / 2) / meter) }

pub fn Rally.route_text(self) -> Text {
  spacing = exact_km.of_microns(@spacing_microns)
  var text = "marks every {spacing}\ngrace {short(@grace)}\n"
  text.add("early {@early.rate} cap {@early.cap}\nlate {@late.rate} cap {@late.cap}\n")
  for leg in @legs {
    text.add("speed {short(leg.speed)} to {exact_km.of_mm(leg.to)}\n")
  }

  for (from, to) in @zones {
    text.add("neutral {exact_km.of_mm(from)} to {exact_km.of_mm(to)}\n")
  }

  for restart in @restarts {
    ending = if restart.every_ms is some(ms) { " every {short(ms)}" } else { "" }
    text.add("restart at {exact_km.of_mm(restart.at)}{ending}\n")
  }

  if @overshoot is some(mm) { text.add("overshoot {exact_km.of_mm(mm)}\n") }
  text
}

// The cars' tickets have the same names, and those that are filed again come at the end.
fn Rally.delay_rows(self) -> List<(Delay, Text)> {
  var rows = List<(Delay, Text)>()
  for round in 0..2 {
    for car in @cars {
      for ticket, delay in car.delays {
        if round >= delay.times_filed { continue }
        decision = if delay.is_approved { "approved" } else { "rejected" }
        line = "T{ticket},{car.name},{exact_km.of_mm(delay.at)},{short(delay.ms)},{decision}\n"
        rows.push((delay, line))
      }
    }
  }

  rows
}

pub fn Rally.delays_text(self) -> Text {
  "ticket,car,km,seconds,decision\n" + @delay_rows().map(((_, line)) => line).join("")
}

fn Rally.is_refused(self, delay: Delay) -> Bool {
  delay.is_approved and @restarts.any(restart => 0 < delay.at - restart.at <= (@overshoot else 0))
}

// The first line of the delays that has an approved one in an overshoot.
pub fn Rally.refused_line(self) -> Int? {
  @delay_rows().find_where(((delay, _)) => @is_refused(delay)).map(row => row + 2)
}

pub fn Rally.with_refused_delays_rejected(self) -> Rally {
  var rally = self
  for edit car in rally.cars {
    for edit delay in car.delays {
      if @is_refused(delay) { delay.is_approved = false }
    }
  }

  rally
}

pub fn Car.log_text(self) -> Text {
  @readings.map(reading => "{fixed(reading.ms)},{fixed(reading.at / meter)}\n").join("")
}

data Worst { ms: Int = 0, at: Int = 0 }

data Card {
  early: Int = 0,
  late: Int = 0,
  gaps: Int = 0,
  gap_marks: Int = 0,
  by_stage: Map<Int, Int> = Map(),
  most_early: Worst = Worst {},
  most_late: Worst = Worst {},
}

fn Card.total(self) -> Int { @early + @late + @gaps }

fn Rally.marks(self) -> List<Int> {
  multiples = List.filled_by(@finish / meter, i => ((i + 1) * @spacing_microns + 500) / 1000)
  multiples.filter(at => @finish - at >= meter) + [@finish]
}

fn Rally.is_neutral(self, at: Int) -> Bool { @zones.any(((from, to)) => from <= at <= to) }

// Stages count from 0 here.
fn Rally.stage_at(self, at: Int) -> Int { @restarts.count(restart => restart.at < at) }

fn Rally.restart_of(self, stage: Int) -> Restart? {
  @restarts.first_where(restart => @stage_at(restart.at) == stage - 1)
}

fn Car.last_up_to(self, at: Int) -> Int {
  @readings.last_where(reading => reading.at <= at)?.ms else 0
}

fn Car.first_past(self, at: Int) -> Int? { @readings.first_where(reading => reading.at > at)?.ms }

fn Car.waits_at(self, at: Int) -> Bool {
  there = @readings.filter(reading => reading.at == at)
  there.any(reading => reading.ms - there[0].ms >= 5000)
}

fn Car.could_hide_wait_at(self, at: Int) -> Bool {
  after = @first_past(at) else return true
  after - @last_up_to(at - 1) >= 5000
}

// The earliest start and the latest, or none if the stage isn't started.
fn Rally.starts(self, car: Car, stage: Int) -> (Int, Int)? {
  restart = @restart_of(stage) else return (0, 0)
  places =
    car.readings.map(reading => reading.at).filter(at => 0 < at - restart.at <= (@overshoot else 0))
  before = car.last_up_to(places.last_where(at => car.waits_at(at)) else restart.at)
  after = try car.first_past(places.last_where(at => car.could_hide_wait_at(at)) else restart.at)
  step = restart.every_ms else return (before, after)
  ((2 * before + step) / (2 * step) * step, (2 * after + step) / (2 * step) * step)
}

// How long after its stage's start a car is due at a mark.
fn Rally.due(self, car: Car, at: Int) -> Int {
  stage = @stage_at(at)
  credit = car.delays
    .filter(delay => delay.is_approved and delay.at <= at and @stage_at(delay.at) == stage)
    .sum(delay => delay.ms)
  @scheduled(at) - @scheduled(@restart_of(stage)?.at else 0) + credit
}

fn Rally.card(self, car: Car) -> Card {
  var card = Card {}
  for at in @marks().filter(mark => not @is_neutral(mark)) {
    soonest = car.readings.last_where(reading => reading.at <= at)?.ms else 0
    latest = car.readings.first_where(reading => reading.at >= at)?.ms else (1 << 40)
    (first_start, last_start) = @starts(car, @stage_at(at)) else (-(1 << 40), 1 << 40)
    (ahead, behind) = (last_start + @due(car, at) - soonest, latest - first_start - @due(car, at))
    early = ((ahead - @grace) / 1000 * @early.rate).clamp(0, @early.cap)
    late = ((behind - @grace) / 1000 * @late.rate).clamp(0, @late.cap)
    card.by_stage.get_or_insert(@stage_at(at), 0) += max(early, late)
    if max(latest - soonest, last_start - first_start) > 2000 + @grace {
      card.gaps += max(early, late)
      card.gap_marks += 1
      continue
    }

    if early > late { card.early += early } else { card.late += late }
    if ahead > card.most_early.ms { card.most_early = Worst { ms: ahead, at } }
    if behind > card.most_late.ms { card.most_late = Worst { ms: behind, at } }
  }

  card
}

fn Rally.note(self, car: Car) -> List<Text> {
  card = @card(car)
  var lines: List<Text> = ["", car.name]
  for (side, worst) in [("early", card.most_early), ("late", card.most_late)] {
    if worst.ms > 0 {
      lines.push("Most {side}: {short(worst.ms)} s at km {shown_km(worst.at)}.")
    }
  }

  credit = car.credit(@finish)
  if credit > 0 { lines.push("Approved delays: {short(credit)} s credited.") }
  if card.gap_marks > 0 {
    marks = card.gap_marks.with_noun("mark", "marks")
    lines.push("Gaps in the log: {marks}, charged for the worst that could have happened there.")
  }

  if @restarts.is_empty() { return lines }
  for stage in 0..=@restarts.size {
    start = match @starts(car, stage) {
      none => ", not started"
      some((first, last)) if first == last => " at {short(first)} s"
      some((first, last)) => " at {short(first)} to {short(last)} s"
    }

    km = shown_km(@restart_of(stage)?.at else 0)
    points = (card.by_stage.get(stage) else 0).with_noun("point", "points").replace(",", "")
    lines.push("Stage {stage + 1} from km {km}{start}: {points}.")
  }

  lines
}

// The report, in the form that `without_advice` gives.
pub fn Rally.report(self) -> List<Text> {
  neutral = @marks().count(at => @is_neutral(at))
  var heading = "{shown_km(@finish)} km, {@marks().size.with_noun("mark", "marks")}"
  if neutral > 0 { heading.add(" ({neutral} neutral)") }
  if not @restarts.is_empty() { heading.add(", {@restarts.size + 1} stages") }
  var lines: List<Text> = [heading, "", "Place Car Total Early Late Gaps"]
  totals = Map.of(@cars, car => (car.name, @card(car).total()))
  ranked = @cars.sorted_by(car => (totals[car.name], car.name[..]))
  for car in ranked {
    card = @card(car)
    place = 1 + totals.values().count(total => total < card.total())
    lines.push("{place} {car.name} {card.total()} {card.early} {card.late} {card.gaps}")
  }

  lines + ranked.flat_map(car => @note(car))
}

// A report's other lines, with one space between their words.
pub fn without_advice(report: Str) -> List<Text> {
  openings = ["Too few marks", "Close to the", "Looks like", "Also isolated", "The pace was"]
  report.lines()
    .map(line => line.words().list().join(" "))
    .filter(line => not openings.any(opening => line.starts_with(opening)))
}
