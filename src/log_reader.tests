import random
import ./delays { Delay }
import ./exact_km
import ./input
import ./penalty { Deviation }
import ./route_file
import ./units { Time }

// The scorecard or the refusal must be the plain version's.
fn expect_as_plain(route: Route, delays: Delays, bytes: [u8], piece_size: PieceSize) {
  plain = plain_score_bytes(route, "mg", delays, bytes) catch e {
    _ = score_bytes(route, "mg", delays, bytes, piece_size) catch other {
      expect other == e
      return
    }

    panic("a bad log was accepted")
  }

  expect score_bytes(route, "mg", delays, bytes, piece_size) == plain
}

// An early car's points come from when it left each mark, and a late one's from when it got there.
const slow_kmh = "2"
const fast_kmh = "900"

fn route_of(km: Str, spacing: Str, kmh: Str = "50", restarts: Str = "") -> Route {
  tariffs = "early 3 cap 900000\nlate 2 cap 900000"
  route_file.parse("speed {kmh} to {km}\nmarks every {spacing}\n{tariffs}\n{restarts}")
}

test "a log can be cut anywhere" {
  route = route_of("0.1", "0.01")
  long = "0".repeat(150)
  text = each(
    "\u{feff}Seconds, km\r\n0,0\r\n\r\n 1.5 , 0.02\r\n{long}4,0.02\n9,0.05{long}\n12,0.1\n",
    "\u{feff}Seconds, km\r\n0,0\r\n\r\n 1.5 , 0.02\r\n{long}4,0.02\n9,0.05{long}\n12,0.1",
    "\u{feff}1,0.01",
    "\u{feff}seconds,km",
    "\u{feff}1,0.01\n{"5,0.03\n".repeat(30)}\u{feff}6,0.04\n",
    "\n".repeat(100) + "seconds,km\n",
    "{"5,0.03\n".repeat(30)}4,0.03\n",
    "",
  )

  for size in 1..=text.size + 1 { expect_as_plain(route, Delays.new(), text, size) }
}

// How a logger writes one of its columns.
data Column { places: Int, width: Int, drops_zeros: Bool }

fn any_column(edit rng: random.Rng, usual_places: [Int]) -> Column {
  Column {
    places: if rng.below(5) == 0 { rng.below(10) } else { pick(edit rng, usual_places) },
    width: if rng.below(5) == 0 { rng.below(10) } else { 0 },
    drops_zeros: rng.below(10) == 0,
  }
}

fn Column.text(self, billionths: Int) -> Text {
  whole = (billionths / 1_000_000_000).zero_pad(@width)
  digits = (billionths % 1_000_000_000).zero_pad(9)
  fraction = if @drops_zeros { digits[..@places].trim_end_chars("0") } else { digits[..@places] }
  if fraction.is_empty() { whole } else { "{whole}.{fraction}" }
}

fn pick<T: Copy>(edit rng: random.Rng, choices: [T]) -> T { choices[rng.below(choices.size)] }

// A drive with changes of speed, stops and gaps. Its step is counted in microns.
fn any_log(edit rng: random.Rng, lines: Int) -> List<u8> {
  (seconds, km) = (any_column(edit rng, [1, 2, 3]), any_column(edit rng, [3, 4, 5, 6]))
  ending = pick(edit rng, ["\n", "\r\n"])
  var text = if rng.below(2) == 0 { "seconds,km{ending}" } else { "" }
  var time = pick(edit rng, [0, 0, 0, 90, 9990, 99_900]) * 1_000_000_000, distance = 0
  var step = 1_388_889
  for _ in 0..lines {
    text.add("{seconds.text(time)},{km.text(distance)}{ending}")
    if rng.below(50) == 0 {
      step = pick(edit rng, [0, 400_000, 1_000_000, 1_388_889, 2_000_000, 4_999_600, 9_000_000])
    }

    ticks = if rng.below(400) == 0 { rng.below(300) } else { 1 }
    time += ticks * (100_000_000 + rng.below(2) * rng.below(900_000_000))
    distance += ticks * step
  }

  text.into_bytes()
}

fn any_route(edit rng: random.Rng) -> Route {
  km = pick(edit rng, ["0.5", "1.0005", "3", "11"])
  spacings = [
    "0.001", "0.01", "0.01", "0.01", "0.02", "0.025", "0.1", "0.0123", "1", "0.0100004",
    "0.01609344",
  ]
  kmh = pick(edit rng, [slow_kmh, slow_kmh, "10", fast_kmh])
  restarts = any_restarts(edit rng, input.read_km(km, 1))
  route_of(km, pick(edit rng, spacings), kmh, restarts)
}

// Half of all routes have none. A restart is often on a mark, or a millimeter to either side.
fn any_restarts(edit rng: random.Rng, finish: Int) -> Text {
  places = List.filled_by(pick(edit rng, [0, 0, 0, 1, 4, 40]), _ => {
    unit = pick(edit rng, [1, 1000, 10_000, 100_000])
    rng.below(finish) / unit * unit + pick(edit rng, [0, 0, -1, 1])
  })

  lines = Set.of(places.filter(at => 0 < at < finish)).keys()

  // An overshoot may end a millimeter short of the next restart or the finish.
  ends = lines.sorted() + [finish]
  var overshoot = pick(edit rng, [0, 0, 1, 3000, 10_000, 100_000])
  for i in 1..ends.size { overshoot = min(overshoot, ends[i] - ends[i - 1] - 1) }
  lines.map(at => "restart at {exact_km.of_mm(at)}\n").join("")
    + "overshoot {exact_km.of_mm(overshoot)}"
}

fn any_delays(edit rng: random.Rng, route: Route) -> Delays {
  var delays = Delays.new()
  for ticket in 0..rng.below(4) {
    at = pick(edit rng, route.marks()) - rng.below(2)
    delay = Delay { ticket: "T{ticket}", at, ms: Time(rng.below(9000)), is_approved: ticket != 1 }
    if not delays.filed.any(other => other.at == at) { delays.file(delay, 1) }
  }

  delays
}

test "any drive is scored as the plain version does" (seed: u64) {
  var rng = random.new(seed)
  route = any_route(edit rng)
  log = any_log(edit rng, pick(edit rng, [30, 500, 2500]))
  expect_as_plain(route, any_delays(edit rng, route), log, pick(edit rng, [100, 1000, 1 << 16]))
}

test "a damaged log is scored or refused as the plain version does" (seed: u64) {
  var rng = random.new(seed)
  route = any_route(edit rng)
  var log = any_log(edit rng, 300)
  log[rng.below(log.size)] = pick(edit rng, "0123456789 ,./:\r\n".bytes)
  expect_as_plain(route, Delays.new(), log, pick(edit rng, [1000, 1 << 16]))
}

test "any bytes are scored or refused as the plain version does" (
  seed: u64,
  bytes: List<u8>,
  piece_size: PieceSize,
) {
  var rng = random.new(seed)
  route = route_of("3", "0.1")
  expect_as_plain(route, any_delays(edit rng, route), bytes, piece_size)
}

test "a number that's out of range is refused in the middle of a run" {
  log = if each(true, false) {
    List.filled_by(200, i => "{(999_900 + i).zero_pad(7)},1\n")
  } else {
    List.filled_by(200, i => "1,{(99_900 + i).zero_pad(6)}\n")
  }

  expect_as_plain(route_of("2", "0.1"), Delays.new(), log.join(""), 1 << 16)
}

// It's slow enough to step at each meter, and stands on or just past every 512th mark, some of
// which end a batch.
test "a long, steady log is counted off over several batches of marks" {
  (places, offset) = (each(3, 6), each(0, 1))
  (seconds, km) = (
    Column { places: 2, width: 0, drops_zeros: false },
    Column { places, width: 0, drops_zeros: false },
  )

  var text = "", microns = 0
  for tick in 0..9000 {
    text.add("{seconds.text(tick * 70_000_000)},{km.text(microns)}\n")
    is_waiting = microns % 512_000_000 == offset * 1_600_000 and tick % 150 != 0
    if not is_waiting { microns += 800_000 }
  }

  restarts = each("", "restart at 0.512\nrestart at 2.048\nrestart at 4.095\nrestart at 4.097")
  route = route_of("6", "0.001", each(slow_kmh, fast_kmh), restarts)
  expect_as_plain(route, Delays.new(), text, 1 << 16)
}

// The first batch of marks ends at 2,048 m. The car covers a meter in 0.1 s, and stands for 30 s.
test "a batch of marks may fill before a car has left an overshoot" {
  line = each(1948, 1949, 2000, 2047, 2048)
  stop = line + each(1, 100)
  lines = List.filled_by(2600, tick => {
    meters = if tick < stop { tick } else { max(stop, tick - 300) }
    "{tick / 10}.{tick % 10},{exact_km.of_mm(1000 * meters)}\n"
  })

  route = route_of("2.2", "0.001", "36", "restart at {exact_km.of_mm(1000 * line)}\novershoot 0.1")
  text = lines.join("")
  card = score_bytes(route, "mg", Delays.new(), text, 1 << 16)
  expect card.starts[1]?.earliest == Time(100 * stop + 30_000)
  expect_as_plain(route, Delays.new(), text, 1000)
  expect_as_plain(route, Delays.new(), lines[..stop + 200].join(""), 1 << 16)
}

test "a multiple of the spacing in the last meter isn't counted off as a mark" {
  // The car stands at km 0.3 for the rest of a run.
  drive = List.filled_by(800, i => "{100 + i},0.{min(i, 300).zero_pad(3)}\n").join("")
  route = route_of(each("0.300001", "0.300999", "0.301"), "0.01", each(slow_kmh, fast_kmh))
  expect_as_plain(route, Delays.new(), drive + each("", "990,0.302\n"), 1 << 16)
}

test "a run can be made of the shortest lines" {
  text = List.filled_by(10, i => "{i},{i}\n").join("") + "9,9\n".repeat(5000)
  expect_as_plain(route_of("11", "1"), Delays.new(), text, 1 << 16)
}

test "a logger's lines are read in runs" {
  route = route_of("9", "0.01")
  delays = Delays.new()
  text = List.filled_by(500, i => "{100 + i}.5,1.{(i * 13).zero_pad(4)}\r\n").join("")
  var reader = Reader.new(route, delays)
  expect reader.add(text, is_last: false) > text.size - shortest_run
  expect reader.pause == 0 and reader.next_try == reader.lines_read
}

test "every line that rounds to a mark is on it, wherever a run ends" {
  (short, on, beyond) =
    each(("0.0099", "0.0100", "0.0111"), ("0.0099994", "0.0099995", "0.0111111"))
  standing = each(1, 2, 40)
  text = List.filled_by(120, i => {
    "{100 + i},{if i < 40 { short } else if i < 40 + standing { on } else { beyond }}\n"
  })

  // The car is early at the first speed, and late at the second.
  route = route_of("2", "0.01", each("0.1", "50"))
  for size in 300..1500 by 100 { expect_as_plain(route, Delays.new(), text.join(""), size) }
}

test "of equal deviations in two batches, the first is shown" {
  text = List.filled_by(3000, i => "{i + 8},{(i + 1) / 1000}.{((i + 1) % 1000).zero_pad(3)}\n")
  route = route_file.parse("speed 3.6 to 3\nmarks every 0.001\nearly 1 cap 9\nlate 1 cap 9")
  card = score_bytes(route, "mg", Delays.new(), text.join(""), 1 << 16)
  expect card.tally.worst_late == Deviation { mark: 0, ms: 7000 }
}
