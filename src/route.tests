type Meters = Int where 1 <= it <= 40
type OddMicrons = Int where 0 <= it < 1000

// A zone's end is on a whole meter and the finish on a half, or a millimeter to either side.
type Nudge = Int where -1 <= it <= 1

test "marks are placed, timed and made neutral one by one" (
  lengths: [Meters; 3],
  finish_nudge: Nudge,
  every_meters: Meters,
  every_microns: OddMicrons,
  ends: List<(Meters, Nudge, Meters, Nudge)>,
) {
  var schedule = Schedule.new()
  for i, length in lengths {
    nudge = if i == lengths.size - 1 { finish_nudge } else { 0 }
    expect schedule.extend(7000 * (i + 1), schedule.finish + 500 * length + nudge)
  }

  zones = ends.map(((from, a, to, b)) => Zone { from: 1000 * from + a, to: 1000 * to + b })
  tariff = penalty.Tariff { rate: 1, cap: 1 }
  microns = 1_000_000 * every_meters + every_microns
  route = Route.new(Rules { early: tariff, late: tariff }, schedule, Spacing { microns }, zones, [])

  var marks = List<Distance>()
  for at in microns..1000 * schedule.finish by microns { marks.push((at + 500) / 1000) }
  marks.retain(at => schedule.finish - at >= 1000)
  marks.push(schedule.finish)
  expect route.marks() == marks
  expect route.due == marks.map(mark => Time(schedule.time_at(mark)))
  expect route.is_scoring == marks.map(mark => not zones.any(zone => zone.from <= mark <= zone.to))
  for zone in zones {
    expect route.marks_before(zone.from) == marks.count(mark => mark < zone.from)
  }
}
