import ../route_file
import ../units { Arrival, Time }
import ./made_up_car { lateness_with }

// The plain version, which is given a list of all the timed marks.
pub fn plain_sample(route: Route, seen: [TimedMark]) -> List<Observation> {
  size = min(seen.size, max(sample_size, samples_per_stage * route.stages.size))
  sampled = List.filled_by(size, i => seen[i * (seen.size - 1) / (size - 1)])
  sampled.map(mark => {
    previous = sampled.last_where(other => mark.stage.from < other.at < mark.at)
    was_earlier = previous is some(other) and other.off < mark.off
    Observation { mark, shows_wait: mark.is_waiting_place and (mark.off == 0 or was_earlier) }
  })
}

// The car is 4 s early at km 1, and the drift would make it 9 s early at the restart.
test "a mark excuses a wait by its place alone, but an observation wants a sign of one" {
  (off, unexcused) = each((0, 0), (-3999, 0), (-4000, 5000), (-6000, 3000))
  route =
    route_file.parse("speed 36 to 3\nmarks every 1\nrestart at 2\nearly 1 cap 9\nlate 1 cap 9")
  left = [96_000, 200_000 + off, 300_000].map(ms => Time(ms))
  sampled = take_sample(route, lateness_with(route, left, left.map(ms => Arrival(ms))))
  expect sampled.map(observation => observation.mark.residual(-9000)) == [5000, 0, 9000]
  expect sampled.map(observation => observation.residual(-9000)) == [5000, unexcused, 9000]
}
