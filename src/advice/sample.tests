// The plain version, which is given a list of all the timed marks.
pub fn plain_sample(route: Route, seen: [Observation]) -> List<Observation> {
  size = min(seen.size, max(sample_size, samples_per_stage * route.stages.size))
  sampled = List.filled_by(size, i => seen[i * (seen.size - 1) / (size - 1)])
  sampled.map(observation => {
    previous = sampled.last_where(other => observation.stage.from < other.at < observation.at)
    was_earlier = previous is some(other) and other.off < observation.off
    may_have_waited = observation.may_have_waited and (observation.off == 0 or was_earlier)
    Observation { ..observation, may_have_waited }
  })
}
