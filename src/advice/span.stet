// Pairs a car's observations, so that advice can go by how its deviation changes between them.
import ./sample { Observation }

// The indexes of two observations in one stage. If `from` is none, it's from the stage's start.
pub data Span { from: Size?, to: Size }

// The deviations at the two ends. There's none at a stage's start.
pub fn Span.ends(self, offs: [Int]) -> (Int, Int) {
  (if @from is some(from) { offs[from] } else { 0 }, offs[@to])
}

// Pairs observations that are `lag` apart, or a quarter of a stage if that's less, so that one
// mistake is in few of its spans. A stage's start is only used if it has a single observation,
// since leaving late would look like a drift.
pub fn spans_of(seen: [Observation], lag: Size) -> List<Span> {
  var spans = List<Span>(), first: Size = 0
  for in_stage in seen.chunks_by(observation => observation.mark.stage.from) {
    apart = if in_stage.size == 1 { 0 } else { min(lag, max(in_stage.size / 4, 1)) }
    for to in first + apart..first + in_stage.size {
      spans.push(Span { from: if apart > 0 { to - apart } else { none }, to })
    }

    first += in_stage.size
  }

  spans
}

// A trend is judged over each sixteenth of the route. A mistake spoils only the few spans that it's
// in, even if its time is never made up, while a bad odometer is in all of them.
pub fn trend_spans(seen: [Observation]) -> List<Span> { spans_of(seen, seen.size.ceil_div(16)) }

// How much a deviation changes over each span.
pub fn changes(offs: [Int], spans: [Span]) -> List<Int> {
  spans.map(span => {
    (from, to) = span.ends(offs)
    (to - from).abs()
  })
}
