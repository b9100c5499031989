// Writes the standings, and a note to each crew.
import unicode
import ./penalty { Deviation }
import ./route { Route }
import ./scoring { Scorecard }
import ./units { km_text, seconds_text }

pub fn text(route: Route, take cards: List<Scorecard>) -> Text {
  cards.sort_by(card => (card.tally.total(), card.car[..]))
  neutral = route.is_scoring.count(is_scoring => not is_scoring)
  var out = "{km_text(route.schedule.finish)} km, {route.marks.size.with_noun("mark", "marks")}"
  out.add(if neutral > 0 { " ({neutral} neutral)\n\n" } else { "\n\n" })
  out.add(standings(cards))
  for card in cards {
    out.add("\n{card.car}\n")
    for line in crew_note(route, card) { out.add("  {line}\n") }
  }

  out
}

fn standings(cards: [Scorecard]) -> Text {
  var rows: List<List<Text>> = [["Place", "Car", "Total", "Early", "Late", "Gaps"]]
  for i, place in scoring.places(cards.map(card => card.tally.total())) {
    tally = cards[i].tally
    points = [tally.total(), tally.early_points, tally.late_points, tally.gap_points]
    var row: List<Text> = ["{place}", cards[i].car]
    for number in points { row.push("{number}") }
    rows.push(row)
  }

  unicode.format_table(rows, [:right, :left, :right, :right, :right, :right])
}

fn crew_note(route: Route, card: Scorecard) -> List<Text> {
  var lines = List<Text>()
  tally = card.tally
  if tally.worst_early is some(worst) { lines.push("Most early: {deviation_text(route, worst)}.") }
  if tally.worst_late is some(worst) { lines.push("Most late: {deviation_text(route, worst)}.") }
  if card.credited_ms > 0 {
    lines.push("Approved delays: {seconds_text(card.credited_ms)} s credited.")
  }

  if tally.gap_marks > 0 {
    marks = tally.gap_marks.with_noun("mark", "marks")
    lines.push("Gaps in the log: {marks}, charged for the worst that could have happened there.")
  }

  lines
}

fn deviation_text(route: Route, deviation: Deviation) -> Text {
  "{seconds_text(deviation.ms)} s at km {km_text(route.marks[deviation.mark])}"
}
