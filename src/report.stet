// Writes the standings, and a note to each crew.
import unicode
import ./diagnosis { Diagnosis, Stretch }
import ./penalty { Deviation }
import ./route { Route }
import ./scoring { Scorecard }
import ./units { km_text, seconds_text }

// A note lists this many of a crew's mistakes, and counts the rest.
const listed_stretches = 4

pub fn text(route: Route, take cards: List<Scorecard>) -> Text {
  cards.sort_by(card => (card.tally.total(), card.car[..]))
  neutral = route.is_scoring.count(is_scoring => not is_scoring)
  var out = "{km_text(route.schedule.finish)} km, {route.mark_count().with_noun("mark", "marks")}"
  out.add(if neutral > 0 { " ({neutral.with_commas()} neutral)\n\n" } else { "\n\n" })
  out.add(standings(cards))
  for card in cards {
    out.add("\n{card.car}\n")
    for line in crew_note(route, card) { out.add("  {line}\n") }
  }

  out
}

fn standings(cards: [Scorecard]) -> Text {
  var rows: List<List<Text>> = [["Place", "Car", "Total", "Early", "Late", "Gaps"]]
  for i, place in scoring.places(cards.map(card => card.tally.total())) {
    tally = cards[i].tally
    points = [tally.total(), tally.early_points, tally.late_points, tally.gap_points]
    var row: List<Text> = ["{place}", cards[i].car]
    for number in points { row.push("{number}") }
    rows.push(row)
  }

  unicode.format_table(rows, [:right, :left, :right, :right, :right, :right])
}

fn crew_note(route: Route, card: Scorecard) -> List<Text> {
  var lines = advice(card.diagnosis)
  tally = card.tally
  if tally.worst_early is some(worst) { lines.push("Most early: {deviation_text(route, worst)}.") }
  if tally.worst_late is some(worst) { lines.push("Most late: {deviation_text(route, worst)}.") }
  if card.credited_ms > 0 {
    lines.push("Approved delays: {seconds_text(card.credited_ms)} s credited.")
  }

  if tally.gap_marks > 0 {
    marks = tally.gap_marks.with_noun("mark", "marks")
    lines.push("Gaps in the log: {marks}, charged for the worst that could have happened there.")
  }

  lines
}

fn advice(found: Diagnosis?) -> List<Text> {
  diagnosis =
    found else return ["Too few marks were timed to tell an odometer error from mistakes."]
  ppm = diagnosis.odometer_ppm else return match diagnosis.driving {
    :steady => ["Close to the schedule at every timed mark."]
    :mistakes(stretches) => ["Looks like isolated mistakes: {stretches_text(stretches)}."]
    :uneven => ["Looks like an uneven pace, not an odometer error or isolated mistakes."]
  }

  percent = (F64(ppm.abs()) / 10_000.0).to_fixed(2)
  odometer = "Looks like a miscalibrated odometer, reading about {percent}% {if ppm > 0 { "high" } else { "low" }}."
  match diagnosis.driving {
    :steady => [odometer]
    :mistakes(stretches) => [odometer, "Also isolated mistakes: {stretches_text(stretches)}."]
    :uneven => [odometer, "The pace was also uneven."]
  }
}

fn stretches_text(stretches: [Stretch]) -> Text {
  listed = stretches.first_items(listed_stretches).map(stretch => stretch_text(stretch))
  others = stretches.size - listed.size
  "off schedule at {listed.join(", ")}{if others > 0 { " and {others} more" } else { "" }}"
}

fn stretch_text(stretch: Stretch) -> Text {
  from = "km {km_text(stretch.from)}"
  if stretch.from == stretch.to { from } else { "{from} to {km_text(stretch.to)}" }
}

fn deviation_text(route: Route, deviation: Deviation) -> Text {
  "{seconds_text(deviation.ms)} s at km {km_text(route.mark(deviation.mark))}"
}
