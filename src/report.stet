// Writes the standings, and a note to each crew.
import unicode
import ./advice/diagnosis { Diagnosis }
import ./advice/driving { Stretch }
import ./penalty { Deviation, Tally }
import ./route { Route }
import ./scoring { Scorecard }
import ./stage { Start }
import ./units { km_text, seconds_text }

// A note lists this many of a crew's mistakes, and counts the rest.
const listed_stretches = 4

const headings: List<Text> = ["Place", "Car", "Total", "Early", "Late", "Gaps"]

pub fn text(route: Route, take cards: List<Scorecard>) -> Text {
  // It has standings with every card once, and the fewest points first.
  claim standings.calls.size == 1
  claim any standings(ranked) returned table {
    is_permutation(ranked, old cards) and is_ranked(ranked) and result.contains(table)
  }

  cards.sort_by(card => (card.tally.total(), card.car[..]))
  heading = summary(route)
  printed = standings(cards)
  out = heading + printed + crew_notes(route, cards)
  prove appears_at(out, printed, heading.size)
  out
}

fn summary(route: Route) -> Text {
  neutral = route.is_scoring.count(is_scoring => not is_scoring)
  var line = "{km_text(route.schedule.finish)} km, {route.mark_count().with_noun("mark", "marks")}"
  if neutral > 0 { line.add(" ({neutral.with_commas()} neutral)") }
  if route.stages.size > 1 { line.add(", {route.stages.size.with_commas()} stages") }
  "{line}\n\n"
}

spec fn is_ranked(cards: [Scorecard]) -> Bool {
  every i in 1..cards.size { cards[i - 1].tally.points() <= cards[i].tally.points() }
}

fn standings(cards: [Scorecard]) -> Text {
  claim any unicode.format_table(rows, _) returned table {
    table == result and are_standings(rows, cards)
  }

  var rows: List<List<Text>> = [headings]
  totals = cards.map(card => card.tally.total())
  prove totals == cards.map(card => card.tally.points())
  places = scoring.places(totals)
  for i, place in places {
    invariant rows.size == i + 1 and rows[0] == headings
    invariant every done in 0..i { is_row(rows[done + 1], cards[done], places[done]) }

    rows.push(row_for(cards[i], place))
  }

  unicode.format_table(rows, [:right, :left, :right, :right, :right, :right])
}

fn row_for(card: Scorecard, place: Int) -> List<Text> {
  claim is_row(result, card, place)

  Tally { early_points, late_points, gap_points, .. } = card.tally
  ["{place}", card.car, "{card.tally.total()}", "{early_points}", "{late_points}", "{gap_points}"]
}

// Under the headings there's a row for each card. Its place comes after the cars with fewer points.
spec fn are_standings(rows: [List<Text>], cards: [Scorecard]) -> Bool {
  rows.size == cards.size + 1 and rows[0] == headings and every i, card in cards {
    is_row(rows[i + 1], card, 1 + cards.count(other => other.tally.points() < card.tally.points()))
  }
}

spec fn is_row(row: [Text], card: Scorecard, place: Int) -> Bool {
  shows(row, "Place", signed_decimal(place))
    and shows(row, "Car", card.car)
    and shows(row, "Total", signed_decimal(card.tally.points()))
    and shows(row, "Early", signed_decimal(card.tally.early_points))
    and shows(row, "Late", signed_decimal(card.tally.late_points))
    and shows(row, "Gaps", signed_decimal(card.tally.gap_points))
}

spec fn shows(row: [Text], heading: Str, cell: [u8]) -> Bool {
  row.size == headings.size
    and any column in 0..row.size { headings[column] == heading and row[column].bytes == cell }
}

fn crew_notes(route: Route, cards: [Scorecard]) -> Text {
  var out = ""
  for card in cards {
    out.add("\n{card.car}\n")
    for line in crew_note(route, card) { out.add("  {line}\n") }
  }

  out
}

fn crew_note(route: Route, card: Scorecard) -> List<Text> {
  var lines = advice(card.diagnosis)
  tally = card.tally
  if tally.worst_early is some(worst) { lines.push("Most early: {deviation_text(route, worst)}.") }
  if tally.worst_late is some(worst) { lines.push("Most late: {deviation_text(route, worst)}.") }
  if card.credited_ms > 0 {
    lines.push("Approved delays: {seconds_text(card.credited_ms)} s credited.")
  }

  if tally.gap_marks > 0 {
    marks = tally.gap_marks.with_noun("mark", "marks")
    lines.push("Gaps in the log: {marks}, charged for the worst that could have happened there.")
  }

  if route.stages.size > 1 { lines.append(stage_lines(route, card)) }
  lines
}

fn stage_lines(route: Route, card: Scorecard) -> List<Text> {
  List.filled_by(route.stages.size, i => {
    stage = "Stage {i + 1} from km {km_text(route.stages[i].from)}"
    points = card.stage_points[i]
    noun = if points == 1 { "point" } else { "points" }
    "{stage}{start_text(card.starts[i])}: {points} {noun}."
  })
}

fn start_text(start: Start?) -> Text {
  Start { earliest, latest } = start else return ", not started"
  if earliest == latest { return " at {seconds_text(earliest)} s" }
  " at {seconds_text(earliest)} to {seconds_text(latest)} s"
}

fn advice(found: Diagnosis?) -> List<Text> {
  diagnosis =
    found else return ["Too few marks were timed to tell an odometer error from mistakes."]
  ppm = diagnosis.odometer_ppm else return match diagnosis.driving {
    :steady => ["Close to the schedule at every timed mark."]
    :mistakes(stretches) => ["Looks like isolated mistakes: {stretches_text(stretches)}."]
    :uneven => ["Looks like an uneven pace, not an odometer error or isolated mistakes."]
  }

  percent = (F64(ppm.abs()) / 10_000.0).to_fixed(2)
  odometer = "Looks like a miscalibrated odometer, reading about {percent}% {if ppm > 0 { "high" } else { "low" }}."
  match diagnosis.driving {
    :steady => [odometer]
    :mistakes(stretches) => [odometer, "Also isolated mistakes: {stretches_text(stretches)}."]
    :uneven => [odometer, "The pace was also uneven."]
  }
}

fn stretches_text(stretches: [Stretch]) -> Text {
  listed = stretches.first_items(listed_stretches).map(stretch => stretch_text(stretch))
  others = stretches.size - listed.size
  "off schedule at {listed.join(", ")}{if others > 0 { " and {others} more" } else { "" }}"
}

fn stretch_text(stretch: Stretch) -> Text {
  from = "km {km_text(stretch.from)}"
  if stretch.from == stretch.to { from } else { "{from} to {km_text(stretch.to)}" }
}

fn deviation_text(route: Route, deviation: Deviation) -> Text {
  "{seconds_text(deviation.ms)} s at km {km_text(route.mark(deviation.mark))}"
}
