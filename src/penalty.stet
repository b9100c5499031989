// What a car is charged at each mark, and the plain version of adding that up.
import ./stage { Start, first_start }
import ./tally_spec { Passing, is_tally }
import ./units { Arrival, Time, endless, never_reached }

// These limits let a mark's points, and a block of them, fit in a 32-bit vector lane.
pub type Rate = i32 where 0 <= it <= 1000
pub type Cap = i32 where 0 <= it <= 1_000_000
pub type Grace = i32 where 0 <= it <= 3_600_000

// Readings are a gap apart if more than the grace and this many milliseconds lie between them.
pub const gap_margin = 2000

// The points for each whole second beyond the grace, and the most that one mark can cost.
pub data Tariff { rate: Rate, cap: Cap }

pub data Rules { early: Tariff, late: Tariff, grace: Grace = 0 }

// One car at some marks of one stage, in columns so that vector code can load them.
pub data Passings {
  start: Start? = first_start,  // This is none if the car never started the stage.
  is_scoring: [Bool],
  due: [Time],         // How long after its start the car is due.
  left: [Time],        // The log shows that the car wasn't yet past the mark at this time.
  reached: [Arrival],  // The log shows that the car had got to the mark by this time.
} where due.size == is_scoring.size and left.size == due.size and reached.size == due.size

pub spec fn Passings.rows(self) -> [Passing] {
  range_list(0, @due.size).map(i => Passing {
    start: @start,
    is_scoring: @is_scoring[i],
    due: @due[i],
    left: @left[i],
    reached: @reached[i],
  })
}

// How many milliseconds a car was off its schedule, at the mark with this index.
pub data Deviation { mark: Size, ms: Int }

pub data Tally {
  early_points: Int = 0,
  late_points: Int = 0,
  gap_points: Int = 0,
  gap_marks: Int = 0,
  worst_early: Deviation? = none,
  worst_late: Deviation? = none,
}

pub fn Tally.total(self) -> Int {
  claim result == @points()

  @early_points + @late_points + @gap_points
}

// The total that the guarantees are about.
pub spec fn Tally.points(self) -> Int { @early_points + @late_points + @gap_points }

// The points for being `off` milliseconds early or late. A negative number costs nothing.
pub fn Tariff.points(self, off: Int, grace: Grace) -> Int {
  claim 0 <= result <= @cap
  claim if off < grace + 1000 { result == 0 }

  if off <= grace { return 0 }
  min((off - grace) / 1000 * @rate, @cap)
}

pub fn Rules.is_gap(self, left: Time, reached: Arrival) -> Bool {
  Int(reached) - left > @grace + gap_margin
}

// Whether a start is too uncertain for any mark of its stage to be timed.
pub fn Rules.is_start_in_gap(self, start: Start?) -> Bool {
  known = start else return true
  known.latest - known.earliest > @grace + gap_margin
}

// The most milliseconds by which the car can have been early at a mark, and late.
fn Passings.most_off(self, mark: Size) -> (Int, Int) {
  start = @start else return (endless, endless)
  early = Int(start.latest) + @due[mark] - @left[mark]
  if @reached[mark] == never_reached { return (early, endless) }
  (early, Int(@reached[mark]) - start.earliest - @due[mark])
}

// A mark is charged for the worst time that the log allows: as early as `left` or as late as
// `reached`, whichever costs more. If those cost the same, it counts as late. A mark in a gap is
// charged in the same way, but it's counted apart, since it says nothing of how the car was driven.
pub fn plain_tally(rules: Rules, passings: Passings) -> Tally {
  claim is_tally(rules, passings.rows(), passings.due.size, result)

  var tally = Tally {}
  for mark in 0..passings.due.size {
    invariant is_tally(rules, passings.rows(), mark, tally)

    if not passings.is_scoring[mark] { continue }

    (early, late) = passings.most_off(mark)
    early_points = rules.early.points(early, rules.grace)
    late_points = rules.late.points(late, rules.grace)
    if rules.is_start_in_gap(passings.start)
        or rules.is_gap(passings.left[mark], passings.reached[mark]) {
      tally.gap_points += max(early_points, late_points)
      tally.gap_marks += 1
      continue
    }

    if early_points > late_points {
      tally.early_points += early_points
    } else {
      tally.late_points += late_points
    }

    if early > (tally.worst_early?.ms else 0) { tally.worst_early = Deviation { mark, ms: early } }
    if late > (tally.worst_late?.ms else 0) { tally.worst_late = Deviation { mark, ms: late } }
  }

  tally
}
