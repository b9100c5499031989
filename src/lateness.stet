// How late a car was at each mark, in a column that vector code can sum up.
import ./penalty { Passings, Rules, gap_margin }

// Stands for a mark that's neutral or in a gap. It's less than any real deviation.
const untimed: i32 = -2_147_483_648

// The likeliest deviation in milliseconds at each mark so far, which is negative if it's early.
pub type Lateness { by_mark: List<i32> }

// How many of some marks were timed, and if any were, the range of their deviations.
pub data Spread { timed: Int, least: Int, most: Int }

pub fn Lateness.new(marks: Size) -> Lateness {
  var by_mark = List<i32>()
  by_mark.reserve(marks)
  Lateness { by_mark }
}

pub fn Lateness.size(self) -> Size { @by_mark.size }

pub fn Lateness.at(self, mark: Size) -> Int? {
  if @by_mark[mark] == untimed { none } else { Int(@by_mark[mark]) }
}

// Adds the next marks.
pub simd fn Lateness.add(edit self, rules: Rules, passings: Passings) {
  widest = rules.grace + gap_margin
  from = @by_mark.size
  @by_mark.grow_by(passings.due.size, 0)
  edit added = @by_mark[from..from + passings.due.size]
  for mark in 0..passings.due.size {
    (left, reached, due) = (passings.left[mark], passings.reached[mark], passings.due[mark])
    middle = i32((u32(left) + u32(reached)) / 2)
    time = if left <= reached { middle } else { min(max(due, reached), left) }
    is_timed = passings.is_scoring[mark] & (reached - left <= widest)
    added[mark] = if is_timed { time - due } else { untimed }
  }
}

pub simd fn Lateness.spread(self, from: Size, to: Size) -> Spread {
  require from <= to <= @by_mark.size, to - from < 1 << 31

  var timed: u32 = 0, least = i32.max_value(), most = untimed
  for off in @by_mark[from..to] {
    timed += if off != untimed { 1 } else { 0 }
    least = min(least, if off != untimed { off } else { i32.max_value() })
    most = max(most, off)
  }

  Spread { timed, least, most }
}

// The first mark from `from` on that's timed, once `skipped` timed ones have been passed over.
pub fn Lateness.nth_timed(self, from: Size, skipped: Size) -> Size {
  // At least as many marks lie ahead as there are timed ones to pass, so they're counted together.
  var mark = from, rest = skipped
  while rest > 0 {
    to = mark + rest
    rest -= @spread(mark, to).timed
    mark = to
    while @by_mark[mark] == untimed { mark += 1 }
  }

  while @by_mark[mark] == untimed { mark += 1 }
  mark
}

// The last timed mark before `to`.
pub fn Lateness.last_timed(self, to: Size) -> Size {
  @by_mark[..to].find_last_where(off => off != untimed) else panic("a mark was timed")
}
