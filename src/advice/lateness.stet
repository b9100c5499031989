// How late a car was at each mark. It's all that is kept of a log, so it's packed in blocks.
import ../penalty { Passings, Rules, gap_margin }
import ../stage { first_start }

pub const packed_block_marks = 128

// Stands for a mark that's neutral, in a gap or past the finish. It's less than any real deviation.
pub const untimed: i32 = -2_147_483_648

// The likeliest deviation in milliseconds at each mark of a block, which is negative if it's early.
type Offs = [i32; packed_block_marks]

// How many of some marks were timed, and if any were, the range of their deviations.
pub data Spread { timed: u32, least: i32, most: i32 }

inline fn Spread.add(edit self, other: Spread) {
  @timed += other.timed
  (@least, @most) = (min(@least, other.least), max(@most, other.most))
}

// Each deviation is kept as a code that's 1 for its block's least, or 0 if it's untimed. A block
// only has the codes' high halves if they span over a minute.
type Halves = [u16; packed_block_marks]
data Block { spread: Spread, high_index: u32? }

pub type Lateness {
  blocks: List<Block>,
  low: List<Halves>,
  high: List<Halves> = [],
  marks_to_come: Size,
  pub readonly whole_spread: Spread = Spread { timed: 0, least: i32.max_value(), most: untimed },
  pub readonly stood_on_last_mark: Bool = false,

  // The start of a block that isn't yet full.
  unpacked: Offs = [0; packed_block_marks],
  unpacked_marks: Size = 0,
}

pub fn Lateness.new(marks: Size) -> Lateness {
  var lateness = Lateness { blocks: [], low: [], marks_to_come: marks }
  lateness.blocks.reserve(marks.ceil_div(packed_block_marks))
  lateness.low.reserve(marks.ceil_div(packed_block_marks))
  lateness
}

// Adds the next marks. They can only be read once their block is full, or the last mark has come.
pub simd fn Lateness.add(edit self, rules: Rules, passings: Passings) {
  var from: Size = 0
  while from < passings.due.size {
    size = min(passings.due.size - from, packed_block_marks - @unpacked_marks)
    write_offs(rules, passings, from, edit @unpacked[@unpacked_marks..@unpacked_marks + size])
    from += size
    @stood_on_last_mark = passings.left[from - 1] > passings.reached[from - 1]
    @unpacked_marks += size
    @marks_to_come -= size
    if @unpacked_marks == packed_block_marks or @marks_to_come == 0 {
      @unpacked[@unpacked_marks..].fill(untimed)
      @pack_block()
    }
  }
}

// Writes the deviations at the marks from `from` on.
inline fn write_offs(rules: Rules, passings: Passings, from: Size, edit offs: [i32]) {
  require from + offs.size <= passings.due.size

  widest = rules.grace + gap_margin
  is_start_timed = not rules.is_start_in_gap(passings.start)
  start = passings.start else first_start
  likeliest_start = (start.earliest + start.latest) / 2
  for k in 0..offs.size {
    mark = from + k
    (left, reached) = (passings.left[mark], passings.reached[mark])
    due = likeliest_start + passings.due[mark]
    middle = i32((u32(left) + u32(reached)) / 2)
    time = if left <= reached { middle } else { min(max(due, reached), left) }
    is_timed = is_start_timed & passings.is_scoring[mark] & (reached - left <= widest)
    offs[k] = if is_timed { time - due } else { untimed }
  }
}

inline fn Lateness.pack_block(edit self) {
  spread = spread_of(@unpacked)
  var block = Block { spread, high_index: none }
  @low.push(halves(@unpacked, spread.least, 0))
  if Int(spread.most) - spread.least >= 65_535 {
    block.high_index = u32(@high.size)
    @high.push(halves(@unpacked, spread.least, 16))
  }

  @blocks.push(block)
  @whole_spread.add(spread)
  @unpacked_marks = 0
}

// A code always fits in a u32, so it's exact when it's worked out in one.
inline fn halves(offs: Offs, least: i32, shift: Int) -> Halves {
  require 0 <= shift <= 16

  var packed: Halves = [0; packed_block_marks]
  for k, off in offs {
    code = if off == untimed { 0 } else { u32.wrap(off) -% u32.wrap(least) +% 1 }
    packed[k] = u16.wrap(code >> shift)
  }

  packed
}

simd fn Lateness.unpack(self, block: Size) -> Offs {
  Block { spread, high_index } = @blocks[block]
  low = @low[block]
  high: Halves = if high_index is some(index) { @high[index] } else { [0; packed_block_marks] }
  var offs: Offs = [0; packed_block_marks]
  for k in 0..packed_block_marks {
    code = u32(low[k]) | (u32(high[k]) << 16)
    offs[k] = if code == 0 { untimed } else { i32.wrap(code +% u32.wrap(spread.least) -% 1) }
  }

  offs
}

pub inline fn spread_of(offs: [i32]) -> Spread {
  require offs.size <= packed_block_marks

  var timed: u32 = 0, least = i32.max_value(), most = untimed
  for off in offs {
    timed += if off != untimed { 1 } else { 0 }
    least = min(least, if off != untimed { off } else { i32.max_value() })
    most = max(most, off)
  }

  Spread { timed, least, most }
}

// Consecutive marks that are all in one block.
pub type Part { pub readonly from: Size, pub readonly size: Size }

inline fn Part.block(self) -> Size { @from / packed_block_marks }

// Splits the marks in `from..to` where their blocks end.
pub inline fn each_part(from: Size, to: Size, visit: fn(Part)) {
  var next = from
  while next < to {
    size = min(to - next, packed_block_marks - next % packed_block_marks)
    visit(Part { from: next, size })
    next += size
  }
}

// The spread of the part's whole block, which takes in its own and needs no unpacking.
pub fn Lateness.spread_around(self, part: Part) -> Spread { @blocks[part.block()].spread }

// Gives `visit` the part's deviations, and their own spread.
pub inline fn Lateness.unpack_part(self, part: Part, visit: fn([i32], Spread)) {
  (unpacked, skipped) = (@unpack(part.block()), part.from % packed_block_marks)
  offs = unpacked[skipped..skipped + part.size]
  visit(offs, if part.size == packed_block_marks { @spread_around(part) } else { spread_of(offs) })
}

// Gives `is_found` each timed mark in `from..to` and its deviation, from the last to the first.
pub inline fn Lateness.any_timed(
  self,
  from: Size,
  to: Size,
  is_found: fn(Size, Int) -> Bool,
) -> Bool {
  for block in reverse from / packed_block_marks..to.ceil_div(packed_block_marks) {
    if @blocks[block].spread.timed == 0 { continue }
    (first, offs) = (block * packed_block_marks, @unpack(block))
    for k in reverse max(from - first, 0)..min(to - first, packed_block_marks) {
      if offs[k] != untimed and is_found(first + k, offs[k]) { return true }
    }
  }

  false
}

// Picks `count` of the timed marks evenly, with the first and the last, and gives `visit` each one
// and its deviation in turn.
pub inline fn Lateness.pick_evenly(self, count: Size, visit: fn(Size, Int)) {
  require 2 <= count <= @whole_spread.timed

  var block: Size = 0, passed = 0
  for i in 0..count {
    nth = i * (@whole_spread.timed - 1) / (count - 1)
    while passed + @blocks[block].spread.timed <= nth {
      passed += @blocks[block].spread.timed
      block += 1
    }

    offs = @unpack(block)
    is_all_timed = @blocks[block].spread.timed == packed_block_marks
    k = if is_all_timed { nth - passed } else { nth_timed(offs, nth - passed) }
    visit(block * packed_block_marks + k, offs[k])
  }
}

fn nth_timed(offs: Offs, nth: Int) -> Size {
  var passed = 0
  for k, off in offs {
    if off == untimed { continue }
    if passed == nth { return k }
    passed += 1
  }

  panic("the block has that many timed marks")
}
