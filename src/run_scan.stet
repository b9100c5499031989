// Checks a run of lines against a layout and against each other, and finds its steps.
part of layout

// A run is taken this many bytes at a time, so that it stays in the nearest cache.
pub const longest_run = 16 * 1024

// Blocks are compared a batch at a time, and their masks are then worked on as vectors. A group's
// lines have a bit each in one word.
const batch_blocks = 64
const group_blocks = 16
const batch_groups = batch_blocks / group_blocks
const prefetched_bytes = 1024

// Where the line before each step starts. A line has at least four bytes.
pub type Steps = [u16; longest_run / 4]

// A mask for each block of a batch, with a bit for each byte.
type Masks = [u64; batch_blocks]

// A word for each group of a run, with a bit for each line that comes before a step.
type Groups = [u64; longest_run / 4 / 64]

// A run's lines are numbered from 0. The line after this one fits too, and neither of its numbers
// is less.
pub spec fn Layout.goes_on(self, text: [u8], line: Int) -> Bool {
  opaque

  (shape, at) = (@shape(), line * @width)
  shape.fits(text, at)
    and shape.fits(text, at + @width)
    and is_in_order(text, at, at + shape.comma, @width)
    and is_in_order(text, at + shape.comma + 1, at + shape.end, @width)
}

pub spec fn Layout.is_before_step(self, text: [u8], line: Int) -> Bool {
  opaque

  has_rise(text, line * @width + @km.start, line * @width + @below_unit, @width)
}

pub spec fn Layout.steps_up_to(self, text: [u8], line: Int) -> Int {
  claim result >= 0

  if line <= 0 { return 0 }
  @steps_up_to(text, line - 1) + Int(@is_before_step(text, line - 1))
}

// `at` is the start of the line before the step with this index, and that's before line `end`.
pub spec fn Layout.is_step(self, text: [u8], index: Int, at: Int, end: Int) -> Bool {
  line = at / @width
  at == line * @width
    and line < end
    and @is_before_step(text, line)
    and @steps_up_to(text, line) == index
}

// Returns the size of the lines after the first for as long as the run goes on, and how many steps
// it wrote. It stops a few lines short of `size`.
pub simd fn Layout.scan(self, text: [u8], size: Size, edit steps: Steps) -> (Size, Size) {
  require size <= longest_run, size <= text.size
  proved require @shape().fits(text, 0)
  claim result.0 % @width == 0 and @shape().fits(text, result.0)
  claim every line in 0..result.0 / @width { @goes_on(text, line) }
  claim result.1 == @steps_up_to(text, result.0 / @width)
  claim every i in 0..result.1 {
    i < steps.size and @is_step(text, i, steps[i], result.0 / @width)
  }

  var rises: Masks = [0; batch_blocks], falls: Masks = [0; batch_blocks]
  var stepped: Groups = [0; longest_run / 4 / 64], groups: Size = 0
  var at: Size = 0, is_good = true
  spec var lines = 0
  while is_good and at + @width + 64 <= size {
    invariant if is_good and at + @width + 64 <= size { lines == @group_start(groups) }

    // The run goes on as far as `at`, and the groups have its steps so far.
    invariant lines >= 0
      and at == lines * @width
      and (every line in 0..lines { @goes_on(text, line) })
      and @are_groups(text, stepped, groups, lines)

    var blocks = min((size - 64 - @width - at) / @block_size + 1, batch_blocks)
    var faults = @compare(text, at, blocks, edit rises, edit falls)
    faults |= @disorders(rises, falls)
    is_good = faults == 0
    spec compared = blocks
    if not is_good {
      blocks = @good_blocks(text, at, rises, falls)
      prove blocks < compared
      rises[blocks..].fill(0)
    }

    spec end = lines + blocks * @block_lines
    proof batch_is_good(self, text, at, lines, blocks, rises, falls)
    @add_groups(rises, edit stepped, groups)
    proof groups_are_added(self, text, stepped, groups, end, rises)
    groups += batch_groups
    at += blocks * @block_size
    spec lines = end
  }

  (at, @list_steps(stepped, groups, edit steps, proof_only(text), proof_only(lines)))
}

// Notes which bytes are more than the one above them, and which are less. Returns 0 if they all
// fit.
inline fn Layout.compare(
  self,
  text: [u8],
  from: Size,
  blocks: Size,
  edit rises: Masks,
  edit falls: Masks,
) -> u64 {
  require blocks <= batch_blocks
  claim every nth in 0..blocks {
    @are_changes(text, @block_start(from, nth), rises[nth], falls[nth])
  }

  claim every nth in blocks..batch_blocks { rises[nth] == 0 and falls[nth] == 0 }
  claim (result == 0) == every nth in 0..blocks { @block_fits(text, @block_start(from, nth)) }

  least = @least
  last_block = text.size - 64 - @width
  var most = [u8(0); 64], at = from
  for nth in 0..blocks {
    invariant at == @block_start(from, nth)

    invariant (every k in 0..64 { most[k] <= @range[k] })
      == every done in 0..nth { @block_fits(text, @block_start(from, done)) }

    if at > last_block { panic("the blocks are inside the text") }
    var above = [u8(0); 64], block = [u8(0); 64]
    for k in 0..64 { above[k] = text[at + k] }
    for k in 0..64 { block[k] = text[at + @width + k] }
    spec most_before = most
    for k in 0..64 { most[k] = max(most[k], block[k] -% least[k]) }
    prove every k in 0..64 {
      (most[k] <= @range[k]) == (most_before[k] <= @range[k] and @byte_fits(text, at, k))
    }

    rises[nth] = masks.bitmask_x64(k => block[k] > above[k])
    falls[nth] = masks.bitmask_x64(k => block[k] < above[k])
    text.prefetch(at + prefetched_bytes)
    at += @block_size
  }

  for nth in blocks..batch_blocks { (rises[nth], falls[nth]) = (0, 0) }
  misfits = masks.bitmask_x64(k => most[k] > @range[k])
  misfits
}

inline fn Layout.disorders(self, rises: Masks, falls: Masks) -> u64 {
  claim (result == 0) == every k in 0..batch_blocks { @disorder(rises[k], falls[k]) == 0 }

  var faults: u64 = 0
  for k in 0..batch_blocks {
    invariant (faults == 0) == every done in 0..k { @disorder(rises[done], falls[done]) == 0 }

    faults |= @disorder(rises[k], falls[k])
  }

  faults
}

// A digit may only fall after one that rose. The sum carries from a rise to its number's end, which
// clears the bits of the digits that fell on the way.
inline fn Layout.disorder(self, rises: u64, falls: u64) -> u64 {
  falls & @in_number & (rises +% @in_number)
}

// How many blocks of a batch come before its first fault.
fn Layout.good_blocks(self, text: [u8], from: Size, rises: Masks, falls: Masks) -> Size {
  claim result < batch_blocks and not @is_good(text, from, result, rises, falls)
  claim every block in 0..result { @is_good(text, from, block, rises, falls) }

  var block: Size = 0
  loop {
    // The search stops at the first fault, so every block before this one is good.
    invariant every done in 0..block { @is_good(text, from, done, rises, falls) }

    at = from + @width + block * @block_size
    misfits = masks.bitmask_x64(k => text[at + k] -% @least[k] > @range[k])
    prove every k in 0..64 {
      has_bit(misfits, k) != @byte_fits(text, @block_start(from, block), k)
    }

    if misfits | @disorder(rises[block], falls[block]) != 0 { return block }
    block += 1
  }
}

// A bit for each line of a block whose units rose. The sum carries out of those units, and the
// product gathers the carries at the top of the word.
inline fn Layout.lines_stepped(self, rises: u64) -> u64 {
  carries = ((rises & @in_units) +% @in_units) & ~@in_units
  (carries *% @gatherer) >> (64 - @block_lines)
}

// Writes a batch's groups, from the one at `first` on.
inline fn Layout.add_groups(self, rises: Masks, edit stepped: Groups, first: Size) {
  claim first + batch_groups <= stepped.size
  claim every group in 0..first { stepped[group] == (old stepped)[group] }
  claim every group in first..first + batch_groups {
    stepped[group] == @gathered(rises, group_blocks * (group - first), group_blocks)
  }

  for group in 0..batch_groups {
    var lines: u64 = 0
    for k in 0..group_blocks {
      invariant lines == @gathered(rises, group_blocks * group, k)

      lines |= @lines_stepped(rises[group_blocks * group + k]) <<% (k * @block_lines)
    }

    stepped[first + group] = lines
  }
}

inline fn Layout.list_steps(
  self,
  stepped: Groups,
  groups: Size,
  edit steps: Steps,
  text: ProofOnly<[u8]>,
  end: ProofOnly<Int>,
) -> Size {
  proved require 0 <= end <= @group_start(groups), @are_groups(text, stepped, groups, end)
  claim result == @steps_up_to(text, end) and result <= steps.size
  claim every i in 0..result { @is_step(text, i, steps[i], end) }

  var count: Size = 0
  for group, lines in stepped[..groups] {
    invariant count == @steps_up_to(text, min(@group_start(group), end)) and count <= steps.size

    start = group * group_blocks * @block_size
    spec first = @group_start(group)
    prove start == first * @width
    var rest = lines
    spec var from = 0
    while rest != 0 {
      invariant every k in 0..64 { has_bit(rest, k) == (k >= from and has_bit(lines, k)) }
      invariant count == @steps_up_to(text, min(first + from, end)) and count <= steps.size

      line = rest.trailing_zeros()
      proof lowest_bit_is_first(rest)
      proof no_steps_between(self, text, lines, first, end, from, line)
      prove (start + line * @width) / @width == first + line
      steps[count] = u16(start + line * @width)
      count += 1
      rest = masks.clear_first_set_bit(rest)
      spec from = line + 1
    }

    proof no_steps_between(self, text, lines, first, end, from, group_blocks * @block_lines)
  }

  count
}
