// Why the masks of a scan say what its lines hold.
part of layout

// Where the line above a block starts.
spec fn Layout.block_start(self, from: Int, block: Int) -> Int { from + block * @block_size }

// The number of a group's first line.
spec fn Layout.group_start(self, group: Int) -> Int { group * group_blocks * @block_lines }

spec fn Layout.byte_fits(self, text: [u8], above: Int, k: Int) -> Bool {
  at = above + @width + k
  0 <= k < 64 and 0 <= at < text.size and text[at] -% @least[k] <= @range[k]
}

spec fn Layout.block_fits(self, text: [u8], above: Int) -> Bool {
  every k in 0..64 { @byte_fits(text, above, k) }
}

spec fn Layout.are_changes(self, text: [u8], above: Int, rises: u64, falls: u64) -> Bool {
  opaque

  every k in 0..64 {
    has_bit(rises, k) == (change_at(text, above + k, @width) > 0)
      and has_bit(falls, k) == (change_at(text, above + k, @width) < 0)
  }
}

spec fn Layout.is_good(
  self,
  text: [u8],
  from: Int,
  block: Int,
  rises: Masks,
  falls: Masks,
) -> Bool {
  0 <= block < batch_blocks
    and @block_fits(text, @block_start(from, block))
    and @disorder(rises[block], falls[block]) == 0
}

// `bits` has a bit for each line in `first..end` that comes before a step, and no others.
spec fn Layout.are_step_bits(self, text: [u8], bits: u64, first: Int, end: Int) -> Bool {
  every k in 0..64 {
    has_bit(bits, k) == (first + k < end and @is_before_step(text, first + k))
  }
}

// The first `groups` words are right for a run whose last line is `end`.
spec fn Layout.are_groups(self, text: [u8], stepped: Groups, groups: Int, end: Int) -> Bool {
  groups <= stepped.size and every group in 0..groups {
    @are_step_bits(text, stepped[group], @group_start(group), min(@group_start(group + 1), end))
  }
}

spec fn Layout.gathered(self, rises: Masks, first: Int, blocks: Int) -> u64 {
  if not (0 < blocks <= group_blocks and 0 <= first <= batch_blocks - blocks) { return 0 }
  last = @lines_stepped(rises[first + blocks - 1])
  @gathered(rises, first, blocks - 1) | (last <<% ((blocks - 1) * @block_lines))
}

// Each block of a batch that starts at line `first` gives the steps of its lines, up to `end`.
spec fn Layout.are_batch_steps(self, text: [u8], rises: Masks, first: Int, end: Int) -> Bool {
  every block in 0..batch_blocks {
    line = first + block * @block_lines
    @are_step_bits(text, @lines_stepped(rises[block]), line, min(line + @block_lines, end))
  }
}

proof fn batch_is_good(
  layout: Layout,
  text: [u8],
  from: Int,
  first: Int,
  blocks: Int,
  rises: Masks,
  falls: Masks,
) {
  spec end = first + blocks * layout.block_lines

  require from == first * layout.width, 0 <= blocks <= batch_blocks, layout.shape().fits(text, from)
  require every block in 0..blocks {
    layout.are_changes(text, layout.block_start(from, block), rises[block], falls[block])
      and layout.is_good(text, from, block, rises, falls)
  }

  require every block in blocks..batch_blocks { rises[block] == 0 }

  claim layout.shape().fits(text, end * layout.width)
    and end * layout.width == from + blocks * layout.block_size
  claim every line in first..end { layout.goes_on(text, line) }
  claim layout.are_batch_steps(text, rises, first, end)

  blocks_are_good(layout, text, first, blocks, rises, falls)
  prove layout.lines_stepped(0) == 0
}

proof fn blocks_are_good(
  layout: Layout,
  text: [u8],
  first: Int,
  blocks: Int,
  rises: Masks,
  falls: Masks,
) {
  spec from = first * layout.width
  spec end = first + blocks * layout.block_lines

  require 0 <= blocks <= batch_blocks, layout.shape().fits(text, from)
  require every block in 0..blocks {
    layout.are_changes(text, layout.block_start(from, block), rises[block], falls[block])
      and layout.is_good(text, from, block, rises, falls)
  }

  claim layout.shape().fits(text, end * layout.width)
  claim every line in first..end { layout.goes_on(text, line) }
  claim every block in 0..blocks {
    line = first + block * layout.block_lines
    layout.are_step_bits(text, layout.lines_stepped(rises[block]), line, line + layout.block_lines)
  }

  if blocks > 0 {
    blocks_are_good(layout, text, first, blocks - 1, rises, falls)
    last = first + (blocks - 1) * layout.block_lines
    block_is_good(layout, text, last, rises[blocks - 1], falls[blocks - 1])
  }
}

// The block below line `first` has passed the scan's tests.
spec fn Layout.has_passed(self, text: [u8], first: Int, rises: u64, falls: u64) -> Bool {
  above = first * @width
  @shape().fits(text, above)
    and @block_fits(text, above)
    and @are_changes(text, above, rises, falls)
    and @disorder(rises, falls) == 0
}

proof fn block_is_good(layout: Layout, text: [u8], first: Int, rises: u64, falls: u64) {
  spec end = first + layout.block_lines

  require layout.has_passed(text, first, rises, falls)

  claim layout.shape().fits(text, end * layout.width)
  claim every line in first..end { layout.goes_on(text, line) }
  claim layout.are_step_bits(text, layout.lines_stepped(rises), first, end)

  lines_are_good(layout, text, first, rises, falls, layout.block_lines)
  carries_are_gathered(layout, rises)
}

spec fn carries_of(rises: u64, mask: u64) -> u64 { ((rises & mask) +% mask) & ~mask }

spec fn Layout.has_carry(self, rises: u64, nth: Int) -> Bool {
  has_bit(carries_of(rises, @in_units), nth * @width + @below_unit)
}

proof fn lines_are_good(
  layout: Layout,
  text: [u8],
  first: Int,
  rises: u64,
  falls: u64,
  lines: Int,
) {
  require layout.has_passed(text, first, rises, falls), 0 <= lines <= layout.block_lines
  claim layout.shape().fits(text, (first + lines) * layout.width)
  claim every line in first..first + lines { layout.goes_on(text, line) }
  claim every nth in 0..lines {
    layout.has_carry(rises, nth) == layout.is_before_step(text, first + nth)
  }

  if lines > 0 {
    lines_are_good(layout, text, first, rises, falls, lines - 1)
    line_is_good(layout, text, first, rises, falls, lines - 1)
  }
}

proof fn line_is_good(layout: Layout, text: [u8], first: Int, rises: u64, falls: u64, nth: Int) {
  require layout.has_passed(text, first, rises, falls), 0 <= nth < layout.block_lines
  require layout.shape().fits(text, (first + nth) * layout.width)
  claim layout.shape().fits(text, (first + nth + 1) * layout.width)
  claim layout.goes_on(text, first + nth)
  claim layout.has_carry(rises, nth) == layout.is_before_step(text, first + nth)

  (shape, width) = (layout.shape(), layout.width)
  (above, start) = (first * width, nth * width)
  prove (first + nth) * width == above + start and start + width <= 64
  next_line_fits(layout, text, above, nth)

  // Neither a line ending nor a comma rises, so no carry comes into a number.
  if nth > 0 {
    prove start - 1 == (nth - 1) * width + width - 1
    masks_at(layout, nth - 1, width - 1)
    next_line_fits(layout, text, above, nth - 1)
    if nth > 1 { next_line_fits(layout, text, above, nth - 2) }
    prove change_at(text, above + start - 1, width) == 0
  }

  prove every k in start..start + width {
    has_bit(layout.in_number, k) == (k - start < shape.end and k - start != shape.comma)
      and has_bit(layout.in_units, k) == (shape.comma < k - start < layout.below_unit)
  } by {
    masks_at(layout, nth, k - start)
  }

  number_is_in_order(layout, text, above, rises, falls, start, start + shape.comma)
  number_is_in_order(layout, text, above, rises, falls, start + shape.comma + 1, start + shape.end)
  units_carry(layout, text, above, rises, falls, start + shape.comma + 1, start + layout.below_unit)
}

proof fn masks_at(layout: Layout, nth: Int, offset: Int) {
  require 0 <= nth < layout.block_lines, 0 <= offset < layout.width

  spec shape = layout.shape()
  spec at = nth * layout.width + offset
  claim has_bit(layout.in_number, at) == (offset < shape.end and offset != shape.comma)
  claim has_bit(layout.in_units, at) == (shape.comma < offset < layout.below_unit)
}

proof fn next_line_fits(layout: Layout, text: [u8], above: Int, nth: Int) {
  require layout.block_fits(text, above), 0 <= nth < layout.block_lines

  spec at = above + nth * layout.width + layout.width
  claim layout.shape().fits(text, at)

  prove every i in at..at + layout.width { layout.shape().allows(i - at, text[i]) } by {
    prove layout.byte_fits(text, above, i - above - layout.width)
  }
}

spec fn has_bits(mask: u64, from: Int, to: Int) -> Bool {
  every k in 0..64 {
    if from <= k < to { has_bit(mask, k) }
  }
}

spec fn has_any_bit(mask: u64, from: Int, to: Int) -> Bool {
  any k in 0..64 { from <= k < to and has_bit(mask, k) }
}

proof fn number_is_in_order(
  layout: Layout,
  text: [u8],
  above: Int,
  rises: u64,
  falls: u64,
  from: Int,
  to: Int,
) {
  require 0 <= from <= to <= 64, has_bits(layout.in_number, from, to)
  require layout.are_changes(text, above, rises, falls), layout.disorder(rises, falls) == 0
  require from == 0
    or (not has_bit(layout.in_number, from - 1)
      and change_at(text, above + from - 1, layout.width) == 0)
  claim is_in_order(text, above + from, above + to, layout.width)

  prove every i in above + from..above + to {
    if change_at(text, i, layout.width) < 0 { has_rise(text, above + from, i, layout.width) }
  } by {
    fall_follows_rise(layout.in_number, rises, falls, from, i - above)
  }
}

proof fn fall_follows_rise(mask: u64, rises: u64, falls: u64, from: Int, fall: Int) {
  require 0 <= from <= fall < 64, has_bits(mask, from, fall + 1), has_bit(falls, fall)
  require not has_bit(mask, from - 1), not has_bit(rises, from - 1), not has_bit(rises, fall)
  require falls & mask & (rises +% mask) == 0
  claim has_any_bit(rises, from, fall) by bits
}

proof fn units_carry(
  layout: Layout,
  text: [u8],
  above: Int,
  rises: u64,
  falls: u64,
  from: Int,
  to: Int,
) {
  require 0 < from <= to < 64, has_bits(layout.in_units, from, to)
  require not has_bit(layout.in_units, from - 1), not has_bit(layout.in_units, to)
  require layout.are_changes(text, above, rises, falls)
  claim has_bit(carries_of(rises, layout.in_units), to)
    == has_rise(text, above + from, above + to, layout.width)

  prove every i in above + from..above + to {
    (change_at(text, i, layout.width) > 0) == has_bit(rises, i - above)
  }

  rise_carries_out(layout.in_units, rises, from, to)
}

proof fn rise_carries_out(mask: u64, rises: u64, from: Int, to: Int) {
  require 0 < from <= to < 64,
    has_bits(mask, from, to),
    not has_bit(mask, from - 1),
    not has_bit(mask, to)
  claim has_bit(carries_of(rises, mask), to) == has_any_bit(rises, from, to)

  rise_carries_on(mask, rises, from, to)
}

spec fn carries_into(mask: u64, rises: u64, k: Int) -> Bool {
  opaque

  has_bit(((rises & mask) +% mask) ^ (rises & mask) ^ mask, k)
}

proof fn rise_carries_on(mask: u64, rises: u64, from: Int, to: Int) {
  require 0 < from <= to < 64, has_bits(mask, from, to), not has_bit(mask, from - 1)
  claim carries_into(mask, rises, to) == has_any_bit(rises, from, to)

  if from < to { rise_carries_on(mask, rises, from, to - 1) }
}

proof fn carries_are_gathered(layout: Layout, rises: u64) {
  claim every nth in 0..64 {
    has_bit(layout.lines_stepped(rises), nth)
      == (nth < layout.block_lines and layout.has_carry(rises, nth))
  }

  (carries, lines, width, below) =
    (carries_of(rises, layout.in_units), layout.block_lines, layout.width, layout.below_unit)
  prove every k in 0..64 {
    if has_bit(carries, k) { is_carry_place(k, lines, width, below) }
  } by {
    units_end_at_carry_place(layout, k)
  }

  product_gathers(carries, lines, width, below)
}

proof fn units_end_at_carry_place(layout: Layout, k: Int) {
  require has_bit(layout.in_units, k - 1), not has_bit(layout.in_units, k)
  claim is_carry_place(k, layout.block_lines, layout.width, layout.below_unit)

  (nth, offset) = ((k - 1) / layout.width, (k - 1) % layout.width)
  masks_at(layout, nth, offset)
  masks_at(layout, nth, offset + 1)
}

spec fn is_carry_place(k: Int, lines: Int, width: Int, below: Int) -> Bool {
  k == below
    or (lines > 1 and k == width + below)
    or (lines > 2 and k == 2 * width + below)
    or (lines > 3 and k == 3 * width + below)
}

proof fn product_gathers(carries: u64, lines: BlockLines, width: Width, below: Offset) {
  require 0 < below < width, lines * width <= 64
  require every k in 0..64 {
    if has_bit(carries, k) { is_carry_place(k, lines, width, below) }
  }

  spec product = carries *% gatherer_for(lines, lines, width, below)
  claim every nth in 0..64 {
    has_bit(product >> (64 - lines), nth) == (nth < lines and has_bit(carries, nth * width + below))
  }

  a = has_bit(carries, below)
  b = lines > 1 and has_bit(carries, width + below)
  c = lines > 2 and has_bit(carries, 2 * width + below)
  d = lines > 3 and has_bit(carries, 3 * width + below)
  bits_decide_word(carries, carry_word(a, b, c, d, width, below))
  product_adds_shifts(carries, lines, width, below)
  shifts_gather(a, b, c, d, lines, width, below)
  carry_word_bits(a, b, c, d, 1, 0)
}

proof fn product_adds_shifts(word: u64, lines: BlockLines, width: Width, below: Offset) {
  spec top = 64 - lines - below
  claim word *% gatherer_for(lines, lines, width, below) == shifts_added(word, lines, width, top)

  a = bit_if(true, top)
  b = bit_if(lines > 1, top + 1 - width)
  c = bit_if(lines > 2, top + 2 - 2 * width)
  bit_adds_a_shift(word, 0, true, top)
  bit_adds_a_shift(word, a, lines > 1, top + 1 - width)
  bit_adds_a_shift(word, a | b, lines > 2, top + 2 - 2 * width)
  bit_adds_a_shift(word, a | b | c, lines > 3, top + 3 - 3 * width)
}

spec fn shifted_if(is_set: Bool, word: u64, shift: Int) -> u64 {
  if is_set and 0 <= shift < 64 { word <<% shift } else { 0 }
}

spec fn shifts_added(word: u64, lines: Int, width: Int, top: Int) -> u64 {
  shifted_if(true, word, top)
    +% shifted_if(lines > 1, word, top + 1 - width)
    +% shifted_if(lines > 2, word, top + 2 - 2 * width)
    +% shifted_if(lines > 3, word, top + 3 - 3 * width)
}

proof fn bit_adds_a_shift(word: u64, factor: u64, is_set: Bool, at: Int) {
  require not has_bit(factor, at)
  claim word *% (factor | bit_if(is_set, at)) == (word *% factor) +% shifted_if(is_set, word, at)

  bit = bit_if(is_set, at)
  prove factor | bit == factor + bit
  prove word *% bit == shifted_if(is_set, word, at)
}

// A word with a bit for each of four lines that has a carry.
spec fn carry_word(a: Bool, b: Bool, c: Bool, d: Bool, width: Int, below: Int) -> u64 {
  bit_if(a, below)
    | bit_if(b, width + below)
    | bit_if(c, 2 * width + below)
    | bit_if(d, 3 * width + below)
}

proof fn shifts_gather(
  a: Bool,
  b: Bool,
  c: Bool,
  d: Bool,
  lines: BlockLines,
  width: Width,
  below: Offset,
) {
  require 0 < below < width,
    lines * width <= 64,
    lines > 1 or not b,
    lines > 2 or not c,
    lines > 3 or not d

  spec sum = shifts_added(carry_word(a, b, c, d, width, below), lines, width, 64 - lines - below)
  claim sum >> (64 - lines) == carry_word(a, b, c, d, 1, 0) by bits
}

proof fn carry_word_bits(a: Bool, b: Bool, c: Bool, d: Bool, width: Int, below: Offset) {
  require 1 <= width <= 64
  claim every k in 0..64 {
    has_bit(carry_word(a, b, c, d, width, below), k)
      == ((a and k == below)
        or (b and k == width + below)
        or (c and k == 2 * width + below)
        or (d and k == 3 * width + below))
  } by bits
}

proof fn groups_are_added(
  layout: Layout,
  text: [u8],
  stepped: Groups,
  first: Int,
  end: Int,
  rises: Masks,
) {
  require 0 <= first <= stepped.size - batch_groups, layout.are_groups(text, stepped, first, end)
  require layout.are_batch_steps(text, rises, layout.group_start(first), end)
  require every group in first..first + batch_groups {
    stepped[group] == layout.gathered(rises, group_blocks * (group - first), group_blocks)
  }

  claim layout.are_groups(text, stepped, first + batch_groups, end)

  prove every group in first..first + batch_groups {
    layout.are_step_bits(
      text,
      stepped[group],
      layout.group_start(group),
      min(layout.group_start(group + 1), end),
    )
  } by {
    blocks_are_gathered(
      layout,
      text,
      rises,
      layout.group_start(first),
      end,
      group_blocks * (group - first),
      group_blocks,
    )
  }
}

proof fn blocks_are_gathered(
  layout: Layout,
  text: [u8],
  rises: Masks,
  first: Int,
  end: Int,
  block: Int,
  blocks: Int,
) {
  require layout.are_batch_steps(text, rises, first, end)
  require 0 <= blocks <= group_blocks, 0 <= block <= batch_blocks - blocks

  spec line = first + block * layout.block_lines
  claim layout.are_step_bits(
    text,
    layout.gathered(rises, block, blocks),
    line,
    min(line + blocks * layout.block_lines, end),
  )

  if blocks > 0 {
    blocks_are_gathered(layout, text, rises, first, end, block, blocks - 1)
    (last, shift) =
      (layout.lines_stepped(rises[block + blocks - 1]), (blocks - 1) * layout.block_lines)
    prove layout.are_step_bits(
      text,
      last,
      line + shift,
      min(line + shift + layout.block_lines, end),
    )
  }
}

proof fn no_steps_between(
  layout: Layout,
  text: [u8],
  bits: u64,
  first: Int,
  end: Int,
  from: Int,
  to: Int,
) {
  require layout.are_step_bits(
    text,
    bits,
    first,
    min(first + group_blocks * layout.block_lines, end),
  )
  require 0 <= from <= to <= group_blocks * layout.block_lines, not has_any_bit(bits, from, to)
  claim layout.steps_up_to(text, min(first + to, end))
    == layout.steps_up_to(text, min(first + from, end))

  if from < to {
    no_steps_between(layout, text, bits, first, end, from, to - 1)
  }
}

proof fn lowest_bit_is_first(mask: u64) {
  require mask != 0
  claim has_bit(mask, mask.trailing_zeros()) and not has_any_bit(mask, 0, mask.trailing_zeros())
}

proof fn bits_decide_word(one: u64, other: u64) {
  require every k in 0..64 { has_bit(one, k) == has_bit(other, k) }
  claim one == other by bits
}
