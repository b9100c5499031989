// Checks a run of lines against a layout and against each other, and finds its steps.
part of layout

// A run is taken this many bytes at a time, so that it stays in the nearest cache.
pub const longest_run = 16 * 1024

// Blocks are compared a batch at a time, and their masks are then worked on as vectors. A group's
// lines have a bit each in one word.
const batch_blocks = 64
const group_blocks = 16
const prefetched_bytes = 1024

// Where the line before each step starts. A line has at least four bytes.
pub type Steps = [u16; longest_run / 4]

// A mask for each block of a batch, with a bit for each byte.
type Masks = [u64; batch_blocks]

// The first line of `text` must fit. Returns the size of the lines after it that fit too, with no
// number less than the one above it, and how many steps it wrote. The last few lines may be left
// out.
pub simd fn Layout.scan(self, text: [u8], edit steps: Steps) -> (Size, Size) {
  require text.size <= longest_run

  var rises: Masks = [0; batch_blocks], falls: Masks = [0; batch_blocks]
  var stepped = [u64(0); longest_run / 4 / 64], groups: Size = 0
  var at: Size = 0, is_good = true
  while is_good and at + @width + 64 <= text.size {
    var blocks = min((text.size - 64 - @width - at) / @block_size + 1, batch_blocks)
    var faults = @compare(text[at..], blocks, edit rises, edit falls)
    for k in 0..batch_blocks { faults |= @disorder(rises[k], falls[k]) }
    is_good = faults == 0
    if not is_good {
      blocks = @good_blocks(text[at..], rises, falls)
      rises[blocks..].fill(0)
    }

    for group in 0..batch_blocks / group_blocks {
      var lines: u64 = 0
      for k in 0..group_blocks {
        lines |= @lines_stepped(rises[group_blocks * group + k]) <<% (k * @block_lines)
      }

      stepped[groups + group] = lines
    }

    groups += batch_blocks / group_blocks
    at += blocks * @block_size
  }

  (at, @list_steps(stepped[..groups], edit steps))
}

// Notes which bytes are more than the one above them, and which are less. Returns 0 if they all
// fit.
inline fn Layout.compare(
  self,
  text: [u8],
  blocks: Size,
  edit rises: Masks,
  edit falls: Masks,
) -> u64 {
  require blocks <= batch_blocks

  least = @least
  last_block = text.size - 64 - @width
  var most = [u8(0); 64], at: Size = 0
  for nth in 0..blocks {
    if at > last_block { panic("the blocks are inside the text") }
    var above = [u8(0); 64], block = [u8(0); 64]
    for k in 0..64 { above[k] = text[at + k] }
    for k in 0..64 { block[k] = text[at + @width + k] }
    for k in 0..64 { most[k] = max(most[k], block[k] -% least[k]) }
    rises[nth] = masks.bitmask_x64(k => block[k] > above[k])
    falls[nth] = masks.bitmask_x64(k => block[k] < above[k])
    text.prefetch(at + prefetched_bytes)
    at += @block_size
  }

  for nth in blocks..batch_blocks { (rises[nth], falls[nth]) = (0, 0) }
  masks.bitmask_x64(k => most[k] > @range[k])
}

// A digit may only fall after one that rose. The sum carries from a rise to its number's end, which
// clears the bits of the digits that fell on the way.
inline fn Layout.disorder(self, rises: u64, falls: u64) -> u64 {
  falls & @in_number & (rises +% @in_number)
}

// How many blocks of a batch come before its first fault.
fn Layout.good_blocks(self, text: [u8], rises: Masks, falls: Masks) -> Size {
  var block: Size = 0
  loop {
    at = @width + block * @block_size
    misfits = masks.bitmask_x64(k => text[at + k] -% @least[k] > @range[k])
    if misfits | @disorder(rises[block], falls[block]) != 0 { return block }
    block += 1
  }
}

// A bit for each line of a block whose units rose. The sum carries out of those units, and the
// product gathers the carries at the top of the word.
inline fn Layout.lines_stepped(self, rises: u64) -> u64 {
  carries = ((rises & @in_units) +% @in_units) & ~@in_units
  (carries *% @gatherer) >> (64 - @block_lines)
}

inline fn Layout.list_steps(self, stepped: [u64], edit steps: Steps) -> Size {
  var count: Size = 0
  for group, lines in stepped {
    start = group * group_blocks * @block_size
    var rest = lines
    while rest != 0 {
      steps[count] = u16(start + rest.trailing_zeros() * @width)
      count += 1
      rest = masks.clear_first_set_bit(rest)
    }
  }

  count
}
