// Compresses a row of a PNG picture with the fixed codes of RFC 1951.
//
// The only repeats that are looked for are those of the pixel just before. So all that's written
// for a run of one color is a *token*: the repeat that ends at its first pixel, and then those of
// that pixel's bytes that aren't part of a repeat.
import cpu/simd
import cpu/simd512
import ./motif { Pixel }
import ./runs { Column, Runs }

const distance = 3
const shortest_repeat = 3
const longest_repeat = 258
const end_of_block = 256
const no_filter = 0

// Up to 18 bits, which are written from the lowest up.
data Code { bits: u32, size: u32 }

// Unlike other numbers, a symbol's code is written with its highest bit first.
fn reversed(code: Int, size: Int) -> Code {
  Code { bits: u32(code).reverse_bits() >> (32 - size), size: u32(size) }
}

fn Code.then(self, next: Code) -> Code {
  Code { bits: @bits | (next.bits << Int(@size)), size: @size + next.size }
}

fn symbol_code(symbol: Int) -> Code {
  match symbol {
    0..=143 => reversed(0b0011_0000 + symbol, 8)
    144..=255 => reversed(0b1_1001_0000 + symbol - 144, 9)
    256..=279 => reversed(symbol - 256, 7)
    else => reversed(0b1100_0000 + symbol - 280, 8)
  }
}

// Lengths go in groups of four symbols, and each group has one more extra bit than the last.
fn repeat_code(length: Int) -> Code {
  back = reversed(distance - 1, 5)
  if length == longest_repeat { return symbol_code(285).then(back) }
  excess = length - shortest_repeat
  extra_bits = max(excess.bit_width() - 3, 0)
  extra = Code { bits: u32(excess % (1 << extra_bits)), size: u32(extra_bits) }
  symbol_code(257 + 4 * extra_bits + (excess >> extra_bits)).then(extra).then(back)
}

// A token's lowest byte has its size in bits, and the rest has the bits. This is added to the size
// if the repeat is too long for one code, and has been left out.
const has_long_repeat = 64

const longest_code = repeat_code(longest_repeat)

// The start of a token, for each length of repeat.
const repeat_tokens: List<u32> = List.filled_by(longest_repeat + 1, length => {
  if length < shortest_repeat { return 0 }
  if length == longest_repeat { return has_long_repeat }
  code = repeat_code(length)
  (code.bits << 8) + code.size
})

// Room to work in, with an item for each run and one for the row's end.
pub type Deflater {
  // The bits that differ from the pixel before.
  changes: List<Pixel> = [],
  // How many bytes in a row repeat, up to the first that changes.
  repeats: List<i32> = [],
  tokens: List<u64> = [],
}

pub fn Deflater.new() -> Deflater { Deflater {} }

// These count the bits in the bytes that are the same, at the start of a pixel and at its end.
inline fn same_at_start(change: Pixel) -> u32 {
  if change % 256 != 0 { 0 } else if change % 65536 != 0 { 8 } else { 16 }
}

inline fn same_at_end(change: Pixel) -> u32 {
  if change >= 65536 { 0 } else if change >= 256 { 8 } else { 16 }
}

simd fn find_changes(colors: [Pixel], edit changes: [Pixel]) {
  require colors.size >= 1, changes.size == colors.size + 1

  simd512.enable()

  // Of the first pixel, only blue has a byte to repeat, which is the row's filter.
  changes[0] = colors[0] | 0xffff
  for i in 1..colors.size { changes[i] = colors[i] ^ colors[i - 1] }
  changes[colors.size] = 0xff_ffff
}

simd fn find_repeats(bounds: [Column], changes: [Pixel], edit repeats: [i32]) {
  require bounds.size >= 1, changes.size == bounds.size, repeats.size == bounds.size

  simd512.enable()
  repeats[0] = 0
  for i in 1..bounds.size {
    around = (same_at_end(changes[i - 1]) + same_at_start(changes[i])) / 8
    repeats[i] = 3 * (i32(bounds[i]) - i32(bounds[i - 1]) - 1) + i32(around)
  }
}

// Returns the codes of the bytes in the low `size` bits, which are all that `bytes` has.
inline fn literal_codes(bytes: u32, size: u32) -> Code {
  require bytes < 1 << 24, size <= 24

  // A byte from 144 up is its own code, after a 1. Any other's code is 48 more than itself.
  large = ((bytes & 0x70_7070) + 0x70_7070) & bytes & 0x80_8080
  small = large ^ 0x80_8080
  codes = (bytes + ((small >> 2) | (small >> 3))).reverse_bits().swap_bytes()
  var bits = codes & (0xff_ffff >> Int(24 - size)), total = size
  if large & 0x80_0000 != 0 {
    (bits, total) = (bits + (bits & 0xff_0000) + 0x1_0000, total + 1)
  }

  if large & 0x8000 != 0 {
    (bits, total) = (bits + (bits & 0x1ff_ff00) + 0x100, total + 1)
  }

  if large & 0x80 != 0 { (bits, total) = (bits + bits + 1, total + 1) }
  Code { bits, size: total }
}

simd fn find_tokens(colors: [Pixel], changes: [Pixel], repeats: [i32], edit tokens: [u64]) {
  require changes.size > colors.size, repeats.size > colors.size, tokens.size == colors.size

  simd512.enable()
  simd.enable_gathers()
  starts = repeat_tokens[..=longest_repeat]
  for i in 0..colors.size {
    first = if repeats[i] >= shortest_repeat { same_at_start(changes[i]) } else { 0 }
    end = 24 - if repeats[i + 1] >= shortest_repeat { same_at_end(changes[i]) } else { 0 }
    bytes = (colors[i] & (0xff_ffff >> Int(24 - end))) >> Int(first)
    literals = literal_codes(bytes, max(end, first) - first)
    start = starts[Int(repeats[i].clamp(0, longest_repeat))]
    tokens[i] = u64(start) + u64(literals.size) + (u64(literals.bits) << Int(8 + start % 32))
  }
}

// Writes bits from the lowest up, into bytes that have 8 to spare.
type Cursor { at: Size = 0, pending: u64 = 0, count: Int where 0 <= it < 8 = 0 }

inline fn Cursor.put(edit self, bits: u64, size: Int, edit out: [u8]) {
  require 0 <= size < 56, bits < 1 << 56

  (word, count) = (@pending | (bits << @count), @count + size)
  out.store_le64(@at, word)
  self = Cursor { at: @at + count / 8, pending: word >> (count / 8 * 8), count: count % 8 }
}

inline fn Cursor.put_code(edit self, code: Code, edit out: [u8]) {
  @put(code.bits, code.size, edit out)
}

// Writes `length` bytes that repeat `color`, and end just before its byte number `end`.
inline fn Cursor.put_repeat(edit self, length: Int, color: Pixel, end: Int, edit out: [u8]) {
  for _ in 0..length / longest_repeat { @put_code(longest_code, edit out) }
  rest = length % longest_repeat
  token = repeat_tokens[rest]
  @put(token >> 8, token % 256, edit out)
  if rest < shortest_repeat {
    for byte in end + 3 - rest..end + 3 {
      @put_code(symbol_code((color >> (byte % 3 * 8)) % 256), edit out)
    }
  }
}

simd fn put_row(
  colors: [Pixel],
  changes: [Pixel],
  repeats: [i32],
  tokens: [u64],
  edit out: [u8],
) -> Size {
  var cursor = Cursor {}
  cursor.put(0b010, 3, edit out)
  cursor.put_code(symbol_code(no_filter), edit out)
  for i, token in tokens {
    if token & has_long_repeat != 0 {
      cursor.put_repeat(repeats[i], colors[i - 1], same_at_start(changes[i]) / 8, edit out)
    }

    cursor.put(token >> 8, Int(token % has_long_repeat), edit out)
  }

  if repeats[tokens.size] >= shortest_repeat {
    cursor.put_repeat(repeats[tokens.size], colors[tokens.size - 1], 0, edit out)
  }

  cursor.put_code(symbol_code(end_of_block), edit out)
  cursor.put(0b000, 3, edit out)
  cursor.put(0, (8 - cursor.count) % 8, edit out)
  cursor.put(0xffff_0000, 32, edit out)
  cursor.at
}

// Adds a block for the row and its filter, and then an empty stored block, which brings it to
// the end of a byte.
pub fn Deflater.compress(edit self, row: Runs, edit out: List<u8>) {
  count = row.colors.size
  @changes.grow_to(count + 1, 0)
  @repeats.grow_to(count + 1, 0)
  @tokens.grow_to(count, 0)

  find_changes(row.colors, edit @changes[..=count])
  find_repeats(row.bounds, @changes[..=count], edit @repeats[..=count])
  find_tokens(row.colors, @changes, @repeats, edit @tokens[..count])

  // A token takes at most 45 bits, and each longest repeat 13 more.
  start = out.size
  out.grow_by(6 * count + 2 * (3 * Int(row.bounds[count]) / longest_repeat) + 24, 0)
  size = put_row(row.colors, @changes, @repeats, @tokens[..count], edit out[start..])
  out.truncate(start + size)
}
