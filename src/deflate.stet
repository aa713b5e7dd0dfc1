// Compresses a row of a PNG picture with the fixed codes of RFC 1951.
//
// The only repeats that are looked for are those of the pixel just before. So all that's written
// for a run of one color is a *token*: the repeat that ends at its first pixel, and then those of
// that pixel's bytes that aren't part of a repeat.
import masks
import cpu/simd
import cpu/simd512
import ./motif { Pixel }
import ./runs { Runs, padding }

const distance = 3
const shortest_repeat = 3
const longest_repeat = 258
const end_of_block = 256
const no_filter = 0

// Up to 18 bits, which are written from the lowest up.
data Code { bits: u32, size: u32 }

// Unlike other numbers, a symbol's code is written with its highest bit first.
fn reversed(code: Int, size: Int) -> Code {
  Code { bits: u32(code).reverse_bits() >> (32 - size), size: u32(size) }
}

fn Code.then(self, next: Code) -> Code {
  Code { bits: @bits | (next.bits << Int(@size)), size: @size + next.size }
}

fn symbol_code(symbol: Int) -> Code {
  match symbol {
    0..=143 => reversed(0b0011_0000 + symbol, 8)
    144..=255 => reversed(0b1_1001_0000 + symbol - 144, 9)
    256..=279 => reversed(symbol - 256, 7)
    else => reversed(0b1100_0000 + symbol - 280, 8)
  }
}

// Lengths go in groups of four symbols, and each group has one more extra bit than the last.
fn repeat_code(length: Int) -> Code {
  back = reversed(distance - 1, 5)
  if length == longest_repeat { return symbol_code(285).then(back) }
  excess = length - shortest_repeat
  extra_bits = max(excess.bit_width() - 3, 0)
  extra = Code { bits: u32(excess % (1 << extra_bits)), size: u32(extra_bits) }
  symbol_code(257 + 4 * extra_bits + (excess >> extra_bits)).then(extra).then(back)
}

const symbol_codes: List<Code> = List.filled_by(end_of_block + 1, symbol => symbol_code(symbol))
const longest_code = repeat_code(longest_repeat)

type PackedCode = u32 where it < 1 << 26 and it % 256 <= 18

// The code for each length of repeat, above a byte for its size. It's empty for one that's too
// short to be worth it, or too long for one code.
const repeat_codes: List<PackedCode> = List.filled_by(longest_repeat + 1, length => {
  if not (shortest_repeat <= length < longest_repeat) { return 0 }
  code = repeat_code(length)
  (code.bits << 8) + code.size
})

// Room to work in. The first two have an item for each run, one for the row's end, and padding.
pub type Deflater {
  // The bits that differ from the pixel before.
  changes: List<Pixel> = [],
  // How many bytes in a row repeat, up to the first that changes.
  repeats: List<i32> = [],
  bytes: List<u8> = [],
}

pub fn Deflater.new() -> Deflater { Deflater {} }

// These count the bits in the bytes that are the same, at the start of a pixel and at its end.
inline fn same_at_start(change: Pixel) -> u32 {
  if change % 256 != 0 { 0 } else if change % 65536 != 0 { 8 } else { 16 }
}

inline fn same_at_end(change: Pixel) -> u32 {
  if change >= 65536 { 0 } else if change >= 256 { 8 } else { 16 }
}

simd fn Deflater.find_repeats(edit self, row: Runs) {
  simd512.enable()
  @changes.grow_to(row.count + 1 + padding, 0)
  @repeats.grow_to(row.count + 1 + padding, 0)
  edit changes = @changes[..]
  edit repeats = @repeats[..]
  for at in 0..row.count by 16 {
    colors = row.colors[at..][..17]
    edit next = changes[at + 1..][..16]
    for k in 0..16 { next[k] = colors[k] ^ colors[k + 1] }
  }

  // Of the first pixel, only blue has a byte to repeat, which is the row's filter.
  (changes[0], changes[row.count]) = (row.colors[0] | 0xffff, 0xff_ffff)
  repeats[0] = 0
  for at in 0..row.count by 16 {
    (bounds, around) = (row.bounds[at..][..17], changes[at..][..17])
    edit next = repeats[at + 1..][..16]
    var lengths = [i32(0); 16]
    for k in 0..16 {
      between = i32(bounds[k + 1]) - i32(bounds[k]) - 1
      partial = (same_at_end(around[k]) + same_at_start(around[k + 1])) >> 3
      lengths[k] = between + between + between + i32(partial)
    }

    for k in 0..16 { next[k] = lengths[k] }
  }
}

// Returns the codes of the bytes in the low `size` bits, which `mask` has set.
inline fn literal_codes(bytes: u32, mask: u32, size: u32) -> Code {
  require bytes <= mask, mask < 1 << 24, size <= 24

  // A byte from 144 up is its own code, after a 1. Any other's code is 48 more than itself.
  large = ((bytes & 0x70_7070) + 0x70_7070) & bytes & 0x80_8080
  small = large ^ 0x80_8080
  codes = (bytes + ((small >> 2) | (small >> 3))).reverse_bits().swap_bytes()
  var bits = codes & mask, total = size
  if large & 0x80_0000 != 0 {
    (bits, total) = (bits + (bits & 0xff_0000) + 0x1_0000, total + 1)
  }

  if large & 0x8000 != 0 {
    (bits, total) = (bits + (bits & 0x1ff_ff00) + 0x100, total + 1)
  }

  if large & 0x80 != 0 { (bits, total) = (bits + bits + 1, total + 1) }
  Code { bits, size: total }
}

type TokenBits = u64 where it < 1 << 48
type TokenSize = u32 where it < 48

// The tokens of 16 runs, without any repeat that's too long for one code.
data Tokens { bits: [TokenBits; 16], sizes: [TokenSize; 16] }

inline fn Tokens.of(colors: [Pixel], changes: [Pixel], repeats: [i32]) -> Tokens {
  require colors.size == 16, changes.size == 16, repeats.size == 17

  var lengths = [i32(0); 16], before = [u32(0); 16], literals = [u32(0); 16]
  var tokens = Tokens { bits: [0; 16], sizes: [0; 16] }
  for k in 0..16 { lengths[k] = min(max(repeats[k], 0), longest_repeat) }
  for k in 0..16 { before[k] = repeat_codes[Int(lengths[k])] }
  for k in 0..16 {
    first = if repeats[k] >= shortest_repeat { same_at_start(changes[k]) } else { 0 }
    cut = if repeats[k + 1] >= shortest_repeat { same_at_end(changes[k]) } else { 0 }
    kept = (u32(0xff_ffff) >> Int(cut)) >> Int(first)
    code = literal_codes((colors[k] >> Int(first)) & kept, kept, max(24 - cut, first) - first)
    literals[k] = code.bits
    tokens.sizes[k] = before[k] % 256 + code.size
  }

  for k in 0..16 {
    tokens.bits[k] = u64(before[k] >> 8) | (u64(literals[k]) << Int(before[k] % 256))
  }

  tokens
}

// Writes bits from the lowest up, into bytes that have room to spare.
type Cursor { at: Size = 0, pending: u64 = 0, count: u64 where it < 8 = 0 }

inline fn Cursor.put(edit self, bits: TokenBits, size: TokenSize, edit out: [u8]) {
  (word, count) = (@pending | (bits << Int(@count)), @count + size)
  out.store_le64(@at, word)
  self = Cursor { at: @at + Int(count / 8), pending: word >> Int(count & 56), count: count % 8 }
}

inline fn Cursor.put_code(edit self, code: Code, edit out: [u8]) {
  @put(code.bits, code.size, edit out)
}

// A token has at least 8 bits, so each byte that isn't full holds the end of just one. Then none
// has to wait for those before it to be written.
inline fn Cursor.put_all(edit self, tokens: Tokens, edit out: [u8]) {
  var gaps = [u32(0); 16]
  for k in 0..16 {
    gaps[k] = if k == 0 { u32(@count) } else { tokens.sizes[k - 1] }
  }

  starts = plus_earlier(plus_earlier(plus_earlier(plus_earlier(gaps, 1), 2), 4), 8)

  var words = [u64(0); 16], tails = [u64(0); 16], whole_bits = [u32(0); 16], places = [u32(0); 16]
  for k in 0..16 { words[k] = tokens.bits[k] << Int(starts[k] % 8) }
  for k in 0..16 { whole_bits[k] = (starts[k] % 8 + tokens.sizes[k]) & 56 }
  for k in 0..16 { tails[k] = words[k] >> Int(whole_bits[k]) }
  for k in 0..16 {
    words[k] |= if k == 0 { @pending } else { tails[k - 1] }
  }

  for k in 0..16 { places[k] = starts[k] / 8 }

  edit room = out[@at..][..136]
  for k in 0..16 { room.store_le64(Int(places[k]), words[k]) }
  end = starts[15] + tokens.sizes[15]
  self = Cursor { at: @at + Int(end / 8), pending: tails[15], count: end % 8 }
}

inline fn plus_earlier(sums: [u32; 16], back: Int) -> [u32; 16] {
  var next = [u32(0); 16]
  for k in 0..16 {
    next[k] = sums[k] + if k >= back { sums[k - back] } else { 0 }
  }

  next
}

// Writes `length` bytes that repeat `color`, and end just before its byte number `end`.
fn Cursor.after_repeat(self, length: Size, color: Pixel, end: Size, edit out: [u8]) -> Cursor {
  var cursor = self
  for _ in 0..length / longest_repeat { cursor.put_code(longest_code, edit out) }
  rest = length % longest_repeat
  cursor.put(repeat_codes[rest] >> 8, repeat_codes[rest] % 256, edit out)
  if rest < shortest_repeat {
    for byte in end + 3 - rest..end + 3 {
      cursor.put_code(symbol_codes[Int((color >> (byte % 3 * 8)) % 256)], edit out)
    }
  }

  cursor
}

// Returns how many bytes it wrote.
simd fn put_row(row: Runs, all_changes: [Pixel], all_repeats: [i32], edit out: [u8]) -> Size {
  simd512.enable()
  simd.enable_gathers()
  var cursor = Cursor {}
  cursor.put(0b010, 3, edit out)
  cursor.put_code(symbol_codes[no_filter], edit out)
  for at in 0..row.count by 16 {
    (changes, repeats) = (all_changes[at..][..16], all_repeats[at..][..17])
    tokens = Tokens.of(row.colors[at..][..16], changes, repeats)
    if at + 16 <= row.count and masks.bitmask_x16(k => repeats[k] >= longest_repeat) == 0 {
      cursor.put_all(tokens, edit out)
      continue
    }

    for k in 0..min(16, row.count - at) {
      if repeats[k] >= longest_repeat {
        end = same_at_start(changes[k]) / 8
        cursor = cursor.after_repeat(repeats[k], row.colors[at + k - 1], end, edit out)
      }

      cursor.put(tokens.bits[k], tokens.sizes[k], edit out)
    }
  }

  if all_repeats[row.count] >= shortest_repeat {
    cursor = cursor.after_repeat(all_repeats[row.count], row.colors[row.count - 1], 0, edit out)
  }

  cursor.put_code(symbol_codes[end_of_block], edit out)
  cursor.put(0b000, 3, edit out)
  cursor.put(0, u32((8 - cursor.count) % 8), edit out)
  cursor.put(0xffff_0000, 32, edit out)
  cursor.at
}

// Adds a block for the row and its filter, and then an empty stored block, which brings it to
// the end of a byte.
pub fn Deflater.compress(edit self, row: Runs, edit out: List<u8>) {
  @find_repeats(row)

  // A token takes at most 45 bits, each longest repeat 13 more, and the cursor needs some to spare.
  @bytes.grow_to(6 * row.count + 2 * (3 * Int(row.bounds[row.count]) / longest_repeat) + 160, 0)
  size = put_row(row, @changes, @repeats, edit @bytes)
  out.extend(@bytes[..size])
}
