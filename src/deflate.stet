// Compresses a row of a PNG picture with the fixed codes of RFC 1951.
//
// The only repeats that are looked for are those of the pixel just before. So all that's written
// for a run of one color is a *token*: the repeat that ends at its first pixel, and then those of
// that pixel's bytes that aren't part of a repeat.
part proofs/deflate_bits, proofs/deflate_runs

import masks
import cpu/simd
import cpu/simd512
import ./motif { Pixel }
import ./plain_file {
  bits_of, coded_from, deflated, is_repeat, line, repeat_bits, repeats_from, symbol_bits,
}
import ./runs { Runs, padding }

const distance = 3
const shortest_repeat = 3
const longest_repeat = 258
const end_of_block = 256
const no_filter = 0

// Up to 18 bits, which are written from the lowest up.
data Code { bits: u32, size: u32 }

// Unlike other numbers, a symbol's code is written with its highest bit first.
fn reversed(code: Int, size: Int) -> Code {
  require 0 <= code < 512, 1 <= size <= 9

  Code { bits: u32(code).reverse_bits() >> (32 - size), size: u32(size) }
}

fn Code.then(self, next: Code) -> Code {
  require @size <= 16, next.size <= 16, next.bits < 1 << 16

  Code { bits: @bits | (next.bits << Int(@size)), size: @size + next.size }
}

fn symbol_code(symbol: Int) -> Code {
  require 0 <= symbol <= 285

  match symbol {
    0..=143 => reversed(0b0011_0000 + symbol, 8)
    144..=255 => reversed(0b1_1001_0000 + symbol - 144, 9)
    256..=279 => reversed(symbol - 256, 7)
    else => reversed(0b1100_0000 + symbol - 280, 8)
  }
}

// Lengths go in groups of four symbols, and each group has one more extra bit than the last.
fn repeat_code(length: Int) -> Code {
  require shortest_repeat <= length <= longest_repeat

  back = reversed(distance - 1, 5)
  if length == longest_repeat { return symbol_code(285).then(back) }
  excess = length - shortest_repeat
  extra_bits = max(excess.bit_width() - 3, 0)
  extra = Code { bits: u32(excess % (1 << extra_bits)), size: u32(extra_bits) }
  symbol_code(257 + 4 * extra_bits + (excess >> extra_bits)).then(extra).then(back)
}

const symbol_codes: List<Code> = List.filled_by(end_of_block + 1, symbol => symbol_code(symbol))
const longest_code = repeat_code(longest_repeat)

type PackedCode = u32 where it < 1 << 26 and it % 256 <= 18

// The code for each length of repeat, above a byte for its size. It's empty for one that's too
// short to be worth it, or too long for one code.
const repeat_codes: List<PackedCode> = List.filled_by(longest_repeat + 1, length => {
  if not (shortest_repeat <= length < longest_repeat) { return 0 }
  code = repeat_code(length)
  (code.bits << 8) + code.size
})

// Room to work in. The first two have an item for each run, one for the row's end, and padding.
pub type Deflater {
  // The bits that differ from the pixel before.
  changes: List<Pixel> = [],
  // How many bytes in a row repeat, up to the first that changes.
  repeats: List<i32> = [],
  bytes: List<u8> = [],
}

pub fn Deflater.new() -> Deflater { Deflater {} }

// These count the bits in the bytes that are the same, at the start of a pixel and at its end.
inline fn same_at_start(change: Pixel) -> u32 {
  if change % 256 != 0 { 0 } else if change % 65536 != 0 { 8 } else { 16 }
}

inline fn same_at_end(change: Pixel) -> u32 {
  if change >= 65536 { 0 } else if change >= 256 { 8 } else { 16 }
}

simd fn Deflater.find_repeats(edit self, row: Runs) {
  proved require row.count >= 1
  claim describes(row, @changes, @repeats)

  simd512.enable()
  @changes.grow_to(row.count + 1 + padding, 0)
  @repeats.grow_to(row.count + 1 + padding, 0)
  edit changes = @changes[..]
  edit repeats = @repeats[..]
  for at in 0..row.count by 16 {
    invariant every i in 1..min(at, row.count) { changes[i] == row.colors[i - 1] ^ row.colors[i] }
    invariant at == 0 or at >= row.count or changes[at] == row.colors[at - 1] ^ row.colors[at]

    colors = row.colors[at..][..17]
    edit next = changes[at + 1..][..16]
    for k in 0..16 { next[k] = colors[k] ^ colors[k + 1] }
  }

  // Of the first pixel, only blue has a byte to repeat, which is the row's filter.
  (changes[0], changes[row.count]) = (row.colors[0] | 0xffff, 0xff_ffff)
  repeats[0] = 0
  for at in 0..row.count by 16 {
    invariant repeats[0] == 0
    invariant every i in 1..min(at, row.count) + 1 { repeats[i] == repeats_before(row, changes, i) }

    (bounds, around) = (row.bounds[at..][..17], changes[at..][..17])
    edit next = repeats[at + 1..][..16]
    var lengths = [i32(0); 16]
    for k in 0..16 {
      between = i32(bounds[k + 1]) - i32(bounds[k]) - 1
      partial = (same_at_end(around[k]) + same_at_start(around[k + 1])) >> 3
      lengths[k] = between + between + between + i32(partial)
    }

    for k in 0..16 { next[k] = lengths[k] }
  }
}

// Returns the codes of the bytes in the low `size` bits, which `mask` has set.
inline fn literal_codes(bytes: u32, mask: u32, size: u32) -> Code {
  require bytes <= mask, mask < 1 << 24, size <= 24
  claim if size % 8 == 0 and mask == (1 << size) - 1 {
    result.bits == literals_code(bytes, size) and result.size == literals_size(bytes, size)
  }

  // A byte from 144 up is its own code, after a 1. Any other's code is 48 more than itself.
  large = ((bytes & 0x70_7070) + 0x70_7070) & bytes & 0x80_8080
  small = large ^ 0x80_8080
  codes = (bytes + ((small >> 2) | (small >> 3))).reverse_bits().swap_bytes()
  proof if size % 8 == 0 and mask == (1 << size) - 1 { large_bytes_are_marked(bytes, large) }

  with_leading_ones(codes & mask, large, size)
}

// Puts a 1 in front of each byte of `codes` that has its top bit set in `large`.
inline fn with_leading_ones(codes: u32, large: u32, size: u32) -> Code {
  require codes < 1 << 24, size <= 24
  claim result.bits == widened_code(codes, large)
  claim result.size
    == size + Int(large & 0x80 != 0) + Int(large & 0x8000 != 0) + Int(large & 0x80_0000 != 0)

  var bits = codes, total = size
  if large & 0x80_0000 != 0 {
    (bits, total) = (bits + (bits & 0xff_0000) + 0x1_0000, total + 1)
  }

  if large & 0x8000 != 0 {
    (bits, total) = (bits + (bits & 0x1ff_ff00) + 0x100, total + 1)
  }

  if large & 0x80 != 0 { (bits, total) = (bits + bits + 1, total + 1) }
  Code { bits, size: total }
}

// Returns the codes of those bytes of a run's first pixel that aren't part of the repeats before
// and after it, which have these lengths.
inline fn unrepeated_codes(color: Pixel, change: Pixel, before: i32, after: i32) -> Code {
  claim result.size <= 27 and result.bits < 1 << 27
  claim if change != 0 {
    result.size >= 8
      and spells(result.bits, result.size, token_literals(color, change, before, after))
  }

  first = if before >= shortest_repeat { same_at_start(change) } else { 0 }
  cut = if after >= shortest_repeat { same_at_end(change) } else { 0 }
  kept = (u32(0xff_ffff) >> Int(cut)) >> Int(first)
  (bytes, size) = ((color >> Int(first)) & kept, max(24 - cut, first) - first)
  proof if change != 0 {
    prove size % 8 == 0 and kept == (1 << size) - 1
    prove every k in 0..size / 8 { channel(bytes, k) == channel(color, first / 8 + k) }

    literals_are_spelled(bytes, size, color, first / 8)
  }

  literal_codes(bytes, kept, size)
}

type TokenBits = u64 where it < 1 << 48
type TokenSize = u32 where it < 48

// The tokens of 16 runs, without any repeat that's too long for one code.
data Tokens { bits: [TokenBits; 16], sizes: [TokenSize; 16] }

inline fn Tokens.of(colors: [Pixel], changes: [Pixel], repeats: [i32]) -> Tokens {
  require colors.size == 16, changes.size == 16, repeats.size == 17
  claim every k in 0..16 {
    if changes[k] != 0 {
      result.sizes[k] >= 8
        and spells(
          result.bits[k],
          result.sizes[k],
          token(colors[k], changes[k], repeats[k], repeats[k + 1]),
        )
    }
  }

  var lengths = [i32(0); 16], before = [u32(0); 16], own = [u32(0); 16]
  var tokens = Tokens { bits: [0; 16], sizes: [0; 16] }
  for k in 0..16 { lengths[k] = min(max(repeats[k], 0), longest_repeat) }
  for k in 0..16 { before[k] = repeat_codes[Int(lengths[k])] }
  for k in 0..16 {
    invariant every j in 0..k {
      own[j] == unrepeated_codes(colors[j], changes[j], repeats[j], repeats[j + 1]).bits
        and tokens.sizes[j]
          == before[j] % 256
            + unrepeated_codes(colors[j], changes[j], repeats[j], repeats[j + 1]).size
    }

    code = unrepeated_codes(colors[k], changes[k], repeats[k], repeats[k + 1])
    own[k] = code.bits
    tokens.sizes[k] = before[k] % 256 + code.size
  }

  for k in 0..16 {
    tokens.bits[k] = u64(before[k] >> 8) | (u64(own[k]) << Int(before[k] % 256))
  }

  prove every k in 0..16 {
    if changes[k] != 0 {
      spells(
        tokens.bits[k],
        tokens.sizes[k],
        token(colors[k], changes[k], repeats[k], repeats[k + 1]),
      )
    }
  } by {
    code = unrepeated_codes(colors[k], changes[k], repeats[k], repeats[k + 1])
    prove before[k] == repeat_codes[min(max(repeats[k], 0), 258)]
    if 3 <= repeats[k] < 258 { repeat_is_listed(repeats[k]) } else { prove before[k] == 0 }
    joined(before[k] >> 8, before[k] % 256, code.bits, code.size)
    unfold token(colors[k], changes[k], repeats[k], repeats[k + 1])
  }

  tokens
}

// The cursor may store this many bytes past the last that it has finished.
const spare = 136

// Writes bits from the lowest up, into bytes that have room to spare.
type Cursor { at: Size = 0, pending: u64 = 0, count: u64 where it < 8 = 0 }
  claim @pending >> Int(@count) == 0

inline fn Cursor.put(edit self, bits: TokenBits, size: TokenSize, edit out: [u8]) {
  proved require bits >> Int(size) == 0, @at + 8 <= out.size
  claim @at <= out.size and @written(out) == (old self).written(old out) + bits_of(bits, size)
  claim @count == (old @count + size) % 8

  (word, count) = (@pending | (bits << Int(@count)), @count + size)
  spec before = out
  out.store_le64(@at, word)
  proof word_is_stored(before, out, @at, @pending, @count, bits, size)
  self = Cursor { at: @at + Int(count / 8), pending: word >> Int(count & 56), count: count % 8 }
}

inline fn Cursor.put_code(edit self, code: Code, edit out: [u8]) {
  proved require code.size < 48 and u64(code.bits) >> Int(code.size) == 0, @at + 8 <= out.size
  claim @at <= out.size
    and @written(out) == (old self).written(old out) + bits_of(code.bits, code.size)

  @put(code.bits, code.size, edit out)
}

// A token has at least 8 bits, so each byte that isn't full holds the end of just one. Then none
// has to wait for those before it to be written.
inline fn Cursor.put_all(edit self, tokens: Tokens, edit out: [u8]) {
  require @at + spare <= out.size
  proved require every k in 0..16 {
    tokens.sizes[k] >= 8 and tokens.bits[k] >> Int(tokens.sizes[k]) == 0
  }

  claim @at <= out.size and @written(out) == (old self).written(old out) + tokens.first(16)

  starts = starts_of(tokens.sizes, u32(@count))
  var words = [u64(0); 16], tails = [u64(0); 16], whole_bits = [u32(0); 16], places = [u32(0); 16]
  for k in 0..16 { words[k] = tokens.bits[k] << Int(starts[k] % 8) }
  for k in 0..16 { whole_bits[k] = (starts[k] % 8 + tokens.sizes[k]) & 56 }
  for k in 0..16 { tails[k] = words[k] >> Int(whole_bits[k]) }
  for k in 0..16 {
    words[k] |= if k == 0 { @pending } else { tails[k - 1] }
  }

  for k in 0..16 { places[k] = starts[k] / 8 }

  end = starts[15] + tokens.sizes[15]
  spec start = @written(out)
  for k in 0..16 {
    spec next = if k < 16 { starts[k] } else { end }
    spec pending = if k == 0 { @pending } else { tails[k - 1] }

    invariant pending >> Int(next % 8) == 0
    invariant stream(out, @at + next / 8, pending, next % 8) == start + tokens.first(k)

    spec before = out
    out.store_le64(@at + Int(places[k]), words[k])
    proof {
      (count, bits, size) = (Int(starts[k] % 8), tokens.bits[k], Int(tokens.sizes[k]))
      joined(pending, count, bits, size)
      prove words[k] == pending | (bits <<% count)
      prove every j in 0..8 { out[@at + places[k] + j] == byte_in(words[k], j) }
      word_is_stored(before, out, @at + places[k], pending, count, bits, size)
      pending_is_pushed_out(pending, count, bits, size)
      prove (if k < 15 { starts[k + 1] } else { end }) == starts[k] + size
    }
  }

  self = Cursor { at: @at + Int(end / 8), pending: tails[15], count: end % 8 }
}

// Returns where each token starts, if the first is after `first` bits.
inline fn starts_of(sizes: [TokenSize; 16], first: u32) -> [u32; 16] {
  require first < 8
  claim result[0] == first
  claim every k in 1..16 { result[k] == result[k - 1] + sizes[k - 1] }
  claim every k in 0..16 { result[k] < 768 }

  var gaps = [u32(0); 16]
  for k in 0..16 {
    gaps[k] = if k == 0 { first } else { sizes[k - 1] }
  }

  plus_earlier(plus_earlier(plus_earlier(plus_earlier(gaps, 1), 2), 4), 8)
}

inline fn plus_earlier(sums: [u32; 16], back: Int) -> [u32; 16] {
  var next = [u32(0); 16]
  for k in 0..16 {
    next[k] = sums[k] + if k >= back { sums[k - back] } else { 0 }
  }

  next
}

// Writes `length` bytes that repeat `color`, and end just before its byte number `end`.
fn Cursor.after_repeat(self, length: Size, color: Pixel, end: Size, edit out: [u8]) -> Cursor {
  require end <= 2
  proved require @at <= out.size, has_room(out, @written(out) + streak(length, color, end))
  claim result.at <= out.size
    and result.written(out) == @written(old out) + streak(length, color, end)

  spec whole = @written(out) + streak(length, color, end)
  var cursor = self
  proof marks_are_listed()
  for i in 0..length / longest_repeat {
    invariant cursor.written(out) + streak(length - 258 * i, color, end) == whole

    cursor.put_code(longest_code, edit out)
  }

  rest = length % longest_repeat
  spec so_far = cursor.written(out)
  prove so_far + streak(rest, color, end) == whole
  proof if rest >= 3 { repeat_is_listed(rest) } else { prove repeat_codes[rest] == 0 }
  cursor.put(repeat_codes[rest] >> 8, repeat_codes[rest] % 256, edit out)
  if rest < shortest_repeat {
    for byte in end + 3 - rest..end + 3 {
      invariant cursor.written(out) == so_far + literals(color, end + 3 - rest, byte)

      prove (color >> (byte % 3 * 8)) % 256 == channel(color, byte)
      proof literal_is_listed(channel(color, byte))
      cursor.put_code(symbol_codes[Int((color >> (byte % 3 * 8)) % 256)], edit out)
    }
  }

  cursor
}

// Starts a block, and writes the row's filter.
inline fn Cursor.start(edit out: [u8]) -> Cursor {
  proved require spare <= out.size
  claim result.at <= out.size and result.written(out) == bits_of(0b010, 3) + symbol_bits(no_filter)

  var cursor = Cursor {}
  cursor.put(0b010, 3, edit out)
  cursor.put_code(symbol_codes[no_filter], edit out)
  cursor
}

// Writes the 16 runs from `at`, or as many as are left.
inline fn Cursor.put_runs(
  edit self,
  row: Runs,
  all_changes: [Pixel],
  all_repeats: [i32],
  at: Size,
  edit out: [u8],
) {
  proved require describes(row, all_changes, all_repeats), at < row.count, @at <= out.size
  spec whole = (old self).written(old out) + left_after(row, all_changes, all_repeats, at)
  proved require has_room(out, whole)
  claim @at <= out.size
  claim @written(out) + left_after(row, all_changes, all_repeats, min(at + 16, row.count)) == whole

  (changes, repeats) = (all_changes[at..][..16], all_repeats[at..][..17])
  tokens = Tokens.of(row.colors[at..][..16], changes, repeats)
  prove every k in 0..min(16, row.count - at) { changes[k] != 0 } by {
    run_is_coded(row, all_changes, all_repeats, at + k)
  }

  if at + 16 <= row.count and masks.bitmask_x16(k => repeats[k] >= longest_repeat) == 0 {
    proof runs_are_coded(row, all_changes, all_repeats, at, tokens, 16)
    @put_all(tokens, edit out)
    return
  }

  for k in 0..min(16, row.count - at) {
    invariant @written(out) + left_after(row, all_changes, all_repeats, at + k) == whole

    proof run_is_coded(row, all_changes, all_repeats, at + k)
    if repeats[k] >= longest_repeat {
      end = same_at_start(changes[k]) / 8
      self = @after_repeat(repeats[k], row.colors[at + k - 1], end, edit out)
    }

    @put(tokens.bits[k], tokens.sizes[k], edit out)
  }
}

// Ends the block, and adds the empty one.
inline fn Cursor.finish(edit self, edit out: [u8]) {
  proved require @at + spare <= out.size
  spec blocks = (old self).written(old out) + symbol_bits(end_of_block) + bits_of(0b000, 3)
  claim @at <= old @at + 16
  claim out[..@at]
    == plain_file.packed(blocks + bits_of(0, (8 - blocks.size % 8) % 8) + bits_of(0xffff_0000, 32))

  @put_code(symbol_codes[end_of_block], edit out)
  @put(0b000, 3, edit out)
  @put(0, u32((8 - @count) % 8), edit out)
  @put(0xffff_0000, 32, edit out)
  prove @written(out) == bits_in(out[..@at])
  proof packing_undoes_bits_in(out[..@at])
}

// Returns how many bytes it wrote.
simd fn put_row(row: Runs, all_changes: [Pixel], all_repeats: [i32], edit out: [u8]) -> Size {
  proved require describes(row, all_changes, all_repeats)
  proved require 9 * (1 + 3 * row.pixels.size) / 8 + 1 + spare <= out.size
  claim result <= out.size and out[..result] == deflated(line(row.pixels))
  claim result <= 4 * row.pixels.size + 32

  simd512.enable()
  simd.enable_gathers()
  spec whole = bits_of(0b010, 3) + coded_from(line(row.pixels), 0)
  proof codes_are_short(line(row.pixels), 0)
  proof ends_are_coded(row, all_changes, all_repeats)
  var cursor = Cursor.start(edit out)
  for at in 0..row.count by 16 {
    invariant cursor.at <= out.size
    invariant cursor.written(out) + left_after(row, all_changes, all_repeats, min(at, row.count))
      == whole

    cursor.put_runs(row, all_changes, all_repeats, at, edit out)
  }

  if all_repeats[row.count] >= shortest_repeat {
    cursor = cursor.after_repeat(all_repeats[row.count], row.colors[row.count - 1], 0, edit out)
  }

  cursor.finish(edit out)
  cursor.at
}

// Adds a block for the row and its filter, and then an empty stored block, which brings it to
// the end of a byte.
pub fn Deflater.compress(edit self, row: Runs, edit out: List<u8>) {
  proved require row.count >= 1
  claim out == old out + deflated(line(row.pixels))
  claim out.size - old out.size <= 1 << 20

  @find_repeats(row)

  // No byte takes more than 9 bits.
  @bytes.grow_to(9 * (1 + 3 * Int(row.bounds[row.count])) / 8 + 1 + spare, 0)
  size = put_row(row, @changes, @repeats, edit @bytes)
  out.extend(@bytes[..size])
}
