// Why codes and the cursor have the right bits.
part of deflate

// Whether a number has just these bits.
spec fn spells(number: u64, size: Int, bits: [Bool]) -> Bool {
  0 <= size < 64 and number >> size == 0 and bits_of(number, size) == bits
}

proof fn joined_fits(low: u64, size: Int, high: u64, more: Int) {
  require 0 <= size < 64, 0 <= more < 64, size + more < 64, low >> size == 0, high >> more == 0
  claim (low | (high <<% size)) >> (size + more) == 0 by bits
  claim high <<% size == high << size
}

proof fn joined(low: u64, size: Int, high: u64, more: Int) {
  require 0 <= size, 0 <= more, size + more < 64, low >> size == 0, high >> more == 0
  claim spells(low | (high <<% size), size + more, bits_of(low, size) + bits_of(high, more))
  claim high <<% size == high << size

  joined_fits(low, size, high, more)
}

// The code of one byte, as numbers.
spec fn literal_size(byte: u32) -> Int {
  if byte < 144 { 8 } else { 9 }
}

spec fn literal_code(byte: u32) -> u64 {
  if byte < 144 { (byte +% 48).reverse_bits() >> 24 } else { (byte +% 256).reverse_bits() >> 23 }
}

proof fn literal_is_spelled(byte: u32) {
  require byte < 256
  claim spells(literal_code(byte), literal_size(byte), symbol_bits(byte))
}

proof fn literal_is_listed(byte: u32) {
  require byte < 256
  claim spells(symbol_codes[Int(byte)].bits, symbol_codes[Int(byte)].size, symbol_bits(byte))

  literal_is_spelled(byte)
  prove symbol_codes[Int(byte)].size == literal_size(byte)
  prove symbol_codes[Int(byte)].bits == literal_code(byte)
}

proof fn marks_are_listed() {
  claim spells(symbol_codes[256].bits, symbol_codes[256].size, symbol_bits(256))
  claim spells(longest_code.bits, longest_code.size, repeat_bits(258))
}

proof fn repeat_is_listed(length: Int) {
  require 3 <= length < 258
  claim spells(repeat_codes[length] >> 8, repeat_codes[length] % 256, repeat_bits(length))
  claim repeat_codes[length] % 256 >= 12

  excess = length - 3
  extra = [8, 16, 32, 64, 128].count(bound => excess >= bound)
  prove extra
    == Int(excess >= 8)
      + Int(excess >= 16)
      + Int(excess >= 32)
      + Int(excess >= 64)
      + Int(excess >= 128)
  symbol = 257 + 4 * extra + (excess >> extra)
  prove 257 <= symbol <= 284 by { cases extra }
  size = if symbol < 280 { 7 } else { 8 }
  code =
    u64(u32(if symbol < 280 { symbol - 256 } else { symbol - 88 }).reverse_bits() >> (32 - size))
  rest = u64(excess % (1 << extra))
  prove symbol_bits(symbol) == bits_of(code, size) by { unfold symbol_bits(symbol) }
  prove rest >> extra == 0 by { cases extra }
  joined(code, size, rest, extra)
  joined(code | (rest <<% size), size + extra, 8, 5)
  prove repeat_codes[length] % 256 == size + extra + 5 by { cases extra }
  prove repeat_codes[length] >> 8 == (code | (rest <<% size)) | (u64(8) <<% (size + extra)) by {
    cases extra
  }

  unfold repeat_bits(length)
}

// A color's bytes are numbered from red, and again from 3.
spec fn channel(color: u32, k: Int) -> u32 {
  match k.floor_mod(3) {
    0 => color % 256
    1 => color / 256 % 256
    else => color / 65536 % 256
  }
}

spec fn literals(color: u32, from: Int, to: Int) -> [Bool] {
  decreases to - from

  if to <= from {
    []
  } else {
    literals(color, from, to - 1) + symbol_bits(channel(color, to - 1))
  }
}

// The codes of the lowest `count` of three bytes, as numbers.
spec fn size_if(is_kept: Bool, byte: u32) -> Int {
  if is_kept { literal_size(byte) } else { 0 }
}

spec fn code_if(is_kept: Bool, byte: u32) -> u64 {
  if is_kept { literal_code(byte) } else { 0 }
}

spec fn literals_size(bytes: u32, size: u32) -> Int {
  size_if(size >= 8, bytes % 256)
    + size_if(size >= 16, bytes / 256 % 256)
    + size_if(size >= 24, bytes / 65536 % 256)
}

spec fn literals_code(bytes: u32, size: u32) -> u64 {
  (a, b, c) = (bytes % 256, bytes / 256 % 256, bytes / 65536 % 256)
  (code_if(size >= 8, a) | (code_if(size >= 16, b) <<% size_if(size >= 8, a)))
    | (code_if(size >= 24, c) <<% (size_if(size >= 8, a) + size_if(size >= 16, b)))
}

spec fn with_one(byte: u32, is_large: Bool) -> u64 {
  if is_large { u64(byte) * 2 + 1 } else { u64(byte) }
}

spec fn three_codes(a: u64, is_a_large: Bool, b: u64, is_b_large: Bool, c: u64) -> Int {
  rest = b + if is_b_large { 512 * c } else { 256 * c }
  a + if is_a_large { 512 * rest } else { 256 * rest }
}

spec fn widened_code(codes: u32, large: u32) -> Int {
  three_codes(
    with_one(codes % 256, large & 0x80 != 0),
    large & 0x80 != 0,
    with_one(codes / 256 % 256, large & 0x8000 != 0),
    large & 0x8000 != 0,
    with_one(codes / 65536 % 256, large & 0x80_0000 != 0),
  )
}

spec fn marks_large_bytes(large: u32, bytes: u32) -> Bool {
  (large & 0x80 != 0) == (bytes % 256 >= 144)
    and (large & 0x8000 != 0) == (bytes / 256 % 256 >= 144)
    and (large & 0x80_0000 != 0) == (bytes / 65536 % 256 >= 144)
}

proof fn large_bytes_are_marked(bytes: u32, large: u32) {
  require large == ((bytes & 0x70_7070) +% 0x70_7070) & bytes & 0x80_8080
  claim marks_large_bytes(large, bytes) by bits
}

proof fn literals_are_spelled(bytes: u32, size: u32, color: u32, from: Int) {
  require size == 8 or size == 16 or size == 24
  require every k in 0..size / 8 { channel(bytes, k) == channel(color, from + k) }
  claim spells(
    literals_code(bytes, size),
    literals_size(bytes, size),
    literals(color, from, from + size / 8),
  )

  (a, b, c) = (bytes % 256, bytes / 256 % 256, bytes / 65536 % 256)
  literal_is_spelled(a)
  literal_is_spelled(b)
  literal_is_spelled(c)
  joined(literal_code(a), literal_size(a), code_if(size >= 16, b), size_if(size >= 16, b))
  joined(
    literal_code(a) | (code_if(size >= 16, b) <<% literal_size(a)),
    literal_size(a) + size_if(size >= 16, b),
    code_if(size >= 24, c),
    size_if(size >= 24, c),
  )
  prove channel(bytes, 0) == a and channel(bytes, 1) == b and channel(bytes, 2) == c
  prove literals(color, from, from + 1) == symbol_bits(a)
  prove if size >= 16 {
    literals(color, from, from + 2) == symbol_bits(a) + symbol_bits(b)
  }

  prove if size >= 24 {
    literals(color, from, from + 3) == symbol_bits(a) + symbol_bits(b) + symbol_bits(c)
  }
}

spec fn bits_in(bytes: [u8]) -> [Bool] {
  opaque

  claim result.size == 8 * bytes.size
  claim every p in 0..result.size { result[p] == has_bit(bytes[p / 8], p % 8) }

  range_list(0, 8 * bytes.size).map(p => has_bit(bytes.get(p / 8) else 0, p % 8))
}

proof fn byte_is_its_bits(byte: u8, bits: [Bool]) {
  require bits.size == 8, every k in 0..8 { bits[k] == has_bit(byte, k) }
  claim plain_file.byte_of(bits) == byte
}

proof fn packing_undoes_bits_in(bytes: [u8]) {
  claim plain_file.packed(bits_in(bytes)) == bytes

  prove every at in 0..bytes.size {
    plain_file.byte_of(bits_in(bytes)[8 * at..8 * at + 8]) == bytes[at]
  } by {
    byte_is_its_bits(bytes[at], bits_in(bytes)[8 * at..8 * at + 8])
  }
}

// All that has been written, if `count` bits are pending after the bytes up to `at`.
spec fn stream(out: [u8], at: Int, pending: u64, count: Int) -> [Bool] {
  opaque

  require 0 <= at <= out.size
  claim result.size == 8 * at + max(count, 0)

  bits_in(out[..at]) + bits_of(pending, count)
}

spec fn Cursor.written(self, out: [u8]) -> [Bool] {
  if @at <= out.size { stream(out, @at, @pending, @count) } else { [] }
}

spec fn has_room(out: [u8], bits: [Bool]) -> Bool { bits.size / 8 + spare <= out.size }

proof fn codes_are_short(bytes: [u8], at: Int) {
  require 0 <= at <= bytes.size
  decreases bytes.size - at
  claim coded_from(bytes, at).size <= 9 * (bytes.size - at)

  length = min(repeats_from(bytes, at), 258)
  if length >= 3 {
    if length < 258 { repeat_is_listed(length) } else { marks_are_listed() }
    codes_are_short(bytes, at + length)
  } else if at < bytes.size {
    codes_are_short(bytes, at + 1)
  }
}

spec fn byte_in(word: u64, k: Int) -> u64 {
  require 0 <= k < 8

  (word >> (8 * k)) % 256
}

proof fn bit_of_byte(word: u64, byte: u8, k: Int) {
  require 0 <= k < 64, byte == byte_in(word, k / 8)
  claim has_bit(byte, k % 8) == has_bit(word, k) by bits
}

proof fn rest_fits(word: u64, size: Int) {
  require 0 <= size < 64, word >> size == 0
  claim size & 56 == size / 8 * 8 and (word >> (size & 56)) >> (size % 8) == 0 by bits
}

// Storing a word adds its bits, and leaves those that don't fill a byte pending.
proof fn word_is_stored(
  before: [u8],
  after: [u8],
  at: Int,
  pending: u64,
  count: Int,
  bits: u64,
  size: Int,
) {
  require 0 <= count < 8, 0 <= size < 48, pending >> count == 0, bits >> size == 0

  spec word = pending | (bits <<% count)
  spec total = count + size

  require 0 <= at, at + 8 <= before.size, after.size == before.size, after[..at] == before[..at]
  require every k in 0..8 { after[at + k] == byte_in(word, k) }

  claim stream(after, at + total / 8, word >> (total & 56), total % 8)
    == stream(before, at, pending, count) + bits_of(bits, size)
  claim (word >> (total & 56)) >> (total % 8) == 0

  joined(pending, count, bits, size)
  rest_fits(word, total)
  now = bits_in(after[..at + total / 8]) + bits_of(word >> (total & 56), total % 8)
  all = bits_in(before[..at]) + bits_of(word, total)
  prove every p in 0..all.size { now[p] == all[p] } by {
    if p >= 8 * (at + total / 8) {} else if p >= 8 * at {
      bit_of_byte(word, after[p / 8], p - 8 * at)
    }
  }
}

// A token of 8 bits or more pushes out all that was pending before it.
proof fn pending_is_pushed_out(pending: u64, count: Int, bits: u64, size: Int) {
  require 0 <= count < 8, 8 <= size < 48, pending >> count == 0
  claim (pending | (bits <<% count)) >> ((count + size) & 56)
    == (bits <<% count) >> ((count + size) & 56) by bits
}
