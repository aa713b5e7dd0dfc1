// The plain version of the encoders. It says what bytes a picture's file has, a byte or a bit at a
// time, and the fast code is proved to write just those.
import crc
import ./motif { Pixel }

// The bound keeps it well within what a PNG's chunk can hold.
pub type Comment = Text where it.size <= 1 << 29

pub spec fn ppm(rows: [[Pixel]], comment: Comment?) -> [u8] {
  ppm_header(rows.size, comment) + rows.flat_map(row => rgb(row))
}

pub spec fn ppm_header(size: Int, comment: Comment?) -> [u8] {
  "P6\n" + ppm_comment(comment) + signed_decimal(size) + " " + signed_decimal(size) + "\n255\n"
}

pub spec fn ppm_comment(comment: Comment?) -> [u8] {
  text = comment else return []
  "# ".bytes + text.bytes + "\n".bytes
}

pub spec fn png(rows: [[Pixel]], comment: Comment?) -> [u8] {
  png_header(rows.size, comment) + rows.flat_map(row => png_row(row)) + png_trailer(lines(rows))
}

// The signature, a square picture with 8 bits for each of red, green and blue, any comment, and
// zlib's header.
pub spec fn png_header(size: Int, comment: Comment?) -> [u8] {
  side = big_endian_bytes(size, 4)
  [u8(0x89), 'P', 'N', 'G', '\r', '\n', 0x1a, '\n']
    + chunk("IHDR", side + side + [u8(8), 2, 0, 0, 0])
    + png_comment(comment)
    + chunk("IDAT", [0x78, 0x01])
}

// The keyword ends with a zero. Two more say that the text isn't compressed, and two more end an
// empty language and an empty translation of the keyword.
pub spec fn png_comment(comment: Comment?) -> [u8] {
  text = comment else return []
  chunk("iTXt", "Comment".bytes + [u8(0)] + [u8(0), 0] + [u8(0), 0] + text.bytes)
}

pub spec fn png_row(row: [Pixel]) -> [u8] { chunk("IDAT", deflated(line(row))) }

// An empty last block, and the checksum of all that was compressed.
pub spec fn png_trailer(bytes: [u8]) -> [u8] {
  chunk("IDAT", [u8(0x03), 0x00] + big_endian_bytes(adler32(bytes), 4)) + chunk("IEND", [])
}

pub spec fn chunk(kind: [u8], body: [u8]) -> [u8] {
  opaque

  big_endian_bytes(body.size, 4) + kind + body + big_endian_bytes(crc.crc32_of(0, kind + body), 4)
}

// The red, green and blue of each pixel.
pub spec fn rgb(row: [Pixel]) -> [u8] {
  claim result.size == 3 * row.size
  claim every x in 0..row.size {
    result[3 * x] == row[x] % 256
      and result[3 * x + 1] == row[x] / 256 % 256
      and result[3 * x + 2] == row[x] / 65536
  }

  last = row.last() else return []
  rgb(row[..row.size - 1]) + [u8(last % 256), u8(last / 256 % 256), u8(last / 65536)]
}

// A PNG's row starts with a byte that says it has no filter.
pub spec fn line(row: [Pixel]) -> [u8] { [u8(0)] + rgb(row) }

pub spec fn lines(rows: [[Pixel]]) -> [u8] { rows.flat_map(row => line(row)) }

// Adds up what the sum of the bytes is after each one.
pub spec fn sum_of_sums(bytes: [u8]) -> Int {
  if bytes.size == 0 { 0 } else { sum_of_sums(bytes[..bytes.size - 1]) + bytes.sum() }
}

// The checksum of RFC 1950, whose sum starts from 1.
pub spec fn adler32(bytes: [u8]) -> Int {
  claim 0 <= result < 1 << 32

  (bytes.size + sum_of_sums(bytes)).floor_mod(65521) * 65536 + (1 + bytes.sum()).floor_mod(65521)
}

// A number's lowest `size` bits, from the lowest up.
pub spec fn bits_of(number: u64, size: Int) -> [Bool] {
  opaque

  claim result.size == max(size, 0)
  claim every k in 0..size { result[k] == has_bit(number, k) }

  range_list(0, size).map(k => has_bit(number, k))
}

// Unlike other numbers, a code is written with its highest bit first.
pub spec fn code_bits(code: Int, size: Int) -> [Bool] {
  require 0 <= code < 512, 0 < size <= 9

  bits_of(u32(code).reverse_bits() >> (32 - size), size)
}

// The fixed codes of RFC 1951.
pub spec fn symbol_bits(symbol: Int) -> [Bool] {
  opaque

  match symbol {
    0..=143 => code_bits(0b0011_0000 + symbol, 8)
    144..=255 => code_bits(0b1_1001_0000 + symbol - 144, 9)
    256..=279 => code_bits(symbol - 256, 7)
    280..=285 => code_bits(0b1100_0000 + symbol - 280, 8)
    else => []
  }
}

// A repeat of the bytes that are 3 back. Lengths go in groups of four symbols, and each group has
// one more extra bit than the last.
pub spec fn repeat_bits(length: Int) -> [Bool] {
  opaque

  require 3 <= length <= 258

  if length == 258 { return symbol_bits(285) + code_bits(2, 5) }
  excess = length - 3
  extra = [8, 16, 32, 64, 128].count(bound => excess >= bound)
  symbol_bits(257 + 4 * extra + (excess >> extra))
    + bits_of(u64(excess % (1 << extra)), extra)
    + code_bits(2, 5)
}

pub spec fn is_repeat(bytes: [u8], at: Int) -> Bool {
  3 <= at < bytes.size and bytes[at] == bytes[at - 3]
}

// How many bytes in a row are repeats, starting at `at`.
pub spec fn repeats_from(bytes: [u8], at: Int) -> Int {
  decreases bytes.size - at
  claim 0 <= result <= max(bytes.size - at, 0)

  if is_repeat(bytes, at) { 1 + repeats_from(bytes, at + 1) } else { 0 }
}

// Codes the bytes from `at` on, by the longest repeat wherever there is one.
pub spec fn coded_from(bytes: [u8], at: Int) -> [Bool] {
  opaque

  decreases bytes.size - at

  if not (0 <= at < bytes.size) { return [] }
  length = min(repeats_from(bytes, at), 258)
  if length >= 3 {
    repeat_bits(length) + coded_from(bytes, at + length)
  } else {
    symbol_bits(bytes[at]) + coded_from(bytes, at + 1)
  }
}

// Eight bits make a byte, from the lowest up.
pub spec fn packed(bits: [Bool]) -> [u8] {
  opaque

  range_list(0, bits.size / 8)
    .map(at => if 0 <= at < bits.size / 8 { byte_of(bits[8 * at..8 * at + 8]) } else { 0 })
}

pub spec fn byte_of(bits: [Bool]) -> u8 {
  require bits.size == 8

  var byte = 0
  for k in 0..8 { byte += Int(bits[k]) << k }
  u8(byte)
}

// A block with the fixed codes, and then an empty stored one, which brings it to the end of a byte.
pub spec fn deflated(bytes: [u8]) -> [u8] {
  opaque

  blocks = bits_of(0b010, 3) + coded_from(bytes, 0) + symbol_bits(256) + bits_of(0b000, 3)
  packed(blocks + bits_of(0, (8 - blocks.size % 8) % 8) + bits_of(0xffff_0000, 32))
}
