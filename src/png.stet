// Writes the PNG picture format. Each row is compressed without looking at any other, into a chunk
// of its own, so rows can be encoded in any order.
import crc
import cursor/low_bits { Writer }
import ./motif { Pixel }

// Returns the start of a square picture. Its rows follow, and then its trailer.
pub fn header(size: Int) -> List<u8> {
  side = u32(size).be_bytes()
  eight_bit_rgb: [u8; 5] = [8, 2, 0, 0, 0]
  zlib_header: [u8; 2] = [0x78, 0x01]
  signature: [u8; 8] = [0x89, 'P', 'N', 'G', '\r', '\n', 0x1a, '\n']
  concat([
    signature,
    chunk("IHDR", concat([side, side, eight_bit_rgb])),
    chunk("IDAT", zlib_header),
  ])
}

// `checksum` has to cover all the rows, in order.
pub fn trailer(checksum: Checksum) -> List<u8> {
  empty_last_block: [u8; 2] = [0x03, 0x00]
  concat([
    chunk("IDAT", concat([empty_last_block, checksum.adler32().be_bytes()])),
    chunk("IEND", []),
  ])
}

fn chunk(kind: Str, body: [u8]) -> List<u8> {
  check = crc.crc32(crc.crc32(0, kind), body)
  concat([u32(body.size).be_bytes(), kind, body, check.be_bytes()])
}

const no_filter: u8 = 0

pub fn encode_row(pixels: [Pixel]) -> (List<u8>, Checksum) {
  var line: List<u8> = [no_filter]
  for pixel in pixels { line.extend(u32(pixel).le_bytes()[..3]) }
  (chunk("IDAT", deflate(line)), Checksum.of(line))
}

// The only repeats that are looked for are those of the pixel just before.
const distance = 3
const shortest_repeat = 3
const longest_repeat = 258

// Returns a block with the fixed codes of RFC 1951, and then an empty stored block, which brings it
// to the end of a byte.
fn deflate(line: [u8]) -> List<u8> {
  var out = Writer(), at = 0
  out.put(0b010, 3)
  while at < line.size {
    length = repeat_length(line, at)
    if length >= shortest_repeat {
      put_repeat(edit out, length)
      at += length
    } else {
      put_symbol(edit out, line[at])
      at += 1
    }
  }

  put_symbol(edit out, end_of_block)
  out.put(0b000, 3)
  out.align()
  out.put(0xffff_0000, 32)
  out.finish()
}

fn repeat_length(line: [u8], start: Int) -> Int {
  if start < distance { return 0 }
  most = min(longest_repeat, line.size - start)
  var length = 0
  while length < most and line[start + length] == line[start + length - distance] { length += 1 }
  length
}

// Lengths go in groups of four symbols, and each group has one more extra bit than the last.
fn put_repeat(edit out: Writer, length: Int) {
  if length == longest_repeat {
    put_symbol(edit out, 285)
  } else {
    excess = length - shortest_repeat
    var extra_bits = 0
    while excess >> extra_bits >= 8 { extra_bits += 1 }
    put_symbol(edit out, 257 + 4 * extra_bits + (excess >> extra_bits))
    out.put(excess % (1 << extra_bits), extra_bits)
  }

  put_code(edit out, distance - 1, 5)
}

const end_of_block = 256

fn put_symbol(edit out: Writer, symbol: Int) {
  match symbol {
    0..=143 => put_code(edit out, 0b0011_0000 + symbol, 8)
    144..=255 => put_code(edit out, 0b1_1001_0000 + symbol - 144, 9)
    256..=279 => put_code(edit out, symbol - 256, 7)
    else => put_code(edit out, 0b1100_0000 + symbol - 280, 8)
  }
}

// Unlike other numbers, a code is written with its highest bit first.
fn put_code(edit out: Writer, code: Int, bits: Int) {
  out.put(u32(code).reverse_bits() >> (32 - bits), bits)
}

const adler_modulus = 65521

// An Adler-32 checksum, in a form that lets those of two pieces be joined. `sum` adds up the bytes,
// and `sum_of_sums` adds up what `sum` was after each one. All three are modulo `adler_modulus`.
pub type Checksum { length: Int = 0, sum: Int = 0, sum_of_sums: Int = 0 }

pub fn Checksum.new() -> Checksum { Checksum {} }

fn Checksum.of(bytes: [u8]) -> Checksum {
  var sum = 0, sum_of_sums = 0
  for byte in bytes {
    sum += byte
    sum_of_sums += sum
  }

  Checksum {
    length: bytes.size % adler_modulus,
    sum: sum % adler_modulus,
    sum_of_sums: sum_of_sums % adler_modulus,
  }
}

pub fn Checksum.then(self, next: Checksum) -> Checksum {
  Checksum {
    length: (@length + next.length) % adler_modulus,
    sum: (@sum + next.sum) % adler_modulus,
    sum_of_sums: (@sum_of_sums + @sum * next.length + next.sum_of_sums) % adler_modulus,
  }
}

// The standard starts its sum from 1.
fn Checksum.adler32(self) -> u32 {
  high = u32((@sum_of_sums + @length) % adler_modulus)
  low = u32((@sum + 1) % adler_modulus)
  (high << 16) | low
}
