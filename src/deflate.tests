import sim
import cursor/low_bits { Writer }

// The plain version, which goes a byte at a time.
fn plain_deflate(bytes: [u8]) -> List<u8> {
  var out = Writer(), at = 0
  out.put(0b010, 3)
  while at < bytes.size {
    length = repeat_length(bytes, at)
    if length >= shortest_repeat {
      put_repeat(edit out, length)
      at += length
    } else {
      put_symbol(edit out, bytes[at])
      at += 1
    }
  }

  put_symbol(edit out, end_of_block)
  out.put(0b000, 3)
  out.align()
  out.put(0xffff_0000, 32)
  out.finish()
}

fn repeat_length(bytes: [u8], start: Int) -> Int {
  if start < distance { return 0 }
  most = min(longest_repeat, bytes.size - start)
  var length = 0
  while length < most and bytes[start + length] == bytes[start + length - distance] { length += 1 }
  length
}

// Lengths go in groups of four symbols, and each group has one more extra bit than the last.
fn put_repeat(edit out: Writer, length: Int) {
  if length == longest_repeat {
    put_symbol(edit out, 285)
  } else {
    excess = length - shortest_repeat
    var extra_bits = 0
    while excess >> extra_bits >= 8 { extra_bits += 1 }
    put_symbol(edit out, 257 + 4 * extra_bits + (excess >> extra_bits))
    out.put(excess % (1 << extra_bits), extra_bits)
  }

  put_code(edit out, distance - 1, 5)
}

fn put_symbol(edit out: Writer, symbol: Int) {
  match symbol {
    0..=143 => put_code(edit out, 0b0011_0000 + symbol, 8)
    144..=255 => put_code(edit out, 0b1_1001_0000 + symbol - 144, 9)
    256..=279 => put_code(edit out, symbol - 256, 7)
    else => put_code(edit out, 0b1100_0000 + symbol - 280, 8)
  }
}

// Unlike other numbers, a code is written with its highest bit first.
fn put_code(edit out: Writer, code: Int, bits: Int) {
  out.put(u32(code).reverse_bits() >> (32 - bits), bits)
}

fn expect_plain_bytes(edit deflater: Deflater, row: [Pixel]) {
  var bytes: List<u8> = [0], runs = Runs()
  for pixel in row { bytes.extend(u32(pixel).le_bytes()[..3]) }
  runs.find(row)
  var compressed = List<u8>()
  deflater.compress(runs, edit compressed)
  expect compressed == plain_deflate(bytes)
}

// Channels often stay the same, and runs are often near a multiple of the longest repeat.
test "generated rows get the plain version's bytes" (runs: u8) {
  var deflater = Deflater(), row = List<Pixel>(), channels = [0; 3]
  for _ in 0..=runs % 40 {
    for edit channel in channels { channel = sim.one_of([channel, channel, 0, Sim.below(256)]) }
    length = sim.one_of([1, 1, 1, 2, 1 + Sim.below(90), 85 + Sim.below(4), 171 + Sim.below(4)])
    row.grow_by(length, Pixel(channels[0] + 256 * channels[1] + 65536 * channels[2]))
  }

  expect_plain_bytes(edit deflater, row)
  expect_plain_bytes(edit deflater, row[row.size / 2..])
}

test "a repeat of any length gets the plain version's bytes, however it starts and ends" {
  before: Pixel = each(0x01_0101, 0xc8_0101, 0xc8_9001)
  after: Pixel = each(0x01_0101, 0x01_018f, 0x01_908f, 0xc8_908f)
  var deflater = Deflater()
  for length in 1..=175 {
    row = [before][..] + List<Pixel>.filled(length, 0xc8_908f) + [after]
    expect_plain_bytes(edit deflater, row)
  }
}

test "every byte gets the plain version's code, in each channel" {
  var deflater = Deflater()
  for factor in [1, 256, 65536, 0x01_0101] {
    expect_plain_bytes(edit deflater, List.filled_by(256, byte => Pixel((255 - byte) * factor)))
  }
}

test "a row with the longest codes fits" {
  var deflater = Deflater()
  row = List.filled_by(each(1, 2, 3, 1000), x => Pixel(0xff_ffff - x % 2 * 0x01_0101))
  expect_plain_bytes(edit deflater, row)
}
