// Writes the PNG picture format. Each row is compressed without looking at any other, into a chunk
// of its own, so rows can be encoded in any order.
import crc
import cpu/simd512
import ./deflate { Deflater }
import ./motif { Pixel }
import ./runs { Column, Runs }
import ./scene { max_size }

// Returns the start of a square picture. Its rows follow, and then its trailer.
pub fn header(size: Int) -> List<u8> {
  side = u32(size).be_bytes()
  eight_bit_rgb: [u8; 5] = [8, 2, 0, 0, 0]
  zlib_header: [u8; 2] = [0x78, 0x01]
  signature: [u8; 8] = [0x89, 'P', 'N', 'G', '\r', '\n', 0x1a, '\n']
  concat([
    signature,
    chunk("IHDR", concat([side, side, eight_bit_rgb])),
    chunk("IDAT", zlib_header),
  ])
}

// `checksum` has to cover all the rows, in order.
pub fn trailer(checksum: Checksum) -> List<u8> {
  empty_last_block: [u8; 2] = [0x03, 0x00]
  concat([
    chunk("IDAT", concat([empty_last_block, checksum.adler32().be_bytes()])),
    chunk("IEND", []),
  ])
}

fn chunk(kind: Str, body: [u8]) -> List<u8> {
  var out = List<u8>()
  add_chunk(kind, edit out, (edit bytes) => bytes.extend(body))
  out
}

// A chunk starts with its body's size, which is filled in once `add_body` has added that to `out`.
inline fn add_chunk(kind: Str, edit out: List<u8>, add_body: fn(edit List<u8>)) {
  start = out.size
  out.put_be32(0)
  out.extend(kind)
  add_body(edit out)
  out.store_be32(start, u32(out.size - start - 8))
  out.put_be32(crc.crc32(0, out[start + 4..]))
}

// Adds a row's chunk to `out`, and returns the checksum of its bytes before they were compressed.
pub fn add_row(row: Runs, edit deflater: Deflater, edit out: List<u8>) -> Checksum {
  add_chunk("IDAT", edit out, (edit body) => deflater.compress(row, edit body))
  Checksum.of_row(row)
}

const adler_modulus = 65521

// An Adler-32 checksum, in a form that lets those of two pieces be joined. `sum` adds up the bytes,
// and `sum_of_sums` adds up what `sum` was after each one. All three are modulo `adler_modulus`.
pub type Checksum { length: Int = 0, sum: Int = 0, sum_of_sums: Int = 0 }

pub fn Checksum.new() -> Checksum { Checksum {} }

// Passes on each run's start and end, the sum of its bytes, and that of its green and twice its
// blue.
inline fn each_run(bounds: [Column], colors: [Pixel], visit: fn(i32, i32, i32, i32)) {
  require bounds.size == colors.size + 1, colors.size <= max_size

  for i in 0..colors.size {
    (start, end, color) = (i32(bounds[i]), i32(bounds[i + 1]), i32(colors[i]))
    (red, green, blue) = (color % 256, (color >> 8) % 256, color >> 16)
    visit(start, end, (end - start) * (red + green + blue), (end - start) * (green + blue + blue))
  }
}

// A byte is in `sum_of_sums` once for itself and once for each after it. So a pixel's red is in it
// three times for each pixel from there to the end, its green once less, and its blue twice less.
simd fn Checksum.of_row(row: Runs) -> Checksum {
  simd512.enable()
  size = Int(row.bounds[row.count])
  var sum = 0, less = 0, weighted = 0, first = 0
  if row.is_mirrored {
    // A run and its twin count as if both were in the middle, which leaves just the middle run.
    first = row.count / 2
    each_run(row.bounds[..=first], row.colors[..first], (_, _, total, later) => {
      sum += total
      less += later
    })

    (sum, less, weighted) = (2 * sum, 2 * less, 2 * sum * size)
  }

  end = row.count - first
  each_run(row.bounds[first..=end], row.colors[first..end], (from, to, total, later) => {
    sum += total
    less += later
    weighted += Int(total) * (from + to)
  })

  sum_of_sums = 3 * (sum * (2 * size + 1) - weighted) / 2 - less
  Checksum {
    length: (1 + 3 * size) % adler_modulus,
    sum: sum % adler_modulus,
    sum_of_sums: sum_of_sums % adler_modulus,
  }
}

pub fn Checksum.then(self, next: Checksum) -> Checksum {
  Checksum {
    length: (@length + next.length) % adler_modulus,
    sum: (@sum + next.sum) % adler_modulus,
    sum_of_sums: (@sum_of_sums + @sum * next.length + next.sum_of_sums) % adler_modulus,
  }
}

// The standard starts its sum from 1.
fn Checksum.adler32(self) -> u32 {
  high = u32((@sum_of_sums + @length) % adler_modulus)
  low = u32((@sum + 1) % adler_modulus)
  (high << 16) | low
}
