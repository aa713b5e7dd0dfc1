// Writes the PNG picture format. Each row is compressed without looking at any other, into a chunk
// of its own, so rows can be encoded in any order.
part proofs/png

import crc
import cpu/simd512
import ./deflate { Deflater }
import ./motif { Pixel }
import ./plain_file { Comment, line }
import ./runs { Runs }
import ./scene { PictureSize, max_size }

// Returns the start of a square picture. Its rows follow, and then its trailer.
pub fn header(size: PictureSize, comment: Comment?) -> List<u8> {
  claim result == plain_file.png_header(size, comment)

  side = u32(size).be_bytes()
  eight_bit_rgb: [u8; 5] = [8, 2, 0, 0, 0]
  zlib_header: [u8; 2] = [0x78, 0x01]
  signature: [u8; 8] = [0x89, 'P', 'N', 'G', '\r', '\n', 0x1a, '\n']
  concat([
    signature,
    chunk("IHDR", concat([side, side, eight_bit_rgb])),
    comment_chunk(comment),
    chunk("IDAT", zlib_header),
  ])
}

fn comment_chunk(comment: Comment?) -> List<u8> {
  claim result == plain_file.png_comment(comment)

  text = comment else return []
  uncompressed_with_no_language: [u8; 4] = [0, 0, 0, 0]
  chunk("iTXt", concat(["Comment\0", uncompressed_with_no_language, text]))
}

// `lines` is all the rows, in order.
pub fn trailer(checksum: Checksum, lines: ProofOnly<List<u8>>) -> List<u8> {
  proved require checksum.is_of(lines)
  claim result == plain_file.png_trailer(lines)

  proof checksum_is_adler32(checksum, lines)
  var ending: List<u8> = [0x03, 0x00]  // an empty last block
  ending.put_be32(checksum.adler32())
  chunk("IDAT", ending) + chunk("IEND", [])
}

fn chunk(kind: Str, body: [u8]) -> List<u8> {
  require kind.size == 4, body.size <= (1 << 30) - 8
  claim result == plain_file.chunk(kind, body)

  var out = List<u8>()
  start_chunk(kind, edit out)
  out.extend(body)
  end_chunk(0, edit out)
  out
}

// A chunk starts with its body's size, which `end_chunk` fills in.
inline fn start_chunk(kind: Str, edit out: List<u8>) {
  claim out == old out + [u8(0), 0, 0, 0] + kind.bytes

  out.put_be32(0)
  out.extend(kind)
}

inline fn end_chunk(start: Size, edit out: List<u8>) {
  require 8 <= out.size - start <= 1 << 30
  spec kind = (old out)[start + 4..start + 8]
  spec body = (old out)[start + 8..]
  claim out == (old out)[..start] + plain_file.chunk(kind, body)

  out.store_be32(start, u32(out.size - start - 8))
  out.put_be32(crc.crc32(0, out[start + 4..]))
}

// Adds a row's chunk to `out`, and returns the checksum of its bytes before they were compressed.
pub fn add_row(row: Runs, edit deflater: Deflater, edit out: List<u8>) -> Checksum {
  proved require row.count >= 1
  claim out == old out + plain_file.png_row(row.pixels) and result.is_of(line(row.pixels))

  start = out.size
  start_chunk("IDAT", edit out)
  deflater.compress(row, edit out)
  end_chunk(start, edit out)
  Checksum.of_row(row)
}

const adler_modulus = 65521

type Residue = Int where 0 <= it < adler_modulus

// An Adler-32 checksum, in a form that lets those of two pieces be joined. `sum` adds up the bytes,
// and `sum_of_sums` adds up what `sum` was after each one.
pub type Checksum { length: Residue = 0, sum: Residue = 0, sum_of_sums: Residue = 0 }

pub spec fn Checksum.is_of(self, bytes: [u8]) -> Bool {
  opaque

  @length == bytes.size % adler_modulus
    and @sum == bytes.sum() % adler_modulus
    and @sum_of_sums == plain_file.sum_of_sums(bytes) % adler_modulus
}

pub fn Checksum.new() -> Checksum {
  claim result.is_of([])

  Checksum {}
}

// What some runs add to a checksum. A byte is in `sum_of_sums` once for itself and once for each
// after it. So a pixel's red is in it three times for each pixel from there to the end, its green
// once less, and its blue twice less.
data RunSums { sum: Int = 0, less: Int = 0, weighted: Int = 0 }

// Adds up the runs from `first` up to `end`.
inline fn RunSums.of(row: Runs, first: Size, end: Size) -> RunSums {
  require first <= end <= row.count <= max_size
  spec before = totals(row.pixels, row.bounds[first])
  spec after = totals(row.pixels, row.bounds[end])
  claim result.sum == after.sum - before.sum and result.less == after.less - before.less
  claim result.weighted == after.weighted - before.weighted

  (bounds, colors) = (row.bounds[first..=end], row.colors[first..end])
  var sum = 0, less = 0, weighted = 0
  for i in 0..colors.size {
    spec so_far = totals(row.pixels, row.bounds[first + i])

    invariant sum == so_far.sum - before.sum and less == so_far.less - before.less
    invariant weighted == so_far.weighted - before.weighted

    (from, to, color) = (i32(bounds[i]), i32(bounds[i + 1]), i32(colors[i]))
    (red, green, blue) = (color % 256, (color >> 8) % 256, color >> 16)
    total = (to - from) * (red + green + blue)
    proof totals_of_run(
      row.pixels,
      row.bounds[first + i],
      row.bounds[first + i + 1],
      row.colors[first + i],
    )
    sum += total
    less += (to - from) * (green + blue + blue)
    weighted += Int(total) * (from + to)
  }

  RunSums { sum, less, weighted }
}

simd fn Checksum.of_row(row: Runs) -> Checksum {
  claim result.is_of(line(row.pixels))

  simd512.enable()
  size = Int(row.bounds[row.count])

  // A run and its twin count as if both were in the middle, which leaves just the middle run.
  twins = if row.is_mirrored { row.count / 2 } else { 0 }
  (left, rest) = (RunSums.of(row, 0, twins), RunSums.of(row, twins, row.count - twins))
  proof {
    totals_are_small(row.pixels, row.bounds[twins])
    totals_are_small(row.pixels, row.bounds[row.count - twins])
  }

  (sum, less) = (2 * left.sum + rest.sum, 2 * left.less + rest.less)
  weighted = 2 * left.sum * size + rest.weighted
  sum_of_sums = 3 * (sum * (2 * size + 1) - weighted) / 2 - less
  proof {
    if row.is_mirrored { totals_of_twins(row.pixels, row.bounds[twins]) }
    prove sum == totals(row.pixels, size).sum and less == totals(row.pixels, size).less
    prove weighted == totals(row.pixels, size).weighted
    totals_give_sums(row.pixels, size)
    prove line(row.pixels)[..1 + 3 * size] == line(row.pixels)
    prove sum_of_sums == plain_file.sum_of_sums(line(row.pixels))
  }

  Checksum {
    length: (1 + 3 * size) % adler_modulus,
    sum: sum % adler_modulus,
    sum_of_sums: sum_of_sums % adler_modulus,
  }
}

pub fn Checksum.then(self, next: Checksum) -> Checksum {
  Checksum {
    length: (@length + next.length) % adler_modulus,
    sum: (@sum + next.sum) % adler_modulus,
    sum_of_sums: (@sum_of_sums + @sum * next.length + next.sum_of_sums) % adler_modulus,
  }
}

pub proof fn checksums_join(a: Checksum, first: [u8], b: Checksum, second: [u8]) {
  require a.is_of(first), b.is_of(second)
  claim a.then(b).is_of(first + second)

  sums_are_positive(first)
  sums_join(first, second)
}

// The standard starts its sum from 1.
fn Checksum.adler32(self) -> u32 {
  high = u32((@sum_of_sums + @length) % adler_modulus)
  low = u32((@sum + 1) % adler_modulus)
  (high << 16) | low
}

proof fn checksum_is_adler32(checksum: Checksum, bytes: [u8]) {
  require checksum.is_of(bytes)
  claim checksum.adler32() == plain_file.adler32(bytes)
}
