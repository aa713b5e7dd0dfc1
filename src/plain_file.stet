// The plain version of the encoders. It says what bytes a picture's file has, a byte or a bit at a
// time, and the fast code is proved to write just those.
import ./motif { Pixel }

// The red, green and blue of each pixel.
pub spec fn rgb(row: [Pixel]) -> [u8] {
  claim result.size == 3 * row.size
  claim every x in 0..row.size {
    result[3 * x] == row[x] % 256
      and result[3 * x + 1] == row[x] / 256 % 256
      and result[3 * x + 2] == row[x] / 65536
  }

  last = row.last() else return []
  rgb(row[..row.size - 1]) + [u8(last % 256), u8(last / 256 % 256), u8(last / 65536)]
}

// A PNG's row starts with a byte that says it has no filter.
pub spec fn line(row: [Pixel]) -> [u8] { [u8(0)] + rgb(row) }

// Adds up what the sum of the bytes is after each one.
pub spec fn sum_of_sums(bytes: [u8]) -> Int {
  if bytes.size == 0 { 0 } else { sum_of_sums(bytes[..bytes.size - 1]) + bytes.sum() }
}

// The checksum of RFC 1950, whose sum starts from 1.
pub spec fn adler32(bytes: [u8]) -> Int {
  claim 0 <= result < 1 << 32

  (bytes.size + sum_of_sums(bytes)).floor_mod(65521) * 65536 + (1 + bytes.sum()).floor_mod(65521)
}
