// The plain version of the encoders. It says what bytes a picture's file has, a byte or a bit at a
// time, and the fast code is proved to write just those.
import ./motif { Pixel }

// The red, green and blue of each pixel.
pub spec fn rgb(row: [Pixel]) -> [u8] {
  claim result.size == 3 * row.size
  claim every x in 0..row.size {
    result[3 * x] == row[x] % 256
      and result[3 * x + 1] == row[x] / 256 % 256
      and result[3 * x + 2] == row[x] / 65536
  }

  last = row.last() else return []
  rgb(row[..row.size - 1]) + [u8(last % 256), u8(last / 256 % 256), u8(last / 65536)]
}
