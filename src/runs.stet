// A row of the picture, as runs of one color.
import cpu/simd512
import ./motif { Pixel }
import ./scene { PictureSize, max_size }

pub type Column = u32 where it <= max_size

// Run `i` has `colors[i]`, from `bounds[i]` up to `bounds[i + 1]`. No run is empty, or has the
// color of the one before.
pub type Runs { pub readonly bounds: List<Column>, pub readonly colors: List<Pixel> }

pub fn Runs.new() -> Runs { Runs { bounds: [0], colors: [] } }

// Replaces the runs with those of a row.
pub simd fn Runs.find(edit self, row: [Pixel]) {
  require 1 <= row.size <= max_size

  simd512.enable()
  @bounds.truncate(1)
  for x in 1..row.size {
    if row[x] != row[x - 1] { @bounds.push(Column(x)) }
  }

  @bounds.push(Column(row.size))
  @colors.clear()
  @colors.push(row[0])
  for x in 1..row.size {
    if row[x] != row[x - 1] { @colors.push(row[x]) }
  }
}

// Replaces the runs with those of a symmetric row of `size` pixels, given those of its right half.
// That includes the middle pixel, if there is one.
pub simd fn Runs.mirror(edit self, half: Runs, size: PictureSize) {
  require half.bounds.size == half.colors.size + 1, half.colors.size >= 1

  simd512.enable()
  count = half.colors.size
  @colors.truncate(2 * count - 1)
  @colors.grow_to(2 * count - 1, 0)
  for i in 0..count { @colors[i] = half.colors[count - 1 - i] }
  @colors[count..].copy_from(half.colors[1..])

  (left_end, right_start) = (u32(size - size / 2), u32(size / 2))
  @bounds.truncate(2 * count)
  @bounds.grow_to(2 * count, 0)
  for i in 0..count { @bounds[i] = left_end - half.bounds[count - i] }
  for i in 0..count { @bounds[count + i] = right_start + half.bounds[i + 1] }
}

// Adds the red, green and blue of each pixel to `out`.
pub fn Runs.add_bytes(self, edit out: List<u8>) {
  start = out.size
  size = 3 * Int(@bounds[@colors.size])

  // Each pixel is stored with a fourth byte, which the next one replaces.
  out.grow_by(size + 1, 0)
  for i, color in @colors {
    for x in Int(@bounds[i])..Int(@bounds[i + 1]) { out.store_le32(start + 3 * x, color) }
  }

  out.truncate(start + size)
}
