// A row of the picture, as runs of one color.
import masks
import cpu/simd512
import ./motif { Pixel }
import ./scene { PictureSize, max_size }

pub type Column = u32 where it <= max_size

// Code that takes this many runs at a time can read past the last one, and ignore what it finds.
pub const padding = 16

// Run `i` has `colors[i]`, from `bounds[i]` up to `bounds[i + 1]`. No run is empty, or has the
// color of the one before. The lists are longer than they need be, so that they can be used again.
pub type Runs {
  pub readonly count: Size,
  // True if the runs are known to be the same from either end.
  pub readonly is_mirrored: Bool,
  pub readonly bounds: List<Column>,
  pub readonly colors: List<Pixel>,
}

pub fn Runs.new() -> Runs {
  Runs { count: 0, is_mirrored: false, bounds: [], colors: [] }
}

inline fn Runs.make_room(edit self, count: Size) {
  @bounds.grow_to(count + 1 + padding, 0)
  @colors.grow_to(count + 1 + padding, 0)
}

type Lane = u8 where it < 8

// The positions of the bits that are set in each byte, and then zeros.
const set_bits: List<[Lane; 8]> = List.filled_by(256, byte => {
  var lanes: [Lane; 8] = [0; 8], found = 0
  for bit in 0..8 {
    if (byte >> bit) & 1 == 1 {
      lanes[found] = Lane(bit)
      found += 1
    }
  }

  lanes
})

// Replaces the runs with those of a row.
pub simd fn Runs.find(edit self, row: [Pixel]) {
  require 1 <= row.size <= max_size

  simd512.enable()
  @make_room(row.size + 32)
  edit bounds = @bounds[..]
  edit colors = @colors[..]
  (bounds[0], colors[0]) = (0, row[0])
  var count: Size = 1, at: Size = 1
  while at + 32 <= row.size {
    changes = u32(masks.bitmask_x16(k => row[at + k] != row[at + k - 1]))
      | (u32(masks.bitmask_x16(k => row[at + k + 16] != row[at + k + 15])) << 16)
    if changes != 0 {
      edit new_bounds = bounds[count..][..32]
      edit new_colors = colors[count..][..32]
      var found = 0

      // Each eight pixels are stored with those that change in front, and the next overwrite the
      // rest.
      for eighth in 0..4 {
        byte = u8((changes >> (8 * eighth)) % 256)
        lanes = set_bits[..256][Int(byte)]
        var pixels: [Pixel; 8] = [0; 8]
        for k in 0..8 { pixels[k] = row[at + 8 * eighth + k] }
        for k in 0..8 { new_colors[found + k] = pixels[Int(lanes[k])] }
        for k in 0..8 { new_bounds[found + k] = u32(at + 8 * eighth) + lanes[k] }
        found += byte.count_ones()
      }

      count += found
    }

    at += 32
  }

  for x in at..row.size {
    (bounds[count], colors[count]) = (Column(x), row[x])
    count += Int(row[x] != row[x - 1])
  }

  bounds[count] = Column(row.size)
  (@count, @is_mirrored) = (count, false)
}

// Replaces the runs with those of a symmetric row of `size` pixels, given those of its right half.
// That includes the middle pixel, if there is one.
pub simd fn Runs.mirror(edit self, half: Runs, size: PictureSize) {
  require half.count >= 1

  count = half.count
  (@count, @is_mirrored) = (2 * count - 1, true)
  @make_room(@count)
  for i in 0..count { @colors[i] = half.colors[count - 1 - i] }
  @colors[count..@count].copy_from(half.colors[1..count])

  (left_end, right_start) = (u32(size - size / 2), u32(size / 2))
  for i in 0..count { @bounds[i] = left_end - half.bounds[count - i] }
  for i in 0..count { @bounds[count + i] = right_start + half.bounds[i + 1] }
}

// Adds the red, green and blue of each pixel to `out`.
pub fn Runs.add_bytes(self, edit out: List<u8>) {
  start = out.size
  size = 3 * Int(@bounds[@count])

  // Each pixel is stored with a fourth byte, which the next one replaces.
  out.grow_by(size + 1, 0)
  for i, color in @colors[..@count] {
    for x in Int(@bounds[i])..Int(@bounds[i + 1]) { out.store_le32(start + 3 * x, color) }
  }

  out.truncate(start + size)
}
