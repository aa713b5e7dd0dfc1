// A row of the picture, as runs of one color.
part proofs/runs

import masks
import cpu/simd512
import ./motif { Pixel }
import ./plain_file { rgb }
import ./scene { PictureSize, max_size }

pub type Column = u32 where it <= max_size

// Code that takes this many runs at a time can read past the last one, and ignore what it finds.
pub const padding = 16

// Run `i` has `colors[i]`, from `bounds[i]` up to `bounds[i + 1]`. No run is empty, or has the
// color of the one before. The lists are longer than they need be, so that they can be used again.
pub type Runs {
  pub readonly count: Size,
  // True if the runs are known to be the same from either end.
  pub readonly is_mirrored: Bool,
  pub readonly bounds: List<Column>,
  pub readonly colors: List<Pixel>,
  pub readonly pixels: ProofOnly<List<Pixel>>,
}
  claim @count <= @pixels.size <= max_size and min(@bounds.size, @colors.size) > @count + padding
  claim @bounds[0] == 0 and @bounds[@count] == @pixels.size
  claim every i in 0..@count {
    @bounds[i] < @bounds[i + 1] and is_filled(@pixels, @bounds[i], @bounds[i + 1], @colors[i])
  }
  claim every i in 1..@count { @colors[i - 1] != @colors[i] }
  claim if @is_mirrored {
    @count % 2 == 1
      and is_symmetric(@pixels)
      and @bounds[@count / 2] + @bounds[@count / 2 + 1] == @pixels.size
  }

pub spec fn is_filled(row: [Pixel], start: Int, end: Int, color: Pixel) -> Bool {
  0 <= start and end <= row.size and every x in start..end { row[x] == color }
}

pub spec fn is_symmetric(row: [Pixel]) -> Bool {
  every x in 0..row.size { row[x] == row[row.size - 1 - x] }
}

pub fn Runs.new() -> Runs {
  Runs {
    count: 0,
    is_mirrored: false,
    bounds: List.filled(1 + padding, 0),
    colors: List.filled(1 + padding, 0),
    pixels: proof_only([]),
  }
}

inline fn make_room(edit bounds: List<Column>, edit colors: List<Pixel>, count: Size) {
  bounds.grow_to(count + 1 + padding, 0)
  colors.grow_to(count + 1 + padding, 0)
}

type Lane = u8 where it < 8

// The positions of the bits that are set in each byte, and then zeros.
const set_bits: List<[Lane; 8]> = List.filled_by(256, byte => {
  var lanes: [Lane; 8] = [0; 8], found = 0
  for bit in 0..8 {
    if (byte >> bit) & 1 == 1 {
      lanes[found] = Lane(bit)
      found += 1
    }
  }

  lanes
})

// Adds the runs that start in the eight pixels from `at`, which `changes` has a bit for. All eight
// are stored, with those in front, and the next call overwrites the rest.
inline fn add_eight(
  row: [Pixel],
  at: Size,
  changes: u8,
  count: Size,
  edit bounds: [Column],
  edit colors: [Pixel],
) {
  require at + 8 <= row.size <= max_size, count + 8 <= bounds.size, count + 8 <= colors.size
  proved require are_found(row, bounds, colors, count, at)
  proved require every k in 0..8 { has_bit(changes, k) == (row[at + k] != row[at + k - 1]) }
  claim are_found(row, bounds, colors, count + changes.count_ones(), at + 8)

  lanes = set_bits[..256][Int(changes)]
  var pixels: [Pixel; 8] = [0; 8]
  for k in 0..8 { pixels[k] = row[at + k] }
  for k in 0..8 { colors[count + k] = pixels[Int(lanes[k])] }
  for k in 0..8 { bounds[count + k] = u32(at) + lanes[k] }

  proof eight_more_pixels(row, bounds, colors, count, at, changes, 8)
}

// Replaces the runs with those of a row.
pub simd fn Runs.find(edit self, row: [Pixel]) {
  require 1 <= row.size <= max_size
  claim @count > 0
  claim @pixels == row

  simd512.enable()
  make_room(edit @bounds, edit @colors, row.size + 32)
  edit bounds = @bounds[..]
  edit colors = @colors[..]
  (bounds[0], colors[0]) = (0, row[0])
  var count: Size = 1, at: Size = 1
  while at + 32 <= row.size {
    // The runs so far are right, and the last is still open.
    invariant are_found(row, bounds, colors, count, at)

    changes = changes_from(row, at)
    if changes != 0 {
      for eighth in 0..4 {
        byte = u8((changes >> (8 * eighth)) % 256)
        prove every k in 0..8 { has_bit(byte, k) == has_bit32(changes, 8 * eighth + k) }
        add_eight(row, at + 8 * eighth, byte, count, edit bounds, edit colors)
        count += byte.count_ones()
      }
    } else {
      prove every k in 0..32 { row[at + k] == row[at + k - 1] }

      prove every x in at..at + 32 { row[x] == row[at - 1] }
    }

    at += 32
  }

  for x in at..row.size {
    invariant count <= x

    (bounds[count], colors[count]) = (Column(x), row[x])
    count += Int(row[x] != row[x - 1])
  }

  bounds[count] = Column(row.size)
  (@count, @is_mirrored) = (count, false)
  @pixels = proof_only(row)
}

// Returns a bit for each of 32 pixels, which is set if it differs from the one before.
inline fn changes_from(row: [Pixel], at: Size) -> u32 {
  require 1 <= at, at + 32 <= row.size
  claim every k in 0..32 { has_bit32(result, k) == (row[at + k] != row[at + k - 1]) }

  u32(masks.bitmask_x16(k => row[at + k] != row[at + k - 1]))
    | (u32(masks.bitmask_x16(k => row[at + k + 16] != row[at + k + 15])) << 16)
}

// Replaces the runs with those of a symmetric row of `size` pixels, given those of its right half.
// That includes the middle pixel, if there is one.
pub simd fn Runs.mirror(edit self, half: Runs, size: PictureSize) {
  require half.count >= 1
  proved require half.pixels.size == size - size / 2
  claim @pixels == half.pixels.reversed() + half.pixels[size % 2..]

  count = half.count
  (@count, @is_mirrored) = (2 * count - 1, true)
  make_room(edit @bounds, edit @colors, @count)
  for i in 0..count { @colors[i] = half.colors[count - 1 - i] }
  @colors[count..@count].copy_from(half.colors[1..count])

  (left_end, right_start) = (u32(size - size / 2), u32(size / 2))
  for i in 0..count { @bounds[i] = left_end - half.bounds[count - i] }
  for i in 0..count { @bounds[count + i] = right_start + half.bounds[i + 1] }
  @pixels = proof_only(half.pixels.reversed() + half.pixels[size % 2..])
}

// Adds the red, green and blue of each pixel to `out`.
pub fn Runs.add_bytes(self, edit out: List<u8>) {
  claim out == old out + rgb(@pixels)

  start = out.size
  size = 3 * Int(@bounds[@count])
  spec whole = out + rgb(@pixels)

  // Each pixel is stored with a fourth byte, which the next one replaces.
  out.grow_by(size + 1, 0)
  for i, color in @colors[..@count] {
    for x in Int(@bounds[i])..Int(@bounds[i + 1]) {
      invariant every p in 0..start + 3 * x { p < whole.size and out[p] == whole[p] }

      out.store_le32(start + 3 * x, color)
    }
  }

  out.truncate(start + size)
}
