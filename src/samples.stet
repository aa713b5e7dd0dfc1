// The sums of a square's 16 x 16 samples.
//
// A *quad* is 2 x 2 samples, and a *group* is 4 x 4 quads, which makes a quarter of the square.
// Both are numbered from the top left, a row at a time, and so are the samples in a quad.
import masks
import cpu/simd512
import ./motif { Color, Pixel }
import ./patch { Offset }

// Each channel has 10 bits, so that four colors can be added at once.
pub type Spread = u32 where it <= max_spread

const max_spread = 255 + (255 << 10) + (255 << 20)

pub inline fn spread(color: Color) -> Spread {
  u32(color.red) + (u32(color.green) << 10) + (u32(color.blue) << 20)
}

pub data Samples {
  // The sum of each quad's spread colors, by group.
  quads: [[u32; 16]; 4] = [[0; 16]; 4],
  // For each group, bit `16 * sample + quad` is set if that sample is still missing from the sum.
  missing: [u64; 4] = [u64.max_value(); 4],
}

// Whether no sum is larger than that of this many colors.
pub spec fn Samples.has_at_most(self, count: Int) -> Bool {
  every group in 0..4 {
    every quad in 0..16 { @quads[group][quad] <= count * max_spread }
  }
}

spec fn missing_in(mask: u64, quad: Int) -> Int {
  Int(has_bit(mask, quad))
    + Int(has_bit(mask, quad + 16))
    + Int(has_bit(mask, quad + 32))
    + Int(has_bit(mask, quad + 48))
}

inline fn column_and_row(group: Int, sample: Int, quad: Int) -> (Int, Int) {
  require 0 <= group < 4, 0 <= sample < 4, 0 <= quad < 16

  (group % 2 * 8 + quad % 4 * 2 + sample % 2, group / 2 * 8 + quad / 4 * 2 + sample / 2)
}

// A bit for each sample, in the same order as `missing`.
pub type Mask = [u64; 4]

// Returns the samples whose terms for their column and their row add up to more than 0.
pub simd fn mask_of_positive(by_column: [i32; 16], by_row: [i32; 16]) -> Mask {
  simd512.enable()
  var mask = [u64(0); 4]
  for group in 0..4 {
    for sample in 0..4 {
      bits = masks.bitmask_x16(quad => {
        (column, row) = column_and_row(group, sample, quad)
        Int(by_column[column]) + by_row[row] > 0
      })

      mask[group] |= u64(bits) << (16 * sample)
    }
  }

  mask
}

// Adds one color for all the samples in a mask, which have to be missing.
pub simd fn Samples.add_all(edit self, mask: Mask, color: Color) {
  proved require @has_at_most(4)
  claim @has_at_most(8)

  simd512.enable()
  for group in 0..4 {
    invariant every other in 0..4 {
      every k in 0..16 {
        @quads[other][k] <= (if other < group { 8 } else { 4 }) * max_spread
      }
    }

    var counts = [u32(0); 16]
    for sample in 0..4 {
      invariant every k in 0..16 { counts[k] <= sample }

      bits = u32((mask[group] >> (16 * sample)) & 0xffff)
      for k in 0..16 { counts[k] += (bits >> k) & 1 }
    }

    for k in 0..16 { @quads[group][k] += counts[k] * spread(color) }
    @missing[group] &= ~mask[group]
  }
}

// Adds the missing samples, and returns false if `color_at` has no color for one of them.
pub inline fn Samples.complete(edit self, color_at: fn(Offset, Offset) -> Spread?) -> Bool {
  proved require @has_at_most(8)

  for group in 0..4 {
    invariant every other in group..4 {
      every k in 0..16 { @quads[other][k] <= 8 * max_spread }
    }

    var missing = @missing[group]
    while missing != 0 {
      invariant every k in 0..16 {
        @quads[group][k] + missing_in(missing, k) * max_spread <= 12 * max_spread
      }

      decreases missing

      bit = masks.first_set_bit(missing)

      (column, row) = column_and_row(group, bit / 16, bit % 16)
      color = color_at(2 * column - 15, 15 - 2 * row) else return false
      @quads[group][bit % 16] += color
      missing = masks.clear_first_set_bit(missing)
    }
  }

  true
}

// Returns a pixel from the sums of its channels, each of 2 to the power of `bits` samples. Each
// mean fits in a byte, and the remainders only let the compiler see that.
inline fn mean(red: u32, green: u32, blue: u32, bits: Int) -> Pixel {
  require 2 <= bits <= 6, red < 1 << 14, green < 1 << 14, blue < 1 << 14

  half = u32(1) << (bits - 1)
  ((red + half) >> bits) % 256
    + ((green + half) >> bits) % 256 * 256
    + ((blue + half) >> bits) % 256 * 65536
}

// Returns the 8 x 8 pixels that have a quad each.
pub simd fn Samples.means_of_4(self) -> [Pixel; 64] {
  simd512.enable()
  var groups: [[Pixel; 16]; 4] = [[0; 16]; 4], means: [Pixel; 64] = [0; 64]
  for group in 0..4 {
    for k in 0..16 {
      sum = @quads[group][k]
      groups[group][k] = mean(sum % 1024, (sum >> 10) % 1024, (sum >> 20) % 1024, 2)
    }
  }

  for pair in 0..4 {
    for k in 0..16 {
      quad = pair % 2 * 8 + k / 8 * 4 + k % 4
      means[16 * pair + k] = if k % 8 < 4 {
        groups[pair / 2 * 2][quad]
      } else {
        groups[pair / 2 * 2 + 1][quad]
      }
    }
  }

  means
}

// Returns the sums of one channel for each 2 x 2 quads, a row of the square at a time.
inline fn Samples.sums_of_16(self, shift: Int) -> [u32; 16] {
  require 0 <= shift <= 20

  var channel = [u32(0); 64], pairs = [u32(0); 32], sums = [u32(0); 16]
  for group in 0..4 {
    for k in 0..16 { channel[16 * group + k] = (@quads[group][k] >> shift) % 1024 }
  }

  for half in 0..2 {
    for k in 0..16 {
      pairs[16 * half + k] = channel[32 * half + 2 * k] + channel[32 * half + 2 * k + 1]
    }
  }

  for k in 0..16 {
    upper = k / 8 * 16 + k % 4 / 2 * 8 + k % 8 / 4 * 4 + k % 2
    sums[k] = pairs[upper] + pairs[upper + 2]
  }

  sums
}

// Returns the 4 x 4 pixels that have 4 quads each.
pub simd fn Samples.means_of_16(self) -> [Pixel; 16] {
  simd512.enable()
  (red, green, blue) = (@sums_of_16(0), @sums_of_16(10), @sums_of_16(20))
  var means: [Pixel; 16] = [0; 16]
  for k in 0..16 { means[k] = mean(red[k], green[k], blue[k], 4) }
  means
}

// Returns the 2 x 2 pixels that have a group each.
pub simd fn Samples.means_of_64(self) -> [Pixel; 4] {
  simd512.enable()
  var means: [Pixel; 4] = [0; 4]
  for group in 0..4 {
    var red_green: u32 = 0, blue: u32 = 0
    for k in 0..16 {
      sum = @quads[group][k]
      red_green += sum % 1024 + (sum >> 10) % 1024 * 65536
      blue += (sum >> 20) % 1024
    }

    means[group] = mean(red_green % 65536, red_green >> 16, blue, 6)
  }

  means
}
