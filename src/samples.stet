// The sums of a tile's 16 x 16 samples.
//
// A *quad* is 2 x 2 samples, and a *group* is 4 x 4 quads, which makes a quarter of the tile. Both
// are numbered from the top left, a row at a time, and so are the samples in a quad.
import ./motif { Color, Pixel }
import ./patch { Offset }

// Each channel has 10 bits, so that four colors can be added at once.
pub inline fn spread(color: Color) -> u32 {
  u32(color.red) + (u32(color.green) << 10) + (u32(color.blue) << 20)
}

pub data Samples {
  // The sum of each quad's spread colors, by group.
  quads: [[u32; 16]; 4] = [[0; 16]; 4],
  // For each group, bit `16 * sample + quad` is set if that sample is still missing from the sum.
  missing: [u64; 4] = [u64.max_value(); 4],
}

// Adds the missing samples, and returns false if `color_at` has no color for one of them.
pub inline fn Samples.complete(edit self, color_at: fn(Offset, Offset) -> Color?) -> Bool {
  for group in 0..4 {
    var missing = @missing[group]
    while missing != 0 {
      bit = missing.trailing_zeros()
      (sample, quad) = (bit / 16, bit % 16)
      column = group % 2 * 8 + quad % 4 * 2 + sample % 2
      row = group / 2 * 8 + quad / 4 * 2 + sample / 2
      color = color_at(2 * column - 15, 15 - 2 * row) else return false
      @quads[group][quad] += spread(color)
      missing &= missing - 1
    }
  }

  true
}

// Returns the pixels of a tile with this many on a side, in rows of 8.
pub fn Samples.means(self, side: Int) -> [Pixel; 64] {
  var means: [Pixel; 64] = [0; 64]
  span = 8 / side
  count = 4 * span * span
  for y in 0..side {
    for x in 0..side {
      var red = count / 2, green = count / 2, blue = count / 2
      for row in y * span..(y + 1) * span {
        for column in x * span..(x + 1) * span {
          sum = Int(@quads[row / 4 * 2 + column / 4][row % 4 * 4 + column % 4])
          (red, green, blue) = (red + sum % 1024, green + sum / 1024 % 1024, blue + (sum >> 20))
        }
      }

      means[8 * y + x] =
        Color { red: u8(red / count), green: u8(green / count), blue: u8(blue / count) }.packed()
    }
  }

  means
}
