// The small bitmap that decorates the triangle.
must not panic

pub data Color { red: u8, green: u8, blue: u8 }

// A color whose bytes are red, green and blue, from the lowest up.
pub type Pixel = u32 where it < 1 << 24

pub inline fn Color.packed(self) -> Pixel { u32(@red) + (u32(@green) << 8) + (u32(@blue) << 16) }

// A fixed-point share of the triangle has to fit in an Int when it's multiplied by this.
pub const max_side = 1024

pub type Side = Int where 1 <= it <= max_side

// `pixels` holds the rows, from the top down.
pub data Motif { width: Side, height: Side, pixels: List<Color> }
  where pixels.size == width * height

pub const max_motifs = 8

pub type MotifCount = Int where 1 <= it <= max_motifs

// The motifs that take turns, in order.
pub type Motifs = List<Motif> where 1 <= it.size <= max_motifs

// Returns the mean of each channel over all the pixels, rounded to the nearest value.
pub fn Motif.average(self) -> Color {
  Color {
    red: mean(@pixels.map(color => color.red)),
    green: mean(@pixels.map(color => color.green)),
    blue: mean(@pixels.map(color => color.blue)),
  }
}

// Returns the mean of the motifs' average colors. Each counts equally, whatever its size.
pub fn average_of(motifs: Motifs) -> Color {
  Motif { width: motifs.size, height: 1, pixels: motifs.map(motif => motif.average()) }.average()
}

fn mean(values: [u8]) -> u8 {
  require 1 <= values.size <= max_side * max_side

  // No other value is nearer to the exact mean, and a half rounds up.
  claim -values.size < 2 * (Int(result) * values.size - values.sum()) <= values.size

  var total = 0
  for value in values { total += value }

  u8((total + values.size / 2) / values.size)
}

// Returns a pixel, counting from the bottom left corner.
pub inline fn Motif.pixel(self, right: Int, up: Int) -> Color {
  require 0 <= right < @width, 0 <= up < @height

  @pixels[(@height - 1 - up) * @width + right]
}
