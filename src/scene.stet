// Works out the color of each pixel.
import ./fixed { Fixed }
import ./flats { Flats }
import ./lanes { Lanes }
import ./mirrors { Mirrors }
import ./motif { Color, Motif }
import ./shortcut { Shortcut }
import ./tiling { Tiling }
import ./triangle { Complex }

// In a larger picture, a sample could be too close to the rim for the fixed-point arithmetic.
pub const max_size = 100_000

pub type PictureSize = Int where 1 <= it <= max_size

// Samples are placed on a grid with this many steps to a pixel. Its origin is the disk's center.
const steps_per_pixel = 16
pub const half_pixel = steps_per_pixel / 2

// A pixel has 2 x 2 samples, or 4 x 4 where a triangle covers fewer than `small_area` pixels, or
// 8 x 8 where it covers fewer than `tiny_area`.
const small_area = 1024
const tiny_area = 64

pub const background = Color { red: 255, green: 255, blue: 255 }

// All that decides what a picture looks like. The picture is a square, which the disk just fits in.
pub type Scene {
  pub readonly size: PictureSize,
  pub readonly mirrors: Mirrors,
  pub readonly lanes: Lanes,
  pub readonly flats: Flats?,
  pub readonly motif: Motif,
  pub readonly average: Color,
  pub readonly limit: Size,
  pub readonly radius: Int,  // of the disk, in steps
  pub readonly step: Fixed,  // as a share of the radius
  // Triangles are small, or tiny, where `gap` is less than these.
  small_gap: Int,
  tiny_gap: Int,
}

pub fn Scene.new(tiling: Tiling, take motif: Motif, size: PictureSize, limit: Size) -> Scene {
  radius = size * half_pixel
  average = motif.average()
  mirrors = Mirrors(tiling)

  // The step is rounded down, so that no sample is pushed over the rim.
  Scene {
    size,
    mirrors,
    lanes: Lanes(mirrors, motif),
    flats: Flats(mirrors, motif),
    motif,
    average,
    limit,
    radius,
    step: fixed.one / radius,
    small_gap: gap_where_triangles_cover(small_area, tiling, radius),
    tiny_gap: gap_where_triangles_cover(tiny_area, tiling, radius),
  }
}

// Measures how far a point of the grid is inside the rim. It's 0 or less if the point isn't inside.
pub inline fn Scene.gap(self, right: Int, up: Int) -> Int {
  @radius * @radius - right * right - up * up
}

// A triangle's hyperbolic area is what its angles lack of pi, and a hyperbolic length of 1 is drawn
// `gap / (2 * radius)` steps long. It's enough here to take pi as 22 / 7.
fn gap_where_triangles_cover(pixels: Int, tiling: Tiling, radius: Int) -> Int {
  product = tiling.sides * tiling.meeting
  area_over = 22 * (product - 2 * tiling.sides - 2 * tiling.meeting)
  area_under = 7 * 2 * product
  2 * radius * (pixels * steps_per_pixel * steps_per_pixel * area_under / area_over).isqrt()
}

// Returns how many samples to take, in each direction, of the pixel with this center.
pub fn Scene.density(self, right: Int, up: Int) -> Int { @density_at_gap(@gap(right, up)) }

pub inline fn Scene.density_at_gap(self, gap: Int) -> Int {
  if gap < @tiny_gap { 8 } else if gap < @small_gap { 4 } else { 2 }
}

// Returns the point of the grid that's at a pixel's center.
pub inline fn Scene.center_of(self, x: Int, y: Int) -> (Int, Int) {
  (x * steps_per_pixel + half_pixel - @radius, @radius - y * steps_per_pixel - half_pixel)
}

// Returns the mean of the samples around a pixel's center, or none if any reaches the limit.
pub fn Scene.pixel(self, right: Int, up: Int, edit shortcut: Shortcut) -> Color? {
  is_all_outside = @gap(max(right.abs() - half_pixel, 0), max(up.abs() - half_pixel, 0)) <= 0
  if is_all_outside { return background }

  density = @density(right, up)
  spacing = steps_per_pixel / density
  first = spacing / 2 - half_pixel
  var red = 0, green = 0, blue = 0
  for column in 0..density {
    for index in 0..density {
      // The columns run up and down in turn, so that each sample is next to the one before.
      row = if column % 2 == 0 { index } else { density - 1 - index }
      color =
        try @sample(right + first + column * spacing, up + first + row * spacing, edit shortcut)
      red += color.red
      green += color.green
      blue += color.blue
    }
  }

  count = density * density
  Color {
    red: u8((red + count / 2) / count),
    green: u8((green + count / 2) / count),
    blue: u8((blue + count / 2) / count),
  }
}

// Returns the color at a point of the grid, or none if it reaches the reflection limit.
pub inline fn Scene.sample(self, right: Int, up: Int, edit shortcut: Shortcut) -> Color? {
  if @gap(right, up) <= 0 { return background }
  shortcut.color_at(@position(right, up), @mirrors.triangle, @motif, @limit)
}

pub inline fn Scene.position(self, right: Int, up: Int) -> Complex {
  Complex { re: up * @step, im: right * @step }
}
