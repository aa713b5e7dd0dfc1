// Chooses how many samples to take of a pixel, which is more where the triangles are small.
import ./scene { Steps, steps_per_pixel }
import ./tiling { Tiling }

// A pixel has 2 x 2 samples, or 4 x 4 where a triangle covers fewer than `small_area` pixels, or
// 8 x 8 where it covers fewer than `tiny_area`.
const small_area = 1024
const tiny_area = 64

// How many samples a pixel has in each direction.
type Density = Int where it is 2 | 4 | 8

pub type DensityRule {
  // No pixel has less than this.
  least: Density,
  // Triangles are small, or tiny, where `Scene.gap` is less than these.
  small_gap: Int,
  tiny_gap: Int,
}

pub fn DensityRule.new(tiling: Tiling, radius: Steps) -> DensityRule {
  DensityRule {
    least: least_density(tiling, radius),
    small_gap: gap_where_triangles_cover(small_area, tiling, radius),
    tiny_gap: gap_where_triangles_cover(tiny_area, tiling, radius),
  }
}

pub inline fn DensityRule.at_gap(self, gap: Int) -> Int {
  if gap < @tiny_gap { 8 } else if gap < @small_gap { max(@least, 4) } else { @least }
}

// The central polygon's triangles are the largest, and they share less than the whole disk. If even
// that share is small or tiny, every triangle is. It's enough here to take pi as 22 / 7.
fn least_density(tiling: Tiling, radius: Steps) -> Density {
  share = 22 * radius * radius / (7 * 2 * tiling.sides * steps_per_pixel * steps_per_pixel)
  if share < tiny_area { 8 } else if share < small_area { 4 } else { 2 }
}

// Returns the gap below which a triangle counts as covering fewer than this many pixels.
fn gap_where_triangles_cover(pixels: Int, tiling: Tiling, radius: Steps) -> Int {
  require 0 <= pixels <= small_area

  // A triangle's hyperbolic area is what its angles lack of pi, and a hyperbolic length of 1 is
  // drawn `gap / (2 * radius)` steps long. This takes all of it to be at that one scale.
  area = pixels * steps_per_pixel * steps_per_pixel
  product = tiling.sides * tiling.meeting
  area_over = 22 * (product - 2 * tiling.sides - 2 * tiling.meeting)
  area_under = 7 * 2 * product
  2 * radius * (area * area_under / area_over).isqrt()
}

// Whether the disk of a picture of this size has fewer than `pixels` for each of the central
// polygon's triangles. Pi is taken as 22 / 7.
pub spec fn central_triangles_cover_under(pixels: Int, size: Int, sides: Int) -> Bool {
  22 * size * size < 7 * 4 * pixels * 2 * sides
}
