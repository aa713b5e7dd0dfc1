// All that decides what a picture looks like, and the grid that its samples are placed on.
import ./density { DensityRule, central_triangles_cover_under }
import ./fixed { Fixed }
import ./flats { Flats }
import ./lanes { Lanes }
import ./mirrors { Mirrors }
import ./motif { Color, Motifs, average_of }
import ./path { max_position }
import ./tiling { Tiling }
import ./triangle { Complex, Limit, max_limit }

// In a larger picture, a sample could be too close to the rim for the fixed-point arithmetic.
pub const max_size = 100_000

pub type PictureSize = Int where 1 <= it <= max_size

// Samples are placed on a grid with this many steps to a pixel. Its origin is the disk's center.
pub const steps_per_pixel = 16
pub const half_pixel = steps_per_pixel / 2

pub const background = Color { red: 255, green: 255, blue: 255 }

// The picture is a square, which the disk just fits in.
pub type Scene {
  pub readonly tiling: Tiling,
  pub readonly size: PictureSize,
  pub readonly mirrors: Mirrors,
  pub readonly lanes: Lanes,
  pub readonly flats: List<Flats?>,  // for each motif
  pub readonly motifs: Frozen<Motifs>,
  pub readonly average: Color,
  pub readonly limit: Limit,
  pub readonly radius: Int,  // of the disk, in steps
  pub readonly step: Fixed,  // as a share of the radius
  pub readonly density_rule: DensityRule,
} where radius == size * half_pixel, 0 <= step <= fixed.one / half_pixel
  // Otherwise a polygon's motif would depend on the path that led to it.
  claim @tiling.misfit(@motifs.size) is none
  // The rest follows from the tiling, the size, the motifs and the limit.
  claim @mirrors == Mirrors(@tiling)
    and @average == average_of(@motifs)
    and @step == fixed.one / @radius
  claim identical(@lanes, Lanes(@mirrors, @motifs))
    and identical(@flats, flats_of(@mirrors, @motifs))
  claim @density_rule == DensityRule(@tiling, @radius)
  claim @step * @radius <= fixed.one
  claim @lanes.has_room_for(@motifs)
  claim @flats.size == @motifs.size and every i in 0..@motifs.size {
    if @flats[i] is some(flats) {
      flats.width == @motifs[i].width and flats.height == @motifs[i].height
    }
  }

// Squares stick out of the picture, but by less than this many pixels.
const overhang = 256

// A distance from the disk's center on the grid.
pub type Steps = Int where -(1 << 20) <= it <= 1 << 20

// No square reaches further from the disk's center than this many steps. It's more than the largest
// radius and the overhang, and leaves room in `Steps` to add a sample's offset.
pub const max_extent = 1_000_000

pub fn Scene.new(tiling: Tiling, take motifs: Motifs, size: PictureSize, limit: Size) -> Scene {
  require tiling.misfit(motifs.size) is none
  claim result.tiling == tiling and result.motifs.value == motifs and result.size == size
  claim result.limit == min(limit, 1_000_000_000_000)

  radius = size * half_pixel
  average = average_of(motifs)
  mirrors = Mirrors(tiling)

  // The step is rounded down, so that no sample is pushed over the rim.
  Scene {
    tiling,
    size,
    mirrors,
    lanes: Lanes(mirrors, motifs),
    flats: flats_of(mirrors, motifs),
    motifs: Frozen.of(motifs),
    average,
    limit: min(limit, max_limit),
    radius,
    step: fixed.one / radius,
    density_rule: DensityRule(tiling, radius),
  }
}

fn flats_of(mirrors: Mirrors, motifs: Motifs) -> List<Flats?> {
  motifs.map(motif => Flats(mirrors, motif))
}

// This takes no time for two copies of one scene, since they share their motifs.
pub fn Scene.is_same_as(self, other: Scene) -> Bool {
  claim if result { identical(self, other) }

  @tiling == other.tiling
    and @size == other.size
    and @limit == other.limit
    and @motifs == other.motifs
}

// Measures how far a point of the grid is inside the rim. It's 0 or less if the point isn't inside.
pub inline fn Scene.gap(self, right: Steps, up: Steps) -> Int {
  @radius * @radius - right * right - up * up
}

// Returns how many samples to take, in each direction, of the pixel with this center.
pub fn Scene.density(self, right: Steps, up: Steps) -> Int {
  claim if central_triangles_cover_under(1024, @size, @tiling.sides) { result >= 4 }
  claim if central_triangles_cover_under(64, @size, @tiling.sides) { result == 8 }

  @density_rule.at_gap(@gap(right, up))
}

// Returns the point of the grid that's at a pixel's center.
pub inline fn Scene.center_of(self, x: Int, y: Int) -> (Steps, Steps) {
  require 0 <= x <= @size + overhang, 0 <= y <= @size + overhang

  (x * steps_per_pixel + half_pixel - @radius, @radius - y * steps_per_pixel - half_pixel)
}

pub inline fn Scene.position(self, right: Steps, up: Steps) -> Complex {
  proved require @is_near(right, up)
  claim result.is_within(max_position) and result.re == up * @step and result.im == right * @step

  Complex { re: up * @step, im: right * @step }
}

// Whether a pixel is in the right half of the picture, or in the overhang beyond that. `x` counts
// from the picture's middle.
pub inline fn Scene.is_near_right_half(self, x: Int, y: Int) -> Bool {
  0 <= x <= @size + overhang - @size / 2 and 0 <= y <= @size + overhang
}

// Whether a point of the grid is in the picture, or in the overhang around it.
pub fn Scene.is_near(self, right: Steps, up: Steps) -> Bool {
  max(right.abs(), up.abs()) <= @radius + overhang * steps_per_pixel
}

pub proof fn inside_is_within_one(scene: Scene, right: Steps, up: Steps) {
  require scene.gap(right, up) > 0
  claim max(right.abs(), up.abs()) <= scene.radius
  claim (right * scene.step).abs() <= fixed.one and (up * scene.step).abs() <= fixed.one
}
