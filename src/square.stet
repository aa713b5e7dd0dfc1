// A square of pixels in the right half of the picture. Squares are laid in *courses*, which are the
// same rows whatever the strip height is. One that's higher than its course has the same middle
// row, and sticks out above and below.
import ./fixed { Fixed }
import ./patch { Offset }
import ./path { max_position }
import ./proofs/arithmetic { squares_are_near }
import ./samples
import ./scene { Scene, Steps, half_pixel, max_extent, max_size }
import ./triangle { Complex }

pub const course_height = 16
pub const largest_side = 128

// A square is sampled on a grid with this many points each way, so smaller squares are denser.
pub const samples_across = 16

pub type SquareSide = Int where it is 2 | 4 | 8 | 16 | 32 | 64 | 128

// No square's columns or rows go on further than this, which is well past the largest picture's.
const max_end = 2 * max_size

pub data Square {
  side: SquareSide,
  // Its first pixel in the course. Columns count from the picture's middle, and rows from its top.
  x: Size,
  y: Size,
  // Its middle, on the scene's grid.
  right: Steps,
  up: Steps,
}
  where max(right.abs(), up.abs()) + side * half_pixel <= max_extent,
    x + side <= max_end,
    y + side <= max_end

// Whether it's in the picture, or sticks out of it no further than squares do.
pub fn Square.fits(self, scene: Scene) -> Bool {
  scene.is_near(@right.abs() + @side * half_pixel, @up.abs() + @side * half_pixel)
    and scene.is_near_right_half(@x + @side, @y + @side)
}

// Whether its middle is where its first pixel puts it.
pub spec fn Square.is_placed(self, scene: Scene) -> Bool {
  @right == 16 * (scene.size / 2 + @x) + 8 * @side - scene.radius
    and @up == scene.radius - 16 * @y - 8 * min(@side, course_height)
}

// Returns the largest square that starts at column `x` of the course whose first row is `top`.
pub inline fn Square.new(scene: Scene, x: Int, top: Int) -> Square {
  require 0 <= x < scene.size / 2 + course_height + 1, 0 <= top < scene.size
  claim result.fits(scene) and result.side == largest_side and result.x == x and result.y == top
  claim result.is_placed(scene)

  (right, up) = scene.center_of(scene.size / 2 + x, top)
  Square {
    side: largest_side,
    x,
    y: top,
    right: right + (largest_side - 1) * half_pixel,
    up: up - (course_height - 1) * half_pixel,
  }
}

// Returns a square of half the size. `rightward` is 1 or -1, and so is `upward` unless this square
// sticks out of its course, when it's 0.
pub inline fn Square.part(self, rightward: Int, upward: Int) -> Square {
  require @side >= 4, -1 <= rightward <= 1, -1 <= upward <= 1

  side = @side / 2
  Square {
    side,
    x: if rightward > 0 { @x + side } else { @x },
    y: if upward >= 0 { @y } else { @y + side },
    right: @right + rightward * side * half_pixel,
    up: @up + upward * side * half_pixel,
  }
}

// Whether those are the directions of one of its parts.
pub spec fn Square.has_part(self, rightward: Int, upward: Int) -> Bool {
  rightward != 0 and (upward == 0) == (@side > course_height)
}

pub inline fn Square.density(self) -> Int { samples_across >> @side.trailing_zeros() }

// In steps of the grid.
inline fn Square.half_side(self) -> Int { @side * half_pixel }

pub inline fn Square.half_side_in_disk(self, scene: Scene) -> Fixed { @half_side() * scene.step }

// These return the scene's gap at the square's points that are nearest to the disk's center and
// furthest from it, leaving out a border of `inset` steps.
pub inline fn Square.widest_gap(self, scene: Scene, inset: Int = 0) -> Int {
  require 0 <= inset <= half_pixel

  reach = @half_side() - inset
  scene.gap(max(@right.abs() - reach, 0), max(@up.abs() - reach, 0))
}

pub inline fn Square.narrowest_gap(self, scene: Scene, inset: Int = 0) -> Int {
  require 0 <= inset <= half_pixel

  reach = @half_side() - inset
  scene.gap(@right.abs() + reach, @up.abs() + reach)
}

// Returns the sparsest and the densest sampling that any of its pixels may have.
pub inline fn Square.densities(self, scene: Scene) -> (Int, Int) {
  (
    scene.density_rule.at_gap(@widest_gap(scene, half_pixel)),
    scene.density_rule.at_gap(@narrowest_gap(scene, half_pixel)),
  )
}

// Whether its pixels may differ in their density.
pub inline fn Square.is_mixed(self, scene: Scene) -> Bool {
  (sparsest, densest) = @densities(scene)
  sparsest != densest
}

// Whether one of its pixels has samples that are just as dense as its own.
pub inline fn Square.owns(self, scene: Scene, x: Int, y: Int) -> Bool {
  require scene.is_near_right_half(x, y)

  (right, up) = scene.center_of(scene.size / 2 + x, y)
  scene.density(right, up) == @density()
}

// Returns the position whose path the square's samples try first. At the rim that's the one nearest
// to the disk's center, since coming back in from further out would magnify a path's rounding.
pub inline fn Square.anchor(self, scene: Scene) -> Complex {
  proved require @fits(scene)
  claim result.is_within(max_position)

  if @narrowest_gap(scene) > 0 { return scene.position(@right, @up) }
  half = @half_side()
  scene.position(@right - @right.clamp(-half, half), @up - @up.clamp(-half, half))
}

// Returns a sample's point on the scene's grid.
pub inline fn Square.sample_at(self, x: Offset, y: Offset) -> (Steps, Steps) {
  (@right + x * (@side / 2), @up + y * (@side / 2))
}

// Returns the samples that aren't in the disk. The rim has to cross the square.
pub fn Square.samples_outside(self, scene: Scene) -> samples.Mask {
  proved require @side <= 8, @narrowest_gap(scene) <= 0 < @widest_gap(scene)

  var by_column = [i32(0); 16], by_row = [i32(0); 16]
  at_middle = scene.gap(@right, @up)
  proof rim_is_near(self, scene)
  for i in 0..16 {
    (right, up) = @sample_at(2 * i - 15, 15 - 2 * i)
    proof squares_are_near(@right, right)
    by_column[i] = i32(1 - scene.gap(right, @up))
    by_row[i] = i32(at_middle - scene.gap(@right, up))
  }

  samples.mask_of_positive(by_column, by_row)
}

proof fn rim_is_near(square: Square, scene: Scene) {
  require square.side <= 8, square.narrowest_gap(scene) <= 0 < square.widest_gap(scene)
  claim scene.gap(square.right, square.up).abs() <= 1 << 28

  (right, up, half) = (square.right.abs(), square.up.abs(), square.side * half_pixel)
  squares_are_near(right, max(right - half, 0))
  squares_are_near(up, max(up - half, 0))
}
