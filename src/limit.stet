// Decides which pixels reach the reflection limit.
//
// Only the right half of the picture is painted, and each of its pixels stands for a *twin* on the
// left too. A sample on the left starts by crossing the axis, and is then exactly the one on the
// right. So the two have the same color, but the twin takes one more reflection, and may reach the
// limit when the pixel doesn't.
part proofs/limit

import ./bundle { Bundle }
import ./path { Path }
import ./scene { Scene, Steps, half_pixel, inside_is_within_one, max_extent }
import ./square { Square, course_height }
import ./triangle { Point, needs_fewer, twin_needs_one_more }

// Whether one of the samples around a pixel's center is in the disk, and needs more reflections
// than the limit.
pub spec fn reaches_limit(scene: Scene, right: Steps, up: Steps) -> Bool {
  opaque

  density = scene.density(right, up)
  any column in 0..density {
    any row in 0..density {
      is_beyond(scene, right + offset_of(column, density), up + offset_of(row, density))
    }
  }
}

// Each sample is in the middle of its share of the pixel.
pub spec fn offset_of(index: Int, density: Int) -> Int {
  require density >= 1

  (2 * index + 1) * (half_pixel / density) - half_pixel
}

// Whether a point of the grid is in the disk, and needs more reflections than the limit.
pub fn exceeds_limit(scene: Scene, right: Steps, up: Steps) -> Bool {
  claim result == is_beyond(scene, right, up)

  if scene.gap(right, up) <= 0 { return false }
  proof inside_is_within_one(scene, right, up)
  scene.mirrors.triangle.fold(scene.position(right, up), scene.limit, _ => {}) is none
}

pub spec fn is_beyond(scene: Scene, right: Int, up: Int) -> Bool {
  max(right.abs(), up.abs()) <= scene.radius
    and scene.gap(right, up) > 0
    and scene.mirrors.triangle.is_beyond(Point.at(scene.position(right, up)), scene.limit)
}

// Returns the sample that's furthest out, of a pixel that isn't on the left.
pub inline fn outermost_sample(scene: Scene, right: Steps, up: Steps) -> (Steps, Steps) {
  require 0 <= right <= max_extent, up.abs() <= max_extent

  offset = half_pixel - half_pixel / scene.density(right, up)
  (right + offset, if up < 0 { up - offset } else { up + offset })
}

// Which reached the reflection limit, of a pixel on the right and its twin on the left.
pub type Mark = neither | twin | both

// How many more reflections a twin takes.
const twin_extra = 1

// Returns the mark that a pixel earns by a sample that needs this many reflections.
inline fn Mark.of(reflections: Int, scene: Scene) -> Mark {
  if reflections > scene.limit {
    :both
  } else if reflections + twin_extra > scene.limit {
    :twin
  } else {
    :neither
  }
}

// It's enough to paint one side, of a pixel and its twin. That's the twin, since it's the first to
// reach the limit, unless it already has. Returns where a point on the right is on that side.
pub inline fn Mark.side_to_paint(self, right: Steps) -> Steps {
  if self is :neither { -right.abs() } else { right }
}

// Returns how many reflections a sample on the right can take, before that side reaches the limit.
pub inline fn Mark.most_reflections(self, scene: Scene) -> Int {
  if self is :neither { scene.limit - twin_extra } else { scene.limit }
}

// Returns the mark once that side has reached the limit too.
pub inline fn Mark.raised(self) -> Mark {
  if self is :neither { :twin } else { :both }
}

pub inline fn Mark.joined(self, other: Mark) -> Mark {
  claim every is_twin: Bool {
    result.is_limited(is_twin) == (@is_limited(is_twin) or other.is_limited(is_twin))
  }

  if self is :both or other is :neither { self } else { other }
}

pub inline fn Mark.is_limited(self, is_twin: Bool) -> Bool {
  self is :both or (is_twin and self is :twin)
}

// Whether those that it names did reach the limit.
pub spec fn Mark.is_earned(self, scene: Scene, x: Int, y: Int) -> Bool {
  require scene.is_near_right_half(x, y)

  (right, up) = (16 * (scene.size / 2 + x) + 8 - scene.radius, scene.radius - 16 * y - 8)
  (self is :neither or reaches_limit(scene, -right, up))
    and (self is not :both or reaches_limit(scene, right, up))
}

pub spec fn Mark.is_earned_by_all(self, scene: Scene, square: Square) -> Bool {
  require square.fits(scene)

  every x in square.x..square.x + square.side {
    every y in square.y..square.y + min(square.side, course_height) { @is_earned(scene, x, y) }
  }
}

// Returns a mark that all of a square's pixels are sure to have. There's none to look for if
// `found`, the path to its middle, is under the limit.
pub inline fn mark_for(square: Square, scene: Scene, found: Path?) -> Mark {
  proved require square.fits(scene)
  claim if square.is_placed(scene) { result.is_earned_by_all(scene, square) }

  if found is some(path) and path.reflections < scene.limit { return :neither }
  if square.narrowest_gap(scene) <= 0 { return :neither }
  proof if square.is_placed(scene) { square_earns_mark(scene, square) }
  Mark.of(least_reflections(square, scene), scene)
}

fn least_reflections(square: Square, scene: Scene) -> Size {
  proved require square.fits(scene), square.narrowest_gap(scene) > 0

  bundle_of(square, scene).least_reflections(scene.mirrors.triangle, scene.limit + 1)
}

inline fn bundle_of(square: Square, scene: Scene) -> Bundle {
  proved require square.fits(scene), square.narrowest_gap(scene) > 0

  proof inside_is_within_one(scene, square.right, square.up)
  Bundle(scene.position(square.right, square.up), scene.step, square.side * half_pixel - 1)
}
