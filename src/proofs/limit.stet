// Why a pixel has reached the limit, if one sample or a whole bundle says so.
part of limit

pub proof fn sample_reaches_limit(scene: Scene, right: Steps, up: Steps, column: Int, row: Int) {
  spec density = scene.density(right, up)

  require 0 <= column < density, 0 <= row < density

  claim if is_beyond(scene, right + offset_of(column, density), up + offset_of(row, density)) {
    reaches_limit(scene, right, up)
  }
}

// If its outermost sample needs as many reflections as the limit, a pixel's twin reaches it. If it
// needs more, so does the pixel.
pub proof fn outermost_sample_decides(scene: Scene, right: Steps, up: Steps, reflections: Int) {
  require 0 <= right <= max_extent, up.abs() <= max_extent

  spec sample = outermost_sample(scene, right, up)

  require scene.gap(sample.0, sample.1) > 0
  require scene.mirrors.triangle.needs(Point.at(scene.position(sample.0, sample.1)), reflections)

  claim if reflections >= scene.limit { reaches_limit(scene, -right, up) }
  claim if reflections > scene.limit { reaches_limit(scene, right, up) }

  inside_is_within_one(scene, sample.0, sample.1)
  (triangle, position) = (scene.mirrors.triangle, scene.position(sample.0, sample.1))
  last = scene.density(right, up) - 1
  row = if up < 0 { 0 } else { last }
  if reflections >= scene.limit {
    needs_fewer(triangle, Point.at(position), reflections, scene.limit)
    prove scene.step >= 100
    twin_needs_one_more(triangle, position, scene.limit)
    prove is_beyond(scene, -sample.0, sample.1)
    prove scene.density(-right, up) == last + 1
    sample_reaches_limit(scene, -right, up, 0, row)
  }

  if reflections > scene.limit {
    needs_fewer(triangle, Point.at(position), reflections, scene.limit + 1)
    sample_reaches_limit(scene, right, up, last, row)
  }
}

proof fn square_earns_mark(scene: Scene, square: Square) {
  require square.fits(scene), square.is_placed(scene), square.narrowest_gap(scene) > 0

  spec mark = Mark.of(least_reflections(square, scene), scene)

  claim mark.is_earned_by_all(scene, square)

  prove every x in square.x..square.x + square.side {
    every y in square.y..square.y + min(square.side, course_height) { mark.is_earned(scene, x, y) }
  } by {
    pixel_earns_mark(scene, square, x, y)
  }
}

proof fn pixel_earns_mark(scene: Scene, square: Square, x: Int, y: Int) {
  require square.fits(scene), square.is_placed(scene), square.narrowest_gap(scene) > 0
  require square.x <= x < square.x + square.side
  require square.y <= y < square.y + min(square.side, course_height)
  claim Mark.of(least_reflections(square, scene), scene).is_earned(scene, x, y)

  (center_right, center_up) = scene.center_of(scene.size / 2 + x, y)
  (right, up) = outermost_sample(scene, center_right, center_up)

  // The sample is in the disk, since the square's furthest corner is.
  (far_right, far_up) = (square.right.abs() + 8 * square.side, square.up.abs() + 8 * square.side)
  prove scene.gap(right, up) > 0 by {
    product_grows(right.abs(), right.abs(), far_right, far_right)
    product_grows(up.abs(), up.abs(), far_up, far_up)
  }

  bundle_of(square, scene).bounds_each_sample(
    scene.mirrors.triangle,
    scene.limit + 1,
    Point.at(scene.position(right, up)),
    up - square.up,
    right - square.right,
  )
  outermost_sample_decides(scene, center_right, center_up, least_reflections(square, scene))
}
