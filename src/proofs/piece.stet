// Why each pixel of a piece has reached the limit, if its mark says so.
part of piece

pub spec fn Piece.has_earned_mark(self, scene: Scene) -> Bool {
  require @square.fits(scene)

  @square.is_placed(scene) and @mark.is_earned_by_all(scene, @square)
}

pub spec fn Mark.is_earned_by_all(self, scene: Scene, square: Square) -> Bool {
  require square.fits(scene)

  every x in square.x..square.x + square.side {
    every y in square.y..square.y + min(square.side, course_height) { @is_earned(scene, x, y) }
  }
}

proof fn square_earns_mark(scene: Scene, square: Square) {
  require square.fits(scene), square.is_placed(scene), square.narrowest_gap(scene) > 0

  spec mark = Mark.of(least_reflections(square, scene), scene)

  claim mark.is_earned_by_all(scene, square)

  prove every x in square.x..square.x + square.side {
    every y in square.y..square.y + min(square.side, course_height) { mark.is_earned(scene, x, y) }
  } by {
    pixel_earns_mark(scene, square, x, y)
  }
}

proof fn pixel_earns_mark(scene: Scene, square: Square, x: Int, y: Int) {
  require square.fits(scene), square.is_placed(scene), square.narrowest_gap(scene) > 0
  require square.x <= x < square.x + square.side
  require square.y <= y < square.y + min(square.side, course_height)
  claim Mark.of(least_reflections(square, scene), scene).is_earned(scene, x, y)

  (center_right, center_up) = scene.center_of(scene.size / 2 + x, y)
  (right, up) = scene.outermost_sample(center_right, center_up)

  // The sample is in the disk, since the square's furthest corner is.
  (far_right, far_up) = (square.right.abs() + 8 * square.side, square.up.abs() + 8 * square.side)
  prove scene.gap(right, up) > 0 by {
    product_grows(right.abs(), right.abs(), far_right, far_right)
    product_grows(up.abs(), up.abs(), far_up, far_up)
  }

  bundle_of(square, scene).bounds_each_sample(
    scene.mirrors.triangle,
    scene.limit + 1,
    Point.at(scene.position(right, up)),
    up - square.up,
    right - square.right,
  )
  outermost_sample_decides(scene, center_right, center_up, least_reflections(square, scene))
}
