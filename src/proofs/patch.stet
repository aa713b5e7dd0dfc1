part of patch

proof fn part_is_near(whole: Slope, x: Int, y: Int) {
  require -1 <= x <= 1, -1 <= y <= 1, whole.reach() <= max_depth
  claim whole.part(x, y).is_part_of(whole, x, y, 5)

  part = whole.part(x, y)
  prove every u in -16..17 {
    every v in -16..17 {
      (part.exact_at(2 * u, 2 * v) - whole.exact_at(16 * x + u, 16 * y + v)).abs() <= 5 * 1024
    }
  } by {
    depth_is_near(whole, part, x, y, u, v)
  }
}

proof fn depth_is_near(whole: Slope, part: Slope, x: Int, y: Int, u: Int, v: Int) {
  require -1 <= x <= 1, -1 <= y <= 1, whole.reach() <= max_depth, part == whole.part(x, y)
  require -16 <= u <= 16, -16 <= v <= 16
  claim (part.exact_at(2 * u, 2 * v) - whole.exact_at(16 * x + u, 16 * y + v)).abs() <= 5 * 1024

  middle = 4 * whole.middle
    + 2 * (whole.right * x + whole.up * y)
    + whole.curve * (x * x + y * y)
    - 4 * part.middle
  right = whole.right + whole.curve * x - 2 * part.right
  up = whole.up + whole.curve * y - 2 * part.up
  curve = whole.curve - 4 * part.curve
  prove 0 <= middle < 4 and 0 <= right < 2 and 0 <= up < 2 and 0 <= curve < 4
  prove whole.exact_at(16 * x + u, 16 * y + v) - part.exact_at(2 * u, 2 * v)
    == 256 * middle + 32 * (right * u + up * v) + curve * (u * u + v * v)
  prove 0 <= u * u + v * v <= 512
  product_is_bounded(right, u, 16)
  product_is_bounded(up, v, 16)
}
