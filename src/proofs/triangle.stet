// Why a point stays small while it's reflected toward the triangle. But for rounding, the lines
// keep its `bulk` as it was, and the side lowers that of any point that's behind it.
part of triangle

const unit = fixed.one

spec fn Point.bulk(self) -> Int {
  @over.re * @over.re + @over.im * @over.im + @under.re * @under.re + @under.im * @under.im
}

// The most that one reflection's rounding adds to it.
spec fn creep() -> Int { 2700 * unit }

// A position starts with at most 3, and this leaves room for the creep of `max_limit` reflections.
spec fn Point.is_small(self) -> Bool { 4 * @bulk() <= 15 * unit * unit }

proof fn small_parts(point: Point) {
  require point.is_small()
  claim point.is_within(2 * unit) and point.bulk() >= 0
}

proof fn rounded_square(near: Int, exact: Int) {
  require fixed.is_rounded(near, exact), exact * exact <= 4 * unit * unit * unit * unit
  claim near * near * unit * unit <= exact * exact + 3 * unit * unit * unit

  error = near * unit - exact
  prove near * near * unit * unit == exact * exact + 2 * (exact * error) + error * error
  product_is_at_most(exact, 2 * unit * unit, error, unit / 2)
}

// `point` is the rounding of the four exact parts.
proof fn rounded_bulk(point: Point, a: Int, b: Int, c: Int, d: Int, bulk: Int) {
  require fixed.is_rounded(point.over.re, a), fixed.is_rounded(point.over.im, b)
  require fixed.is_rounded(point.under.re, c), fixed.is_rounded(point.under.im, d)
  require a * a + b * b + c * c + d * d <= (unit * unit + 641 * unit) * bulk
  require 0 <= 4 * bulk <= 15 * unit * unit
  claim point.bulk() <= bulk + creep()

  rounded_square(point.over.re, a)
  rounded_square(point.over.im, b)
  rounded_square(point.under.re, c)
  rounded_square(point.under.im, d)
}

proof fn spoke_keeps_bulk(triangle: Triangle, point: Point) {
  require point.is_small(), point.is_within(2 * unit)
  claim triangle.reflect(point, :spoke).bulk() <= point.bulk() + creep()

  Point { over, under } = point
  (cos, sin) = (triangle.cos, triangle.sin)
  (a, b) = (over.re * cos + over.im * sin, over.re * sin - over.im * cos)
  (c, d) = (under.re * cos - under.im * sin, -under.re * sin - under.im * cos)
  rounded_bulk(triangle.reflect(point, :spoke), a, b, c, d, point.bulk())
}

spec fn Point.height(self) -> Int { @over.re * @under.re + @over.im * @under.im }

// The tolerance is more than the rounding, so a point that looks behind the side really is.
proof fn is_behind_side(triangle: Triangle, point: Point) {
  require point.is_small(), point.is_within(2 * unit)
  require triangle.place(point).outward.part > triangle.place(point).outward.whole + tolerance
  claim triangle.sinh * point.bulk() <= 2 * triangle.cosh * point.height()

  small_parts(point)
  scale = (point.over.norm() + point.under.norm()) >> 1
  (bulk, tanh) = (point.bulk(), triangle.tanh)
  prove fixed.is_rounded(triangle.place(point).outward.part, point.height())
  prove fixed.is_rounded(triangle.place(point).outward.whole, scale * tanh)
  prove bulk <= 2 * unit * scale + 2 * unit
  mul_monotonic(bulk, 2 * unit * scale + 2 * unit, tanh)
  prove tanh * bulk + bulk <= 2 * unit * point.height()
  mul_monotonic(tanh * bulk + bulk, 2 * unit * point.height(), triangle.cosh)
  mul_monotonic(triangle.sinh * unit, (tanh + 1) * triangle.cosh, bulk)
}

proof fn side_lowers_bulk(triangle: Triangle, point: Point) {
  require point.is_small(), point.is_within(2 * unit)
  require triangle.sinh * point.bulk() <= 2 * triangle.cosh * point.height()
  claim triangle.reflect(point, :side).bulk() <= point.bulk() + creep()

  Point { over, under } = point
  (cosh, sinh) = (triangle.cosh, triangle.sinh)
  (a, b) = (cosh * over.im - sinh * under.im, cosh * over.re - sinh * under.re)
  (c, d) = (sinh * over.im - cosh * under.im, sinh * over.re - cosh * under.re)
  behind = 2 * cosh * point.height() - sinh * point.bulk()
  prove a * a + b * b + c * c + d * d
    == (cosh * cosh - sinh * sinh) * point.bulk() - 2 * (sinh * behind)
  mul_monotonic(cosh * cosh - sinh * sinh, unit * unit + 641 * unit, point.bulk())
  rounded_bulk(triangle.reflect(point, :side), a, b, c, d, point.bulk())
}

proof fn crossing_keeps_bulk(triangle: Triangle, point: Point, mirror: Mirror) {
  require point.is_small(), point.is_within(2 * unit)
  require triangle.place(point).mirror_to_cross() == mirror
  claim triangle.reflect(point, mirror).bulk() <= point.bulk() + creep()

  if mirror is :spoke { spoke_keeps_bulk(triangle, point) }
  if mirror is :side {
    is_behind_side(triangle, point)
    side_lowers_bulk(triangle, point)
  }
}

proof fn small_place(triangle: Triangle, point: Point) {
  require point.is_small(), point.is_within(2 * unit)
  claim triangle.place(point).can_be_divided()

  Point { over, under } = point
  square_is_positive(over.re - under.re)
  height = triangle.place(point).outward.part
  scale = (over.norm() + under.norm()) >> 1
  prove height <= unit / 16 * 31 and scale <= unit / 16 * 31
}

proof fn side_fits(triangle: Triangle, a: Int, b: Int, largest: Int) {
  require -largest <= a <= largest, -largest <= b <= largest
  require largest * triangle.stretch() <= 2 * max_reflected
  claim (triangle.cosh * a - triangle.sinh * b).abs() <= 2 * max_reflected * unit
  claim (triangle.sinh * a - triangle.cosh * b).abs() <= 2 * max_reflected * unit

  product_is_bounded(triangle.cosh, a, largest)
  mul_monotonic(triangle.cosh + triangle.sinh, triangle.stretch() * unit, largest)
}

proof fn rounded_angle(angle: Angle, sin: Int, cos: Int) {
  require 0 <= 512 * sin <= angle.sin + 256, 0 <= 512 * cos <= angle.cos + 256
  claim cos * cos + sin * sin <= unit * unit + 4 * unit
}

pub proof fn needs_fewer(triangle: Triangle, point: Point, reflections: Int, fewer: Int) {
  require triangle.needs(point, reflections), fewer <= reflections
  decreases reflections
  claim triangle.needs(point, fewer)

  if fewer > 1 and triangle.place(point).mirror_to_cross() is some(mirror) {
    needs_fewer(triangle, triangle.reflect(point, mirror), reflections - 1, fewer - 1)
  }
}

// A position that's clear of the axis on the left crosses that first, and is then its twin exactly.
pub proof fn twin_needs_one_more(triangle: Triangle, position: Complex, reflections: Int) {
  require position.is_within(unit), position.im >= 100
  require reflections >= 0, triangle.needs(Point.at(position), reflections)
  claim triangle.needs(Point.at(position.conjugate()), reflections + 1)
}
