// Why each of a bundle's samples needs all the reflections that the bundle takes, rounding and all.
part of bundle

pub spec fn Bundle.steps_together(self, triangle: Triangle, most: Int) -> Int {
  decreases most
  claim 0 <= result <= max(most, 0)

  if most <= 0 { return 0 }
  next = @next(triangle) else return 0
  1 + next.steps_together(triangle, most - 1)
}

// One of a sample's four numbers, with the middle's, and what a step up or to the right adds.
spec data Track { actual: Int, middle: Int, up: Int, right: Int }

spec fn Track.is_within(self, up: Int, right: Int, error: Int) -> Bool {
  -error <= @actual - (@middle + up * @up + right * @right) <= error
}

spec fn re_of(z: Complex, middle: Complex, change: Complex) -> Track {
  Track { actual: z.re, middle: middle.re, up: change.re, right: -change.im }
}

spec fn im_of(z: Complex, middle: Complex, change: Complex) -> Track {
  Track { actual: z.im, middle: middle.im, up: change.im, right: change.re }
}

spec fn Bundle.tracks(self, point: Point) -> (Track, Track, Track, Track) {
  (
    re_of(point.over, @middle.over, @change.over),
    im_of(point.over, @middle.over, @change.over),
    re_of(point.under, @middle.under, @change.under),
    im_of(point.under, @middle.under, @change.under),
  )
}

// Whether a point can be the sample that's this many steps from the middle.
pub spec fn Bundle.has(self, point: Point, up: Int, right: Int) -> Bool {
  (a, b, c, d) = @tracks(point)
  -@reach <= up <= @reach
    and -@reach <= right <= @reach
    and a.is_within(up, right, @error)
    and b.is_within(up, right, @error)
    and c.is_within(up, right, @error)
    and d.is_within(up, right, @error)
}

pub proof fn Bundle.bounds_each_sample(
  self,
  triangle: Triangle,
  most: Int,
  point: Point,
  up: Int,
  right: Int,
) {
  require @has(point, up, right)
  decreases most
  claim triangle.needs(point, @steps_together(triangle, most))

  if most > 0
      and @mirror_to_cross(triangle) is some(mirror)
      and @across(triangle, mirror) is some(next) {
    crosses_alike(self, triangle, mirror, point, up, right)
    stays_in_bundle(self, next, triangle, mirror, point, up, right)
    next.bounds_each_sample(triangle, most - 1, triangle.reflect(point, mirror), up, -right)
    one_more(triangle, point, mirror, next.steps_together(triangle, most - 1))
  }
}

proof fn one_more(triangle: Triangle, point: Point, mirror: Mirror, reflections: Int) {
  require point.is_within(2 * fixed.one), triangle.place(point).mirror_to_cross() == mirror
  require reflections >= 0, triangle.needs(triangle.reflect(point, mirror), reflections)
  claim triangle.needs(point, reflections + 1)
}

spec fn are_near(a: Point, b: Point, radius: Int) -> Bool {
  -radius <= a.over.re - b.over.re <= radius
    and -radius <= a.over.im - b.over.im <= radius
    and -radius <= a.under.re - b.under.re <= radius
    and -radius <= a.under.im - b.under.im <= radius
}

proof fn crosses_alike(
  bundle: Bundle,
  triangle: Triangle,
  mirror: Mirror,
  point: Point,
  up: Int,
  right: Int,
) {
  require bundle.has(point, up, right), bundle.mirror_to_cross(triangle) == mirror
  claim point.is_within(2 * fixed.one) and triangle.place(point).mirror_to_cross() == mirror

  (a, b, c, d) = bundle.tracks(point)
  longest = max(sum_of_parts(bundle.change.over), sum_of_parts(bundle.change.under))
  track_is_near(a, up, right, bundle.reach, longest, bundle.error)
  track_is_near(b, up, right, bundle.reach, longest, bundle.error)
  track_is_near(c, up, right, bundle.reach, longest, bundle.error)
  track_is_near(d, up, right, bundle.reach, longest, bundle.error)
  places_are_near(triangle, bundle.middle, point, bundle.radius())
}

proof fn track_is_near(track: Track, up: Int, right: Int, reach: Int, longest: Int, error: Int) {
  require -reach <= up <= reach, -reach <= right <= reach, track.is_within(up, right, error)
  require track.up.abs() + track.right.abs() <= longest
  claim (track.actual - track.middle).abs() <= reach * longest + error
}

spec fn klein_of(point: Point) -> Complex {
  require point.is_within(2 * fixed.one)

  point.over.times(point.under.conjugate())
}

spec fn scale_of(point: Point) -> Int {
  require point.is_within(2 * fixed.one)

  (point.over.norm() + point.under.norm()) >> 1
}

proof fn kleins_are_near(middle: Point, point: Point, radius: Int) {
  require middle.is_within(max_middle), 0 <= radius <= max_radius, are_near(point, middle, radius)
  claim (klein_of(point).re - klein_of(middle).re).abs() < margin_around(middle, radius)
  claim (klein_of(point).im - klein_of(middle).im).abs() < margin_around(middle, radius)

  Point { over, under } = middle
  products_are_near(over.re, under.re, point.over.re, point.under.re, radius)
  products_are_near(over.im, under.im, point.over.im, point.under.im, radius)
  products_are_near(over.re, under.im, point.over.re, point.under.im, radius)
  products_are_near(over.im, under.re, point.over.im, point.under.re, radius)
}

proof fn scales_are_near(middle: Point, point: Point, radius: Int) {
  require middle.is_within(max_middle), 0 <= radius <= max_radius, are_near(point, middle, radius)
  claim (scale_of(point) - scale_of(middle)).abs() < margin_around(middle, radius)

  Point { over, under } = middle
  products_are_near(over.re, over.re, point.over.re, point.over.re, radius)
  products_are_near(over.im, over.im, point.over.im, point.over.im, radius)
  products_are_near(under.re, under.re, point.under.re, point.under.re, radius)
  products_are_near(under.im, under.im, point.under.im, point.under.im, radius)
}

proof fn shares_are_near(a: Int, b: Int, share: UpToOne, margin: Int) {
  require a.abs() <= 100 * fixed.one, b.abs() <= 100 * fixed.one, (a - b).abs() < margin
  claim (mul(a, share) - mul(b, share)).abs() <= margin
}

proof fn places_are_near(triangle: Triangle, middle: Point, point: Point, radius: Int) {
  require middle.is_within(max_middle), 0 <= radius <= max_radius, are_near(point, middle, radius)
  claim triangle.place(middle).is_near(triangle.place(point), margin_around(middle, radius))

  margin = margin_around(middle, radius)
  kleins_are_near(middle, point, radius)
  scales_are_near(middle, point, radius)
  shares_are_near(klein_of(middle).im, klein_of(point).im, triangle.cos, margin)
  shares_are_near(klein_of(middle).re, klein_of(point).re, triangle.sin, margin)
  shares_are_near(scale_of(middle), scale_of(point), triangle.tanh, margin)
}

// `sum` is the rounding of `f * x + g * y`, with its steps to the right turned round.
proof fn sum_is_tracked(
  sum: Track,
  f: Int,
  x: Track,
  g: Int,
  y: Track,
  up: Int,
  right: Int,
  reach: Int,
  error: Int,
  grown: Int,
) {
  require -reach <= up <= reach, -reach <= right <= reach
  require x.is_within(up, right, error), y.is_within(up, right, error)
  require fixed.is_rounded(sum.actual, f * x.actual + g * y.actual)
  require fixed.is_rounded(sum.middle, f * x.middle + g * y.middle)
  require fixed.is_rounded(sum.up, f * x.up + g * y.up)
  require fixed.is_rounded(-sum.right, f * x.right + g * y.right)
  require fixed.is_rounded(grown, error * (f.abs() + g.abs()))
  claim sum.is_within(up, -right, grown + reach + 1)

  x_off = x.actual - (x.middle + up * x.up + right * x.right)
  y_off = y.actual - (y.middle + up * y.up + right * y.right)
  up_off = sum.up * fixed.one - (f * x.up + g * y.up)
  right_off = -sum.right * fixed.one - (f * x.right + g * y.right)
  prove (sum.middle + up * sum.up - right * sum.right) * fixed.one
    == sum.middle * fixed.one
      - (f * x.middle + g * y.middle)
      + (f * x.actual + g * y.actual)
      - f * x_off
      - g * y_off
      + up * up_off
      + right * right_off
  product_is_bounded(f, x_off, error)
  product_is_bounded(g, y_off, error)
  product_is_bounded(up, up_off, fixed.one / 2)
}

proof fn stays_in_bundle(
  bundle: Bundle,
  next: Bundle,
  triangle: Triangle,
  mirror: Mirror,
  point: Point,
  up: Int,
  right: Int,
) {
  require bundle.has(point, up, right), point.is_within(2 * fixed.one)
  require bundle.across(triangle, mirror) == next
  claim next.has(triangle.reflect(point, mirror), up, -right)

  (a, b, c, d) = bundle.tracks(point)
  (p, q, r, s) = next.tracks(triangle.reflect(point, mirror))
  (reach, error) = (bundle.reach, bundle.error)
  grown = mul(error, growth_of_errors(triangle, mirror))
  (cos, sin, cosh, sinh) = (triangle.cos, triangle.sin, triangle.cosh, triangle.sinh)
  if mirror is :spoke {
    sum_is_tracked(p, cos, a, sin, b, up, right, reach, error, grown)
    sum_is_tracked(q, sin, a, -cos, b, up, right, reach, error, grown)
    sum_is_tracked(r, cos, c, -sin, d, up, right, reach, error, grown)
    sum_is_tracked(s, -sin, c, -cos, d, up, right, reach, error, grown)
  }

  if mirror is :side {
    sum_is_tracked(p, cosh, b, -sinh, d, up, right, reach, error, grown)
    sum_is_tracked(q, cosh, a, -sinh, c, up, right, reach, error, grown)
    sum_is_tracked(r, sinh, b, -cosh, d, up, right, reach, error, grown)
    sum_is_tracked(s, sinh, a, -cosh, c, up, right, reach, error, grown)
  }
}
