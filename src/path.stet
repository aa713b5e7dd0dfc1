// A series of reflections, combined into one map of the disk that takes two products to follow.
import ./fixed { Fixed }
import ./triangle {
  Complex, Limit, Mirror, Point, Triangle, largest_part_of, max_placed, max_reflected,
}
import ./turn { Turn }

// If it takes the center to n / m, it takes z to (conj(m) z + n) / (conj(n) z + m). An odd series
// conjugates z first. Its numbers grow as it leads in from nearer the rim, and it's given up once
// they're too large to reflect.
pub type Path {
  center: Point = Point.at(Complex { re: 0, im: 0 }),
  pub readonly reflections: Limit = 0,
  pub readonly turn: Turn = Turn(),  // of the triangle that it leads in from
} where center.is_within(max_reflected)

pub inline fn Path.new() -> Path { Path {} }

// A square's middle can be far outside a tiny picture's disk: up to 513 radii, if that's one pixel
// wide. A path can be followed from any position whose parts are within this.
pub const max_position: Fixed = 1000 * fixed.one

// This is at least the length of m, which is longer than n.
pub inline fn Path.growth(self) -> Fixed { @center.under.re.abs() + @center.under.im.abs() }

// Returns the path with one more reflection, or none if its numbers could get too large.
pub inline fn Path.then(self, triangle: Triangle, mirror: Mirror) -> Path? {
  claim if result is some(path) { path.reflections == @reflections + 1 }

  largest = max(@growth(), @center.over.largest_part())
  if mirror is :side and i128(largest) * triangle.stretch() > max_reflected { return none }
  proof mul_monotonic(largest_part_of(@center), largest, triangle.stretch())
  center = triangle.reflect(@center, mirror)
  if not center.is_within(max_reflected) { return none }
  Path { center, reflections: try Limit.of(@reflections + 1), turn: @turn.across(mirror) }
}

pub inline fn Path.is_odd(self) -> Bool { @reflections % 2 == 1 }

// Returns where it leads, or none if that's too large for this to be the position's path.
pub inline fn Path.follow(self, position: Complex) -> Point? {
  require position.is_within(max_position)
  claim if result is some(point) { point.is_within(max_placed) }

  z = if @is_odd() { position.conjugate() } else { position }
  Point {
    over: try placed_sum(@center.under, z, @center.over),
    under: try placed_sum(@center.over, z, @center.under),
  }
}

// Returns conj(factor) z + offset, unless a part of that is larger than `max_placed`.
inline fn placed_sum(factor: Complex, z: Complex, offset: Complex) -> Complex? {
  re = fixed.rounded_wide(i128(factor.re) * z.re + i128(factor.im) * z.im) + offset.re
  im = fixed.rounded_wide(i128(factor.re) * z.im - i128(factor.im) * z.re) + offset.im
  if not (-max_placed <= re <= max_placed and -max_placed <= im <= max_placed) { return none }
  Complex { re: Int(re), im: Int(im) }
}

// Returns what's added to both parts of the point that it leads to, if the position moves up. It's
// none if that could be more than 1.
pub inline fn Path.change_over(self, distance: Fixed) -> Point? {
  require distance >= 0
  claim if result is some(change) { change.is_within(fixed.one) }

  largest = max(@growth(), @center.over.largest_part())
  if i128(largest) * distance > i128(fixed.one) * fixed.one { return none }

  Point {
    over: @center.under.conjugate().scaled(distance),
    under: @center.over.conjugate().scaled(distance),
  }
}

// Adds the reflections that a position in the disk still needs after this path's. Returns none if
// that would make more than `limit` in all, or if the numbers could get too large.
pub fn Path.toward(self, position: Complex, triangle: Triangle, limit: Limit) -> Path? {
  require position.is_within(max_position)

  var path = self, point = try @follow(position)
  if path.reflections > limit { return none }
  loop {
    decreases limit - path.reflections

    mirror = triangle.place(point).mirror_to_cross() else return path
    if path.reflections == limit { return none }
    path = try path.then(triangle, mirror)
    point = triangle.reflect(point, mirror)
    if not point.is_within(max_placed) { return none }
  }
}
