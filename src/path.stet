// A series of reflections, combined into one map of the disk that takes two products to follow.
import ./fixed { Fixed }
import ./triangle { Complex, Mirror, Point, Triangle }

// If it takes the center to n / m, it takes z to (conj(m) z + n) / (conj(n) z + m). An odd series
// conjugates z first.
pub type Path {
  center: Point = Point.at(Complex { re: 0, im: 0 }),
  pub readonly reflections: Size = 0,
}

pub inline fn Path.new() -> Path { Path {} }

// A path's numbers grow as it leads in from nearer the rim. Up to this size, following it can't
// overflow.
const max_growth: Fixed = 1000 * fixed.one

// This is at least the length of m, which is longer than n.
pub inline fn Path.growth(self) -> Fixed { @center.under.re.abs() + @center.under.im.abs() }

// Returns the path with one more reflection, or none if its numbers could get too large.
pub inline fn Path.then(self, triangle: Triangle, mirror: Mirror) -> Path? {
  if mirror is :side and i128(@growth()) * triangle.stretch() > max_growth { return none }
  Path { center: triangle.reflect(@center, mirror), reflections: @reflections + 1 }
}

pub inline fn Path.is_odd(self) -> Bool { @reflections % 2 == 1 }

pub inline fn Path.follow(self, position: Complex) -> Point {
  z = if @is_odd() { position.conjugate() } else { position }
  Point {
    over: @center.under.conjugate().times(z).plus(@center.over),
    under: @center.over.conjugate().times(z).plus(@center.under),
  }
}

// Returns what's added to both parts of the point that it leads to, if the position moves up.
pub inline fn Path.change_over(self, distance: Fixed) -> Point {
  Point {
    over: @center.under.conjugate().scaled(distance),
    under: @center.over.conjugate().scaled(distance),
  }
}

// Adds the reflections that a position in the disk still needs after this path's. Returns none if
// that would make more than `limit` in all, or if the numbers could get too large.
pub fn Path.toward(self, position: Complex, triangle: Triangle, limit: Size) -> Path? {
  var path = self, point = @follow(position)
  if path.reflections > limit or not point.can_be_placed() { return none }
  while triangle.place(point).mirror_to_cross() is some(mirror) {
    if path.reflections == limit { return none }
    path = try path.then(triangle, mirror)
    point = triangle.reflect(point, mirror)
  }

  path
}
