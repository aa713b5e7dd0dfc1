// The triangle that a tiling is made of, and how to reflect a point of the disk back into it.
//
// One polygon is centered in the disk, with the middle of a side straight above its center. The
// triangle joins that center, that middle, and the polygon's next corner to the right:
//
//     middle +--..__
//            | side  + corner
//       axis |     /
//            |   / spoke
//            | /
//     center +
import ./fixed { Angle, Fixed, mul, mul_add, mul_sub }
import ./motif { Color, Motif }
import ./tiling { Tiling }

// The real axis points up the picture, and the imaginary axis points to the right.
pub data Complex { re: Fixed, im: Fixed }

// The point `over / under` of the unit disk. Keeping it as a fraction lets a circle reflect it with
// no division. Both parts shrink as it's reflected toward the center, so they stay within 1.
pub data Point { over: Complex, under: Complex }

pub fn Point.at(position: Complex) -> Point {
  Point { over: position, under: Complex { re: fixed.one, im: 0 } }
}

pub inline fn Point.largest_part(self) -> Fixed { max(@over.largest_part(), @under.largest_part()) }

// Returns the same point, with both parts doubled this many times.
pub inline fn Point.doubled(self, times: Int) -> Point {
  Point {
    over: Complex { re: @over.re << times, im: @over.im << times },
    under: Complex { re: @under.re << times, im: @under.im << times },
  }
}

// The right path never leaves `under` longer than 1, and a wrong one could overflow `place`.
pub inline fn Point.can_be_placed(self) -> Bool { @under.largest_part() <= 2 * fixed.one }

// The axis and the spoke are lines, and the side is an arc of a circle.
pub type Mirror = axis | spoke | side

// The fraction `part / whole`.
pub data Share { part: Fixed, whole: Fixed }

// Divides the whole into equal cells, and returns the one that the part ends in. A point can land
// just outside the triangle (see `tolerance`), and then belongs to the nearest cell.
inline fn Share.cell(self, cells: Int) -> Int {
  require cells >= 1

  if @part <= 0 { 0 } else if @part >= @whole { cells - 1 } else { @part * cells / @whole }
}

// Where a point is, compared with the triangle. It's inside if both shares are from 0 to 1.
pub data Place {
  across: Share,   // from the axis to the spoke
  outward: Share,  // from the center to the side
}

// Returns the pixel that decorates a place. The motif's top edge lies along the triangle's side,
// its left edge along the axis, and its bottom edge is pinched into the center.
pub inline fn Place.color_in(self, motif: Motif) -> Color {
  motif.pixel(@across.cell(motif.width), @outward.cell(motif.height))
}

// Returns the same pixel, but only if the place is so well inside it that an error of `margin` in
// each part and whole can't matter.
pub inline fn Place.sure_color_in(self, motif: Motif, margin: Fixed) -> Color? {
  (right, up) = try @sure_pixel_in(motif, margin)
  motif.pixel(right, up)
}

// Returns that pixel's column, and its row from the bottom.
pub inline fn Place.sure_pixel_in(self, motif: Motif, margin: Fixed) -> (Int, Int)? {
  if not (is_inside(@across, margin) and is_inside(@outward, margin)) { return none }
  (try sure_cell(@across, motif.width, margin), try sure_cell(@outward, motif.height, margin))
}

inline fn is_inside(share: Share, margin: Fixed) -> Bool {
  margin < share.part < share.whole - margin
}

// Returns the same as `share.cell`, but none if an error of `margin` in the part and the whole
// could change that.
inline fn sure_cell(share: Share, cells: Int, margin: Fixed) -> Int? {
  require 0 < share.part < share.whole

  scaled = share.part * cells
  slack = 2 * cells * margin
  if slack < scaled % share.whole < share.whole - slack { scaled / share.whole } else { none }
}

pub type Triangle {
  // These are of the angle at the center.
  pub readonly sin: Fixed,
  pub readonly cos: Fixed,
  // These are of the hyperbolic distance from the center to the side.
  pub readonly sinh: Fixed,
  pub readonly cosh: Fixed,
  tanh: Fixed,
}

pub fn Triangle.new(tiling: Tiling) -> Triangle {
  at_center = Angle.pi_over(tiling.sides)
  at_corner = Angle.pi_over(tiling.meeting)
  cosh = fixed.ratio(at_corner.cos, at_center.sin)
  sinh = fixed.sinh_from_cosh(cosh)
  Triangle {
    sin: fixed.ratio(at_center.sin, fixed.fine_one),
    cos: fixed.ratio(at_center.cos, fixed.fine_one),
    sinh,
    cosh,
    tanh: fixed.ratio(sinh, cosh),
  }
}

// Reflecting a point in the side makes its parts at most this many times as long as the longer one.
pub inline fn Triangle.stretch(self) -> Int { (@cosh + @sinh).ceil_div(fixed.one) }

pub inline fn Triangle.reflect(self, point: Point, mirror: Mirror) -> Point {
  Point { over, under } = point
  match mirror {
    // z becomes conj(z).
    :axis => Point { over: over.conjugate(), under: under.conjugate() }

    // z becomes conj(z) turned by twice the spoke's angle. Each part takes half of that turn.
    :spoke => Point {
      over: over.conjugate().times(Complex { re: @cos, im: @sin }),
      under: under.conjugate().times(Complex { re: @cos, im: -@sin }),
    }

    // z becomes (cosh conj(z) - sinh) / (sinh conj(z) - cosh). Both parts are also multiplied by
    // i, so that this treats them alike, as the other two do.
    :side => Point {
      over: Complex {
        re: mul_sub(@cosh, over.im, @sinh, under.im),
        im: mul_sub(@cosh, over.re, @sinh, under.re),
      },
      under: Complex {
        re: mul_sub(@sinh, over.im, @cosh, under.im),
        im: mul_sub(@sinh, over.re, @cosh, under.re),
      },
    }
  }
}

// This works in the Klein model of the disk, where all three mirrors are straight. There the point
// is at `klein / scale`, and the side is at a height of tanh.
pub inline fn Triangle.place(self, point: Point) -> Place {
  klein = point.over.times(point.under.conjugate())
  scale = (point.over.norm() + point.under.norm()) >> 1
  Place {
    across: Share { part: mul(klein.im, @cos), whole: mul(klein.re, @sin) },
    outward: Share { part: klein.re, whole: mul(scale, @tanh) },
  }
}

// Rounding can make a point that's on a mirror look as if it's behind it from both sides. So it has
// to be further behind than this, or it could be reflected back and forth until the limit.
const tolerance: Fixed = 8

// Returns the first mirror that has the place behind it, or none if the place is in the triangle.
pub inline fn Place.mirror_to_cross(self) -> Mirror? {
  if @across.part < -tolerance { return :axis }
  if @across.part > @across.whole + tolerance { return :spoke }
  if @outward.part > @outward.whole + tolerance { return :side }
  none
}

// Reflects a position in the disk until it lands in the triangle, and passes each mirror that it
// crosses to `visit`. Returns none if that would take more than `limit` reflections.
pub fn Triangle.fold(self, position: Complex, limit: Size, visit: fn(Mirror)) -> Place? {
  var point = Point.at(position), reflections = 0
  loop {
    place = @place(point)
    mirror = place.mirror_to_cross() else return place
    if reflections == limit { return none }
    point = @reflect(point, mirror)
    reflections += 1
    visit(mirror)
  }
}

pub inline fn Complex.conjugate(self) -> Complex { Complex { re: @re, im: -@im } }

pub inline fn Complex.plus(self, other: Complex) -> Complex {
  Complex { re: @re + other.re, im: @im + other.im }
}

pub inline fn Complex.times(self, other: Complex) -> Complex {
  Complex { re: mul_sub(@re, other.re, @im, other.im), im: mul_add(@re, other.im, @im, other.re) }
}

pub inline fn Complex.scaled(self, factor: Fixed) -> Complex {
  Complex { re: mul(@re, factor), im: mul(@im, factor) }
}

pub inline fn Complex.dot(self, other: Complex) -> Fixed { mul_add(@re, other.re, @im, other.im) }

// Returns the square of the length.
pub inline fn Complex.norm(self) -> Fixed { @dot(self) }

pub inline fn Complex.largest_part(self) -> Fixed { max(@re.abs(), @im.abs()) }
