// The triangle that a tiling is made of, and how to reflect a point of the disk back into it.
//
// One polygon is centered in the disk, with the middle of a side straight above its center. The
// triangle joins that center, that middle, and the polygon's next corner to the right:
//
//     middle +--..__
//            | side  + corner
//       axis |     /
//            |   / spoke
//            | /
//     center +
part proofs/triangle

import ./fixed { Angle, Fixed, mul, mul_add, mul_sub }
import ./motif { Color, Motif }
import ./proofs/arithmetic { product_is_at_most, product_is_bounded, square_is_positive }
import ./tiling { Tiling }

// The real axis points up the picture, and the imaginary axis points to the right.
pub data Complex { re: Fixed, im: Fixed }

// The point `over / under` of the unit disk. Keeping it as a fraction lets a circle reflect it with
// no division. Both parts shrink as it's reflected toward the center, so they stay within 1.
pub data Point { over: Complex, under: Complex }

pub fn Point.at(position: Complex) -> Point {
  Point { over: position, under: Complex { re: fixed.one, im: 0 } }
}

pub inline fn Point.is_within(self, bound: Fixed) -> Bool {
  @over.is_within(bound) and @under.is_within(bound)
}

pub inline fn Point.largest_part(self) -> Fixed { max(@over.largest_part(), @under.largest_part()) }

// Returns the same point, with both parts doubled this many times.
pub inline fn Point.doubled(self, times: Int) -> Point {
  Point {
    over: Complex { re: @over.re << times, im: @over.im << times },
    under: Complex { re: @under.re << times, im: @under.im << times },
  }
}

// The right path never leaves a part longer than 1, and a wrong one could overflow `place`.
pub const max_placed: Fixed = 2 * fixed.one

// A point whose parts are within this can be reflected in a line, which adds two of them together.
// Twice this still fits in a Fixed.
pub const max_reflected: Fixed = 1000 * fixed.one

// The axis and the spoke are lines, and the side is an arc of a circle.
pub type Mirror = axis | spoke | side

// The fraction `part / whole`.
pub data Share { part: Fixed, whole: Fixed }

// A smaller whole can be multiplied by a motif's side.
const max_whole: Fixed = 2 * fixed.one

// Divides the whole into equal cells, and returns the one that the part ends in. A point can land
// just outside the triangle (see `tolerance`), and then belongs to the nearest cell.
inline fn Share.cell(self, cells: Int) -> Int {
  require 1 <= cells <= motif.max_side, @whole < max_whole
  claim 0 <= result < cells
  claim every cell in 0..cells {
    if @is_in_cell(cell, cells) { result == cell }
  }

  if @part <= 0 { 0 } else if @part >= @whole { cells - 1 } else { @part * cells / @whole }
}

// Where a point is, compared with the triangle. It's inside if both shares are from 0 to 1.
pub data Place {
  across: Share,   // from the axis to the spoke
  outward: Share,  // from the center to the side
}

pub inline fn Place.can_be_divided(self) -> Bool {
  @across.whole < max_whole and @outward.whole < max_whole
}

pub spec fn Place.is_near(self, other: Place, margin: Int) -> Bool {
  @across.is_near(other.across, margin) and @outward.is_near(other.outward, margin)
}

spec fn Share.is_near(self, other: Share, margin: Int) -> Bool {
  (@part - other.part).abs() <= margin and (@whole - other.whole).abs() <= margin
}

// Whether it's strictly inside one of the motif's pixels, which is counted from the bottom left.
pub spec fn Place.is_in_pixel(self, motif: Motif, right: Int, up: Int) -> Bool {
  @across.is_in_cell(right, motif.width) and @outward.is_in_cell(up, motif.height)
}

spec fn Share.is_in_cell(self, cell: Int, cells: Int) -> Bool {
  0 < @part < @whole and cell * @whole < @part * cells < (cell + 1) * @whole
}

// Returns the pixel that decorates a place. The motif's top edge lies along the triangle's side,
// its left edge along the axis, and its bottom edge is pinched into the center.
pub inline fn Place.color_in(self, motif: Motif) -> Color {
  require @can_be_divided()
  claim every right in 0..motif.width {
    every up in 0..motif.height {
      if @is_in_pixel(motif, right, up) { result == motif.pixel(right, up) }
    }
  }

  motif.pixel(@across.cell(motif.width), @outward.cell(motif.height))
}

// Returns the same pixel, but only if the place is so well inside it that an error of `margin` in
// each part and whole can't matter.
pub inline fn Place.sure_color_in(self, motif: Motif, margin: Fixed) -> Color? {
  claim if result is some(color) { @has_color_within(margin, motif, color) }

  (right, up) = try @sure_pixel_in(motif, margin)
  motif.pixel(right, up)
}

// Whether every place that's within `margin` of it has this color.
pub spec fn Place.has_color_within(self, margin: Int, motif: Motif, color: Color) -> Bool {
  every other: Place {
    if @is_near(other, margin) and other.can_be_divided() { other.color_in(motif) == color }
  }
}

// Returns that pixel's column, and its row from the bottom.
pub inline fn Place.sure_pixel_in(self, motif: Motif, margin: Fixed) -> (Int, Int)? {
  claim if result is some((right, up)) { 0 <= right < motif.width and 0 <= up < motif.height }
  claim if result is some((right, up)) {
    every other: Place {
      if @is_near(other, margin) { other.is_in_pixel(motif, right, up) }
    }
  }

  if not (is_inside(@across, margin) and is_inside(@outward, margin)) { return none }
  (try sure_cell(@across, motif.width, margin), try sure_cell(@outward, motif.height, margin))
}

inline fn is_inside(share: Share, margin: Fixed) -> Bool {
  0 <= margin < share.part < share.whole < max_whole and margin < share.whole - share.part
}

// Returns the same as `share.cell`, but none if an error of `margin` in the part and the whole
// could change that.
inline fn sure_cell(share: Share, cells: Int, margin: Fixed) -> Int? {
  require 1 <= cells <= motif.max_side, is_inside(share, margin)
  claim if result is some(cell) { 0 <= cell < cells }
  claim if result is some(cell) {
    every other: Share {
      if share.is_near(other, margin) { other.is_in_cell(cell, cells) }
    }
  }

  scaled = share.part * cells
  slack = 2 * cells * margin
  if not (slack < scaled % share.whole < share.whole - slack) { return none }
  cell = scaled / share.whole

  cell
}

// The largest triangle's cosh is about 318.3.
pub const max_cosh: Fixed = 319 * fixed.one + 1

pub type UpToOne = Fixed where 0 <= it <= fixed.one
pub type UpToCosh = Fixed where 0 <= it <= max_cosh

pub type Triangle {
  // These are of the angle at the center.
  pub readonly sin: UpToOne,
  pub readonly cos: UpToOne,
  // These are of the hyperbolic distance from the center to the side.
  pub readonly sinh: UpToCosh,
  pub readonly cosh: UpToCosh,
  pub readonly tanh: UpToOne,
} where cosh > fixed.one
  // They fit together, but for rounding.
  claim @cos * @cos + @sin * @sin <= unit * unit + 4 * unit
  claim @cosh * @cosh - @sinh * @sinh <= unit * unit + 641 * unit
  claim @sinh * unit <= (@tanh + 1) * @cosh
  // The angle is at most 60 degrees.
  claim @cos >= unit / 4

pub fn Triangle.new(tiling: Tiling) -> Triangle {
  at_center = Angle.pi_over(tiling.sides)
  at_corner = Angle.pi_over(tiling.meeting)
  cosh = fixed.ratio(at_corner.cos, at_center.sin)
  sinh = fixed.sinh_from_cosh(cosh)
  sin = fixed.ratio(at_center.sin, fixed.fine_one)
  cos = fixed.ratio(at_center.cos, fixed.fine_one)
  tanh = fixed.ratio(sinh, cosh)
  proof rounded_angle(at_center, sin, cos)
  Triangle { sin, cos, sinh, cosh, tanh }
}

// Reflecting a point in the side makes its parts at most this many times as long as the longer one.
pub inline fn Triangle.stretch(self) -> Int { (@cosh + @sinh).ceil_div(fixed.one) }

// Whether the result is sure to fit.
pub spec fn Triangle.can_reflect(self, point: Point, mirror: Mirror) -> Bool {
  point.is_within(max_reflected)
    and (mirror is not :side or largest_part_of(point) * @stretch() <= 2 * max_reflected)
}

pub spec fn largest_part_of(point: Point) -> Int {
  max(
    max(point.over.re.abs(), point.over.im.abs()),
    max(point.under.re.abs(), point.under.im.abs()),
  )
}

pub inline fn Triangle.reflect(self, point: Point, mirror: Mirror) -> Point {
  proved require @can_reflect(point, mirror)

  Point { over, under } = point
  proof if mirror is :side {
    side_fits(self, over.im, under.im, largest_part_of(point))
    side_fits(self, over.re, under.re, largest_part_of(point))
  }

  match mirror {
    // z becomes conj(z).
    :axis => Point { over: over.conjugate(), under: under.conjugate() }

    // z becomes conj(z) turned by twice the spoke's angle. Each part takes half of that turn.
    :spoke => Point {
      over: over.conjugate().times(Complex { re: @cos, im: @sin }),
      under: under.conjugate().times(Complex { re: @cos, im: -@sin }),
    }

    // z becomes (cosh conj(z) - sinh) / (sinh conj(z) - cosh). Both parts are also multiplied by
    // i, so that this treats them alike, as the other two do.
    :side => Point {
      over: Complex {
        re: mul_sub(@cosh, over.im, @sinh, under.im),
        im: mul_sub(@cosh, over.re, @sinh, under.re),
      },
      under: Complex {
        re: mul_sub(@sinh, over.im, @cosh, under.im),
        im: mul_sub(@sinh, over.re, @cosh, under.re),
      },
    }
  }
}

// This works in the Klein model of the disk, where all three mirrors are straight. There the point
// is at `klein / scale`, and the side is at a height of tanh.
pub inline fn Triangle.place(self, point: Point) -> Place {
  require point.is_within(max_placed)

  klein = point.over.times(point.under.conjugate())
  scale = (point.over.norm() + point.under.norm()) >> 1
  Place {
    across: Share { part: mul(klein.im, @cos), whole: mul(klein.re, @sin) },
    outward: Share { part: klein.re, whole: mul(scale, @tanh) },
  }
}

// Rounding can make a point that's on a mirror look as if it's behind it from both sides. So it has
// to be further behind than this, or it could be reflected back and forth until the limit.
const tolerance: Fixed = 8

// Returns the first mirror that has the place behind it, or none if the place is in the triangle.
pub inline fn Place.mirror_to_cross(self) -> Mirror? {
  if @across.part < -tolerance { return :axis }
  if @across.part > @across.whole + tolerance { return :spoke }
  if @outward.part > @outward.whole + tolerance { return :side }
  none
}

// Returns the same mirror, but only if an error of `margin` in each part and whole can't matter.
pub inline fn Place.sure_mirror_to_cross(self, margin: Fixed) -> Mirror? {
  require 0 <= margin <= 4 * fixed.one
  claim if result is some(mirror) {
    every other: Place {
      if @is_near(other, margin) { other.mirror_to_cross() == mirror }
    }
  }

  if @across.part + margin < -tolerance { return :axis }
  if @across.part - margin < -tolerance { return none }
  if @across.part - 2 * margin > @across.whole + tolerance { return :spoke }
  if @across.part + 2 * margin > @across.whole + tolerance { return none }
  if @outward.part - 2 * margin > @outward.whole + tolerance { return :side }
  none
}

// No sample needs anything like this many reflections, which would take hours. It's about as many
// as the rounding is proved to allow.
pub const max_limit = 1_000_000_000_000

pub type Limit = Size where it <= max_limit

// Whether a point needs more than `limit` reflections to land, taking them step by step.
pub spec fn Triangle.is_beyond(self, point: Point, limit: Int) -> Bool {
  decreases limit

  if not point.is_within(max_placed) { return false }
  mirror = @place(point).mirror_to_cross() else return false
  limit <= 0 or @is_beyond(@reflect(point, mirror), limit - 1)
}

// Whether it needs at least this many.
pub spec fn Triangle.needs(self, point: Point, reflections: Int) -> Bool {
  reflections <= 0 or @is_beyond(point, reflections - 1)
}

// Reflects a position in the disk until it lands in the triangle, and passes each mirror that it
// crosses to `visit`. Returns none if that would take more than `limit` reflections.
pub fn Triangle.fold(self, position: Complex, limit: Limit, visit: fn(Mirror)) -> Place? {
  require position.is_within(fixed.one)
  claim if result is some(place) { place.can_be_divided() }
  claim (result is none) == @is_beyond(Point.at(position), limit)

  var point = Point.at(position), reflections = 0
  loop {
    invariant 0 <= reflections <= limit

    // Only rounding can make the point grow, and it has too few steps to matter.
    invariant point.bulk() <= 3 * unit * unit + reflections * creep()
    invariant @is_beyond(point, limit - reflections) == @is_beyond(Point.at(position), limit)
    decreases limit - reflections

    place = @place(point)
    proof small_place(self, point)
    mirror = place.mirror_to_cross() else return place
    if reflections == limit { return none }
    proof crossing_keeps_bulk(self, point, mirror)
    point = @reflect(point, mirror)
    proof small_parts(point)
    reflections += 1
    visit(mirror)
  }
}

pub inline fn Complex.conjugate(self) -> Complex { Complex { re: @re, im: -@im } }

pub inline fn Complex.plus(self, other: Complex) -> Complex {
  Complex { re: @re + other.re, im: @im + other.im }
}

pub inline fn Complex.times(self, other: Complex) -> Complex {
  Complex { re: mul_sub(@re, other.re, @im, other.im), im: mul_add(@re, other.im, @im, other.re) }
}

pub inline fn Complex.scaled(self, factor: Fixed) -> Complex {
  Complex { re: mul(@re, factor), im: mul(@im, factor) }
}

pub inline fn Complex.dot(self, other: Complex) -> Fixed { mul_add(@re, other.re, @im, other.im) }

// Returns the square of the length.
pub inline fn Complex.norm(self) -> Fixed { @dot(self) }

pub inline fn Complex.largest_part(self) -> Fixed { max(@re.abs(), @im.abs()) }

pub inline fn Complex.is_within(self, bound: Fixed) -> Bool {
  bound >= 0 and -bound <= @re <= bound and -bound <= @im <= bound
}
