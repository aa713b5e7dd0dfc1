// A cheaper way to reflect points that are already near the triangle.
//
// A point is given by how deep it is in front of each mirror. Crossing a mirror negates that depth,
// and adds a multiple of it to the others. A *round* crosses the axis and the side, which meet at a
// right angle, and then the spoke, wherever the point is behind them.
import ./fixed { Angle, Fixed, mul }
import ./tiling { Tiling }
import ./triangle { Complex, Place, Point, Share, Triangle, UpToCosh, UpToOne }
import ./turn { Turn }

// Each is the sinh of the distance to a mirror, times a factor that all three share. Those for the
// axis and the side are also multiplied by the cosine of their angle with the spoke.
pub data Depths { axis: Fixed, spoke: Fixed, side: Fixed }

pub inline fn Depths.are_in_triangle(self) -> Bool { (@axis | @spoke | @side) >= 0 }

// A round can't make depths of this size overflow, and nor can finding those of a point whose parts
// are within `max_part`.
pub const max_depth: Fixed = 32 * fixed.one
pub const max_part: Fixed = fixed.one / 8 * 9

pub inline fn Depths.are_within(self, bound: Fixed) -> Bool {
  bound >= 0 and -bound <= @axis <= bound and -bound <= @spoke <= bound and -bound <= @side <= bound
}

pub const max_rounds = 48
pub const reflections_per_round = 3

pub type Rounds = Int where 0 <= it <= max_rounds

// More rounds than magnify errors this much aren't worth trying.
const max_magnification = 1 << 32

pub type Magnification = Int where 1 <= it <= max_magnification
pub type UnderTwo = Fixed where 0 <= it < 2 * fixed.one

pub data Mirrors {
  triangle: Triangle,
  // Crossing the spoke adds these multiples of its depth to the other two.
  spoke_to_axis: UnderTwo,
  spoke_to_side: UnderTwo,
  // The triangle's sinh and cosh, times the cosine of the angle at the corner.
  side_sinh: UpToCosh,
  side_cosh: UpToCosh,
  // This brings the depth from the side to the scale of the other two's sum.
  side_share: UpToOne,
  useful_rounds: Rounds,
  // If the depths start off by a unit, and each round adds one, this is the most that they can be
  // off after each number of rounds.
  magnification: [Magnification; max_rounds + 1],
  // The most that one reflection's rounding, in a `Path` or in `Triangle.fold`, can change the
  // depths at which a point lands.
  drift: Size,
}

pub fn Mirrors.new(tiling: Tiling) -> Mirrors {
  triangle = Triangle(tiling)
  at_center = Angle.pi_over(tiling.sides)
  at_corner = Angle.pi_over(tiling.meeting)

  // Rounding moves a mirror, most at its far end, and distance from a mirror magnifies that. Both
  // go by the cosh of the triangle's two shorter edges, which are here in sixteenths.
  along_axis = triangle.cosh.ceil_div(fixed.one / 16)
  along_side = at_center.cos.ceil_div(at_corner.sin / 16)
  var mirrors = Mirrors {
    triangle,
    spoke_to_axis: at_center.twice_cos_squared(),
    spoke_to_side: at_corner.twice_cos_squared(),
    side_sinh: at_corner.times_cos(triangle.sinh),
    side_cosh: at_corner.times_cos(triangle.cosh),
    side_share: fixed.ratio(fixed.ratio(fixed.one, triangle.cosh), triangle.cosh),
    useful_rounds: 0,
    magnification: [1; max_rounds + 1],
    drift: (along_axis * along_side * max(along_axis, along_side)).ceil_div(256),
  }

  mirrors.find_magnification()
  mirrors
}

// Errors grow most if they all have one sign and every round crosses every mirror, since that leads
// furthest from the triangle. The depth from the spoke halfway through the next round bounds them.
fn Mirrors.find_magnification(edit self) {
  unit = 1 << 20
  var axis = -unit, spoke = 5 * unit, side = -unit
  for rounds in 1..=max_rounds {
    invariant -(1 << 52) <= spoke <= 1 << 52
    invariant -rounds * (1 << 54) <= axis <= rounds * (1 << 54)
    invariant -rounds * (1 << 54) <= side <= rounds * (1 << 54)

    axis += mul(@spoke_to_axis, spoke) + 1
    side += mul(@spoke_to_side, spoke) + 1
    (axis, spoke, side) = (-axis, 2 * (axis + side) - spoke, -side)
    total = @magnification[rounds - 1] + spoke.abs().ceil_div(unit)
    if total > max_magnification { return }
    @magnification[rounds] = total
    @useful_rounds = rounds
  }
}

// Returns the most rounds that magnify errors by no more than `factor`.
pub fn Mirrors.rounds_within(self, factor: Int) -> Rounds {
  @magnification[1..=@useful_rounds].count(magnification => magnification <= factor)
}

// A point's depths are a quadratic form of its two parts. This is that form's bilinear version, so
// it gives twice the depths of `a` if `b` is the same.
pub inline fn Mirrors.mixed_depths(self, a: Point, b: Point) -> Depths? {
  require a.is_within(max_part), b.is_within(max_part)
  claim if result is some(depths) { depths.are_within(max_depth) }

  klein = a.over.times(b.under.conjugate()).plus(b.over.times(a.under.conjugate()))
  @depths_in_klein(klein, a.over.dot(b.over) + a.under.dot(b.under))
}

pub inline fn Mirrors.depths(self, point: Point) -> Depths? {
  require point.is_within(max_part)
  claim if result is some(depths) { depths.are_within(max_depth) }

  klein = point.over.times(point.under.conjugate())
  @depths_in_klein(klein, (point.over.norm() + point.under.norm()) >> 1)
}

// Returns none if the depth from the side is more than `max_depth`. The others can't be.
inline fn Mirrors.depths_in_klein(self, klein: Complex, scale: Fixed) -> Depths? {
  require klein.is_within(6 * fixed.one), -6 * fixed.one <= scale <= 6 * fixed.one
  claim if result is some(depths) { depths.are_within(max_depth) }

  axis = mul(klein.im, @triangle.cos)
  side = fixed.rounded_wide(i128(scale) * @side_sinh - i128(klein.re) * @side_cosh)
  if not (-max_depth <= side <= max_depth) { return none }
  Depths { axis, spoke: mul(klein.re, @triangle.sin) - axis, side: Int(side) }
}

// Returns the depth from the spoke once a round has crossed the axis and the side.
inline fn Depths.spoke_in_round(self) -> Fixed {
  require @are_within(max_depth)

  @spoke + 2 * (min(@axis, 0) + min(@side, 0))
}

// Returns what a point's turn is after its next round. Crossing the axis doesn't change it.
pub inline fn Depths.turn_after_round(self, turn: Turn) -> Turn {
  require @are_within(max_depth)

  midway = if @side < 0 { turn.across(:side) } else { turn }
  if @spoke_in_round() < 0 { midway.across(:spoke) } else { midway }
}

pub inline fn Mirrors.round(self, depths: Depths) -> Depths {
  require depths.are_within(max_depth)

  spoke = depths.spoke_in_round()
  Depths {
    axis: depths.axis.abs() + mul(@spoke_to_axis, min(spoke, 0)),
    spoke: spoke.abs(),
    side: depths.side.abs() + mul(@spoke_to_side, min(spoke, 0)),
  }
}

pub inline fn Mirrors.place(self, depths: Depths) -> Place {
  require depths.are_within(max_depth)

  width = depths.axis + depths.spoke
  Place {
    across: Share { part: depths.axis, whole: width },
    outward: Share { part: width, whole: width + mul(depths.side, @side_share) },
  }
}

pub spec fn Depths.are_near(self, other: Depths, error: Int) -> Bool {
  (@axis - other.axis).abs() <= error
    and (@spoke - other.spoke).abs() <= error
    and (@side - other.side).abs() <= error
}

pub proof fn Mirrors.places_are_near(self, a: Depths, b: Depths, error: Int) {
  require a.are_within(max_depth), b.are_within(max_depth), a.are_near(b, error)
  claim @place(a).is_near(@place(b), 3 * error)
}
