// Follows one path for a whole square of the picture at once. Where it leads is a quadratic in the
// position, so each sample then takes only a few sums, and a round or two if it's across a mirror.
import ./fixed { Fixed }
import ./mirrors { Depths, Mirrors, Rounds, reflections_per_round }
import ./motif { Motif }
import ./path { Path }
import ./triangle { Complex, Point }

// The depth from one mirror is `middle + right * x + up * y + curve * (x * x + y * y)`, where x and
// y run from -1 to 1 across the square.
pub data Slope { middle: Fixed, right: Fixed, up: Fixed, curve: Fixed }

// No depth in the square is larger than this.
pub inline fn Slope.reach(self) -> Fixed {
  @middle.abs() + @right.abs() + @up.abs() + 2 * @curve.abs()
}

// This leaves room for rounds, which can make a depth a few times larger.
const max_reach: Fixed = 8 * fixed.one

inline fn Slope.part(self, x: Int, y: Int) -> Slope {
  Slope {
    middle: @middle + ((2 * (@right * x + @up * y) + @curve * (x * x + y * y)) >> 2),
    right: (@right + @curve * x) >> 1,
    up: (@up + @curve * y) >> 1,
    curve: @curve >> 2,
  }
}

inline fn Slope.map(self, other: Slope, f: fn(Fixed, Fixed) -> Fixed) -> Slope {
  Slope {
    middle: f(@middle, other.middle),
    right: f(@right, other.right),
    up: f(@up, other.up),
    curve: f(@curve, other.curve),
  }
}

inline fn Slope.negated(self) -> Slope { @map(self, (own, _) => -own) }

// A position in the square, in sixteenths of the way from its middle to its edge.
pub type Offset = Int where -16 < it < 16

inline fn Slope.at(self, x: Offset, y: Offset) -> Fixed {
  @middle + ((@right * x + @up * y + ((@curve * (x * x + y * y)) >> 4)) >> 4)
}

pub data Patch {
  axis: Slope,
  spoke: Slope,
  side: Slope,
  // A sample that lands within this many rounds is within the limit, and so is its twin.
  rounds: Rounds,
  // The depths may be off by this much, which rounds magnify.
  rounding: Int,
  // They may also be this far from where `Triangle.fold` lands, however many rounds they take.
  drift: Int,
}

const max_zoom = 12

// Returns none if the numbers would be too large, or the path leaves no room under the limit.
pub fn Patch.new(
  path: Path,
  middle: Complex,
  half_side: Fixed,
  mirrors: Mirrors,
  limit: Size,
) -> Patch? {
  if path.reflections >= limit { return none }
  if i128(path.growth()) * half_side > i128(fixed.one) * fixed.one { return none }
  (landing, change) = (path.follow(middle), path.change_over(half_side))
  largest = max(landing.largest_part(), change.largest_part())
  if largest > fixed.one / 8 * 9 { return none }

  // The path takes its reflections, and the plain fold at most those and the rounds'.
  rounds = min(mirrors.useful_rounds, (limit - 1 - path.reflections) / reflections_per_round)
  drift = i128(mirrors.drift) * (2 * path.reflections + reflections_per_round * rounds + 2)

  // Near the rim the numbers are small, so they're scaled up toward a quarter to keep more bits.
  zoom = ((fixed.one / 4).bit_width() - 1 - largest.bit_width()).clamp(0, max_zoom)
  if drift > fixed.one >> (2 * zoom) { return none }
  (point, upward) = (landing.doubled(zoom), change.doubled(zoom))
  rightward = quarter_turn(upward, if path.is_odd() { -1 } else { 1 })
  at = mirrors.depths(point)
  right = mirrors.mixed_depths(point, rightward)
  up = mirrors.mixed_depths(point, upward)
  curve = mirrors.depths(upward)
  if max(max(at.side.abs(), right.side.abs()), max(up.side.abs(), curve.side.abs())) > max_reach {
    return none
  }

  patch = Patch {
    axis: Slope { middle: at.axis, right: right.axis, up: up.axis, curve: curve.axis },
    spoke: Slope { middle: at.spoke, right: right.spoke, up: up.spoke, curve: curve.spoke },
    side: Slope { middle: at.side, right: right.side, up: up.side, curve: curve.side },
    rounds,
    rounding: 128 + 16 * mirrors.triangle.stretch(),
    drift: Int(drift) << (2 * zoom),
  }

  if patch.reach() > max_reach { none } else { patch }
}

inline fn quarter_turn(point: Point, sign: Int) -> Point {
  Point {
    over: Complex { re: -sign * point.over.im, im: sign * point.over.re },
    under: Complex { re: -sign * point.under.im, im: sign * point.under.re },
  }
}

pub inline fn Patch.reach(self) -> Fixed { max(@axis.reach(), max(@spoke.reach(), @side.reach())) }

// Returns the patch for the square of half the size whose middle is halfway to (x, y).
pub inline fn Patch.part(self, x: Int, y: Int) -> Patch {
  require -1 <= x <= 1, -1 <= y <= 1

  Patch {
    ..self,
    axis: @axis.part(x, y),
    spoke: @spoke.part(x, y),
    side: @side.part(x, y),
    rounding: @rounding + 5,
  }
}

pub inline fn Patch.is_centered(self) -> Bool { (@axis.middle | @spoke.middle | @side.middle) >= 0 }

// Rounding that's this many bits below a patch's depths is too small to show in the lanes.
const unnoticed_bits = 28

// Takes the whole square through the rounds that land its middle, which is much quicker than making
// a new patch. Returns none if they'd magnify its rounding enough to matter.
pub fn Patch.centered(self, mirrors: Mirrors) -> Patch? {
  var axis = @axis, spoke = @spoke, side = @side, taken = 0
  most_rounding = @reach() >> unnoticed_bits
  while (axis.middle | spoke.middle | side.middle) < 0 {
    taken += 1
    if taken > @rounds or @rounding * mirrors.magnification[taken] > most_rounding { return none }
    if axis.middle < 0 {
      (axis, spoke) = (axis.negated(), spoke.map(axis, (a, b) => a + 2 * b))
    }

    if side.middle < 0 {
      (side, spoke) = (side.negated(), spoke.map(side, (a, b) => a + 2 * b))
    }

    if spoke.middle < 0 {
      axis = axis.map(spoke, (a, b) => a + fixed.mul(mirrors.spoke_to_axis, b))
      side = side.map(spoke, (a, b) => a + fixed.mul(mirrors.spoke_to_side, b))
      spoke = spoke.negated()
    }
  }

  rounding = @rounding * mirrors.magnification[taken]
  patch = Patch { axis, spoke, side, rounds: @rounds - taken, rounding, drift: @drift }
  if patch.reach() > max_reach { none } else { patch }
}

// Returns where a position in the disk lands, and how far off those depths could be.
inline fn Patch.land(self, x: Offset, y: Offset, mirrors: Mirrors) -> (Depths, Int)? {
  var depths = Depths { axis: @axis.at(x, y), spoke: @spoke.at(x, y), side: @side.at(x, y) }
  var rounds: Rounds = 0
  while not depths.are_in_triangle() {
    if rounds >= @rounds { return none }
    depths = mirrors.round(depths)
    rounds += 1
  }

  (depths, @rounding * mirrors.magnification[rounds] + @drift)
}

// Returns the column and row of the motif's pixel that a position in the disk lands in, unless
// rounding or the limit leaves any doubt.
pub fn Patch.pixel_at(self, x: Offset, y: Offset, mirrors: Mirrors, motif: Motif) -> (Int, Int)? {
  (depths, error) = try @land(x, y, mirrors)

  // A share's whole is the sum of up to three depths.
  mirrors.place(depths).sure_pixel_in(motif, 3 * error)
}
