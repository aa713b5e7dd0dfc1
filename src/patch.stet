// Follows one path for a whole square of the picture at once. Where it leads is a quadratic in the
// position, so each sample then takes only a few sums, and a round or two if it's across a mirror.
part proofs/patch

import ./fixed { Fixed }
import ./mirrors { Depths, Mirrors, Rounds, UnderTwo, max_depth, max_part, reflections_per_round }
import ./motif { MotifCount, Motifs }
import ./path { Path, max_position }
import ./proofs/arithmetic { product_is_bounded }
import ./triangle { Complex, Point, UpToOne }
import ./turn { Turn }

// The depth from one mirror is `middle + right * x + up * y + curve * (x * x + y * y)`, where x and
// y run from -1 to 1 across the square.
pub data Slope { middle: SlopeTerm, right: SlopeTerm, up: SlopeTerm, curve: SlopeTerm }

// Five of these add up to a Fixed.
type SlopeTerm = Fixed where -400 * fixed.one <= it <= 400 * fixed.one

// No depth in the square is larger than this.
pub inline fn Slope.reach(self) -> Fixed {
  @middle.abs() + @right.abs() + @up.abs() + 2 * @curve.abs()
}

// This leaves room for rounds, which can make a depth a few times larger.
const max_reach: Fixed = 8 * fixed.one

inline fn Slope.part(self, x: Int, y: Int) -> Slope {
  require -1 <= x <= 1, -1 <= y <= 1, @reach() <= max_depth
  claim result.reach() <= @reach() + 5 by { cases x, y }

  Slope {
    middle: @middle + ((2 * (@right * x + @up * y) + @curve * (x * x + y * y)) >> 2),
    right: (@right + @curve * x) >> 1,
    up: (@up + @curve * y) >> 1,
    curve: @curve >> 2,
  }
}

inline fn Slope.is_within(self, bound: Fixed) -> Bool {
  max(max(@middle.abs(), @right.abs()), max(@up.abs(), @curve.abs())) <= bound
}

inline fn Slope.map(self, other: Slope, f: fn(SlopeTerm, SlopeTerm) -> SlopeTerm) -> Slope {
  Slope {
    middle: f(@middle, other.middle),
    right: f(@right, other.right),
    up: f(@up, other.up),
    curve: f(@curve, other.curve),
  }
}

inline fn Slope.negated(self) -> Slope { @map(self, (own, _) => -own) }

// Adds a multiple of the spoke's slope, as crossing the spoke does.
inline fn Slope.plus_times(self, factor: UnderTwo, spoke: Slope) -> Slope {
  require @is_within(max_depth), spoke.is_within(5 * max_depth)

  @map(spoke, (a, b) => a + fixed.mul(factor, b))
}

// A position in the square, in sixteenths of the way from its middle to its edge.
pub type Offset = Int where -16 < it < 16

inline fn Slope.at(self, x: Offset, y: Offset) -> Fixed {
  @middle + ((@right * x + @up * y + ((@curve * (x * x + y * y)) >> 4)) >> 4)
}

pub data Patch {
  axis: Slope,
  spoke: Slope,
  side: Slope,
  // A sample that lands within this many rounds takes no more reflections than `new` allowed.
  rounds: Rounds,
  // The depths may be off by this much, which rounds magnify.
  rounding: UpToOne,
  // They may also be this far from where `Triangle.fold` lands, however many rounds they take.
  drift: UpToOne,
  // This is the turn of the triangle in which all three depths are positive.
  turn: Turn,
}
  where axis.reach() <= max_reach + rounding,
    spoke.reach() <= max_reach + rounding,
    side.reach() <= max_reach + rounding

const max_zoom = 12

// Returns none if the numbers would be too large, or the path alone has too many reflections.
pub fn Patch.new(
  path: Path,
  middle: Complex,
  half_side: Fixed,
  mirrors: Mirrors,
  most_reflections: Int,
) -> Patch? {
  require middle.is_within(max_position), half_side >= 0
  claim if result is some(patch) { path.reflections + 3 * patch.rounds <= most_reflections }

  if path.reflections > most_reflections { return none }
  (landing, change) = (try path.follow(middle), try path.change_over(half_side))
  largest = max(landing.largest_part(), change.largest_part())
  if largest > max_part { return none }

  // The path takes its reflections, and the plain fold at most those and the rounds'.
  rounds = min(mirrors.useful_rounds, (most_reflections - path.reflections) / reflections_per_round)
  drift = i128(mirrors.drift) * (2 * path.reflections + reflections_per_round * rounds + 2)

  // Near the rim the numbers are small, so they're scaled up toward a quarter to keep more bits.
  zoom = ((fixed.one / 4).bit_width() - 1 - largest.bit_width()).clamp(0, max_zoom)
  if drift > fixed.one >> (2 * zoom) { return none }
  (point, upward) = (landing.doubled(zoom), change.doubled(zoom))
  (axis, spoke, side) = try slopes(point, upward, path.is_odd(), mirrors)
  rounding = 128 + 16 * mirrors.triangle.stretch()
  Patch.checked(axis, spoke, side, rounds, rounding, Int(drift) << (2 * zoom), path.turn)
}

// Returns the slopes for the axis, the spoke and the side, around a point.
inline fn slopes(
  point: Point,
  upward: Point,
  is_odd: Bool,
  mirrors: Mirrors,
) -> (Slope, Slope, Slope)? {
  require point.is_within(max_part), upward.is_within(max_part)

  at = try mirrors.depths(point)
  right = try mirrors.mixed_depths(point, quarter_turn(upward, if is_odd { -1 } else { 1 }))
  up = try mirrors.mixed_depths(point, upward)
  curve = try mirrors.depths(upward)
  some(
    (
      Slope { middle: at.axis, right: right.axis, up: up.axis, curve: curve.axis },
      Slope { middle: at.spoke, right: right.spoke, up: up.spoke, curve: curve.spoke },
      Slope { middle: at.side, right: right.side, up: up.side, curve: curve.side },
    )
  )
}

// Returns none if the depths are too large.
inline fn Patch.checked(
  axis: Slope,
  spoke: Slope,
  side: Slope,
  rounds: Rounds,
  rounding: UpToOne,
  drift: UpToOne,
  turn: Turn,
) -> Patch? {
  if reach_of(axis, spoke, side) > max_reach { return none }
  Patch { axis, spoke, side, rounds, rounding, drift, turn }
}

inline fn reach_of(axis: Slope, spoke: Slope, side: Slope) -> Fixed {
  max(axis.reach(), max(spoke.reach(), side.reach()))
}

inline fn quarter_turn(point: Point, sign: Int) -> Point {
  Point {
    over: Complex { re: -sign * point.over.im, im: sign * point.over.re },
    under: Complex { re: -sign * point.under.im, im: sign * point.under.re },
  }
}

pub inline fn Patch.reach(self) -> Fixed { reach_of(@axis, @spoke, @side) }

// Returns the patch for the square of half the size whose middle is halfway to (x, y). It's none
// if that would have more rounding than a patch can.
pub inline fn Patch.part(self, x: Int, y: Int) -> Patch? {
  require -1 <= x <= 1, -1 <= y <= 1

  // It owns up to all the rounding that it adds.
  claim if result is some(part) {
    added = part.rounding - @rounding
    part.axis.is_part_of(@axis, x, y, added)
      and part.spoke.is_part_of(@spoke, x, y, added)
      and part.side.is_part_of(@side, x, y, added)
  }

  proof part_is_near(@axis, x, y)
  rounding = try UpToOne.of(@rounding + 5)
  Patch {
    ..self,
    axis: @axis.part(x, y),
    spoke: @spoke.part(x, y),
    side: @side.part(x, y),
    rounding,
  }
}

// Whether no depth of this slope's is off by more than `error` from the same point's in `whole`,
// whose part toward (x, y) it is.
spec fn Slope.is_part_of(self, whole: Slope, x: Int, y: Int, error: Int) -> Bool {
  every u in -16..17 {
    every v in -16..17 {
      (@exact_at(2 * u, 2 * v) - whole.exact_at(16 * x + u, 16 * y + v)).abs() <= 1024 * error
    }
  }
}

// 1024 times the depth at a position that's in 32nds of the way to the edge, with no rounding.
spec fn Slope.exact_at(self, x: Int, y: Int) -> Int {
  1024 * @middle + 32 * (@right * x + @up * y) + @curve * (x * x + y * y)
}

pub inline fn Patch.is_centered(self) -> Bool { (@axis.middle | @spoke.middle | @side.middle) >= 0 }

// Rounding that's this many bits below a patch's depths is too small to show in the lanes.
const unnoticed_bits = 28

// Takes the whole square through the rounds that land its middle, which is much quicker than making
// a new patch. Returns none if they'd magnify its rounding enough to matter.
pub fn Patch.centered(self, mirrors: Mirrors) -> Patch? {
  var axis = @axis, spoke = @spoke, side = @side, taken = 0, rounding = @rounding, turn = @turn
  most_rounding = @reach() >> unnoticed_bits
  while (axis.middle | spoke.middle | side.middle) < 0 {
    decreases @rounds - taken

    if taken >= @rounds or reach_of(axis, spoke, side) > max_depth { return none }
    taken += 1
    magnified = i128(@rounding) * mirrors.magnification[taken]
    if magnified > most_rounding { return none }
    rounding = Int(magnified)
    if axis.middle < 0 {
      (axis, spoke) = (axis.negated(), spoke.map(axis, (a, b) => a + 2 * b))
    }

    if side.middle < 0 {
      (side, spoke) = (side.negated(), spoke.map(side, (a, b) => a + 2 * b))
      turn = turn.across(:side)
    }

    if spoke.middle < 0 {
      axis = axis.plus_times(mirrors.spoke_to_axis, spoke)
      side = side.plus_times(mirrors.spoke_to_side, spoke)
      spoke = spoke.negated()
      turn = turn.across(:spoke)
    }
  }

  Patch.checked(axis, spoke, side, @rounds - taken, rounding, @drift, turn)
}

// Returns where a position in the disk lands, how far off those depths could be, and which of
// `count` motifs it has.
pub inline fn Patch.land(
  self,
  x: Offset,
  y: Offset,
  mirrors: Mirrors,
  count: MotifCount = 1,
) -> (Depths, UpToOne, Int)? {
  claim if result is some((depths, _, own)) { depths.are_within(max_depth) and 0 <= own < count }

  var depths = Depths { axis: @axis.at(x, y), spoke: @spoke.at(x, y), side: @side.at(x, y) }
  var rounds: Rounds = 0, turn = @turn
  while not depths.are_in_triangle() {
    invariant depths.are_within(max_depth)

    if rounds >= @rounds { return none }
    if count > 1 { turn = depths.turn_after_round(turn) }
    depths = mirrors.round(depths)
    if not depths.are_within(max_depth) { return none }
    rounds += 1
  }

  error = i128(@rounding) * mirrors.magnification[rounds] + @drift
  if error > fixed.one { none } else { (depths, Int(error), turn.motif(count)) }
}

// Returns which motif a position in the disk lands in, and that pixel's column and row, unless
// rounding or the limit leaves any doubt.
pub inline fn Patch.pixel_at(
  self,
  x: Offset,
  y: Offset,
  mirrors: Mirrors,
  motifs: Motifs,
) -> (Int, Int, Int)? {
  claim if result is some((own, column, row)) {
    0 <= own < motifs.size and 0 <= column < motifs[own].width and 0 <= row < motifs[own].height
  }

  // Any depths that are as near as `land` allows for are in that same pixel.
  claim if result is some((own, column, row)) {
    @land(x, y, mirrors, motifs.size) is some((landed, error, landed_in))
      and own == landed_in
      and every actual: Depths {
        if actual.are_within(max_depth) and landed.are_near(actual, error) {
          mirrors.place(actual).is_in_pixel(motifs[own], column, row)
        }
      }
  }

  (depths, error, own) = try @land(x, y, mirrors, motifs.size)

  // A share's whole is the sum of up to three depths.
  prove every actual: Depths {
    if actual.are_within(max_depth) and depths.are_near(actual, error) {
      mirrors.place(depths).is_near(mirrors.place(actual), 3 * error)
    }
  } by {
    mirrors.places_are_near(depths, actual, error)
  }

  (column, row) = try mirrors.place(depths).sure_pixel_in(motifs[own], 3 * error)
  (own, column, row)
}
