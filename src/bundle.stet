// Reflects all the samples of a square together, for as long as `Triangle.fold` is sure to take
// each across the same mirror. That can show a whole square to be beyond the limit, for about the
// work of one sample.
part proofs/bundle

import ./fixed { Fixed, mul }
import ./proofs/arithmetic { product_is_bounded, products_are_near }
import ./triangle { Complex, Mirror, Point, Triangle, UpToOne }

// How many steps of a grid a square reaches from its middle.
pub type Reach = Int where 0 <= it <= 1024

// A position's parts are within 1, and only rounding makes them grow.
const max_middle: Fixed = fixed.one / 2 * 3

// This keeps every sample within `triangle.max_placed`. One that's so spread out is seldom sure.
const max_radius: Fixed = fixed.one / 2

// The sample that started `up` and `right` steps from the middle is now within `error` of
// `middle + change * (up + i right)`, in both of its parts. Each reflection turns `right` round.
pub data Bundle { middle: Point, change: Point, reach: Reach, error: UpToOne }
  where middle.is_within(max_middle), change.is_within(max_radius)

pub inline fn Bundle.new(middle: Complex, step: Fixed, reach: Reach) -> Bundle {
  require middle.is_within(fixed.one), 0 <= step <= max_radius

  change = Point { over: Complex { re: step, im: 0 }, under: Complex { re: 0, im: 0 } }
  Bundle { middle: Point.at(middle), change, reach, error: 0 }
}

// Returns a number of reflections that each of the samples needs at least, up to `most`.
pub fn Bundle.least_reflections(self, triangle: Triangle, most: Size) -> Size {
  claim result == @steps_together(triangle, most)

  var bundle = self
  for taken in 0..most {
    invariant taken + bundle.steps_together(triangle, most - taken)
      == @steps_together(triangle, most)

    bundle = bundle.next(triangle) else return taken
  }

  most
}

// Takes them across their next mirror. Returns none if any might land, or cross another.
inline fn Bundle.next(self, triangle: Triangle) -> Bundle? {
  @across(triangle, try @mirror_to_cross(triangle))
}

inline fn Bundle.mirror_to_cross(self, triangle: Triangle) -> Mirror? {
  radius = @radius()
  if radius > max_radius { return none }
  triangle.place(@middle).sure_mirror_to_cross(margin_around(@middle, radius))
}

// No part of any sample is further than this from the middle's.
inline fn Bundle.radius(self) -> Fixed {
  claim result >= 0

  @reach * max(sum_of_parts(@change.over), sum_of_parts(@change.under)) + @error
}

// The most that a point's place can change if its parts move by up to `radius`.
inline fn margin_around(point: Point, radius: Fixed) -> Fixed {
  require point.is_within(max_middle), 0 <= radius <= max_radius
  claim 0 <= result <= 4 * fixed.one

  mul(radius, sum_of_parts(point.over) + sum_of_parts(point.under) + 2 * radius) + 4
}

inline fn sum_of_parts(z: Complex) -> Fixed {
  require z.is_within(max_middle)

  z.re.abs() + z.im.abs()
}

// Returns none if the numbers get too large.
inline fn Bundle.across(self, triangle: Triangle, mirror: Mirror) -> Bundle? {
  middle = triangle.reflect(@middle, mirror)
  change = triangle.reflect(@change, mirror)
  if not (middle.is_within(max_middle) and change.is_within(max_radius)) { return none }

  // The sample and the middle are each rounded by up to a half, and so is each step of the change.
  error = try UpToOne.of(mul(@error, growth_of_errors(triangle, mirror)) + @reach + 1)
  Bundle { middle, change, reach: @reach, error }
}

// Each part of a reflected point is made from two of the old ones. This is the sum of their
// factors.
inline fn growth_of_errors(triangle: Triangle, mirror: Mirror) -> Fixed {
  match mirror {
    :axis => fixed.one
    :spoke => triangle.cos + triangle.sin
    :side => triangle.cosh + triangle.sinh
  }
}
