// Fixed-point numbers with 52 bits after the point, which range over about -2048 to 2048. They
// decide every color, so every machine paints the same picture.

pub type Fixed = Int

const fraction_bits = 52
pub const one: Fixed = 1 << fraction_bits

// Returns a * b, rounded to the nearest unit in the last place.
pub inline fn mul(a: Fixed, b: Fixed) -> Fixed { rounded(i128(a) * b) }

// Returns a * b + c * d, rounded just once.
pub inline fn mul_add(a: Fixed, b: Fixed, c: Fixed, d: Fixed) -> Fixed {
  rounded(i128(a) * b + i128(c) * d)
}

// Returns a * b - c * d, rounded just once.
pub inline fn mul_sub(a: Fixed, b: Fixed, c: Fixed, d: Fixed) -> Fixed {
  rounded(i128(a) * b - i128(c) * d)
}

inline fn rounded(product: i128) -> Fixed { Int((product + one / 2) >> fraction_bits) }

// Returns a / b, rounded to the nearest unit. The two may have any scale, if it's the same one.
pub fn ratio(a: Int, b: Int) -> Fixed {
  require a >= 0, b > 0

  Int((i128(a) * one + b / 2) / b)
}

// Returns the square root of a * a - 1, rounded down, which is a sinh if `a` is its cosh.
pub fn sinh_from_cosh(a: Fixed) -> Fixed {
  require a > one

  // Newton's method, from above.
  square = i128(a) * a - i128(one) * one
  var root = i128(a)
  while root * root > square { root = (root + square / root) / 2 }
  Int(root)
}

// The sine and cosine of an angle, as multiples of 1 / fine_one. The extra bits matter when one is
// divided by the sine of a small angle.
pub data Angle { sin: Int, cos: Int }

pub const fine_one = 1 << 61
const fine_pi = 0x6487_ed51_10b4_611a

// Returns the angle pi / parts, by summing the Taylor series.
pub fn Angle.pi_over(parts: Int) -> Angle {
  require parts >= 3

  radians = fine_pi / parts
  var angle = Angle { sin: 0, cos: 0 }, term = fine_one, power = 0
  while term != 0 {
    match power % 4 {
      0 => angle.cos += term
      1 => angle.sin += term
      2 => angle.cos -= term
      else => angle.sin -= term
    }

    power += 1
    term = Int(i128(term) * radians / fine_one / power)
  }

  angle
}

pub fn Angle.times_cos(self, x: Fixed) -> Fixed { Int((i128(x) * @cos + fine_one / 2) / fine_one) }

pub fn Angle.twice_cos_squared(self) -> Fixed { ratio(2 * @times_cos(@cos), fine_one) }
