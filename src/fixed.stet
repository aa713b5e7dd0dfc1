// Fixed-point numbers with 52 bits after the point, which range over about -2048 to 2048. They
// decide every color, so every machine paints the same picture.
import ./taylor

pub type Fixed = Int

const fraction_bits = 52
pub const one: Fixed = 1 << fraction_bits

// Whether `near` is a product's nearest Fixed.
pub spec fn is_rounded(near: Int, product: Int) -> Bool {
  -one <= 2 * (near * one - product) <= one
}

// Returns a * b, rounded to the nearest unit in the last place.
pub inline fn mul(a: Fixed, b: Fixed) -> Fixed { rounded(i128(a) * b) }

// Returns a * b + c * d, rounded just once.
pub inline fn mul_add(a: Fixed, b: Fixed, c: Fixed, d: Fixed) -> Fixed {
  rounded(i128(a) * b + i128(c) * d)
}

// Returns a * b - c * d, rounded just once.
pub inline fn mul_sub(a: Fixed, b: Fixed, c: Fixed, d: Fixed) -> Fixed {
  rounded(i128(a) * b - i128(c) * d)
}

inline fn rounded(product: i128) -> Fixed { Int(rounded_wide(product)) }

// Rounds a product that may be too large for a Fixed.
pub inline fn rounded_wide(product: i128) -> i128 {
  // `must only panic explicitly` takes this sum for a count, and wouldn't prove that it fits.
  require product <= i128.max_value() - one / 2

  (product + one / 2) >> fraction_bits
}

// Returns a / b, rounded to the nearest unit. The two may have any scale, if it's the same one.
pub fn ratio(a: Int, b: Int) -> Fixed {
  require a >= 0, b > 0, a <= 1024 * b
  claim 0 <= result <= 1024 * one
  claim -b <= 2 * (result * b - a * one) <= b

  Int((i128(a) * one + b / 2) / b)
}

// Returns the square root of a * a - 1, rounded down, which is a sinh if `a` is its cosh.
pub fn sinh_from_cosh(a: Fixed) -> Fixed {
  require one < a <= 1024 * one
  claim 0 <= result <= a
  claim result * result <= a * a - one * one < (result + 1) * (result + 1)

  // Newton's method, from above.
  square = i128(a) * a - i128(one) * one
  var root = a
  while i128(root) * root > square {
    // It never goes below the answer.
    invariant 0 <= root <= a and square < (root + 1) * (root + 1)
    decreases root

    root = Int((root + square / root) / 2)
  }

  root
}

pub const fine_one = 1 << 61

// The sine and cosine of pi / parts, as multiples of 1 / fine_one. The extra bits matter when one
// is divided by the sine of a small angle. The limits are what the proofs need to know of them.
pub data Angle { parts: Int, sin: Int, cos: Int } where are_within_limits(parts, sin, cos)

pub fn are_within_limits(parts: Int, sin: Int, cos: Int) -> Bool {
  fine_one / 319 <= sin <= fine_one / 1000 * most_sine(parts)
    and fine_one / 1000 * least_cosine(parts) <= cos <= fine_one - fine_one / 250_000
    and i128(sin) * sin + i128(cos) * cos <= i128(fine_one) * (fine_one + 64)
}

// These are in thousandths.
table most_sine(parts: Int) -> Int {
  3     => 867
  4     => 708
  5..=6 => 588
  else  => 434
}

table least_cosine(parts: Int) -> Int {
  3     => 499
  4     => 707
  5..=6 => 809
  else  => 900
}

// Every angle is worked out as the program is built, so one that broke its limits would stop that.
const angles: List<Angle> = List.filled_by(1001, parts => taylor.angle(max(parts, 3)))

pub fn Angle.pi_over(parts: Int) -> Angle {
  require 3 <= parts <= 1000
  claim result.parts == parts

  angles[parts]
}

pub inline fn Angle.times_cos(self, x: Int) -> Int {
  require 0 <= x <= fine_one
  claim 0 <= result <= x

  Int((i128(x) * @cos + fine_one / 2) / fine_one)
}

pub fn Angle.twice_cos_squared(self) -> Fixed {
  claim 0 <= result < 2 * one

  ratio(2 * @times_cos(@cos), fine_one)
}
