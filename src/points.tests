// Helpers for making positions in the disk.
import math { tau }
import random
import ./fixed { Fixed }
import ./triangle { Complex }

pub fn to_fixed(x: F64) -> Fixed { (x * F64(fixed.one)).to_int() else panic("not in the disk") }
pub fn to_float(x: Fixed) -> F64 { F64(x) / F64(fixed.one) }

pub fn polar(length: F64, angle: F64) -> Complex {
  Complex { re: to_fixed(length * angle.cos()), im: to_fixed(length * angle.sin()) }
}

// Returns a random position, and its distance from the rim. That's from `furthest` down to `range`
// times less, and is as likely to be tiny as large.
pub fn near_rim(edit rng: random.Rng, furthest: F64, range: F64) -> (Complex, F64) {
  gap = furthest * (1.0 / range).pow(rng.float())
  (polar(1.0 - gap, tau * rng.float()), gap)
}
