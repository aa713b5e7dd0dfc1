// Works out sines and cosines. This only runs while the program is built.
import ./fixed { Angle, are_within_limits, fine_one }

const fine_pi = 0x6487_ed51_10b4_611a

// Any later ones would round to 0.
const terms = 24

// Returns the angle pi / parts, by summing the Taylor series.
pub fn angle(parts: Int) -> Angle {
  require parts >= 3

  radians = fine_pi / parts
  var sin = i128(0), cos = i128(0), term = fine_one
  for power in 0..terms {
    invariant 0 <= term <= 2 * fine_one and (power > 0 or term == fine_one)
    invariant max(sin.abs(), cos.abs()) <= power * 2 * fine_one

    match power % 4 {
      0 => cos += term
      1 => sin += term
      2 => cos -= term
      else => sin -= term
    }

    term = Int(i128(term) * radians / fine_one) / (power + 1)
  }

  if not (0 <= sin <= fine_one
      and 0 <= cos <= fine_one
      and are_within_limits(parts, Int(sin), Int(cos))) {
    panic("the angle breaks the limits that the proofs rely on")
  }

  Angle { parts, sin: Int(sin), cos: Int(cos) }
}
