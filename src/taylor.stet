// Works out sines and cosines. This only runs while the program is built.
import ./fixed { Angle, fine_one }

const fine_pi = 0x6487_ed51_10b4_611a

// Returns the angle pi / parts, by summing the Taylor series.
pub fn angle(parts: Int) -> Angle {
  radians = fine_pi / parts
  var sin = 0, cos = 0, term = fine_one, power = 0
  while term != 0 {
    match power % 4 {
      0 => cos += term
      1 => sin += term
      2 => cos -= term
      else => sin -= term
    }

    power += 1
    term = Int(i128(term) * radians / fine_one / power)
  }

  Angle { parts, sin, cos }
}
