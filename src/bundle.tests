import math { tau }
import random
import ./model
import ./tiling { Tiling }

fn to_fixed(x: F64) -> Fixed { (x * F64(fixed.one)).to_int() else panic("not in the disk") }

// The proof would allow a bundle that always gave up.
test "a bundle takes no more reflections than its corners, and a small one mostly takes them all" {
  (sides, meeting) = each(model.combinations)
  triangle = Triangle(Tiling(sides, meeting))
  var rng = random.new(2), finished = 0
  for _ in 0..100 {
    (gap, angle) = (F64(0.01).pow(rng.float()), tau * rng.float())
    (right, up) = ((1.0 - gap) * angle.sin(), (1.0 - gap) * angle.cos())
    middle = Complex { re: to_fixed(up), im: to_fixed(right) }
    for half_side in [gap / 4.0, gap / 40.0, gap / 100_000.0] {
      bundle = Bundle(middle, to_fixed(half_side / 63.0), 63)
      least = bundle.least_reflections(triangle, 1000)
      expect bundle.least_reflections(triangle, 5) == min(least, 5)
      for (x, y) in [(-1.0, -1.0), (-1.0, 1.0), (1.0, -1.0), (1.0, 1.0)] {
        corner = model.land(sides, meeting, right + x * half_side, up + y * half_side)
        expect least <= corner.reflections
      }

      is_small = half_side < gap / 1000.0
      if is_small and least == model.land(sides, meeting, right, up).reflections { finished += 1 }
    }
  }

  expect finished > 80
}
