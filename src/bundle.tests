import random
import ./model
import ./points { near_rim, to_fixed, to_float }
import ./tiling { Tiling }

// The proof would allow a bundle that always gave up.
test "a bundle takes no more reflections than its corners, and a small one mostly takes them all" {
  (sides, meeting) = each(model.combinations)
  triangle = Triangle(Tiling(sides, meeting))
  var rng = random.new(2), finished = 0
  for _ in 0..100 {
    (middle, gap) = near_rim(edit rng, furthest: 1.0, range: 100.0)
    (right, up) = (to_float(middle.im), to_float(middle.re))
    for half_side in [gap / 4.0, gap / 40.0, gap / 100_000.0] {
      bundle = Bundle(middle, to_fixed(half_side / 63.0), 63)
      least = bundle.least_reflections(triangle, 1000)
      expect bundle.least_reflections(triangle, 5) == min(least, 5)
      for (x, y) in [(-1.0, -1.0), (-1.0, 1.0), (1.0, -1.0), (1.0, 1.0)] {
        corner = model.land(sides, meeting, right + x * half_side, up + y * half_side)
        expect least <= corner.reflections
      }

      is_small = half_side < gap / 1000.0
      if is_small and least == model.land(sides, meeting, right, up).reflections { finished += 1 }
    }
  }

  expect finished > 80
}
