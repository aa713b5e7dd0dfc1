import random
import ./model
import ./points { near_rim, to_float }
import ./triangle { Triangle }

test "a point has the model's motif, from the center to a hair from the rim" {
  (sides, meeting) = each(model.combinations[..] + [(4, 7), (4, 840), (1000, 1000)])
  tiling = Tiling(sides, meeting)
  triangle = Triangle(tiling)
  var rng = random.new(12)
  for _ in 0..100 {
    (position, _) = near_rim(edit rng, furthest: 1.0, range: 1e6)
    var turn = Turn()
    expect triangle.fold(position, 100_000, mirror => { turn = turn.across(mirror) }) is not none
    expected = model.land(sides, meeting, to_float(position.im), to_float(position.re))
    for count in tiling.numbers_that_fit() { expect turn.motif(count) == expected.motif(count) }
  }
}

test "the motifs stay in order however long a walk around a corner goes on, either way" {
  (count, step) = (each(1..=8), each(1, -1))
  var turn = if step == 1 { Turn() } else { Turn().across(:spoke) }
  for passed in 0..2000 {
    expect turn.motif(count) == (step * passed).floor_mod(count)
    turn = turn.across(:side).across(:spoke)
  }
}
