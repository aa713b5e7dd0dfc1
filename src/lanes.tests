import random
import ./blur { Cause, blurred, is_sure }
import ./model
import ./path { Path }
import ./plain
import ./points { near_rim, to_fixed }
import ./tiling { Tiling }
import ./triangle { Complex }

fn patch_around(middle: Complex, step: Int, mirrors: Mirrors) -> Patch? {
  path = try Path().toward(middle, mirrors.triangle, 100_000)
  Patch(path, middle, 16 * step, mirrors, 100_000)
}

fn missed_around(
  middle: Complex,
  step: Int,
  mirrors: Mirrors,
  motifs: Motifs,
  lanes: Lanes,
) -> Int {
  patch = patch_around(middle, step, mirrors) else return 256
  missed_in(patch, middle, step, mirrors, motifs, lanes)
}

// Returns how many samples the lanes left missing, after checking all the others.
fn missed_in(
  patch: Patch,
  middle: Complex,
  step: Int,
  mirrors: Mirrors,
  motifs: Motifs,
  lanes: Lanes,
) -> Int {
  triangle = mirrors.triangle
  var quick = Samples {}, slow = Samples {}
  lanes.sample(patch, [0; 4], edit quick)
  missed = quick.missing.sum(mask => mask.count_ones())
  expect quick.complete(
    (x, y) => plain.color_near(middle, x * step, y * step, triangle, motifs)
      .map(color => spread(color))
  )
  expect slow.complete(
    (x, y) => plain.color_near(middle, x * step, y * step, triangle, motifs)
      .map(color => spread(color))
  )
  expect quick.quads == slow.quads
  missed
}

test "the lanes give the plain colors, and are sure of nearly all of an ordinary tiling's" {
  (sides, meeting) = each(model.combinations[..] + [(1000, 3), (3, 1000)])
  mirrors = Mirrors(Tiling(sides, meeting))
  motifs: Motifs = [plain.random_motif(each(2, 1024), 20, 1, 0)]
  lanes = Lanes(mirrors, motifs)
  var rng = random.new(5), missed = 0
  for _ in 0..6 {
    (middle, gap) = near_rim(edit rng, furthest: 0.5, range: 1e3)
    missed += missed_around(middle, to_fixed(gap * rng.float() / 30.0), mirrors, motifs, lanes)
  }

  if max(sides, meeting) <= 8 { expect missed < 6 * 256 / 10 }
}

// These squares are wide, so that their samples are in several polygons.
test "the lanes give each sample its own polygon's motif, and are sure of nearly all" {
  (sides, meeting, count) = each(model.combinations_with_turns)
  mirrors = Mirrors(Tiling(sides, meeting))
  motifs = plain.random_motifs(count, 1)
  lanes = Lanes(mirrors, motifs)
  var rng = random.new(13), missed = 0
  for _ in 0..6 {
    (middle, gap) = near_rim(edit rng, furthest: 0.1, range: 100.0)
    missed += missed_around(middle, to_fixed(gap / 25.0), mirrors, motifs, lanes)
  }

  expect missed < 6 * 256 / 10
}

// Each square straddles an edge between two colors, and is half as wide as the one before.
test "the lanes give the plain colors however close to an edge the samples are" {
  (sides, meeting) = each((7, 3), (3, 7), (8, 8))
  mirrors = Mirrors(Tiling(sides, meeting))
  motifs: Motifs = [plain.random_motif(1024, 20, 1, 0)]
  lanes = Lanes(mirrors, motifs)
  var middle = Complex { re: to_fixed(0.6), im: to_fixed(each(0.1, 0.79)) }, step = fixed.one >> 12
  while step > 0 {
    _ = missed_around(middle, step, mirrors, motifs, lanes)
    color = plain.color_near(middle, -8 * step, 0, mirrors.triangle, motifs)
    is_left = plain.color_near(middle, 0, 0, mirrors.triangle, motifs) != color
    middle.im += if is_left { -4 * step } else { 4 * step }
    step /= 2
  }
}

// Each square is around a point on the central polygon's top side. One pixel is all that a motif
// has, so only the turn tells the colors apart.
test "the lanes give the plain motif however close to a side the samples are" {
  (sides, meeting, count) = each((5, 4, 2), (8, 3, 3), (8, 8, 8))
  mirrors = Mirrors(Tiling(sides, meeting))
  motifs: Motifs = List.filled_by(count, i => plain.random_motif(1, 1, 1, i))
  lanes = Lanes(mirrors, motifs)
  var middle = Complex { re: fixed.one / 2, im: to_fixed(0.1) }, step = fixed.one / 16
  while step > 0 {
    if step < fixed.one >> 8 { _ = missed_around(middle, step, mirrors, motifs, lanes) }
    is_below = plain.color_near(middle, 0, 0, mirrors.triangle, motifs) == motifs[0].pixels[0]
    middle.re += if is_below { 4 * step } else { -4 * step }
    step /= 2
  }

  expect plain.color_near(middle, 0, -16, mirrors.triangle, motifs) == motifs[0].pixels[0]
  expect plain.color_near(middle, 0, 64, mirrors.triangle, motifs) == motifs[1].pixels[0]
}

test "the lanes give the plain colors from a patch that's off by all that it allows" {
  (sides, meeting) = each((7, 3), (3, 7), (8, 8))
  cause = each(Cause.all)
  mirrors = Mirrors(Tiling(sides, meeting))
  (width, height) = each((20, 1), (1, 20))
  motifs: Motifs = [plain.random_motif(width, height, 1, 0)]
  lanes = Lanes(mirrors, motifs)
  step = fixed.one / 200
  var rng = random.new(8), answered = 0
  for _ in 0..12 {
    middle = Complex { re: to_fixed(rng.float() - 0.5), im: to_fixed(rng.float() - 0.5) }
    exact = patch_around(middle, step, mirrors) else continue
    patch = blurred(exact, cause, exact.reach() >> (9 + rng.below(4)), edit rng)
    answered += 256 - missed_in(patch, middle, step, mirrors, motifs, lanes)
  }

  expect answered > 256
}

// These squares are wide, so that many of their samples take rounds.
test "the lanes are only sure of a sample whose color is the same with all of the patch's drift" {
  (sides, meeting) = each((7, 3), (3, 7), (5, 4))
  mirrors = Mirrors(Tiling(sides, meeting))
  motif = plain.random_motif(6, 6, 1, 0)
  lanes = Lanes(mirrors, [motif])
  var rng = random.new(11), answered = 0
  for _ in 0..4 {
    middle = Complex { re: to_fixed(rng.float() / 2.0), im: to_fixed(rng.float() / 2.0) }
    exact = patch_around(middle, fixed.one / 100, mirrors) else continue
    patch = Patch { ..exact, drift: exact.reach() >> 10 }
    var sums = Samples {}, missing = Set<(Int, Int)>()
    lanes.sample(patch, [0; 4], edit sums)
    expect sums.complete((x, y) => {
      missing.add((x, y))
      some(0)
    })

    for x in -15..16 by 2 {
      for y in -15..16 by 2 {
        if missing.has((x, y)) { continue }
        (depths, _, _) = patch.land(x, y, mirrors) else panic("no landing")
        expect is_sure(mirrors.place(depths).color_in(motif), depths, patch.drift, mirrors, motif)
        answered += 1
      }
    }
  }

  expect answered > 256
}
