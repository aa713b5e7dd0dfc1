import math { tau }
import random
import ./blur { Cause, blurred }
import ./model
import ./plain
import ./points { near_rim, polar, to_fixed }
import ./tiling { Tiling }

// The path is walked outward along a row and its square is cut up, as in a band.
test "a patch lands where the plain fold does, to within a hundredth of the error that it allows" {
  (sides, meeting) = each(model.all_combinations)
  tiling = Tiling(sides, meeting)
  mirrors = Mirrors(tiling)
  triangle = mirrors.triangle
  var rng = random.new(4), landed = 0
  for _ in 0..60 {
    (near, gap) = near_rim(edit rng, furthest: 0.5, range: 1e4)
    middle = Complex { ..near, im: near.im / 16 * 16 }  // The walk has to end exactly there.
    step = to_fixed(gap * rng.float() / 100.0)
    var path = Path()
    for part in 0..=16 {
      stop = Complex { ..middle, im: middle.im / 16 * part }
      path = path.toward(stop, triangle, 100_000) else path
    }

    whole = Patch(path, middle, 64 * step, mirrors, 100_000) else continue
    quarter = whole.part(1, -1) else panic("no part")
    patch = (quarter.centered(mirrors) else quarter).part(1, 0) else panic("no part")
    for _ in 0..10 {
      (x, y) = (rng.below(31) - 15, rng.below(31) - 15)
      (depths, error, _) = patch.land(x, y, mirrors) else continue
      position = middle.plus(Complex { re: (y - 32) * step, im: (x + 48) * step })
      var plain_turn = Turn()
      expected = triangle.fold(position, 100_000, mirror => {
        plain_turn = plain_turn.across(mirror)
      }) else panic("no landing")

      for count in tiling.numbers_that_fit() {
        expect patch.land(x, y, mirrors, count) == (depths, error, plain_turn.motif(count))
      }

      place = mirrors.place(depths)

      // The patch may have been scaled up by a power of 4.
      whole_length = fixed.mul(expected.outward.whole, triangle.sin)
      zoom = 2
        * ((F64(place.outward.whole) / F64(whole_length)).log2() / 2.0).round()
          .to_int_clamped(0, 24)
      expect 100 * (place.across.part - (expected.across.part << zoom)).abs() < error
      expect 100 * (place.across.whole - (expected.across.whole << zoom)).abs() < error
      expect 100 * (place.outward.whole - (whole_length << zoom)).abs() < error
      landed += 1
    }
  }

  expect landed > if max(sides, meeting) <= 40 { 300 } else { 0 }
}

test "a patch answers for ordinary samples, and only where their twins are within the limit" {
  mirrors = Mirrors(Tiling(7, 3))
  motif = plain.random_motif(50, 50, 1, 0)
  middle = polar(0.99, 1.0)
  step = fixed.one / 5000
  path = Path().toward(middle, mirrors.triangle, 1000) else panic("no path")
  expect Patch(path, middle, 16 * step, mirrors, path.reflections - 1) is none

  // One reflection is kept back for the twins.
  limit = path.reflections + each(1, 3, 4, 7, 100)
  patch = Patch(path, middle, 16 * step, mirrors, limit - 1) else panic("no patch")
  var answered = 0
  for x in -15..16 by 2 {
    for y in -15..16 by 2 {
      (_, right, up) = patch.pixel_at(x, y, mirrors, [motif]) else continue
      twin = middle.plus(Complex { re: y * step, im: x * step }).conjugate()
      expect mirrors.triangle.fold(twin, limit, _ => {})?.color_in(motif) == motif.pixel(right, up)
      answered += 1
    }
  }

  expect answered > 0 and (answered == 256) == (patch.rounds >= 2)
}

test "centering a patch lands its middle, and spends the rounds that it takes" {
  mirrors = Mirrors(Tiling(7, 3))
  patch =
    Patch(Path(), polar(0.4, -0.2), fixed.one / 100, mirrors, each(6, 1000)) else panic("no patch")
  centered = patch.centered(mirrors) else panic("not centered")
  expect not patch.is_centered() and centered.is_centered()
  expect centered.rounds < patch.rounds and centered.rounding > patch.rounding
  expect Patch { ..patch, rounds: 0 }.centered(mirrors) is none
}

test "a patch that's off by all that it allows only answers with the plain pixel" {
  (sides, meeting, count) = each((7, 3, 1), (3, 7, 1), (8, 8, 1), (8, 3, 3), (8, 8, 8))
  cause = each(Cause.all)
  mirrors = Mirrors(Tiling(sides, meeting))
  motifs: Motifs = List.filled_by(count, i => plain.random_motif(10 + i, 10 - i, 1, 100 * i))
  step = fixed.one / 200
  var rng = random.new(9), answered = 0
  for _ in 0..40 {
    middle = polar(0.7 - 0.6 * rng.float(), tau * rng.float())
    path = Path().toward(middle, mirrors.triangle, 1000) else panic("no path")
    exact = Patch(path, middle, 16 * step, mirrors, 1000) else continue
    patch = blurred(exact, cause, exact.reach() >> (9 + rng.below(4)), edit rng)
    for _ in 0..50 {
      (x, y) = (rng.below(31) - 15, rng.below(31) - 15)
      (own, right, up) = patch.pixel_at(x, y, mirrors, motifs) else continue
      expect plain.color_near(middle, x * step, y * step, mirrors.triangle, motifs)
        == motifs[own].pixel(right, up)
      answered += 1
    }
  }

  expect answered > 100
}
