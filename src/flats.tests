import random
import sim
import ./blur { Cause, blurred, is_sure }
import ./model
import ./path { Path }
import ./plain
import ./points { near_rim, to_fixed }
import ./tiling { Tiling }
import ./triangle { Complex }
import ./turn { Turn }

fn any_span(cells: Int) -> Span {
  first = Sim.below(cells)
  Span { first, last: first + Sim.below(cells - first) }
}

test "a rectangle is called one color just when it is" (seed: u32) {
  motif = plain.random_motif(1 + Sim.below(9), 1 + Sim.below(9), 1 + Sim.below(6), seed)
  flats = Flats(Mirrors(Tiling(5, 4)), motif) else panic("too many edges")
  (columns, rows) = (any_span(motif.width), any_span(motif.height))
  var colors = Set<Color>()
  for up in rows.first..=rows.last {
    for right in columns.first..=columns.last { colors.add(motif.pixel(right, up)) }
  }

  expect flats.is_one_color(columns, rows) == (colors.size == 1)
}

test "a square that's called flat has that color all around its edge, and many are" {
  (sides, meeting) = each(model.combinations)
  mirrors = Mirrors(Tiling(sides, meeting))
  motif = plain.random_motif(12, 9, 3, 0)
  flats = Flats(mirrors, motif) else panic("too many edges")
  var rng = random.new(6), found = 0
  for _ in 0..100 {
    (middle, gap) = near_rim(edit rng, furthest: 0.9, range: 1e3)
    step = to_fixed(gap * F64(1e-2).pow(rng.float()) / 20.0)
    path = Path().toward(middle, mirrors.triangle, 10_000) else continue
    patch = Patch(path, middle, 2 * step, mirrors, 10_000) else continue
    color = flats.color_of(patch, motif) else continue
    found += 1
    for x in -2..=2 {
      for y in -2..=2 {
        expect plain.color_near(middle, x * step, y * step, mirrors.triangle, [motif]) == color
      }
    }
  }

  expect found > 5
}

test "a patch that's off by all that it allows is only called flat with its true color" {
  (sides, meeting) = each((7, 3), (3, 7), (8, 8))
  cause = each(Cause.all)
  mirrors = Mirrors(Tiling(sides, meeting))
  motif = plain.random_motif(each(1, 6), each(1, 6), 1, 0)
  flats = Flats(mirrors, motif) else panic("too many edges")
  var rng = random.new(7), found = 0
  for _ in 0..400 {
    middle = Complex { re: to_fixed(rng.float() - 0.5), im: to_fixed(rng.float() - 0.5) }
    path = Path().toward(middle, mirrors.triangle, 1000) else panic("no path")
    exact = Patch(path, middle, 1 << 20, mirrors, 1000) else continue
    patch = blurred(exact, cause, exact.reach() >> (5 + rng.below(5)), edit rng)
    color = flats.color_of(patch, motif) else continue
    found += 1
    expect plain.color_near(middle, 0, 0, mirrors.triangle, [motif]) == color
  }

  expect found > 20
}

fn any_slope(edit rng: random.Rng) -> Slope {
  var terms = [0; 3]
  for edit term in terms {
    term = (rng.below(201) - 100) * rng.below(2) * (fixed.one >> 14)
  }

  middle = (10 + rng.below(90)) * (fixed.one >> 9)
  Slope { middle, right: terms[0], up: terms[1], curve: terms[2] }
}

// These patches are made up, so that any one of their terms can be what crosses an edge.
test "a flat patch has its color at its middle, sides and corners, with all its error" {
  mirrors = Mirrors(Tiling(each(3, 7), 7))
  (width, height) = each((5, 1), (1, 5))
  motif = plain.random_motif(width, height, 1, 0)
  flats = Flats(mirrors, motif) else panic("too many edges")
  var rng = random.new(10), found = 0
  for _ in 0..1500 {
    (axis, spoke, side) = (any_slope(edit rng), any_slope(edit rng), any_slope(edit rng))
    error = rng.below(2) * (fixed.one >> (7 + rng.below(3)))
    patch = Patch {
      axis,
      spoke,
      side,
      rounds: 0,
      rounding: error / 2,
      drift: error / 2,
      turn: Turn(),
    }

    color = flats.color_of(patch, motif) else continue
    found += 1
    for x in [-15, 0, 15] {
      for y in [-15, 0, 15] {
        (depths, _, _) = patch.land(x, y, mirrors) else panic("not in the triangle")
        expect is_sure(color, depths, error, mirrors, motif)
      }
    }
  }

  expect found > 100
}

test "a detailed motif has no table" {
  pixels = List.filled_by(300 * 300, i => Color { red: u8(i % 2), green: 0, blue: 0 })
  expect Flats(Mirrors(Tiling(5, 4)), Motif { width: 300, height: 300, pixels }) is none
}
