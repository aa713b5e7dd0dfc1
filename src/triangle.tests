import math { pi, tau }
import random
import ./model
import ./points { near_rim, polar, to_float }

fn Share.is_about(self, x: F64) -> Bool { (F64(@part) / F64(@whole) - x).abs() < 1e-4 }

fn Triangle.mirrors_crossed(self, position: Complex) -> List<Mirror> {
  var crossed = List<Mirror>()
  expect @fold(position, 100_000, mirror => crossed.push(mirror)) is not none
  crossed
}

test "points land where the model says, from the center to a hair from the rim" {
  (sides, meeting) = each(model.all_combinations)
  triangle = Triangle(Tiling(sides, meeting))
  var rng = random.new(1)
  for _ in 0..200 {
    (position, _) = near_rim(edit rng, furthest: 1.0, range: 1e6)
    expected = model.land(sides, meeting, to_float(position.im), to_float(position.re))
    var reflections = 0
    place = triangle.fold(position, 100_000, _ => { reflections += 1 }) else panic("no landing")
    expect place.across.is_about(expected.across) and place.outward.is_about(expected.outward)
    expect reflections == expected.reflections
  }
}

// Polygons are counted by their triangles, of which each has two at a corner.
test "a walk around the center passes every side, and one around a corner every polygon" {
  (sides, meeting) = each(model.combinations)
  triangle = Triangle(Tiling(sides, meeting))
  corner = polar(model.corner_distance(sides, meeting), pi / F64(sides))
  for (middle, count) in [(polar(0.0, 0.0), sides), (corner, meeting)] {
    var triangles = Set<List<Mirror>>()
    for step in 0..500 {
      offset = polar(1e-4, tau * (F64(step) + 0.3) / 500.0)
      triangles.add(triangle.mirrors_crossed(Complex {
        re: middle.re + offset.re,
        im: middle.im + offset.im,
      }))
    }

    expect triangles.size == 2 * count
  }
}

test "a point that's exactly on a mirror lands" {
  (sides, meeting) = each(model.combinations)
  triangle = Triangle(Tiling(sides, meeting))
  for spoke in 0..2 * sides {
    for length in [0.0, 0.1, model.corner_distance(sides, meeting), 0.99, 0.999_999] {
      position = polar(length, pi * F64(spoke) / F64(sides))
      expect triangle.mirrors_crossed(position).size < 500
    }
  }
}

test "a point may use every reflection that the limit allows, and no more" {
  triangle = Triangle(Tiling(7, 3))
  position = polar(0.99, 2.0)
  needed = triangle.mirrors_crossed(position).size
  expect triangle.fold(position, needed, _ => {}) is not none
  expect triangle.fold(position, needed - 1, _ => {}) is none
}
