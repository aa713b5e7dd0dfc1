import random
import ./model
import ./motif { Motif }
import ./plain
import ./points { near_rim }
import ./tiling { Tiling }

// Every pixel is different.
fn numbered_motifs(side: Int, count: Int = 1) -> Motifs {
  List.filled_by(count, own => Motif {
    width: side,
    height: side,
    pixels: List.filled_by(side * side, i => Color {
      red: u8(i / side),
      green: u8(i % side),
      blue: u8(own),
    }),
  })
}

// Its distance from the rim goes down to less than the largest picture can have.
fn random_position(edit rng: random.Rng) -> Complex {
  near_rim(edit rng, furthest: 1.0, range: 1e13).0
}

fn between(a: Complex, b: Complex) -> Complex {
  Complex { re: (a.re + b.re) / 2, im: (a.im + b.im) / 2 }
}

// Halving the gap between two colors starts with jumps across the disk, and ends with neighbors
// that are as close to an edge as the arithmetic can get.
test "the shortcut gives the plain color, even right at an edge" {
  (sides, meeting, count) = each(
    model.all_combinations.map(((p, q)) => (p, q, 1))
      + model.combinations_with_turns
      + [(1000, 1000, 8)]
  )
  triangle = Triangle(Tiling(sides, meeting))
  motifs = numbered_motifs(each(2, 100), count)
  limit = each(12, 10_000)
  var rng = random.new(2), shortcut = Shortcut()
  for _ in 0..10 {
    var near = random_position(edit rng), far = random_position(edit rng)
    near_color = plain.color_at(near, triangle, motifs, limit)
    expect shortcut.color_at(near, triangle, motifs, limit) == near_color
    for _ in 0..56 {
      middle = between(near, far)
      color = plain.color_at(middle, triangle, motifs, limit)
      expect shortcut.color_at(middle, triangle, motifs, limit) == color
      if color == near_color { near = middle } else { far = middle }
    }
  }
}

test "following a path is off by less than a hundredth of its margin" {
  (sides, meeting) = each(model.all_combinations)
  triangle = Triangle(Tiling(sides, meeting))
  var rng = random.new(3), paths_kept = 0
  for _ in 0..200 {
    position = random_position(edit rng)
    var shortcut = Shortcut()
    (slow, _) = shortcut.find_path(position, triangle, 100_000, 1) else panic("no landing")
    if shortcut.path.reflections == 0 { continue }

    paths_kept += 1
    quick = triangle.place(shortcut.path.follow(position) else panic("too large"))
    for (a, b) in [(slow.across, quick.across), (slow.outward, quick.outward)] {
      expect 100 * max((a.part - b.part).abs(), (a.whole - b.whole).abs()) < shortcut.margin
    }
  }

  expect paths_kept > 20
}

test "along a row, nearly every position can take the path of the one before" {
  triangle = Triangle(Tiling(7, 3))
  motifs = numbered_motifs(100)
  var shortcut = Shortcut(), taken = 0
  for x in -900..900 {
    position = Complex { re: -fixed.one / 3, im: fixed.one / 1000 * x }
    if shortcut.try_path(position, triangle, motifs) is not none { taken += 1 }
    expect shortcut.color_at(position, triangle, motifs, 1000) is not none
  }

  expect taken > 1750
}

test "a path that's longer than the limit isn't taken" {
  triangle = Triangle(Tiling(7, 3))
  position = Complex { re: -fixed.one / 3, im: fixed.one / 2 }
  var shortcut = Shortcut()
  expect shortcut.color_at(position, triangle, numbered_motifs(2), 1000) is not none
  expect shortcut.color_at(position, triangle, numbered_motifs(2), 1) is none
}
