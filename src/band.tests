import sim
import ./model
import ./motif { Motifs }
import ./plain
import ./plain_picture
import ./tiling { Tiling }

fn expect_plain_band(scene: Scene, top: Int, height: BandHeight) {
  (rows, counted) = plain.fast_rows(scene, top, height)
  expect rows.size == height
  var limited = 0
  for y, row in rows {
    expect row.size == scene.size
    for x in 0..scene.size {
      color = plain_picture.pixel(scene, x, top + y)
      expect row[x] == (color else scene.average).packed()
      if color is none { limited += 1 }
    }
  }

  expect counted == limited
}

// Generates the motifs, the size, the limit and the rows.
fn expect_plain_generated_band(tiling: Tiling, motif_count: Int, seed: u32) {
  motifs: Motifs = List.filled_by(motif_count, i => {
    plain.random_motif(1 + Sim.below(20), 1 + Sim.below(20), 1 + Sim.below(12), seed + 1000 * i)
  })

  size = 1 + Sim.below(sim.one_of([4, 20, 80]))
  limit = sim.one_of([Sim.below(4), Sim.below(40), 1000, 1000])
  top = Sim.below(size)
  height = 1 + Sim.below(min(size - top, sim.one_of([3, max_height])))
  expect_plain_band(Scene(tiling, motifs, size, limit), top, height)
}

test "generated bands have the plain colors, and the plain count at the limit" (seed: u32) {
  (sides, meeting) = sim.one_of(model.combinations)
  expect_plain_generated_band(Tiling(sides, meeting), 1, seed)
}

test "so do generated bands with several motifs" (seed: u32) {
  (sides, meeting, count) = sim.one_of(model.combinations_with_turns)
  expect_plain_generated_band(Tiling(sides, meeting), count, seed)
}

test "with no reflections allowed, only the triangle right of the axis is painted" {
  size = each(20, 21)
  expect_plain_band(Scene(Tiling(5, 4), [plain.random_motif(3, 3, 1, 0)], size, 0), 0, 16)
}

test "a pixel in the middle column is counted once, and its neighbors each for themselves" {
  (size, limit) = (each(1, 3, 7), each(0, 1, 4))
  expect_plain_band(Scene(Tiling(7, 3), [plain.random_motif(3, 3, 1, 0)], size, limit), 0, size)
}

// These are wide enough to have every density, and squares that the lines between them cross.
test "bands of a larger picture have the plain colors" {
  (sides, meeting, top) = each((7, 3, 30), (5, 4, 341), (3, 7, 690), (8, 8, 200))
  motif = plain.random_motif(40, 30, 7, 0)
  expect_plain_band(Scene(Tiling(sides, meeting), [motif], 700 + sides, 1000), top, 9)
}

// With blocks of 100, each motif is one color, so that many squares are filled.
test "bands of a larger picture have the plain colors of several motifs" {
  (sides, meeting, count, top) = each((8, 3, 3, 30), (5, 4, 2, 341), (4, 5, 5, 690), (8, 8, 8, 200))
  motifs = plain.random_motifs(count, each(7, 100))
  expect_plain_band(Scene(Tiling(sides, meeting), motifs, 700 + sides, 1000), top, 3)
}

// Whole squares are beyond these limits, or have just their twins beyond them, at every density.
test "bands of a larger picture have the plain colors and count at a low limit" {
  (sides, meeting, count, limit, top) = each(
    (7, 3, 1, 0, 290),
    (7, 3, 1, 4, 341),
    (7, 3, 1, 14, 100),
    (3, 7, 1, 22, 650),
    (5, 4, 2, 7, 200),
    (8, 8, 8, 9, 500),
  )
  motifs = plain.random_motifs(count, each(1, 100))
  expect_plain_band(Scene(Tiling(sides, meeting), motifs, 700 + sides, limit), top, 3)
}

// The top row is all within a pixel of the rim, and these columns reach to where it leaves the
// disk.
test "the largest picture has the plain colors at its rim" {
  set_time_limit(120s)
  (sides, meeting, count) = each((7, 3, 1), (8, 8, 1), (3, 1000, 1), (8, 8, 4))
  motifs: Motifs = List.filled_by(count, i => plain.random_motif(50, 50, 1, 2500 * i))
  scene = Scene(Tiling(sides, meeting), motifs, 100_000, 100_000)
  row = plain.fast_rows(scene, 0, 1).0[0]
  for x in 49_680..50_320 by 53 { expect row[x] == plain_picture.pixel(scene, x, 0)?.packed() }
}

test "the largest counts have the plain colors" {
  (sides, meeting) = each(model.extreme_combinations)
  scene = Scene(Tiling(sides, meeting), [plain.random_motif(5, 5, 1, 0)], 9, each(1000, 100_000))
  expect_plain_band(scene, 3, 1)
}

test "the largest counts have the plain colors of several motifs" {
  (sides, meeting, count) = each((1000, 3, 3), (3, 1000, 2), (1000, 1000, 8))
  expect_plain_band(Scene(Tiling(sides, meeting), plain.random_motifs(count, 1), 9, 100_000), 3, 1)
}
