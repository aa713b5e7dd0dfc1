import math { pi }
import ./lone { pixel_color }
import ./model
import ./motif { Motif }
import ./plain
import ./shortcut { Shortcut }

// Three columns and two rows, all different.
const patchwork = Motif {
  width: 3,
  height: 2,
  pixels: List.filled_by(6, i => Color { red: u8(50 * i), green: u8(i % 2 * 200), blue: 7 }),
}

// Each has 20 more blue than the one before.
fn patchworks(count: Int) -> Motifs {
  List.filled_by(count, i => Motif {
    ..patchwork,
    pixels: patchwork.pixels.map(color => Color { ..color, blue: u8(7 + 20 * i) }),
  })
}

fn patchworks_average(count: Int) -> Color {
  Color { red: 125, green: 100, blue: u8(7 + 10 * (count - 1)) }
}

// The sides, the polygons at a corner, and the motifs.
type Counts = (Int, Int, Int)

// Returns the model's color at a position that's measured in pixels from the top left corner.
fn model_sample(counts: Counts, size: Int, limit: Int, x: F64, y: F64) -> Color? {
  (right, up) = (2.0 * x / F64(size) - 1.0, 1.0 - 2.0 * y / F64(size))
  if right * right + up * up >= 1.0 { return Color { red: 255, green: 255, blue: 255 } }
  landing = model.land(counts.0, counts.1, right, up)
  if landing.reflections > limit { return none }
  column = (landing.across * 3.0).to_int_clamped(0, 2)
  color = patchwork.pixels[if landing.outward > 0.5 { column } else { 3 + column }]
  Color { ..color, blue: u8(7 + 20 * landing.motif(counts.2)) }
}

fn model_pixel(counts: Counts, size: Int, limit: Int, x: Int, y: Int, density: Int) -> Color? {
  offsets = List.filled_by(density, i => (F64(i) + 0.5) / F64(density))
  var samples = List<Color>()
  for down in offsets {
    for along in offsets {
      samples.push(try model_sample(counts, size, limit, F64(x) + along, F64(y) + down))
    }
  }

  Motif { width: density, height: density, pixels: samples }.average()
}

fn Scene.density_of_pixel(self, x: Int, y: Int) -> Int {
  @density(16 * x + 8 - @radius, @radius - 16 * y - 8)
}

fn expect_model_row(counts: Counts, size: Int, limit: Int, y: Int) {
  scene = Scene(Tiling(counts.0, counts.1), patchworks(counts.2), size, limit)
  colors =
    List.filled_by(size, x => model_pixel(counts, size, limit, x, y, scene.density_of_pixel(x, y)))
  (rows, limited) = plain.fast_rows(scene, y, 1)
  expect rows == [colors.map(color => (color else patchworks_average(counts.2)).packed())]
  expect limited == colors.count(color => color is none)
}

// These have no mirror along a diagonal, where a sample on it could be counted on either side.
test "rows have the model's colors, and its count of pixels at the limit" {
  counts = each((7, 3, 1), (3, 7, 1), (5, 4, 1), (6, 4, 1), (5, 4, 2), (6, 4, 4), (10, 3, 3))
  limit = each(0, 9, 1000)

  // The large picture has every density, and the small ones have every way to meet the rim.
  for y in [0, 100, 499] { expect_model_row(counts, 800, limit, y) }
  for size in [1, 2, 11] {
    for y in 0..size { expect_model_row(counts, size, limit, y) }
  }
}

test "sampling gets denser as triangles shrink past 1024 and 64 pixels" {
  (sides, meeting) = each(model.combinations)
  scene = Scene(Tiling(sides, meeting), [patchwork], 2001, 0)
  hyperbolic_area = pi - pi / 2.0 - pi / F64(sides) - pi / F64(meeting)
  for x in 0..=1000 {
    from_center = F64(1000 - x) / 1000.5
    area = hyperbolic_area * (1000.5 * (1.0 - from_center * from_center) / 2.0).powi(2)
    match scene.density_of_pixel(x, 1000) {
      2 => expect area > 1000.0
      4 => expect 62.0 < area < 1025.0
      other => expect other == 8 and area < 65.0
    }
  }
}

// With so many sides, the estimate from the scale at the center is always far too large.
test "the center's sampling goes by the disk's share for each triangle, and 1024 or 64 is enough" {
  (sides, size, density) = each(
    (77, 111, 8),
    (77, 112, 4),
    (77, 447, 4),
    (77, 448, 2),
    (1000, 403, 8),
    (1000, 404, 4),
    (1000, 1614, 4),
    (1000, 1615, 2),
  )
  expect Scene(Tiling(sides, 1000), [patchwork], size, 0).density(0, 0) == density
}

test "the largest picture has the model's colors at its rim" {
  counts = each((7, 3, 1), (5, 4, 1), (3, 1000, 1), (1000, 1000, 1), (8, 3, 3), (1000, 1000, 8))
  scene = Scene(Tiling(counts.0, counts.1), patchworks(counts.2), max_size, 100_000)
  var shortcut = Shortcut()

  // The rim passes through the corner that's 30,000 pixels right of the center and 40,000 above it.
  for x in 79_997..=80_000 {
    pixel = pixel_color(scene, 16 * x + 8 - scene.radius, 16 * 40_000 - 8, edit shortcut)
    expect pixel == model_pixel(counts, max_size, 100_000, x, 10_000, 8)
  }
}
