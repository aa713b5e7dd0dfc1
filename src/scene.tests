import ./model

// Three columns and two rows, all different.
const patchwork = Motif {
  width: 3,
  height: 2,
  pixels: List.filled_by(6, i => Color { red: u8(50 * i), green: u8(i % 2 * 200), blue: 7 }),
}

const patchwork_average = Color { red: 125, green: 100, blue: 7 }

// Returns the model's color at a position that's measured in pixels from the top left corner.
fn model_sample(counts: (Int, Int), size: Int, limit: Int, x: F64, y: F64) -> Color? {
  (right, up) = (2.0 * x / F64(size) - 1.0, 1.0 - 2.0 * y / F64(size))
  if right * right + up * up >= 1.0 { return Color { red: 255, green: 255, blue: 255 } }
  landing = model.land(counts.0, counts.1, right, up)
  if landing.reflections > limit { return none }
  column = (landing.across * 3.0).to_int_clamped(0, 2)
  patchwork.pixels[if landing.outward > 0.5 { column } else { 3 + column }]
}

fn model_row(counts: (Int, Int), size: Int, limit: Int, y: Int) -> Row {
  colors = List.filled_by(size, x => model_sample(counts, size, limit, F64(x) + 0.5, F64(y) + 0.5))
  Row {
    pixels: colors.map(color => color else patchwork_average),
    limited: colors.count(color => color is none),
  }
}

// These have no mirror along a diagonal, where a sample on it could be counted on either side.
test "rows have the model's colors, and its count of pixels at the limit" {
  counts = each((7, 3), (3, 7), (5, 4), (6, 4))
  limit = each(0, 9, 1000)
  scene = Scene(Tiling(counts.0, counts.1), patchwork, 40, limit)
  for y in 0..40 { expect scene.paint_row(y) == model_row(counts, 40, limit, y) }
}
