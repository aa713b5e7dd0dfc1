// Paints a pixel on its own, a sample at a time. That's slow, so it's only for what a square's
// patch can't answer for.
import ./limit {
  Mark, exceeds_limit, is_beyond, offset_of, outermost_sample, outermost_sample_decides,
  reaches_limit, sample_reaches_limit,
}
import ./motif { Color, Pixel }
import ./scene {
  Scene, Steps, background, half_pixel, inside_is_within_one, max_extent, steps_per_pixel,
}
import ./shortcut { Shortcut }
import ./square { Square }

// A pixel and its twin. Those that didn't reach the limit have this color.
pub data Cell { pixel: Pixel, mark: Mark }

// Paints one square's pixels. If the square's middle is beyond the limit, it `is_deep`, and one
// sample will probably settle a pixel and its twin.
pub type LonePainter { pub readonly square: Square, is_deep: Bool }

pub inline fn LonePainter.new(scene: Scene, square: Square) -> LonePainter {
  claim result.square == square

  LonePainter { square, is_deep: exceeds_limit(scene, square.right, square.up) }
}

// Returns none if the square doesn't own the pixel. `x` counts from the middle of the picture.
pub fn LonePainter.cell(self, scene: Scene, x: Int, y: Int) -> Cell? {
  require scene.is_near_right_half(x, y)
  claim if result is some(cell) { cell.mark.is_earned(scene, x, y) }

  if not @square.owns(scene, x, y) { return none }
  (right, up) = scene.center_of(scene.size / 2 + x, y)
  (outer_right, outer_up) = outermost_sample(scene, right, up)
  if @is_deep and exceeds_limit(scene, outer_right, outer_up) {
    proof outermost_sample_decides(scene, right, up, scene.limit + 1)
    return Cell { pixel: 0, mark: :both }
  }

  var shortcut = Shortcut(), mark = Mark.neither
  while mark is not :both {
    // The mark is only raised when a side has turned out to reach the limit.
    invariant mark.is_earned(scene, x, y)
    decreases if mark is :neither { 1 } else { 0 }

    if pixel_color(scene, mark.side_to_paint(right), up, edit shortcut) is some(color) {
      return Cell { pixel: color.packed(), mark }
    }

    mark = mark.raised()
  }

  Cell { pixel: 0, mark }
}

// Returns the mean of the samples around a pixel's center, or none if any reaches the limit.
pub fn pixel_color(scene: Scene, right: Steps, up: Steps, edit shortcut: Shortcut) -> Color? {
  require right.abs() <= max_extent, up.abs() <= max_extent
  claim if result is none { reaches_limit(scene, right, up) }

  is_all_outside = scene.gap(max(right.abs() - half_pixel, 0), max(up.abs() - half_pixel, 0)) <= 0
  if is_all_outside { return background }

  density = scene.density(right, up)
  spacing = steps_per_pixel / density
  first = spacing / 2 - half_pixel
  var red = 0, green = 0, blue = 0
  for done in 0..density {
    invariant 0 <= min(red, min(green, blue)) and max(red, max(green, blue)) <= 255 * done * density

    for index in 0..density {
      invariant 0 <= min(red, min(green, blue))
        and max(red, max(green, blue)) <= 255 * (done * density + index)

      // It starts at the outermost sample, which is the likeliest to reach the limit. The columns
      // run up and down in turn, so that each sample is next to the one before.
      column = if right < 0 { done } else { density - 1 - done }
      row = if (done % 2 == 0) == (up < 0) { index } else { density - 1 - index }
      prove first + column * spacing == offset_of(column, density)
      prove first + row * spacing == offset_of(row, density)
      proof sample_reaches_limit(scene, right, up, column, row)
      color = try sample_color(
        scene,
        right + first + column * spacing,
        up + first + row * spacing,
        edit shortcut,
      )
      red += color.red
      green += color.green
      blue += color.blue
    }
  }

  count = density * density
  Color {
    red: u8((red + count / 2) / count),
    green: u8((green + count / 2) / count),
    blue: u8((blue + count / 2) / count),
  }
}

// Returns the color at a point of the grid, or none if it reaches the reflection limit.
pub inline fn sample_color(
  scene: Scene,
  right: Steps,
  up: Steps,
  edit shortcut: Shortcut,
) -> Color? {
  claim if result is none { is_beyond(scene, right, up) }

  if scene.gap(right, up) <= 0 { return background }
  proof inside_is_within_one(scene, right, up)
  shortcut.color_at(scene.position(right, up), scene.mirrors.triangle, scene.motifs, scene.limit)
}
