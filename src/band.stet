// Paints a few whole rows of the picture at a time.
//
// Only their right half is worked on. A sample on the left starts by crossing the axis, and is then
// exactly the one on the right. So the two differ only where that one reflection breaks the limit.
import cpu/simd512
import ./motif { Pixel }
import ./scene { Scene, background }
import ./shortcut { Shortcut }

pub const max_height = 16

pub type BandHeight = Int where 1 <= it <= max_height

// This bit marks a pixel whose twin on the left reached the limit.
const twin_is_limited: u32 = 1 << 24

// `limited` counts the pixels on both sides that reached the reflection limit.
pub type Band {
  pub readonly height: BandHeight,
  pub readonly limited: Size = 0,
  top: Int,
  width: Int,
  pixels: List<u32>,
  shortcut: Shortcut = Shortcut(),
}

pub fn Band.new(scene: Scene, top: Int, height: BandHeight) -> Band {
  require 0 <= top <= scene.size - height

  width = scene.size.ceil_div(2)
  var band = Band { height, top, width, pixels: List.filled(width * height, background.packed()) }
  for y in 0..height {
    for x in 0..width { band.paint_pixel(scene, x, y) }
  }

  band
}

// Paints a pixel and its twin, a sample at a time. `x` counts from the middle of the picture.
fn Band.paint_pixel(edit self, scene: Scene, x: Int, y: Int) {
  (right, up) = scene.center_of(scene.size / 2 + x, @top + y)
  edit pixel = @pixels[y * @width + x]
  if scene.pixel(-right, up, edit @shortcut) is some(color) {
    pixel = color.packed()
    return
  }

  // The middle column of a picture whose size is odd is its own twin.
  color = scene.pixel(right, up, edit @shortcut)
  pixel = (color else scene.average).packed() | twin_is_limited
  @limited += if color is none and right != 0 { 2 } else { 1 }
}

// Fills `row` with both halves of one of the band's rows.
pub fn Band.copy_row(self, scene: Scene, y: Int, edit row: [Pixel]) {
  require 0 <= y < @height, row.size == scene.size

  half = @pixels[y * @width..][..scene.size.ceil_div(2)]
  copy_left(half, scene.average.packed(), edit row[..half.size])
  copy_right(half, edit row[scene.size / 2..])
}

simd fn copy_left(half: [u32], average: Pixel, edit left: [Pixel]) {
  require left.size == half.size

  simd512.enable()
  for x in 0..half.size {
    twin = half[half.size - 1 - x]
    left[x] = if twin < twin_is_limited { twin } else { average }
  }
}

simd fn copy_right(half: [u32], edit right: [Pixel]) {
  require right.size == half.size

  simd512.enable()
  for x in 0..half.size { right[x] = half[x] % twin_is_limited }
}
