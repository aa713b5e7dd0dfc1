// Works out the color of each pixel.
import ./fixed { Fixed }
import ./motif { Color, Motif }
import ./tiling { Tiling }
import ./triangle { Complex, Triangle }

// In a larger picture, a sample could be too close to the rim for the fixed-point arithmetic.
pub const max_size = 100_000

pub type PictureSize = Int where 1 <= it <= max_size

// Samples are placed on a grid with this many steps to a pixel. Its origin is the disk's center.
const steps_per_pixel = 16

const background = Color { red: 255, green: 255, blue: 255 }

// All that decides what a picture looks like. The picture is a square, which the disk just fits in.
pub type Scene {
  pub readonly size: PictureSize,
  triangle: Triangle,
  motif: Motif,
  average: Color,
  limit: Size,
  radius: Int,  // of the disk, in steps
  step: Fixed,  // as a share of the radius
}

pub fn Scene.new(tiling: Tiling, take motif: Motif, size: PictureSize, limit: Size) -> Scene {
  radius = size * steps_per_pixel / 2
  average = motif.average()

  // The step is rounded down, so that no sample is pushed over the rim.
  Scene {
    size,
    triangle: Triangle(tiling),
    motif,
    average,
    limit,
    radius,
    step: fixed.one / radius,
  }
}

// `limited` counts the pixels that reached the reflection limit.
pub data Row { pixels: List<Color>, limited: Size }

pub fn Scene.paint_row(self, y: Int) -> Row {
  require 0 <= y < @size

  var row = Row { pixels: List.filled(@size, background), limited: 0 }
  top = @radius - y * steps_per_pixel
  for x in 0..@size {
    left = x * steps_per_pixel - @radius
    if @sample(left + steps_per_pixel / 2, top - steps_per_pixel / 2) is some(color) {
      row.pixels[x] = color
    } else {
      row.pixels[x] = @average
      row.limited += 1
    }
  }

  row
}

// Returns the color at a point of the grid, or none if it reaches the reflection limit.
fn Scene.sample(self, right: Int, up: Int) -> Color? {
  if right * right + up * up >= @radius * @radius { return background }
  position = Complex { re: up * @step, im: right * @step }
  @motif.color_at(try @triangle.fold(position, @limit, _ => {}))
}
