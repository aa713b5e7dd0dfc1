// The plain way to paint, which the fast code has to agree with. It reflects every sample of both
// halves step by step, and takes no shortcut.
import random
import ./band { Band }
import ./motif { Color, Motif, Pixel }
import ./runs { Runs }
import ./scene { Scene }
import ./triangle { Complex, Triangle }

// Returns the color at a point of the scene's grid, or none if it reaches the limit.
pub fn sample(scene: Scene, right: Int, up: Int) -> Color? {
  if right * right + up * up >= scene.radius * scene.radius {
    return Color { red: 255, green: 255, blue: 255 }
  }

  position = Complex { re: up * scene.step, im: right * scene.step }
  scene.mirrors.triangle.fold(position, scene.limit, _ => {})?.color_in(scene.motif)
}

// Returns the color at an offset from a position, with no limit to speak of.
pub fn color_near(
  middle: Complex,
  right: Int,
  up: Int,
  triangle: Triangle,
  motif: Motif,
) -> Color? {
  triangle.fold(middle.plus(Complex { re: up, im: right }), 100_000, _ => {})?.color_in(motif)
}

pub fn pixel(scene: Scene, x: Int, y: Int) -> Color? {
  (left, top) = (16 * x - scene.radius, scene.radius - 16 * y)
  density = scene.density(left + 8, top - 8)
  var samples = List<Color>()
  for down in 8 / density..16 by 16 / density {
    for along in 8 / density..16 by 16 / density {
      samples.push(try sample(scene, left + along, top - down))
    }
  }

  Motif { width: density, height: density, pixels: samples }.average()
}

// Returns a motif of random colors, in square blocks.
pub fn random_motif(width: Int, height: Int, block: Int, seed: Int) -> Motif {
  Motif {
    width,
    height,
    pixels: List.filled_by(width * height, i => {
      var rng = random.new(seed + i / width / block * width + i % width / block)
      Color { red: u8(rng.below(256)), green: u8(rng.below(256)), blue: u8(rng.below(256)) }
    }),
  }
}

// Returns the rows that the fast code paints, and how many pixels it counts at the limit.
pub fn fast_rows(scene: Scene, top: Int, height: Int) -> (List<List<Pixel>>, Int) {
  band = Band(scene, top, height)
  var rows = List<List<Pixel>>(), limited = 0, half = Runs(), runs = Runs()
  for y in top..top + height {
    limited += band.find_row(scene, y, edit half, edit runs)
    var bytes = List<u8>()
    runs.add_bytes(edit bytes)
    rows.push(
      bytes.chunks(3).map(rgb => Color { red: rgb[0], green: rgb[1], blue: rgb[2] }.packed())
    )
  }

  (rows, limited)
}
