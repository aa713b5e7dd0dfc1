// Helpers for comparing the fast code with the plain way to paint.
import random
import ./band { Band }
import ./motif { Color, Motif, Pixel }
import ./runs { Runs }
import ./scene { Scene }
import ./triangle { Complex, Triangle }

// Returns the color at an offset from a position, with no limit to speak of.
pub fn color_near(
  middle: Complex,
  right: Int,
  up: Int,
  triangle: Triangle,
  motif: Motif,
) -> Color? {
  triangle.fold(middle.plus(Complex { re: up, im: right }), 100_000, _ => {})?.color_in(motif)
}

// Returns a motif of random colors, in square blocks.
pub fn random_motif(width: Int, height: Int, block: Int, seed: Int) -> Motif {
  Motif {
    width,
    height,
    pixels: List.filled_by(width * height, i => {
      var rng = random.new(seed + i / width / block * width + i % width / block)
      Color { red: u8(rng.below(256)), green: u8(rng.below(256)), blue: u8(rng.below(256)) }
    }),
  }
}

// Returns the rows that the fast code paints, and how many pixels it counts at the limit.
pub fn fast_rows(scene: Scene, top: Int, height: Int) -> (List<List<Pixel>>, Int) {
  band = Band(scene, top, height)
  var rows = List<List<Pixel>>(), limited = 0, half = Runs(), runs = Runs()
  for y in top..top + height {
    limited += band.find_row(scene, y, edit half, edit runs)
    var bytes = List<u8>()
    runs.add_bytes(edit bytes)
    rows.push(
      bytes.chunks(3).map(rgb => Color { red: rgb[0], green: rgb[1], blue: rgb[2] }.packed())
    )
  }

  (rows, limited)
}
