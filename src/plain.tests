// Helpers for comparing the fast code with the plain way to paint.
import random
import ./band { Band }
import ./motif { Color, Motif, Motifs, Pixel }
import ./runs { Runs }
import ./scene { Scene }
import ./triangle { Complex, Triangle }
import ./turn { Turn }

// Returns the color at a position, or none if it's more than `limit` reflections away.
pub fn color_at(position: Complex, triangle: Triangle, motifs: Motifs, limit: Size) -> Color? {
  var turn = Turn()
  place = try triangle.fold(position, limit, mirror => { turn = turn.across(mirror) })
  place.color_in(motifs[turn.motif(motifs.size)])
}

// Returns the color at an offset from a position, with no limit to speak of.
pub fn color_near(
  middle: Complex,
  right: Int,
  up: Int,
  triangle: Triangle,
  motifs: Motifs,
) -> Color? {
  color_at(middle.plus(Complex { re: up, im: right }), triangle, motifs, 100_000)
}

// Returns a motif of random colors, in square blocks.
pub fn random_motif(width: Int, height: Int, block: Int, seed: Int) -> Motif {
  Motif {
    width,
    height,
    pixels: List.filled_by(width * height, i => {
      var rng = random.new(seed + i / width / block * width + i % width / block)
      Color { red: u8(rng.below(256)), green: u8(rng.below(256)), blue: u8(rng.below(256)) }
    }),
  }
}

// Returns random motifs, which all differ in their width and their height.
pub fn random_motifs(count: Int, block: Int) -> Motifs {
  List.filled_by(count, i => random_motif(3 + 5 * i, 20 - 2 * i, block, 1000 * i))
}

// Returns the rows that the fast code paints, and how many pixels it counts at the limit.
pub fn fast_rows(scene: Scene, top: Int, height: Int) -> (List<List<Pixel>>, Int) {
  band = Band(scene, top, height)
  var rows = List<List<Pixel>>(), limited = 0, half = Runs(), runs = Runs()
  for y in top..top + height {
    limited += band.find_row(scene, y, edit half, edit runs)
    var bytes = List<u8>()
    runs.add_bytes(edit bytes)
    rows.push(
      bytes.chunks(3).map(rgb => Color { red: rgb[0], green: rgb[1], blue: rgb[2] }.packed())
    )
  }

  (rows, limited)
}
