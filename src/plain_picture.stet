// The plain way to paint, which the fast code has to agree with. It reflects every sample of both
// halves step by step, and takes no shortcut.
import ./motif { Color, Motif, Side }
import ./scene { Scene, Steps, inside_is_within_one }
import ./triangle { Complex }
import ./turn { Turn }

// Returns the color at a point of the scene's grid, or none if it reaches the limit.
fn sample(scene: Scene, right: Steps, up: Steps) -> Color? {
  if right * right + up * up >= scene.radius * scene.radius {
    return Color { red: 255, green: 255, blue: 255 }
  }

  proof inside_is_within_one(scene, right, up)
  position = Complex { re: up * scene.step, im: right * scene.step }
  var turn = Turn()
  place =
    try scene.mirrors.triangle.fold(position, scene.limit, mirror => { turn = turn.across(mirror) })
  place.color_in(scene.motifs[turn.motif(scene.motifs.size)])
}

pub fn pixel(scene: Scene, x: Int, y: Int) -> Color? {
  require 0 <= x < scene.size, 0 <= y < scene.size

  (left, top) = (16 * x - scene.radius, scene.radius - 16 * y)
  density = scene.density(left + 8, top - 8)
  var samples = List<Color>()
  for down in 8 / density..16 by 16 / density {
    for along in 8 / density..16 by 16 / density {
      samples.push(try sample(scene, left + along, top - down))
    }
  }

  Motif {
    width: Side.of(samples.size) else panic("a pixel has from 4 to 64 samples"),
    height: 1,
    pixels: samples,
  }.average()
}
