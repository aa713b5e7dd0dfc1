import ./motif { Color, Motif }
import ./tiling { Tiling }

type SmallSize = Int where 1 <= it <= 12

fn written(scene: Scene, format: Format, strip_height: StripHeight) -> (List<u8>, Int) {
  var file = List<u8>()
  limited = write(scene, format, strip_height, bytes => file.extend(bytes))
  (file, limited)
}

test "any strip height gives the same bytes and the same count" (
  size: SmallSize,
  format: Format,
  strip_height: StripHeight,
  limit: u8,
  colors: [Color; 4],
) {
  scene = Scene(Tiling(5, 4), Motif { width: 2, height: 2, pixels: copy colors[..] }, size, limit)
  expect written(scene, format, strip_height) == written(scene, format, 1)
}
