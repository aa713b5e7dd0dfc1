import ./motif { Color, Motif }
import ./plain
import ./tiling { Tiling }

type SmallSize = Int where 1 <= it <= 12

fn written(scene: Scene, format: Format, strip_height: StripHeight) -> (List<u8>, Int) {
  var file = List<u8>()
  limited = write(Frozen.of(scene), format, strip_height, bytes => file.extend(bytes))
  (file, limited)
}

test "any strip height gives the same bytes and the same count" (
  size: SmallSize,
  format: Format,
  strip_height: StripHeight,
  limit: u8,
  colors: [Color; 4],
) {
  scene = Scene(Tiling(5, 4), Motif { width: 2, height: 2, pixels: copy colors[..] }, size, limit)
  expect written(scene, format, strip_height) == written(scene, format, 1)
}

test "bands of every height give the same bytes" {
  scene = Scene(Tiling(7, 3), plain.random_motif(9, 9, 3, 0), 37, 1000)
  expect written(scene, :png, each(3, 8, 21, 36, 63, 64, 100_000)) == written(scene, :png, 37)
}
