import ./model
import ./motif { Color, Motif }
import ./plain
import ./tiling { Tiling }

type SmallSize = Int where 1 <= it <= 12

fn written(
  scene: Scene,
  format: Format,
  strip_height: StripHeight,
  comment: Comment? = none,
) -> (List<u8>, Int) {
  var file = List<u8>()
  limited =
    write(Frozen.of(scene), format, comment, strip_height, bytes => file.extend(bytes)).limited
  (file, limited)
}

test "any strip height gives the same bytes and the same count" (
  size: SmallSize,
  format: Format,
  strip_height: StripHeight,
  limit: u8,
  colors: [Color; 4],
) {
  scene = Scene(Tiling(5, 4), [Motif { width: 2, height: 2, pixels: copy colors[..] }], size, limit)
  expect written(scene, format, strip_height) == written(scene, format, 1)
}

test "bands of every height give the same bytes" {
  scene = Scene(Tiling(7, 3), [plain.random_motif(9, 9, 3, 0)], 37, 1000)
  expect written(scene, :png, each(3, 8, 21, 36, 63, 64, 100_000)) == written(scene, :png, 37)
}

// `write` panics if it starts a band that's more than a strip ahead of the file.
test "a picture is passed on in pieces, none of which is more than a strip" {
  scene = Frozen.of(Scene(Tiling(7, 3), [plain.random_motif(1, 1, 1, 0)], 90, 0))
  strip_height = each(1, 3, 9, 70)
  var sizes = List<Int>()
  _ = write(scene, :ppm, none, strip_height, bytes => sizes.push(bytes.size))
  expect sizes[1..].sum() == 90 * 90 * 3 and sizes[1..].all(size => size <= strip_height * 90 * 3)
}

test "a strip's bands are as high as they can be, and enough for the cores" {
  expect Pace(256, 4) == Pace { band_height: 16, at_once: 16 }
  expect Pace(100_000, 2) == Pace { band_height: 16, at_once: 8 }
  expect Pace(3, 4) == Pace { band_height: 1, at_once: 3 }
}

// Otherwise `write` would paint them again, on one core.
test "the bands that are painted ahead are all the ones that the file needs" {
  scene = Frozen.of(Scene(Tiling(7, 3), [plain.random_motif(2, 2, 1, 0)], 37, 0))
  var progress = Progress.start(scene, :png, none, _ => {})
  paint_ahead(scene, :png, each(1, 9, 256), encoded => {
    expect progress.is_ready_for(encoded)
    progress.add_band(encoded, _ => {})
  })

  expect progress.rows == 37
}

test "several motifs give the same bytes for any strip height" {
  scene = Scene(Tiling(8, 3), plain.random_motifs(3, 3), 37, 12)
  expect written(scene, :png, each(1, 8, 21, 64)) == written(scene, :png, 37)
}

test "one motif gives the same bytes and count, however many times it's given" {
  (sides, meeting, count) = each(model.combinations_with_turns)
  (tiling, motif, limit) = (Tiling(sides, meeting), plain.random_motif(9, 7, 2, 0), each(9, 1000))
  expect written(Scene(tiling, List.filled(count, motif), 21, limit), :ppm, 256)
    == written(Scene(tiling, [motif], 21, limit), :ppm, 256)
}

test "as many pixels reach the limit with several motifs as with one" {
  (sides, meeting, count) = each(model.combinations_with_turns)
  (tiling, motifs, limit) = (Tiling(sides, meeting), plain.random_motifs(count, 2), each(3, 9))
  expect written(Scene(tiling, motifs, 21, limit), :ppm, 256).1
    == written(Scene(tiling, [motifs[0]], 21, limit), :ppm, 256).1
}

test "a PPM's comment follows its first line, and changes nothing else" (comment: Comment) {
  scene = Scene(Tiling(7, 3), [plain.random_motif(2, 2, 1, 0)], 3, 1000)
  (bare, file) = (written(scene, :ppm, 256).0, written(scene, :ppm, 256, comment).0)
  expect file == concat(["P6\n# {comment}\n", bare[3..]])
}

test "a PNG's comment follows its IHDR chunk, and changes nothing else" {
  scene = Scene(Tiling(7, 3), [plain.random_motif(2, 2, 1, 0)], 3, 1000)
  (bare, file) = (written(scene, :png, 256).0, written(scene, :png, 256, "é".repeat(200)).0)
  size: [u8; 4] = [0, 0, 0x01, 0x9c]
  zlibs_crc: [u8; 4] = [0xaa, 0xbf, 0x49, 0x17]
  chunk = concat([size, "iTXtComment\0\0\0\0\0", "é".repeat(200), zlibs_crc])
  expect file == concat([bare[..33], chunk, bare[33..]])
}
