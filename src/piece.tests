import ./plain
import ./tiling { Tiling }

// A tile's own patch never looks flat there, since no triangle reaches the rim. So this gives every
// tile one that does.
test "a tile is only filled if all of it is in the disk" {
  scene = Scene(Tiling(5, 4), [plain.random_motif(1, 1, 1, 0)], 200, 1000)
  flat = Patch(Path(), scene.position(20, 100), scene.step, scene.mirrors, 1000)
  (side, up) = (each(8, 16), each(0, 900, -1400))
  for right in 0..1700 by 50 {
    square = Tile { side, x: 0, y: 0, right, up }
    (far_right, far_up) = (right + 8 * side, up.abs() + 8 * side)
    is_inside = far_right * far_right + far_up * far_up < 1600 * 1600
    expect (Piece { square, path: Path(), patch: flat }.flat_color(scene) is not none) == is_inside
  }
}
