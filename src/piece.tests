import ./plain
import ./tiling { Tiling }

// A square's own patch never looks flat there, since no triangle reaches the rim. So this gives
// every square one that does.
test "a square is only filled if all of it is in the disk" {
  scene = Scene(Tiling(5, 4), [plain.random_motif(1, 1, 1, 0)], 200, 1000)
  flat = Patch(Path(), scene.position(20, 100), scene.step, scene.mirrors, 1000)
  (side, up) = (each(8, 16), each(0, 900, -1400))
  for right in 0..1700 by 50 {
    square = Square { side, x: 0, y: 0, right, up }
    (far_right, far_up) = (right + 8 * side, up.abs() + 8 * side)
    is_inside = far_right * far_right + far_up * far_up < 1600 * 1600
    expect (Piece { square, path: Path(), patch: flat }.flat_color(scene) is not none) == is_inside
  }
}

// Triangles fan out from the center, and each takes one more reflection than the one before. This
// square is in the middle of the fourth, where that is wide enough for a bundle to be sure.
test "a square is marked as a whole if it's beyond the limit, or if its twin is" {
  (limit, mark) = each((2, Mark.both), (3, Mark.twin), (4, Mark.neither))
  scene = Scene(Tiling(7, 3), [plain.random_motif(1, 1, 1, 0)], 14_400, limit)
  whole = Piece(Square(scene, 1536, 7200), scene, Path()) else panic("not in the disk")
  part = whole.part(scene, 1, 0) else panic("not in the disk")
  expect whole.mark == mark and part.mark == mark
  expect (part.patch is none) == (mark is :both)
}
