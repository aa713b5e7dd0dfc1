// A square, with the reflections that lead to it or near it. This works out a square's colors from
// the scene alone, and band.stet stores them.
import ./limit { Mark, mark_for }
import ./lone { sample_color }
import ./motif { Color }
import ./patch { Offset, Patch }
import ./path { Path }
import ./samples { Samples, Spread, spread }
import ./scene { Scene, background }
import ./shortcut { Shortcut }
import ./square { Square }

// Each of its pixels has at least this `mark`.
pub data Piece { square: Square, path: Path, patch: Patch?, mark: Mark = :neither }

// Whether some of it is in the scene's disk.
pub fn Piece.fits(self, scene: Scene) -> Bool {
  @square.fits(scene) and @square.widest_gap(scene) > 0
}

pub spec fn Piece.has_earned_mark(self, scene: Scene) -> Bool {
  require @square.fits(scene)

  @square.is_placed(scene) and @mark.is_earned_by_all(scene, @square)
}

// Returns none if the square is all outside the disk.
pub fn Piece.new(square: Square, scene: Scene, neighbor: Path) -> Piece? {
  require square.fits(scene)
  claim if result is some(piece) { piece.square == square and piece.fits(scene) }
  claim if result is some(piece) and square.is_placed(scene) { piece.has_earned_mark(scene) }

  if square.widest_gap(scene) <= 0 { return none }
  Piece { square, path: neighbor, patch: none }.with_own_path(scene)
}

// Looks for the square's own path, going on from the one that it was handed, and makes a patch of
// that. If there's no such path, it keeps the path and any patch that it was handed.
inline fn Piece.with_own_path(self, scene: Scene) -> Piece {
  proved require @square.fits(scene)

  found = path_for(@square, scene, @path)
  mark = @mark.joined(mark_for(@square, scene, found))
  path = found else return Piece { ..self, mark }
  Piece { square: @square, path, patch: patch_for(@square, scene, path, mark), mark }
}

// Going on from a neighbor's path can take more reflections than starting afresh, which matters if
// they come near the limit.
inline fn path_for(square: Square, scene: Scene, neighbor: Path) -> Path? {
  proved require square.fits(scene)

  anchor = square.anchor(scene)
  neighbor.toward(anchor, scene.mirrors.triangle, scene.limit / 2)
    else Path().toward(anchor, scene.mirrors.triangle, scene.limit)
}

inline fn patch_for(square: Square, scene: Scene, path: Path, mark: Mark) -> Patch? {
  proved require square.fits(scene)

  // The path and the rounds are within the limit, and so is an unmarked twin's extra reflection.
  claim if result is some(patch) {
    path.reflections + 3 * patch.rounds + Int(mark is :neither) <= scene.limit
  }

  middle = scene.position(square.right, square.up)
  Patch(path, middle, square.half_side_in_disk(scene), scene.mirrors, mark.most_reflections(scene))
}

// Returns the piece for `Square.part`, or none if that's all outside the disk.
pub fn Piece.part(self, scene: Scene, rightward: Int, upward: Int) -> Piece? {
  require @square.side >= 4, -1 <= rightward <= 1, -1 <= upward <= 1
  require @fits(scene)
  claim if result is some(piece) {
    piece.square == @square.part(rightward, upward) and piece.fits(scene)
  }

  claim if result is some(piece)
      and @has_earned_mark(scene)
      and @square.has_part(rightward, upward) {
    piece.has_earned_mark(scene)
  }

  square = @square.part(rightward, upward)
  if square.widest_gap(scene) <= 0 { return none }
  if @mark is :both {
    return Piece { square, path: @path, patch: none, mark: :both }
  }

  inherited = @patch?.part(rightward, upward)
  if inherited is some(part) and part.is_centered() {
    Piece { square, path: @path, patch: inherited, mark: @mark }
  } else if square.narrowest_gap(scene) > 0
      and inherited?.centered(scene.mirrors) is some(centered) {
    Piece { square, path: @path, patch: centered, mark: @mark }
  } else {
    Piece { square, path: @path, patch: inherited, mark: @mark }.with_own_path(scene)
  }
}

// Smaller squares are only used where the triangles are small too, so they're seldom flat.
const smallest_flat = 8

pub inline fn Piece.flat_color(self, scene: Scene) -> Color? {
  claim if result is not none { @square.side >= 8 }

  // Only a square that's all in the disk is filled.
  claim if result is not none {
    right = @square.right.abs() + 8 * @square.side
    up = @square.up.abs() + 8 * @square.side
    right * right + up * up < scene.radius * scene.radius
  }

  if @square.side < smallest_flat or @square.narrowest_gap(scene) <= 0 { return none }
  patch = try @patch
  own = patch.turn.motif(scene.motifs.size)
  scene.flats[own]?.color_of(patch, scene.motifs[own])
}

// Returns the sums of the square's samples. It's none if there's no patch, or if one of them or its
// twin reaches the limit, and the piece's mark doesn't say so.
pub fn Piece.sums(self, scene: Scene) -> Samples? {
  require @fits(scene), @square.side <= 8
  claim never panics
  claim terminates

  patch = try @patch
  var sums = Samples {}, shortcut = Shortcut()
  if @square.narrowest_gap(scene) > 0 {
    scene.lanes.sample(patch, [0; 4], edit sums)
  } else {
    outside = @square.samples_outside(scene)
    scene.lanes.sample(patch, outside, edit sums)
    sums.add_all(outside, background)
  }

  if sums.complete((x, y) => sample(scene, @square, @mark, patch, x, y, edit shortcut)) {
    sums
  } else {
    none
  }
}

// Returns the color of a sample in the disk and its twin, or none if either reaches the limit. A
// twin that's already marked doesn't matter.
fn sample(
  scene: Scene,
  square: Square,
  mark: Mark,
  patch: Patch,
  x: Offset,
  y: Offset,
  edit shortcut: Shortcut,
) -> Spread? {
  if patch.pixel_at(x, y, scene.mirrors, scene.motifs) is some((own, column, row)) {
    // The lanes' copy of the motif is the one that's in the cache.
    return scene.lanes.colors[scene.lanes.starts[own] + row * scene.motifs[own].width + column]
  }

  (right, up) = square.sample_at(x, y)
  spread(try sample_color(scene, mark.side_to_paint(right), up, edit shortcut))
}
