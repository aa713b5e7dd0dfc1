// What each pixel is when it's painted alone, which the bands are proved to agree with.
//
// This follows one pixel down through the squares that cover it. It takes the same shortcuts as the
// bands do, so it says nothing about whether those are right.
import ./limit { reaches_limit }
import ./lone { Cell, LonePainter }
import ./motif { Color, Motif, Motifs, Pixel }
import ./path { Path }
import ./piece { Piece }
import ./plain_picture
import ./samples { Samples }
import ./scene { PictureSize, Scene, background }
import ./square { Square, course_height, largest_side }
import ./tiling { Tiling }

// The shortcuts never change a pixel, or whether it reaches the limit. This is the one link from
// the file to the plain version that isn't proved. `choice` picks a number of motifs that fits, and
// it wraps around, as `x` and `y` do.
pub proof fn pixels_are_plain(
  tiling: Tiling,
  colors: [[Color; 6]; 8],
  choice: u8,
  size: PictureSize,
  limit: u16,
  x: u32,
  y: u32,
) {
  spec scene = Scene(tiling, motifs_for(tiling, colors, choice), size, limit)
  tested claim color_at(scene, x % size, y % size)
    == plain_picture.pixel(scene, x % size, y % size)?.packed()
}

fn motifs_for(tiling: Tiling, colors: [[Color; 6]; 8], choice: u8) -> Motifs {
  counts = tiling.numbers_that_fit()
  List.filled_by(counts[choice % counts.size], i => Motif {
    width: 3 - i % 2,
    height: 2 + i % 2,
    pixels: copy colors[i][..],
  })
}

// A pixel only loses its color, and is counted, if one of its own samples needs more reflections
// than the limit.
pub proof fn only_the_limit_takes_a_color(scene: Scene, x: Int, y: Int) {
  require 0 <= x < scene.size, 0 <= y < scene.size, color_at(scene, x, y) is none
  claim reaches_limit(scene, 16 * x + 8 - scene.radius, scene.radius - 16 * y - 8)
}

pub spec fn rows(scene: Scene, top: Int, end: Int) -> [[Pixel]] {
  require 0 <= top <= end <= scene.size
  decreases end
  claim result.size == end - top

  if end == top { [] } else { rows(scene, top, end - 1) + [row(scene, end - 1)] }
}

// How many pixels reach the limit in those rows.
pub spec fn limited_in_rows(scene: Scene, top: Int, end: Int) -> Int {
  decreases end - top
  claim 0 <= result <= max(end - top, 0) * 100_000

  if end <= top {
    0
  } else {
    limited_in_rows(scene, top, end - 1) + limited_in_row(scene, end - 1, scene.size)
  }
}

pub proof fn rows_join(scene: Scene, top: Int, middle: Int, end: Int) {
  require 0 <= top <= middle <= end <= scene.size
  decreases end
  claim rows(scene, top, end) == rows(scene, top, middle) + rows(scene, middle, end)
  claim limited_in_rows(scene, top, end)
    == limited_in_rows(scene, top, middle) + limited_in_rows(scene, middle, end)

  if middle < end { rows_join(scene, top, middle, end - 1) }
}

// The picture's row `y`. A pixel that reaches the limit has the motifs' average color.
pub spec fn row(scene: Scene, y: Int) -> [Pixel] {
  opaque

  require 0 <= y < scene.size
  claim result.size == scene.size
  claim every x in 0..scene.size {
    result[x] == (color_at(scene, x, y) else scene.average.packed())
  }

  range_list(0, scene.size).map(x => color_at(scene, x, y) else scene.average.packed())
}

// How many of a row's first `end` pixels reach the limit. Each is counted once.
pub spec fn limited_in_row(scene: Scene, y: Int, end: Int) -> Int {
  decreases end
  claim 0 <= result <= max(end, 0)

  if end <= 0 {
    0
  } else {
    limited_in_row(scene, y, end - 1) + Int(color_at(scene, end - 1, y) is none)
  }
}

// A pixel's color, or none if it reaches the limit. The middle column of a picture whose size is
// odd is its own twin, and counts as on the right.
pub spec fn color_at(scene: Scene, x: Int, y: Int) -> Pixel? {
  if not (0 <= x < scene.size and 0 <= y < scene.size) { return none }
  is_twin = x < scene.size / 2
  cell = cell_at(scene, (if is_twin { scene.size - 1 - x } else { x }) - scene.size / 2, y)
  if cell.mark is :both or (cell.mark is :twin and is_twin) { none } else { cell.pixel }
}

pub spec fn blank() -> Cell { Cell { pixel: background.packed(), mark: :neither } }

// From here on, `x` counts from the middle of the picture.
pub spec fn cell_at(scene: Scene, x: Int, y: Int) -> Cell {
  opaque

  require 0 <= x < scene.size - scene.size / 2, 0 <= y < scene.size
  claim result.mark.is_earned(scene, x, y)

  whole = largest_piece(scene, x / largest_side, y / course_height) else return blank()
  painted(scene, whole, x, y, blank())
}

pub spec fn largest_piece(scene: Scene, index: Int, course: Int) -> Piece? {
  require 0 <= index * largest_side <= scene.size / 2 + course_height,
    0 <= course * course_height < scene.size

  square = Square(scene, index * largest_side, course * course_height)
  Piece(square, scene, path_before(scene, index, course))
}

// The path that a course's square is given by the ones before it.
pub spec fn path_before(scene: Scene, index: Int, course: Int) -> Path {
  require 0 <= index,
    (index - 1) * largest_side <= scene.size / 2 + course_height,
    0 <= course * course_height < scene.size
  decreases index

  if index == 0 { return Path() }
  before = path_before(scene, index - 1, course)
  square = Square(scene, (index - 1) * largest_side, course * course_height)
  if Piece(square, scene, before) is some(whole) { whole.path } else { before }
}

pub spec fn covers(square: Square, x: Int, y: Int) -> Bool {
  square.x <= x < square.x + square.side
    and square.y <= y < square.y + min(square.side, course_height)
}

// What a piece and its parts make of a cell that they cover.
pub spec fn painted(scene: Scene, piece: Piece, x: Int, y: Int, before: Cell) -> Cell {
  opaque

  require piece.fits(scene), covers(piece.square, x, y)
  decreases piece.square.side
  claim if piece.has_earned_mark(scene) {
    result.mark == before.mark or result.mark.is_earned(scene, x, y)
  }

  square = piece.square
  var cell = before
  if square.side <= course_height {
    cell = painted_itself(scene, piece, x, y, before)
    if needs_no_parts(scene, piece) { return cell }
  }

  part = piece.part(scene, rightward_to(square, x), upward_to(square, y)) else return cell
  painted(scene, part, x, y, cell)
}

// What the piece makes of it before any of its parts do.
pub spec fn painted_itself(scene: Scene, piece: Piece, x: Int, y: Int, before: Cell) -> Cell {
  opaque

  require piece.fits(scene), covers(piece.square, x, y), piece.square.side <= course_height
  claim if piece.has_earned_mark(scene) {
    result.mark == before.mark or result.mark.is_earned(scene, x, y)
  }

  cell = Cell { ..before, mark: before.mark.joined(piece.mark) }
  if piece.mark is :both { return cell }
  if piece.flat_color(scene) is some(color) { return Cell { ..cell, pixel: color.packed() } }
  (sparsest, densest) = piece.square.densities(scene)
  if not (sparsest <= piece.square.density() <= densest) { return cell }
  sampled(scene, piece, x, y, cell)
}

pub spec fn needs_no_parts(scene: Scene, piece: Piece) -> Bool {
  piece.mark is :both
    or piece.flat_color(scene) is not none
    or piece.square.densities(scene).1 <= piece.square.density()
}

pub spec fn rightward_to(square: Square, x: Int) -> Int {
  if x < square.x + square.side / 2 { -1 } else { 1 }
}

pub spec fn upward_to(square: Square, y: Int) -> Int {
  if square.side > course_height { 0 } else if y < square.y + square.side / 2 { 1 } else { -1 }
}

pub spec fn sampled(scene: Scene, piece: Piece, x: Int, y: Int, before: Cell) -> Cell {
  require piece.fits(scene), covers(piece.square, x, y), piece.square.side <= 8
  claim result.mark == before.mark or result.mark.is_earned(scene, x, y)

  sums = piece.sums(scene) else return alone(scene, piece.square, x, y, before)
  if not takes_mean(scene, piece.square, x, y) { return before }
  Cell { ..before, pixel: mean_at(sums, piece.square.side, x - piece.square.x, y - piece.square.y) }
}

// Whether a pixel gets the mean of its square's samples.
pub spec fn takes_mean(scene: Scene, square: Square, x: Int, y: Int) -> Bool {
  require scene.is_near_right_half(x, y)

  not square.is_mixed(scene) or square.owns(scene, x, y)
}

pub spec fn alone(scene: Scene, square: Square, x: Int, y: Int, before: Cell) -> Cell {
  require square.fits(scene), covers(square, x, y)

  LonePainter(scene, square).cell(scene, x, y) else before
}

spec fn mean_at(sums: Samples, side: Int, x: Int, y: Int) -> Pixel {
  require side == 2 or side == 4 or side == 8, 0 <= x < side, 0 <= y < side

  match side {
    8 => sums.means_of_4()[8 * y + x]
    4 => sums.means_of_16()[4 * y + x]
    else => sums.means_of_64()[2 * y + x]
  }
}
