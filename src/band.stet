// Paints a few whole rows of the picture at a time.
//
// Only their right half is worked on, since the left is its mirror image but for the limit (see
// limit.stet).
//
// That half is painted a square at a time, from the axis to the rim. Each square tries the
// reflections of the one before, and is cut into quarters until it's all beyond the limit, or has
// one color or dense enough samples.
//
// What a square makes of a pixel mustn't depend on the band, which only chooses the rows to keep.
// That is why strips can't show in the picture, whether or not the shortcuts are right.
import ./limit { Mark }
import ./lone { Cell, LonePainter }
import ./motif { Pixel }
import ./path { Path }
import ./picture { covers, painted, takes_mean }
import ./piece { Piece }
import ./runs { Runs }
import ./scene { Scene, background }
import ./square { Square, course_height, largest_side }

pub const max_height = course_height

pub type BandHeight = Int where 1 <= it <= max_height

// The right half of a row. It has no marks until one of its pixels reaches the limit.
data HalfRow { pixels: List<Pixel>, marks: List<Mark> = [] }
  where marks.size == 0 or marks.size == pixels.size

pub type Band { top: Size, width: Size, rows: List<HalfRow> }
  claim @width % course_height == 0
  claim every row in @rows { row.pixels.size == @width }

spec fn Band.is_shaped_like(self, other: Band) -> Bool {
  @top == other.top and @width == other.width and @rows.size == other.rows.size
}

// Whether it has all of a square's columns, or else those of a wide square's first parts.
spec fn Band.has_room_for(self, square: Square) -> Bool {
  if square.side >= course_height {
    square.x % course_height == 0 and square.x < @width
  } else {
    square.x + square.side <= @width
  }
}

spec fn HalfRow.cell(self, x: Int) -> Cell {
  Cell { pixel: @pixels.get(x) else 0, mark: @marks.get(x) else :neither }
}

spec fn Band.cell(self, x: Int, y: Int) -> Cell {
  if @rows.get(y - @top) is some(row) { row.cell(x) } else { picture.blank() }
}

// Whether it's what `change` makes of each of an earlier band's cells.
spec fn Band.is_after(self, before: Band, change: fn(Int, Int, Cell) -> Cell) -> Bool {
  @is_shaped_like(before) and every y in @top..@top + @rows.size {
    every x in 0..@width { @cell(x, y) == change(x, y, before.cell(x, y)) }
  }
}

// Whether it has the picture's row `y`, just as that is when each pixel is painted alone.
pub spec fn Band.has_row(self, scene: Scene, y: Int) -> Bool {
  @top <= y < min(@top + @rows.size, scene.size)
    and scene.size - scene.size / 2 <= @width
    and every x in 0..scene.size - scene.size / 2 { @cell(x, y) == picture.cell_at(scene, x, y) }
}

pub fn Band.new(scene: Scene, top: Int, height: BandHeight) -> Band {
  require 0 <= top <= scene.size - height
  claim every y in top..top + height { result.has_row(scene, y) }

  width = scene.size.ceil_div(2).round_up(course_height)
  rows = List.filled_by(height, _ => HalfRow { pixels: List.filled(width, background.packed()) })
  var band = Band { top, width, rows }
  for course in top / course_height..(top + height).ceil_div(course_height) {
    invariant every y in top..top + height {
      every x in 0..scene.size - scene.size / 2 {
        band.cell(x, y)
          == if y / course_height < course { picture.cell_at(scene, x, y) } else { picture.blank() }
      }
    }

    band.paint_course(scene, course)
  }

  band
}

fn Band.paint_course(edit self, scene: Scene, course: Size) {
  require course * course_height < scene.size, @width <= scene.size / 2 + course_height
  proved require @top + @rows.size <= scene.size, scene.size - scene.size / 2 <= @width
  proved require every y in @top..@top + @rows.size {
    every x in 0..scene.size - scene.size / 2 {
      y / course_height != course or @cell(x, y) == picture.blank()
    }
  }

  claim @is_shaped_like(old self)
  claim every y in @top..@top + @rows.size {
    every x in 0..scene.size - scene.size / 2 {
      @cell(x, y)
        == if y / course_height == course {
          picture.cell_at(scene, x, y)
        } else {
          (old self).cell(x, y)
        }
    }
  }

  var path = Path()
  for index in 0..@width.ceil_div(largest_side) {
    invariant @is_shaped_like(old self) and path == picture.path_before(scene, index, course)
    invariant every y in @top..@top + @rows.size {
      every x in 0..scene.size - scene.size / 2 {
        @cell(x, y)
          == if y / course_height == course and x / largest_side < index {
            picture.cell_at(scene, x, y)
          } else {
            (old self).cell(x, y)
          }
      }
    }

    whole =
      Piece(Square(scene, index * largest_side, course * course_height), scene, path) else continue
    path = whole.path
    @paint(scene, whole)
  }
}

// These return the first of a square's rows that the band has, and the one after the last.
inline fn Band.first_row(self, square: Square) -> Int { max(square.y, @top) }

inline fn Band.end_row(self, square: Square) -> Int {
  min(square.y + square.side, @top + @rows.size)
}

// Paints the pixels whose samples are at least as dense as the square's.
fn Band.paint(edit self, scene: Scene, piece: Piece) {
  proved require piece.fits(scene), @has_room_for(piece.square)
  claim @is_after(old self, (x, y, cell) => if covers(piece.square, x, y) {
    painted(scene, piece, x, y, cell)
  } else {
    cell
  })

  square = piece.square
  if square.side > course_height {
    @paint_part(scene, piece, -1, 0)
    @paint_part(scene, piece, 1, 0)
    return
  }

  if @paint_own(scene, piece) { return }
  @paint_part(scene, piece, -1, 1)
  @paint_part(scene, piece, 1, 1)
  @paint_part(scene, piece, -1, -1)
  @paint_part(scene, piece, 1, -1)
}

// Paints what a square doesn't leave to its parts, and returns whether that's all of it.
inline fn Band.paint_own(edit self, scene: Scene, piece: Piece) -> Bool {
  require piece.square.side <= course_height
  proved require piece.fits(scene), @has_room_for(piece.square)
  claim result == picture.needs_no_parts(scene, piece)
  claim result or piece.square.side >= 4
  claim @is_after(old self, (x, y, cell) => if covers(piece.square, x, y) {
    picture.painted_itself(scene, piece, x, y, cell)
  } else {
    cell
  })

  square = piece.square
  if piece.mark is not :neither {
    @mark(square, piece.mark)
    if piece.mark is :both { return true }
  }

  if piece.flat_color(scene) is some(color) {
    @fill(square, color.packed())
    return true
  }

  (sparsest, densest) = square.densities(scene)
  if sparsest <= square.density() <= densest { @sample(scene, piece) }
  densest <= square.density()
}

fn Band.paint_part(edit self, scene: Scene, whole: Piece, rightward: Int, upward: Int) {
  require whole.square.side >= 4, rightward == -1 or rightward == 1, -1 <= upward <= 1
  proved require whole.fits(scene), @has_room_for(whole.square)
  claim @is_after(
    old self,
    (x, y, cell) => if whole.part(scene, rightward, upward) is some(part)
        and covers(part.square, x, y) {
      painted(scene, part, x, y, cell)
    } else {
      cell
    },
  )

  square = whole.square.part(rightward, upward)
  if square.x >= @width or @first_row(square) >= @end_row(square) { return }
  if whole.part(scene, rightward, upward) is some(part) { @paint(scene, part) }
}

simd fn Band.mark(edit self, square: Square, mark: Mark) {
  require square.side <= course_height
  proved require @has_room_for(square)
  claim @is_after(old self, (x, y, cell) => if covers(square, x, y) {
    Cell { ..cell, mark: cell.mark.joined(mark) }
  } else {
    cell
  })

  for next in @first_row(square)..@end_row(square) { @rows[next - @top].mark(square, mark) }
}

simd fn Band.fill(edit self, square: Square, pixel: Pixel) {
  require square.side == 8 or square.side == 16
  proved require @has_room_for(square)
  claim @is_after(old self, (x, y, cell) => if covers(square, x, y) {
    Cell { ..cell, pixel }
  } else {
    cell
  })

  for next in @first_row(square)..@end_row(square) {
    invariant @is_after(old self, (x, y, cell) => if y < next and covers(square, x, y) {
      Cell { ..cell, pixel }
    } else {
      cell
    })

    @rows[next - @top].fill(square, pixel)
  }
}

// Paints the pixels whose samples are just as dense as the square's.
fn Band.sample(edit self, scene: Scene, piece: Piece) {
  require piece.square.side <= 8
  proved require piece.fits(scene), @has_room_for(piece.square)
  claim @is_after(old self, (x, y, cell) => if covers(piece.square, x, y) {
    picture.sampled(scene, piece, x, y, cell)
  } else {
    cell
  })

  if piece.sums(scene) is some(sums) {
    match piece.square.side {
      8 => @put(scene, piece.square, 8, sums.means_of_4())
      4 => @put(scene, piece.square, 4, sums.means_of_16())
      else => @put(scene, piece.square, 2, sums.means_of_64())
    }
  } else {
    @paint_alone(scene, piece.square)
  }
}

// `side` is the square's, as a constant.
inline fn Band.put(edit self, scene: Scene, square: Square, side: Int, means: [Pixel]) {
  require square.side == side, side <= 8, means.size == side * side
  proved require square.fits(scene), @has_room_for(square)
  claim @is_after(
    old self,
    (x, y, cell) => if covers(square, x, y) and takes_mean(scene, square, x, y) {
      Cell { ..cell, pixel: means[(y - square.y) * side + x - square.x] }
    } else {
      cell
    },
  )

  for next in @first_row(square)..@end_row(square) {
    invariant @is_after(
      old self,
      (x, y, cell) => if y < next and covers(square, x, y) and takes_mean(scene, square, x, y) {
        Cell { ..cell, pixel: means[(y - square.y) * side + x - square.x] }
      } else {
        cell
      },
    )

    @rows[next - @top].put(scene, square, next, means[(next - square.y) * side..][..side])
  }
}

fn Band.paint_alone(edit self, scene: Scene, square: Square) {
  require square.side <= 8
  proved require square.fits(scene), @has_room_for(square)
  claim @is_after(old self, (x, y, cell) => if covers(square, x, y) {
    picture.alone(scene, square, x, y, cell)
  } else {
    cell
  })

  painter = LonePainter(scene, square)
  for next in @first_row(square)..@end_row(square) {
    @rows[next - @top].paint_alone(scene, painter, next)
  }
}

inline fn HalfRow.mark(edit self, square: Square, mark: Mark) {
  require square.x + square.side <= @pixels.size
  claim @pixels == old @pixels
  claim every x in 0..@pixels.size {
    before = (old self).cell(x).mark
    @cell(x).mark
      == if square.x <= x < square.x + square.side { before.joined(mark) } else { before }
  }

  if @marks.is_empty() { @marks = List.filled(@pixels.size, :neither) }
  edit own = @marks[square.x..][..square.side]
  for x in 0..own.size { own[x] = own[x].joined(mark) }
}

inline fn HalfRow.fill(edit self, square: Square, pixel: Pixel) {
  require square.side == 8 or square.side == 16, square.x + square.side <= @pixels.size
  claim @pixels.size == old @pixels.size and @marks == old @marks
  claim every x in 0..@pixels.size {
    @pixels[x] == if square.x <= x < square.x + square.side { pixel } else { (old @pixels)[x] }
  }

  edit own = @pixels[square.x..][..square.side]
  for x in 0..8 { own[x] = pixel }
  for x in 0..8 { own[square.side - 8 + x] = pixel }
}

inline fn HalfRow.put(edit self, scene: Scene, square: Square, y: Int, means: [Pixel]) {
  require means.size == square.side, square.x + square.side <= @pixels.size
  proved require square.fits(scene), square.y <= y < square.y + square.side
  claim @pixels.size == old @pixels.size and @marks == old @marks
  claim every x in 0..@pixels.size {
    @pixels[x]
      == if square.x <= x < square.x + square.side and takes_mean(scene, square, x, y) {
        means[x - square.x]
      } else {
        (old @pixels)[x]
      }
  }

  edit own = @pixels[square.x..][..means.size]
  if square.is_mixed(scene) {
    for x in 0..means.size {
      if square.owns(scene, square.x + x, y) { own[x] = means[x] }
    }
  } else {
    for x in 0..means.size { own[x] = means[x] }
  }
}

fn HalfRow.paint_alone(edit self, scene: Scene, painter: LonePainter, y: Int) {
  spec square = painter.square

  require painter.square.side <= 8, painter.square.x + painter.square.side <= @pixels.size
  proved require square.fits(scene), square.y <= y < square.y + square.side
  claim @pixels.size == old @pixels.size
  claim every x in 0..@pixels.size {
    @cell(x)
      == if square.x <= x < square.x + square.side {
        painter.cell(scene, x, y) else (old self).cell(x)
      } else {
        (old self).cell(x)
      }
  }

  for next in painter.square.x..painter.square.x + painter.square.side {
    if painter.cell(scene, next, y) is some(cell) { @set(next, cell) }
  }
}

fn HalfRow.set(edit self, at: Int, cell: Cell) {
  require 0 <= at < @pixels.size
  claim @pixels.size == old @pixels.size
  claim every x in 0..@pixels.size {
    @cell(x) == if x == at { cell } else { (old self).cell(x) }
  }

  @pixels[at] = cell.pixel
  if @marks.is_empty() and cell.mark is :neither { return }
  if @marks.is_empty() { @marks = List.filled(@pixels.size, :neither) }
  @marks[at] = cell.mark
}

// Sets `whole` to the picture's row `y`, and returns how many of its pixels reached the reflection
// limit. `half` is room to work in.
pub fn Band.find_row(self, scene: Scene, y: Int, edit half: Runs, edit whole: Runs) -> Size {
  proved require @has_row(scene, y)
  claim whole.pixels == picture.row(scene, y)
  claim result == picture.limited_in_row(scene, y, scene.size)
  claim result <= scene.size

  row = @rows[y - @top]
  if row.marks.is_empty() {
    half.find(row.pixels[..scene.size - scene.size / 2])
    whole.mirror(half, scene.size)
    prove every x in 0..scene.size { picture.color_at(scene, x, y) == whole.pixels[x] }
    prove every end in 0..scene.size + 1 { picture.limited_in_row(scene, y, end) == 0 }
    return 0
  }

  var pixels = List.filled(scene.size, Pixel(0))
  limited = @spread_row(scene, y, edit pixels)
  whole.find(pixels)
  limited
}

// Sets `pixels` to both halves of a row that has marks, and returns how many reached the limit.
simd fn Band.spread_row(self, scene: Scene, y: Int, edit pixels: [Pixel]) -> Size {
  require pixels.size == scene.size
  proved require @has_row(scene, y), not @rows[y - @top].marks.is_empty()
  claim pixels == picture.row(scene, y)
  claim result == picture.limited_in_row(scene, y, scene.size)

  // The middle column of a picture whose size is odd is its own twin, and counts as on the right.
  (left, right) = (scene.size / 2, scene.size - scene.size / 2)
  (own, marks) = (@rows[y - @top].pixels[..right], @rows[y - @top].marks[..right])
  average = scene.average.packed()
  var limited: u32 = 0
  for x in 0..left {
    invariant limited == picture.limited_in_row(scene, y, x)

    (pixel, is_limited) = (own[right - 1 - x], marks[right - 1 - x].is_limited(is_twin: true))
    pixels[x] = if is_limited { average } else { pixel }
    limited += u32(is_limited)
  }

  for x in 0..right {
    invariant limited == picture.limited_in_row(scene, y, left + x)

    (pixel, is_limited) = (own[x], marks[x].is_limited(is_twin: false))
    pixels[left + x] = if is_limited { average } else { pixel }
    limited += u32(is_limited)
  }

  Int(limited)
}
