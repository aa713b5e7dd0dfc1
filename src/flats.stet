// Finds squares of the picture that land on just one of the motif's colors, and need no samples.
import ./fixed
import ./mirrors { Mirrors }
import ./motif { Color, Motif, Side }
import ./patch { Patch, Slope }

// How many pixels differ from the next one to the right, and from the next one up.
data Edges { rightward: u16, upward: u16 }

pub type Flats {
  // At `up * stride + right`, this counts the edges of the pixels that are below and to the left.
  edges: List<Edges>,
  stride: Int,
  pub readonly width: Side,
  pub readonly height: Side,
  side_share: F64,
} where stride == width + 1, edges.size == stride * (height + 1)

// Returns none for a motif that has too many edges to count, where there'd be little to find.
pub fn Flats.new(mirrors: Mirrors, motif: Motif) -> Flats? {
  claim if result is some(flats) { flats.width == motif.width and flats.height == motif.height }

  stride = motif.width + 1
  var edges = List.filled(stride, Edges { rightward: 0, upward: 0 })
  for up in 0..motif.height {
    var rightward = 0, upward = 0
    edges.push(Edges { rightward: 0, upward: 0 })
    for right in 0..motif.width {
      color = motif.pixel(right, up)
      if right + 1 < motif.width and motif.pixel(right + 1, up) != color { rightward += 1 }
      if up + 1 < motif.height and motif.pixel(right, up + 1) != color { upward += 1 }
      below = edges[edges.size - stride]
      edges.push(Edges {
        rightward: try u16.of(rightward + below.rightward),
        upward: try u16.of(upward + below.upward),
      })
    }
  }

  Flats {
    edges,
    stride,
    width: motif.width,
    height: motif.height,
    side_share: F64(mirrors.side_share) / F64(fixed.one),
  }
}

// The motif's columns or rows from `first` to `last`, including both.
data Span { first: Int, last: Int }

// It's enough that the first column has one color, and so has each row.
inline fn Flats.is_one_color(self, columns: Span, rows: Span) -> Bool {
  require 0 <= columns.first <= columns.last < @width, 0 <= rows.first <= rows.last < @height

  (bottom, top) = (rows.first * @stride, rows.last * @stride)
  (left, right) = (columns.first, columns.last)
  in_rows = Int(@edges[top + @stride + right].rightward)
    - @edges[top + @stride + left].rightward
    - @edges[bottom + right].rightward
    + @edges[bottom + left].rightward
  in_column = Int(@edges[top + left + 1].upward)
    - @edges[top + left].upward
    - @edges[bottom + left + 1].upward
    + @edges[bottom + left].upward
  in_rows + in_column == 0
}

// A `Slope`'s middle and its other coefficients, as floats.
data Estimate { middle: F64, right: F64, up: F64, curve: F64 }

inline fn Estimate.of(slope: Slope) -> Estimate {
  Estimate {
    middle: F64(slope.middle),
    right: F64(slope.right),
    up: F64(slope.up),
    curve: F64(slope.curve),
  }
}

inline fn Estimate.plus(self, factor: F64, other: Estimate) -> Estimate {
  Estimate {
    middle: factor.mul_add(other.middle, @middle),
    right: factor.mul_add(other.right, @right),
    up: factor.mul_add(other.up, @up),
    curve: factor.mul_add(other.curve, @curve),
  }
}

// The most that it differs from its middle, anywhere in the square.
inline fn Estimate.swing(self) -> F64 { @right.abs() + @up.abs() + 2.0 * @curve.abs() }

// Returns the cells that `part / whole` can end in, or none unless it's always between 0 and 1.
inline fn span(part: Estimate, whole: Estimate, error: F64, cells: Side) -> Span? {
  claim if result is some(found) { 0 <= found.first <= found.last < cells }

  least_whole = whole.middle - whole.swing() - error
  share = part.middle / whole.middle
  swing = (part.plus(-share, whole).swing() + 2.0 * error) / least_whole
  (low, high) = ((share - swing) * F64(cells), (share + swing) * F64(cells))
  if not ((least_whole > 0.0) & (low > 0.0) & (high < F64(cells))) { return none }
  first = try low.to_int(0, cells - 1)
  Span { first, last: try high.to_int(first, cells - 1) }
}

// Returns the color of every position in the patch's square, if it's sure that there's only one.
// The square has to be inside the disk.
pub simd fn Flats.color_of(self, patch: Patch, motif: Motif) -> Color? {
  require @width == motif.width, @height == motif.height

  // A whole is the sum of up to three depths, and the floats round by less than one more's error.
  error = 4.0 * F64(patch.rounding + patch.drift)
  axis = Estimate.of(patch.axis)
  width = axis.plus(1.0, Estimate.of(patch.spoke))
  length = width.plus(@side_share, Estimate.of(patch.side))
  columns = try span(axis, width, error, motif.width)
  rows = try span(width, length, error, motif.height)
  if @is_one_color(columns, rows) { motif.pixel(columns.first, rows.first) } else { none }
}
