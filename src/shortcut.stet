// Tries the reflections that brought the previous sample into the triangle, before it looks for new
// ones. Neighbors are mostly in the same triangle, and a whole path takes just two products to
// follow.
import ./fixed { Fixed }
import ./motif { Color, Motif }
import ./triangle { Complex, Mirror, Place, Point, Share, Triangle }

// A series of reflections, combined into one map of the disk. If it takes the center to n / m, it
// takes z to (conj(m) z + n) / (conj(n) z + m). An odd series conjugates z first.
type Path { center: Point = Point.at(Complex { re: 0, im: 0 }), reflections: Size = 0 }

// A path's numbers grow as it leads in from nearer the rim. Up to this size, following it can't
// overflow.
const max_growth: Fixed = 1000 * fixed.one

// This is at least the length of m, which is longer than n.
fn Path.growth(self) -> Fixed { @center.under.re.abs() + @center.under.im.abs() }

// Returns the path with one more reflection, or none if its numbers could get too large.
inline fn Path.then(self, triangle: Triangle, mirror: Mirror) -> Path? {
  if mirror is :side and @growth() > max_growth / triangle.stretch() { return none }
  Path { center: triangle.reflect(@center, mirror), reflections: @reflections + 1 }
}

inline fn Path.follow(self, position: Complex) -> Point {
  z = if @reflections % 2 == 1 { position.conjugate() } else { position }
  Point {
    over: @center.under.conjugate().times(z).plus(@center.over),
    under: @center.over.conjugate().times(z).plus(@center.under),
  }
}

// Following a path rounds differently from reflecting step by step. Each step is off by a unit or
// so, and the later ones magnify that by at most twice the growth. This allows a hundred times
// more.
fn Path.margin(self) -> Fixed { 2048 * (@reflections + 1) * @growth().ceil_div(fixed.one) }

pub type Shortcut { path: Path = Path {}, margin: Fixed = Path {}.margin() }

pub fn Shortcut.new() -> Shortcut { Shortcut {} }

// Returns the motif's color at a position in the disk, or none if it's more than `limit`
// reflections away. The answer doesn't depend on which positions came before.
pub inline fn Shortcut.color_at(
  edit self,
  position: Complex,
  triangle: Triangle,
  motif: Motif,
  limit: Size,
) -> Color? {
  if @path.reflections <= limit and @try_path(position, triangle, motif) is some(color) {
    return color
  }

  @find_path(position, triangle, limit)?.color_in(motif)
}

// Returns a color only if the path lands so well inside one of the motif's pixels that rounding
// can't matter.
inline fn Shortcut.try_path(self, position: Complex, triangle: Triangle, motif: Motif) -> Color? {
  point = @path.follow(position)

  // The right path never leaves `under` longer than 1, and a wrong one could overflow `place`.
  if max(point.under.re.abs(), point.under.im.abs()) > 2 * fixed.one { return none }
  place = triangle.place(point)
  if not (is_inside(place.across, @margin) and is_inside(place.outward, @margin)) { return none }
  motif.pixel(
    try sure_cell(place.across, motif.width, @margin),
    try sure_cell(place.outward, motif.height, @margin),
  )
}

// Reflects the position step by step, and keeps its path for the next one.
fn Shortcut.find_path(edit self, position: Complex, triangle: Triangle, limit: Size) -> Place? {
  var found: Path? = Path {}
  place = try triangle.fold(position, limit, mirror => {
    if found is some(path) { found = path.then(triangle, mirror) }
  })

  if found is some(path) { self = Shortcut { path, margin: path.margin() } }
  place
}

inline fn is_inside(share: Share, margin: Fixed) -> Bool {
  margin < share.part < share.whole - margin
}

// Returns the same as `share.cell`, but none if an error of `margin` in the part and the whole
// could change that.
inline fn sure_cell(share: Share, cells: Int, margin: Fixed) -> Int? {
  require 0 < share.part < share.whole

  scaled = share.part * cells
  slack = 2 * cells * margin
  if slack < scaled % share.whole < share.whole - slack { scaled / share.whole } else { none }
}
