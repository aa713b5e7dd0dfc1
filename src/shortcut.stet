// Tries the reflections that brought the previous sample into the triangle, before it looks for new
// ones. Neighbors are mostly in the same triangle, and a whole path takes just two products to
// follow. This is for the samples that a square's `Patch` can't answer for.
import ./fixed { Fixed }
import ./motif { Color, MotifCount, Motifs }
import ./path { Path }
import ./triangle { Complex, Limit, Place, Point, Triangle }
import ./turn { Turn }

// Following a path rounds differently from reflecting step by step. Each step is off by a unit or
// so, and the later ones magnify that by at most twice the growth. This allows a hundred times
// more.
fn margin_of(path: Path) -> Fixed {
  2048 * (path.reflections + 1) * path.growth().ceil_div(fixed.one)
}

pub type Shortcut { path: Path = Path(), margin: Fixed = margin_of(Path()) }

pub fn Shortcut.new() -> Shortcut { Shortcut {} }

// Returns the color at a position in the disk, or none if it's more than `limit`
// reflections away. The answer doesn't depend on which positions came before.
pub inline fn Shortcut.color_at(
  edit self,
  position: Complex,
  triangle: Triangle,
  motifs: Motifs,
  limit: Limit,
) -> Color? {
  require position.is_within(fixed.one)
  claim if result is none { triangle.is_beyond(Point.at(position), limit) }

  if @path.reflections <= limit and @try_path(position, triangle, motifs) is some(color) {
    return color
  }

  (place, own) = try @find_path(position, triangle, limit, motifs.size)
  place.color_in(motifs[own])
}

// Returns a color only if the path lands so well inside one of its motif's pixels that rounding
// can't matter.
inline fn Shortcut.try_path(self, position: Complex, triangle: Triangle, motifs: Motifs) -> Color? {
  require position.is_within(fixed.one)
  claim if result is some(color) {
    @path.follow(position) is some(point)
      and triangle.place(point)
        .has_color_within(@margin, motifs[@path.turn.motif(motifs.size)], color)
  }

  motif = motifs[@path.turn.motif(motifs.size)]
  triangle.place(try @path.follow(position)).sure_color_in(motif, @margin)
}

// Reflects the position step by step, and keeps its path for the next one. Returns where it lands,
// and which of `count` motifs it has.
fn Shortcut.find_path(
  edit self,
  position: Complex,
  triangle: Triangle,
  limit: Limit,
  count: MotifCount,
) -> (Place, Int)? {
  require position.is_within(fixed.one)
  claim if result is some((place, own)) { place.can_be_divided() and 0 <= own < count }
  claim if result is none { triangle.is_beyond(Point.at(position), limit) }

  // The path is given up if its numbers get too large, so the turn is kept apart from it.
  var found: Path? = Path(), turn = Turn()
  place = try triangle.fold(position, limit, mirror => {
    if count > 1 { turn = turn.across(mirror) }
    if found is some(path) { found = path.then(triangle, mirror) }
  })

  if found is some(path) { self = Shortcut { path, margin: margin_of(path) } }
  (place, turn.motif(count))
}
