// Paints a few whole rows of the picture at a time.
//
// Only their right half is worked on. A sample on the left starts by crossing the axis, and is then
// exactly the one on the right. So the two differ only where that one reflection breaks the limit.
//
// That half is painted a tile at a time, from the axis to the rim. Each tile tries the reflections
// of the one before, and is cut into quarters until it has one color or dense enough samples.
import ./motif { Color, Pixel }
import ./patch { Offset, Patch }
import ./path { Path }
import ./runs { Runs }
import ./samples { Samples, Spread, spread }
import ./scene { Scene, background, half_pixel }
import ./shortcut { Shortcut }
import ./tile { Tile }

pub const max_height = tile.max_band_height

pub type BandHeight = Int where 1 <= it <= max_height

// `limited` counts the pixels on both sides that reached the reflection limit.
pub type Band {
  pub readonly height: BandHeight,
  pub readonly limited: Size = 0,
  top: Int,
  width: Int,
  pixels: List<Pixel>,
  // Where the pixels are that didn't reach the limit, but whose twins on the left did.
  limited_twins: List<u32> = [],
  shortcut: Shortcut = Shortcut(),
}

pub fn Band.new(scene: Scene, top: Int, height: BandHeight) -> Band {
  require 0 <= top <= scene.size - height

  width = scene.size.ceil_div(2).round_up(max_height)
  var band = Band { height, top, width, pixels: List.filled(width * height, background.packed()) }
  var path = Path()
  for x in 0..width by tile.largest {
    square = Tile(scene, x, top)
    if square.widest_gap(scene) <= 0 { break }
    path = path_for(square, scene, path) else path
    band.paint_tile(scene, square, path, patch_for(square, scene, path))
  }

  band
}

// Going on from a neighbor's path can take more reflections than starting afresh, which matters if
// they come near the limit.
inline fn path_for(square: Tile, scene: Scene, neighbor: Path) -> Path? {
  anchor = square.anchor(scene)
  neighbor.toward(anchor, scene.mirrors.triangle, scene.limit / 2)
    else Path().toward(anchor, scene.mirrors.triangle, scene.limit)
}

inline fn patch_for(square: Tile, scene: Scene, path: Path) -> Patch? {
  middle = scene.position(square.right, square.up)
  Patch(path, middle, square.half_side_in_disk(scene), scene.mirrors, scene.limit)
}

// Smaller tiles are only used where the triangles are small too, so they're seldom flat.
const smallest_flat = 8

inline fn flat_color(scene: Scene, square: Tile, patch: Patch?) -> Color? {
  if square.side < smallest_flat or square.narrowest_gap(scene) <= 0 { return none }
  scene.flats?.color_of(try patch, scene.motif)
}

simd fn Band.fill(edit self, square: Tile, pixel: Pixel) {
  require square.side == 8 or square.side == 16

  for y in square.y..min(square.y + square.side, @height) {
    edit row = @pixels[y * @width + square.x..][..square.side]
    for x in 0..8 { row[x] = pixel }
    for x in 0..8 { row[square.side - 8 + x] = pixel }
  }
}

// Paints the pixels whose samples are at least as dense as the tile's. `path` leads to the
// tile or near it.
fn Band.paint_tile(edit self, scene: Scene, square: Tile, path: Path, patch: Patch?) {
  if square.side > max_height {
    @paint_part(scene, square, path, patch, -1, 0)
    @paint_part(scene, square, path, patch, 1, 0)
    return
  }

  if flat_color(scene, square, patch) is some(color) {
    @fill(square, color.packed())
    return
  }

  sparsest = scene.density_at_gap(square.widest_gap(scene, half_pixel))
  densest = scene.density_at_gap(square.narrowest_gap(scene, half_pixel))
  if sparsest <= square.density() <= densest {
    @sample_tile(scene, square, patch, is_mixed: sparsest != densest)
  }

  if densest <= square.density() { return }
  for upward in [1, -1] {
    for rightward in [-1, 1] { @paint_part(scene, square, path, patch, rightward, upward) }
  }
}

inline fn Band.paint_part(
  edit self,
  scene: Scene,
  whole: Tile,
  path: Path,
  patch: Patch?,
  rightward: Int,
  upward: Int,
) {
  square = whole.part(rightward, upward)
  if square.x >= @width or square.y >= @height or square.widest_gap(scene) <= 0 { return }
  inherited = patch.map(known => known.part(rightward, upward))
  if inherited is some(part) and part.is_centered() {
    @paint_tile(scene, square, path, inherited)
  } else if square.narrowest_gap(scene) > 0
      and inherited?.centered(scene.mirrors) is some(centered) {
    @paint_tile(scene, square, path, centered)
  } else if path_for(square, scene, path) is some(own) {
    @paint_tile(scene, square, own, patch_for(square, scene, own))
  } else {
    @paint_tile(scene, square, path, inherited)
  }
}

// Paints the pixels whose samples are just as dense as the tile's, which is all of them unless it
// `is_mixed`.
fn Band.sample_tile(edit self, scene: Scene, square: Tile, patch: Patch?, is_mixed: Bool) {
  if patch is some(known) {
    var sums = Samples {}
    if square.narrowest_gap(scene) > 0 {
      scene.lanes.sample(known, [0; 4], edit sums)
    } else {
      outside = square.samples_outside(scene)
      scene.lanes.sample(known, outside, edit sums)
      sums.add_all(outside, background)
    }

    if sums.complete((x, y) => sample(scene, square, known, x, y, edit @shortcut)) {
      match square.side {
        8 => @put(scene, square, 8, sums.means_of_4(), is_mixed)
        4 => @put(scene, square, 4, sums.means_of_16(), is_mixed)
        else => @put(scene, square, 2, sums.means_of_64(), is_mixed)
      }

      return
    }
  }

  @for_own_pixels(scene, square, (edit band, x, y) => band.paint_pixel(scene, x, y))
}

// `side` is the tile's, as a constant.
inline fn Band.put(
  edit self,
  scene: Scene,
  square: Tile,
  side: Int,
  means: [Pixel],
  is_mixed: Bool,
) {
  if is_mixed or square.y + side > @height {
    @for_own_pixels(scene, square, (edit band, x, y) => {
      band.pixels[y * band.width + x] = means[(y - square.y) * side + x - square.x]
    })

    return
  }

  for y in 0..side {
    edit row = @pixels[(square.y + y) * @width + square.x..][..side]
    for x in 0..side { row[x] = means[y * side + x] }
  }
}

// Visits the tile's pixels that are in the band, and whose samples are just as dense as the tile's.
inline fn Band.for_own_pixels(
  edit self,
  scene: Scene,
  square: Tile,
  visit: fn(edit Band, Int, Int),
) {
  for y in square.y..min(square.y + square.side, @height) {
    for x in square.x..square.x + square.side {
      (right, up) = scene.center_of(scene.size / 2 + x, @top + y)
      if scene.density(right, up) == square.density() { visit(edit self, x, y) }
    }
  }
}

// Returns the color of a sample in the disk and its twin, or none if either reaches the limit.
fn sample(
  scene: Scene,
  square: Tile,
  patch: Patch,
  x: Offset,
  y: Offset,
  edit shortcut: Shortcut,
) -> Spread? {
  if patch.pixel_at(x, y, scene.mirrors, scene.motif) is some((column, row)) {
    // The lanes' copy of the motif is the one that's in the cache.
    return scene.lanes.colors[row * scene.motif.width + column]
  }

  (right, up) = square.sample_at(x, y)
  spread(try scene.sample(-right.abs(), up, edit shortcut))
}

// Paints a pixel and its twin, a sample at a time. `x` counts from the middle of the picture.
fn Band.paint_pixel(edit self, scene: Scene, x: Int, y: Int) {
  (right, up) = scene.center_of(scene.size / 2 + x, @top + y)
  at = y * @width + x
  if scene.pixel(-right, up, edit @shortcut) is some(color) {
    @pixels[at] = color.packed()
    return
  }

  // The middle column of a picture whose size is odd is its own twin.
  color = scene.pixel(right, up, edit @shortcut)
  @pixels[at] = (color else scene.average).packed()
  if color is not none { @limited_twins.push(u32(at)) }
  @limited += if color is none and right != 0 { 2 } else { 1 }
}

// Passes on each of the band's rows, with both its halves.
pub inline fn Band.each_row(self, scene: Scene, visit: fn(Runs)) {
  var half = Runs(), whole = Runs()
  for y in 0..@height {
    right = @pixels[y * @width..][..scene.size.ceil_div(2)]
    if @limited_twins.is_empty() {
      half.find(right)
      whole.mirror(half, scene.size)
    } else {
      var row = right.reversed() + right[scene.size % 2..]
      for at in @limited_twins {
        x = Int(at) - y * @width
        if 0 <= x < right.size { row[right.size - 1 - x] = scene.average.packed() }
      }

      whole.find(row)
    }

    visit(whole)
  }
}
