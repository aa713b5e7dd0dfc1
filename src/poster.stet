// Streams a scene to a picture file, with at most a strip of rows in memory.
import cores
import io
import parallel
import ./band { Band, BandHeight }
import ./deflate { Deflater }
import ./png { Checksum }
import ./ppm
import ./runs { Runs }
import ./scene { Scene }

// The names are those that the files end with.
pub type Format = png | ppm

pub type StripHeight = Int where it >= 1, "has to be at least 1"

// A band's rows as the file stores them. Only PNG uses the checksum.
data EncodedBand {
  top: Int,
  height: BandHeight,
  bytes: List<u8>,
  checksum: Checksum,
  limited: Size,
}

// Each row is encoded by itself, which is why the strips can't show in the file.
fn encode_band(scene: Scene, format: Format, top: Int, height: BandHeight) -> EncodedBand {
  painted = Band(scene, top, height)
  var deflater = Deflater(), bytes = List<u8>(), checksum = Checksum()
  var half = Runs(), row = Runs(), limited: Size = 0

  // This is more than any rows take. What isn't used costs nothing, and if every band asks for the
  // same, each can have the memory of an earlier one.
  bytes.reserve_exact(4 * (scene.size + 8) * height)
  for y in top..top + height {
    limited += painted.find_row(scene, y, edit half, edit row)
    match format {
      :png => checksum = checksum.then(png.add_row(row, edit deflater, edit bytes))
      :ppm => row.add_bytes(edit bytes)
    }
  }

  EncodedBand { top, height, bytes, checksum, limited }
}

// How much of the file has been written.
data Progress { rows: Size = 0, limited: Size = 0, checksum: Checksum = Checksum() }

// With fewer, cores wait for the calling thread, which paints as well as writes.
const bands_per_core = 4

// How high the bands are, and how many may have been started and not yet written.
data Pace { band_height: BandHeight, at_once: Size }

fn Pace.new(strip_height: StripHeight, core_count: Size) -> Pace {
  require core_count >= 1

  // Those bands never have more rows than a strip.
  claim result.at_once >= 1 and result.at_once * result.band_height <= strip_height

  // A low strip is cut into low bands, so that there are still a few to share out.
  // With a power of two, none has to paint tiles of two courses.
  band_height = 1 << ((strip_height / 4).clamp(1, band.max_height).bit_width() - 1)
  Pace { band_height, at_once: min(strip_height / band_height, bands_per_core * core_count) }
}

// Passes the file's bytes to `add`, and returns how many pixels reached the reflection limit. Bands
// are painted on all cores while earlier ones are written.
//
// `cores.fold` would be simpler, but under it the disk doesn't start on a file until the last sync.
pub fn write(
  scene: Frozen<Scene>,
  format: Format,
  strip_height: StripHeight,
  add: nonblocking fn([u8]) fails io.Error,
) -> Int {
  match format {
    :png => add(png.header(scene.size))
    :ppm => add(ppm.header(scene.size))
  }

  Pace { band_height, at_once } = Pace(strip_height, cores.count())
  var no_slots = List<List<Frozen<EncodedBand>>>()
  (_, progress, _) = parallel.run_ahead(
    next: (index, so_far) => {
      top = index * band_height
      if top >= scene.size { return none }
      height = min(band_height, scene.size - top)
      if top + height - so_far.rows > strip_height { panic("more than a strip would be in memory") }
      some(Job { scene, format, top, height })
    },
    planner: (),
    plan: (planner, job) => (planner, [job]),
    edit no_slots,
    parallel.Limits { items: at_once },
    total: Progress {},
    add: (take so_far, take encoded) => {
      add(encoded.bytes)
      so_far.after(encoded)
    },
  )

  progress.finish(scene.size, format, add)
}

fn Progress.after(self, encoded: EncodedBand) -> Progress {
  // Whatever strip it came from, it starts with the next row.
  require encoded.top == @rows

  Progress {
    rows: @rows + encoded.height,
    limited: @limited + encoded.limited,
    checksum: @checksum.then(encoded.checksum),
  }
}

fn Progress.finish(self, size: Int, format: Format, add: fn([u8]) fails io.Error) -> Int {
  // No row has been left out.
  require @rows == size

  if format is :png { add(png.trailer(@checksum)) }
  @limited
}

// A band to paint, which needs nothing from any other.
data Job { scene: Frozen<Scene>, format: Format, top: Int, height: BandHeight }

Job is parallel.Step {
  Value = Frozen<EncodedBand>
  Work = ()
  fn reads(self, _stage: Size, _slot: Size, _earlier: [Frozen<EncodedBand>?]) -> Size? { none }
  fn writes(self, _slot: Size) -> Bool { false }
  fn run(
    take self,
    _stage: Size,
    take _work: ()?,
    take _inputs: List<Frozen<EncodedBand>?>,
  ) -> (Frozen<EncodedBand>, ()?) {
    (Frozen.of(encode_band(@scene, @format, @top, @height)), none)
  }
}
