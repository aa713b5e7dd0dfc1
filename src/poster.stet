// Streams a scene to a picture file, with at most a strip of rows in memory.
import cores
import io
import parallel
import ./band { Band, BandHeight }
import ./deflate { Deflater }
import ./motif { Pixel }
import ./picture
import ./plain_file { Comment }
import ./png { Checksum }
import ./ppm
import ./runs { Runs }
import ./scene { Scene, max_size }

// The names are those that the files end with.
pub type Format = png | ppm

pub type StripHeight = Int where it >= 1, "has to be at least 1"

// A band's rows as the file stores them. Only PNG uses the checksum.
type EncodedBand {
  scene: Frozen<Scene>,
  format: Format,
  top: Size,
  end: Size,
  bytes: List<u8>,
  checksum: Checksum,
  limited: Size,
} where top < end <= scene.size, limited <= (end - top) * max_size
  claim @bytes == stored(@format, picture.rows(@scene, @top, @end))
  claim @format is :ppm or @checksum.is_of(plain_file.lines(picture.rows(@scene, @top, @end)))
  claim @limited == picture.limited_in_rows(@scene, @top, @end)

spec fn stored(format: Format, rows: [[Pixel]]) -> [u8] {
  match format {
    :png => rows.flat_map(row => plain_file.png_row(row))
    :ppm => rows.flat_map(row => plain_file.rgb(row))
  }
}

fn encode_band(scene: Frozen<Scene>, format: Format, top: Size, height: BandHeight) -> EncodedBand {
  require top + height <= scene.size
  claim identical(result.scene, scene) and result.format == format
  claim result.top == top and result.end == top + height

  painted = Band(scene, top, height)
  var deflater = Deflater(), bytes = List<u8>(), checksum = Checksum()
  var half = Runs(), row = Runs(), limited: Size = 0

  // This is more than any rows take. What isn't used costs nothing, and if every band asks for the
  // same, each can have the memory of an earlier one.
  bytes.reserve_exact(4 * (scene.size + 8) * height)
  for y in top..top + height {
    spec done = picture.rows(scene, top, y)

    invariant bytes == stored(format, done) and limited == picture.limited_in_rows(scene, top, y)
    invariant format is :ppm or checksum.is_of(plain_file.lines(done))

    limited += painted.find_row(scene, y, edit half, edit row)
    prove picture.rows(scene, top, y + 1) == done + [row.pixels]
    match format {
      :png => {
        own = png.add_row(row, edit deflater, edit bytes)
        proof png.checksums_join(checksum, plain_file.lines(done), own, plain_file.line(row.pixels))
        prove plain_file.lines(done + [row.pixels])
          == plain_file.lines(done) + plain_file.line(row.pixels)
        checksum = checksum.then(own)
      }
      :ppm => row.add_bytes(edit bytes)
    }
  }

  EncodedBand { scene, format, top, end: top + height, bytes, checksum, limited }
}

// How much of the file has been written. `sent` has every byte that's been passed on.
type Progress {
  scene: Frozen<Scene>,
  format: Format,
  comment: Comment?,
  rows: Size = 0,
  limited: Size = 0,
  checksum: Checksum = Checksum(),
  sent: ProofOnly<List<u8>>,
} where rows <= scene.size, limited <= rows * max_size
  claim @sent
    == header_of(@format, @scene.size, @comment) + stored(@format, picture.rows(@scene, 0, @rows))
  claim @format is :ppm or @checksum.is_of(plain_file.lines(picture.rows(@scene, 0, @rows)))
  claim @limited == picture.limited_in_rows(@scene, 0, @rows)

spec fn header_of(format: Format, size: Int, comment: Comment?) -> [u8] {
  if format is :png {
    plain_file.png_header(size, comment)
  } else {
    plain_file.ppm_header(size, comment)
  }
}

// All of the file goes through here.
inline fn send(bytes: [u8], edit sent: ProofOnly<List<u8>>, add: fn([u8]) fails io.Error) {
  add(bytes)
  sent = proof_only(sent + bytes)
}

fn Progress.start(
  scene: Frozen<Scene>,
  format: Format,
  comment: Comment?,
  add: fn([u8]) fails io.Error,
) -> Progress {
  claim if succeeds { identical(result.scene, scene) and result.format == format }
  claim if succeeds { result.comment == comment }

  var sent: ProofOnly<List<u8>> = proof_only([])
  match format {
    :png => send(png.header(scene.size, comment), edit sent, add)
    :ppm => send(ppm.header(scene.size, comment), edit sent, add)
  }

  Progress { scene, format, comment, sent }
}

fn Progress.is_ready_for(self, encoded: EncodedBand) -> Bool {
  encoded.top == @rows and encoded.format == @format and encoded.scene.is_same_as(@scene)
}

fn Progress.add_band(edit self, encoded: EncodedBand, add: fn([u8]) fails io.Error) {
  require @rows <= encoded.top, encoded.end <= @scene.size

  // Whatever strip it came from, it starts with the next row of this very picture. By its type's
  // claims, each of its rows is just as it would be if painted alone.
  proved require encoded.top == @rows
    and encoded.format == @format
    and identical(encoded.scene, @scene)
  claim if succeeds { @rows == encoded.end }

  spec before = picture.rows(@scene, 0, @rows)
  spec added = picture.rows(@scene, @rows, encoded.end)
  proof picture.rows_join(@scene, 0, @rows, encoded.end)
  prove stored(@format, before + added) == stored(@format, before) + stored(@format, added)
  proof if @format is :png {
    png.checksums_join(
      @checksum,
      plain_file.lines(before),
      encoded.checksum,
      plain_file.lines(added),
    )
  }

  send(encoded.bytes, edit @sent, add)
  @rows = encoded.end
  @limited += encoded.limited
  @checksum = @checksum.then(encoded.checksum)
}

// `limited` is how many pixels reached the reflection limit.
pub type Written { pub readonly limited: Size, sent: ProofOnly<List<u8>> }

spec fn file_of(scene: Scene, format: Format, comment: Comment?) -> [u8] {
  rows = picture.rows(scene, 0, scene.size)
  if format is :png { plain_file.png(rows, comment) } else { plain_file.ppm(rows, comment) }
}

fn Progress.finish(self, add: fn([u8]) fails io.Error) -> Written {
  // No row has been left out.
  proved require @rows == @scene.size
  claim if succeeds {
    result.limited == @limited and result.sent == file_of(@scene, @format, @comment)
  }

  var sent = @sent
  if @format is :png {
    lines: ProofOnly<List<u8>> = proof_only(plain_file.lines(picture.rows(@scene, 0, @rows)))
    send(png.trailer(@checksum, lines), edit sent, add)
  }

  Written { limited: @limited, sent }
}

// With fewer, cores wait for the calling thread, which paints as well as writes.
const bands_per_core = 4

// How high the bands are, and how many may have been started and not yet written.
data Pace { band_height: BandHeight, at_once: Int }

fn Pace.new(strip_height: StripHeight, core_count: Size) -> Pace {
  require 1 <= core_count <= 256

  // Those bands never have more rows than a strip.
  claim result.at_once >= 1 and result.at_once * result.band_height <= strip_height

  // A low strip is cut into low bands, so that there are still a few to share out.
  // With a power of two, none has to paint squares of two courses.
  band_height = 1 << ((strip_height / 4).clamp(1, band.max_height).bit_width() - 1)
  Pace { band_height, at_once: min(strip_height / band_height, bands_per_core * core_count) }
}

// Passes the file's bytes to `add`.
pub fn write(
  scene: Frozen<Scene>,
  format: Format,
  comment: Comment?,
  strip_height: StripHeight,
  add: nonblocking fn([u8]) fails io.Error,
) -> Written {
  // Neither the bytes nor the count depend on the strip height, or on the number of cores.
  claim if succeeds { result.sent == file_of(scene, format, comment) }
  claim if succeeds {
    result.limited == picture.limited_in_rows(scene, 0, scene.size)
  }

  var progress = Progress.start(scene, format, comment, add)
  paint_ahead(scene, format, strip_height, encoded => {
    if progress.is_ready_for(encoded) { progress.add_band(encoded, add) }
  })

  // Nothing is proved of which bands `run_ahead` hands back, since writing them can fail. It has
  // never left any rows for this, but if it did, the file would still be right.
  while progress.rows < scene.size {
    progress.add_band(encode_band(scene, format, progress.rows, 1), add)
  }

  progress.finish(add)
}

// Paints bands on all cores, while `visit` is given the earlier ones.
//
// `cores.fold` would be simpler, but under it the disk doesn't start on a file until the last sync.
// Painting one batch while writing another takes 30% longer.
inline fn paint_ahead(
  scene: Frozen<Scene>,
  format: Format,
  strip_height: StripHeight,
  visit: nonblocking fn(EncodedBand) fails io.Error,
) {
  Pace { band_height, at_once } = Pace(strip_height, cores.count())
  var no_slots = List<List<Frozen<EncodedBand>>>()
  _ = parallel.run_ahead(
    next: (index, rows_done) => {
      top = index * band_height
      if top >= scene.size { return none }
      height = min(band_height, scene.size - top)
      if top + height - rows_done > strip_height { panic("more than a strip would be in memory") }
      some(Job { scene, format, top, height })
    },
    planner: (),
    plan: (planner, job) => (planner, [job]),
    edit no_slots,
    parallel.Limits { items: at_once },
    total: Size(0),
    add: (_, take encoded) => {
      visit(encoded)
      encoded.end
    },
  )
}

// A band to paint, which needs nothing from any other.
data Job { scene: Frozen<Scene>, format: Format, top: Size, height: BandHeight }
  where top + height <= scene.size

Job is parallel.Step {
  Value = Frozen<EncodedBand>
  Work = ()
  fn reads(self, _stage: Size, _slot: Size, _earlier: [Frozen<EncodedBand>?]) -> Size? { none }
  fn writes(self, _slot: Size) -> Bool { false }
  fn run(
    take self,
    _stage: Size,
    take _work: ()?,
    take _inputs: List<Frozen<EncodedBand>?>,
  ) -> (Frozen<EncodedBand>, ()?) {
    (Frozen.of(encode_band(@scene, @format, @top, @height)), none)
  }
}
