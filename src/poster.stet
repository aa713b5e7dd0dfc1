// Streams a scene to a picture file, a strip of rows at a time.
import cores
import io
import ./band { Band, BandHeight }
import ./deflate { Deflater }
import ./png { Checksum }
import ./ppm
import ./scene { Scene }

// The names are those that the files end with.
pub type Format = png | ppm

pub type StripHeight = Int where it >= 1, "has to be at least 1"

// A band's rows as the file stores them. Only PNG uses the checksum.
data EncodedBand {
  top: Int,
  height: BandHeight,
  bytes: List<u8>,
  checksum: Checksum,
  limited: Size,
}

// Each row is encoded by itself, which is why the strips can't show in the file.
fn encode_band(scene: Scene, format: Format, top: Int, height: BandHeight) -> EncodedBand {
  painted = Band(scene, top, height)
  var deflater = Deflater(), bytes = List<u8>(), checksum = Checksum(), is_first = true
  painted.each_row(scene, row => {
    match format {
      :png => checksum = checksum.then(png.add_row(row, edit deflater, edit bytes))
      :ppm => row.add_bytes(edit bytes)
    }

    // The other rows are likely to be about as long as the first.
    if is_first { bytes.reserve_exact(bytes.size * (height + 1)) }
    is_first = false
  })

  EncodedBand { top, height, bytes, checksum, limited: painted.limited }
}

// How much of the file has been added to `out`.
type Progress<Out> { out: Out, rows: Size = 0, limited: Size = 0, checksum: Checksum = Checksum() }

// A fold holds at most this many items for each core.
const bands_per_core = 4

// Adds the file's bytes to `out`, and returns that and how many pixels reached the reflection
// limit. Bands are painted on all cores while earlier ones are written, with at most a strip in
// memory.
pub fn write<Out: Owned>(
  scene: Scene,
  format: Format,
  strip_height: StripHeight,
  take out: Out,
  add: concurrent fn(edit Out, [u8]) fails io.Error,
) -> (Out, Int) {
  var progress = Progress { out }
  match format {
    :png => add(edit progress.out, png.header(scene.size))
    :ppm => add(edit progress.out, ppm.header(scene.size))
  }

  // A low strip is cut into low bands, so that there are still a few to share out.
  band_height = (strip_height / 4).clamp(1, band.max_height)
  tops = List.filled_by(scene.size.ceil_div(band_height), index => index * band_height)

  // If a fold can't get more than a strip ahead, there's no need to stop between strips.
  bands_per_strip = strip_height / band_height
  at_once = if bands_per_strip >= bands_per_core * cores.count() {
    tops.size
  } else {
    bands_per_strip
  }

  for batch in tops.chunks(at_once) {
    progress = cores.fold(
      batch,
      :in_order,
      progress,
      top => encode_band(scene, format, top, min(band_height, scene.size - top)),
      (edit so_far, take encoded) => {
        add(edit so_far.out, encoded.bytes)
        so_far.count(encoded)
      },
    )
  }

  if format is :png { add(edit progress.out, png.trailer(progress.checksum)) }
  progress.finish(scene)
}

fn Progress.count(edit self, encoded: EncodedBand) {
  // Whatever strip it came from, it starts with the next row.
  require encoded.top == @rows

  @rows += encoded.height
  @limited += encoded.limited
  @checksum = @checksum.then(encoded.checksum)
}

fn Progress.finish(take self, scene: Scene) -> (Out, Int) {
  // No row has been left out.
  require @rows == scene.size

  (take @out, @limited)
}
