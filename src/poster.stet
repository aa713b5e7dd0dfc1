// Streams a scene to a picture file, a strip of rows at a time.
import io
import parallel
import ./band { Band, BandHeight }
import ./deflate { Deflater }
import ./png { Checksum }
import ./ppm
import ./scene { Scene }

// The names are those that the files end with.
pub type Format = png | ppm

pub type StripHeight = Int where it >= 1, "has to be at least 1"

// A band's rows as the file stores them. Only PNG uses the checksum.
data EncodedBand {
  top: Int,
  height: BandHeight,
  bytes: List<u8>,
  checksum: Checksum,
  limited: Size,
}

// Each row is encoded by itself, which is why the strips can't show in the file.
fn encode_band(scene: Scene, format: Format, top: Int, height: BandHeight) -> EncodedBand {
  painted = Band(scene, top, height)
  var deflater = Deflater(), bytes = List<u8>(), checksum = Checksum()
  painted.each_row(scene, row => {
    match format {
      :png => checksum = checksum.then(png.add_row(row, edit deflater, edit bytes))
      :ppm => row.add_bytes(edit bytes)
    }
  })

  EncodedBand { top, height, bytes, checksum, limited: painted.limited }
}

// How much of the file has been written.
data Progress { rows: Size = 0, limited: Size = 0, checksum: Checksum = Checksum() }

// Passes the file's bytes to `add`, and returns how many pixels reached the reflection limit. It
// holds just one strip in memory, whose rows are painted on all cores.
pub fn write(
  scene: Scene,
  format: Format,
  strip_height: StripHeight,
  add: fn([u8]) fails io.Error,
) -> Int {
  match format {
    :png => add(png.header(scene.size))
    :ppm => add(ppm.header(scene.size))
  }

  // A low strip is cut into low bands, so that there are still several to share out.
  band_height = (strip_height / 8).clamp(1, band.max_height)
  var progress = Progress {}
  while progress.rows < scene.size {
    top = progress.rows
    height = min(strip_height, scene.size - top)
    strip = parallel.filled_by(height.ceil_div(band_height), index => {
      offset = index * band_height
      encode_band(scene, format, top + offset, min(band_height, height - offset))
    })

    for encoded in strip { progress.add_band(encoded, add) }
  }

  progress.finish(scene, format, add)
}

fn Progress.add_band(edit self, encoded: EncodedBand, add: fn([u8]) fails io.Error) {
  // Whatever strip it came from, it starts with the next row.
  require encoded.top == @rows

  add(encoded.bytes)
  @rows += encoded.height
  @limited += encoded.limited
  @checksum = @checksum.then(encoded.checksum)
}

fn Progress.finish(self, scene: Scene, format: Format, add: fn([u8]) fails io.Error) -> Int {
  // No row has been left out.
  require @rows == scene.size

  if format is :png { add(png.trailer(@checksum)) }
  @limited
}
