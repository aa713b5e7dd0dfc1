// Streams a scene to a picture file, a strip of rows at a time.
import io
import parallel
import ./png { Checksum }
import ./ppm
import ./scene { Scene }

// The names are those that the files end with.
pub type Format = png | ppm

pub type StripHeight = Int where it >= 1, "has to be at least 1"

// A row as the file stores it. Only PNG uses the checksum.
data EncodedRow { bytes: List<u8>, checksum: Checksum, limited: Size }

// Nothing is carried from one row to the next, which is why the strips can't show in the file.
fn encode_row(scene: Scene, format: Format, y: Int) -> EncodedRow {
  row = scene.paint_row(y)
  (bytes, checksum) = match format {
    :png => png.encode_row(row.pixels)
    :ppm => (ppm.encode_row(row.pixels), Checksum())
  }

  EncodedRow { bytes, checksum, limited: row.limited }
}

// How much of the file has been written.
data Progress { rows: Size = 0, limited: Size = 0, checksum: Checksum = Checksum() }

// Passes the file's bytes to `add`, and returns how many pixels reached the reflection limit. It
// holds just one strip in memory, whose rows are painted on all cores.
pub fn write(
  scene: Scene,
  format: Format,
  strip_height: StripHeight,
  add: fn([u8]) fails io.Error,
) -> Int {
  match format {
    :png => add(png.header(scene.size))
    :ppm => add(ppm.header(scene.size))
  }

  var progress = Progress {}
  while progress.rows < scene.size {
    top = progress.rows
    height = min(strip_height, scene.size - top)
    for row in parallel.filled_by(height, offset => encode_row(scene, format, top + offset)) {
      progress.add_row(scene, format, row, add)
    }
  }

  progress.finish(scene, format, add)
}

fn Progress.add_row(
  edit self,
  scene: Scene,
  format: Format,
  row: EncodedRow,
  add: fn([u8]) fails io.Error,
) {
  // Whatever strip it came from, this is the next row, just as it would be if painted alone.
  proved require @rows < scene.size and row == encode_row(scene, format, @rows)

  add(row.bytes)
  @rows += 1
  @limited += row.limited
  @checksum = @checksum.then(row.checksum)
}

fn Progress.finish(self, scene: Scene, format: Format, add: fn([u8]) fails io.Error) -> Int {
  // No row has been left out.
  proved require @rows == scene.size

  if format is :png { add(png.trailer(@checksum)) }
  @limited
}
