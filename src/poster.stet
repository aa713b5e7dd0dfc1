// Streams a scene to a picture file, a strip of rows at a time.
import io
import parallel
import ./ppm
import ./scene { Scene }

pub type StripHeight = Int where it >= 1, "has to be at least 1"

// A row as the file stores it.
data EncodedRow { bytes: List<u8>, limited: Size }

// Nothing is carried from one row to the next, which is why the strips can't show in the file.
fn encode_row(scene: Scene, y: Int) -> EncodedRow {
  row = scene.paint_row(y)
  EncodedRow { bytes: ppm.encode_row(row.pixels), limited: row.limited }
}

// Passes the file's bytes to `add`, and returns how many pixels reached the reflection limit. It
// holds just one strip in memory, whose rows are painted on all cores.
pub fn write(scene: Scene, strip_height: StripHeight, add: fn([u8]) fails io.Error) -> Int {
  add(ppm.header(scene.size))
  var top = 0, limited = 0
  while top < scene.size {
    height = min(strip_height, scene.size - top)
    for row in parallel.filled_by(height, offset => encode_row(scene, top + offset)) {
      add(row.bytes)
      limited += row.limited
    }

    top += height
  }

  limited
}
