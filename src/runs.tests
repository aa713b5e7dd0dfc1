// Returns the row that the runs stand for, after checking their rules.
fn Runs.pixels(self) -> List<Pixel> {
  var row = List<Pixel>()
  for i, color in @colors {
    expect @bounds[i] == u32(row.size) < @bounds[i + 1] and row.last() != color
    row.grow_to(@bounds[i + 1], color)
  }

  expect @bounds.size == @colors.size + 1
  row
}

test "runs hold a row, or its mirror image and then the row" (rest: List<Bool>, is_odd: Bool) {
  row = [true][..] + rest
  pixels: List<Pixel> = row.map(is_lit => Pixel(Int(is_lit)))
  var half = Runs(), whole = Runs()

  // What they held before doesn't matter.
  half.find([1, 2, 3])
  whole.find([4, 5, 6, 7])
  half.find(pixels)
  expect half.pixels() == pixels

  whole.mirror(half, 2 * pixels.size - Int(is_odd))
  expect whole.pixels() == pixels.reversed() + pixels[Int(is_odd)..]
}
