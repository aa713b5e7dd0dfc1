// Returns the row that the runs stand for, after checking their rules.
fn Runs.checked_pixels(self) -> List<Pixel> {
  var row = List<Pixel>()
  for i, color in @colors[..@count] {
    expect @bounds[i] == u32(row.size) < @bounds[i + 1] and row.last() != color
    row.grow_to(@bounds[i + 1], color)
  }

  expect min(@bounds.size, @colors.size) > @count + padding
  row
}

test "runs hold a row, or its mirror image and then the row" (rest: List<Bool>, is_odd: Bool) {
  row = [true][..] + rest
  pixels: List<Pixel> = row.map(is_lit => Pixel(Int(is_lit)))
  var half = Runs(), whole = Runs()

  // What they held before doesn't matter.
  half.find([1, 2, 3])
  whole.find([4, 5, 6, 7])
  half.find(pixels)
  expect half.checked_pixels() == pixels

  whole.mirror(half, 2 * pixels.size - Int(is_odd))
  expect whole.checked_pixels() == pixels.reversed() + pixels[Int(is_odd)..]
}

test "every pattern of eight changes is found, wherever it is" {
  var runs = Runs(), row = List<Pixel>.filled(each(1, 2, 9, 20), 0)
  for pattern in 0..256 {
    for bit in 0..8 {
      row.push(Pixel(row[row.size - 1] + u32((pattern >> bit) & 1)))
    }
  }

  runs.find(row)
  expect runs.checked_pixels() == row
}
