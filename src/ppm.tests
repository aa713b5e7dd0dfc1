import sim

const orange_and_blue = Motif {
  width: 2,
  height: 1,
  pixels: [Color { red: 255, green: 128, blue: 0 }, Color { red: 0, green: 0, blue: 255 }],
}

fn binary(header: Str, pixels: [u8]) -> List<u8> { concat([header, pixels]) }

test "each form of the format gives the same motif" {
  expect read("P3 2 1 255 255 128 0 0 0 255") == orange_and_blue
  expect read("P3\r\n# by hand\r\n2 1# wide\n2\n2 1 0 # orange\n0 0 2\n\n") == orange_and_blue
  expect read(binary("P6\n2 1\n255\n", [255, 128, 0, 0, 0, 255])) == orange_and_blue
  expect read(binary("P6 2 1 256 ", [1, 0, 0, 128, 0, 0, 0, 0, 0, 0, 1, 0])) == orange_and_blue
}

test "binary pixels can have any bytes, even those of blanks and comments" (a: Color, b: Color) {
  first = Color { ..a, red: each(a.red, '\n', ' ', '#', '7') }
  bytes = binary("P6 1 2 255\n", [first.red, first.green, first.blue, b.red, b.green, b.blue])
  expect read(bytes) == Motif { width: 1, height: 2, pixels: [first, b] }
}

test "each kind of damage is named" {
  expect read(each("", "P", "P5 1 1 255 x", "BM")) fails :not_ppm
  expect read(each("P3 one", "P3 -1 1", "P6 1 1 255abc", "P3 1 1 9 1 2.5 3")) fails :bad_number
  expect read(each("P3 0 1 255", "P3 1025 1 255", "P3 1 1025 255")) fails :bad_size
  expect read(each("P3 1 1 0", "P3 1 1 65536")) fails :bad_depth
  expect read(each("P3 1 1 9 0 10 0", "P6 1 1 9 abc")) fails :too_bright
  expect read("P3 1 1 9 0 0 0 0") fails :extra_data
}

test "a file that's cut short anywhere is refused" {
  whole = each("P3 2 1 9 1 2 3 4 5 6", "P6 2 1 255 abcdef", "P6 1 1 65535 abcdef")
  for size in 2..whole.size { expect read(whole[..size]) fails :cut_short }
}

// The second pixel is a printer's black, whose bytes are `#`, 31 and a space.
const red_and_ink: [u8; 6] = [255, 0, 0, 0x23, 0x1f, 0x20]

test "a binary motif's spare bytes aren't taken for blanks or a comment" {
  // This header was written as text on Windows, which moves every color along by a byte.
  expect read(binary("P6\r\n2 1\r\n255\r\n", red_and_ink)) fails :extra_data

  // This one has the wrong size.
  expect read(binary("P6\n1 1\n255\n", red_and_ink)) fails :extra_data
}

// Most of these mean something in a header.
fn lookalikes(count: Int) -> List<u8> {
  List.filled_by(count, _ => sim.one_of([u8('\n'), '\r', ' ', '\t', '#', '7', 0, 255]))
}

test "a binary motif is read just when its pixels fill the file" (is_deep: Bool) {
  (width, height) = (1 + Sim.below(3), 1 + Sim.below(3))
  values = lookalikes(3 * width * height)
  start = "P6\n{width} {height}\n{if is_deep { 65535 } else { 255 }}"
  pixels = values.flat_map(value => List.filled(1 + Int(is_deep), value))
  whole = binary("{start}\n", pixels)
  colors = values.chunks(3).map(rgb => Color { red: rgb[0], green: rgb[1], blue: rgb[2] })
  expect read(whole) == Motif { width, height, pixels: colors }

  // Too much between the header and the pixels, or after them. A newline there is tested below.
  for gap in ["\r\n", " \n", "\n\n", "\n ", "\n# note\n", " # note\n", "# note\r\n"] {
    expect read(binary("{start}{gap}", pixels)) fails :extra_data
  }

  spare = lookalikes(1 + Sim.below(6))
  if spare != "\n".bytes { expect read(whole + spare) fails :extra_data }
}

test "a binary motif may end with a newline" {
  expect read(binary("P6\n2 1\n255\n", [255, 128, 0, 0, 0, 255, '\n'])) == orange_and_blue
}
