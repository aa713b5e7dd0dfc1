// test/png.py also has another decoder read whole pictures.

// The plain version, which goes a byte at a time.
fn Checksum.of(bytes: [u8]) -> Checksum {
  var sum = 0, sum_of_sums = 0
  for byte in bytes {
    sum += byte
    sum_of_sums += sum
  }

  Checksum {
    length: bytes.size % adler_modulus,
    sum: sum % adler_modulus,
    sum_of_sums: sum_of_sums % adler_modulus,
  }
}

expect Checksum.of("Wikipedia").adler32() == 0x11e6_0398
expect chunk("IEND", []) == [0, 0, 0, 0, 'I', 'E', 'N', 'D', 0xae, 0x42, 0x60, 0x82]

test "the checksums of two pieces join into that of the whole" (first: List<u8>, second: List<u8>) {
  expect Checksum.of(first).then(Checksum.of(second)) == Checksum.of(first + second)
}

test "a row's checksum is that of its bytes" (first: Pixel, more: List<(Pixel, u8)>) {
  var row: List<Pixel> = [first], runs = Runs(), mirrored = Runs()
  for (color, length) in more.first_items(20) { row.grow_by(length, color) }
  runs.find(row)
  mirrored.mirror(runs, 2 * row.size - each(0, 1))
  for whole in [runs, mirrored] {
    var line: List<u8> = [0]
    whole.add_bytes(edit line)
    expect Checksum.of_row(whole) == Checksum.of(line)
  }
}

test "a row of one color takes a few bytes for every hundred pixels" {
  var runs = Runs(), deflater = Deflater(), bytes = List<u8>()
  runs.find(List<Pixel>.filled(10_000, 0x03_0201))
  _ = add_row(runs, edit deflater, edit bytes)
  expect bytes.size < 250
}
