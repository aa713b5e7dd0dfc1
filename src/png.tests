// test/png.py also has another decoder read whole pictures.

expect Checksum.of("Wikipedia").adler32() == 0x11e6_0398
expect chunk("IEND", []) == [0, 0, 0, 0, 'I', 'E', 'N', 'D', 0xae, 0x42, 0x60, 0x82]

test "the checksums of two pieces join into that of the whole" (first: List<u8>, second: List<u8>) {
  expect Checksum.of(first).then(Checksum.of(second)) == Checksum.of(first + second)
}

test "a row of one color takes a few bytes for every hundred pixels" {
  (bytes, _) = encode_row(List<Pixel>.filled(10_000, 0x03_0201))
  expect bytes.size < 250
}
