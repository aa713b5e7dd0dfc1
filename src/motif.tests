test "the average is the rounded mean of each channel" {
  pixels: List<Color> = [
    Color { red: 255, green: 0, blue: 1 },
    Color { red: 255, green: 1, blue: 1 },
    Color { red: 255, green: 0, blue: 30 },
  ]
  expect Motif { width: 3, height: 1, pixels }.average() == Color { red: 255, green: 0, blue: 11 }
}

fn reds(values: [u8]) -> Motif {
  Motif {
    width: values.size,
    height: 1,
    pixels: values.map(red => Color { red, green: 0, blue: 9 }),
  }
}

test "motifs count equally, each is rounded first, and a half rounds up" {
  expect average_of([reds([200]), reds([0, 0, 0])]) == Color { red: 100, green: 0, blue: 9 }
  expect average_of([reds([0, 1]), reds([0])]).red == 1
  expect average_of([reds([1]), reds([0]), reds([0])]).red == 0
}
