test "the average is the rounded mean of each channel" {
  pixels: List<Color> = [
    Color { red: 255, green: 0, blue: 1 },
    Color { red: 255, green: 1, blue: 1 },
    Color { red: 255, green: 0, blue: 30 },
  ]
  expect Motif { width: 3, height: 1, pixels }.average() == Color { red: 255, green: 0, blue: 11 }
}
