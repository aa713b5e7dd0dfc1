part of runs

// Whether these are the starts and colors of the runs in a row's first `end` pixels.
spec fn are_found(row: [Pixel], starts: [Column], colors: [Pixel], count: Int, end: Int) -> Bool {
  1 <= count <= end <= row.size
    and count <= min(starts.size, colors.size)
    and starts[0] == 0
    and (every i in 0..count { starts[i] < end })
    and (every i in 1..count { starts[i - 1] < starts[i] and colors[i - 1] != colors[i] })
    and (every i in 0..count - 1 { is_filled(row, starts[i], starts[i + 1], colors[i]) })
    and is_filled(row, starts[count - 1], end, colors[count - 1])
}

// How many of a byte's lowest `count` bits are set.
spec fn ones_below(byte: u8, count: Int) -> Int {
  require 0 <= count <= 8

  (u32(byte) & ((u32(1) << count) - 1)).count_ones()
}

proof fn one_more_bit(byte: u8, k: Int) {
  require 0 <= k < 8
  claim ones_below(byte, k + 1) == ones_below(byte, k) + Int(has_bit(byte, k))
  claim 0 <= ones_below(byte, k) <= k
  claim ones_below(byte, 0) == 0 and ones_below(byte, 8) == byte.count_ones()
}

proof fn set_bit_is_listed(byte: u8, k: Int) {
  require 0 <= k < 8, has_bit(byte, k)
  claim ones_below(byte, k) < 8 and set_bits[Int(byte)][ones_below(byte, k)] == k
}

proof fn eight_more_pixels(
  row: [Pixel],
  starts: [Column],
  colors: [Pixel],
  count: Int,
  at: Int,
  changes: u8,
  done: Int,
) {
  require are_found(row, starts, colors, count, at), 0 <= done <= 8
  require at + 8 <= row.size, count + 8 <= min(starts.size, colors.size)
  require every k in 0..8 { has_bit(changes, k) == (row[at + k] != row[at + k - 1]) }
  require every k in 0..8 { starts[count + k] == at + set_bits[Int(changes)][k] }
  require every k in 0..8 { colors[count + k] == row[at + set_bits[Int(changes)][k]] }
  decreases done
  claim are_found(row, starts, colors, count + ones_below(changes, done), at + done)
  claim ones_below(changes, 8) == changes.count_ones()

  one_more_bit(changes, max(done - 1, 0))
  if done > 0 {
    eight_more_pixels(row, starts, colors, count, at, changes, done - 1)
    if has_bit(changes, done - 1) { set_bit_is_listed(changes, done - 1) }
  }
}
