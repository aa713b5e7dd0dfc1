// Why the tokens of a row's runs are the codes that the plain version finds a byte at a time.
part of deflate

// What `Cursor.after_repeat` writes.
spec fn streak(length: Int, color: u32, end: Int) -> [Bool] {
  opaque

  decreases length

  if length >= 258 {
    repeat_bits(258) + streak(length - 258, color, end)
  } else if length >= 3 {
    repeat_bits(length)
  } else {
    literals(color, end + 3 - length, end + 3)
  }
}

// A token's literals are from the first of these channels up to the second.
spec fn first_literal(change: Pixel, before: Int) -> Int {
  if before >= 3 { same_at_start(change) / 8 } else { 0 }
}

spec fn end_of_literals(change: Pixel, after: Int) -> Int {
  if after >= 3 { 3 - same_at_end(change) / 8 } else { 3 }
}

spec fn token_literals(color: Pixel, change: Pixel, before: Int, after: Int) -> [Bool] {
  literals(color, first_literal(change, before), end_of_literals(change, after))
}

spec fn token(color: Pixel, change: Pixel, before: Int, after: Int) -> [Bool] {
  opaque

  (if 3 <= before < 258 { repeat_bits(before) } else { [] })
    + token_literals(color, change, before, after)
}

// The first `count` of some tokens.
spec fn Tokens.first(self, count: Int) -> [Bool] {
  decreases count

  if not (0 < count <= 16) { return [] }
  @first(count - 1) + bits_of(@bits[count - 1], @sizes[count - 1])
}

spec fn change_at(row: Runs, i: Int) -> u32 {
  require 0 <= i <= row.count

  if i == row.count {
    0xff_ffff
  } else if i == 0 {
    row.colors[0] | 0xffff
  } else {
    row.colors[i - 1] ^ row.colors[i]
  }
}

spec fn repeats_before(row: Runs, changes: [Pixel], i: Int) -> Int {
  require 1 <= i <= row.count < changes.size

  3 * (row.bounds[i] - row.bounds[i - 1] - 1)
    + same_at_end(changes[i - 1]) / 8
    + same_at_start(changes[i]) / 8
}

// What `Deflater.find_repeats` leaves.
spec fn describes(row: Runs, changes: [Pixel], repeats: [i32]) -> Bool {
  row.count >= 1
    and min(changes.size, repeats.size) > row.count + padding
    and repeats[0] == 0
    and (every i in 0..row.count + 1 { changes[i] == change_at(row, i) })
    and (every i in 1..row.count + 1 { repeats[i] == repeats_before(row, changes, i) })
}

proof fn literals_are_coded(bytes: [u8], start: Int, color: u32, from: Int, to: Int) {
  require 0 <= start + from, from <= to, start + to <= bytes.size
  require every k in from..to {
    bytes[start + k] == channel(color, k) and repeats_from(bytes, start + k) < 3
  }

  decreases to - from
  claim coded_from(bytes, start + from) == literals(color, from, to) + coded_from(bytes, start + to)

  if from < to { literals_are_coded(bytes, start, color, from, to - 1) }
}

proof fn streak_is_counted(bytes: [u8], from: Int, to: Int) {
  require from <= to, not is_repeat(bytes, to), every p in from..to { is_repeat(bytes, p) }
  decreases to - from
  claim repeats_from(bytes, from) == to - from

  if from < to { streak_is_counted(bytes, from + 1, to) }
}

// `start` is that of the last pixel of `color`.
proof fn streak_is_coded(bytes: [u8], length: Int, color: u32, start: Int, end: Int) {
  spec to = start + 3 + end

  require 0 <= start, 0 <= end, 0 <= length <= to <= bytes.size, not is_repeat(bytes, to)
  require every p in to - length..to { is_repeat(bytes, p) }
  require every k in 0..end + 3 { bytes[start + k] == channel(color, k) }
  decreases length

  claim coded_from(bytes, to - length) == streak(length, color, end) + coded_from(bytes, to)

  streak_is_counted(bytes, to - length, to)
  if length >= 3 {
    if length >= 258 { streak_is_coded(bytes, length - 258, color, start, end) }
  } else {
    literals_are_coded(bytes, start, color, end + 3 - length, end + 3)
  }
}

proof fn pixel_in_line(row: [Pixel], x: Int) {
  require 0 <= x < row.size
  claim line(row)[3 * x + 1] == channel(row[x], 0)
  claim line(row)[3 * x + 2] == channel(row[x], 1)
  claim line(row)[3 * x + 3] == channel(row[x], 2)
}

proof fn channels_of_change(a: Pixel, b: Pixel) {
  claim (channel(a ^ b, 0) == 0) == (channel(a, 0) == channel(b, 0))
  claim (channel(a ^ b, 1) == 0) == (channel(a, 1) == channel(b, 1))
  claim (channel(a ^ b, 2) == 0) == (channel(a, 2) == channel(b, 2))
  claim (a ^ b == 0) == (a == b)
  claim channel(a | 0xffff, 0) != 0 and channel(a | 0xffff, 1) != 0
  claim channel(a | 0xffff, 2) == channel(a, 2)
}

// The bytes of a run's first pixel are repeats where its change is 0.
spec fn is_change(bytes: [u8], start: Int, change: u32) -> Bool {
  change != 0
    and is_repeat(bytes, start) == (channel(change, 0) == 0)
    and is_repeat(bytes, start + 1) == (channel(change, 1) == 0)
    and is_repeat(bytes, start + 2) == (channel(change, 2) == 0)
}

spec fn has_pixel(bytes: [u8], start: Int, color: u32) -> Bool {
  0 <= start <= bytes.size - 3
    and bytes[start] == channel(color, 0)
    and bytes[start + 1] == channel(color, 1)
    and bytes[start + 2] == channel(color, 2)
}

spec fn start_of(row: Runs, i: Int) -> Int {
  require 0 <= i <= row.count

  1 + 3 * row.bounds[i]
}

proof fn run_in_line(row: Runs, i: Int) {
  require 0 <= i < row.count

  spec bytes = line(row.pixels)
  claim has_pixel(bytes, start_of(row, i), row.colors[i])
  claim has_pixel(bytes, start_of(row, i + 1) - 3, row.colors[i])
  claim every p in start_of(row, i) + 3..start_of(row, i + 1) { is_repeat(bytes, p) } by {
    pixel_in_line(row.pixels, (p - 1) / 3)
    pixel_in_line(row.pixels, (p - 1) / 3 - 1)
  }

  pixel_in_line(row.pixels, row.bounds[i])
  pixel_in_line(row.pixels, row.bounds[i + 1] - 1)
}

proof fn change_in_line(row: Runs, i: Int) {
  require 0 <= i <= row.count, row.count >= 1
  claim is_change(line(row.pixels), start_of(row, i), change_at(row, i))

  if i < row.count {
    run_in_line(row, i)
    run_in_line(row, max(i - 1, 0))
    channels_of_change(row.colors[max(i - 1, 0)], row.colors[i])
  }
}

proof fn pixel_is_coded(
  bytes: [u8],
  start: Int,
  color: Pixel,
  change: Pixel,
  before: Int,
  after: Int,
) {
  require has_pixel(bytes, start, color), is_change(bytes, start, change)
  require after >= 3 or repeats_from(bytes, start + 3 - same_at_end(change) / 8) == after
  claim coded_from(bytes, start + first_literal(change, before))
    == token_literals(color, change, before, after)
      + coded_from(bytes, start + end_of_literals(change, after))

  (from, to) = (first_literal(change, before), end_of_literals(change, after))

  literals_are_coded(bytes, start, color, from, to)
}

// The plain version's codes that are left when the tokens of `i` runs have been written.
spec fn left_after(row: Runs, changes: [Pixel], repeats: [i32], i: Int) -> [Bool] {
  opaque

  require 0 <= i <= row.count < min(changes.size, repeats.size)

  start = start_of(row, i)
  coded_from(
    line(row.pixels),
    if repeats[i] >= 3 { start + same_at_start(changes[i]) / 8 - repeats[i] } else { start },
  )
}

// The repeats before run `i` end at its first change.
proof fn repeats_are_coded(row: Runs, changes: [Pixel], repeats: [i32], i: Int) {
  require describes(row, changes, repeats), 1 <= i <= row.count

  spec bytes = line(row.pixels)
  spec end = same_at_start(changes[i]) / 8
  spec to = start_of(row, i) + end
  claim coded_from(bytes, to - repeats[i])
    == streak(repeats[i], row.colors[i - 1], end) + coded_from(bytes, to)
  claim repeats_from(bytes, to - repeats[i]) == repeats[i]
  claim to - repeats[i] == start_of(row, i - 1) + 3 - same_at_end(changes[i - 1]) / 8
  claim repeats[i] >= 3 or start_of(row, i) == start_of(row, i - 1) + 3

  run_in_line(row, i - 1)
  change_in_line(row, i - 1)
  streak_between(
    bytes,
    start_of(row, i - 1),
    changes[i - 1],
    start_of(row, i),
    changes[i],
    row.colors[i - 1],
  )
}

proof fn streak_between(
  bytes: [u8],
  start: Int,
  change: Pixel,
  next: Int,
  next_change: Pixel,
  color: Pixel,
) {
  require is_change(bytes, start, change), is_change(bytes, next, next_change)
  require 0 <= start <= next - 3, has_pixel(bytes, next - 3, color)
  require every p in start + 3..next { is_repeat(bytes, p) }

  spec from = start + 3 - same_at_end(change) / 8
  spec end = same_at_start(next_change) / 8
  claim coded_from(bytes, from)
    == streak(next + end - from, color, end) + coded_from(bytes, next + end)
  claim repeats_from(bytes, from) == next + end - from

  streak_is_counted(bytes, from, next + end)
  streak_is_coded(bytes, next + end - from, color, next - 3, end)
}

proof fn run_is_coded(row: Runs, changes: [Pixel], repeats: [i32], i: Int) {
  require describes(row, changes, repeats), 0 <= i < row.count

  spec long = if repeats[i] >= 258 {
    streak(repeats[i], row.colors[i - 1], same_at_start(changes[i]) / 8)
  } else {
    []
  }

  claim left_after(row, changes, repeats, i)
    == long
      + token(row.colors[i], changes[i], repeats[i], repeats[i + 1])
      + left_after(row, changes, repeats, i + 1)
  claim changes[i] != 0

  bytes = line(row.pixels)
  start = start_of(row, i)
  change_in_line(row, i)
  repeats_are_coded(row, changes, repeats, i + 1)
  pixel_is_coded(bytes, start, row.colors[i], changes[i], repeats[i], repeats[i + 1])

  if repeats[i] >= 3 { repeats_are_coded(row, changes, repeats, i) }
}

// Whether these are the tokens of the 16 runs from `at`, as far as there are runs.
spec fn Tokens.are_from(self, row: Runs, changes: [Pixel], repeats: [i32], at: Int) -> Bool {
  require 0 <= at, row.count < min(changes.size, repeats.size)

  every k in 0..min(16, row.count - at) {
    spells(
      @bits[k],
      @sizes[k],
      token(row.colors[at + k], changes[at + k], repeats[at + k], repeats[at + k + 1]),
    )
  }
}

proof fn runs_are_coded(
  row: Runs,
  changes: [Pixel],
  repeats: [i32],
  at: Int,
  tokens: Tokens,
  count: Int,
) {
  require describes(row, changes, repeats), 0 <= at, at + 16 <= row.count, 0 <= count <= 16
  require tokens.are_from(row, changes, repeats, at), every k in 0..16 { repeats[at + k] < 258 }
  decreases count
  claim left_after(row, changes, repeats, at)
    == tokens.first(count) + left_after(row, changes, repeats, at + count)

  if count > 0 {
    runs_are_coded(row, changes, repeats, at, tokens, count - 1)
    run_is_coded(row, changes, repeats, at + (count - 1))
  }
}

proof fn ends_are_coded(row: Runs, changes: [Pixel], repeats: [i32]) {
  require describes(row, changes, repeats)
  claim coded_from(line(row.pixels), 0) == symbol_bits(0) + left_after(row, changes, repeats, 0)
  claim left_after(row, changes, repeats, row.count)
    == if repeats[row.count] >= 3 {
      streak(repeats[row.count], row.colors[row.count - 1], 0)
    } else {
      []
    }

  repeats_are_coded(row, changes, repeats, row.count)
}
