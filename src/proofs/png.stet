part of png

proof fn sums_are_positive(bytes: [u8]) {
  claim bytes.sum() >= 0 and plain_file.sum_of_sums(bytes) >= 0
}

proof fn sums_join(first: [u8], second: [u8]) {
  decreases second.size
  claim plain_file.sum_of_sums(first + second)
    == plain_file.sum_of_sums(first) + first.sum() * second.size + plain_file.sum_of_sums(second)

  if second.size > 0 { sums_join(first, second[..second.size - 1]) }
}

spec fn total_of(color: Pixel) -> Int { color % 256 + color / 256 % 256 + color / 65536 }
spec fn later_of(color: Pixel) -> Int { color / 256 % 256 + 2 * (color / 65536) }

// What `Checksum.of_row` adds up, for the pixels before some column.
spec data Totals { sum: Int, less: Int, weighted: Int }

spec fn totals(row: [Pixel], end: Int) -> Totals {
  decreases end

  if end <= 0 or end > row.size { return Totals { sum: 0, less: 0, weighted: 0 } }
  before = totals(row, end - 1)
  Totals {
    sum: before.sum + total_of(row[end - 1]),
    less: before.less + later_of(row[end - 1]),
    weighted: before.weighted + (2 * end - 1) * total_of(row[end - 1]),
  }
}

proof fn totals_of_run(row: [Pixel], start: Int, end: Int, color: Pixel) {
  require start <= end, runs.is_filled(row, start, end, color)
  decreases end - start
  claim totals(row, end).sum == totals(row, start).sum + (end - start) * total_of(color)
  claim totals(row, end).less == totals(row, start).less + (end - start) * later_of(color)
  claim totals(row, end).weighted
    == totals(row, start).weighted + (end - start) * total_of(color) * (start + end)

  if start < end { totals_of_run(row, start, end - 1, color) }
}

// The last `count` pixels of a symmetric row add as much as the first.
proof fn totals_of_twins(row: [Pixel], count: Int) {
  require runs.is_symmetric(row), 0 <= count <= row.size
  decreases count

  spec first = totals(row, count)
  spec most = totals(row, row.size - count)
  spec all = totals(row, row.size)
  claim all.sum == most.sum + first.sum and all.less == most.less + first.less
  claim all.weighted == most.weighted + 2 * first.sum * row.size - first.weighted

  if count > 0 { totals_of_twins(row, count - 1) }
}

proof fn one_more_byte(bytes: [u8], end: Int) {
  require 0 <= end < bytes.size
  claim bytes[..end + 1].sum() == bytes[..end].sum() + bytes[end]
  claim plain_file.sum_of_sums(bytes[..end + 1])
    == plain_file.sum_of_sums(bytes[..end]) + bytes[..end + 1].sum()
}

proof fn totals_give_sums(row: [Pixel], end: Int) {
  require 0 <= end <= row.size
  decreases end

  spec bytes = line(row)[..1 + 3 * end]
  spec all = totals(row, end)
  claim bytes.sum() == all.sum
  claim 2 * (plain_file.sum_of_sums(bytes) + all.less)
    == 3 * (all.sum * (2 * end + 1) - all.weighted)

  if end > 0 {
    totals_give_sums(row, end - 1)
    one_more_byte(line(row), 3 * end - 2)
  }
}

proof fn totals_are_small(row: [Pixel], end: Int) {
  require 0 <= end <= row.size <= max_size
  decreases end

  spec all = totals(row, end)
  claim 0 <= all.sum <= 765 * end and 0 <= all.less <= 765 * end
  claim 0 <= all.weighted <= 765 * 2 * max_size * end

  if end > 0 { totals_are_small(row, end - 1) }
}
