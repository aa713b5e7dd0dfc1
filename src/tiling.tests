fn refusal(sides: Int, meeting: Int) -> Refusal? {
  _ = Tiling(sides, meeting) catch reason { return reason }
  none
}

test "only the five Platonic solids and the three flat tilings are refused for their angles" {
  solids = [(3, 3), (3, 4), (3, 5), (4, 3), (5, 3)]
  flat = [(3, 6), (4, 4), (6, 3)]
  for sides in 3..=40 {
    for meeting in 3..=40 {
      match refusal(sides, meeting) {
        some(:spherical(_, _)) => expect solids.has((sides, meeting))
        some(:flat(_, _)) => expect flat.has((sides, meeting))
        other => expect other is none and not (solids[..] + flat).has((sides, meeting))
      }
    }
  }
}

test "counts that are too small or too large are refused" {
  expect refusal(each(Int.min_value(), -5, 0, 2), each(-5, 7)) == :too_few_sides
  expect refusal(7, each(Int.min_value(), -5, 0, 2)) == :too_few_meeting
  expect refusal(1001, 3) == :too_large
  expect refusal(3, Int.max_value()) == :too_large
  expect refusal(1000, 1000) is none
}

test "the advice names the fewest polygons that work" {
  (sides, least) = each((3, 7), (4, 5), (5, 4), (6, 4))
  reason = refusal(sides, least - 1) else panic("one fewer should be refused")
  expect reason.explanation().ends_with("at least {least} have to meet")
  expect refusal(sides, least) is none
}

test "the numbers of motifs that fit" {
  expect Tiling(7, 3).numbers_that_fit() == [1]
  expect Tiling(8, 3).numbers_that_fit() == [1, 3]
  expect Tiling(5, 4).numbers_that_fit() == [1, 2]
  expect Tiling(6, 4).numbers_that_fit() == [1, 2, 4]
  expect Tiling(5, 6).numbers_that_fit() == [1, 2]
  expect Tiling(4, 11).numbers_that_fit() == [1]
  expect Tiling(4, 840).numbers_that_fit() == [1, 2, 3, 4, 5, 6, 7, 8]
}

test "a number of motifs is told the first rule that it breaks" {
  expect Tiling(5, 4).misfit(3) == :not_a_divisor
  expect Tiling(5, 4).misfit(4) == :odd_sides
  expect Tiling(each(4, 5), each(9, 10)).misfit(9) == :too_many
}
