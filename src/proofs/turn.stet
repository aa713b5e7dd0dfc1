// Why the turns put the motifs in order around every corner, and why no other number of motifs
// could be. This is about walks from triangle to triangle, and knows nothing of where those are.
part of turn

// Walks around a triangle's corner, into the next polygon each time.
spec fn Turn.around_corner(self, passed: Int) -> Turn {
  decreases passed

  if passed <= 0 { self } else { @around_corner(passed - 1).across(:side).across(:spoke) }
}

// Walks around its polygon's center, to the next side each time.
spec fn Turn.around_center(self, passed: Int) -> Turn {
  decreases passed

  if passed <= 0 { self } else { @around_center(passed - 1).across(:axis).across(:spoke) }
}

// Returns the next motif in the order, or against it, starting over at the end.
spec fn following(motif: Int, is_forward: Bool, count: Int) -> Int {
  if is_forward {
    if motif == count - 1 { 0 } else { motif + 1 }
  } else {
    if motif == 0 { count - 1 } else { motif - 1 }
  }
}

spec fn Turn.is_forward(self) -> Bool { @index % 2 == 1 }

// Whether they give the same motif to their polygon, and to the one across their side.
spec fn Turn.is_like(self, other: Turn, count: MotifCount) -> Bool {
  @motif(count) == other.motif(count)
    and @across(:side).motif(count) == other.across(:side).motif(count)
}

pub proof fn center_is_first(count: MotifCount) {
  claim Turn().motif(count) == 0
  claim Turn().across(:side).motif(count) == following(0, true, count)
}

pub proof fn a_polygon_has_one_motif(turn: Turn, count: MotifCount) {
  claim turn.across(:axis).motif(count) == turn.motif(count)
  claim turn.across(:spoke).motif(count) == turn.motif(count)
}

// Around any corner, each polygon has the motif that follows the last one's, always the same way.
pub proof fn corners_are_in_order(turn: Turn, count: MotifCount, passed: Size) {
  claim turn.around_corner(passed + 1).motif(count)
    == following(turn.around_corner(passed).motif(count), turn.is_forward(), count)

  corner_walk(turn, passed)
  side_leads_on(turn.around_corner(passed), count)
}

// Any two walks to one triangle differ only by these loops. With a number of motifs that fits, none
// of them changes a motif, then or later.
pub proof fn loops_change_nothing(tiling: Tiling, count: MotifCount, turn: Turn, mirror: Mirror) {
  require tiling.misfit(count) is none
  claim turn.across(mirror).across(mirror) == turn
  claim turn.across(:axis).across(:side) == turn.across(:side).across(:axis)
  claim turn.around_corner(tiling.meeting).is_like(turn, count)
  claim turn.around_center(tiling.sides).is_like(turn, count)

  corner_walk(turn, tiling.meeting)
  center_walk(turn, tiling.sides)
  side_leads_on(turn, count)
  side_leads_on(turn.around_corner(tiling.meeting), count)
  side_leads_on(turn.around_center(tiling.sides), count)
  prove turn.around_corner(tiling.meeting).motif(count) == turn.motif(count)
}

pub proof fn like_turns_stay_alike(a: Turn, b: Turn, count: MotifCount, mirror: Mirror) {
  require a.is_like(b, count)
  claim a.across(mirror).is_like(b.across(mirror), count)

  side_leads_on(a, count)
  side_leads_on(b, count)
  side_leads_on(a.across(mirror), count)
  side_leads_on(b.across(mirror), count)
}

// A number that's refused can't be put in order in any way, even around the corners of one polygon.
// Each of `corners` lists the motifs around a corner, clockwise from that polygon's own.
pub proof fn only_numbers_that_fit_can_be_in_order(
  tiling: Tiling,
  count: MotifCount,
  corners: [List<Int>],
) {
  require corners.size == tiling.sides
  require every i in 0..corners.size {
    corners[i].size == tiling.meeting and is_in_order(corners[i], count)
  }

  require every i in 0..corners.size { are_adjacent(corners[i], corners[(i + 1) % corners.size]) }
  claim tiling.misfit(count) is none

  ring_walk(corners[0], runs(corners[0], true, count), count, tiling.meeting - 1)
  prove tiling.meeting % count == 0
  if count >= 3 { neighbors_alternate(corners, count, corners.size - 1) }
}

spec fn is_in_order(ring: [Int], count: Int) -> Bool {
  runs(ring, true, count) or runs(ring, false, count)
}

spec fn runs(ring: [Int], is_forward: Bool, count: Int) -> Bool {
  ring.size >= 3
    and 0 <= ring[0] < count
    and ring[0] == following(ring[ring.size - 1], is_forward, count)
    and every i in 1..ring.size { ring[i] == following(ring[i - 1], is_forward, count) }
}

// Two corners at the ends of a side have both of its polygons.
spec fn are_adjacent(a: [Int], b: [Int]) -> Bool {
  a.size >= 3 and b.size >= 3 and a[0] == b[0] and a[a.size - 1] == b[1]
}

proof fn side_leads_on(turn: Turn, count: MotifCount) {
  claim turn.across(:side).motif(count) == following(turn.motif(count), turn.is_forward(), count)
  claim turn.across(:spoke).motif(count) == turn.motif(count)
}

proof fn corner_walk(turn: Turn, passed: Size) {
  decreases passed
  claim turn.around_corner(passed).is_forward() == turn.is_forward()
  claim turn.around_corner(passed).index / 2
    == (turn.index / 2 + if turn.is_forward() { passed } else { -passed }).floor_mod(polygons)

  if passed > 0 { corner_walk(turn, passed - 1) }
}

proof fn center_walk(turn: Turn, passed: Size) {
  decreases passed
  claim turn.around_center(passed) == if passed % 2 == 0 { turn } else { turn.across(:spoke) }

  if passed > 0 { center_walk(turn, passed - 1) }
}

proof fn ring_walk(ring: [Int], is_forward: Bool, count: MotifCount, passed: Size) {
  require runs(ring, is_forward, count), passed < ring.size
  decreases passed
  claim ring[passed] == (ring[0] + if is_forward { passed } else { -passed }).floor_mod(count)

  if passed > 0 { ring_walk(ring, is_forward, count, passed - 1) }
}

// This is why the sides have to be even: one corner's last polygon is the next corner's second.
proof fn corners_run_opposite_ways(a: [Int], b: [Int], count: MotifCount) {
  require count >= 3, is_in_order(a, count), is_in_order(b, count), are_adjacent(a, b)
  claim runs(a, true, count) != runs(b, true, count)
}

proof fn neighbors_alternate(corners: [List<Int>], count: MotifCount, at: Size) {
  require count >= 3, at < corners.size
  require every i in 0..corners.size { is_in_order(corners[i], count) }
  require every i in 0..corners.size { are_adjacent(corners[i], corners[(i + 1) % corners.size]) }
  decreases at
  claim (runs(corners[at], true, count) == runs(corners[0], true, count)) == (at % 2 == 0)

  if at > 0 {
    neighbors_alternate(corners, count, at - 1)
    corners_run_opposite_ways(corners[at - 1], corners[at], count)
  }
}
