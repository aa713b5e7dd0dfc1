// Decides which regular polygons can tile the hyperbolic plane, and how many motifs can take turns
// around their corners.
must not panic

import ./motif { max_motifs }

// Beyond this, a polygon's sides are too close to the rim for the fixed-point arithmetic.
pub const max_count = 1000

pub type Count = Int where 3 <= it <= max_count

// Regular polygons with `sides` sides, of which `meeting` share each corner.
pub type Tiling { pub readonly sides: Count, pub readonly meeting: Count }
  claim is_hyperbolic(@sides, @meeting)

pub type Refusal =
  | too_few_sides
  | too_few_meeting
  | too_large
  | flat(Count, Count)
  | spherical(Count, Count)

// A flat polygon's corner is (sides - 2) / sides of 180 degrees. Polygons need the hyperbolic
// plane when flat ones would add up to more than 360 degrees around a corner.
spec fn is_hyperbolic(sides: Int, meeting: Int) -> Bool {
  sides >= 3 and meeting >= 3 and meeting * (sides - 2) * 180 > 360 * sides
}

pub fn Tiling.new(sides: Int, meeting: Int) -> Tiling {
  claim succeeds == (is_hyperbolic(sides, meeting) and sides <= 1000 and meeting <= 1000)
  claim if succeeds { result.sides == sides and result.meeting == meeting }

  // A tiling that exists is never called impossible.
  claim if is_hyperbolic(sides, meeting) { succeeds or fails Refusal.too_large }

  if sides < 3 { fail Refusal.too_few_sides }
  if meeting < 3 { fail Refusal.too_few_meeting }
  if sides > max_count or meeting > max_count { fail Refusal.too_large }

  product = (sides - 2) * (meeting - 2)
  if product < 4 { fail Refusal.spherical(sides, meeting) }
  if product == 4 { fail Refusal.flat(sides, meeting) }
  Tiling { sides, meeting }
}

pub fn Refusal.explanation(self) -> Text {
  match self {
    :too_few_sides => "a polygon needs at least 3 sides"
    :too_few_meeting => "at least 3 polygons have to meet at a corner"
    :too_large => "the arithmetic can't handle more than {max_count} sides or polygons at a corner"
    :flat(sides, meeting) => explain_angles(sides, meeting, "tile the flat plane")
    :spherical(sides, meeting) => explain_angles(sides, meeting, "close up into a sphere")
  }
}

fn explain_angles(sides: Count, meeting: Count, outcome: Str) -> Text {
  degrees = meeting * (sides - 2) * 180 / sides
  least_meeting = 4 / (sides - 2) + 3
  "{meeting} polygons of {sides} sides at each corner {outcome}: their angles add up to "
    + "{degrees} degrees, and a hyperbolic tiling needs more than 360. "
    + "With {sides} sides, at least {least_meeting} have to meet"
}

// Why a number of motifs can't take turns.
pub type Misfit = too_many | not_a_divisor | odd_sides

// The motifs have to come out even around a corner. And a polygon's neighbors have the motif after
// its own and the one before by turns, which with three or more motifs are different ones.
pub fn Tiling.misfit(self, motifs: Int) -> Misfit? {
  require motifs >= 1

  if motifs > max_motifs { return :too_many }
  if @meeting % motifs != 0 { return :not_a_divisor }
  if motifs >= 3 and @sides % 2 != 0 { return :odd_sides }
  none
}

pub fn Tiling.numbers_that_fit(self) -> List<Int> {
  claim every motifs in 1..9 { result.has(motifs) == (@misfit(motifs) is none) }
  claim result.size >= 1 and every motifs in result { 1 <= motifs <= 8 }

  var numbers = List<Int>()
  for motifs in 1..=max_motifs {
    if @misfit(motifs) is none { numbers.push(motifs) }
  }

  numbers
}

pub fn Misfit.explanation(self, tiling: Tiling, motifs: Int) -> Text {
  reason = match self {
    :too_many => "{motifs} motifs are too many, since the most is {max_motifs}"
    :not_a_divisor => "the number of motifs has to divide the number of polygons at a corner, "
      + "and {motifs} doesn't divide {tiling.meeting}"
    :odd_sides => "three or more motifs need an even number of sides, and {tiling.sides} is odd"
  }

  numbers = tiling.numbers_that_fit().map(number => "{number}").join(", ")
  "{reason}. Numbers of motifs that fit: {numbers}"
}
