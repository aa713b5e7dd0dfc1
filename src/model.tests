// A slow model of the tiling in floating point, from schoolbook geometry. It shares no code or
// formula with the program: it turns points by their angles, and inverts them in a real circle.
import math { pi }

// `across` runs from the axis to the spoke, and `outward` from the center to the side.
// `own` is how many motifs after the first the point's polygon has, without starting over.
pub data Landing { across: F64, outward: F64, reflections: Int, own: Int }

pub fn Landing.motif(self, count: Int) -> Int { @own.floor_mod(count) }

// Returns the distance to the center of the circle that makes a side, and the circle's radius. It
// meets the rim at right angles, and meets the spoke at half of the polygon's corner angle.
fn side_circle(sides: Int, meeting: Int) -> (F64, F64) {
  sin = (pi / F64(sides)).sin()
  cos = (pi / F64(meeting)).cos()
  root = (cos * cos - sin * sin).sqrt()
  (cos / root, sin / root)
}

// Returns the distance from the disk's center to a corner of the central polygon.
pub fn corner_distance(sides: Int, meeting: Int) -> F64 {
  (a, b) = (pi / F64(sides), pi / F64(meeting))
  ((a + b).cos() / (a - b).cos()).sqrt()
}

pub fn land(sides: Int, meeting: Int, start_right: F64, start_up: F64) -> Landing {
  wedge = pi / F64(sides)
  (center, radius) = side_circle(sides, meeting)
  var right = start_right, up = start_up, reflections = 0

  // The center polygon has the first motif, and the one just above it has the second.
  var own = 0, above = 1
  loop {
    length = (right * right + up * up).sqrt()
    angle = right.atan2(up)
    from_center = right * right + (up - center) * (up - center)
    if angle < 0.0 {
      right = -right
    } else if angle > wedge {
      (right, up) = (length * (2.0 * wedge - angle).sin(), length * (2.0 * wedge - angle).cos())

      // A polygon comes between its two neighbors at a corner, and so does its motif.
      above = own - (above - own)
    } else if from_center < radius * radius {
      scale = radius * radius / from_center
      (right, up) = (right * scale, center + (up - center) * scale)
      (own, above) = (above, own)
    } else {
      // In the Klein model, the side is a straight chord at a height of 1 / center.
      klein_up = 2.0 * up / (1.0 + length * length)
      across = angle.tan() / wedge.tan()
      return Landing { across, outward: klein_up * center, reflections, own }
    }

    reflections += 1
  }
}

// Small and large counts, and those that are closest to being flat.
pub const combinations = [
  (7, 3),
  (3, 7),
  (5, 4),
  (4, 5),
  (6, 4),
  (4, 6),
  (8, 3),
  (8, 8),
  (12, 5),
  (40, 3),
  (3, 40),
]

// These end with a number of motifs that fits, and have every one from 2 to 8.
pub const combinations_with_turns = [
  (5, 4, 2),
  (3, 8, 2),
  (8, 3, 3),
  (4, 6, 3),
  (6, 4, 4),
  (4, 5, 5),
  (4, 12, 6),
  (6, 7, 7),
  (8, 8, 8),
]

pub const extreme_combinations = [(1000, 3), (3, 1000), (1000, 1000)]

pub const all_combinations = combinations[..] + extreme_combinations
