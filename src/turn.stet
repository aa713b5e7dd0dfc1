// Keeps track of whose turn it is among the motifs, as a point is reflected from triangle to
// triangle.
part proofs/turn

import ./motif { MotifCount }
import ./tiling { Tiling }
import ./triangle { Mirror }

// Every number of motifs divides this, so a turn needn't know how many there are.
const polygons = 840
const last_index = 2 * polygons - 1

pub type TurnIndex = Int where 0 <= it <= last_index

// A triangle touches one corner. The triangles around that corner are numbered in the direction
// that the motifs run, two to a polygon, from a polygon that has the first motif.
pub data Turn { index: TurnIndex }

// Returns the central triangle's turn. It has the first motif, and the second is across its side.
pub inline fn Turn.new() -> Turn { Turn { index: 1 } }

// Returns the turn of the triangle that's across one of this one's mirrors.
pub inline fn Turn.across(self, mirror: Mirror) -> Turn {
  match mirror {
    // That triangle is at another corner, but between the same two polygons.
    :axis => self
    :spoke => Turn { index: @index ^ 1 }
    :side => {
      next = @index + 2 * (@index % 2) - 1
      Turn { index: if next < 0 { last_index } else if next > last_index { 0 } else { next } }
    }
  }
}

// Returns which motif its polygon has, counting from 0.
pub inline fn Turn.motif(self, count: MotifCount) -> Int {
  claim 0 <= result < count

  @reduced(count) / 2
}

// Returns the lowest index that means the same with this many motifs.
pub inline fn Turn.reduced(self, count: MotifCount) -> Int {
  claim result == @index % (2 * count)

  // This saves a division for each square of a picture with one motif.
  if count == 1 { @index % 2 } else { @index % (2 * count) }
}
