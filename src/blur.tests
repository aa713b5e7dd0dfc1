// A real patch is off by far less than it allows for, so code that ignored its error would nearly
// always get away with it. These patches are off by all that they allow.
import random
import ./mirrors { Depths, Mirrors }
import ./motif { Color, Motif }
import ./patch { Patch, Slope }

pub type Cause = rounding | drift

// Moves each of a patch's depths up or down by `error`, and owns up to that as one cause.
pub fn blurred(patch: Patch, cause: Cause, error: Int, edit rng: random.Rng) -> Patch {
  Patch {
    ..patch,
    axis: moved(patch.axis, error, edit rng),
    spoke: moved(patch.spoke, error, edit rng),
    side: moved(patch.side, error, edit rng),
    rounding: patch.rounding + if cause is :rounding { error } else { 0 },
    drift: patch.drift + if cause is :drift { error } else { 0 },
    // Rounds don't magnify a real drift, as they would this one.
    rounds: if cause is :drift { 0 } else { patch.rounds },
  }
}

fn moved(slope: Slope, error: Int, edit rng: random.Rng) -> Slope {
  Slope { ..slope, middle: slope.middle + if rng.below(2) == 0 { error } else { -error } }
}

// Whether depths have this color however each is moved by `error`.
pub fn is_sure(color: Color, depths: Depths, error: Int, mirrors: Mirrors, motif: Motif) -> Bool {
  every corner in 0..8 {
    worst = Depths {
      axis: depths.axis + error * (corner % 2 * 2 - 1),
      spoke: depths.spoke + error * (corner / 2 % 2 * 2 - 1),
      side: depths.side + error * (corner / 4 * 2 - 1),
    }

    worst.are_in_triangle() and mirrors.place(worst).color_in(motif) == color
  }
}
