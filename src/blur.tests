// A real patch is off by far less than it allows for, so code that ignored its error would nearly
// always get away with it. These patches are off by all that they allow.
import random
import ./patch { Patch, Slope }

pub type Cause = rounding | drift

// Moves each of a patch's depths up or down by `error`, and owns up to that as one cause.
pub fn blurred(patch: Patch, cause: Cause, error: Int, edit rng: random.Rng) -> Patch {
  Patch {
    ..patch,
    axis: moved(patch.axis, error, edit rng),
    spoke: moved(patch.spoke, error, edit rng),
    side: moved(patch.side, error, edit rng),
    rounding: patch.rounding + if cause is :rounding { error } else { 0 },
    drift: patch.drift + if cause is :drift { error } else { 0 },
    // Rounds don't magnify a real drift, as they would this one.
    rounds: if cause is :drift { 0 } else { patch.rounds },
  }
}

fn moved(slope: Slope, error: Int, edit rng: random.Rng) -> Slope {
  Slope { ..slope, middle: slope.middle + if rng.below(2) == 0 { error } else { -error } }
}
